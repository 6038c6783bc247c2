// A plan that suits any grids and amounts, since its fractions are 192 and 256 bits wide.

import ./grid { Grid }
import ./overlap { Overlap }
import ./pass { ConvertError, Outside }
import ./slope { Limiter }

// Both lists are in the order in which the pass asks for them. There's an overlap for each of the
// target's boundaries that divides a layer, and a limiter for each inner layer that's divided.
pub type WidePlan { overlaps: List<Overlap>, limiters: List<Limiter> }

pub fn WidePlan.new(source: Grid, target: Grid) -> WidePlan {
  var overlaps = List<Overlap>(), limiters = List<Limiter>(), layer = 0, last_fitted = 0
  overlaps.reserve(target.boundaries.size)
  for depth in target.boundaries {
    while layer < source.layer_count() and source.boundaries[layer + 1] <= depth { layer += 1 }

    if source.boundaries[layer] < depth < source.bottom() {
      offset = u64(i128(depth) - source.boundaries[layer])
      overlaps.push(Overlap(offset, source.thickness(layer)))
      if last_fitted < layer < source.layer_count() - 1 {
        limiters.push(limiter_for(source, layer))
        last_fitted = layer
      }
    }
  }

  WidePlan { overlaps, limiters }
}

fn limiter_for(source: Grid, layer: Int) -> Limiter {
  Limiter(source.thickness(layer - 1), source.thickness(layer), source.thickness(layer + 1))
}

// Takes the grids that the plan was made for.
pub fn WidePlan.convert(
  self,
  source: Grid,
  target: Grid,
  amounts: [Int],
  edit out: [Int],
) -> Outside fails ConvertError {
  require amounts.size == source.layer_count(), out.size == target.layer_count()
  claim if succeeds { result.accounts_for(source, target, amounts, out) }

  var fits = 0, shares = 0
  pass.convert(
    source,
    target,
    amounts,
    edit out,
    layer => {
      fits += 1
      @limiters[fits - 1].fit(amounts[layer - 1], amounts[layer], amounts[layer + 1])
    },
    (layer, _, slope) => {
      shares += 1
      @overlaps[shares - 1].share(amounts[layer], slope)
    },
  )
}
