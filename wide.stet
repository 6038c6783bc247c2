// A plan that suits any grids and amounts, since its fractions are 192 and 256 bits wide.

import ./grid { Grid }
import ./overlap { Overlap, empty }
import ./pass { ConvertError, Outside }
import ./slope { Limiter }

// There's a cut for each of the target's boundaries, and a limiter for each inner layer that's
// divided.
pub type WidePlan { cuts: List<Cut>, limiters: List<Limiter> }

// The part of a layer that's above a boundary, and the position of that layer's limiter.
type Cut { overlap: Overlap, limiter: Size }

pub fn WidePlan.new(source: Grid, target: Grid) -> WidePlan {
  var cuts = List<Cut>(), limiters = List<Limiter>(), layer = 0, last_fitted = 0
  cuts.reserve(target.boundaries.size)
  for depth in target.boundaries {
    while layer < source.layer_count() and source.boundaries[layer + 1] <= depth { layer += 1 }

    var overlap = empty
    if source.boundaries[layer] < depth < source.bottom() {
      overlap = Overlap(u64(i128(depth) - source.boundaries[layer]), source.thickness(layer))
      if last_fitted < layer < source.layer_count() - 1 {
        limiters.push(limiter_for(source, layer))
        last_fitted = layer
      }
    }

    cuts.push(Cut { overlap, limiter: max(limiters.size - 1, 0) })
  }

  WidePlan { cuts, limiters }
}

fn limiter_for(source: Grid, layer: Int) -> Limiter {
  Limiter(source.thickness(layer - 1), source.thickness(layer), source.thickness(layer + 1))
}

// Takes the grids that the plan was made for.
pub fn WidePlan.convert(
  self,
  source: Grid,
  target: Grid,
  amounts: [Int],
  edit out: [Int],
) -> Outside fails ConvertError {
  require amounts.size == source.layer_count(), out.size == target.layer_count()
  claim if succeeds { result.accounts_for(source, target, amounts, out) }

  pass.convert(
    source,
    target,
    amounts,
    edit out,
    (boundary, layer) => {
      @limiters[@cuts[boundary].limiter].fit(amounts[layer - 1], amounts[layer], amounts[layer + 1])
    },
    (boundary, layer, slope) => @cuts[boundary].overlap.share(amounts[layer], slope),
  )
}
