// A plan that suits any grids and amounts, since its fractions are 192 and 256 bits wide.

import ./grid { Grid }
import ./model { is_exact, thickness_of }
import ./overlap { Overlap, empty }
import ./pass { ConvertError, Outside, divides }
import ./slope { Limiter }

// There's a cut for each of the target's boundaries, and a limiter for each inner layer that's
// divided.
pub type WidePlan { cuts: List<Cut>, limiters: List<Limiter> }

// The part of a layer that's above a boundary, and the position of that layer's limiter.
type Cut { overlap: Overlap, limiter: Size }

pub spec fn WidePlan.fits(self, source: Grid, target: Grid) -> Bool {
  @cuts.size == target.boundaries.size and are_right(@cuts, @limiters, source, target)
}

spec fn are_right(cuts: [Cut], limiters: [Limiter], source: Grid, target: Grid) -> Bool {
  every boundary, cut in cuts {
    every layer in 0..source.layer_count() {
      if divides(source, target, boundary, layer) {
        cut.overlap.fits(
          target.boundaries[boundary] - source.boundaries[layer],
          thickness_of(source, layer),
        )
          and (layer == 0
            or layer == source.layer_count() - 1
            or has_limiter(limiters, cut.limiter, source, layer))
      }
    }
  }
}

spec fn has_limiter(limiters: [Limiter], at: Int, source: Grid, layer: Int) -> Bool {
  0 <= at < limiters.size
    and 0 < layer < source.layer_count() - 1
    and limiters[at].has_thicknesses(
      thickness_of(source, layer - 1),
      thickness_of(source, layer),
      thickness_of(source, layer + 1),
    )
}

pub fn WidePlan.new(source: Grid, target: Grid) -> WidePlan {
  claim result.fits(source, target)

  var cuts = List<Cut>(), limiters = List<Limiter>(), layer = 0, last_fitted = 0
  cuts.reserve(target.boundaries.size)
  for at, depth in target.boundaries {
    invariant cuts.size == at and are_right(cuts, limiters, source, target)
    invariant 0 <= last_fitted <= layer <= source.layer_count()
    invariant layer == 0 or (at > 0 and source.boundaries[layer] <= target.boundaries[at - 1])
    invariant last_fitted == 0 or has_limiter(limiters, limiters.size - 1, source, last_fitted)

    while layer < source.layer_count() and source.boundaries[layer + 1] <= depth {
      invariant last_fitted <= layer <= source.layer_count()
        and (layer == 0 or source.boundaries[layer] <= depth)

      layer += 1
    }

    var overlap = empty
    if source.boundaries[layer] < depth < source.bottom() {
      overlap = Overlap(u64(i128(depth) - source.boundaries[layer]), source.thickness(layer))
      if last_fitted < layer < source.layer_count() - 1 {
        limiters.push(limiter_for(source, layer))
        last_fitted = layer
      }
    }

    cuts.push(Cut { overlap, limiter: max(limiters.size - 1, 0) })
  }

  WidePlan { cuts, limiters }
}

fn limiter_for(source: Grid, layer: Int) -> Limiter {
  Limiter(source.thickness(layer - 1), source.thickness(layer), source.thickness(layer + 1))
}

pub fn WidePlan.convert(
  self,
  source: Grid,
  target: Grid,
  amounts: [Int],
  edit out: [Int],
) -> Outside fails ConvertError {
  require amounts.size == source.layer_count(), out.size == target.layer_count()
  proved require @fits(source, target)
  claim if succeeds { result.accounts_for(source, target, amounts, out) }
  claim if succeeds {
    result.is_exact(source, target, amounts) and is_exact(source, target, amounts, out)
  }

  claim if fails error { error.is_first_overflow(source, target, amounts) }

  pass.convert(
    source,
    target,
    amounts,
    edit out,
    (boundary, layer) => {
      @limiters[@cuts[boundary].limiter].fit(amounts[layer - 1], amounts[layer], amounts[layer + 1])
    },
    (boundary, layer, slope) => @cuts[boundary].overlap.share(amounts[layer], slope),
  )
}
