// Converts a profile one boundary at a time. Its caller supplies the arithmetic within a layer.

import ./bounds { max_amount, max_change }
import ./grid { Grid }
import ./laws/totals { share_is_within, shares_at_ends, total_in_layer }
import ./model {
  exact_amount, fits_in_int, is_exact, share_above, size_of, thickness_of, tilt_in, total_down_to,
}
import ./slope { Slope, flat }

pub type ConvertError =
  | wrong_size(Int, Int)  // The number of layers, and the number of amounts that were given.
  | overflow(Int)         // The amount for this layer of the target doesn't fit in an Int.

ConvertError is Shown {
  fn text(self) -> Text {
    match self {
      :wrong_size(layers, given) =>
        "the grid has {layers.with_noun("layer", "layers")}, but the profile has {given}"
      :overflow(layer) => "the amount for layer {layer} of the target doesn't fit in 64 bits"
    }
  }
}

// It names the first of the target's layers whose exact amount doesn't fit in an Int.
pub spec fn ConvertError.is_first_overflow(
  self,
  source: Grid,
  target: Grid,
  amounts: [Int],
) -> Bool {
  self is :overflow(layer)
    and amounts.size == source.layer_count()
    and 0 <= layer < target.layer_count()
    and not fits_in_int(exact_amount(source, target, amounts, layer))
    and every earlier in 0..layer { fits_in_int(exact_amount(source, target, amounts, earlier)) }
}

// What the source has above the target's top and below its bottom.
pub data Outside { above: i128, below: i128 }

// Every unit is in the target or outside it, and none is outside at an end that the target covers.
pub spec fn Outside.accounts_for(
  self,
  source: Grid,
  target: Grid,
  amounts: [Int],
  out: [Int],
) -> Bool {
  @above + out.sum() + @below == amounts.sum()
    and (target.top() > source.top() or @above == 0)
    and (target.bottom() < source.bottom() or @below == 0)
}

pub spec fn Outside.is_exact(self, source: Grid, target: Grid, amounts: [Int]) -> Bool {
  amounts.size == source.layer_count()
    and @above == total_down_to(source, amounts, target.top())
    and @below == amounts.sum() - total_down_to(source, amounts, target.bottom())
}

// One of the target's boundaries is inside this layer of the source, and not at either end.
pub spec fn divides(source: Grid, target: Grid, boundary: Int, layer: Int) -> Bool {
  0 <= boundary < target.boundaries.size
    and 0 <= layer < source.layer_count()
    and source.boundaries[layer] < target.boundaries[boundary] < source.boundaries[layer + 1]
}

// For each of the target's boundaries that divides a layer, from the top down, this calls
// `share(boundary, layer, slope)` to get the part of the layer that's above it. Before a layer's
// first share it calls `fit(boundary, layer)`, except in the top and bottom layers. With a neighbor
// on only one side, any slope would make a new extreme.
pub inline fn convert(
  source: Grid,
  target: Grid,
  amounts: [Int],
  edit out: [Int],
  fit: fn(Size, Size) -> Slope,
  share: fn(Size, Size, Slope) -> i128,
) -> Outside fails ConvertError {
  require amounts.size == source.layer_count(), out.size == target.layer_count()
  proved require every boundary in 0..target.boundaries.size {
    every layer in 1..amounts.size - 1 {
      if divides(source, target, boundary, layer) and fit(boundary, layer) returns slope {
        slope.signed() == tilt_in(source, amounts, layer)
      }
    }
  }

  proved require every boundary in 0..target.boundaries.size {
    every layer in 0..amounts.size {
      every slope: Slope {
        if divides(source, target, boundary, layer)
            and slope.signed() == tilt_in(source, amounts, layer)
            and share(boundary, layer, slope) returns part {
          part == share_above(source, amounts, layer, target.boundaries[boundary])
        }
      }
    }
  }

  claim if succeeds { result.accounts_for(source, target, amounts, out) }
  claim if succeeds {
    result.is_exact(source, target, amounts) and is_exact(source, target, amounts, out)
  }

  claim if fails error { error.is_first_overflow(source, target, amounts) }

  // Each layer gets the difference between two rounded totals, so the roundings cancel out.
  // `passed` is the total of the source's first `layer` layers. `above` is the total down to the
  // target's top, and `previous` is the total down to its latest boundary.
  var layer: Size = 0, passed: i128 = 0, fitted = flat, last_fitted = 0
  var above: i128 = 0, previous: i128 = 0
  for at, depth in target.boundaries {
    invariant if at > 0 { above + out[..at - 1].sum() == previous }
    invariant if at > 0 and target.boundaries[at - 1] >= source.bottom() {
      layer == amounts.size and previous == passed
    }

    invariant layer <= amounts.size and passed == amounts[..layer].sum()
    invariant layer == 0 or (at > 0 and source.boundaries[layer] <= target.boundaries[at - 1])
    invariant 0 <= last_fitted <= layer
      and last_fitted < amounts.size
      and fitted.signed() == tilt_in(source, amounts, last_fitted)
    invariant if at > 0 {
      above == total_down_to(source, amounts, target.top())
        and previous == total_down_to(source, amounts, target.boundaries[at - 1])
    }

    invariant size_of(passed) <= layer * max_amount and size_of(previous) <= max_change
    invariant every done in 0..at - 1 { out[done] == exact_amount(source, target, amounts, done) }

    while layer < amounts.size and source.boundaries[layer + 1] <= depth {
      invariant layer <= amounts.size and passed == amounts[..layer].sum()
      invariant size_of(passed) <= layer * max_amount
      invariant last_fitted <= layer and (layer == 0 or source.boundaries[layer] <= depth)

      passed += amounts[layer]
      layer += 1
    }

    var total = passed
    if layer < amounts.size and source.boundaries[layer] < depth {
      if last_fitted < layer {
        fitted = if layer < amounts.size - 1 { fit(at, layer) } else { flat }
        last_fitted = layer
      }

      proof share_is_within(
        depth - source.boundaries[layer],
        thickness_of(source, layer),
        amounts[layer],
        fitted.signed(),
      )
      prove fitted.tilt <= size_of(amounts[layer])
      total += share(at, layer, fitted)
    }

    prove total == total_down_to(source, amounts, depth) by {
      if layer < amounts.size and source.boundaries[layer] <= depth {
        total_in_layer(source, amounts, layer, depth)
        shares_at_ends(thickness_of(source, layer), amounts[layer], tilt_in(source, amounts, layer))
      } else {
        unfold total_down_to(source, amounts, depth)
      }
    }

    if at == 0 {
      above = total
    } else {
      out[at - 1] = Int.of(total - previous) else fail :overflow(at - 1)
    }

    previous = total
  }

  for rest in layer..amounts.size {
    invariant passed == amounts[..rest].sum() and size_of(passed) <= rest * max_amount

    passed += amounts[rest]
  }

  Outside { above, below: passed - previous }
}
