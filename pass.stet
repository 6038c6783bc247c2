// Converts a profile one boundary at a time. Its caller supplies the arithmetic within a layer.

import ./grid { Grid }
import ./slope { Slope, flat }

pub type ConvertError =
  | wrong_size(Int, Int)  // The number of layers, and the number of amounts that were given.
  | overflow(Int)         // The amount for this layer of the target doesn't fit in an Int.

ConvertError is Shown {
  fn text(self) -> Text {
    match self {
      :wrong_size(layers, given) =>
        "the grid has {layers.with_noun("layer", "layers")}, but the profile has {given}"
      :overflow(layer) => "the amount for layer {layer} of the target doesn't fit in 64 bits"
    }
  }
}

// What the source holds above the target's top and below its bottom.
pub data Outside { above: i128, below: i128 }

// Every unit is in the target or outside it, and none is outside at an end that the target covers.
pub spec fn Outside.accounts_for(
  self,
  source: Grid,
  target: Grid,
  amounts: [Int],
  out: [Int],
) -> Bool {
  @above + out.sum() + @below == amounts.sum()
    and (target.top() > source.top() or @above == 0)
    and (target.bottom() < source.bottom() or @below == 0)
}

// For each of the target's boundaries that divides a layer, from the top down, this calls
// `share(layer, depth, slope)` to get the part of the layer that's above it. Before a layer's first
// share it calls `fit(layer)`, except in the top and bottom layers. With a neighbor on only one
// side, any slope would make a new extreme.
pub inline fn convert(
  source: Grid,
  target: Grid,
  amounts: [Int],
  edit out: [Int],
  fit: fn(Size) -> Slope,
  share: fn(Size, Int, Slope) -> i128,
) -> Outside fails ConvertError {
  require amounts.size == source.layer_count(), out.size == target.layer_count()
  claim if succeeds { result.accounts_for(source, target, amounts, out) }

  // Each layer gets the difference between two rounded totals, so the roundings cancel out.
  // `passed` is the total of the source's first `layer` layers. `above` is the total down to the
  // target's top, and `previous` is the total down to its latest boundary.
  var layer: Size = 0, passed: i128 = 0, fitted = flat, last_fitted = 0
  var above: i128 = 0, previous: i128 = 0
  for at, depth in target.boundaries {
    invariant if at > 0 { above + out[..at - 1].sum() == previous }
    invariant if at > 0 and target.boundaries[at - 1] >= source.bottom() {
      layer == amounts.size and previous == passed
    }

    while layer < amounts.size and source.boundaries[layer + 1] <= depth {
      invariant layer <= amounts.size and passed == amounts[..layer].sum()
      invariant if at == 0 and depth <= source.top() { layer == 0 }

      passed += amounts[layer]
      layer += 1
    }

    var total = passed
    if layer < amounts.size and source.boundaries[layer] < depth {
      if last_fitted < layer {
        fitted = if layer < amounts.size - 1 { fit(layer) } else { flat }
        last_fitted = layer
      }

      total += share(layer, depth, fitted)
    }

    if at == 0 {
      above = total
    } else {
      out[at - 1] = Int.of(total - previous) else fail :overflow(at - 1)
    }

    previous = total
  }

  for rest in layer..amounts.size {
    invariant passed == amounts[..rest].sum()

    passed += amounts[rest]
  }

  Outside { above, below: passed - previous }
}
