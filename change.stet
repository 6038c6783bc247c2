// Brings a change that was made on the target grid back to the source's layers.

import ./grid { Grid }
import ./limits { Limits, limits_of }
import ./pass { ConvertError }
import ./pieces { Piece, pieces_between }
import ./sharing { Space, share_out }

pub type BringBackError =
  | wrong_size(Int, Int)  // The number of layers, and the number of amounts that were given.
  | overflow(Int)         // The new amount for this layer of the source doesn't fit in an Int.

BringBackError is Shown {
  fn text(self) -> Text {
    match self {
      :wrong_size(layers, given) => "{ConvertError.wrong_size(layers, given)}"
      :overflow(layer) => "the amount for layer {layer} of the source doesn't fit in 64 bits"
    }
  }
}

// The source's new amounts, and the revised totals of the target's layers that are wholly above and
// below it. They're wide, since a gain in one of a layer's pieces may be undone in the next.
pub data Changed { amounts: List<i128>, above: i128, below: i128 }

pub fn apply(source: Grid, target: Grid, original: [Int], revised: [Int]) -> Changed {
  require original.size == source.layer_count(), revised.size == target.layer_count()

  limits = limits_of(source, target, original, revised)
  var amounts = original.map(amount => i128(amount)), above: i128 = 0, below: i128 = 0
  for layer, amount in revised {
    top = max(target.boundaries[layer], source.top())
    bottom = min(target.boundaries[layer + 1], source.bottom())
    if top < bottom {
      pieces = pieces_between(source, original, top, bottom)
      for at, share in shares_of_change(pieces, amount, limits) {
        amounts[pieces[at].layer] += share
      }
    } else if bottom <= source.top() {
      above += amount
    } else {
      below += amount
    }
  }

  Changed { amounts, above, below }
}

// Takes one target layer's pieces, and its revised amount. A loss is shared as a gain of the same
// size would be, so its halves round away from zero too.
fn shares_of_change(pieces: [Piece], revised: Int, limits: Limits) -> List<i128> {
  change = revised - pieces.sum(piece => i128(piece.start))
  spaces = pieces.map(piece => {
    room = if change > 0 {
      limits.ceiling(piece.thickness) - piece.start
    } else {
      piece.start - limits.floor(piece.thickness)
    }

    Space { thickness: piece.thickness, room }
  })

  share_out(change.abs(), spaces).map(share => if change > 0 { share } else { -share })
}
