// A list of pairs under a heading, as the report and the sheet show it.
import ./palette { Pair, Palette }

// The most alike pair comes first.
pub data PairList { title: Text, pairs: [Pair], role: Role }

// Why a list is there, which decides how much of it is shown.
pub type Role =
  | under_minimum  // She's told of every such pair, even if both routes are locked.
  | closest(Size)  // She sees at most this many, of those that she hasn't hidden.

pub fn PairList.shown(self, palette: Palette, hide_locked_pairs: Bool) -> List<Pair> {
  // A pair that's under a minimum is never hidden or cut off.
  claim if @role is :under_minimum { result == @pairs }
  claim if @role is :closest(room) {
    result == pairs_to_show(palette, @pairs, hide_locked_pairs).first_items(room)
  }

  match @role {
    :under_minimum => @pairs
    :closest(room) => pairs_to_show(palette, @pairs, hide_locked_pairs).first_items(room)
  }
}

fn pairs_to_show(palette: Palette, pairs: [Pair], hide_locked_pairs: Bool) -> List<Pair> {
  claim if not hide_locked_pairs { result == pairs }
  claim if hide_locked_pairs {
    result == pairs.filter(pair => palette.is_new(pair.first) or palette.is_new(pair.second))
  }

  // A pair with a new route never moves down, so it can't drop off a list of the closest.
  claim every index, pair in pairs {
    if palette.is_new(pair.first) or palette.is_new(pair.second) {
      result.first_items(index + 1).has(pair)
    }
  }

  pairs.filter(
    pair => not (hide_locked_pairs and palette.network.are_both_locked(pair.first, pair.second))
  )
}
