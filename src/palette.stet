// A color for every route, and which pairs of them fall short. The search only proposes colors, so
// the rules here hold whatever it does.
import ./candidates { NewColor }
import ./color { Difference, Rgb }
import ./network { Contact, Network }

pub type Palette { pub readonly network: Network, pub readonly colors: List<Rgb> }
  claim @colors.size == @network.routes.size
  // A locked color never changes.
  claim every index, route in @network.routes {
    if route.locked is some(locked) { @colors[index] == locked }
  }
  // A new color shows on white, and isn't taken for black.
  claim every index, route in @network.routes {
    if route.locked is none { @colors[index].is_legible() }
  }

// Gives each route its proposed color, unless it's locked.
pub fn Palette.new(network: Network, proposed: [NewColor]) -> Palette {
  require proposed.size == network.routes.size
  claim identical(result.network, network)
  claim every index, route in network.routes {
    if route.locked is none { result.colors[index] == proposed[index].rgb }
  }

  colors =
    List.filled_by(proposed.size, index => network.routes[index].locked else proposed[index].rgb)
  Palette { network, colors }
}

// Two routes, by their positions in the network.
pub data Pair { first: Int, second: Int, contact: Contact?, difference: Difference }

// Whether a pair is two of this palette's routes, and tells the truth about them.
spec fn Palette.has_pair(self, pair: Pair) -> Bool {
  0 <= pair.first < pair.second < @colors.size
    and (pair.contact is not none) == @network.meets(pair.first, pair.second)
    and pair.difference == color.difference(@colors[pair.first], @colors[pair.second])
}

spec fn names(pairs: [Pair], first: Int, second: Int) -> Bool {
  any pair in pairs { pair.first == first and pair.second == second }
}

fn Palette.pairs(self) -> List<Pair> {
  claim every pair in result { @has_pair(pair) }
  claim every second in 0..@colors.size {
    every first in 0..second { names(result, first, second) }
  }

  var pairs = List<Pair>()
  for second in 0..@colors.size {
    for first in 0..second {
      // The pairs of all earlier routes stay in the list.
      invariant every done in 0..second {
        every other in 0..done { names(pairs, other, done) }
      }

      difference = color.difference(@colors[first], @colors[second])
      pairs.push(Pair { first, second, contact: @network.contact(first, second), difference })
    }
  }

  pairs
}

// Whether all routes that meet differ by at least the minimum.
pub spec fn Palette.meets_minimum(self) -> Bool {
  every second in 0..@colors.size {
    every first in 0..second {
      if @network.meets(first, second) {
        color.difference(@colors[first], @colors[second]) >= @network.minimum
      }
    }
  }
}

// Every pair of routes is in one of these lists, and each list has its most alike pair first.
pub data Comparison {
  short: List<Pair>,   // they meet, and differ by less than the minimum
  enough: List<Pair>,  // they meet, and differ by at least the minimum
  apart: List<Pair>,   // they never meet
}

pub fn Palette.compare(self) -> Comparison {
  // Two routes that meet differ by the minimum, or else they're named.
  claim every second in 0..@colors.size {
    every first in 0..second {
      if @network.meets(first, second) and not names(result.short, first, second) {
        color.difference(@colors[first], @colors[second]) >= @network.minimum
      }
    }
  }

  // There are no false alarms.
  claim every pair in result.short {
    @has_pair(pair)
      and @network.meets(pair.first, pair.second)
      and pair.difference < @network.minimum
  }

  claim result.short.is_empty() == @meets_minimum()

  pairs = @pairs().sorted_by(pair => pair.difference)
  Comparison {
    short: pairs.filter(pair => pair.contact is not none and pair.difference < @network.minimum),
    enough: pairs.filter(pair => pair.contact is not none and pair.difference >= @network.minimum),
    apart: pairs.filter(pair => pair.contact is none),
  }
}
