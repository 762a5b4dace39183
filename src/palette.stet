// A color for every route, and which pairs of them fall short. The search only proposes colors, so
// the rules here hold whatever it does.
import ./candidates { NewColor }
import ./color { Difference, Rgb }
import ./color_blindness { Kind }
import ./network { Contact, Network }

pub type Palette { pub readonly network: Network, pub readonly colors: List<Rgb> }
  claim @colors.size == @network.routes.size
  // A locked color never changes.
  claim every index, route in @network.routes {
    if route.locked is some(locked) { @colors[index] == locked }
  }
  // A new color shows on white, and isn't taken for black.
  claim every index, route in @network.routes {
    if route.locked is none { @colors[index].is_legible() }
  }

// Gives each route its proposed color, unless it's locked.
pub fn Palette.new(network: Network, proposed: [NewColor]) -> Palette {
  require proposed.size == network.routes.size
  claim identical(result.network, network)
  claim every index, route in network.routes {
    if route.locked is none { result.colors[index] == proposed[index].rgb }
  }

  colors =
    List.filled_by(proposed.size, index => network.routes[index].locked else proposed[index].rgb)
  Palette { network, colors }
}

// Two routes, by their positions in the network.
pub data Pair { first: Int, second: Int, contact: Contact?, difference: Difference }

// Whether it's two of the network's routes, and tells the truth about them in these colors.
spec fn Pair.is_true_of(self, network: Network, colors: [Rgb]) -> Bool {
  0 <= @first < @second < colors.size
    and (@contact is not none) == network.meets(@first, @second)
    and @difference == color.difference(colors[@first], colors[@second])
}

spec fn names(pairs: [Pair], first: Int, second: Int) -> Bool {
  any pair in pairs { pair.first == first and pair.second == second }
}

fn measure_pairs(network: Network, colors: [Rgb]) -> List<Pair> {
  claim every pair in result { pair.is_true_of(network, colors) }
  claim every second in 0..colors.size {
    every first in 0..second { names(result, first, second) }
  }

  var pairs = List<Pair>()
  for second in 0..colors.size {
    for first in 0..second {
      // The pairs of all earlier routes stay in the list.
      invariant every done in 0..second {
        every other in 0..done { names(pairs, other, done) }
      }

      difference = color.difference(colors[first], colors[second])
      pairs.push(Pair { first, second, contact: network.contact(first, second), difference })
    }
  }

  pairs
}

// Whether all routes that meet differ by at least the minimum.
pub spec fn Palette.meets_minimum(self) -> Bool {
  every second in 0..@colors.size {
    every first in 0..second {
      if @network.meets(first, second) {
        color.difference(@colors[first], @colors[second]) >= @network.minimum
      }
    }
  }
}

// Whether two routes meet, and differ by less than a kind's minimum as they're seen with it.
spec fn Palette.looks_alike(self, kind: Kind, first: Int, second: Int) -> Bool {
  0 <= first < second < @colors.size
    and @network.meets(first, second)
    and @network.color_blind_minimums.get(kind) is some(minimum)
    and color.difference(kind.simulate(@colors[first]), kind.simulate(@colors[second])) < minimum
}

spec fn Palette.is_new(self, route: Int) -> Bool {
  0 <= route < @network.routes.size and @network.routes[route].locked is none
}

spec fn Palette.falls_short_with(self, kind: Kind, first: Int, second: Int) -> Bool {
  @looks_alike(kind, first, second) and (@is_new(first) or @is_new(second))
}

// Whether a new route and any route that it meets differ by each color-blind minimum.
pub spec fn Palette.meets_color_blind_minimums(self) -> Bool {
  every kind in Kind.all {
    every second in 0..@colors.size {
      every first in 0..second { not @falls_short_with(kind, first, second) }
    }
  }
}

// Every pair of routes is in one of the first three lists, and each has its most alike pair first.
pub data Comparison {
  short: List<Pair>,                  // they meet, and differ by less than the minimum
  enough: List<Pair>,                 // they meet, and differ by at least the minimum
  apart: List<Pair>,                  // they never meet
  color_blind: List<SeenComparison>,  // one for each kind that she gave
}

pub fn Comparison.has_color_blind_shortfall(self) -> Bool {
  @color_blind.any(seen => not seen.short.is_empty())
}

pub fn Palette.compare(self) -> Comparison {
  // Two routes that meet differ by the minimum, or else they're named.
  claim every second in 0..@colors.size {
    every first in 0..second {
      if @network.meets(first, second) and not names(result.short, first, second) {
        color.difference(@colors[first], @colors[second]) >= @network.minimum
      }
    }
  }

  // There are no false alarms.
  claim every pair in result.short {
    pair.is_true_of(@network, @colors)
      and @network.meets(pair.first, pair.second)
      and pair.difference < @network.minimum
  }

  claim result.short.is_empty() == @meets_minimum()

  pairs = measure_pairs(@network, @colors).sorted_by(pair => pair.difference)
  Comparison {
    short: pairs.filter(pair => pair.contact is not none and pair.difference < @network.minimum),
    enough: pairs.filter(pair => pair.contact is not none and pair.difference >= @network.minimum),
    apart: pairs.filter(pair => pair.contact is none),
    color_blind: Kind.all.filter_map(kind => @compare_as_seen(kind)),
  }
}

// The routes that meet, as they're seen with one kind of color blindness. The differences are as
// seen too, and each list has its most alike pair first.
pub data SeenComparison {
  kind: Kind,
  minimum: Difference,
  short: List<Pair>,         // they have a new route, and differ by less than the minimum
  enough: List<Pair>,        // they have a new route, and differ by at least the minimum
  locked_alike: List<Pair>,  // they're both locked, and differ by less than the minimum
}

// Returns none if she gave no minimum for this kind.
fn Palette.compare_as_seen(self, kind: Kind) -> SeenComparison? {
  minimum = try @network.color_blind_minimums.get(kind)
  pairs = measure_pairs(@network, @colors.map(rgb => kind.simulate(rgb)))
    .filter(pair => pair.contact is not none)
    .sorted_by(pair => pair.difference)
  bound = pairs.filter(pair => not @network.are_both_locked(pair.first, pair.second))
  locked = pairs.filter(pair => @network.are_both_locked(pair.first, pair.second))
  SeenComparison {
    kind,
    minimum,
    short: bound.filter(pair => pair.difference < minimum),
    enough: bound.filter(pair => pair.difference >= minimum),
    locked_alike: locked.filter(pair => pair.difference < minimum),
  }
}
