// A color for every route, and which pairs of them fall short. The search only proposes colors, so
// the rules here hold whatever it does.
import ./candidates { NewColor }
import ./color { Difference, Rgb }
import ./color_blindness { Kind }
import ./network { Contact, Network }

pub type Palette { pub readonly network: Network, pub readonly colors: List<Rgb> }
  claim @colors.size == @network.routes.size
  // A locked color never changes.
  claim every index, route in @network.routes {
    if route.locked is some(locked) { @colors[index] == locked }
  }
  // A new color shows on white, and isn't taken for black.
  claim every index, route in @network.routes {
    if route.locked is none { @colors[index].is_legible() }
  }

// Gives each route its proposed color, unless it's locked.
pub fn Palette.new(network: Network, proposed: [NewColor]) -> Palette {
  require proposed.size == network.routes.size
  claim identical(result.network, network)
  claim every index, route in network.routes {
    if route.locked is none { result.colors[index] == proposed[index].rgb }
  }

  colors =
    List.filled_by(proposed.size, index => network.routes[index].locked else proposed[index].rgb)
  Palette { network, colors }
}

// Two routes, by their positions in the network.
pub data Pair { first: Int, second: Int, contact: Contact?, difference: Difference }

// Whether it's two of the network's routes, and tells the truth about them in these colors.
spec fn Pair.is_true_of(self, network: Network, colors: [Rgb]) -> Bool {
  0 <= @first < @second < colors.size
    and (@contact is not none) == network.meets(@first, @second)
    and @difference == color.difference(colors[@first], colors[@second])
}

spec fn has_pair(pairs: [Pair], first: Int, second: Int) -> Bool {
  any pair in pairs { pair.first == first and pair.second == second }
}

fn measure_pairs(network: Network, colors: [Rgb]) -> List<Pair> {
  claim every pair in result { pair.is_true_of(network, colors) }
  claim every second in 0..colors.size {
    every first in 0..second { has_pair(result, first, second) }
  }

  var pairs = List<Pair>()
  for second in 0..colors.size {
    for first in 0..second {
      // The pairs of all earlier routes stay in the list.
      invariant every done in 0..second {
        every other in 0..done { has_pair(pairs, other, done) }
      }

      difference = color.difference(colors[first], colors[second])
      pairs.push(Pair { first, second, contact: network.contact(first, second), difference })
    }
  }

  pairs
}

// Whether all routes that meet differ by at least the minimum.
pub spec fn Palette.meets_minimum(self) -> Bool {
  every second in 0..@colors.size {
    every first in 0..second {
      if @network.meets(first, second) {
        color.difference(@colors[first], @colors[second]) >= @network.minimum
      }
    }
  }
}

// Whether all routes that meet differ by the minimum, or by at least as much as they did before.
pub spec fn Palette.is_no_worse_than(self, before: Palette) -> Bool {
  @colors.size == before.colors.size and every second in 0..@colors.size {
    every first in 0..second {
      if @network.meets(first, second) {
        color.difference(@colors[first], @colors[second])
          >= min(@network.minimum, color.difference(before.colors[first], before.colors[second]))
      }
    }
  }
}

// Whether any pair is under the ordinary minimum, and closer than it was before.
pub fn Palette.has_lost_ground(self, before: Palette) -> Bool {
  require @colors.size == before.colors.size
  claim result == not @is_no_worse_than(before)

  measure_pairs(@network, @colors).any(pair => {
    earlier = color.difference(before.colors[pair.first], before.colors[pair.second])
    pair.contact is not none and pair.difference < @network.minimum and pair.difference < earlier
  })
}

// Whether two routes meet, and differ by less than a kind's minimum as they're seen with it.
spec fn Palette.looks_alike(self, kind: Kind, first: Int, second: Int) -> Bool {
  0 <= first < second < @colors.size
    and @network.meets(first, second)
    and @network.color_blind_minimums.get(kind) is some(minimum)
    and kind.difference(@colors[first], @colors[second]) < minimum
}

pub spec fn Palette.is_new(self, route: Int) -> Bool {
  0 <= route < @network.routes.size and @network.routes[route].locked is none
}

spec fn Palette.falls_short_with(self, kind: Kind, first: Int, second: Int) -> Bool {
  @looks_alike(kind, first, second) and (@is_new(first) or @is_new(second))
}

// Whether a new route and any route that it meets differ by each color-blind minimum.
pub spec fn Palette.meets_color_blind_minimums(self) -> Bool {
  every kind: Kind {
    every second in 0..@colors.size {
      every first in 0..second { not @falls_short_with(kind, first, second) }
    }
  }
}

// Every pair of routes is in one of the first three lists, and each has its most alike pair first.
pub data Comparison {
  short: List<Pair>,                  // they meet, and differ by less than the minimum
  enough: List<Pair>,                 // they meet, and differ by at least the minimum
  apart: List<Pair>,                  // they never meet
  color_blind: List<SeenComparison>,  // one for each kind that she gave
}

pub fn Comparison.has_color_blind_shortfall(self) -> Bool {
  @color_blind.any(seen => not seen.short.is_empty())
}

pub fn Palette.compare(self) -> Comparison {
  // Two routes that meet differ by the minimum, or else they're named.
  claim every second in 0..@colors.size {
    every first in 0..second {
      if @network.meets(first, second) and not has_pair(result.short, first, second) {
        color.difference(@colors[first], @colors[second]) >= @network.minimum
      }
    }
  }

  // There are no false alarms.
  claim every pair in result.short {
    pair.is_true_of(@network, @colors)
      and @network.meets(pair.first, pair.second)
      and pair.difference < @network.minimum
  }

  claim result.short.is_empty() == @meets_minimum()

  // The same goes for each kind of color blindness that she gave, and no other kind is compared.
  claim @has_seen_comparisons(result.color_blind)
  claim result.has_color_blind_shortfall() == not @meets_color_blind_minimums() by {
    finds_any_shortfall(self, result.color_blind)
  }

  pairs = measure_pairs(@network, @colors).sorted_by(pair => pair.difference)
  Comparison {
    short: pairs.filter(pair => pair.contact is not none and pair.difference < @network.minimum),
    enough: pairs.filter(pair => pair.contact is not none and pair.difference >= @network.minimum),
    apart: pairs.filter(pair => pair.contact is none),
    color_blind: @compare_each_kind(),
  }
}

// The routes that meet, as they're seen with one kind of color blindness. The differences are as
// seen too, and each list has its most alike pair first.
pub data SeenComparison {
  kind: Kind,
  minimum: Difference,
  short: List<Pair>,         // they have a new route, and differ by less than the minimum
  enough: List<Pair>,        // they have a new route, and differ by at least the minimum
  locked_alike: List<Pair>,  // they're both locked, and differ by less than the minimum
}

// Whether it names each pair that falls short with its kind, and each locked pair that's under the
// minimum, with their differences as seen, and names no other.
spec fn Palette.has_seen_comparison(self, seen: SeenComparison) -> Bool {
  @network.color_blind_minimums.get(seen.kind) == seen.minimum
    and (every second in 0..@colors.size {
      every first in 0..second {
        if @falls_short_with(seen.kind, first, second) {
          has_pair(seen.short, first, second)
        } else if @looks_alike(seen.kind, first, second) {
          has_pair(seen.locked_alike, first, second)
        }
      }
    })
    and (every pair in seen.short {
      @falls_short_with(seen.kind, pair.first, pair.second)
        and pair.difference == seen.kind.difference(@colors[pair.first], @colors[pair.second])
    })
    and (every pair in seen.locked_alike {
      @looks_alike(seen.kind, pair.first, pair.second)
        and not (@is_new(pair.first) or @is_new(pair.second))
        and pair.difference == seen.kind.difference(@colors[pair.first], @colors[pair.second])
    })
}

spec fn Palette.has_seen_comparisons(self, comparisons: [SeenComparison]) -> Bool {
  (every seen in comparisons { @has_seen_comparison(seen) })
    and (every kind: Kind {
      if @network.color_blind_minimums.get(kind) is not none {
        any seen in comparisons { seen.kind == kind }
      }
    })
}

proof fn finds_any_shortfall(palette: Palette, comparisons: [SeenComparison]) {
  require palette.has_seen_comparisons(comparisons)
  claim (every seen in comparisons { seen.short.size == 0 }) == palette.meets_color_blind_minimums()

  prove every seen in comparisons {
    if seen.short.size > 0 {
      palette.falls_short_with(seen.kind, seen.short[0].first, seen.short[0].second)
    }
  }
}

fn Palette.compare_each_kind(self) -> List<SeenComparison> {
  claim @has_seen_comparisons(result)

  Kind.all.filter_map(kind => @compare_as_seen(kind))
}

fn Palette.meetings_as_seen(self, kind: Kind) -> List<Pair> {
  claim every pair in result {
    0 <= pair.first < pair.second < @colors.size
      and @network.meets(pair.first, pair.second)
      and pair.difference == kind.difference(@colors[pair.first], @colors[pair.second])
  }

  claim every second in 0..@colors.size {
    every first in 0..second {
      if @network.meets(first, second) { has_pair(result, first, second) }
    }
  }

  measure_pairs(@network, @colors.map(rgb => kind.simulate(rgb)))
    .filter(pair => pair.contact is not none)
    .sorted_by(pair => pair.difference)
}

// Returns none if she gave no minimum for this kind.
fn Palette.compare_as_seen(self, kind: Kind) -> SeenComparison? {
  claim (result is none) == (@network.color_blind_minimums.get(kind) is none)
  claim if result is some(seen) { seen.kind == kind and @has_seen_comparison(seen) }

  minimum = try @network.color_blind_minimums.get(kind)
  pairs = @meetings_as_seen(kind)
  bound = pairs.filter(pair => not @network.are_both_locked(pair.first, pair.second))
  locked = pairs.filter(pair => @network.are_both_locked(pair.first, pair.second))
  SeenComparison {
    kind,
    minimum,
    short: bound.filter(pair => pair.difference < minimum),
    enough: bound.filter(pair => pair.difference >= minimum),
    locked_alike: locked.filter(pair => pair.difference < minimum),
  }
}
