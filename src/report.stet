// The palette, its weakest pairs and any stops that may be misspelled, as text for a terminal.
import unicode
import ./network { NearMiss, Network, Route }
import ./pair_list { PairList }
import ./palette { Comparison, Pair, Palette, SeenComparison }

// How many rows each list of the closest pairs has room for.
const closest_meeting = 5
const closest_apart = 3
const closest_as_seen = 3

pub fn write(
  palette: Palette,
  comparison: Comparison,
  seed: u64,
  hide_locked_pairs: Bool = false,
) -> Text {
  // It begins with the seed, each route's color, the verdict and then every pair that falls short.
  claim result.starts_with(
    "Palette for seed {seed}:\n{route_table(palette)}\n{verdict(palette, comparison)}\n"
      + if comparison.short.is_empty() {
        ""
      } else {
        "\nFalling short:\n{pair_table(palette, comparison.short)}"
      }
  )

  // Each kind's part comes after that, and only the near misses follow them.
  claim result.ends_with(
    color_blind_parts(palette, comparison) + near_miss_section(palette.network)
  )

  // It ends with every near miss, if there are any.
  claim palette.network.near_misses().is_empty()
    or result.ends_with(
      "\nStops spelled nearly alike, on routes taken never to meet:\n"
        + near_miss_table(palette.network, palette.network.near_misses())
    )

  "Palette for seed {seed}:\n{route_table(palette)}\n{verdict(palette, comparison)}\n"
    + sections(palette, ordinary_lists(comparison), hide_locked_pairs)
    + color_blind_parts(palette, comparison)
    + near_miss_section(palette.network)
}

pub fn status(route: Route) -> Str {
  if route.locked is none { "new" } else { "locked" }
}

pub fn verdict(palette: Palette, comparison: Comparison) -> Text {
  // It says that the minimum is not met exactly when a pair falls short.
  claim result.starts_with("The minimum difference of {palette.network.minimum} is NOT met")
    == not comparison.short.is_empty()

  if comparison.short.is_empty() and comparison.enough.is_empty() { return "No routes meet." }
  outcome = tally(comparison.short, comparison.enough)
  "The minimum difference of {palette.network.minimum} is {outcome} of neighboring routes."
}

pub fn seen_verdict(seen: SeenComparison) -> Text {
  claim result.starts_with("With {seen.kind.name}, the minimum of {seen.minimum} is NOT met")
    == not seen.short.is_empty()

  if seen.short.is_empty() and seen.enough.is_empty() {
    return "With {seen.kind.name}, no new route meets another."
  }

  outcome = tally(seen.short, seen.enough)
  "With {seen.kind.name}, the minimum of {seen.minimum} is {outcome} with a new route."
}

// Returns a phrase such as "met by 3 of 3 pairs" or "NOT met by 1 of 3 pairs".
fn tally(short: [Pair], enough: [Pair]) -> Text {
  (outcome, count) = if short.is_empty() { ("met", enough.size) } else { ("NOT met", short.size) }
  "{outcome} by {count.with_commas()} of {(short.size + enough.size).with_noun("pair", "pairs")}"
}

// The first list after the ordinary verdict, both here and on the sheet.
pub fn short_list(comparison: Comparison) -> PairList {
  PairList { title: "Falling short", pairs: comparison.short, role: :under_minimum }
}

fn ordinary_lists(comparison: Comparison) -> [PairList; 3] {
  next = if comparison.short.is_empty() { "Most" } else { "Next most" }
  [
    short_list(comparison),
    PairList {
      title: "{next} likely to be confused",
      pairs: comparison.enough,
      role: :closest(closest_meeting),
    },
    PairList {
      title: "Most alike of those that never meet",
      pairs: comparison.apart,
      role: :closest(closest_apart),
    },
  ]
}

// The lists that follow a kind's verdict, both here and on the sheet. They have nothing to hide,
// since two locked routes are only in them as a warning.
pub fn seen_lists(seen: SeenComparison) -> [PairList; 3] {
  kind = seen.kind.name
  [
    PairList { title: "Falling short with {kind}", pairs: seen.short, role: :under_minimum },
    PairList {
      title: "Closest that pass with {kind}",
      pairs: seen.enough,
      role: :closest(closest_as_seen),
    },
    PairList {
      title: "Locked and alike with {kind}",
      pairs: seen.locked_alike,
      role: :under_minimum,
    },
  ]
}

// Says how a pair meets, and whether the search had any say in its colors.
pub fn remark(palette: Palette, pair: Pair) -> Text {
  phrase = pair.contact?.phrase else "never meet"
  is_fixed = palette.network.are_both_locked(pair.first, pair.second)
  if is_fixed { "{phrase}, both locked" } else { phrase }
}

fn sections(palette: Palette, lists: [PairList; 3], hide_locked_pairs: Bool = false) -> Text {
  var text = ""
  for list in lists {
    pairs = list.shown(palette, hide_locked_pairs)
    if not pairs.is_empty() { text += "\n{list.title}:\n{pair_table(palette, pairs)}" }
  }

  text
}

fn color_blind_parts(palette: Palette, comparison: Comparison) -> Text {
  claim every seen in comparison.color_blind { result.contains(color_blind_part(palette, seen)) }

  var parts = ""
  for seen in comparison.color_blind { parts += color_blind_part(palette, seen) }
  parts
}

fn color_blind_part(palette: Palette, seen: SeenComparison) -> Text {
  // It begins with the verdict and then every pair that falls short.
  claim result.starts_with(
    "\n{seen_verdict(seen)}\n"
      + if seen.short.is_empty() {
        ""
      } else {
        "\nFalling short with {seen.kind.name}:\n{pair_table(palette, seen.short)}"
      }
  )

  "\n{seen_verdict(seen)}\n" + sections(palette, seen_lists(seen))
}

fn near_miss_section(map: Network) -> Text {
  misses = map.near_misses()
  if misses.is_empty() { return "" }
  "\nStops spelled nearly alike, on routes taken never to meet:\n{near_miss_table(map, misses)}"
}

fn route_table(palette: Palette) -> Text {
  // Each route has a row, with its name and its color.
  claim any unicode.format_table(rows, _) returned table {
    table == result
      and rows.size == palette.colors.size
      and every index, route in palette.network.routes {
        rows[index].size == 3
          and rows[index][0] == route.name
          and rows[index][1] == "{palette.colors[index]}"
      }
  }

  var rows = List<List<Text>>()
  for index, route in palette.network.routes {
    rows.push([route.name, "{palette.colors[index]}", status(route)])
  }

  unicode.format_table(rows, [])
}

fn pair_table(palette: Palette, pairs: [Pair]) -> Text {
  // Each pair has a row, with its difference and the names of its routes.
  claim any unicode.format_table(rows, _) returned table {
    table == result and rows.size == pairs.size and every index, pair in pairs {
      rows[index].size == 4
        and rows[index][0] == "{pair.difference}"
        and palette.network.routes.get(pair.first)?.name == rows[index][1]
        and palette.network.routes.get(pair.second)?.name == rows[index][2]
    }
  }

  var rows = List<List<Text>>()
  for pair in pairs {
    (first, second) = (palette.network.routes[pair.first], palette.network.routes[pair.second])
    rows.push(["{pair.difference}", first.name, second.name, remark(palette, pair)])
  }

  unicode.format_table(rows, [:right])
}

fn near_miss_table(map: Network, misses: [NearMiss]) -> Text {
  // Each near miss has a row, with each route's name and then its stop.
  claim any unicode.format_table(rows, _) returned table {
    table == result and rows.size == misses.size and every index, miss in misses {
      rows[index].size == 4
        and map.routes.get(miss.first)?.name == rows[index][0]
        and rows[index][1] == miss.first_stop
        and map.routes.get(miss.second)?.name == rows[index][2]
        and rows[index][3] == miss.second_stop
    }
  }

  var rows = List<List<Text>>()
  for miss in misses {
    (first, second) = (map.routes[miss.first], map.routes[miss.second])
    rows.push([first.name, miss.first_stop, second.name, miss.second_stop])
  }

  unicode.format_table(rows, [])
}
