// The palette, its weakest pairs and any stops that may be misspelled, as text for a terminal.
import unicode
import ./network { NearMiss, Network, Route }
import ./palette { Comparison, Pair, Palette, SeenComparison }

// Every pair that falls short is listed. Of the others, only this many of each kind are.
const closest_meeting = 5
const closest_apart = 3
const closest_as_seen = 3

pub fn write(
  palette: Palette,
  comparison: Comparison,
  seed: u64,
  hide_locked_pairs: Bool = false,
) -> Text {
  // It begins with the seed, each route's color, the verdict and then every pair that falls short.
  claim result.starts_with(
    "Palette for seed {seed}:\n{route_table(palette)}\n{verdict(palette, comparison)}\n"
      + if comparison.short.is_empty() {
        ""
      } else {
        "\nFalling short:\n{pair_table(palette, comparison.short)}"
      }
  )

  // Each kind's part comes after that, and only the near misses follow them.
  claim result.ends_with(
    color_blind_parts(palette, comparison) + near_miss_section(palette.network)
  )

  // It ends with every near miss, if there are any.
  claim palette.network.near_misses().is_empty()
    or result.ends_with(
      "\nStops spelled nearly alike, on routes taken never to meet:\n"
        + near_miss_table(palette.network, palette.network.near_misses())
    )

  enough = pairs_to_show(palette, comparison.enough, hide_locked_pairs)
  apart = pairs_to_show(palette, comparison.apart, hide_locked_pairs)
  next = if comparison.short.is_empty() { "Most" } else { "Next most" }
  "Palette for seed {seed}:\n{route_table(palette)}\n{verdict(palette, comparison)}\n"
    + section("Falling short", palette, comparison.short)
    + section("{next} likely to be confused", palette, enough.first_items(closest_meeting))
    + section("Most alike of those that never meet", palette, apart.first_items(closest_apart))
    + color_blind_parts(palette, comparison)
    + near_miss_section(palette.network)
}

// Don't pass it pairs that are under a minimum. She's told of those even if both routes are locked.
pub fn pairs_to_show(palette: Palette, pairs: [Pair], hide_locked_pairs: Bool) -> List<Pair> {
  claim if not hide_locked_pairs { result == pairs }
  claim if hide_locked_pairs {
    result == pairs.filter(pair => palette.is_new(pair.first) or palette.is_new(pair.second))
  }

  // A pair with a new route never moves down, so it can't drop off a list of the closest.
  claim every index, pair in pairs {
    if palette.is_new(pair.first) or palette.is_new(pair.second) {
      result.first_items(index + 1).has(pair)
    }
  }

  pairs.filter(
    pair => not (hide_locked_pairs and palette.network.are_both_locked(pair.first, pair.second))
  )
}

pub fn status(route: Route) -> Str {
  if route.locked is none { "new" } else { "locked" }
}

pub fn verdict(palette: Palette, comparison: Comparison) -> Text {
  // It says that the minimum is not met exactly when a pair falls short.
  claim result.starts_with("The minimum difference of {palette.network.minimum} is NOT met")
    == not comparison.short.is_empty()

  meeting = comparison.short.size + comparison.enough.size
  if meeting == 0 { return "No routes meet." }
  outcome = if comparison.short.is_empty() { "met" } else { "NOT met" }
  count = if comparison.short.is_empty() { meeting } else { comparison.short.size }
  "The minimum difference of {palette.network.minimum} is {outcome} by {count.with_commas()} of "
    + "{meeting.with_noun("pair", "pairs")} of neighboring routes."
}

pub fn seen_verdict(seen: SeenComparison) -> Text {
  claim result.starts_with("With {seen.kind.name}, the minimum of {seen.minimum} is NOT met")
    == not seen.short.is_empty()

  bound = seen.short.size + seen.enough.size
  if bound == 0 { return "With {seen.kind.name}, no new route meets another." }
  outcome = if seen.short.is_empty() { "met" } else { "NOT met" }
  count = if seen.short.is_empty() { bound } else { seen.short.size }
  "With {seen.kind.name}, the minimum of {seen.minimum} is {outcome} by {count.with_commas()} of "
    + "{bound.with_noun("pair", "pairs")} with a new route."
}

pub data PairList { title: Text, pairs: [Pair], is_under_minimum: Bool }

// The lists that follow a kind's verdict, both here and on the sheet.
pub fn seen_lists(seen: SeenComparison) -> [PairList; 3] {
  kind = seen.kind.name
  closest = seen.enough.first_items(closest_as_seen)
  [
    PairList { title: "Falling short with {kind}", pairs: seen.short, is_under_minimum: true },
    PairList { title: "Closest that pass with {kind}", pairs: closest, is_under_minimum: false },
    PairList {
      title: "Locked and alike with {kind}",
      pairs: seen.locked_alike,
      is_under_minimum: true,
    },
  ]
}

// Says how a pair meets, and whether the search had any say in its colors.
pub fn remark(palette: Palette, pair: Pair) -> Text {
  phrase = pair.contact?.phrase else "never meet"
  is_fixed = palette.network.are_both_locked(pair.first, pair.second)
  if is_fixed { "{phrase}, both locked" } else { phrase }
}

fn section(title: Str, palette: Palette, pairs: [Pair]) -> Text {
  if pairs.is_empty() { return "" }
  "\n{title}:\n{pair_table(palette, pairs)}"
}

fn color_blind_parts(palette: Palette, comparison: Comparison) -> Text {
  claim every seen in comparison.color_blind { result.contains(color_blind_part(palette, seen)) }

  var parts = ""
  for seen in comparison.color_blind { parts += color_blind_part(palette, seen) }
  parts
}

fn color_blind_part(palette: Palette, seen: SeenComparison) -> Text {
  // It begins with the verdict and then every pair that falls short.
  claim result.starts_with(
    "\n{seen_verdict(seen)}\n"
      + if seen.short.is_empty() {
        ""
      } else {
        "\nFalling short with {seen.kind.name}:\n{pair_table(palette, seen.short)}"
      }
  )

  var part = "\n{seen_verdict(seen)}\n"
  for list in seen_lists(seen) { part += section(list.title, palette, list.pairs) }
  part
}

fn near_miss_section(map: Network) -> Text {
  misses = map.near_misses()
  if misses.is_empty() { return "" }
  "\nStops spelled nearly alike, on routes taken never to meet:\n{near_miss_table(map, misses)}"
}

fn route_table(palette: Palette) -> Text {
  // Each route has a row, with its name and its color.
  claim any unicode.format_table(rows, _) returned table {
    table == result
      and rows.size == palette.colors.size
      and every index, route in palette.network.routes {
        rows[index].size == 3
          and rows[index][0] == route.name
          and rows[index][1] == "{palette.colors[index]}"
      }
  }

  var rows = List<List<Text>>()
  for index, route in palette.network.routes {
    rows.push([route.name, "{palette.colors[index]}", status(route)])
  }

  unicode.format_table(rows, [])
}

fn pair_table(palette: Palette, pairs: [Pair]) -> Text {
  // Each pair has a row, with its difference and the names of its routes.
  claim any unicode.format_table(rows, _) returned table {
    table == result and rows.size == pairs.size and every index, pair in pairs {
      rows[index].size == 4
        and rows[index][0] == "{pair.difference}"
        and palette.network.routes.get(pair.first)?.name == rows[index][1]
        and palette.network.routes.get(pair.second)?.name == rows[index][2]
    }
  }

  var rows = List<List<Text>>()
  for pair in pairs {
    (first, second) = (palette.network.routes[pair.first], palette.network.routes[pair.second])
    rows.push(["{pair.difference}", first.name, second.name, remark(palette, pair)])
  }

  unicode.format_table(rows, [:right])
}

fn near_miss_table(map: Network, misses: [NearMiss]) -> Text {
  // Each near miss has a row, with each route's name and then its stop.
  claim any unicode.format_table(rows, _) returned table {
    table == result and rows.size == misses.size and every index, miss in misses {
      rows[index].size == 4
        and map.routes.get(miss.first)?.name == rows[index][0]
        and rows[index][1] == miss.first_stop
        and map.routes.get(miss.second)?.name == rows[index][2]
        and rows[index][3] == miss.second_stop
    }
  }

  var rows = List<List<Text>>()
  for miss in misses {
    (first, second) = (map.routes[miss.first], map.routes[miss.second])
    rows.push([first.name, miss.first_stop, second.name, miss.second_stop])
  }

  unicode.format_table(rows, [])
}
