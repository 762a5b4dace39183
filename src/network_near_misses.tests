import ./sample_files { route_json }

// Stops are one if they have the same number. If not, they're nearly alike if they have one family.
table Spelled | typed: Str      | number: Int | family: Int? {
  apostrophe  | "King's Cross"  | 1           | 1
  curly       | " KING’S CROSS" | 1           | 1
  bare        | "Kings Cross"   | 2           | 1
  dashed      | "Kings-Cross"   | 3           | 1
  accented    | "Café"          | 4           | 2
  unaccented  | "CAFE"          | 5           | 2
  exclaimed   | "Cafe!"         | 6           | 2
  one_twelve  | "Bay 1 12"      | 7           | 3
  eleven_two  | "Bay 11 2"      | 8           | 3
  question    | "?"             | 9           | none
  dash        | "-"             | 10          | none
}

type SpelledStops = List<Spelled> where it.size <= 3
type SpelledRoutes = List<SpelledStops> where 1 <= it.size <= 6

// A plain model of which stops she's told of. It shares nothing with the program.
fn plain_near_misses(routes: [SpelledStops], crossed: [(Int, Int)]) -> List<NearMiss> {
  var misses = List<NearMiss>()
  for first, earlier in routes {
    for second, later in routes {
      if second <= first or crossed.has((first, second)) or crossed.has((second, first)) {
        continue
      }

      pairs = earlier.flat_map(one => later.map(other => (one, other)))
      if pairs.any(((one, other)) => one.number == other.number) { continue }
      alike = pairs.filter(((one, other)) => one.family is not none and one.family == other.family)
      (one, other) = alike.first() else continue
      misses.push(NearMiss { first, first_stop: one.typed, second, second_stop: other.typed })
    }
  }

  misses
}

test "near misses match a plain model" (routes: SpelledRoutes, crossings: [(u8, u8); 2]) {
  crossed = crossings
    .map(((first, second)) => (Int(first) % routes.size, Int(second) % routes.size))
    .filter(((first, second)) => first != second)

  // The names run backward, so that the file's order isn't theirs.
  entries = List.filled_by(
    routes.size,
    index => route_json("{9 - index}", routes[index].map(stop => "{stop.typed}")),
  )

  named = crossed.map(((first, second)) => ("{9 - first}", "{9 - second}"))
  network = with_routes(entries, named)
  expect network.near_misses() == plain_near_misses(routes, crossed)
}

// What she may type for an apostrophe, beginning with nothing. Only those of one row make one stop.
const apostrophes: List<List<Text>> = [
  [""],
  ["'", "’", "‘", "\u{2bc}", "´", "`", "＇"],
  ["′"],
  ["\u{2b9}", "\u{374}"],
  ["\u{2ba}"],
  ["\u{2bb}"],
  ["\u{2bd}"],
  ["\u{2be}"],
  ["\u{2bf}"],
]

test "however an apostrophe is typed in any name, the routes meet or she's told" (
  before: TypedName,
  after: TypedName,
) {
  marks = List
    .filled_by(apostrophes.size, row => apostrophes[row].map(mark => (row, mark)))
    .flat_map(row => row)
  (start, end) = each((typed(before, 0), "x{typed(after, 0)}"), ("", "Ain"), ("Tver", ""))
  for (row, mark) in marks {
    for other_row, others in apostrophes {
      (one, other) = (start + mark + end, start + others[0] + end)
      network = with_routes([route_json("A", [one]), route_json("B", [other])])
      expect (network.contact(0, 1) is not none) == (row == other_row)
      expect network.near_misses().size == if row == other_row { 0 } else { 1 }
    }
  }
}

test "a near miss has the earlier route's first stop that would do, and its first match" {
  network = with_routes([
    route_json("B", ["?", "x", "b.", "a.", "b,"]),
    route_json("A", ["!", "a", "B!", "b"]),
  ])

  expect network.near_misses()
    == [NearMiss { first: 0, first_stop: "b.", second: 1, second_stop: "B!" }]
}
