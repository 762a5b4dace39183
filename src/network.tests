import unicode
import ./sample_files { network_json, route_json }
import ./sketches { Sketch }
import ./unicode_sets { characters }

fn with_routes(routes: [Text], crossings: [(Text, Text)] = []) -> Network {
  Network.parse(network_json(routes, crossings: crossings))
}

// Returns how the routes A and B meet, if they have these stops.
fn contact_of(first: [Text], second: [Text], crossings: [(Text, Text)] = []) -> Contact? {
  with_routes([route_json("A", first), route_json("B", second)], crossings).contact(0, 1)
}

test "routes share track if they have two stops in a row in common, in either direction" {
  expect contact_of(["x", "y", "z"], each(["w", "x", "y"], ["z", "y"])) == :track
}

test "routes that only call at the same stops share a stop" {
  expect contact_of(["x", "y", "y", "z"], each(["w", "y"], ["x", "z"], ["y", "y"])) == :stop
}

test "other routes meet only if a crossing names them, in either order" {
  expect contact_of(["x"], ["y"]) is none
  expect contact_of([], []) is none
  expect contact_of(["x"], ["y"], [each(("A", "B"), ("b ", "a"))]) == :crossing
}

test "case, spacing and how an accent was typed don't hide a shared stop" {
  spelling = each("CAFÉ SQUARE", " café  square ", "Cafe\u{301} Square", "Café\u{a0}Square")
  expect contact_of(["Café Square"], [spelling]) == :stop
}

test "stops with different names aren't taken for one" {
  other = each("Café", "Square", "Café Street", "Square Café", "Cafe Square", "Café Square 2")
  expect contact_of(["Café Square"], [other]) is none
}

fn is_one_stop(first: Str, second: Str) -> Bool { contact_of([first], [second]) == :stop }

// Each row has ways to type one part of a name, and no row reads like another.
const parts: List<List<Text>> = [
  ["Straße", "STRASSE", "strasse"],
  ["Café", "CAFÉ", "Cafe\u{301}"],
  ["Cafe", "CAFE", "Ｃａｆｅ"],
  ["Işık", "IŞIK", "ışık"],
  ["İzmir", "İZMİR", "izmir", "I\u{307}zmir"],
  ["Żary", "ŻARY"],
  ["Zary", "ZARY"],
  ["Μάιος", "ΜΑΪΟΣ", "μάιος"],
  ["Мой", "МОЙ"],
  ["Мои", "МОИ"],
  ["バス", "ﾊﾞｽ", "ハ\u{3099}ス"],
  ["ハス", "ﾊｽ"],
  ["'", "’", "‘", "ʼ", "´", "`", "＇"],
  ["-", "‐", "‑", "–", "—", "−"],
  ["No3.", "no 3 .", "NO３．"],
]

const gaps: List<Text> = [
  "",
  " ",
  "  ",
  "\t",
  "\u{a0}",
  "\u{3000}",
  "\u{ad}",
  "\u{200b}",
  "\u{200f}",
]

data TypedPart { row: u8, way: u8, gap: u8 }
type TypedName = List<TypedPart> where 1 <= it.size <= 4

fn rows(name: TypedName) -> List<Int> { name.map(part => Int(part.row) % parts.size) }

// Each `retyping` gives another way to type the same name.
fn typed(name: TypedName, retyping: u8) -> Text {
  pieces = name.map(part => {
    ways = parts[Int(part.row) % parts.size]
    gaps[(Int(part.gap) + retyping) % gaps.size] + ways[(Int(part.way) + retyping) % ways.size]
  })

  pieces.join("")
}

test "two stops are one exactly if their names read the same" (
  name: TypedName,
  other: TypedName,
  retyping: u8,
) {
  expect is_one_stop(typed(name, 0), typed(name, retyping))
  expect is_one_stop(typed(name, 0), typed(other, 0)) == (rows(name) == rows(other))
}

test "no two parts of a name are taken for one" {
  for row, ways in parts {
    for other in parts[..row] { expect not is_one_stop(ways[0], other[0]) }
  }
}

test "no letter's case hides a shared stop, in any alphabet" {
  for letter in characters("Cased_Letter") {
    expect is_one_stop("{letter}", unicode.upper("{letter}"))
    expect is_one_stop("{letter}", unicode.lower("{letter}"))
    expect is_one_stop("{letter}", unicode.nfd("{letter}"))
  }
}

test "no space or invisible character hides a shared stop, or passes for a name" {
  for unseen in characters(each("White_Space", "Default_Ignorable_Code_Point")) {
    expect is_one_stop("Northgate", "{unseen}North{unseen}gate{unseen}")
    expect contact_of(["{unseen}"], []) fails json.Error { .. }
  }
}

test "a space between two numbers still tells stops apart" {
  expect not is_one_stop("Bay 1 12", each("Bay 11 2", "Bay 112"))
  expect is_one_stop("Bay 1 12", each("Bay1  12", "Bay １\u{3000}１２", "Bay 1 1\u{200e}2"))
}

test "locks, names and meetings match a plain model" (sketch: Sketch) {
  network = sketch.network()
  expect network.minimum == Difference(sketch.minimum)
  expect network.routes.map(route => route.locked) == sketch.routes.map(route => route.locked)
  for first in 0..sketch.routes.size {
    expect network.routes[first].name == "R{first}"
    for second in 0..first {
      expect (network.contact(first, second) is not none) == sketch.meets(first, second)
      expect (network.contact(first, second) == :track) == sketch.shares_track(first, second)
    }
  }
}
