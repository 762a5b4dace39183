import codec
import sha256
import ./sample_files { with_minimums }
import ./sketches { KindMinimums, RouteSketch, Sketch }

fn for_each_kind(minimum: Int) -> Text {
  Kind.all.map(kind => "\"{kind.name}\": {minimum}").join(",")
}

// Returns the worst ordinary shortfall and the worst color-blind one, which matter in that order.
// It's a plain model, and shares only the measure with the program.
fn worst_shortfalls(
  sketch: Sketch,
  minimums: KindMinimums,
  colors: [Rgb],
) -> (Difference, Difference) {
  var ordinary: Difference = 0, worst: Difference = 0
  for second in 0..sketch.routes.size {
    for first in 0..second {
      if not (sketch.has_new_route(first, second) and sketch.meets(first, second)) { continue }
      difference = color.difference(colors[first], colors[second])
      ordinary = max(ordinary, Difference(sketch.minimum) - difference)
      for kind in Kind.all {
        minimum = minimums[Int(kind)] else continue
        worst = max(worst, Difference(minimum) - kind.difference(colors[first], colors[second]))
      }
    }
  }

  (ordinary, worst)
}

test "color-blind minimums keep a palette that meets them, and make no other worse" (
  sketch: Sketch,
  minimums: KindMinimums,
  seed: u64,
) {
  usual = propose(sketch.network(), seed, 4).colors
  adapted = propose(sketch.color_blind_network(minimums), seed, 4).colors
  if worst_shortfalls(sketch, minimums, usual).1 == 0 { expect adapted == usual }
  expect worst_shortfalls(sketch, minimums, adapted) <= worst_shortfalls(sketch, minimums, usual)
  for second in 0..usual.size {
    for first in 0..second {
      if not sketch.meets(first, second) { continue }
      expect color.difference(adapted[first], adapted[second])
        >= min(color.difference(usual[first], usual[second]), Difference(sketch.minimum))
    }
  }
}

test "a smaller ordinary shortfall is worth a larger color-blind one" {
  routes = [Rgb.read("#625f84"), none, Rgb.read("#19a800"), none].map(locked => RouteSketch {
    stops: [],
    locked,
  })

  sketch = Sketch { minimum: 50, routes, crossings: [(3, 2), (3, 0)] }
  minimums: KindMinimums = [3, none, none]
  maps = [sketch.network(), sketch.color_blind_network(minimums)]
  worst = maps.map(map => worst_shortfalls(sketch, minimums, propose(map, 2, 4).colors))
  expect worst[1].0 < worst[0].0 and worst[1].1 > worst[0].1
}

test "color-blind minimums are met along with an ordinary one that leaves little room" {
  set_time_limit(120s)

  comparison = propose(hub(numbered(10), 34, for_each_kind(12)), 1).compare()
  expect comparison.short.is_empty() and not comparison.has_color_blind_shortfall()
}

test "when a color-blind minimum is out of reach, no pair is sacrificed" {
  minimums = for_each_kind(each(60, 92_233_720_368_547_758))
  comparison = propose(hub(numbered(5), 30, minimums), 1, 200).compare()
  expect comparison.short.is_empty()
  expect comparison.color_blind.all(seen => seen.short[0].difference > 30)
}

test "of two minimums that are far out of reach, the search works on the higher" {
  closest = [`"protanopia": 900, "tritanopia": 200`, `"protanopia": 200, "tritanopia": 900`]
    .map(minimums => propose(hub(numbered(6), 0, minimums), 1, 200).compare())
    .map(comparison => comparison.color_blind.map(seen => seen.short[0].difference))
  expect closest[0][0] > closest[1][0] and closest[1][1] > closest[0][1]
}

test "a route that can't meet the ordinary minimum doesn't hold the others back" {
  source = """
    \{"minimum_difference": 45, "routes": [
      \{"name": "Hemmed in", "stops": ["x"]},
      \{"name": "Black", "locked": "#000000", "stops": ["x"]},
      \{"name": "Gray", "locked": "#777777", "stops": ["x"]},
      \{"name": "White", "locked": "#ffffff", "stops": ["x"]},
      \{"name": "A", "stops": ["y"]},
      \{"name": "B", "stops": ["y"]},
      \{"name": "C", "stops": ["y"]}]}
    """

  map = Network.parse(with_minimums(source, for_each_kind(40)))
  comparison = propose(map, each(u64(1), 2, 3), 200).compare()
  expect comparison.short.any(pair => pair.first == 0)
  for pair in comparison.short + comparison.color_blind.flat_map(seen => seen.short) {
    expect pair.first == 0 or map.are_both_locked(pair.first, pair.second)
  }
}

test "neither a minimum of 0 nor the order of the routes affects the color-blind search" {
  names: List<Text> = ["B", "#00aa00", "A", "C"]
  adapted = propose(hub(names, 20, `"deuteranopia": 40`), 7, 20).colors
  expect adapted != propose(hub(names, 20), 7, 20).colors
  expect adapted == propose(hub(names, 20, `"deuteranopia": 40, "protanopia": 0`), 7, 20).colors
  expect adapted
    == propose(hub(names.reversed(), 20, `"deuteranopia": 40`), 7, 20).colors.reversed()
}

// The first of these can meet every minimum, the second only the ordinary one, and the third none.
test "short color-blind searches give the palettes that they always have" {
  (minimum, color_blind, saved_digest) =
    each((20, 20, "6793cc460bea2749"), (20, 200, "a0ef1780f8e0a841"), (60, 60, "89c003de521274ff"))
  map = hub(["#da291c", "A", "B", "C"], minimum, for_each_kind(color_blind))
  palettes = List.filled_by(50, seed => propose(map, u64(seed), 4).colors)
  expect codec.hex(sha256.sha256("{palettes}")[..8]) == saved_digest
}
