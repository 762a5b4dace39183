import codec
import sha256
import sim
import ./mishaps { Mishap, Mishaps, Schedule, Unlucky }
import ./sample_files { hub_json, with_minimums }
import ./sketches { KindMinimums, RouteSketch, Sketch }

fn hub(names: [Text], minimum: Int, color_blind: Str = "") -> Network {
  source = hub_json(names, minimum)
  Network.parse(if color_blind.is_empty() { source } else { with_minimums(source, color_blind) })
}

fn numbered(count: Size) -> List<Text> { List.filled_by(count, index => "R{index}") }

test "a minimum that leaves little room is met" {
  set_time_limit(120s)

  expect propose(hub(numbered(10), 34), each(u64(1), 2)).compare().short.is_empty()
}

test "new routes keep clear of locked ones, even if two of those clash" {
  comparison = propose(hub(["#ff0000", "A", "#fe0000", "#0000ff", "B"], 45), 1, 200).compare()
  expect comparison.short.map(pair => (pair.first, pair.second)) == [(0, 2)]
}

test "when the minimum is out of reach, no pair is sacrificed" {
  short = propose(hub(numbered(5), each(90, 1_000_000_000)), 1, 200).compare().short
  expect not short.is_empty() and short[0].difference > 35
}

test "routes that never meet still get different colors" {
  routes = List.filled(5, RouteSketch { stops: [], locked: none })
  apart = propose(Sketch { minimum: 0, routes, crossings: [] }.network(), 1, 200).compare().apart
  expect apart[0].difference > 15
}

test "a seed gives the same palette again, and the locks hold" (sketch: Sketch, seed: u64) {
  colors = propose(sketch.network(), seed, 3).colors
  expect propose(sketch.network(), seed, 3).colors == colors
  for index, route in sketch.routes {
    if route.locked is some(locked) { expect colors[index] == locked }
  }
}

// One long search can hide an extra random draw, since its draws soon fall back into step and it
// forgets where it began. Many short ones can't. Nothing reaches 200, so that always searches
// twice.
test "short searches give the palettes that they always have" {
  (minimum, saved_digest) = each((0, "9bb3287e200b1b4d"), (200, "d67d8a3e02dc07e5"))
  map = hub(["#da291c", "A", "B", "C"], minimum)
  palettes = List.filled_by(50, seed => propose(map, u64(seed), 2).colors)
  expect codec.hex(sha256.sha256("{palettes}")[..8]) == saved_digest
}

// As stops, some of these names would be one, and the rest would be in another order.
test "routes whose names are nearly alike keep their saved palette" {
  expect "{propose(hub(["A1", "A 2", "A 1", "İ", "I"], 20), 1).colors}"
    == "[#2eceaf, #853800, #cf7dff, #ff9f8a, #9d0153]"
}

test "another seed gives another palette" {
  expect propose(hub(numbered(3), 20), 1, 20).colors != propose(hub(numbered(3), 20), 2, 20).colors
}

test "seeds offer a real choice, even among locked colors" {
  map = hub(["A", "#da291c", "#0057b8", "#00843d", "#ffc72c", "#b0389c"], 20)
  var choices = List<Rgb>()
  for seed in 1..=8 {
    offered = propose(map, u64(seed), 200).colors[0]
    if choices.all(other => color.difference(offered, other) > 15) { choices.push(offered) }
  }

  expect choices.size >= 4
}

test "the order of the routes in the file doesn't matter" {
  names: List<Text> = ["B", "#00aa00", "A", "C"]
  expect propose(hub(names, 20), 7, 20).colors
    == propose(hub(names.reversed(), 20), 7, 20).colors.reversed()
}

test "every candidate has a lightness from 15% to 80%, and they use all of that" (seed: u64) {
  var rng = random.new(seed), candidate = anywhere(edit rng), seen = List<F64>()
  for _ in 0..5000 {
    candidate = candidate_after(candidate, edit rng)
    expect 0.0 <= candidate.hue <= 1.0 and 0.0 <= candidate.saturation <= 1.0
    expect 0.15 <= candidate.lightness <= 0.8
    seen.push(candidate.lightness)
  }

  expect seen.any(lightness => lightness < 0.16) and seen.any(lightness => lightness > 0.79)
}

// The first of these is 14.9% light, and the second is 80%. See the open question in NOTES.md.
test "a saved seed whose colors are at both limits of lightness still gives them" {
  expect "{propose(hub(numbered(3), 60), 1).colors}" == "[#014b2c, #99c3ff, #860454]"
}

test "a wrong answer from Python ends the search" {
  Converter.convert.answer_next(:ok([2.0, 0.0, 0.0]))
  expect propose(hub(["A"], 20), 1) fails :out_of_range
}

fn propose_despite(coming: [Mishap?], sketch: Sketch, seed: u64) -> List<Rgb> {
  sim.allow_panics(coming.count(mishap => mishap == :crashed))
  with Mishaps = Schedule { coming: copy coming } {
    with Converter = Unlucky {} { propose(sketch.network(), seed, 3).colors }
  }
}

test "a suspension or a crash, wherever and however often, doesn't change the palette" (
  sketch: Sketch,
  seed: u64,
  drawn: [Mishap?; 14],
) {
  never_two_in_a_row = drawn.flat_map(mishap => {
    if mishap is none { [mishap][..] } else { [mishap, none][..] }
  })

  expect propose_despite(never_two_in_a_row, sketch, seed)
    == propose(sketch.network(), seed, 3).colors
}

test "two suspensions or crashes in a row, at any call, end the search with no palette" (
  sketch: Sketch,
  seed: u64,
  first: Mishap,
  second: Mishap,
) {
  // Every search has at least eight calls.
  coming = List.filled<Mishap?>(each(0..8), none) + [some(first), some(second)]
  expect propose_despite(coming, sketch, seed) fails candidates.ConversionError(_)
}

fn for_each_kind(minimum: Int) -> Text {
  Kind.all.map(kind => "\"{kind.name}\": {minimum}").join(",")
}

// Returns the worst ordinary shortfall and the worst color-blind one, which matter in that order.
// This is written from the ticket's words, and shares only the measure with the program.
fn worst_shortfalls(
  sketch: Sketch,
  minimums: KindMinimums,
  colors: [Rgb],
) -> (Difference, Difference) {
  var ordinary: Difference = 0, worst: Difference = 0
  for second in 0..sketch.routes.size {
    for first in 0..second {
      if not (sketch.has_new_route(first, second) and sketch.meets(first, second)) { continue }
      difference = color.difference(colors[first], colors[second])
      ordinary = max(ordinary, Difference(sketch.minimum) - difference)
      for kind in Kind.all {
        minimum = minimums[Int(kind)] else continue
        worst = max(worst, Difference(minimum) - kind.difference(colors[first], colors[second]))
      }
    }
  }

  (ordinary, worst)
}

test "color-blind minimums keep a palette that meets them, and make no other worse" (
  sketch: Sketch,
  minimums: KindMinimums,
  seed: u64,
) {
  usual = propose(sketch.network(), seed, 4).colors
  adapted = propose(sketch.color_blind_network(minimums), seed, 4).colors
  if worst_shortfalls(sketch, minimums, usual).1 == 0 { expect adapted == usual }
  expect worst_shortfalls(sketch, minimums, adapted) <= worst_shortfalls(sketch, minimums, usual)
  for second in 0..usual.size {
    for first in 0..second {
      if not sketch.meets(first, second) { continue }
      expect color.difference(adapted[first], adapted[second])
        >= min(color.difference(usual[first], usual[second]), Difference(sketch.minimum))
    }
  }
}

test "a smaller ordinary shortfall is worth a larger color-blind one" {
  routes = [Rgb.read("#625f84"), none, Rgb.read("#19a800"), none].map(locked => RouteSketch {
    stops: [],
    locked,
  })

  sketch = Sketch { minimum: 50, routes, crossings: [(3, 2), (3, 0)] }
  minimums: KindMinimums = [3, none, none]
  maps = [sketch.network(), sketch.color_blind_network(minimums)]
  worst = maps.map(map => worst_shortfalls(sketch, minimums, propose(map, 2, 4).colors))
  expect worst[1].0 < worst[0].0 and worst[1].1 > worst[0].1
}

test "color-blind minimums are met along with an ordinary one that leaves little room" {
  set_time_limit(120s)

  comparison = propose(hub(numbered(10), 34, for_each_kind(12)), 1).compare()
  expect comparison.short.is_empty() and not comparison.has_color_blind_shortfall()
}

test "when a color-blind minimum is out of reach, no pair is sacrificed" {
  minimums = for_each_kind(each(60, 92_233_720_368_547_758))
  comparison = propose(hub(numbered(5), 30, minimums), 1, 200).compare()
  expect comparison.short.is_empty()
  expect comparison.color_blind.all(seen => seen.short[0].difference > 30)
}

test "of two minimums that are far out of reach, the search works on the higher" {
  closest = [`"protanopia": 900, "tritanopia": 200`, `"protanopia": 200, "tritanopia": 900`]
    .map(minimums => propose(hub(numbered(6), 0, minimums), 1, 200).compare())
    .map(comparison => comparison.color_blind.map(seen => seen.short[0].difference))
  expect closest[0][0] > closest[1][0] and closest[1][1] > closest[0][1]
}

test "a route that can't meet the ordinary minimum doesn't hold the others back" {
  source = """
    \{"minimum_difference": 45, "routes": [
      \{"name": "Hemmed in", "stops": ["x"]},
      \{"name": "Black", "locked": "#000000", "stops": ["x"]},
      \{"name": "Gray", "locked": "#777777", "stops": ["x"]},
      \{"name": "White", "locked": "#ffffff", "stops": ["x"]},
      \{"name": "A", "stops": ["y"]},
      \{"name": "B", "stops": ["y"]},
      \{"name": "C", "stops": ["y"]}]}
    """

  map = Network.parse(with_minimums(source, for_each_kind(40)))
  comparison = propose(map, each(u64(1), 2, 3), 200).compare()
  expect comparison.short.any(pair => pair.first == 0)
  for pair in comparison.short + comparison.color_blind.flat_map(seen => seen.short) {
    expect pair.first == 0 or map.are_both_locked(pair.first, pair.second)
  }
}

test "neither a minimum of 0 nor the order of the routes affects the color-blind search" {
  names: List<Text> = ["B", "#00aa00", "A", "C"]
  adapted = propose(hub(names, 20, `"deuteranopia": 40`), 7, 20).colors
  expect adapted != propose(hub(names, 20), 7, 20).colors
  expect adapted == propose(hub(names, 20, `"deuteranopia": 40, "protanopia": 0`), 7, 20).colors
  expect adapted
    == propose(hub(names.reversed(), 20, `"deuteranopia": 40`), 7, 20).colors.reversed()
}

// The first of these can meet every minimum, the second only the ordinary one, and the third none.
test "short color-blind searches give the palettes that they always have" {
  (minimum, color_blind, saved_digest) =
    each((20, 20, "6793cc460bea2749"), (20, 200, "a0ef1780f8e0a841"), (60, 60, "89c003de521274ff"))
  map = hub(["#da291c", "A", "B", "C"], minimum, for_each_kind(color_blind))
  palettes = List.filled_by(50, seed => propose(map, u64(seed), 4).colors)
  expect codec.hex(sha256.sha256("{palettes}")[..8]) == saved_digest
}
