import codec
import sha256
import sim
import ./mishaps { Mishap, Mishaps, Schedule, Unlucky }
import ./sample_files { hub_json, with_minimums }
import ./sketches { RouteSketch, Sketch }

fn hub(names: [Text], minimum: Int, color_blind: Str = "") -> Network {
  source = hub_json(names, minimum)
  Network.parse(if color_blind.is_empty() { source } else { with_minimums(source, color_blind) })
}

fn numbered(count: Size) -> List<Text> { List.filled_by(count, index => "R{index}") }

test "a minimum that leaves little room is met" {
  set_time_limit(120s)

  expect propose(hub(numbered(10), 34), each(u64(1), 2)).compare().short.is_empty()
}

test "new routes keep clear of locked ones, even if two of those clash" {
  comparison = propose(hub(["#ff0000", "A", "#fe0000", "#0000ff", "B"], 45), 1, 200).compare()
  expect comparison.short.map(pair => (pair.first, pair.second)) == [(0, 2)]
}

test "when the minimum is out of reach, no pair is sacrificed" {
  short = propose(hub(numbered(5), each(90, 1_000_000_000)), 1, 200).compare().short
  expect not short.is_empty() and short[0].difference > 35
}

test "routes that never meet still get different colors" {
  routes = List.filled(5, RouteSketch { stops: [], locked: none })
  apart = propose(Sketch { minimum: 0, routes, crossings: [] }.network(), 1, 200).compare().apart
  expect apart[0].difference > 15
}

test "a seed gives the same palette again, and the locks hold" (sketch: Sketch, seed: u64) {
  colors = propose(sketch.network(), seed, 3).colors
  expect propose(sketch.network(), seed, 3).colors == colors
  for index, route in sketch.routes {
    if route.locked is some(locked) { expect colors[index] == locked }
  }
}

// One long search can hide an extra random draw, since its draws soon fall back into step and it
// forgets where it began. Many short ones can't. Nothing reaches 200, so that always searches
// twice.
test "short searches give the palettes that they always have" {
  (minimum, saved_digest) = each((0, "9bb3287e200b1b4d"), (200, "d67d8a3e02dc07e5"))
  map = hub(["#da291c", "A", "B", "C"], minimum)
  palettes = List.filled_by(50, seed => propose(map, u64(seed), 2).colors)
  expect codec.hex(sha256.sha256("{palettes}")[..8]) == saved_digest
}

// As stops, some of these names would be one, and the rest would be in another order.
test "routes whose names are nearly alike keep their saved palette" {
  expect "{propose(hub(["A1", "A 2", "A 1", "İ", "I"], 20), 1).colors}"
    == "[#2eceaf, #853800, #cf7dff, #ff9f8a, #9d0153]"
}

test "another seed gives another palette" {
  expect propose(hub(numbered(3), 20), 1, 20).colors != propose(hub(numbered(3), 20), 2, 20).colors
}

test "seeds offer a real choice, even among locked colors" {
  map = hub(["A", "#da291c", "#0057b8", "#00843d", "#ffc72c", "#b0389c"], 20)
  var choices = List<Rgb>()
  for seed in 1..=8 {
    offered = propose(map, u64(seed), 200).colors[0]
    if choices.all(other => color.difference(offered, other) > 15) { choices.push(offered) }
  }

  expect choices.size >= 4
}

test "the order of the routes in the file doesn't matter" {
  names: List<Text> = ["B", "#00aa00", "A", "C"]
  expect propose(hub(names, 20), 7, 20).colors
    == propose(hub(names.reversed(), 20), 7, 20).colors.reversed()
}

test "every candidate has a lightness from 15% to 80%, and they use all of that" (seed: u64) {
  var rng = random.new(seed), candidate = anywhere(edit rng), seen = List<F64>()
  for _ in 0..5000 {
    candidate = candidate_after(candidate, edit rng)
    expect 0.0 <= candidate.hue <= 1.0 and 0.0 <= candidate.saturation <= 1.0
    expect 0.15 <= candidate.lightness <= 0.8
    seen.push(candidate.lightness)
  }

  expect seen.any(lightness => lightness < 0.16) and seen.any(lightness => lightness > 0.79)
}

// The first of these is 14.9% light, and the second is 80%.
test "a saved seed whose colors are at both limits of lightness still gives them" {
  expect "{propose(hub(numbered(3), 60), 1).colors}" == "[#014b2c, #99c3ff, #860454]"
}

test "a wrong answer from Python ends the search" {
  Converter.convert.answer_next(:ok([2.0, 0.0, 0.0]))
  expect propose(hub(["A"], 20), 1) fails :out_of_range
}

fn propose_despite(coming: [Mishap?], sketch: Sketch, seed: u64) -> List<Rgb> {
  sim.allow_panics(coming.count(mishap => mishap == :crashed))
  with Mishaps = Schedule { coming: copy coming } {
    with Converter = Unlucky {} { propose(sketch.network(), seed, 3).colors }
  }
}

test "a suspension or a crash, wherever and however often, doesn't change the palette" (
  sketch: Sketch,
  seed: u64,
  drawn: [Mishap?; 14],
) {
  never_two_in_a_row = drawn.flat_map(mishap => {
    if mishap is none { [mishap][..] } else { [mishap, none][..] }
  })

  expect propose_despite(never_two_in_a_row, sketch, seed)
    == propose(sketch.network(), seed, 3).colors
}

test "two suspensions or crashes in a row, at any call, end the search with no palette" (
  sketch: Sketch,
  seed: u64,
  first: Mishap,
  second: Mishap,
) {
  // Every search has at least eight calls.
  coming = List.filled<Mishap?>(each(0..8), none) + [some(first), some(second)]
  expect propose_despite(coming, sketch, seed) fails candidates.ConversionError(_)
}
