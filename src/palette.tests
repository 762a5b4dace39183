import ./sample_files { network_json, route_json }
import ./sketches { KindMinimums, Sketch, gray }

const black = "#000000"
const white = "#ffffff"

fn two_routes(minimum: Difference, first: Str, second: Str) -> Palette {
  routes = [route_json("A", ["x"], first), route_json("B", ["x"], second)]
  Palette(Network.parse(network_json(routes, minimum)), [gray(), gray()])
}

test "a pair that's exactly at the minimum meets it" {
  expect two_routes(100, black, white).compare().short.is_empty()
  expect two_routes(0, black, black).compare().short.is_empty()
  expect two_routes(100.01, black, white).compare().short
    == [Pair { first: 0, second: 1, contact: :stop, difference: 100 }]
}

test "locks hold, and each pair is in the right list once" (
  sketch: Sketch,
  proposed: [NewColor; 5],
) {
  count = sketch.routes.size
  palette = Palette(sketch.network(), proposed[..count])
  Comparison { short, enough, apart, .. } = palette.compare()
  expect short.size + enough.size + apart.size == count * (count - 1) / 2
  expect [short, enough, apart].all(pairs => pairs.map(pair => pair.difference).is_sorted())
  for second, route in sketch.routes {
    expect palette.colors[second] == (route.locked else proposed[second].rgb)
    for first in 0..second {
      distance = color.ciede2000(palette.colors[first].lab(), palette.colors[second].lab())
      list = if not sketch.meets(first, second) {
        apart
      } else if distance < F64(sketch.minimum) {
        short
      } else {
        enough
      }

      expect list.any(pair => pair.first == first and pair.second == second)
    }
  }
}

// A plain model of one kind's three lists. It shares only the measure and the way that two routes
// meet with the program.
fn plain_comparison(
  sketch: Sketch,
  colors: [Rgb],
  kind: Kind,
  minimum: Difference,
) -> SeenComparison {
  var seen = SeenComparison { kind, minimum, short: [], enough: [], locked_alike: [] }
  for second in 0..sketch.routes.size {
    for first in 0..second {
      if not sketch.meets(first, second) { continue }
      difference = kind.difference(colors[first], colors[second])
      pair = Pair { first, second, contact: sketch.network().contact(first, second), difference }
      if sketch.has_new_route(first, second) {
        if difference < minimum { seen.short.push(pair) } else { seen.enough.push(pair) }
      } else if difference < minimum {
        seen.locked_alike.push(pair)
      }
    }
  }

  seen.short.sort_by(pair => pair.difference)
  seen.enough.sort_by(pair => pair.difference)
  seen.locked_alike.sort_by(pair => pair.difference)
  seen
}

test "each kind that's given is compared as a plain model does" (
  sketch: Sketch,
  minimums: KindMinimums,
  proposed: [NewColor; 5],
) {
  palette = Palette(sketch.color_blind_network(minimums), proposed[..sketch.routes.size])
  var expected = List<SeenComparison>()
  for index, kind in [Kind.protanopia, Kind.deuteranopia, Kind.tritanopia] {
    minimum = minimums[index] else continue
    expected.push(plain_comparison(sketch, palette.colors, kind, Difference(minimum)))
  }

  expect palette.compare().color_blind == expected
}

test "ground is lost only by a pair that's under the minimum, and closer than it was" {
  (near, far) = ("#333333", "#555555")
  expect two_routes(50, black, near).has_lost_ground(two_routes(50, black, each(far, white)))
  expect not two_routes(50, black, far).has_lost_ground(two_routes(50, black, each(near, far)))
  expect not two_routes(5, black, near).has_lost_ground(two_routes(5, black, white))
}
