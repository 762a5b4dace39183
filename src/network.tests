import ./sketches { Sketch }

fn with_routes(routes: Str, crossings: Str = "") -> Network {
  Network.parse(
    `{"minimum_difference": 20, "routes": [` + routes + `], "crossings": [` + crossings + "]}"
  )
}

fn contact_of(first: Str, second: Str, crossings: Str = "") -> Contact? {
  routes = `{"name": "A", "stops": [` + first + `]}, {"name": "B", "stops": [` + second + "]}"
  with_routes(routes, crossings).contact(0, 1)
}

test "routes share track if they have two stops in a row in common, in either direction" {
  expect contact_of(`"x", "y", "z"`, each(`"w", "x", "y"`, `"z", "y"`)) == :track
}

test "routes that only call at the same stops share a stop" {
  expect contact_of(`"x", "y", "y", "z"`, each(`"w", "y"`, `"x", "z"`, `"y", "y"`)) == :stop
}

test "other routes meet only if a crossing names them, in either order" {
  expect contact_of(`"x"`, `"y"`) is none
  expect contact_of("", "") is none
  expect contact_of(`"x"`, `"y"`, each(`["A", "B"]`, `["b ", "a"]`)) == :crossing
}

test "case, spacing and how an accent was typed don't hide a shared stop" {
  spelling = each(`"CAFÉ SQUARE"`, `" café  square "`, `"Cafe\u0301 Square"`, `"Café\u00a0Square"`)
  expect contact_of(`"Café Square"`, spelling) == :stop
}

test "stops with different names aren't taken for one" {
  other =
    each(`"Café"`, `"Square"`, `"Café Street"`, `"Square Café"`, `"Cafe Square"`, `"Café Square 2"`)
  expect contact_of(`"Café Square"`, other) is none
}

test "locks, names and meetings match a plain model" (sketch: Sketch) {
  network = sketch.network()
  expect network.minimum == Difference(sketch.minimum)
  expect network.routes.map(route => route.locked) == sketch.routes.map(route => route.locked)
  for first in 0..sketch.routes.size {
    expect network.routes[first].name == "R{first}"
    for second in 0..first {
      expect (network.contact(first, second) is not none) == sketch.meets(first, second)
      expect (network.contact(first, second) == :track) == sketch.shares_track(first, second)
    }
  }
}

test "mistakes in naming routes are refused" {
  route = `{"name": "A", "stops": []}`
  expect with_routes(route + `, {"name": "a", "stops": []}`) fails Mistake.repeated_route("a")
  expect with_routes(route, each(`["A", "Z"]`, `["Z", "A"]`)) fails Mistake.unknown_route("Z")
  expect with_routes(route, `["A", "a"]`) fails Mistake.crosses_itself("A")
}

test "a route that's malformed is refused" {
  routes = each(
    "",
    `{"name": " ", "stops": []}`,
    `{"name": "A", "stops": [""]}`,
    `{"name": "A"}`,
    `{"name": "A", "stops": [], "locked": "red"}`,
    `{"name": "A", "stops": [], "lock": "#ff0000"}`,
  )

  expect with_routes(routes) fails json.Error { .. }
}

test "the minimum has to be given, and is never rounded" {
  minimum = each("", `"minimum_difference": -1,`, `"minimum_difference": 20.004,`)
  expect Network.parse(
    "\{" + minimum + `"routes": [{"name": "A", "stops": []}]}`
  ) fails json.Error { .. }
}
