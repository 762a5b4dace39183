import ./sample_files { route_json }

test "mistakes in naming routes are refused" {
  route = route_json("A")
  expect with_routes([route, route_json("a")]) fails Mistake.repeated_route("a")
  expect with_routes([route], [each(("A", "Z"), ("Z", "A"))]) fails Mistake.unknown_route("Z")
  expect with_routes([route], [("A", "a")]) fails Mistake.crosses_itself("A")
}

test "a lock of null is no lock" {
  expect with_routes([`{"name": "A", "stops": [], "locked": null}`]).routes[0].locked is none
}

test "a route that's malformed is refused" {
  routes = each(
    "",
    `{"name": " ", "stops": []}`,
    `{"name": "A", "stops": [""]}`,
    `{"name": "A"}`,
    `{"name": "A", "stops": [], "locked": "red"}`,
    `{"name": "A", "stops": [], "lock": "#ff0000"}`,
  )

  expect with_routes([routes]) fails json.Error { .. }
}

test "the minimum has to be given, and is never rounded" {
  minimum = each("", `"minimum_difference": -1,`, `"minimum_difference": 20.004,`)
  expect Network.parse(
    "\{" + minimum + `"routes": [{"name": "A", "stops": []}]}`
  ) fails json.Error { .. }
}

fn read_minimums(field: Str) -> List<Difference?> {
  source = `{"minimum_difference": 20, "routes": [{"name": "A", "stops": []}], `
    + "\"color_blind_minimums\": {field}}"
  minimums = Network.parse(source).color_blind_minimums
  Kind.all.map(kind => minimums.get(kind))
}

test "the color-blind minimums are optional, and so is each kind" {
  expect with_routes([route_json("A")]).color_blind_minimums == ColorBlindMinimums {}
  expect read_minimums(`{}`) == [none, none, none]
  expect read_minimums(`{"deuteranopia": 0}`) == [none, 0, none]
  expect read_minimums(`{"tritanopia": 8, "protanopia": 4.11, "deuteranopia": 200}`)
    == [4.11, 200, 8]
}

test "a bad color-blind minimum or another kind is refused, and the field is named" {
  field = each(
    `{"protanopia": -1}`,
    `{"deuteranopia": 10.004}`,
    `{"tritanopia": "high"}`,
    `{"tritanopia": null}`,
    `{"tritanopia": 1e40}`,
    `{"protanopia": 10, "protanopia": 0}`,
    `{"protanomaly": 10}`,
    `{"Protanopia": 10}`,
    "10",
    "[]",
    "null",
  )

  _ = read_minimums(field) catch e {
    expect "{e}".contains("color_blind_minimums")
    return
  }

  panic("it was accepted")
}
