// Writes network files for tests. It doesn't use the program's types for the file, since a field
// that was misnamed there would then be misnamed here too.
import json
import ./color { Difference }

pub fn route_json(name: Str, stops: [Text] = [], locked: Text? = none) -> Text {
  listed = stops.map(stop => json.quote(stop)).join(", ")
  lock = if locked is some(known) { ", \"locked\": \"{known}\"" } else { "" }
  "\{\"name\": {json.quote(name)}, \"stops\": [{listed}]{lock}}"
}

// Each route is given as JSON, so that a test can pass one that's malformed.
pub fn network_json(
  routes: [Text],
  minimum: Difference = 20,
  crossings: [(Text, Text)] = [],
) -> Text {
  crossed = crossings.map(((one, other)) => "[{json.quote(one)}, {json.quote(other)}]")
  "\{\"minimum_difference\": {minimum}, \"routes\": [{routes.join(", ")}], "
    + "\"crossings\": [{crossed.join(", ")}]}"
}

// Routes that all meet at one stop, in the given order. The names that begin with # are locked.
pub fn hub_json(names: [Text], minimum: Int) -> Text {
  routes =
    names.map(name => route_json(name, ["Hub"], if name.starts_with("#") { name } else { none }))
  network_json(routes, Difference(minimum))
}

// Adds color-blind minimums, such as `"protanopia": 10`, to a file.
pub fn with_minimums(source: Str, minimums: Str) -> Text {
  "\{\"color_blind_minimums\": \{{minimums}}, {source.trim_prefix("\{")}"
}
