// The designer's network: her routes, which of them meet, and how different those have to look.
import json { Json }
import unicode
import ./color { Difference, Rgb }

type Name = Text where not key(it).is_empty(), "can't be blank"
type Minimum = Difference where it >= 0, "can't be negative"
type RouteEntries = List<RouteEntry> where not it.is_empty(), "needs at least one route"

data RouteEntry { name: Name, stops: List<Name>, locked: Rgb? }

data NetworkFile is Json {
  minimum_difference: Minimum,
  routes: RouteEntries,
  crossings: List<(Name, Name)> = [],
}

// Names with the same key are the same name. A stray capital or space mustn't hide a shared stop.
pub fn key(name: Str) -> Text { unicode.words(unicode.name_key(name)).join(" ") }

pub type Route {
  pub readonly name: Text,
  pub readonly locked: Rgb?,
  stops: Set<Text>,          // by their keys
  track: Set<(Text, Text)>,  // each two stops in a row, in both directions
}

fn Route.new(entry: RouteEntry) -> Route {
  stops = entry.stops.map(stop => key(stop))
  var track = Set<(Text, Text)>()
  for index in 1..stops.size {
    (from, to) = (stops[index - 1], stops[index])
    if from == to { continue }
    track.add((from, to))
    track.add((to, from))
  }

  Route { name: entry.name, locked: entry.locked, stops: Set.of(stops), track }
}

pub type Network {
  pub readonly minimum: Difference,
  pub readonly routes: List<Route>,
  crossings: Set<(Int, Int)>,  // by the routes' positions, in the order that she named them
}

pub type Mistake = repeated_route(Text) | unknown_route(Text) | crosses_itself(Text)

pub Mistake is Shown {
  fn text(self) -> Text {
    match self {
      :repeated_route(name) => "two routes are named \"{name}\""
      :unknown_route(name) => "a crossing names \"{name}\", which isn't a route"
      :crosses_itself(name) => "a crossing names \"{name}\" twice"
    }
  }
}

// Unknown fields are refused, because a misspelled "locked" would otherwise unlock a color.
pub fn Network.parse(source: [u8]) -> Network {
  file = json.decode_strict<NetworkFile>(source)
  var positions = Map<Text, Int>()
  for position, entry in file.routes {
    if positions.has(key(entry.name)) { fail Mistake.repeated_route(entry.name) }
    positions[key(entry.name)] = position
  }

  var crossings = Set<(Int, Int)>()
  for (one, other) in file.crossings {
    first = positions.get(key(one)) else fail Mistake.unknown_route(one)
    second = positions.get(key(other)) else fail Mistake.unknown_route(other)
    if first == second { fail Mistake.crosses_itself(one) }
    crossings.add((first, second))
  }

  routes = file.routes.map(entry => Route.new(entry))
  Network { minimum: file.minimum_difference, routes, crossings }
}

pub table Contact | phrase: Str {
  track           | "share track"
  stop            | "share a stop"
  crossing        | "cross"
}

pub spec fn Network.meets(self, first: Int, second: Int) -> Bool {
  0 <= first < @routes.size
    and 0 <= second < @routes.size
    and (@crossings.has((first, second))
      or @crossings.has((second, first))
      or (any stop in @routes[first].stops { @routes[second].stops.has(stop) })
      or (any piece in @routes[first].track { @routes[second].track.has(piece) }))
}

// Returns the closest way in which two routes meet, or none if they never do.
pub fn Network.contact(self, first: Int, second: Int) -> Contact? {
  require 0 <= first < @routes.size and 0 <= second < @routes.size
  claim (result is not none) == @meets(first, second)

  if @routes[first].track.has_any(@routes[second].track) { return :track }
  if @routes[first].stops.has_any(@routes[second].stops) { return :stop }
  if @crossings.has((first, second)) or @crossings.has((second, first)) { return :crossing }
  none
}
