// The designer's network: her routes, which of them meet, and how different those have to look.
part network_near_misses, network_reading

import json { Json }
import ./color { Difference, Rgb }
import ./color_blindness { Kind }
import ./spelling { stop_key }

type Minimum = Difference where it >= 0, "can't be negative"

pub data ColorBlindMinimums {
  protanopia: Minimum? = none,
  deuteranopia: Minimum? = none,
  tritanopia: Minimum? = none,
}

// A kind may be left out, but null is refused, as it is for the ordinary minimum.
ColorBlindMinimums is Json { null_is_none = false }

pub fn ColorBlindMinimums.get(self, kind: Kind) -> Difference? {
  match kind {
    :protanopia => @protanopia
    :deuteranopia => @deuteranopia
    :tritanopia => @tritanopia
  }
}

pub type Route {
  pub readonly name: Text,
  pub readonly locked: Rgb?,
  stops: Set<Text>,          // by their keys
  track: Set<(Text, Text)>,  // each two stops in a row, in both directions
  spellings: Spellings,      // the same stops, as she typed them
}
  claim every piece in @track { @stops.has(piece.0) }
  claim every stop in @spellings.stops { @stops.has(stop_key(stop.name)) }

fn Route.new(entry: RouteEntry) -> Route {
  claim result.name == entry.name and result.locked == entry.locked
  claim every stop in entry.stops { result.stops.has(stop_key(stop)) }
  claim every key in result.stops { entry.lists_stop(key) }
  claim result.spellings.are_of(entry.stops)

  stops = entry.stops.map(stop => stop_key(stop))
  var track = Set<(Text, Text)>()
  for index in 1..stops.size {
    invariant every piece in track { stops.has(piece.0) }

    (from, to) = (stops[index - 1], stops[index])
    if from == to { continue }
    track.add((from, to))
    track.add((to, from))
  }

  spellings = Spellings(entry.stops)
  Route { name: entry.name, locked: entry.locked, stops: Set.of(stops), track, spellings }
}

pub type Network {
  pub readonly minimum: Difference,
  pub readonly color_blind_minimums: ColorBlindMinimums,
  pub readonly routes: List<Route>,
  crossings: Set<(Int, Int)>,  // by the routes' positions, in the order that she named them
}

pub table Contact | phrase: Str {
  track           | "share track"
  stop            | "share a stop"
  crossing        | "cross"
}

pub spec fn Network.meets(self, first: Int, second: Int) -> Bool {
  0 <= first < @routes.size
    and 0 <= second < @routes.size
    and (@crossings.has((first, second))
      or @crossings.has((second, first))
      or (any stop in @routes[first].stops { @routes[second].stops.has(stop) })
      or (any piece in @routes[first].track { @routes[second].track.has(piece) }))
}

pub fn Network.are_both_locked(self, first: Int, second: Int) -> Bool {
  @routes[first].locked is not none and @routes[second].locked is not none
}

// Returns the closest way in which two routes meet, or none if they never do.
pub fn Network.contact(self, first: Int, second: Int) -> Contact? {
  require 0 <= first < @routes.size and 0 <= second < @routes.size
  claim (result is not none) == @meets(first, second)

  if @routes[first].track.has_any(@routes[second].track) { return :track }
  if @routes[first].stops.has_any(@routes[second].stops) { return :stop }
  if @crossings.has((first, second)) or @crossings.has((second, first)) { return :crossing }
  none
}
