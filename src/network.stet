// The designer's network: her routes, which of them meet, and how different those have to look.
part network_reading

import json { Json }
import ./color { Difference, Rgb }
import ./color_blindness { Kind }
import ./spelling { are_nearly_alike, loose_key, route_key, stop_key }

type Minimum = Difference where it >= 0, "can't be negative"

pub data ColorBlindMinimums {
  protanopia: Minimum? = none,
  deuteranopia: Minimum? = none,
  tritanopia: Minimum? = none,
}

// A kind may be left out, but null is refused, as it is for the ordinary minimum.
ColorBlindMinimums is Json { null_is_none = false }

pub fn ColorBlindMinimums.get(self, kind: Kind) -> Difference? {
  match kind {
    :protanopia => @protanopia
    :deuteranopia => @deuteranopia
    :tritanopia => @tritanopia
  }
}

// A stop's name as she typed it. Its key is kept because each pair of routes may need it.
data Spelling { name: Text, loose_key: Text }

pub type Route {
  pub readonly name: Text,
  pub readonly locked: Rgb?,
  stops: Set<Text>,           // by their keys
  track: Set<(Text, Text)>,   // each two stops in a row, in both directions
  spellings: List<Spelling>,  // one for each stop, in her order
  loose_keys: Set<Text>,      // those of the spellings, unless they're empty
}
  claim every piece in @track { @stops.has(piece.0) }
  claim every stop in @spellings {
    @stops.has(stop_key(stop.name))
      and stop.loose_key == loose_key(stop.name)
      and (stop.loose_key.is_empty() or @loose_keys.has(stop.loose_key))
  }
  claim every key in @loose_keys {
    not key.is_empty() and any stop in @spellings { stop.loose_key == key }
  }

spec fn Route.has_spellings(self, names: [Name]) -> Bool {
  @spellings.size == names.size and every index, name in names { @spellings[index].name == name }
}

fn Route.new(entry: RouteEntry) -> Route {
  claim result.name == entry.name and result.locked == entry.locked
  claim every stop in entry.stops { result.stops.has(stop_key(stop)) }
  claim every key in result.stops { entry.lists_stop(key) }
  claim result.has_spellings(entry.stops)

  stops = entry.stops.map(stop => stop_key(stop))
  var track = Set<(Text, Text)>()
  for index in 1..stops.size {
    invariant every piece in track { stops.has(piece.0) }

    (from, to) = (stops[index - 1], stops[index])
    if from == to { continue }
    track.add((from, to))
    track.add((to, from))
  }

  spellings = entry.stops.map(stop => Spelling { name: stop, loose_key: loose_key(stop) })
  loose_keys = Set.of(spellings.map(stop => stop.loose_key).filter(key => not key.is_empty()))
  Route {
    name: entry.name,
    locked: entry.locked,
    stops: Set.of(stops),
    track,
    spellings,
    loose_keys,
  }
}

pub type Network {
  pub readonly minimum: Difference,
  pub readonly color_blind_minimums: ColorBlindMinimums,
  pub readonly routes: List<Route>,
  crossings: Set<(Int, Int)>,  // by the routes' positions, in the order that she named them
}

pub table Contact | phrase: Str {
  track           | "share track"
  stop            | "share a stop"
  crossing        | "cross"
}

pub spec fn Network.meets(self, first: Int, second: Int) -> Bool {
  0 <= first < @routes.size
    and 0 <= second < @routes.size
    and (@crossings.has((first, second))
      or @crossings.has((second, first))
      or (any stop in @routes[first].stops { @routes[second].stops.has(stop) })
      or (any piece in @routes[first].track { @routes[second].track.has(piece) }))
}

pub fn Network.are_both_locked(self, first: Int, second: Int) -> Bool {
  @routes[first].locked is not none and @routes[second].locked is not none
}

// Returns the closest way in which two routes meet, or none if they never do.
pub fn Network.contact(self, first: Int, second: Int) -> Contact? {
  require 0 <= first < @routes.size and 0 <= second < @routes.size
  claim (result is not none) == @meets(first, second)

  if @routes[first].track.has_any(@routes[second].track) { return :track }
  if @routes[first].stops.has_any(@routes[second].stops) { return :stop }
  if @crossings.has((first, second)) or @crossings.has((second, first)) { return :crossing }
  none
}

// Two routes that never meet, by their positions, and a stop of each that's nearly like the other.
pub data NearMiss { first: Int, first_stop: Text, second: Int, second_stop: Text }

spec fn Route.has_stop_like(self, name: Text) -> Bool {
  any stop in @spellings { are_nearly_alike(name, stop.name) }
}

// Whether two routes are taken never to meet, but have nearly alike stops.
spec fn Network.nearly_meets(self, first: Int, second: Int) -> Bool {
  0 <= first < second < @routes.size
    and not @meets(first, second)
    and any stop in @routes[first].spellings { @routes[second].has_stop_like(stop.name) }
}

// Whether it's of two such routes, with the earlier one's first stop that would do, and the later
// one's first that's nearly alike to it.
spec fn Network.has_near_miss(self, miss: NearMiss) -> Bool {
  @nearly_meets(miss.first, miss.second)
    and @routes[miss.first].spellings.first_where(
      stop => @routes[miss.second].has_stop_like(stop.name)
    )?.name == miss.first_stop
    and @routes[miss.second].spellings.first_where(
      stop => are_nearly_alike(miss.first_stop, stop.name)
    )?.name == miss.second_stop
}

spec fn names(misses: [NearMiss], first: Int, second: Int) -> Bool {
  any miss in misses { miss.first == first and miss.second == second }
}

spec fn NearMiss.is_before(self, first: Int, second: Int) -> Bool {
  @first < first or (@first == first and @second < second)
}

// Returns the pairs of routes that a misspelled stop may have kept from meeting.
pub fn Network.near_misses(self) -> List<NearMiss> {
  // She's told of every such pair, and of no other.
  claim every first in 0..@routes.size {
    every second in 0..@routes.size {
      if @nearly_meets(first, second) { names(result, first, second) }
    }
  }

  claim every miss in result { @has_near_miss(miss) }

  // They're in the file's order, so none comes twice.
  claim every index in 1..result.size {
    result[index - 1].is_before(result[index].first, result[index].second)
  }

  var misses = List<NearMiss>()
  for first in 0..@routes.size {
    for second in first + 1..@routes.size {
      if @near_miss(first, second) is some(miss) { misses.push(miss) }
    }
  }

  misses
}

fn Network.near_miss(self, first: Int, second: Int) -> NearMiss? {
  require 0 <= first < second < @routes.size
  claim (result is not none) == @nearly_meets(first, second)
  claim if result is some(miss) {
    miss.first == first and miss.second == second and @has_near_miss(miss)
  }

  // Most pairs end here, having looked only at the shorter route.
  (earlier, later) = (@routes[first], @routes[second])
  if not earlier.loose_keys.has_any(later.loose_keys) { return none }
  if @contact(first, second) is not none { return none }

  one = try earlier.spellings.first_where(stop => later.loose_keys.has(stop.loose_key))
  other = try later.spellings.first_where(stop => stop.loose_key == one.loose_key)
  NearMiss { first, first_stop: one.name, second, second_stop: other.name }
}
