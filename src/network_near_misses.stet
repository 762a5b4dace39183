// Finds the routes that are taken never to meet, but have stops that are spelled nearly alike.
part of network

import ./spelling { are_nearly_alike, loose_key }

// A stop's name as she typed it. Its key is kept because each pair of routes may need it.
data Spelling { name: Text, loose_key: Text }

// How one route's stops are spelled.
type Spellings {
  stops: List<Spelling>,  // in her order
  loose_keys: Set<Text>,  // those of the stops, unless they're empty
}
  claim every stop in @stops {
    stop.loose_key == loose_key(stop.name)
      and (stop.loose_key.is_empty() or @loose_keys.has(stop.loose_key))
  }
  claim every key in @loose_keys {
    not key.is_empty() and any stop in @stops { stop.loose_key == key }
  }

spec fn Spellings.are_of(self, names: [Name]) -> Bool {
  @stops.size == names.size and every index, name in names { @stops[index].name == name }
}

fn Spellings.new(names: [Name]) -> Spellings {
  claim result.are_of(names)

  stops = names.map(name => Spelling { name, loose_key: loose_key(name) })
  loose_keys = Set.of(stops.map(stop => stop.loose_key).filter(key => not key.is_empty()))
  Spellings { stops, loose_keys }
}

// Two routes that never meet, by their positions, and a stop of each that's nearly like the other.
pub data NearMiss { first: Int, first_stop: Text, second: Int, second_stop: Text }

spec fn Route.has_stop_like(self, name: Text) -> Bool {
  any stop in @spellings.stops { are_nearly_alike(name, stop.name) }
}

// Whether two routes are taken never to meet, but have nearly alike stops.
spec fn Network.nearly_meets(self, first: Int, second: Int) -> Bool {
  0 <= first < second < @routes.size
    and not @meets(first, second)
    and any stop in @routes[first].spellings.stops { @routes[second].has_stop_like(stop.name) }
}

// Whether it's of two such routes, with the earlier one's first stop that would do, and the later
// one's first that's nearly alike to it.
spec fn Network.has_near_miss(self, miss: NearMiss) -> Bool {
  @nearly_meets(miss.first, miss.second)
    and @routes[miss.first].spellings.stops.first_where(
      stop => @routes[miss.second].has_stop_like(stop.name)
    )?.name == miss.first_stop
    and @routes[miss.second].spellings.stops.first_where(
      stop => are_nearly_alike(miss.first_stop, stop.name)
    )?.name == miss.second_stop
}

spec fn has_pair(misses: [NearMiss], first: Int, second: Int) -> Bool {
  any miss in misses { miss.first == first and miss.second == second }
}

spec fn NearMiss.is_before(self, first: Int, second: Int) -> Bool {
  @first < first or (@first == first and @second < second)
}

// Returns the pairs of routes that a misspelled stop may have kept from meeting.
pub fn Network.near_misses(self) -> List<NearMiss> {
  // She's told of every such pair, and of no other.
  claim every first in 0..@routes.size {
    every second in 0..@routes.size {
      if @nearly_meets(first, second) { has_pair(result, first, second) }
    }
  }

  claim every miss in result { @has_near_miss(miss) }

  // They're in the file's order, so none comes twice.
  claim every index in 1..result.size {
    result[index - 1].is_before(result[index].first, result[index].second)
  }

  var misses = List<NearMiss>()
  for first in 0..@routes.size {
    for second in first + 1..@routes.size {
      if @near_miss(first, second) is some(miss) { misses.push(miss) }
    }
  }

  misses
}

fn Network.near_miss(self, first: Int, second: Int) -> NearMiss? {
  require 0 <= first < second < @routes.size
  claim (result is not none) == @nearly_meets(first, second)
  claim if result is some(miss) {
    miss.first == first and miss.second == second and @has_near_miss(miss)
  }

  // Most pairs end here, having looked only at the shorter route.
  (earlier, later) = (@routes[first].spellings, @routes[second].spellings)
  if not earlier.loose_keys.has_any(later.loose_keys) { return none }
  if @contact(first, second) is not none { return none }

  one = try earlier.stops.first_where(stop => later.loose_keys.has(stop.loose_key))
  other = try later.stops.first_where(stop => stop.loose_key == one.loose_key)
  NearMiss { first, first_stop: one.name, second, second_stop: other.name }
}
