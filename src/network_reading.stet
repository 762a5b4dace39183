// Reads the designer's file, and checks it.
part of network

import ./spelling { route_key }

type Name = Text where not stop_key(it).is_empty(), "can't be blank"
type RouteEntries = List<RouteEntry> where not it.is_empty(), "needs at least one route"

pub data RouteEntry { name: Name, stops: List<Name>, locked: Rgb? }

pub data NetworkFile is Json {
  minimum_difference: Minimum,
  color_blind_minimums: ColorBlindMinimums = ColorBlindMinimums {},
  routes: RouteEntries,
  crossings: List<(Name, Name)> = [],
}

// Whether she listed one stop for both routes, or a crossing of them. Routes that share track share
// its stops.
pub spec fn NetworkFile.meets(self, first: Int, second: Int) -> Bool {
  0 <= first < @routes.size
    and 0 <= second < @routes.size
    and (@lists_crossing(first, second)
      or @lists_crossing(second, first)
      or (any stop in @routes[first].stops { @routes[second].lists_stop(stop_key(stop)) }))
}

spec fn RouteEntry.lists_stop(self, key: Text) -> Bool {
  any stop in @stops { stop_key(stop) == key }
}

spec fn NetworkFile.lists_crossing(self, first: Int, second: Int) -> Bool {
  any crossing in @crossings {
    @is_named(first, crossing.0) and @is_named(second, crossing.1)
  }
}

spec fn NetworkFile.is_named(self, position: Int, name: Text) -> Bool {
  0 <= position < @routes.size and route_key(@routes[position].name) == route_key(name)
}

spec fn NetworkFile.has_route(self, name: Text) -> Bool {
  any position in 0..@routes.size { @is_named(position, name) }
}

// Whether each route has a name of its own, and each crossing names two of them.
pub spec fn NetworkFile.is_sound(self) -> Bool { @has_distinct_names() and @has_sound_crossings() }

spec fn NetworkFile.has_distinct_names(self) -> Bool {
  every second in 0..@routes.size {
    every first in 0..second {
      route_key(@routes[first].name) != route_key(@routes[second].name)
    }
  }
}

spec fn NetworkFile.has_sound_crossings(self) -> Bool {
  every crossing in @crossings {
    @has_route(crossing.0)
      and @has_route(crossing.1)
      and route_key(crossing.0) != route_key(crossing.1)
  }
}

// Whether a network has her minimums, her routes, locks and stops in order, and just the meetings
// she listed.
pub spec fn NetworkFile.describes(self, network: Network) -> Bool {
  network.minimum == @minimum_difference
    and network.color_blind_minimums == @color_blind_minimums
    and network.routes.size == @routes.size
    and (every index, entry in @routes {
      network.routes[index].name == entry.name
        and network.routes[index].locked == entry.locked
        and network.routes[index].spellings.are_of(entry.stops)
    })
    and (every first in 0..@routes.size {
      every second in 0..@routes.size { network.meets(first, second) == @meets(first, second) }
    })
}

pub type Mistake = repeated_route(Text) | unknown_route(Text) | crosses_itself(Text)

pub Mistake is Shown {
  fn text(self) -> Text {
    match self {
      :repeated_route(name) => "two routes are named \"{name}\""
      :unknown_route(name) => "a crossing names \"{name}\", which isn't a route"
      :crosses_itself(name) => "a crossing names \"{name}\" twice"
    }
  }
}

// Unknown fields are refused, because a misspelled "locked" would otherwise unlock a color.
pub fn Network.parse(source: [u8]) -> Network {
  // Every sound file is accepted, and no stop, crossing or lock is lost or made up.
  claim if succeeds { json.decode_strict<NetworkFile>(source) returns _ }
  claim if json.decode_strict<NetworkFile>(source) returns file {
    succeeds == file.is_sound() and (if succeeds { file.describes(result) })
  }

  Network(json.decode_strict<NetworkFile>(source))
}

fn Network.new(file: NetworkFile) -> Network {
  claim succeeds == file.is_sound()
  claim if succeeds { file.describes(result) }

  crossings = file.crossed_positions()
  routes = file.routes.map(entry => Route.new(entry))
  Network {
    minimum: file.minimum_difference,
    color_blind_minimums: file.color_blind_minimums,
    routes,
    crossings,
  }
}

fn NetworkFile.crossed_positions(self) -> Set<(Int, Int)> {
  claim succeeds == @is_sound()
  claim if succeeds {
    every first in 0..@routes.size {
      every second in 0..@routes.size {
        result.has((first, second)) == @lists_crossing(first, second)
      }
    }
  }

  positions = @positions_by_key()
  var crossings = Set<(Int, Int)>()
  for done, (one, other) in @crossings {
    invariant every crossing in @crossings[..done] {
      @has_route(crossing.0)
        and @has_route(crossing.1)
        and route_key(crossing.0) != route_key(crossing.1)
    }

    // No crossing so far has been made up, or lost.
    invariant every pair in crossings { @lists_crossing(pair.0, pair.1) }
    invariant every crossing in @crossings[..done] {
      positions.get(route_key(crossing.0)) is some(from)
        and positions.get(route_key(crossing.1)) is some(to)
        and crossings.has((from, to))
    }

    first = positions.get(route_key(one)) else fail Mistake.unknown_route(one)
    second = positions.get(route_key(other)) else fail Mistake.unknown_route(other)
    if first == second { fail Mistake.crosses_itself(one) }
    crossings.add((first, second))
  }

  crossings
}

fn NetworkFile.positions_by_key(self) -> Map<Text, Int> {
  claim succeeds == @has_distinct_names()
  claim if succeeds {
    (every position, entry in @routes { result.get(route_key(entry.name)) == position })
      and (every key, position in result {
        0 <= position < @routes.size and route_key(@routes[position].name) == key
      })
  }

  var positions = Map<Text, Int>()
  for position, entry in @routes {
    invariant every done in 0..position { positions.get(route_key(@routes[done].name)) == done }
    invariant every key, done in positions {
      0 <= done < position and route_key(@routes[done].name) == key
    }

    if positions.has(route_key(entry.name)) { fail Mistake.repeated_route(entry.name) }
    positions[route_key(entry.name)] = position
  }

  positions
}
