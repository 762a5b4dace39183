// Small generated networks, with so few stops that their routes often meet.
import ./candidates { Hls, NewColor }
import ./color { Difference, Rgb }
import ./color_blindness { Kind }
import ./network { Network }
import ./sample_files { network_json, route_json, with_minimums }

pub type Stop = ash | birch | cedar | dock | elm | fort
pub data RouteSketch { stops: List<Stop>, locked: Rgb? } where stops.size <= 4
pub type RouteSketches = List<RouteSketch> where 1 <= it.size <= 5
pub data Sketch { minimum: u8, routes: RouteSketches, crossings: List<(u8, u8)> }

// Returns the crossings as positions of routes.
pub fn Sketch.crossed(self) -> List<(Int, Int)> {
  @crossings
    .map(((first, second)) => (Int(first) % @routes.size, Int(second) % @routes.size))
    .filter(((first, second)) => first != second)
}

pub fn Sketch.json(self) -> Text {
  routes = List.filled_by(@routes.size, position => {
    RouteSketch { stops, locked } = @routes[position]
    route_json("R{position}", stops.map(stop => "{stop.name}"), locked.map(known => "{known}"))
  })

  crossings = @crossed().map(((first, second)) => ("R{first}", "R{second}"))
  network_json(routes, Difference(@minimum), crossings)
}

pub fn Sketch.network(self) -> Network { Network.parse(@json()) }

// A minimum or none for protanopia, deuteranopia and tritanopia.
pub type KindMinimums = [KindMinimum?; 3]
pub type KindMinimum = Int where 0 <= it <= 60

pub fn Sketch.color_blind_network(self, minimums: KindMinimums) -> Network {
  given = Kind.all.filter_map(kind => minimums[Int(kind)].map(each => "\"{kind.name}\": {each}"))
  Network.parse(with_minimums(@json(), given.join(",")))
}

pub fn gray() -> NewColor {
  candidates.new_colors([Hls { hue: 0.0, lightness: 99.0 / 255.0, saturation: 0.0 }])[0]
}

// This is written from the spec's words, and shares nothing with the program.
pub fn Sketch.meets(self, first: Int, second: Int) -> Bool {
  @routes[first].stops.any(stop => @routes[second].stops.has(stop))
    or @crossed().has((first, second))
    or @crossed().has((second, first))
}

pub fn Sketch.has_new_route(self, first: Int, second: Int) -> Bool {
  @routes[first].locked is none or @routes[second].locked is none
}

pub fn Sketch.shares_track(self, first: Int, second: Int) -> Bool {
  (one, other) = (@routes[first].stops, @routes[second].stops)
  Stop.all.any(
    from => Stop.all.any(to => from != to and links(one, from, to) and links(other, from, to))
  )
}

fn links(stops: [Stop], from: Stop, to: Stop) -> Bool {
  for index in 1..stops.size {
    step = (stops[index - 1], stops[index])
    if step == (from, to) or step == (to, from) { return true }
  }

  false
}
