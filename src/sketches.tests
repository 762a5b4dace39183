// Small generated networks, with so few stops that their routes often meet.
import ./candidates { Hls, NewColor }
import ./color { Difference, Rgb }
import ./color_blindness { Kind }
import ./network { Network }

pub type Stop = ash | birch | cedar | dock | elm | fort
pub data RouteSketch { stops: List<Stop>, locked: Rgb? } where stops.size <= 4
pub type RouteSketches = List<RouteSketch> where 1 <= it.size <= 5
pub data Sketch { minimum: u8, routes: RouteSketches, crossings: List<(u8, u8)> }

// Returns the crossings as positions of routes.
pub fn Sketch.crossed(self) -> List<(Int, Int)> {
  @crossings
    .map(((first, second)) => (Int(first) % @routes.size, Int(second) % @routes.size))
    .filter(((first, second)) => first != second)
}

pub fn Sketch.json(self) -> Text {
  var routes = List<Text>()
  for position, route in @routes {
    stops = route.stops.map(stop => "\"{stop.name}\"").join(",")
    locked = if route.locked is some(known) { ",\"locked\":\"{known}\"" } else { "" }
    routes.push("\{\"name\":\"R{position}\",\"stops\":[{stops}]{locked}}")
  }

  crossings = @crossed().map(((first, second)) => "[\"R{first}\",\"R{second}\"]")
  "\{\"minimum_difference\":{@minimum},\"routes\":[{routes.join(",")}],"
    + "\"crossings\":[{crossings.join(",")}]}"
}

pub fn Sketch.network(self) -> Network { Network.parse(@json()) }

// A minimum or none for protanopia, deuteranopia and tritanopia.
pub type KindMinimums = [KindMinimum?; 3]
pub type KindMinimum = Int where 0 <= it <= 60

pub fn with_minimums(source: Str, minimums: Str) -> Text {
  "\{\"color_blind_minimums\": \{{minimums}}, {source.trim_prefix("\{")}"
}

pub fn Sketch.color_blind_network(self, minimums: KindMinimums) -> Network {
  given = Kind.all.filter_map(kind => minimums[Int(kind)].map(each => "\"{kind.name}\": {each}"))
  Network.parse(with_minimums(@json(), given.join(",")))
}

pub fn gray() -> NewColor {
  candidates.new_colors([Hls { hue: 0.0, lightness: 99.0 / 255.0, saturation: 0.0 }])[0]
}

// This is written from the spec's words, and shares nothing with the program.
pub fn Sketch.meets(self, first: Int, second: Int) -> Bool {
  @routes[first].stops.any(stop => @routes[second].stops.has(stop))
    or @crossed().has((first, second))
    or @crossed().has((second, first))
}

pub fn Sketch.has_new_route(self, first: Int, second: Int) -> Bool {
  @routes[first].locked is none or @routes[second].locked is none
}

pub fn Sketch.shares_track(self, first: Int, second: Int) -> Bool {
  (one, other) = (@routes[first].stops, @routes[second].stops)
  Stop.all.any(
    from => Stop.all.any(to => from != to and links(one, from, to) and links(other, from, to))
  )
}

fn links(stops: [Stop], from: Stop, to: Stop) -> Bool {
  for index in 1..stops.size {
    step = (stops[index - 1], stops[index])
    if step == (from, to) or step == (to, from) { return true }
  }

  false
}
