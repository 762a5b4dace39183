// Turns the search's candidates into colors. Python converts them, and its answers are checked
// here.
import ./color { Rgb }
import ./converter { Converter, Direction }

pub data Hls { hue: F64, lightness: F64, saturation: F64 }

pub type ConversionError = no_answer | raised(Text) | wrong_count | out_of_range | no_round_trip

pub ConversionError is Shown {
  fn text(self) -> Text {
    match self {
      :no_answer => "it didn't answer"
      :raised(message) => "it raised {message}"
      :wrong_count => "it returned the wrong number of values"
      :out_of_range => "it returned a value that isn't from 0 to 1"
      :no_round_trip => "a color didn't convert back to what it came from"
    }
  }
}

// colorsys's rounding errors can put a right answer just out of range. This allows for them, and is
// far too small to change a channel.
const tolerance = 1e-9

// Returns the candidates' colors, rounded as they would be on the map. A lightness mustn't be 0 or
// 1, where colorsys may divide by zero.
pub fn convert(candidates: [Hls]) -> List<Rgb> {
  claim if succeeds { result.size == candidates.size }

  batch = candidates.flat_map(each => [each.hue, each.lightness, each.saturation])
  channels = ask_python(:hls_to_rgb, batch)
  returned = ask_python(:rgb_to_hls, channels)
  var converted = List<Rgb>()
  for index, candidate in candidates {
    at = 3 * index
    back = Hls { hue: returned[at], lightness: returned[at + 1], saturation: returned[at + 2] }
    if not is_same_color(candidate, back) { fail ConversionError.no_round_trip }
    converted.push(Rgb {
      red: to_byte(channels[at]),
      green: to_byte(channels[at + 1]),
      blue: to_byte(channels[at + 2]),
    })
  }

  converted
}

fn ask_python(direction: Direction, batch: [F64]) -> List<F64> {
  claim if succeeds { result.size == batch.size }
  claim if succeeds {
    every value in result { -tolerance <= value <= 1.0 + tolerance }
  }

  values = match Converter.convert(direction, batch) {
    :ok(numbers) => numbers
    :failed(problem) => fail ConversionError.raised(problem.message)
    :timed_out | :canceled | :malformed => fail ConversionError.no_answer
  }

  if values.size != batch.size { fail ConversionError.wrong_count }
  if not values.all(value => -tolerance <= value <= 1.0 + tolerance) {
    fail ConversionError.out_of_range
  }

  values
}

// Hue goes round a circle, and counts for less as a color nears gray, which has none.
fn is_same_color(sent: Hls, back: Hls) -> Bool {
  hue_gap = (sent.hue - back.hue).abs()
  (sent.lightness - back.lightness).abs() <= tolerance
    and (sent.saturation - back.saturation).abs() <= tolerance
    and min(hue_gap, 1.0 - hue_gap) * sent.saturation <= tolerance
}

fn to_byte(channel: F64) -> u8 {
  u8((channel * 255.0).round().to_int(0, 255) else panic("the channel's range was checked"))
}
