// Turns the search's candidates into colors. Python converts them, and its answers are checked
// here.
import tasks
import ./color { Rgb }
import ./converter { Converter, Direction }

pub data Hls { hue: F64, lightness: F64, saturation: F64 }

// A color that a new route may have. Only `new_colors` makes one, so none can skip its checks.
pub type NewColor { pub readonly rgb: Rgb }
  claim @rgb.is_legible()

pub type ConversionError =
  | no_answer
  | crashed
  | raised(Text)
  | wrong_count
  | out_of_range
  | no_round_trip
  | illegible

pub ConversionError is Shown {
  fn text(self) -> Text {
    match self {
      :no_answer => "it didn't answer"
      :crashed => "it crashed, or couldn't be reached"
      :raised(message) => "it raised {message}"
      :wrong_count => "it returned the wrong number of values"
      :out_of_range => "it returned a value that isn't from 0 to 1"
      :no_round_trip => "a color didn't convert back to what it came from"
      :illegible => "it returned a color that's too dark or too pale"
    }
  }
}

// colorsys's rounding errors can put a right answer just out of range. This allows for them, and is
// far too small to change a channel.
const tolerance = 1e-9

// Whether Python was sent the candidates, and then its own answer, and these colors came of it.
spec fn made_round_trip(candidates: [Hls], colors: [Rgb]) -> Bool {
  any Converter.convert(there, sent) returned :ok(channels) {
    any Converter.convert(back, resent) returned :ok(returned) {
      there == :hls_to_rgb
        and back == :rgb_to_hls
        and identical(resent, channels[..])
        and every index, candidate in candidates {
          index < colors.size
            and came_back(candidate, sent, returned, 3 * index)
            and is_rounded(colors[index], channels, 3 * index)
        }
    }
  }
}

// The specs have their own numbers, so that loosening the code's tolerance would break the proof.
spec fn came_back(candidate: Hls, sent: [F64], returned: [F64], at: Int) -> Bool {
  if not (holds(sent, at, candidate) and at + 3 <= returned.size) { return false }
  hue_gap = (candidate.hue - returned[at]).abs()
  -1e-9 <= returned[at] <= 1.0 + 1e-9
    and min(hue_gap, 1.0 - hue_gap) * candidate.saturation <= 1e-9
    and (candidate.lightness - returned[at + 1]).abs() <= 1e-9
    and (candidate.saturation - returned[at + 2]).abs() <= 1e-9
}

spec fn holds(batch: [F64], at: Int, candidate: Hls) -> Bool {
  0 <= at <= batch.size - 3
    and identical(batch[at], candidate.hue)
    and identical(batch[at + 1], candidate.lightness)
    and identical(batch[at + 2], candidate.saturation)
}

spec fn is_rounded(rgb: Rgb, channels: [F64], at: Int) -> Bool {
  0 <= at <= channels.size - 3
    and is_nearest(rgb.red, channels[at])
    and is_nearest(rgb.green, channels[at + 1])
    and is_nearest(rgb.blue, channels[at + 2])
}

spec fn is_nearest(byte: u8, channel: F64) -> Bool {
  -1e-9 <= channel <= 1.0 + 1e-9 and (F64(byte) - 255.0 * channel).abs() <= 0.500001
}

// Converts candidates whose lightness is from 15% to 80%. Python runs both ways of a round trip, so
// passing that doesn't show that a color has the lightness that was asked for.
pub fn new_colors(candidates: [Hls]) -> List<NewColor> {
  claim if succeeds { result.size == candidates.size }
  claim if succeeds { made_round_trip(candidates, result.map(each => each.rgb)) }

  convert(candidates).map(rgb => {
    if not is_within_lightness(rgb) { fail ConversionError.illegible }
    NewColor { rgb }
  })
}

// 15% and 80% make these two channels add up to 76.5 and 408, before they're rounded.
fn is_within_lightness(rgb: Rgb) -> Bool {
  claim result == rgb.is_legible()

  highest = max(rgb.red, max(rgb.green, rgb.blue))
  lowest = min(rgb.red, min(rgb.green, rgb.blue))
  76 <= Int(highest) + lowest <= 408
}

// Returns the candidates' colors, rounded as they would be on the map. A lightness mustn't be 0 or
// 1, where colorsys may divide by zero.
fn convert(candidates: [Hls]) -> List<Rgb> {
  claim if succeeds { result.size == candidates.size }
  claim if succeeds { made_round_trip(candidates, result) }

  batch = candidates.flat_map(each => [each.hue, each.lightness, each.saturation])
  channels = ask_python(:hls_to_rgb, batch)
  returned = ask_python(:rgb_to_hls, channels)
  prove every index, candidate in candidates { holds(batch, 3 * index, candidate) }

  var converted = List<Rgb>()
  for index, candidate in candidates {
    invariant every done in 0..index {
      came_back(candidates[done], batch, returned, 3 * done)
        and is_rounded(converted[done], channels, 3 * done)
    }

    at = 3 * index
    back = Hls { hue: returned[at], lightness: returned[at + 1], saturation: returned[at + 2] }
    if not is_same_color(candidate, back) { fail ConversionError.no_round_trip }
    converted.push(Rgb {
      red: to_byte(channels[at]),
      green: to_byte(channels[at + 1]),
      blue: to_byte(channels[at + 2]),
    })
  }

  converted
}

fn ask_python(direction: Direction, batch: [F64]) -> List<F64> {
  claim if succeeds { result.size == batch.size }
  claim if succeeds {
    every value in result { -tolerance <= value <= 1.0 + tolerance }
  }

  claim if succeeds {
    any Converter.convert(asked, sent) returned :ok(answer) {
      asked == direction and identical(sent, batch) and identical(answer, result)
    }
  }

  // The time limit also runs out while the program is suspended, so one late answer isn't a fault.
  // Nor is one crash, since the next call starts a new Python, and the old one kept nothing.
  var reply = call_python(direction, batch)
  if reply is none | some(:timed_out) { reply = call_python(direction, batch) }
  values = match (reply else fail ConversionError.crashed) {
    :ok(numbers) => numbers
    :failed(problem) => fail ConversionError.raised(problem.message)
    :timed_out | :canceled | :malformed => fail ConversionError.no_answer
  }

  if values.size != batch.size { fail ConversionError.wrong_count }
  if not values.all(value => -tolerance <= value <= 1.0 + tolerance) {
    fail ConversionError.out_of_range
  }

  values
}

// Returns none if Python dies or can't be reached. The call then panics, so it has its own task.
fn call_python(direction: Direction, batch: [F64]) -> Converter.convert? {
  tasks.isolated(() => Converter.convert(direction, batch)) catch tasks.StopReport(_) { none }
}

// Hue goes round a circle, and counts for less as a color nears gray, which has none.
fn is_same_color(sent: Hls, back: Hls) -> Bool {
  hue_gap = (sent.hue - back.hue).abs()
  (sent.lightness - back.lightness).abs() <= tolerance
    and (sent.saturation - back.saturation).abs() <= tolerance
    and min(hue_gap, 1.0 - hue_gap) * sent.saturation <= tolerance
}

fn to_byte(channel: F64) -> u8 {
  proved require -tolerance <= channel <= 1.0 + tolerance
  claim is_nearest(result, channel)

  u8((channel * 255.0).round().to_int(0, 255) else panic("the channel's range was checked"))
}
