// A color as it goes on the map, and how different two colors look.
import colors

pub data Rgb { red: u8, green: u8, blue: u8 }

pub Rgb is Shown {
  fn text(self) -> Text { "#{@red.hex(2)}{@green.hex(2)}{@blue.hex(2)}" }
}

pub Rgb is FromText {
  misfit = "must be a color such as #0065bd"

  fn read(text: Str) -> Rgb? {
    digits = try text.strip_prefix("#")
    if digits.size != 6 { return none }
    value = try digits.parse_digits(16)
    Rgb { red: u8.wrap(value >> 16), green: u8.wrap(value >> 8), blue: u8.wrap(value) }
  }
}

// Whether its HLS lightness, which is the mean of its highest and lowest channels, is from 14.9% to
// 80%. That's what the search's 15% to 80% comes to, once the channels are rounded.
pub spec fn Rgb.is_legible(self) -> Bool {
  highest = Int(max(@red, max(@green, @blue)))
  lowest = Int(min(@red, min(@green, @blue)))
  149 * 2 * 255 <= 1000 * (highest + lowest) <= 800 * 2 * 255
}

// A CIEDE2000 difference. About 1 is just noticeable, and black is 100 from white.
pub type Difference = Decimal(2)

pub fn difference(first: Rgb, second: Rgb) -> Difference {
  round_down(ciede2000(first.lab(), second.lab()))
}

// Rounding to the nearest would let a pair at 19.996 pass a minimum of 20.
pub fn round_down(distance: F64) -> Difference {
  Difference.units((distance * 100.0).floor().to_int() else panic("a distance is finite"))
}

// A point in CIELAB, under D65 light.
pub data Lab { lightness: F64, a: F64, b: F64 }

pub fn Rgb.lab(self) -> Lab {
  (red, green, blue) = @linear()

  // Each row of sRGB's matrix is divided by its sum, which is the white point.
  x = lab_curve((0.4124564 * red + 0.3575761 * green + 0.1804375 * blue) / 0.95047)
  y = lab_curve((0.2126729 * red + 0.7151522 * green + 0.0721750 * blue) / 1.0000001)
  z = lab_curve((0.0193339 * red + 0.1191920 * green + 0.9503041 * blue) / 1.08883)
  Lab { lightness: 116.0 * y - 16.0, a: 500.0 * (x - y), b: 200.0 * (y - z) }
}

// The amounts of red, green and blue light, from 0 to 1.
pub fn Rgb.linear(self) -> (F64, F64, F64) { (light(@red), light(@green), light(@blue)) }

// Limits each amount of light to what a screen can show, and rounds to the nearest color.
pub fn Rgb.from_linear(red: F64, green: F64, blue: F64) -> Rgb {
  Rgb { red: to_channel(red), green: to_channel(green), blue: to_channel(blue) }
}

fn light(channel: u8) -> F64 { colors.srgb_to_linear(F64(channel) / 255.0) }

fn to_channel(amount: F64) -> u8 {
  encoded = colors.linear_to_srgb(amount.clamp(0.0, 1.0))
  u8((255.0 * encoded).round().to_int(0, 255) else panic("an amount of light is a number"))
}

fn lab_curve(ratio: F64) -> F64 {
  if ratio > 216.0 / 24389.0 { ratio.cbrt() } else { (24389.0 / 27.0 * ratio + 16.0) / 116.0 }
}

pub fn Lab.chroma(self) -> F64 { (@a * @a + @b * @b).sqrt() }

// In degrees, from 0 to 360.
fn Lab.hue(self) -> F64 {
  angle = @b.atan2(@a).to_degrees()
  if angle < 0.0 { angle + 360.0 } else { angle }
}

// Follows Sharma, Wu and Dalal, "The CIEDE2000 Color-Difference Formula" (2005). Their special
// cases for a gray are left out, since its hue is multiplied by its chroma of 0 anyway.
pub fn ciede2000(first: Lab, second: Lab) -> F64 {
  stretch = 1.5 - 0.5 * vividness((first.chroma() + second.chroma()) / 2.0)
  one = Lab { ..first, a: first.a * stretch }
  two = Lab { ..second, a: second.a * stretch }
  (hue_turn, mean_hue) = turn_and_mean(one.hue(), two.hue())
  mean_chroma = (one.chroma() + two.chroma()) / 2.0
  from_middle = ((one.lightness + two.lightness) / 2.0 - 50.0).powi(2)

  lightness =
    (two.lightness - one.lightness) / (1.0 + 0.015 * from_middle / (20.0 + from_middle).sqrt())
  chroma = (two.chroma() - one.chroma()) / (1.0 + 0.045 * mean_chroma)
  hue = 2.0 * (one.chroma() * two.chroma()).sqrt() * sine(hue_turn / 2.0)
    / (1.0 + 0.015 * mean_chroma * hue_weight(mean_hue))

  blueness = (-((mean_hue - 275.0) / 25.0).powi(2)).exp()
  rotation = -2.0 * vividness(mean_chroma) * sine(60.0 * blueness)
  (lightness * lightness + chroma * chroma + hue * hue + rotation * chroma * hue).sqrt()
}

// Rises from 0 for a gray toward 1 for a vivid color.
fn vividness(chroma: F64) -> F64 {
  power = chroma.powi(7)
  (power / (power + F64(25).powi(7))).sqrt()
}

// Returns the shorter turn from one hue to another, and the hue that's halfway along it.
fn turn_and_mean(from: F64, to: F64) -> (F64, F64) {
  (turn, mean) = (to - from, (from + to) / 2.0)
  if turn.abs() <= 180.0 { return (turn, mean) }
  (turn - F64(360).copysign(turn), if mean < 180.0 { mean + 180.0 } else { mean - 180.0 })
}

fn hue_weight(hue: F64) -> F64 {
  1.0
    - 0.17 * cosine(hue - 30.0)
    + 0.24 * cosine(2.0 * hue)
    + 0.32 * cosine(3.0 * hue + 6.0)
    - 0.20 * cosine(4.0 * hue - 63.0)
}

fn sine(degrees: F64) -> F64 { degrees.to_radians().sin() }
fn cosine(degrees: F64) -> F64 { degrees.to_radians().cos() }
