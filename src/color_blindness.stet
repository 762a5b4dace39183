// How a color looks to a rider who has the full form of a kind of color blindness.
import ./color { Difference, Rgb }

pub type Kind = protanopia | deuteranopia | tritanopia

// From Machado, Oliveira and Fernandes, "A Physiologically-based Model for Simulation of Color
// Vision Deficiency" (2009). They apply to linear sRGB.
fn Kind.matrix(self) -> [[F64; 3]; 3] {
  match self {
    :protanopia => [
      [0.152286, 1.052583, -0.204868],
      [0.114503, 0.786281, 0.099216],
      [-0.003882, -0.048116, 1.051998],
    ]
    :deuteranopia => [
      [0.367322, 0.860646, -0.227968],
      [0.280085, 0.672501, 0.047413],
      [-0.011820, 0.042940, 0.968881],
    ]
    :tritanopia => [
      [1.255528, -0.076749, -0.178779],
      [-0.078411, 0.930809, 0.147602],
      [0.004733, 0.691367, 0.303900],
    ]
  }
}

pub fn Kind.simulate(self, rgb: Rgb) -> Rgb {
  (red, green, blue) = rgb.linear()
  var seen = [0.0; 3]
  for channel, row in @matrix() {
    seen[channel] = row[0] * red + row[1] * green + row[2] * blue
  }

  Rgb.from_linear(seen[0], seen[1], seen[2])
}

pub fn Kind.difference(self, first: Rgb, second: Rgb) -> Difference {
  color.difference(@simulate(first), @simulate(second))
}
