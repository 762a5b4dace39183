// Python's colorsys, which converter.py calls. Nothing that it says is trusted until
// candidates.stet has checked it.
import glue

pub type Direction = hls_to_rgb | rgb_to_hls

pub port Converter {
  // A batch has three numbers from 0 to 1 for each color: its hue, lightness and saturation, or its
  // red, green and blue.
  convert(direction: Direction, batch: [F64]) readonly within 1m
    -> ok(List<F64>) | failed(glue.LibraryError)
}
