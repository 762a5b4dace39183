import json
import ./candidates { NewColor }
import ./network { Network }
import ./sketches { Sketch, gray }

fn drawn(palette: Palette) -> Text { draw(palette, palette.compare(), 1) }

test "the sheet has each route, then each meeting pair side by side" (
  sketch: Sketch,
  proposed: [NewColor; 5],
) {
  palette = Palette(sketch.network(), proposed[..sketch.routes.size])
  comparison = palette.compare()
  meeting = comparison.short + comparison.enough
  cells = drawn(palette).split_text("<g ").list()[1..].map(cell => "{cell}")
  expect cells.size == palette.colors.size + meeting.size
  for index, color in palette.colors {
    expect cells[index].contains("fill=\"{color}\"/>") and cells[index].contains(">R{index}<")
  }

  for index, pair in meeting {
    cell = cells[palette.colors.size + index]
    expect cell.contains(">{pair.difference}<")
    for (left, route) in [(0, pair.first), (160, pair.second)] {
      color = palette.colors[route]
      expect cell.contains("<rect x=\"{left}\" width=\"160\" height=\"56\" fill=\"{color}\"/>")
      expect cell.contains("stroke=\"{color}\"") and cell.contains(">R{route}<")
    }
  }

  expect drawn(palette).contains(">Falling short<") == not comparison.short.is_empty()
}

test "a route's name can't break the picture" {
  source = `{"minimum_difference": 20, "routes": [{"name": "<b>&\u0001", "stops": []}]}`
  expect drawn(Palette(Network.parse(source), [gray()])).contains(">&lt;b&gt;&amp;\u{fffd}<")
}

// The widths of the characters from space to ~, in hundredths of an em, in DejaVu Sans. Linux draws
// the sheet in that if it has neither Helvetica nor Arial, and it's wider than they are.
const font_widths: [Int; 95] = [
  32, 41, 46, 84, 64, 96, 78, 28, 40, 40, 50, 84, 32, 37, 32, 34, 64, 64, 64, 64, 64, 64, 64, 64,
  64, 64, 34, 34, 84, 84, 84, 54, 100, 69, 69, 70, 78, 64, 58, 78, 76, 30, 30, 66, 56, 87, 75, 79,
  61, 79, 70, 64, 62, 74, 69, 99, 69, 62, 69, 40, 34, 40, 84, 50, 50, 62, 64, 55, 64, 62, 36, 64,
  64, 28, 28, 58, 28, 98, 64, 62, 64, 64, 42, 53, 40, 64, 60, 82, 60, 60, 53, 64, 34, 64, 84,
]

// Whether a route's name ends inside its swatch, which is half of a card.
fn fits_its_swatch(name: Str) -> Bool {
  source = `{"minimum_difference": 0, "routes": [{"stops": [], "name": ` + json.quote(name) + "}]}"
  picture = swatch(Palette(Network.parse(source), [gray()]), 0, 0, 160).xml()
  size = picture.cut_text(`font-size="`).1?.cut('"').0.to_float() else panic("a label has a size")
  10.0 + size * F64(name.bytes.sum(byte => font_widths[byte - ' '])) / 100.0 <= 160.0
}

expect fits_its_swatch("DOWNTOWN LOOP A")
expect fits_its_swatch("A" + " ".repeat(13) + "0".repeat(4680))

type Printable = u8 where ' ' <= it <= '~'
type Repeats = Int where 1 <= it <= 30

test "any name in ASCII ends inside its swatch" (runs: List<(Printable, Repeats)>) {
  expect fits_its_swatch("A" + runs.map(((byte, count)) => "{Char(byte)}".repeat(count)).join(""))
}
