import ./candidates { NewColor }
import ./network { Network }
import ./sketches { Sketch, gray }

fn drawn(palette: Palette) -> Text { draw(palette, palette.compare(), 1) }

test "the sheet has each route, then each meeting pair side by side" (
  sketch: Sketch,
  proposed: [NewColor; 5],
) {
  palette = Palette(sketch.network(), proposed[..sketch.routes.size])
  comparison = palette.compare()
  meeting = comparison.short + comparison.enough
  cells = drawn(palette).split_text("<g ").list()[1..].map(cell => "{cell}")
  expect cells.size == palette.colors.size + meeting.size
  for index, color in palette.colors {
    expect cells[index].contains("fill=\"{color}\"/>") and cells[index].contains(">R{index}<")
  }

  for index, pair in meeting {
    cell = cells[palette.colors.size + index]
    expect cell.contains(">{pair.difference}<")
    for (left, route) in [(0, pair.first), (160, pair.second)] {
      color = palette.colors[route]
      expect cell.contains("<rect x=\"{left}\" width=\"160\" height=\"56\" fill=\"{color}\"/>")
      expect cell.contains("stroke=\"{color}\"") and cell.contains(">R{route}<")
    }
  }

  expect drawn(palette).contains(">Falling short<") == not comparison.short.is_empty()
}

test "a route's name can't break the picture" {
  source = `{"minimum_difference": 20, "routes": [{"name": "<b>&\u0001", "stops": []}]}`
  expect drawn(Palette(Network.parse(source), [gray()])).contains(">&lt;b&gt;&amp;\u{fffd}<")
}
