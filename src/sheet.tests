import ./candidates { NewColor }
import ./network { Network }
import ./sample_files { network_json, route_json }
import ./sketches { KindMinimums, Sketch, gray }

fn drawn(palette: Palette) -> Text { draw(palette, palette.compare(), 1) }

test "the sheet has each route, then each meeting pair side by side" (
  sketch: Sketch,
  proposed: [NewColor; 5],
) {
  palette = Palette(sketch.network(), proposed[..sketch.routes.size])
  comparison = palette.compare()
  meeting = comparison.short + comparison.enough
  cells = drawn(palette).split_text("<g ").list()[1..].map(cell => "{cell}")
  expect cells.size == palette.colors.size + meeting.size
  for index, color in palette.colors {
    expect cells[index].contains("fill=\"{color}\"/>") and cells[index].contains(">R{index}<")
  }

  for index, pair in meeting {
    cell = cells[palette.colors.size + index]
    expect cell.contains(">{pair.difference}<")
    for (left, route) in [(0, pair.first), (160, pair.second)] {
      color = palette.colors[route]
      expect cell.contains("<rect x=\"{left}\" width=\"160\" height=\"56\" fill=\"{color}\"/>")
      expect cell.contains("stroke=\"{color}\"") and cell.contains(">R{route}<")
    }
  }

  expect drawn(palette).contains(">Falling short<") == not comparison.short.is_empty()
}

// The lines of the picture that hold its headings, swatches and cards, from the top down.
fn contents(picture: Str) -> List<Str> {
  picture.lines().filter(line => line.starts_with("<text ") or line.starts_with("<g "))
}

// A swatch or a card, without its place on the page or the headings above it.
fn cell_of(line: Str) -> Str { line.cut_text("<g ").1?.cut('>').1 else "" }

fn has_swatch(cell: Str, width: Int, route: Int, true_color: Rgb, kind: Kind) -> Bool {
  cell.split_text("<rect ").any(part => {
    part.contains("width=\"{width}\" height=\"56\" fill=\"{kind.simulate(true_color)}\"/>")
      and part.contains(">R{route}<")
      and part.contains(">{true_color} ")
  })
}

test "after the usual content, each kind has its verdict, swatches and cards as seen" (
  sketch: Sketch,
  minimums: KindMinimums,
  proposed: [NewColor; 5],
) {
  usual = drawn(Palette(sketch.network(), proposed[..sketch.routes.size]))
  palette = Palette(sketch.color_blind_network(minimums), proposed[..sketch.routes.size])
  picture = drawn(palette)
  lines = contents(picture)
  var at = 0
  for line in contents(usual) {
    expect cell_of(lines[at]) == cell_of(line)
    at += 1
  }

  for seen in palette.compare().color_blind {
    verdict = ">{report.seen_verdict(seen)}<"
    expect lines[0].contains(verdict) == verdict.contains("NOT met")
    expect lines[at].contains(">Simulated {seen.kind.name}<") and lines[at].contains(verdict)
    for route, color in palette.colors {
      expect has_swatch(lines[at], 320, route, color, seen.kind)
      at += 1
    }

    lists = [
      ("Falling short", seen.short[..]),
      ("Closest that pass", seen.enough.first_items(3)),
      ("Locked and alike", seen.locked_alike[..]),
    ]

    for (title, pairs) in lists {
      heading = ">{title} with {seen.kind.name}<"
      expect picture.contains(heading) == not pairs.is_empty()
      for index, pair in pairs {
        expect lines[at].contains(heading) == (index == 0)
        expect lines[at].contains(">{pair.difference}<")
        for route in [pair.first, pair.second] {
          expect has_swatch(lines[at], 160, route, palette.colors[route], seen.kind)
          expect lines[at].contains("stroke=\"{seen.kind.simulate(palette.colors[route])}\"")
        }

        at += 1
      }
    }
  }

  expect at == lines.size
}

test "hiding locked pairs takes out the cards of those that pass, and leaves no gap" (
  sketch: Sketch,
  minimums: KindMinimums,
  proposed: [NewColor; 5],
) {
  palette = Palette(sketch.color_blind_network(minimums), proposed[..sketch.routes.size])
  comparison = palette.compare()
  usual = drawn(palette)
  hidden = draw(palette, comparison, 1, hide_locked_pairs: true)
  kept = comparison.enough.filter(pair => sketch.has_new_route(pair.first, pair.second))
  expect hidden.contains(">Neighbors, ") == not kept.is_empty()

  // Only the verdict can tell it from a sheet for which those pairs never existed.
  without = Comparison { ..comparison, enough: kept }
  expect hidden == draw(palette, without, 1)
    .replace(report.verdict(palette, without), report.verdict(palette, comparison))

  for line in contents(usual) {
    if line.contains(" new<") { expect hidden.contains(cell_of(line)) }
  }
}

test "a route's name can't break the picture" {
  source = `{"minimum_difference": 20, "routes": [{"name": "<b>&\u0001", "stops": []}]}`
  expect drawn(Palette(Network.parse(source), [gray()])).contains(">&lt;b&gt;&amp;\u{fffd}<")
}

// The widths of the characters from space to ~, in hundredths of an em, in DejaVu Sans. Linux draws
// the sheet in that if it has neither Helvetica nor Arial, and it's wider than they are.
const font_widths: [Int; 95] = [
  32, 41, 46, 84, 64, 96, 78, 28, 40, 40, 50, 84, 32, 37, 32, 34, 64, 64, 64, 64, 64, 64, 64, 64,
  64, 64, 34, 34, 84, 84, 84, 54, 100, 69, 69, 70, 78, 64, 58, 78, 76, 30, 30, 66, 56, 87, 75, 79,
  61, 79, 70, 64, 62, 74, 69, 99, 69, 62, 69, 40, 34, 40, 84, 50, 50, 62, 64, 55, 64, 62, 36, 64,
  64, 28, 28, 58, 28, 98, 64, 62, 64, 64, 42, 53, 40, 64, 60, 82, 60, 60, 53, 64, 34, 64, 84,
]

// Whether a route's name ends inside its swatch, which is half of a card. The width is that of its
// characters outside ASCII, all together.
fn fits_its_swatch(name: Str, other_width: Int = 0) -> Bool {
  source = network_json([route_json(name)])
  picture = swatch(Palette(Network.parse(source), [gray()]), 0, 0, 160).xml()
  size = picture.cut_text(`font-size="`).1?.cut('"').0.to_float() else panic("a label has a size")
  ascii_width = name.bytes.filter(byte => byte < 128).sum(byte => font_widths[byte - ' '])
  10.0 + size * F64(ascii_width + other_width) / 100.0 <= 160.0
}

expect fits_its_swatch("DOWNTOWN LOOP A")
expect fits_its_swatch("A" + " ".repeat(13) + "0".repeat(4680))
expect fits_its_swatch("Արտաշատ–Մասիս 1", other_width: 997)
expect fits_its_swatch("Шымкент→Жамбыл 1", other_width: 1040)

type Printable = u8 where ' ' <= it <= '~'
type Repeats = Int where 1 <= it <= 30

test "any name in ASCII ends inside its swatch" (runs: List<(Printable, Repeats)>) {
  expect fits_its_swatch("A" + runs.map(((byte, count)) => "{Char(byte)}".repeat(count)).join(""))
}

// Each range's widest character in DejaVu Sans, in hundredths of an em. That font has no Chinese or
// color emoji, so those two rows have the usual widths of fonts that do.
table Alphabet | first: Int | last: Int | widest: Int {
  latin        | 0xa0       | 0x1c3     | 107
  marks        | 0x250      | 0x36f     | 106
  greek        | 0x370      | 0x3ff     | 94
  cyrillic     | 0x400      | 0x52f     | 118
  armenian     | 0x531      | 0x58f     | 98
  hebrew       | 0x591      | 0x5f4     | 71
  arabic       | 0x600      | 0x6ff     | 128
  georgian     | 0x10a0     | 0x10ff    | 107
  accented     | 0x1e00     | 0x1fff    | 110
  dashes       | 0x2010     | 0x2027    | 100
  arrows       | 0x2190     | 0x21ff    | 84
  shapes       | 0x25a0     | 0x27bf    | 126
  chinese      | 0x4e00     | 0x9fff    | 100
  vehicles     | 0x1f680    | 0x1f6c5   | 125
}

data Run { alphabet: Alphabet, letter: u16, count: Repeats, then: Printable }

test "any name in those alphabets ends inside its swatch" (runs: List<Run>) {
  var name = "A"
  for run in runs {
    code = run.alphabet.first + Int(run.letter) % (run.alphabet.last - run.alphabet.first + 1)
    letter = Char.of(u32(code)) else panic("no range has a surrogate")
    name += "{letter}".repeat(run.count) + "{Char(run.then)}"
  }

  expect fits_its_swatch(name, other_width: runs.sum(run => run.count * run.alphabet.widest))
}
