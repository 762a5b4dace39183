// The swatch sheet: an SVG picture of the palette, and of each two routes that meet, side by side.
// It goes on to simulate each kind of color blindness that has a minimum.
import markup
import ./color { Rgb }
import ./color_blindness { Kind }
import ./network { Contact }
import ./pair_list { PairList }
import ./palette { Comparison, Pair, Palette, SeenComparison }
import ./report

const margin = 32
const gap = 16
const columns = 3
const card_width = 320
const card_height = 124
const swatch_height = 56
const page_width = 2 * margin + columns * card_width + (columns - 1) * gap

const ink = Rgb { red: 0, green: 0, blue: 0 }
const paper = Rgb { red: 255, green: 255, blue: 255 }
const warning = Rgb { red: 176, green: 0, blue: 32 }
const hairline = Rgb { red: 208, green: 208, blue: 208 }

// A page that grows downward.
type Page { parts: List<Html> = [], bottom: Int = 0 }

pub fn draw(
  palette: Palette,
  comparison: Comparison,
  seed: u64,
  hide_locked_pairs: Bool = false,
) -> Text {
  var page = Page {}
  page.add_line("Palette for seed {seed}", 26, ink)
  page.add_line(
    report.verdict(palette, comparison),
    14,
    if comparison.short.is_empty() { ink } else { warning },
  )
  for seen in comparison.color_blind {
    if not seen.short.is_empty() { page.add_line(report.seen_verdict(seen), 14, warning) }
  }

  page.add_swatches(palette)
  for list in [report.short_list(comparison), neighbor_list(comparison)] {
    page.add_cards(palette, list, hide_locked_pairs)
  }

  for seen in comparison.color_blind { page.add_simulation(palette, seen) }

  height = page.bottom + gap
  picture: Html = """
    <svg xmlns="http://www.w3.org/2000/svg" width="{page_width}" height="{height}" viewBox="0 0 {page_width} {height}" font-family="Helvetica, Arial, sans-serif">
    <rect width="{page_width}" height="{height}" fill="{paper}"/>
    {page.parts}</svg>

    """

  picture.xml()
}

// Unlike the report, the sheet has room for every pair that meets.
fn neighbor_list(comparison: Comparison) -> PairList {
  PairList {
    title: "Neighbors, the most likely to be confused first",
    pairs: comparison.enough,
    role: :closest(comparison.enough.size),
  }
}

fn Page.add_simulation(edit self, palette: Palette, seen: SeenComparison) {
  @add_line("Simulated {seen.kind.name}", 26, ink)
  @add_line(
    "The colors in this part are simulated, and aren't for the map. Each code is the true color's.",
    14,
    ink,
  )
  @add_line(report.seen_verdict(seen), 14, if seen.short.is_empty() { ink } else { warning })
  @add_swatches(palette, seen.kind)
  for list in report.seen_lists(seen) { @add_cards(palette, list, seen_with: seen.kind) }
}

fn Page.add_cards(
  edit self,
  palette: Palette,
  list: PairList,
  hide_locked_pairs: Bool = false,
  seen_with: Kind? = none,
) {
  pairs = list.shown(palette, hide_locked_pairs)
  if pairs.is_empty() { return }
  (heading, border) = if list.role is :under_minimum { (warning, warning) } else { (ink, hairline) }
  @add_line(list.title, 18, heading)
  @add_grid(pairs.map(pair => card(palette, pair, border, seen_with)), card_height)
}

fn Page.add_swatches(edit self, palette: Palette, seen_with: Kind? = none) {
  @add_grid(
    List.filled_by(palette.colors.size, route => swatch(palette, route, 0, card_width, seen_with)),
    swatch_height,
  )
}

fn Page.add_line(edit self, words: Str, size: Int, fill: Rgb) {
  @bottom += 2 * size
  @parts.push(label(words, margin, @bottom, size, fill, page_width - 2 * margin))
}

fn Page.add_grid(edit self, cells: [Html], cell_height: Int) {
  @bottom += gap
  for row in cells.chunks(columns) {
    for column, cell in row {
      left = margin + column * (card_width + gap)
      @parts.push("<g transform=\"translate({left} {@bottom})\">{cell}</g>\n")
    }

    @bottom += cell_height + gap
  }
}

// Two swatches that touch, above the same colors as thin lines, which are harder to tell apart.
fn card(palette: Palette, pair: Pair, border: Rgb, seen_with: Kind? = none) -> Html {
  half = card_width / 2
  first = shown(palette.colors[pair.first], seen_with)
  second = shown(palette.colors[pair.second], seen_with)
  parts: List<Html> = [
    "<rect x=\"0.5\" y=\"0.5\" width=\"{card_width - 1}\" height=\"{card_height - 1}\" fill=\"none\" stroke=\"{border}\"/>",
    swatch(palette, pair.first, 0, half, seen_with),
    swatch(palette, pair.second, half, half, seen_with),
    junction(pair.contact, first, second),
    label("{pair.difference}", half + 10, 88, 18, ink, half - 20),
    label(report.remark(palette, pair), half + 10, 107, 11, ink, half - 12),
  ]

  Html.join(parts)
}

fn shown(rgb: Rgb, seen_with: Kind?) -> Rgb {
  if seen_with is some(kind) { kind.simulate(rgb) } else { rgb }
}

// She copies the codes, so a simulated swatch has its true color's.
fn swatch(palette: Palette, index: Int, left: Int, width: Int, seen_with: Kind? = none) -> Html {
  (route, true_color) = (palette.network.routes[index], palette.colors[index])
  fill = shown(true_color, seen_with)
  lettering = if fill.lab().lightness > 52.0 { ink } else { paper }
  name = label(route.name, left + 10, 24, 15, lettering, width - 20)
  details = label("{true_color} {report.status(route)}", left + 10, 43, 12, lettering, width - 20)
  "<rect x=\"{left}\" width=\"{width}\" height=\"{swatch_height}\" fill=\"{fill}\"/>{name}{details}"
}

// Draws two routes meeting as they would on the map.
fn junction(contact: Contact?, first: Rgb, second: Rgb) -> Html {
  if contact == :track {
    return Html.join([
      track("14,87 146,87", first),
      track("14,112 34,112 53,93 107,93 126,112 146,112", second),
    ])
  }

  station: Html = if contact == :stop {
    "<circle cx=\"80\" cy=\"90\" r=\"6\" fill=\"{paper}\" stroke=\"{ink}\" stroke-width=\"2\"/>"
  } else {
    ""
  }

  Html.join([track("14,90 146,90", first), track("14,110 60,110 100,70 146,70", second), station])
}

fn track(points: Str, stroke: Rgb) -> Html {
  "<polyline points=\"{points}\" fill=\"none\" stroke=\"{stroke}\" stroke-width=\"6\" stroke-linejoin=\"round\"/>"
}

// Long words are set smaller rather than cut, since two names may differ only at the end.
fn label(words: Str, left: Int, baseline: Int, size: Int, fill: Rgb, room: Int) -> Html {
  largest = F64(room) / words.char_list().sum(each => width_in_ems(each))
  fitted = min(F64(size), (100.0 * largest).floor() / 100.0)
  "<text x=\"{left}\" y=\"{baseline}\" font-size=\"{fitted}\" fill=\"{fill}\">{words}</text>"
}

// The viewer chooses the font, so these allow for a wide one.
fn width_in_ems(character: Char) -> F64 {
  // Outside ASCII, a color emoji is nearly this wide, and so is the Arabic ض.
  if Int(character) > 127 { return 1.3 }
  match character {
    ' ' | '\'' | '(' | ')' | ',' | '-' | '.' | '/' | 'I' | 'f' | 'i' | 'j' | 'l' | 'r' | 't' => 0.42
    '#' | '%' | '+' | '<' | '=' | '>' | '@' | '^' | '~' | 'M' | 'W' | 'm' | 'w' => 1.0
    '&' | 'A'..='Z' => 0.8
    '\u{0}'..='\u{1f}' | '\u{7f}' => 0.0  // These are the control characters.
    else => 0.64
  }
}
