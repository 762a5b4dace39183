import ./candidates { NewColor }
import ./color
import ./network { Network }
import ./sketches { KindMinimums, Sketch, gray }

test "every pair that falls short is listed, however many there are" (sketch: Sketch) {
  palette = Palette(sketch.network(), List.filled(sketch.routes.size, gray()))
  comparison = palette.compare()
  listed = write(palette, comparison, 1).cut_text("Falling short:\n").1?.cut_text("\n\n").0 else ""
  expect listed.trim().lines().size == comparison.short.size
  for index, pair in comparison.short {
    expect listed.lines()[index].contains("{pair.difference}  R{pair.first}  R{pair.second}")
  }
}

test "the verdict counts the pairs as a plain model does" (
  sketch: Sketch,
  proposed: [NewColor; 5],
) {
  palette = Palette(sketch.network(), proposed[..sketch.routes.size])
  var meeting = 0, short = 0
  for second, later in palette.colors {
    for first, earlier in palette.colors[..second] {
      if not sketch.meets(first, second) { continue }
      meeting += 1
      if color.ciede2000(earlier.lab(), later.lab()) < F64(sketch.minimum) { short += 1 }
    }
  }

  said = verdict(palette, palette.compare())
  if meeting == 0 {
    expect said == "No routes meet."
  } else if short == 0 {
    expect said.contains(" is met by {meeting} of {meeting} pair")
  } else {
    expect said.contains(" is NOT met by {short} of {meeting} pair")
  }
}

test "a lone route has no pairs, and its name can't control the terminal" {
  source = `{"minimum_difference": 20, "routes": [{"name": "A\u001b[2J\nB", "stops": []}]}`
  palette = Palette(Network.parse(source), [gray()])
  expect write(palette, palette.compare(), 4)
    == "Palette for seed 4:\nA\u{fffd}[2J\u{fffd}B  #636363  new\n\nNo routes meet.\n"
}

test "nearly alike stops are shown as typed, lined up, and can't control the terminal" {
  source = `{"minimum_difference": 20, "routes": [`
    + `{"name": "A\u001b", "stops": [" 新宿・西口", "Elm\nRow"]},`
    + `{"name": "B", "stops": ["新宿西口"]},`
    + `{"name": "C", "stops": ["\u202eelm-row"]}]}`
  palette = Palette(Network.parse(source), List.filled(3, gray()))
  expect write(palette, palette.compare(), 1).ends_with(
    "never meet\n\nStops spelled nearly alike, on routes taken never to meet:\n"
      + "A\u{fffd}   新宿・西口  B  新宿西口\n"
      + "A\u{fffd}  Elm\u{fffd}Row      C  \u{fffd}elm-row\n"
  )
}

test "every pair that falls short with a kind is listed, and ties are in the usual order" {
  source = `{"minimum_difference": 0, "color_blind_minimums": {"tritanopia": 30}, "routes": [`
    + `{"name": "A", "stops": ["x"]}, {"name": "B", "stops": ["x"]}, {"name": "C", "stops": ["x"]},`
    + `{"name": "D", "stops": ["x", "y"]}, {"name": "W", "stops": ["y"], "locked": "#ffffff"}]}`
  expected = """
    With tritanopia, the minimum of 30.00 is NOT met by 6 of 7 pairs with a new route.

    Falling short with tritanopia:
    0.00  A  B  share a stop
    0.00  A  C  share a stop
    0.00  B  C  share a stop
    0.00  A  D  share a stop
    0.00  B  D  share a stop
    0.00  C  D  share a stop

    Closest that pass with tritanopia:
    44.37  D  W  share a stop

    """

  palette = Palette(Network.parse(source), List.filled(5, gray()))
  expect write(palette, palette.compare(), 1).cut_text("never meet\n\n").1 == expected
}

// The report's paragraphs, other than the lists of the five and the three closest.
fn other_paragraphs(printed: Str) -> List<Str> {
  printed.trim().split_text("\n\n").filter(paragraph => {
    not paragraph.contains("likely to be confused:") and not paragraph.contains("that never meet:")
  })
}

// The two routes of each row under a heading.
fn listed_names(printed: Str, heading: Str) -> List<Text> {
  rows = printed.cut_text(heading).1?.cut_text("\n\n").0 else ""
  rows.trim().lines().map(row => row.words().list()[1..3].join(" "))
}

test "hiding locked pairs refills the lists of the closest, and changes nothing else" (
  sketch: Sketch,
  minimums: KindMinimums,
  proposed: [NewColor; 5],
) {
  palette = Palette(sketch.color_blind_network(minimums), proposed[..sketch.routes.size])
  comparison = palette.compare()
  usual = write(palette, comparison, 1)
  hidden = write(palette, comparison, 1, hide_locked_pairs: true)
  expect other_paragraphs(hidden) == other_paragraphs(usual)

  lists = [("be confused:", comparison.enough[..], 5), ("never meet:", comparison.apart[..], 3)]
  for (heading, pairs, room) in lists {
    var expected = List<Text>()
    for pair in pairs {
      if sketch.has_new_route(pair.first, pair.second) and expected.size < room {
        expected.push("R{pair.first} R{pair.second}")
      }
    }

    expect listed_names(hidden, heading) == expected
    expect hidden.contains(heading) == not expected.is_empty()
  }
}
