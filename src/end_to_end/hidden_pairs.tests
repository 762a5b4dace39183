// What --hide-locked-pairs takes out of the report and the sheet, and what it leaves.
import server/scenarios { CommandResult, read_file, run_command, write_file }
import ../main { clash, expect_run, four_routes, harbor, with_tool }
import ../sample_files { with_minimums }

test "with locked pairs hidden, the lists fill up from those that remain" with scenarios {
  expected = """
    Palette for seed 1:
    Red        #da291c  locked
    Blue       #0057b8  locked
    Green      #00843d  locked
    Yellow     #ffc72c  locked
    Orange     #ed8b00  locked
    Purple     #b0389c  locked
    Silver     #9aa0a6  locked
    Airport    #fa9eb3  new
    Harbor     #06cbff  new
    Crosstown  #01e480  new

    The minimum difference of 20.00 is met by 33 of 33 pairs of neighboring routes.

    Most likely to be confused:
    26.33  Silver  Airport    share a stop
    27.33  Green   Crosstown  cross
    30.64  Purple  Airport    share a stop
    31.49  Red     Airport    share a stop
    38.46  Yellow  Crosstown  share a stop

    Most alike of those that never meet:
    22.08  Silver  Harbor     never meet
    32.67  Silver  Crosstown  never meet
    36.28  Orange  Airport    never meet

    """

  expect_run(harbor, CommandResult { stdout: expected }, "--hide-locked-pairs")
}

test "locked pairs are hidden only if she asks, and the columns fit what's shown" with scenarios {
  source = """
    \{"minimum_difference": 20, "routes": [
      \{"name": "Crimson", "locked": "#da291c", "stops": ["Northgate", "Central"]},
      \{"name": "Blue", "locked": "#0057b8", "stops": ["Central", "Docks"]},
      \{"name": "Green", "locked": "#00843d", "stops": ["Heath"]},
      \{"name": "Tram", "stops": ["Docks", "Beach"]}]}
    """

  hidden = """
    Palette for seed 2:
    Crimson  #da291c  locked
    Blue     #0057b8  locked
    Green    #00843d  locked
    Tram     #ff9b84  new

    The minimum difference of 20.00 is met by 2 of 2 pairs of neighboring routes.

    Most likely to be confused:
    52.29  Blue  Tram  share a stop

    Most alike of those that never meet:
    24.75  Crimson  Tram  never meet
    59.46  Green    Tram  never meet

    """

  usual = """
    Palette for seed 2:
    Crimson  #da291c  locked
    Blue     #0057b8  locked
    Green    #00843d  locked
    Tram     #ff9b84  new

    The minimum difference of 20.00 is met by 2 of 2 pairs of neighboring routes.

    Most likely to be confused:
    46.98  Crimson  Blue  share a stop, both locked
    52.29  Blue     Tram  share a stop

    Most alike of those that never meet:
    24.75  Crimson  Tram   never meet
    50.21  Blue     Green  never meet, both locked
    59.46  Green    Tram   never meet

    """

  (expected, options) = each((hidden, "--seed 2 --hide-locked-pairs"), (usual, "--seed 2"))
  expect_run(source, CommandResult { stdout: expected }, options)
}

test "a list whose pairs are all hidden has no heading" with scenarios {
  source = """
    \{"minimum_difference": 20, "routes": [
      \{"name": "Red", "locked": "#da291c", "stops": ["Central"]},
      \{"name": "Blue", "locked": "#0057b8", "stops": ["Central"]},
      \{"name": "Green", "locked": "#00843d", "stops": ["Heath"]}]}
    """

  expected = """
    Palette for seed 1:
    Red    #da291c  locked
    Blue   #0057b8  locked
    Green  #00843d  locked

    The minimum difference of 20.00 is met by 1 of 1 pair of neighboring routes.

    """

  expect_run(source, CommandResult { stdout: expected }, "--hide-locked-pairs")
}

test "a new route's shortfalls are listed with locked pairs hidden" with scenarios {
  source = """
    \{"minimum_difference": 70, "routes": [
      \{"name": "Black", "locked": "#000000", "stops": ["Central", "Docks"]},
      \{"name": "White", "locked": "#ffffff", "stops": ["Central", "Park"]},
      \{"name": "Tram", "stops": ["Docks", "Park"]}]}
    """

  expected = """
    Palette for seed 1:
    Black  #000000  locked
    White  #ffffff  locked
    Tram   #be00ff  new

    The minimum difference of 70.00 is NOT met by 2 of 3 pairs of neighboring routes.

    Falling short:
    48.57  Black  Tram  share a stop
    48.99  White  Tram  share a stop

    """

  expect_run(source, CommandResult { exit_code: 1, stdout: expected }, "--hide-locked-pairs")
}

test "a kind's part and nearly alike stops are listed with locked pairs hidden" with scenarios {
  source = with_minimums(four_routes, `"deuteranopia": 10`)
  expected = """
    Palette for seed 7:
    Red      #da291c  locked
    Blue     #0057b8  locked
    Airport  #ac1a86  new
    Harbor   #03d28e  new

    The minimum difference of 20.00 is met by 3 of 3 pairs of neighboring routes.

    Most likely to be confused:
    57.47  Blue     Harbor  share a stop
    89.10  Airport  Harbor  share a stop

    Most alike of those that never meet:
    32.42  Blue  Airport  never meet
    32.68  Red   Airport  never meet
    75.15  Red   Harbor   never meet

    With deuteranopia, the minimum of 10.00 is met by 2 of 2 pairs with a new route.

    Closest that pass with deuteranopia:
    37.92  Airport  Harbor  share a stop
    54.18  Blue     Harbor  share a stop

    Stops spelled nearly alike, on routes taken never to meet:
    Red  Queen's Park  Airport  Queens Park

    """

  expect_run(source, CommandResult { stdout: expected }, "--seed 7 --hide-locked-pairs")
}

test "two locked routes aren't hidden if they clash, look alike or have nearly alike stops"
    with scenarios {
  source = """
    \{"minimum_difference": 20, "color_blind_minimums": \{"deuteranopia": 10}, "routes": [
      \{"name": "Red", "locked": "#da291c", "stops": ["Central", "Şişli"]},
      \{"name": "Rust", "locked": "#c8401e", "stops": ["Central", "Docks"]},
      \{"name": "Blue", "locked": "#0057b8", "stops": ["SISLI", "Docks"]}]}
    """

  expected = """
    Palette for seed 1:
    Red   #da291c  locked
    Rust  #c8401e  locked
    Blue  #0057b8  locked

    The minimum difference of 20.00 is NOT met by 1 of 2 pairs of neighboring routes.

    Falling short:
    4.37  Red  Rust  share a stop, both locked

    With deuteranopia, no new route meets another.

    Locked and alike with deuteranopia:
    1.91  Red  Rust  share a stop, both locked

    Stops spelled nearly alike, on routes taken never to meet:
    Red  Şişli  Blue  SISLI

    """

  expect_run(source, CommandResult { exit_code: 1, stdout: expected }, "--hide-locked-pairs")
}

test "the help describes --hide-locked-pairs, which takes no value" with scenarios {
  with_tool(() => {
    expect run_command("--help").stdout
      .contains("--hide-locked-pairs  leave out pairs of two locked")
    expect run_command("clash --hide-locked-pairs=yes").exit_code == 2
  })
}

test "with locked pairs hidden, the harbor sheet has 21 cards in place of 33" with scenarios {
  (options, cards, locked_cards) = each(("", 33, 12), ("--hide-locked-pairs", 21, 0))
  with_tool(() => {
    expect run_command("harbor {options} --sheet out.svg").exit_code == 0
    picture = read_file("out.svg") else panic("the sheet is saved")
    expect picture.count("<g ") == 10 + cards and picture.count("both locked") == locked_cards
    expect picture.contains(" is met by 33 of 33 pairs ")
  })
}

test "with locked pairs hidden, the sheet still has a locked clash and its warning" with scenarios {
  with_tool(() => {
    write_file("typed", with_minimums(clash, `"protanopia": 10`))
    expect run_command("typed --hide-locked-pairs --sheet out.svg").exit_code == 1
    picture = read_file("out.svg") else panic("the sheet is saved")
    expect picture.contains(">Falling short<") and picture.contains(">Locked and alike with ")
    expect picture.count(">share track, both locked<") == 2
    expect not picture.contains(">Neighbors, ") and not picture.contains(">cross, both locked<")
  })
}
