// What color-blind minimums add to the report, and when they change the exit code.
import server/scenarios { CommandResult, read_file, run_command, write_file }
import ../main { clash, expect_run, four_routes, harbor, refusal, with_tool }
import ../sample_files { with_minimums }

test "locked routes that look alike to color-blind riders only get a warning" with scenarios {
  source = """
    \{"minimum_difference": 20,
      "color_blind_minimums": \{"tritanopia": 8, "deuteranopia": 10, "protanopia": 10},
      "routes": [
        \{"name": "Brown", "locked": "#b36305", "stops": ["Circus", "Embankment"]},
        \{"name": "Red", "locked": "#e32017", "stops": ["Circus", "Mile End"]},
        \{"name": "Green", "locked": "#00782a", "stops": ["Embankment", "Mile End"]},
        \{"name": "Olive", "locked": "#6b6b00", "stops": ["Heath"]}]}
    """

  expected = """
    Palette for seed 1:
    Brown  #b36305  locked
    Red    #e32017  locked
    Green  #00782a  locked
    Olive  #6b6b00  locked

    The minimum difference of 20.00 is met by 3 of 3 pairs of neighboring routes.

    Most likely to be confused:
    20.64  Brown  Red    share a stop, both locked
    45.25  Brown  Green  share a stop, both locked
    68.00  Red    Green  share a stop, both locked

    Most alike of those that never meet:
    19.56  Green  Olive  never meet, both locked
    25.68  Brown  Olive  never meet, both locked
    45.79  Red    Olive  never meet, both locked

    With protanopia, no new route meets another.

    Locked and alike with protanopia:
    3.19  Brown  Green  share a stop, both locked
    7.08  Red    Green  share a stop, both locked
    7.93  Brown  Red    share a stop, both locked

    With deuteranopia, no new route meets another.

    Locked and alike with deuteranopia:
    1.91  Brown  Red  share a stop, both locked

    With tritanopia, no new route meets another.

    """

  expect_run(source, CommandResult { stdout: expected })
}

test "each kind has a part, in order, before any nearly alike stops" with scenarios {
  source = with_minimums(four_routes, `"protanopia": 0, "deuteranopia": 10, "tritanopia": 8`)
  expected = """
    Palette for seed 7:
    Red      #da291c  locked
    Blue     #0057b8  locked
    Airport  #ac1a86  new
    Harbor   #03d28e  new

    The minimum difference of 20.00 is met by 3 of 3 pairs of neighboring routes.

    Most likely to be confused:
    46.98  Red      Blue    share a stop, both locked
    57.47  Blue     Harbor  share a stop
    89.10  Airport  Harbor  share a stop

    Most alike of those that never meet:
    32.42  Blue  Airport  never meet
    32.68  Red   Airport  never meet
    75.15  Red   Harbor   never meet

    With protanopia, the minimum of 0.00 is met by 2 of 2 pairs with a new route.

    Closest that pass with protanopia:
    56.99  Blue     Harbor  share a stop
    58.90  Airport  Harbor  share a stop

    With deuteranopia, the minimum of 10.00 is met by 2 of 2 pairs with a new route.

    Closest that pass with deuteranopia:
    37.92  Airport  Harbor  share a stop
    54.18  Blue     Harbor  share a stop

    With tritanopia, the minimum of 8.00 is met by 2 of 2 pairs with a new route.

    Closest that pass with tritanopia:
    33.11  Blue     Harbor  share a stop
    76.00  Airport  Harbor  share a stop

    Stops spelled nearly alike, on routes taken never to meet:
    Red  Queen's Park  Airport  Queens Park

    """

  expect_run(source, CommandResult { stdout: expected }, "--seed 7")
}

test "a seed's palette is kept if it's exactly at the color-blind minimums" with scenarios {
  source = with_minimums(harbor, `"protanopia": 4.11, "deuteranopia": 12.6`)
  expected = """
    Palette for seed 1:
    Red        #da291c  locked
    Blue       #0057b8  locked
    Green      #00843d  locked
    Yellow     #ffc72c  locked
    Orange     #ed8b00  locked
    Purple     #b0389c  locked
    Silver     #9aa0a6  locked
    Airport    #fa9eb3  new
    Harbor     #06cbff  new
    Crosstown  #01e480  new

    The minimum difference of 20.00 is met by 33 of 33 pairs of neighboring routes.

    Most likely to be confused:
    26.33  Silver  Airport    share a stop
    27.33  Green   Crosstown  cross
    30.63  Blue    Purple     share a stop, both locked
    30.64  Purple  Airport    share a stop
    31.49  Red     Airport    share a stop

    Most alike of those that never meet:
    18.35  Yellow  Orange  never meet, both locked
    22.08  Silver  Harbor  never meet
    29.01  Red     Orange  never meet, both locked

    With protanopia, the minimum of 4.11 is met by 21 of 21 pairs with a new route.

    Closest that pass with protanopia:
     4.11  Silver   Airport    share a stop
     9.51  Yellow   Crosstown  share a stop
    16.84  Airport  Harbor     cross

    With deuteranopia, the minimum of 12.60 is met by 21 of 21 pairs with a new route.

    Closest that pass with deuteranopia:
    12.60  Airport  Crosstown  share a stop
    13.69  Orange   Crosstown  share a stop
    13.99  Silver   Airport    share a stop

    Locked and alike with deuteranopia:
    12.43  Red  Green  share a stop, both locked

    """

  expect_run(source, CommandResult { stdout: expected })
}

test "the ordinary minimum still binds two locked routes" with scenarios {
  source = """
    \{"minimum_difference": 20,
      "color_blind_minimums": \{"deuteranopia": 10},
      "routes": [
        \{"name": "Red", "locked": "#da291c", "stops": ["Central", "Docks"]},
        \{"name": "Rust", "locked": "#c8401e", "stops": ["Central"]},
        \{"name": "Ferry", "stops": ["Docks", "Island"]}]}
    """

  expected = """
    Palette for seed 3:
    Red    #da291c  locked
    Rust   #c8401e  locked
    Ferry  #f1ae1d  new

    The minimum difference of 20.00 is NOT met by 1 of 2 pairs of neighboring routes.

    Falling short:
    4.37  Red  Rust  share a stop, both locked

    Next most likely to be confused:
    40.23  Red  Ferry  share a stop

    Most alike of those that never meet:
    37.08  Rust  Ferry  never meet

    With deuteranopia, the minimum of 10.00 is met by 1 of 1 pair with a new route.

    Closest that pass with deuteranopia:
    20.77  Red  Ferry  share a stop

    Locked and alike with deuteranopia:
    1.91  Red  Rust  share a stop, both locked

    """

  expect_run(source, CommandResult { exit_code: 1, stdout: expected }, "--seed 3")
}

test "a color-blind minimum doesn't bind routes that never meet" with scenarios {
  source = """
    \{"minimum_difference": 20,
      "color_blind_minimums": \{"deuteranopia": 200},
      "routes": [
        \{"name": "Red", "locked": "#e32017", "stops": ["North"]},
        \{"name": "Brown", "locked": "#b36305", "stops": ["South"]},
        \{"name": "Ferry", "stops": ["Island"]}]}
    """

  expected = """
    Palette for seed 2:
    Red    #e32017  locked
    Brown  #b36305  locked
    Ferry  #198fe0  new

    No routes meet.

    Most alike of those that never meet:
    20.64  Red    Brown  never meet, both locked
    49.93  Brown  Ferry  never meet
    51.91  Red    Ferry  never meet

    With deuteranopia, no new route meets another.

    """

  expect_run(source, CommandResult { stdout: expected }, "--seed 2")
}

test "a color-blind shortfall alone gives exit code 1, and is on the sheet" with scenarios {
  source = """
    \{"minimum_difference": 20, "color_blind_minimums": \{"protanopia": 5, "tritanopia": 200},
      "routes": [
        \{"name": "Red", "locked": "#da291c", "stops": ["Docks"]},
        \{"name": "Ferry", "stops": ["Docks"]}]}
    """

  verdict = "With tritanopia, the minimum of 200.00 is NOT met by 1 of 1 pair with a new route."
  with_tool(() => {
    write_file("typed", source)
    outcome = run_command("typed --sheet out.svg")
    expect outcome.exit_code == 1 and outcome.stdout.count("NOT met") == 1
    expect outcome.stdout.contains("\n\n{verdict}\n\nFalling short with tritanopia:\n")
    expect read_file("out.svg")?.count(verdict) == 2
  })
}

test "a bad color-blind minimum is explained, and the exit code is 2" with scenarios {
  (minimums, message) = each(
    (
      `"protanomaly": 10`,
      `"color_blind_minimums": line 1: the name at column 27 isn't allowed here`,
    ),
    (`"protanopia": 10, "tritanopia": -1`, `"color_blind_minimums.tritanopia": can't be negative`),
  )

  expect_run(with_minimums(clash, minimums), refusal("typed: {message}"))
}
