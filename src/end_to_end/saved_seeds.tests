// If one of these fails after a change to the search, designers' saved seeds have stopped working.
import server/scenarios { CommandResult, run_command, write_file }
import ../anneal
import ../color { Difference }
import ../converter { Converter }
import ../main { expect_run, harbor, harbor_report, with_tool }
import ../sample_files { hub_json, network_json, route_json, with_minimums }

test "the example's seed still gives its palette" with scenarios {
  with_tool(() => {
    expect run_command(each("harbor", "harbor --seed 1")) == CommandResult { stdout: harbor_report }
  })
}

fn new_colors(printed: Str) -> Text {
  rows = printed.lines().filter(line => line.ends_with("  new"))
  rows.filter_map(row => row.words().get(1)).join(" ")
}

// The second search reaches a minimum of 42, and falls short of 50.
test "a seed that needs the second search still gives its palette" with scenarios {
  set_time_limit(120s)

  (minimum, seed, exit_code, saved) = each(
    (42, 4, 0, "#315800 #01d869 #feb60c #0dd0fd #fe94f7"),
    (50, 5, 1, "#ffb600 #26590c #00ff30 #ff99ff #00dcff"),
  )

  with_tool(() => {
    write_file("crowded", hub_json(["#0057b8", "#da291c", "A", "B", "C", "D", "E"], minimum))
    outcome = run_command("crowded --seed {seed}")
    expect outcome.exit_code == exit_code and new_colors(outcome.stdout) == saved
  })

  // Both searches ran. Python is asked twice for the starting colors, and twice in each round.
  expect Converter.convert.calls.size == 2 * (1 + 2 * anneal.usual_rounds)
}

test "another seed is printed, with another palette" with scenarios {
  with_tool(() => {
    printed = run_command("harbor --seed 18446744073709551615").stdout
    expect printed.starts_with("Palette for seed 18446744073709551615:\n")
    expect printed.lines()[8] != harbor_report.lines()[8]
  })
}

test "the largest seed still gives its report, for routes that meet in each way" with scenarios {
  routes = [
    route_json("Red", ["Museum", "Central", "Docks"], "#DA291C"),
    route_json("Airport", ["DOCKS", " central", "Airport"]),
    route_json("Loop", ["Museum", "Park", "Docks"]),
    route_json("Ferry"),
  ]

  expected = """
    Palette for seed 18446744073709551615:
    Red      #da291c  locked
    Airport  #1dd4b1  new
    Loop     #f6aa12  new
    Ferry    #025b45  new

    The minimum difference of 22.50 is met by 4 of 4 pairs of neighboring routes.

    Most likely to be confused:
    38.64  Red      Loop     share a stop
    40.97  Airport  Ferry    cross
    44.37  Airport  Loop     share a stop
    71.06  Red      Airport  share track

    Most alike of those that never meet:
    55.19  Loop  Ferry  never meet
    58.26  Red   Ferry  never meet

    """

  source = network_json(routes, 22.5, [("ferry", "AIRPORT")])
  expect_run(source, CommandResult { stdout: expected }, "--seed 18446744073709551615")
}

// Two locked routes and these new ones, which all meet at one stop.
fn blue_red_and(new_names: [Text], minimum: Difference) -> Text {
  locked = [route_json("Blue", ["Hub"], "#0057b8"), route_json("Red", ["Hub"], "#da291c")]
  network_json(locked + new_names.map(name => route_json(name, ["Hub"])), minimum)
}

test "a seed that falls short still gives its report" with scenarios {
  expected = """
    Palette for seed 2:
    Blue     #0057b8  locked
    Red      #da291c  locked
    Airport  #075e07  new
    Docks    #d9b800  new
    Ferry    #05d8ee  new
    Park     #ff99ff  new

    The minimum difference of 46.00 is NOT met by 2 of 15 pairs of neighboring routes.

    Falling short:
    43.34  Red   Park  share a stop
    44.17  Blue  Park  share a stop

    Next most likely to be confused:
    46.05  Blue     Ferry  share a stop
    46.12  Docks    Ferry  share a stop
    46.98  Blue     Red    share a stop, both locked
    47.10  Airport  Docks  share a stop
    48.38  Red      Docks  share a stop

    """

  source = blue_red_and(["Airport", "Docks", "Ferry", "Park"], 46)
  expect_run(source, CommandResult { exit_code: 1, stdout: expected }, "--seed 2")
}

test "a seed that needs the color-blind search still gives its report" with scenarios {
  set_time_limit(120s)

  expected = """
    Palette for seed 1:
    Red        #da291c  locked
    Blue       #0057b8  locked
    Green      #00843d  locked
    Yellow     #ffc72c  locked
    Orange     #ed8b00  locked
    Purple     #b0389c  locked
    Silver     #9aa0a6  locked
    Airport    #662b34  new
    Harbor     #01aadc  new
    Crosstown  #0cf0a7  new

    The minimum difference of 20.00 is met by 33 of 33 pairs of neighboring routes.

    Most likely to be confused:
    24.87  Purple  Airport    share a stop
    26.55  Red     Airport    share a stop
    30.36  Green   Crosstown  cross
    30.63  Blue    Purple     share a stop, both locked
    31.87  Blue    Harbor     share a stop

    Most alike of those that never meet:
    18.35  Yellow  Orange  never meet, both locked
    19.27  Silver  Harbor  never meet
    29.01  Red     Orange  never meet, both locked

    With protanopia, the minimum of 15.00 is met by 21 of 21 pairs with a new route.

    Closest that pass with protanopia:
    15.41  Yellow  Crosstown  share a stop
    22.18  Red     Airport    share a stop
    22.27  Orange  Crosstown  share a stop

    Locked and alike with protanopia:
     4.34  Blue   Purple  share a stop, both locked
    11.51  Red    Green   share a stop, both locked
    13.98  Green  Orange  share a stop, both locked

    With deuteranopia, the minimum of 15.00 is met by 21 of 21 pairs with a new route.

    Closest that pass with deuteranopia:
    15.02  Purple  Harbor     share a stop
    17.99  Green   Airport    share track
    19.05  Yellow  Crosstown  share a stop

    Locked and alike with deuteranopia:
    12.43  Red   Green   share a stop, both locked
    13.65  Blue  Purple  share a stop, both locked

    With tritanopia, the minimum of 15.00 is met by 21 of 21 pairs with a new route.

    Closest that pass with tritanopia:
    15.00  Harbor  Crosstown  cross
    17.84  Purple  Airport    share a stop
    18.97  Green   Harbor     share track

    Locked and alike with tritanopia:
    14.43  Blue  Green  share a stop, both locked

    """

  source = with_minimums(harbor, `"protanopia": 15, "deuteranopia": 15, "tritanopia": 15`)
  expect_run(source, CommandResult { stdout: expected })
}

test "a seed that falls short of a color-blind minimum still gives its report" with scenarios {
  set_time_limit(120s)

  expected = """
    Palette for seed 5:
    Blue     #0057b8  locked
    Red      #da291c  locked
    Airport  #8bedee  new
    Docks    #400c0c  new
    Ferry    #ffff02  new

    The minimum difference of 25.00 is met by 10 of 10 pairs of neighboring routes.

    Most likely to be confused:
    32.22  Red      Docks    share a stop
    39.21  Airport  Ferry    share a stop
    39.81  Blue     Docks    share a stop
    50.95  Blue     Airport  share a stop
    62.89  Red      Airport  share a stop

    With deuteranopia, the minimum of 45.00 is NOT met by 3 of 9 pairs with a new route.

    Falling short with deuteranopia:
    32.80  Red   Ferry  share a stop
    35.13  Red   Docks  share a stop
    44.89  Blue  Docks  share a stop

    Closest that pass with deuteranopia:
    45.14  Blue     Airport  share a stop
    45.33  Red      Airport  share a stop
    45.83  Airport  Ferry    share a stop

    With tritanopia, the minimum of 10.00 is met by 9 of 9 pairs with a new route.

    Closest that pass with tritanopia:
    29.39  Airport  Ferry    share a stop
    34.29  Red      Docks    share a stop
    39.03  Blue     Airport  share a stop

    """

  hub = blue_red_and(["Airport", "Docks", "Ferry"], 25)
  source = with_minimums(hub, `"deuteranopia": 45, "tritanopia": 10`)
  expect_run(
    source,
    CommandResult { exit_code: 1, stdout: expected },
    "--seed 5 --hide-locked-pairs",
  )
}

test "a seed that falls short of both sorts of minimum still gives its report" with scenarios {
  set_time_limit(120s)

  expected = """
    Palette for seed 3:
    Blue     #0057b8  locked
    Red      #da291c  locked
    Airport  #00e5ff  new
    Docks    #ffff00  new
    Ferry    #205000  new

    The minimum difference of 60.00 is NOT met by 5 of 10 pairs of neighboring routes.

    Falling short:
    46.98  Blue     Red      share a stop, both locked
    48.20  Blue     Airport  share a stop
    48.63  Airport  Docks    share a stop
    54.32  Blue     Ferry    share a stop
    59.90  Docks    Ferry    share a stop

    Next most likely to be confused:
    60.03  Red      Ferry    share a stop
    61.53  Airport  Ferry    share a stop
    64.17  Red      Airport  share a stop
    65.32  Red      Docks    share a stop
    82.96  Blue     Docks    share a stop

    With protanopia, the minimum of 40.00 is NOT met by 2 of 9 pairs with a new route.

    Falling short with protanopia:
     5.84  Red   Ferry    share a stop
    39.73  Blue  Airport  share a stop

    Closest that pass with protanopia:
    48.17  Red      Docks  share a stop
    51.50  Airport  Docks  share a stop
    51.66  Blue     Ferry  share a stop

    """

  source = with_minimums(blue_red_and(["Airport", "Docks", "Ferry"], 60), `"protanopia": 40`)
  expect_run(source, CommandResult { exit_code: 1, stdout: expected }, "--seed 3")
}
