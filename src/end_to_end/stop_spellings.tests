// Stops that are typed in two ways: those that are one stop, and those that are only nearly alike.
import server/scenarios { CommandResult, run_command, write_file }
import ../main { expect_run, four_routes, with_tool }
import ../sample_files { with_minimums }

test "a clash is reported though its stop was typed in two ways" with scenarios {
  (one, other) = each(
    ("Kadıköy", "KADIKÖY"),
    ("Şişli", "ŞİŞLİ"),
    ("Σύνταγμα", "ΣΥΝΤΑΓΜΑ"),
    ("St. Paul", "St.Paul"),
    ("King's Cross", "King’s Cross"),
    ("Times Sq–42 St", "Times Sq - 42 St"),
    ("新宿3丁目", "新宿３丁目"),
    ("Central", "Central\u{200b}"),
  )

  source = """
    \{"minimum_difference": 20, "routes": [
      \{"name": "A", "locked": "#ff0000", "stops": ["{one}"]},
      \{"name": "B", "locked": "#ff0000", "stops": ["{other}"]}]}
    """

  with_tool(() => {
    write_file("typed", source)
    outcome = run_command("typed")
    expect outcome.exit_code == 1 and outcome.stdout.contains("0.00  A  B  share a stop")
  })
}

test "a stop that's spelled nearly alike is pointed out, and is still two stops" with scenarios {
  source = """
    \{"minimum_difference": 20, "routes": [
      \{"name": "Red", "locked": "#ff0000", "stops": ["Angel", "King's Cross"]},
      \{"name": "Rapid", "locked": "#ff0000", "stops": ["Kings Cross", "Camden"]}]}
    """

  expected = """
    Palette for seed 1:
    Red    #ff0000  locked
    Rapid  #ff0000  locked

    No routes meet.

    Most alike of those that never meet:
    0.00  Red  Rapid  never meet, both locked

    Stops spelled nearly alike, on routes taken never to meet:
    Red  King's Cross  Rapid  Kings Cross

    """

  expect_run(source, CommandResult { stdout: expected })
}

test "nearly alike stops are listed in the file's order, one row for each pair of routes"
    with scenarios {
  source = """
    \{"minimum_difference": 20, "routes": [
      \{"name": "Metro", "locked": "#0057b8",
        "stops": ["Nation", "Saint-Lazare", "Châtelet", "St. Paul"]},
      \{"name": "Tram", "locked": "#da291c", "stops": ["Bay 1 12", "ST PAUL"]},
      \{"name": "Bus", "locked": "#00843d",
        "stops": ["CHATELET", "Saint Lazare", "saint.lazare"]},
      \{"name": "Night", "locked": "#ffc72c", "stops": ["Bay 11 2", "Na-tion"]}]}
    """

  expected = """
    Palette for seed 1:
    Metro  #0057b8  locked
    Tram   #da291c  locked
    Bus    #00843d  locked
    Night  #ffc72c  locked

    No routes meet.

    Most alike of those that never meet:
    44.87  Bus    Night  never meet, both locked
    46.79  Tram   Night  never meet, both locked
    46.98  Metro  Tram   never meet, both locked

    Stops spelled nearly alike, on routes taken never to meet:
    Metro  St. Paul      Tram   ST PAUL
    Metro  Saint-Lazare  Bus    Saint Lazare
    Metro  Nation        Night  Na-tion
    Tram   Bay 1 12      Night  Bay 11 2

    """

  expect_run(source, CommandResult { stdout: expected })
}

test "routes that meet anyway get no row for nearly alike stops" with scenarios {
  source = """
    \{"minimum_difference": 20, "crossings": [["Green", "Red"], ["Blue", "Green"]], "routes": [
      \{"name": "Red", "locked": "#da291c", "stops": ["Café", "Museum", "St. Paul", "St Paul"]},
      \{"name": "Blue", "locked": "#0057b8", "stops": ["Cafe", "Museum"]},
      \{"name": "Green", "locked": "#00843d", "stops": ["Park", "Cafe!"]}]}
    """

  expected = """
    Palette for seed 1:
    Red    #da291c  locked
    Blue   #0057b8  locked
    Green  #00843d  locked

    The minimum difference of 20.00 is met by 3 of 3 pairs of neighboring routes.

    Most likely to be confused:
    46.98  Red   Blue   share a stop, both locked
    50.21  Blue  Green  cross, both locked
    67.21  Red   Green  cross, both locked

    """

  expect_run(source, CommandResult { stdout: expected })
}

test "stops that differ by more, or have nothing left, aren't nearly alike" with scenarios {
  source = """
    \{"minimum_difference": 20, "routes": [
      \{"name": "Red", "locked": "#da291c", "stops": ["Main St", "?", "Pier 1", "A+B", "कमल"]},
      \{"name": "Blue", "locked": "#0057b8",
        "stops": ["Main Street", "-", "Pier 2", "AB", "कमला"]}]}
    """

  expected = """
    Palette for seed 1:
    Red   #da291c  locked
    Blue  #0057b8  locked

    No routes meet.

    Most alike of those that never meet:
    46.98  Red  Blue  never meet, both locked

    """

  expect_run(source, CommandResult { stdout: expected })
}

test "nearly alike stops don't change a saved seed's palette" with scenarios {
  source = four_routes.replace("'", "’")
  expected = """
    Palette for seed 7:
    Red      #da291c  locked
    Blue     #0057b8  locked
    Airport  #ac1a86  new
    Harbor   #03d28e  new

    The minimum difference of 20.00 is met by 3 of 3 pairs of neighboring routes.

    Most likely to be confused:
    46.98  Red      Blue    share a stop, both locked
    57.47  Blue     Harbor  share a stop
    89.10  Airport  Harbor  share a stop

    Most alike of those that never meet:
    32.42  Blue  Airport  never meet
    32.68  Red   Airport  never meet
    75.15  Red   Harbor   never meet

    Stops spelled nearly alike, on routes taken never to meet:
    Red  Queen’s Park  Airport  Queens Park

    """

  // Nor does a color_blind_minimums that gives no kind.
  expect_run(
    each(source, with_minimums(source, "")),
    CommandResult { stdout: expected },
    "--seed 7",
  )
}

test "nearly alike stops are listed though a pair falls short" with scenarios {
  source = """
    \{"minimum_difference": 20, "routes": [
      \{"name": "Red", "locked": "#da291c", "stops": ["Central", "Şişli"]},
      \{"name": "Rust", "locked": "#c8401e", "stops": ["Central"]},
      \{"name": "Blue", "locked": "#0057b8", "stops": ["SISLI"]}]}
    """

  expected = """
    Palette for seed 1:
    Red   #da291c  locked
    Rust  #c8401e  locked
    Blue  #0057b8  locked

    The minimum difference of 20.00 is NOT met by 1 of 1 pair of neighboring routes.

    Falling short:
    4.37  Red  Rust  share a stop, both locked

    Most alike of those that never meet:
    46.56  Rust  Blue  never meet, both locked
    46.98  Red   Blue  never meet, both locked

    Stops spelled nearly alike, on routes taken never to meet:
    Red  Şişli  Blue  SISLI

    """

  expect_run(source, CommandResult { exit_code: 1, stdout: expected })
}

test "a stop with an ʻokina is nearly alike to one with a quotation mark" with scenarios {
  source = """
    \{"minimum_difference": 20, "routes": [
      \{"name": "Red", "locked": "#da291c", "stops": ["Kualakaʻi"]},
      \{"name": "Rapid", "locked": "#d52b1e", "stops": ["Kualaka‘i"]}]}
    """

  expected = """
    Palette for seed 1:
    Red    #da291c  locked
    Rapid  #d52b1e  locked

    No routes meet.

    Most alike of those that never meet:
    0.98  Red  Rapid  never meet, both locked

    Stops spelled nearly alike, on routes taken never to meet:
    Red  Kualakaʻi  Rapid  Kualaka‘i

    """

  expect_run(source, CommandResult { stdout: expected })
}

test "an ʻokina is nearly alike to an apostrophe or to none, and the palette is kept"
    with scenarios {
  source = """
    \{"minimum_difference": 20, "routes": [
      \{"name": "Red", "locked": "#da291c", "stops": ["Hawaiʻi", "Pier"]},
      \{"name": "Blue", "locked": "#0057b8", "stops": ["Hawai'i"]},
      \{"name": "Ferry", "stops": ["HAWAII", "Beach"]},
      \{"name": "Tram", "stops": ["Pier", "Beach"]}]}
    """

  expected = """
    Palette for seed 7:
    Red    #da291c  locked
    Blue   #0057b8  locked
    Ferry  #84219c  new
    Tram   #06cdd2  new

    The minimum difference of 20.00 is met by 2 of 2 pairs of neighboring routes.

    Most likely to be confused:
    59.36  Ferry  Tram  share a stop
    63.60  Red    Tram  share a stop

    Most alike of those that never meet:
    25.32  Blue  Ferry  never meet
    39.73  Red   Ferry  never meet
    46.07  Blue  Tram   never meet

    Stops spelled nearly alike, on routes taken never to meet:
    Red   Hawaiʻi  Blue   Hawai'i
    Red   Hawaiʻi  Ferry  HAWAII
    Blue  Hawai'i  Ferry  HAWAII

    """

  expect_run(source, CommandResult { stdout: expected }, "--seed 7 --hide-locked-pairs")
}

test "the other letters that look like apostrophes count as punctuation too" with scenarios {
  source = """
    \{"minimum_difference": 20, "routes": [
      \{"name": "Red", "locked": "#da291c", "stops": ["Oʻzbekiston", "ʿAin Shams"]},
      \{"name": "Blue", "locked": "#0057b8", "stops": ["Oʼzbekiston", "Tverʹ"]},
      \{"name": "Green", "locked": "#00843d", "stops": ["Ain Shams"]},
      \{"name": "Yellow", "locked": "#ffc72c", "stops": ["Tver"]}]}
    """

  expected = """
    Palette for seed 1:
    Red     #da291c  locked
    Blue    #0057b8  locked
    Green   #00843d  locked
    Yellow  #ffc72c  locked

    No routes meet.

    Most alike of those that never meet:
    44.87  Green  Yellow  never meet, both locked
    46.79  Red    Yellow  never meet, both locked
    46.98  Red    Blue    never meet, both locked

    Stops spelled nearly alike, on routes taken never to meet:
    Red   Oʻzbekiston  Blue    Oʼzbekiston
    Red   ʿAin Shams   Green   Ain Shams
    Blue  Tverʹ        Yellow  Tver

    """

  expect_run(source, CommandResult { stdout: expected })
}

test "an ʻokina alone is like no other stop, and a glottal stop is still a letter" with scenarios {
  source = """
    \{"minimum_difference": 20, "crossings": [["Red", "Green"]], "routes": [
      \{"name": "Red", "locked": "#da291c", "stops": ["ʻ", "Hoʻaeʻae", "Kaˀa"]},
      \{"name": "Blue", "locked": "#0057b8", "stops": ["ʻ.", "Kaa"]},
      \{"name": "Green", "locked": "#00843d", "stops": ["Hoaeae"]}]}
    """

  expected = """
    Palette for seed 1:
    Red    #da291c  locked
    Blue   #0057b8  locked
    Green  #00843d  locked

    The minimum difference of 20.00 is met by 1 of 1 pair of neighboring routes.

    Most likely to be confused:
    67.21  Red  Green  cross, both locked

    Most alike of those that never meet:
    46.98  Red   Blue   never meet, both locked
    50.21  Blue  Green  never meet, both locked

    """

  expect_run(source, CommandResult { stdout: expected })
}
