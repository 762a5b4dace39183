// When the sheet is saved, and which files it may replace.
import file_details
import server/scenarios {
  CommandResult, main_host, read_file, run_command, start_command, write_file,
}
import system
import ../converter { Converter }
import ../main { clash, refusal, with_tool }

const docks = """
  \{"minimum_difference": 20, "routes": [
    \{"name": "Red", "locked": "#da291c", "stops": ["Museum", "Central", "Docks"]},
    \{"name": "Ferry", "stops": ["Docks", "Beach"]}]}
  """

const park = """
  \{"minimum_difference": 20, "routes": [\{"name": "Blue", "locked": "#0057b8", "stops": ["Park"]}]}
  """

const json_sheet = "the sheet can't be saved under a name that ends in .json"

fn make_link(name: Str, target: Str) {
  main_host().edit_disk(disk => {
    with Fs, Disk, FileInfo, FileControl = edit disk {
      file_details.make_symlink(system.any_path(target), system.any_path(name)) catch _ {
        panic("the name is free")
      }
    }
  })
}

test "the sheet is drawn even if a pair falls short" with scenarios {
  with_tool(() => {
    expect run_command("clash --sheet out.svg") == run_command("clash")
    expect read_file("out.svg") is some(picture) and picture.contains("Falling short")
  })
}

test "the sheet has the report's seed, colors and verdict" with scenarios {
  seed = each("2", "18446744073709551615")
  with_tool(() => {
    printed = run_command("harbor --seed {seed} --sheet out.svg").stdout.lines()
    picture = read_file("out.svg") else panic("the sheet is saved")
    expect picture.contains(">Palette for seed {seed}<")
    for row in printed[1..11] {
      [_, color, status] = row.words().list() else panic("a route's row has three cells")
      expect picture.contains(">{color} {status}<")
    }

    expect printed[12].starts_with("The minimum") and picture.contains(">{printed[12]}<")
  })
}

test "a new sheet replaces the old one, and has whole names outside ASCII" with scenarios {
  source = """
    \{"minimum_difference": 20, "routes": [
      \{"name": "Արտաշատ–Մասիս 1", "locked": "#ffc72c", "stops": ["a"]},
      \{"name": "Արտաշատ–Մասիս 2", "locked": "#0057b8", "stops": ["a"]},
      \{"name": "Шымкент→Жамбыл 1", "locked": "#da291c", "stops": ["b"]},
      \{"name": "Шымкент→Жамбыл 2", "locked": "#00843d", "stops": ["b"]}]}
    """

  expected = """
    Palette for seed 1:
    Արտաշատ–Մասիս 1   #ffc72c  locked
    Արտաշատ–Մասիս 2   #0057b8  locked
    Шымкент→Жамбыл 1  #da291c  locked
    Шымкент→Жамбыл 2  #00843d  locked

    The minimum difference of 20.00 is met by 2 of 2 pairs of neighboring routes.

    Most likely to be confused:
    67.21  Шымкент→Жамбыл 1  Шымкент→Жамбыл 2  share a stop, both locked
    71.01  Արտաշատ–Մասիս 1   Արտաշատ–Մասիս 2   share a stop, both locked

    Most alike of those that never meet:
    44.87  Արտաշատ–Մասիս 1  Шымкент→Жамбыл 2  never meet, both locked
    46.79  Արտաշատ–Մասիս 1  Шымкент→Жамбыл 1  never meet, both locked
    46.98  Արտաշատ–Մասիս 2  Шымкент→Жамбыл 1  never meet, both locked

    """

  with_tool(() => {
    write_file("network.json", source)
    write_file("network.json.svg", "<svg/>\n")
    expect run_command("network.json --sheet network.json.svg")
      == CommandResult { stdout: expected }
    picture = read_file("network.json.svg") else panic("the sheet is saved")
    for name in ["Արտաշատ–Մասիս", "Шымкент→Жамбыл"] {
      expect picture.count(">{name} 1<") == 2 and picture.count(">{name} 2<") == 2
    }
  })
}

test "the sheet never replaces the network" with scenarios {
  with_tool(() => {
    expect run_command("clash --sheet {each("clash", "./clash")}")
      == refusal("the sheet would replace the network")
    expect read_file("clash") == clash
  })
}

test "a sheet that's named like a network is refused before the search" with scenarios {
  with_tool(() => {
    write_file("network.json", docks)
    write_file("other.json", park)
    expect run_command("network.json --sheet {each("other.json", "Plan.JSON")}")
      == refusal(json_sheet)
    expect read_file("network.json") == docks and read_file("other.json") == park
    expect read_file("Plan.JSON") is none
  })

  expect Converter.convert never called
}

test "a sheet that's the network is refused as that, though it ends in .json" with scenarios {
  with_tool(() => {
    write_file("network.json", docks)
    expect run_command("network.json --sheet network.json")
      == refusal("the sheet would replace the network")
  })
}

test "a file is kept from the sheet exactly if it ends in .json, however it's reached"
    with scenarios {
  set_time_limit(120s)

  (name, is_kept) = each(
    ("b.json", true),
    ("b.svg.jSoN", true),
    (".JSON", true),
    ("b.json.svg", false),
    ("b.jsonl", false),
    ("b.geojson", false),
    ("json", false),
  )

  (links, had) = (each(0..=2), each(none, some(park)))
  with_tool(() => {
    if had is some(text) { write_file(name, text) }
    names = [name, "link.svg", "link-to-link.svg"]
    for index in 0..links { make_link(names[index + 1], names[index]) }
    outcome = run_command("clash --sheet {names[links]}")
    if is_kept {
      expect outcome == refusal(json_sheet) and read_file(name) == had
    } else {
      expect outcome.exit_code == 1 and read_file(name)?.starts_with("<svg ") == true
    }
  })

  expect Converter.convert.calls.is_empty() == is_kept
}

test "a sheet that ends in .json is refused, wherever it leads" with scenarios {
  with_tool(() => {
    make_link("link.json", each("out.svg", "link.json"))
    expect run_command("clash --sheet link.json") == refusal(json_sheet)
    expect read_file("out.svg") is none
  })
}

test "a sheet is refused if the system can't tell whether it's the network" with scenarios {
  with_tool(() => {
    make_link("loop.svg", "loop.svg")
    expect run_command("clash --sheet loop.svg")
      == refusal(`"loop.svg": the path or the operation is invalid`)
  })
}

test "the sheet doesn't replace a network by a link made during the search" with scenarios {
  with_tool(() => {
    write_file("other.json", park)
    running = start_command("clash --sheet out.svg")
    scenarios.wait_for(1m, () => not Converter.convert.calls.is_empty())
    make_link("out.svg", each("clash", "other.json"))
    expect running.wait_for_exit(1m) == 3
    expect read_file("clash") == clash and read_file("other.json") == park
  })
}

test "if the sheet can't be saved, the palette is still printed" with scenarios {
  with_tool(() => {
    outcome = run_command("clash --sheet nowhere/out.svg")
    expect outcome.exit_code == 3 and outcome.stderr.contains("the sheet wasn't saved")
    expect outcome.stdout == run_command("clash").stdout
  })
}

test "a new route's palette isn't lost with a sheet that can't be saved" with scenarios {
  expected = """
    Palette for seed 1:
    Red    #da291c  locked
    Ferry  #f2a6ae  new

    The minimum difference of 20.00 is met by 1 of 1 pair of neighboring routes.

    Most likely to be confused:
    30.71  Red  Ferry  share a stop

    """

  with_tool(() => {
    write_file("network.json", docks)
    outcome = run_command("network.json --sheet nowhere/sheet.svg")
    expect outcome.exit_code == 3 and outcome.stdout == expected
    expect outcome.stderr.contains("the sheet wasn't saved")
  })
}
