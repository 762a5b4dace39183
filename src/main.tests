// Tests of whole runs, on a simulated machine. This file has the plainest, and the helpers for
// those in end_to_end/, which has a file for each topic.
import server/scenarios { CommandResult, run_command, write_file }
import ./sample_files { network_json, route_json }

pub const harbor: Str = embed "../examples/harbor.json"
pub const harbor_report: Str = embed "../examples/harbor.txt"

// Coal and Ink are locked to one color, and share track.
pub const clash = """
  \{"minimum_difference": 20, "crossings": [["Snow", "Coal"]], "routes": [
    \{"name": "Coal", "locked": "#000000", "stops": ["x", "y"]},
    \{"name": "Ink", "locked": "#000000", "stops": ["y", "x"]},
    \{"name": "Snow", "locked": "#FFFFFF", "stops": ["z"]}]}
  """

// Red and Airport have nearly alike stops.
pub const four_routes = """
  \{"minimum_difference": 20, "routes": [
    \{"name": "Red", "locked": "#da291c", "stops": ["Northgate", "Queen's Park"]},
    \{"name": "Blue", "locked": "#0057b8", "stops": ["Northgate", "Docks"]},
    \{"name": "Airport", "stops": ["Queens Park", "Airport"]},
    \{"name": "Harbor", "stops": ["Docks", "Airport"]}]}
  """

// Runs a scene on a machine that has the program, and the files "harbor" and "clash".
pub fn with_tool(scene: fn()) {
  scenarios.run(main, autostart: false, files: [("harbor", harbor), ("clash", clash)], scene)
}

// Expects just this outcome of a run on a file that holds `source`.
pub fn expect_run(source: Str, expected: CommandResult, options: Str = "") {
  with_tool(() => {
    write_file("typed", source)
    expect run_command("typed {options}") == expected
  })
}

pub fn refusal(message: Str) -> CommandResult {
  CommandResult { exit_code: 2, stderr: "linecolors: {message}\n" }
}

test "a pair that falls short is named, and the exit code is 1" with scenarios {
  expected = """
    Palette for seed 1:
    Coal  #000000  locked
    Ink   #000000  locked
    Snow  #ffffff  locked

    The minimum difference of 20.00 is NOT met by 1 of 2 pairs of neighboring routes.

    Falling short:
    0.00  Coal  Ink  share track, both locked

    Next most likely to be confused:
    100.00  Coal  Snow  cross, both locked

    Most alike of those that never meet:
    100.00  Ink  Snow  never meet, both locked

    """

  with_tool(() => {
    expect run_command("clash") == CommandResult { exit_code: 1, stdout: expected }
  })
}

test "bad input is explained, and the exit code is 2" with scenarios {
  with_tool(() => {
    expect run_command("missing") == refusal(`"missing": no such file or folder`)
    write_file("bad", clash.replace("#FFFFFF", "white"))
    expect run_command("bad") == refusal(`bad: "routes[2].locked": must be a color such as #0065bd`)
    write_file("bad", clash.replace(`["Snow"`, `["Sleet"`))
    expect run_command("bad") == refusal(`bad: a crossing names "Sleet", which isn't a route`)
    expect run_command("clash --seed -1").exit_code == 2
  })
}

test "two routes whose names differ only in case and spacing are refused" with scenarios {
  source = network_json([route_json("Night Bus", ["A"]), route_json("night  bus", ["B"])])
  expect_run(source, refusal(`typed: two routes are named "night  bus"`))
}
