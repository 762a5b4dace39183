// How a run ends if Python answers wrongly, crashes or is late.
import sim
import server/scenarios { CommandResult, read_file, run_command }
import ../converter { Converter }
import ../main { harbor_report, with_tool }
import ../mishaps { Mishaps, Schedule, Unlucky }

test "if Python answers wrongly there's no palette, and the exit code is 3" with scenarios {
  Converter.convert.answer_next(:ok([]))
  with_tool(() => {
    expect run_command("harbor") == CommandResult {
      exit_code: 3,
      stderr: "linecolors: Python's colorsys failed: it returned the wrong number of values\n",
    }
  })
}

test "if Python keeps crashing there's no report or sheet, and the exit code is 3"
    with scenarios, Mishaps = Schedule { coming: [:crashed, :crashed] }, Converter = Unlucky {} {
  sim.allow_panics(2)
  with_tool(() => {
    outcome = run_command("harbor --sheet out.svg")
    expect outcome.exit_code == 3 and outcome.stdout == "" and read_file("out.svg") is none
    expect outcome.stderr.lines().last()
      == "linecolors: Python's colorsys failed: it crashed, or couldn't be reached"
  })
}

// If the program is suspended while it waits for Python, the time limit runs out all the same.
test "a run that was suspended for minutes still gives its palette" with scenarios {
  Converter.convert.answer_next(:timed_out)
  with_tool(() => {
    expect run_command("harbor") == CommandResult { stdout: harbor_report }
  })
}
