// If one of these fails after a change to the search, designers' saved seeds have stopped working.
import server/scenarios { CommandResult, run_command, write_file }
import ../anneal
import ../converter { Converter }
import ../main { harbor_report, with_tool }
import ../network_files { hub_json }

test "the example's seed still gives its palette" with scenarios {
  with_tool(() => {
    expect run_command(each("harbor", "harbor --seed 1")) == CommandResult { stdout: harbor_report }
  })
}

fn new_colors(printed: Str) -> Text {
  rows = printed.lines().filter(line => line.ends_with("  new"))
  rows.filter_map(row => row.words().get(1)).join(" ")
}

// The second search reaches a minimum of 42, and falls short of 50.
test "a seed that needs the second search still gives its palette" with scenarios {
  set_time_limit(120s)

  (minimum, seed, exit_code, saved) = each(
    (42, 4, 0, "#315800 #01d869 #feb60c #0dd0fd #fe94f7"),
    (50, 5, 1, "#ffb600 #26590c #00ff30 #ff99ff #00dcff"),
  )

  with_tool(() => {
    write_file("crowded", hub_json(["#0057b8", "#da291c", "A", "B", "C", "D", "E"], minimum))
    outcome = run_command("crowded --seed {seed}")
    expect outcome.exit_code == exit_code and new_colors(outcome.stdout) == saved
  })

  // Both searches ran. Python is asked twice for the starting colors, and twice in each round.
  expect Converter.convert.calls.size == 2 * (1 + 2 * anneal.usual_rounds)
}

test "another seed is printed, with another palette" with scenarios {
  with_tool(() => {
    printed = run_command("harbor --seed 18446744073709551615").stdout
    expect printed.starts_with("Palette for seed 18446744073709551615:\n")
    expect printed.lines()[8] != harbor_report.lines()[8]
  })
}
