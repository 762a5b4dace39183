// linecolors NETWORK [--seed N] [--sheet FILE]
import cli
import io
import system
import ./anneal
import ./network { Network }
import ./report
import ./sheet

// Chooses colors for a transit map, keeping routes that cross or share track easy to tell apart.
data Options {
  network: cli.File,  // a JSON file of routes, crossings and locked colors
  seed: u64 = 1,      // another seed gives another palette
  sheet: cli.File?,   // draw a swatch sheet in this SVG file
}

Options is cli.Cli { network as "NETWORK" }

table Status  | exit_code: u8 {
  minimum_met | 0
  falls_short | 1
  bad_input   | 2
  broke_down  | 3
}

data Failure { status: Status, message: Text }

fn read_network(file: cli.File) -> Network {
  source = io.read(file.path()) catch e { fail Failure { status: :bad_input, message: "{e}" } }
  Network.parse(source) catch e { fail Failure { status: :bad_input, message: "{file}: {e}" } }
}

fn check_sheet_is_not_network(options: Options) {
  file = options.sheet else return
  is_network = io.is_same_file(file.path(), options.network.path()) catch e {
    fail Failure { status: :bad_input, message: "{e}" }
  }

  if is_network {
    fail Failure { status: :bad_input, message: "the sheet would replace the network" }
  }
}

fn run(options: Options) -> Status {
  map = read_network(options.network)
  check_sheet_is_not_network(options)
  palette = anneal.propose(map, options.seed) catch e {
    fail Failure { status: :broke_down, message: "Python's colorsys failed: {e}" }
  }

  comparison = palette.compare()
  io.write_stdout(report.write(palette, comparison, options.seed)) catch e {
    fail Failure { status: :broke_down, message: "the report is incomplete: {e}" }
  }

  if options.sheet is some(file) {
    io.save(file.path(), sheet.draw(palette, comparison, options.seed)) catch e {
      fail Failure { status: :broke_down, message: "the sheet wasn't saved: {e}" }
    }
  }

  if comparison.short.is_empty() { :minimum_met } else { :falls_short }
}

fn main() -> u8 {
  options = cli.read<Options>("linecolors") catch e { return cli.report(e) }
  status = run(options) catch failure {
    return io.report(
      failure.status.exit_code,
      "linecolors: {system.unquoted_line(failure.message)}",
    )
  }

  status.exit_code
}
