// linecolors NETWORK [--seed N] [--sheet FILE] [--hide-locked-pairs]
import cli
import io
import json
import system { Disk }
import ./anneal
import ./network { Network, NetworkFile }
import ./palette { Palette }
import ./report
import ./sheet

// Chooses colors for a transit map, keeping routes that cross or share track easy to tell apart.
data Options {
  network: cli.File,        // a JSON file of routes, crossings and locked colors
  seed: u64 = 1,            // another seed gives another palette
  sheet: cli.File?,         // draw a swatch sheet in this SVG file
  hide_locked_pairs: Bool,  // leave out pairs of two locked routes, except shortfalls and warnings
}

Options is cli.Cli { network as "NETWORK" }

table Status  | exit_code: u8 {
  minimum_met | 0
  falls_short | 1
  bad_input   | 2
  broke_down  | 3
}

data Failure { status: Status, message: Text }

// Whether this network is the one that the file held when it was read.
spec fn was_read(file: cli.File, map: Network) -> Bool {
  any io.read(path, _) returned source {
    path == file.path()
      and json.decode_strict<NetworkFile>(source) returns listed
      and listed.describes(map)
  }
}

// Whether the usual search, given her file and her seed, proposed this palette.
spec fn was_proposed(options: Options, palette: Palette) -> Bool {
  was_read(options.network, palette.network)
    and any anneal.propose(_, seed, rounds) returned proposed {
      seed == options.seed and rounds == anneal.usual_rounds and identical(proposed, palette)
    }
}

// Whether that palette's report was all that was printed, any sheet that she asked for was saved,
// and the exit code says whether the palette meets all her minimums.
spec fn was_reported(options: Options, exit_code: u8) -> Bool {
  any anneal.propose returned palette {
    was_proposed(options, palette)
      and io.printed()
        == report.write(palette, palette.compare(), options.seed, options.hide_locked_pairs).bytes
      and (options.sheet is none or io.save returned _)
      and exit_code
        == if palette.meets_minimum() and palette.meets_color_blind_minimums() { 0 } else { 1 }
  }
}

// Nothing is saved but the sheet that she asked for, which is drawn from that palette and her seed,
// and only if its file is found not to be the network once the search has ended.
claim never uses files except [files.read, io.save]

claim before io.save(path, picture, _) {
  any cli.read<Options> returned options {
    options.sheet is some(file)
      and path == file.path()
      and (after anneal.propose returned _ {
        io.is_same_file(path, options.network.path()) returned false
      })
      and any anneal.propose returned palette {
        was_proposed(options, palette)
          and picture
            == sheet.draw(palette, palette.compare(), options.seed, options.hide_locked_pairs).bytes
      }
  }
}

// This is a deliberate copy of `is_json_name`. If the claims called that, one slip would change
// both the check and the rule that it's held to.
spec fn ends_in_json(name: Str) -> Bool { name.lower_ascii().ends_with(".json") }

// Nothing is saved under a name that ends in .json. A save follows links, so that goes for the name
// that the path leads to as well, once the search has ended.
claim before io.save(path, _, _) {
  not ends_in_json(path.display()) and after anneal.propose returned _ {
    any Disk.save_target(asked) returned target {
      asked == path and not (target is :other(name) and ends_in_json(name))
    }
  }
}

// She isn't kept waiting for a search, only to have such a name refused.
claim before anneal.propose(_, _, _) {
  any cli.read<Options> returned options {
    not (options.sheet is some(file) and ends_in_json(file.path().display()))
  }
}

fn read_network(file: cli.File) -> Network {
  claim if succeeds { was_read(file, result) }

  source = io.read(file.path()) catch e { fail Failure { status: :bad_input, message: "{e}" } }
  Network.parse(source) catch e { fail Failure { status: :bad_input, message: "{file}: {e}" } }
}

// Fails with this status if the sheet is refused.
fn check_sheet_spares_networks(options: Options, status: Status) {
  file = options.sheet else return
  is_json = leads_to_json(file.path())

  // If several reasons apply, she's given the most telling. The network's own name usually ends in
  // .json, so being the network comes first. The system's error comes last, since a name that ends
  // in .json would be refused whatever the system had said.
  message = match compare_files(file.path(), options.network.path()) {
    :same => "the sheet would replace the network"
    _ if is_json => "the sheet can't be saved under a name that ends in .json"
    :unknown(error) => "{error}"
    :different => return
  }

  fail Failure { status, message }
}

type Sameness = same | different | unknown(io.Error)

fn compare_files(one: Path, other: Path) -> Sameness {
  is_same = io.is_same_file(one, other) catch e { return :unknown(e) }
  if is_same { :same } else { :different }
}

// A save follows links, so the name that the path leads to counts too.
fn leads_to_json(path: Path) -> Bool {
  is_json_name(path.display())
    or (Disk.save_target(path) is :other(target) and is_json_name(target))
}

// The claims have their own copy of this, `ends_in_json`. Don't merge the two.
fn is_json_name(name: Str) -> Bool { name.lower_ascii().ends_with(".json") }

fn run(options: Options) -> Status {
  claim if succeeds { was_reported(options, result.exit_code) }

  // A failure never has the exit code of a finished run.
  claim if fails Failure { status: :minimum_met | :falls_short, .. } { false }

  map = read_network(options.network)
  check_sheet_spares_networks(options, :bad_input)
  palette = anneal.propose(map, options.seed) catch e {
    fail Failure { status: :broke_down, message: "Python's colorsys failed: {e}" }
  }

  comparison = palette.compare()
  text = report.write(palette, comparison, options.seed, options.hide_locked_pairs)
  io.write_stdout(text) catch e {
    fail Failure { status: :broke_down, message: "the report is incomplete: {e}" }
  }

  if options.sheet is some(file) {
    picture = sheet.draw(palette, comparison, options.seed, options.hide_locked_pairs)

    // A search can take minutes, so the files may have changed since the first check.
    check_sheet_spares_networks(options, :broke_down)
    io.save(file.path(), picture) catch e {
      fail Failure { status: :broke_down, message: "the sheet wasn't saved: {e}" }
    }
  }

  is_met = comparison.short.is_empty() and not comparison.has_color_blind_shortfall()
  if is_met { :minimum_met } else { :falls_short }
}

fn main() -> u8 {
  // Once the command line is understood, a code of 0 or 1 vouches for all that she was given.
  claim if result <= 1 {
    cli.read<Options> failed _
      or any cli.read<Options> returned options { was_reported(options, result) }
  }

  // There's one palette, so the report and the sheet can't be of different ones.
  claim cli.read<Options>.calls.size <= 1 and anneal.propose.calls.size <= 1

  options = cli.read<Options>("linecolors") catch e { return cli.report(e) }
  status = run(options) catch failure {
    return io.report(
      failure.status.exit_code,
      "linecolors: {system.unquoted_line(failure.message)}",
    )
  }

  status.exit_code
}
