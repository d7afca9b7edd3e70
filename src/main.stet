// foamfit CATALOG KIT [--tray LENGTHxWIDTH [--wall TENTHS]]
//
// Picks a cutout from the catalog for each part of the kit, lays the pockets out if it's given a
// tray, and prints the cut sheet.
import cli
import glue
import io
import reopen
import system
import tasks
import ./catalog { Catalogs, Loss }
import ./fit { Fitting, Part }
import ./fitter { Fitter }
import ./kit
import ./layout
import ./sheet
import ./sizes { Tenths, TraySize }
import ./trays { Foam }

const default_wall = 100

// Picks a foam cutout for each part of a kit, and prints the cut sheet.
// For a round part, write its diameter as its length, and the word round as its width.
data Options {
  catalog: cli.File,  // the cutout catalog
  kit: cli.File,      // a CSV file of name, length and width in tenths of a mm, and any quantity
  tray: TraySize?,    // lay the pockets out on trays of this size, in tenths of a mm
  wall: Tenths?,      // the least foam to leave around a pocket, which is 100 if it's left out
} where wall is none or tray is not none, "--wall needs --tray"

Options is cli.Cli {
  catalog as "CATALOG", kit as "KIT", tray as "--tray LENGTHxWIDTH", wall as "--wall TENTHS"
}

// Each case holds the message for the user.
type Failure = bad_input(Text) | output_lost(Text)

fn open_catalog(file: cli.File) -> Fitter {
  reopen.after_crash(() => Fitter.open(file.path())) catch glue.LibraryError(e) {
    fail Failure.bad_input("{file.text()}: {e.message}")
  }
}

fn read_kit(file: cli.File) -> List<Part> {
  // These are all the parts that were found in the file's text.
  claim if succeeds {
    any io.read_text(path) returned text { path == file.path() and kit.parse(text) returned result }
  }

  text = io.read_text(file.path()) catch e { fail Failure.bad_input(e.unquoted()) }
  kit.parse(text) catch e { fail Failure.bad_input("{file.text()}: {e}") }
}

fn sheet_for(options: Options, fittings: [Fitting]) -> Text {
  claim if options.tray is some(size) {
    spec asked = Foam { length: size.length, width: size.width, wall: options.wall?.count else 100 }
    result == sheet.format_layout(layout.lay_out(fittings, asked))
  } else {
    result == sheet.format(fittings)
  }

  tray = options.tray else return sheet.format(fittings)
  wall = options.wall?.count else default_wall
  foam = Foam { length: tray.length, width: tray.width, wall }
  sheet.format_layout(layout.lay_out(fittings, foam))
}

// Loads the catalog, reads the kit, fits it and prints its sheet.
fn print_sheet(options: Options) {
  // What's printed is the sheet for the kit that was read, once, and nothing else.
  claim if succeeds {
    any read_kit(file) returned parts {
      any Fitter.fit_kit(_, given) returned fittings {
        file == options.kit and given == parts and io.printed() == sheet_for(options, fittings)
      }
    }
  }

  // Every answer that went into it is from the catalog as it was before any reload.
  claim before Catalogs.checksum_of { Catalogs.open never called }
  claim if succeeds {
    any Catalogs.checksum_of returned checksum { not fitter.has_seen_other_catalog(checksum) }
  }

  // It only gives up if one of its steps has failed.
  claim if fails {
    Fitter.open failed _ or read_kit failed _ or Fitter.fit_kit failed _ or io.with_stdout failed _
  }

  // If the kit can't be fitted, no part of a sheet is printed.
  claim before io.with_stdout { Fitter.fit_kit returned _ }
  claim never uses Stdout except [io.with_stdout]

  kit_fitter = open_catalog(options.catalog)
  fittings = kit_fitter.fit_kit(read_kit(options.kit))
  io.with_stdout(add => add(sheet_for(options, fittings))) catch e {
    fail Failure.output_lost("the sheet is incomplete: {e}")
  }
}

fn report(exit_code: u8, message: Str) -> u8 {
  io.report(exit_code, "foamfit: {system.unquoted_line(message)}")
}

// Does what the command line asks, reports any failure, and returns the exit code.
fn run_command_line() -> u8 {
  // A run that goes wrong never passes for one that went well.
  claim if print_sheet failed _ { result != 0 }
  claim never uses Stdout except [print_sheet, cli.read, cli.report]  // Those two print the help.

  // Given a valid command line, it exits with 0 just if it has done that job.
  claim every cli.read<Options> returned options {
    (result == 0) == (print_sheet(options) returned _)
  }

  // Once the whole sheet is printed, nothing can go wrong.
  claim if io.with_stdout returned _ { result == 0 }

  // Nothing quits with a code of its own, except after the help.
  claim never uses tasks.Exit except [cli.read]

  // If an option could be repeated, only its last value would be checked.
  options = cli.read<Options>("foamfit", reject_repeats: true) catch e { return cli.report(e) }
  print_sheet(options) catch failure {
    return match failure {
      Loss(loss) => report(1, "{loss.message}, so there's no sheet")
      Failure(:bad_input(message)) => report(2, message)
      Failure(:output_lost(message)) => report(3, message)
    }
  }

  0
}

// If main returned, the runtime would turn 0 into 101 unless the library then ended cleanly. The
// library only reads, so how it ends doesn't matter.
fn run_and_quit() -> never { tasks.quit(run_command_line()) }

fn main() -> u8 {
  // The exit code is the one that `run_command_line` chose.
  claim before tasks.Exit.quit(code) {
    every run_command_line returned chosen { code == chosen }
  }

  // Nor can main return another in its place. The prover takes no claim about a result that's never
  // given, so this keeps the run inside a function that can't return.
  claim never uses run_command_line except [run_and_quit]

  claim never uses Stdout except [run_command_line]

  run_and_quit()
}
