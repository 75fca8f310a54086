// unite-tools WORKSHOP OUT
import cli
import error
import io
import system
import ./library
import ./measures { Dimension, Measure }
import ./numbering { TooFewNumbers }
import ./reports
import ./results
import ./tolerances { Tolerances }
import ./tools { ToolNumber }
import ./workshops { Mistakes }

// Saving the result as a new folder is the only way in which the program changes any file.
claim never uses files except [files.read, results.save]

// Whatever is saved keeps the rules, for the workshop that was read and the options that were
// given.
claim before results.save(_, made) inside run {
  any workshops.load(_) returned workshop {
    any library.unite(_, counts, _, _) returned united {
      workshop.is_united_in(united)
        and workshop.is_counted_in(counts)
        and library.keep_most_used_numbers(united.assemblies, counts, united.highest_number)
        and results.serve_every_job(made, workshop, united)
        and results.serve_every_program(made, workshop, united)
        and results.keep_every_correction(made, workshop, united)
    }
  }
}

// On the command line, a tolerance may have a decimal comma or a decimal point.
data Tolerance { size: Dimension }

Tolerance is Shown {
  fn text(self) -> Text { @size.text() }
}

Tolerance is FromText {
  misfit = "has to be a number with at most 4 decimal places, and must be at least 0"

  fn read(text: Str) -> Tolerance? {
    Tolerance { size: try Dimension.of(try Measure.read(text.replace(",", "."))) }
  }
}

const defaults = Tolerances {}

// Unites the tool lists in WORKSHOP/machines into one numbered library, and remaps the job sheets
// in WORKSHOP/jobs and the NC programs in WORKSHOP/programs to match.
data Options {
  workshop: cli.File,  // the folder with machines/, jobs/ and programs/, which is only read
  out: cli.File,       // a new folder for the result
  // for diameters, widths and corner radii (at least 0)
  diameter_tolerance: Tolerance = Tolerance { size: defaults.diameter },
  // for cutting lengths and holder lengths (at least 0)
  length_tolerance: Tolerance = Tolerance { size: defaults.length },
  // for how far a cutter sticks out of its holder (at least 0)
  reach_tolerance: Tolerance = Tolerance { size: defaults.reach },
  // for point and chamfer angles (at least 0)
  angle_tolerance: Tolerance = Tolerance { size: defaults.angle },
  // give every assembly a number from 1 to N, for a short tool table
  highest_number: ToolNumber?,
}

Options is cli.Cli {
  workshop as "WORKSHOP",
  out as "OUT",
  diameter_tolerance as "--diameter-tolerance MM",
  length_tolerance as "--length-tolerance MM",
  reach_tolerance as "--reach-tolerance MM",
  angle_tolerance as "--angle-tolerance DEGREES",
  highest_number as "--highest-number N"
}

fn Options.tolerances(self) -> Tolerances {
  Tolerances {
    diameter: @diameter_tolerance.size,
    length: @length_tolerance.size,
    reach: @reach_tolerance.size,
    angle: @angle_tolerance.size,
  }
}

// A later run would read such a result as input, and remap its files a second time.
type OutAmongInputs { folders: Text }

fn run(options: Options) {
  claim before library.unite(_, _, tolerances, highest_number) {
    tolerances.diameter == options.diameter_tolerance.size
      and tolerances.length == options.length_tolerance.size
      and tolerances.reach == options.reach_tolerance.size
      and tolerances.angle == options.angle_tolerance.size
      and highest_number == options.highest_number
  }

  claim if succeeds { results.save returned _ }

  (source, out) = (options.workshop.path(), options.out.path())
  if io.is_within(out, "{source}/jobs") or io.is_within(out, "{source}/machines") {
    fail OutAmongInputs { folders: "machines/ or jobs/" }
  }

  if io.is_within(out, "{source}/programs") { fail OutAmongInputs { folders: "programs/" } }

  workshop = workshops.load(source)
  united = library.unite(
    workshop.tools(),
    workshop.use_counts(),
    options.tolerances(),
    options.highest_number,
  )
  prove workshop.is_united_in(united)
  results.save(out, results.files(workshop, united))
  Console.print(reports.summary(workshop, united))
}

fn explain(shortage: TooFewNumbers) -> Text {
  assemblies = reports.count(shortage.assemblies, "assembly", "assemblies")
  message = "the library's {assemblies} don't fit within --highest-number {shortage.highest}"
  if shortage.retired == 0 { return message }
  retired = reports.count(shortage.retired, "old number")
  "{message}, where {retired} that no assembly keeps can't go to another tool"
}

fn stop(exit_code: u8, message: Str) -> u8 {
  io.report(exit_code, "unite-tools: {system.unquoted_line(message)}")
}

fn main() -> u8 {
  options = cli.read<Options>("unite-tools") catch e { return cli.report(e) }
  run(options) catch failure {
    return match failure {
      Mistakes(mistakes) => {
        for message in mistakes.messages { Log.line(system.unquoted_line(message)) }
        stop(1, "nothing was written")
      }
      TooFewNumbers(shortage) => stop(1, "{explain(shortage)}, so nothing was written")
      OutAmongInputs(e) => stop(2, "OUT can't be inside {e.folders}")
      io.Error(e) => stop(2, "{e}")
      error.Error(e) if e.code == "exists" =>
        stop(2, "{options.out.text()} is already there, so name a new folder")
      error.Error(e) => stop(3, "the result couldn't be saved: {e.operator_message()}")
    }
  }

  0
}
