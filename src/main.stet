// leiden [--only PART] [--totals] [FILE...]
import cli
import io
import system
import ./edition { Inscription }
import ./report

// Reads inscriptions that are edited by the Leiden conventions, and separates the letters that
// survive from those that the editor supplied.
data Options {
  files: List<cli.File>,  // read standard input if there are none
  only: report.Part?,     // print just this part
  totals: Bool,           // end each stone table with its sums, and the percentage that survives
}

Options is cli.Cli { files as "FILE", only as "--only" }

data Source { name: Text, text: Text }
type Unreadable { message: Text }

fn read_source(file: cli.File?) -> Source {
  name: Text = file?.text() else "stdin"
  bytes = io.reader_or_stdin(file?.path()).read_all() catch e { fail Unreadable { message: "{e}" } }
  text = bytes.into_text() else fail Unreadable { message: "{name}: this isn't UTF-8 text" }
  Source { name, text }
}

fn read_sources(files: [cli.File]) -> List<Source> {
  if files.is_empty() { [read_source(none)] } else { files.map(file => read_source(file)) }
}

// Prints the message on standard error, with any control characters escaped, and returns the code.
fn report_error(exit_code: u8, message: Str) -> u8 {
  io.report(exit_code, "leiden: {system.unquoted_line(message)}")
}

fn main() -> u8 {
  options = cli.read<Options>("leiden") catch e { return cli.report(e) }
  sources = read_sources(options.files) catch e { return report_error(2, e.message) }

  var inscriptions = List<Inscription>(), exit_code: u8 = 0
  for source in sources {
    found = edition.read(source.name, source.text)
    for problem in found.problems {
      place = "{source.name}:{problem.place.row}:{problem.place.column}"
      exit_code = report_error(1, "{place}: {problem.reason.message()}")
    }

    inscriptions.append(take found.inscriptions)
  }

  // A word list that left out an inscription could be taken for a complete one.
  if exit_code != 0 { return exit_code }

  io.with_stdout(add => add(report.of(inscriptions, options.only, options.totals))) catch e {
    return report_error(3, "the output is incomplete: {e}")
  }

  0
}
