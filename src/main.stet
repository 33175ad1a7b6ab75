// leiden [FILE]
import cli
import io
import system
import ./edition
import ./report

// Reads inscriptions that are edited by the Leiden conventions, and separates the letters that
// survive from those that the editor supplied.
data Options { file: cli.File? }

Options is cli.Cli { file as "FILE" }

fn report_error(exit_code: u8, message: Str) -> u8 {
  io.report(exit_code, "leiden: {system.unquoted_line(message)}")
}

fn main() -> u8 {
  options = cli.read<Options>("leiden") catch e { return cli.report(e) }
  name: Text = options.file?.text() else "stdin"
  bytes = io.reader_or_stdin(options.file?.path()).read_all() catch e {
    return report_error(2, "{e}")
  }

  text = bytes.utf8() else return report_error(2, "{name}: this isn't UTF-8 text")
  signs = edition.parse(text) catch e {
    return report_error(1, "{name}:{e.place.row}:{e.place.column}: {e.reason.message()}")
  }

  io.write_stdout(report.of(signs)) catch e {
    return report_error(3, "the output is incomplete: {e}")
  }

  0
}
