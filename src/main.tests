// These tests run the real main on a simulated machine.
import server/scenarios { CommandResult, run_command, write_file }

const seat_report = """
  Stone
  line  survive  width  letters
     1        5      7  LOC[..]MI

  Reading
  locus mimi

  Words
  word   edited   survive  grade   line
  locus  loc(us)      3/3  intact  1
  mimi   [mi]mi       2/4  partly  1

  """

fn with_tool(scene: fn()) {
  scenarios.run(main, autostart: false, files: [("seat", "loc(us) [mi]mi\n")], scene)
}

test "reads a file or standard input" with scenarios {
  with_tool(() => {
    expect run_command("seat") == CommandResult { stdout: seat_report }
    expect run_command("", input: "\u{feff}loc(us) [mi]mi") == CommandResult { stdout: seat_report }
    expect run_command("--help").stdout.contains("usage")
  })
}

test "a fault in the text exits with 1, and says where it is" with scenarios {
  with_tool(() => {
    expect run_command("", input: "locus\nmi[mi")
      == CommandResult { exit_code: 1, stderr: "leiden: stdin:2:3: this '[' is never closed\n" }
  })
}

test "input that can't be read exits with 2" with scenarios {
  with_tool(() => {
    expect run_command("x")
      == CommandResult { exit_code: 2, stderr: "leiden: \"x\": no such file or folder\n" }
    write_file("latin1", [u8(0xe9), 'a'])
    expect run_command("latin1")
      == CommandResult { exit_code: 2, stderr: "leiden: latin1: this isn't UTF-8 text\n" }
  })
}
