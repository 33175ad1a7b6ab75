// These tests run the real main on a simulated machine, and cover its options, files and streams.
// Those in command/ run it in the same way, with a file for each subject.
import server/scenarios { CommandResult, run_command, start_command }

// Runs the command once, on a new machine that has just these files.
pub fn run(arguments: Str = "", input: Str = "", files: [(Str, [u8])] = []) -> CommandResult {
  var ended = CommandResult {}
  scenarios.run(main, autostart: false, files: files, () => {
    ended = run_command(arguments, input: input)
  })

  ended
}

pub fn printed(lines: Str) -> CommandResult { CommandResult { stdout: "{lines}\n" } }

// `fault` is the row, the column and the message, for a text on standard input.
pub fn refused(fault: Str) -> CommandResult {
  CommandResult { exit_code: 1, stderr: "leiden: stdin:{fault}\n" }
}

pub const seat = "loc(us) [mi]mi\n"
const greek = "# Row 5\nτόπος [μί-\nμ]ων\n# Row 6\n[---]ς Τόπ\u{323}ος\n"

test "prints the stone, the reading and the words" with scenarios {
  expected = """
    # seat

    line  survive  width  stone
       1        5      7  LOC[..]MI

    locus mimi

    # Word list

    word   edited   survive  grade   line  inscription
    locus  loc(us)      3/3  intact     1  seat
    mimi   [mi]mi       2/4  partly     1  seat
    """

  expect run("seat", files: [("seat", seat)]) == printed(expected)
}

test "one word list covers every file, in alphabetical order" with scenarios {
  expected = """
    word    edited    survive  grade     line  inscription
    locus   loc(us)       3/3  intact       1  seat
    mimi    [mi]mi        2/4  partly       1  seat
    μίμων   [μί|μ]ων      2/5  partly     1-2  Row 5
    [---]ς  [---]ς        1/?  fragment     1  Row 6
    τόπος   τόπος         5/5  intact       1  Row 5
    Τόπος   Τόπ\u{323}ος         5/5  dotted       1  Row 6
    """

  expect run("--only words greek seat", files: [("seat", seat), ("greek", greek)])
    == printed(expected)
}

test "prints only the stone or the reading, and reads standard input" with scenarios {
  expect run("--only reading greek", files: [("greek", greek)])
    == printed("# Row 5\n\nτόπος μίμων\n\n# Row 6\n\n[---]ς Τόπος")
  expect run("--only stone", input: "\u{feff}{seat}")
    == printed("# stdin\n\nline  survive  width  stone\n   1        5      7  LOC[..]MI")
  expect run("--only reading", input: "") == CommandResult {}
}

test "a title can't send commands to the terminal" with scenarios {
  expect not run(input: "# a\u{1b}[2J\nb").stdout.has(0x1b)
}

test "input that can't be read, or a wrong option, exits with 2" with scenarios {
  expect run("seat x", files: [("seat", seat)])
    == CommandResult { exit_code: 2, stderr: "leiden: \"x\": no such file or folder\n" }
  expect run("a.txt missing.txt", files: [("a.txt", "locus\n")])
    == CommandResult { exit_code: 2, stderr: "leiden: \"missing.txt\": no such file or folder\n" }
  expect run("latin1", files: [("latin1", [u8(0xe9), 'a'])])
    == CommandResult { exit_code: 2, stderr: "leiden: latin1: this isn't UTF-8 text\n" }
  expect run("--only letters seat", files: [("seat", seat)]).exit_code == 2
  expect run("--help").stdout.contains("usage")
  expect run("--help").stdout.contains("--totals")
}

test "a reader that goes away ends the tool with 141" with scenarios {
  scenarios.run(main, autostart: false, files: [("seat", seat)], () => {
    process = start_command("seat")
    process.close_output()
    expect process.wait_for_exit(1m) == 141
  })
}
