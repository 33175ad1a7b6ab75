// These tests run the real main on a simulated machine, and cover its options, files and streams.
// Those in command/ run it in the same way, with a file for each subject.
import server/scenarios { CommandResult, run_command, start_command }

// Runs the command once, on a new machine that has just these files.
pub fn run(arguments: Str = "", input: Str = "", files: [(Str, [u8])] = []) -> CommandResult {
  var ended = CommandResult {}
  scenarios.run(main, autostart: false, files: files, () => {
    ended = run_command(arguments, input: input)
  })

  ended
}

pub fn printed(lines: Str) -> CommandResult { CommandResult { stdout: "{lines}\n" } }

// `fault` is the row, the column and the message, for a text on standard input.
pub fn refused(fault: Str) -> CommandResult {
  CommandResult { exit_code: 1, stderr: "leiden: stdin:{fault}\n" }
}

pub const seat = "loc(us) [mi]mi\n"
const greek = "# Row 5\nτόπος [μί-\nμ]ων\n# Row 6\n[---]ς Τόπ\u{323}ος\n"

test "prints the stone, the reading and the words" with scenarios {
  expected = """
    # seat

    line  survive  width  stone
       1        5      7  LOC[..]MI

    locus mimi

    # Word list

    word   edited   survive  grade   line  inscription
    locus  loc(us)      3/3  intact     1  seat
    mimi   [mi]mi       2/4  partly     1  seat
    """

  expect run("seat", files: [("seat", seat)]) == printed(expected)
}

test "one word list covers every file, in alphabetical order" with scenarios {
  expected = """
    word    edited    survive  grade     line  inscription
    locus   loc(us)       3/3  intact       1  seat
    mimi    [mi]mi        2/4  partly       1  seat
    μίμων   [μί|μ]ων      2/5  partly     1-2  Row 5
    [---]ς  [---]ς        1/?  fragment     1  Row 6
    τόπος   τόπος         5/5  intact       1  Row 5
    Τόπος   Τόπ\u{323}ος         5/5  dotted       1  Row 6
    """

  expect run("--only words greek seat", files: [("seat", seat), ("greek", greek)])
    == printed(expected)
}

test "prints only the stone or the reading, and reads standard input" with scenarios {
  expect run("--only reading greek", files: [("greek", greek)])
    == printed("# Row 5\n\nτόπος μίμων\n\n# Row 6\n\n[---]ς Τόπος")
  expect run("--only stone", input: "\u{feff}{seat}")
    == printed("# stdin\n\nline  survive  width  stone\n   1        5      7  LOC[..]MI")
  expect run("--only reading", input: "") == CommandResult {}
}

test "a raised dot is only the editor's colon after Greek" with scenarios {
  expected = """
    # stdin

    line  survive  width  stone
       1        2      2  D·M·
       2        9      9  LOCVS·MIMI·
       3       10     10  ΤΟΠΟΣΜΙΜΩΝ

    Dis Manibus locus mimi τόπος· μίμων

    # Word list

    word     edited     survive  grade   line  inscription
    Dis      D(is)          1/1  intact     1  stdin
    locus    locus          5/5  intact     2  stdin
    Manibus  M(anibus)      1/1  intact     1  stdin
    mimi     mimi           4/4  intact     2  stdin
    μίμων    μίμων          5/5  intact     3  stdin
    τόπος    τόπος          5/5  intact     3  stdin
    """

  input = "D(is)· M(anibus)·\nlocus·mimi·\nτόπος· μίμων\n"
  expect run(input: input) == printed(expected)
}

test "(sic!) is a remark" with scenarios {
  expected = """
    # stdin

    line  survive  width  stone
       1       12     12  LOCVMIMIMVVS

    locu mimi musicus

    # Word list

    word     edited      survive  grade   line  inscription
    locu     locu(sic!)      4/4  intact     1  stdin
    mimi     mimi            4/4  intact     1  stdin
    musicus  mu(sic)us       4/4  intact     1  stdin
    """

  input = "locu(sic!) mimi (sic!) mu(sic)us\n"
  expect run(input: input) == printed(expected)
}

test "the stone shows erasures, and the gaps in them" with scenarios {
  expected = """
    # stdin

    line  survive  width  stone
       1        0     10  [..]⟦[.....]⟧[...]
       2        0      ?  ⟦[---]⟧
       3        3      ?  LOC⟦[---]⟧⟦+++⟧
       4        2    c.7  ⟦[c.5]⟧⟦D·M⟧
       5        3      3  ⟦THE⟧
       6        4      4  ATRO
    """

  input = "[et] 〚[Getae]〛 [Aug(usto)]\n⟦------⟧\nloc⟦ ⟧ ⟦...⟧\n⟦[c.5]⟧ ⟦D·M⟧\n⟦the-\n⟧atro\n"
  expect run("--only stone", input) == printed(expected)
}

test "erased and omitted letters have grades of their own" with scenarios {
  expected = """
    word        edited         survive  grade      line  inscription
    Augustae    Aug(ust)⟦ae⟧       5/5  erased        1  stdin
    Domitiani   ⟦Dom<i>tiani⟧      8/8  corrected     1  stdin
    filio       ⟦[<f(ilio)>]⟧      0/0  supplied      2  stdin
    Getae       ⟦[Getae]⟧          0/5  supplied      2  stdin
    loc[---]us  loc⟦[---]⟧us       5/?  fragment      1  stdin
    Marci       ⟦[Marci]⟧          0/5  supplied      2  stdin
    Neronis     ⟦Ṇeronis⟧          7/7  erased        1  stdin
    scaenici    sca<e>ni[ci]       5/7  mostly        2  stdin
    """

  input =
    "⟦Ṇeronis⟧ ⟦Dom<i>tiani⟧ Aug(ust)⟦ae⟧ loc⟦ --- ⟧us\n⟦[Marci <f(ilio)> Getae]⟧ sca<e>ni[ci]\n"
  expect run("--only words", input) == printed(expected)
}

test "an erasure may span lines, and a cutter's slips are corrected" with scenarios {
  expected = """
    # Stage front

    line  survive  width  stone
       1        9      9  IMP⟦PSEPTI⟧
       2        8     11  ⟦MIOGẸ[...]⟧AVG
       3       15     15  PANTMIIMVSFECIT

    Imperatori Publio Septimio Getae Augusto pantomimus fecit.

    # Word list

    word        edited           survive  grade      line  inscription
    Augusto     Aug(usto)            3/3  intact        2  Stage front
    fecit       fecit                5/5  intact        3  Stage front
    Getae       ⟦Gẹ[tae]⟧            2/5  partly        2  Stage front
    Imperatori  Imp(eratori)         3/3  intact        1  Stage front
    pantomimus  pant<o>mi\{i}mus    10/10  corrected     3  Stage front
    Publio      ⟦P(ublio)⟧           1/1  erased        1  Stage front
    Septimio    ⟦Septi|mio⟧          8/8  erased      1-2  Stage front
    """

  input = "# Stage front\nImp(eratori) ⟦P(ublio) Septi-\nmio Gẹ[tae]⟧ Aug(usto)\npant<o>mi\{i}mus fecit.\n"
  expect run(input: input) == printed(expected)
}

test "surplus letters are counted, but only spelled if they're a whole word" with scenarios {
  expected = """
    # stdin

    line  survive  width  stone
       1       16     16  LOCVSLOCVSHARENA
       2        2      2  ME
       3        4      4  MORV

    locus et arena mimorum.

    # Word list

    word     edited           survive  grade      line  inscription
    arena    \{h}arena             6/6  corrected     1  stdin
    et       <et>                 0/0  supplied      1  stdin
    locus    locus                5/5  intact        1  stdin
    locus    \{locus}              5/5  corrected     1  stdin
    mimorum  m\{e}<i>|moru<m>      6/6  corrected   2-3  stdin
    """

  input = "locus \{locus} <et> \{h}arena\nm\{e}⟨i⟩-\nmoru<m>.\n"
  expect run(input: input) == printed(expected)
}

test "omissions and surplus may span lines" with scenarios {
  expected = """
    # stdin

    line  survive  width  stone
       1        5      5  ΤΟΠΟΣ
       2        4      4  ΜΙΜΙ
       3        8      8  ΜΙΜΩΝΚΑΙ
       4        3      3  ΤΩΝ

    τόπος τῶν νέων μίμων

    # Word list

    word   edited        survive  grade      line  inscription
    καὶ    \{καὶ}             3/3  corrected     3  stdin
    μίμων  μί\{μι|μι}μων      9/9  corrected   2-3  stdin
    νέων   <νέων>            0/0  supplied      2  stdin
    τόπος  τόπος             5/5  intact        1  stdin
    τῶν    <τῶν>             0/0  supplied      1  stdin
    τῶν    \{τῶν}             3/3  corrected     4  stdin
    """

  input = "τόπος <τῶν\nνέων> μί\{μι-\nμι}μων \{καὶ\nτῶν}\n"
  expect run(input: input) == printed(expected)
}

test "a printer's ligature is counted, drawn and sorted as its letters" with scenarios {
  expected = """
    # stdin

     line  survive  width  stone
        1       14     17  FILIVSΤΟΠΟΣ[...]MEN
        2        9     13  OFFI[....]FILIA
    total       23     30  76%

    filius τόπος flamen officium filia

    # Word list

    word      edited      survive  grade   line  inscription
    filia     filia           5/5  intact     2  stdin
    filius    filius          6/6  intact     1  stdin
    flamen    [fla]men        3/6  partly     1  stdin
    officium  offi[cium]      4/8  partly     2  stdin
    τόπος     τόπος           5/5  intact     1  stdin
    """

  input = "ﬁlius τόπος [ﬂa]men\noﬃ[cium] filia\n"
  expect run("--totals", input) == printed(expected)
}

test "a full stop after several remarks isn't a gap" with scenarios {
  expected = """
    # stdin

     line  survive  width  stone
        1       11     11  LOCVSETMIMI
        2        6      9  LVDI+++VS
    total       17     20  85%

    locus. et mimi. ludi +++us

    # Word list

    word   edited   survive  grade   line  inscription
    et     et           2/2  intact     1  stdin
    locus  locus??      5/5  intact     1  stdin
    ludi   ludi??       4/4  intact     2  stdin
    mimi   mimi!?       4/4  intact     1  stdin
    +++us  +++us        2/5  partly     2  stdin
    """

  input = "locus??. et mimi!?.\nludi?? ...us\n"
  expect run("--totals", input) == printed(expected)
}

test "a title can't send commands to the terminal" with scenarios {
  expect not run(input: "# a\u{1b}[2J\nb").stdout.has(0x1b)
}

test "input that can't be read, or a wrong option, exits with 2" with scenarios {
  expect run("seat x", files: [("seat", seat)])
    == CommandResult { exit_code: 2, stderr: "leiden: \"x\": no such file or folder\n" }
  expect run("latin1", files: [("latin1", [u8(0xe9), 'a'])])
    == CommandResult { exit_code: 2, stderr: "leiden: latin1: this isn't UTF-8 text\n" }
  expect run("--only letters seat", files: [("seat", seat)]).exit_code == 2
  expect run("--help").stdout.contains("usage")
  expect run("--help").stdout.contains("--totals")
}

test "a reader that goes away ends the tool with 141" with scenarios {
  scenarios.run(main, autostart: false, files: [("seat", seat)], () => {
    process = start_command("seat")
    process.close_output()
    expect process.wait_for_exit(1m) == 141
  })
}
