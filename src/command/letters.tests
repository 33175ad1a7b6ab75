// How the command prints letters, and the punctuation and remarks between them.
import server/scenarios
import ../main { printed, run }

test "a printer's ligature is counted, drawn and sorted as its letters" with scenarios {
  expected = """
    # stdin

     line  survive  width  stone
        1       14     17  FILIVSΤΟΠΟΣ[...]MEN
        2        9     13  OFFI[....]FILIA
    total       23     30  76%

    filius τόπος flamen officium filia

    # Word list

    word      edited      survive  grade   line  inscription
    filia     filia           5/5  intact     2  stdin
    filius    filius          6/6  intact     1  stdin
    flamen    [fla]men        3/6  partly     1  stdin
    officium  offi[cium]      4/8  partly     2  stdin
    τόπος     τόπος           5/5  intact     1  stdin
    """

  input = "ﬁlius τόπος [ﬂa]men\noﬃ[cium] filia\n"
  expect run("--totals", input) == printed(expected)
}

test "a raised dot is only the editor's colon after Greek" with scenarios {
  expected = """
    # stdin

    line  survive  width  stone
       1        2      2  D·M·
       2        9      9  LOCVS·MIMI·
       3       10     10  ΤΟΠΟΣΜΙΜΩΝ

    Dis Manibus locus mimi τόπος· μίμων

    # Word list

    word     edited     survive  grade   line  inscription
    Dis      D(is)          1/1  intact     1  stdin
    locus    locus          5/5  intact     2  stdin
    Manibus  M(anibus)      1/1  intact     1  stdin
    mimi     mimi           4/4  intact     2  stdin
    μίμων    μίμων          5/5  intact     3  stdin
    τόπος    τόπος          5/5  intact     3  stdin
    """

  input = "D(is)· M(anibus)·\nlocus·mimi·\nτόπος· μίμων\n"
  expect run(input: input) == printed(expected)
}

test "a full stop after several remarks isn't a gap" with scenarios {
  expected = """
    # stdin

     line  survive  width  stone
        1       11     11  LOCVSETMIMI
        2        6      9  LVDI+++VS
    total       17     20  85%

    locus. et mimi. ludi +++us

    # Word list

    word   edited   survive  grade   line  inscription
    et     et           2/2  intact     1  stdin
    locus  locus??      5/5  intact     1  stdin
    ludi   ludi??       4/4  intact     2  stdin
    mimi   mimi!?       4/4  intact     1  stdin
    +++us  +++us        2/5  partly     2  stdin
    """

  input = "locus??. et mimi!?.\nludi?? ...us\n"
  expect run("--totals", input) == printed(expected)
}

test "(sic!) is a remark" with scenarios {
  expected = """
    # stdin

    line  survive  width  stone
       1       12     12  LOCVMIMIMVVS

    locu mimi musicus

    # Word list

    word     edited      survive  grade   line  inscription
    locu     locu(sic!)      4/4  intact     1  stdin
    mimi     mimi            4/4  intact     1  stdin
    musicus  mu(sic)us       4/4  intact     1  stdin
    """

  input = "locu(sic!) mimi (sic!) mu(sic)us\n"
  expect run(input: input) == printed(expected)
}

test "elisions, numeral signs and punctuation are read, but aren't on the stone" with scenarios {
  expected = """
    # stdin

    line  survive  width  stone
       1       13     14  ΕΠΑΓΑΘΩΕΤΟΥΣ[.]Β

    ἐπ’ ἀγαθῷ, ἔτους ιβʹ.

    # Word list

    word   edited  survive  grade   line  inscription
    ἀγαθῷ  ἀγαθῷ       5/5  intact     1  stdin
    ἐπ’    ἐπ’         2/2  intact     1  stdin
    ἔτους  ἔτους       5/5  intact     1  stdin
    ιβʹ    [ι]βʹ       1/2  partly     1  stdin
    """

  input = "ἐπ’ ἀγαθῷ, ἔτους [ι]βʹ.\n"
  expect run(input: input) == printed(expected)
}
