// How the command prints gaps: empty brackets, padding, queries and lost lines.
import server/scenarios
import ../main { printed, run }

test "square brackets with only blank space in them are a gap of unknown length" with scenarios {
  expected = """
    # Seat

    line  survive  width  stone
       1        8      ?  ΤΟΠΟΣΘΕΑ[---]
       2        7      ?  [---]ΩΝΜΙΜΩΝ

    τόπος θεα[---] [---]ων μίμων

    # Word list

    word      edited    survive  grade     line  inscription
    θεα[---]  θεα[---]      3/?  fragment     1  Seat
    μίμων     μίμων         5/5  intact       2  Seat
    τόπος     τόπος         5/5  intact       1  Seat
    [---]ων   [---]ων       2/?  fragment     2  Seat
    """

  input = "# Seat\nτόπος θεα[      ]\n[      ]ων μίμων\n"
  expect run(input: input) == printed(expected)
}

test "empty or queried brackets are a gap, and their spaces don't divide words" with scenarios {
  expected = """
    word        edited      survive  grade     line  inscription
    [---]ae     [---]ae         2/?  fragment     1  stdin
    loc[---]us  loc[---]us      5/?  fragment     1  stdin
    loc[---]us  loc[---]us      5/?  fragment     1  stdin
    mi[---]     mi[---]         2/?  fragment     1  stdin
    """

  input = "loc[]us loc[ ]us mi[?] [ ? ]ae\n"
  expect run("--only words", input) == printed(expected)
}

test "square brackets with only ? or ! in them are a gap, in parentheses or not" with scenarios {
  expected = """
    # stdin

    line  survive  width  stone
       1        6      ?  MI[---]LO[---]VS
       2        2      ?  [---]AE[....]

    mi[---] lo[---]us [---]ae mimi

    # Word list

    word       edited     survive  grade     line  inscription
    [---]ae    [---]ae        2/?  fragment     2  stdin
    lo[---]us  lo[---]us      4/?  fragment     1  stdin
    mi[---]    mi[---]        2/?  fragment     1  stdin
    mimi       [mimi(?)]      0/4  supplied     2  stdin
    """

  input = "mi[(?)] lo[!]us\n[ () ]ae [mimi(?)]\n"
  expect run(input: input) == printed(expected)
}

test "a pair of brackets with only a line end in it is a gap on both lines" with scenarios {
  expected = """
    # stdin

    line  survive  width  stone
       1        7      ?  LOCVSMI[---]
       2        4      ?  [---]ORVM

    locus mi[---] [---]orum

    # Word list

    word       edited     survive  grade     line  inscription
    locus      locus          5/5  intact       1  stdin
    mi[---]    mi[---]        2/?  fragment     1  stdin
    [---]orum  [---]orum      4/?  fragment     2  stdin
    """

  input = "locus mi[\n]orum\n"
  expect run(input: input) == printed(expected)
}

test "each line's share of a pair of brackets is taken by itself" with scenarios {
  expected = """
    # stdin

    line  survive  width  stone
       1        9      ?  LOCVS[---]MIMI
       2        0      ?  [---]
       3        5      ?  LOCVS[---]
       4        2      6  [....]ET
       5        3      8  SCA[.....]
       6        2      ?  [---]AE
    """

  input = "locus [ ] mimi\n[ ]\nlocus [\nmimi] et\nsca[enici\n]ae\n"
  expect run("--only stone", input) == printed(expected)
}

test "brackets that hold anything else, or stay open after a hyphen, are no gap" with scenarios {
  expected = """
    # stdin

    line  survive  width  stone
       1        0      3  [...]
       2        9     15  ATRO[......]LOCVS
       3        2      2  DM

    theatro mimi et locus D M

    # Word list

    word     edited      survive  grade     line  inscription
    D        D               1/1  intact       3  stdin
    et       [et]            0/2  supplied     2  stdin
    locus    locus           5/5  intact       2  stdin
    M        M               1/1  intact       3  stdin
    mimi     [mimi?]         0/4  supplied     2  stdin
    theatro  [the|]atro      4/7  mostly     1-2  stdin
    """

  input = "[the-\n]atro [mimi?] [et ]locus\nD[·]M [vacat]\n"
  expect run(input: input) == printed(expected)
}

test "a space between a gap and its bracket divides no words" with scenarios {
  expected = """
    word       edited     survive  grade     line  inscription
    [---]ae    [---]ae        2/?  fragment     2  stdin
    Augusti    [Aug]usti      4/7  mostly       1  stdin
    Aureli     Aur[eli]       3/6  partly       1  stdin
    et         [et]           0/2  supplied     2  stdin
    loc[---]   loc[---]       3/?  fragment     1  stdin
    ludi       ludi           4/4  intact       2  stdin
    mimi       mimi           4/4  intact       2  stdin
    [---]orum  [---]orum      4/?  fragment     1  stdin
    """

  input = "loc[ - - - Aug]usti Aur[eli - - - ]orum\n[--- ]ae [---] mimi [et ]ludi\n"
  expect run("--only words", input) == printed(expected)
}

test "c.(?) is a gap of unknown length" with scenarios {
  expected = """
    # stdin

     line  survive  width  stone
        1        7      ?  MI[---]VSLO[---]S
        2        6      ?  GE⟦[---]⟧THE[---]O
    total       13      ?  -

    mi[---]us lo[---]s Ge[---] the[---]o

    # Word list

    word       edited     survive  grade     line  inscription
    Ge[---]    Ge⟦[---]⟧      2/?  fragment     2  stdin
    lo[---]s   lo[---]s       3/?  fragment     1  stdin
    mi[---]us  mi[---]us      4/?  fragment     1  stdin
    the[---]o  the[---]o      4/?  fragment     2  stdin
    """

  input = "mi[c.(?)]us lo[ca. (?)]s\nGe⟦c. (?)⟧ the[- c.(?) -]o\n"
  expect run("--totals", input) == printed(expected)
}

test "a gap with (?) in it doesn't take the next line's word" with scenarios {
  expected = """
    # stdin

     line  survive  width  stone
        1        2      ?  MI[---]
        2        5   c.10  LOCVS[c.5]
        3        4      7  LVDI[...]
        4        4      4  ATRO
        5        0      ?  [---]
    total       15      ?  -

    mi[---] locus [c.5] ludi theatro [---]

    # Word list

    word     edited         survive  grade     line  inscription
    locus    locus              5/5  intact       2  stdin
    ludi     ludi               4/4  intact       3  stdin
    mi[---]  mi[---]            2/?  fragment     1  stdin
    theatro  [the(?)]|atro      4/7  mostly     3-4  stdin
    """

  input = "mi[-(?)-]\nlocus [-c.5(?)-]\nludi [the(?)-]\natro\n[-(?)-]\n"
  expect run("--totals", input) == printed(expected)
}

test "a row of dashes with a query after it isn't numbered" with scenarios {
  expected = """
    # stdin

    line  survive  width  stone
                0      ?  [---]
       1        5      5  LOCVS
                0      ?  [---]
       2        0      ?  [---]
       3        4      4  MIMI

    [---] locus [---] [---] mimi

    # Word list

    word   edited  survive  grade   line  inscription
    locus  locus       5/5  intact     1  stdin
    mimi   mimi        4/4  intact     3  stdin
    """

  input = "------?\nlocus\n- - - - - - (?)\n[------]\nmimi\n"
  expect run(input: input) == printed(expected)
}

test "dots are counted, and drawn as a number if there are more than 80" with scenarios {
  expected = """
    # stdin

    line  survive  width  stone
       1        4      9  LO[...]M[..]I
       2        2     88  A[.....]B[..81..]

    lo[...] m[..]i a[...] [..]b [..81..]

    # Word list

    word     edited   survive  grade   line  inscription
    a[...]   a[...]       1/4  partly     2  stdin
    [..]b    [..]b        1/3  partly     2  stdin
    lo[...]  lo[...]      2/5  partly     1  stdin
    m[..]i   m[..]i       2/4  partly     1  stdin
    """

  input = "lo[..3..] m[. .]i\na[... ..]b [..81..]\n"
  expect run(input: input) == printed(expected)
}
