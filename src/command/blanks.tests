// How the command prints blanks, with and without their sizes.
import server/scenarios
import ../main { printed, run }

test "vacat is a blank by a gap or after a hyphen" with scenarios {
  expected = """
    # Seat

    line  survive  width  stone
       1       10     10  LOCVSINTHE
       2        4      ?  (vac.)ATRO[---](vac.)
       3        4      ?  (vac.)[---]MIMI

    locus in theatro [---] [---] mimi

    # Word list

    word     edited          survive  grade   line  inscription
    in       in                  2/2  intact     1  Seat
    locus    locus               5/5  intact     1  Seat
    mimi     mimi                4/4  intact     3  Seat
    theatro  the|(vac.)atro      7/7  intact   1-2  Seat
    """

  input = "# Seat\nlocus in the-\nvac. atro [---]vacat\nvac.[---] mimi\n"
  expect run(input: input) == printed(expected)
}

test "vacat is a word if a letter is joined to it, or it's in capitals" with scenarios {
  expected = """
    word        edited      survive  grade     line  inscription
    priVACAT    pri|VACAT       8/8  intact     1-2  stdin
    revacat     [re]vacat       5/7  mostly       1  stdin
    vac[---]    vac[---]        3/?  fragment     1  stdin
    [---]VACAT  [---]VACAT      5/?  fragment     1  stdin
    vacatio     vacat(io)       5/5  intact       1  stdin
    """

  input = "[re]vacat vacat(io) vac[---] [---]VACAT pri-\nVACAT\n"
  expect run("--only words", input) == printed(expected)
}

test "a blank's size isn't counted as lost letters" with scenarios {
  expected = """
    # stdin

     line  survive  width  stone
        1        9      9  LOCVS(vac.)MIMI
        2        5      5  (vac.)ET(vac.)THE
        3        4      4  (vac.)ATRO
    total       18     18  100%

    locus mimi et theatro

    # Word list

    word     edited          survive  grade   line  inscription
    et       et                  2/2  intact     2  stdin
    locus    locus               5/5  intact     1  stdin
    mimi     mimi                4/4  intact     1  stdin
    theatro  the|(vac.)atro      7/7  intact   2-3  stdin
    """

  input = "locus vacat c.5 mimi\nvac. ca.? et (vac.) ca. 12 the-\n(vac. c.3) atro\n"
  expect run("--totals", input) == printed(expected)
}

test "an estimate by a blank is a gap in square brackets, or with dashes" with scenarios {
  expected = """
    # stdin

     line  survive  width  stone
        1        9   c.14  LOCVS(vac.)[c.5]MIMI
        2        2    c.7  [c.5]ET(vac.)
        3        4      ?  (vac.)[---]LVDI
    total       15      ?  -
    """

  input = "locus vacat [c.5] mimi\n[vacat c.5] et (vacat ca.?)\nvacat c.5 --- ludi\n"
  expect run("--totals --only stone", input) == printed(expected)
}

test "a full stop may follow a blank's size only if that's in parentheses" with scenarios {
  expected = """
    # stdin

    line  survive  width  stone
       1        7   c.12  LOCVS(vac.)[c.5]ET
       2        5      7  MIMI(vac.)T++
       3        4      4  ATRO

    locus [c.5] et mimi. t++atro

    # Word list

    word     edited       survive  grade   line  inscription
    et       et               2/2  intact     1  stdin
    locus    locus            5/5  intact     1  stdin
    mimi     mimi             4/4  intact     2  stdin
    t++atro  t++(?)|atro      5/7  mostly   2-3  stdin
    """

  input = "locus vacat c.5. et\nmimi (vacat c.5). t..(?)-\natro\n"
  expect run(input: input) == printed(expected)
}

test "an estimate after a blank is a gap just while an earlier row's bracket is open"
    with scenarios {
  expected = """
    # stdin

     line  survive  width  stone
        1        5      5  ⟦GETAE⟧
        2        0    c.7  ⟦(vac.)[c.5]⟧(vac.)[..]
        3        4    c.8  [c.4]MIMI
        4        4      4  (vac.)LVDI
    total       13   c.24  c.54%
    """

  input = "⟦Getae\nvacat c.5⟧ vacat c.3 [et\nvacat c.4] mimi\nvacat c.9 ludi\n"
  expect run("--totals --only stone", input) == printed(expected)
}
