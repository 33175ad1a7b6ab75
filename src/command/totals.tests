// What --totals adds to the command's output.
import server/scenarios
import ../main { printed, run, seat }

test "--totals ends the stone table with its sums and the percentage that survives" with scenarios {
  expected = """
    # stdin

     line  survive  width  stone
        1        5      7  LOC[..]MI
        2        4      6  AVRE[..]
    total        9     13  69%

    locus mimi Aureli

    # Word list

    word    edited    survive  grade   line  inscription
    Aureli  Aure[li]      4/6  mostly     2  stdin
    locus   loc(us)       3/3  intact     1  stdin
    mimi    [mi]mi        2/4  partly     1  stdin
    """

  input = "loc(us) [mi]mi\nAure[li]\n"
  expect run("--totals", input) == printed(expected)
}

test "a total is an estimate if one of its lines is" with scenarios {
  expected = """
    # Base

     line  survive  width  stone
        1        9     12  [...]ELIOPANTO
        2       10   c.19  [....]TEMPOṚIS[c.5]VS
        3        5   c.12  [c.7]FECIT
    total       24   c.43  c.55%
    """

  input = "# Base\n[Aur]elio panto-\n[mimo] tempoṛis [c.5]us\n[c.7] fecit\n"
  expect run("--totals --only stone", input) == printed(expected)
}

test "a total's percentage is never rounded up to 100%" with scenarios {
  expected = """
    # stdin

     line  survive  width  stone
        1       20     20  PANTOMIMOTEMPORISSVI
        2       20     20  PANTOMIMOTEMPORISSVI
        3       20     20  PANTOMIMOTEMPORISSVI
        4       20     20  PANTOMIMOTEMPORISSVI
        5       20     20  PANTOMIMOTEMPORISSVI
        6       20     20  PANTOMIMOTEMPORISSVI
        7       20     20  PANTOMIMOTEMPORISSVI
        8       20     20  PANTOMIMOTEMPORISSVI
        9       20     20  PANTOMIMOTEMPORISSVI
       10       20     20  PANTOMIMOTEMPORISSVI
       11        4      5  PRIM[.]
    total      204    205  99%
    """

  input = "pantomimo temporis sui\n".repeat(10) + "prim[o]\n"
  expect run("--totals --only stone", input) == printed(expected)
}

test "a stone with lost lines, or with no lines, has no percentage" with scenarios {
  expected = """
    # Broken

     line  survive  width  stone
        1        5      5  LOCVS
                 0      ?  [---]
    total        5      ?  -

    # Empty

     line  survive  width  stone
    total        0      0  -
    """

  input = "# Broken\nlocus\n------\n# Empty\n"
  expect run("--totals --only stone", input) == printed(expected)
}

test "each inscription has its own total" with scenarios {
  expected = """
    # Whole

     line  survive  width  stone
        1       12     12  IMP⟦DOMITIANO⟧
        2        5      5  FECET(vac.)
    total       17     17  100%

    # Lost

     line  survive  width  stone
        1        0      8  [.....]+++
    total        0      8  0%

    # Blank

     line  survive  width  stone
        1        0      0  (vac.)
    total        0      0  -
    """

  input =
    "# Whole\nImp(eratori) ⟦Domitiano⟧\nfec\{e}<i>t vacat\n# Lost\n[locus] +++\n# Blank\nvacat\n"
  expect run("--only stone --totals", input) == printed(expected)
}

test "there's no total across files" with scenarios {
  expected = """
    # a.txt

     line  survive  width  stone
        1        2      3  ΤΟ[.]
    total        2      3  66%

    # b.txt

     line  survive  width  stone
        1        2      2  D·M
        2        4     12  ⟦[.....]⟧MIMI[...]
    total        6     14  42%
    """

  expect run("--totals --only stone a.txt b.txt", files: [
    ("a.txt", "τό[π](ος)\n"),
    ("b.txt", "D·M\n⟦[Getae]⟧ mimi [...]\n"),
  ]) == printed(expected)
}

test "--totals doesn't change the word list" with scenarios {
  expected = """
    word   edited   survive  grade   line  inscription
    locus  loc(us)      3/3  intact     1  stdin
    mimi   [mi]mi       2/4  partly     1  stdin
    """

  input = "loc(us) [mi]mi\n"
  expect run("--totals --only words", input) == printed(expected)
}

test "--totals doesn't change the reading text" with scenarios {
  expect run("--only reading seat --totals", files: [("seat", seat)])
    == printed("# seat\n\nlocus mimi")
}

test "a total leaves out blank rows, in a file whose rows end with CR LF" with scenarios {
  expected = """
    # Seat

     line  survive  width  stone
        1       11     11  IVLIVSINTHE
        2        2      4  [..]RO
    total       13     15  86%

    # Empty

     line  survive  width  stone
    total        0      0  -
    """

  input = "# Seat\r\nJulius in the-\r\n\r\n  [at]ro\r\n# Empty\r\n"
  expect run("--totals --only stone", input) == printed(expected)
}
