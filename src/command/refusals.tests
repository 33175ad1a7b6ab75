// What the command says of a text that it refuses.
import server/scenarios { CommandResult }
import ../main { refused, run, seat }

test "faults in the text exit with 1, and say where they are" with scenarios {
  stderr = """
    leiden: bad:2:3: this '[' is never closed
    leiden: bad:4:2: this ')' closes nothing

    """

  expect run("seat bad", files: [("bad", "locus\nmi[mi\n# Next\na)"), ("seat", seat)])
    == CommandResult { exit_code: 1, stderr }
}

test "every refused inscription of every file is reported" with scenarios {
  stderr = """
    leiden: one:2:1: this '[' is never closed
    leiden: one:4:1: this '(' is never closed
    leiden: one:6:1: this ']' closes nothing
    leiden: two:1:1: this ')' closes nothing

    """

  expect run("one two seat", files: [("one", "#\n[a\n#\n(a\n#\n]a"), ("two", ")a"), ("seat", seat)])
    == CommandResult { exit_code: 1, stderr }
}

test "a hyphen doesn't reach the next file, whose rows are counted from 1" with scenarios {
  stderr = """
    leiden: a.txt:1:10: no line follows this hyphen; if the rest is lost, add a line of [---]
    leiden: b.txt:4:4: a number is only read as the length of a gap, as in [c.5] or [..5..]

    """

  (first, second) = ("locus the-\n", "# Good\nmimi\n# Bare number\nlo[3]\n")
  expect run("a.txt b.txt", files: [("a.txt", first), ("b.txt", second)])
    == CommandResult { exit_code: 1, stderr }
}

test "no total is printed if an inscription is refused" with scenarios {
  input = "# A\nlocus\n# B\nmi[mi\n"
  fault = "4:3: this '[' is never closed"
  expect run("--totals", input) == refused(fault)
}

test "a blank bracket that's never closed is refused at its own column" with scenarios {
  fault = "1:12: this '[' is never closed"
  expect run(input: "loc[ ]us mi[\n") == refused(fault)
}

test "misnested erasures and an omission with a gap are refused" with scenarios {
  (input, fault) = each(
    ("locus [et ⟦Getae⟧]\n", "1:11: an erasure's bracket can't be inside square brackets"),
    ("⟦Ge[tae⟧ et]\n", "1:8: an erasure's bracket can't be inside square brackets"),
    ("locus\nmi<m--->\n", "2:3: these angle brackets can't hold a gap, a trace or lost lines"),
  )

  expect run(input: input) == refused(fault)
}

test "a vacat doesn't finish a hyphenated word" with scenarios {
  fault = "1:4: the next line doesn't carry on this word; if the rest is lost, begin it with [---]"
  expect run(input: "pri-\nvacat\n") == refused(fault)
}

test "a dash that could be a hyphen or a gap is refused, at the column where it was typed"
    with scenarios {
  fault = "2:10: this dash could be a hyphen or a gap; put a hyphen before the bracket and open that on the next line, as in mi- and then [mus], or write a gap as mi[---"
  expect run(input: "locus\nﬁlius mi[-\nmus]\n") == refused(fault)
}

test "a dash with only a blank after it is refused" with scenarios {
  fault = "1:8: a single dash has to end a line, as in the-, or be a gap, as in [-]"
  expect run(input: "in [the-] vacat\natro\n") == refused(fault)
}

test "a ligature with a dot is refused" with scenarios {
  fault =
    "2:1: a dot or an accent on a ligature could be on any of its letters; write them separately"
  expect run(input: "locus\nﬁ\u{323}lius\n") == refused(fault)
}
