import ./helpers

fn fault(text: Str) -> Text {
  _ = helpers.parse(text) catch e {
    return "{e.place.row}:{e.place.column}: {e.reason.message()}"
  }

  "accepted"
}

test "brackets have to pair up" {
  expect fault("a [b\nc\nd] e(f\ng)") == "accepted"
  expect fault("a\n\nτό[πος\nb") == "3:3: this '[' is never closed"
  expect fault("Aug(usti") == "1:4: this '(' is never closed"
  expect fault("Aug]usti") == "1:4: this ']' closes nothing"
  expect fault("Aug)") == "1:4: this ')' closes nothing"
  expect fault("[[Geta]]") == "1:2: this '[' is inside another '['"
  expect fault("a((b))") == "1:3: this '(' is inside another '('"
  expect fault("[Aug(us]ti)") == "1:8: a square bracket can't be inside parentheses"
  expect fault("Aug(u[s]ti)") == "1:6: a square bracket can't be inside parentheses"
}

test "an erasure is the outermost bracket, and either form closes it" {
  expect fault("⟦a [b\nc(d)] e(f)〛 〚g⟧") == "accepted"
  expect fault("locus [et ⟦Getae⟧]") == "1:11: an erasure's bracket can't be inside square brackets"
  expect fault("⟦Ge[tae⟧ et]") == "1:8: an erasure's bracket can't be inside square brackets"
  expect fault("a(⟦b⟧)") == "1:3: an erasure's bracket can't be inside parentheses"
  expect fault("⟦a\n⟦b⟧⟧") == "2:1: this '⟦' is inside another '⟦'"
  expect fault("a⟧") == "1:2: this '⟧' closes nothing"
  expect fault("⟦a]") == "1:3: this ']' closes nothing"
  expect fault("a ⟦b\n[c]") == "1:3: this '⟦' is never closed"
  expect fault("⟦a [b") == "1:4: this '[' is never closed"
}

test "an omission is inside square brackets and outside parentheses, and any form closes it" {
  opening = each("<", "⟨", "\u{2329}", "\u{3008}")
  closing = each(">", "⟩", "\u{232a}", "\u{3009}")
  expect fault("⟦[{opening}a\n(b){closing}]⟧") == "accepted"
  expect fault("{opening}a[b]{closing}") == "1:3: a square bracket can't be inside angle brackets"
  expect fault("{opening}a(b{closing})") == "1:5: an angle bracket can't be inside parentheses"
  expect fault("<{opening}a{closing}>") == "1:2: this '<' is inside another '<'"
  expect fault("a{closing}") == "1:2: this '>' closes nothing"
  expect fault("a{opening}b") == "1:2: this '<' is never closed"
}

// Each pair, and how deep it comes in the order of nesting.
const pairs = [('⟦', '⟧', 1), ('[', ']', 2), ('<', '>', 3), ('{', '}', 3), ('(', ')', 4)]

test "any two pairs nest only in order, and a fault is at the first bracket that's wrong" {
  (open_outer, close_outer, outer_depth) = each(pairs)
  (open_inner, close_inner, inner_depth) = each(pairs)
  start = "{open_outer}a\nb{open_inner}c"
  if outer_depth < inner_depth {
    expect fault("{start}{close_inner}{close_outer}") == "accepted"
    expect fault("{start}{close_outer}{close_inner}").starts_with("2:4:")
    expect fault("{start}{close_inner}{close_inner}").starts_with("2:5:")
    expect fault("{start}{close_inner}").starts_with("1:1:")
  } else {
    expect fault("{start}{close_inner}{close_outer}").starts_with("2:2:")
  }

  if open_outer != open_inner {
    expect fault("{open_outer}a{close_inner}").starts_with("1:3:")
  }
}

test "an omission or a surplus with no letter is refused at its opening bracket" {
  inside = each("", " ", "\n", "?", "·", "’", "()", "(sic)", " vacat ")
  expect fault("<a>b<{inside}> c") == "1:5: these angle brackets have to hold a letter"
  expect fault("<a>b\{{inside}} c") == "1:5: these braces have to hold a letter"
}

test "an omission or a surplus with a gap, a trace or lost lines is refused at its opening bracket" {
  inside =
    each("-", "m---", "m+", "m.m", "c.5", "M(---)", "m\n------\nm", "m(m\n------\nm)", "m\n?\nm")
  expect fault("[mi<{inside}>]")
    == "1:4: these angle brackets can't hold a gap, a trace or lost lines"
  expect fault("⟦mi\{{inside}}⟧") == "1:4: these braces can't hold a gap, a trace or lost lines"
}

test "marks outside the core set are refused" {
  expect fault("<a=B>") == "1:3: '=' (U+003D) isn't one of the marks that this program reads"
  expect fault("⟪Geta⟫") == "1:1: '⟪' (U+27EA) isn't one of the marks that this program reads"
  expect fault("a\rb") == "1:2: U+000D isn't one of the marks that this program reads"
  expect fault("[a]\u{323}") == "1:4: this accent or dot isn't attached to a letter"
  expect fault(each("ab\u{332}", "ab\u{333}", "a\u{1e07}"))
    == "1:2: underlined letters aren't read; put lost letters in square brackets"
}

test "an underline that spans two letters is refused" {
  expect fault("lo\u{35f}cus")
    == "1:2: underlined letters aren't read; put lost letters in square brackets"
}

test "a heading doesn't swallow rows that end with a lone CR" {
  expect fault("a\n # τό\rlocus\rmimi\r")
    == "2:6: U+000D isn't one of the marks that this program reads"
  expect fault(each("# Seat\r\nlocus", "# Seat\r\r\nlocus")) == "accepted"
}

test "a heading doesn't swallow rows that end with a word processor's line break" {
  expect fault("# Seat\u{2028}locus\u{2028}mimi")
    == "1:7: U+2028 isn't one of the marks that this program reads"
}

test "a heading refuses just the white space that a row does" {
  for code in u32(0)..=0xffff {
    c = Char.of(code) else continue
    if not unicode.trim("{c}").is_empty() { continue }
    expect fault("#a{c}b") == fault("aa{c}b")
  }
}

test "a dash or a number that could mean several things is refused" {
  expect fault(" a-b") == "1:3: a single dash has to end a line, as in the-, or be a gap, as in [-]"
  expect fault("a[3]")
    == "1:3: a number is only read as the length of a gap, as in [c.5] or [..5..]"
  expect fault("[c.0]") == "1:2: a gap's length has to be from 1 to 4294967295"
}

test "lost lines can't be a part of an expansion" {
  expect fault(each("Aug(usti\n------\nlib)", "[Aug(usti\n?\nlib)]"))
    == "2:1: lost lines can't be inside parentheses"
}

test "the last line can't end with a hyphen" {
  expect fault("in\n[the-]\n\n")
    == "2:5: no line follows this hyphen; if the rest is lost, add a line of [---]"
}

test "a hyphen is refused if the next line doesn't carry on its word" {
  expect fault("the-\n{each("(vacat)", "?\natro", "·atro", ", et", "[·]")}")
    == "1:4: the next line doesn't carry on this word; if the rest is lost, begin it with [---]"
}

test "a heading starts an inscription, and the file names one that has none" {
  found = read("seats", "a\n\n # Seat [1] \nb\nc\n#\nd\n# Empty\n")
  expect found.inscriptions.map(inscription => inscription.title)
    == ["seats", "Seat [1]", "seats", "Empty"]
  expect read("seats", "\n# Seat\na").inscriptions.size == 1
  expect read("seats", "\u{a0}\n\u{a0}# Seat\na").inscriptions.map(seat => seat.title) == ["Seat"]
  expect read("seats", " \n") == Edition {}
}

test "a bracket or a hyphen doesn't reach into the next inscription" {
  found = read("seats", "# A\n[a\n# B\nb]\n# C\nc-\n# D\nd")
  expect found.problems.map(problem => (problem.place.row, problem.reason))
    == [(2, :never_closed(:square)), (4, :never_opened(:square)), (6, :dangling_hyphen)]
}
