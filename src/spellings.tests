// Each test writes the same thing in two ways, among many other marks, and compares what's read.
import unicode
import ./edition
import ./helpers { body, outcome, scraps }
import ./marks
import ./problem
import ./report
import ./stone
import ./words

// What may fill a line's share of square brackets, to make it a gap of unknown length.
table Filler | written: Str {
  dashes     | "---"
  nothing    | ""
  spaces     | "   "
  odd_spaces | "\t\u{a0}"
  query      | "?"
  queries    | " ? ?? "
  surprise   | "!"
  doubt      | "(?)"
  round      | "()"
  remarks    | " ( ! ? )(?) ! "
}

// One line's share of a pair of square brackets.
type Share = unknown(Filler) | restored(Restoration) | hyphenated

table Restoration | written: Str {
  letters         | "et"
  queried         | "? et?"
  spaced          | " et "
  dots            | ".."
  interpunct      | "·"
  vacat           | "vacat"
}

// What stands between one pair of square brackets and the next.
table Outside | written: Str {
  nothing     | ""
  letter      | "a"
  space       | " "
  full_stop   | "a. "
  expansion   | "(a)"
  vacat       | " vacat"
  line_end    | "\n"
  hyphen      | "a-\n"
  queried_row | "\n?\n"
}

type Shares = List<Share> where 1 <= it.size <= 4
data Pair { before: Outside, shares: Shares }

// With `has_dashes`, each gap of unknown length is written as --- in place of its filler.
fn write_pair(pair: Pair, has_dashes: Bool) -> Text {
  var rows = List<Text>(), follows_hyphen = false
  for at, share in pair.shares {
    is_last = at == pair.shares.size - 1
    row: Text = match share {
      :unknown(filler) => filler.written
      :restored(restoration) => restoration.written
      :hyphenated => if is_last { "e" } else { "e-" }
    }

    // A blank row isn't a line of the stone, so it has no share.
    is_line = at == 0 or is_last or not unicode.trim(row).is_empty()
    is_gap = share is :unknown(_) and is_line and not follows_hyphen
    rows.push(if is_gap and has_dashes { "---" } else { row })
    if is_line { follows_hyphen = share is :hyphenated }
  }

  "{pair.before.written}[{rows.join("\n")}]"
}

// From the first pair's bracket, an interpunct or the line's end comes before any letter or gap.
fn carries_nothing_on(pairs: [Pair]) -> Bool {
  shares = pairs[0].shares
  if shares[0] is not :restored(:vacat) { return shares[0] is :restored(:interpunct) }
  if shares.size > 1 or pairs.size == 1 { return true }
  match pairs[1].before {
    :line_end | :queried_row => true
    :letter | :full_stop | :expansion | :hyphen => false
    :space => carries_nothing_on(pairs[1..])
    // One vacat that's joined to another is a word.
    :nothing | :vacat =>
      pairs[1].shares[0] is not :restored(:vacat) and carries_nothing_on(pairs[1..])
  }
}

fn report_on(pairs: [Pair], has_dashes: Bool) -> Text {
  found = edition.read("test", pairs.map(pair => write_pair(pair, has_dashes)).join(""))
  has_unfinished_word = any at in 0..pairs.size {
    pairs[at].before is :hyphen and carries_nothing_on(pairs[at..])
  }

  reasons: List<problem.Reason> = if has_unfinished_word { [:unfinished_word] } else { [] }
  expect found.problems.map(fault => fault.reason) == reasons
  report.of(found.inscriptions, none)
}

test "how a gap is written changes nothing, in brackets that span any lines" (pairs: List<Pair>) {
  expect report_on(pairs, has_dashes: false) == report_on(pairs, has_dashes: true)
}

table Stroke | written: Str {
  hyphen     | "-"
  long_dash  | "—"
  minus      | "\u{2212}"
  spaced     | " -"
  odd_space  | "\u{a0}–"
}

type Strokes = List<Stroke> where 1 <= it.size <= 8

test "a query after a row of dashes changes nothing, wherever the row is" (strokes: Strokes) {
  row = strokes.map(stroke => stroke.written).join("")
  places = [("", ""), ("a\n", "\nb"), ("a-\n", "\nb"), ("[a\n", "\n]b"), ("a(b\n", "\nc)")]
  for (before, after) in places {
    for query in ["?", "(?)", " ?", " \t(?) "] {
      (queried, plain) = ("{before}{row}{query}{after}", "{before}{row}{after}")
      expect outcome(queried) == outcome(plain)
      expect edition.read("test", queried).problems == edition.read("test", plain).problems
    }
  }
}

test "(sic!) is a remark between any marks, just as (!) is" {
  for before in scraps {
    for after in scraps {
      // A frame with only (!) in it is a gap, and (!) can't be inside parentheses.
      if before is "⟦" | "[" | "(" { continue }
      for outer in ["", "a", "[a]"] {
        found = outcome("{outer}{before}(sic!){after}{outer}")
        expected = outcome("{outer}{before}(!){after}{outer}")
        expect found.faults == expected.faults
        expect body(found.report.replace("(sic!)", "(!)"), 0) == body(expected.report, 0)
      }
    }
  }
}

// Puts ? and then (?) between `left` and `right`, with any mark on each side, in or out of
// brackets.
fn compare_queries(left: Str, right: Str, befores: [Text]) {
  for (start, end) in [
    ("ῷ ", " a"),
    ("a[", "]\nb"),
    ("a⟦ ", " ⟧"),
    ("a(", ")"),
    ("vacat ", "\nb"),
  ] {
    for before in befores {
      for after in scraps + ["", "!-", "!.", "!?..", "!·", "(?)"] {
        (first, last) = ("{start}{before}{left}", "{right}{after}{end}")
        expect outcome("{first}(?){last}") == outcome("{first}?{last}")
      }
    }
  }
}

test "circa is read the same with (?) as with ?, wherever it stands" {
  // After a letter, a c belongs to its word.
  befores = scraps.filter(scrap => scrap is not "a" | "ῷ" | "vac" | "[a]") + [""]
  compare_queries(each("c.", "ca.", "c. ", "ca.\t "), "", befores)
}

test "a gap is read the same with (?) as with ? between two of its parts" {
  space = each("", " ")
  for left in ["-", "—", "…", ".", "..", "..?", "..5", "c.5", "-c.5", "c.?", "c.(?)", "-(?)"] {
    for right in ["--", "—", "…", ".", "..", "?", "5..", "c.5", "c.(?)", "(?)..", " -"] {
      compare_queries("{left}{space}", "{space}{right}", [" "])
    }

    // A dash that ends its row is a hyphen after dots.
    if not left.ends_with(".") { compare_queries("{left}{space}", "-", ["", "a ", "[", "+"]) }
  }
}

// Leaves out the remarks, and is none if the text is refused.
fn marks_without_remarks(text: Str) -> List<marks.Mark>? {
  found = helpers.parse(text).map(sign => sign.mark) catch _ { return none }
  found.filter(mark => mark is not :remark(_))
}

test "any run of ? and ! on a word acts as one ?, whatever follows, and is all kept as edited" {
  run = "{each("?", "!")}{each("", "?", "!")}{each("", "?")}"
  for word in ["a", "ῷ\u{323}", "a’", "a+", "[a]", "a(b)", "a(sic)", "a(vac.)"] {
    expect words.find(helpers.parse("{word}{run}. et"))[0].edited.ends_with(run)
    for first in scraps {
      for second in scraps {
        rest = "{first}{second}\nb"
        expect marks_without_remarks("{word}{run}{rest}") == marks_without_remarks("{word}?{rest}")
      }
    }
  }
}

// The faults, each line's number and width, and each word's letters, lines and width.
fn layout(text: Str) -> List<Text> {
  found = edition.read("test", text)
  signs = found.inscriptions.flat_map(inscription => inscription.signs)
  found.problems.map(fault => "{fault.place}")
    + stone.lines(signs).map(line => "{line.number else 0} {line.tally.width}")
    + words.find(signs).map(word => "{word.sort_key} {word.lines} {word.tally.width}")
}

test "an erasure has the gaps, words and faults that square brackets would" {
  (before, after) = each(("a", "b"), ("a-\n", "\nb"), ("vacat", " b"))
  inner = scraps.filter(scrap => not scrap.starts_with("[") and scrap is not "]" | "⟦" | "⟧") + [""]
  for first in inner {
    for second in inner {
      for third in inner {
        held = "{first}{second}{third}"
        expect layout("{before}⟦{held}⟧{after}") == layout("{before}[{held}]{after}")
      }
    }
  }
}

test "the marks after a letter are read the same past any brackets as past square ones" {
  letter = each("⟦x⟧", "〚[x]〛", "\{x}", "⟦[\{x}]⟧", "x<x>", "⟦[x⟨x⟩]⟧")
  for first in scraps {
    for second in scraps {
      for end in ["", "?", " b", "\nb"] {
        rest = "{first}{second}{end}"
        expect marks_after_x("{letter}{rest}") == marks_after_x("[x]{rest}")
      }
    }
  }
}

// Leaves out the brackets, and is none if the text is refused.
fn marks_after_x(text: Str) -> List<marks.Mark>? {
  found = helpers.parse(text).map(sign => sign.mark) catch _ { return none }
  x = found.find_last_where(mark => mark is :letter(letter) and letter.base == 'x')
    else panic("there's an x")
  found[x + 1..].filter(mark => mark is not :open(_) | :close(_))
}
