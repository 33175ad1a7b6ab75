import ./helpers { outcome }

// What may come before a blank, with no letter at its end.
table Before  | written: Str {
  nothing     | ""
  space       | "a "
  greek       | "τόπος "
  line_end    | "a\n"
  hyphen      | "a-\n"
  lost_hyphen | "[a-]\n"
  lone_dash   | "[a-] "
  gap         | "a[---]"
  empty       | "a[]"
  estimate    | "[c.5]"
  traces      | "a++"
  dots        | "a.."
  interpunct  | "a·"
  comma       | "a,"
  apostrophe  | "a’"
  blank       | "a(vac.)"
}

// What may come after one, with no letter or hyphen at its start.
table After    | written: Str {
  nothing      | ""
  space        | " a"
  line_end     | "\na"
  gap          | "[---]a"
  padded_gap   | "[ --- a]"
  empty        | "[]a"
  remarks      | "[(?)]a"
  lone_dash    | "[-]\na"
  queried_dash | "[?-]\na"
  dashes       | "---"
  stray_dash   | "-a"
  unclear_dash | "-?\na"
  ellipsis     | "…"
  estimate     | "[c.5]"
  traces       | "+a"
  queried_dots | "?..a"
  full_stop    | "?. a"
  run_and_stop | "??. a"
  run_and_dots | "!? ..a"
  raised_dot   | "· a"
  interpunct   | "·a"
  comma        | ",a"
  apostrophe   | "’a"
  blank        | "(vac.)a"
  sic          | "(sic)"
  unexpanded   | "(---)"
}

// These marks neither join a blank to anything nor part it from anything.
const wrappings: List<(Text, Text)> = [
  ("", ""),
  ("[", "]"),
  ("?", "!"),
  ("(?)", "(?)"),
  ("(sic!)", "(sic!)"),
  ("(sic)", "(sic)"),
  ("(sic)[", "]"),
  ("[(", "?)]"),
]

test "a bare vacat is read as (vac.) would be, if nothing is joined to it" {
  blank = each("vacat", "vac.")
  (opening, closing) = each(wrappings)
  for before in Before.all {
    for after in After.all {
      (start, end) = ("{before.written}{opening}", "{closing}{after.written}")
      expect outcome("{start}{blank}{end}") == outcome("{start}(vac.){end}")
    }
  }
}

test "vacat is a word's letters if a letter or a hyphen is joined to it, past brackets and remarks" {
  word = each("vacat", "vac.")
  (opening, closing) = each(wrappings)
  wrapped = "{opening}{word}{closing}"
  for letter in ["a", "\u{1ea1}", "ῷ", "[a]", "(a)"] {
    for after in After.all {
      text = "{letter}{wrapped}{after.written}"
      if outcome(text).faults.is_empty() { expect helpers.read(text).contains("vac") }
    }

    for before in Before.all {
      expect helpers.read("{before.written}{wrapped}{letter}").contains("vac")
    }
  }

  // Next to the letters of a word, (sic) is an expansion.
  whole = if closing == "(sic)" { "[---]sicvacatsicio" } else { "[---]vacatio" }
  expect helpers.read("[---]{opening}vacat{closing}-\nio") == whole
  expect helpers.read("[---]vac.{each("-", "(?)-", "(sic)-")}\nio") == "[---]vac+io"
}

test "a dash that would be a hyphen after (vac.) keeps vac. a word" {
  expect helpers.read(each("[vac.-]\nio", "vac.?-\nio")) == "vac[---] io"
}

test "a dot parts vac. from a letter that's only a part of another blank or of c.5" {
  expect helpers.read("a {each("vac.vac.", "vac.[vacat]", "[vac.]vac.vac.")} b") == "a b"
  expect helpers.read("[vac.c.5] vac.vacatio vacat[vacat]") == "[c.5] vac+vacatio vacatvacat"
}

test "vac with no dot or with several is only a blank if it's a whole word" {
  expect helpers.read("[---]vac vac[---] vac.. vac...a pri-\nvac")
    == "[---]vac vac[---] vac++ vac+++a privac"
  expect helpers.read("a vac(sic!) b") == "a b"
}

test "vacat with a dot or an accent on its last letter is a word" {
  expect helpers.read("[---]vacat\u{323} vacat\u{307}") == "[---]vacat vaca\u{1e6b}"
}

table BlankSize | written: Str {
  plain         | " c.5"
  spaced        | "\t\u{a0} ca. 12"
  queried       | " c.3?"
  unknown       | " c.?"
  long_unknown  | " ca. ?"
  doubted       | " ca.(?)"
  huge          | " c.99999999999999999999"
}

// Anything but square brackets or an erasure may be open around a blank that has a size.
const unframed: List<(Text, Text)> = [
  ("", ""),
  ("(sic)", "(?)"),
  ("vacat", "vac."),
  ("(b ", ")"),
  ("<b ", ">"),
  ("\{b ", "}"),
  ("⟦[b\nb]⟧ ", ""),
]

test "a blank with a size is read as the blank alone, whatever is around it" {
  size = each(BlankSize.all).written
  (opening, closing) = each(unframed)
  for before in Before.all {
    for after in After.all {
      (start, end) = ("{before.written}{opening}", "{closing}{after.written}")
      for word in ["vacat", "vac.", "vac"] {
        alone = outcome("{start}({word}){end}")
        expect outcome("{start}({word}{size}){end}") == alone

        // These would put dashes or dots in the estimate's gap.
        if after is :dashes | :stray_dash | :unclear_dash | :ellipsis | :queried_dots | :full_stop
            | :run_and_stop {
          continue
        }

        expect outcome("{start}({word}){size}{end}") == alone
        expect outcome("{start}b {word}{size}{end}") == outcome("{start}b (vac.){end}")
      }
    }
  }
}

test "a blank's size needs no space before it" {
  expect outcome("a {each("vac.c.5", "(vac.)ca.?", "(vac.c.5)")} b") == outcome("a vacat b")
}

test "an estimate after a blank stays a gap in square brackets or an erasure, wherever they opened" {
  (opening, closing) = each(("[", "]"), ("⟦", "⟧"), ("〚[b] ", "〛"))
  start = "{opening}{each("a ", "a\n", "a\na\n")}"
  expect helpers.read("{start}{each("vacat", "(vac.)")} c.5{closing}").ends_with("a [c.5]")
  expect helpers.read("{start}(vac. c.5){closing}").ends_with("a (c.5)")
}

test "an estimate after a blank stays a gap with dashes or dots, or with more than spaces between" {
  blank = each("vacat", "vac.", "(vac.)")
  for rest in [" -c.5-", " c.5..", " c.5.", " [c.5]", "\nc.5", "? c.5", "·c.5", " (sic) c.5"] {
    expect helpers.read("{blank}{rest}") == "[c.5]"
  }

  for rest in ["c.5 ---", "c.5…", "c.?..", "c.5 c.?", "c.? c.5", "c.5-"] {
    expect helpers.read("{blank} {rest}") == "[---]"
  }

  expect helpers.read("[{blank}] c.5 (vac. c.5 ---) revacat c.5") == "[c.5] (---) revacat [c.5]"
  expect outcome("{blank} {each("3", "c.5-7", "c.5 7")}").faults == [:unclear_number]
}
