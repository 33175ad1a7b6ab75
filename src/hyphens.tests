import ./edition
import ./helpers { read }

test "a hyphen joins a word across a line end, wherever the brackets close" {
  expect read(
    each(
      "the-\natro",
      "the- \r\n\n  atro",
      "[the-\natro]",
      "[the]-\n[atro]",
      "[the-]\n[atro]",
      "th(e-)\n(at)ro",
      "t-\nhe\u{2010}\na\u{323}-\ntro",
    )
  ) == "theatro"
}

test "a hyphen beside a remark or a blank isn't a gap" {
  expect read(each("[the?-]\natro", "[the!-]\natro", "the?-\natro")) == "theatro"
  expect read(
    each("[the-] vacat\natro", "[the-](?)\natro", "[the-?]\natro", "the-?\natro")
  ) fails problem.Problem { reason: :stray_dash, .. }
}

test "a dash that ends a line's last word joins it or is refused, whatever remarks it has" {
  (opening, closing) = each(("", ""), ("[", "]"), ("(", ")"), ("[(", ")]"))
  before = each("", "?", "!", "??")
  dash = each("-", "\u{2010}", "\u{2011}")
  inside = each("", "?", "!", " ?")
  outside = each("", "?", " (?)", "(sic)", " vacat", " [vac.]")
  edited = "th{opening}e{before}{dash}{inside}{closing}{outside}\natro"
  if inside.is_empty() and outside.is_empty() {
    expect read(edited) == "theatro"
  } else {
    expect read(edited) fails problem.Problem { reason: :stray_dash, .. }
  }
}

// Each way to nest the brackets that may hold a gap.
const nestings: List<(Text, Text)> = [
  ("[", "]"),
  ("(", ")"),
  ("⟦", "⟧"),
  ("〚", "〛"),
  ("[(", ")]"),
  ("⟦[", "]⟧"),
  ("⟦(", ")⟧"),
  ("⟦[(", ")]⟧"),
]

test "a row's last dash is refused if only opening brackets divide it from a word's letter" {
  (opening, closing) = each(nestings)
  dash = each("-", "\u{2010}", "\u{2011}", "- \t\r")
  for word in ["mi", "ῷ", "mi\u{323}", "ﬁ", "[m]i", "revacat", "vac"] {
    place = problem.Place { row: 1, column: "{word}{opening}-".char_count() }
    found = edition.read("test", "{word}{opening}{dash}\nmus{closing}")
    expect found.problems.map(fault => fault.place) == [place]
  }
}

test "each meaning of mi[- can be written another way, and any other dash after a [ is a gap" {
  (opening, closing) = each(nestings)
  expect read("mi-\n{opening}mus{closing}") == "mimus"

  gap = if opening.has('(') { "(---)" } else { "[---]" }
  expect read("mi{opening}-{closing}\nmus") == "mi{gap} mus"
  for dashes in ["---", "--", "- -", "–", "-?"] {
    expect read("mi{opening}{dashes}\nmus{closing}") == "mi{gap} mus"
  }

  for before in ["", "mi ", "mi?", "mi’", "mi+", "[mi]", "m(i)", "mi·", "mi-\n", "vacat", "vac."] {
    expect read("{before}{opening}-\nmus{closing}").ends_with("{gap} mus")
  }
}

test "a hyphen may carry on a gap, but a gap's last dash isn't a hyphen" {
  expect read("[---]-\natro") == "[---]atro"
  expect read("the-\n[---]") == "the[---]"
  expect read("t..-\natro") == "t++atro"
  expect read(each("the[-]\natro", "the[--]\natro", "[the--]\natro", "the[..-]\natro"))
    == "the[---] atro"
  expect read("the[-c.5-]\natro") == "the[c.5] atro"
}

test "a row's last dash is a part of c.(?), though it's a hyphen after any other dot and (?)" {
  doubts = each("(?)", " (?)", "(?) (?)")
  expect read("a {each("c.", "ca.", "..c.")}{doubts}-\nb") == "a [---] b"
  expect read("a ..{doubts}-\nb") == "a ++b"
  expect read("ac.{doubts.trim()}-\nb") == "ac+b"
}
