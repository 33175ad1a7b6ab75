import unicode
import ./edition
import ./helpers
import ./problem { Place, Problem, Reason }

const all_ligatures = ['ﬀ', 'ﬁ', 'ﬂ', 'ﬃ', 'ﬄ', 'ﬅ', 'ﬆ']

// What may be around a ligature.
table Setting | before: Str | after: Str {
  bare        | ""          | ""
  word        | " ẹ"        | "ῷ "
  restored    | "["         | "]"
  erased      | "⟦"         | "⟧"
  omitted     | "<"         | ">"
  surplus     | "\{"        | "}"
  expanded    | "("         | ")"
  hyphenated  | ""          | "-\na"
  new_line    | "\n"        | "?.\n"
  gaps        | "[ --- "    | " c.5]"
  circa       | ""          | "c.?a"
  vacat       | " vacat"    | "vacat "
  sic         | "a(sic)"    | "(sic) "
}

type Choice = Int where 0 <= it < all_ligatures.size
data Sample { ligature: Choice, setting: Setting }

fn write(drawn: [Sample], spell: fn(Str) -> Text) -> Text {
  drawn
    .map(
      sample => "{sample.setting.before}{spell("{all_ligatures[sample.ligature]}")}{sample.setting.after}"
    )
    .join("")
}

test "a text with ligatures is read as with them spelled out by Unicode's rules" (
  drawn: List<Sample>,
) {
  expect helpers.parse(write(drawn, typed => typed))
    == helpers.parse(write(drawn, typed => unicode.nfkc(typed)))
}

test "each ligature is read as its letters, in each setting" {
  (ligature, setting) = (each(all_ligatures), each(Setting.all))
  expect helpers.parse("{setting.before}{ligature}{setting.after}")
    == helpers.parse("{setting.before}{unicode.nfkc("{ligature}")}{setting.after}")
}

test "a fault's column counts each ligature once" (drawn: List<Sample>) {
  before = "{write(drawn, typed => typed)} "
  rows = before.lines()
  place = Place { row: rows.size, column: rows[rows.size - 1].char_count() + 1 }
  for fault in ["=ﬁ", "]", "[ﬃ", "<>", "3", "- ﬆ", "ﬃ\u{323}"] {
    expect edition.read("test", "{before}{fault}").problems.map(found => found.place) == [place]
  }
}

test "a ligature is refused with any combining mark, though the letters beside it may have one" {
  (ligature, mark) = (each(all_ligatures), each('\u{323}', '\u{301}', '\u{305}', '\u{332}'))
  expect helpers.parse("ﬃ{ligature}{mark}a") fails Problem {
    place: Place { row: 1, column: 2 },
    ..,
  }

  expect helpers.parse("a\u{323}{ligature}i\u{323}") succeeds
}

test "an accented ligature is refused for its accent, unless another fault comes first" {
  (text, column, reason) = each(
    ("aﬃ\u{323} ﬁ\u{323} =", 2, Reason.accented_ligature),
    ("aﬃ\u{323}\u{332}", 2, Reason.underlined_letter),
    ("= ﬁ\u{323}", 1, Reason.unknown_mark('=')),
  )

  expect edition.read("test", text).problems
    == [Problem { place: Place { row: 1, column }, reason }]
}

test "a title keeps its ligatures, and no other letter is spelled out" {
  expect edition.read("test", "# ﬁlius\na").inscriptions[0].title == "ﬁlius"
  expect helpers.parse("æœĳßⅧ\u{fb13}").count(sign => sign.mark is :letter(_)) == 6
}
