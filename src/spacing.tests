import ./helpers
import ./words

// Each word, with its surviving letters, width and grade.
fn word_list(edited: Str) -> List<Text> {
  words.find(helpers.parse(edited)).map(word => {
    "{word.form} {word.tally.surviving}/{word.tally.width.figure()} {word.grade.name}"
  })
}

// Marks that add nothing to a word.
table Aside  | written: Str {
  space      | " "
  query      | "?"
  doubt      | "(?)"
  surprise   | "(!)"
  sic_indeed | "(sic!)"
  blank      | "(vac.)"
  lost_blank | "[(vac.)]"
}

table WordPart | opening: Str | rest: Str {
  clear        | ""           | "a"
  restored     | "["          | "a]"
  expanded     | "("          | "a)"
  traces       | ""           | "++"
  estimated    | "["          | "c.5]"
  unknown      | "["          | "- - -]"
}

test "a hyphenated word is listed as it would be on one line, whatever stands by the hyphen" (
  first: WordPart,
  before: List<Aside>,
  after: List<Aside>,
  second: WordPart,
  is_padded: Bool,
) {
  start = "in x{first.opening}{first.rest}"
  hyphen = if before.is_empty() { "-" } else { "{before.map(aside => aside.written).join("")}(?)-" }
  indent = after.map(aside => aside.written).join("")
  padding = if is_padded { " " } else { "" }
  expect word_list("{start}{hyphen}\n{indent}{second.opening}{padding}{second.rest}y est")
    == word_list("{start}{second.opening}{second.rest}y est")
}

table Gap           | written: Str {
  dashes            | "- - -"
  ellipsis          | "…"
  dots              | "..."
  numbered          | "..5.."
  estimate          | "c.5"
  traces            | "+++"
  traces_and_dashes | "+---"
  two_words         | "... ..."
}

// A bare ? is left out, since it may be a part of the gap, and change its length.
table Remark | written: Str {
  doubt      | "(?)"
  surprise   | "!"
  sic        | "(sic)"
  sic_indeed | "(sic!)"
}

// One line's share of a pair of square brackets.
data Share { before: Remark?, gap: Gap, after: Remark? }
type Shares = List<Share> where 1 <= it.size <= 3

fn Share.written(self) -> Text {
  before: Text = @before.map(remark => "{remark.written} ") else ""
  after: Text = @after.map(remark => " {remark.written}") else ""
  "{before}{@gap.written}{after}"
}

test "gaps touch the same words with any padding and remarks, over any lines" (
  shares: Shares,
  is_padded: Bool,
) {
  bare = shares.map(share => share.gap.written).join("\n")
  padding = if is_padded { " " } else { "" }
  dressed = shares.map(share => "{padding}{share.written()}{padding}").join("\n")
  expect word_list("loc[{dressed}]us") == word_list("loc[{bare}]us")
}

// What else the brackets hold, on the far side of a gap.
table Rest   | written: Str {
  nothing    | ""
  letters    | " et "
  expansion  | " f(ilio) "
  interpunct | "·"
  blank      | " (vac.) "
  next_line  | " et\nin "
}

test "a word touches the gap in its bracket, whatever else the bracket holds" (
  share: Share,
  rest: Rest,
) {
  padding = each(" ", "\t\u{a0} ", " (?) ", " ( ! ) ")
  expect word_list("loc[{padding}{share.written()}{rest.written}]us")
    == word_list("loc[{share.gap.written}{rest.written}]us")
  expect word_list("loc[{rest.written}{share.written()}{padding}]us")
    == word_list("loc[{rest.written}{share.gap.written}]us")
}

test "a space outside the bracket, or by a restored letter, still divides words" (share: Share) {
  expect word_list("in [ {share.written()} ] et") == ["in 2/2 intact", "et 2/2 intact"]
  expect word_list("in[ et {share.written()} et ]ludi")
    == ["in 2/2 intact", "et 0/2 supplied", "et 0/2 supplied", "ludi 4/4 intact"]
  expect word_list("i[n {share.written()} e]t") == ["in 1/2 partly", "et 1/2 partly"]
}

test "a word touches the gap in its erasure, even if that's in square brackets" (share: Share) {
  padding = each(" ", " (?) ")
  expect word_list("loc⟦{padding}{share.written()}{padding}⟧us")
    == word_list("loc⟦{share.gap.written}⟧us")
  expect word_list("loc⟦{padding}[ {share.written()} ]{padding}⟧us")
    == word_list("loc[{share.gap.written}]us")
  expect word_list("in ⟦ [{share.written()}] ⟧ et") == ["in 2/2 intact", "et 2/2 intact"]
  expect word_list("in⟦ [a {share.written()} a] ⟧et")
    == ["in 2/2 intact", "a 0/1 supplied", "a 0/1 supplied", "et 2/2 intact"]
}

test "a hyphen reaches no further than the erasure or square bracket that's open after it" {
  expect word_list("⟦the-\n⟧ et") == ["the 3/3 erased", "et 2/2 intact"]
  expect word_list("⟦[the-\n] et⟧") == ["the 0/3 supplied", "et 2/2 erased"]
  expect word_list("⟦[the-\n] ---⟧") == ["the 0/3 supplied"]
  expect word_list("⟦the-\n[vacat] atro⟧") == ["theatro 7/7 erased"]
}
