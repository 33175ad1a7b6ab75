import ./helpers
import ./words

fn graded(edited: Str) -> List<Text> {
  words.find(helpers.parse(edited)).map(word => {
    "{word.form} {word.tally.surviving}/{word.tally.width.figure()} {word.grade.name}"
  })
}

// Marks that add nothing to a word.
table Aside  | written: Str {
  space      | " "
  query      | "?"
  doubt      | "(?)"
  surprise   | "(!)"
  blank      | "(vac.)"
  lost_blank | "[(vac.)]"
}

table WordPart | opening: Str | rest: Str {
  clear        | ""           | "a"
  restored     | "["          | "a]"
  expanded     | "("          | "a)"
  traces       | ""           | "++"
  estimated    | "["          | "c.5]"
  unknown      | "["          | "- - -]"
}

test "a hyphenated word is listed as it would be on one line, whatever stands by the hyphen" (
  first: WordPart,
  before: List<Aside>,
  after: List<Aside>,
  second: WordPart,
  is_padded: Bool,
) {
  start = "in x{first.opening}{first.rest}"
  hyphen = if before.is_empty() { "-" } else { "{before.map(aside => aside.written).join("")}(?)-" }
  indent = after.map(aside => aside.written).join("")
  padding = if is_padded { " " } else { "" }
  expect graded("{start}{hyphen}\n{indent}{second.opening}{padding}{second.rest}y est")
    == graded("{start}{second.opening}{second.rest}y est")
}
