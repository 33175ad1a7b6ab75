// Reads an input file, which holds any number of inscriptions. A row such as "# Seat 12" starts
// one.
import unicode
import ./bracket_kinds { Bracket }
import ./brackets { Sign }
import ./conventions { text_of_tokens, unclosed }
import ./letters
import ./problem { Place, Problem }
import ./scanner { Row }
import ./spacing
import ./stone

pub type Inscription { pub readonly title: Text, pub readonly signs: List<Sign> }
  claim stone.ends_with_line_end(@signs)
  claim spacing.are_hyphens_carried_on(@signs)
  claim spacing.do_gaps_reach_brackets(@signs)
  claim every sign in @signs { sign.mark is not :gap(:exactly(0)) }

  // An omission takes no room, so it would hide a gap.
  claim every sign in @signs {
    if sign.mark is :gap(_) { not sign.in_omission }
  }

  // Parentheses take no room, so they would give lost lines a width of 0.
  claim every sign in @signs {
    if sign.line is none { not sign.in_round }
  }

// Each inscription that's refused has one problem, which is the first that was found in it.
pub data Edition { inscriptions: List<Inscription> = [], problems: List<Problem> = [] }

data Section { title: Str, rows: List<Row> = [], problem: Problem? = none }

// `file_name` is the title of an inscription that has none.
pub fn read(file_name: Str, text: Str) -> Edition {
  var edition = Edition {}
  for section in sections(text) {
    if section.problem is some(problem) {
      edition.problems.push(problem)
      continue
    }

    signs = signs_of(section.rows) catch problem {
      edition.problems.push(problem)
      continue
    }

    title = if section.title.is_empty() { file_name } else { section.title }
    edition.inscriptions.push(Inscription { title, signs })
  }

  edition
}

// The sign is taken to be in a kind of bracket just if `text` leaves one open.
spec fn is_enclosed_by(sign: Sign, text: [Char]) -> Bool {
  every bracket: Bracket { sign.is_in(bracket) == (unclosed(text, bracket) > 0) }
}

fn signs_of(rows: [Row]) -> List<Sign> {
  claim if succeeds {
    stone.ends_with_line_end(result) and spacing.are_hyphens_carried_on(result)
  }

  claim if succeeds { spacing.do_gaps_reach_brackets(result) }
  claim if succeeds {
    every sign in result { sign.mark is not :gap(:exactly(0)) }
  }

  claim if succeeds {
    every sign in result {
      if sign.mark is :gap(_) { not sign.in_omission }
    }
  }

  // What decides whether a letter survives is the brackets in the editor's text, on whatever line.
  claim if succeeds {
    scanner.scan(rows) returns tokens and result.size == tokens.size and every at, sign in result {
      (sign.mark == tokens[at].mark or (sign.mark is :padding and tokens[at].mark is :space))
        and is_enclosed_by(sign, text_of_tokens(tokens[..at + 1]))
    }
  }

  // A space only stops dividing words if it's by a hyphen or a gap.
  claim if succeeds {
    scanner.scan(rows) returns tokens
      and brackets.enclose(tokens) returns enclosed
      and spacing.is_padded_from(result, enclosed)
  }

  tokens = scanner.scan(rows)
  prove every count in 0..=tokens.size { brackets.has_brackets_of_text(tokens[..count]) } by {
    brackets.marks_keep_their_brackets(tokens[..count])
  }

  prove every token in tokens { token.mark is not :gap(:exactly(0)) } by {
    conventions.no_gap_is_empty(token)
  }

  var signs = brackets.enclose(tokens)
  spacing.mark_padding(edit signs)
  if spacing.unfinished_hyphen(signs) is some(at) {
    fail Problem { place: tokens[at].place, reason: :unfinished_word }
  }

  signs
}

fn sections(text: Str) -> List<Section> {
  var found = List<Section>()
  for index, line in text.lines() {
    trimmed = unicode.trim(line)
    if trimmed.strip_prefix("#") is some(title) {
      found.push(Section { title: unicode.trim(title), problem: heading_problem(index + 1, line) })
    } else if not trimmed.is_empty() {
      if found.is_empty() { found.push(Section { title: "" }) }
      found[found.size - 1].rows.push(Row { number: index + 1, text: line })
    }
  }

  found
}

// If a file's rows end with a lone CR or some other line break, its first heading would take them
// all as its title.
fn heading_problem(row: Int, heading: Str) -> Problem? {
  chars = heading.trim_end().char_list()
  at = try chars.find_where(c => letters.is_line_break(c))
  Problem { place: Place { row, column: at + 1 }, reason: :unknown_mark(chars[at]) }
}
