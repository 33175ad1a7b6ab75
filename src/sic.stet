// Reads the editor's remarks "(sic)" and "(sic!)". The second is a remark wherever it stands, but
// in the middle of a word, as in "mu(sic)us", the first is an expansion.
import ./blanks
import ./bracket_kinds { Bracket, closed_by, opened_by }
import ./context { Context }
import ./conventions { is_written_as, must_have_hyphen_in }
import ./letters { starts_with }
import ./marks { Mark, Token, last_solid_mark }
import ./ordinary_marks

pub table Spelling | written: Str {
  plain            | "(sic)"
  exclaimed        | "(sic!)"
}

pub fn spelling_at(chars: [Char], at: Size) -> Spelling? {
  if chars[at] != '(' { return none }
  Spelling.all.first_where(spelling => starts_with(chars[at..], spelling.written))
}

// Returns the remark that starts at `at`, if one does, and where it ends.
pub fn read(before: [Token], chars: [Char], at: Size, context: Context) -> (Mark, Size)? {
  claim if result is some((mark, end)) {
    at < end <= chars.size and mark is :remark(_) and is_written_as(mark, chars[at..end])
  }

  claim if result is some((_, end)) { chars[at] == '(' and not must_have_hyphen_in(chars, at, end) }

  spelling = try spelling_at(chars, at)
  end = at + spelling.written.size
  if spelling is :plain and is_inside_word(before, chars, end, context) { return none }
  (:remark(spelling.written), end)
}

// What ends at `end` has a letter straight after it, or else has letters on both sides of it, past
// any hyphens or brackets but parentheses. Those of a blank don't count.
fn is_inside_word(before: [Token], chars: [Char], end: Size, context: Context) -> Bool {
  (at, inside) = skip_brackets(chars, end, context)
  if at == chars.size or blanks.is_unjoined_at(before, chars, at, inside) { return false }
  if letters.is_letter(chars[end]) { return true }
  (mark, _) = ordinary_marks.read(chars, at) catch _ { return false }  // The scanner reports it.
  mark is :letter(_) | :hyphen and last_solid_mark(before) is some(:letter(_) | :hyphen)
}

// Skips the brackets that close at `start`, and then those that open, apart from parentheses.
// Returns where they end, and the context there.
fn skip_brackets(chars: [Char], start: Size, before: Context) -> (Size, Context) {
  var at = start, context = before
  for bracket in reverse Bracket.all {
    if bracket is not :round and at < chars.size and closed_by(chars[at]) == bracket {
      context = context.after(:close(bracket))
      at += 1
    }
  }

  for bracket in Bracket.all {
    if bracket is not :round and at < chars.size and opened_by(chars[at]) == bracket {
      context = context.after(:open(bracket))
      at += 1
    }
  }

  (at, context)
}
