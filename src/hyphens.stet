// Decides whether a dash is a hyphen, which carries a word on to the next line. Any other dash is
// left to gaps.stet, and is refused here if it could have been meant as a hyphen.
import ./bracket_kinds { is_closing }
import ./context { Context }
import ./conventions { ends_row_after_doubted_dots, may_be_hyphen_at, must_be_hyphen_at }
import ./gaps
import ./letters { is_space }
import ./marks { Mark, Token }
import ./problem { Reason }
import ./queries { doubt_size, follows_doubt, skip_queries }

// A long dash is never a hyphen.
fn is_short_dash(c: Char) -> Bool { c is '-' | '\u{2010}' | '\u{2011}' }

// A short dash that has only closing brackets after it on its row.
pub fn is_last_dash(chars: [Char], at: Size) -> Bool {
  is_short_dash(chars[at]) and chars[at + 1..].all(c => is_closing(c))
}

// A row's last dash is a hyphen after a word, as in "the-", "[the]-" or "[the?-]", or after a dot.
pub fn is_hyphen(chars: [Char], at: Size, context: Context) -> Bool {
  claim if must_be_hyphen_at(chars, at) { result }
  claim if result { may_be_hyphen_at(chars, at) }

  // Only a gap or a blank before it can keep a dash that may be a hyphen from being one.
  claim if not context.follows_gap and not context.follows_blank {
    result == may_be_hyphen_at(chars, at)
  }

  is_last_dash(chars, at) and (context.follows_word(chars, at) or is_hyphen_after_dot(chars, at))
}

// After a dot, a hyphen has to end its row, since the dash in "[..-]" is a part of the gap. Doubts
// may come between, as in "t..(?)-". This is the only hyphen that a gap could run into.
pub fn is_hyphen_after_dot(chars: [Char], at: Size) -> Bool {
  claim if result { may_be_hyphen_at(chars, at) }
  claim if may_be_hyphen_at(chars, at) and chars[at - 1] == '.' { result }
  claim if may_be_hyphen_at(chars, at) and ends_row_after_doubted_dots(chars, at) { result }

  if at != chars.size - 1 or not is_short_dash(chars[at]) { return false }
  if chars.get(at - 1) == '.' { return true }

  var end = at
  while follows_doubt(chars, end) {
    invariant if ends_row_after_doubted_dots(chars, at) { end == at or end == at - doubt_size }

    last = chars[..end - doubt_size].find_last_where(c => not is_space(c)) else return false
    end = last + 1
  }

  // "c.(?)-" is one gap, as "c.?-" is.
  chars.get(end - 1) == '.' and not gaps.is_circa_dot(chars, end - 1)
}

// Some gaps are written so like a hyphen that nobody can tell which was meant. Returns why the mark
// from `at` to `end` is refused, if its row has only brackets, remarks, spaces and blanks after it.
pub fn refusal_at_row_end(
  before: [Token],
  mark: Mark,
  chars: [Char],
  at: Size,
  end: Size,
  context: Context,
) -> Reason? {
  is_lone_dash = mark is :gap(_) and is_short_dash(chars[at]) and end <= skip_queries(chars, at + 1)
  if not is_lone_dash { return none }
  if at == chars.size - 1 and opens_inside_word(before) { return :hyphen_or_gap }  // "mi[-"
  if context.follows_word_or_blank(chars, at) { return :stray_dash }               // "[the-] vacat"
  none
}

// The last marks are a letter and then the opening brackets that may hold a gap, as in "mi[".
fn opens_inside_word(before: [Token]) -> Bool {
  before.last_where(token => token.mark is not :open(:erasure | :square | :round))?.mark
    is some(:letter(_))
}
