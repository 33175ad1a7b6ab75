// The faults for which an edition is refused.
import ./bracket_kinds { Bracket }

// A position in the input file. Both numbers start at 1, and a column counts characters.
pub data Place { row: Int, column: Int }

pub data Problem { place: Place, reason: Reason }

pub type Reason =
  | unknown_mark(Char)
  | stray_accent
  | accented_ligature
  | underlined_letter
  | stray_dash
  | hyphen_or_gap
  | dangling_hyphen
  | unfinished_word
  | unclear_number
  | gap_out_of_range
  | never_closed(Bracket)
  | never_opened(Bracket)
  | already_open(Bracket)
  | misnested(inner: Bracket, outer: Bracket)
  | lost_lines_inside_round
  | no_letter_inside(Bracket)
  | gap_inside(Bracket)

pub fn Reason.message(self) -> Text {
  match self {
    :unknown_mark(mark) => "{describe(mark)} isn't one of the marks that this program reads"
    :stray_accent => "this accent or dot isn't attached to a letter"
    :accented_ligature =>
      "a dot or an accent on a ligature could be on any of its letters; write them separately"
    :underlined_letter => "underlined letters aren't read; put lost letters in square brackets"
    :stray_dash => "a single dash has to end a line, as in the-, or be a gap, as in [-]"
    :hyphen_or_gap => "this dash could be a hyphen or a gap; put a hyphen before the bracket and open that on the next line, as in mi- and then [mus], or write a gap as mi[---"
    :dangling_hyphen => "no line follows this hyphen; if the rest is lost, add a line of [---]"
    :unfinished_word =>
      "the next line doesn't carry on this word; if the rest is lost, begin it with [---]"
    :unclear_number => "a number is only read as the length of a gap, as in [c.5] or [..5..]"
    :gap_out_of_range => "a gap's length has to be from 1 to {u32.max_value()}"
    :never_closed(bracket) => "this '{bracket.opening}' is never closed"
    :never_opened(bracket) => "this '{bracket.closing}' closes nothing"
    :already_open(bracket) => "this '{bracket.opening}' is inside another '{bracket.opening}'"
    :misnested(inner, outer) => "{inner.noun} can't be inside {outer.pair_noun}"
    :lost_lines_inside_round => "lost lines can't be inside parentheses"
    :no_letter_inside(bracket) => "these {bracket.pair_noun} have to hold a letter"
    :gap_inside(bracket) => "these {bracket.pair_noun} can't hold a gap, a trace or lost lines"
  }
}

fn describe(mark: Char) -> Text {
  code = "U+{Int(mark).hex(4).upper_ascii()}"
  if mark.is_unsafe_to_print() { code } else { "'{mark}' ({code})" }
}
