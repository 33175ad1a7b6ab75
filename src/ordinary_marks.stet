// Reads a single mark. The letters of "vacat" and "(sic)" are taken like any others here, so the
// scanner asks blanks.stet and sic.stet first.
import ./bracket_kinds { closed_by, is_closing, opened_by }
import ./context { Context }
import ./conventions { is_written_as, must_have_hyphen_in }
import ./gaps
import ./hyphens
import ./letters { Letter, is_space, skip_spaces }
import ./marks { Mark }
import ./problem { Reason }

// Returns the mark that starts at `at`, and where it ends.
pub fn read(chars: [Char], at: Size, context: Context = Context {}) -> (Mark, Int) {
  claim if succeeds {
    at < result.1 <= chars.size and is_written_as(result.0, chars[at..result.1])
  }

  claim if succeeds and must_have_hyphen_in(chars, at, result.1) { result.0 is :hyphen }
  claim if succeeds and result.0 is :hyphen { conventions.may_be_hyphen_at(chars, at) }
  claim if succeeds {
    (result.0 is :close(:square | :erasure)) == conventions.ends_share(chars[at])
      and (result.0 is :close(:round)) == (chars[at] == ')')
      and (result.0 is :close(_)) == conventions.closes_any(chars[at])
  }

  claim if succeeds and result.0 is :gap(_) { not conventions.is_filler(chars[at..result.1]) }
  claim if succeeds {
    result.0 is not :blank | :line_end and (result.0 is not :space or is_space(chars[at]))
  }

  if chars[at] == '.' and ends_clause(chars, at, context) { return (:punctuation('.'), at + 1) }
  if hyphens.is_hyphen(chars, at, context) { return (:hyphen, at + 1) }

  // The ? in "lo?..", "lo!?.." or "vac.?.." is a remark, and not a part of the gap.
  if gaps.queries_dots(chars, at) and context.follows_word_or_blank(chars, at) {
    return (:remark("?"), at + 1)
  }

  if gaps.scan(chars, at) is some((extent, end)) { return (:gap(extent), end) }

  c = chars[at]
  if letters.is_letter(c) {
    var end = at + 1
    while end < chars.size and letters.is_accent(chars[end]) { end += 1 }
    letter = Letter.read(chars[at..end]) else fail Reason.underlined_letter
    return (:letter(letter), end)
  }

  mark: Mark = match c {
    _ if opened_by(c) is some(bracket) => :open(bracket)
    _ if closed_by(c) is some(bracket) => :close(bracket)
    _ if letters.is_apostrophe(c) => :apostrophe(c)
    '?' | '!' => :remark("{c}")
    ',' | ';' | ':' => :punctuation(c)
    '\u{37e}' => :punctuation(';')  // the Greek question mark
    '\u{b7}' | '\u{387}' if context.is_greek() and ends_clause(chars, at, context) =>
      :punctuation('\u{b7}')
    '\u{b7}' | '\u{387}' | '∙' | '•' => :interpunct
    _ if is_space(c) => :space
    _ if letters.is_accent(c) => fail Reason.stray_accent
    else => fail Reason.unknown_mark(c)
  }

  (mark, at + 1)
}

// A dot is punctuation if it comes straight after a word and before a space, as in "fecit. " or
// "[fecit.] ". Anywhere else, it stands for a letter, or for an interpunct if it's raised.
fn ends_clause(chars: [Char], at: Size, context: Context) -> Bool {
  if not context.follows_word_or_blank(chars, at) { return false }
  var after = at + 1
  while chars.get(after) is some(c) and (is_closing(c) or c is ',' | ';' | ':') { after += 1 }
  next = skip_spaces(chars, after)
  if next == chars.size { return true }

  // The first dot in "lo. .s" is a part of the gap.
  starts_gap = after == at + 1
    and chars[at] == '.'
    and chars[next] == '.'
    and not gaps.divides_dots(chars, after, next)
  next > after and not starts_gap
}
