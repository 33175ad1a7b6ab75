// How each mark may be written, for the scanner's claims. The scanner doesn't run any of this, and
// what looks like a copy of its code is kept apart on purpose. The two share only the classes of
// characters in letters.stet, and the table of ligatures in ligatures.stet.
import ./bracket_kinds { Bracket }
import ./extent { Extent }
import ./letters { is_accent, is_apostrophe, is_letter, is_space }
import ./ligatures { spelled_out }
import ./marks { Mark, Token }
import ./scanner { Row }

// A dash of any kind, or an ellipsis.
pub spec fn is_stroke(c: Char) -> Bool { c is '-' | '\u{2010}'..='\u{2015}' | '\u{2212}' | '…' }

// The only letters that a gap takes in are those of "c." and "ca.", and the only brackets are those
// of "(?)".
pub spec fn is_gap_character(text: [Char], at: Int) -> Bool {
  0 <= at < text.size and match text[at] {
    'c' => text.get(at + 1) == '.' or (text.get(at + 1) == 'a' and text.get(at + 2) == '.')
    'a' => text.get(at - 1) == 'c' and text.get(at + 1) == '.'
    '.' | '+' | '0'..='9' => true
    other => is_stroke(other) or is_query_character(text, at)
  }
}

// A space, a "?", or a parenthesis of "(?)".
pub spec fn is_query_character(text: [Char], at: Int) -> Bool {
  0 <= at < text.size and match text[at] {
    '(' => text.get(at + 1) == '?' and text.get(at + 2) == ')'
    ')' => text.get(at - 1) == '?' and text.get(at - 2) == '('
    other => other == '?' or is_space(other)
  }
}

// From `start` to `end`, there's nothing but spaces, "?" and whole "(?)".
pub spec fn are_queries(chars: [Char], start: Int, end: Int) -> Bool {
  0 <= start <= end <= chars.size and every at in start..end {
    match chars[at] {
      '(' => at + 2 < end and chars[at + 1] == '?' and chars[at + 2] == ')'
      ')' => at - 2 >= start and chars[at - 1] == '?' and chars[at - 2] == '('
      other => other == '?' or is_space(other)
    }
  }
}

spec fn has_stroke(text: [Char]) -> Bool { text.any(c => is_stroke(c)) }
spec fn has_digit(text: [Char]) -> Bool { text.any(c => c.is_digit()) }
spec fn is_queried(text: [Char]) -> Bool { text.has('.') and text.has('?') }

// Nothing but dots and + signs, with any spaces between them.
spec fn is_countable(text: [Char]) -> Bool {
  text.any(c => c is '.' | '+') and text.all(c => c is '.' | '+' or is_space(c))
}

// A "c." comes before the number, and no gap of unknown length is on either side of it. Strokes on
// both sides are only decoration.
spec fn is_estimate(text: [Char]) -> Bool {
  first = text.find_where(c => c.is_digit()) else return false
  before = text[..first]
  after = text[first..]
  before.has('c')
    and has_stroke(before) == has_stroke(after)
    and not is_queried(before)
    and not is_queried(after)
}

pub spec fn is_extent_of(extent: Extent, written: [Char]) -> Bool {
  match extent {
    :exactly(count) if has_digit(written) =>
      count > 0 and written.all(c => c == '.' or c.is_digit() or is_space(c))
    :exactly(count) => is_countable(written) and count == written.count(c => c is '.' | '+')
    :about(count) => count > 0 and is_estimate(written)
    :unknown => not is_countable(written) and not is_estimate(written)
  }
}

pub spec fn is_gap(extent: Extent, written: [Char]) -> Bool {
  is_extent_of(extent, written) and every at in 0..written.size { is_gap_character(written, at) }
}

spec fn is_ascii(written: [Char], word: Str) -> Bool {
  written.size == word.size and every at in 0..word.size { Int(written[at]) == Int(word[at]) }
}

// Nothing, or else "c." or "ca." with only a number, queries and spaces. So a blank never takes in
// a dash, a trace, or a dot that stands for a letter.
pub spec fn is_optional_size(text: [Char]) -> Bool {
  opaque
  (text.size == 0 or text.has('c')) and every at, c in text {
    is_gap_character(text, at)
      and not is_stroke(c)
      and c != '+'
      and (c != '.' or text.get(at - 1) is some('c' | 'a'))
  }
}

pub spec fn is_blank_word(written: [Char]) -> Bool {
  is_ascii(written, "vacat") or is_ascii(written, "vac.") or is_ascii(written, "vac")
}

// It's like "(vac.)" or "(vac. c.3)", and its word ends at `end`.
pub spec fn is_enclosed_blank(written: [Char], end: Int) -> Bool {
  1 <= end < written.size
    and written is ['(', .., ')']
    and is_blank_word(written[1..end])
    and is_optional_size(written[end..written.size - 1])
}

pub spec fn is_blank(written: [Char]) -> Bool {
  opaque
  is_blank_word(written) or any end in 1..written.size { is_enclosed_blank(written, end) }
}

// A blank ends at `end`, and anything after that is its size.
pub spec fn is_sized_blank(written: [Char], end: Int) -> Bool {
  0 <= end <= written.size and is_blank(written[..end]) and is_optional_size(written[end..])
}

spec fn is_one_of(written: [Char], choices: [Char]) -> Bool {
  written.size == 1 and choices.has(written[0])
}

pub spec fn opens(c: Char, bracket: Bracket) -> Bool {
  match bracket {
    :erasure => c is '\u{27e6}' | '\u{301a}'
    :square => c == '['
    :omission => c is '<' | '\u{27e8}' | '\u{2329}' | '\u{3008}'
    :surplus => c == '{'
    :round => c == '('
  }
}

pub spec fn closes(c: Char, bracket: Bracket) -> Bool {
  match bracket {
    :erasure => c is '\u{27e7}' | '\u{301b}'
    :square => c == ']'
    :omission => c is '>' | '\u{27e9}' | '\u{232a}' | '\u{3009}'
    :surplus => c == '}'
    :round => c == ')'
  }
}

pub spec fn closes_any(c: Char) -> Bool {
  closes(c, :erasure)
    or closes(c, :square)
    or closes(c, :omission)
    or closes(c, :surplus)
    or closes(c, :round)
}

pub spec fn ends_share(c: Char) -> Bool {
  claim result == (closes(c, :square) or closes(c, :erasure))
  claim if result { not is_space(c) }

  c is ']' | '\u{27e7}' | '\u{301b}'
}

pub spec fn is_written_as(mark: Mark, written: [Char]) -> Bool {
  opaque
  match mark {
    :letter(_) => written.size > 0
      and is_letter(written[0])
      and every c in written[1..] { is_accent(c) }
    :gap(extent) => is_gap(extent, written)
      or (extent is :unknown and is_filler(written) and unclosed(written, :round) == 0)
    :open(bracket) => written.size == 1 and opens(written[0], bracket)
    :close(bracket) => written.size == 1 and closes(written[0], bracket)
    :apostrophe(c) => written == [c] and is_apostrophe(c)
    :remark(_) =>
      is_one_of(written, ['?', '!']) or is_ascii(written, "(sic)") or is_ascii(written, "(sic!)")
    :blank => any end in 0..=written.size { is_sized_blank(written, end) }
    :space => written.size == 0 or (written.size == 1 and is_space(written[0]))
    :padding => false  // The scanner reads it as a space.
    :interpunct => is_one_of(written, ['\u{b7}', '\u{387}', '∙', '•'])
    :punctuation(_) => is_one_of(written, ['.', ',', ';', ':', '\u{37e}', '\u{b7}', '\u{387}'])
    :hyphen => is_one_of(written, ['-', '\u{2010}', '\u{2011}'])
    :line_end => written == ['\n']
  }
}

pub proof fn no_gap_is_empty(token: Token) {
  require is_written_as(token.mark, token.written)

  claim token.mark is not :gap(:exactly(0))
}

pub spec fn are_well_written(tokens: [Token]) -> Bool {
  every token in tokens { is_written_as(token.mark, token.written) }
}

pub spec fn text_of_tokens(tokens: [Token]) -> [Char] { tokens.flat_map(token => token.written) }

// A row without the spaces at its ends, and then a line end. A blank row is nothing.
pub spec fn text_of_row(chars: [Char]) -> [Char] {
  first = chars.find_where(c => not is_space(c)) else return []
  last = chars.find_last_where(c => not is_space(c)) else return []
  chars[first..last + 1] + ['\n']
}

spec fn is_dash(c: Char) -> Bool { is_stroke(c) and c != '…' }

// The only characters that aren't read are a "?" or a "(?)" that ends a row of bare dashes.
pub spec fn without_query_on_dashes(row: [Char]) -> [Char] {
  start = row.find_where(c => not is_space(c) and not is_dash(c)) else return row
  last = row.find_last_where(c => not is_space(c)) else return row
  is_query = start <= last and row[start..last + 1] is ['?'] | ['(', '?', ')']
  if is_query and row[..start].any(c => is_dash(c)) { row[..start] } else { row }
}

pub spec fn text_of_rows(rows: [Row]) -> [Char] {
  rows.flat_map(
    row => text_of_row(without_query_on_dashes(spelled_out(row.text.chars.remaining())))
  )
}

// From `start` to a closing bracket or the end of the row, there's only filler, which leaves no
// parenthesis open.
pub spec fn is_empty_share(chars: [Char], start: Int, end: Int) -> Bool {
  0 <= start <= end <= chars.size
    and (end == chars.size or ends_share(chars[end]))
    and is_filler(chars[start..end])
    and unclosed(chars[start..end], :round) == 0
}

pub spec fn unclosed(text: [Char], bracket: Bracket) -> Int {
  text.count(c => opens(c, bracket)) - text.count(c => closes(c, bracket))
}

// The first `count` characters of a gap leave a bracket open only if they end inside a "(?)".
pub proof fn gap_closes_its_brackets(text: [Char], count: Int, bracket: Bracket) {
  require 0 <= count <= text.size
  require every at in 0..text.size { is_gap_character(text, at) }

  spec is_in_doubt = text.get(count - 1) == '(' or text.get(count - 2) == '('
  claim unclosed(text[..count], bracket) == if bracket is :round and is_in_doubt { 1 } else { 0 }

  if count > 0 {
    gap_closes_its_brackets(text, count - 1, bracket)
    prove is_gap_character(text, count - 1)
    prove count < 2 or is_gap_character(text, count - 2)
    prove count < 3 or is_gap_character(text, count - 3)
  }
}

proof fn size_closes_its_brackets(text: [Char], bracket: Bracket) {
  require is_optional_size(text)

  claim unclosed(text, bracket) == 0

  gap_closes_its_brackets(text, text.size, bracket)
}

pub proof fn blank_closes_its_brackets(written: [Char], bracket: Bracket) {
  require is_written_as(:blank, written)

  claim unclosed(written, bracket) == 0

  prove every end in 0..=written.size {
    if is_sized_blank(written, end) { unclosed(written, bracket) == 0 }
  } by {
    spec blank = written[..end]
    size_closes_its_brackets(written[end..], bracket)
    prove every word_end in 1..blank.size {
      if is_enclosed_blank(blank, word_end) { unclosed(blank, bracket) == 0 }
    } by {
      size_closes_its_brackets(blank[word_end..blank.size - 1], bracket)
    }

    prove unclosed(blank, bracket) == 0
  }
}

// The word may have a ? or a ! on it.
pub spec fn ends_in_word(text: [Char]) -> Bool {
  at = text.find_last_where(c => c is not '?' | '!') else return false
  last = text[at]
  closes_any(last) or last == '+' or is_letter(last) or is_accent(last) or is_apostrophe(last)
}

// A hyphen comes straight after a word, and only closing brackets follow it on its row. After a dot
// nothing may follow, since the dash in [..-] is part of the gap.
pub spec fn may_be_hyphen_at(chars: [Char], at: Int) -> Bool {
  0 < at < chars.size
    and chars[at] is '-' | '\u{2010}' | '\u{2011}'
    and (every later in at + 1..chars.size { closes_any(chars[later]) })
    and if chars[at - 1] == '.' { at == chars.size - 1 } else { ends_in_word(chars[..at]) }
}

// What's before `at` ends like "-(?)" or "c.5 (?)!".
pub spec fn follows_queried_part(chars: [Char], at: Int) -> Bool {
  at <= chars.size and any part in 0..at - 1 {
    (chars[part] is '.' | '0'..='9' or is_stroke(chars[part]))
      and every later in part + 1..at { chars[later] == '!' or is_query_character(chars, later) }
  }
}

// The character at `at` is the last of a row that ends like "t..(?)-".
pub spec fn ends_row_after_doubted_dots(chars: [Char], at: Int) -> Bool {
  at == chars.size - 1 and chars is [.., '.', '.', '(', '?', ')', _]
}

// A dash that may be a hyphen is sure to be one, unless it may belong to a gap, as in [-(?)-]. The
// one that ends the row "t..(?)-" never does.
pub spec fn must_be_hyphen_at(chars: [Char], at: Int) -> Bool {
  may_be_hyphen_at(chars, at)
    and (not follows_queried_part(chars, at) or ends_row_after_doubted_dots(chars, at))
}

pub spec fn may_have_hyphen_in(chars: [Char], start: Int, end: Int) -> Bool {
  any at in start..end { may_be_hyphen_at(chars, at) }
}

pub spec fn must_have_hyphen_in(chars: [Char], start: Int, end: Int) -> Bool {
  any at in start..end { must_be_hyphen_at(chars, at) }
}

pub spec fn ends_in_hyphen(tokens: [Token]) -> Bool {
  last = tokens.last() else return false
  last.mark is :hyphen or (last.mark is :close(_) and ends_in_hyphen(tokens[..tokens.size - 1]))
}

pub spec fn is_at_line_start(tokens: [Token]) -> Bool {
  tokens.size == 0 or tokens[tokens.size - 1].mark is :line_end
}

pub spec fn ends_in_added_space(tokens: [Token]) -> Bool {
  tokens.last() is some(last) and last.mark is :space and last.written.size == 0
}

// Nothing divides a word between its hyphen and the next line's first mark. Any other line end has
// a space added before it, and a space is added nowhere else.
pub spec fn divides_rightly(before: [Token], next: Mark) -> Bool {
  if ends_in_hyphen(before) {
    next is :close(_) | :line_end
  } else {
    (next is :line_end) == ends_in_added_space(before)
      and not (next is :space and is_at_line_start(before))
  }
}

pub spec fn are_divided_rightly(tokens: [Token]) -> Bool {
  every at, token in tokens { divides_rightly(tokens[..at], token.mark) }
}

// The rest of a share has only spaces, ?, ! and pairs of parentheses around those. `in_round` says
// that such a pair is open at `at`.
pub spec fn has_empty_share_at(chars: [Char], at: Int, in_round: Bool) -> Bool {
  decreases chars.size - at

  if not (0 <= at < chars.size) { return not in_round }
  match chars[at] {
    c if ends_share(c) => not in_round
    '(' => not in_round and has_empty_share_at(chars, at + 1, true)
    ')' => in_round and has_empty_share_at(chars, at + 1, false)
    other => (other is '?' | '!' or is_space(other)) and has_empty_share_at(chars, at + 1, in_round)
  }
}

pub proof fn spaces_fill_no_share(chars: [Char], end: Int) {
  require 0 <= end <= chars.size and every at in 0..end { is_space(chars[at]) }

  claim has_empty_share_at(chars, 0, false) == has_empty_share_at(chars, end, false)

  if end > 0 { spaces_fill_no_share(chars, end - 1) }
}

pub spec fn is_filler(written: [Char]) -> Bool {
  every c in written { c is '?' | '!' | '(' | ')' or is_space(c) }
}

pub spec fn leaves_open(text: [Char], bracket: Bracket) -> Bool {
  text.find_last_where(c => opens(c, bracket) or closes(c, bracket)) is some(at)
    and opens(text[at], bracket)
}

// Square brackets and erasures are opened and closed by their own marks alone.
pub proof fn frame_after_token(before: [Char], token: Token, frame: Bracket) {
  require frame is :square | :erasure and is_written_as(token.mark, token.written)

  claim leaves_open(before + token.written, frame)
    == (token.mark == :open(frame) or (leaves_open(before, frame) and token.mark != :close(frame)))

  prove if token.mark is not :open(_) | :close(_) {
    every c in token.written { not opens(c, frame) and not closes(c, frame) }
  }
}

// A line's share of square brackets or an erasure begins here. One that carries on a hyphenated
// word is left out, since it may be empty.
pub spec fn is_at_share_start(tokens: [Token]) -> Bool {
  last = tokens.last() else return false
  match last.mark {
    :open(:square | :erasure) => true
    :line_end => (leaves_open(text_of_tokens(tokens), :square)
        or leaves_open(text_of_tokens(tokens), :erasure))
      and not ends_in_hyphen(tokens[..tokens.size - 1])
    else => false
  }
}

// Since such a share began, there has been only filler, and no gap. `in_round` says that a pair of
// parentheses is still open.
pub spec fn ends_in_empty_share(tokens: [Token], in_round: Bool) -> Bool {
  last = tokens.last() else return false
  before = tokens[..tokens.size - 1]
  match last.mark {
    :open(:round) => in_round and ends_in_empty_share(before, false)
    :close(:round) => not in_round and ends_in_empty_share(before, true)
    :space | :remark(_) => is_filler(last.written) and ends_in_empty_share(before, in_round)
    else => not in_round and is_at_share_start(tokens)
  }
}

// If the share that's being read is empty so far, its row has more for it from `at` on.
pub spec fn will_fill_share(tokens: [Token], chars: [Char], at: Int) -> Bool {
  not (ends_in_empty_share(tokens, false) and has_empty_share_at(chars, at, false))
    and not (ends_in_empty_share(tokens, true) and has_empty_share_at(chars, at, true))
}

// That stays true past any mark which doesn't begin a share.
pub proof fn share_after_token(before: [Token], token: Token, chars: [Char], at: Int, end: Int) {
  require 0 <= at < end <= chars.size and token.written == chars[at..end]
  require is_written_as(token.mark, token.written) and will_fill_share(before, chars, at)

  claim token.mark is :open(:square | :erasure) | :line_end
    or will_fill_share(before + [token], chars, end)
}

pub spec fn is_implied_gap(token: Token) -> Bool {
  token.mark is :gap(_) and is_filler(token.written)
}

pub spec fn ends_in_implied_gap(tokens: [Token]) -> Bool {
  tokens.last() is some(last) and is_implied_gap(last)
}

// No share ends while it's empty, and a gap that isn't written out is always a whole share.
pub spec fn fills_shares(before: [Token], next: Token) -> Bool {
  (next.mark is not :close(:square | :erasure) | :line_end
      or not ends_in_empty_share(before, false))
    and (not is_implied_gap(next) or (next.mark is :gap(:unknown) and is_at_share_start(before)))
    and (not ends_in_implied_gap(before)
      or next.mark is :close(:square | :erasure)
      or (next.mark is :space and next.written.size == 0))
}

pub spec fn are_shares_filled(tokens: [Token]) -> Bool {
  every at, token in tokens { fills_shares(tokens[..at], token) }
}
