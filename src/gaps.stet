// Reads the ways to write a gap: ... for three letters, c.5 for about five, and --- for any number.
import ./bracket_kinds { Bracket, closed_by, closes_frame, is_closing, is_opening, opens_frame }
import ./conventions { is_extent_of, is_gap, is_gap_character, must_have_hyphen_in }
import ./extent { Extent }
import ./hyphens
import ./letters { is_space, skip_spaces }
import ./problem { Reason }
import ./queries { doubt_size, is_doubt, skip_doubts, skip_queries }

pub fn is_dash(c: Char) -> Bool { c is '-' | '\u{2010}'..='\u{2015}' | '\u{2212}' }

// The characters that a gap is built from, with any queries and spaces between them.
pub fn is_part(c: Char) -> Bool { c is '.' | '…' or is_dash(c) or c.is_digit() }

// Returns the gap that starts at `at` and where it ends, or none if no gap starts there. The
// caller has ruled out a hyphen at `at`, and a ? that's a remark on a word.
pub fn scan(chars: [Char], at: Size) -> (Extent, Int)? {
  claim if succeeds and result is some((extent, end)) {
    at < end <= chars.size
      and is_gap(extent, chars[at..end])
      and not conventions.is_filler(chars[at..end])
      and not must_have_hyphen_in(chars, at + 1, end)
  }

  // A gap that's padded on both sides is read whole, so the dash in [ - ] is a gap, and the ? in
  // [ ? c.5 ] is a part of one. spacing.stet finds any other padding.
  if at > 0 and opens_frame(chars[at - 1]) and is_space(chars[at]) {
    first = skip_spaces(chars, at)
    start = if is_doubt(chars, first) { first } else { skip_queries(chars, first) }
    end = notation_end(chars, start)
    bracket = skip_spaces(chars, end)
    is_closed = bracket < chars.size and closes_frame(chars[bracket])
    if end == start or bracket == end or not is_closed { return none }
    prove is_space(chars[end]) and not conventions.may_be_hyphen_at(chars, start)
    return (measure(chars[at..bracket]), bracket)
  }

  end = notation_end(chars, at)
  if end == at { return none }
  if end == at + 1 and is_dash(chars[at]) and not touches_bracket(chars, at) {
    fail Reason.stray_dash
  }

  (measure(chars[at..end]), end)
}

// Finds the end of a "c.5", a "c.5?" or a "ca. ?" that would be a whole gap, with no dashes or
// dots.
pub fn bare_estimate_end(chars: [Char], start: Size) -> Size? {
  claim if result is some(end) {
    start < end <= chars.size and conventions.is_optional_size(chars[start..end])
  }

  if start == chars.size { return none }
  var at = skip_spaces(chars, try circa_end(chars, start))
  while at < chars.size and chars[at].is_digit() { at += 1 }
  end = notation_end(chars, start)
  if end <= skip_queries(chars, at) { end } else { none }
}

// A row of bare dashes means the same with a "?" or a "(?)" at its end, so that's cut off.
pub fn without_query_on_dashes(row: [Char]) -> [Char] {
  claim result == conventions.without_query_on_dashes(row)

  start = row.find_where(c => not is_space(c) and not is_dash(c)) else return row
  if not row[..start].any(c => is_dash(c)) { return row }
  last = row.find_last_where(c => not is_space(c)) else panic("there's a dash")
  if row[start..last + 1] is ['?'] | ['(', '?', ')'] { row[..start] } else { row }
}

// A line's share of square brackets or an erasure is a gap of unknown length if it holds nothing
// but spaces, ?, ! and pairs of parentheses around those. Returns where the share that begins at
// `start` ends, if it's like that.
pub fn empty_share_end(chars: [Char], start: Size) -> Size? {
  require start <= chars.size

  claim (result is not none) == conventions.has_empty_share_at(chars, start, false)
  claim if result is some(end) {
    conventions.is_empty_share(chars, start, end) and not must_have_hyphen_in(chars, start, end)
  }

  var end = start, in_round = false
  while end < chars.size and not closes_frame(chars[end]) {
    invariant conventions.unclosed(chars[start..end], :round) == if in_round { 1 } else { 0 }
    invariant conventions.has_empty_share_at(chars, start, false)
      == conventions.has_empty_share_at(chars, end, in_round)

    match chars[end] {
      '(' if not in_round => in_round = true
      ')' if in_round => in_round = false
      other => if other is not '?' | '!' and not is_space(other) { return none }
    }

    end += 1
  }

  if in_round { none } else { end }
}

// A single dash is a gap in [-] or [- locus], but anywhere else it may be a hyphen.
fn touches_bracket(chars: [Char], at: Size) -> Bool {
  (chars.get(at - 1) is some(before) and is_opening(before))
    or (chars.get(at + 1) is some(after) and is_closing(after))
}

// Finds the end of a run of + signs, or else of dots, dashes and numbers, which may have spaces and
// doubts between them.
fn notation_end(chars: [Char], start: Size) -> Size {
  require start <= chars.size

  claim start <= result <= chars.size
  claim not must_have_hyphen_in(chars, start + 1, result)
  claim result == start or not conventions.is_filler(chars[start..result])
  claim if start < chars.size and circa_end(chars, start) is not none { result > start }
  claim every at in 0..result - start { is_gap_character(chars[start..result], at) }

  var end = start, next = start
  while end < chars.size and chars[end] == '+' { end += 1 }
  if end > start { return end }

  spec var part = start  // the last dash, dot or digit
  while next < chars.size and not hyphens.is_hyphen_after_dot(chars, next) {
    invariant start <= end <= next <= chars.size and (end > start or next == start)
    invariant end == start
      or (start <= part < end
        and is_part(chars[part])
        and conventions.are_queries(chars, part + 1, end))
      or (chars[end - 1] == '?' and chars.get(next) == '.')
    invariant conventions.are_queries(chars, end, next)

    prove next == start or not conventions.must_be_hyphen_at(chars, next)

    c = chars[next]
    if is_part(c) or (c == '?' and (next > start or queries_dots(chars, next))) {
      end = next + 1
      spec part = if is_part(c) { next } else { part }
    } else {
      end = circa_end(chars, next) else break
      spec part = if chars[next + 1] == 'a' { next + 2 } else { next + 1 }
    }

    spaces_end = skip_spaces(chars, end)
    if spaces_end > end and divides_dots(chars, end, spaces_end) { break }
    next = skip_doubts(chars, end)
  }

  end
}

// A ? may begin a gap if dots follow it, as in [?...].
pub fn queries_dots(chars: [Char], at: Size) -> Bool {
  chars[at] == '?' and chars.get(skip_doubts(chars, at + 1)) == '.'
}

// [. . .] is one gap, but in [... ...] the editor knows where one lost word ends.
pub fn divides_dots(chars: [Char], space_start: Size, space_end: Size) -> Bool {
  chars.get(space_start - 1) == '.'
    and chars.get(space_end) == '.'
    and (chars.get(space_start - 2) == '.' or chars.get(space_end + 1) == '.')
}

// The dot is that of a "c." or a "ca." which is a part of a gap.
pub fn is_circa_dot(chars: [Char], dot: Size) -> Bool {
  require chars.get(dot) == '.'

  claim if result { chars.get(dot - 1) is some('c' | 'a') }

  any start in max(dot - "ca".size, 0)..dot { circa_end(chars, start) is not none }
}

// Finds the end of the "c." or "ca." that comes before a number, or of one with its query.
fn circa_end(chars: [Char], at: Size) -> Size? {
  if chars[at] != 'c' or follows_letter(chars, at) { return none }
  dot = if chars.get(at + 1) == 'a' { at + 2 } else { at + 1 }
  if chars.get(dot) != '.' { return none }
  next = skip_spaces(chars, dot + 1)
  match try chars.get(next) {
    '0'..='9' => dot + 1
    '?' => next + 1
    else => if is_doubt(chars, next) { next + doubt_size } else { none }
  }
}

// The c in "[lo]c." or "⟦[lo]⟧c." belongs to its word, just as in "loc.".
fn follows_letter(chars: [Char], at: Size) -> Bool {
  var last = at - 1
  for bracket in Bracket.all {
    if bracket is not :round and last >= 0 and closed_by(chars[last]) == bracket { last -= 1 }
  }

  chars.get(last) is some(c) and (letters.is_letter(c) or letters.is_accent(c))
}

fn measure(written: [Char]) -> Extent {
  proved require written.any(c => not is_space(c))

  claim if succeeds { is_extent_of(result, written) }

  // A gap is only ever refused for its number.
  claim if not written.any(c => c.is_digit()) { succeeds }

  first = written.find_where(c => c.is_digit()) else {
    is_counted = written.all(c => c is '.' | '+' or is_space(c))
    return if is_counted { :exactly(written.count(c => c is '.' | '+')) } else { :unknown }
  }

  end = first + (written[first..].find_where(c => not c.is_digit()) else written.size - first)
  before = written[..first]
  after = written[end..]
  if after.any(c => c.is_digit()) { fail Reason.unclear_number }
  count = parse_count(written[first..end])

  // Dashes around an estimate only decorate it. On one side, they're a further gap, and so
  // is "c.?" or "..?" on either.
  if before.has('c') {
    if has_queried_dot(before) or has_queried_dot(after) { return :unknown }
    return if is_open_ended(before) == is_open_ended(after) { :about(count) } else { :unknown }
  }

  // A bare number is refused, since some databases write [3] for a gap of unknown length.
  if before.has('.') and after.has('.') and is_dots(before) and is_dots(after) {
    return :exactly(count)
  }

  fail Reason.unclear_number
}

fn is_dots(written: [Char]) -> Bool { written.all(c => c == '.' or is_space(c)) }
fn is_open_ended(written: [Char]) -> Bool { written.any(c => is_dash(c) or c == '…') }
fn has_queried_dot(written: [Char]) -> Bool { written.has('.') and written.has('?') }

fn parse_count(digits: [Char]) -> u32 {
  number = letters.text_of(digits).to_int() else fail Reason.gap_out_of_range
  if not (1 <= number <= u32.max_value()) { fail Reason.gap_out_of_range }
  u32(number)
}
