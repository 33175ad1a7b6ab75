// The marks that an edition is written in, and how to read a single one.
import ./bracket_kinds { Bracket, closed_by, is_closing, opened_by, opens_frame }
import ./context { Context }
import ./conventions { has_hyphen_in, is_written_as }
import ./extent { Extent }
import ./gaps
import ./letters { Letter, is_space, skip_spaces }
import ./problem { Place, Reason }

pub type Mark =
  | letter(Letter)
  | gap(Extent)
  | open(Bracket)
  | close(Bracket)
  | apostrophe(Char)  // for an elision or a numeral, as in ἐπ’ or ιβʹ
  | remark(Text)      // the editor's ?, !, (sic) or (sic!)
  | blank             // a space that the mason left uncut, with any size that it's given
  | space
  | padding            // a space that divides no words, which spacing.stet decides
  | interpunct         // a point that the mason cut between words
  | punctuation(Char)  // the editor's
  | hyphen
  | line_end

pub fn Mark.divides_words(self) -> Bool { self is :space | :interpunct | :punctuation(_) }

// `line` is the number of the line on the stone, if it has one. `written` is the characters that
// the mark was read from, once any ligatures are spelled out.
pub data Token { mark: Mark, place: Place, line: Int?, written: ProofOnly<List<Char>> }

// Returns the mark that starts at `at`, and where it ends. A blank takes in the size after it.
pub fn read_mark(before: [Token], chars: [Char], at: Size, context: Context) -> (Mark, Size) {
  claim if succeeds {
    at < result.1 <= chars.size and is_written_as(result.0, chars[at..result.1])
  }

  (mark, end) = editor_word(before, chars, at, context) else next_mark(chars, at, context)
  if mark is :blank { (mark, skip_blank_size(chars, end, context)) } else { (mark, end) }
}

// Skips the " c.5" of "vacat c.5". In square brackets or an erasure, that's a gap.
fn skip_blank_size(chars: [Char], blank_end: Size, context: Context) -> Size {
  require blank_end <= chars.size

  claim blank_end <= result <= chars.size and conventions.is_optional_size(chars[blank_end..result])
  claim not has_hyphen_in(chars, blank_end, result)

  if context.in_square or context.in_erasure { return blank_end }
  gaps.bare_estimate_end(chars, skip_spaces(chars, blank_end)) else blank_end
}

// Recognizes the words that are the editor's own only in some places, where their letters mustn't
// be counted. Returns the mark, and where it ends.
fn editor_word(before: [Token], chars: [Char], at: Size, context: Context) -> (Mark, Size)? {
  claim if result is some((mark, end)) {
    at < end <= chars.size and mark is :remark(_) | :blank and is_written_as(mark, chars[at..end])
  }

  claim if result is some((:blank, end)) { conventions.is_blank(chars[at..end]) }
  claim if result is some((_, end)) { chars[at] is '(' | 'v' and not has_hyphen_in(chars, at, end) }

  // In the middle of a word, as in mu(sic)us, it's an expansion.
  if sic_remark(chars, at) is some((remark, end))
      and not is_inside_word(before, chars, end, context) {
    return (remark, end)
  }

  if chars[at] != 'v' { return none }
  if lone_blank_end(before, chars, at, context) is some(end) { return (:blank, end) }

  // With no dot, it's too like the scrap of a word to be a blank by a gap or after a hyphen.
  vac = "vac"
  if starts_with(chars[at..], vac) and is_word_start(before) and is_word_end(chars, at + vac.size) {
    return (:blank, at + vac.size)
  }

  none
}

// Finds the end of a "vacat" or a "vac." that has no letter of its row or hyphen joined to it.
fn lone_blank_end(before: [Token], chars: [Char], at: Size, context: Context) -> Size? {
  rest = chars[at..]
  has_dot = starts_with(rest, "vac.") and not starts_with(rest, "vac..")
  if not has_dot and not starts_with(rest, "vacat") { return none }
  if last_solid_mark(before) is some(:letter(_)) { return none }
  end = at + if has_dot { "vac.".size } else { "vacat".size }
  next = find_joined(chars, end, context) else return end

  // The letters of a second blank, as in "vac.[vacat]", don't make the first a word.
  is_next_blank = starts_with(chars[next..], "vac.")
    or (starts_with(chars[next..], "vacat")
      and find_joined(chars, next + "vacat".size, context) is none)
  if has_dot and is_next_blank { end } else { none }
}

// Finds the letter, accent or hyphen that would be joined to a blank which ended at `start`.
fn find_joined(chars: [Char], start: Size, before_blank: Context) -> Size? {
  var at = start, context = before_blank.after(:blank)
  while at < chars.size {
    if letters.is_accent(chars[at]) { return at }
    if context.follows_blank and gaps.is_last_dash(chars, at) { return at }

    // It's only an expansion if a letter or a hyphen follows, which is then joined anyway.
    (mark, end) = sic_remark(chars, at)
      else (next_mark(chars, at, context) catch _ { return none })  // scan_row reports the fault
    if mark is :letter(_) | :hyphen { return at }
    if not mark.is_transparent() or opens_empty_share(chars, at) { return none }
    context = context.after(mark)
    at = end
  }

  none
}

fn sic_remark(chars: [Char], at: Size) -> (Mark, Size)? {
  sic = "(sic)"
  if starts_with(chars[at..], sic) { (:remark(sic), at + sic.size) } else { none }
}

fn opens_empty_share(chars: [Char], at: Size) -> Bool {
  opens_frame(chars[at]) and gaps.empty_share_end(chars, at + 1) is not none
}

// What ends at `end` has a letter straight after it, or else has letters on both sides of it, past
// any hyphens or brackets but parentheses. Those of a blank don't count.
fn is_inside_word(before: [Token], chars: [Char], end: Size, context: Context) -> Bool {
  (at, inside) = skip_brackets(chars, end, context)
  if at == chars.size or lone_blank_end(before, chars, at, inside) is not none { return false }
  if letters.is_letter(chars[end]) { return true }
  (mark, _) = next_mark(chars, at) catch _ { return false }  // scan_row reports the fault
  mark is :letter(_) | :hyphen and last_solid_mark(before) is some(:letter(_) | :hyphen)
}

// Skips the brackets that close at `start`, and then those that open, apart from parentheses.
// Returns where they end, and the context there.
fn skip_brackets(chars: [Char], start: Size, before: Context) -> (Size, Context) {
  var at = start, context = before
  for bracket in reverse Bracket.all {
    if bracket is not :round and at < chars.size and closed_by(chars[at]) == bracket {
      context = context.after(:close(bracket))
      at += 1
    }
  }

  for bracket in Bracket.all {
    if bracket is not :round and at < chars.size and opened_by(chars[at]) == bracket {
      context = context.after(:open(bracket))
      at += 1
    }
  }

  (at, context)
}

fn starts_with(chars: [Char], ascii: Str) -> Bool {
  chars.size >= ascii.size and every at in 0..ascii.size { chars[at] == Char(ascii[at]) }
}

// These marks neither divide a word nor add to it. So "[re]vacat" and "vacat(io)" are ordinary
// words, and the vacat in "[et ]vacat(?)" stands by itself.
pub fn Mark.is_transparent(self) -> Bool { self is :open(_) | :close(_) | :remark(_) | :line_end }

// A line ends with a space or a hyphen, so this never finds a letter of an earlier row.
fn last_solid_mark(before: [Token]) -> read Mark? {
  before.last_where(token => not token.mark.is_transparent())?.mark
}

fn is_word_start(before: [Token]) -> Bool { last_solid_mark(before)?.divides_words() else true }

fn is_word_end(chars: [Char], start: Size) -> Bool {
  var at = start
  while at < chars.size {
    (mark, end) = next_mark(chars, at) catch _ { return false }  // scan_row reports the fault
    if opens_empty_share(chars, at) { return false }
    if not mark.is_transparent() { return mark.divides_words() }
    at = end
  }

  true
}

// Returns the mark that starts at `at`, and where it ends.
fn next_mark(chars: [Char], at: Size, context: Context = Context {}) -> (Mark, Int) {
  claim if succeeds {
    at < result.1 <= chars.size and is_written_as(result.0, chars[at..result.1])
  }

  claim if succeeds and has_hyphen_in(chars, at, result.1) { result.0 is :hyphen }
  claim if succeeds and result.0 is :hyphen { conventions.may_be_hyphen_at(chars, at) }
  claim if succeeds {
    (result.0 is :close(:square | :erasure)) == conventions.ends_share(chars[at])
      and (result.0 is :close(:round)) == (chars[at] == ')')
      and (result.0 is :close(_)) == conventions.closes_any(chars[at])
  }

  claim if succeeds and result.0 is :gap(_) { not conventions.is_filler(chars[at..result.1]) }
  claim if succeeds {
    result.0 is not :line_end and (result.0 is not :space or is_space(chars[at]))
  }

  claim if succeeds and result.0 is :blank { conventions.is_blank(chars[at..result.1]) }

  if chars[at] == '.' and ends_clause(chars, at, context) { return (:punctuation('.'), at + 1) }
  if gaps.may_be_hyphen(chars, at) and not context.follows_queried_gap(chars, at) {
    return (:hyphen, at + 1)
  }

  // The ? in "lo?..", "lo!?.." or "vac.?.." is a remark, and not a part of the gap.
  if gaps.queries_dots(chars, at) and context.follows_word(chars, at) {
    return (:remark("?"), at + 1)
  }

  if gaps.scan(chars, at) is some((extent, end)) { return (:gap(extent), end) }

  if chars[at] == '(' and note_in_parentheses(chars, at, context) is some(note) { return note }

  c = chars[at]
  if letters.is_letter(c) {
    var end = at + 1
    while end < chars.size and letters.is_accent(chars[end]) { end += 1 }
    letter = Letter.read(chars[at..end]) else fail Reason.underlined_letter
    return (:letter(letter), end)
  }

  mark: Mark = match c {
    _ if opened_by(c) is some(bracket) => :open(bracket)
    _ if closed_by(c) is some(bracket) => :close(bracket)
    _ if letters.is_apostrophe(c) => :apostrophe(c)
    '?' | '!' => :remark("{c}")
    ',' | ';' | ':' => :punctuation(c)
    '\u{37e}' => :punctuation(';')  // the Greek question mark
    '\u{b7}' | '\u{387}' if context.is_greek() and ends_clause(chars, at, context) =>
      :punctuation('\u{b7}')
    '\u{b7}' | '\u{387}' | '∙' | '•' => :interpunct
    _ if is_space(c) => :space
    _ if letters.is_accent(c) => fail Reason.stray_accent
    else => fail Reason.unknown_mark(c)
  }

  (mark, at + 1)
}

// Unlike "(sic)", these are the editor's wherever they stand.
fn note_in_parentheses(chars: [Char], at: Size, context: Context) -> (Mark, Int)? {
  claim if result is some((mark, end)) {
    at < end <= chars.size
      and mark is :remark(_) | :blank
      and is_written_as(mark, chars[at..end])
      and not has_hyphen_in(chars, at, end)
  }

  claim if result is some((:blank, end)) { conventions.is_blank(chars[at..end]) }

  sic = "(sic!)"
  if starts_with(chars[at..], sic) { return (:remark(sic), at + sic.size) }
  for word in ["(vacat", "(vac.", "(vac"] {
    if not starts_with(chars[at..], word) { continue }
    end = skip_blank_size(chars, at + word.size, context)
    if chars.get(end) == ')' { return (:blank, end + 1) }
  }

  none
}

// A dot is punctuation if it comes straight after a word and before a space, as in "fecit. " or
// "[fecit.] ". Anywhere else, it stands for a letter, or for an interpunct if it's raised.
fn ends_clause(chars: [Char], at: Size, context: Context) -> Bool {
  if not context.follows_word(chars, at) { return false }
  var after = at + 1
  while chars.get(after) is some(c) and (is_closing(c) or c is ',' | ';' | ':') { after += 1 }
  next = skip_spaces(chars, after)
  if next == chars.size { return true }

  // The first dot in "lo. .s" is a part of the gap.
  starts_gap = after == at + 1
    and chars[at] == '.'
    and chars[next] == '.'
    and not gaps.divides_dots(chars, after, next)
  next > after and not starts_gap
}
