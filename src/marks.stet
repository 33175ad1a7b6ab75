// Splits an edition's text into marks. What the brackets do to them is decided in brackets.stet.
import ./bracket_kinds { Bracket, closed_by, is_closing, opened_by, opens_frame }
import ./conventions {
  are_divided_rightly, are_shares_filled, are_well_written, ends_in_added_space, ends_in_hyphen,
  has_hyphen_in, is_at_line_start, is_written_as, may_have_hyphen_in, text_of_rows, text_of_tokens,
}
import ./extent { Extent }
import ./gaps
import ./letters { Letter, is_space, skip_spaces }
import ./ligatures
import ./problem { Place, Problem, Reason }

pub type Mark =
  | letter(Letter)
  | gap(Extent)
  | open(Bracket)
  | close(Bracket)
  | apostrophe(Char)  // for an elision or a numeral, as in ἐπ’ or ιβʹ
  | remark(Text)      // the editor's ?, !, (sic) or (sic!)
  | blank             // a space that the mason left uncut, with any size that it's given
  | space
  | padding            // a space that divides no words, which spacing.stet decides
  | interpunct         // a point that the mason cut between words
  | punctuation(Char)  // the editor's
  | hyphen
  | line_end

pub fn Mark.divides_words(self) -> Bool { self is :space | :interpunct | :punctuation(_) }

// `line` is the number of the line on the stone, if it has one. `written` is the characters that
// the mark was read from, once any ligatures are spelled out.
pub data Token { mark: Mark, place: Place, line: Int?, written: ProofOnly<List<Char>> }

// A line of the input file.
pub data Row { number: Int, text: Str }

// Each row that isn't blank is a line of the stone, and ends with `line_end`. That doesn't end a
// word, so a `space` is put before it unless the row has a hyphen.
pub fn scan(rows: [Row]) -> List<Token> {
  claim terminates

  // Every character is read once, in order, as part of a mark that may be written that way.
  claim if succeeds {
    text_of_tokens(result) == text_of_rows(rows) and are_well_written(result)
  }

  // A hyphen leaves no divider in its word, and a line always follows it.
  claim if succeeds { are_divided_rightly(result) and is_at_line_start(result) }
  claim if succeeds and result.size > 0 { not ends_in_hyphen(result[..result.size - 1]) }

  // A line's empty share of square brackets or an erasure always becomes a gap of unknown length.
  claim if succeeds { are_shares_filled(result) }

  var tokens = List<Token>(), line_count = 0, in_square = false, in_erasure = false
  var last_hyphen: Place? = none
  for index, row in rows {
    invariant text_of_tokens(tokens) == text_of_rows(rows[..index]) and are_well_written(tokens)
    invariant are_divided_rightly(tokens) and is_at_line_start(tokens)
    invariant are_shares_filled(tokens)
    invariant in_square == conventions.leaves_open(text_of_tokens(tokens), :square)
    invariant in_erasure == conventions.leaves_open(text_of_tokens(tokens), :erasure)
    invariant (last_hyphen is not none)
      == (tokens.size > 0 and ends_in_hyphen(tokens[..tokens.size - 1]))

    (written, columns) = ligatures.spell_out(row.text.char_list())
    untrimmed = gaps.without_doubt(written)
    last = untrimmed.find_last_where(c => not is_space(c)) else continue
    chars = untrimmed[..last + 1]

    // After a hyphen, an open bracket needn't hold anything more, as in "[the-" and then "]atro".
    opening_gap_end: Size? = if (in_square or in_erasure) and last_hyphen is none {
      gaps.empty_share_end(chars, 0)
    } else {
      none
    }

    // A row of bare dashes stands for an unknown number of lost lines, so editors don't number it.
    // An empty share that fills its row is read as such dashes.
    is_numbered =
      opening_gap_end != chars.size and not chars.all(c => is_space(c) or gaps.is_dash(c))
    if is_numbered { line_count += 1 }
    line: Int? = if is_numbered { line_count } else { none }
    proof conventions.open_after_row(text_of_tokens(tokens), chars, :square)
    proof conventions.open_after_row(text_of_tokens(tokens), chars, :erasure)
    start = Context { in_square, in_erasure }
    last_hyphen = scan_row(edit tokens, chars, row.number, columns, line, start, opening_gap_end)
    in_square = is_open_after(chars, :square, in_square)
    in_erasure = is_open_after(chars, :erasure, in_erasure)
  }

  if last_hyphen is some(place) { fail Problem { place, reason: :dangling_hyphen } }
  tokens
}

fn is_open_after(row: [Char], bracket: Bracket, was_open: Bool) -> Bool {
  claim result == conventions.is_open_after(row, bracket, was_open)

  last =
    row.last_where(c => opened_by(c) == bracket or closed_by(c) == bracket) else return was_open
  opened_by(last) == bracket
}

// Returns the place of the row's hyphen, if it has one. If the row begins with an empty share of
// an earlier row's square bracket or erasure, `opening_gap_end` is where that ends.
fn scan_row(
  edit tokens: List<Token>,
  chars: [Char],
  row: Int,
  columns: [Int],
  line: Int?,
  start: Context,
  opening_gap_end: Size?,
) -> Place? {
  proved require chars.size > 0 and not is_space(chars[chars.size - 1])
  proved require if opening_gap_end is some(gap_end) {
    conventions.is_empty_share(chars, 0, gap_end)
  }

  proved require are_shares_filled(tokens)
  proved require (opening_gap_end is not none)
    == (conventions.is_at_share_start(tokens) and conventions.has_empty_share_at(chars, 0, false))
  proved require are_well_written(tokens)
    and are_divided_rightly(tokens)
    and is_at_line_start(tokens)

  claim if succeeds {
    text_of_tokens(tokens) == text_of_tokens(old tokens) + conventions.text_of_row(chars)
      and are_well_written(tokens)
  }

  claim if succeeds {
    tokens.size > 0 and is_at_line_start(tokens) and are_divided_rightly(tokens)
  }

  claim if succeeds { are_shares_filled(tokens) }

  // The row's word goes on just if the row is written with a hyphen.
  claim if succeeds and has_hyphen_in(chars, 0, chars.size) { result is not none }
  claim if succeeds and result is not none { may_have_hyphen_in(chars, 0, chars.size) }
  claim if succeeds {
    (result is not none) == ends_in_hyphen(tokens[..tokens.size - 1])
  }

  var hyphen: Place? = none

  // In "[the-] vacat", nobody can tell whether the dash is a hyphen or a gap.
  var unclear_dash: Place? = none
  var context = start
  var at = skip_spaces(chars, 0)
  spec first = at
  prove conventions.text_of_row(chars) == chars[first..] + ['\n']
  if opening_gap_end is some(gap_end) {
    tokens.push(empty_share_gap(chars, at, gap_end, Place { row, column: 1 }, line))
    at = gap_end
  }

  while at < chars.size {
    invariant first <= at <= chars.size
    invariant text_of_tokens(tokens) == text_of_tokens(old tokens) + chars[first..at]
    invariant are_well_written(tokens)
    invariant are_divided_rightly(tokens)
    invariant are_shares_filled(tokens)
    invariant if conventions.ends_in_empty_share(tokens, false) {
      not conventions.has_empty_share_at(chars, at, false)
    }

    invariant if conventions.ends_in_empty_share(tokens, true) {
      not conventions.has_empty_share_at(chars, at, true)
    }

    invariant if conventions.ends_in_implied_gap(tokens) {
      at == chars.size or conventions.ends_share(chars[at])
    }

    invariant not ends_in_added_space(tokens)
    invariant if is_at_line_start(tokens) { at == first }
    invariant (hyphen is not none) == ends_in_hyphen(tokens)
    invariant if has_hyphen_in(chars, 0, at) { hyphen is not none }
    invariant if hyphen is not none { may_have_hyphen_in(chars, 0, at) }

    place = Place { row, column: columns[at] }
    (mark, end) = read_mark(tokens, chars, at, context) catch reason {
      fail Problem { place, reason }
    }

    // A ligature's letters share its column, and the last has taken in any accents.
    if end > at + 1 and columns.get(at - 1) == place.column {
      fail Problem { place, reason: :accented_ligature }
    }

    if mark is :gap(_)
        and at == chars.size - 1
        and gaps.is_lone_dash(chars, at)
        and opens_inside_word(tokens) {
      fail Problem { place, reason: :hyphen_or_gap }
    }

    prove if hyphen is not none { conventions.closes_any(chars[at]) and mark is :close(_) }
    prove conventions.divides_rightly(tokens, mark)
    if mark is :hyphen { hyphen = place }
    if mark is :gap(_) and gaps.is_lone_dash(chars, at) and context.follows_word(chars, at) {
      unclear_dash = place
    } else if not mark.is_transparent() and mark is not :space | :blank {
      unclear_dash = none
    }

    context = context.after(mark)
    tokens.push(Token { mark, place, line, written: proof_only(chars[at..end]) })
    at = end
    if mark is :open(bracket)
        and bracket.is_frame()
        and gaps.empty_share_end(chars, at) is some(gap_end) {
      tokens.push(empty_share_gap(chars, at, gap_end, Place { row, column: columns[at] }, line))
      unclear_dash = none
      at = gap_end
    }
  }

  if unclear_dash is some(dash) { fail Problem { place: dash, reason: :stray_dash } }

  place = Place { row, column: columns[chars.size] }
  prove conventions.is_empty_share(chars, at, at)
    and not conventions.ends_in_empty_share(tokens, false)
  if hyphen is none {
    tokens.push(Token { mark: :space, place, line, written: proof_only([]) })
  }

  prove not conventions.ends_in_empty_share(tokens, false)
  tokens.push(Token { mark: :line_end, place, line, written: proof_only(['\n']) })
  hyphen
}

fn empty_share_gap(chars: [Char], start: Size, end: Size, place: Place, line: Int?) -> Token {
  proved require conventions.is_empty_share(chars, start, end)

  claim is_written_as(result.mark, result.written)

  Token { mark: :gap(:unknown), place, line, written: proof_only(chars[start..end]) }
}

// Returns the mark that starts at `at`, and where it ends. A blank takes in the size after it.
fn read_mark(before: [Token], chars: [Char], at: Size, context: Context) -> (Mark, Size) {
  claim if succeeds {
    at < result.1 <= chars.size and is_written_as(result.0, chars[at..result.1])
  }

  (mark, end) = editor_word(before, chars, at, context) else next_mark(chars, at, context)
  if mark is :blank { (mark, skip_blank_size(chars, end, context)) } else { (mark, end) }
}

// Skips the " c.5" of "vacat c.5". In square brackets or an erasure, that's a gap.
fn skip_blank_size(chars: [Char], blank_end: Size, context: Context) -> Size {
  require blank_end <= chars.size

  claim blank_end <= result <= chars.size and conventions.is_optional_size(chars[blank_end..result])
  claim not has_hyphen_in(chars, blank_end, result)

  if context.in_square or context.in_erasure { return blank_end }
  gaps.bare_estimate_end(chars, skip_spaces(chars, blank_end)) else blank_end
}

// Recognizes the words that are the editor's own only in some places, where their letters mustn't
// be counted. Returns the mark, and where it ends.
fn editor_word(before: [Token], chars: [Char], at: Size, context: Context) -> (Mark, Size)? {
  claim if result is some((mark, end)) {
    at < end <= chars.size and mark is :remark(_) | :blank and is_written_as(mark, chars[at..end])
  }

  claim if result is some((:blank, end)) { conventions.is_blank(chars[at..end]) }
  claim if result is some((_, end)) { chars[at] is '(' | 'v' and not has_hyphen_in(chars, at, end) }

  // In the middle of a word, as in mu(sic)us, it's an expansion.
  if sic_remark(chars, at) is some((remark, end))
      and not is_inside_word(before, chars, end, context) {
    return (remark, end)
  }

  if chars[at] != 'v' { return none }
  if lone_blank_end(before, chars, at, context) is some(end) { return (:blank, end) }

  // With no dot, it's too like the scrap of a word to be a blank by a gap or after a hyphen.
  vac = "vac"
  if starts_with(chars[at..], vac) and is_word_start(before) and is_word_end(chars, at + vac.size) {
    return (:blank, at + vac.size)
  }

  none
}

// Finds the end of a "vacat" or a "vac." that has no letter of its row or hyphen joined to it.
fn lone_blank_end(before: [Token], chars: [Char], at: Size, context: Context) -> Size? {
  rest = chars[at..]
  has_dot = starts_with(rest, "vac.") and not starts_with(rest, "vac..")
  if not has_dot and not starts_with(rest, "vacat") { return none }
  if last_solid_mark(before) is some(:letter(_)) { return none }
  end = at + if has_dot { "vac.".size } else { "vacat".size }
  next = find_joined(chars, end, context) else return end

  // The letters of a second blank, as in "vac.[vacat]", don't make the first a word.
  is_next_blank = starts_with(chars[next..], "vac.")
    or (starts_with(chars[next..], "vacat")
      and find_joined(chars, next + "vacat".size, context) is none)
  if has_dot and is_next_blank { end } else { none }
}

// Finds the letter, accent or hyphen that would be joined to a blank which ended at `start`.
fn find_joined(chars: [Char], start: Size, before_blank: Context) -> Size? {
  var at = start, context = before_blank.after(:blank)
  while at < chars.size {
    if letters.is_accent(chars[at]) { return at }
    if context.follows_blank and gaps.is_last_dash(chars, at) { return at }

    // It's only an expansion if a letter or a hyphen follows, which is then joined anyway.
    (mark, end) = sic_remark(chars, at)
      else (next_mark(chars, at, context) catch _ { return none })  // scan_row reports the fault
    if mark is :letter(_) | :hyphen { return at }
    if not mark.is_transparent() or opens_empty_share(chars, at) { return none }
    context = context.after(mark)
    at = end
  }

  none
}

fn sic_remark(chars: [Char], at: Size) -> (Mark, Size)? {
  sic = "(sic)"
  if starts_with(chars[at..], sic) { (:remark(sic), at + sic.size) } else { none }
}

fn opens_empty_share(chars: [Char], at: Size) -> Bool {
  opens_frame(chars[at]) and gaps.empty_share_end(chars, at + 1) is not none
}

// What ends at `end` has a letter straight after it, or else has letters on both sides of it, past
// any hyphens or brackets but parentheses. Those of a blank don't count.
fn is_inside_word(before: [Token], chars: [Char], end: Size, context: Context) -> Bool {
  (at, inside) = skip_brackets(chars, end, context)
  if at == chars.size or lone_blank_end(before, chars, at, inside) is not none { return false }
  if letters.is_letter(chars[end]) { return true }
  (mark, _) = next_mark(chars, at) catch _ { return false }  // scan_row reports the fault
  mark is :letter(_) | :hyphen and last_solid_mark(before) is some(:letter(_) | :hyphen)
}

// Skips the brackets that close at `start`, and then those that open, apart from parentheses.
// Returns where they end, and the context there.
fn skip_brackets(chars: [Char], start: Size, before: Context) -> (Size, Context) {
  var at = start, context = before
  for bracket in reverse Bracket.all {
    if bracket is not :round and at < chars.size and closed_by(chars[at]) == bracket {
      context = context.after(:close(bracket))
      at += 1
    }
  }

  for bracket in Bracket.all {
    if bracket is not :round and at < chars.size and opened_by(chars[at]) == bracket {
      context = context.after(:open(bracket))
      at += 1
    }
  }

  (at, context)
}

fn starts_with(chars: [Char], ascii: Str) -> Bool {
  chars.size >= ascii.size and every at in 0..ascii.size { chars[at] == Char(ascii[at]) }
}

// These marks neither divide a word nor add to it. So "[re]vacat" and "vacat(io)" are ordinary
// words, and the vacat in "[et ]vacat(?)" stands by itself.
fn Mark.is_transparent(self) -> Bool { self is :open(_) | :close(_) | :remark(_) | :line_end }

// A line ends with a space or a hyphen, so this never finds a letter of an earlier row.
fn last_solid_mark(before: [Token]) -> read Mark? {
  before.last_where(token => not token.mark.is_transparent())?.mark
}

// The last marks are a letter and then the opening brackets that may hold a gap, as in "mi[".
fn opens_inside_word(before: [Token]) -> Bool {
  before.last_where(token => token.mark is not :open(:erasure | :square | :round))?.mark
    is some(:letter(_))
}

fn is_word_start(before: [Token]) -> Bool { last_solid_mark(before)?.divides_words() else true }

fn is_word_end(chars: [Char], start: Size) -> Bool {
  var at = start
  while at < chars.size {
    (mark, end) = next_mark(chars, at) catch _ { return false }  // scan_row reports the fault
    if opens_empty_share(chars, at) { return false }
    if not mark.is_transparent() { return mark.divides_words() }
    at = end
  }

  true
}

// What the earlier marks tell about the next one.
data Context {
  last_letter: Char? = none,    // on the same row
  follows_blank: Bool = false,  // with only remarks between
  follows_gap: Bool = false,    // likewise
  in_square: Bool = false,
  in_erasure: Bool = false,
}

fn Context.after(self, mark: Mark) -> Context {
  Context {
    last_letter: if mark is :letter(letter) { letter.base } else { @last_letter },
    follows_blank: mark is :blank or (@follows_blank and mark is :remark(_)),
    follows_gap: mark is :gap(_) or (@follows_gap and mark is :remark(_)),
    in_square: mark is :open(:square) or (@in_square and mark is not :close(:square)),
    in_erasure: mark is :open(:erasure) or (@in_erasure and mark is not :close(:erasure)),
  }
}

// The dot of a blank "vac." ends a word as the bracket of "(vac.)" does, though no other dot does.
fn Context.follows_word(self, chars: [Char], at: Size) -> Bool {
  @follows_blank or (letters.follows_word(chars, at) and not @follows_queried_gap(chars, at))
}

// The ")" of a doubt ends no word if it's a part of a gap or of a blank's size, as in "c.(?)".
fn Context.follows_queried_gap(self, chars: [Char], at: Size) -> Bool {
  (@follows_gap or @follows_blank) and gaps.follows_queried_part(chars, at)
}

fn Context.is_greek(self) -> Bool { @last_letter is some(c) and letters.is_greek(c) }

// Returns the mark that starts at `at`, and where it ends.
fn next_mark(chars: [Char], at: Size, context: Context = Context {}) -> (Mark, Int) {
  claim if succeeds {
    at < result.1 <= chars.size and is_written_as(result.0, chars[at..result.1])
  }

  claim if succeeds and has_hyphen_in(chars, at, result.1) { result.0 is :hyphen }
  claim if succeeds and result.0 is :hyphen { conventions.may_be_hyphen_at(chars, at) }
  claim if succeeds {
    (result.0 is :close(:square | :erasure)) == conventions.ends_share(chars[at])
      and (result.0 is :close(:round)) == (chars[at] == ')')
      and (result.0 is :close(_)) == conventions.closes_any(chars[at])
  }

  claim if succeeds and result.0 is :gap(_) { not conventions.is_filler(chars[at..result.1]) }
  claim if succeeds {
    result.0 is not :line_end and (result.0 is not :space or is_space(chars[at]))
  }

  claim if succeeds and result.0 is :blank { conventions.is_blank(chars[at..result.1]) }

  if chars[at] == '.' and ends_clause(chars, at, context) { return (:punctuation('.'), at + 1) }
  if gaps.may_be_hyphen(chars, at) and not context.follows_queried_gap(chars, at) {
    return (:hyphen, at + 1)
  }

  // The ? in "lo?..", "lo!?.." or "vac.?.." is a remark, and not a part of the gap.
  if gaps.queries_dots(chars, at) and context.follows_word(chars, at) {
    return (:remark("?"), at + 1)
  }

  if gaps.scan(chars, at) is some((extent, end)) { return (:gap(extent), end) }

  if chars[at] == '(' and note_in_parentheses(chars, at, context) is some(note) { return note }

  c = chars[at]
  if letters.is_letter(c) {
    var end = at + 1
    while end < chars.size and letters.is_accent(chars[end]) { end += 1 }
    letter = Letter.read(chars[at..end]) else fail Reason.underlined_letter
    return (:letter(letter), end)
  }

  mark: Mark = match c {
    _ if opened_by(c) is some(bracket) => :open(bracket)
    _ if closed_by(c) is some(bracket) => :close(bracket)
    _ if letters.is_apostrophe(c) => :apostrophe(c)
    '?' | '!' => :remark("{c}")
    ',' | ';' | ':' => :punctuation(c)
    '\u{37e}' => :punctuation(';')  // the Greek question mark
    '\u{b7}' | '\u{387}' if context.is_greek() and ends_clause(chars, at, context) =>
      :punctuation('\u{b7}')
    '\u{b7}' | '\u{387}' | '∙' | '•' => :interpunct
    _ if is_space(c) => :space
    _ if letters.is_accent(c) => fail Reason.stray_accent
    else => fail Reason.unknown_mark(c)
  }

  (mark, at + 1)
}

// Unlike "(sic)", these are the editor's wherever they stand.
fn note_in_parentheses(chars: [Char], at: Size, context: Context) -> (Mark, Int)? {
  claim if result is some((mark, end)) {
    at < end <= chars.size
      and mark is :remark(_) | :blank
      and is_written_as(mark, chars[at..end])
      and not has_hyphen_in(chars, at, end)
  }

  claim if result is some((:blank, end)) { conventions.is_blank(chars[at..end]) }

  sic = "(sic!)"
  if starts_with(chars[at..], sic) { return (:remark(sic), at + sic.size) }
  for word in ["(vacat", "(vac.", "(vac"] {
    if not starts_with(chars[at..], word) { continue }
    end = skip_blank_size(chars, at + word.size, context)
    if chars.get(end) == ')' { return (:blank, end + 1) }
  }

  none
}

// A dot is punctuation if it comes straight after a word and before a space, as in "fecit. " or
// "[fecit.] ". Anywhere else, it stands for a letter, or for an interpunct if it's raised.
fn ends_clause(chars: [Char], at: Size, context: Context) -> Bool {
  if not context.follows_word(chars, at) { return false }
  var after = at + 1
  while chars.get(after) is some(c) and (is_closing(c) or c is ',' | ';' | ':') { after += 1 }
  next = skip_spaces(chars, after)
  if next == chars.size { return true }

  // The first dot in "lo. .s" is a part of the gap.
  starts_gap = after == at + 1
    and chars[at] == '.'
    and chars[next] == '.'
    and not gaps.divides_dots(chars, after, next)
  next > after and not starts_gap
}
