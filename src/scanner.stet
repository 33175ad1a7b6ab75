// Splits an inscription's rows into marks. What the brackets do to them is decided in
// brackets.stet.
import ./blanks
import ./context { Context }
import ./conventions {
  are_divided_rightly, are_shares_filled, are_well_written, ends_in_added_space, ends_in_hyphen,
  is_at_line_start, is_written_as, may_have_hyphen_in, must_have_hyphen_in, text_of_rows,
  text_of_tokens,
}
import ./gaps
import ./hyphens
import ./letters { is_space, skip_spaces }
import ./ligatures { Typing }
import ./marks { Mark, Token }
import ./ordinary_marks
import ./problem { Place, Problem, Reason }
import ./sic

// A line of the input file.
pub data Row { number: Int, text: Str }

// Each row that isn't blank is a line of the stone, and ends with `line_end`. That doesn't end a
// word, so a `space` is put before it unless the row has a hyphen.
pub fn scan(rows: [Row]) -> List<Token> {
  claim terminates

  // Every character is read once, in order, as part of a mark that may be written that way.
  claim if succeeds {
    text_of_tokens(result) == text_of_rows(rows) and are_well_written(result)
  }

  // A hyphen leaves no divider in its word, and a line always follows it.
  claim if succeeds { are_divided_rightly(result) and is_at_line_start(result) }
  claim if succeeds and result.size > 0 { not ends_in_hyphen(result[..result.size - 1]) }

  // A line's empty share of square brackets or an erasure always becomes a gap of unknown length.
  claim if succeeds { are_shares_filled(result) }

  var tokens = List<Token>(), line_count = 0, context = Context {}
  var last_hyphen: Place? = none
  for index, row in rows {
    invariant text_of_tokens(tokens) == text_of_rows(rows[..index]) and are_well_written(tokens)
    invariant are_divided_rightly(tokens) and is_at_line_start(tokens)
    invariant are_shares_filled(tokens)
    invariant knows_open_frames(context, tokens)
    invariant (last_hyphen is not none)
      == (tokens.size > 0 and ends_in_hyphen(tokens[..tokens.size - 1]))

    (written, typing) = ligatures.spell_out(row.text.char_list())
    untrimmed = gaps.without_query_on_dashes(written)
    last = untrimmed.find_last_where(c => not is_space(c)) else continue
    chars = untrimmed[..last + 1]

    // After a hyphen, an open bracket needn't hold anything more, as in "[the-" and then "]atro".
    opening_gap_end: Size? = if context.is_in_frame() and last_hyphen is none {
      gaps.empty_share_end(chars, 0)
    } else {
      none
    }

    // A row of bare dashes stands for an unknown number of lost lines, so editors don't number it.
    // An empty share that fills its row is read as such dashes.
    is_numbered =
      opening_gap_end != chars.size and not chars.all(c => is_space(c) or gaps.is_dash(c))
    if is_numbered { line_count += 1 }
    line: Int? = if is_numbered { line_count } else { none }
    last_hyphen =
      scan_row(edit tokens, edit context, chars, row.number, typing, line, opening_gap_end)
  }

  if last_hyphen is some(place) { fail Problem { place, reason: :dangling_hyphen } }
  tokens
}

// Returns the place of the row's hyphen, if it has one. If the row begins with an empty share of
// an earlier row's square bracket or erasure, `opening_gap_end` is where that ends.
fn scan_row(
  edit tokens: List<Token>,
  edit context: Context,
  chars: [Char],
  row: Int,
  typing: Typing,
  line: Int?,
  opening_gap_end: Size?,
) -> Place? {
  proved require chars.size > 0 and not is_space(chars[chars.size - 1])
  proved require if opening_gap_end is some(gap_end) {
    conventions.is_empty_share(chars, 0, gap_end) and not must_have_hyphen_in(chars, 0, gap_end)
  }

  proved require are_shares_filled(tokens) and knows_open_frames(context, tokens)
  proved require (opening_gap_end is not none)
    == (conventions.is_at_share_start(tokens) and conventions.has_empty_share_at(chars, 0, false))
  proved require are_well_written(tokens)
    and are_divided_rightly(tokens)
    and is_at_line_start(tokens)

  claim if succeeds {
    text_of_tokens(tokens) == text_of_tokens(old tokens) + conventions.text_of_row(chars)
      and are_well_written(tokens)
  }

  claim if succeeds {
    tokens.size > 0 and is_at_line_start(tokens) and are_divided_rightly(tokens)
  }

  claim if succeeds { are_shares_filled(tokens) }
  claim if succeeds { knows_open_frames(context, tokens) }

  // The row's word goes on if the row must have a hyphen, and only if it may have one.
  claim if succeeds and must_have_hyphen_in(chars, 0, chars.size) { result is not none }
  claim if succeeds and result is not none { may_have_hyphen_in(chars, 0, chars.size) }
  claim if succeeds {
    (result is not none) == ends_in_hyphen(tokens[..tokens.size - 1])
  }

  // A doubt about a row's last dots doesn't cut their word short.
  claim if succeeds and chars is [.., '.', '.', '(', '?', ')', '-'] { result is not none }

  var hyphen: Place? = none
  var unclear_dash: Problem? = none  // It's only a fault if no more of the text follows it.
  var at = skip_spaces(chars, 0)
  spec first = at
  proof conventions.spaces_fill_no_share(chars, first)
  prove conventions.text_of_row(chars) == chars[first..] + ['\n']
  if opening_gap_end is some(gap_end) {
    gap = empty_share_gap(chars, at, gap_end, Place { row, column: 1 }, line)
    add(edit tokens, edit context, gap)
    at = gap_end
  }

  while at < chars.size {
    invariant first <= at <= chars.size
    invariant text_of_tokens(tokens) == text_of_tokens(old tokens) + chars[first..at]
    invariant are_well_written(tokens)
    invariant are_divided_rightly(tokens)
    invariant are_shares_filled(tokens)
    invariant knows_open_frames(context, tokens)
    invariant conventions.will_fill_share(tokens, chars, at)
    invariant if conventions.ends_in_implied_gap(tokens) {
      at == chars.size or conventions.ends_share(chars[at])
    }

    invariant not ends_in_added_space(tokens)
    invariant if is_at_line_start(tokens) { at == first }
    invariant (hyphen is not none) == ends_in_hyphen(tokens)
    invariant if must_have_hyphen_in(chars, 0, at) { hyphen is not none }
    invariant if hyphen is not none { may_have_hyphen_in(chars, 0, at) }

    place = Place { row, column: typing.columns[at] }
    (mark, end) = read_mark(tokens, chars, at, context, typing) catch reason {
      fail Problem { place, reason }
    }

    prove if hyphen is not none { conventions.closes_any(chars[at]) and mark is :close(_) }
    prove conventions.divides_rightly(tokens, mark)
    if mark is :hyphen { hyphen = place }
    if not mark.is_transparent() and mark is not :space | :blank {
      unclear_dash = hyphens.refusal_at_row_end(tokens, mark, chars, at, end, context)
        .map(reason => Problem { place, reason })
    }

    token = Token { mark, place, line, written: proof_only(chars[at..end]) }
    proof conventions.share_after_token(tokens, token, chars, at, end)
    prove not conventions.is_implied_gap(token)
    add(edit tokens, edit context, token)
    at = end
    if mark is :open(bracket)
        and bracket.is_frame()
        and gaps.empty_share_end(chars, at) is some(gap_end) {
      gap = empty_share_gap(chars, at, gap_end, Place { row, column: typing.columns[at] }, line)
      add(edit tokens, edit context, gap)
      unclear_dash = none
      at = gap_end
    }
  }

  if unclear_dash is some(problem) { fail problem }

  place = Place { row, column: typing.columns[chars.size] }
  prove conventions.is_empty_share(chars, at, at)
    and not conventions.ends_in_empty_share(tokens, false)
  if hyphen is none {
    add(edit tokens, edit context, Token { mark: :space, place, line, written: proof_only([]) })
  }

  prove not conventions.ends_in_empty_share(tokens, false)
  line_end = Token { mark: :line_end, place, line, written: proof_only(['\n']) }
  add(edit tokens, edit context, line_end)
  hyphen
}

spec fn knows_open_frames(context: Context, tokens: [Token]) -> Bool {
  opaque
  context.in_square == conventions.leaves_open(text_of_tokens(tokens), :square)
    and context.in_erasure == conventions.leaves_open(text_of_tokens(tokens), :erasure)
}

// Every token is added here, so that the context keeps up with them.
fn add(edit tokens: List<Token>, edit context: Context, take token: Token) {
  proved require is_written_as(token.mark, token.written) and knows_open_frames(context, tokens)

  claim tokens == old tokens + [token] and knows_open_frames(context, tokens)

  // The context sees only the mark, which is enough since no mark hides a frame's bracket.
  proof conventions.frame_after_token(text_of_tokens(tokens), token, :square)
  proof conventions.frame_after_token(text_of_tokens(tokens), token, :erasure)
  context = context.after(token.mark)
  tokens.push(token)
}

// Returns the mark that starts at `at`, and where it ends. The editor's own words are tried first,
// since their letters mustn't be counted.
fn read_mark(
  before: [Token],
  chars: [Char],
  at: Size,
  context: Context,
  typing: Typing,
) -> (Mark, Size) {
  claim if succeeds {
    at < result.1 <= chars.size and is_written_as(result.0, chars[at..result.1])
  }

  claim if succeeds and must_have_hyphen_in(chars, at, result.1) { result.0 is :hyphen }
  claim if succeeds and result.0 is :hyphen { conventions.may_be_hyphen_at(chars, at) }
  claim if succeeds and result.0 is :gap(_) { not conventions.is_filler(chars[at..result.1]) }

  if blanks.read(before, chars, at, context) is some(blank) { return blank }
  if sic.read(before, chars, at, context) is some(remark) { return remark }

  // The letter is read first, so that an underlined ligature is refused for its underline.
  found = ordinary_marks.read(chars, at, context)
  if typing.accented_ligature == at { fail Reason.accented_ligature }
  found
}

fn empty_share_gap(chars: [Char], start: Size, end: Size, place: Place, line: Int?) -> Token {
  proved require conventions.is_empty_share(chars, start, end)

  claim is_written_as(result.mark, result.written)

  Token { mark: :gap(:unknown), place, line, written: proof_only(chars[start..end]) }
}
