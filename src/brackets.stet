// Pairs up the brackets of a whole inscription, so a pair may span any number of lines.
import ./conventions { are_well_written, is_written_as, text_of_tokens, unclosed }
import ./marks { Mark, Token }
import ./problem { Place, Problem, Reason }

// A mark, the brackets that it stands in, and the number of its line.
pub data Sign { mark: Mark, in_square: Bool, in_round: Bool, line: Int? }

pub spec fn open_squares(tokens: [Token]) -> Int {
  tokens.count(token => token.mark is :open_square)
    - tokens.count(token => token.mark is :close_square)
}

pub spec fn open_rounds(tokens: [Token]) -> Int {
  tokens.count(token => token.mark is :open_round)
    - tokens.count(token => token.mark is :close_round)
}

// No other mark hides a bracket, apart from the pair in "(sic)", "(sic!)" or "(vac.)".
proof fn mark_keeps_its_brackets(token: Token) {
  require is_written_as(token.mark, token.written)

  claim open_squares([token]) == unclosed(token.written, '[', ']')
  claim open_rounds([token]) == unclosed(token.written, '(', ')')
}

// The brackets that are open after some marks are those that are open in their text.
pub proof fn marks_keep_their_brackets(tokens: [Token]) {
  require are_well_written(tokens)

  claim open_squares(tokens) == unclosed(text_of_tokens(tokens), '[', ']')
  claim open_rounds(tokens) == unclosed(text_of_tokens(tokens), '(', ')')

  if tokens.last() is some(last) {
    marks_keep_their_brackets(tokens[..tokens.size - 1])
    mark_keeps_its_brackets(last)
  }
}

// The only nesting that's allowed is an expansion inside a restoration, as in [Aug(usti)]. No
// expansion runs through lost lines, which have no number.
spec fn nests_well_at(tokens: [Token], at: Int) -> Bool {
  0 <= at < tokens.size
    and 0 <= open_squares(tokens[..at + 1]) <= 1
    and 0 <= open_rounds(tokens[..at + 1]) <= 1
    and (tokens[at].mark is not :open_square | :close_square or open_rounds(tokens[..at]) == 0)
    and (tokens[at].line is not none or open_rounds(tokens[..at + 1]) == 0)
}

spec fn is_well_bracketed(tokens: [Token]) -> Bool {
  open_squares(tokens) == 0
    and open_rounds(tokens) == 0
    and every at in 0..tokens.size { nests_well_at(tokens, at) }
}

spec fn is_sign_for(sign: Sign, tokens: [Token], at: Int) -> Bool {
  0 <= at < tokens.size
    and sign.mark == tokens[at].mark
    and sign.line == tokens[at].line
    and sign.in_square == (open_squares(tokens[..at + 1]) > 0)
    and sign.in_round == (open_rounds(tokens[..at + 1]) > 0)
}

pub fn enclose(tokens: [Token]) -> List<Sign> {
  claim succeeds == is_well_bracketed(tokens)
  claim if succeeds {
    result.size == tokens.size and every at, sign in result { is_sign_for(sign, tokens, at) }
  }

  var signs = List<Sign>()
  var square: Place? = none, round: Place? = none  // where each open bracket is
  for at, token in tokens {
    invariant open_squares(tokens[..at]) == if square is none { 0 } else { 1 }
    invariant open_rounds(tokens[..at]) == if round is none { 0 } else { 1 }
    invariant every done in 0..at { nests_well_at(tokens, done) }

    if refusal(token.mark, square is not none, round is not none) is some(reason) {
      fail Problem { place: token.place, reason }
    }

    match token.mark {
      :open_square => square = token.place
      :close_square => square = none
      :open_round => round = token.place
      :close_round => round = none
      else => {}
    }

    if token.line is none and round is not none {
      fail Problem { place: token.place, reason: :lost_lines_inside_round }
    }

    signs.push(Sign {
      mark: token.mark,
      in_square: square is not none,
      in_round: round is not none,
      line: token.line,
    })
  }

  if round is some(place) { fail Problem { place, reason: :never_closed('(') } }
  if square is some(place) { fail Problem { place, reason: :never_closed('[') } }
  signs
}

fn refusal(mark: Mark, in_square: Bool, in_round: Bool) -> Reason? {
  match mark {
    :open_square | :close_square if in_round => :square_inside_round
    :open_square if in_square => :already_open('[')
    :close_square if not in_square => :never_opened(']')
    :open_round if in_round => :already_open('(')
    :close_round if not in_round => :never_opened(')')
    else => none
  }
}
