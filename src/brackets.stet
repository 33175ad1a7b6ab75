// Pairs up the brackets of a whole inscription, so a pair may span any number of lines.
import ./bracket_kinds { Bracket }
import ./conventions { are_well_written, is_written_as, text_of_tokens, unclosed }
import ./marks { Mark, Token }
import ./problem { Place, Problem }

// A mark, the brackets that it stands in, and the number of its line.
pub data Sign {
  mark: Mark,
  in_erasure: Bool,
  in_square: Bool,
  in_omission: Bool,
  in_surplus: Bool,
  in_round: Bool,
  line: Int?,
}

pub fn Sign.is_in(self, bracket: Bracket) -> Bool {
  match bracket {
    :erasure => @in_erasure
    :square => @in_square
    :omission => @in_omission
    :surplus => @in_surplus
    :round => @in_round
  }
}

pub fn Sign.is_in_frame(self) -> Bool { @in_square or @in_erasure }

// The editor has added it, so it takes no room on the stone.
pub fn Sign.was_never_cut(self) -> Bool { @in_round or @in_omission }

spec fn depth(tokens: [Token], bracket: Bracket) -> Int {
  tokens.count(token => token.mark == :open(bracket))
    - tokens.count(token => token.mark == :close(bracket))
}

// No other mark hides a bracket, apart from the pair in "(sic)", "(sic!)", "(vac.)" or "(?)".
proof fn mark_keeps_its_brackets(token: Token, bracket: Bracket) {
  require is_written_as(token.mark, token.written)

  claim depth([token], bracket) == unclosed(token.written, bracket)

  prove if token.mark is :letter(_) {
    every c in token.written {
      not conventions.opens(c, bracket) and not conventions.closes(c, bracket)
    }
  }

  if token.mark is :gap(extent) and conventions.is_gap(extent, token.written) {
    conventions.gap_closes_its_brackets(token.written, token.written.size, bracket)
  }

  if token.mark is :blank {
    conventions.blank_closes_its_brackets(token.written, bracket)
  }
}

// The brackets that are open after some marks are those that are open in their text.
pub spec fn has_brackets_of_text(tokens: [Token]) -> Bool {
  every bracket: Bracket {
    depth(tokens, bracket) == unclosed(text_of_tokens(tokens), bracket)
  }
}

pub proof fn marks_keep_their_brackets(tokens: [Token]) {
  require are_well_written(tokens)

  claim has_brackets_of_text(tokens)

  if tokens.last() is some(last) {
    marks_keep_their_brackets(tokens[..tokens.size - 1])
    prove every bracket: Bracket { depth([last], bracket) == unclosed(last.written, bracket) } by {
      mark_keeps_its_brackets(last, bracket)
    }
  }
}

spec fn may_hold(outer: Bracket, inner: Bracket) -> Bool {
  match outer {
    :erasure => inner is not :erasure
    :square => inner is :omission | :surplus | :round
    :omission | :surplus => inner is :round
    :round => false
  }
}

// No expansion runs through lost lines, which have no number.
spec fn nests_well_at(tokens: [Token], at: Int) -> Bool {
  0 <= at < tokens.size
    and (every bracket: Bracket { 0 <= depth(tokens[..at + 1], bracket) <= 1 })
    and (tokens[at].line is not none or depth(tokens[..at + 1], :round) == 0)
    and if tokens[at].mark is :open(inner) | :close(inner) {
      every outer: Bracket {
        outer == inner or may_hold(outer, inner) or depth(tokens[..at], outer) == 0
      }
    }
}

// No letter has come since an omission or a surplus was opened.
spec fn awaits_letter(tokens: [Token]) -> Bool {
  last = tokens.last() else return false
  match last.mark {
    :open(:omission | :surplus) => true
    :letter(_) => false
    else => awaits_letter(tokens[..tokens.size - 1])
  }
}

// An omission or a surplus holds a letter, and no gap.
spec fn corrects_letters_at(tokens: [Token], at: Int) -> Bool {
  0 <= at < tokens.size and match tokens[at].mark {
    :close(:omission | :surplus) => not awaits_letter(tokens[..at])
    :gap(_) => depth(tokens[..at], :omission) == 0 and depth(tokens[..at], :surplus) == 0
    else => true
  }
}

spec fn is_well_bracketed(tokens: [Token]) -> Bool {
  (every bracket: Bracket { depth(tokens, bracket) == 0 }) and every at in 0..tokens.size {
    nests_well_at(tokens, at) and corrects_letters_at(tokens, at)
  }
}

spec fn is_sign_for(sign: Sign, tokens: [Token], at: Int) -> Bool {
  0 <= at < tokens.size
    and sign.mark == tokens[at].mark
    and sign.line == tokens[at].line
    and every bracket: Bracket {
      sign.is_in(bracket) == (depth(tokens[..at + 1], bracket) > 0)
    }
}

pub fn enclose(tokens: [Token]) -> List<Sign> {
  claim succeeds == is_well_bracketed(tokens)
  claim if succeeds {
    result.size == tokens.size and every at, sign in result { is_sign_for(sign, tokens, at) }
  }

  var signs = List<Sign>(), open = OpenBrackets {}
  for at, token in tokens {
    invariant every bracket: Bracket {
      depth(tokens[..at], bracket) == if open.has(bracket) { 1 } else { 0 }
    }

    invariant not (open.has(:omission) and open.has(:surplus))
    invariant every done in 0..at { nests_well_at(tokens, done) }
    invariant every done in 0..at { corrects_letters_at(tokens, done) }
    invariant open.needs_letter == awaits_letter(tokens[..at])

    if open.refusal(token) is some(problem) { fail problem }
    open.pass(token)
    signs.push(Sign {
      mark: token.mark,
      in_erasure: open.has(:erasure),
      in_square: open.has(:square),
      in_omission: open.has(:omission),
      in_surplus: open.has(:surplus),
      in_round: open.has(:round),
      line: token.line,
    })
  }

  if open.refusal_at_end() is some(problem) { fail problem }
  signs
}

data OpenBrackets {
  // Where each kind of bracket was opened, if it's still open.
  places: [Place?; Bracket.all.size] = [none; Bracket.all.size],

  // An omission or a surplus is open, and has had no letter.
  needs_letter: Bool = false,
}

fn OpenBrackets.has(self, bracket: Bracket) -> Bool { @places[Int(bracket)] is not none }

fn OpenBrackets.innermost(self) -> (Bracket, Place)? {
  claim if result is some((inner, _)) { @has(inner) }
  claim every bracket: Bracket {
    if @has(bracket) { result is some((inner, _)) and bracket.level <= inner.level }
  }

  for bracket in reverse Bracket.all {
    if @places[Int(bracket)] is some(place) { return (bracket, place) }
  }

  none
}

fn OpenBrackets.correction(self) -> (Bracket, Place)? {
  if @places[Int(Bracket.omission)] is some(place) { return (:omission, place) }
  if @places[Int(Bracket.surplus)] is some(place) { return (:surplus, place) }
  none
}

fn OpenBrackets.pass(edit self, token: Token) {
  match token.mark {
    :open(bracket) => {
      @places[Int(bracket)] = token.place
      if bracket is :omission | :surplus { @needs_letter = true }
    }
    :close(bracket) => @places[Int(bracket)] = none
    :letter(_) => @needs_letter = false
    else => {}
  }
}

// Returns the first reason why the token can't come next.
fn OpenBrackets.refusal(self, token: Token) -> Problem? {
  mark = token.mark
  place = token.place
  if mark is :open(bracket) | :close(bracket) {
    if @innermost() is some((outer, _)) and outer != bracket and outer.level >= bracket.level {
      return Problem { place, reason: :misnested(bracket, outer) }
    }

    if mark is :open(_) and @has(bracket) {
      return Problem { place, reason: :already_open(bracket) }
    }

    if mark is :close(_) and not @has(bracket) {
      return Problem { place, reason: :never_opened(bracket) }
    }
  }

  if @correction() is some((bracket, opening)) {
    if mark is :gap(_) {
      return Problem { place: opening, reason: :gap_inside(bracket) }
    }

    if mark == :close(bracket) and @needs_letter {
      return Problem { place: opening, reason: :no_letter_inside(bracket) }
    }
  }

  is_in_round = mark is :open(:round) or (@has(:round) and mark is not :close(:round))
  if token.line is none and is_in_round {
    return Problem { place, reason: :lost_lines_inside_round }
  }

  none
}

fn OpenBrackets.refusal_at_end(self) -> Problem? {
  (bracket, place) = try @innermost()
  Problem { place, reason: :never_closed(bracket) }
}
