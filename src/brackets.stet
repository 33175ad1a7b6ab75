// Pairs up the brackets of a whole inscription, so a pair may span any number of lines.
import ./bracket_kinds { Bracket }
import ./conventions { are_well_written, is_written_as, text_of_tokens, unclosed }
import ./marks { Mark, Token }
import ./problem { Place, Problem, Reason }

// A mark, the brackets that it stands in, and the number of its line.
pub data Sign {
  mark: Mark,
  in_erasure: Bool,
  in_square: Bool,
  in_omission: Bool,
  in_surplus: Bool,
  in_round: Bool,
  line: Int?,
}

pub fn Sign.is_in(self, bracket: Bracket) -> Bool {
  match bracket {
    :erasure => @in_erasure
    :square => @in_square
    :omission => @in_omission
    :surplus => @in_surplus
    :round => @in_round
  }
}

pub fn Sign.is_in_frame(self) -> Bool { @in_square or @in_erasure }

// The editor has added it, so it takes no room on the stone.
pub fn Sign.was_never_cut(self) -> Bool { @in_round or @in_omission }

spec fn depth(tokens: [Token], bracket: Bracket) -> Int {
  tokens.count(token => token.mark == :open(bracket))
    - tokens.count(token => token.mark == :close(bracket))
}

// No other mark hides a bracket, apart from the pair in "(sic)", "(sic!)", "(vac.)" or "(?)".
proof fn mark_keeps_its_brackets(token: Token, bracket: Bracket) {
  require is_written_as(token.mark, token.written)

  claim depth([token], bracket) == unclosed(token.written, bracket)

  prove if token.mark is :letter(_) {
    every c in token.written {
      not conventions.opens(c, bracket) and not conventions.closes(c, bracket)
    }
  }

  if token.mark is :gap(extent) and conventions.is_gap(extent, token.written) {
    conventions.gap_closes_its_brackets(token.written, token.written.size, bracket)
  }

  if token.mark is :blank {
    conventions.blank_closes_its_brackets(token.written, bracket)
  }
}

// The brackets that are open after some marks are those that are open in their text.
pub spec fn has_brackets_of_text(tokens: [Token]) -> Bool {
  every bracket: Bracket {
    depth(tokens, bracket) == unclosed(text_of_tokens(tokens), bracket)
  }
}

pub proof fn marks_keep_their_brackets(tokens: [Token]) {
  require are_well_written(tokens)

  claim has_brackets_of_text(tokens)

  if tokens.last() is some(last) {
    marks_keep_their_brackets(tokens[..tokens.size - 1])
    prove every bracket: Bracket { depth([last], bracket) == unclosed(last.written, bracket) } by {
      mark_keeps_its_brackets(last, bracket)
    }
  }
}

spec fn may_hold(outer: Bracket, inner: Bracket) -> Bool {
  match outer {
    :erasure => inner is not :erasure
    :square => inner is :omission | :surplus | :round
    :omission | :surplus => inner is :round
    :round => false
  }
}

// No expansion runs through lost lines, which have no number.
spec fn nests_well_at(tokens: [Token], at: Int) -> Bool {
  0 <= at < tokens.size
    and (every bracket: Bracket { 0 <= depth(tokens[..at + 1], bracket) <= 1 })
    and (tokens[at].line is not none or depth(tokens[..at + 1], :round) == 0)
    and if tokens[at].mark is :open(inner) | :close(inner) {
      every outer: Bracket {
        outer == inner or may_hold(outer, inner) or depth(tokens[..at], outer) == 0
      }
    }
}

// No letter has come since an omission or a surplus was opened.
spec fn awaits_letter(tokens: [Token]) -> Bool {
  last = tokens.last() else return false
  match last.mark {
    :open(:omission | :surplus) => true
    :letter(_) => false
    else => awaits_letter(tokens[..tokens.size - 1])
  }
}

// An omission or a surplus holds a letter, and no gap.
spec fn corrects_letters_at(tokens: [Token], at: Int) -> Bool {
  0 <= at < tokens.size and match tokens[at].mark {
    :close(:omission | :surplus) => not awaits_letter(tokens[..at])
    :gap(_) => depth(tokens[..at], :omission) == 0 and depth(tokens[..at], :surplus) == 0
    else => true
  }
}

spec fn is_well_bracketed(tokens: [Token]) -> Bool {
  (every bracket: Bracket { depth(tokens, bracket) == 0 }) and every at in 0..tokens.size {
    nests_well_at(tokens, at) and corrects_letters_at(tokens, at)
  }
}

spec fn is_sign_for(sign: Sign, tokens: [Token], at: Int) -> Bool {
  0 <= at < tokens.size
    and sign.mark == tokens[at].mark
    and sign.line == tokens[at].line
    and every bracket: Bracket {
      sign.is_in(bracket) == (depth(tokens[..at + 1], bracket) > 0)
    }
}

pub fn enclose(tokens: [Token]) -> List<Sign> {
  claim succeeds == is_well_bracketed(tokens)
  claim if succeeds {
    result.size == tokens.size and every at, sign in result { is_sign_for(sign, tokens, at) }
  }

  var signs = List<Sign>(), open = OpenBrackets {}, needs_letter = false
  for at, token in tokens {
    invariant every bracket: Bracket {
      depth(tokens[..at], bracket) == if open.has(bracket) { 1 } else { 0 }
    }

    invariant not (open.has(:omission) and open.has(:surplus))
    invariant every done in 0..at { nests_well_at(tokens, done) }
    invariant every done in 0..at { corrects_letters_at(tokens, done) }
    invariant needs_letter == awaits_letter(tokens[..at])

    if open.refusal(token.mark) is some(reason) { fail Problem { place: token.place, reason } }
    if open.correction() is some((bracket, place)) {
      if token.mark is :gap(_) { fail Problem { place, reason: :gap_inside(bracket) } }
      if token.mark == :close(bracket) and needs_letter {
        fail Problem { place, reason: :no_letter_inside(bracket) }
      }
    }

    match token.mark {
      :open(bracket) => {
        open.places[Int(bracket)] = token.place
        if bracket is :omission | :surplus { needs_letter = true }
      }
      :close(bracket) => open.places[Int(bracket)] = none
      :letter(_) => needs_letter = false
      else => {}
    }

    if token.line is none and open.has(:round) {
      fail Problem { place: token.place, reason: :lost_lines_inside_round }
    }

    signs.push(Sign {
      mark: token.mark,
      in_erasure: open.has(:erasure),
      in_square: open.has(:square),
      in_omission: open.has(:omission),
      in_surplus: open.has(:surplus),
      in_round: open.has(:round),
      line: token.line,
    })
  }

  if open.innermost() is some((bracket, place)) {
    fail Problem { place, reason: :never_closed(bracket) }
  }

  signs
}

// Where each kind of bracket was opened, if it's still open.
data OpenBrackets { places: [Place?; Bracket.all.size] = [none; Bracket.all.size] }

fn OpenBrackets.has(self, bracket: Bracket) -> Bool { @places[Int(bracket)] is not none }

fn OpenBrackets.innermost(self) -> (Bracket, Place)? {
  claim if result is some((inner, _)) { @has(inner) }
  claim every bracket: Bracket {
    if @has(bracket) { result is some((inner, _)) and bracket.level <= inner.level }
  }

  for bracket in reverse Bracket.all {
    if @places[Int(bracket)] is some(place) { return (bracket, place) }
  }

  none
}

fn OpenBrackets.correction(self) -> (Bracket, Place)? {
  if @places[Int(Bracket.omission)] is some(place) { return (:omission, place) }
  if @places[Int(Bracket.surplus)] is some(place) { return (:surplus, place) }
  none
}

fn OpenBrackets.refusal(self, mark: Mark) -> Reason? {
  :open(bracket) | :close(bracket) = mark else return none
  if @innermost() is some((outer, _)) and outer != bracket and outer.level >= bracket.level {
    return :misnested(bracket, outer)
  }

  match mark {
    :open(_) if @has(bracket) => :already_open(bracket)
    :close(_) if not @has(bracket) => :never_opened(bracket)
    else => none
  }
}
