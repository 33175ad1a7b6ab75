// Decides which spaces only pad the marks beside them, and so divide no words.
import ./brackets { Sign }
import ./marks { Mark }

fn is_word_part(mark: Mark) -> Bool { mark is :letter(_) | :gap(_) }

spec fn has_no_word_part(signs: [Sign], start: Int, end: Int) -> Bool {
  0 <= start <= end <= signs.size
    and every at in start..end { signs[at].mark is not :letter(_) | :gap(_) }
}

// There's no letter or gap between it and a hyphen.
spec fn is_by_hyphen(signs: [Sign], at: Int) -> Bool {
  any hyphen in 0..signs.size {
    signs[hyphen].mark is :hyphen and has_no_word_part(signs, min(at, hyphen), max(at, hyphen))
  }
}

// It's in square brackets, and there's no letter between it and a gap.
spec fn is_by_gap(signs: [Sign], at: Int) -> Bool {
  0 <= at < signs.size and signs[at].in_square and any gap in 0..signs.size {
    signs[gap].mark is :gap(_)
      and (has_no_word_part(signs, at, gap) or has_no_word_part(signs, gap + 1, at))
  }
}

// Nothing has changed, except that some spaces by a hyphen or a gap have become padding. The one
// before a line end never does.
pub spec fn is_padded_from(padded: [Sign], signs: [Sign]) -> Bool {
  padded.size == signs.size and every at, sign in signs {
    padded[at] == sign
      or (sign.mark is :space
        and signs.get(at + 1)?.mark is not some(:line_end)
        and padded[at] == Sign { ..sign, mark: :padding }
        and (is_by_hyphen(signs, at) or is_by_gap(signs, at)))
  }
}

// The sign at `gap` is a gap inside the square bracket at `bracket`, and only spaces and remarks
// are between them. A gap in parentheses is an expansion.
pub spec fn is_nearest_gap(signs: [Sign], bracket: Int, gap: Int) -> Bool {
  0 <= bracket < signs.size
    and 0 <= gap < signs.size
    and signs[gap].mark is :gap(_)
    and signs[gap].in_square
    and not signs[gap].in_round
    and signs[bracket].mark == if bracket < gap { Mark.open_square } else { Mark.close_square }
    and every at in min(bracket, gap) + 1..max(bracket, gap) {
      signs[at].mark is :space | :padding | :remark(_) | :open_round | :close_round
    }
}

// No word is divided between a square bracket and the gap that's nearest inside it.
pub spec fn do_gaps_reach_brackets(signs: [Sign]) -> Bool {
  every bracket in 0..signs.size {
    every gap in 0..signs.size {
      if is_nearest_gap(signs, bracket, gap) {
        every at in min(bracket, gap)..max(bracket, gap) { signs[at].mark is not :space }
      }
    }
  }
}

pub fn mark_padding(edit signs: List<Sign>) {
  claim is_padded_from(signs, old signs)

  for at in hyphen_padding(signs) + gap_padding(signs) {
    if is_written_space(signs, at) { signs[at].mark = :padding }
  }
}

// The scanner adds a space before a line end that has no hyphen. That one always divides words.
fn is_written_space(signs: [Sign], at: Size) -> Bool {
  signs[at].mark is :space and signs.get(at + 1)?.mark is not some(:line_end)
}

// Finds where a space would be padding, between a hyphen and the parts of its word. There's one in
// "the-" and then "(vac.) atro".
fn hyphen_padding(signs: [Sign]) -> List<Size> {
  claim every at in result { at < signs.size and is_by_hyphen(signs, at) }

  var found = List<Size>()
  for hyphen, sign in signs {
    if sign.mark is not :hyphen { continue }
    for at in reach_start(signs, hyphen)..reach_end(signs, hyphen) { found.push(at) }
  }

  found
}

fn reach_start(signs: [Sign], hyphen: Size) -> Size {
  require hyphen < signs.size

  claim has_no_word_part(signs, result, hyphen)

  before =
    signs[..hyphen].find_last_where(sign => is_word_part(sign.mark) or sign.mark is :line_end)
  if before is some(at) { at + 1 } else { 0 }
}

// A hyphen reaches the next line's first letter or gap. If a square bracket is open at the line
// end, it reaches no further than that bracket does, so "[the-" and then "] et" are two words.
fn reach_end(signs: [Sign], hyphen: Size) -> Size {
  require hyphen < signs.size

  claim has_no_word_part(signs, hyphen, result)

  var is_next_line = false, is_bracket_open = false
  for at in hyphen..signs.size {
    match signs[at].mark {
      :letter(_) | :gap(_) => return at
      :close_square if is_bracket_open => return at
      :line_end if is_next_line => return at
      :line_end => {
        is_next_line = true
        is_bracket_open = signs[at].in_square
      }
      else => {}
    }
  }

  signs.size
}

// Finds where a space would be padding, in each line's share of a pair of square brackets.
fn gap_padding(signs: [Sign]) -> List<Size> {
  claim every at in result { is_by_gap(signs, at) }

  var found = List<Size>(), start = 0
  for end, sign in signs {
    if sign.mark is not :open_square | :close_square | :line_end { continue }
    starts_line = signs.get(start - 1)?.mark is some(:line_end)
    for offset in share_padding(signs[start..end], starts_line) { found.push(start + offset) }
    start = end + 1
  }

  found
}

// A remark doesn't part a gap from its bracket, so the space in "[--- (?)]us" is padding. So are
// the outer spaces of a share that has only gaps, if it has a space or a line end on both sides.
fn share_padding(share: [Sign], starts_line: Bool) -> List<Size> {
  claim every at in result { is_by_gap(share, at) }

  if not share.all(sign => sign.in_square) { return [] }
  first = share.find_where(sign => not is_aside(sign.mark)) else return []
  last = share.find_last_where(sign => not is_aside(sign.mark)) else panic("there's a first")
  is_padded = (starts_line or share[0].mark is :space)
    and share[share.size - 1].mark is :space
    and share.all(sign => is_aside(sign.mark) or is_loss(sign))

  var start = 0, end = share.size
  if not is_padded {
    while share[start].mark is :space { start += 1 }
    while share[end - 1].mark is :space { end -= 1 }
  }

  var found = List<Size>()
  for at in start..end {
    if (at < first and is_loss(share[first])) or (at > last and is_loss(share[last])) {
      found.push(at)
    }
  }

  found
}

// The parentheses are those of a remark such as "(?)".
fn is_aside(mark: Mark) -> Bool { mark is :space | :remark(_) | :open_round | :close_round }
fn is_loss(sign: Sign) -> Bool { sign.mark is :gap(_) and not sign.in_round }

// A square bracket that's still open after a hyphen needn't hold any more of the word.
spec fn carries_on(sign: Sign) -> Bool {
  sign.mark is :letter(_) | :gap(_) or (sign.mark is :line_end and sign.in_square)
}

spec fn is_carried_on(signs: [Sign], hyphen: Int) -> Bool {
  hyphen >= 0 and any next in hyphen..signs.size {
    carries_on(signs[next])
      and every at in hyphen..next { signs[at].mark is not :space | :interpunct | :punctuation(_) }
  }
}

// No word ends at its hyphen.
pub spec fn are_hyphens_carried_on(signs: [Sign]) -> Bool {
  every at, sign in signs {
    if sign.mark is :hyphen { is_carried_on(signs, at) }
  }
}

// Finds the first hyphen whose word is divided before anything has carried it on.
pub fn unfinished_hyphen(signs: [Sign]) -> Size? {
  claim if result is none { are_hyphens_carried_on(signs) }
  claim if result is some(at) {
    at < signs.size and signs[at].mark is :hyphen and not is_carried_on(signs, at)
  }

  var waiting: Size? = none
  for at, sign in signs {
    invariant every done in 0..(waiting else at) {
      done < at and if signs[done].mark is :hyphen { is_carried_on(signs, done) }
    }

    invariant if waiting is some(hyphen) {
      hyphen < at and signs[hyphen].mark is :hyphen and every since in hyphen..at {
        not signs[since].mark.divides_words() and not carries_on(signs[since])
      }
    }

    if sign.mark is :hyphen and waiting is none { waiting = at }
    if is_word_part(sign.mark) or (sign.mark is :line_end and sign.in_square) { waiting = none }
    if sign.mark.divides_words() and waiting is not none { break }
  }

  waiting
}
