// Decides which spaces only pad the marks beside them, and so divide no words.
import ./brackets { Sign }
import ./marks { Mark }

fn is_word_part(mark: Mark) -> Bool { mark is :letter(_) | :gap(_) }

spec fn has_no_word_part(signs: [Sign], start: Int, end: Int) -> Bool {
  0 <= start <= end <= signs.size
    and every at in start..end { signs[at].mark is not :letter(_) | :gap(_) }
}

// There's no letter or gap between it and a hyphen.
spec fn is_by_hyphen(signs: [Sign], at: Int) -> Bool {
  any hyphen in 0..signs.size {
    signs[hyphen].mark is :hyphen and has_no_word_part(signs, min(at, hyphen), max(at, hyphen))
  }
}

// It's in a frame, which is square brackets or an erasure. A gap in parentheses is an expansion.
spec fn is_framed_gap(signs: [Sign], gap: Int) -> Bool {
  0 <= gap < signs.size
    and signs[gap].mark is :gap(_)
    and (signs[gap].in_square or signs[gap].in_erasure)
    and not signs[gap].in_round
}

// The sign at `edge` is a bracket of a frame or a line end in one, and the nearest thing inside the
// frame, apart from spaces and remarks, is the gap at `gap`. In an erasure, that may have square
// brackets of its own.
pub spec fn is_nearest_gap(signs: [Sign], gap: Int, edge: Int) -> Bool {
  0 <= edge < signs.size
    and is_framed_gap(signs, gap)
    and match signs[edge].mark {
      :open(:square | :erasure) => edge < gap
      :close(:square | :erasure) => gap < edge
      :line_end => signs[edge].in_square or signs[edge].in_erasure
      else => false
    }
    and every at in min(gap, edge) + 1..max(gap, edge) {
      match signs[at].mark {
        :space | :padding | :remark(_) | :open(:round) | :close(:round) => true
        :open(:square) => at < gap
        :close(:square) => gap < at
        else => false
      }
    }
}

spec fn pads_gap(signs: [Sign], at: Int, gap: Int, edge: Int) -> Bool {
  is_nearest_gap(signs, gap, edge) and min(gap, edge) < at < max(gap, edge)
}

spec fn is_by_gap(signs: [Sign], at: Int) -> Bool {
  any gap in 0..signs.size {
    any edge in 0..signs.size { pads_gap(signs, at, gap, edge) }
  }
}

// Nothing has changed, except that some spaces by a hyphen or a gap have become padding. The one
// before a line end never does.
pub spec fn is_padded_from(padded: [Sign], signs: [Sign]) -> Bool {
  padded.size == signs.size and every at, sign in signs {
    padded[at] == sign
      or (sign.mark is :space
        and signs.get(at + 1)?.mark is not some(:line_end)
        and padded[at] == Sign { ..sign, mark: :padding }
        and (is_by_hyphen(signs, at) or is_by_gap(signs, at)))
  }
}

// No word is divided between a frame's bracket and the gap that's nearest inside it.
pub spec fn do_gaps_reach_brackets(signs: [Sign]) -> Bool {
  every bracket in 0..signs.size {
    every gap in 0..signs.size {
      if is_nearest_gap(signs, gap, bracket) and signs[bracket].mark is not :line_end {
        every at in min(bracket, gap)..max(bracket, gap) { signs[at].mark is not :space }
      }
    }
  }
}

pub fn mark_padding(edit signs: List<Sign>) {
  claim is_padded_from(signs, old signs)
  claim do_gaps_reach_brackets(signs)

  for at in hyphen_padding(signs) + gap_padding(signs) {
    if is_written_space(signs, at) { signs[at].mark = :padding }
  }

  prove every gap in 0..signs.size {
    every edge in 0..signs.size {
      if is_nearest_gap(signs, gap, edge) { is_nearest_gap(old signs, gap, edge) }
    }
  }
}

// The scanner adds a space before a line end that has no hyphen. That one always divides words.
fn is_written_space(signs: [Sign], at: Size) -> Bool {
  signs[at].mark is :space and signs.get(at + 1)?.mark is not some(:line_end)
}

// Finds where a space would be padding, between a hyphen and the parts of its word. There's one in
// "the-" and then "(vac.) atro".
fn hyphen_padding(signs: [Sign]) -> List<Size> {
  claim every at in result { at < signs.size and is_by_hyphen(signs, at) }

  var found = List<Size>()
  for hyphen, sign in signs {
    if sign.mark is not :hyphen { continue }
    for at in reach_start(signs, hyphen)..reach_end(signs, hyphen) { found.push(at) }
  }

  found
}

fn reach_start(signs: [Sign], hyphen: Size) -> Size {
  require hyphen < signs.size

  claim has_no_word_part(signs, result, hyphen)

  before =
    signs[..hyphen].find_last_where(sign => is_word_part(sign.mark) or sign.mark is :line_end)
  if before is some(at) { at + 1 } else { 0 }
}

// A hyphen reaches the next line's first letter or gap. If a frame is open at the line end, it
// reaches no further than that frame does, so "[the-" and then "] et" are two words.
fn reach_end(signs: [Sign], hyphen: Size) -> Size {
  require hyphen < signs.size

  claim has_no_word_part(signs, hyphen, result)

  var line_end: Size? = none
  for at in hyphen..signs.size {
    match signs[at].mark {
      :letter(_) | :gap(_) => return at
      :close(bracket)
        if bracket.is_frame() and line_end is some(end) and signs[end].is_in(bracket) => return at
      :line_end if line_end is not none => return at
      :line_end => line_end = at
      else => {}
    }
  }

  signs.size
}

// Finds where a space would be padding, between a gap and either edge of its line's share of a
// frame. Remarks don't part them, so both spaces in "[--- (?) ]us" are padding.
fn gap_padding(signs: [Sign]) -> List<Size> {
  claim every at in result { at < signs.size and is_by_gap(signs, at) }
  claim every gap in 0..signs.size { has_padding_of(result, signs, gap) }

  var found = List<Size>()
  for gap, sign in signs {
    if sign.mark is :gap(_) and sign.is_in_frame() and not sign.in_round {
      found.append(padding_of(signs, gap))
    }
  }

  found
}

spec fn has_padding_of(found: [Size], signs: [Sign], gap: Int) -> Bool {
  every edge in 0..signs.size {
    every at in 0..signs.size {
      if pads_gap(signs, at, gap, edge) { found.has(at) }
    }
  }
}

fn padding_of(signs: [Sign], gap: Size) -> List<Size> {
  proved require is_framed_gap(signs, gap)

  claim every at in result { at < signs.size and is_by_gap(signs, at) }
  claim has_padding_of(result, signs, gap)

  var found = List<Size>()
  if edge_before(signs, gap) is some(edge) {
    for at in edge + 1..gap { found.push(at) }
  }

  if edge_after(signs, gap) is some(edge) {
    for at in gap + 1..edge { found.push(at) }
  }

  found
}

// Finds the furthest start of a share that has the gap as its first thing. The search goes on past
// the gap's square bracket, since an erasure may be around that.
fn edge_before(signs: [Sign], gap: Size) -> Size? {
  proved require is_framed_gap(signs, gap)

  claim if result is some(edge) { edge < gap and is_nearest_gap(signs, gap, edge) }
  claim every other in 0..(result else gap) { not is_nearest_gap(signs, gap, other) }

  var edge: Size? = none
  for at in reverse 0..gap {
    if starts_share(signs[at]) { edge = at }
    if not is_aside(signs[at].mark) and signs[at].mark is not :open(:square) { break }
  }

  edge
}

fn edge_after(signs: [Sign], gap: Size) -> Size? {
  proved require is_framed_gap(signs, gap)

  claim if result is some(edge) { gap < edge and is_nearest_gap(signs, gap, edge) }
  claim every other in (result else gap) + 1..signs.size { not is_nearest_gap(signs, gap, other) }

  var edge: Size? = none
  for at in gap + 1..signs.size {
    if ends_share(signs[at]) { edge = at }
    if not is_aside(signs[at].mark) and signs[at].mark is not :close(:square) { break }
  }

  edge
}

fn starts_share(sign: Sign) -> Bool {
  if sign.mark is :open(bracket) { bracket.is_frame() } else { is_line_end_in_frame(sign) }
}

fn ends_share(sign: Sign) -> Bool {
  if sign.mark is :close(bracket) { bracket.is_frame() } else { is_line_end_in_frame(sign) }
}

fn is_line_end_in_frame(sign: Sign) -> Bool { sign.mark is :line_end and sign.is_in_frame() }

// The parentheses are those of a remark such as "(?)".
fn is_aside(mark: Mark) -> Bool {
  mark is :space | :padding | :remark(_) | :open(:round) | :close(:round)
}

// A frame that's still open after a hyphen needn't hold any more of the word.
spec fn carries_on(sign: Sign) -> Bool {
  sign.mark is :letter(_) | :gap(_)
    or (sign.mark is :line_end and (sign.in_square or sign.in_erasure))
}

spec fn is_carried_on(signs: [Sign], hyphen: Int) -> Bool {
  hyphen >= 0 and any next in hyphen..signs.size {
    carries_on(signs[next])
      and every at in hyphen..next { signs[at].mark is not :space | :interpunct | :punctuation(_) }
  }
}

// No word ends at its hyphen.
pub spec fn are_hyphens_carried_on(signs: [Sign]) -> Bool {
  every at, sign in signs {
    if sign.mark is :hyphen { is_carried_on(signs, at) }
  }
}

// Finds the first hyphen whose word is divided before anything has carried it on.
pub fn unfinished_hyphen(signs: [Sign]) -> Size? {
  claim if result is none { are_hyphens_carried_on(signs) }
  claim if result is some(at) {
    at < signs.size and signs[at].mark is :hyphen and not is_carried_on(signs, at)
  }

  var waiting: Size? = none
  for at, sign in signs {
    invariant every done in 0..(waiting else at) {
      done < at and if signs[done].mark is :hyphen { is_carried_on(signs, done) }
    }

    invariant if waiting is some(hyphen) {
      hyphen < at and signs[hyphen].mark is :hyphen and every since in hyphen..at {
        not signs[since].mark.divides_words() and not carries_on(signs[since])
      }
    }

    if sign.mark is :hyphen and waiting is none { waiting = at }
    if is_word_part(sign.mark) or is_line_end_in_frame(sign) { waiting = none }
    if sign.mark.divides_words() and waiting is not none { break }
  }

  waiting
}
