// What the stone shows: a line of capitals with no accents, spaces or punctuation.
import ./brackets { Sign }
import ./extent { Extent }
import ./letters { Letter }
import ./tally { Tally, has_room_for, is_tally_of, is_unknown_gap, survives }

pub data Line { number: Int?, picture: Text, tally: Tally }

type Cell = carved(Letter) | illegible(Extent) | lost(Extent) | interpunct | blank

spec fn line_count(signs: [Sign]) -> Int { signs.count(sign => sign.mark is :line_end) }

// The signs from `start` up to the one at `end` are one whole line.
spec fn is_line(signs: [Sign], start: Int, end: Int) -> Bool {
  0 <= start <= end < signs.size
    and (start == 0 or signs[start - 1].mark is :line_end)
    and signs[end].mark is :line_end
    and every at in start..end { signs[at].mark is not :line_end }
}

spec fn shows(line: Line, signs: [Sign], start: Int, end: Int) -> Bool {
  0 <= start <= end < signs.size
    and line.number == signs[end].line
    and is_tally_of(line.tally, signs[start..end])
}

pub spec fn ends_with_line_end(signs: [Sign]) -> Bool {
  signs.size == 0 or signs[signs.size - 1].mark is :line_end
}

pub fn lines(signs: [Sign]) -> List<Line> {
  // Each line is shown once, in order, with its own number and the tally of its own signs.
  claim result.size == line_count(signs)
  claim every end in 0..signs.size {
    every start in 0..=end {
      if is_line(signs, start, end) {
        line_count(signs[..end]) < result.size
          and shows(result[line_count(signs[..end])], signs, start, end)
      }
    }
  }

  // No surviving letter is left out, or counted twice.
  claim if ends_with_line_end(signs) {
    result.sum(line => line.tally.surviving) == signs.count(sign => survives(sign))
  }

  // Nor is a gap of unknown length left out.
  claim if ends_with_line_end(signs) {
    result.any(line => line.tally.width is :unknown) == signs.any(sign => is_unknown_gap(sign))
  }

  claim every line in result { has_room_for(line.tally.width, line.tally.surviving) }

  var found = List<Line>(), start = 0
  for at, sign in signs {
    invariant 0 <= start <= at and (start == 0 or signs[start - 1].mark is :line_end)
    invariant every inner in start..at { signs[inner].mark is not :line_end }
    invariant found.size == line_count(signs[..at])
    invariant found.sum(line => line.tally.surviving)
      == signs[..start].count(each => survives(each))
    invariant found.any(line => line.tally.width is :unknown)
      == signs[..start].any(each => is_unknown_gap(each))

    if sign.mark is :line_end {
      line = signs[start..at]
      found.push(Line { number: sign.line, picture: picture(line), tally: Tally.of(line) })
      start = at + 1
    }
  }

  found
}

// Returns none for a sign that the stone doesn't show.
fn cell(sign: Sign) -> Cell? {
  claim (result is some(:carved(_)))
    == (sign.mark is :letter(_)
      and not sign.in_square
      and not sign.in_round
      and not sign.in_omission)
  claim if sign.in_round or sign.in_omission { result is none }
  claim (result is some(:lost(:unknown) | :illegible(:unknown))) == is_unknown_gap(sign)

  match sign.mark {
    _ if sign.was_never_cut() => none
    :letter(letter) => if sign.in_square { :lost(:exactly(1)) } else { :carved(letter) }
    :gap(extent) => if sign.in_square { :lost(extent) } else { :illegible(extent) }
    :interpunct => if sign.in_square { none } else { :interpunct }
    :blank => if sign.in_square { none } else { :blank }
    :open(_) | :close(_) => none
    :apostrophe(_) | :remark(_) | :space | :padding | :punctuation(_) | :hyphen | :line_end => none
  }
}

// Each erasure's share is drawn by itself, so lost letters don't merge across its edge.
fn picture(line: [Sign]) -> Text {
  var whole = ""
  for part in line.split_where(sign => sign.mark is :open(:erasure) | :close(:erasure)) {
    drawn = draw(part)
    if drawn.is_empty() { continue }
    whole.add(if part[0].in_erasure { "⟦{drawn}⟧" } else { drawn })
  }

  whole
}

fn draw(signs: [Sign]) -> Text {
  var drawn = ""
  for each_cell in merge_losses(signs.filter_map(sign => cell(sign))) {
    drawn.add(match each_cell {
      :carved(letter) => letter.as_carved()
      :illegible(extent) => extent.as_illegible()
      :lost(extent) => extent.as_lost()
      :interpunct => "·"
      :blank => "(vac.)"
    })
  }

  drawn
}

spec fn counted_loss(of: Cell) -> Int {
  if of is :lost(:exactly(count)) { count } else { 0 }
}

// Lost letters that are next to each other share a pair of brackets, if they can all be counted.
fn merge_losses(cells: [Cell]) -> List<Cell> {
  // Nothing else is dropped or moved, so a gap of unknown length isn't merged into a number.
  claim result.filter(each_cell => each_cell is not :lost(:exactly(_)))
    == cells.filter(each_cell => each_cell is not :lost(:exactly(_)))
  claim result.sum(each_cell => counted_loss(each_cell))
    == cells.sum(each_cell => counted_loss(each_cell))

  var merged = List<Cell>()
  for next in cells {
    if next is :lost(:exactly(more)) and merged.last() is some(:lost(:exactly(count))) {
      merged[merged.size - 1] = :lost(:exactly(count + more))
    } else {
      merged.push(next)
    }
  }

  merged
}
