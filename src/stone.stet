// What the stone shows: a line of capitals with no accents, spaces or punctuation.
import ./brackets { Sign }
import ./extent { Extent }
import ./letters { Letter }
import ./tally { Tally }

pub data Line { number: Int?, picture: Text, tally: Tally }

type Cell = carved(Letter) | illegible(Extent) | lost(Extent) | interpunct | blank

pub fn lines(signs: [Sign]) -> List<Line> {
  var found = List<Line>(), start = 0
  for at, sign in signs {
    if sign.mark is :line_end {
      line = signs[start..at]
      found.push(Line { number: sign.line, picture: picture(line), tally: Tally.of(line) })
      start = at + 1
    }
  }

  found
}

// Returns none for a sign that the stone doesn't show.
fn cell(sign: Sign) -> Cell? {
  claim (result is some(:carved(_)))
    == (sign.mark is :letter(_) and not sign.in_square and not sign.in_round)
  claim if sign.in_round { result is none }

  match sign.mark {
    _ if sign.in_round => none
    :letter(letter) => if sign.in_square { :lost(:exactly(1)) } else { :carved(letter) }
    :gap(extent) => if sign.in_square { :lost(extent) } else { :illegible(extent) }
    :interpunct => if sign.in_square { none } else { :interpunct }
    :blank => if sign.in_square { none } else { :blank }
    :open_square | :close_square | :open_round | :close_round => none
    :apostrophe(_) | :remark(_) | :space | :punctuation(_) | :hyphen | :line_end => none
  }
}

fn picture(line: [Sign]) -> Text {
  var drawn = ""
  for each_cell in merge_losses(line.filter_map(sign => cell(sign))) {
    drawn.add(match each_cell {
      :carved(letter) => letter.as_carved()
      :illegible(extent) => extent.as_illegible()
      :lost(extent) => extent.as_lost()
      :interpunct => "·"
      :blank => "(vac.)"
    })
  }

  drawn
}

// Lost letters that are next to each other share a pair of brackets, if they can all be counted.
fn merge_losses(cells: [Cell]) -> List<Cell> {
  var merged = List<Cell>()
  for next in cells {
    if next is :lost(:exactly(more)) and merged.last() is some(:lost(:exactly(count))) {
      merged[merged.size - 1] = :lost(:exactly(count + more))
    } else {
      merged.push(next)
    }
  }

  merged
}
