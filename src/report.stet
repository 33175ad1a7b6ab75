// Lays out what the command prints.
import unicode
import ./brackets { Sign }
import ./reading
import ./stone
import ./words { Word }

pub fn of(signs: [Sign]) -> Text {
  "Stone\n{stone_table(signs)}\nReading\n{reading.text(signs)}\n\nWords\n{word_table(words.find(signs))}"
}

fn stone_table(signs: [Sign]) -> Text {
  var rows: List<List<Text>> = [["line", "survive", "width", "letters"]]
  for line in stone.lines(signs) {
    number: Text = line.number.map(known => "{known}") else ""
    rows.push([number, "{line.tally.surviving}", line.tally.width.figure(), line.picture])
  }

  unicode.format_table(rows, [:right, :right, :right])
}

// The sort is stable, so the occurrences of a word stay in the order of the text.
fn word_table(take found: List<Word>) -> Text {
  found.sort_by(word => word.sort_key[..])
  var rows: List<List<Text>> = [["word", "edited", "survive", "grade", "line"]]
  for word in found {
    survive = "{word.tally.surviving}/{word.tally.width.figure()}"
    rows.push([word.form, word.edited, survive, word.grade.name, line_range(word.lines)])
  }

  unicode.format_table(rows, [:left, :left, :right])
}

fn line_range(lines: [Int]) -> Text {
  if lines.size == 1 { "{lines[0]}" } else { "{lines[0]}-{lines[lines.size - 1]}" }
}
