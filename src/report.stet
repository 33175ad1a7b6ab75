// Lays out what the command prints.
import unicode
import ./brackets { Sign }
import ./reading
import ./stone

pub fn of(signs: [Sign]) -> Text {
  "Stone\n{stone_table(signs)}\nReading\n{reading.text(signs)}\n"
}

fn stone_table(signs: [Sign]) -> Text {
  var rows: List<List<Text>> = [["line", "survive", "width", "letters"]]
  for line in stone.lines(signs) {
    number: Text = line.number.map(known => "{known}") else ""
    rows.push([number, "{line.tally.surviving}", line.tally.width.figure(), line.picture])
  }

  unicode.format_table(rows, [:right, :right, :right])
}
