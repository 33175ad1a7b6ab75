// Lines up a table. Unlike `unicode.format_table`, it lets a very long cell stick out, so that a
// text with no word spaces doesn't pad every other row to its own length.
import unicode { Align }

const max_column_width = 40

// Each row has a cell for each alignment, and then a last one that isn't padded.
pub fn format(rows: [List<Text>], alignments: [Align]) -> Text {
  require every row in rows { row.size == alignments.size + 1 }

  var widths = List.filled(alignments.size, 0)
  for row in rows {
    for column in 0..alignments.size {
      width = unicode.display_width(row[column])
      if width <= max_column_width { widths[column] = max(widths[column], width) }
    }
  }

  var text = ""
  for row in rows {
    var line = ""
    for column, alignment in alignments {
      line.add(match alignment {
        :left => unicode.pad_end(row[column], widths[column])
        :right => unicode.pad_start(row[column], widths[column])
      })

      line.add("  ")
    }

    line.add(row[alignments.size])
    text.add(line.trim_end())
    text.push('\n')
  }

  text
}

test "a combining dot takes no room, and a very long cell doesn't widen its column" {
  long = "x".repeat(41)
  rows: List<List<Text>> = [["σ\u{323}", "1", "a"], ["abc", "22", ""], [long, "3", "c"]]
  expect format(rows, [:left, :right]) == "σ\u{323}     1  a\nabc  22\n{long}   3  c\n"
}
