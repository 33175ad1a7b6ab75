// Lays out what the command prints.
import printf
import ./columns
import ./edition { Inscription }
import ./reading
import ./stone
import ./total { Total }
import ./words { Word }

pub type Part = stone | reading | words

data Occurrence { word: Word, title: Str }

// Prints every part, or `only` one. The word list covers all of the inscriptions.
pub fn of(inscriptions: [Inscription], only: Part?, with_totals: Bool = false) -> Text {
  var blocks = List<Text>()
  if only != :words {
    for inscription in inscriptions {
      blocks.push("# {printf.replace_control_chars(inscription.title)}\n")
      if only != :reading { blocks.push(stone_table(inscription, with_totals)) }
      if only != :stone { blocks.push("{reading.text(inscription.signs)}\n") }
    }
  }

  if only is none { blocks.push("# Word list\n") }
  if only is none | some(:words) { blocks.push(word_table(inscriptions)) }
  blocks.join("\n")
}

// The two tables agree on how many letters of an inscription survive.
pub proof fn lines_and_words_add_up(inscription: Inscription) {
  claim if stone.lines(inscription.signs) returns lines
      and words.find(inscription.signs) returns found {
    lines.sum(line => line.tally.surviving) == found.sum(word => word.tally.surviving)
  }
}

fn stone_table(inscription: Inscription, with_total: Bool) -> Text {
  columns.format(stone_rows(stone.lines(inscription.signs), with_total), [:right, :right, :right])
}

fn stone_rows(lines: [stone.Line], with_total: Bool) -> List<List<Text>> {
  // Each line has a row below the header, and any total is of just those lines.
  claim result.size == lines.size + if with_total { 2 } else { 1 }
  claim every at, line in lines { result[at + 1] == stone_row(line) }
  claim if with_total { result[lines.size + 1] == total_row(Total.of(lines)) }

  var rows: List<List<Text>> = [["line", "survive", "width", "stone"]]
  for line in lines { rows.push(stone_row(line)) }
  if with_total { rows.push(total_row(Total.of(lines))) }
  rows
}

fn stone_row(line: stone.Line) -> List<Text> {
  // The counts are in the right columns, and an unknown width is printed with no number.
  claim result.size == 4 and result[1] == "{line.tally.surviving}"
  claim result[2] == line.tally.width.figure()
  claim if line.tally.width is :unknown { result[2] == "?" }

  number: Text = line.number.map(known => "{known}") else ""
  [number, "{line.tally.surviving}", line.tally.width.figure(), line.picture]
}

fn total_row(sums: Total) -> List<Text> {
  claim result.size == 4 and result[1] == "{sums.surviving}"
  claim result[2] == sums.width.figure() and result[3] == sums.percentage()

  ["total", "{sums.surviving}", sums.width.figure(), sums.percentage()]
}

fn word_table(inscriptions: [Inscription]) -> Text {
  var occurrences = List<Occurrence>()
  for inscription in inscriptions {
    for word in take words.find(inscription.signs) {
      occurrences.push(Occurrence { word, title: inscription.title })
    }
  }

  // The sort is stable, so the occurrences of a word stay in the order of the input.
  occurrences.sort_by(occurrence => occurrence.word.sort_key[..])
  var rows: List<List<Text>> = [["word", "edited", "survive", "grade", "line", "inscription"]]
  for occurrence in occurrences { rows.push(word_row(occurrence.word, occurrence.title)) }
  columns.format(rows, [:left, :left, :right, :left, :right])
}

fn word_row(word: Word, title: Str) -> List<Text> {
  claim result.size == 6 and result[0] == word.form and result[3] == word.grade.name
  claim result[2] == "{word.tally.surviving}/{word.tally.width.figure()}"
  claim if word.tally.width is :unknown { result[2] == "{word.tally.surviving}/?" }

  survive = "{word.tally.surviving}/{word.tally.width.figure()}"
  [
    word.form,
    word.edited,
    survive,
    word.grade.name,
    line_range(word.lines),
    printf.replace_control_chars(title),
  ]
}

fn line_range(lines: [Int]) -> Text {
  if lines.size == 1 { "{lines[0]}" } else { "{lines[0]}-{lines[lines.size - 1]}" }
}
