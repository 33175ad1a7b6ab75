// Reads the text of an input file.
import ./brackets { Sign }
import ./marks { Row }

pub fn parse(text: Str) -> List<Sign> {
  var rows = List<Row>()
  for index, line in text.lines() { rows.push(Row { number: index + 1, text: line }) }
  brackets.enclose(marks.scan(rows))
}
