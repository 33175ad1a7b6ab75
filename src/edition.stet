// Reads an input file, which holds any number of inscriptions. A row such as "# Seat 12" starts
// one.
import unicode
import ./brackets { Sign }
import ./marks { Row }
import ./problem { Problem }

pub data Inscription { title: Text, signs: List<Sign> }

// Each inscription that's refused has one problem, which is the first that was found in it.
pub data Edition { inscriptions: List<Inscription> = [], problems: List<Problem> = [] }

data Section { title: Str, rows: List<Row> }

// `file_name` is the title of an inscription that has none.
pub fn read(file_name: Str, text: Str) -> Edition {
  var edition = Edition {}
  for section in sections(text) {
    signs = brackets.enclose(marks.scan(section.rows)) catch problem {
      edition.problems.push(problem)
      continue
    }

    title = if section.title.is_empty() { file_name } else { section.title }
    edition.inscriptions.push(Inscription { title, signs })
  }

  edition
}

fn sections(text: Str) -> List<Section> {
  var found = List<Section>()
  for index, line in text.lines() {
    trimmed = unicode.trim(line)
    if trimmed.strip_prefix("#") is some(title) {
      found.push(Section { title: unicode.trim(title), rows: [] })
    } else if not trimmed.is_empty() {
      if found.is_empty() { found.push(Section { title: "", rows: [] }) }
      found[found.size - 1].rows.push(Row { number: index + 1, text: line })
    }
  }

  found
}
