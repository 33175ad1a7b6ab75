import ./brackets { Sign }
import ./edition

// Reads a text that has no headings, and fails with its problem if it has one.
pub fn parse(edited: Str) -> List<Sign> {
  found = edition.read("test", edited)
  if found.problems.first() is some(problem) { fail problem }
  found.inscriptions.flat_map(inscription => inscription.signs)
}
