// What the tests of several modules share.
import ./brackets { Sign }
import ./edition { Inscription }
import ./problem { Reason }
import ./reading
import ./report

// Reads a text that has no headings, and fails with its problem if it has one.
pub fn parse(edited: Str) -> List<Sign> {
  found = edition.read("test", edited)
  if found.problems.first() is some(problem) { fail problem }
  found.inscriptions.flat_map(inscription => inscription.signs)
}

// Returns the reading text.
pub fn read(edited: Str) -> Text { reading.text(parse(edited)) }

// All that's made of a text, but for the places of its faults. Those move when a mark is written
// with more characters.
pub data Outcome { report: Text, faults: List<Reason>, inscriptions: List<Inscription> }

pub fn outcome(text: Str) -> Outcome {
  found = edition.read("test", text)
  Outcome {
    report: report.of(found.inscriptions, none),
    faults: found.problems.map(fault => fault.reason),
    inscriptions: found.inscriptions,
  }
}

// The rows of a printed table below its header, each with single spaces between its cells.
pub fn body(printed: Str, header_rows: Size) -> List<Text> {
  printed.lines()[header_rows..].map(row => row.words().list().join(" "))
}

// Marks and pieces of marks, for tests that try them in every order.
pub const scraps: List<Text> = [
  "a",
  "ῷ",
  "\u{323}",
  "[",
  "]",
  "(",
  ")",
  ".",
  "..",
  "-",
  "---",
  "c.",
  "5",
  "?",
  "+",
  "…",
  " ",
  "\n",
  "-\n",
  "#",
  "·",
  ",",
  "’",
  "vac",
  "(sic)",
  "[a]",
  "[---]",
  "(a)",
  "⟦",
  "⟧",
  "<",
  ">",
  "\{",
  "}",
]
