// Builds an inscription piece by piece, writes it out as an editor would, and compares the whole
// report with one that's worked out from the pieces.
import tasks
import unicode
import ./edition

table Glyph | edited: Str | carved: Str | sorted: Str {
  a         | "a"         | "A"         | "a"
  u         | "U"         | "V"         | "u"
  omega     | "ῷ"         | "Ω"         | "ω"
}

type Kind = clear | dotted | restored | expanded | restored_expansion | lost | estimated | unknown
type Boundary = joined | spaced | hyphenated | new_line

// What an editor may put between square brackets for a gap of unknown length.
table Filler | written: Str {
  dashes     | "---"
  nothing    | ""
  spaces     | "   "
  odd_spaces | "\t\u{a0}"
  query      | "?"
  queries    | " ? ?? "
}

// If `closes` is false, the piece's brackets stay open for the next one, where they can.
data Piece { kind: Kind, glyph: Glyph, filler: Filler, after: Boundary, closes: Bool }

fn Piece.is_gap(self) -> Bool { @kind is :lost | :estimated | :unknown }
fn Piece.survives(self) -> Bool { @kind is :clear | :dotted }

// The opening brackets, what's between them and the closing ones.
fn Piece.written(self) -> (Text, Text, Text) {
  match @kind {
    :clear => ("", @glyph.edited, "")
    :dotted => ("", "{@glyph.edited}\u{323}", "")
    :restored => ("[", @glyph.edited, "]")
    :expanded => ("(", @glyph.edited, ")")
    :restored_expansion => ("[(", @glyph.edited, ")]")
    :lost => ("[", "..", "]")
    :estimated => ("[", "c.3", "]")
    :unknown => ("[", @filler.written, "]")
  }
}

// The report writes every gap of unknown length with dashes.
fn Piece.as_printed(self) -> Piece { Piece { ..self, filler: :dashes } }

fn write_edition(pieces: [Piece]) -> Text {
  var text = "", is_open = false
  for at, piece in pieces {
    (opening, body, closing) = piece.written()
    if not is_open { text.add(opening) }
    text.add(body)
    is_last = at == pieces.size - 1
    is_open = not (is_last or piece.closes or piece.is_gap()) and pieces[at + 1].kind == piece.kind
    if not is_open { text.add(closing) }
    if is_last { break }
    text.add(match piece.after {
      :joined => ""
      :spaced => " "
      :hyphenated => "-\n"
      :new_line => "\n"
    })
  }

  text
}

fn split_after(pieces: [Piece], is_end: fn(Boundary) -> Bool) -> List<List<Piece>> {
  var groups: List<List<Piece>> = [[]]
  for piece in pieces {
    groups[groups.size - 1].push(piece)
    if is_end(piece.after) { groups.push([]) }
  }

  groups.filter(group => not group.is_empty())
}

fn letters_cut(pieces: [Piece]) -> Int {
  pieces.sum(piece => match piece.kind {
    :clear | :dotted | :restored => 1
    :lost => 2
    :estimated => 3
    :expanded | :restored_expansion | :unknown => 0
  })
}

fn expected_width(pieces: [Piece]) -> Text {
  if pieces.any(piece => piece.kind is :unknown) { return "?" }
  prefix = if pieces.any(piece => piece.kind is :estimated) { "c." } else { "" }
  "{prefix}{letters_cut(pieces)}"
}

fn expected_picture(line: [Piece]) -> Text {
  var drawn = ""
  for piece in line {
    drawn.add(match piece.kind {
      :clear => piece.glyph.carved
      :dotted => "{piece.glyph.carved}\u{323}"
      :restored => "[.]"
      :lost => "[..]"
      :estimated => "[c.3]"
      :unknown => "[---]"
      :expanded | :restored_expansion => ""
    })
  }

  while drawn.contains(".][.") { drawn = drawn.replace(".][.", "..") }
  drawn
}

fn expected_form(word: [Piece]) -> Text {
  word
    .map(piece => if piece.is_gap() { "[{piece.written().1}]" } else { "{piece.glyph.edited}" })
    .join("")
}

fn expected_grade(word: [Piece]) -> Text {
  surviving = word.count(piece => piece.survives())
  if surviving == 0 { return "supplied" }
  if word.any(piece => piece.kind is :estimated | :unknown) { return "fragment" }
  if surviving * 2 <= letters_cut(word) { return "partly" }
  if surviving < letters_cut(word) { return "mostly" }
  if word.any(piece => piece.kind is :dotted) { "dotted" } else { "intact" }
}

// The rows of a printed table below its header, each with single spaces between its cells.
fn body(printed: Str, header_rows: Size) -> List<Text> {
  printed.lines()[header_rows..].map(row => row.words().list().join(" "))
}

// With no more than 30 pieces, a run of lost letters is always short enough to be drawn as dots.
type Pieces = List<Piece> where 1 <= it.size <= 30

test "the report matches a simple model" (pieces: Pieces) {
  found = edition.read("test", write_edition(pieces))
  expect found.problems == []

  var lines = List<Text>()
  for index, line in split_after(pieces, after => after is :hyphenated | :new_line) {
    surviving = line.count(piece => piece.survives())
    lines.push("{index + 1} {surviving} {expected_width(line)} {expected_picture(line)}".trim())
  }

  expect body(of(found.inscriptions, :stone), 3) == lines

  printed = pieces.map(piece => piece.as_printed())
  groups = split_after(printed, after => after is :spaced | :new_line)
  expect body(of(found.inscriptions, :reading), 2)
    == [groups.map(group => expected_form(group)).join(" ")]

  var rows = List<(Text, Text)>(), first_line = 1
  for word in groups {
    last_line = first_line + word[..word.size - 1].count(piece => piece.after is :hyphenated)
    range = if first_line == last_line { "{first_line}" } else { "{first_line}-{last_line}" }
    key = word.filter(piece => not piece.is_gap()).map(piece => piece.glyph.sorted).join("")
    edited = write_edition(word).replace("-\n", "|")
    survive = "{word.count(piece => piece.survives())}/{expected_width(word)}"
    row = "{expected_form(word)} {edited} {survive} {expected_grade(word)} {range} test"
    if not key.is_empty() { rows.push((key, row)) }
    first_line = if word[word.size - 1].after is :new_line { last_line + 1 } else { last_line }
  }

  rows.sort_by(row => row.0[..])
  expect body(of(found.inscriptions, :words), 1) == rows.map(row => row.1)
}

// One line's share of a pair of square brackets.
type Share = unknown(Filler) | restored(Restoration) | hyphenated

table Restoration | written: Str {
  letters         | "et"
  doubted         | "? et?"
  spaced          | " et "
  dots            | ".."
  interpunct      | "·"
  vacat           | "vacat"
}

// What stands between one pair of square brackets and the next.
table Outside | written: Str {
  nothing     | ""
  letter      | "a"
  space       | " "
  full_stop   | "a. "
  expansion   | "(a)"
  vacat       | " vacat"
  line_end    | "\n"
  hyphen      | "a-\n"
  queried_row | "\n?\n"
}

type Shares = List<Share> where 1 <= it.size <= 4
data Pair { before: Outside, shares: Shares }

// With `has_dashes`, each gap of unknown length is written as --- in place of its filler.
fn write_pair(pair: Pair, has_dashes: Bool) -> Text {
  var rows = List<Text>(), follows_hyphen = false
  for at, share in pair.shares {
    is_last = at == pair.shares.size - 1
    row: Text = match share {
      :unknown(filler) => filler.written
      :restored(restoration) => restoration.written
      :hyphenated => if is_last { "e" } else { "e-" }
    }

    // A blank row isn't a line of the stone, so it has no share.
    is_line = at == 0 or is_last or not unicode.trim(row).is_empty()
    is_gap = share is :unknown(_) and is_line and not follows_hyphen
    rows.push(if is_gap and has_dashes { "---" } else { row })
    if is_line { follows_hyphen = share is :hyphenated }
  }

  "{pair.before.written}[{rows.join("\n")}]"
}

fn report_on(pairs: [Pair], has_dashes: Bool) -> Text {
  found = edition.read("test", pairs.map(pair => write_pair(pair, has_dashes)).join(""))
  expect found.problems == []
  of(found.inscriptions, none)
}

test "how a gap is written changes nothing, in brackets that span any lines" (pairs: List<Pair>) {
  expect report_on(pairs, has_dashes: false) == report_on(pairs, has_dashes: true)
}

const scraps: List<Text> = [
  "a",
  "ῷ",
  "\u{323}",
  "[",
  "]",
  "(",
  ")",
  ".",
  "..",
  "-",
  "---",
  "c.",
  "5",
  "?",
  "+",
  "…",
  " ",
  "\n",
  "-\n",
  "#",
  "·",
  ",",
  "’",
  "vac",
  "(sic)",
  "[a]",
  "[---]",
  "(a)",
]

fn read_and_report(text: Str) {
  _ = tasks.isolated(limits: tasks.Limits { cpu: :total(1s), memory: 1 << 28 }, () => {
    of(edition.read("test", text).inscriptions, none).size
  })
}

test "no jumble of marks makes the program panic or hang" (choices: List<u8>) {
  read_and_report(choices.map(choice => scraps[Int(choice) % scraps.size]).join(""))
}

test "nor does any other text" (text: Text) { read_and_report(text) }

test "nor does any short row, in or out of brackets" {
  for first in scraps {
    for second in scraps {
      for third in scraps {
        row = "{first}{second}{third}"
        found = edition.read("test", "#\n{row}\n#\n[{row}]\na\n#\na{row}a")
        expect found.inscriptions.size + found.problems.size >= 3
        _ = of(found.inscriptions, none)
      }
    }
  }
}
