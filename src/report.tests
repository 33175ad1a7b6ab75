// Builds an inscription piece by piece, writes it out as an editor would, and compares the whole
// report with one that's worked out from the pieces. The last two tests put such inscriptions
// together.
import ./edition
import ./helpers { body }
import ./problem

table Glyph | edited: Str | carved: Str | sorted: Str {
  a         | "a"         | "A"         | "a"
  c         | "c"         | "C"         | "c"
  u         | "U"         | "V"         | "u"
  omega     | "ῷ"         | "Ω"         | "ω"
}

type Kind =
  | clear
  | dotted
  | restored
  | expanded
  | restored_expansion
  | traces(Traces)
  | lost(Counted)
  | estimated(Estimate)
  | unknown(Unknown)

// The dots have a + on each side, so that they can't be taken for a neighbor's full stop.
table Traces  | written: Str | count: Int {
  one         | "+"          | 1
  three       | "+++"        | 3
  dot         | "+.+"        | 3
  spaced_dots | "+. .+"      | 4
}

table Counted   | written: Str | count: Int {
  one           | "."          | 1
  two           | ".."         | 2
  spaced        | ". . ."      | 3
  padded        | " ... "      | 3
  numbered      | "..3.."      | 3
  pluses        | "++"         | 2
  padded_pluses | " ++ "       | 2
  longest_drawn | "..80.."     | 80
}

table Estimate | written: Str | count: Int {
  plain        | "c.3"        | 3
  spaced       | "ca. 12"     | 12
  padded       | " c.4 "      | 4
  dashed       | "- ca. 5 -"  | 5
  close_dashed | "-c.6-"      | 6
  dotted       | "..c.7.."    | 7
  doubted      | "-c.9(?)-"   | 9
  queried      | "c.8?"       | 8
}

// What an editor may put between square brackets for a gap of unknown length.
table Unknown | written: Str {
  dashes      | "---"
  dash        | "-"
  long_dashes | " — — "
  ellipsis    | "…"
  mixed       | "..--.."
  query_first | "?.."
  query_last  | "..?"
  queried     | " ? --- "
  circa       | "ca.?"
  circa_doubt | "c. (?)"
  inner_doubt | "-(?)-"
  among_dots  | ".. (?) .."
  open_ended  | "c.5 ---"
  two_gaps    | "c.5 c.?"
  nothing     | ""
  spaces      | "   "
  odd_spaces  | "\t\u{a0}"
  query       | "?"
  queries     | " ? ?? "
  surprise    | "!"
  remarks     | " (?) ()! "
}

// What's written straight after a piece, and how the stone and the reading text show it. A bare ?
// goes inside the piece's brackets, and the others go after them.
table Note    | written: Str | carved: Str | read: Str {
  nothing     | ""           | ""          | ""
  query       | "?"          | ""          | ""
  doubt       | "(?)"        | ""          | ""
  surprise    | "(!)"        | ""          | ""
  sic         | "(sic)"      | ""          | ""
  sic_indeed  | "(sic!)"     | ""          | ""
  blank       | "(vac.)"     | "(vac.)"    | ""
  sized_blank | "(vac. c.3)" | "(vac.)"    | ""
  apostrophe  | "’"          | ""          | "’"
}

// What comes between two pieces. It's only carved if a letter in its place would survive.
table Boundary     | written: Str    | carved: Str | read: Str {
  joined           | ""              | ""          | ""
  hyphenated       | "-\n"           | ""          | ""
  indented_hyphen  | "- \r\n\n  "    | ""          | ""
  spaced           | " "             | ""          | " "
  new_line         | "\n"            | ""          | " "
  lost_lines       | "\n- - - -\n"   | ""          | " [---] "
  interpunct       | "·"             | "·"         | " "
  loose_interpunct | " · "           | "·"         | " "
  comma            | ","             | ""          | ", "
  full_stop        | ". "            | ""          | ". "
  last_stop        | ".\n"           | ""          | ". "
  greek_colon      | "\u{387} "      | ""          | "· "
  last_colon       | "·\n"           | ""          | "· "
  raised_dot       | "\u{387} "      | "·"         | " "
  last_dot         | "·\n"           | "·"         | " "
  vacat            | " vacat "       | "(vac.)"    | " "
  vac              | " vac. "        | "(vac.)"    | " "
  sized_vacat      | " vacat ca. 5 " | "(vac.)"    | " "
  pointed_vac      | "•vac•"         | "·(vac.)·"  | " "
}

fn Boundary.ends_line(self) -> Bool { @written.has('\n') }
fn Boundary.ends_word(self) -> Bool { not @read.is_empty() }

// A gap's erasure may be around its square brackets, or be written instead of them.
type Erasure = absent | around | instead

table Slip | opening: Str | closing: Str {
  absent   | ""           | ""
  omitted  | "<"          | ">"
  surplus  | "\{"         | "}"
}

// If `closes` is false, the piece's brackets stay open for the next one.
data Piece {
  kind: Kind,
  glyph: Glyph,
  note: Note,
  after: Boundary,
  closes: Bool,
  erasure: Erasure = :absent,
  slip: Slip = :absent,
}

fn Piece.is_gap(self) -> Bool { @kind is :traces(_) | :lost(_) | :estimated(_) | :unknown(_) }
fn Piece.survives(self) -> Bool { @kind is :clear | :dotted and @slip is not :omitted }
fn Piece.is_erased(self) -> Bool { @erasure is not :absent }

// Changes the choices that can't be written down, or that would mean something else.
fn writable(pieces: [Piece]) -> List<Piece> {
  var settled = copy pieces, follows_greek = false
  for at, edit piece in settled {
    is_last = at == pieces.size - 1
    if is_last { piece.after = :joined }
    if piece.is_gap() { piece.slip = :absent }

    // A raised dot is a colon just if the last letter on its row is Greek.
    if not piece.is_gap() { follows_greek = piece.glyph is :omega }
    piece.after = match piece.after {
      :greek_colon | :raised_dot => if follows_greek { :greek_colon } else { :raised_dot }
      :last_colon | :last_dot => if follows_greek { :last_colon } else { :last_dot }
      other => other
    }

    if piece.after.ends_line() { follows_greek = false }

    // A ? would be a part of the gap.
    if piece.note is :query and piece.is_gap() { piece.note = :doubt }

    // In the middle of a word, (sic) is an expansion.
    is_inside_word = piece.after is :joined or not (piece.after.ends_word() or piece.is_gap())
    if piece.note is :sic and is_inside_word and not is_last { piece.note = :surprise }

    can_stay_open = not is_last
      and not piece.is_gap()
      and not piece.written().0.is_empty()
      and pieces[at + 1].kind == piece.kind
      and pieces[at + 1].written().0 == piece.written().0
      and piece.note is :nothing
      and piece.after is not :lost_lines | :sized_vacat
    if not can_stay_open { piece.closes = true }
  }

  settled
}

// The opening brackets, what's between them and the closing ones.
fn Piece.written(self) -> (Text, Text, Text) {
  (opening, closing) = (@slip.opening, @slip.closing)
  @with_erasure(match @kind {
    :clear => (opening, @glyph.edited, closing)
    :dotted => (opening, "{@glyph.edited}\u{323}", closing)
    :restored => ("[{opening}", @glyph.edited, "{closing}]")
    :expanded => ("{opening}(", @glyph.edited, "){closing}")
    :restored_expansion => ("[{opening}(", @glyph.edited, "){closing}]")
    :traces(traces) => ("", traces.written, "")
    :lost(lost) => @as_gap(lost.written)
    :estimated(estimate) => @as_gap(estimate.written)
    :unknown(unknown) => @as_gap(unknown.written)
  })
}

fn Piece.as_gap(self, gap: Str) -> (Text, Text, Text) {
  if @erasure is :instead { ("", gap, "") } else { ("[", gap, "]") }
}

fn Piece.with_erasure(self, parts: (Text, Text, Text)) -> (Text, Text, Text) {
  if @is_erased() { ("⟦{parts.0}", parts.1, "{parts.2}⟧") } else { parts }
}

// The same, in the one way that the report writes each gap.
fn Piece.printed(self) -> (Text, Text, Text) {
  @with_erasure(match @kind {
    :traces(traces) => ("", "+".repeat(traces.count), "")
    :lost(lost) if @erasure is :instead => ("", "+".repeat(lost.count), "")
    :lost(lost) => ("[", ".".repeat(lost.count), "]")
    :estimated(estimate) => ("[", "c.{estimate.count}", "]")
    :unknown(_) => ("[", "---", "]")
    else => return @written()
  })
}

fn Piece.enclosed(self, parts: (Text, Text, Text), opens: Bool, closes: Bool) -> Text {
  opening = if opens { parts.0[..] } else { "" }
  closing = if closes { parts.2[..] } else { "" }
  ending = if @note is :query { "?{closing}" } else { "{closing}{@note.written}" }
  "{opening}{parts.1}{ending}"
}

fn write_edition(pieces: [Piece]) -> Text {
  var text = ""
  for at, piece in pieces {
    text.add(piece.enclosed(piece.written(), at == 0 or pieces[at - 1].closes, piece.closes))
    text.add(piece.after.written)
  }

  text
}

fn split_after(pieces: [Piece], is_end: fn(Boundary) -> Bool) -> List<List<Piece>> {
  var groups: List<List<Piece>> = [[]]
  for piece in pieces {
    groups[groups.size - 1].push(piece)
    if is_end(piece.after) { groups.push([]) }
  }

  groups.filter(group => not group.is_empty())
}

fn letters_cut(pieces: [Piece]) -> Int {
  pieces.sum(piece => match piece.kind {
    _ if piece.slip is :omitted => 0
    :clear | :dotted | :restored => 1
    :traces(traces) => traces.count
    :lost(lost) => lost.count
    :estimated(estimate) => estimate.count
    :expanded | :restored_expansion | :unknown(_) => 0
  })
}

fn expected_width(pieces: [Piece]) -> Text {
  if pieces.any(piece => piece.kind is :unknown(_)) { return "?" }
  prefix = if pieces.any(piece => piece.kind is :estimated(_)) { "c." } else { "" }
  "{prefix}{letters_cut(pieces)}"
}

fn expected_picture(line: [Piece]) -> Text {
  var drawn = ""
  for at, piece in line {
    if piece.is_erased() and (at == 0 or line[at - 1].closes) { drawn.add("⟦") }
    drawn.add(match piece.kind {
      _ if piece.slip is :omitted => ""
      :clear => piece.glyph.carved
      :dotted => "{piece.glyph.carved}\u{323}"
      :restored => "[.]"
      :expanded | :restored_expansion => ""
      :traces(_) | :lost(_) | :estimated(_) | :unknown(_) => piece.read()
    })

    if piece.is_erased() and piece.closes { drawn.add("⟧") }
    drawn.add(piece.note.carved)
    if piece.closes or piece.survives() { drawn.add(piece.after.carved) }
    if piece.is_erased() and not piece.closes and at == line.size - 1 { drawn.add("⟧") }
  }

  while drawn.contains(".][.") { drawn = drawn.replace(".][.", "..") }
  for count in 81..=letters_cut(line) {
    drawn = drawn.replace("[{".".repeat(count)}]", "[..{count}..]")
  }

  drawn.replace("⟦⟧", "")
}

fn Piece.read(self) -> Text {
  (opening, gap, closing) = @printed()
  if @is_gap() {
    "{opening.trim_prefix("⟦")}{gap}{closing.trim_suffix("⟧")}"
  } else {
    @glyph.edited
  }
}

fn Piece.is_spelled_in(self, word: [Piece]) -> Bool {
  @slip is not :surplus or word.all(piece => piece.is_gap() or piece.slip is :surplus)
}

fn expected_form(word: [Piece]) -> Text {
  var form = ""
  for piece in word {
    if piece.is_spelled_in(word) { form.add(piece.read()) }
    form.add(piece.note.read)
  }

  form
}

fn expected_reading(pieces: [Piece]) -> Text {
  var text = ""
  for piece in pieces {
    if piece.slip is not :surplus { text.add(piece.read()) }
    text.add(piece.note.read)
    is_in_braces = piece.slip is :surplus and not piece.closes
    text.add(if is_in_braces and piece.after.ends_word() { " " } else { piece.after.read })
  }

  // A surplus word leaves no space behind.
  text.words().list().join(" ").replace(" ,", ",").replace(" .", ".").replace(" ·", "·")
}

fn expected_edited(word: [Piece]) -> Text {
  var text = ""
  for at, piece in word {
    is_last = at == word.size - 1
    opens = at == 0 or word[at - 1].closes
    text.add(piece.enclosed(piece.printed(), opens, is_last or piece.closes))
    if not is_last and piece.after.ends_line() { text.push('|') }
  }

  text.replace(Note.sized_blank.written, "(vac.)")
}

fn expected_grade(word: [Piece]) -> Text {
  surviving = word.count(piece => piece.survives())
  if surviving == 0 { return "supplied" }
  if word.any(piece => piece.kind is :estimated(_) | :unknown(_)) { return "fragment" }
  if surviving * 2 <= letters_cut(word) { return "partly" }
  if surviving < letters_cut(word) { return "mostly" }
  if word.any(piece => piece.slip is not :absent) { return "corrected" }
  if word.any(piece => piece.survives() and piece.is_erased()) { return "erased" }
  if word.any(piece => piece.kind is :dotted) { "dotted" } else { "intact" }
}

fn expected_lines(pieces: [Piece]) -> List<Text> {
  var rows = List<Text>()
  for index, line in split_after(pieces, after => after.ends_line()) {
    surviving = line.count(piece => piece.survives())
    rows.push("{index + 1} {surviving} {expected_width(line)} {expected_picture(line)}".trim())
    if line[line.size - 1].after is :lost_lines { rows.push("0 ? [---]") }
  }

  rows
}

fn expected_total(pieces: [Piece]) -> Text {
  surviving = pieces.count(piece => piece.survives())
  width = expected_width(pieces)
  has_lost_lines = pieces.any(piece => piece.after is :lost_lines)
  if width == "?" or has_lost_lines { return "total {surviving} ? -" }
  if width == "0" { return "total {surviving} 0 -" }

  cut = letters_cut(pieces)
  var percent = 100
  while percent * cut > surviving * 100 { percent -= 1 }
  prefix = if width.starts_with("c.") { "c." } else { "" }
  "total {surviving} {width} {prefix}{percent}%"
}

fn expected_words(pieces: [Piece]) -> List<Text> {
  var rows = List<(Text, Text)>(), first_line = 1
  for word in split_after(pieces, after => after.ends_word()) {
    last_line = first_line + word[..word.size - 1].count(piece => piece.after.ends_line())
    range = if first_line == last_line { "{first_line}" } else { "{first_line}-{last_line}" }
    key = word
      .filter(piece => not piece.is_gap() and piece.is_spelled_in(word))
      .map(piece => piece.glyph.sorted)
      .join("")
    spellings = "{expected_form(word)} {expected_edited(word)}"
    survive = "{word.count(piece => piece.survives())}/{expected_width(word)}"
    row = "{spellings} {survive} {expected_grade(word)} {range} test"
    if not key.is_empty() { rows.push((key, row)) }
    first_line += word.count(piece => piece.after.ends_line())
  }

  rows.sort_by(row => row.0[..])
  rows.map(row => row.1)
}

fn compare_with_model(drawn: [Piece]) {
  pieces = writable(drawn)
  found = edition.read("test", write_edition(pieces))
  expect found.problems == []
  lines = expected_lines(pieces)
  expect body(of(found.inscriptions, :stone), 3) == lines
  expect body(of(found.inscriptions, :stone, with_totals: true), 3)
    == lines + [expected_total(pieces)]
  expect body(of(found.inscriptions, :reading), 2) == [expected_reading(pieces)]
  expect body(of(found.inscriptions, :words), 1) == expected_words(pieces)
}

type Pieces = List<Piece> where 1 <= it.size <= 30

test "the report matches a simple model" (pieces: Pieces) { compare_with_model(pieces) }

fn all_kinds() -> List<Kind> {
  var kinds: List<Kind> = [:clear, :dotted, :restored, :expanded, :restored_expansion]
  for traces in Traces.all { kinds.push(:traces(traces)) }
  for lost in Counted.all { kinds.push(:lost(lost)) }
  for estimate in Estimate.all { kinds.push(:estimated(estimate)) }
  for unknown in Unknown.all { kinds.push(:unknown(unknown)) }
  kinds
}

// Generated inscriptions would meet only a few of these combinations in one run.
test "every spelling matches the model, with each note after it and each boundary around it" {
  for kind in all_kinds() {
    for note in Note.all {
      for after in Boundary.all {
        piece = Piece { kind, glyph: :c, note, after, closes: false }
        letter = Piece { kind: :clear, glyph: :a, note: :nothing, after, closes: true }
        compare_with_model([letter, piece, piece, letter])
        if after is :greek_colon | :last_colon {
          greek = Piece { ..piece, glyph: :omega }
          compare_with_model([Piece { ..letter, glyph: :omega }, greek, greek, piece, letter])
        }
      }
    }
  }
}

test "every spelling matches the model in an erasure, an omission or braces" {
  (erasure, slip) = (each(Erasure.all), each(Slip.all))
  for kind in all_kinds() {
    for note in Note.all {
      for after in Boundary.all {
        glyph: Glyph = if after is :greek_colon | :last_colon { :omega } else { :c }
        piece = Piece { kind, glyph, note, after, closes: false, erasure, slip }
        letter = Piece { kind: :clear, glyph: :a, note: :nothing, after, closes: true }
        is_repeat = if piece.is_gap() { slip is not :absent } else { erasure is :instead }
        if not is_repeat { compare_with_model([letter, piece, piece, letter]) }
      }
    }
  }
}

test "a stray mark is refused at its own row and column" (first: Pieces, second: Pieces) {
  before = "\u{a0}\n# Title\n\t {write_edition(writable(first))}"
  rows = before.lines()
  place = problem.Place { row: rows.size, column: rows[rows.size - 1].char_count() + 1 }
  faults: List<(Text, problem.Reason)> = [
    ("=", :unknown_mark('=')),
    ("⟧", :never_opened(:erasure)),
    (">", :never_opened(:omission)),
    ("]", :never_opened(:square)),
    (")", :never_opened(:round)),
  ]

  for (stray, reason) in faults {
    found = edition.read("test", "{before}{stray} {write_edition(writable(second))}")
    expect found == edition.Edition { problems: [problem.Problem { place, reason }] }
  }
}

test "an inscription is read the same after any other" (first: Pieces, second: Pieces) {
  texts = [first, second].map(pieces => "# Seat\n{write_edition(writable(pieces))}\n")
  expect edition.read("test", texts.join("")).inscriptions
    == texts.flat_map(text => edition.read("test", text).inscriptions)
}
