import unicode
import ./helpers
import ./problem

fn listed(edited: Str) -> List<Text> {
  find(helpers.parse(edited)).map(word => "{word.form} {word.edited} {word.lines}")
}

// The surviving letters, width and grade of a text's only word.
fn grade_of(edited: Str) -> Text {
  [word] = find(helpers.parse(edited)) else panic("expected one word")
  "{word.tally.surviving}/{word.tally.width.figure()} {word.grade.name}"
}

test "a word that brackets divide is listed whole" {
  expect listed("[Imp(erator) Caes]ar [et ]l[o]cus[ mimi]") == [
    "Imperator [Imp(erator)] [1]",
    "Caesar [Caes]ar [1]",
    "et [et] [1]",
    "locus l[o]cus [1]",
    "mimi [mimi] [1]",
  ]
}

test "a word that line ends divide is listed whole" {
  expect listed("in\nth[e-\nat]-\nro\nest")
    == ["in in [1]", "theatro th[e|at]|ro [2, 3, 4]", "est est [5]"]
  expect listed("the-\n------") == ["the[---] the|[---] [1]"]
}

test "a space beside a hyphen's blank, remark or bracket doesn't cut its word short" {
  expect grade_of(each("the-\n(vac.) atro", "the (vac.)-\natro", "the-\n(?) atro")) == "7/7 intact"
  expect grade_of(each("the-\n[ atr]o", "[the-\n? ]atro")) == "4/7 mostly"
  expect grade_of("the-\n[ ---]") == "3/? fragment"
}

test "punctuation divides words, and a gap or a remark by itself isn't one" {
  expect listed("[---] D·M, [...] (?) vacat ἐπ’ [a?]")
    == ["D D [1]", "M M [1]", "ἐπ’ ἐπ’ [1]", "a [a?] [1]"]
  expect listed("") == []
}

test "each occurrence is graded by what survives of the letters that were cut" {
  expect grade_of("locus") == "5/5 intact"
  expect grade_of("loc(us)") == "3/3 intact"
  expect grade_of(each("lo\u{323}cus", "l\u{1ecd}cus")) == "5/5 dotted"
  expect grade_of(each("[lo]cus", "lo[..]s", "lo++s", "[l\u{323}o]c\u{323}us")) == "3/5 mostly"
  expect grade_of("[mi]mi") == "2/4 partly"
  expect grade_of("[Au]g(ustorum)") == "1/3 partly"
  expect grade_of("[locus]") == "0/5 supplied"
  expect grade_of("(centurio)") == "0/0 supplied"
}

test "a whole word is erased if one of its surviving letters is" {
  expect grade_of(each("⟦Getae⟧", "G⟦e⟧tae", "⟦Ge\u{323}tae⟧", "⟦Ge-\nta⟧e\u{323}")) == "5/5 erased"
  expect grade_of("Aug⟦(usti)⟧") == "3/3 intact"
  expect grade_of("⟦Get[ae]⟧") == "3/5 mostly"
  expect grade_of("⟦[Getae]⟧") == "0/5 supplied"
}

test "a whole word is corrected if it has an omitted or surplus letter, even in an erasure" {
  expect grade_of(each("a<b>c", "a\{b}", "⟦a\u{323}\{b}⟧", "ab[<c>]", "ab<(c)>", "ab\{(c)}"))
    == "2/2 corrected"
  expect grade_of("ab[\{c}]") == "2/3 mostly"
  expect grade_of("a<b>[---]") == "1/? fragment"
  expect find(helpers.parse("<a ?>b\{’ c}"))[1].grade == :intact
}

test "an erasure's brackets are repeated outside the others at a word's edges" {
  expect listed("〚[a(b c)] d 〛e") == ["ab ⟦[a(b)]⟧ [1]", "c ⟦[(c)]⟧ [1]", "d ⟦d⟧ [1]", "e e [1]"]
}

test "a word that touches an uncounted gap is a fragment" {
  expect grade_of(each("loc[---]", "[---]loc", "l[---]oc", "loc-\n[---]")) == "3/? fragment"
  expect grade_of("loc[c.2]") == "3/c.5 fragment"
  expect grade_of("[loc---]") == "0/? supplied"
  expect grade_of("[--- lo]cus [---]") == "3/5 mostly"
}

test "a line end or a remark in a gap's brackets doesn't part the gap from its word" {
  expect listed("loc[ - - -\n- - - ]us") == ["loc[---] loc[---] [1]", "[---]us [---]us [2]"]
  expect grade_of("loc[{each(" --- (?) ", "--- (?)", "? ---", " ++--- ")}]us") == "5/? fragment"
  expect grade_of("loc[{each(" +++? ", " ... (?) ")}]us") == "5/8 mostly"
  expect listed("loc[ .. .. ]us") == ["loc[..] loc[..] [1]", "[..]us [..]us [1]"]
}

test "a word's last c isn't taken for circa" {
  expect grade_of(each("lo\u{323}c.?", "l\u{1ecd}c.?")) == "3/? fragment"
  expect grade_of(each("[lo]c.?", "⟦[lo]⟧c.?")) == "1/? fragment"
}

test "a gap outside square brackets keeps its kind" {
  expect listed("M(---) M(-) lo++s c.5us")
    == ["M(---) M(---) [1]", "M(---) M(---) [1]", "lo++s lo++s [1]", "[c.5]us [c.5]us [1]"]
}

test "a word sorts the same in any case, with any accents" {
  expect find(helpers.parse("τόπος ΤΟΠΟΣ τ[..]οπ̣οσ")).map(word => word.sort_key)
    == ["τοποσ", "τοποσ", "τοποσ"]
}

test "surplus is only spelled and sorted by if the word has no other letter" {
  found = find(helpers.parse("\{h}arena \{ἐπ’} [..]\{A(b)} \{Aug}(usti) \{e}<i>"))
  expect found.map(word => word.form) == ["arena", "ἐπ’", "[..]Ab", "usti", "i"]
  expect found.map(word => word.sort_key) == ["arena", "επ", "ab", "usti", "i"]
}

// Pieces of a word, some of which can be taken for the editor's own words.
table Scrap  | written: Str {
  a          | "a"
  dotted     | "\u{1ecd}"
  accented   | "ῷ"
  sic        | "(sic)a"
  vacat      | "vacat"
  circa      | "c.?a"
  long_circa | "ca.?a"
}

fn forms(edited: Str) -> List<Text> { find(helpers.parse(edited)).map(word => word.form) }

type Scraps = List<Scrap> where it.size <= 5

test "a word keeps its letters wherever it's divided, and however it's typed" (scraps: Scraps) {
  word = "x{scraps.map(scrap => scrap.written).join("")}"
  expect forms(unicode.nfd(word)) == forms(word)

  for (at, _) in unicode.char_indices(word) {
    (start, rest) = (word[..at], word[at..])
    is_in_mark =
      start.count("(") > start.count(")") or rest.starts_with(".") or rest.starts_with("?")
    if at == 0 or is_in_mark or start.ends_with("?") { continue }
    expect forms("[{start}]{rest}") == forms(word)

    // At the start of a bracket or a line, c.? is a gap.
    if rest.starts_with("c.") or rest.starts_with("ca.") { continue }
    expect forms("{start}[{rest}]") == forms(word)
    if rest == "vacat" {
      // By itself on its row, it's a blank.
      expect forms("{start}-\n{rest}") fails problem.Problem { reason: :unfinished_word, .. }
    } else {
      expect forms("{start}-\n{rest}") == forms(word)
    }
  }
}
