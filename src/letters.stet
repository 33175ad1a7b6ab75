// Tells letters from other characters, and reads a letter with its accents and its dot.
import unicode
import ./bracket_kinds { is_closing }

const dot_below: Char = '\u{323}'

pub data Letter {
  spelling: Text,  // as the editor accents it, but with no dot
  base: Char,      // with no accents either
  is_dotted: Bool,
}

// Modifier letters are left out, since they're signs such as the apostrophe. Numerals such as ↀ are
// cut like any letter.
pub fn is_letter(c: Char) -> Bool {
  unicode.category(c) is :uppercase_letter | :lowercase_letter | :titlecase_letter | :other_letter
    | :letter_number
}

pub fn is_accent(c: Char) -> Bool { unicode.category(c) is :nonspacing_mark | :spacing_mark }

pub fn is_greek(c: Char) -> Bool { unicode.script(c) is :greek }

fn is_underline(c: Char) -> Bool {
  c is '\u{320}' | '\u{331}'..='\u{333}' | '\u{347}' | '\u{35f}' | '\u{1ab6}'
    | '\u{fe2b}'..='\u{fe2d}'
}

// The ways to type an apostrophe, and the marks that make a Greek letter a numeral.
pub fn is_apostrophe(c: Char) -> Bool {
  c is '\'' | '\u{b4}' | '\u{2bc}' | '\u{1fbd}' | '\u{1fbf}' | '\u{2019}'
    or c is '\u{2b9}' | '\u{374}' | '\u{375}' | '\u{384}' | '\u{2032}'
}

pub fn can_end_word(c: Char) -> Bool {
  is_letter(c) or is_accent(c) or is_apostrophe(c) or is_closing(c) or c == '+'
}

// Other white space, such as a lone CR, may be a line end. Reading it as a space would run two
// lines of the stone together.
pub fn is_space(c: Char) -> Bool { c == '\t' or unicode.category(c) is :space_separator }

pub fn is_line_break(c: Char) -> Bool { c is '\n'..='\r' | '\u{85}' | '\u{2028}' | '\u{2029}' }

pub fn skip_spaces(chars: [Char], start: Size) -> Size {
  require start <= chars.size

  claim start <= result <= chars.size and (result == chars.size or not is_space(chars[result]))
  claim every at in start..result { is_space(chars[at]) }

  var at = start
  while at < chars.size and is_space(chars[at]) { at += 1 }
  at
}

pub fn starts_with(chars: [Char], ascii: Str) -> Bool {
  chars.size >= ascii.size and every at in 0..ascii.size { chars[at] == Char(ascii[at]) }
}

// Takes a letter and the combining marks after it. They're decomposed first, because a dot may be
// part of a single character such as ạ. Returns none for an underlined letter, which an earlier
// editor saw and which has since been lost.
pub fn Letter.read(written: [Char]) -> Letter? {
  require written.size > 0

  parts = unicode.nfd(text_of(written)).char_list()
  if parts.any(part => is_underline(part)) { return none }
  Letter {
    spelling: unicode.nfc(text_of(parts.filter(part => part != dot_below))),
    base: parts[0],
    is_dotted: parts.has(dot_below),
  }
}

pub fn Letter.as_edited(self) -> Text {
  if @is_dotted { "{@spelling}{dot_below}" } else { @spelling }
}

// The capital that the mason cut. Latin had no U or J, and an iota subscript is the editor's.
pub fn Letter.as_carved(self) -> Text {
  capital = match unicode.upper_char(@base) {
    'U' => 'V'
    'J' => 'I'
    other => other
  }

  if @is_dotted { "{capital}{dot_below}" } else { "{capital}" }
}

pub fn text_of(chars: [Char]) -> Text {
  var text = ""
  for c in chars { text.push_char(c) }
  text
}
