// The scanner's claims take these classes of characters as given, so they're tested here.

test "letters of any script are letters, and other signs aren't" {
  expect is_letter(each('A', 'z', 'ς', 'ᾈ', 'ϡ', 'א', 'ↀ'))
  expect not is_letter(each('5', '_', '†', 'ʰ', '\u{2bc}', '\u{374}', '\u{323}'))
  expect is_accent(each('\u{301}', '\u{323}', '\u{345}', '\u{93e}'))
  expect not is_accent(each('a', '\u{b4}', '\u{20dd}'))
}

test "apostrophes and numeral signs" {
  for c in "'\u{b4}\u{2bc}\u{1fbd}\u{1fbf}\u{2019}\u{2b9}\u{374}\u{375}\u{384}\u{2032}".chars {
    expect is_apostrophe(c) and can_end_word(c) and not is_letter(c)
  }

  expect not is_apostrophe(each('"', '`', ','))
}

test "nothing that may end a line is a space" {
  expect is_space(each(' ', '\t', '\u{a0}', '\u{2009}', '\u{3000}'))
  expect not is_space(each('\n', '\r', '\u{b}', '\u{c}', '\u{85}', '\u{2028}', '\u{2029}'))
}

test "a dot below is found however it's typed, and taken off the spelling" {
  written =
    each("\u{1ead}", "\u{1ea1}\u{302}", "\u{e2}\u{323}", "a\u{323}\u{302}", "a\u{302}\u{323}")
  expect Letter.read(written.char_list())
    == Letter { spelling: "\u{e2}", base: 'a', is_dotted: true }

  // The horn is ordered before the dot.
  expect Letter.read(['\u{1ee3}']) == Letter { spelling: "\u{1a1}", base: 'o', is_dotted: true }
  expect Letter.read(['a', '\u{307}'])
    == Letter { spelling: "\u{227}", base: 'a', is_dotted: false }
}

// Each of Unicode's combining marks that draws a level line below a letter, by its Unicode name.
table Underline           | mark: Char {
  minus_sign_below        | '\u{320}'
  macron_below            | '\u{331}'
  low_line                | '\u{332}'
  double_low_line         | '\u{333}'
  equals_sign_below       | '\u{347}'
  double_macron_below     | '\u{35f}'
  wiggly_line_below       | '\u{1ab6}'
  macron_left_half_below  | '\u{fe2b}'
  macron_right_half_below | '\u{fe2c}'
  conjoining_macron_below | '\u{fe2d}'
}

test "no underlined letter is read, whatever else is on it" {
  letter = each("a", "ῷ", "\u{1ea1}", "X\u{305}", "X\u{336}", "ḫ").char_list()
  expect Letter.read(letter) is not none
  expect Letter.read(letter + [each(Underline.all).mark]) is none
}
