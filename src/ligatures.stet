// A printer's ligature, as in text that's copied from a PDF, stands for several letters.

table letters_of(ligature: Char) -> List<Char>? {
  '\u{fb00}'               => ['f', 'f']
  '\u{fb01}'               => ['f', 'i']
  '\u{fb02}'               => ['f', 'l']
  '\u{fb03}'               => ['f', 'f', 'i']
  '\u{fb04}'               => ['f', 'f', 'l']
  '\u{fb05}' or '\u{fb06}' => ['s', 't']
  else                     => none
}

pub spec fn spelled_out(typed: [Char]) -> [Char] {
  // No ligature is left to be counted as one letter.
  claim every c in result { c is not '\u{fb00}'..='\u{fb06}' }

  typed.flat_map(c => letters_of(c) else [c])
}

// Returns a row with its ligatures spelled out, and the column where each of those characters was
// typed. The last column is that of the row's end.
pub fn spell_out(typed: [Char]) -> (List<Char>, List<Int>) {
  claim result.0 == spelled_out(typed)

  var chars = List<Char>(), columns = List<Int>()
  for at, c in typed {
    if letters_of(c) is some(letters) { chars.extend(letters) } else { chars.push(c) }
    columns.grow_to(chars.size, at + 1)
  }

  columns.push(typed.size + 1)
  (chars, columns)
}
