// A printer's ligature, as in text that's copied from a PDF, stands for several letters.
import ./letters { is_accent }

table letters_of(ligature: Char) -> List<Char>? {
  '\u{fb00}'               => ['f', 'f']
  '\u{fb01}'               => ['f', 'i']
  '\u{fb02}'               => ['f', 'l']
  '\u{fb03}'               => ['f', 'f', 'i']
  '\u{fb04}'               => ['f', 'f', 'l']
  '\u{fb05}' or '\u{fb06}' => ['s', 't']
  else                     => none
}

pub spec fn spelled_out(typed: [Char]) -> [Char] {
  // No ligature is left to be counted as one letter.
  claim every c in result { c is not '\u{fb00}'..='\u{fb06}' }

  typed.flat_map(c => letters_of(c) else [c])
}

// What a row's spelled-out characters no longer show of how it was typed.
pub data Typing {
  columns: List<Int>,        // one for each character, and then one for the row's end
  accented_ligature: Size?,  // the last letter of the first ligature that has a dot or an accent
}

pub fn spell_out(typed: [Char]) -> (List<Char>, Typing) {
  claim result.0 == spelled_out(typed)

  var chars = List<Char>(), columns = List<Int>(), accented_ligature: Size? = none
  for at, c in typed {
    if letters_of(c) is some(spelled) {
      chars.extend(spelled)
      if accented_ligature is none and typed.get(at + 1) is some(next) and is_accent(next) {
        accented_ligature = chars.size - 1
      }
    } else {
      chars.push(c)
    }

    columns.grow_to(chars.size, at + 1)
  }

  columns.push(typed.size + 1)
  (chars, Typing { columns, accented_ligature })
}
