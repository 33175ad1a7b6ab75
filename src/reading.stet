// The smooth reading text: the editor's words, with no brackets, dots or line ends. Only the gaps
// are still marked, and what was cut by mistake is left out.
import ./brackets { Sign }
import ./extent { Extent }

// It's written with letters alone, whatever brackets, remarks or line ends run through it.
pub spec fn is_plain_word(signs: [Sign]) -> Bool {
  every sign in signs {
    sign.mark is not :gap(_) | :apostrophe(_) | :space | :interpunct | :punctuation(_)
  }
}

spec fn letter_of(sign: Sign, with_surplus: Bool) -> [u8] {
  if sign.in_surplus and not with_surplus { return [] }
  if sign.mark is :letter(letter) { letter.spelling.bytes } else { [] }
}

pub spec fn letters_of(signs: [Sign], with_surplus: Bool) -> [u8] {
  signs.flat_map(sign => letter_of(sign, with_surplus))
}

spec fn piece_of(sign: Sign) -> [u8] {
  match sign.mark {
    _ if sign.in_surplus => []
    :letter(letter) => letter.spelling.bytes
    :gap(extent) => gap_text(sign, extent).bytes
    :apostrophe(mark) | :punctuation(mark) => "{mark}".bytes
    else => []
  }
}

spec fn without_spaces(bytes: [u8]) -> [u8] { bytes.filter(byte => byte != ' ') }

// Apart from spaces, it has just the letters, gaps, apostrophes and punctuation outside braces.
spec fn is_reading_of(reading: [u8], signs: [Sign]) -> Bool {
  without_spaces(reading) == signs.flat_map(sign => without_spaces(piece_of(sign)))
}

// `with_surplus` reads the signs as if they had no braces.
pub fn text(signs: [Sign], with_surplus: Bool = false) -> Text {
  claim if is_plain_word(signs) { result == letters_of(signs, with_surplus) }
  claim with_surplus or is_reading_of(result, signs)

  var reading = "", needs_space = false
  for at, sign in signs {
    invariant with_surplus or is_reading_of(reading, signs[..at])
    invariant if is_plain_word(signs) {
      not needs_space and reading == letters_of(signs[..at], with_surplus)
    }

    match sign.mark {
      _ if sign.in_surplus and not with_surplus => if sign.mark.divides_words() {
        needs_space = not reading.is_empty()
      }
      :letter(letter) => add(edit reading, edit needs_space, letter.spelling)
      :gap(extent) => add(edit reading, edit needs_space, gap_text(sign, extent))
      :apostrophe(mark) => add(edit reading, edit needs_space, "{mark}")
      :punctuation(mark) => {
        reading.push_char(mark)
        needs_space = true
      }
      :space | :interpunct => needs_space = not reading.is_empty()
      :open(_) | :close(_) | :remark(_) | :blank | :padding | :hyphen | :line_end => {}
    }
  }

  reading
}

fn add(edit reading: Text, edit needs_space: Bool, piece: Str) {
  if needs_space { reading.push(' ') }
  reading.add(piece)
  needs_space = false
}

fn gap_text(sign: Sign, extent: Extent) -> Text {
  if sign.in_round { return "({extent.notation()})" }  // an abbreviation that nobody can expand
  if sign.in_square { extent.as_lost() } else { extent.as_illegible() }
}
