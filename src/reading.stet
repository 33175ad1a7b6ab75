// The smooth reading text: the editor's words, with no brackets, dots or line ends. Only the gaps
// are still marked.
import ./brackets { Sign }
import ./extent { Extent }

pub fn text(signs: [Sign]) -> Text {
  var reading = "", needs_space = false
  for sign in signs {
    match sign.mark {
      :letter(letter) => add(edit reading, edit needs_space, letter.spelling)
      :gap(extent) => add(edit reading, edit needs_space, gap_text(sign, extent))
      :apostrophe(mark) => add(edit reading, edit needs_space, "{mark}")
      :punctuation(mark) => {
        reading.push_char(mark)
        needs_space = true
      }
      :space | :interpunct => needs_space = not reading.is_empty()
      :open_square | :close_square | :open_round | :close_round => {}
      :remark(_) | :blank | :hyphen | :line_end => {}
    }
  }

  reading
}

fn add(edit reading: Text, edit needs_space: Bool, piece: Str) {
  if needs_space { reading.push(' ') }
  reading.add(piece)
  needs_space = false
}

fn gap_text(sign: Sign, extent: Extent) -> Text {
  if sign.in_round { return "({extent.notation()})" }  // an abbreviation that nobody can expand
  if sign.in_square { extent.as_lost() } else { extent.as_illegible() }
}
