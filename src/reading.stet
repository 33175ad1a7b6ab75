// The smooth reading text: the editor's words, with no brackets, dots or line ends.
import ./brackets { Sign }

pub fn text(signs: [Sign]) -> Text {
  var reading = "", needs_space = false
  for sign in signs {
    match sign.mark {
      :letter(letter) => {
        if needs_space { reading.push(' ') }
        reading.add(letter.spelling)
        needs_space = false
      }
      :punctuation(mark) => {
        reading.push_char(mark)
        needs_space = true
      }
      :space => needs_space = not reading.is_empty()
      :open_square | :close_square | :open_round | :close_round | :line_end => {}
    }
  }

  reading
}
