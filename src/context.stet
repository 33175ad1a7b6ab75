// What the scanner remembers of the marks that it has read.
import ./gaps
import ./letters
import ./marks { Mark }

// What the earlier marks tell about the next one.
pub data Context {
  last_letter: Char? = none,    // on the same row
  follows_blank: Bool = false,  // with only remarks between
  follows_gap: Bool = false,    // likewise
  in_square: Bool = false,
  in_erasure: Bool = false,
}

pub fn Context.after(self, mark: Mark) -> Context {
  Context {
    last_letter: match mark {
      :letter(letter) => letter.base
      :line_end => none
      else => @last_letter
    },
    follows_blank: mark is :blank or (@follows_blank and mark is :remark(_)),
    follows_gap: mark is :gap(_) or (@follows_gap and mark is :remark(_)),
    in_square: mark is :open(:square) or (@in_square and mark is not :close(:square)),
    in_erasure: mark is :open(:erasure) or (@in_erasure and mark is not :close(:erasure)),
  }
}

pub fn Context.is_in_frame(self) -> Bool { @in_square or @in_erasure }

// The dot of a blank "vac." ends a word as the bracket of "(vac.)" does, though no other dot does.
pub fn Context.follows_word(self, chars: [Char], at: Size) -> Bool {
  @follows_blank or (letters.follows_word(chars, at) and not @follows_queried_gap(chars, at))
}

// The ")" of a doubt ends no word if it's a part of a gap or of a blank's size, as in "c.(?)".
pub fn Context.follows_queried_gap(self, chars: [Char], at: Size) -> Bool {
  (@follows_gap or @follows_blank) and gaps.follows_queried_part(chars, at)
}

pub fn Context.is_greek(self) -> Bool { @last_letter is some(c) and letters.is_greek(c) }
