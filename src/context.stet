// What the scanner remembers of the marks that it has read.
import ./conventions
import ./gaps { is_part }
import ./letters { is_space }
import ./marks { Mark }
import ./queries { doubt_size, follows_doubt }

// What the earlier marks tell about the next one.
pub data Context {
  last_letter: Char? = none,    // on the same row
  follows_blank: Bool = false,  // with only remarks between
  follows_gap: Bool = false,    // likewise
  in_square: Bool = false,
  in_erasure: Bool = false,
}

pub fn Context.after(self, mark: Mark) -> Context {
  Context {
    last_letter: match mark {
      :letter(letter) => letter.base
      :line_end => none
      else => @last_letter
    },
    follows_blank: mark is :blank or (@follows_blank and mark is :remark(_)),
    follows_gap: mark is :gap(_) or (@follows_gap and mark is :remark(_)),
    in_square: mark is :open(:square) or (@in_square and mark is not :close(:square)),
    in_erasure: mark is :open(:erasure) or (@in_erasure and mark is not :close(:erasure)),
  }
}

pub fn Context.is_in_frame(self) -> Bool { @in_square or @in_erasure }
pub fn Context.is_greek(self) -> Bool { @last_letter is some(c) and letters.is_greek(c) }

// A word comes straight before `at`, though it may have a ? or a ! on it. The ")" of a doubt ends
// no word if it's a part of a gap or of a blank's size, as in "c.(?)".
pub fn Context.follows_word(self, chars: [Char], at: Size) -> Bool {
  require at <= chars.size

  claim if result { conventions.ends_in_word(chars[..at]) }
  claim if conventions.ends_in_word(chars[..at]) and not result {
    (@follows_gap or @follows_blank) and conventions.follows_queried_part(chars, at)
  }

  last = chars[..at].find_last_where(c => c is not '?' | '!') else return false
  letters.can_end_word(chars[last])
    and not ((@follows_gap or @follows_blank) and follows_queried_part(chars, at))
}

// The dot of a blank "vac." ends it as the bracket of "(vac.)" does, though no dot ends a word.
pub fn Context.follows_word_or_blank(self, chars: [Char], at: Size) -> Bool {
  @follows_blank or @follows_word(chars, at)
}

// A dash, a dot or a digit comes before `at`, with some queries, spaces or ! between.
fn follows_queried_part(chars: [Char], at: Size) -> Bool {
  require at <= chars.size

  claim if result { conventions.follows_queried_part(chars, at) }

  var end = at
  while chars.get(end - 1) is some(c) {
    invariant end <= at and every later in end..at {
      chars[later] == '!' or conventions.is_query_character(chars, later)
    }

    if c is '?' | '!' or is_space(c) {
      end -= 1
    } else if follows_doubt(chars, end) {
      end -= doubt_size
    } else {
      return end < at and is_part(c)
    }
  }

  false
}
