// How each mark may be written, for the scanner's claims. The scanner doesn't run any of this, and
// only the classes of characters in letters.stet are common to both.
import ./extent { Extent }
import ./letters { is_space }

// A dash of any kind, or an ellipsis.
pub spec fn is_stroke(c: Char) -> Bool { c is '-' | '\u{2010}'..='\u{2015}' | '\u{2212}' | '…' }

// The only letters that a gap takes in are those of "c." and "ca.".
pub spec fn is_gap_character(text: [Char], at: Int) -> Bool {
  0 <= at < text.size and match text[at] {
    'c' => text.get(at + 1) == '.' or (text.get(at + 1) == 'a' and text.get(at + 2) == '.')
    'a' => text.get(at - 1) == 'c' and text.get(at + 1) == '.'
    '.' | '+' | '?' | '0'..='9' => true
    other => is_stroke(other) or is_space(other)
  }
}

spec fn has_stroke(text: [Char]) -> Bool { text.any(c => is_stroke(c)) }
spec fn has_digit(text: [Char]) -> Bool { text.any(c => c.is_digit()) }
spec fn is_queried(text: [Char]) -> Bool { text.has('.') and text.has('?') }

// Nothing but dots and + signs, with any spaces between them.
spec fn is_countable(text: [Char]) -> Bool {
  text.any(c => c is '.' | '+') and text.all(c => c is '.' | '+' or is_space(c))
}

// A "c." comes before the number, and no gap of unknown length is on either side of it. Strokes on
// both sides are only decoration.
spec fn is_estimate(text: [Char]) -> Bool {
  first = text.find_where(c => c.is_digit()) else return false
  before = text[..first]
  after = text[first..]
  before.has('c')
    and has_stroke(before) == has_stroke(after)
    and not is_queried(before)
    and not is_queried(after)
}

pub spec fn is_extent_of(extent: Extent, written: [Char]) -> Bool {
  match extent {
    :exactly(count) if has_digit(written) =>
      count > 0 and written.all(c => c == '.' or c.is_digit() or is_space(c))
    :exactly(count) => is_countable(written) and count == written.count(c => c is '.' | '+')
    :about(count) => count > 0 and is_estimate(written)
    :unknown => not is_countable(written) and not is_estimate(written)
  }
}

pub spec fn is_gap(extent: Extent, written: [Char]) -> Bool {
  is_extent_of(extent, written) and every at in 0..written.size { is_gap_character(written, at) }
}
