// The kinds of brackets, and the characters that each is written with.

// The rows go from the outermost to the innermost, and a pair may only be inside those of a lower
// level. `opening` and `closing` are the forms that are printed, and the nouns are for messages.
pub table Bracket | opening: Char | closing: Char | level: Int | noun: Str              | pair_noun: Str {
  erasure         | '⟦'           | '⟧'           | 0          | "an erasure's bracket" | "an erasure"
  square          | '['           | ']'           | 1          | "a square bracket"     | "square brackets"
  omission        | '<'           | '>'           | 2          | "an angle bracket"     | "angle brackets"
  surplus         | '{'           | '}'           | 2          | "a brace"              | "braces"
  round           | '('           | ')'           | 3          | "a parenthesis"        | "parentheses"
}

// A frame is a pair that gaps are written in, and a line's share of it is the part on that line.
// Each share is a gap if it's empty, and spaces may pad a gap at its edges.
pub fn Bracket.is_frame(self) -> Bool { self is :erasure | :square }

pub table opened_by(c: Char) -> Bracket? {
  '⟦' or '〚'                            => :erasure
  '['                                    => :square
  '<' or '⟨' or '\u{2329}' or '\u{3008}' => :omission
  '{'                                    => :surplus
  '('                                    => :round
  else                                   => none
}

pub table closed_by(c: Char) -> Bracket? {
  '⟧' or '〛'                            => :erasure
  ']'                                    => :square
  '>' or '⟩' or '\u{232a}' or '\u{3009}' => :omission
  '}'                                    => :surplus
  ')'                                    => :round
  else                                   => none
}

pub fn is_opening(c: Char) -> Bool { opened_by(c) is not none }
pub fn is_closing(c: Char) -> Bool { closed_by(c) is not none }
pub fn opens_frame(c: Char) -> Bool { opened_by(c) is some(bracket) and bracket.is_frame() }
pub fn closes_frame(c: Char) -> Bool { closed_by(c) is some(bracket) and bracket.is_frame() }
