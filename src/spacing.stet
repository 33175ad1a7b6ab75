// What may stand between the parts of one word.
import ./brackets { Sign }

// A square bracket that's still open after a hyphen needn't hold any more of the word.
spec fn carries_on(sign: Sign) -> Bool {
  sign.mark is :letter(_) | :gap(_) or (sign.mark is :line_end and sign.in_square)
}

spec fn is_carried_on(signs: [Sign], hyphen: Int) -> Bool {
  hyphen >= 0 and any next in hyphen..signs.size {
    carries_on(signs[next])
      and every at in hyphen..next { signs[at].mark is not :space | :interpunct | :punctuation(_) }
  }
}

// No word ends at its hyphen.
pub spec fn are_hyphens_carried_on(signs: [Sign]) -> Bool {
  every at, sign in signs {
    if sign.mark is :hyphen { is_carried_on(signs, at) }
  }
}
