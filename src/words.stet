// Finds each occurrence of a word, whatever brackets or line ends run through it.
import unicode
import ./bracket_kinds { Bracket }
import ./brackets { Sign }
import ./edition { Inscription }
import ./grade { Grade }
import ./reading
import ./spacing
import ./tally { Tally, is_added, is_tally_of, is_unknown_gap, survives }

pub data Word {
  form: Text,    // as in the reading text
  edited: Text,  // with its brackets and dots, and | for a line end
  sort_key: Text,
  lines: List<Int>,
  tally: Tally,
  grade: Grade,
}

data Span { start: Size, end: Size }

pub fn find(signs: [Sign]) -> List<Word> {
  // Each span is listed once, in order, with the letters, tally and grade of its own signs.
  claim result.size == spans(signs).size
  claim every index, span in spans(signs) { describes(result[index], signs[span.start..span.end]) }

  // No surviving letter is left out, or counted twice.
  claim result.sum(word => word.tally.surviving) == signs.count(sign => survives(sign))

  spans(signs).map(span => describe(signs[span.start..span.end]))
}

// A word that touches a square bracket or an erasure's, with a gap as the nearest thing inside it,
// is never graded as if all of it survived.
pub proof fn scraps_arent_whole(inscription: Inscription, index: Int, bracket: Int, gap: Int) {
  require spacing.is_nearest_gap(inscription.signs, gap, bracket)
  require inscription.signs[bracket].mark is :open(:square | :erasure) | :close(:square | :erasure)

  claim if spans(inscription.signs).get(index) is some(span) and span.start <= bracket < span.end {
    find(inscription.signs)[index].grade is not :intact | :dotted | :corrected | :erased
  }
}

spec fn divides(sign: Sign) -> Bool { sign.mark is :space | :interpunct | :punctuation(_) }

// It has a letter, runs from one word divider to the next, and has no divider inside it.
spec fn is_whole_word(span: Span, signs: [Sign]) -> Bool {
  span.start < span.end <= signs.size
    and (span.start == 0 or divides(signs[span.start - 1]))
    and (span.end == signs.size or divides(signs[span.end]))
    and (every at in span.start..span.end { not divides(signs[at]) })
    and (any at in span.start..span.end { signs[at].mark is :letter(_) })
}

spec fn is_listed(at: Int, found: [Span]) -> Bool {
  any span in found { span.start <= at < span.end }
}

spec fn surviving_in(span: Span, signs: [Sign]) -> Int {
  if span.start <= span.end <= signs.size {
    signs[span.start..span.end].count(sign => survives(sign))
  } else {
    0
  }
}

fn spans(signs: [Sign]) -> List<Span> {
  claim every span in result { is_whole_word(span, signs) }

  // No letter is left out, and none is listed twice.
  claim every at, sign in signs {
    if sign.mark is :letter(_) { is_listed(at, result) }
  }

  claim every index in 1..result.size { result[index - 1].end < result[index].start }
  claim result.sum(span => surviving_in(span, signs)) == signs.count(sign => survives(sign))

  var found = List<Span>(), start = 0
  while start < signs.size {
    invariant start == 0 or start > signs.size or divides(signs[start - 1])
    invariant found.sum(span => surviving_in(span, signs))
      == signs[..min(start, signs.size)].count(sign => survives(sign))

    var end = start, has_letter = false
    while end < signs.size and not signs[end].mark.divides_words() {
      invariant has_letter == any at in start..end { signs[at].mark is :letter(_) }

      if signs[end].mark is :letter(_) { has_letter = true }
      end += 1
    }

    if has_letter { found.push(Span { start, end }) }
    start = end + 1
  }

  found
}

spec fn has_only_surplus_letters(signs: [Sign]) -> Bool {
  every sign in signs {
    if sign.mark is :letter(_) { sign.in_surplus }
  }
}

spec fn describes(word: Word, signs: [Sign]) -> Bool {
  is_tally_of(word.tally, signs)
    and word.grade == Grade.of(word.tally)
    and if reading.is_plain_word(signs) {
      word.form == reading.letters_of(signs, has_only_surplus_letters(signs))
    }
}

fn describe(signs: [Sign]) -> Word {
  claim describes(result, signs)

  // A word that touches a gap of unknown length has no length, and no grade that implies one.
  claim if signs.any(sign => is_unknown_gap(sign)) {
    result.tally.width is :unknown and result.grade is :fragment | :supplied
  }

  // Nor does any other gap leave a word with all of its letters.
  claim if result.grade is :intact | :dotted | :corrected | :erased {
    every sign in signs {
      if sign.mark is :gap(extent) { is_added(sign) or extent is :exactly(0) }
    }
  }

  // A word that has a restored or dotted letter is never called intact.
  claim if result.grade is :intact {
    every sign in signs {
      if sign.mark is :letter(letter) {
        is_added(sign) or (not sign.in_square and not letter.is_dotted)
      }
    }
  }

  // Nor is a word with an omitted, surplus or surviving erased letter called intact or dotted.
  claim if result.grade is :intact | :dotted {
    every sign in signs {
      if sign.mark is :letter(_) {
        not sign.in_omission and not sign.in_surplus and (sign.in_round or not sign.in_erasure)
      }
    }
  }

  tally = Tally.of(signs)
  core = without_outer_layout(signs)
  var lines = core.filter_map(sign => sign.line)
  lines.dedup()

  // A word that was all cut by mistake would have no letters to be listed by.
  with_surplus = signs.all(sign => sign.in_surplus or sign.mark is not :letter(_))
  Word {
    form: reading.text(core, with_surplus),
    edited: as_edited(core),
    sort_key: sort_key(core, with_surplus),
    lines,
    tally,
    grade: Grade.of(tally),
  }
}

// The brackets and line ends at a word's edges may belong to its neighbors, as in "[et ]locus".
fn without_outer_layout(word: [Sign]) -> [Sign] {
  claim reading.letters_of(result, false) == reading.letters_of(word, false)
  claim reading.letters_of(result, true) == reading.letters_of(word, true)
  claim if reading.is_plain_word(word) { reading.is_plain_word(result) }

  first = word.find_where(sign => not is_layout(sign)) else panic("a word has a letter")
  last = word.find_last_where(sign => not is_layout(sign)) else panic("a word has a letter")
  word[first..last + 1]
}

fn is_layout(sign: Sign) -> Bool {
  sign.mark is :open(_) | :close(_) | :padding | :hyphen | :line_end
}

// Brackets that open before the word or close after it are repeated at its edges.
fn as_edited(core: [Sign]) -> Text {
  var edited = ""
  for bracket in Bracket.all {
    if core[0].is_in(bracket) { edited.push_char(bracket.opening) }
  }

  for sign in core { edited.add(spelling(sign)) }
  for bracket in reverse Bracket.all {
    if core[core.size - 1].is_in(bracket) { edited.push_char(bracket.closing) }
  }

  edited
}

fn spelling(sign: Sign) -> Text {
  match sign.mark {
    :letter(letter) => letter.as_edited()
    :gap(extent) if sign.in_square or sign.in_round => extent.notation()
    :gap(extent) => extent.as_illegible()
    :open(bracket) => "{bracket.opening}"
    :close(bracket) => "{bracket.closing}"
    :apostrophe(mark) => "{mark}"
    :remark(remark) => remark
    :blank => "(vac.)"
    :padding | :hyphen => ""
    :line_end => "|"
    :space | :interpunct | :punctuation(_) => panic("a word has no divider in it")
  }
}

// Ignores case, accents and gaps, so that all the occurrences of a word sort together.
fn sort_key(word: [Sign], with_surplus: Bool) -> Text {
  var key = ""
  for sign in word {
    if sign.in_surplus and not with_surplus { continue }
    if sign.mark is :letter(letter) { key.push_char(unicode.fold_char(letter.base)) }
  }

  key
}
