// Counts what survives of a line or a word, and how many letters were cut for it.
import ./brackets { Sign }
import ./extent { Extent }

pub data Tally {
  surviving: Size,
  dotted: Size,  // of the surviving letters
  width: Extent,
  is_erased: Bool,     // a surviving letter is in an erasure
  is_corrected: Bool,  // a letter is omitted or surplus
}

// It's in an expansion or an omission.
pub spec fn is_added(sign: Sign) -> Bool { sign.in_round or sign.in_omission }

pub spec fn survives(sign: Sign) -> Bool {
  sign.mark is :letter(_) and not sign.in_square and not is_added(sign)
}

spec fn survives_dotted(sign: Sign) -> Bool {
  survives(sign) and sign.mark is :letter(letter) and letter.is_dotted
}

pub spec fn is_unknown_gap(sign: Sign) -> Bool {
  sign.mark is :gap(:unknown) and not is_added(sign)
}

spec fn is_estimated_gap(sign: Sign) -> Bool { sign.mark is :gap(:about(_)) and not is_added(sign) }

spec fn letters_cut(sign: Sign) -> Int {
  match sign.mark {
    _ if is_added(sign) => 0
    :letter(_) => 1
    :gap(:exactly(count)) | :gap(:about(count)) => count
    else => 0
  }
}

// The width is unknown just when there's a gap of unknown length, and otherwise it's an estimate
// just when there's an estimated gap.
spec fn is_width_of(width: Extent, signs: [Sign]) -> Bool {
  has_unknown = signs.any(sign => is_unknown_gap(sign))
  has_estimate = signs.any(sign => is_estimated_gap(sign))
  total = signs.sum(sign => letters_cut(sign))
  match width {
    :unknown => has_unknown
    :about(count) => not has_unknown and has_estimate and count == total
    :exactly(count) => not has_unknown and not has_estimate and count == total
  }
}

pub spec fn is_tally_of(tally: Tally, signs: [Sign]) -> Bool {
  tally.surviving == signs.count(sign => survives(sign))
    and tally.dotted == signs.count(sign => survives_dotted(sign))
    and is_width_of(tally.width, signs)
    and tally.is_erased == signs.any(sign => survives(sign) and sign.in_erasure)
    and tally.is_corrected
      == signs.any(sign => sign.mark is :letter(_) and (sign.in_omission or sign.in_surplus))
}

pub spec fn has_room_for(width: Extent, letters: Int) -> Bool {
  if width is :exactly(count) | :about(count) { letters <= count }
}

pub fn Tally.of(signs: [Sign]) -> Tally {
  claim is_tally_of(result, signs)

  // No more letters survive than there was room for.
  claim has_room_for(result.width, result.surviving)

  var surviving = 0, dotted = 0, width = Extent.exactly(0)
  var is_erased = false, is_corrected = false
  for sign in signs {
    if sign.mark is :letter(_) and (sign.in_omission or sign.in_surplus) { is_corrected = true }
    if sign.was_never_cut() { continue }
    if sign.mark is :gap(extent) { width = width.plus(extent) }
    if sign.mark is :letter(letter) {
      width = width.plus(:exactly(1))
      if not sign.in_square {
        surviving += 1
        if letter.is_dotted { dotted += 1 }
        if sign.in_erasure { is_erased = true }
      }
    }
  }

  Tally { surviving, dotted, width, is_erased, is_corrected }
}

// Writing out an abbreviation or an omission anywhere in a line leaves it as wide as it was.
pub proof fn additions_add_no_width(before: [Sign], added: [Sign], after: [Sign], width: Extent) {
  require every sign in added { sign.in_round or sign.in_omission }

  claim is_width_of(width, before + added + after) == is_width_of(width, before + after)
}
