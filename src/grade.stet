// How much of one occurrence of a word survives.
import ./tally { Tally }

pub type Grade =
  | intact     // every letter is clear on the stone
  | dotted     // every letter survives, but some are uncertain
  | corrected  // every letter that was cut survives, but some are omitted or surplus
  | erased     // every letter survives, but some were erased
  | mostly     // more than half of the letters survive
  | partly     // some letters survive, but no more than half
  | fragment   // some letters survive, but nobody can count how many are lost
  | supplied   // no letter survives, so the word is the editor's

pub fn Grade.of(tally: Tally) -> Grade {
  claim (result is :supplied) == (tally.surviving == 0)
  claim (result is :fragment) == (tally.surviving > 0 and tally.width is not :exactly(_))
  claim if tally.width is :exactly(width) and 0 < tally.surviving <= width {
    (result is :intact | :dotted | :corrected | :erased) == (tally.surviving == width)
      and (result is :corrected) == (tally.surviving == width and tally.is_corrected)
      and (result is :mostly) == (tally.surviving < width < 2 * tally.surviving)
      and (result is :partly) == (2 * tally.surviving <= width)
  }

  claim if result is :intact | :dotted | :erased { (result is :erased) == tally.is_erased }
  claim if result is :intact | :dotted { (result is :dotted) == (tally.dotted > 0) }

  if tally.surviving == 0 { return :supplied }
  :exactly(width) = tally.width else return :fragment
  lost = width - tally.surviving
  if lost == 0 {
    if tally.is_corrected { return :corrected }
    if tally.is_erased { return :erased }
    return if tally.dotted == 0 { :intact } else { :dotted }
  }

  if lost < tally.surviving { :mostly } else { :partly }
}
