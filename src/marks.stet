// The marks that an edition is written in. scanner.stet splits a text into them.
import ./bracket_kinds { Bracket }
import ./extent { Extent }
import ./letters { Letter }
import ./problem { Place }

pub type Mark =
  | letter(Letter)
  | gap(Extent)
  | open(Bracket)
  | close(Bracket)
  | apostrophe(Char)  // for an elision or a numeral, as in ἐπ’ or ιβʹ
  | remark(Text)      // the editor's ?, !, (sic) or (sic!)
  | blank             // a space that the mason left uncut, with any size that it's given
  | space
  | padding            // a space that divides no words, which spacing.stet decides
  | interpunct         // a point that the mason cut between words
  | punctuation(Char)  // the editor's
  | hyphen
  | line_end

pub fn Mark.divides_words(self) -> Bool { self is :space | :interpunct | :punctuation(_) }

// These marks neither divide a word nor add to it. So "[re]vacat" and "vacat(io)" are ordinary
// words, and the vacat in "[et ]vacat(?)" stands by itself.
pub fn Mark.is_transparent(self) -> Bool { self is :open(_) | :close(_) | :remark(_) | :line_end }

// `line` is the number of the line on the stone, if it has one. `written` is the characters that
// the mark was read from, once any ligatures are spelled out.
pub data Token { mark: Mark, place: Place, line: Int?, written: ProofOnly<List<Char>> }

// A line ends with a space or a hyphen, so this never finds a letter of an earlier row.
pub fn last_solid_mark(before: [Token]) -> read Mark? {
  before.last_where(token => not token.mark.is_transparent())?.mark
}
