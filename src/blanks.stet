// Reads a blank, which is the editor's note that the mason left a space uncut.
//
// Each spelling is a blank in parentheses of its own, as in "(vac.)". Without those, its letters
// may be a word's, so it has to stand apart. Either way, a size may follow the letters, as in
// "vacat c.5" or "(vac. c.3)".
import ./bracket_kinds { opens_frame }
import ./context { Context }
import ./conventions { is_written_as, must_have_hyphen_in }
import ./gaps
import ./hyphens
import ./letters { skip_spaces, starts_with }
import ./marks { Mark, Token, last_solid_mark }
import ./ordinary_marks
import ./sic

// The first that matches is taken, so "vac" comes last.
table Spelling | written: Str {
  full         | "vacat"
  dotted       | "vac."
  undotted     | "vac"
}

fn spelling_at(chars: [Char], at: Size) -> Spelling? {
  if chars.get(at) != 'v' { return none }
  Spelling.all.first_where(spelling => starts_with(chars[at..], spelling.written))
}

// Returns the blank that starts at `at`, if one does, and where it ends. It takes in any size.
pub fn read(before: [Token], chars: [Char], at: Size, context: Context) -> (Mark, Size)? {
  claim if result is some((mark, end)) {
    at < end <= chars.size and mark is :blank and is_written_as(mark, chars[at..end])
  }

  claim if result is some((_, end)) {
    chars[at] is '(' | 'v' and not must_have_hyphen_in(chars, at, end)
  }

  end = try (enclosed_end(chars, at, context) else bare_end(before, chars, at, context))
  (:blank, skip_size(chars, end, context))
}

// Finds the end of a blank that has its own parentheses.
fn enclosed_end(chars: [Char], at: Size, context: Context) -> Size? {
  claim if result is some(end) {
    at < end <= chars.size
      and conventions.is_blank(chars[at..end])
      and not must_have_hyphen_in(chars, at, end)
  }

  if chars[at] != '(' { return none }
  spelling = try spelling_at(chars, at + 1)
  end = skip_size(chars, at + 1 + spelling.written.size, context)
  if chars.get(end) == ')' { end + 1 } else { none }
}

// Finds the end of a blank that has no parentheses.
fn bare_end(before: [Token], chars: [Char], at: Size, context: Context) -> Size? {
  claim if result is some(end) {
    at < end <= chars.size
      and conventions.is_blank(chars[at..end])
      and not must_have_hyphen_in(chars, at, end)
  }

  spelling = try spelling_at(chars, at)
  end = at + spelling.written.size
  stands_apart = match spelling {
    :full | :dotted => is_unjoined_at(before, chars, at, context)
    // It's too like the scrap of a word to be a blank by a gap or after a hyphen.
    :undotted => is_word_start(before) and is_word_end(chars, end)
  }

  if stands_apart { end } else { none }
}

// Skips the " c.5" of "vacat c.5". In square brackets or an erasure, that's a gap.
fn skip_size(chars: [Char], blank_end: Size, context: Context) -> Size {
  require blank_end <= chars.size

  claim blank_end <= result <= chars.size and conventions.is_optional_size(chars[blank_end..result])
  claim not must_have_hyphen_in(chars, blank_end, result)

  if context.is_in_frame() { return blank_end }
  gaps.bare_estimate_end(chars, skip_spaces(chars, blank_end)) else blank_end
}

// The full or the dotted spelling starts at `at`, with no letter of its row or hyphen joined to it.
pub fn is_unjoined_at(before: [Token], chars: [Char], at: Size, context: Context) -> Bool {
  spelling = spelling_at(chars, at) else return false
  if last_solid_mark(before) is some(:letter(_)) { return false }
  end = at + spelling.written.size
  match spelling {
    :full => find_joined(chars, end, context) is none
    :dotted if chars.get(end) == '.' => false  // Several dots are traces.
    :dotted => {
      next = find_joined(chars, end, context) else return true
      is_second_blank(chars, next, context)
    }
    :undotted => false
  }
}

// The letters of a second blank, as in "vac.[vacat]", don't make the first a word.
fn is_second_blank(chars: [Char], at: Size, context: Context) -> Bool {
  spelling = spelling_at(chars, at) else return false
  spelling is :dotted
    or (spelling is :full and find_joined(chars, at + spelling.written.size, context) is none)
}

// Finds the letter, accent or hyphen that would be joined to a blank which ended at `start`.
fn find_joined(chars: [Char], start: Size, before_blank: Context) -> Size? {
  var at = start, context = before_blank.after(:blank)
  while at < chars.size {
    if letters.is_accent(chars[at]) { return at }
    if context.follows_blank and hyphens.is_last_dash(chars, at) { return at }
    if enclosed_end(chars, at, context) is not none { return none }

    // "(sic)" is only an expansion if a letter or a hyphen follows, which is then joined anyway.
    if sic.spelling_at(chars, at) is some(remark) {
      at += remark.written.size
      continue
    }

    // The scanner reports any fault when it gets there.
    (mark, end) = ordinary_marks.read(chars, at, context) catch _ { return none }
    if mark is :letter(_) | :hyphen { return at }
    if not mark.is_transparent() or opens_empty_share(chars, at) { return none }
    context = context.after(mark)
    at = end
  }

  none
}

fn is_word_start(before: [Token]) -> Bool { last_solid_mark(before)?.divides_words() else true }

fn is_word_end(chars: [Char], start: Size) -> Bool {
  var at = start
  while at < chars.size {
    if sic.spelling_at(chars, at) is some(remark) and remark is :exclaimed {
      at += remark.written.size
      continue
    }

    // The scanner reports it.
    (mark, end) = ordinary_marks.read(chars, at) catch _ { return false }
    if opens_empty_share(chars, at) { return false }
    if not mark.is_transparent() { return mark.divides_words() }
    at = end
  }

  true
}

fn opens_empty_share(chars: [Char], at: Size) -> Bool {
  opens_frame(chars[at]) and gaps.empty_share_end(chars, at + 1) is not none
}
