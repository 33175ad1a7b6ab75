// The editor's question marks. A query is a bare "?" or a "(?)", and the second is called a doubt.
import ./conventions
import ./letters { is_space, skip_spaces }

pub const doubt_size = "(?)".size

pub fn is_doubt(chars: [Char], at: Size) -> Bool { chars[at..] is ['(', '?', ')', ..] }

pub fn follows_doubt(chars: [Char], at: Size) -> Bool {
  at >= doubt_size and is_doubt(chars, at - doubt_size)
}

// Finds the end of a run of spaces and queries.
pub fn skip_queries(chars: [Char], start: Size) -> Size {
  require start <= chars.size

  claim start <= result <= chars.size
  claim result == chars.size or not (is_space(chars[result]) or chars[result] == '?')
  claim conventions.are_queries(chars, start, result)

  var end = skip_doubts(chars, start)
  while chars.get(end) == '?' { end = skip_doubts(chars, end + 1) }
  end
}

// Finds the end of a run of spaces and doubts.
pub fn skip_doubts(chars: [Char], start: Size) -> Size {
  require start <= chars.size

  claim start <= result <= chars.size and (result == chars.size or not is_space(chars[result]))
  claim conventions.are_queries(chars, start, result)

  var end = skip_spaces(chars, start)
  while is_doubt(chars, end) { end = skip_spaces(chars, end + doubt_size) }
  end
}
