// Adds up a stone's lines, to say how much of it survives.
import ./edition { Inscription }
import ./extent { Extent }
import ./stone { Line }
import ./tally { has_room_for, is_unknown_gap }

pub data Total { surviving: Size, width: Extent }

spec fn counted_width(line: Line) -> Int {
  if line.tally.width is :exactly(count) | :about(count) { count } else { 0 }
}

// The width is unknown just when a line's is, and otherwise it's an estimate just when a line's is.
spec fn is_sum_of_widths(width: Extent, lines: [Line]) -> Bool {
  has_unknown = lines.any(line => line.tally.width is :unknown)
  has_estimate = lines.any(line => line.tally.width is :about(_))
  sum = lines.sum(line => counted_width(line))
  match width {
    :unknown => has_unknown
    :about(count) => not has_unknown and has_estimate and count == sum
    :exactly(count) => not has_unknown and not has_estimate and count == sum
  }
}

pub fn Total.of(lines: [Line]) -> Total {
  claim result.surviving == lines.sum(line => line.tally.surviving)
  claim is_sum_of_widths(result.width, lines)
  claim if lines.all(line => has_room_for(line.tally.width, line.tally.surviving)) {
    has_room_for(result.width, result.surviving)
  }

  var surviving = 0, width = Extent.exactly(0)
  for line in lines {
    surviving += line.tally.surviving
    width = width.plus(line.tally.width)
  }

  Total { surviving, width }
}

// The part of the width that survives, as it's printed.
pub fn Total.percentage(self) -> Text {
  claim if @width is :unknown | :exactly(0) | :about(0) { result == "-" }
  claim if @width is :exactly(count) and count > 0 { result == "{percent(@surviving, count)}%" }
  claim if @width is :about(count) and count > 0 { result == "c.{percent(@surviving, count)}%" }

  match @width {
    :unknown | :exactly(0) | :about(0) => "-"
    :exactly(count) => "{percent(@surviving, count)}%"
    :about(count) => "c.{percent(@surviving, count)}%"
  }
}

fn percent(part: Size, whole: Int) -> Int {
  require whole > 0

  // It's rounded down, and by less than one.
  claim result * whole <= part * 100 < (result + 1) * whole
  claim if part <= whole { 0 <= result <= 100 and (result == 100) == (part == whole) }

  part * 100 / whole
}

// A stone is said to be all there just when it has letters, and as many survive as were cut.
pub proof fn only_whole_stones_get_100(inscription: Inscription) {
  claim if stone.lines(inscription.signs) returns lines and Total.of(lines) returns sums {
    (sums.percentage() == "100%")
      == (sums.width is :exactly(count) and sums.surviving == count and count > 0)
  }
}

// A gap of unknown length doesn't acquire a number by being added up, whichever line it's on.
pub proof fn unknown_gaps_get_no_number(inscription: Inscription) {
  require inscription.signs.any(sign => is_unknown_gap(sign))

  claim if stone.lines(inscription.signs) returns lines and Total.of(lines) returns sums {
    sums.width.figure() == "?" and sums.percentage() == "-"
  }
}
