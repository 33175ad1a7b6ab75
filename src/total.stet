// Adds up a stone's lines, to say how much of it survives.
import ./extent { Extent }
import ./stone { Line }

pub data Total { surviving: Size, width: Extent }

pub fn Total.of(lines: [Line]) -> Total {
  var surviving = 0, width = Extent.exactly(0)
  for line in lines {
    surviving += line.tally.surviving
    width = width.plus(line.tally.width)
  }

  Total { surviving, width }
}

// The share of the width that survives, as it's printed.
pub fn Total.percentage(self) -> Text {
  match @width {
    :unknown | :exactly(0) | :about(0) => "-"
    :exactly(count) => "{percent(@surviving, count)}%"
    :about(count) => "c.{percent(@surviving, count)}%"
  }
}

fn percent(part: Size, whole: Int) -> Int {
  require whole > 0

  part * 100 / whole
}
