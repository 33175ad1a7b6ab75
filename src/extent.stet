// How many letters a gap, a word or a line has room for.

pub type Count = Int where it >= 0
pub type Extent = exactly(Count) | about(Count) | unknown

// A longer gap is written as a number between dots, so that [..4000000000..] stays short.
const max_drawn_letters = 80

pub fn Extent.plus(self, other: Extent) -> Extent {
  match (self, other) {
    (:unknown, _) | (_, :unknown) => :unknown
    (:exactly(a), :exactly(b)) => :exactly(a + b)
    (:exactly(a) | :about(a), :exactly(b) | :about(b)) => :about(a + b)
  }
}

// The extent as it's printed in a column of numbers.
pub fn Extent.figure(self) -> Text {
  claim if self is :unknown { result == "?" }
  claim if self is :exactly(count) { result == "{count}" }
  claim if self is :about(count) { result == "c.{count}" }

  match self {
    :exactly(count) => "{count}"
    :about(count) => "c.{count}"
    :unknown => "?"
  }
}

pub fn Extent.as_lost(self) -> Text {
  claim if self is :unknown { result == "[---]" }

  "[{@notation()}]"
}

// Letters that left traces which nobody can read. If they can't even be counted, it's a plain gap.
pub fn Extent.as_illegible(self) -> Text {
  claim if self is :unknown { result == "[---]" }

  if self is :exactly(_) { @notation("+") } else { @as_lost() }
}

// How the Leiden conventions write a gap of this extent, without its brackets. Each `filler` stands
// for one letter.
pub fn Extent.notation(self, filler: Str = ".") -> Text {
  claim if self is :unknown { result == "---" }

  match self {
    :exactly(count) if count <= max_drawn_letters => filler.repeat(count)
    :exactly(count) => "..{count}.."
    :about(count) => "c.{count}"
    :unknown => "---"
  }
}
