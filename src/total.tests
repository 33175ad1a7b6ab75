import ./helpers

// The surviving letters out of the width, and then the percentage.
fn shown(edited: Str) -> Text {
  sums = Total.of(stone.lines(helpers.parse(edited)))
  "{sums.surviving}/{sums.width.figure()} {sums.percentage()}"
}

test "a percentage is rounded down, however close it is to the next" {
  expect shown("ab\n[c]") == "2/3 66%"
  expect shown("{"a".repeat(999)}\n[b]") == "999/1000 99%"
  expect shown("a\n[..100..]") == "1/101 0%"
  expect shown("{"a".repeat(29)}\n[..71..]") == "29/100 29%"
}

test "an estimate on any line makes the width and the percentage estimates" {
  expect shown(each("[c.3]\nab", "ab\n[c.3]", "a[c.1]\nb[c.2]")) == "2/c.5 c.40%"
}

test "a gap of unknown length on any line leaves no width and no percentage" {
  gap = each("[---]", "[ ]", "⟦---⟧", "------", "[c.5][---]")
  expect shown(each("{gap}\na\nb", "a\n{gap}\nb[c.2]", "a\nb\n{gap}")) == "2/? -"
}

test "an expansion's gap isn't on the stone, so it leaves the width known" {
  expect shown("M(---)\nab") == "3/3 100%"
}

test "a width of 0 has no percentage" {
  expect shown(each("", "vacat", "<et>\n(centurio)")) == "0/0 -"
}

test "the longest gaps add up" {
  expect shown("a[..4294967295..]\n[..4294967295..]") == "1/8589934591 0%"
}
