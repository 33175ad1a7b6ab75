import ./edition

fn read(edited: Str) -> Text { text(edition.parse(edited)) }

test "brackets and dots are smoothed away" {
  expect read("[Imp(erator) Caes]ar Aug(ustus)") == "Imperator Caesar Augustus"
  expect read("τόπ\u{323}ος θε[ά]τρου") == "τόπος θεάτρου"
  expect read("the\u{1ea1}trum") == "theatrum"
}

test "accents come out composed, however they were typed" {
  expect read("θεα\u{323}\u{301}τρῳ") == "θε\u{3ac}τρῳ"
  expect read("θε\u{1f71}τρῳ") == "θε\u{3ac}τρῳ"
}

test "lines run on, with single spaces" {
  expect read("  locus \t [mimi\r\n\n et] scaenici ,fecit.\n") == "locus mimi et scaenici, fecit."
  expect read("") == ""
}
