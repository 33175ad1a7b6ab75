import ./helpers { read }

test "brackets and dots are smoothed away" {
  expect read("[Imp(erator) Caes]ar Aug(ustus)") == "Imperator Caesar Augustus"
  expect read("τόπ\u{323}ος θε[ά]τρου") == "τόπος θεάτρου"
  expect read("the\u{1ea1}trum") == "theatrum"
}

test "accents come out composed, however they were typed" {
  expect read("θεα\u{323}\u{301}τρῳ") == "θε\u{3ac}τρῳ"
  expect read("θε\u{1f71}τρῳ") == "θε\u{3ac}τρῳ"
}

test "lines run on, with single spaces" {
  expect read("  locus \t [mimi\r\n\n et] scaenici ,fecit.\n") == "locus mimi et scaenici, fecit."
  expect read("") == ""
}

test "Greek keeps its elisions, numerals and punctuation" {
  expect read("ἐπ’ ἀγαθῷ\u{387} ἔτους [ι]β\u{2b9}. τίς\u{37e}")
    == "ἐπ’ ἀγαθῷ\u{b7} ἔτους ιβ\u{2b9}. τίς;"
}

test "a raised dot goes by the last letter of the text, and not by a remark's or a gap's" {
  expect read("τόπος{each("", "?", "(sic)", " (vac.)", " vacat")}· et") == "τόπος· et"
  expect read("τόπος [c.5]· et") == "τόπος [c.5]· et"
  expect read("{each("ᾈ", "ϡ", "\u{2126}", "α\u{323}’")}· et").contains("·")
  expect read("τόπος D(is)· אב· τόπος\n[---]· μί-\n[---]·") == "τόπος Dis אב τόπος [---] μί[---]"
}

test "interpuncts divide words, and the editor's remarks are left out" {
  expect read("D(is)·M(anibus) · locu(sic) [mimi?] (?) vacat the(vac.)atro (!)")
    == "Dis Manibus locu mimi theatro"
  expect read("mu(sic)us") == "musicus"
}

test "the expansion in mu(sic)us isn't lost to a bracket or a line end" {
  expect read(each("[mu(sic)]us", "mu(sic)[us]", "mu(sic)-\nus")) == "musicus"
  expect read("locu(sic)[ et] locu(sic)[---] locu(sic)(vac.) locu(sic)(sic)")
    == "locu et locu[---] locu locu"
}

test "vacat is only the editor's in small letters, with nothing joined to it" {
  expect read("[re]vacat vacat(io) vacca pri-\nVACAT vacat-\nio VACAT")
    == "revacat vacatio vacca priVACAT vacatio VACAT"
}

test "what divides any other word divides vacat, and so does a gap" {
  blank = each("vacat", "vac.", "vac")
  expect read(each("[et ]{blank} a", "et {blank}[ a]", "et·{blank}·a", "et ?{blank}(!) a"))
    == "et a"
  expect read("vac.a vacat.o [vac?]ca [vacat?]io") == "vac+a +o vacca vacatio"
  expect read("vacat{each("[]", "[ ]", "[ --- ]", "[---]")}") == "[---]"
}

test "hyphens, full stops, vacat and (sic) look past an erasure's brackets" {
  expect read(each("⟦the-⟧\natro", "⟦the⟧-\natro", "〚[the-]〛\n⟦atro⟧")) == "theatro"
  expect read(each("⟦fecit.⟧ et", "⟦fecit⟧. et", "〚[fecit.]〛\net")) == "fecit. et"
  expect read("⟦re⟧vacat vacat⟦io⟧ ⟦et ⟧vacat") == "revacat vacatio et"
  expect read(each("⟦mu(sic)⟧us", "mu(sic)⟦[us]⟧", "⟦[mu(sic)]⟧⟦[us]⟧")) == "musicus"
}

test "hyphens, full stops, vacat and (sic) look past angle brackets and braces" {
  expect read(each("<the->\natro", "<the>-\natro", "⟦[the\{e-}]⟧\natro", "<the-\n> atro"))
    == "theatro"
  expect read(each("feci<t.> et", "fecit\{t}. et", "⟦[feci⟨t.⟩]⟧\net")) == "fecit. et"
  expect read("<re>vacat vacat\{t} <et >vacat") == "revacat vacat et"
  expect read(each("<mu(sic)>us", "mu(sic)[\{c}us]", "⟦[<mu(sic)>]⟧⟦[<us>]⟧")) == "musicus"
  expect read("⟦[<lo>]⟧c.? lo\{o}c.?") == "loc[---] loc[---]"
}

test "nothing in braces is printed, but it still divides words" {
  expect read("a\{b{each(" ", "·", ",", ". ", "\n", "’ (x) ")}c}d") == "a d"
  expect read("\{a, }b\{c’(d)-\ne}f \{g}, h \{i.}") == "bf, h"
  expect read("\{a b}") == ""
}
