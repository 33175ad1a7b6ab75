import ./helpers

// Each line as its number, its picture, and its surviving letters out of its width.
fn shown(edited: Str) -> List<Text> {
  lines(helpers.parse(edited)).map(line => {
    number: Text = line.number.map(known => "{known}") else "-"
    "{number} {line.picture} {line.tally.surviving}/{line.tally.width.figure()}"
  })
}

test "the stone has capitals, with no accents, spaces or punctuation" {
  expect shown("τόπος Ἰουδαίων, ἐν θεάτρῳ.") == ["1 ΤΟΠΟΣΙΟΥΔΑΙΩΝΕΝΘΕΑΤΡΩ 21/21"]
  expect shown("Julius ↀ") == ["1 IVLIVSↀ 7/7"]
}

test "restored letters take room, but don't survive, even across lines" {
  expect shown("lo[cus\nmimi\net] sca[e]n[a] [e]")
    == ["1 LO[...] 2/5", "2 [....] 0/4", "3 [..]SCA[.]N[..] 4/9"]
}

test "an expansion takes no room, in or out of a restoration" {
  expect shown("co(n)s(ul) [Aug(usti)] (centurio) M(---) p(e\ndes) V")
    == ["1 COS[...]MP 5/8", "2 V 1/1"]
}

test "a dotted letter survives, unless it's restored" {
  expect shown("a\u{323}b[c\u{323}]") == ["1 A\u{323}B[.] 2/3"]
}

test "a gap gives its line an exact, an estimated or no width" {
  expect shown("a[..b]++c\na[c.5]b[c.2]\na[c.5][--- b]")
    == ["1 A[...]++C 2/7", "2 A[c.5]B[c.2] 2/c.9", "3 A[c.5][---][.] 1/?"]
  expect shown("[..4294967295..][..4294967295..]") == ["1 [..8589934590..] 0/8589934590"]
}

test "a row of bare dashes is an unknown number of lines, so it isn't numbered" {
  expect shown("- - - -\na\n\n[---]\nb\n------")
    == ["- [---] 0/?", "1 A 1/1", "2 [---] 0/?", "3 B 1/1", "- [---] 0/?"]
  expect shown("[a\n{each("---", "?")}\nb]") == ["1 [.] 0/1", "- [---] 0/?", "2 [.] 0/1"]
}

test "a row with anything more than dashes and one query is numbered" {
  row = each("[------]", "[------]?", "[------?]", "------??", "------!", "? ------", "………?")
  expect shown("{row}\na") == ["1 [---] 0/?", "2 A 1/1"]
  expect shown("{each("?", " (?)")}\na") == ["1  0/0", "2 A 1/1"]
}

test "a hyphen isn't on the stone" {
  expect shown("the-\n[at-]\nro") == ["1 THE 3/3", "2 [..] 0/2", "3 RO 2/2"]
}

test "interpuncts and blanks are shown, but only letters are counted" {
  expect shown("D·M [· S]") == ["1 D·M[.] 2/3"]
  expect shown("D{each("\u{387}", "∙", "•")}M") == ["1 D·M 2/2"]
  expect shown("a {each("vacat", "vac.", "vac", "(vac.)", "(vac)", "(vacat)")} b’ (sic)?")
    == ["1 A(vac.)B 2/2"]
  expect shown("a vacat, [vacat] b vacat.") == ["1 A(vac.)B(vac.) 2/2"]
}

test "each line's share of each erasure is shown, unless it draws nothing" {
  expect shown("a⟦b\nc·[d]\ne⟧〚f〛 ⟦vacat⟧")
    == ["1 A⟦B⟧ 2/2", "2 ⟦C·[.]⟧ 1/2", "3 ⟦E⟧⟦F⟧⟦(vac.)⟧ 2/2"]
  expect shown("a⟦(b)\nc-\n⟧d ⟦[·]⟧") == ["1 A 1/1", "2 ⟦C⟧ 1/1", "3 D 1/1"]
}

test "lost letters don't merge across an erasure's edge" {
  expect shown("[a]⟦[b] [c]⟧⟦[d]⟧[e]") == ["1 [.]⟦[..]⟧⟦[.]⟧[.] 0/5"]
  expect shown("[a]⟦(b)⟧[c]") == ["1 [.][.] 0/2"]
}

test "an erased line is numbered, but a row of bare dashes in an erasure isn't" {
  expect shown("⟦------⟧\n⟦a\n{each("------", "?")}\nb⟧")
    == ["1 ⟦[---]⟧ 0/?", "2 ⟦A⟧ 1/1", "- ⟦[---]⟧ 0/?", "3 ⟦B⟧ 1/1"]
}

test "nothing in an omission is drawn or counted, even across lines" {
  expect shown("a<b\u{323}·c\nd vacat\ne>f [g<h>i] ⟦<j>⟧") == ["1 A 1/1", "2  0/0", "3 F[..] 1/3"]
}
