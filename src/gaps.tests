import ./helpers { read }

test "dots count lost letters" {
  expect read(each("a[...]b", "a[. . .]b", "a[ . . . ]b", "a[..3..]b", "a[+++]b")) == "a[...]b"
  expect read(each("a[ +++ ]b", "a[+++ ]b", "a[ +++]b")) == "a[...]b"
  expect read("a[.] b[.]") == "a[.] b[.]"
  expect read("[lo..s]") == "lo[..]s"
  expect read("a[... ..]b") == "a[...] [..]b"
  expect read("a[.. .]b a[. ..]b") == "a[..] [.]b a[.] [..]b"
  expect read("[..4294967295..]") == "[..4294967295..]"
}

test "an estimate stays an estimate" {
  written = each("c.5", "c. 5", "ca.5", "- ca. 5 -", "..c.5..", "— — c.5 — —", "c.5?")
  expect read("a[{written}]b") == "a[c.5]b"
  expect read("[hic c.5 haec.] loc.") == "hic [c.5] haec. loc."
}

test "a gap of unknown length has no number, however it's written" {
  written = each(
    "-",
    "---",
    "- - -",
    " - - - ",
    "— — —",
    "–",
    "…",
    "..--..",
    ".?",
    "-?-",
    "ca.?",
    "c.5 ---",
  )
  expect read("a[{written}]b") == "a[---]b"
}

test "a question mark among dots takes away their length, on either side of them" {
  expect read("a[{each("?...", "? ...", " ?. . . ", "...?", ".?.")}]b") == "a[---]b"
  expect read("[lo?..]s [lo]?..") == "lo[..]s lo++"
}

test "a question mark doesn't turn a gap's padding into word spaces" {
  written = each(" --- ? ", " ? --- ", " ?--- ", " ? … ", " ?? ... ", " ? c.5 ")
  expect read("a[{written}]b") == "a[---]b"
  expect read("a[ ? ---]b a[ ? et ]b") == "a[---]b a et b"
}

test "an estimate gives no number to a gap of unknown length beside it" {
  expect read("a[{each("c.5 c.?", "ca.? c.5", ".? c.5", "c.5 ..?", "- c.? c.5 -")}]b") == "a[---]b"
  expect read("a[{each("c.5 ?", "- ca. 5? -")}]b") == "a[c.5]b"
}

test "a (?) doesn't make a word's last c into circa" {
  expect read("[lo]c.(?) loc. (?) vac.(?) loc.(?)-\nus") == "loc+ loc. loc+us"
}

test "a (?) inside a gap takes away the length that a ? would" {
  written = each(".(?).", "... (?) ...", "..(?)-", "..(?)?", "?(?)..", " ? (?) c.5 ", "c.5 (?) ---")
  expect read("a[{written}]\nb") == "a[---] b"
}

test "the parenthesis of a (?) inside a gap ends no word" {
  expect read("ῷ -(?)?· [-(?)?!-]\na") == "ῷ [---] [---][---] a"
}

test "a (?) before or after the whole gap is a remark, and a hyphen may follow it" {
  expect read("a[{each("...(?)", "... (?)(?)", "(?)...", " (?) ... ")}]b") == "a[...]b"
  expect read(each("a..(?)-\nb", "a.. (?)-\nb", "a++(?)-\nb")) == "a++b"
  expect read(each("a[---](?)-\nb", "a[---(?)]-\nb")) == "a[---]b"
  expect read("fecit. (?) ..us [a vac. (?)-]\nb") == "fecit. ++us ab"
  expect read("[a-{each("(?)", "(?)?")}]\nb") fails problem.Problem { reason: :stray_dash, .. }
}

test "an empty share is no gap on the line after a hyphen, if its bracket was open there" {
  expect read(each("[the-\n]atro", "[the-\n\n  ]atro", "[the-\n?]atro", "[th(e-)\n]atro"))
    == "theatro"
  expect read(each("[the-]\n[]atro", "[the]-\n[ ]atro", "[the-\n][?]atro")) == "the[---]atro"
  expect read("[the-\natro\n]rum") == "theatro [---]rum"
  expect read("the[--\n]atro") == "the[---] [---]atro"
  expect read("the[-\n]atro") fails problem.Problem { reason: :hyphen_or_gap, .. }
}

test "empty brackets after a lone dash show that it's no hyphen, as any other gap does" {
  expect read("[a-] [{each("---", "", " ", "?")}]") == "a[---] [---]"
  expect read("[a-] [{each("---", "", " ", "?")}\nb]") == "a[---] [---] b"
}

test "a question mark on a row of its own is only a gap inside square brackets" {
  expect read("[a\n?\nb]") == "a [---] b"
  expect read("[a]\n?\n[b] (?) c()") == "a b c"
}

test "remarks in brackets are no gap after a hyphen, or with anything else among them" {
  expect read("[the-\n{each("!", "(?)", "()", "( ! ) ? ")}]atro") == "theatro"
  expect read(each("mi[(sic)]", "mi[(sic!)]", "mi[(vac.)]", "mi[(?\n)]", "m[i(?)]", "m[(?i)]"))
    == "mi"
  expect read("a[(())]") fails problem.Problem { reason: :already_open(:round), .. }
  expect read("a[)(]") fails problem.Problem { reason: :never_opened(:round), .. }
  expect read("a[(?]") fails problem.Problem { reason: :misnested(:square, :round), .. }
}

test "a gap may share its brackets with letters" {
  expect read("[--- Aug]usti f[ilius ---]") == "[---] Augusti filius [---]"
  expect read("[--- ]locus[ ---]") == "[---]locus[---]"
}

test "a gap outside square brackets" {
  expect read(each("lo++s", "lo..s", "lo. .s")) == "lo++s"
  expect read("lo.us") == "lo+us"
  expect read("- - - - - -\nlocus") == "[---] locus"
  expect read("M(---)") == "M(---)"
}

test "a full stop isn't a lost letter" {
  expect read("fec.: et") == "fec.: et"
  expect read("[fec.], [f(ec.)] fec.; et") == "fec., fec. fec.; et"
  expect read("fecit. [fecit.] f(ecit). [fecit. Et] [---].")
    == "fecit. fecit. fecit. fecit. Et [---]."
}

test "a full stop after a remark, or before a separate gap, isn't a lost letter" {
  expect read(each("fecit?. et", "fecit!. et", "[fecit?.] et")) == "fecit. et"
  expect read(each("fecit. ...us", "[fecit.] ...us", "[fecit.] . . .us")) == "fecit. +++us"
  expect read("fec. . . et") == "fec+++ et"
}

test "the end of a sentence is read the same before anything that starts the next" {
  (opening, closing) = each(("", ""), ("[", "]"), ("(", ")"))
  sentence = "fec{opening}it{each("", "?", "!", "?!")}.{closing}"
  next = each("et", "..us", "...", "..5..", "++", "---", "…", "c.5", "[...]", "[. .]", "(et)")
  expect read("{sentence} {next}") == "fecit. {read(next)}"
}

test "a number that isn't clearly a length is refused" {
  expect read(
    each("[3]", "[5..]", "[..5--]", "5 locus", "[--5--]", "[..5]", "[c.5-7]", "[abc.5]")
  ) fails problem.Problem { reason: :unclear_number, .. }
  expect read(each("[c.0]", "[c.4294967296]", "[..99999999999999999999..]")) fails problem.Problem {
    reason: :gap_out_of_range,
    ..,
  }

  expect read(each("a-b", "a - b")) fails problem.Problem { reason: :stray_dash, .. }
}

test "an erasure's gaps are written as in square brackets, and printed as outside them" {
  expect read("a⟦{each("", " ", "?", "(?) !", "-", " - ", " ? c.5 ", "[]", "[ --- ]")}⟧b")
    == "a[---]b"
  expect read("a〚{each("...", " . . . ", "..3..", "+++ ")}〛b") == "a+++b"
  expect read("a⟦c.5⟧b ⟦[..]⟧") == "a[c.5]b [..]"
}

test "each line's empty share of an erasure is one gap, unless it follows a hyphen" {
  expect read(each("a⟦\n⟧b", "a⟦[\n]⟧b")) == "a[---] [---]b"
  expect read("a⟦\n[b]\n⟧c") == "a[---] b [---]c"
  expect read(each("⟦the-\n⟧atro", "⟦the-\n? ⟧atro", "⟦[the-\n]⟧atro", "⟦[the-]\n ⟧atro"))
    == "theatro"
}
