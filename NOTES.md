# Notes

## Rules that must always hold

1. A restored letter is never counted as surviving, or shown as being on the stone, however many
   lines its brackets span.
2. An expanded abbreviation adds no width to the stone's line.
3. A word that brackets or a line end divide is listed whole, and each occurrence is listed once.
4. A gap of unknown length never acquires a number, and nor does the line, the word or the total that
   it's in, however the gap or its query is written.
5. A word's grade never makes it look better preserved than it is. One that touches a gap of unknown
   length is never `intact`.
6. A text whose brackets don't pair up, or that has a mark which the program doesn't know, is
   refused with the place of the fault. It's never guessed at. An unknown combining mark on a letter
   counts as an accent, as the owner has settled below.
7. A word that touches a square bracket or an erasure's, with a gap as the nearest thing inside it
   apart from spaces and remarks, is never graded `intact`, `dotted`, `corrected` or `erased`.
8. The letters of a blank or a remark are never counted as surviving, or spelled into a word.
9. An omitted letter never survives, takes width or appears on the stone, and a surplus letter never
   appears in the reading text, however many lines their brackets span.
10. A word with an omitted, surplus or surviving erased letter is never `intact` or `dotted`.
11. The surviving letters of an inscription's lines add up to those of its words.
12. A total's surviving letters are exactly those of the lines above it.
13. A percentage is never rounded up, so `100%` means that the two sums are equal.
14. A blank's size never adds width, or makes a width unknown.
15. A text with ligatures that's accepted gets the same counts, grades and order as with them spelled
    out.

## Other rules that a user would notice

The owner has settled these:

- A `?` takes away the length of `[...]`, but `[+++?]` and `[c.5?]` keep theirs. The exception is a
  `?` at the start of a single padded gap, so `[ ? c.5 ]` and `[ ? +++ ]` have no length.
- `(vacat?)` is read as an expansion. It isn't drawn, and its letters are spelled into a word if a
  letter is joined to it, as in `locu(vacat?)`. So is `(vac. c.3)` in square brackets or an erasure.
- `………` is one numbered line of unknown width, like `[------]`.
- A long dash at a line's end isn't a hyphen. `the–` is refused, and `[the–]` ends in a gap, so the
  next line begins a new word. So does `[the.-]`.
- A dotted letter survives, but a word that has one is never graded `intact`.
- `[...]` is three letters. A text whose publisher means any length by it needs `[---]` in its place.
- `ab[---]cd` is listed as one fragment, with no length, since the editor's spacing decides.
- A dot is a full stop when it comes straight after a word or its run of `?` and `!`, and a space or the
  line's end follows, with at most closing brackets and punctuation between. Any other dot stands for
  a letter, even in `fecit.[ et]`, and so does the first of the spaced dots in `lo. .s`. So `[fecit.]`
  is a whole word, and a lost last letter has to be written as `[feci][.]`. `D.M.S` has two unreadable
  letters in it, and interpuncts have to be written as `D·M·S`.
- A blank isn't a gap. It's shown on the stone, but adds no width and doesn't make the width unknown.
- A row of only `?` inside square brackets is read as `---`, so it's an unknown number of lines, and
  isn't numbered. So is a row of `!` or `(?)` there. A blank row there is skipped, as anywhere.
- A hyphen keeps an open bracket from being a gap for the next line's share alone, even if that has a
  `?`. So `[the-` and then `?]atro` or `? ]atro` is `theatro`. With `] et` there's no gap either, so
  the word is `the`, with three letters.
- A word doesn't touch a gap that's on the next line of its bracket. A share with only `(sic)` or
  `(sic!)` isn't a gap, so `loc` is `intact` in `loc[(sic!)` and then `---]`.
- `vac(sic)` is a word of three surviving letters. `vac(sic!)` and `vacat(sic)` are blanks.
- The spaces in `loc⟦ [---] ⟧us` divide no words, so it's one fragment, as `loc⟦ --- ⟧us` is.
- Lost letters don't merge across an erasure, even if it draws nothing, so `[a]⟦(b)⟧[c]` is drawn as
  `[.][.]`.
- A table with a line of unknown width has a total width of `?` and a percentage of `-`, even if that
  line is only a row of bare dashes. Its surviving letters are still added up.
- A row that begins with `#` is always a title, even `#⁷ιος`. Anywhere else, `#` is refused.
- `[vac.?]`, and a line whose gap is in parentheses, as in `(------)`, have a width of 0, so their stone
  can get `100%`.
- A hyphenated word can end at its hyphen while an erasure is open. `⟦Ge-` and then `⟧ et` or `·tae⟧`
  lists `Ge` as a whole word.
- Near spellings of the editor's notes are letters, as in `(sic?)`, `Vacat`, `uacat`, `v.` and `vv`.
- A blank divides no words, so `mimi(vac.)locus` is one. So is `pri-` and then `vacat et`.
- A `(?)` after dots leaves their length, so `mi[...(?)]us` is 4/7.
- An unknown combining mark, such as a strike-through, passes as an accent.
- A gap in parentheses leaves its word whole even in square brackets, so `mi[(c.10)]us` is `intact`.
- A unit after an estimate is restored letters, so `[c. 3 lines]` is one line of width `c.8`.
- A space in braces divides words, so `the{atri the}atri` is read as `the atri`.
- The spaces in `co( )s( )`, `mi+ + +us` and `mi[..... .....]us` divide words.
- An apostrophe divides no words, so `ἐπ’αὐτοῦ` is one.
- Dots beside an estimate aren't counted, so `[... c.5]` is `[c.5]`. The last dot of `[...].` is a
  full stop.
- A numeral that's one character, such as `Ⅷ`, is one letter.
- The dot in `vacat c.5. et` and the dash in `vacat c.5-` are in the estimate's gap, so it stays a gap
  and adds width. `(vacat c.5).` and `(vacat c.5)-` are blanks.
- The dash that ends the row `t..(?)-` is a hyphen, as in `t..-`. In `t..?-` and `t[..(?)-]`, it's a
  part of the gap.

These follow from the spec and the tickets, or were chosen where they're silent:

- If any inscription is refused, nothing is printed but the faults, one for each such inscription.
- A bare number such as `[3]` is refused, since some databases mean a gap of unknown length by it.
  So is a range such as `[c.5-7]`, and a length of 0 or above 4,294,967,295.
- An estimate with dashes on one side only, as in `[c.5 ---]`, is a gap of unknown length, and so are
  dots mixed with dashes or a `?`, as in `[?...]`, `[...?]` or `[c.5 c.?]`. A `?` straight after a
  word, as in `[lo?..]`, is a remark on that word.
- A `(?)` before or after a whole gap is a remark, so `[(?)...]` is three letters. A bare `?` is a
  part of its gap, so `[...(?)?]` and `[?(?)...]` have no length.
- A run of more than 80 lost or unreadable letters is printed as a number between dots.
- A hyphen on an inscription's last line is refused. So is one in the middle of a line, unless it's
  just inside a bracket or has a `?` after it, as in `[Aug-] lib`, where it's a gap.
- A `?` or `!` may come before a hyphen, as in `[the?-]`. A hyphen with only remarks or blanks after
  it is refused, as in `[the-?]` or `[the-] vacat`. Write `[the] (vac.)-` for that.
- Spaces between a hyphen and the parts of its word divide nothing, so `the-` and then `(vac.) atro`
  is `theatro`. The hyphen is refused if punctuation, an interpunct or the next line's end comes
  before any letter or gap, unless a square bracket or an erasure is still open after it. So `⟦the-`
  and then `⟧ et` are two words, but `<the-` and then `> atro` are one, as with parentheses or braces.
- A dot under a restored or expanded letter doesn't make it survive. Any dot below is taken as the
  editor's, even in a transliteration such as `ḥ`.
- The stone is shown in capitals, with no accents, iota subscripts, spaces, apostrophes or
  punctuation, and with V for u and I for j.
- A letter or a hyphen is joined to `vacat` or `vac.` if only brackets and remarks are between them.
  So `[vacat?]io` and `vac.a` are words, but `a[---]vacat`, `a’vacat` and `a(vac.)vacat` have blanks.
  `vac.[vacat]` is two blanks, and `vacat[vacat]` is a word. So is the `vac` in `[vac.-]` at a line's
  end, though its dash is a gap.
- `vac` with no dot is a blank only in parentheses, or as a whole word with no `(sic)` on it.
  `vac..` is letters and traces.
- A blank's size needs no space before it, as in `vac.c.5`, and may have a `?` after its number. That
  number is never used, so it may be 0 or of any length. After a remark, as in `vacat? c.5`, it's a gap.
- `(sic)` is an expansion if a letter follows it, or if it's between letters that a hyphen or any
  brackets but parentheses divide, as in `[mu(sic)]us`. `(sic!)` never is, so `mu(sic!)us` is `muus`.
  The letters of a blank don't count, so `mimi (sic)vacat` has a remark and a blank.
- `c.` isn't circa straight after a letter, even past any closing brackets but `)`, as in `[lo]c.`.
- The last letter before a raised dot may be in any brackets, but those of a remark, a blank or
  `c.5` don't count. So `τόπος(sic)·` ends in a colon. With no letter on its row, it's an interpunct.
- The reading text is one paragraph. It keeps gaps and punctuation, and leaves out blanks and remarks.
- Lines are numbered from 1 in each inscription. Blank rows and rows of bare dashes aren't counted.
  A row of bare dashes is refused inside parentheses, and anywhere if it has only one dash. A `?` or
  a `(?)` after the dashes changes none of that, but `------??` is a numbered line.
- Rows end with LF or CR LF. Any other line break, such as a lone CR, is refused, even in a title.
- An inscription with no title takes its file's name, or `stdin`.
- The word list is sorted by its letters' Unicode order, ignoring case, accents and gaps, so Latin
  comes before Greek. Ties stay in the order of the input. A gap with no letter isn't a word.
- A row of bare dashes, or of only `?`, inside an erasure is unnumbered, and is drawn as `⟦[---]⟧`.
- An expansion's letters are omitted or surplus if it's inside those brackets, so `Aug<(usti)>` is
  `corrected`. Its gap counts too, so `<M(---)>` is refused. `{Aug}(usti)` is spelled `usti`.
- A blank or a remark is no letter, so `<vacat>` and `{(sic)}` are refused.
- If several brackets are never closed, the innermost is reported. A message prints a bracket as the
  `edited` column does, whichever form was typed.
- With `--totals`, a title with no lines still has a total: 0 letters, a width of 0, and `-`.
