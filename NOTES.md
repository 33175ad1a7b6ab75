# Notes

## Rules that must always hold

Each holds however many lines a pair of brackets spans.

1. A restored or omitted letter is never counted as surviving, or shown as being on the stone.
2. An expanded abbreviation, an omitted letter or a blank's size never adds width, or makes a width
   unknown.
3. A word that brackets or a line end divide is listed whole, and each occurrence is listed once.
4. A gap of unknown length never acquires a number, and nor does the line, the word or the total that
   it's in, however the gap or its query is written.
5. A word's grade never makes it look better preserved than it is. A word is never `intact` or `dotted`
   if it has an omitted, surplus or surviving erased letter. Nor is it either of those, `corrected` or
   `erased` if it touches a gap of unknown length, or a square bracket or an erasure's that has a gap as
   the nearest thing inside it, apart from spaces and remarks.
6. A text whose brackets don't pair up, or that has a mark which the program doesn't know, is refused
   with the place of the fault. It's never guessed at. An unknown combining mark on a letter counts as
   an accent.
7. The letters of a blank or a remark are never counted as surviving, or spelled into a word.
8. A surplus letter never appears in the reading text.
9. The surviving letters of an inscription's lines add up to those of its words, and to its total's.
10. A percentage is never rounded up, so `100%` means that the two sums are equal.
11. A text with ligatures that's accepted gets the same counts, grades and order as with them spelled
    out.

## Other rules

These are the rules that neither SPEC.md nor README.md gives. A *frame* is a pair of square brackets or
an erasure, and a line's *share* of it is the part that's on that line. `⏎` is a line end.

### Rows and lines

- Rows end with LF or CR LF. Any other line break, such as a lone CR, is refused, even in a title.
- Any row that begins with `#` is a title. An inscription with none takes its file's name, or `stdin`.
- Lines are numbered from 1 in each inscription. Blank rows are skipped, even in brackets.
- A row of bare dashes isn't numbered, even with one `?` or `(?)` after them. It's refused inside
  parentheses, and anywhere if it has only one dash. In a frame, a row of only `?`, `!` or `(?)` is read
  as such a row.
- `[------]`, `………` and `------??` are each one numbered line of unknown width.

### Letters and punctuation

- Any dot below a letter is taken as the editor's, even in a transliteration such as `ḥ`. It doesn't
  make a restored or expanded letter survive.
- The ligatures `ﬀ ﬁ ﬂ ﬃ ﬄ ﬅ ﬆ` (U+FB00 to U+FB06) are read as `ff fi fl ffi ffl st st`, and are printed
  that way everywhere but in titles. One with a dot or an accent is refused.
- A dot is a full stop when it comes straight after a word or its run of `?` and `!`, and a space or the
  line's end follows, with at most closing brackets and punctuation between. So `[fecit.]` is a whole
  word, and a lost last letter has to be written as `[feci][.]`.
- Any other dot stands for a letter, as in `fecit.[ et]` and `D.M.S`. So does the first in `lo. .s`.
- A raised dot in a full stop's place is the editor's colon if the last letter before it on its row is
  Greek, and otherwise it's an interpunct. That letter may be in any brackets, but those of a remark, a
  blank or `c.5` don't count, so `τόπος(sic)·` ends in a colon.

### Brackets

- `〚 〛` are read as `⟦ ⟧`. `⟨ ⟩`, U+2329/U+232A and U+3008/U+3009 are read as `< >`. Any closing form of a
  kind closes any opening form of it.
- An omission or a surplus has to hold a letter, so `<vacat>` and `{(sic)}` are refused. It can't hold a
  gap, a trace or lost lines, even in an expansion, as in `<M(---)>`.
- An expansion's letters are omitted or surplus if it's inside those brackets, so `Aug<(usti)>` is
  `corrected`.
- What's in braces is drawn and counted, but is left out of the `word` column and the sorting, so
  `{Aug}(usti)` is spelled `usti`. A word whose letters are all in braces is listed as without them.

### Gaps

- `[. . .]` is read as `[...]`, and `[- ca. 5 -]` as `[c.5]`. `[- - -]`, `[-]`, `[…]`, `[c.?]` and
  `[c.(?)]` are read as `[---]`.
- An estimate with dashes on one side only, as in `[c.5 ---]`, has no length. Nor have dots that are
  mixed with dashes or a `?`, as in `[?...]`, `[...?]` or `[c.5 c.?]`.
- A bare number such as `[3]` is refused, since some databases mean a gap of unknown length by it. So is
  a range such as `[c.5-7]`, and a length of 0 or above 4,294,967,295.
- A share is read as `---` if it's empty, or holds only spaces, `?`, `!` and pairs of parentheses with
  nothing but those in them. So `mi[⏎]orum` has a gap on each line. A share with `(sic)` or `(sic!)`
  isn't empty.
- Spaces between a frame's bracket and a gap inside it divide no words, even with remarks among them. So
  `loc[ --- Aug]usti` has the fragment `loc[---]`, and `loc⟦ [---] ⟧us` is one word, as `loc[---]us` is.
- A word doesn't touch a gap that's on the next line of its bracket, so `loc` is `intact` in
  `loc[(sic!)⏎---]`.
- An erasure's gaps are written as in square brackets, and printed as gaps outside brackets are. So
  `⟦---⟧` is drawn as `⟦[---]⟧`, and `⟦...⟧` as `⟦+++⟧`.
- `c.` isn't circa straight after a letter, even past any closing brackets but `)`, as in `[lo]c.`.

### Question marks and other remarks

- A `?` straight after a word, as in `[lo?..]`, is a remark on that word. Any run of `?` and `!` there
  acts as one `?` does, and the `edited` column keeps all of it.
- `[+++?]` and `[c.5?]` keep their lengths. But a `?` at the start of a single gap with spaces on both
  sides takes its length away, as in `[ ? c.5 ]` and `[ ? +++ ]`.
- A `(?)` between two parts of a gap is read as `?` is there, so `[-(?)-]` and `[..(?)..]` have no length,
  and `[-c.5(?)-]` is `[c.5]`. A bare `?` counts as such a part, as in `[...(?)?]` and `[?(?)...]`. Before
  or after the whole gap, a `(?)` is only a remark.
- `(sic)` is an expansion if a letter follows it, or if it's between letters that a hyphen or any
  brackets but parentheses divide, as in `[mu(sic)]us`. `(sic!)` never is, so `mu(sic!)us` is `muus`.
  The letters of a blank don't count, so `mimi (sic)vacat` has a remark and a blank.

### Hyphens

- A hyphen may follow a `+`, any closing bracket, or a word's `?` or `!`, as in `[the]-` and `[the?-]`.
- The dash that ends the row `t..(?)-` is a hyphen, but in `t..?-`, `t[..(?)-]` and `[the.-]` it's a part
  of the gap.
- A long dash isn't a hyphen. At a line's end, `the–` is refused, and `[the–]` ends in a gap.
- A hyphen on an inscription's last line is refused. So is one in the middle of a line, unless it's
  just inside a bracket or has a `?` after it, as in `[Aug-] lib`, where it's a gap.
- A hyphen with only remarks or blanks after it is refused, as in `[the-?]` or `[the-] vacat`. Write
  `[the] (vac.)-` for that.
- A row's last `-` is refused if only `⟦`, `[` or `(` divide it from a word's letter. `mi[-]` and `mi [-`
  are gaps.
- Spaces between a hyphen and the parts of its word divide nothing, so `the-⏎(vac.) atro` and
  `<the-⏎> atro` are `theatro`. The hyphen is refused if punctuation, an interpunct or the next line's end
  comes before any letter or gap, unless a frame is still open after it.
- In such a frame, the next line's share alone may be empty without being a gap, so `[the-⏎]atro` and
  `[the-⏎? ]atro` are `theatro`. The word may also end there, as `the` does in `[the-⏎] et`.

### Blanks

- `vacat` or `vac.` in small letters is a blank, even by a gap, unless a letter on its own row, or a
  hyphen after it, is joined to it with only brackets and remarks between. So `[re]vacat`, `vacat(io)`,
  `[vacat?]io` and `vac.a` are words, but `a[---]vacat`, `a’vacat` and `a(vac.)vacat` have blanks.
- `vac.[vacat]` is two blanks, and `vacat[vacat]` is a word. So is the `vac` in `[vac.-]` at a line's end,
  though its dash is a gap.
- `vac` with no dot is a blank only in parentheses, or as a whole word with no `(sic)` on it. `vac(sic!)`
  and `vacat(sic)` are blanks, and `vac..` is letters and traces.
- `c.` or `ca.` with a number or a `?` is a blank's size if at most spaces are between them on the row.
  The number is never used, so it may be 0 or of any length, and may have a `?` after it.
- That estimate is a gap in a frame, as in `vacat [c.5]` or `[vacat c.5]`, with dashes or dots, as in
  `vacat c.5 ---`, and after a remark, as in `vacat? c.5`.
- `(vacat?)` is read as an expansion, and so is `(vac. c.3)` in a frame. It isn't drawn, and its letters
  are spelled into a word if a letter is joined to it, as in `locu(vacat?)`.

### The report and the faults

- The stone is shown in capitals, with V for u and I for j. It has its interpuncts and blanks, but no
  accents, iota subscripts, spaces, apostrophes or punctuation.
- Each share of an erasure is drawn between `⟦` and `⟧`, unless it draws nothing. Lost letters don't
  merge across it even then, so `[a]⟦(b)⟧[c]` is drawn as `[.][.]`.
- A run of more than 80 lost or unreadable letters is printed as a number between dots.
- The reading text is one paragraph, and leaves out blanks and remarks.
- The word list is sorted by its letters' Unicode order, ignoring case, accents and gaps, so Latin
  comes before Greek. Ties stay in the order of the input. A gap with no letter isn't a word.
- If a line's width is an estimate, so are the total's width and percentage, as in `c.43` and `c.55%`.
  The percentage is `-` if the width is unknown, even from a row of bare dashes, or if it's 0, as for a
  title with no lines. `--totals` changes nothing with `--only reading` or `--only words`.
- If several brackets are never closed, the innermost is reported. A message prints a bracket as the
  `edited` column does, whichever form was typed. A fault's column counts a ligature once.
