# Reviews

`⏎` is a line end. Each input was piped into the built program, with `--totals`.

The five bugs below have since been fixed. The owner has settled all fourteen questions by accepting
the readings that they describe, and NOTES.md lists them.

## 2027-01-08, at 32dbaed

### What was tried

- About 350 texts by hand, where gaps, hyphens, remarks, blanks, dots and the five kinds of brackets
  meet, and with odd Unicode.
- About 90,000 generated inscriptions, against a separate count of the surviving letters, the drawn
  letters and each total. All agreed. None of 300,000 jumbled texts made the program panic.
- The same file twice, a link, a folder, an empty file, one cut inside a character, a byte order mark,
  CR LF, a bracket left open between files, a full disk, and the program piped into itself.
- 120,000 inscriptions (11 MB) took 4 s and 1.1 GB. Rows of 100,000 repeated marks took under 1 s.

No fault was found in `--totals` itself. The three bugs are in reading the text, and are silent.

### Bugs, worst first

1. **The length of a blank is read as lost letters.**
   - Input: `locus vacat c.5 mimi`. `vac. ca. 5` and `(vac.) c.5` do the same.
   - Right: a width of 9 and `100%`, or else a refusal, as for `vac. 3`. This is how editors give the
     size of a blank, and the text has no square bracket or trace. NOTES.md says that a blank isn't a
     gap and adds no width. The owner has settled only `(vac. c.3)`, which adds none.
   - Got: the stone `LOCVS(vac.)[c.5]MIMI`, the reading `locus [c.5] mimi`, and the total
     `9  c.14  c.64%`. With `vac. ca.?`, it draws `[---]`, and the total is `9  ?  -`.

2. **A gap with `(?)` before its last dash takes in the next line's first word.**
   - Input: `mi[-(?)-]⏎locus`.
   - Right: the fragment `mi[---]`, and `locus` as 5/5 `intact`, as with `[-?-]` or `[- (?) -]`. The
     dash follows a gap and not a word, and it's read as a gap in `[-(?)-] locus`.
   - Got: one word, `mi[---]locus`, 7/? `fragment`, so `locus` isn't listed. `[-c.5(?)-]⏎locus` is
     joined too. On an inscription's last line, `[-(?)-]` is refused as a hyphen that no line follows.

3. **A full stop after `??` or `!?` becomes a gap of unknown length.**
   - Input: `locus??. et`, or `locus!?. et`.
   - Right: `locus. et`, with `locus` as 5/5 `intact` and the total `7  7  100%`, as for `locus?. et`
     and `locus?!. et`. NOTES.md says that a dot is a full stop after a word's `?` or `!`, if a space
     follows.
   - Got: `locus[---] et`, a 5/? `fragment`, and the total `7  ?  -`. Likewise, `locus?? ...us` is the
     one fragment `locus[---]us`, though `locus? ...us` is `locus` and `+++us`.

### Questions that the owner has since settled

The documents allow these, or are silent, but each could mislead. Settled readings aren't repeated.

1. **A row that begins with `#` is always a title, even with no space after it.** Some Greek databases
   write an unreadable letter as `#⁷`. In `locus⏎#⁷ιος μῖμος⏎καὶ`, the second line becomes a title, `μῖμος`
   isn't listed, and the stone becomes two, each at `100%`. Elsewhere in a row, `#` is refused.
2. **A broken stone can get `100%`.** `locus⏎[vac.?]` does, though the editor only guesses that the lost
   line was blank. So do `locus⏎(------)⏎mimi` and `M(arcus⏎………⏎a) locus`, whose second lines get a
   width of 0 because they're in parentheses. `------` or `[------]` in place of that `………` is refused.
3. **A hyphenated word can end at its hyphen while an erasure is open.** `⟦Ge-⏎⟧ et` lists `Ge` as 2/2
   `erased`, at `100%`, though the hyphen says that the word went on. `⟦Ge-⏎·tae⟧` and
   `⟦Ge-⏎vacat⏎tae⟧` list `Ge` and `tae` as two whole words. Without the erasure, both are refused.
4. **Near spellings of the editor's notes become words.** `locu(sic?)` is `locusic`, `intact`. `Vacat`,
   `uacat`, and `v.` or `vv` for a short blank, are counted as surviving letters.
5. **A blank doesn't divide words.** `mimi(vac.)locus` is `mimilocus`, 9/9 `intact`. And as README.md
   warns, `pri-⏎vacat et` has a blank, so it's listed as `priet`, `intact`.
6. **`(?)` doesn't take away the length of dots, though `?` does.** `mi[...(?)]us` is 4/7 `mostly`, and
   `mi[...?]us` is a 4/? `fragment`.
7. **Unknown combining marks pass as accents.** A name that's struck through with U+0336 is `intact`,
   though rule 6 in NOTES.md has unknown marks refused.

## 2027-01-08, a second review, at 0276f03

The code is the same as in the review above, so its bugs still stand. They aren't repeated.

### What was tried

- About 170 texts by hand, chiefly other editors' ways to write gaps and abbreviations, and the
  characters that come with text copied from print.
- The word list, on 30,000 inscriptions built from known words, with brackets and hyphens anywhere in
  them. Each word's counts, grade and lines agreed, except where the generator happened to write
  `(vac)`, which is a blank. The order of 105,000 rows was right, ties included, and composed and
  decomposed accents gave the same report.
- 120,000 jumbled texts. None panicked, and each fault pointed at the right kind of mark. Of 20,000
  `edited` cells that were read back in, three changed, which were like `[lo.]` and `τό[?]`.
- Repeated, shortened and misplaced options, a named pipe, closed input and output, a file name that
  isn't UTF-8, UTF-16, a missing file among good ones, and control characters in a title.
- 20,000 files, 100,000 refused inscriptions, a bracket open for 100,000 lines, and one word 300,000
  times. The slowest took 1 s.

### Bugs, worst first

Both are silent.

1. **A printer's ligature is counted as one letter.**
   - Input: `ﬁlius filius τόπος`, and `[ﬂa]men`. Text copied from a PDF often has `ﬁ` and `ﬂ` (U+FB01
     and U+FB02), which look just like the two letters.
   - Right: as for `filius` and `[fla]men`, or else a refusal. So `FILIVS` and 6/6, and 3/6 `partly`.
     The mason cut two letters. NOTES.md says that the stone is in capitals, and its rule 5 says that
     no grade makes a word look better preserved than it is.
   - Got: the stone `ﬁLIVS`, and 5/5. The word is listed after the Greek ones, away from `filius`.
     `[ﬂa]men` is 3/5 `mostly`, at `60%` and not `50%`.

2. **`[c.(?)]`, a gap of unknown length, gets an exact length and a restored letter.**
   - Input: `mi[c.(?)]us`, and `mi[c. (?)]us`. `mi[ca.(?)]us` is like the first.
   - Right: `mi[---]us`, a 4/? `fragment`, with the total `4  ?  -`, or else a refusal. `[c.?]` and
     `[(?)]` are each read that way, and `[c.5(?)]` is a gap too. Rule 4 in NOTES.md says that such a
     gap never acquires a number, however it's written.
   - Got: `mic[.]us`, 4/6 `mostly`, at `66%`. The second is read as `mic. us`, at `80%`, and lists `mic`
     as 2/3 `mostly` and `us` as 2/2 `intact`.

### Questions that the owner has since settled

The documents allow these, or are silent, but each could mislead.

1. **A gap in parentheses inside square brackets leaves its word whole.** README.md names this limit.
   `mi[(c.10)]us` and `mi[(---)]us` are 4/4 `intact`, at `100%`, though `mi[(?)]us` is a fragment.
   `mi[ (---) ]us` lists `mi` and `us`, both `intact`.
2. **A unit after an estimate is taken as restored letters.** `locus⏎[c. 3 lines]⏎mimi` has one lost line
   of width `c.8`, and gets `c.52%`, though the width of those lines is unknown. `[c. 5 letters]` has a
   width of `c.12`.
3. **A slip that runs across a space cuts its word in two,** as the ticket on braces asked.
   `the{atri the}atri` is read as `the atri`, and lists each half as 7/7 `corrected`, but not `theatri`.
4. **Some spaces inside one word divide it.** `co( )s( )`, an abbreviation that's left unexpanded, lists
   `co` and `s` as `intact`. `mi+ + +us` lists `mi+` and `+us`, each 2/3 `mostly`, though `mi. . .us` is
   one word. Dots in groups, as in `mi[..... .....]us`, give two words too.
5. **An apostrophe with no space after it joins two words.** `ἐπ’αὐτοῦ` is one word, 7/7 `intact`, so
   `αὐτοῦ` isn't listed.
6. **Some dots beside a gap aren't counted.** `mi[... c.5]us` is 4/c.9, though `mi[...][c.5]us` is 4/c.12.
   And the last dot of `locus [...].` is a full stop, though NOTES.md has one only after a word.
7. **A numeral such as `Ⅷ` (U+2167) is one letter.** `Ⅷ[I]` is 1/2 `partly`, and `VIII[I]` is 4/5 `mostly`.
