# Reviews

`⏎` is a line end. Each input was piped into the built program, with `--totals`.

## 2027-01-08, at 32dbaed

### What was tried

- About 350 texts by hand, where gaps, hyphens, remarks, blanks, dots and the five kinds of brackets
  meet, and with odd Unicode.
- About 90,000 generated inscriptions, against a separate count of the surviving letters, the drawn
  letters and each total. All agreed. None of 300,000 jumbled texts made the program panic.
- The same file twice, a link, a folder, an empty file, one cut inside a character, a byte order mark,
  CR LF, a bracket left open between files, a full disk, and the program piped into itself.
- 120,000 inscriptions (11 MB) took 4 s and 1.1 GB. Rows of 100,000 repeated marks took under 1 s.

No fault was found in `--totals` itself. The three bugs are in reading the text, and are silent.

### Bugs, worst first

1. **The length of a blank is read as lost letters.**
   - Input: `locus vacat c.5 mimi`. `vac. ca. 5` and `(vac.) c.5` do the same.
   - Right: a width of 9 and `100%`, or else a refusal, as for `vac. 3`. This is how editors give the
     size of a blank, and the text has no square bracket or trace. NOTES.md says that a blank isn't a
     gap and adds no width. The owner has settled only `(vac. c.3)`, which adds none.
   - Got: the stone `LOCVS(vac.)[c.5]MIMI`, the reading `locus [c.5] mimi`, and the total
     `9  c.14  c.64%`. With `vac. ca.?`, it draws `[---]`, and the total is `9  ?  -`.

2. **A gap with `(?)` before its last dash takes in the next line's first word.**
   - Input: `mi[-(?)-]⏎locus`.
   - Right: the fragment `mi[---]`, and `locus` as 5/5 `intact`, as with `[-?-]` or `[- (?) -]`. The
     dash follows a gap and not a word, and it's read as a gap in `[-(?)-] locus`.
   - Got: one word, `mi[---]locus`, 7/? `fragment`, so `locus` isn't listed. `[-c.5(?)-]⏎locus` is
     joined too. On an inscription's last line, `[-(?)-]` is refused as a hyphen that no line follows.

3. **A full stop after `??` or `!?` becomes a gap of unknown length.**
   - Input: `locus??. et`, or `locus!?. et`.
   - Right: `locus. et`, with `locus` as 5/5 `intact` and the total `7  7  100%`, as for `locus?. et`
     and `locus?!. et`. NOTES.md says that a dot is a full stop after a word's `?` or `!`, if a space
     follows.
   - Got: `locus[---] et`, a 5/? `fragment`, and the total `7  ?  -`. Likewise, `locus?? ...us` is the
     one fragment `locus[---]us`, though `locus? ...us` is `locus` and `+++us`.

### For the owner to decide

The documents allow these, or are silent, but each could mislead. Settled readings aren't repeated.

1. **A row that begins with `#` is always a title, even with no space after it.** Some Greek databases
   write an unreadable letter as `#⁷`. In `locus⏎#⁷ιος μῖμος⏎καὶ`, the second line becomes a title, `μῖμος`
   isn't listed, and the stone becomes two, each at `100%`. Elsewhere in a row, `#` is refused.
2. **A broken stone can get `100%`.** `locus⏎[vac.?]` does, though the editor only guesses that the lost
   line was blank. So do `locus⏎(------)⏎mimi` and `M(arcus⏎………⏎a) locus`, whose second lines get a
   width of 0 because they're in parentheses. `------` or `[------]` in place of that `………` is refused.
3. **A hyphenated word can end at its hyphen while an erasure is open.** `⟦Ge-⏎⟧ et` lists `Ge` as 2/2
   `erased`, at `100%`, though the hyphen says that the word went on. `⟦Ge-⏎·tae⟧` and
   `⟦Ge-⏎vacat⏎tae⟧` list `Ge` and `tae` as two whole words. Without the erasure, both are refused.
4. **Near spellings of the editor's notes become words.** `locu(sic?)` is `locusic`, `intact`. `Vacat`,
   `uacat`, and `v.` or `vv` for a short blank, are counted as surviving letters.
5. **A blank doesn't divide words.** `mimi(vac.)locus` is `mimilocus`, 9/9 `intact`. And as README.md
   warns, `pri-⏎vacat et` has a blank, so it's listed as `priet`, `intact`.
6. **`(?)` doesn't take away the length of dots, though `?` does.** `mi[...(?)]us` is 4/7 `mostly`, and
   `mi[...?]us` is a 4/? `fragment`.
7. **Unknown combining marks pass as accents.** A name that's struck through with U+0336 is `intact`,
   though rule 6 in NOTES.md has unknown marks refused.
