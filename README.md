# leiden

Editors of ancient inscriptions use the Leiden conventions to show what they have supplied. They put
restored letters in square brackets, expand abbreviations in parentheses, and set a dot under an
uncertain letter. This command reads such editions, and separates the letters that survive from the
editor's. It prints what each stone shows, a smooth reading text, and a word list that grades each
occurrence of a word by how much of it survives.

## Running it

The file examples/theater.txt has two made-up editions:

    # Seat, row 5
    τόπος Εἰουδέων τῶν καὶ θεο-
    σ̣εβ[ίων ---]

    # Statue base
    [L(ucio) Aur]elio Aug(usti) lib(erto) panto-
    [mimo] tempoṛis [c.5]us
    - - - - - -

Build the program, and run it on that file:

    stet release -o out/leiden
    out/leiden examples/theater.txt

It prints this report:

    # Seat, row 5

    line  survive  width  stone
       1       22     22  ΤΟΠΟΣΕΙΟΥΔΕΩΝΤΩΝΚΑΙΘΕΟ
       2        3      ?  Σ̣ΕΒ[...][---]

    τόπος Εἰουδέων τῶν καὶ θεοσεβίων [---]

    # Statue base

    line  survive  width  stone
       1       15     19  [....]ELIOAVGLIBPANTO
       2       10   c.19  [....]TEMPOṚIS[c.5]VS
                0      ?  [---]

    Lucio Aurelio Augusti liberto pantomimo temporis [c.5]us [---]

    # Word list

    word       edited        survive  grade     line  inscription
    Augusti    Aug(usti)         3/3  intact       1  Statue base
    Aurelio    [Aur]elio         4/7  mostly       1  Statue base
    liberto    lib(erto)         3/3  intact       1  Statue base
    Lucio      [L(ucio)]         0/1  supplied     1  Statue base
    pantomimo  panto|[mimo]      5/9  mostly     1-2  Statue base
    temporis   tempoṛis          8/8  dotted       2  Statue base
    [c.5]us    [c.5]us         2/c.7  fragment     2  Statue base
    Εἰουδέων   Εἰουδέων          8/8  intact       1  Seat, row 5
    θεοσεβίων  θεο|σ̣εβ[ίων]      6/9  mostly     1-2  Seat, row 5
    καὶ        καὶ               3/3  intact       1  Seat, row 5
    τόπος      τόπος             5/5  intact       1  Seat, row 5
    τῶν        τῶν               3/3  intact       1  Seat, row 5

The column `survive` counts the letters that are still on the stone, and `width` counts those that were
cut in the line. A width is marked `c.` if it's an estimate, and is `?` if nobody knows it. In the word
list, `4/7` gives both numbers for one word, and `|` is a line end.

| Grade | Means |
|-|-|
| `intact` | Every letter is clear on the stone. |
| `dotted` | Every letter survives, but some are uncertain. |
| `corrected` | It would be `intact` or `dotted`, but has an omitted or surplus letter. |
| `erased` | It would be `intact` or `dotted`, and isn't `corrected`, but a surviving letter was erased. |
| `mostly` | More than half of the letters survive. |
| `partly` | Some survive, but no more than half. |
| `fragment` | Some survive, and the word touches a gap of estimated or unknown length. |
| `supplied` | No letter survives. |

The command reads any number of UTF-8 files, or standard input if you name none. To print just one part
of the report, add `--only stone`, `--only reading` or `--only words`. To end each stone's table with its
sums and the percentage that survives, add `--totals`:

    $ printf 'loc(us) [mi]mi\nAure[li]\n' | out/leiden --only stone --totals
    # stdin

     line  survive  width  stone
        1        5      7  LOC[..]MI
        2        4      6  AVRE[..]
    total        9     13  69%

If any inscription has a fault, the command prints no report. It gives the row and column of one fault
in each such inscription, and exits with 1. It exits with 2 for a wrong option or an unreadable file,
and with 3 if its output was lost.

## Writing the input

Write one row for each line of the stone, with no line numbers. A row such as `# Title` starts an
inscription. Brackets may stay open across lines.

| Write | For | Survives | Width |
|-|-|-|-|
| `abc` | clear letters | yes | 1 each |
| `ạḅ` | uncertain letters | yes | 1 each |
| `[abc]` | restored letters | no | 1 each |
| `Aug(usti)`, `M(---)` | an abbreviation's expansion | no | none |
| `⟦abc⟧` | erased letters that are still legible | yes | 1 each |
| `<abc>` | omitted letters, which were never cut | no | none |
| `{abc}` | surplus letters, which were cut by mistake | yes | 1 each |
| `[...]`, `[..3..]` | a gap of three letters | no | 3 |
| `[c.5]` | a gap of about five letters | no | c.5 |
| `[---]`, `[ ]` | a gap of unknown length | no | ? |
| `------` as a whole row | an unknown number of lost lines | no | ? |
| `+++`, or dots outside brackets | traces that can't be read | no | 1 each |
| `the-` at a line's end | a word that goes on in the next line | | |
| `D·M` | an interpunct | | none |
| `vacat`, `vac.`, `(vac. c.3)` | a space left blank, with or without its size | | none |
| `?`, `!`, `(sic)`, `(sic!)` | the editor's remarks | | none |

Accents, apostrophes and the punctuation `. , ; :` are read too. A word that touches a gap's bracket is
taken to run into the gap, so put a space outside the bracket if it's whole, as in `[---] mimi`.

Brackets nest in this order, from the outermost: an erasure, square brackets, either an omission or a
surplus, and parentheses. Any level may be skipped. NOTES.md has the rarer spellings and the finer
rules.

## Limits

- Any other mark, such as `[[abc]]`, `<a=B>`, `/` or an underline, is refused.
- Some editors mean a replaced letter by `<i>`, but it's always read as an omission. Write a
  replacement as `{e}<i>`.
- A row that ends like `mi[-` is refused, since the dash could be a hyphen or a gap. Write `mi-` and then
  `[mus]` for one word, or `mi[---` for a gap.
- The text can't show whether `pri-` and then `vacat` is one word, so that `vacat` is taken as a blank,
  and the word goes on with what follows it. Where the stone has those letters, write `VACAT`.
- The input is held in memory, which takes about 100 times its size.

## Readings that could mislead

These are accepted with no warning, though an editor may mean something else. `⏎` is a line end.

| This | Is read as | Write instead |
|-|-|-|
| a row that begins `#⁷` | a title, so its words aren't listed and the stone becomes two | `+` for the unreadable letter |
| `[c. 3 lines]`, `[c. 5 letters]` | a gap and a restored word, on one line | `------` as a row, `[c.5]` |
| `mi[(c.10)]us`, `mi[(---)]us` | an expansion, so the word is `intact` | `mi[c.10]us`, `mi[---]us` |
| `v.`, `vv`, `Vacat` or `uacat` for a blank | surviving letters | `vac.` |
| `[vac.?]` or `(------)` for a lost line | no width, so the stone can get `100%` | `[------]` |
| `mi[...(?)]us` | exactly three lost letters | `mi[---]us` or `mi[c.3]us` |
| `[... c.5]`, `[...].` | `[c.5]`, and three letters with a full stop | `[...][c.5]`, `[....]` |
| `[...]` for a gap of any length | exactly three lost letters | `[---]` |
| `vacat c.5.`, `vacat c.5-` | a blank and then a gap, with no full stop or hyphen | `(vacat c.5).`, `(vacat c.5)-` |
| `⟦Ge-⏎⟧ et` | the whole word `Ge` | `⟦Ge-⏎---⟧ et` |
| `locu(sic?)` | the word `locusic` | `locu(sic)?` |
| `mimi(vac.)locus`, `ἐπ’αὐτοῦ` | one word | a space between the words |
| `the{atri the}atri` | `the atri` | `theatri {theatri}` |
| `co( )s( )`, `mi+ + +us`, `mi[... ...]us` | several words | `co(---)s(---)`, `mi+++us`, `mi[......]us` |
| letters that are struck through | clear letters | `⟦abc⟧` |
| `Ⅷ` as one character | one letter | `VIII` |

## What's proved, and what's only tested

These promises are proved for every inscription that the program accepts:

- **A restored letter is never counted as surviving.** The surviving letters are exactly those outside
  square brackets, omissions and parentheses, however many lines the brackets span.
- **An expanded abbreviation adds no width.** A width is the sum of the letters and gaps outside
  parentheses and omissions.
- **A word is listed whole, whatever brackets or line ends divide it.** Each letter is in exactly one
  word, which runs from one dividing space, interpunct or punctuation mark to the next. A line end
  divides words just when it has no hyphen.
- **A gap of unknown length never acquires a number.** The width of its line, its word and its total is
  `?`, and that total has no percentage.

These further rules are proved too:

- A word's counts give the grade in the table above. A word with a restored, dotted or lost letter
  outside parentheses is never `intact`. Spaces inside a square bracket or an erasure never hide a gap
  from the word that touches the bracket, as in `loc[ ---]`.
- The surviving letters of an inscription's lines add up to those of its words, and to its total. A
  percentage is rounded down, so `100%` means that the width is exact and all of it survives.
- Apart from spaces, the reading text has just the letters, gaps, apostrophes and punctuation outside
  braces, in order.
- The brackets pair up, and nest in the order above. No unknown sign gets through, unless it's a
  combining mark on a letter, which passes as an accent. No ligature such as `ﬁ` counts as one letter.
- A gap has an exact length only if it's written with nothing but dots, `+` signs or a number, and is an
  estimate only if it has `c.` or `ca.`. Square brackets or an erasure that hold nothing on a line are a
  gap of unknown length there, unless they're still open from a hyphen on the line before.
- A `-` is a hyphen if it follows a word and has only closing brackets after it on its row. So is the
  last dash of a row that ends in `.-` or `..(?)-`. For any other `-` after a dash, a dot or a digit with
  a `(?)`, as in `[-(?)-]`, the choice between a hyphen and a gap is only tested.

One rule is checked on every inscription, which is refused if it breaks it. Nothing may divide a word
between its hyphen and its next letter or gap, unless a square bracket or an erasure is open at the line
end.

The proofs have two limits. Where characters can be read in two ways, the rules hold for the reading
that the program chose. And a gap in parentheses, as in `M(---)`, is a part of an expansion even if it
fills a line, so the rules on widths, grades and totals leave it out.

These jobs are only tested:

- Choosing between two readings, such as a full stop or a lost letter, a remark or a part of a gap, a
  blank's size or a gap, a Greek colon or an interpunct, and `vacat`, `(sic)` or `c.` as the editor's
  words or as ordinary letters.
- Telling which characters are letters, accents and spaces, and reading a letter's dot or a ligature's
  letters.
- Finding where a written gap begins and ends, and reading its number.
- Joining a hyphenated word whose bracket stays open, if the next line begins with a remark or a blank.
- Splitting a file into inscriptions, and numbering their lines.
- Accepting a well-written text, refusing an unclear dash or number, and giving the right message and
  place for a fault.
- Drawing the stone, spacing the reading text, writing out gaps, spelling a word that has a gap or an
  apostrophe, and filling the `edited` and `line` columns.
- Sorting and printing the report, the options and exit codes, and that no input makes the program panic.

The tests compare the whole report with a simple model on generated inscriptions, and compare different
spellings of the same text. They also run worked examples, jumbled input and a corpus of 20,000
inscriptions. To check everything, run `stet prove --thorough` and then
`stet test --thorough --scripts`.
