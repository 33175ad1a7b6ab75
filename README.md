# leiden

Reads inscriptions that are edited by the Leiden conventions, and separates the letters that survive
from those that the editor supplied. It prints what each stone shows, a smooth reading text, and a
word list that grades each occurrence by how much of it survives.

Build it with `stet release -o out/leiden`, and then run:

    out/leiden examples/theater.txt
    out/leiden --only words examples/theater.txt
    echo 'loc(us) [mi]mi' | out/leiden --only stone
    out/leiden --totals examples/theater.txt

It takes any number of UTF-8 files, or standard input. `--only` takes `stone`, `reading` or `words`.
It exits with 1 for a fault in a text, 2 for a wrong option or an unreadable file, and 3 if its
output was lost. The input is held in memory, which takes about 100 times its size.

## An example

examples/theater.txt has two made-up editions:

    # Seat, row 5
    τόπος Εἰουδέων τῶν καὶ θεο-
    σ̣εβ[ίων ---]

    # Statue base
    [L(ucio) Aur]elio Aug(usti) lib(erto) panto-
    [mimo] tempoṛis [c.5]us
    - - - - - -

They're printed as:

    # Seat, row 5

    line  survive  width  stone
       1       22     22  ΤΟΠΟΣΕΙΟΥΔΕΩΝΤΩΝΚΑΙΘΕΟ
       2        3      ?  Σ̣ΕΒ[...][---]

    τόπος Εἰουδέων τῶν καὶ θεοσεβίων [---]

    # Statue base

    line  survive  width  stone
       1       15     19  [....]ELIOAVGLIBPANTO
       2       10   c.19  [....]TEMPOṚIS[c.5]VS
                0      ?  [---]

    Lucio Aurelio Augusti liberto pantomimo temporis [c.5]us [---]

    # Word list

    word       edited        survive  grade     line  inscription
    Augusti    Aug(usti)         3/3  intact       1  Statue base
    Aurelio    [Aur]elio         4/7  mostly       1  Statue base
    liberto    lib(erto)         3/3  intact       1  Statue base
    Lucio      [L(ucio)]         0/1  supplied     1  Statue base
    pantomimo  panto|[mimo]      5/9  mostly     1-2  Statue base
    temporis   tempoṛis          8/8  dotted       2  Statue base
    [c.5]us    [c.5]us         2/c.7  fragment     2  Statue base
    Εἰουδέων   Εἰουδέων          8/8  intact       1  Seat, row 5
    θεοσεβίων  θεο|σ̣εβ[ίων]      6/9  mostly     1-2  Seat, row 5
    καὶ        καὶ               3/3  intact       1  Seat, row 5
    τόπος      τόπος             5/5  intact       1  Seat, row 5
    τῶν        τῶν               3/3  intact       1  Seat, row 5

`survive` counts the letters that are still on the stone, and `width` those that were cut in the
line. In the word list, `4/7` is both numbers for one word, and `|` is a line end.

| Grade | Means |
|-|-|
| `intact` | Every letter is clear on the stone. |
| `dotted` | Every letter survives, but some are uncertain. |
| `corrected` | It would be `intact` or `dotted`, but has an omitted or surplus letter. |
| `erased` | It would be `intact` or `dotted`, and isn't `corrected`, but a surviving letter was erased. |
| `mostly` | More than half of the letters survive. |
| `partly` | Some survive, but no more than half. |
| `fragment` | Some survive, and the word touches a gap of estimated or unknown length. |
| `supplied` | No letter survives. |

## Totals

With `--totals`, each inscription's stone table ends in a row that adds up its lines, and gives the
surviving letters as a percentage of the width, rounded down. So `loc(us) [mi]mi` and then `Aure[li]`
gives:

     line  survive  width  stone
        1        5      7  LOC[..]MI
        2        4      6  AVRE[..]
    total        9     13  69%

If a line's width is an estimate, so are the total's width and percentage, as in `c.43` and `c.55%`.
If any is unknown, as it is for a row of lost lines, the total's width is `?`. For that, or a width of
0, the percentage is `-`. The option changes nothing with `--only reading` or `--only words`.

## Writing the input

Write one row for each line of the stone, with no line numbers. `# Title` starts an inscription.
Brackets may stay open across lines.

| Write | For | Survives | Width |
|-|-|-|-|
| `abc` | clear letters | yes | 1 each |
| `ạḅ` | uncertain letters | yes | 1 each |
| `[abc]` | restored letters | no | 1 each |
| `Aug(usti)`, `[Aug(usti)]`, `M(---)` | an abbreviation's expansion | no | none |
| `⟦abc⟧`, `〚abc〛` | erased letters that are still legible | yes | 1 each |
| `⟦[abc]⟧` | erased letters that are restored | no | 1 each |
| `<abc>`, `⟨abc⟩` | an omission: letters that were never cut | no | none |
| `{abc}` | surplus letters, which were cut by mistake | yes | 1 each |
| `[...]`, `[. . .]`, `[..3..]` | three lost letters | no | 3 |
| `[c.5]`, `[- ca. 5 -]` | about five lost letters | no | c.5 |
| `[---]`, `[- - -]`, `[-]`, `[…]`, `[c.?]`, `[c.(?)]` | a gap of unknown length | no | ? |
| `[]`, `[   ]`, `[?]`, `[ ? ]`, `[(?)]`, `[!]` | a gap of unknown length | no | ? |
| `mi[` at a line's end, `]orum` at its start | a gap of unknown length on that line | no | ? |
| `+++`, or dots outside brackets | traces that can't be read | no | 1 each |
| `------`, `------?` or `------ (?)` as a whole row | an unknown number of lost lines | no | ? |
| `the-`, `[the]-`, `[the-]`, `[the?-]` at a line's end | a word that goes on in the next line | | |
| `D·M`, `D· M·` | interpuncts | | none |
| `τόπος·` before a space or a line's end, if the last letter on its row is Greek | the editor's colon | | none |
| `vacat`, `vac.`, `(vac.)` | a space left blank | | none |
| `vacat c.5`, `vac. ca.?`, `(vac. c.3)` | a blank and its size | | none |
| `?`, `!`, `(sic)`, `(sic!)` | the editor's remarks | | none |

Each line's share of a pair of square brackets is taken by itself. If it's empty, or holds only spaces,
`?`, `!` and pairs of parentheses with nothing but those in them, it's read as `---`. So `loc[ ]us` is
the one fragment `loc[---]us`. The exception is a bracket that's still open after a hyphen: `[the-` and
then `]atro` is the whole word `theatro`.

Spaces between a square bracket and a gap inside it divide no words, even with remarks among them, so
`loc[ --- Aug]usti` and `[--- (?) ]ae` have the fragments `loc[---]` and `[---]ae`. Put the space
outside the bracket if the word is whole, as in `[---] mimi`.

A `(?)` between two parts of a gap is read as `?` is there, so `[-(?)-]` and `[..(?)..]` have no length,
and `[-c.5(?)-]` is `[c.5]`. One that follows the whole gap, as in `[...(?)]`, is only a remark. Any run
of `?` and `!` straight after a word acts as one `?` does, and the `edited` column keeps all of it.

A lone `-` that ends its row is refused if only `⟦`, `[` or `(` divide it from a word's letter, as in `mi[-`
and then `mus]`. **That's a limit:** the text can't show whether it's a hyphen or a gap. Write `mi-` and
then `[mus]` for one word, or `mi[---` for a gap. `mi[-]` and `mi [-` are gaps.

`vacat` or `vac.` in small letters is a blank, even by a gap or after a hyphen, unless another letter on
its own row, or a hyphen after it, is joined to it, as in `[re]vacat` or `vacat(io)`. **That's a limit:**
the text can't show whether `pri-` and then `vacat` is one word, so that's taken as a blank too, and the
hyphen has to be carried on by what follows. Where the stone has those letters, write `VACAT`.

`c.` or `ca.` with a number or `?` is a blank's size if only spaces are between them on the row, and the
report is then as for the blank alone. It's a gap in square brackets or an erasure, as in `vacat [c.5]`
or `[vacat c.5]`, and if dashes or dots go with it, as in `vacat c.5 ---`. That includes `vacat c.5.` and
`vacat c.5-`, so write `(vacat c.5).` for a full stop, and `(vacat c.5)-` for a hyphen.

An erasure's gaps are written as in square brackets, with the same rules for empty shares and spaces,
so `⟦ ⟧` is `⟦---⟧`. They're printed as gaps outside brackets are: `⟦---⟧` as `⟦[---]⟧`, and `⟦...⟧` as
`⟦+++⟧`. The stone shows each line's share of an erasure between `⟦` and `⟧`, unless it draws nothing.

An omission is in the reading text and the word, but isn't drawn. U+2329/U+232A and U+3008/U+3009 are
read as `< >` too. **That's a limit:** some editors mean a replaced letter by this mark, and the text
can't show which, so it's always read as an omission. Write a replacement as `{e}<i>`.

What's in braces is drawn and counted, and may divide words, but is left out of the reading text, the
`word` column and the sorting. A word whose letters are all in braces is listed as without them.

Brackets nest in this order, from the outermost: erasure, square brackets, either omission or surplus,
and parentheses. Any level may be skipped, and any closing form of a kind closes any opening form of
it. An omission or a surplus has to hold a letter, and can't hold a gap, a trace or lost lines.

The printer's ligatures `ﬀ ﬁ ﬂ ﬃ ﬄ ﬅ ﬆ` (U+FB00 to U+FB06) are read as `ff fi fl ffi ffl st st`, and are
printed that way everywhere but in titles. One with a dot or an accent is refused, since that could be
on any of its letters. A fault's column counts a ligature once, as it was typed.

Accents, apostrophes and the punctuation `. , ; :` are read too. Any other mark, such as `[[abc]]`,
`<a=B>`, `/` or an underline, is refused with its row and column.

## Readings that could mislead

These are accepted with no warning, though an editor may mean something else. `⏎` is a line end.

| This | Is read as | Write instead |
|-|-|-|
| a row that begins `#⁷` | a title, so its words aren't listed and the stone becomes two | `+` for the unreadable letter |
| `[c. 3 lines]`, `[c. 5 letters]` | a gap and a restored word, on one line | `------` as a row, `[c.5]` |
| `mi[(c.10)]us`, `mi[(---)]us` | an expansion, so the word is `intact` | `mi[c.10]us`, `mi[---]us` |
| `v.`, `vv`, `Vacat` or `uacat` for a blank | surviving letters | `vac.` |
| `[vac.?]` or `(------)` for a lost line | no width, so the stone can get `100%` | `[------]` |
| `mi[...(?)]us` | exactly three lost letters | `mi[---]us` or `mi[c.3]us` |
| `[... c.5]`, `[...].` | `[c.5]`, and three letters with a full stop | `[...][c.5]`, `[....]` |
| `⟦Ge-⏎⟧ et` | the whole word `Ge` | `⟦Ge-⏎---⟧ et` |
| `locu(sic?)` | the word `locusic` | `locu(sic)?` |
| `mimi(vac.)locus`, `ἐπ’αὐτοῦ` | one word | a space between the words |
| `the{atri the}atri` | `the atri` | `theatri {theatri}` |
| `co( )s( )`, `mi+ + +us`, `mi[... ...]us` | several words | `co(---)s(---)`, `mi+++us`, `mi[......]us` |
| letters that are struck through | clear letters | `⟦abc⟧` |
| `Ⅷ` as one character | one letter | `VIII` |

## What's proved, and what's tested

The rules below are proved for every inscription that's accepted, from its rows to its counts, grades
and spellings. They have two limits in common:

- Some characters can be read in two ways, as a dot may be a full stop or a lost letter. The rules hold
  for the reading that the program chose. That it chose rightly is only tested.
- A gap in parentheses, as in `M(---)`, is taken as part of an expansion, even if it fills a line. It
  changes no width, grade or total, and the rules about those leave it out.

Reading the text:

- Each character is read once, as part of a mark that may be written that way. Only the spaces at a
  row's ends, and a `?` or `(?)` that ends a row of bare dashes, are skipped. So no unknown sign gets
  through, unless it's a combining mark on a letter, such as a strike-through. That passes as an accent.
- The seven ligatures are spelled out first, so none of them is left to be read as one letter.
- What's taken as a blank's size has `c.` or `ca.`, and no dash, trace or other dot. It adds no width.
- A gap has an exact length only if it's a row of dots or `+` signs, which are counted, or a number
  with nothing but dots and spaces. It's an estimate only if `c.` or `ca.` comes before its number,
  with dashes on both sides or on neither. Any other gap has no length.
- Square brackets or an erasure that hold nothing on a line, or only spaces, `?`, `!` and parentheses
  around those, are a gap of unknown length there. The exception is a bracket that's still open from a
  hyphen on the line before.
- A `-` is a hyphen if it follows a word, a `+` or any closing bracket, and has only closing brackets
  after it on its row. So is one that follows a dot and ends its row. No other is, and a line end with
  no hyphen always divides words. The exception is a `-` after a dash, a dot or a digit with a `(?)`,
  as in `[-(?)-]`, where the choice between a hyphen and a gap is only tested. A row that ends in
  `..(?)-` is proved to have a hyphen.
- Nothing divides a word between its hyphen and its next letter or gap, unless a square bracket or
  an erasure is open at the line end. That's checked on every inscription, and one that breaks it is
  refused.
- Spaces between a gap and the square bracket or erasure around it never divide words, even with
  remarks among them, as in `loc[ (?) ---]` or `loc⟦ [---]⟧`.
- Any other space divides words, unless it's inside a gap, between a bracketed gap and a line's start
  or end, or by a hyphen with no letter or gap between.
- The brackets pair up, and nest only in the order above. Each omission and surplus holds a letter and
  no gap. A letter is taken as erased, restored, omitted, surplus or expanded just when it's inside
  such brackets, however many lines they span.

Counting:

- Each line and each word is counted once, from its own letters and gaps. The surviving letters of
  the lines add up to those of the words.
- The letters that are counted as surviving, or chosen for the picture of the stone, are exactly
  those outside square brackets, omissions and parentheses. Nothing in an omission is chosen.
- A width is the sum of the letters and gaps outside parentheses and omissions, so those add nothing.
- A width is unknown just when it includes a gap of unknown length, and its cell then shows `?`.
  Otherwise it's an estimate just when it includes an estimated gap.
- Each letter is in exactly one word, which runs from one dividing space, interpunct or punctuation
  mark to the next, whatever brackets are in it. A word with no gap or apostrophe is spelled with all
  of its letters outside braces, in order, or with those inside if it has no others.
- Apart from spaces, the reading text has just the letters, gaps, apostrophes and punctuation outside
  braces, in order. So it never has a surplus letter.
- A word's counts give the grade in the table above. A word is never `intact` if it has a restored,
  dotted or lost letter outside parentheses, though `Aug[(usti)]` is. One with an omitted, surplus or
  surviving erased letter is never `intact` or `dotted`.
- A word that touches a square bracket or an erasure's is never `intact`, `dotted`, `corrected` or
  `erased` if a gap is the nearest thing inside the bracket on that line, apart from spaces and remarks.

Totals:

- A total's surviving letters and its width are the sums of those of the lines above it. Its width is
  unknown just when a line's is, and otherwise it's an estimate just when a line's is.
- A percentage is rounded down, and has `c.` before it just when the width does. It reads `100%` just
  when the width is exact, above 0, and equal to the surviving letters.
- A gap of unknown length on any line makes the total's width `?` and its percentage `-`. The only
  other total with no percentage is one of width 0.

These jobs are only tested:

- Accepting a well-written text, and giving the right message and place for a fault.
- Telling which characters are letters, accents, apostrophes or spaces, and reading a letter's
  spelling, dot or underline.
- Choosing between two readings of the same characters: a full stop or a lost letter, a `?` or `(?)`
  that's a remark or part of a gap, a Greek colon or an interpunct, and whether `vacat`, `vac.`,
  `(sic)`, `(sic!)` or `c.` is made of ordinary letters. So it's only tested that the letters of a blank
  or a remark stay out of the counts and the words.
- Deciding where a written gap begins and ends, reading the number in `[c.5]` or `[..5..]`, and
  refusing a bare number such as `[3]`.
- Telling a blank's size from a gap, and reading a `(?)` in a gap just as a `?`.
- Which letters each ligature stands for, and refusing one that has a dot or an accent.
- Refusing a dash that could be a hyphen or a gap.
- Joining a hyphenated word whose bracket stays open over the line end, if the next line begins with
  a remark or a blank.
- Splitting a file into inscriptions and rows, numbering the lines, and telling which rows stand for
  an unknown number of lost lines. Once found, such a row is proved never to be in parentheses.
- Drawing the stone and its erasures, the spaces and the form of the gaps in the reading text, the
  `edited` and `line` columns, and spelling a word that has a gap or an apostrophe.
- Putting the tables and the reading texts together, sorting and printing them, and the options and
  exit codes.

The tests have examples, and compare the whole report, with and without totals, with a simple model on
generated inscriptions, which have many spellings of each gap, and traces, interpuncts, punctuation,
blanks and remarks, in every kind of bracket. They also compare erasures with square brackets, empty
brackets with `[---]`, padded gaps with bare ones, divided words with whole ones, `vacat` with
`(vac.)`, sized blanks with plain ones, ligatures with their letters, `(?)` in a gap or a run of `?`
and `!` on a word with one `?`, `(sic!)` with `(!)` and `------?` with `------`. They put stray marks
in generated texts, and run jumbled input and a corpus of 20,000 inscriptions.
Sums and indexes are checked at run time where they aren't proved, so it's only tested that no input
makes the program panic.
