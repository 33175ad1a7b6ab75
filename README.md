# leiden

Reads inscriptions that are edited by the Leiden conventions, and separates the letters that survive
from those that the editor supplied. It prints what each stone shows, a smooth reading text, and a
word list that grades each occurrence by how much of it survives.

Build it with `stet release -o out/leiden`, and then run:

    out/leiden examples/theater.txt
    out/leiden --only words examples/theater.txt
    echo 'loc(us) [mi]mi' | out/leiden --only stone

It takes any number of UTF-8 files, or standard input. `--only` takes `stone`, `reading` or `words`.
It exits with 1 for a fault in a text, 2 for a wrong option or an unreadable file, and 3 if its
output was lost. The input is held in memory, which takes about 100 times its size.

## An example

examples/theater.txt has two made-up editions:

    # Seat, row 5
    τόπος Εἰουδέων τῶν καὶ θεο-
    σ̣εβ[ίων ---]

    # Statue base
    [L(ucio) Aur]elio Aug(usti) lib(erto) panto-
    [mimo] tempoṛis [c.5]us
    - - - - - -

They're printed as:

    # Seat, row 5

    line  survive  width  stone
       1       22     22  ΤΟΠΟΣΕΙΟΥΔΕΩΝΤΩΝΚΑΙΘΕΟ
       2        3      ?  Σ̣ΕΒ[...][---]

    τόπος Εἰουδέων τῶν καὶ θεοσεβίων [---]

    # Statue base

    line  survive  width  stone
       1       15     19  [....]ELIOAVGLIBPANTO
       2       10   c.19  [....]TEMPOṚIS[c.5]VS
                0      ?  [---]

    Lucio Aurelio Augusti liberto pantomimo temporis [c.5]us [---]

    # Word list

    word       edited        survive  grade     line  inscription
    Augusti    Aug(usti)         3/3  intact       1  Statue base
    Aurelio    [Aur]elio         4/7  mostly       1  Statue base
    liberto    lib(erto)         3/3  intact       1  Statue base
    Lucio      [L(ucio)]         0/1  supplied     1  Statue base
    pantomimo  panto|[mimo]      5/9  mostly     1-2  Statue base
    temporis   tempoṛis          8/8  dotted       2  Statue base
    [c.5]us    [c.5]us         2/c.7  fragment     2  Statue base
    Εἰουδέων   Εἰουδέων          8/8  intact       1  Seat, row 5
    θεοσεβίων  θεο|σ̣εβ[ίων]      6/9  mostly     1-2  Seat, row 5
    καὶ        καὶ               3/3  intact       1  Seat, row 5
    τόπος      τόπος             5/5  intact       1  Seat, row 5
    τῶν        τῶν               3/3  intact       1  Seat, row 5

`survive` counts the letters that are still on the stone, and `width` those that were cut in the
line. In the word list, `4/7` is both numbers for one word, and `|` is a line end.

| Grade | Means |
|-|-|
| `intact` | Every letter is clear on the stone. |
| `dotted` | Every letter survives, but some are uncertain. |
| `mostly` | More than half of the letters survive. |
| `partly` | Some survive, but no more than half. |
| `fragment` | Some survive, and the word touches a gap of estimated or unknown length. |
| `supplied` | No letter survives. |

## Writing the input

Write one row for each line of the stone, with no line numbers. `# Title` starts an inscription.
Brackets may stay open across lines.

| Write | For | Survives | Width |
|-|-|-|-|
| `abc` | clear letters | yes | 1 each |
| `ạḅ` | uncertain letters | yes | 1 each |
| `[abc]` | restored letters | no | 1 each |
| `Aug(usti)`, `[Aug(usti)]`, `M(---)` | an abbreviation's expansion | no | none |
| `[...]`, `[. . .]`, `[..3..]` | three lost letters | no | 3 |
| `[c.5]`, `[- ca. 5 -]` | about five lost letters | no | c.5 |
| `[---]`, `[- - -]`, `[-]`, `[…]` | a gap of unknown length | no | ? |
| `[]`, `[   ]`, `[?]`, `[ ? ]` | a gap of unknown length | no | ? |
| `mi[` at a line's end, `]orum` at its start | a gap of unknown length on that line | no | ? |
| `+++`, or dots outside brackets | traces that can't be read | no | 1 each |
| `------` as a whole row | an unknown number of lost lines | no | ? |
| `the-`, `[the]-`, `[the-]` at a line's end | a word that goes on in the next line | | |
| `D·M` | an interpunct | | none |
| `vacat`, `vac.`, `(vac.)` | a space left blank | | none |
| `?`, `!`, `(sic)` | the editor's remarks | | none |

Each line's share of a pair of square brackets is taken by itself. If it's empty, or holds only spaces
and question marks, it's read as `---`, so `loc[ ]us` is the one fragment `loc[---]us`. The exception
is a bracket that's still open after a hyphen: `[the-` and then `]atro` is the whole word `theatro`.

Accents, apostrophes and the punctuation `. , ; :` are read too. Any other mark, such as `⟦ ⟧`, `< >`,
`{ }`, `/` or an underline, is refused with its row and column.

## What's proved, and what's tested

The proofs start from a text that has been split into letters, gaps and brackets. These hold for
every such text:

- Its brackets are accepted just when they pair up, with no nesting but `[( )]`. Each letter is
  taken as restored or expanded just when it stands between such brackets, on whatever line.
- The letters that are counted as surviving, or chosen for the picture of the stone, are exactly
  those in no brackets.
- A width is the sum of the letters and gaps outside parentheses, so an expansion adds nothing.
- A width is unknown just when it includes a gap of unknown length, and is then written as `?`.
  Otherwise it's an estimate just when it includes an estimated gap.
- A gap that's written with no digits only has a length if it's a row of dots or `+` signs.
- Each letter is in exactly one word, which runs from one space, interpunct or punctuation mark to
  the next. No bracket or line end cuts it short.
- A word's counts give the grade in the table above, and a word is never `intact` if a letter of it
  is restored, dotted or lost.

The rest is only tested: splitting the text into those marks (which includes telling a hyphen from a
gap, finding the gap in empty square brackets, and putting a space at a line end that has no hyphen),
cutting it into lines, drawing the stone, the reading text, and spelling, sorting and printing the
word list. The tests have examples, a comparison of the whole report with a simple model on generated
inscriptions, another of empty brackets with `[---]`, jumbled input, and a corpus of 20,000
inscriptions. Sums and indexes are checked at run time where they aren't proved.
