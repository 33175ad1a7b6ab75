# Notes

## Open questions about the spec

- **Does a dotted letter survive?** Something of it is on the stone, so it's counted as surviving.
  A word that has one is never graded `intact`.
- **Is `[...]` three letters, or a gap of unknown length?** Three, as in the Leiden conventions.
  Some publishers mean any length by it, and their texts need `[---]` in its place.
- **Is `ab[---]cd` one word, or the ends of two?** The editor's spacing decides, so it's listed as
  one fragment, with no length.

## Rules that must always hold

1. A restored letter is never counted as surviving, or shown as being on the stone, however many
   lines its brackets span.
2. An expanded abbreviation adds no width to the stone's line.
3. A word that brackets or a line end divide is listed whole, and each occurrence is listed once.
4. A gap of unknown length never acquires a number, and nor does the line or the word that it's in.
5. A word's grade never makes it look better preserved than it is.
6. A text whose brackets don't pair up, or that has a mark which the program doesn't know, is
   refused with the place of the fault. It's never guessed at.
