#!/bin/sh
# Runs a corpus of 20,000 inscriptions through the built program, and then a few extreme shapes.
set -eu

repeat() { awk -v count="$1" -v text="$2" 'BEGIN { while (count-- > 0) printf "%s", text }'; }

expect_equal() {
  [ "$2" = "$3" ] || { echo "$1: expected '$3', but got '$2'"; exit 1; }
}

repeat 20000 '# Seat\n[L(ucio) Aur]elio panto-\n[mimo] τόπος [---]\n' > corpus
"$PROGRAM" corpus > out
expect_equal corpus "$(grep -c '^pantomimo  *panto|\[mimo\]  *5/9  *mostly  *1-2  Seat$' out)" 20000

repeat 100000 'lo[cus] m(imi) ' > one_line
"$PROGRAM" --only stone one_line > out
expect_equal 'one long line' "$(awk 'NR == 4 { print $2, $3 }' out)" '300000 600000'

{ printf '['; repeat 100000 'a-\n'; printf ']b'; } > one_word
"$PROGRAM" --only words one_word > out
expect_equal 'one long word' "$(awk 'NR == 2 { print $3, $5 }' out)" '1/100001 1-100001'

{ printf 'a['; repeat 100000 ' ?'; repeat 100000 '\n?'; printf ']b'; } > one_gap
"$PROGRAM" --only words one_gap > out
expect_equal 'one long gap' "$(grep -c ' 1/?  *fragment ' out)" 2

# Looking for the edges of vacat, or for dots after a question mark, mustn't take quadratic time.
{ repeat 100000 '?'; printf vacat; repeat 100000 '(?)'; repeat 100000 ' ?vac? ?'; printf ' a'; } > remarks
"$PROGRAM" --only stone remarks > out
expect_equal 'many remarks' "$(awk 'NR == 4 { print $2, $3 }' out)" '1 1'

# Nor must looking for the padding by a hyphen or a gap.
{ printf a; repeat 100000 ' (?) (sic)-\n'; printf '[ '; repeat 100000 '(?) '; echo '--- ]b'; } > padded
"$PROGRAM" --only words padded > out
expect_equal 'much padding' "$(awk 'NR > 1 { print $1, $3, $4 }' out)" 'a[---]b 2/? fragment'

# Nor must looking for what's joined to a blank, or for the last letter before a raised dot.
{ repeat 100000 'vac.'; repeat 100000 '(sic!)[](sic)vacat'; repeat 100000 '(sic)'; printf ' τ'; repeat 100000 '+· '; } > blanks
"$PROGRAM" --only stone blanks > out
expect_equal 'many blanks' "$(awk 'NR == 4 { print $2, $3 }' out)" '1 ?'
expect_equal 'many colons' "$(grep -c '·' out || true)" 0

{ printf 'a['; repeat 100000 ' (?) !'; printf ']b\n'; repeat 100000 '- '; printf '(?)\nc'; } > doubts
"$PROGRAM" --only words doubts > out
expect_equal 'many doubts' "$(awk 'NR > 1 { printf "%s %s %s;", $1, $4, $5 }' out)" 'a[---]b fragment 1;c intact 2;'

# The other rows mustn't be padded to the length of the long word.
{ repeat 20000 a; repeat 20000 ' b'; } > uneven
"$PROGRAM" --only words uneven > out
[ "$(wc -c < out)" -lt 2000000 ] || { echo 'uneven words: the list is too large'; exit 1; }

repeat 20000 '# Stage\n⟦P(ublio) Septi-\nmio Ge[tae]⟧ pant<o>mi{i}mus\n' > erased
"$PROGRAM" erased > out
expect_equal 'erased words' "$(grep -c '^Septimio  *⟦Septi|mio⟧  *8/8  *erased ' out)" 20000
expect_equal 'corrected words' "$(grep -c '^pantomimus .* 10/10  *corrected ' out)" 20000

{ printf '⟦<'; repeat 100000 'a-\n'; printf '>{'; repeat 100000 'b-\n'; printf '}⟧c'; } > slips
"$PROGRAM" --only words slips > out
expect_equal 'long slips' "$(awk 'NR == 2 { print length($1), $3, $4 }' out)" '100001 100001/100001 corrected'

{ printf 'a⟦'; repeat 100000 ' (?)'; repeat 100000 '[ --- ]'; repeat 100000 '(?) '; printf '⟧b'; } > erased_gaps
"$PROGRAM" erased_gaps > out
expect_equal 'many erased gaps' "$(grep -c ' 2/?  *fragment ' out)" 1

"$PROGRAM" --totals --only stone corpus erased > out
expect_equal 'unknown totals' "$(grep -c '^total  *14  *?  -$' out)" 20000
expect_equal 'known totals' "$(grep -c '^total  *21  *24  87%$' out)" 20000

repeat 100000 'a[..4294967295..]\n' > wide_lines
"$PROGRAM" --totals --only stone wide_lines > out
expect_equal 'a very wide total' "$(awk 'END { print $2, $3, $4 }' out)" '100000 429496729600000 0%'

repeat 100000 'ﬁ[ﬄ] vacat c.5 (vac. ca.(?)) ' > sized_blanks
"$PROGRAM" --totals --only stone sized_blanks > out
expect_equal 'many sizes and ligatures' "$(awk 'END { print $2, $3, $4 }' out)" '200000 500000 40%'

# Looking past the queries in a gap, after one or on a word mustn't take quadratic time.
{ printf 'a['; repeat 100000 '-(?)'; printf -- '-]\nb[.'; repeat 100000 ' (?)'; printf '] c'; repeat 100000 '!?'; printf '. d'; } > queries
"$PROGRAM" --only words queries > out
expect_equal 'many queries' "$(awk 'NR > 1 { printf "%s %s;", $1, $3 }' out)" 'a[---] 1/?;b[.] 1/2;c 1/1;d 1/1;'
