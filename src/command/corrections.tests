// How the command prints erasures, omissions and surplus letters.
import server/scenarios
import ../main { printed, run }

test "the stone shows erasures, and the gaps in them" with scenarios {
  expected = """
    # stdin

    line  survive  width  stone
       1        0     10  [..]⟦[.....]⟧[...]
       2        0      ?  ⟦[---]⟧
       3        3      ?  LOC⟦[---]⟧⟦+++⟧
       4        2    c.7  ⟦[c.5]⟧⟦D·M⟧
       5        3      3  ⟦THE⟧
       6        4      4  ATRO
    """

  input = "[et] 〚[Getae]〛 [Aug(usto)]\n⟦------⟧\nloc⟦ ⟧ ⟦...⟧\n⟦[c.5]⟧ ⟦D·M⟧\n⟦the-\n⟧atro\n"
  expect run("--only stone", input) == printed(expected)
}

test "erased and omitted letters have grades of their own" with scenarios {
  expected = """
    word        edited         survive  grade      line  inscription
    Augustae    Aug(ust)⟦ae⟧       5/5  erased        1  stdin
    Domitiani   ⟦Dom<i>tiani⟧      8/8  corrected     1  stdin
    filio       ⟦[<f(ilio)>]⟧      0/0  supplied      2  stdin
    Getae       ⟦[Getae]⟧          0/5  supplied      2  stdin
    loc[---]us  loc⟦[---]⟧us       5/?  fragment      1  stdin
    Marci       ⟦[Marci]⟧          0/5  supplied      2  stdin
    Neronis     ⟦Ṇeronis⟧          7/7  erased        1  stdin
    scaenici    sca<e>ni[ci]       5/7  mostly        2  stdin
    """

  input =
    "⟦Ṇeronis⟧ ⟦Dom<i>tiani⟧ Aug(ust)⟦ae⟧ loc⟦ --- ⟧us\n⟦[Marci <f(ilio)> Getae]⟧ sca<e>ni[ci]\n"
  expect run("--only words", input) == printed(expected)
}

test "an erasure may span lines, and a cutter's slips are corrected" with scenarios {
  expected = """
    # Stage front

    line  survive  width  stone
       1        9      9  IMP⟦PSEPTI⟧
       2        8     11  ⟦MIOGẸ[...]⟧AVG
       3       15     15  PANTMIIMVSFECIT

    Imperatori Publio Septimio Getae Augusto pantomimus fecit.

    # Word list

    word        edited           survive  grade      line  inscription
    Augusto     Aug(usto)            3/3  intact        2  Stage front
    fecit       fecit                5/5  intact        3  Stage front
    Getae       ⟦Gẹ[tae]⟧            2/5  partly        2  Stage front
    Imperatori  Imp(eratori)         3/3  intact        1  Stage front
    pantomimus  pant<o>mi\{i}mus    10/10  corrected     3  Stage front
    Publio      ⟦P(ublio)⟧           1/1  erased        1  Stage front
    Septimio    ⟦Septi|mio⟧          8/8  erased      1-2  Stage front
    """

  input = "# Stage front\nImp(eratori) ⟦P(ublio) Septi-\nmio Gẹ[tae]⟧ Aug(usto)\npant<o>mi\{i}mus fecit.\n"
  expect run(input: input) == printed(expected)
}

test "surplus letters are counted, but only spelled if they're a whole word" with scenarios {
  expected = """
    # stdin

    line  survive  width  stone
       1       16     16  LOCVSLOCVSHARENA
       2        2      2  ME
       3        4      4  MORV

    locus et arena mimorum.

    # Word list

    word     edited           survive  grade      line  inscription
    arena    \{h}arena             6/6  corrected     1  stdin
    et       <et>                 0/0  supplied      1  stdin
    locus    locus                5/5  intact        1  stdin
    locus    \{locus}              5/5  corrected     1  stdin
    mimorum  m\{e}<i>|moru<m>      6/6  corrected   2-3  stdin
    """

  input = "locus \{locus} <et> \{h}arena\nm\{e}⟨i⟩-\nmoru<m>.\n"
  expect run(input: input) == printed(expected)
}

test "omissions and surplus may span lines" with scenarios {
  expected = """
    # stdin

    line  survive  width  stone
       1        5      5  ΤΟΠΟΣ
       2        4      4  ΜΙΜΙ
       3        8      8  ΜΙΜΩΝΚΑΙ
       4        3      3  ΤΩΝ

    τόπος τῶν νέων μίμων

    # Word list

    word   edited        survive  grade      line  inscription
    καὶ    \{καὶ}             3/3  corrected     3  stdin
    μίμων  μί\{μι|μι}μων      9/9  corrected   2-3  stdin
    νέων   <νέων>            0/0  supplied      2  stdin
    τόπος  τόπος             5/5  intact        1  stdin
    τῶν    <τῶν>             0/0  supplied      1  stdin
    τῶν    \{τῶν}             3/3  corrected     4  stdin
    """

  input = "τόπος <τῶν\nνέων> μί\{μι-\nμι}μων \{καὶ\nτῶν}\n"
  expect run(input: input) == printed(expected)
}
