# Reviews

## 2027-01-08, at e15af0d
I played the built program on a terminal. I found four bugs, and no panic.

What I tried:
- About 4,000 questions of my own on 900 random families, typing back each chain and everyday word.
  All were accepted, and the words matched README.md. Random keys and resizes followed in each.
- 40 and 41 links, ties between paths, hyphens, long and CJK names, pasting, asking at the round's
  end, and the same seed twice.
- Files that were doubled, had other line endings, or recorded adoptions and unmarried couples.
- Families of up to 100,000 people, and a father with 900 partners.

### Bugs, worst first
**1. Typing the quiz's own answer, a distant cousin, freezes it for minutes.** This Python prints
a village of about 100,000 people, where 2% of children have an unknown or outside second parent.

    import random
    r = random.Random(1)
    for g in range(19):
        for c in range(5000):
            a = 2 * r.randrange(2500) if c else 0
            b = r.choice(["?", f"Out{g}n{c}"]) if r.random() < 0.02 else f"G{g}n{a + 1}"
            print(f"G{g}n{a} + {b}: G{g + 1}n{c}")
    print("G8n0 + G8n1: Far1")
    for g in range(1, 11): print(f"Far{g}: Far{g + 1}")

Save that as v.txt, run `tmp/main v.txt --me G19n0`, pick Far11 from `/`, and enter `tenth cousin`.
- Right: "Yes!" within seconds. Two Tabs give that same answer in under 0.1 s, and with 0 in place of
  0.02, typing it takes 1.4 s.
- Seen: "Yes!" after 150 s. Ctrl-C and Esc didn't end the wait. With 500 and 250 in place of 5000 and
  2500, which is 10,000 people, entering `12th cousin` takes 30 s, and `13th cousin` 42 s.

**2. A couple that a GEDCOM file says never married is married.** With each `;` as a new line:

    0 HEAD;0 @A@ INDI;1 NAME Al;1 SEX M;0 @B@ INDI;1 NAME Bea;1 SEX F;0 @C@ INDI;1 NAME Cy;0 @F@ FAM;1 HUSB @A@;1 WIFE @B@;1 CHIL @C@;1 _STAT Never Married;0 TRLR

Run it with `--me Al`, pick Bea, and enter `wife`.
- Right: a miss, as with `1 _NMR` there. NOTES.md says "a couple is married unless the file says that
  they never were".
- Seen: "✓ Yes! Bea is your wife." It's the same with `1 _STAT NOT MARRIED`, `1 MARR N`, and
  `1 MARR;2 TYPE Not married`. A mother's partner who's recorded so is taught as "your mother's
  husband, or stepfather."

**3. A stepfather whom the file records as one isn't accepted or taught.** In the same file, put
`2 _FREL Step;2 _MREL Natural` in place of the `_STAT` line. Run it with `--me Cy`, pick Al, and enter
`stepfather`.
- Right: accepted, and the quiz's own answer is "your mother's husband, or stepfather." SPEC.md
  accepts every true relationship. NOTES.md holds the word back because he could be the birth father,
  but this file says that he isn't.
- Seen: "The tree can't prove that. One of your parents is unknown, so the tie could be by birth."
  The quiz's own answer is just "your mother's husband."

**4. An exact name doesn't win in `--me` if the file has a no-break space in it.** Make the file with
`printf 'Al + Bea: John\xc2\xa0Price, John Price Jr\n'`, and run it with `--me "John Price"`.
- Right: you are John Price, as with a plain space. README.md says that an exact name wins, and
  NOTES.md that a no-break space is the same as a plain one.
- Seen: exit 1, "--me matches 2 people, so add more of the name, a year or an ID", though he has no
  more of any.

### For the owner to decide
I saw each of these. Most are deliberate, but could hurt a learner.
- **No step word where a birth parent is unknown,** though the ticket has no such exception. It's the
  open question in NOTES.md. It also holds back "stepsister" when both of my parents are known, as for
  Cy and Gwen in `Ann + Al: Cy`, `Ann + Ed` and `Ed + ?: Gwen (f)`.
- **Divorces and engagements are ignored, and now that's taught.** With `1 DIV Y`, or only `1 ENGA Y`,
  my mother's former husband or fiancé is "your mother's husband, or stepfather."
- **Some stand-in names prove half siblings,** which SPEC.md says that a missing parent never does.
  README.md warns of `Mr. /Smith/` and `___`. `@P.N. /Smith/`, `FNU /Smith/`, `Unknown1 /Smith/` and
  `/Smith/ Jr.` do it too.
- **In a text file, a doubled space in a name makes a second person, without a word.** With
  `Al + Bea: Cy, Jo  Ann` and `Jo Ann + Tom: Ed`, the quiz "records no connection" between Cy and his
  nephew Ed. A test asks for this, but neither README.md nor NOTES.md tells of it.
- **A GEDCOM child with a FAMC line, but no CHIL line in that family, loses the link without a word.**
  The quiz then "records no connection" to her brother. Such a file is faulty, but README.md says that
  one which would lose links is refused.
- **An ADOP event that names no family is ignored,** so the child's only recorded parents count as
  birth parents.
- **A closer way is left out if it's over six generations back on one side.** A first cousin 5 times
  removed (9 links) who's also a fifth cousin (12 links) is given only as a fifth cousin. Both are
  accepted.
- **`father's child` is a miss** for Kit's sister Lena in the harbour family, though her father is
  unknown and could be his. `full sister` there is only in doubt.
- **An apostrophe shows the answer for free.** Typing `first cousin'` names everyone that it means
  before Enter, and doesn't count as a hint.
- **A search needs the name's own kind of apostrophe or hyphen.** `o'brien` doesn't find O’Brien, and
  `smith-jones` doesn't find a Smith‑Jones who has a no-break hyphen.
