# Reviews

## 2027-01-08, at e15af0d
I played the built program on a terminal. I found four bugs, and no panic.

What I tried:
- About 4,000 questions of my own on 900 random families, typing back each chain and everyday word.
  All were accepted, and the words matched README.md. Random keys and resizes followed in each.
- 40 and 41 links, ties between paths, hyphens, long and CJK names, pasting, asking at the round's
  end, and the same seed twice.
- Files that were doubled, had other line endings, or recorded adoptions and unmarried couples.
- Families of up to 100,000 people, and a father with 900 partners.

### Bugs, worst first
**1. Typing the quiz's own answer, a distant cousin, freezes it for minutes.** This Python prints
a village of about 100,000 people, where 2% of children have an unknown or outside second parent.

    import random
    r = random.Random(1)
    for g in range(19):
        for c in range(5000):
            a = 2 * r.randrange(2500) if c else 0
            b = r.choice(["?", f"Out{g}n{c}"]) if r.random() < 0.02 else f"G{g}n{a + 1}"
            print(f"G{g}n{a} + {b}: G{g + 1}n{c}")
    print("G8n0 + G8n1: Far1")
    for g in range(1, 11): print(f"Far{g}: Far{g + 1}")

Save that as v.txt, run `tmp/main v.txt --me G19n0`, pick Far11 from `/`, and enter `tenth cousin`.
- Right: "Yes!" within seconds. Two Tabs give that same answer in under 0.1 s, and with 0 in place of
  0.02, typing it takes 1.4 s.
- Seen: "Yes!" after 150 s. Ctrl-C and Esc didn't end the wait. With 500 and 250 in place of 5000 and
  2500, which is 10,000 people, entering `12th cousin` takes 30 s, and `13th cousin` 42 s.

**2. A couple that a GEDCOM file says never married is married.** With each `;` as a new line:

    0 HEAD;0 @A@ INDI;1 NAME Al;1 SEX M;0 @B@ INDI;1 NAME Bea;1 SEX F;0 @C@ INDI;1 NAME Cy;0 @F@ FAM;1 HUSB @A@;1 WIFE @B@;1 CHIL @C@;1 _STAT Never Married;0 TRLR

Run it with `--me Al`, pick Bea, and enter `wife`.
- Right: a miss, as with `1 _NMR` there. NOTES.md says "a couple is married unless the file says that
  they never were".
- Seen: "✓ Yes! Bea is your wife." It's the same with `1 _STAT NOT MARRIED`, `1 MARR N`, and
  `1 MARR;2 TYPE Not married`. A mother's partner who's recorded so is taught as "your mother's
  husband, or stepfather."

**3. A stepfather whom the file records as one isn't accepted or taught.** In the same file, put
`2 _FREL Step;2 _MREL Natural` in place of the `_STAT` line. Run it with `--me Cy`, pick Al, and enter
`stepfather`.
- Right: accepted, and the quiz's own answer is "your mother's husband, or stepfather." SPEC.md
  accepts every true relationship. NOTES.md holds the word back because he could be the birth father,
  but this file says that he isn't.
- Seen: "The tree can't prove that. One of your parents is unknown, so the tie could be by birth."
  The quiz's own answer is just "your mother's husband."

**4. An exact name doesn't win in `--me` if the file has a no-break space in it.** Make the file with
`printf 'Al + Bea: John\xc2\xa0Price, John Price Jr\n'`, and run it with `--me "John Price"`.
- Right: you are John Price, as with a plain space. README.md says that an exact name wins, and
  NOTES.md that a no-break space is the same as a plain one.
- Seen: exit 1, "--me matches 2 people, so add more of the name, a year or an ID", though he has no
  more of any.

### For the owner to decide
I saw each of these. Most are deliberate, but could hurt a learner.
- **No step word where a birth parent is unknown,** though the ticket has no such exception. It's the
  open question in NOTES.md. It also holds back "stepsister" when both of my parents are known, as for
  Cy and Gwen in `Ann + Al: Cy`, `Ann + Ed` and `Ed + ?: Gwen (f)`.
- **Divorces and engagements are ignored, and now that's taught.** With `1 DIV Y`, or only `1 ENGA Y`,
  my mother's former husband or fiancé is "your mother's husband, or stepfather."
- **Some stand-in names prove half siblings,** which SPEC.md says that a missing parent never does.
  README.md warns of `Mr. /Smith/` and `___`. `@P.N. /Smith/`, `FNU /Smith/`, `Unknown1 /Smith/` and
  `/Smith/ Jr.` do it too.
- **In a text file, a doubled space in a name makes a second person, without a word.** With
  `Al + Bea: Cy, Jo  Ann` and `Jo Ann + Tom: Ed`, the quiz "records no connection" between Cy and his
  nephew Ed. A test asks for this, but neither README.md nor NOTES.md tells of it.
- **A GEDCOM child with a FAMC line, but no CHIL line in that family, loses the link without a word.**
  The quiz then "records no connection" to her brother. Such a file is faulty, but README.md says that
  one which would lose links is refused.
- **An ADOP event that names no family is ignored,** so the child's only recorded parents count as
  birth parents.
- **A closer way is left out if it's over six generations back on one side.** A first cousin 5 times
  removed (9 links) who's also a fifth cousin (12 links) is given only as a fifth cousin. Both are
  accepted.
- **`father's child` is a miss** for Kit's sister Lena in the harbour family, though her father is
  unknown and could be his. `full sister` there is only in doubt.
- **An apostrophe shows the answer for free.** Typing `first cousin'` names everyone that it means
  before Enter, and doesn't count as a hint.
- **A search needs the name's own kind of apostrophe or hyphen.** `o'brien` doesn't find O’Brien, and
  `smith-jones` doesn't find a Smith‑Jones who has a no-break hyphen.

## 2027-01-08, second review, at 87cdc52
I looked at what the review above didn't: the round itself, the reading of answers, and the counts on
the tree. I found four more bugs, and no panic. I didn't try the four above again.

What I tried, on the built program:
- About 6,400 round questions on 500 random, intermarried GEDCOM families with missing and
  unidentified parents. A separate brute-force model chose the terms, chains, pairs of ways and
  judgments of legends. Every one got its star.
- The hints of 60 invented rounds, about 35 odd phrasings, long names, and a burst of keys.
- Joined, linked, empty and UTF-16 files, no terminal, signals, and a closed terminal.
- 200 generations, small inbred families, and a whole round on 100,000 people. The longest wait was
  12 s, to start on one parent's 3,000 children and 6,000 grandchildren.

### Bugs, worst first
**1. An invisible character in a text file makes full siblings half ones, without a word.** Joining
two files that were saved with a byte order mark puts one in the middle, as here:

    printf 'Al + Bea: Cy\n\xef\xbb\xbfAl + Bea: Di\n' > both.txt

Run it with `--me Cy`, and answer the question about Di.
- Right: `full sibling` is accepted and `half-sibling` is a miss, or else the file is refused. An
  editor shows the same name twice. README.md says that a name always means the same person, and rule
  13 in NOTES.md that two people never look alike.
- Seen: `full sibling` is a miss. `half-sibling` gets a star, with "The other parents differ: Al and
  Al", and the tree has `Al═╤═Bea═╤═Al`.
- A zero-width space, a left-to-right mark or a soft hyphen, which can come with a pasted name, splits
  a person too. With one after the first Cy in `Al + Bea: Cy, Di` and `Cy + Ed: Flo`, the quiz "records
  no connection" between Di and Flo.

**2. A generation count hides a crossing, so a child seems to hang from the wrong couple.** Run
`tmp/main families/harbour.txt --me Gus`, pick Hope from `/`, and press Tab.

                 Edie═╤═Walt  Otto═╤═Vera
           ╭──────────╊━━━━━━━━━━┓ ┃
           │          2     2━━━━1━┻━━━━1
    Hal═╤═Ann═╤═Ivo  Bob═╤═Sue  Carl═╤═Tess

- Right: Carl's line still crosses Otto and Vera's without joining it, as the guide's `─│─` shows.
  Rule 5 says that the lines never join people who aren't joined.
- Seen: Carl's 1 sits in their line just as Sue's and Tess's counts do, so he reads as their third
  child, and his wife's brother. A count hid a crossing in some hint of every round from `--seed 1` to
  `--seed 60`. In `--seed 3`, question 4, it makes Otto look like his wife Yara's brother.

**3. `son's in-law` is judged as `son-in-law`.** In the harbour family, enter `son's in-law` for Otto
with `--me Walt`, and for Bob with `--me Otto`.
- Right: Otto is the father-in-law of Walt's son, so the first is accepted, or gets advice as too
  loose. Otto has no son, so the second isn't accepted. That's rule 1, and NOTES.md says that a
  possessive makes a chain.
- Seen: the first is a miss, with "Your son-in-law would be Hal or Ivo", and so is `son's in-laws`.
  The second gets "✓ Yes! Bob is your son-in-law."

**4. Only half of the nieces and aunts by marriage count as nieces and aunts.** In the harbour family
with `--me Ann`, pick Meg, her nephew's wife, and enter `niece`.
- Right: accepted. NOTES.md says "Aunts, uncles, nieces and nephews include those by marriage", and
  the quiz itself says "✓ Yes! Meg is your niece by marriage." If it's meant, NOTES.md is wrong.
- Seen: a miss. It's the same with `--me Meg` and `aunt` for Ann, her husband's aunt. An uncle's wife
  is accepted as `aunt`.

### For the owner to decide
I saw each of these too.
- **Where two ways share a person, the second way's counts don't add up.** With
  `Al + Bea: Cy`, `Al + Di: Eve` and `Flo + Gil: Bea, Di`, Cy's hint for Eve says "2 down to Eve", but
  the tree counts 1 at Di and 1 again at Eve. Invented families have such half-sibling cousins too.
- **Two fathers prove half siblings, though the mother is missing.** With `Al (m) + ?: Cy`,
  `Bob (m) + ?: Cy` and `Al + Bea (f): Di (f)`, Di is Cy's half-sister, as "The other parents differ:
  Bob and Bea". Someone might write that for two candidate fathers.
- **One GEDCOM entry named Unknown, used as the father in two families, proves half siblings** of the
  two mothers' children. README.md says that they share him, but a text file is refused for this.
- **A full-width `？` in a text file is a known parent,** and proves half siblings.
- **`PEDI OTHER` with `PHRASE Stepchild`, and `STAT CHALLENGED`, count as birth,** so `father` is
  accepted. NOTES.md's list of words leaves both out.
- **A GEDCOM HUSB with no SEX line, or with `SEX m`, has no recorded sex,** so `father` is in doubt.
- **`twice cousin` and `2x cousin` are read as second cousin,** and are a miss for a double first cousin.
