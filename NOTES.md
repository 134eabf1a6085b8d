# Notes

## Rules that must always hold
1. If what I type is true of the two people, it's accepted, whichever of their relationships it
   names. If the tree doesn't show it, it isn't.
2. A cousin's degree and removal come from the exact number of generations from each of us up to
   an ancestor we share.
3. A missing parent never makes two people half siblings, or full ones. An unknown or unidentified
   parent never counts as proof that two children's parents differ.
4. The tree lights up the people that my answer describes, and nobody else.
5. With or without counts, the lines on the screen never join people who aren't joined in the
   family.
6. Nobody is their own ancestor, or has more than two parents. A file that says so is refused.
7. Every question can be answered from the tree. In a round, and for anyone I pick, the quiz's own
   answer is true and would be accepted. It reports no connection only if there's no path, and never
   says that we're unrelated.
8. What the quiz says about my answer is true of the whole answer that I typed.
9. If a file loads, the children that it lists together by birth are siblings in the quiz.
10. The star for two ways takes two real, different ways that my answers fit.
11. My own questions never change the round's marks, misses, hints or named ways.
12. Two identified people never look alike in one chart or sentence.
13. An everyday word comes after the chain, never in its place. A hint never gives it away, and
    teaching it never changes how an answer is judged.
14. Invisible characters and extra spaces in a name never change who's related to whom.

## Other rules
These are the ones that neither SPEC.md nor README.md gives.

### Reading an answer
- An answer that's as loose as "ancestor", or has a number over 999, gets advice and isn't a miss.
- Two terms make a chain if a possessive, a space, a hyphen or "of" joins them. "&" means "and". With
  any other mark or small word between them, as in `aunt, cousin`, the answer can't be read. Nor can
  one that starts from the other person, as `her niece` does.
- "In-law" is too loose after `sons'` as well as `son's`, even with a mark between them. But
  `sons in law` and `son's by marriage` are read as son-in-law.
- A couple is the female and male forms of one term, on either side of "and". Its text stays when it
  gets advice. `maternal aunt and uncle` are a couple, and so are `great-aunt and great-uncle`.
  `great-aunt and uncle` and `mother and father-in-law` aren't, so a false answer with them is a miss.
- The last term of an answer stays dark until Enter, unless a hint was taken or the question is over.
  What's lit before then is the finished steps after the last "and" or "of". Only `'` and `’` finish
  a step, though Enter also reads `‘`, `´` and a backtick as apostrophes. A preview never costs the
  star.

### What an answer means
- A bare "cousin" means first cousin. A plain "sister" or "first cousin" covers half ones too, and
  those whose half or full is unknown.
- "Once removed" covers both the generation above and the one below, for step-cousins and cousins by
  marriage too.
- "Maternal" and "paternal" need one line that starts at that parent and fits the whole term, half
  or full included. For a double relative, one of the two lines is enough. "On my mother's side" can
  follow only a chain's first step, and "on her mother's side" a later one.
- "Double" needs the same counts up and down through two different pairs of siblings.
- A plain "aunt" or "uncle" covers the spouse of a parent's sibling, and a plain "niece" or "nephew"
  covers the child of a spouse's sibling. A spouse's aunt or a nephew's wife needs "by marriage" or
  "in-law".
- A chain is read literally, along recorded parents only. So your mother's daughter may be you, and
  `father's child` is a miss for a sister whose father is unknown. In-law and step terms are read as
  their chains, even where they reach you or your parent.
- Only these gaps in the records put an answer in doubt, and so spare a miss:
  - Half or full, where two siblings share one parent and another is unknown or unidentified.
  - Step or birth, unless the stepparent and both birth parents are identified. The quiz's own answer
    is then the chain alone, with no caveat.
  - A word that gives a sex, for someone whose sex isn't recorded.

### A round
- A round's questions are about blood relatives. One that the family has no example for is left out,
  and a family with none at all is refused. The search for relatives connected twice tries 3,000
  pairs.
- Answers and paths can reach an unidentified person, but no question is about them.
- A legend gets one try, and other questions get any number. After a wrong choice on a legend, or
  giving up on one, the heading is "✗ You missed this one."
- A legend is judged on the recorded lines. "Can't tell" is for a recorded connection whose half or
  full hangs on an unknown or unidentified parent. It never rests on more than the two closest ways,
  which are always drawn.
- Where two ways are asked for, any true answer makes the question right, and any two ways earn the
  star, even if the explanation doesn't list them. Ways differ if they have different generation
  counts or go through different siblings, and each has to lie along one chain's trail.
  - A term or chain that fits several ways names one that isn't named yet, and lights that one.
  - Repeating one, however it's spelled, names nothing new, and lights what it did before.
  - The order of the parts around "and" doesn't matter.
  - A way that an earlier answer named stays as it was shown.
  - A plain term names a half way only if it fits no other way by blood, though a chain may. A double
    term names both of its ways.
- A single term is explained by its count of generations. A longer answer, even while it's being
  typed, is explained by who is at each step, and each of its chains stops at the first "nobody".

### My own questions
- Once the round's question is over, picking its person asks my own question about them.
- Answers are followed however far they go. Explanations look six generations back from each of us,
  and if there's no way inside those, they give the ways that tie for the fewest links. A way's links
  are its generations up plus its generations down, so siblings are two links apart.
- On a path, partners who never married are joined only by a child.
- In a search and in `--me`, a year may be typed as `1812` or as it's written, and punctuation before
  a word of a name may be left out, so `jack` finds `John "Jack" Price`. Accents count. Unicode's
  hyphen and no-break hyphen start a word as `-` does, and dashes don't. A hyphen that's typed has to
  be in the name.
- The list and the refusal of `--me` give each person's ID too, and only their identified parents.

### The tree
- A hint lights a way by blood or a path, and only a way has generation counts. Each count is just
  above its person's name, or further up their own line if another couple's line crosses there.
- A long name is cut short, unless it would then look like another one on the tree.
- A large family is drawn in part. Where an answer describes more people than a chart of about 40
  can reach, the rest are counted under the tree.
- Someone with three partners, or who marries across generations, is drawn twice and marked `*`.

### Files
- A name is shown as it's compared, with no invisible characters and with single, plain spaces. In a
  text file, those count for nothing in the rest of the line too, as before a `?` or a `#`.
- GEDCOM names that differ only in case or spacing are the same full name. A namesake has the same
  year or ID on the tree as in sentences. It's the ID if the name with its year is someone's name.
- A birth date is the first DATE under a BIRT. ABT and the like count in any case.
- A GEDCOM couple who have two family records are married if either one counts as married.
- Only birth parents count. A GEDCOM parent is one unless an ADOP event names their family, or a
  PEDI, STAT, _FREL or _MREL line says adopted, foster, step, stepchild, sealing, guardian or
  disproven. If the child's record and the family's disagree, it's not a birth.
- A GEDCOM child who wasn't born to one partner, where the family leaves out the other, is listed
  there by birth only if a _FREL or _MREL line says birth or natural for that other. So a man's
  stepchildren are siblings through a wife who's left out only if the file says so.
- The children that a file lists are different people, even if one is unidentified.
- In a text file, someone with no children may be called Unknown, and is taken for a known person.
