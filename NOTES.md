# Notes

## Open questions
- **Should `son's by marriage` be too loose, as `son's in-law` is?** It's still read as son-in-law,
  since only "in-law" was named, and other answers are to be judged as before.

## Rules that must always hold
1. If what I type is true of the two people, it's accepted, whichever of their relationships it
   names. If the tree doesn't show it, it isn't.
2. A cousin's degree and removal come from the exact number of generations from each of us up to
   an ancestor we share.
3. A missing parent never makes two people half siblings, or full ones. An unknown or unidentified
   parent never counts as proof that two children's parents differ.
4. The tree lights up the people that my answer describes, and nobody else.
5. With or without counts, the lines on the screen never join people who aren't joined in the
   family.
6. Nobody is their own ancestor, or has more than two parents. A file that says so is refused.
7. Every question can be answered from the tree, and the answer that the quiz gives is one that it
   would accept.
8. What the quiz says about my answer is true of the whole answer that I typed.
9. If a file loads, the children that it lists together by birth are siblings in the quiz.
10. The star for two ways takes two real, different ways that my answers fit.
11. For anyone I pick, the quiz's own answer is true and would be accepted. It reports no connection
    only if there's no path, and never says that we're unrelated.
12. My own questions never change the round's marks, misses, hints or named ways.
13. Two identified people never look alike in one chart or sentence.
14. An everyday word comes after the chain, never in its place, and a hint never gives it away.
15. Teaching a word never changes how an answer is judged.
16. Invisible characters and extra spaces in a name never change who's related to whom.

## Other rules
- A plain "sister" or "first cousin" covers half ones too, and those whose half or full is unknown.
- A bare "cousin" means first cousin.
- A chain follows only recorded parents, so `father's child` is a miss for a sister whose father is
  unknown.
- An answer that reaches the person along recorded lines is neither accepted nor a miss if it hangs
  on one of these doubts. No other gap in the records spares a miss.
  - Half or full, where two siblings share one parent and another is unknown or unidentified.
  - Step or birth, where the child has an unknown or unidentified parent, or the stepparent is
    unidentified.
  - A word that gives a sex, for someone whose sex isn't recorded.
- An answer isn't a miss if it can't be read, is as loose as "ancestor", or has a number over 999.
- "In-law" is too loose after `son's` or `sons'`, even with a mark between them. With no apostrophe,
  `sons in law` is still a son-in-law.
- Two terms make a chain if a possessive, a space, a hyphen or "of" joins them. "&" means "and". With
  any other mark or small word between them, as in `aunt, cousin`, the answer can't be read. Nor can
  one that starts from the other person, as `her niece` does.
- An answer that would be a miss gets advice in its place, and its text stays, if "and" stands
  between the female and male forms of one term. `maternal aunt and uncle` are such a couple, and
  so are `great-aunt and great-uncle`. `great-aunt and uncle` are two different terms, as are
  `mother and father-in-law`, so a false answer with them is a miss.
- "On my mother's side" can follow only a chain's first step, and "on her mother's side" a later one.
- A legend is judged on the recorded lines. "Can't tell" is for a recorded connection whose half or
  full hangs on an unknown or unidentified parent. It never rests on more than the two closest ways,
  which are always drawn.
- "Once removed" covers both the generation above and the one below, for step-cousins and cousins by
  marriage too.
- "Maternal" and "paternal" need one line that starts at that parent and fits the whole term, half
  or full included. For a double relative, one of the two lines is enough.
- "Double" needs the same counts up and down through two different pairs of siblings.
- A plain "aunt" or "uncle" covers the spouse of a parent's sibling, and a plain "niece" or "nephew"
  covers the child of a spouse's sibling. A spouse's aunt or a nephew's wife needs "by marriage" or
  "in-law".
- A chain is read literally, so your mother's daughter may be you. Terms by marriage, such as
  in-law and step terms, are read as their chains, even where they reach you or your parent.
- A parent's spouse is proved to be a stepparent only if that spouse and both birth parents are
  identified.
- Where two ways are asked for, any true answer makes the question right. The star takes two ways.
  Any two will do, even if the explanation doesn't list them. Ways differ if they have different
  generation counts or go through different siblings, and each has to lie along one chain's trail.
- There, a term or chain that fits several ways names one that isn't named yet, and lights that one.
  - Repeating one, however it's spelled, names nothing new, and lights what it did before.
  - The order of the parts around "and" doesn't matter.
  - A way that an earlier answer named stays as it was shown.
  - A plain term names a half way only if it fits no other way by blood, though a chain may. A double
    term names both of its ways.
- A legend gets one try. Other questions get any number.
- After a wrong choice on a legend, or giving up on one, the heading is "✗ You missed this one."
- The last term of an answer stays dark until Enter, unless a hint was taken or the question is over.
  What's lit before then is the finished steps after the last "and" or "of". A preview never costs
  the star.
- A single term is explained by its count of generations. A longer answer, even while it's being
  typed, is explained by who is at each step, and each of its chains stops at the first "nobody".
- A round's questions are about blood relatives. One that the family has no example for is left out,
  and a family with none at all is refused. The search for relatives connected twice tries 3,000
  pairs.
- Explanations look six generations back. If my own question has no way inside those, it gives the
  ways that tie for the fewest links, however far back. Answers are followed however far they go.
- If every way by blood has over 40 links, my own question gives the shortest path. We're too far
  apart to draw only if that has over 40 too.
- A way's links are its generations up plus its generations down, so siblings are two links apart.
- A path may go through unidentified people. Partners who never married are joined only by a child.
- A path whose whole chain is a parent, child or sibling in law, or a step one, gets that word too.
  A step word is left out if it's in doubt: both birth parents have to be identified, for the
  stepchild or for each stepsibling. The chain then comes alone, with no caveat, even if a GEDCOM
  file marks the parent as a step one.
- A generation count is just above its person's name. If another couple's line crosses there, it's
  further up that person's own line.
- A hint lights a path, as it does a way by blood, but a path has no generation counts on it.
- Once the round's question is over, picking its person asks my own question about them.
- A birth date is the first DATE under a BIRT. ABT and the like count in any case.
- GEDCOM names that differ only in case or spacing are the same full name. A namesake has the same
  year or ID on the tree as in sentences. It's the ID if the name with its year is someone's name.
- A name is shown as it's compared, with no invisible characters and with single, plain spaces. In a
  text file, those count for nothing in the rest of the line too, as before a `?` or a `#`.
- The tree cuts a long name short, unless it would then look like another one there.
- In a search, a year may be typed as `1812` or as it's written, and punctuation before a word of a
  name may be left out, so `jack` finds `John "Jack" Price`. Accents count.
- In a search and in `--me`, a word of a name also starts after a hyphen. Unicode's hyphen and
  no-break hyphen count, and dashes don't. A hyphen that's typed has to be in the name.
- The list and the refusal of `--me` give each person's ID too, and only their identified parents.
- A large family is drawn in part. Where an answer describes more people than a chart of about 40
  can reach, the rest are counted under the tree.
- Someone with three partners, or who marries across generations, is drawn twice and marked `*`.
- A GEDCOM couple who have two family records are married if either one counts as married.
- Only birth parents count. A GEDCOM parent is one unless an ADOP event, or a PEDI, STAT, _FREL or
  _MREL line, says adopted, foster, step, stepchild, sealing, guardian or disproven.
- A GEDCOM child who wasn't born to one partner, where the family leaves out the other, is listed
  there by birth only if a _FREL or _MREL line says birth or natural for that other. So a man's
  stepchildren are siblings through a wife who's left out only if the file says so.
- The children that a file lists are different people, even if one is unidentified.
- Only the names that README.md calls unknown are. `Mr. /Smith/`, `N. N.`, `Living`, `Private` and a
  text file's `___` are known people, and can prove half siblings.
- Answers can reach an unidentified person, but no question is about them.
- In a text file, someone with no children may be called Unknown, and is taken for a known person.
