# Notes

## Open questions
- **When is a legend false?** Every tree runs out of parents somewhere, so almost any two people
  could be distant cousins through people that nobody recorded. The quiz judges only the recorded
  lines. "Can't tell" is for a recorded connection whose half or full hangs on a missing parent.
- **Is a bare "cousin" right for a second cousin?** Here it means first cousin, since degrees are
  what the quiz teaches.

## Rules that must always hold
1. If what I type is true of the two people, it's accepted, whichever of their relationships it
   names. If the tree doesn't show it, it isn't.
2. A cousin's degree and removal come from the exact number of generations from each of us up to
   an ancestor we share.
3. A missing parent never makes two people half siblings, or full ones.
4. The tree lights up the people that my answer describes, and nobody else.
5. The lines on the screen never join people who aren't joined in the family.
6. Nobody is their own ancestor, or has more than two parents. A file that says so is refused.
7. Every question can be answered from the tree, and the answer that the quiz gives is one that it
   would accept.
