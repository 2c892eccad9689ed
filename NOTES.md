# Notes

## Open questions
SPEC.md is a short brief. These are the readings that the owner may want to overrule.
- **Does a citation that a proof doesn't use count toward a circle?** We say yes, since the brief says "never". Otherwise an unused line doesn't count against its theorem, even if it's wrong.
- **Which logic?** Classical natural deduction, in Fitch's style. The brief names no constant for falsehood, so a contradiction is written `A & ~A`.
- **Does a dispute suspend a theorem?** We say no. The line keeps the text that came first, and is checked by that, until a maintainer settles it.
- **Who may contribute?** Anyone may join and read, but only those whom a maintainer lets in may edit.

## What must always hold
1. A theorem is marked proved only when every step that it depends on is valid, so nothing false is ever marked proved.
2. No line relies on an assumption from a block that has closed.
3. Theorems that cite each other in a circle are never marked proved.
4. A step is called wrong only for its own mistake, and not for one that it rests on.
5. My citations keep pointing at the lines that I meant, wherever those are moved.
6. Nobody overwrites a rewrite that they haven't seen. Only a maintainer settles competing ones.
7. An edit that was acknowledged is kept, and the verdicts that I read already reflect it.
