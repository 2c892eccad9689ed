# Notes

## Open questions
SPEC.md is a short brief. These are the readings that the owner may want to overrule.
- **Does a citation that a proof doesn't use count toward a circle?** We say yes, since the brief says "never". Otherwise an unused line doesn't count against its theorem, even if it's wrong.
- **Which logic?** Classical natural deduction, in Fitch's style. The brief names no constant for falsehood, so a contradiction is written `A & ~A`.
- **Does a dispute suspend a theorem?** We say no. The line keeps the text that came first, and is checked by that, until a maintainer settles it.
- **Who may contribute?** Anyone may join and read, but only those whom a maintainer lets in may edit.
- **Should a stranger be able to join?** Today one can, and then reads every proof. They can also take a colleague's name or email address, or a lookalike in another script, so a maintainer has to ask someone which name is theirs before giving it a role. The alternative is to join by invitation.
- **What if a password is lost or stolen?** No route changes one, and changing `MAINTAINER_PASSWORD` doesn't either. Other members can be demoted and join again. A new `MAINTAINER_NAME` adds a second account like the first maintainer's, but neither can demote the other, so a stolen one keeps its rights. The alternative is a route to change a password, and a way for the operator to retire that account.
- **Should removing a theorem be harder?** Today it takes no version and can't be undone, so it also discards lines that the maintainer hasn't seen. If the name is then used again, a late insertion that names no line lands in the new theorem, and a late removal removes it. The alternative is to keep removed theorems, and never reuse a name.
- **Should a contributor have a quota?** Today there's none. One proof at every limit holds over 5 MB of formulas, so a contributor could fill the server's memory long before the 5,000th theorem.

## What must always hold
1. A theorem is marked proved only when every step that it depends on is valid, so nothing false is ever marked proved.
2. No line relies on an assumption from a block that has closed.
3. Theorems that cite each other in a circle are never marked proved.
4. A step is called wrong only for its own mistake, and not for one that it rests on.
5. My citations keep pointing at the lines that I meant, wherever those are moved.
6. Nobody overwrites a rewrite that they haven't seen. Only a maintainer settles competing ones.
7. An edit that was acknowledged is kept, and the verdicts that I read already reflect it.

## Other rules
- A proof's conclusion is its last line outside every block that is the statement, however it's spelled.
- A statement can't be edited, since other proofs rest on it. A maintainer can remove a theorem that no other cites, along with its disputes, and its name is then free.
- A wrong step is saved and shown as wrong. But an edit that names a line or cites a theorem that doesn't exist gets 409, as when it was removed meanwhile. An edit to a theorem that doesn't exist gets 404.
- Where a rule cites two lines, or two blocks, they may come in either order.
- Insertions and moves never compete. They take effect in the order that they arrive, so of two moves of one line, the later wins.
- A rewrite replaces the whole wording. A late one that says what the line or a rival already does is accepted, and changes nothing. A late one competes even with its author's own earlier rewrite.
- A rewrite can't turn an assumption into a step, or a step into an assumption.
- A line can't be removed if it's disputed, has changed since the given version, has lines in its block, or is cited by another line or that line's rival.
- A rival that cites a theorem which has since been removed can't win, even if another theorem has taken that name. Nor can a rival win while that would make its proof cite more than 50 theorems. Both are still shown as rivals.
- A member's name is whatever they chose on joining. One that looks like an email address is a name like any other, and isn't checked to be theirs.
- A maintainer can change the role of anyone who isn't a maintainer. Only a maintainer who was created from the settings can demote the others, and nobody can demote such a one. Accounts can't be deleted.
- Limits: 5,000 theorems; 1,000 lines and 50 cited theorems in a proof; 3 citations and 10 rivals for a line; 500 bytes in a formula. A theorem's name is up to 64 lower-case letters, digits and hyphens. An atom is an ASCII letter and then any letters, digits and underscores.
