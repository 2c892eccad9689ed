# Notes

## What must always hold
1. A theorem is marked proved only when every step that it depends on is valid. So it's true in every row of the truth table where all of its premises are true.
2. No line relies on an assumption from a block that has closed.
3. Theorems that cite each other in a circle are never marked proved.
4. A step is called wrong only for its own mistake, and not for one that it rests on.
5. My citations keep pointing at the lines that I meant, wherever those are moved.
6. Nobody overwrites a rewrite that they haven't seen. Only a maintainer settles competing ones, or removes a block that has a disputed line.
7. An edit that was acknowledged is kept, and the verdicts that I read already reflect it.
8. Removing a theorem never discards a change that the maintainer hadn't seen.
9. Once I've changed my password, neither the old one nor any earlier token gets anyone in.
10. A retired first maintainer can change no proof and no role until given a role again, and a retirement always leaves a maintainer who can demote the others.
11. A step that uses a derived rule rests on all that it cites, just as one that uses a built-in rule does.
12. A block is removed whole or not at all, and a refused removal changes nothing.
13. When a block is removed, every line outside it keeps its id, wording, version, order and depth.
14. A theorem that's on no circle is proved exactly when some valid line outside every block states it.
15. Removing a theorem never spoils a line or a rival in another proof.
16. Sending a line back unchanged changes nothing.

## Other rules
- The logic is classical natural deduction, in Fitch's style. There's no constant for falsehood, so a contradiction is written `A & ~A`.
- A citation that a proof doesn't use counts toward a circle, but a rival's doesn't. Otherwise an unused line doesn't count against its theorem, even if it's wrong.
- A dispute doesn't suspend a theorem. The line keeps the text that came first, and is checked by that, until a maintainer settles it.
- A proof's conclusion is one of its lines outside every block that is the statement, however it's spelled. A circular theorem's is chosen as any other's is.
- A theorem's premises may repeat or contradict each other, and its proof needn't use them all. A line by `premise` is an ordinary step, and is wrong unless its formula is one of them, however it's spelled. An instance of one won't do.
- A line that cites a theorem needs one citation for each premise, in their order, though with exactly two either order will do. A block from A to B counts as `A -> B`. One choice of a formula for each atom has to fit every premise and the statement. Otherwise the line is wrong, whether or not the theorem is proved.
- A citation that's out of reach is reported ahead of a step that doesn't fit. If a right step cites both an unproved theorem and a line that isn't valid, its `rests_on` names the theorem.
- A statement and its premises can't be edited, since other proofs rest on them. A maintainer can remove a theorem that no line or rival in another proof cites, along with its disputes, and its name may then be used again. A late insertion that names no line may land in the new theorem, where it's checked like any other.
- A theorem's version rises with each insertion, move, change of wording, new rival, settlement and removal of a line in its proof, even a move that leaves the line where it was. Removing a whole block raises it by one. Nothing else changes it, even if a change to another theorem gives it a new status. A theorem under a name that was used before starts above every version that the name has had.
- Removing a theorem at any version but its current one gets 409 `out_of_date`, ahead of `theorem_is_cited`. With no version, or one below 1, it gets 400.
- A wrong step is saved and shown as wrong. But an edit that names a line or cites a theorem that doesn't exist gets 409, as when it was removed meanwhile. An edit to a theorem that doesn't exist gets 404.
- Where a rule cites two lines, or two blocks, they may come in either order.
- Insertions and moves never compete. They take effect in the order that they arrive, so of two moves of one line, the later wins.
- A rewrite replaces the whole wording. A late one that says what the line or a rival already does is accepted, and changes nothing. A late one competes even with its author's own earlier rewrite.
- A rewrite from a version that the line has never had gets 409 `unknown_version`, even if it sends the line back unchanged.
- A rewrite can't turn an assumption into a step, or a step into an assumption.
- A single line can't be removed if it's disputed, has changed since the given version, has lines in its block, or is cited by another line or that line's rival.
- Removing a block takes out its assumption and every line inside it, whoever wrote them and whether or not they're valid. The block may be empty. With no version, or one below 1, the removal gets 400. Otherwise it gets 409 for the first of these that applies: `out_of_date` at any version but the theorem's current one, `unknown_line`, `not_a_block` if the line isn't an assumption, `line_is_cited` if a line outside the block or that line's rival cites one of its lines, and `disputed` if one of its lines is disputed and the caller isn't a maintainer. The assumption counts as one of its lines.
- An earlier release's data may have a rival whose theorem was removed. It can't win, even if another theorem has taken that name, and it holds up no removal. Nor can a rival win while that would make its proof cite more than 50 theorems. Both are still shown as rivals.
- Anyone may join and read. Only those whom a maintainer lets in may edit, and they have no quota.
- A member's name is whatever they chose on joining. It isn't checked to be theirs, even if it looks like a colleague's name or an email address.
- Any member can change their password, and keeps their name and role. A wrong old password gets 403, and a new one that joining would refuse gets 400. So does a new one that's the same as the old, which would otherwise go on working. None of those changes anything.
- A maintainer can change the role of anyone who isn't a maintainer. Only a first maintainer, who was created from the settings, can demote the others, and no member can demote such a one. Accounts can't be deleted.
- A start that creates a first maintainer retires each earlier one who still outranks the other maintainers, and makes them a reader. Given a role again, they have just that role's rights. A start that creates nobody changes nobody.
- Limits: 5,000 theorems; 1,000 lines and 50 cited theorems in a proof; 10 premises for a theorem; 10 rivals for a line, and 3 citations, or 10 if it cites a theorem, or none for `assume` and `premise`; 500 bytes in a formula. A line with too many citations is told its own rule's limit. A theorem's name is up to 64 lower-case letters, digits and hyphens. An atom is an ASCII letter and then any letters, digits and underscores.
