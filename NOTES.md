# Notes

## What must always hold
1. A theorem is marked proved exactly when it's on no circle of citations, and some line outside every block states it and depends only on valid steps. So it's true in every row of the truth table where all of its premises are true.
2. No line relies on an assumption from a block that has closed.
3. A step rests on all that it cites, whether its rule is built in or derived, but is called wrong only for its own mistake.
4. My citations keep pointing at the lines that I meant, wherever those are moved.
5. Nobody overwrites a rewrite that they haven't seen. Only a maintainer settles competing ones, or removes a block that has a disputed line.
6. Sending a line back unchanged changes nothing.
7. An edit that was acknowledged is kept, and the verdicts that I read already reflect it.
8. A block is removed whole, and every line outside it keeps its id, wording, version, order and depth. A refused removal changes nothing.
9. Removing a theorem never discards a change that the maintainer hadn't seen, and never spoils a line or a rival in another proof.
10. Once I've changed my password, neither the old one nor any earlier token gets anyone in.
11. A retired first maintainer can change no proof and no role until given a role again, and a retirement always leaves a maintainer who can demote the others.

## Other rules

### Checking a proof
- The logic is classical natural deduction, in Fitch's style. There's no constant for falsehood, so a contradiction is written `A & ~A`.
- A line matches the statement or a premise however it's spelled, but an instance of one won't do.
- A theorem's premises may repeat or contradict each other, and its proof needn't use them all. A line by `premise` is an ordinary step.
- Where a built-in rule cites two lines, or two blocks, they may come in either order.
- A line that doesn't fit the theorem that it cites is wrong, whether or not that theorem is proved.
- A citation that's out of reach is reported ahead of a step that doesn't fit. If a right step cites both an unproved theorem and a line that isn't valid, its `rests_on` names the theorem.
- A citation that a proof doesn't use counts toward a circle, but a rival's doesn't. A circular theorem's conclusion is chosen as any other's is.

### Editing a proof
- A wrong step is saved and shown as wrong. But an edit that names a line or cites a theorem that doesn't exist gets 409, as when it was removed meanwhile. An edit to a theorem that doesn't exist gets 404.
- Insertions and moves never compete. They take effect in the order that they arrive, so of two moves of one line, the later wins.
- A rewrite replaces the whole wording, but can't turn an assumption into a step, or a step into an assumption.
- A late rewrite that says what the line or a rival already does is accepted, and changes nothing. Any other competes, even with its author's own earlier rewrite.
- A rewrite from a version that the line has never had gets 409 `unknown_version`, even if it sends the line back unchanged.
- A dispute doesn't suspend a theorem. The line keeps the text that came first, and is checked by that, until a maintainer settles it.
- A rival can't win while that would make its proof cite more than 50 theorems. Older data may have a rival whose theorem was removed. That one can never win, even if another theorem has taken the name, and it holds up no removal. Both kinds are still shown as rivals.
- A new rival and a settlement raise a theorem's version as any edit does, and so does a move that leaves the line where it was. Removing a whole block raises it by one. A change to another theorem never does, even if it gives this one a new status.

### Removing lines and theorems
- A removal with no version, or one below 1, gets 400.
- A single line can't be removed if it's disputed, has changed since the given version, has lines in its block, or is cited by another line or that line's rival.
- A block can be removed whoever wrote its lines and whether or not they're valid, and it may be empty. Its assumption counts as one of its lines. A refusal is the first of these that applies: `out_of_date`, `unknown_line`, `not_a_block` if the line isn't an assumption, `line_is_cited` and `disputed`.
- A theorem is removed along with its disputes. A refusal is `out_of_date` ahead of `theorem_is_cited`.
- A removed theorem's name may be used again. The new theorem starts above every version that the name has had. A late insertion that names no line may land in it, where it's checked like any other.

### Members
- A member's name is whatever they chose on joining. It isn't checked to be theirs, even if it looks like a colleague's name or an email address. Accounts can't be deleted.
- A member who changes their password keeps their name and role. A wrong old password gets 403, and a new one that joining would refuse gets 400. So does a new one that's the same as the old, which would otherwise go on working. None of those changes anything.
- A maintainer can change the role of anyone who isn't a maintainer. Only a first maintainer can demote the others, and no member can demote such a one.
- A retired first maintainer who is given a role again has just that role's rights. A start that creates nobody changes nobody.

### Limits
- There may be 5,000 theorems, each with 10 premises. A proof may have 1,000 lines and cite 50 theorems. Contributors have no quota.
- A line may have 10 rivals. It may have 3 citations, or 10 if it cites a theorem, or none for `assume` and `premise`. A line with too many is told its own rule's limit.
- A formula has up to 500 bytes, and an atom is an ASCII letter and then any letters, digits and underscores. A theorem's name is 1 to 64 lower-case letters, digits and hyphens.
- A page of the list has 50 theorems, unless its `limit` is another number from 1 to 200.
