# Reviews

## 2027-01-07, at 5cff12a
**No bug found.**

### What I tried
All of it went through the built server.
- 105,000 random edits, with 60 kills and restarts. A checker that I wrote separately agreed on every line's status and numbering, every theorem's status, and each block's removal or refusal. Every proved theorem was true by its truth table, and no refusal changed anything. No valid `or_elim` or `not_elim` came up, so I tried those by hand, along with README.md's walkthrough.
- Odd formulas, member names, ids, versions, rival numbers, cursors and JSON. The 11th rival, the 51st cited theorem and the 5,001st theorem.
- Strangers, each role changing the others', a change of password, and a retirement. One idempotency key sent eight times at once, by another member, after a demotion and after a restart.
- 200 races of a block's removal with two rewrites, an insertion and the theorem's removal. A kill during four members' writes lost nothing that was acknowledged.
- A 1,000-line proof whose lines each cite ten long formulas for a derived rule, with 4,788 rivals, among 5,000 theorems. An edit took about 0.4 s, a read 0.2 s, and a restart 8 s.
- A data folder reached through a link works, and a second server on it is refused. A journal that lacks writes stops the start if the server had stopped cleanly. After a kill, one that's cut short starts without those writes, and logs only that it dropped an incomplete end.

### For the owner to decide
These are as README.md or NOTES.md describes, but could hurt someone. I saw each happen. The worst are first.
1. **A thief can outlast a retirement.** With the first maintainer's password, I made an accomplice a maintainer and changed the password. After the retirement, the accomplice gave the stolen account its role back, and it removed a proved theorem. README.md says to demote such maintainers, but no route lists them.
2. **Any stranger can join and read every proof,** under any free name. `prof.smith@uni.edu` was accepted, and so was `mо` with a Cyrillic `о`, beside the maintainer `mo`. Roles are given by name, so a maintainer could let in the wrong person.
3. **Nothing that's removed or rewritten can be got back.** One request by any contributor removes a block of colleagues' undisputed lines, and no route shows what they said.
4. **One stray line takes away a finished theorem's status, and that of all that rest on it.** `base` proved `A -> A`, and `use` cited it. Adding `A -> A` by `repeat` of nothing to the end of `base` made it `flawed` and `use` `waiting`, though the valid conclusion was still there. An unused line that cited `use` made both `circular`. Removing the line undoes it.
5. **Removing a theorem spoils a rival that cites it, with no warning.** The removal gets 204. Once the name is used again, choosing that rival gets 409 "the line cites a theorem that doesn't exist", though one of that name does. If its author sends it again, the maintainer sees two rivals that look the same, and only the second can win.
6. **A late insertion can land in another theorem.** After a theorem was removed and its name used for a different statement, an insertion at the end got 201 in the new one.
7. **NOTES.md's open question stands.** Removing a block that has a disputed line gets 409 `disputed` for a contributor, though the ticket says "whatever their status". A maintainer gets 204, and the rivals go with it.

Also, `not_intro` takes a block that ends in `~B & B`, as well as the `B & ~B` in README.md's table. That's sound, and a test asks for it.
