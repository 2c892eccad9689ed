# Reviews

## 2027-01-07, at 5cff12a
**No bug found.**

### What I tried
All of it went through the built server.
- 105,000 random edits, with 60 kills and restarts. A checker that I wrote separately agreed on every line's status and numbering, every theorem's status, and each block's removal or refusal. Every proved theorem was true by its truth table, and no refusal changed anything. No valid `or_elim` or `not_elim` came up, so I tried those by hand, along with README.md's walkthrough.
- Odd formulas, member names, ids, versions, rival numbers, cursors and JSON. The 11th rival, the 51st cited theorem and the 5,001st theorem.
- Strangers, each role changing the others', a change of password, and a retirement. One idempotency key sent eight times at once, by another member, after a demotion and after a restart.
- 200 races of a block's removal with two rewrites, an insertion and the theorem's removal. A kill during four members' writes lost nothing that was acknowledged.
- A 1,000-line proof whose lines each cite ten long formulas for a derived rule, with 4,788 rivals, among 5,000 theorems. An edit took about 0.4 s, a read 0.2 s, and a restart 8 s.
- A data folder reached through a link works, and a second server on it is refused. A journal that lacks writes stops the start if the server had stopped cleanly. After a kill, one that's cut short starts without those writes, and logs only that it dropped an incomplete end.

### For the owner to decide
These are as README.md or NOTES.md describes, but could hurt someone. I saw each happen. The worst are first.
1. **A thief can outlast a retirement.** With the first maintainer's password, I made an accomplice a maintainer and changed the password. After the retirement, the accomplice gave the stolen account its role back, and it removed a proved theorem. README.md says to demote such maintainers, but no route lists them.
2. **Any stranger can join and read every proof,** under any free name. `prof.smith@uni.edu` was accepted, and so was `mо` with a Cyrillic `о`, beside the maintainer `mo`. Roles are given by name, so a maintainer could let in the wrong person.
3. **Nothing that's removed or rewritten can be got back.** One request by any contributor removes a block of colleagues' undisputed lines, and no route shows what they said.
4. **One stray line takes away a finished theorem's status, and that of all that rest on it.** `base` proved `A -> A`, and `use` cited it. Adding `A -> A` by `repeat` of nothing to the end of `base` made it `flawed` and `use` `waiting`, though the valid conclusion was still there. An unused line that cited `use` made both `circular`. Removing the line undoes it.
5. **Removing a theorem spoils a rival that cites it, with no warning.** The removal gets 204. Once the name is used again, choosing that rival gets 409 "the line cites a theorem that doesn't exist", though one of that name does. If its author sends it again, the maintainer sees two rivals that look the same, and only the second can win.
6. **A late insertion can land in another theorem.** After a theorem was removed and its name used for a different statement, an insertion at the end got 201 in the new one.
7. **NOTES.md's open question stands.** Removing a block that has a disputed line gets 409 `disputed` for a contributor, though the ticket says "whatever their status". A maintainer gets 204, and the rivals go with it.

Also, `not_intro` takes a block that ends in `~B & B`, as well as the `B & ~B` in README.md's table. That's sound, and a test asks for it.

## 2027-01-07, second review, at 614b191
**No bug found.** I looked where the review above didn't, and its seven points still await the owner.

### What I tried
All of it went through the built server. The largest data was loaded first by a throwaway build that makes many edits in one request.
- **Proofs with a known answer.** I generated proofs of 100 random tautologies, with 13,713 lines, among them 513 by `or_elim`, 1,844 by `not_elim` and 700 by `theorem`. They were spelled in mixed ways, inserted and moved in random order, and rewritten six lines at a time. Each came out proved. Spoiling one line then made just that line wrong, and just those that rest on it unsupported.
- **Upgrades.** Data folders from three earlier releases (634510b, cdd928b and f8c4cb5), both stopped and killed, kept their lines, rivals, statuses, tokens and idempotency keys. Sixty kills around the start of an upgrade lost nothing. Each older release then refused the data, and left it whole.
- **Several limits at once.** Nearly 5,000 theorems had ten premises and cited 50 others each, and a 1,000-line proof had ten rivals on all but two lines. An edit took at most 0.4 s, and a read 0.13 s. The deepest formulas, the most distinct atoms and a misfit on every line were no slower, and nor was a page of 200 large proofs.
- **A busy server.** Eight members edited that proof for 85 s while others read, and then I stopped the server. No edit or read was refused before the stop, and every acknowledged edit was kept. A login waited up to 5.5 s. The data folder grew from 260 MB to at least 1.2 GB before it shrank again.
- **Running out of room.** With memory full, a write got 507, while reads, removals, a change of password and a retirement still worked. When the journal couldn't grow, a write got 507, and writes went on once it could.
- Paging while theorems come and go, 60 reads of a large proof at once, requests still arriving at a demotion, misspelled and doubled fields, odd paths, and comments and control characters in formulas.

### More for the owner to decide
No rule forbids these, but they could hurt someone. I saw each happen.

8. **A settlement doesn't bind the loser.** A maintainer kept ann's line, and the theorem was proved. Bob then sent his rejected wording again at the new version, and got 200. The theorem became `flawed`, with no dispute for a maintainer to find. To anyone who reads it, it's an ordinary rewrite.
9. **A stranger at the same address can keep a member from logging in.** While I sent wrong passwords for `mo`, the right one got 429 from that address in eight tries of nine. It worked from another address, and so did the token that mo already had. That's the server library's way of slowing guesses. But behind a proxy everyone shares an address unless `STET_BEHIND_PROXY` is set, and README.md doesn't mention that setting.
10. **A line's `author` is whoever saved it last.** Bob sent ann's line back unchanged at its current version, and it was then shown as his.
