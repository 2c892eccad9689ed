# Jointly edited logic proofs

This is an HTTP service where a logic faculty edits shared step-by-step proofs. It merges the members' edits, keeps each citation on its line as lines move, and rechecks the proof and every theorem that rests on it before it replies. SPEC.md is the owner's brief, and NOTES.md has the finer rules.

## A first proof
Build the server and start it. These two settings create the first maintainer, who can then let others in.

    stet build
    MAINTAINER_NAME=mo MAINTAINER_PASSWORD='a long password' tmp/main

Run the rest in another shell. The lines that begin with `#` are what it prints. First define three helpers, which get a token, call a route with it, and pick one field out of a reply:

    enter() { curl -s "127.0.0.1:8080$1" --json "$2" | sed 's/.*"token":"\([^"]*\)".*/\1/'; }
    api() { who=$1 route=$2; shift 2; curl -s -H "Authorization: Bearer $who" "127.0.0.1:8080$route" "$@"; echo; }
    field() { grep -o "\"$1\":\"[^\"]*\""; }

Mo logs in, and his colleague Ann joins. Anyone who can reach the server may join and read every proof, but Ann can't write until Mo makes her a contributor:

    MO=$(enter /login '{"name":"mo","password":"a long password"}')
    ANN=$(enter /join '{"name":"ann","password":"her own password"}')
    api "$ANN" /theorems --json '{"name":"left","statement":"A & B -> A"}'
    # {"error":"forbidden","message":"this isn't allowed"}
    api "$MO" /members/ann/role -X PUT --json '{"role":"contributor"}'

Now she can state a theorem, and its third line proves it:

    api "$ANN" /theorems --json '{"name":"left","statement":"A & B -> A"}'
    # {"name":"left","premises":[],"statement":"A & B -> A","status":"unfinished","version":1,"lines":[]}
    api "$ANN" /theorems/left/lines --json '{"formula":"A & B","rule":"assume"}' | field id
    # "id":"L1"
    api "$ANN" /theorems/left/lines --json '{"formula":"A","rule":"and_elim","cites":["L1"],"place":{"inside":"L1"}}' | field id
    # "id":"L2"
    api "$ANN" /theorems/left/lines --json '{"formula":"A & B -> A","rule":"implies_intro","cites":["L1-L2"]}'
    # {"line":{"id":"L3","number":3,"depth":0,"formula":"A & B -> A","rule":"implies_intro","cites":["L1-L2"],"reason":"implies_intro 1-2","author":"ann","status":"valid","version":1,"rivals":[]},"theorem_status":"proved"}

Mo puts in a line before L2, which makes that line number 3. Ann's citation follows it, and now reads 1-3:

    api "$MO" /theorems/left/lines --json '{"formula":"B","rule":"and_elim","cites":["L1"],"place":{"before":"L2"}}' | field theorem_status
    # "theorem_status":"proved"
    api "$ANN" /theorems/left | field reason
    # "reason":"assume"
    # "reason":"and_elim 1"
    # "reason":"and_elim 1"
    # "reason":"implies_intro 1-3"

Both of them rewrite L2 from its first version. Mo's rewrite arrives first, and spoils the proof. Ann's is kept as a rival, until Mo settles the dispute in its favor:

    api "$MO" /theorems/left/lines/L2 -X PUT --json '{"version":1,"formula":"A","rule":"repeat","cites":["L1"]}' | field mistake
    # "mistake":"repeat takes A, and gives A"
    api "$ANN" /theorems/left/lines/L2 -X PUT --json '{"version":1,"formula":"A","rule":"and_elim","cites":["L1"]}' | field theorem_status
    # "theorem_status":"flawed"
    api "$MO" /theorems/left/lines/L2/settle --json '{"version":3,"winner":{"rival":1}}' | field theorem_status
    # "theorem_status":"proved"

A theorem may have premises, and another proof can then cite it as a rule:

    api "$ANN" /theorems --json '{"name":"second","premises":["A & B"],"statement":"B"}' | field status
    # "status":"unfinished"
    api "$ANN" /theorems/second/lines --json '{"formula":"A & B","rule":"premise"}' | field id
    # "id":"L1"
    api "$ANN" /theorems/second/lines --json '{"formula":"B","rule":"and_elim","cites":["L1"]}' | field theorem_status
    # "theorem_status":"proved"
    api "$ANN" /theorems/left/lines --json '{"formula":"B","rule":"theorem","theorem":"second","cites":["L1"],"place":{"inside":"L1"}}' | field status
    # "status":"valid"

## Operating it
The server listens on 127.0.0.1:8080 and saves to data/. The settings `HOST`, `PORT` and `DATA` change those.

### Behind a proxy
Set `STET_BEHIND_PROXY=https`, or `http` if that's how clients reach the proxy, and have the proxy add each client's address to `X-Forwarded-For`. For two proxies in a row, write `https,2`. The header is trusted only from this machine or a private address.

The server limits wrong passwords by the address that they come from. Without this setting, everyone behind the proxy shares one address, so a stranger's guesses can keep a member from logging in.

### Upgrading
Data from an earlier release opens as it is, but back it up first, since that release may not be able to open it again afterward. If it's from a release in which only the last line that states a theorem could conclude it, the first start checks every proof again before it listens. That may change statuses, but no version. If the server can't save them, it stops, and the next start carries on.

### Retiring the first maintainer
If that account is stolen, or its password is lost, restart the server on the same data with a new name and password:

    MAINTAINER_NAME=mo2 MAINTAINER_PASSWORD='another long password' tmp/main

That creates mo2, and in the same change makes each earlier first maintainer a reader, unless they were retired before.

1. Log in as mo2, and see that the reply has `"role":3`. If it doesn't, nobody was retired. The name may have been used before or be a member's, or the password may be one that joining refuses. Restart with others.
2. The other maintainers keep their role, including any that a thief appointed, and each can give the retired account a role again. So as mo2, call `GET /members`, and make a reader of each maintainer or contributor whom you don't trust, and of the retired account if it's listed. Until they're demoted they can appoint others, so list the members again until you trust them all.
3. The retired account's password and tokens still work, with a reader's rights. Give it a role again only once its owner has changed its password.

## Routes
A member joins as a reader, and each role may do all that the one before may.

| Who | Route | Body |
|-|-|-|
| anyone | `POST /join`, `POST /login` | `name`, `password` |
| reader | `POST /logout` | |
| reader | `POST /password` | `old_password`, `new_password` |
| reader | `GET /theorems?limit=50&from=NEXT&disputed=true` | |
| reader | `GET /theorems/:name` | |
| contributor | `POST /theorems` | `name`, `statement`, and any `premises` |
| contributor | `POST /theorems/:name/lines` | a wording, `place` |
| contributor | `POST /theorems/:name/lines/:id/move` | `place` |
| contributor | `PUT /theorems/:name/lines/:id` | a wording, `version` |
| contributor | `DELETE /theorems/:name/lines/:id?version=1` | |
| contributor | `DELETE /theorems/:name/lines/:id/block?version=1` | |
| maintainer | `POST /theorems/:name/lines/:id/settle` | `version`, `winner`: `"current"` or `{"rival":1}` |
| maintainer | `DELETE /theorems/:name?version=1` | |
| maintainer | `GET /members` | |
| maintainer | `PUT /members/:member/role` | `role`: `reader`, `contributor` or `maintainer` |

- A theorem's statement and premises can't be edited, since other proofs rest on them.
- A line has a `number`, which changes, and an `id` such as `L7`, which doesn't. Requests use ids.
- A **wording** is a `formula` and a `rule`, with any `cites`, and for the rule `theorem`, its `theorem`.
- A **place** is `"end"`, which is the default, or one of `{"before":"L7"}`, `{"after":"L7"}` and `{"inside":"L7"}`. An assumption moves with its block. `after` it is past that block, and `inside` it is last in the block.
- `version` is the line's, as you last saw it. If someone else rewrote it meanwhile, or it's already disputed, your rewrite gets 202 and joins its `rivals`.
- A rewrite with the line's own formula, character for character, and the same rule, citations and theorem gets 200, and changes neither the line's `author` nor any version. A new spelling or order of citations is still a rewrite.
- A theorem has a `version` too, which rises with each edit to its proof. To remove the theorem or one of its blocks, send the one that you last read. If it has changed since, you get 409 `out_of_date`.
- Removing a **theorem** gets 409 `theorem_is_cited` while a line or a rival in another proof cites it, and the message names one such theorem. The `cites` in the list of theorems leave out rivals.
- Removing a **block** takes out the assumption `:id` and every line inside it, in one edit. It gets 409 `line_is_cited` if a line outside the block, or that line's rival, cites any of them. If one of them is disputed, only a maintainer can remove the block, and a contributor gets 409 `disputed`.
- `GET /members` gives every member who is more than a reader, in the order that they joined, as in `{"members":[{"name":"mo","role":"maintainer"}]}`. A first maintainer's role is `maintainer` too.
- A change of password replies with a new `token`, and ends all of your earlier ones.
- A write that repeats an `idempotency-key` header isn't made twice. A refusal has an `error` code and a `message`.

## The logic
From tightest to loosest, the connectives are `~`, `&`, `|` and `->`, which groups to the right. They can also be written `not`, `and`, `or` and `implies`, or `¬`, `∧`, `∨` and `→`. A block is cited from its assumption to a line directly inside it, as in `L3-L7`.

| Rule | Cites | Gives |
|-|-|-|
| `assume` | | anything, and opens a block |
| `premise` | | one of this theorem's premises, as it stands |
| `repeat` | A | A |
| `and_intro` | A, B | A & B |
| `and_elim` | A & B | A, or B |
| `or_intro` | A | A \| B, or B \| A |
| `or_elim` | A \| B, then blocks from A to C and from B to C | C |
| `implies_intro` | a block from A to B | A -> B |
| `implies_elim` | A -> B, A | B |
| `not_intro` | a block from A to B & ~B | ~A |
| `not_elim` | A, ~A | anything |
| `double_not` | ~~A | A |
| `theorem` | a line or a block for each premise of the one named in `theorem` | its statement |

A theorem is cited with any formula for each atom, so long as that's the same throughout its premises and its statement. The citations go in the premises' order, though with exactly two, either order will do. A block from A to B counts as `A -> B`.

A line is `valid`, or `wrong` with its `mistake`, or `unsupported` with the wrong line or unproved theorem that it `rests_on`. A theorem is `circular` if citations lead from it back to itself. Otherwise it's `unfinished` until a line outside every block states it. Of those lines, its `conclusion` is:
- the last that's valid, and it's `proved`;
- failing that, the last that depends on no wrong step, and it's `waiting` on another theorem;
- failing that, the last, and it's `flawed`.

So a change to a cited theorem can change which line that is.

## What's proved
SPEC.md makes three promises.

1. **A theorem is marked proved only when every step it depends on is valid.** This is proved of the saved data, after every change by any route. A theorem is marked proved exactly when it isn't circular, and some line outside every block states it and depends on no step with a mistake and no unproved theorem. Such a theorem is true in every row of its truth table where all of its premises are true.
2. **No line may rely on an assumption from a block that has closed.** Such a line can be saved, but it's proved that the checker finds a mistake in it, so neither it nor anything that rests on it is valid.
3. **Theorems that cite each other in a circle are never marked proved.** It's proved that a theorem is marked circular exactly when citations lead from it back to itself. That rests on a graph library's answer, which isn't proved but is checked on every recheck. If it were wrong, the request would fail and save nothing.

The proofs have limits. They trust the parser for what a formula's text means, and the store to keep what it's given. They leave out how a request is read, most of how a reply is written, and a request that panics. What they say of the saved data holds if it started empty and only this release has changed it.

The following are proved too.

**The saved data stays up to date** (src/state/consistency.stet, src/main.stet and src/views.stet).
- No theorem's status is out of date, whether its own proof changed or one that it rests on did. Nor is its count of disputed lines, or its list of cited theorems, which all exist.
- Unless a theorem is circular, it's `proved` exactly when its conclusion is `valid`.
- A theorem's version rises whenever its lines change or it's removed, and the version under a name never falls.
- No change removes a theorem, or puts another in its place, and leaves a line that cites it or a rival that's recorded as citing it.

**The checker blames the right line** (src/steps.stet and src/checker.stet).
- A step has a mistake only if it cites a line or a block that it may not, or doesn't fit its rule. Each rule accepts the step in the table above. A line by `premise` or `theorem` fits exactly when it's as described there.
- A line is valid exactly when no step that it depends on has a mistake or cites an unproved theorem. It's wrong only for a mistake of its own. An unsupported line points to a wrong line or an unproved theorem that it does rest on.
- The conclusion is chosen as described above.

**An edit does what was asked, and no more** (src/draft.stet, src/line.stet, src/numbering.stet and src/state/changes.stet).
- A proof never gives out an id twice, every line that's cited exists, and only an assumption has lines inside it. Wherever a line is moved, the checker follows each citation of it to that very line.
- An insertion puts its line where it was asked to, and changes no other. A move does that for a line and its whole block, and changes only their order and nesting.
- A rewrite never replaces a wording that its author hasn't seen, or one that's disputed. Once it's accepted, the line or one of its rivals says what it said, though perhaps in someone else's spelling. Sending a line back unchanged changes nothing.
- A settlement leaves the chosen wording, and is refused if the line has changed since the maintainer looked. Neither it nor a rewrite changes any other line.
- Removing a line, a block or a theorem takes out nothing else, and only happens at the version that was given. A single line isn't removed while it's disputed or has lines inside it.
- A block is removed whole, or else the proof is left as it was. It can be removed at the current version exactly when no line or rival outside it cites any of it and, if it has a disputed line, the caller is allowed to settle disputes.

**A retirement gives nobody a right** (src/accounts.stet). The only role that it gives is a reader's, and never to the new maintainer.

## What's checked at run time
Every change is checked against four rules before it's saved: a statement and its premises never change, only a contributor edits a proof, only a maintainer settles a dispute, and only a maintainer sets a role. A saved proof is also checked to be well formed as it's read from the disk.

## What's only tested
- **Requests and replies.** Tests show that a route makes the edit that it was sent, at the version that was given, and saves it. They also cover what a reply shows, such as whether a line is labeled `wrong` or `unsupported`, which refusal comes first, the limits, and that an edit is accepted when it should be. Below the routes, random edits of every kind are compared with a plain model.
- **The logic.** Reading formulas is tested, including every one with up to four connectives. So is that each built-in rule accepts no step but those in the table, and takes its citations in either order.
- **Rivals and versions.** Tests show that a rival records which theorem it was sent for, and that nothing but an edit to its proof changes a theorem's version.
- **Members.** The roles and the list of members are tested. So is that a new password shuts out the old one and every earlier token, and that a start retires the earlier first maintainers exactly when it creates a new one.
- **Races and failures.** Tests send edits at the same time, and show that an acknowledged edit survives a crash or a failing disk.
- **Older data.** A wording from before derived rules is kept whole. The folder test/old_data, from when only a proof's last statement could conclude it, has today's statuses from the first read, even if the upgrade is interrupted. A rival in it whose theorem was removed can't win.
- **The largest sizes.** An edit to the largest proof takes about 0.1 s, or up to 0.5 s if each line cites ten of the longest formulas for a derived rule. A recheck of the largest collection takes at most about 0.1 s.

## Working on it
`stet prove --thorough` checks the proofs, and `stet test --thorough --scripts` runs the tests.

| Where | What's there |
|-|-|
| src/ | The program, with each module's tests beside it. The plain model is model.tests |
| src/state/ | The changes to the stored data, the recheck and the run-time rules |
| src/older_data/ | The upgrades of data that earlier releases saved |
| src/proofs/ | The longer lemmas |
| src/scenes/ | Tests through the routes, in a file for each subject |
| test/ | Scripts that run large proofs through the built server |
| slow/ | Two of those at the largest sizes, which take about a minute each and aren't run with the tests |
