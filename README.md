# Jointly edited logic proofs

An HTTP service where logicians edit shared step-by-step proofs. It merges their edits, keeps each citation on its line as lines move, and rechecks the proof and every theorem that rests on it before it replies.

## Running it

    stet build
    MAINTAINER_NAME=mo MAINTAINER_PASSWORD='a long password' tmp/main

It listens on 127.0.0.1:8080 and saves to data/. `HOST`, `PORT` and `DATA` change those. The two settings above create the first maintainer. In another shell, prove a theorem:

    TOKEN=$(curl -s 127.0.0.1:8080/login --json '{"name":"mo","password":"a long password"}' | sed 's/.*"token":"\([^"]*\)".*/\1/')
    api() { path=$1; shift; curl -s -H "Authorization: Bearer $TOKEN" "127.0.0.1:8080$path" "$@"; echo; }

    api /theorems --json '{"name":"left","statement":"A & B -> A"}'
    api /theorems/left/lines --json '{"formula":"A & B","rule":"assume"}'
    api /theorems/left/lines --json '{"formula":"A","rule":"and_elim","cites":["L1"],"place":{"inside":"L1"}}'
    api /theorems/left/lines --json '{"formula":"A & B -> A","rule":"implies_intro","cites":["L1-L2"]}'

Put in a line, and the last one's reason becomes `implies_intro 1-3`:

    api /theorems/left/lines --json '{"formula":"B","rule":"and_elim","cites":["L1"],"place":{"before":"L2"}}'
    api /theorems/left

Rewrite a line twice from the same version. The first spoils the proof, and the second competes with it until a maintainer chooses:

    api /theorems/left/lines/L2 -X PUT --json '{"version":1,"formula":"A","rule":"repeat","cites":["L1"]}'
    api /theorems/left/lines/L2 -X PUT --json '{"version":1,"formula":"A","rule":"and_elim","cites":["L1"]}'
    api /theorems/left/lines/L2/settle --json '{"version":3,"winner":{"rival":1}}'

## Routes
A member joins as a reader, and each role may do all that the one before may.

| Who | Route | Body |
|-|-|-|
| anyone | `POST /join`, `POST /login` | `name`, `password` |
| reader | `POST /logout` | |
| reader | `GET /theorems?limit=50&from=NEXT&disputed=true` | |
| reader | `GET /theorems/:name` | |
| contributor | `POST /theorems` | `name`, `statement` |
| contributor | `POST /theorems/:name/lines` | a wording, `place` |
| contributor | `POST /theorems/:name/lines/:id/move` | `place` |
| contributor | `PUT /theorems/:name/lines/:id` | a wording, `version` |
| contributor | `DELETE /theorems/:name/lines/:id?version=1` | |
| maintainer | `POST /theorems/:name/lines/:id/settle` | `version`, `winner`: `"current"` or `{"rival":1}` |
| maintainer | `DELETE /theorems/:name` | |
| maintainer | `PUT /members/:member/role` | `role`: `reader`, `contributor` or `maintainer` |

- A line has a `number`, which changes, and an `id` such as `L7`, which doesn't. Requests use ids.
- A **wording** is a `formula` and a `rule`, with its `cites` or its `theorem`.
- A **place** is `"end"`, which is the default, or one of `{"before":"L7"}`, `{"after":"L7"}` and `{"inside":"L7"}`. An assumption moves with its block. `after` it is past that block, and `inside` it is last in the block.
- `version` is the line's, as you last saw it. If someone else rewrote it meanwhile, or it's already disputed, your rewrite gets 202 and joins its `rivals`.
- A write that repeats an `idempotency-key` header isn't made twice. A refusal has an `error` code and a `message`.

## The logic
From tightest to loosest, the connectives are `~`, `&`, `|` and `->`, which groups to the right. They can also be written `not`, `and`, `or` and `implies`, or `¬`, `∧`, `∨` and `→`. A block is cited from its assumption to a line directly inside it, as in `L3-L7`.

| Rule | Cites | Gives |
|-|-|-|
| `assume` | | anything, and opens a block |
| `repeat` | A | A |
| `and_intro` | A, B | A & B |
| `and_elim` | A & B | A, or B |
| `or_intro` | A | A \| B, or B \| A |
| `or_elim` | A \| B, then blocks from A to C and from B to C | C |
| `implies_intro` | a block from A to B | A -> B |
| `implies_elim` | A -> B, A | B |
| `not_intro` | a block from A to B & ~B | ~A |
| `not_elim` | A, ~A | anything |
| `double_not` | ~~A | A |
| `theorem` | the one named in `theorem` | its statement, with any formula for each atom |

A line is `valid`, or `wrong` with its `mistake`, or `unsupported` with the wrong line or unproved theorem that it `rests_on`. A theorem is `proved`, `unfinished` (no line concludes it), `flawed` (its conclusion is wrong or rests on a wrong line), `waiting` (on another theorem) or `circular`.

## What's proved
- When the checker marks a theorem proved, no step that it depends on has a mistake, and the theorems that those steps cite are marked proved too.
- Such a theorem is true in every row of its truth table.
- A step that the checker accepts relies on no assumption from a block that has closed.
- A line is valid exactly when the checker finds no mistake in it and all that it cites is valid or proved. It's wrong only for a mistake of its own, and an unsupported line points to a line that's wrong or a theorem that isn't proved.
- A move changes only the lines' order and nesting, so each cites the same ids as before.
- A rewrite never replaces a wording that its author hasn't seen, or one that's disputed. Unless it's refused, it's kept as the line's wording or as a rival. A settlement leaves the chosen wording, and is refused if the line has changed since the maintainer looked.

## What's checked at run time
- No theorem on a circle of citations is marked proved. That's proved from an ordering of the theorems, which is checked on every call.
- Every change is checked for three rules: a statement never changes, only a contributor edits a proof, and only a maintainer settles a dispute.

## What's only tested
- All that feeds the checker or uses its answer: reading formulas, placing lines, turning ids into numbers, listing the theorems that a proof cites, rechecking after each edit, and the replies. Random insertions, moves and rewrites are compared with a plain model.
- That each rule accepts the steps in the table and no others, and so that a correct proof is marked proved.
- Removing lines and theorems, the roles, edits that race, and that an acknowledged edit survives a crash or a failing disk.
- The largest sizes, in test/run.stet and slow/largest.stet. An edit to the largest proof takes about 0.1 s, and so does a recheck of the largest collection.
