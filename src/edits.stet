// The routes that edit a proof's lines.
import format
import json { Json }
import server/http { Request, Response, SignedIn }
import server/verbs { Verbs }
import ./access { Contributor, Maintainer, maintainer_rank }
import ./collection { Verdict }
import ./draft { Place }
import ./line { LineId, Winner }
import ./refusal { reported }
import ./requests { Name, Seen, SentWording, Version }
import ./state { database, State }
import ./views { LineView }

pub fn add_routes(edit router: http.Router<Text>) {
  router.write("POST /theorems/:name/lines", insert)
  router.write("PUT /theorems/:name/lines/:id", rewrite)
  router.write("DELETE /theorems/:name/lines/:id", remove)
  router.write("DELETE /theorems/:name/lines/:id/block", remove_block)
  router.write("POST /theorems/:name/lines/:id/move", move)
  router.write("POST /theorems/:name/lines/:id/settle", settle)
}

data NewLine is Json { place: Place = :end, wording: format.Flat<SentWording> }

fn insert(by: Contributor, request: Request, name: Name, new: NewLine) -> Response {
  wording = new.wording.value.by(name_of(by.caller))
  database.write(request, by.caller, (state, _) => reported(() => {
    id = state.edit_draft(name, draft => draft.insert(new.place, wording))
    edited(201, state, name, id)
  }))
}

data Move is Json { place: Place }

fn move(by: Contributor, request: Request, name: Name, id: LineId, sent: Move) -> Response {
  database.write(request, by.caller, (state, _) => reported(() => {
    state.edit_draft(name, draft => draft.move(id, sent.place))
    edited(200, state, name, id)
  }))
}

data Rewrite is Json { version: Version, wording: format.Flat<SentWording> }

// A rewrite that competes with another is kept for a maintainer, and gets 202.
fn rewrite(by: Contributor, request: Request, name: Name, id: LineId, sent: Rewrite) -> Response {
  wording = sent.wording.value.by(name_of(by.caller))
  database.write(request, by.caller, (state, _) => reported(() => {
    merge = state.rewrite_line(name, id, sent.version, wording)
    edited(if merge is :disputed { 202 } else { 200 }, state, name, id)
  }))
}

fn remove(by: Contributor, request: Request, name: Name, id: LineId, seen: Seen) -> Response {
  database.write(request, by.caller, (state, _) => reported(() => {
    state.edit_draft(name, draft => draft.remove(id, seen.version))
    http.empty(204)
  }))
}

// Here the version is the theorem's, since a block has none of its own.
fn remove_block(by: Contributor, request: Request, name: Name, id: LineId, seen: Seen) -> Response {
  database.write(request, by.caller, (state, tx) => reported(() => {
    may_settle = tx.role >= maintainer_rank
    state.edit_draft(name, draft => draft.remove_block(id, seen.version, may_settle))
    http.empty(204)
  }))
}

data Settlement is Json { version: Version, winner: Winner }

fn settle(by: Maintainer, request: Request, name: Name, id: LineId, sent: Settlement) -> Response {
  database.write(request, by, (state, _) => reported(() => {
    state.settle_line(name, id, sent.version, sent.winner)
    edited(200, state, name, id)
  }))
}

fn name_of(caller: SignedIn<Text>) -> Text {
  (database.members().get(caller.id) else panic("no route removes a member")).name
}

// The line, and its theorem's status, once an edit has been merged.
data Edited is Json { line: LineView, theorem_status: Verdict }

fn edited(status: u16, state: State, name: Str, id: LineId) -> Response {
  theorem = views.theorem(state, name)
  line = theorem.lines.first_where(each => each.id == id) else panic("the line was just edited")
  http.json_of(status, Edited { line, theorem_status: theorem.status })
}
