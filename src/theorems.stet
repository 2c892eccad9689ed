// The routes for whole theorems.
import error
import json { Json }
import server/http { Created, Reply, Request, Response }
import server/verbs { Verbs }
import ./access { Contributor }
import ./requests
import ./state { database, Name, Theorem }

pub fn add_routes(edit router: http.Router<Text>) { router.write("POST /theorems", create) }

data NewTheorem is Json { name: Name, statement: Text }

fn create(by: Contributor, request: Request, new: NewTheorem) -> Response {
  statement = requests.source("statement", new.statement)
  database.write(request, by.caller, (state, _) => {
    if state.theorems.has(new.name) { fail error.conflict("that name is taken", code: "taken") }
    state.theorems.insert(new.name, Theorem { statement })
    Created(new).respond()
  })
}
