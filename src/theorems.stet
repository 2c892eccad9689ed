// The routes for whole theorems.
import json { Json }
import server/http { Created, Reply, Request, Response }
import server/verbs { Verbs }
import ./access { Contributor, Maintainer, Reader }
import ./collection { Verdict }
import ./refusal { reported }
import ./requests { Name, Premises, Seen }
import ./state { database }
import ./views { TheoremView }

pub fn add_routes(edit router: http.Router<Text>) {
  router.write("POST /theorems", create)
  router.read("GET /theorems", list)
  router.read("GET /theorems/:name", show)
  router.write("DELETE /theorems/:name", remove)
}

data NewTheorem is Json { name: Name, premises: Premises = [], statement: Text }

fn create(by: Contributor, request: Request, new: NewTheorem) -> Response {
  statement = requests.source("statement", new.statement)
  premises =
    List.filled_by(new.premises.size, at => requests.source("premises[{at}]", new.premises[at]))
  database.write(request, by.caller, (state, _) => reported(() => {
    state.add_theorem(new.name, statement, premises)
    Created(views.theorem(state, new.name)).respond()
  }))
}

type PageSize = Int where 1 <= it <= 200
data Wanted is http.Query { from: Text = "", limit: PageSize = 50, disputed: Bool = false }

data Listed is Json {
  name: Text,
  premises: List<Text>,
  statement: Text,
  status: Verdict,
  version: Int,
  cites: List<Text>,
  disputed_lines: Int,
}

data Listing is Json { theorems: List<Listed>, next: Text? }

fn list(_: Reader, request: Request, wanted: Wanted) -> Listing {
  database.read(request, state => {
    page = state.theorems.all().page(wanted.from, wanted.limit, (name, theorem) => {
      if wanted.disputed and theorem.disputed_lines == 0 { return none }
      Listed {
        name,
        premises: theorem.premises.map(premise => premise.text),
        statement: theorem.statement.text,
        status: state.verdict(name),
        version: state.version(name),
        cites: theorem.summary.cites,
        disputed_lines: theorem.disputed_lines,
      }
    })

    Listing { theorems: page.items, next: page.next }
  })
}

fn show(_: Reader, request: Request, name: Name) -> TheoremView {
  database.read(request, state => reported(() => views.theorem(state, name)))
}

fn remove(by: Maintainer, request: Request, name: Name, seen: Seen) -> Response {
  database.write(request, by, (state, _) => reported(() => {
    state.remove_theorem(name, seen.version)
    http.empty(204)
  }))
}
