// Runs the built server with a proof of the most lines that it allows and a chain of theorems that
// rest on it, and kills it to see that both are on the disk. It needs an empty folder, with the
// program's path in PROGRAM and its address in URL.
import exec
import json { Json }
import settings
import web

const max_lines = 1_000

data Session is Json { token: Text }
data Line is Json { status: Text }
data Theorem is Json { status: Text, version: Int, conclusion: Int?, lines: List<Line> }

// Starts the server, and waits until it says that it's ready.
fn start() -> exec.Child {
  program = settings.program("PROGRAM") else panic("PROGRAM isn't set")
  options = exec.Start {
    output: :pipe,
    error: :discard,
    settings: [
      exec.EnvVar { name: "MAINTAINER_NAME", value: "mo" },
      exec.EnvVar { name: "MAINTAINER_PASSWORD", value: "a long password" },
    ],
    overrides: exec.any_environment(),
  }

  :started(server) = exec.start(program, options) else panic("the server didn't start")
  if Exec.stream(server, :output)?.next() is none { panic("the server didn't start") }
  server
}

fn log_in() -> web.Client {
  url = settings.url("URL") else panic("URL isn't set")
  var api = web.Client { site: web.site(url) }
  session = api.post_json<Session>("/login", `{"name":"mo","password":"a long password"}`)
  api.auth = web.bearer_from_secret(copy session.token, url)
  api
}

fn state_theorem(api: web.Client, name: Str, statement: Str, premises: List<Text> = []) {
  body = json.object().put("name", name).put("premises", premises).put("statement", statement)
  _ = api.post("/theorems", :json(body.finish()))
}

fn line(formula: Str, rule: Str, cites: List<Text> = []) -> json.Writer {
  json.object().put("formula", formula).put("rule", rule).put("cites", cites)
}

fn insert(api: web.Client, name: Str, take body: json.Writer) {
  _ = api.post("/theorems/{name}/lines", :json(body.finish()))
}

fn rewrite(api: web.Client, name: Str, id: Str, take wording: json.Writer) {
  body = wording.put("version", 1).finish()
  _ = api.request("/theorems/{name}/lines/{id}", web.Request { method: "PUT", body: :json(body) })
}

// Returns how many lines are left.
fn remove_block(api: web.Client, name: Str, id: Str) -> Int {
  version = api.get_json<Theorem>("/theorems/{name}").version
  removal = web.Request { method: "DELETE" }
  _ = api.request("/theorems/{name}/lines/{id}/block?version={version}", removal)
  api.get_json<Theorem>("/theorems/{name}").lines.size
}

fn expect_status(api: web.Client, name: Str, status: Str) {
  found = api.get_json<Theorem>("/theorems/{name}").status
  if found != status { panic("{name} is {found}, and should be {status}") }
}

fn expect_proved_by(api: web.Client, name: Str, conclusion: Int) {
  expect_status(api, name, "proved")
  if api.get_json<Theorem>("/theorems/{name}").conclusion != conclusion {
    panic("line {conclusion} should conclude {name}")
  }
}

// Each line rests on the one before.
fn write_longest_proof(api: web.Client, statement: Str, half: Str) {
  state_theorem(api, "t0", statement)
  insert(api, "t0", line(half, "assume"))
  insert(api, "t0", line(statement, "implies_intro", ["L1-L1"]))
  for last in 2..max_lines { insert(api, "t0", line(statement, "repeat", ["L{last}"])) }
}

// Every formula has 500 bytes. More `negations` make it deeper, and so slower to check.
pub fn run(theorems: Int, negations: Size) {
  var server = start()
  api = log_in()

  half = "~".repeat(negations) + "A".repeat(249 - negations)
  statement = "{half}->{half}"
  write_longest_proof(api, statement, half)
  for number in 1..theorems {
    state_theorem(api, "t{number}", statement)
    insert(api, "t{number}", line(statement, "theorem").put("theorem", "t{number - 1}"))
  }

  top = "t{theorems - 1}"
  expect_status(api, top, "proved")

  // One wrong step at the bottom reaches every line and every theorem.
  rewrite(api, "t0", "L2", line(statement, "repeat"))
  _ = exec.stop(server, :kill, 0s)
  server = start()

  expect_status(api, top, "waiting")
  lines = api.get_json<Theorem>("/theorems/t0").lines
  if lines.count(each => each.status == "unsupported") != max_lines - 2 {
    panic("a line wasn't rechecked")
  }

  if exec.stop(server, :term, 10s) is not :exited(0) { panic("the server didn't stop cleanly") }
}

// Every theorem has ten premises, and each line of the longest proof cites ten lines for one of
// them. A formula has this many `atoms`, each of which is looked up as the line is checked.
pub fn run_derived(theorems: Int, atoms: Size) {
  server = start()
  api = log_in()
  formula = List.filled(atoms, "A").join("&")
  for number in 0..theorems {
    state_theorem(api, "t{number}", formula, List.filled(10, formula))
  }

  // The first line is mended last, since until then the others are quickly found not to fit.
  insert(api, "t1", line("B", "premise"))
  for last in 1..max_lines {
    cites = List.filled_by(10, at => "L{if at < 9 { 1 } else { last }}")
    insert(api, "t1", line(formula, "theorem", cites).put("theorem", "t0"))
  }

  expect_status(api, "t1", "flawed")
  rewrite(api, "t1", "L1", line(formula, "premise"))
  expect_proved_by(api, "t1", 1)
  insert(api, "t0", line(formula, "premise"))
  expect_proved_by(api, "t1", max_lines)
  _ = api.get("/theorems?limit=200")

  // Removing a block looks at every citation outside it, and rechecks all the lines that are left.
  _ = api.request("/theorems/t1/lines/L{max_lines}?version=1", web.Request { method: "DELETE" })
  insert(api, "t1", line(formula, "assume"))
  if remove_block(api, "t1", "L{max_lines + 1}") != max_lines - 1 { panic("the wrong lines went") }
  expect_status(api, "t1", "proved")

  if exec.stop(server, :term, 10s) is not :exited(0) { panic("the server didn't stop cleanly") }
}

// Every line states the theorem, and between them they cite as many theorems as a proof may.
pub fn run_choices() {
  server = start()
  api = log_in()
  same = "A -> A"
  for number in 0..50 { state_theorem(api, "t{number}", same) }
  prove_same(api, "t0")

  state_theorem(api, "turns", same)
  for at in 0..max_lines {
    insert(api, "turns", line(same, "theorem").put("theorem", "t{at % 50}"))
  }

  expect_proved_by(api, "turns", 951)

  // After the first 49, each line joins two of those, so no two lines need the same theorems.
  state_theorem(api, "join", "A", ["A", "A"])
  insert(api, "join", line("A", "premise"))
  state_theorem(api, "pairs", same)
  for number in 1..50 {
    insert(api, "pairs", line(same, "theorem").put("theorem", "t{number}"))
  }

  var pairs = List<List<Text>>()
  for later in reverse 2..50 {
    for earlier in reverse 1..later { pairs.push(["L{earlier}", "L{later}"]) }
  }

  for pair in pairs.first_items(max_lines - 49) {
    insert(api, "pairs", line(same, "theorem", pair).put("theorem", "join"))
  }

  expect_status(api, "pairs", "waiting")
  prove_same(api, "t49")
  expect_proved_by(api, "pairs", 49)
  prove_same(api, "t1")
  expect_proved_by(api, "pairs", 49 + 48)

  if exec.stop(server, :term, 10s) is not :exited(0) { panic("the server didn't stop cleanly") }
}

fn prove_same(api: web.Client, name: Str) {
  insert(api, name, line("A", "assume"))
  insert(api, name, line("A -> A", "implies_intro", ["L1-L1"]))
}

// Every line is an assumption inside the one before.
pub fn run_nested() {
  server = start()
  api = log_in()
  state_theorem(api, "t", "A")
  insert(api, "t", line("A", "assume"))
  for last in 1..max_lines {
    place = json.object().put("inside", "L{last}")
    insert(api, "t", line("A", "assume").object("place", place))
  }

  if remove_block(api, "t", "L{max_lines}") != max_lines - 1 { panic("the wrong lines went") }
  if remove_block(api, "t", "L1") != 0 { panic("some of the block is left") }
  expect_status(api, "t", "unfinished")

  if exec.stop(server, :term, 10s) is not :exited(0) { panic("the server didn't stop cleanly") }
}
