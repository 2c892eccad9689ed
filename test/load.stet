// Runs the built server with a proof of the most lines that it allows and a chain of theorems that
// rest on it, and kills it to see that both are on the disk. It needs an empty folder, with the
// program's path in PROGRAM and its address in URL.
import exec
import json { Json }
import settings
import web

const max_lines = 1_000

data Session is Json { token: Text }
data Line is Json { status: Text }
data Theorem is Json { status: Text, lines: List<Line> }

// Starts the server, and waits until it says that it's ready.
fn start() -> exec.Child {
  program = settings.program("PROGRAM") else panic("PROGRAM isn't set")
  options = exec.Start {
    output: :pipe,
    error: :discard,
    settings: [
      exec.EnvVar { name: "MAINTAINER_NAME", value: "founder" },
      exec.EnvVar { name: "MAINTAINER_PASSWORD", value: "a long password" },
    ],
    overrides: exec.any_environment(),
  }

  :started(server) = exec.start(program, options) else panic("the server didn't start")
  if Exec.stream(server, :output)?.next() is none { panic("the server didn't start") }
  server
}

fn state_theorem(api: web.Client, name: Str, statement: Str) {
  _ = api.post(
    "/theorems",
    :json(json.object().put("name", name).put("statement", statement).finish()),
  )
}

fn line(formula: Str, rule: Str, cites: List<Text> = []) -> json.Writer {
  json.object().put("formula", formula).put("rule", rule).put("cites", cites)
}

fn insert(api: web.Client, name: Str, take body: json.Writer) {
  _ = api.post("/theorems/{name}/lines", :json(body.finish()))
}

fn expect_status(api: web.Client, name: Str, status: Str) {
  found = api.get_json<Theorem>("/theorems/{name}").status
  if found != status { panic("{name} is {found}, and should be {status}") }
}

// Each line rests on the one before.
fn write_longest_proof(api: web.Client, statement: Str, half: Str) {
  state_theorem(api, "t0", statement)
  insert(api, "t0", line(half, "assume"))
  insert(api, "t0", line(statement, "implies_intro", ["L1-L1"]))
  for last in 2..max_lines { insert(api, "t0", line(statement, "repeat", ["L{last}"])) }
}

// Every formula has 500 bytes. More `negations` make it deeper, and so slower to check.
pub fn run(theorems: Int, negations: Size) {
  url = settings.url("URL") else panic("URL isn't set")
  var api = web.Client { site: web.site(url) }, server = start()
  session = api.post_json<Session>("/login", `{"name":"founder","password":"a long password"}`)
  api.auth = web.bearer_from_secret(copy session.token, url)

  half = "~".repeat(negations) + "A".repeat(249 - negations)
  statement = "{half}->{half}"
  write_longest_proof(api, statement, half)
  for number in 1..theorems {
    state_theorem(api, "t{number}", statement)
    insert(api, "t{number}", line(statement, "theorem").put("theorem", "t{number - 1}"))
  }

  top = "t{theorems - 1}"
  expect_status(api, top, "proved")

  // One wrong step at the bottom reaches every line and every theorem.
  wrong = line(statement, "repeat").put("version", 1).finish()
  _ = api.request("/theorems/t0/lines/L2", web.Request { method: "PUT", body: :json(wrong) })
  _ = exec.stop(server, :kill, 0s)
  server = start()

  expect_status(api, top, "waiting")
  lines = api.get_json<Theorem>("/theorems/t0").lines
  if lines.count(each => each.status == "unsupported") != max_lines - 2 {
    panic("a line wasn't rechecked")
  }

  if exec.stop(server, :term, 10s) is not :exited(0) { panic("the server didn't stop cleanly") }
}
