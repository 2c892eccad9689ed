// Runs the built server for the scripts here and in slow/, and calls its routes. It needs an empty
// folder, with the program's path in PROGRAM and its address in URL.
import exec
import json { Json }
import settings
import web

pub const max_lines = 1_000

data Session is Json { token: Text }
pub data Line is Json { status: Text }
pub data Theorem is Json { status: Text, version: Int, conclusion: Int?, lines: List<Line> }

// A running server, with a client who is logged in as its first maintainer.
pub type Server { process: exec.Child, api: web.Client }

// Starts the server, runs the scene, and expects a clean stop.
pub fn with_server<E>(scene: fn(edit Server) fails E) {
  var server = Server { process: start(), api: log_in() }
  scene(edit server)
  if exec.stop(server.process, :term, 10s) is not :exited(0) {
    panic("the server didn't stop cleanly")
  }
}

pub fn Server.crash_and_restart(edit self) {
  _ = exec.stop(@process, :kill, 0s)
  @process = start()
}

// Starts the server, and waits until it says that it's ready.
fn start() -> exec.Child {
  program = settings.program("PROGRAM") else panic("PROGRAM isn't set")
  options = exec.Start {
    output: :pipe,
    error: :discard,
    settings: [
      exec.EnvVar { name: "MAINTAINER_NAME", value: "mo" },
      exec.EnvVar { name: "MAINTAINER_PASSWORD", value: "a long password" },
    ],
    overrides: exec.any_environment(),
  }

  :started(server) = exec.start(program, options) else panic("the server didn't start")
  if Exec.stream(server, :output)?.next() is none { panic("the server didn't start") }
  server
}

fn log_in() -> web.Client {
  url = settings.url("URL") else panic("URL isn't set")
  var api = web.Client { site: web.site(url) }
  session = api.post_json<Session>("/login", `{"name":"mo","password":"a long password"}`)
  api.auth = web.bearer_from_secret(copy session.token, url)
  api
}

pub fn wording(formula: Str, rule: Str, cites: List<Text> = []) -> json.Writer {
  json.object().put("formula", formula).put("rule", rule).put("cites", cites)
}

pub fn by_theorem(formula: Str, cited: Str, cites: List<Text> = []) -> json.Writer {
  wording(formula, "theorem", cites).put("theorem", cited)
}

pub fn Server.theorem(self, name: Str) -> Theorem { @api.get_json<Theorem>("/theorems/{name}") }

pub fn Server.read_largest_page(self) { _ = @api.get("/theorems?limit=200") }

pub fn Server.state_theorem(self, name: Str, statement: Str, premises: List<Text> = []) {
  body = json.object().put("name", name).put("premises", premises).put("statement", statement)
  _ = @api.post("/theorems", :json(body.finish()))
}

pub fn Server.insert(self, name: Str, take body: json.Writer) {
  _ = @api.post("/theorems/{name}/lines", :json(body.finish()))
}

pub fn Server.rewrite(self, name: Str, id: Str, take sent: json.Writer) {
  body = sent.put("version", 1).finish()
  _ = @api.request("/theorems/{name}/lines/{id}", web.Request { method: "PUT", body: :json(body) })
}

pub fn Server.remove_line(self, name: Str, id: Str) {
  _ = @api.request("/theorems/{name}/lines/{id}?version=1", web.Request { method: "DELETE" })
}

pub fn Server.remove_block(self, name: Str, id: Str) {
  version = @theorem(name).version
  removal = web.Request { method: "DELETE" }
  _ = @api.request("/theorems/{name}/lines/{id}/block?version={version}", removal)
}

pub fn Server.expect_line_count(self, name: Str, count: Int) {
  found = @theorem(name).lines.size
  if found != count { panic("{name} has {found} lines, and should have {count}") }
}

pub fn Server.expect_status(self, name: Str, status: Str) {
  found = @theorem(name).status
  if found != status { panic("{name} is {found}, and should be {status}") }
}

pub fn Server.expect_proved_by(self, name: Str, conclusion: Int) {
  @expect_status(name, "proved")
  if @theorem(name).conclusion != conclusion { panic("line {conclusion} should conclude {name}") }
}
