// Calls the routes for theorems and their lines, and reads the replies.
import json
import server/scenarios { Reply, TestClient }

pub fn state_theorem(
  client: TestClient,
  name: Str,
  statement: Str,
  premises: List<Text>? = none,
) -> Reply {
  body = json.object().put("name", name).put("statement", statement)
  whole = if premises is some(given) { body.put("premises", given) } else { body }
  client.post("/theorems", whole.finish())
}

pub fn remove_theorem(client: TestClient, name: Str, version: Int) -> Reply {
  client.delete("/theorems/{name}?version={version}")
}

pub fn insert(
  client: TestClient,
  name: Str,
  formula: Str,
  reason: Str,
  place: Str = "end",
) -> Reply {
  client.post("/theorems/{name}/lines", placed(wording(formula, reason), place))
}

pub fn move(client: TestClient, name: Str, id: Str, place: Str) -> Reply {
  client.post("/theorems/{name}/lines/{id}/move", placed(json.object(), place))
}

pub fn rewrite(
  client: TestClient,
  name: Str,
  id: Str,
  version: Int,
  formula: Str,
  reason: Str,
) -> Reply {
  client.put(
    "/theorems/{name}/lines/{id}",
    wording(formula, reason).put("version", version).finish(),
  )
}

pub fn settle(client: TestClient, name: Str, id: Str, version: Int, winner: Str) -> Reply {
  client.post("/theorems/{name}/lines/{id}/settle", "\{\"version\":{version},\"winner\":{winner}}")
}

// Removes a line that has never been rewritten.
pub fn remove_line(client: TestClient, name: Str, id: Str) -> Reply {
  client.delete("/theorems/{name}/lines/{id}?version=1")
}

// This gives the theorem's current version, unless it's passed another.
pub fn remove_block(client: TestClient, name: Str, id: Str, version: Int? = none) -> Reply {
  client.delete("/theorems/{name}/lines/{id}/block?version={version else version_of(client, name)}")
}

// `reason` is a rule and what it cites, as in "and_intro L1 L2" or "theorem mt L1 L2".
fn wording(formula: Str, reason: Str) -> json.Writer {
  words = reason.words().list()
  body = json.object().put("formula", formula).put("rule", words[0])
  if words[0] == "theorem" {
    named = body.put("theorem", words[1])
    if words.size > 2 { named.put("cites", words[2..].map(word => "{word}")) } else { named }
  } else {
    body.put("cites", words[1..].map(word => "{word}"))
  }
}

// `place` is "end", or two words such as "after L1".
fn placed(take body: json.Writer, place: Str) -> Text {
  (relation, some(anchor)) = place.cut(' ') else return body.put("place", place).finish()
  body.object("place", json.object().put(relation, anchor)).finish()
}

pub fn status_of(client: TestClient, name: Str) -> Text {
  client.get("/theorems/{name}").text_at("status")
}

pub fn version_of(client: TestClient, name: Str) -> Int {
  client.get("/theorems/{name}").int_at("version")
}

// One field of each line.
pub fn column(client: TestClient, name: Str, field: Str) -> List<Text> {
  shown = client.get("/theorems/{name}")
  List.filled_by(shown.int_at("lines.size"), at => shown.text_at("lines.{at}.{field}"))
}

// One field of a theorem's entry in the list, as JSON.
pub fn listed(client: TestClient, name: Str, field: Str) -> Text {
  for theorem in json.parse(client.get("/theorems").body).at("theorems").items() {
    if theorem.at("name").text() == name { return theorem.at(field).json() }
  }

  panic("the theorem isn't listed")
}

// A theorem's status and its conclusion, as in "proved 2". The list has to give the same status.
pub fn outcome(client: TestClient, name: Str) -> Text {
  shown = client.get("/theorems/{name}")
  expect listed(client, name, "status") == shown.json_at("status")
  "{shown.text_at("status")} {shown.int_at("conclusion")}"
}

// The code of a reply that has to be a 409.
pub fn conflict(reply: Reply) -> Text {
  expect reply.status() == 409
  reply.text_at("error")
}

// Whether a theorem's removal was refused, and the message names this theorem as citing it.
pub fn is_cited_in(reply: Reply, name: Str) -> Bool {
  conflict(reply) == "theorem_is_cited"
    and reply.text_at("message") == "a line or a competing rewrite in {name} cites this theorem"
}
