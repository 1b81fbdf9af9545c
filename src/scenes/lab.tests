// The lab's people, the requests that they send, and ways to read the replies.
import json
import server/scenarios { Reply, TestClient, as_user }

pub const admin_token: Str = "the admin's token for tests"

pub fn with_token(name: Str, token: Str) -> TestClient {
  as_user(name).with_header("authorization", "Bearer {token}")
}

pub fn admin() -> TestClient { with_token("admin", admin_token) }

// The first member's account is number 2.
pub fn add_member(name: Str) -> TestClient {
  body = json.object().put("name", name).put("role", "member").finish()
  id = admin().post("/accounts", body).int_at("id")
  with_token(name, admin().post("/accounts/{id}/token", "").text_at("token"))
}

// ## Requests

pub fn post_file(client: TestClient, path: Str, bytes: Int) -> Reply {
  client.post("/files", json.object().put("path", path).put("bytes", bytes).finish())
}

pub fn add_file(client: TestClient, path: Str, bytes: Int) -> Int {
  post_file(client, path, bytes).int_at("id")
}

pub fn add_tool(name: Str) -> Int {
  admin().post("/tools", json.object().put("name", name).finish()).int_at("id")
}

pub fn mark_tool(id: Int, is_available: Bool) -> Reply {
  admin().patch("/tools/{id}", json.object().put("is_available", is_available).finish())
}

pub fn post_run(client: TestClient, tool_id: Int, inputs: [Int], outputs: [Int]) -> Reply {
  body = json.object().put("tool_id", tool_id).put("command", "make it")
  client.post("/runs", body.put("inputs", inputs).put("outputs", outputs).finish())
}

pub fn add_run(client: TestClient, tool_id: Int, inputs: [Int], outputs: [Int]) -> Int {
  post_run(client, tool_id, inputs, outputs).int_at("id")
}

pub fn mark_run(client: TestClient, id: Int, is_sound: Bool) -> Reply {
  client.patch("/runs/{id}", json.object().put("is_sound", is_sound).finish())
}

pub fn add_inputs(client: TestClient, run: Int, files: [Int]) -> Reply {
  client.post("/runs/{run}/inputs", json.object().put("files", files).finish())
}

pub fn add_project(client: TestClient) -> Int {
  client.post("/projects", `{"name":"a study"}`).int_at("id")
}

pub fn want(client: TestClient, project: Int, files: [Int]) -> Reply {
  client.post("/projects/{project}/wants", json.object().put("files", files).finish())
}

pub fn propose(client: TestClient, files: [Int]) -> Reply {
  client.post("/cleanups", json.object().put("files", files).finish())
}

// `terms` has any of the request's other fields, as JSON.
pub fn sweep(client: TestClient, bytes: Int, terms: Str = "") -> Reply {
  client.post("/sweeps", "\{\"bytes\":{bytes}{if terms == "" { "" } else { "," }}{terms}}")
}

pub fn apply(client: TestClient, proposal: Reply) -> Reply {
  client.post("/cleanups/{proposal.int_at("id")}/apply", "")
}

// Proposes a cleanup and applies it. Returns the outcomes.
pub fn clean_up(files: [Int]) -> Text { outcomes(apply(admin(), propose(admin(), files))) }

// Proposes a cleanup, and returns its outcomes and its freed bytes.
pub fn would_free(files: [Int]) -> (Text, Int) {
  report = propose(admin(), files)
  (outcomes(report), report.int_at("freed_bytes"))
}

// ## Replies

pub fn is_refusal(reply: Reply, status: Int, code: Str) -> Bool {
  reply.status() == status and reply.text_at("code") == code
}

pub fn is_unknown_name(reply: Reply, name: Str) -> Bool {
  is_refusal(reply, 400, "unknown_name") and reply.text_at("field") == name
}

// One field of each item in a reply's list, joined by spaces.
pub fn column(reply: Reply, list: Str, field: Str) -> Text {
  List.filled_by(reply.int_at("{list}.size"), at => reply.text_at("{list}.{at}.{field}")).join(" ")
}

pub fn outcomes(report: Reply) -> Text { column(report, "files", "outcome") }

// The last part of each path in a report, in order of id.
pub fn names(report: Reply) -> Text {
  paths = column(report, "files", "file.path")
  paths.split(' ').map(path => copy (path.cut_last('/').1 else path)).join(" ")
}

pub fn frees(report: Reply, files: Str, bytes: Int) -> Bool {
  report.status() == 201
    and names(report) == files
    and report.int_at("freed_bytes") == bytes
    and outcomes(report).split(' ').all(outcome => outcome == "rebuildable")
}

// ## The catalog, as the routes show it

pub fn discarded_ids() -> Text { column(admin().get("/files?is_stored=false"), "items", "id") }

pub fn state_of(proposal: Reply) -> Text {
  admin().get("/cleanups/{proposal.int_at("id")}").text_at("state")
}

pub fn inputs_of(run: Int) -> Text { admin().get("/runs/{run}").json_at("inputs") }

// All that the lab can read of its runs, wants and reports.
pub fn records_shown() -> List<Text> {
  cleanups =
    List.filled_by(admin().get("/cleanups").int_at("items.size"), at => "/cleanups/{at + 1}")
  lists: List<Text> = ["/runs", "/projects/1/wants", "/projects/1/rebuilds"]
  (lists + cleanups).map(path => copy admin().get(path).body)
}

// ## Paths

// Deleting one of the two would delete the other.
pub fn share_bytes(a: Str, b: Str) -> Bool {
  (first, second) = (a.split('/').list(), b.split('/').list())
  depth = min(first.size, second.size)
  first[..depth] == second[..depth]
}
