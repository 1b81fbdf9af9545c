// Helpers for the scenes, which run the real server beside an empty database.
import json
import server/scenarios { Reply, TestClient, as_user }

pub const admin_token: Str = "the admin's token for tests"

pub fn with_token(name: Str, token: Str) -> TestClient {
  as_user(name).with_header("authorization", "Bearer {token}")
}

pub fn admin() -> TestClient { with_token("admin", admin_token) }

// The first member's account is number 2.
pub fn add_member(name: Str) -> TestClient {
  body = json.object().put("name", name).put("role", "member").finish()
  id = admin().post("/accounts", body).int_at("id")
  with_token(name, admin().post("/accounts/{id}/token", "").text_at("token"))
}

pub fn post_file(client: TestClient, path: Str, bytes: Int) -> Reply {
  client.post("/files", json.object().put("path", path).put("bytes", bytes).finish())
}

pub fn is_refusal(reply: Reply, status: Int, code: Str) -> Bool {
  reply.status() == status and reply.text_at("code") == code
}

pub fn add_file(client: TestClient, path: Str, bytes: Int) -> Int {
  post_file(client, path, bytes).int_at("id")
}

pub fn add_tool(name: Str) -> Int {
  admin().post("/tools", json.object().put("name", name).finish()).int_at("id")
}

// One field of each item in a reply's list, joined by spaces.
pub fn column(reply: Reply, list: Str, field: Str) -> Text {
  List.filled_by(reply.int_at("{list}.size"), at => reply.text_at("{list}.{at}.{field}")).join(" ")
}

pub fn post_run(client: TestClient, tool_id: Int, inputs: [Int], outputs: [Int]) -> Reply {
  body = json.object().put("tool_id", tool_id).put("command", "make it")
  client.post("/runs", body.put("inputs", inputs).put("outputs", outputs).finish())
}

pub fn add_run(client: TestClient, tool_id: Int, inputs: [Int], outputs: [Int]) -> Int {
  post_run(client, tool_id, inputs, outputs).int_at("id")
}

pub fn mark_run(client: TestClient, id: Int, is_sound: Bool) -> Reply {
  client.patch("/runs/{id}", json.object().put("is_sound", is_sound).finish())
}

pub fn add_inputs(client: TestClient, run: Int, files: [Int]) -> Reply {
  client.post("/runs/{run}/inputs", json.object().put("files", files).finish())
}

pub fn add_project(client: TestClient) -> Int {
  client.post("/projects", `{"name":"a study"}`).int_at("id")
}

pub fn want(client: TestClient, project: Int, files: [Int]) -> Reply {
  client.post("/projects/{project}/wants", json.object().put("files", files).finish())
}

pub fn mark_tool(id: Int, is_available: Bool) -> Reply {
  admin().patch("/tools/{id}", json.object().put("is_available", is_available).finish())
}

pub fn propose(client: TestClient, files: [Int]) -> Reply {
  client.post("/cleanups", json.object().put("files", files).finish())
}

pub fn outcomes(report: Reply) -> Text { column(report, "files", "outcome") }

// Ann's tool 1 made file 2 from file 1, and file 3 from that. Her project 1 wants file 3, and
// nothing makes file 4.
pub fn set_up_pipeline() -> TestClient {
  (ann, tool) = (add_member("ann"), add_tool("pipeline"))
  for (path, bytes) in [("/reads", 1000), ("/bam", 200), ("/vcf", 30), ("/log", 4)] {
    _ = add_file(ann, path, bytes)
  }

  _ = [add_run(ann, tool, [1], [2]), add_run(ann, tool, [2], [3])]
  expect want(ann, add_project(ann), [3]).status() == 204
  ann
}

pub fn apply(client: TestClient, proposal: Reply) -> Reply {
  client.post("/cleanups/{proposal.int_at("id")}/apply", "")
}

pub fn discarded_ids() -> Text { column(admin().get("/files?is_stored=false"), "items", "id") }

// Ann's files 1 and 2 can each be made from the other, and her project wants both.
pub fn set_up_twins() -> TestClient {
  (ann, tool) = (add_member("ann"), add_tool("samtools"))
  (bam, cram) = (add_file(ann, "/a.bam", 90), add_file(ann, "/a.cram", 50))
  _ = [add_run(ann, tool, [bam], [cram]), add_run(ann, tool, [cram], [bam])]
  expect want(ann, add_project(ann), [bam, cram]).status() == 204
  ann
}

// Ann's sample, as files 1 to 6: ref, reads, sam, bam, cram and vcf. Her project 1 wants the VCF.
// Run 4 makes the BAM again from the CRAM.
pub fn set_up_sample() -> TestClient {
  (ann, tool) = (add_member("ann"), add_tool("pipeline"))
  ref = add_file(ann, "/lab/ref", 3)
  (reads, sam) = (add_file(ann, "/lab/s1/reads", 50), add_file(ann, "/lab/s1/sam", 300))
  (bam, cram) = (add_file(ann, "/lab/s1/bam", 70), add_file(ann, "/lab/s1/cram", 18))
  vcf = add_file(ann, "/lab/s1/vcf", 5)
  _ = [add_run(ann, tool, [reads, ref], [sam]), add_run(ann, tool, [sam], [bam])]
  _ = [add_run(ann, tool, [bam, ref], [cram]), add_run(ann, tool, [cram, ref], [bam])]
  _ = add_run(ann, tool, [bam, ref], [vcf])
  expect want(ann, add_project(ann), [vcf]).status() == 204
  ann
}

// Beside the sample, Bob has account 3 and two files that can each be made from the other.
pub fn add_neighbor() -> TestClient {
  bob = add_member("bob")
  (x, y) = (add_file(bob, "/lab/s10/x", 400), add_file(bob, "/lab/s10/y", 400))
  _ = [add_run(bob, 1, [x], [y]), add_run(bob, 1, [y], [x])]
  bob
}

// `terms` has any of the request's other fields, as JSON.
pub fn sweep(client: TestClient, bytes: Int, terms: Str = "") -> Reply {
  client.post("/sweeps", "\{\"bytes\":{bytes}{if terms == "" { "" } else { "," }}{terms}}")
}

// The last part of each path in a report, in order of id.
pub fn names(report: Reply) -> Text {
  paths = column(report, "files", "file.path")
  paths.split(' ').map(path => copy (path.cut_last('/').1 else path)).join(" ")
}
