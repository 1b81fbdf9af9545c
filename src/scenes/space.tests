// Showing where the space is.
import sql
import ../main { with_rows, with_server }
import ./lab { add_file, admin, apply, column, is_refusal, propose }
import ./set_ups { add_neighbor, set_up_sample }

with main

test "the stored bytes are shown by whole parts of paths, and by owner" {
  with_server(() => {
    (ann, bob) = (set_up_sample(), add_neighbor())
    in_lab = ann.get("/space?under=/lab")
    expect in_lab.int_at("files") == 8 and in_lab.int_at("bytes") == 1246
    expect column(in_lab, "parts", "path") == "/lab/s10 /lab/s1 /lab/ref"
    expect column(in_lab, "parts", "bytes") == "800 443 3"
    expect in_lab.json_at("owners") == `[{"owner_id":3,"bytes":800},{"owner_id":2,"bytes":446}]`
    expect ann.get("/space").json_at("parts") == `[{"path":"/lab","bytes":1246}]`
    expect ann.get("/space?under=/lab/ref").body
      == `{"files":1,"bytes":3,"parts":[],"owners":[{"owner_id":2,"bytes":3}]}`
    expect ann.get("/space?under=/la").body == `{"files":0,"bytes":0,"parts":[],"owners":[]}`
    expect column(bob.get("/space?under=/lab&owner_id=2"), "parts", "bytes") == "443 3"
    expect bob.get("/space?under=/lab/ref&owner_id=3").int_at("files") == 0

    expect apply(ann, propose(ann, [3])).status() == 200
    expect column(ann.get("/space?under=/lab"), "parts", "bytes") == "800 143 3"
    expect ann.get("/space?under=/lab/s1").int_at("bytes") == 143
  })
}

test "the space is only shown for a plain path and a known owner" {
  with_server(() => {
    for path in ["/lab/", "/", "lab", "/lab/.."] {
      expect admin().get("/space?under={path}").status() == 400
    }

    expect is_refusal(admin().get("/space?owner_id=9"), 422, "unknown_account")
  })
}

test "a folder's name is no pattern, and its parts tie in the order of their bytes" {
  with_server(() => {
    for name in ["b", "\u{e9}", "a.", "Z", "a/x"] { _ = add_file(admin(), "/\u{e9}_/{name}", 7) }
    for path in ["/\u{e9}x/a", "/\u{e9}_.a", "/\u{e9}_0", "/\u{e9}_/empty"] {
      _ = add_file(admin(), path, 0)
    }

    shown = admin().get("/space?under=/%C3%A9_")
    expect shown.int_at("files") == 6 and column(shown, "parts", "bytes") == "7 7 7 7 7 0"
    expect column(shown, "parts", "path").replace("/\u{e9}_/", "") == "Z a a. b \u{e9} empty"
  })
}

test "the 100 largest parts and owners are listed, but all are counted" {
  rows: [Sql] = [
    "insert into account (name, role) select n, 'member' from generate_series(2, 102) n",
    "insert into file (path, bytes, owner_id) select '/' || n, n / 100, n from generate_series(1, 102) n",
  ]

  with_rows(rows, () => {
    shown = admin().get("/space")
    expect shown.int_at("files") == 102 and shown.int_at("bytes") == 3
    expect shown.int_at("parts.size") == 100 and shown.int_at("owners.size") == 100
    expect column(shown, "parts", "path").starts_with("/100 /101 /102 /1 /10 /11 ")
    expect column(shown, "owners", "owner_id").starts_with("100 101 102 1 2 3 ")
  })
}
