// Fields and parameters that a route doesn't take.
import server/scenarios { anonymous }
import ../main { with_server }
import ./backstage { every_row }
import ./lab {
  add_file, add_member, admin, apply, clean_up, column, discarded_ids, is_refusal, is_unknown_name,
  post_file, propose,
}
import ./set_ups { set_up_pipeline }

with main

test "an apply or a restore that's sent a field or a parameter is refused, and does nothing" {
  with_server(() => {
    ann = add_member("ann")
    _ = propose(ann, [add_file(ann, "/a/x", 5), add_file(ann, "/a/y", 7)])
    expect is_unknown_name(ann.post("/cleanups/1/apply", `{"files":[1]}`), "files")
    expect is_unknown_name(ann.post("/cleanups/1/apply", `{"dry_run":true}`), "dry_run")
    expect is_unknown_name(ann.post("/cleanups/1/apply?dry_run=true", `{}`), "dry_run")
    for body in ["[]", `{`] { expect ann.post("/cleanups/1/apply", body).status() == 400 }
    expect discarded_ids() == "" and ann.get("/cleanups/1").text_at("state") == "proposed"

    expect ann.post("/cleanups/1/apply", "").int_at("freed_bytes") == 12
    expect is_unknown_name(ann.post("/files/1/restore", `{"bytes":900}`), "bytes")
    expect discarded_ids() == "1 2"
    expect ann.post("/files/1/restore", `{}`).status() == 200 and discarded_ids() == "2"
  })
}

test "a misspelled filter is refused, and isn't taken for no filter" {
  with_server(() => {
    ann = add_member("ann")
    _ = [add_file(ann, "/a/x", 5), add_file(ann, "/b/y", 7)]
    expect is_unknown_name(ann.get("/space?undr=/a"), "undr")
    expect is_unknown_name(ann.get("/files?is_stord=false"), "is_stord")
    expect is_unknown_name(ann.post("/sweeps?under=/a", `{"bytes":1}`), "under")

    space = ann.get("/space?under=/a")
    expect space.int_at("files") == 1 and space.int_at("bytes") == 5
    expect column(ann.get("/files?is_stored=true&limit=1"), "items", "path") == "/a/x"
    expect anonymous().get("/healthz?x=1").status() == 200
  })
}

// A request that works in `set_up_every_route`'s lab, with the parameters that its route takes.
data Usage { method: Text, path: Text, parameters: List<Text> = [], body: Text = "" }

fn usages() -> List<Usage> {
  get = "GET"
  [
    Usage { method: get, path: "/accounts", parameters: ["after", "limit"] },
    Usage { method: get, path: "/tools", parameters: ["after", "limit"] },
    Usage { method: get, path: "/projects", parameters: ["after", "limit"] },
    Usage { method: get, path: "/projects/1/wants", parameters: ["after", "limit"] },
    Usage { method: get, path: "/projects/1/rebuilds", parameters: ["after"] },
    Usage { method: get, path: "/cleanups", parameters: ["after", "limit"] },
    Usage { method: get, path: "/cleanups/1", parameters: ["after"] },
    Usage {
      method: get,
      path: "/files",
      parameters: ["after", "limit", "owner_id", "is_stored", "path"],
    },
    Usage { method: get, path: "/files/1" },
    Usage { method: get, path: "/files/2/rebuild" },
    Usage { method: get, path: "/runs", parameters: ["after", "limit", "input", "output"] },
    Usage { method: get, path: "/runs/1" },
    Usage { method: get, path: "/space", parameters: ["under", "owner_id"] },
    Usage { method: "POST", path: "/accounts", body: `{"name":"bo","role":"member"}` },
    Usage { method: "POST", path: "/accounts/2/token" },
    Usage { method: "POST", path: "/tools", body: `{"name":"bwa"}` },
    Usage { method: "PATCH", path: "/tools/1", body: `{"is_available":true}` },
    Usage { method: "POST", path: "/files", body: `{"path":"/new","bytes":1}` },
    Usage { method: "POST", path: "/files/2/restore" },
    Usage { method: "DELETE", path: "/files/5" },
    Usage {
      method: "POST",
      path: "/runs",
      body: `{"tool_id":1,"command":"c","inputs":[1],"outputs":[3]}`,
    },
    Usage { method: "PATCH", path: "/runs/2", body: `{"is_sound":false}` },
    Usage { method: "POST", path: "/runs/2/inputs", body: `{"files":[1]}` },
    Usage { method: "DELETE", path: "/runs/2" },
    Usage { method: "POST", path: "/projects", body: `{"name":"another"}` },
    Usage { method: "POST", path: "/projects/1/wants", body: `{"files":[1]}` },
    Usage { method: "DELETE", path: "/projects/1/wants/3" },
    Usage { method: "POST", path: "/cleanups", body: `{"files":[3]}` },
    Usage { method: "POST", path: "/sweeps", body: `{"bytes":1}` },
    Usage { method: "POST", path: "/cleanups/2/apply" },
  ]
}

// The pipeline's BAM is discarded, and cleanup 2 would discard its log. Nothing uses file 5.
fn set_up_every_route() {
  ann = set_up_pipeline()
  _ = [apply(ann, propose(ann, [2])), propose(ann, [4]), post_file(ann, "/mistake", 1)]
}

test "each route refuses just the parameters that it doesn't take, and then changes nothing" {
  known = Set.of(usages().flat_map(usage => copy usage.parameters))
  with_server(() => {
    set_up_every_route()
    for usage in usages() {
      before = every_row()
      for name in known.keys() + ["dry_run", "id", "files", "bytes", "Limit"] {
        value = if name == "limit" { "1" } else { "" }
        reply = admin().call(usage.method, "{usage.path}?{name}={value}", usage.body)
        if usage.parameters.has(name) {
          expect reply.status() == 200
        } else {
          expect is_unknown_name(reply, name)
        }
      }

      expect every_row() == before
      expect admin().call(usage.method, usage.path, usage.body).status() < 300
    }
  })
}

test "each write refuses a field that it doesn't take, and then changes nothing" {
  with_server(() => {
    set_up_every_route()
    no_fields = each("", `{}`, ` { } `)
    for usage in usages().filter(usage => usage.method != "GET") {
      before = every_row()
      rest = if usage.body == "" { "}" } else { ",{usage.body[1..]}" }
      for value in ["true", "null", `{}`] {
        reply = admin().call(usage.method, usage.path, `{"dry_run":` + value + rest)
        expect is_unknown_name(reply, "dry_run")
      }

      for body in ["[]", `[{}]`, `{`, `{}{}`, "null", "0", `""`, " ", "dry_run=true"] {
        expect admin().call(usage.method, usage.path, body).status() == 400
      }

      expect every_row() == before
      body = if usage.body == "" { no_fields } else { usage.body }
      expect admin().call(usage.method, usage.path, body).status() < 300
    }
  })
}

test "a parameter is known by its name, however that's written and wherever it comes" {
  with_server(() => {
    _ = set_up_pipeline()
    for query in ["", "&", "%75nder=/bam", "&under=/bam&", "under=/a%26b=c", "under=/a?b=c;d"] {
      expect admin().get("/space?{query}").status() == 200
    }

    for (query, name) in [
      ("dry_run", "dry_run"),
      ("under=/bam&dry%5Frun=1", "dry_run"),
      ("dry+run=1&under=/bam", "dry run"),
      ("under%3D/bam", "under=/bam"),
      ("?under=/bam", "?under"),
      ("%C3%A9=1", "\u{e9}"),
    ] {
      expect is_unknown_name(admin().get("/space?{query}"), name)
    }

    for query in ["=1", "%=1", "%ff=1", "%00=1", "a".repeat(20_000)] {
      expect is_refusal(admin().get("/space?{query}"), 400, "unknown_name")
    }
  })
}

test "an apply waits for a body that's slow or large, and refuses that too" {
  with_server(() => {
    ann = set_up_pipeline()
    _ = propose(ann, [4])
    body = `{"dry_run":true}` + " ".repeat(each(0, 200_000))
    expect is_unknown_name(ann.with_slow_body(5s).post("/cleanups/1/apply", body), "dry_run")
    expect discarded_ids() == ""
  })
}

test "a stranger, or a member on a route for staff, is refused for that first" {
  with_server(() => {
    expect anonymous().get("/files?x=1").status() == 401
    expect add_member("ann").post("/accounts/2/token?x=1", `{"x":1}`).status() == 403
  })
}

test "an unknown name is refused before an unknown id, another owner or a conflict" {
  with_server(() => {
    (ann, bob) = (set_up_pipeline(), add_member("bob"))
    expect clean_up([4]) == "gone_for_good"
    for (client, method, path, status) in [
      (ann, "GET", "/files/9", 404),
      (bob, "DELETE", "/files/1", 403),
      (ann, "DELETE", "/files/1", 409),
      (ann, "POST", "/cleanups/1/apply", 409),
    ] {
      expect client.call(method, path, "").status() == status
      expect is_unknown_name(client.call(method, "{path}?x=1", ""), "x")
      if method != "GET" {
        expect is_unknown_name(client.call(method, path, `{"x": 1}`), "x")
      }
    }
  })
}

test "a read's body is ignored" {
  with_server(() => {
    ann = set_up_pipeline()
    for path in ["/files/1", "/files/9"] {
      (plain, with_body) = (ann.get(path), ann.call("GET", path, `{"x": 1}`))
      expect with_body.status() == plain.status() and with_body.body == plain.body
    }
  })
}
