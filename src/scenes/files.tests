// Entering and listing files.
import random
import ../main { with_server }
import ./lab {
  add_file, add_member, admin, apply, column, is_refusal, outcomes, post_file, propose, share_bytes,
}

with main

test "a file is entered once, under one spelling and with a real size" {
  with_server(() => {
    ann = add_member("ann")
    expect post_file(ann, "/seq/a.bam", 7).body
      == `{"id":1,"path":"/seq/a.bam","bytes":7,"owner_id":2,"is_stored":true}`
    expect is_refusal(post_file(admin(), "/seq/a.bam", 7), 409, "path_taken")

    for path in ["", "/", "seq/a.bam", "/seq//a.bam", "/seq/./a.bam", "/x/../a", "/seq/", "/a\nb"] {
      expect post_file(ann, path, 7).status() == 400
    }

    expect post_file(ann, "/" + "a".repeat(1023), 0).status() == 201
    expect post_file(ann, "/" + "a".repeat(1024), 0).status() == 400
    expect post_file(ann, "/negative", -1).status() == 400
    expect post_file(ann, "/huge", 100_000_000_000_001).status() == 400
  })
}

test "nothing is entered inside a folder that's an entry, or around it" {
  with_server(() => {
    ann = add_member("ann")
    _ = add_file(ann, "/seq/run7", 900)
    for path in ["/seq/run7/s1.fastq", "/seq/run7/a/b", "/seq"] {
      refused = post_file(ann, path, 900)
      expect is_refusal(refused, 409, "path_overlaps") and refused.text_at("path") == "/seq/run7"
      expect refused.text_at("error").contains("/seq/run7")
    }

    expect is_refusal(post_file(ann, "/seq/run7", 900), 409, "path_taken")
    expect column(ann.get("/files"), "items", "path") == "/seq/run7"
    for path in ["/seq/run70", "/seq/run7.md5", "/seq/Run7/x"] {
      expect post_file(ann, path, 900).status() == 201
    }
  })
}

test "a discarded entry still can't be overlapped, by its owner or anyone else" {
  with_server(() => {
    (ann, bo) = (add_member("ann"), add_member("bo"))
    expect outcomes(apply(ann, propose(ann, [add_file(ann, "/old/a/x", 1)]))) == "gone_for_good"
    expect is_refusal(post_file(ann, "/old/a", 1), 409, "path_overlaps")
    expect is_refusal(post_file(bo, "/old/a", 1), 409, "path_overlaps")
    for path in ["/old/_", "/old/%"] { expect post_file(ann, path, 1).status() == 201 }
  })
}

test "a path is entered just when it shares no bytes on disk with an entry" {
  // These sort on both sides of a slash, are special in a pattern, or differ just in form.
  parts = ["a", "a.", "a0", "A", "_", "%", "\\", "\u{e9}", "e\u{301}", "\u{10ffff}", `"{,'`]
  var rng = random.new(each(1, 2, 3))
  with_server(() => {
    members = [add_member("ann"), add_member("bo")]
    var entered = List<Text>()
    for turn in 0..200 {
      // Deep paths come first, so that folders have entries to go around.
      depth = if turn < 40 { 2 + rng.below(3) } else { 1 + rng.below(4) }
      path = List.filled_by(depth, _ => "/{parts[rng.below(parts.size)]}").join("")
      member = members[rng.below(2)]
      reply = post_file(member, path, 1)
      overlapped = entered.filter(other => share_bytes(path, other))
      if entered.has(path) {
        expect is_refusal(reply, 409, "path_taken")
      } else if not overlapped.is_empty() {
        expect is_refusal(reply, 409, "path_overlaps") and overlapped.has(reply.text_at("path"))
      } else {
        expect reply.status() == 201
        entered.push(path)
        if rng.below(4) == 0 {
          expect apply(member, propose(member, [reply.int_at("id")])).status() == 200
        }
      }
    }

    expect column(admin().get("/files?limit=200"), "items", "path") == entered.join(" ")
  })
}

test "only staff enter a file for someone else" {
  with_server(() => {
    ann = add_member("ann")
    expect is_refusal(ann.post("/files", `{"path":"/a","bytes":1,"owner_id":1}`), 403, "not_owner")
    expect admin().post("/files", `{"path":"/a","bytes":1,"owner_id":2}`).int_at("owner_id") == 2
    expect is_refusal(
      admin().post("/files", `{"path":"/b","bytes":1,"owner_id":9}`),
      422,
      "unknown_account",
    )
  })
}

test "the whole lab can list files and their owners" {
  with_server(() => {
    (ann, bo) = (add_member("ann"), add_member("bo"))
    _ = [add_file(ann, "/a", 1), add_file(bo, "/b", 2), add_file(ann, "/c", 3)]
    expect column(bo.get("/files?owner_id=2"), "items", "path") == "/a /c"
    expect column(bo.get("/files?path=/c"), "items", "id") == "3"
    next = bo.get("/files?limit=2").text_at("next")
    expect column(bo.get("/files?after={next}"), "items", "path") == "/c"
    expect bo.get("/files/1").text_at("path") == "/a" and bo.get("/files/4").status() == 404
    expect bo.get("/accounts").json_at("items.1") == `{"id":2,"name":"ann","role":"member"}`
  })
}

test "an overlap's reply has its code and the entry's path" {
  with_server(() => {
    _ = add_file(admin(), `/a"b`, 1)
    expect post_file(admin(), `/a"b/c`, 1).body
      == `{"error":"that path overlaps an entry: /a\"b","code":"path_overlaps","path":"/a\"b"}`
  })
}
