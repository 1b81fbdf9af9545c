// Accounts and their tokens.
import server/scenarios { anonymous }
import ../main { with_server }
import ./lab { add_member, admin, admin_token, is_refusal, post_file, with_token }

with main

test "only staff hand out tokens, and a new token ends the last one" {
  with_server(() => {
    ann = add_member("ann")
    expect post_file(ann, "/a", 1).status() == 201
      and post_file(anonymous(), "/b", 1).status() == 401
    expect ann.post("/accounts/2/token", "").status() == 403
    expect admin().post("/accounts/2/token", "").status() == 201
    expect post_file(ann, "/c", 1).status() == 401
  })
}

test "the admin isn't told that its token was replaced, since that's a setting" {
  with_server(() => {
    expect is_refusal(admin().post("/accounts/1/token", ""), 409, "token_is_a_setting")
    expect admin().get("/tools").status() == 200
  })
}

test "any account has just one token that works, whoever asks for another" {
  with_server(() => {
    _ = admin().post("/accounts", `{"name":"ann","role":"member"}`)
    _ = admin().post("/accounts", `{"name":"bo","role":"staff"}`)
    bo_token = admin().post("/accounts/3/token", "").text_at("token")
    asker = with_token("asker", each(copy admin_token, bo_token))
    account = each(1, 2, 3)

    // Each token that the account has had, oldest first.
    var tokens: List<Text> = match account {
      1 => [admin_token]
      3 => [bo_token]
      else => []
    }

    for _ in 0..2 {
      reply = asker.post("/accounts/{account}/token", "")
      if reply.status() == 201 { tokens.push(reply.text_at("token")) }
      working = tokens.filter(token => with_token("holder", token).get("/tools").status() == 200)
      expect working == tokens.last_items(1)
    }
  })
}
