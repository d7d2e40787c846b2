import json
import keys
import tasks
import server/scenarios { Reply, TestClient, anonymous }
import server/test_db
import ./school { Entry, add_building, add_floor, hire, principal, with_server, with_token }

with scenarios
with Keys, keys.KeyChecks = school.test_keys()

test "only a principal manages accounts" {
  with_server(() => {
    for client in [hire("ann"), hire("tom", "technician")] {
      expect client.get("/accounts").status() == 403
      expect client.post("/accounts", `{"name":"me","role":"principal"}`).status() == 403
      expect client.post("/accounts/1/token", "").status() == 403
      expect client.delete("/accounts/2/token").status() == 403
    }

    expect anonymous().get("/accounts").status() == 401
    expect principal().get("/accounts").json_at("items.1")
      == `{"id":2,"name":"ann","role":"teacher"}`
    expect principal().post("/accounts", `{"name":" ","role":"teacher"}`).status() == 400
  })
}

test "a token stops working once it's replaced or withdrawn" {
  with_server(() => {
    before = hire("pat", "principal")
    expect before.get("/accounts").status() == 200

    after = with_token("pat", principal().post("/accounts/2/token", "").text_at("token"))
    expect before.get("/accounts").status() == 401 and after.get("/accounts").status() == 200

    expect principal().delete("/accounts/2/token").status() == 204
    expect after.get("/accounts").status() == 401
    expect principal().post("/accounts/9/token", "").status() == 404
  })
}

test "the admin's token is a setting, so no route says that it has replaced or withdrawn it" {
  with_server(() => {
    pat = hire("pat", "principal")
    expect pat.delete("/accounts/1/token").status() == 409
    expect pat.post("/accounts/1/token", "").status() == 409
    expect principal().get("/accounts").status() == 200
  })
}

test "any account's token stops working exactly when a route says that it has ended" {
  with_server(() => {
    people = [principal()] + ["teacher", "technician", "principal"].map(role => hire(role, role))
    expect principal().get("/accounts").int_at("items.size") == people.size

    position = each(0..4)
    reply = principal().call(each("POST", "DELETE"), "/accounts/{position + 1}/token", "")
    for other, client in people {
      has_ended = other == position and reply.status() < 300
      expect client.get("/buildings").status() == if has_ended { 401 } else { 200 }
    }
  })
}

// Account 2's token is withdrawn or replaced after this request has signed in, and before its body
// has arrived.
fn post_too_late(client: TestClient, path: Str, body: Str, ended_by: Str = "DELETE") -> Reply {
  replies = tasks.map_index(2, i => if i == 0 {
    client.with_slow_body(1s).post(path, body)
  } else {
    _ = tasks.sleep(200ms)
    principal().call(ended_by, "/accounts/2/token", "")
  })

  expect replies[1].status() == if ended_by == "DELETE" { 204 } else { 201 }
  replies[0]
}

test "a principal who is being removed can't hand themselves a new token" {
  with_server(() => {
    pat = hire("pat", "principal")
    expect post_too_late(pat, "/accounts/2/token", "\{      }").status() == 401
    expect test_db.rows("select id from account where token_hash is not null").is_empty()
  })
}

test "no role's write is saved once its token has been withdrawn or replaced" {
  with_server(() => {
    floor_id = add_floor(add_building("Main"), "Ground")
    (role, path, body) = each(
      ("teacher", "/lessons", json.encode(Entry { floor_id, wanted: 5 })),
      ("technician", "/carts", Text(`{"name":"Red"}`)),
      ("principal", "/accounts", Text(`{"name":"friend","role":"principal"}`)),
    )

    client = hire("pat", role)
    before = principal().get(path).body
    expect post_too_late(client, path, body, ended_by: each("DELETE", "POST")).status() == 401
    expect principal().get(path).body == before

    // It wasn't refused for being slow.
    expect hire("sam", role).with_slow_body(1s).post(path, body).status() == 201
  })
}
