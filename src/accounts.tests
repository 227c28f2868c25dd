import keys
import tasks
import server/scenarios { anonymous }
import server/test_db
import ./scenes { add_person, admin, server_keys, with_server, with_token }

with scenarios
with Keys, keys.KeyChecks = server_keys()

test "only an admin adds accounts" {
  with_server(() => {
    body = `{"name":"Trần Thị Mai","role":"inspector"}`
    expect anonymous().post("/accounts", body).status() == 401
    for role in [Role.buyer, :inspector, :supervisor] {
      expect add_person(role.name, role).client.post("/accounts", body).status() == 403
    }

    expect admin().post("/accounts", body).status() == 201
    expect admin().post("/accounts", `{"name":"Mai","role":"owner"}`).status() == 400
  })
}

test "a token stops working once it's replaced or revoked" {
  with_server(() => {
    lan = add_person("lan", :supervisor)
    expect lan.client.get("/accounts").text_at("items.1.role") == "supervisor"
    expect lan.client.post("/accounts/1/token", "").status() == 403

    renewed = with_token("lan", admin().post("/accounts/{lan.id}/token", "").text_at("token"))
    expect lan.client.get("/accounts").status() == 401
    expect renewed.get("/accounts").status() == 200

    expect admin().delete("/accounts/{lan.id}/token").status() == 204
    expect renewed.get("/accounts").status() == 401
    expect admin().delete("/accounts/99/token").status() == 404
  })
}

// Whichever goes first, the account ends with no token.
test "an admin can't outlast their revocation by replacing their own token at the same time" {
  with_server(() => {
    kim = add_person("kim", :admin)
    path = "/accounts/{kim.id}/token"
    replies = simulate(only: [], () => {
      tasks.map_index(2, i => if i == 0 { admin().delete(path) } else { kim.client.post(path, "") })
    })

    expect replies[0].status() == 204 and replies[1].status() is 201 | 401
    expect test_db.rows("select name from account where token_hash is not null").is_empty()
  })
}

test "the server never says that it has revoked ADMIN_TOKEN, which only its setting can do" {
  with_server(() => {
    expect admin().delete("/accounts/1/token").status() == 409
    expect admin().post("/accounts/1/token", "").status() == 409
    expect admin().get("/accounts").status() == 200
  })
}
