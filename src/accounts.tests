import keys
import tasks
import server/scenarios { TestClient, anonymous }
import server/test_db
import ./database
import ./main
import ./scenes { add_person, admin, server_keys, with_server, with_token }

with scenarios
with Keys, keys.KeyChecks = server_keys()

test "only an admin adds accounts" {
  with_server(() => {
    body = `{"name":"Trần Thị Mai","role":"inspector"}`
    expect anonymous().post("/accounts", body).status() == 401
    for role in [Role.buyer, :inspector, :supervisor] {
      expect add_person(role.name, role).client.post("/accounts", body).status() == 403
    }

    expect admin().post("/accounts", body).status() == 201
    expect admin().post("/accounts", `{"name":"Mai","role":"owner"}`).status() == 400
  })
}

test "a token stops working once it's replaced or revoked" {
  with_server(() => {
    lan = add_person("lan", :supervisor)
    expect lan.client.get("/accounts").text_at("items.1.role") == "supervisor"
    expect lan.client.post("/accounts/1/token", "").status() == 403

    renewed = with_token("lan", admin().post("/accounts/{lan.id}/token", "").text_at("token"))
    expect lan.client.get("/accounts").status() == 401
    expect renewed.get("/accounts").status() == 200

    expect admin().delete("/accounts/{lan.id}/token").status() == 204
    expect renewed.get("/accounts").status() == 401
    expect admin().delete("/accounts/99/token").status() == 404
  })
}

// Whichever goes first, the account ends with no token.
test "an admin can't outlast their revocation by replacing their own token at the same time" {
  with_server(() => {
    kim = add_person("kim", :admin)
    path = "/accounts/{kim.id}/token"
    replies = simulate(only: [], () => {
      tasks.map_index(2, i => if i == 0 { admin().delete(path) } else { kim.client.post(path, "") })
    })

    expect replies[0].status() == 204 and replies[1].status() is 201 | 401
    expect test_db.rows("select name from account where token_hash is not null").is_empty()
  })
}

test "the server never says that it has revoked ADMIN_TOKEN, which only its setting can do" {
  with_server(() => {
    expect admin().delete("/accounts/1/token").status() == 409
    expect admin().post("/accounts/1/token", "").status() == 409
    expect admin().get("/accounts").status() == 200
  })
}

test "an upgrade ends a second token that ADMIN_TOKEN's account was given, and no other" {
  inserts: List<Sql> = [
    "update account set token_hash = sha256('second')",
    "insert into account (name, role, token_hash) values ('kim', 'admin', sha256('kim'))",
  ]
  test_db.run(main.main, database.before_admin_token_rule, inserts: inserts, () => {
    expect with_token("second", "second").get("/accounts").status() == 401
    expect with_token("kim", "kim").get("/accounts").status() == 200
  })
}

// Account 1 is ADMIN_TOKEN's, and the others have one of each role.
type AccountId = Int where 1 <= it <= 5
data Withdrawal { account_id: AccountId, gives_new_token: Bool }
type Withdrawals = List<Withdrawal> where it.size <= 8
data Token { account_id: Int, client: TestClient, works: Bool = true }

test "a token works until the server says that it's revoked or replaced" (steps: Withdrawals) {
  set_time_limit(3m)
  with_server(() => {
    var tokens: List<Token> = [Token { account_id: 1, client: admin() }]
    for role in Role.all {
      person = add_person(role.name, role)
      tokens.push(Token { account_id: person.id, client: person.client })
    }

    for Withdrawal { account_id, gives_new_token } in steps {
      method = if gives_new_token { "POST" } else { "DELETE" }
      reply = admin().call(method, "/accounts/{account_id}/token", "")
      if reply.status() < 300 {
        for edit token in tokens {
          if token.account_id == account_id { token.works = false }
        }

        if gives_new_token {
          tokens.push(Token { account_id, client: with_token("new", reply.text_at("token")) })
        }
      } else {
        expect reply.status() == 409 and account_id == 1
      }

      for token in tokens {
        expect token.client.get("/orders").status() == if token.works { 200 } else { 401 }
      }
    }
  })
}
