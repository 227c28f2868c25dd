import keys
import server/scenarios { anonymous }
import ./scenes { add_person, admin, server_keys, with_server }

with scenarios
with Keys, keys.KeyChecks = server_keys()

test "only an admin adds accounts" {
  with_server(() => {
    body = `{"name":"Trần Thị Mai","role":"inspector"}`
    expect anonymous().post("/accounts", body).status() == 401
    for role in [Role.buyer, :inspector, :supervisor] {
      expect add_person(role.name, role).client.post("/accounts", body).status() == 403
    }

    expect admin().post("/accounts", body).status() == 201
    expect admin().post("/accounts", `{"name":"Mai","role":"owner"}`).status() == 400
  })
}
