import json
import keys
import tasks
import server/access_test { Customer }
import server/request_search
import server/scenarios { anonymous, wait }
import server/test_db
import ./line { Station }
import ./scenes {
  add_defect_type, add_order, add_person, add_piece, admin, check_body, crack, fault, inspect,
  pass_at, server_keys, set_checklist, with_new_key, with_piece, with_server,
}

with scenarios
with Keys, keys.KeyChecks = server_keys()

test "each route turns away the roles below its own" {
  routes: List<(Text, Text, Role)> = [
    ("GET", "/orders", :buyer),
    ("GET", "/orders/9/final-inspections", :buyer),
    ("GET", "/orders/9/progress", :buyer),
    ("GET", "/defect-types", :inspector),
    ("GET", "/checklists/drying", :inspector),
    ("GET", "/pieces", :inspector),
    ("POST", "/pieces", :inspector),
    ("GET", "/pieces/P9", :inspector),
    ("POST", "/pieces/P9/checks", :inspector),
    ("GET", "/accounts", :supervisor),
    ("POST", "/defect-types", :supervisor),
    ("PUT", "/checklists/drying", :supervisor),
    ("POST", "/orders", :supervisor),
    ("PATCH", "/pieces/P9", :supervisor),
    ("GET", "/pieces/P9/corrections", :supervisor),
    ("PATCH", "/defects/9", :supervisor),
    ("GET", "/defects/9/corrections", :supervisor),
    ("GET", "/reports/yield", :supervisor),
    ("GET", "/reports/escapes", :supervisor),
    ("GET", "/reports/causes", :supervisor),
    ("GET", "/reports/comparison", :supervisor),
    ("POST", "/accounts", :admin),
    ("POST", "/accounts/9/token", :admin),
    ("DELETE", "/accounts/9/token", :admin),
  ]
  with_server(() => {
    clients = Role.all.map(role => add_person(role.name, role).client)
    for (method, path, least) in routes {
      expect anonymous().call(method, path, "").status() == 401
      for rank, client in clients {
        status = with_new_key(client).call(method, path, "").status()
        expect (status == 403) == (rank < Int(least)) and status != 401 and status < 500
      }
    }
  })
}

test "no write is saved after its token has been revoked or replaced" {
  writes: List<(Text, Text, Text)> = [
    ("POST", "/pieces", `{"serial":"P2","model":"CHAIR","lot":"L1"}`),
    ("POST", "/pieces/P1/checks", check_body(:drying, [crack()])),
    ("POST", "/defect-types", `{"code":"WARP","name":"Cong vênh"}`),
    ("PUT", "/checklists/drying", `{"defect_types":["CRACK"]}`),
    ("POST", "/orders", `{"buyer_id":2,"reference":"PO-1"}`),
    ("PATCH", "/pieces/P1", `{"lot":"L2"}`),
    ("PATCH", "/defects/1", `{"repair_cost":0}`),
    ("POST", "/accounts", `{"name":"Kim again","role":"admin"}`),
    ("POST", "/accounts/2/token", `{}`),
    ("DELETE", "/accounts/2/token", `{}`),
  ]
  withdrawal = each("DELETE", "POST")
  with_piece(() => {
    _ = add_person("ann", :buyer)
    _ = inspect("P1", :drying, [crack()])
    for (method, path, body) in writes {
      // The request is signed in by its headers, and its token is withdrawn before its body ends.
      kim = add_person("kim", :admin)
      statuses = tasks.map_index(2, turn => {
        if turn == 0 {
          return with_new_key(kim.client).with_slow_body(500ms).call(method, path, body).status()
        }

        wait(100ms)
        admin().call(withdrawal, "/accounts/{kim.id}/token", "").status()
      })

      expect statuses == [401, if withdrawal == "DELETE" { 204 } else { 201 }]

      // Only the token was wrong.
      lan = add_person("lan", :admin)
      expect with_new_key(lan.client).call(method, path, body).status() is 200..=204
    }
  })
}

fn set_up_buyer(name: Str) -> Customer {
  (buyer, code) = (add_person(name, :buyer), name.upper_ascii())
  order_id = add_order(buyer, "{name} 1").int_at("id")
  _ = add_order(buyer, "{name} 2")
  _ = add_defect_type("EARLY-{code}")
  _ = add_defect_type("FINAL-{code}")
  _ = set_checklist(:drying, ["EARLY-{code}"])
  _ = add_piece(code, lot: "TIMBER-{code}", order_id: order_id)
  _ = inspect(code, :drying, [fault("EARLY-{code}", :drying, 123_456_789)])
  pass_at(code, Station.all[..3])
  caught = inspect(code, :finishing, [fault("FINAL-{code}", :assembly, 987_654_321)])
  for origin in Station.all {
    body = json.object().put("origin", origin).finish()
    _ = admin().patch("/defects/{caught.int_at("defects.0.id")}", body)
  }

  pass_at(code, [:finishing])
  for path in ["/orders", "/orders/{order_id}/final-inspections"] {
    _ = buyer.client.get("{path}?after={buyer.client.get("{path}?limit=1").text_at("next")}")
  }

  Customer {
    people: [buyer.client],
    staff: [admin()],
    staff_only: [
      "/accounts/*", "/defect-types", "/checklists/*", "POST /orders", "/pieces/*", "/defects/*",
      "/reports/*",
    ],
    never_sees: [
      ([buyer.client], "select lot from piece"),
      ([buyer.client], "select repair_cost from defect"),
      ([buyer.client], "select code from defect_type where code like 'EARLY-%'"),
    ],
  }
}

// This finds each route by itself, including any that's added later.
test "no route shows a buyer another's orders, or the factory's own records" {
  set_time_limit(5m)
  access_test.run(with_server, set_up_buyer, read_rows: test_db.rows)
}

// The search only copies its own people's requests, so one of them is an admin who uses each route.
fn set_up_factory(name: Str) -> Customer {
  (buyer, staff) = (add_person(name, :buyer), add_person("{name}'s admin", :admin).client)
  code = name.upper_ascii()
  _ = staff.post("/accounts", json.object().put("name", name).put("role", "inspector").finish())
  _ = staff.post("/defect-types", json.object().put("code", code).put("name", name).finish())
  _ = staff.put("/checklists/drying", json.object().put("defect_types", [code]).finish())
  order = json.object().put("buyer_id", buyer.id).put("reference", "PO-1").finish()
  order_id = staff.post("/orders", order).int_at("id")

  // These leave a piece to be repaired at each station.
  for place, station in Station.all {
    serial = "{code}-{place}"
    piece = json.object().put("serial", serial).put("model", "CHAIR").put("lot", "L1").finish()
    _ = staff.post("/pieces", piece)
    _ = staff.patch("/pieces/{serial}", json.object().put("order_id", order_id).finish())
    path = "/pieces/{serial}/checks"
    for earlier in Station.all[..place] {
      _ = with_new_key(staff).post(path, check_body(earlier, []))
    }

    caught = with_new_key(staff).post(path, check_body(station, [fault(code, station, 5)]))
    _ = staff.patch(
      "/defects/{caught.int_at("defects.0.id")}",
      `{"origin":"drying","repair_cost":7}`,
    )
  }

  Customer { people: [staff, buyer.client] }
}

// The database's rules would refuse a bad write with a 500, so this looks for those too.
test "no run of requests gets a 500" (seed: request_search.Seed) {
  set_time_limit(5m)
  request_search.run(with_server, seed, set_up_factory, requests: 200)
}
