import json
import keys
import server/db { Schema }
import server/scenarios { TestClient, anonymous }
import server/test_db
import ./database
import ./main
import ./line { Station }
import ./scenes {
  add_defect_type, add_order, add_person, add_piece, admin, crack, inspect, pass_at, server_keys,
  with_server,
}
import ./access

with scenarios
with Keys, keys.KeyChecks = server_keys()

// Returns `ready`, `in_repair` and `scrapped`, which have to be all that the reply has.
fn counts(client: TestClient, order_id: Int, query: Str = "") -> (Int, Int, Int) {
  reply = client.get("/orders/{order_id}/progress{query}")
  (ready, in_repair, scrapped) =
    (reply.int_at("ready"), reply.int_at("in_repair"), reply.int_at("scrapped"))
  expect reply.status() == 200
  expect reply.body == "\{\"ready\":{ready},\"in_repair\":{in_repair},\"scrapped\":{scrapped}}"
  (ready, in_repair, scrapped)
}

// Returns the id of the first defect.
fn reject(serial: Str, station: Station, defects: Size = 1, scrapped: Bool = false) -> Int {
  faults = List.filled(defects, crack(80_000))
  inspect(serial, station, faults, scrapped).int_at("defects.0.id")
}

test "each of an order's pieces counts once, by its latest check" {
  with_server(() => {
    (ann, lan) = (add_person("ann", :buyer), add_person("lan", :supervisor))
    _ = add_defect_type("CRACK")
    first = add_order(ann, "PO-1").int_at("id")
    expect counts(ann.client, first) == (0, 0, 0)

    for number in 1..=6 {
      _ = add_piece("A{number}", order_id: first)
      pass_at("A{number}", Station.all[..3])
    }

    _ = reject("A3", :finishing, defects: 2)
    _ = reject("A4", :finishing)
    for serial in ["A1", "A2", "A4"] { pass_at(serial, [:finishing]) }
    defect_id = reject("A5", :finishing, scrapped: true)
    expect counts(ann.client, first) == (3, 1, 1) and counts(lan.client, first) == (3, 1, 1)

    _ = reject("A3", :finishing)
    expect counts(ann.client, first) == (3, 1, 1)
    expect inspect("A3", :finishing, scrapped: true).status() == 201
    expect counts(ann.client, first) == (3, 0, 2)
    expect lan.client.patch("/defects/{defect_id}", `{"repair_cost":5}`).status() == 200
    expect counts(ann.client, first) == (3, 0, 2)

    second = add_order(ann, "PO-2").int_at("id")
    expect lan.client.patch("/pieces/A1", json.object().put("order_id", second).finish()).status()
      == 200
    for query in ["", "?lot=NONE", "?lot=&lott=L7&limit=none&after=junk"] {
      expect counts(ann.client, first, query) == (2, 0, 2)
      expect counts(ann.client, second, query) == (1, 0, 0)
    }
  })
}

test "repairs and scrappings before finishing are counted for the factory, but not for a buyer" {
  with_server(() => {
    ann = add_person("ann", :buyer)
    _ = add_defect_type("CRACK")
    order_id = add_order(ann, "PO-3").int_at("id")
    for number in 1..=4 { _ = add_piece("B{number}", order_id: order_id) }
    _ = reject("B1", :drying, scrapped: true)
    pass_at("B2", [:drying])
    _ = reject("B2", :machining)
    _ = reject("B3", :drying)
    pass_at("B3", [:drying])

    for role in [access.Role.inspector, :supervisor, :admin] {
      expect counts(add_person(role.name, role).client, order_id) == (0, 1, 1)
    }

    expect counts(ann.client, order_id) == (0, 0, 0)
  })
}

test "a caller is refused an order's progress just as they're refused its final inspections" {
  with_server(() => {
    (ann, bo) = (add_person("ann", :buyer), add_person("bo", :buyer))
    anns = add_order(ann, "PO-1").int_at("id")
    refusals: List<(TestClient, Text, Int)> = [
      (bo.client, "{anns}", 404),
      (bo.client, "99", 404),
      (admin(), "99", 404),
      (ann.client, "PO-1", 404),
      (anonymous(), "{anns}", 401),
    ]
    for (client, id, status) in refusals {
      reply = client.get("/orders/{id}/progress")
      expect reply.status() == status
      expect reply.body == client.get("/orders/{id}/final-inspections").body
    }

    expect bo.client.get("/orders/{anns}/progress").body
      == bo.client.get("/orders/99/progress").body
  })
}

// The checks are loaded in alphabetical order of station, so their ids don't say which is latest.
test "an order with more pieces than a page holds is counted in one reply" {
  inserts: List<Sql> = [
    "insert into account (name, role) values ('bo', 'buyer')",
    "insert into buyer_order (buyer_id, reference) values (2, 'PO-1')",
    """
      insert into piece (serial, model, lot, order_id)
      select 'P' || n, 'CHAIR', 'L1', 1 from generate_series(1, 600) n
      """,
    """
      insert into piece_check (piece_id, station, attempt, verdict, checklist_id, inspector_id)
      select piece.id, station, 1, 'passed', checklist.id, 1 from piece, checklist order by station
      """,
  ]
  test_db.run(main.main, database.Migrations.steps, inserts: inserts, () => {
    bo = scenes.with_token("bo", admin().post("/accounts/2/token", "").text_at("token"))
    expect counts(bo, 1) == (600, 0, 0) and counts(admin(), 1) == (600, 0, 0)
  })
}
