// Most tests here play a scene twice, with and without something that Ann, a buyer, mustn't learn.
// She then tries every route, and her replies have to be the same in both, byte for byte.
import keys
import sql
import server/db { Schema }
import server/scenarios
import server/test_db
import server/two_worlds { Worlds }
import ./database
import ./line { Station }
import ./main
import ./scenes {
  Person, add_defect_type, add_order, add_person, add_piece, admin, check_body, crack, fault,
  inspect, pass_at, server_keys, set_checklist, with_new_key, with_server,
}

with scenarios
with Keys, keys.KeyChecks = server_keys()

// Returns the id of the first defect.
fn repair_at_finishing(serial: Str) -> Int {
  faults = [fault("RUN", :finishing, 70), crack(900)]
  id = inspect(serial, :finishing, faults).int_at("defects.0.id")
  pass_at(serial, [:finishing])
  id
}

// A short page has a `next`, which could leak too. Sending its query in the scene would have
// two_worlds try every combination of values in it, which takes minutes.
fn count_inspections(edit worlds: Worlds, buyer: Person, order_id: Int) -> Int {
  path = "/orders/{order_id}/final-inspections"
  worlds.also_get(["/orders?limit=1", "{path}?limit=1"])
  buyer.client.get(path).int_at("items.size")
}

test "a buyer can't tell what happened before finishing" {
  set_time_limit(5m)
  two_worlds.run(with_server, worlds => {
    (ann, mai) = (add_person("ann", :buyer), add_person("mai", :inspector))
    order_id = add_order(ann, "PO-1").int_at("id")
    for code in ["CRACK", "RUN"] { _ = add_defect_type(code) }

    _ = worlds.secretly_either(
      owner: admin(),
      outsiders: [ann.client],
      () => {
        _ = add_defect_type("MOLD")
        for station in Station.all { _ = set_checklist(station, ["CRACK", "MOLD"]) }
        _ = add_piece("LOST", order_id: order_id)
        _ = inspect("LOST", :drying, [fault("MOLD", :drying, 500)], scrapped: true)
        _ = add_piece("MENDING", order_id: order_id)
        _ = inspect("MENDING", :drying, [fault("MOLD", :drying, 20)])
        _ = add_piece("LATE", order_id: order_id)
        pass_at("LATE", Station.all[..3])
        for serial in ["A2", "A1"] {
          _ = add_piece(serial, lot: "DAMP", order_id: order_id)
          for station in Station.all[..3] {
            body = check_body(station, [crack(30), fault("MOLD", station, 40)])
            expect with_new_key(mai.client).post("/pieces/{serial}/checks", body).status() == 201
            pass_at(serial, [station])
          }
        }

        admin().get("/reports/yield")
      },
      () => {
        for serial in ["A1", "A2"] {
          _ = add_piece(serial, lot: "DRY", order_id: order_id)
          pass_at(serial, Station.all[..3])
        }

        admin().get("/reports/yield")
      },
    )

    _ = repair_at_finishing("A1")
    pass_at("A2", [:finishing])
    expect count_inspections(edit worlds, ann, order_id) == 3
    expect ann.client.get("/orders/{order_id}/progress").int_at("ready") == 2
  })
}

test "a buyer can't tell what a defect at finishing cost, or where it began" {
  set_time_limit(5m)
  two_worlds.run(with_server, worlds => {
    ann = add_person("ann", :buyer)
    order_id = add_order(ann, "PO-1").int_at("id")
    for code in ["CRACK", "RUN"] { _ = add_defect_type(code) }
    _ = add_piece("A1", order_id: order_id)
    pass_at("A1", Station.all[..3])
    defect_id = repair_at_finishing("A1")

    _ = worlds.secretly(owner: admin(), outsiders: [ann.client], () => {
      admin().patch("/defects/{defect_id}", `{"origin":"drying","repair_cost":5000}`)
    })

    expect count_inspections(edit worlds, ann, order_id) == 2
  })
}

test "a buyer can't tell that another has an order, or how it went" {
  set_time_limit(5m)
  two_worlds.run(with_server, worlds => {
    (ann, bo) = (add_person("ann", :buyer), add_person("bo", :buyer))
    for code in ["CRACK", "RUN"] { _ = add_defect_type(code) }
    _ = add_order(ann, "PO-1")

    bos = worlds.secretly(owner: bo.client, outsiders: [ann.client], () => {
      added = add_order(bo, "PO-2")
      _ = add_piece("B1", order_id: added.int_at("id"))
      pass_at("B1", Station.all[..3])
      _ = repair_at_finishing("B1")
      added
    })

    for part in ["final-inspections", "progress"] {
      expect ann.client.get("/orders/{bos.int_at("id")}/{part}").status() == 404
    }

    // Whatever is numbered after Bo's could give away how many he has.
    order_id = add_order(ann, "PO-2").int_at("id")
    _ = add_piece("A1", order_id: order_id)
    pass_at("A1", Station.all[..3])
    _ = repair_at_finishing("A1")
    expect ann.client.get("/orders").int_at("items.size") == 2
    expect count_inspections(edit worlds, ann, order_id) == 2
  })
}

// The scenes above can't hide what came before Ann's own account. Here every table's counter begins
// with digits that are easy to spot.
test "a buyer is shown no number that's from a counter" {
  inserts: List<Sql> = ["select setval(oid::regclass, 424242000) from pg_class where relkind = 'S'"]
  test_db.run(main.main, database.Migrations.steps, inserts: inserts, () => {
    (ann, mai) = (add_person("ann", :buyer), add_person("mai", :inspector))
    order_id = add_order(ann, "PO-1").int_at("id")
    for code in ["CRACK", "RUN"] { _ = add_defect_type(code) }
    _ = set_checklist(:finishing, ["RUN"])
    _ = add_piece("A1", order_id: order_id)
    pass_at("A1", Station.all[..3])
    body = check_body(:finishing, [fault("RUN", :finishing, 70)])
    expect with_new_key(mai.client).post("/pieces/A1/checks", body).contains("4242420")

    for path in ["/orders", "/orders/{order_id}/final-inspections"] {
      reply = ann.client.get(path)
      expect reply.int_at("items.size") == 1
      expect not reply.contains("4242420")
    }
  })
}
