import json
import keys
import server/scenarios
import server/test_db
import ./database
import ./main
import ./scenes {
  Person, add_defect_type, add_person, add_piece, admin, crack, expect_bad_field, expect_refusal,
  fault, fields_of, inspect, pass_at, server_keys, with_server,
}

with scenarios
with Keys, keys.KeyChecks = server_keys()

test "an order is for a buyer, who sees only their own" {
  with_server(() => {
    (ann, bo, mai) =
      (add_person("ann", :buyer), add_person("bo", :buyer), add_person("mai", :inspector))
    expect scenes.add_order(ann, "PO-1").status() == 201
    expect scenes.add_order(ann, "PO-1").status() == 409
    bos = scenes.add_order(bo, "PO-1")
    expect bos.status() == 201 and bos.int_at("buyer_id") == bo.id
    expect scenes.add_order(mai, "PO-2").text_at("code") == "unknown_buyer"

    listed = bo.client.get("/orders")
    expect listed.int_at("items.size") == 1 and listed.int_at("items.0.id") == bos.int_at("id")
    expect mai.client.get("/orders").int_at("items.size") == 2
  })
}

test "references are compared byte for byte, and their length is counted in characters" {
  with_server(() => {
    ann = add_person("ann", :buyer)
    references: List<Text> = ["PO-1", "po-1", "PO-1 ", "ỗ".repeat(200)]
    for reference in references { expect scenes.add_order(ann, reference).status() == 201 }

    expect_refusal(scenes.add_order(ann, "PO-1"), 409, "reference_taken")
    expect_bad_field(scenes.add_order(ann, "ỗ".repeat(201)), "reference")
    expect fields_of("/orders", ["reference"]) == references
  })
}

test "a buyer isn't shown their account's number, which counts the accounts before it" {
  with_server(() => {
    ann = add_person("ann", :buyer)
    _ = scenes.add_order(ann, "PO-1")
    listed = ann.client.get("/orders")
    expect listed.text_at("items.0.reference") == "PO-1" and not listed.contains("buyer_id")
    expect add_person("mai", :inspector).client.get("/orders").int_at("items.0.buyer_id") == ann.id
  })
}

test "orders are listed oldest first, including those that a counter numbered" {
  inserts: List<Sql> = [
    "insert into account (name, role) values ('ann', 'buyer')",
    "insert into buyer_order (buyer_id, reference) values (2, 'Z'), (2, 'Y')",
  ]
  test_db.run(main.main, database.before_order_times, inserts: inserts, () => {
    ann = Person { id: 2, client: admin() }
    for reference in ["X", "W", "V", "U"] { _ = scenes.add_order(ann, reference) }

    expect fields_of("/orders?limit=1", ["reference"]) == ["Z", "Y", "X", "W", "V", "U"]
    expect admin().get("/orders/2/final-inspections").status() == 200
  })
}

test "a buyer sees their order's checks at finishing, with no costs, causes or earlier checks" {
  with_server(() => {
    (ann, bo) = (add_person("ann", :buyer), add_person("bo", :buyer))
    (anns, bos) =
      (scenes.add_order(ann, "PO-1").int_at("id"), scenes.add_order(bo, "PO-2").int_at("id"))
    for code in ["CRACK", "RUN"] { _ = add_defect_type(code) }
    for (serial, order_id) in [("A1", anns), ("A2", anns), ("B1", bos)] {
      _ = add_piece(serial, order_id: order_id)
      _ = inspect(serial, :drying, [crack(111)])
      pass_at(serial, [:drying, :machining, :assembly])
    }

    _ = inspect("A1", :finishing, [fault("RUN", :finishing, 222)])
    for serial in ["A1", "B1"] { pass_at(serial, [:finishing]) }

    path = "/orders/{anns}/final-inspections"
    seen = ann.client.get(path)
    expect seen.int_at("items.size") == 2
    for i, (verdict, defects) in [("rework", `["Lỗi RUN"]`), ("passed", "[]")] {
      expect seen.json_at("items.{i}")
        == json.object()
          .put("serial", "A1")
          .put("model", "CHAIR")
          .put("attempt", i + 1)
          .put("verdict", verdict)
          .put("checked_at", seen.text_at("items.{i}.checked_at"))
          .put("defects", json.decode<List<Text>>(defects))
          .finish()
    }

    expect admin().get(path).body == seen.body
    expect bo.client.get(path).status() == 404
    expect bo.client.get(path).body == bo.client.get("/orders/99/final-inspections").body

    // The inspections go with a piece that's moved to another order.
    expect admin().patch("/pieces/A1", json.object().put("order_id", bos).finish()).status() == 200
    expect ann.client.get(path).int_at("items.size") == 0
    expect bo.client.get("/orders/{bos}/final-inspections").int_at("items.size") == 3
  })
}

test "a buyer sees that a piece was scrapped after a repair, and sees its defect once" {
  with_server(() => {
    ann = add_person("ann", :buyer)
    order_id = scenes.add_order(ann, "PO-1").int_at("id")
    _ = admin().post("/defect-types", `{"code":"CRACK","name":"Crack"}`)
    _ = add_piece("D", order_id: order_id)
    pass_at("D", [:drying, :machining, :assembly])
    _ = inspect("D", :finishing, [crack()])
    expect inspect("D", :finishing, scrapped: true).status() == 201

    seen = ann.client.get("/orders/{order_id}/final-inspections")
    expect seen.int_at("items.size") == 2
    for i, (verdict, defects) in [("rework", `["Crack"]`), ("scrapped", "[]")] {
      expect seen.int_at("items.{i}.attempt") == i + 1
      expect seen.text_at("items.{i}.verdict") == verdict
      expect seen.json_at("items.{i}.defects") == defects
    }
  })
}
