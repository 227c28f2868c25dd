import json
import keys
import tasks
import server/scenarios { wait }
import ./line { Station }
import ./scenes {
  add_defect_type, add_order, add_person, admin, fault, inspect, pass_at, server_keys, with_server,
}

with scenarios
with Keys, keys.KeyChecks = server_keys()

fn serials(query: Str) -> Text {
  listed = admin().get("/pieces?{query}")
  List.filled_by(listed.int_at("items.size"), i => listed.text_at("items.{i}.serial")).join(" ")
}

test "a piece has a serial of its own, and an order that exists or none" {
  with_server(() => {
    expect scenes.add_piece("P1").json_at("order_id") == "null"
    expect scenes.add_piece("P1", model: "TABLE").text_at("code") == "serial_taken"
    expect scenes.add_piece("P2", order_id: 7).text_at("code") == "unknown_order"
    expect scenes.add_piece("P2", lot: "l1").text_at("field") == "lot"
    expect serials("") == "P1"
  })
}

// The clock starts at 09:00 UTC on 2027-03-01, which is 16:00 in Vietnam.
test "pieces are picked by model, lot, order and the day in Vietnam" {
  with_server(() => {
    order_id = add_order(add_person("ann", :buyer), "PO-1").int_at("id")
    _ = scenes.add_piece("P1", "CHAIR", "L1", order_id)
    wait(7h + 50m)
    _ = scenes.add_piece("P2", "CHAIR", "L2")
    wait(20m)
    _ = scenes.add_piece("P3", "TABLE", "L2")

    expect serials("model=CHAIR") == "P1 P2" and serials("lot=L2") == "P2 P3"
    expect serials("model=CHAIR&lot=L2") == "P2" and serials("order_id={order_id}") == "P1"
    expect serials("to=2027-03-01") == "P1 P2" and serials("from=2027-03-02") == "P3"
    expect serials("from=2027-03-02&to=2027-03-02") == "P3"
    expect admin().get("/pieces?from=2027-03-02&to=2027-03-01").status() == 400
  })
}

test "a supervisor corrects a piece's lot, and gives it to an order" {
  with_server(() => {
    order_id = add_order(add_person("ann", :buyer), "PO-1").int_at("id")
    _ = scenes.add_piece("P1")
    expect add_person("mai", :inspector).client.patch("/pieces/P1", `{"lot":"L2"}`).status() == 403
    expect admin().patch("/pieces/P1", `{"order_id":99}`).text_at("code") == "unknown_order"
    expect admin().patch("/pieces/P1", `{"serial":"P2"}`).status() == 400

    expect admin().patch("/pieces/P1", "\{\"order_id\":{order_id}}").status() == 200
    expect admin().patch("/pieces/P1", `{"lot":"L2"}`).status() == 200
    expect serials("model=CHAIR&lot=L2&order_id={order_id}") == "P1"
    expect admin().patch("/pieces/P1", `{"order_id":null}`).status() == 200
    expect serials("order_id={order_id}") == ""
  })
}

test "each change to a piece is listed once, with who made it and what the piece had before" {
  with_server(() => {
    (ann, lan) = (add_person("ann", :buyer), add_person("lan", :supervisor))
    order_id = add_order(ann, "PO-1").int_at("id")
    _ = add_defect_type("CRACK")
    _ = scenes.add_piece("D", "M", "BAD", order_id)
    pass_at("D", Station.all[..3])
    _ = inspect("D", :finishing, [fault("CRACK", :drying, 900_000)], scrapped: true)
    path = "/pieces/D/corrections"
    expect lan.client.get(path).body == `{"items":[]}`

    for _ in 0..2 {
      expect lan.client.patch("/pieces/D", `{"order_id":null,"lot":"OTHER"}`).status() == 200
    }

    expect lan.client.patch("/pieces/D", `{"order_id":99,"model":"N"}`).status() == 400
    listed = lan.client.get(path)
    expect listed.int_at("items.size") == 1
    expect listed.json_at("items.0")
      == json.object()
        .put("id", 1)
        .put("old_model", "M")
        .put("new_model", "M")
        .put("old_lot", "BAD")
        .put("new_lot", "OTHER")
        .put("old_order_id", order_id)
        .put("new_order_id", json.decode<json.Tree>("null"))
        .put("supervisor_id", lan.id)
        .put("corrected_at", listed.text_at("items.0.corrected_at"))
        .finish()

    expect lan.client.patch("/pieces/D", `{"model":"N"}`).status() == 200
    first_page = lan.client.get("{path}?limit=1")
    expect first_page.json_at("items") == listed.json_at("items")
    second_page = lan.client.get("{path}?limit=1&after={first_page.text_at("next")}")
    expect second_page.int_at("items.size") == 1
    expect second_page.json_at("items.0").contains(
      `"old_model":"M","new_model":"N","old_lot":"OTHER","new_lot":"OTHER","old_order_id":null,"new_order_id":null`
    )

    for client in [add_person("mai", :inspector).client, ann.client] {
      expect client.get(path).status() == 403
    }

    expect lan.client.get("/pieces/P9/corrections").status() == 404
  })
}

test "changes to a piece at once are each recorded once, and each follows on from the last" {
  with_server(() => {
    _ = scenes.add_piece("P1")
    clients = ["lan", "hoa", "kim"].map(name => add_person(name, :supervisor).client)
    bodies = [`{"lot":"L2"}`, `{"lot":"L2"}`, `{"model":"TABLE"}`]
    statuses = simulate(only: [], () => {
      tasks.map_index(3, i => clients[i].patch("/pieces/P1", bodies[i]).status())
    })

    listed = admin().get("/pieces/P1/corrections")
    expect statuses == [200, 200, 200] and listed.int_at("items.size") == 2
    for (label, first, last) in [("model", "CHAIR", "TABLE"), ("lot", "L1", "L2")] {
      expect listed.text_at("items.0.old_{label}") == first
      expect listed.text_at("items.0.new_{label}") == listed.text_at("items.1.old_{label}")
      expect listed.text_at("items.1.new_{label}") == last
    }
  })
}
