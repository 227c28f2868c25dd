import keys
import server/scenarios { wait }
import ./scenes { add_order, add_person, admin, fields_of, server_keys, with_server }

with scenarios
with Keys, keys.KeyChecks = server_keys()

fn serials(query: Str) -> Text { fields_of("/pieces?{query}", ["serial"]).join(" ") }

test "a piece has a serial of its own, and an order that exists or none" {
  with_server(() => {
    expect scenes.add_piece("P1").json_at("order_id") == "null"
    expect scenes.add_piece("P1", model: "TABLE").text_at("code") == "serial_taken"
    expect scenes.add_piece("P2", order_id: 7).text_at("code") == "unknown_order"
    expect scenes.add_piece("P2", lot: "l1").text_at("field") == "lot"
    expect serials("") == "P1"
  })
}

// The clock starts at 09:00 UTC on 2027-03-01, which is 16:00 in Vietnam.
test "pieces are picked by model, lot, order and the day in Vietnam" {
  with_server(() => {
    order_id = add_order(add_person("ann", :buyer), "PO-1").int_at("id")
    _ = scenes.add_piece("P1", "CHAIR", "L1", order_id)
    wait(7h + 50m)
    _ = scenes.add_piece("P2", "CHAIR", "L2")
    wait(20m)
    _ = scenes.add_piece("P3", "TABLE", "L2")

    expect serials("model=CHAIR") == "P1 P2" and serials("lot=L2") == "P2 P3"
    expect serials("model=CHAIR&lot=L2") == "P2" and serials("order_id={order_id}") == "P1"
    expect serials("to=2027-03-01") == "P1 P2" and serials("from=2027-03-02") == "P3"
    expect serials("from=2027-03-02&to=2027-03-02") == "P3"
    expect admin().get("/pieces?from=2027-03-02&to=2027-03-01").status() == 400
  })
}

test "a supervisor corrects a piece's lot, and gives it to an order" {
  with_server(() => {
    order_id = add_order(add_person("ann", :buyer), "PO-1").int_at("id")
    _ = scenes.add_piece("P1")
    expect add_person("mai", :inspector).client.patch("/pieces/P1", `{"lot":"L2"}`).status() == 403
    expect admin().patch("/pieces/P1", `{"order_id":99}`).text_at("code") == "unknown_order"
    expect admin().patch("/pieces/P1", `{"serial":"P2"}`).status() == 400

    expect admin().patch("/pieces/P1", "\{\"order_id\":{order_id}}").status() == 200
    expect admin().patch("/pieces/P1", `{"lot":"L2"}`).status() == 200
    expect serials("model=CHAIR&lot=L2&order_id={order_id}") == "P1"
    expect admin().patch("/pieces/P1", `{"order_id":null}`).status() == 200
    expect serials("order_id={order_id}") == ""
  })
}
