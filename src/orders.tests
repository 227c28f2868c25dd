import keys
import server/scenarios
import ./scenes { add_person, server_keys, with_server }

with scenarios
with Keys, keys.KeyChecks = server_keys()

test "an order is for a buyer, who sees only their own" {
  with_server(() => {
    (ann, bo, mai) =
      (add_person("ann", :buyer), add_person("bo", :buyer), add_person("mai", :inspector))
    expect scenes.add_order(ann, "PO-1").status() == 201
    expect scenes.add_order(ann, "PO-1").status() == 409
    expect scenes.add_order(bo, "PO-1").status() == 201
    expect scenes.add_order(mai, "PO-2").text_at("code") == "unknown_buyer"

    listed = bo.client.get("/orders")
    expect listed.int_at("items.size") == 1 and listed.int_at("items.0.buyer_id") == bo.id
    expect mai.client.get("/orders").int_at("items.size") == 2
  })
}
