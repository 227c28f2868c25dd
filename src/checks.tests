import keys
import tasks
import server/scenarios { Reply, move_clock }
import server/test_db
import ./scenes {
  Fault, add_defect_type, add_order, add_person, add_piece, admin, check_body, checklist_id_of,
  crack, expect_bad_field, expect_refusal, fault, inspect, pass_at, server_keys, set_checklist,
  with_new_key, with_piece, with_server, with_token,
}

with scenarios
with Keys, keys.KeyChecks = server_keys()

test "a piece goes through the stations in order, and is checked again after a repair" {
  with_piece(() => {
    expect inspect("P1", :machining).text_at("error") == "The piece is at drying."
    pass_at("P1", [:drying])
    expect inspect("P1", :drying).text_at("code") == "wrong_station"
    expect admin().get("/pieces/P1").text_at("outcome") == "pending"

    expect inspect("P1", :machining, [crack()]).text_at("verdict") == "rework"
    expect inspect("P1", :assembly).text_at("code") == "wrong_station"
    expect inspect("P1", :machining).int_at("attempt") == 2
    pass_at("P1", [:assembly, :finishing])
    expect inspect("P1", :finishing).text_at("code") == "off_the_line"

    history = admin().get("/pieces/P1")
    expect history.text_at("outcome") == "failed" and history.json_at("next_station") == "null"
    expect history.int_at("checks.size") == 5 and history.int_at("checks.2.defects.size") == 0
    expect history.int_at("checks.1.defects.0.repair_cost") == 5
  })
}

test "a scrapped piece is checked no more" {
  with_piece(() => {
    expect inspect("P1", :drying, scrapped: true).text_at("code") == "no_defect"
    expect inspect("P1", :drying, [crack()], true).text_at("verdict") == "scrapped"
    expect inspect("P1", :drying).text_at("code") == "off_the_line"
  })
}

test "a piece that couldn't be repaired is scrapped, and its crack counts once" {
  with_server(() => {
    _ = add_defect_type("CRACK")
    _ = set_checklist(:drying, ["CRACK"])
    _ = add_piece("A", lot: "L7")
    pass_at("A", [:drying])
    crack_id = inspect("A", :machining, [crack(85_000)]).int_at("defects.0.id")

    (client, body) = (with_new_key(admin()), check_body(:machining, [], scrapped: true))
    scrapping = client.post("/pieces/A/checks", body)
    expect scrapping.status() == 201 and scrapping.int_at("attempt") == 2
    expect scrapping.text_at("verdict") == "scrapped" and scrapping.json_at("defects") == "[]"
    retry = client.post("/pieces/A/checks", body)
    expect retry.status() == 201 and retry.body == scrapping.body

    history = admin().get("/pieces/A")
    expect history.text_at("outcome") == "failed" and history.json_at("next_station") == "null"
    expect_one_crack(85_000)
    report = admin().get("/reports/yield?lot=L7")
    expect ["pieces", "failed", "pending", "stations.1.failed"].map(path => report.int_at(path))
      == [1, 1, 0, 1]

    expect_refusal(inspect("A", :machining), 409, "off_the_line")
    expect admin().patch("/defects/{crack_id}", `{"repair_cost":485000}`).status() == 200
    expect_one_crack(485_000)
  })
}

fn expect_one_crack(cost: Int) {
  escapes = admin().get("/reports/escapes?lot=L7")
  expect escapes.int_at("stations.0.caused.defects") == 1
  expect escapes.int_at("stations.0.caused.cost") == cost
  expect escapes.int_at("stations.0.missed") == 1

  causes = admin().get("/reports/causes?lot=L7")
  expect ["items.size", "items.0.defects", "items.0.pieces"].map(path => causes.int_at(path))
    == [1, 1, 1]
}

test "any other scrapping with no defect is refused, and saves nothing" {
  with_piece(() => {
    expect_no_defect(:drying)

    _ = inspect("P1", :drying, [crack()])
    pass_at("P1", [:drying])
    for station in Station.all { expect_no_defect(station) }

    _ = inspect("P1", :machining, [crack()])
    for station in [Station.drying, :assembly, :finishing] { expect_no_defect(station) }

    expect inspect("P1", :machining, scrapped: true).status() == 201
    expect_no_defect(:machining)
  })
}

fn expect_no_defect(station: Station) {
  history = admin().get("/pieces/P1").body
  expect_refusal(inspect("P1", station, scrapped: true), 400, "no_defect")
  expect admin().get("/pieces/P1").body == history
}

test "a piece's repairs stop at 2,000 defects, and it can still be passed or scrapped" {
  set_time_limit(3m)
  is_scrapped = each(false, true)
  with_piece(() => {
    for station in Station.all[..2] {
      expect inspect("P1", station, List.filled(999, crack())).status() == 201
      pass_at("P1", [station])
    }

    expect inspect("P1", :assembly, [crack(), crack(), crack()]).text_at("code")
      == "too_many_defects"
    expect inspect("P1", :assembly, [crack(), crack()]).status() == 201
    expect inspect("P1", :assembly, [crack()]).status() == 409

    // Another piece has its own count.
    _ = add_piece("P2")
    expect inspect("P2", :drying, [crack()]).status() == 201

    expect inspect("P1", :assembly, if is_scrapped { [crack()] } else { [] }, is_scrapped).status()
      == 201
    expect admin().get("/pieces/P1").int_at("checks.size") == 6
  })
}

test "a check that's refused saves nothing" {
  with_piece(() => {
    good = crack()
    expect inspect("P2", :drying).status() == 404
    expect inspect("P1", :drying, [good, fault("MOLD", :drying, 5)]).text_at("code")
      == "unknown_defect_type"
    expect inspect("P1", :drying, [good, fault("CRACK", :assembly, 5)]).text_at("code")
      == "origin_too_late"
    for cost in [-1, 1_000_000_001] {
      expect inspect("P1", :drying, [good, crack(cost)]).status() == 400
    }

    expect with_new_key(admin()).post("/pieces/P1/checks", `{"station":"drying"}`).status() == 400
    expect admin().post("/pieces/P1/checks", `{"station":"drying","defects":[]}`).status() == 400
    expect admin().get("/pieces/P1").int_at("checks.size") == 0
  })
}

test "blame follows the checklist that a station had when it passed the piece" {
  with_piece(() => {
    _ = set_checklist(:drying, ["CRACK"])
    _ = set_checklist(:machining, ["CRACK"])
    pass_at("P1", [:drying])
    _ = inspect("P1", :machining, [fault("CRACK", :machining, 5)])
    _ = set_checklist(:machining, [])
    pass_at("P1", [:machining, :assembly])
    _ = set_checklist(:drying, [])
    _ = set_checklist(:assembly, ["CRACK"])

    caught = inspect("P1", :finishing, [crack()])
    expect caught.json_at("defects.0.missed_by") == `["drying"]`
    expect caught.int_at("defects.size") == 1 and caught.int_at("defects.0.distance") == 3
  })
}

test "when inspectors pass or scrap a piece at once, only one of them is recorded" {
  with_piece(() => {
    clients = ["mai", "nam", "hoa"].map(name => with_new_key(add_person(name, :inspector).client))
    pass = check_body(:drying, [])
    bodies = [pass, pass, check_body(:drying, [crack()], scrapped: true)]
    statuses = simulate(only: [], () => {
      tasks.map_index(3, i => clients[i].post("/pieces/P1/checks", bodies[i]).status())
    })

    expect statuses.sorted() == [201, 409, 409]
    expect admin().get("/pieces/P1").int_at("checks.size") == 1
  })
}

test "when a piece that awaits repair is passed and scrapped at once, only one is recorded" {
  with_piece(() => {
    _ = inspect("P1", :drying, [crack()])
    clients = ["mai", "nam"].map(name => with_new_key(add_person(name, :inspector).client))
    bodies = [check_body(:drying, []), check_body(:drying, [], scrapped: true)]
    statuses = simulate(only: [], () => {
      tasks.map_index(2, i => clients[i].post("/pieces/P1/checks", bodies[i]).status())
    })

    history = admin().get("/pieces/P1")
    expect history.int_at("checks.size") == 2
    expect statuses
      == if history.text_at("checks.1.verdict") == "passed" { [201, 400] } else { [409, 201] }
  })
}

test "when two inspectors find defects at once, both checks are kept" {
  with_piece(() => {
    attempts = simulate(only: [], () => {
      tasks.map_index(2, _ => inspect("P1", :drying, [crack()]).int_at("attempt"))
    })

    expect attempts.sorted() == [1, 2]
    expect admin().get("/reports/yield").int_at("failed") == 1
  })
}

test "a retry doesn't charge a repair twice, whatever went wrong the first time" {
  set_time_limit(3m)
  with_piece(() => {
    client = admin().with_header("idempotency-key", "k")
    body = check_body(:drying, [crack()])
    _ = simulate(() => client.post("/pieces/P1/checks", body))
    expect client.post("/pieces/P1/checks", body).status() == 201
    expect test_db.rows("select count(*), sum(repair_cost) from defect") == [["1", "5"]]
  })
}

test "a retry under the account's new token doesn't charge a repair twice" {
  with_piece(() => {
    mai = add_person("mai", :inspector)
    body = check_body(:drying, [crack()])
    first = mai.client.with_header("idempotency-key", "k").post("/pieces/P1/checks", body)

    renewed = with_token("mai", admin().post("/accounts/{mai.id}/token", "").text_at("token"))
    retry = renewed.with_header("idempotency-key", "k").post("/pieces/P1/checks", body)
    expect retry.status() == 201 and retry.body == first.body
    expect test_db.rows("select count(*) from defect") == [["1"]]
  })
}

// ## Naming the attempt and the checklist

test "a pass that's meant for another attempt doesn't cancel a crack" {
  with_server(() => {
    (ann, nam) = (add_person("ann", :buyer), add_person("nam", :inspector).client)
    order_id = add_order(ann, "PO-1").int_at("id")
    _ = add_defect_type("CRACK")
    _ = add_piece("A", order_id: order_id)
    pass_at("A", Station.all[..3])
    expect inspect("A", :finishing, [crack(85_000)], attempt: 1).status() == 201

    for attempt in [1, 3] {
      body = check_body(:finishing, [], attempt: attempt)
      expect_refusal(with_new_key(nam).post("/pieces/A/checks", body), 409, "wrong_attempt")
    }

    progress = "/orders/{order_id}/progress"
    expect ann.client.get(progress).body == `{"ready":0,"in_repair":1,"scrapped":0}`
    expect inspect("A", :finishing, attempt: 2).status() == 201
    expect ann.client.get(progress).body == `{"ready":1,"in_repair":0,"scrapped":0}`
    expect_refusal(inspect("A", :finishing, attempt: 2), 409, "off_the_line")
  })
}

test "a crack that names its attempt is charged once, whoever sends it again and when" {
  with_server(() => {
    _ = add_defect_type("CRACK")
    _ = add_piece("B", lot: "LB")
    (path, mai) = ("/pieces/B/checks", add_person("mai", :inspector).client)
    body = check_body(:drying, [crack(85_000)], attempt: 1)
    keyed = mai.with_header("idempotency-key", "k")
    first = keyed.post(path, body)
    retry = keyed.post(path, body)
    expect first.status() == 201 and retry.status() == 201 and retry.body == first.body

    for client in [with_new_key(mai), admin().with_header("idempotency-key", "k")] {
      expect_refusal(client.post(path, body), 409, "wrong_attempt")
    }

    move_clock(25h)
    expect_refusal(keyed.post(path, body), 409, "wrong_attempt")
    expect admin().get("/reports/escapes?lot=LB").json_at("total") == `{"defects":1,"cost":85000}`

    expect_refusal(inspect("B", :machining, attempt: 5), 409, "wrong_station")
    passing = inspect("B", :drying)
    expect passing.status() == 201 and passing.int_at("attempt") == 2
  })
}

test "an attempt is a whole number from 1, or null" {
  with_piece(() => {
    for attempt in ["0", "-1", "1.5", `"1"`] {
      expect_bad_field(pass_with("attempt", attempt), "attempt")
    }

    expect_refusal(pass_with("attempt", "{Int.max_value()}"), 409, "wrong_attempt")
    expect pass_with("attempt", "null").int_at("attempt") == 1
  })
}

fn pass_with(field: Str, value: Str) -> Reply {
  body = "\{\"station\":\"drying\",\"defects\":[],\"{field}\":{value}}"
  with_new_key(admin()).post("/pieces/P1/checks", body)
}

test "a check's other faults are refused ahead of a wrong attempt or checklist" {
  set_time_limit(3m)
  with_piece(() => {
    for _ in 0..2 { _ = inspect("P1", :drying, List.filled(1000, crack())) }
    pass_at("P1", [:drying])

    faulty: List<(Text, Station, List<Fault>, Bool)> = [
      ("no_defect", :machining, [], true),
      ("origin_too_late", :machining, [fault("CRACK", :assembly, 5)], false),
      ("unknown_defect_type", :machining, [fault("MOLD", :drying, 5)], false),
      ("wrong_station", :assembly, [], false),
      ("wrong_station", :assembly, [crack()], false),
      ("too_many_defects", :machining, [crack()], false),
    ]
    for (code, station, defects, scrapped) in faulty {
      expect inspect("P1", station, defects, scrapped, attempt: 9).text_at("code") == code
      expect inspect("P1", station, defects, scrapped, checklist_id: 9).text_at("code") == code
    }
  })
}

test "when a crack and a pass name one attempt at once, only one of them is recorded" {
  with_piece(() => {
    clients = ["mai", "nam"].map(name => with_new_key(add_person(name, :inspector).client))
    bodies = [check_body(:drying, [crack()], attempt: 1), check_body(:drying, [], attempt: 1)]
    statuses = simulate(only: [], () => {
      tasks.map_index(2, i => clients[i].post("/pieces/P1/checks", bodies[i]).status())
    })

    history = admin().get("/pieces/P1")
    expect history.int_at("checks.size") == 1
    expect statuses
      == if history.text_at("checks.0.verdict") == "rework" { [201, 409] } else { [409, 201] }
  })
}

test "a pass isn't saved under a checklist that its inspector never saw" {
  with_server(() => {
    _ = add_defect_type("CRACK")
    _ = add_piece("E")
    read_id = checklist_id_of(:drying)
    new_id = set_checklist(:drying, ["CRACK"]).int_at("id")
    for id in [read_id, checklist_id_of(:machining)] {
      expect_refusal(inspect("E", :drying, checklist_id: id), 409, "checklist_changed")
    }

    expect_refusal(inspect("E", :drying, attempt: 2, checklist_id: read_id), 409, "wrong_attempt")
    expect admin().get("/pieces/E").int_at("checks.size") == 0

    (client, body) = (with_new_key(admin()), check_body(:drying, [], checklist_id: new_id))
    first = client.post("/pieces/E/checks", body)
    expect first.status() == 201 and first.int_at("checklist_id") == new_id

    _ = set_checklist(:drying, [])
    retry = client.post("/pieces/E/checks", body)
    expect retry.status() == 201 and retry.body == first.body
  })
}

test "a checklist's id is a whole number, or null" {
  with_piece(() => {
    for id in ["1.5", `"1"`] {
      expect_bad_field(pass_with("checklist_id", id), "checklist_id")
    }

    for id in [0, -1, Int.max_value()] {
      expect_refusal(pass_with("checklist_id", "{id}"), 409, "checklist_changed")
    }

    new_id = set_checklist(:drying, ["CRACK"]).int_at("id")
    expect pass_with("checklist_id", "null").int_at("checklist_id") == new_id
  })
}

test "a pass that's sent as its checklist changes is saved with the one it names, or not at all" {
  with_piece(() => {
    (mai, read_id) = (with_new_key(add_person("mai", :inspector).client), checklist_id_of(:drying))
    body = check_body(:drying, [], checklist_id: read_id)
    statuses = simulate(only: [], () => tasks.map_index(2, i => {
      if i == 0 { return mai.post("/pieces/P1/checks", body).status() }
      set_checklist(:drying, ["CRACK"]).status()
    }))

    saved = test_db.rows("select checklist_id from piece_check")
    expect statuses == if saved.is_empty() { [409, 200] } else { [201, 200] }
    expect saved.is_empty() or saved == [["{read_id}"]]
  })
}
