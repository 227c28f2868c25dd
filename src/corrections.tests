import json
import keys
import sql
import tasks
import server/scenarios
import server/test_db
import ./database
import ./main
import ./scenes {
  Person, add_defect_type, add_order, add_person, add_piece, admin, check_body, crack,
  down_the_line, expect_bad_field, expect_refusal, fault, fields_of, inspect, pass_at, server_keys,
  set_checklist, with_new_key, with_piece, with_server,
}

with scenarios
with Keys, keys.KeyChecks = server_keys()

// ## Correcting a piece

test "each change to a piece is listed once, with who made it and what the piece had before" {
  with_server(() => {
    (ann, lan) = (add_person("ann", :buyer), add_person("lan", :supervisor))
    order_id = add_order(ann, "PO-1").int_at("id")
    _ = add_defect_type("CRACK")
    _ = add_piece("D", "M", "BAD", order_id)
    pass_at("D", Station.all[..3])
    _ = inspect("D", :finishing, [crack(900_000)], scrapped: true)
    path = "/pieces/D/corrections"
    expect lan.client.get(path).body == `{"items":[]}`

    for _ in 0..2 {
      expect lan.client.patch("/pieces/D", `{"order_id":null,"lot":"OTHER"}`).status() == 200
    }

    expect lan.client.patch("/pieces/D", `{"order_id":99,"model":"N"}`).status() == 400
    listed = lan.client.get(path)
    expect listed.int_at("items.size") == 1
    expect listed.json_at("items.0")
      == json.object()
        .put("id", 1)
        .put("old_model", "M")
        .put("new_model", "M")
        .put("old_lot", "BAD")
        .put("new_lot", "OTHER")
        .put("old_order_id", order_id)
        .put("new_order_id", json.decode<json.Tree>("null"))
        .put("supervisor_id", lan.id)
        .put("corrected_at", listed.text_at("items.0.corrected_at"))
        .finish()

    expect lan.client.patch("/pieces/D", `{"model":"N"}`).status() == 200
    first_page = lan.client.get("{path}?limit=1")
    expect first_page.json_at("items") == listed.json_at("items")
    second_page = lan.client.get("{path}?limit=1&after={first_page.text_at("next")}")
    expect second_page.int_at("items.size") == 1
    expect second_page.json_at("items.0").contains(
      `"old_model":"M","new_model":"N","old_lot":"OTHER","new_lot":"OTHER","old_order_id":null,"new_order_id":null`
    )

    for client in [add_person("mai", :inspector).client, ann.client] {
      expect client.get(path).status() == 403
    }

    expect lan.client.get("/pieces/P9/corrections").status() == 404
  })
}

test "changes to a piece at once are each recorded once, and each follows on from the last" {
  with_server(() => {
    _ = add_piece("P1")
    clients = ["lan", "hoa", "kim"].map(name => add_person(name, :supervisor).client)
    bodies = [`{"lot":"L2"}`, `{"lot":"L2"}`, `{"model":"TABLE"}`]
    statuses = simulate(only: [], () => {
      tasks.map_index(3, i => clients[i].patch("/pieces/P1", bodies[i]).status())
    })

    listed = admin().get("/pieces/P1/corrections")
    expect statuses == [200, 200, 200] and listed.int_at("items.size") == 2
    for (label, first, last) in [("model", "CHAIR", "TABLE"), ("lot", "L1", "L2")] {
      expect listed.text_at("items.0.old_{label}") == first
      expect listed.text_at("items.0.new_{label}") == listed.text_at("items.1.old_{label}")
      expect listed.text_at("items.1.new_{label}") == last
    }
  })
}

// ## Correcting a defect's origin and cost

// Defect 1 is a crack that assembly caught, and put down to machining.
fn with_defect(scene: fn()) {
  with_piece(() => {
    _ = set_checklist(:drying, ["CRACK"])
    pass_at("P1", [:drying, :machining])
    _ = inspect("P1", :assembly, [fault("CRACK", :machining, 100)])
    scene()
  })
}

test "a corrected origin moves the charge and the blame, and the piece stays failed" {
  with_defect(() => {
    lan = add_person("lan", :supervisor)
    _ = set_checklist(:drying, [])
    expect admin().get("/reports/escapes").int_at("stations.0.missed") == 0
    for _ in 0..2 {
      expect lan.client.patch("/defects/1", `{"origin":"drying"}`).int_at("repair_cost") == 100
    }

    report = admin().get("/reports/escapes")
    expect report.int_at("stations.0.caused.cost") == 100
      and report.int_at("stations.0.missed") == 1
    expect report.int_at("stations.1.caused.cost") == 0

    kept = admin().get("/defects/1/corrections")
    expect kept.int_at("items.size") == 1 and kept.int_at("items.0.supervisor_id") == lan.id
    expect kept.text_at("items.0.old_origin") == "machining"

    expect lan.client.patch("/defects/1", `{"repair_cost":0}`).status() == 200
    expect admin().get("/reports/yield").int_at("failed") == 1
  })
}

test "a correction has to be a supervisor's, and has to be possible" {
  with_defect(() => {
    expect add_person("mai", :inspector).client.patch("/defects/1", `{"repair_cost":1}`).status()
      == 403
    expect admin().patch("/defects/1", `{"origin":"finishing"}`).text_at("code")
      == "origin_too_late"
    expect admin().patch("/defects/1", `{"repair_cost":-1}`).status() == 400
    expect admin().patch("/defects/2", `{"repair_cost":1}`).status() == 404
    expect admin().get("/defects/1/corrections").int_at("items.size") == 0
  })
}

test "two corrections at once both take effect" {
  with_defect(() => {
    bodies = [`{"origin":"drying"}`, `{"repair_cost":250}`]
    statuses = simulate(only: [], () => {
      tasks.map_index(2, i => admin().patch("/defects/1", bodies[i]).status())
    })

    expect statuses == [200, 200]
    expect admin().get("/reports/escapes").int_at("stations.0.caused.cost") == 250
    expect admin().get("/defects/1/corrections").int_at("items.size") == 2
  })
}

// ## Correcting a defect's type

// Defect 1 is a warp that finishing took for a crack, in piece C of Ann's order.
fn with_mistaken_crack(scene: fn(Person, Int)) {
  with_server(() => {
    ann = add_person("ann", :buyer)
    order_id = add_order(ann, "PO-1").int_at("id")
    _ = admin().post("/defect-types", `{"code":"CRACK","name":"Crack"}`)
    _ = admin().post("/defect-types", `{"code":"WARP","name":"Warp"}`)
    _ = set_checklist(:drying, ["CRACK"])
    _ = set_checklist(:machining, ["WARP"])
    _ = set_checklist(:finishing, ["CRACK", "WARP"])
    _ = add_piece("C", lot: "LC", order_id: order_id)
    pass_at("C", Station.all[..3])
    caught = inspect("C", :finishing, [crack(85_000)])
    expect caught.json_at("defects.0.missed_by") == `["drying"]`
    pass_at("C", [:finishing])
    _ = set_checklist(:assembly, ["WARP"])
    scene(ann, order_id)
  })
}

fn missed_by() -> Text {
  admin().get("/pieces/C").json_at("checks.3.defects.0.missed_by")
}

// Returns each of the defect's corrections as its old type and its new one.
fn type_changes(id: Int) -> List<Text> {
  fields_of("/defects/{id}/corrections?limit=1", ["old_defect_type", "new_defect_type"])
}

test "a corrected type moves the cause, the blame and the name that the buyer sees" {
  with_mistaken_crack((ann, order_id) => {
    reply = add_person("lan", :supervisor).client.patch("/defects/1", `{"defect_type":"WARP"}`)
    expect reply.status() == 200
    expect reply.body == `{"defect_type":"WARP","origin":"drying","repair_cost":85000}`
    expect missed_by() == `["machining"]`

    escapes = admin().get("/reports/escapes?lot=LC")
    expect escapes.json_at("stations.0.caused") == `{"defects":1,"cost":85000}`
    expect down_the_line(escapes, "missed") == "0 1 0 0"
    expect down_the_line(escapes, "not_on_checklist") == "1 0 1 0"
    expect admin().get("/reports/causes?lot=LC").json_at("items")
      == `[{"origin":"drying","defect_type":"WARP","cost":85000,"defects":1,"pieces":1}]`
    expect admin().get("/reports/yield?lot=LC").int_at("failed") == 1

    seen = ann.client.get("/orders/{order_id}/final-inspections")
    expect seen.int_at("items.0.attempt") == 1 and seen.json_at("items.0.defects") == `["Warp"]`
  })
}

test "each change of type is listed once, and an unknown type changes nothing" {
  with_mistaken_crack((_, _) => {
    for _ in 0..2 {
      expect admin().patch("/defects/1", `{"defect_type":"WARP"}`).status() == 200
    }

    kept = admin().get("/defects/1/corrections")
    expect type_changes(1) == ["CRACK WARP"]
    for when in ["old", "new"] {
      expect kept.text_at("items.0.{when}_origin") == "drying"
      expect kept.int_at("items.0.{when}_cost") == 85_000
    }

    history = admin().get("/pieces/C").body
    unknown = admin().patch("/defects/1", `{"defect_type":"NOPE","repair_cost":1}`)
    expect_refusal(unknown, 400, "unknown_defect_type")
    expect admin().patch("/defects/1", `{"defect_type":null}`).status() == 400
    expect admin().get("/pieces/C").body == history

    expect admin().patch("/defects/1", `{"defect_type":"CRACK","origin":"machining"}`).status()
      == 200
    expect type_changes(1) == ["CRACK WARP", "WARP CRACK"]
    expect missed_by() == "[]"
  })
}

test "a type and an origin that are corrected at once both move the blame" {
  with_mistaken_crack((_, _) => {
    clients = ["lan", "hoa"].map(name => add_person(name, :supervisor).client)
    bodies = [`{"defect_type":"WARP"}`, `{"origin":"machining"}`]
    statuses = simulate(only: [], () => {
      tasks.map_index(2, i => clients[i].patch("/defects/1", bodies[i]).status())
    })

    expect statuses == [200, 200] and missed_by() == `["machining"]`
    expect admin().get("/reports/escapes").int_at("stations.1.caused.defects") == 1
    changes = type_changes(1)
    expect changes == ["CRACK WARP", "WARP WARP"] or changes == ["CRACK CRACK", "CRACK WARP"]
  })
}

test "a correction from before the upgrade shows the type that its defect then had" {
  inserts: List<Sql> = [
    "insert into defect_type (code, name) values ('CRACK', 'Crack'), ('WARP', 'Warp'), ('RUN', 'Run')",
    "insert into piece (serial, model, lot) values ('P1', 'CHAIR', 'L1')",
    """
      with added as (
        insert into piece_check (piece_id, station, attempt, verdict, checklist_id, inspector_id)
        values (1, 'drying', 1, 'rework', 1, 1) returning id)
      insert into defect (check_id, defect_type, origin, repair_cost, covered_by)
      select id, code, 'drying', 7, array[]::text[] from added, unnest(array['CRACK', 'RUN']) code
      """,
    """
      insert into correction (defect_id, old_origin, new_origin, old_cost, new_cost, supervisor_id)
      values (1, 'drying', 'drying', 5, 6, 1), (2, 'drying', 'drying', 5, 7, 1),
        (1, 'drying', 'drying', 6, 7, 1)
      """,
  ]
  test_db.run(main.main, database.before_type_corrections, inserts: inserts, () => {
    expect type_changes(1) == ["CRACK CRACK", "CRACK CRACK"]
    for body in [`{"defect_type":"WARP"}`, `{"defect_type":"RUN"}`] {
      expect admin().patch("/defects/1", body).status() == 200
    }

    expect type_changes(1) == ["CRACK CRACK", "CRACK CRACK", "CRACK WARP", "WARP RUN"]
    expect type_changes(2) == ["RUN RUN"]
  })
}

// ## Retries, refusals and empty corrections

// Drying looks for cracks, and no station looks for warps.
fn with_two_types(scene: fn()) {
  with_piece(() => {
    _ = add_defect_type("WARP")
    _ = set_checklist(:drying, ["CRACK"])
    scene()
  })
}

test "a retry of a check gets its first reply, though its defect has been corrected since" {
  with_two_types(() => {
    pass_at("P1", [:drying])
    client = with_new_key(admin())
    body = check_body(:machining, [crack(85_000)])
    first = client.post("/pieces/P1/checks", body)
    expect first.json_at("defects")
      == `[{"id":1,"defect_type":"CRACK","origin":"drying","repair_cost":85000,"distance":1,"missed_by":["drying"]}]`

    lan = add_person("lan", :supervisor).client
    expect lan.patch("/defects/1", `{"defect_type":"WARP","repair_cost":1000}`).status() == 200
    retry = client.post("/pieces/P1/checks", body)
    expect retry.status() == 201 and retry.body == first.body

    history = admin().get("/pieces/P1")
    expect history.int_at("checks.size") == 2
    expect history.json_at("checks.1.defects")
      == `[{"id":1,"defect_type":"WARP","origin":"drying","repair_cost":1000,"distance":1,"missed_by":[]}]`
  })
}

test "a check and a correction both refuse a late origin ahead of an unknown type" {
  with_two_types(() => {
    _ = inspect("P1", :drying, [crack(85_000)])
    (unknown, late) = (fault("NOPE", :drying, 85_000), fault("CRACK", :finishing, 85_000))

    // Machining is the wrong station too.
    expect_refusal(inspect("P1", :machining, [unknown, late]), 400, "origin_too_late")
    expect_refusal(inspect("P1", :machining, [unknown]), 400, "unknown_defect_type")

    both = admin().patch("/defects/1", `{"defect_type":"NOPE","origin":"finishing"}`)
    expect_refusal(both, 400, "origin_too_late")
    expect_bad_field(admin().patch("/defects/1", `{"defect_type":"nope"}`), "defect_type")
  })
}

test "an empty correction is taken, and isn't listed" {
  with_two_types(() => {
    _ = inspect("P1", :drying, [crack(85_000)])
    for path in ["/pieces/P1", "/defects/1"] {
      expect admin().patch(path, `{}`).status() == 200
      expect admin().get("{path}/corrections").body == `{"items":[]}`
    }

    expect admin().get("/defects/2/corrections").status() == 404
  })
}
