import keys
import tasks
import server/scenarios
import ./scenes {
  add_defect_type, add_person, add_piece, admin, fault, inspect, pass_at, server_keys,
  set_checklist, with_server,
}

with scenarios
with Keys, keys.KeyChecks = server_keys()

// Defect 1 is a crack that assembly caught, and put down to machining.
fn with_defect(scene: fn()) {
  with_server(() => {
    _ = add_defect_type("CRACK")
    _ = set_checklist(:drying, ["CRACK"])
    _ = add_piece("P1")
    pass_at("P1", [:drying, :machining])
    _ = inspect("P1", :assembly, [fault("CRACK", :machining, 100)])
    scene()
  })
}

test "a corrected origin moves the charge and the blame, and the piece stays failed" {
  with_defect(() => {
    lan = add_person("lan", :supervisor)
    _ = set_checklist(:drying, [])
    expect admin().get("/reports/escapes").int_at("stations.0.missed") == 0
    for _ in 0..2 {
      expect lan.client.patch("/defects/1", `{"origin":"drying"}`).int_at("repair_cost") == 100
    }

    report = admin().get("/reports/escapes")
    expect report.int_at("stations.0.caused.cost") == 100
      and report.int_at("stations.0.missed") == 1
    expect report.int_at("stations.1.caused.cost") == 0

    kept = admin().get("/defects/1/corrections")
    expect kept.int_at("items.size") == 1 and kept.int_at("items.0.supervisor_id") == lan.id
    expect kept.text_at("items.0.old_origin") == "machining"

    expect lan.client.patch("/defects/1", `{"repair_cost":0}`).status() == 200
    expect admin().get("/reports/yield").int_at("failed") == 1
  })
}

test "a correction has to be a supervisor's, and has to be possible" {
  with_defect(() => {
    expect add_person("mai", :inspector).client.patch("/defects/1", `{"repair_cost":1}`).status()
      == 403
    expect admin().patch("/defects/1", `{"origin":"finishing"}`).text_at("code")
      == "origin_too_late"
    expect admin().patch("/defects/1", `{"repair_cost":-1}`).status() == 400
    expect admin().patch("/defects/2", `{"repair_cost":1}`).status() == 404
    expect admin().get("/defects/1/corrections").int_at("items.size") == 0
  })
}

test "two corrections at once both take effect" {
  with_defect(() => {
    bodies = [`{"origin":"drying"}`, `{"repair_cost":250}`]
    statuses = simulate(only: [], () => {
      tasks.map_index(2, i => admin().patch("/defects/1", bodies[i]).status())
    })

    expect statuses == [200, 200]
    expect admin().get("/reports/escapes").int_at("stations.0.caused.cost") == 250
    expect admin().get("/defects/1/corrections").int_at("items.size") == 2
  })
}
