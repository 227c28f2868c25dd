import keys
import server/scenarios
import ./scenes { add_person, admin, server_keys, with_server }

with scenarios
with Keys, keys.KeyChecks = server_keys()

test "a defect type has one code, in one spelling" {
  with_server(() => {
    expect scenes.add_defect_type("CRACK").text_at("name") == "Lỗi CRACK"
    expect scenes.add_defect_type("CRACK").status() == 409
    expect scenes.add_defect_type("crack").status() == 400
    expect admin().get("/defect-types").int_at("items.size") == 1
  })
}

test "a supervisor replaces a station's checklist, and an inspector reads it" {
  with_server(() => {
    mai = add_person("mai", :inspector).client
    for code in ["CRACK", "WARP"] { _ = scenes.add_defect_type(code) }
    expect mai.get("/checklists/drying").json_at("defect_types") == "[]"

    expect scenes.set_checklist(:drying, ["WARP", "CRACK", "WARP"]).status() == 200
    expect scenes.set_checklist(:drying, ["MOLD"]).text_at("code") == "unknown_defect_type"
    expect mai.put("/checklists/drying", `{"defect_types":[]}`).status() == 403
    expect mai.get("/checklists/drying").json_at("defect_types") == `["WARP","CRACK"]`
    expect mai.get("/checklists/assembly").json_at("defect_types") == "[]"
    expect mai.get("/checklists/packing").status() == 404
  })
}
