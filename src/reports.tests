import keys
import server/scenarios
import ./scenes {
  add_defect_type, add_person, add_piece, admin, all_items, crack, down_the_line, fault, fields_of,
  inspect, pass_at, server_keys, set_checklist, with_server, yield_of,
}

with scenarios
with Keys, keys.KeyChecks = server_keys()

// Six pieces: two clean, one repaired at two stations, one scrapped, and two still on the line.
fn with_a_days_work(scene: fn()) {
  with_server(() => {
    for code in ["CRACK", "LOOSE", "RUN"] { _ = add_defect_type(code) }
    _ = set_checklist(:drying, ["CRACK"])
    _ = set_checklist(:assembly, ["CRACK", "LOOSE"])

    for serial in ["CLEAN-1", "CLEAN-2"] {
      _ = add_piece(serial, "CHAIR", "L1")
      pass_at(serial, Station.all)
    }

    _ = add_piece("REPAIRED", "CHAIR", "L2")
    pass_at("REPAIRED", [:drying, :machining])
    _ = inspect("REPAIRED", :assembly, [
      fault("LOOSE", :machining, 30_000),
      fault("LOOSE", :machining, 20_000),
    ])
    pass_at("REPAIRED", [:assembly])
    _ = inspect("REPAIRED", :finishing, [crack(200_000), fault("RUN", :finishing, 70_000)])
    pass_at("REPAIRED", [:finishing])

    _ = add_piece("SCRAPPED", "TABLE", "L2")
    pass_at("SCRAPPED", [:drying])
    _ = inspect("SCRAPPED", :machining, [crack(500_000)], scrapped: true)

    _ = add_piece("STARTED", "TABLE", "L3")
    pass_at("STARTED", [:drying])
    _ = add_piece("NEW", "TABLE", "L3")
    scene()
  })
}

test "a repaired piece isn't a first-time pass, and its four defects make one failed piece" {
  with_a_days_work(() => {
    expect yield_of("") == "2 2 2 50.00 50.00"
    expect yield_of("model=CHAIR") == "2 1 0 66.66 66.66"
    expect yield_of("lot=L2") == "0 2 0 0.00 0.00"
    expect yield_of("lot=L3") == "0 0 2 null 100.00"
    expect yield_of("lot=L4") == "0 0 0 null null"

    report = admin().get("/reports/yield")
    expect report.int_at("pieces") == 6
    expect report.json_at("stations.0")
      == `{"station":"drying","first_pass":5,"failed":0,"percent":100.00}`
    expect report.json_at("stations.1")
      == `{"station":"machining","first_pass":3,"failed":1,"percent":75.00}`
    expect add_person("mai", :inspector).client.get("/reports/yield").status() == 403
  })
}

test "cost goes to the station that caused a defect, and not the one that caught it" {
  with_a_days_work(() => {
    report = admin().get("/reports/escapes")
    expect report.json_at("total") == `{"defects":5,"cost":820000}`
    expect down_the_line(report, "caused.cost") == "700000 50000 0 70000"
    expect down_the_line(report, "caught_at.drying.defects") == "0 0 0 0"
    expect down_the_line(report, "caught_at.machining.defects") == "1 0 0 0"
    expect down_the_line(report, "caught_at.assembly.defects") == "0 2 0 0"
    expect down_the_line(report, "caught_at.finishing.cost") == "200000 0 0 70000"
    expect down_the_line(admin().get("/reports/escapes?model=TABLE"), "caused.cost")
      == "500000 0 0 0"
  })
}

test "the table shows how far defects traveled, and blames only where a checklist covers them" {
  with_a_days_work(() => {
    report = admin().get("/reports/escapes")
    expect List.filled_by(4, i => report.int_at("by_distance.{i}.defects")) == [1, 3, 0, 1]
    expect report.json_at("mean_distance") == "1.20"
    expect down_the_line(report, "mean_distance") == "2.00 1.00 null 0.00"
    expect down_the_line(report, "missed") == "2 0 1 0"
    expect down_the_line(report, "not_on_checklist") == "0 3 0 0"
    expect admin().get("/reports/escapes?lot=L1").json_at("mean_distance") == "null"
  })
}

fn causes(query: Str) -> List<Text> { all_items("/reports/causes?{query}") }

test "causes are ranked by cost, and can be split by model and by lot" {
  with_a_days_work(() => {
    expect causes("") == [
      `{"origin":"drying","defect_type":"CRACK","cost":700000,"defects":2,"pieces":2}`,
      `{"origin":"finishing","defect_type":"RUN","cost":70000,"defects":1,"pieces":1}`,
      `{"origin":"machining","defect_type":"LOOSE","cost":50000,"defects":2,"pieces":1}`,
    ]
    expect causes("by=model")[..2] == [
      `{"origin":"drying","defect_type":"CRACK","model":"TABLE","cost":500000,"defects":1,"pieces":1}`,
      `{"origin":"drying","defect_type":"CRACK","model":"CHAIR","cost":200000,"defects":1,"pieces":1}`,
    ]
    expect causes("by=lot")[0]
      == `{"origin":"drying","defect_type":"CRACK","lot":"L2","cost":700000,"defects":2,"pieces":2}`
    expect causes("by=model&by=lot")[0].contains(`"model":"TABLE","lot":"L2","cost":500000`)
    expect causes("model=CHAIR")[0].contains(`"cost":200000`)
    expect causes("lot=L1").is_empty()
    expect admin().get("/reports/causes?by=color").status() == 400
  })
}

test "causes of the same cost are each on one page" {
  with_server(() => {
    _ = add_defect_type("CRACK")
    _ = add_defect_type("WARP")
    for (serial, model, lot) in [("A", "CHAIR", "L1"), ("B", "CHAIR", "L2"), ("C", "TABLE", "L1")] {
      _ = add_piece(serial, model, lot)
      _ = inspect(serial, :drying, [crack(0), fault("WARP", :drying, 0)])
    }

    for (split, count) in [("", 2), ("by=model", 4), ("by=lot", 4), ("by=model&by=lot", 6)] {
      expect causes(split).size == count and causes("{split}&limit=1") == causes(split)
    }
  })
}

test "causes of the same cost go by origin and then type, each from Z to A" {
  with_server(() => {
    for code in ["CRACK", "WARP"] { _ = add_defect_type(code) }
    _ = add_piece("D", lot: "LD")
    pass_at("D", Station.all[..3])
    cracks = Station.all.map(origin => fault("CRACK", origin, 85_000))
    _ = inspect("D", :finishing, cracks + [fault("WARP", :drying, 85_000)])

    for query in ["lot=LD", "lot=LD&limit=1"] {
      expect fields_of("/reports/causes?{query}", ["origin", "defect_type"])
        == ["machining CRACK", "finishing CRACK", "drying WARP", "drying CRACK", "assembly CRACK"]
    }
  })
}

test "a defect that's listed again in a scrapping is charged again, and its piece fails once" {
  with_server(() => {
    _ = add_defect_type("CRACK")
    _ = add_piece("C", lot: "LC")
    for scrapped in [false, true] {
      expect inspect("C", :drying, [crack(85_000)], scrapped).status() == 201
    }

    expect causes("lot=LC")
      == [`{"origin":"drying","defect_type":"CRACK","cost":170000,"defects":2,"pieces":1}`]
    expect admin().get("/reports/yield?lot=LC").int_at("failed") == 1
  })
}
