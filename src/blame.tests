fn trail_of(defect_type: Text, origin: Station) -> Trail {
  passes = [
    Pass { station: :drying, checklist: Set.of(["CRACK", "WARP"]) },
    Pass { station: :machining, checklist: Set.of(["BURR"]) },
    Pass { station: :assembly, checklist: Set.of(["BURR", "CRACK"]) },
  ]
  Trail { origin, caught_at: :finishing, covered_by: covering(passes, defect_type, :finishing) }
}

test "only the stations whose checklist covers a defect are blamed" {
  expect trail_of("CRACK", :drying).missed_by() == [:drying, :assembly]
  expect trail_of("STAIN", :drying).missed_by().is_empty()
  expect trail_of("STAIN", :drying).distance() == 3
}

test "a station isn't blamed for a defect that began after it" {
  expect trail_of("CRACK", :machining).missed_by() == [:assembly]
  expect trail_of("CRACK", :finishing).missed_by().is_empty()
  expect trail_of("CRACK", :finishing).distance() == 0
}

test "a pass that came after the defect was caught doesn't cover it" {
  passes = Station.all.map(station => Pass { station, checklist: Set.of(["CRACK"]) })
  expect covering(passes, "CRACK", caught_at: :assembly) == [:drying, :machining]
}
