// These write to the database directly, as a faulty route or another program might.
import keys
import sql
import server/scenarios
import server/test_db
import ./line { Check, Station, Verdict }
import ./main
import ./scenes {
  add_defect_type, add_order, add_person, add_piece, admin, crack, fault, inspect, pass_at,
  server_keys, set_checklist, with_piece,
}

with scenarios
with Keys, keys.KeyChecks = server_keys()

// Returns why the database refused the statement, or none if it was saved.
fn refusal_of(statement: sql.Statement) -> Text? {
  with db.Pool = db.new_pool(), db.Db = test_db.of_scene() {
    _ = db.execute(statement) catch e { return "{e.operator_message()}" }
  }

  none
}

fn breaks(rule: Str, statement: sql.Statement) -> Bool {
  refusal_of(statement) is some(why) and why.contains(rule)
}

test "the database itself refuses to undo a check, or to let one disagree with its defects" {
  with_piece(() => {
    pass_at("P1", [:drying])
    _ = inspect("P1", :machining, [crack()])
    expect breaks("check_is_final", "update piece_check set inspector_id = 1")
    expect breaks("check_is_kept", "delete from piece_check where verdict = 'passed'")
    expect breaks("defect_is_kept", "delete from defect")
    expect breaks("defect_begins_before_it_is_caught", "update defect set origin = 'assembly'")
    expect breaks("checklist_is_final", "update checklist set defect_types = array['CRACK']")
    expect breaks(
      "verdict_agrees_with_defects",
      """
        insert into defect (check_id, defect_type, origin, repair_cost, covered_by)
        select id, 'CRACK', 'drying', 5, array[]::text[] from piece_check where verdict = 'passed'
        """,
    )
    expect breaks(
      "leaves_station_once",
      """
        insert into piece_check (piece_id, station, attempt, verdict, checklist_id, inspector_id)
        select piece_id, station, 2, verdict, checklist_id, 1 from piece_check where verdict = 'passed'
        """,
    )
  })
}

// A check that doesn't pass gets a defect, so only its place in the history can be wrong.
fn saves_check(station: Station, attempt: Int, verdict: Verdict) -> Bool {
  refusal_of("""
    with added as (
      insert into piece_check (piece_id, station, attempt, verdict, checklist_id, inspector_id)
      select piece.id, station, {attempt}, {verdict}, checklist.id, 1 from piece, checklist
      where serial = 'P1' and station = {station} returning id, verdict)
    insert into defect (check_id, defect_type, origin, repair_cost, covered_by)
    select id, 'CRACK', 'drying', 5, array[]::text[] from added where verdict <> 'passed'
    """)
    is none
}

test "the database takes the check that's due, and no other station's or attempt" {
  set_time_limit(3m)
  verdicts: List<Verdict> = each(
    [:passed, :passed, :passed, :passed],
    [:rework, :rework, :passed, :rework, :passed, :rework, :passed, :rework, :passed],
    [:scrapped],
    [:passed, :rework, :scrapped],
    [:passed, :passed, :scrapped],
    [:passed, :passed, :passed, :scrapped],
  )
  with_piece(() => {
    // Another piece's checks mustn't let this one through.
    _ = add_piece("P2")
    for station in Station.all {
      _ = inspect("P2", station, [crack()])
      pass_at("P2", [station])
    }

    var saved = List<Check>()
    for verdict in verdicts {
      station = line.next_station(saved) else panic("each history ends with its last check")
      attempt = saved.count(check => check.station == station) + 1
      expect_all_refused(except: (station, attempt))
      expect saves_check(station, attempt, verdict)
      saved.push(Check { station, verdict })
    }

    expect_all_refused(except: none)
  })
}

fn expect_all_refused(except: (Station, Int)?) {
  for station in Station.all {
    for attempt in 1..=4 {
      if except == some((station, attempt)) { continue }
      for verdict in Verdict.all { expect not saves_check(station, attempt, verdict) }
    }
  }
}

fn saves_without_defect(station: Station, attempt: Int, verdict: Verdict) -> Bool {
  refusal_of("""
    insert into piece_check (piece_id, station, attempt, verdict, checklist_id, inspector_id)
    select piece.id, station, {attempt}, {verdict}, checklist.id, 1 from piece, checklist
    where serial = 'P1' and station = {station}
    """)
    is none
}

test "the database fails a piece with no defect only by scrapping it where it awaits repair" {
  with_piece(() => {
    _ = add_piece("P2")
    _ = inspect("P2", :drying, [crack()])
    expect_no_bare_failure(except: none)

    _ = inspect("P1", :drying, [crack()])
    pass_at("P1", [:drying])
    expect_no_bare_failure(except: none)

    _ = inspect("P1", :machining, [crack()])
    expect_no_bare_failure(except: (:machining, 2, :scrapped))
    expect saves_without_defect(:machining, 2, :scrapped)
    expect_no_bare_failure(except: none)
  })
}

fn expect_no_bare_failure(except: (Station, Int, Verdict)?) {
  for station in Station.all {
    for attempt in 1..=3 {
      for verdict in [Verdict.rework, :scrapped] {
        if except == some((station, attempt, verdict)) { continue }
        expect not saves_without_defect(station, attempt, verdict)
      }
    }
  }
}

test "checks from before the upgrade stay as they are, and a waiting piece can be scrapped" {
  inserts: List<Sql> = [
    "insert into defect_type (code, name) values ('CRACK', 'Crack')",
    "insert into piece (serial, model, lot) values ('P1', 'CHAIR', 'L1'), ('P2', 'CHAIR', 'L1')",
    """
      with added as (
        insert into piece_check (piece_id, station, attempt, verdict, checklist_id, inspector_id)
        values (1, 'drying', 1, 'rework', 1, 1), (1, 'drying', 2, 'scrapped', 1, 1),
          (2, 'drying', 1, 'rework', 1, 1)
        returning id)
      insert into defect (check_id, defect_type, origin, repair_cost, covered_by)
      select id, 'CRACK', 'drying', 5, array[]::text[] from added
      """,
  ]
  test_db.run(main.main, before_bare_scrapping, inserts: inserts, () => {
    expect inspect("P2", :drying, scrapped: true).status() == 201
    expect admin().get("/pieces/P1").int_at("checks.1.defects.size") == 1
    expect admin().get("/reports/escapes").json_at("total") == `{"defects":3,"cost":15}`
    expect admin().get("/reports/yield").int_at("failed") == 2
  })
}

test "the database takes a defect only with the stations whose checklists covered it" {
  with_piece(() => {
    _ = add_defect_type("WARP")
    _ = set_checklist(:drying, ["CRACK"])
    _ = set_checklist(:machining, ["CRACK"])
    pass_at("P1", [:drying])
    _ = inspect("P1", :machining, [fault("WARP", :drying, 5)])
    _ = set_checklist(:machining, ["WARP"])
    _ = set_checklist(:assembly, ["CRACK"])
    pass_at("P1", [:machining])
    _ = inspect("P1", :assembly, [fault("WARP", :drying, 5)])
    pass_at("P1", [:assembly])

    // Machining had dropped cracks when it passed the piece, and assembly caught this one.
    lists: List<List<Station>> = [
      [],
      [:machining],
      [:drying, :machining],
      [:drying, :assembly],
      [:drying],
    ]
    for covered_by in lists {
      is_refused = breaks(
        "blame_follows_checklists",
        """
          insert into defect (check_id, defect_type, origin, repair_cost, covered_by)
          select id, 'CRACK', 'drying', 5, {covered_by}::text[] from piece_check
          where station = 'assembly' and verdict = 'rework'
          """,
      )
      expect is_refused == (covered_by != [:drying])
    }

    expect test_db.rows("select count(*) from defect") == [["3"]]
    expect breaks("blame_follows_present_type", "update defect set covered_by = array['drying']")
    expect breaks(
      "type_follows_correction",
      "update defect set defect_type = 'CRACK', covered_by = array['drying']",
    )
    expect breaks(
      "defect_keeps_its_check",
      "update defect set check_id = (select min(check_id) from defect) where defect_type = 'CRACK'",
    )

    // Defect 2 is the warp that assembly caught. As a crack, it's held to the same list.
    for covered_by in lists {
      is_refused = breaks(
        "blame_follows_present_type",
        """
          with corrected as (
            insert into correction (defect_id, old_defect_type, new_defect_type,
              old_origin, new_origin, old_cost, new_cost, supervisor_id)
            values (2, 'WARP', 'CRACK', 'drying', 'drying', 5, 5, 1))
          update defect set defect_type = 'CRACK', covered_by = {covered_by}::text[] where id = 2
          """,
      )
      expect is_refused == (covered_by != [:drying])
    }

    expect test_db.rows("select defect_type from defect where id = 2") == [["CRACK"]]
  })
}

test "the database lets no charge change without a correction, and keeps each correction" {
  with_piece(() => {
    pass_at("P1", [:drying])
    _ = inspect("P1", :machining, [crack()])
    expect breaks("charge_follows_correction", "update defect set repair_cost = 0")
    expect breaks("charge_follows_correction", "update defect set origin = 'machining'")

    // An earlier correction can't be used again.
    for body in [`{"repair_cost":0}`, `{"repair_cost":5}`] {
      expect admin().patch("/defects/1", body).status() == 200
    }

    expect breaks("charge_follows_correction", "update defect set repair_cost = 0")
    expect breaks("correction_is_final", "update correction set new_cost = 1")
    expect breaks("correction_is_kept", "delete from correction")
  })
}

test "the database lets no piece's model, lot or order change without a correction, and keeps each" {
  with_piece(() => {
    order_id = add_order(add_person("ann", :buyer), "PO-1").int_at("id")
    for body in [
      "\{\"order_id\":{order_id}}",
      `{"order_id":null}`,
      `{"lot":"L2"}`,
      `{"lot":"L1"}`,
    ] {
      expect admin().patch("/pieces/P1", body).status() == 200
    }

    // An earlier correction can't be used again, and nor can another piece's.
    _ = add_piece("P2", lot: "L2", order_id: order_id)
    _ = add_piece("P3", lot: "L2")
    rule = "labels_follow_correction"
    expect breaks(rule, "update piece set model = 'TABLE' where serial = 'P1'")
    expect breaks(rule, "update piece set lot = 'L2' where serial = 'P1'")
    expect breaks(rule, "update piece set order_id = {order_id} where serial = 'P1'")
    expect breaks(rule, "update piece set order_id = null where serial = 'P2'")
    expect breaks(rule, "update piece set lot = 'L1' where serial = 'P3'")

    expect breaks("piece_correction_is_final", "update piece_correction set new_lot = 'L3'")
    expect breaks("piece_correction_is_kept", "delete from piece_correction")
  })
}
