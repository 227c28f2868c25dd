// Lots, models and weeks are compared while their pieces are still on the line.
import keys
import server/scenarios { move_clock }
import server/test_db
import ./database
import ./main
import ./line { Station }
import ./scenes {
  add_defect_type, add_piece, admin, all_items, crack, fault, fields_of, inspect, pass_at,
  server_keys, with_server, yield_of,
}

with scenarios
with Keys, keys.KeyChecks = server_keys()

// Returns the pieces' serials.
fn add_lot(lot: Str, size: Size) -> List<Text> {
  serials = List.filled_by(size, number => "{lot}-{number}")
  for serial in serials { expect add_piece(serial, lot: lot).status() == 201 }
  serials
}

fn pass_all(serials: [Text], stations: [Station]) {
  for serial in serials { pass_at(serial, stations) }
}

fn fail_all(serials: [Text], station: Station) {
  for serial in serials {
    expect inspect(serial, station, [crack(80_000)]).status() == 201
  }
}

fn rows(query: Str, names: [Str]) -> List<Text> { fields_of("/reports/comparison?{query}", names) }

fn work_big_lot() {
  big = add_lot("BIG", 200)
  expect yield_of("lot=BIG") == "0 0 200 null null"

  fail_all(big[..17], :drying)
  pass_all(big[17..], [:drying])
  expect yield_of("lot=BIG") == "0 17 183 0.00 91.50"

  pass_all(big[..17], [:drying])
  fail_all(big[..5], :machining)
  pass_all(big[5..17], [:machining])
  fail_all(big[17..27], :machining)
  pass_all(big[27..117], [:machining])
  expect yield_of("lot=BIG") == "0 27 173 0.00 82.35"
}

// Rounding 5/6 before multiplying it by 3/5 would give 49.99.
fn work_lot_of_six() {
  six = add_lot("SIX", 6)
  fail_all(six[..1], :drying)
  pass_all(six, [:drying])
  fail_all(six[..3], :machining)
  pass_all(six, Station.all[1..])
  expect yield_of("lot=SIX") == "3 3 0 50.00 50.00"
}

fn lots(query: Str) -> Text { rows("by=lot&{query}", ["lot"]).join(" ") }

fn compare_four_lots() {
  bad = add_lot("BAD", 25)
  fail_all(bad[..12], :drying)
  pass_all(bad[12..20], [:drying])
  _ = add_lot("NEW", 4)

  expect rows("by=lot", ["lot", "model", "week", "pieces", "checked", "failed", "percent"]) == [
    "BAD - - 25 20 12 0.00",
    "SIX - - 6 6 3 50.00",
    "BIG - - 200 200 27 0.00",
    "NEW - - 4 0 0 null",
  ]
  expect rows("by=lot", ["running_percent", "defects", "cost", "cost_per_piece"])
    == ["40.00 12 960000 48000", "50.00 4 320000 53333", "82.35 32 2560000 12800", "null 0 0 null"]
  expect lots("sort=yield") == "BAD SIX BIG NEW"
  expect lots("sort=cost_per_piece") == "SIX BAD BIG NEW"
  expect lots("sort=name") == "BAD BIG NEW SIX"
  expect lots("min_checked=20") == "BAD BIG" and lots("min_checked=21") == "BIG"
  expect lots("min_checked=0") == "BAD SIX BIG NEW" and lots("min_checked=1000000000") == ""
  expect lots("lot=NONE") == ""
}

fn correct_a_crack_and_move_a_piece() {
  id = admin().get("/pieces/SIX-1").int_at("checks.1.defects.0.id")
  expect admin().patch("/defects/{id}", `{"origin":"machining","repair_cost":20000}`).status()
    == 200
  six = admin().get("/reports/comparison?by=lot&lot=SIX")
  expect Station.all.map(station => six.json_at("items.0.caused.{station.name}")) == [
    `{"defects":3,"cost":240000}`,
    `{"defects":1,"cost":20000}`,
    `{"defects":0,"cost":0}`,
    `{"defects":0,"cost":0}`,
  ]
  expect six.int_at("items.0.cost_per_piece") == 43_333

  expect admin().patch("/pieces/BAD-0", `{"lot":"NEW"}`).status() == 200
  expect rows("by=lot", ["lot", "running_percent", "cost_per_piece"])
    == ["NEW 0.00 80000", "BAD 42.10 46315", "SIX 50.00 43333", "BIG 82.35 12800"]
}

test "lots are ranked by their yield so far, before their pieces are finished" {
  set_time_limit(3m)
  with_server(() => {
    _ = add_defect_type("CRACK")
    work_big_lot()
    work_lot_of_six()
    compare_four_lots()
    correct_a_crack_and_move_a_piece()
  })
}

test "a row has the yield report's fields, and what its pieces' defects cost" {
  with_server(() => {
    _ = add_defect_type("CRACK")
    serials = add_lot("L1", 4)
    pass_at(serials[0], Station.all)
    pass_all(serials[1..3], [:drying])
    faults = [crack(60), fault("CRACK", :machining, 41)]
    _ = inspect(serials[1], :machining, faults, scrapped: true)

    yield_fields = admin().get("/reports/yield").body.trim_prefix("\{").trim_suffix("}")
    expect all_items("/reports/comparison?by=lot&by=lot") == [
      `{"lot":"L1",`
        + yield_fields
        + `,"checked":3,"defects":2,"cost":101,"caused":{`
        + `"drying":{"defects":1,"cost":60},"machining":{"defects":1,"cost":41},`
        + `"assembly":{"defects":0,"cost":0},"finishing":{"defects":0,"cost":0}},`
        + `"cost_per_piece":33}`,
    ]
  })
}

// The clock starts on Monday 2027-03-01, just after 16:00 in Vietnam.
test "a piece's week is the one in which it was registered" {
  with_server(() => {
    move_clock(-24h * 60)
    expect add_piece("THURSDAY").text_at("started_on") == "2026-12-31"
    move_clock(24h * 3 + 7h + 50m)
    expect add_piece("SUNDAY").text_at("started_on") == "2027-01-03"
    move_clock(20m)  // It's still Sunday in UTC.
    expect add_piece("MONDAY").text_at("started_on") == "2027-01-04"
    move_clock(24h * 10)
    pass_at("MONDAY", [:drying])

    expect rows("by=week&sort=name", ["week", "pieces"]) == ["2026-12-28 2", "2027-01-04 1"]
    expect rows("by=week&sort=name&from=2027-01-01", ["week", "pieces"])
      == ["2026-12-28 1", "2027-01-04 1"]
  })
}

test "ties go by model and then lot, byte for byte, and unchecked rows come last" {
  // The test database sorts by bytes, but most in production go by a language, as these then do.
  in_english: Sql = """
    alter table piece alter model type text collate "en-x-icu",
      alter lot type text collate "en-x-icu"
    """

  // A column can't be altered once a rule reads it. The server runs the later steps as it starts.
  test_db.run(main.main, database.before_piece_corrections, inserts: [in_english], () => {
    for (model, lot) in [("A", "L9"), ("A", "L_1"), ("A", "L10"), ("A", "L-1"), ("B", "L-1")] {
      _ = add_piece("{model}.{lot}", model, lot)
      pass_at("{model}.{lot}", [:drying])
    }

    for lot in ["K1", "K2"] { _ = add_piece(lot, "A", lot) }
    for query in ["limit=1", "limit=1&sort=cost_per_piece", "limit=7"] {
      expect rows("by=lot&by=model&{query}", ["model", "lot"])
        == ["A L-1", "A L10", "A L9", "A L_1", "B L-1", "A K1", "A K2"]
    }

    next = admin().get("/reports/comparison?by=lot&limit=1").text_at("next")
    expect admin().get("/reports/comparison?by=lot&sort=cost_per_piece&after={next}").status()
      == 400

    for model in ["A_", "A9"] { _ = add_piece(model, model) }
    expect rows("by=model&sort=name&limit=1", ["model"]) == ["A", "A9", "A_", "B"]
  })
}

test "rows tie if they show the same figure, though one is a fraction worse" {
  with_server(() => {
    _ = add_defect_type("CRACK")
    for (lot, cost) in [("A", 10), ("B", 11)] {
      serials = add_lot(lot, 2)
      _ = inspect(serials[0], :drying, [crack(cost)])
      pass_at(serials[1], [:drying])
    }

    expect rows("by=lot&sort=cost_per_piece&limit=1", ["lot", "cost_per_piece"]) == ["A 5", "B 5"]
  })
}

test "an `after` from another sort is refused, and one from another split marks a place in the order" {
  with_server(() => {
    for (model, lot) in [("A", "L1"), ("A", "L2"), ("B", "L1")] {
      _ = add_piece("{model}.{lot}", model, lot)
    }

    sorts = ["yield", "cost_per_piece", "name"]
    for first in sorts {
      next = admin().get("/reports/comparison?by=model&sort={first}&limit=1").text_at("next")
      for second in sorts {
        expect admin().get("/reports/comparison?by=model&sort={second}&after={next}").status()
          == if first == second { 200 } else { 400 }
      }

      // That place is after all of model A, whose lots are skipped.
      page = admin().get("/reports/comparison?by=model&by=lot&sort={first}&after={next}")
      expect page.int_at("items.size") == 1 and page.text_at("items.0.model") == "B"
    }
  })
}
