// Lots, models and weeks are compared while their pieces are still on the line.
import json
import keys
import server/scenarios { move_clock }
import ./line { Station }
import ./scenes {
  add_defect_type, add_piece, admin, all_items, fault, inspect, pass_at, server_keys, with_server,
}

with scenarios
with Keys, keys.KeyChecks = server_keys()

// Returns the pieces' serials.
fn add_lot(lot: Str, size: Size) -> List<Text> {
  serials = List.filled_by(size, number => "{lot}-{number}")
  for serial in serials { expect add_piece(serial, lot: lot).status() == 201 }
  serials
}

fn pass_all(serials: [Text], stations: [Station]) {
  for serial in serials { pass_at(serial, stations) }
}

fn fail_all(serials: [Text], station: Station) {
  for serial in serials {
    expect inspect(serial, station, [fault("CRACK", :drying, 80_000)]).status() == 201
  }
}

fn yield_of(lot: Str) -> Text {
  report = admin().get("/reports/yield?lot={lot}")
  ["failed", "pending", "percent", "running_percent"].map(name => report.json_at(name)).join(" ")
}

// Returns each row of the comparison, from all of its pages, as the values of these fields. One
// that it doesn't have is a dash.
fn rows(query: Str, fields: [Str]) -> List<Text> {
  all_items("/reports/comparison?{query}").map(item => {
    row = json.parse(item)
    fields.map(name => row.root().get(name)?.json() else "-").join(" ").replace("\"", "")
  })
}

fn work_big_lot() {
  big = add_lot("BIG", 200)
  expect yield_of("BIG") == "0 200 null null"

  fail_all(big[..17], :drying)
  pass_all(big[17..], [:drying])
  expect yield_of("BIG") == "17 183 0.00 91.50"

  pass_all(big[..17], [:drying])
  fail_all(big[..5], :machining)
  pass_all(big[5..17], [:machining])
  fail_all(big[17..27], :machining)
  pass_all(big[27..117], [:machining])
  expect yield_of("BIG") == "27 173 0.00 82.35"
}

// Rounding 5/6 before multiplying it by 3/5 would give 49.99.
fn work_lot_of_six() {
  six = add_lot("SIX", 6)
  fail_all(six[..1], :drying)
  pass_all(six, [:drying])
  fail_all(six[..3], :machining)
  pass_all(six, Station.all[1..])
  expect yield_of("SIX") == "3 0 50.00 50.00"
}

test "a lot has a yield so far before any of its pieces is finished" {
  set_time_limit(3m)
  with_server(() => {
    _ = add_defect_type("CRACK")
    work_big_lot()
    work_lot_of_six()
  })
}

test "a row has the yield report's fields, and what its pieces' defects cost" {
  with_server(() => {
    _ = add_defect_type("CRACK")
    serials = add_lot("L1", 4)
    pass_at(serials[0], Station.all)
    pass_all(serials[1..3], [:drying])
    faults = [fault("CRACK", :drying, 60), fault("CRACK", :machining, 41)]
    _ = inspect(serials[1], :machining, faults, scrapped: true)

    yield_fields = admin().get("/reports/yield").body.trim_prefix("\{").trim_suffix("}")
    expect all_items("/reports/comparison?by=lot&by=lot") == [
      `{"lot":"L1",`
        + yield_fields
        + `,"checked":3,"defects":2,"cost":101,"caused":{`
        + `"drying":{"defects":1,"cost":60},"machining":{"defects":1,"cost":41},`
        + `"assembly":{"defects":0,"cost":0},"finishing":{"defects":0,"cost":0}},`
        + `"cost_per_piece":33}`,
    ]
  })
}

// The clock starts on Monday 2027-03-01, just after 16:00 in Vietnam.
test "a piece's week is the one in which it was registered" {
  with_server(() => {
    move_clock(-24h * 60)
    expect add_piece("THURSDAY").text_at("started_on") == "2026-12-31"
    move_clock(24h * 3 + 7h + 50m)
    expect add_piece("SUNDAY").text_at("started_on") == "2027-01-03"
    move_clock(20m)  // It's still Sunday in UTC.
    expect add_piece("MONDAY").text_at("started_on") == "2027-01-04"
    move_clock(24h * 10)
    pass_at("MONDAY", [:drying])

    expect rows("by=week", ["week", "pieces"]) == ["2026-12-28 2", "2027-01-04 1"]
    expect rows("by=week&from=2027-01-01", ["week", "pieces"]) == ["2026-12-28 1", "2027-01-04 1"]
  })
}
