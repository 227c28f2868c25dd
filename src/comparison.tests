// Lots, models and weeks are compared while their pieces are still on the line.
import keys
import server/scenarios
import ./line { Station }
import ./scenes {
  add_defect_type, add_piece, admin, fault, inspect, pass_at, server_keys, with_server,
}

with scenarios
with Keys, keys.KeyChecks = server_keys()

// Returns the pieces' serials.
fn add_lot(lot: Str, size: Size) -> List<Text> {
  serials = List.filled_by(size, number => "{lot}-{number}")
  for serial in serials { expect add_piece(serial, lot: lot).status() == 201 }
  serials
}

fn pass_all(serials: [Text], stations: [Station]) {
  for serial in serials { pass_at(serial, stations) }
}

fn fail_all(serials: [Text], station: Station) {
  for serial in serials {
    expect inspect(serial, station, [fault("CRACK", :drying, 80_000)]).status() == 201
  }
}

fn yield_of(lot: Str) -> Text {
  report = admin().get("/reports/yield?lot={lot}")
  ["failed", "pending", "percent", "running_percent"].map(name => report.json_at(name)).join(" ")
}

fn work_big_lot() {
  big = add_lot("BIG", 200)
  expect yield_of("BIG") == "0 200 null null"

  fail_all(big[..17], :drying)
  pass_all(big[17..], [:drying])
  expect yield_of("BIG") == "17 183 0.00 91.50"

  pass_all(big[..17], [:drying])
  fail_all(big[..5], :machining)
  pass_all(big[5..17], [:machining])
  fail_all(big[17..27], :machining)
  pass_all(big[27..117], [:machining])
  expect yield_of("BIG") == "27 173 0.00 82.35"
}

// Rounding 5/6 before multiplying it by 3/5 would give 49.99.
fn work_lot_of_six() {
  six = add_lot("SIX", 6)
  fail_all(six[..1], :drying)
  pass_all(six, [:drying])
  fail_all(six[..3], :machining)
  pass_all(six, Station.all[1..])
  expect yield_of("SIX") == "3 0 50.00 50.00"
}

test "a lot has a yield so far before any of its pieces is finished" {
  set_time_limit(3m)
  with_server(() => {
    _ = add_defect_type("CRACK")
    work_big_lot()
    work_lot_of_six()
  })
}
