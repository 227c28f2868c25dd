// Runs generated work through the server and through a plain model of SPEC.md, and compares the
// reports. The model calls none of the server's code, and knows stations only by their position.
import json
import keys
import server/scenarios { Reply }
import ./line { Station }
import ./scenes {
  add_defect_type, add_piece, admin, fault, inspect, server_keys, set_checklist, with_server,
}

with scenarios
with Keys, keys.KeyChecks = server_keys()

const type_codes: List<Text> = ["CRACK", "WARP"]

type Place = Int where 0 <= it <= 3
type PieceNumber = Int where 0 <= it <= 2
type TypeNumber = Int where 0 <= it <= 1
data Flaw { kind: TypeNumber, origin: Place, cost: u16 }
data Flaws { first: Flaw, second: Flaw? }

fn Flaws.list(self) -> List<Flaw> {
  if @second is some(second) { [@first, second] } else { [@first] }
}

type Action =
  | pass_through(PieceNumber, Place)
  | reject(PieceNumber, Flaws)
  | scrap(PieceNumber, Flaws)
  | toggle_checklist(Place, TypeNumber)

type Actions = List<Action> where it.size <= 12

data ModelDefect { kind: Int, origin: Int, caught_at: Int, cost: Int }

data ModelPiece {
  model: Int,
  lot: Int,
  at: Int = 0,
  is_scrapped: Bool = false,
  defects: List<ModelDefect> = [],
  looked_for: Set<(Int, Int)> = Set(),  // Each station that passed it, with each type on its list.
}

data Model {
  pieces: List<ModelPiece> = [],
  checklists: Set<(Int, Int)> = Set.of([(0, 0), (1, 0), (1, 1), (2, 1), (3, 0)]),
}

// ## The work

fn Model.send_checklist(self, place: Int) {
  kinds = [0, 1].filter(kind => @checklists.has((place, kind)))
  expect set_checklist(Station.all[place], kinds.map(kind => type_codes[kind])).status() == 200
}

// Sends the piece's next check, and follows it in the model if the spec allows it.
fn Model.check(edit self, number: Int, flaws: [Flaw], scraps: Bool) {
  edit piece = @pieces[number]
  faults = flaws.map(flaw => fault(type_codes[flaw.kind], Station.all[flaw.origin], flaw.cost))
  status = inspect("P{number}", Station.all[min(piece.at, 3)], faults, scraps).status()
  is_too_late = flaws.any(flaw => flaw.origin > piece.at)
  expect status
    == if is_too_late { 400 } else if piece.is_scrapped or piece.at == 4 { 409 } else { 201 }
  if status != 201 { return }

  for flaw in flaws {
    piece.defects.push(ModelDefect {
      kind: flaw.kind,
      origin: flaw.origin,
      caught_at: piece.at,
      cost: flaw.cost,
    })
  }

  piece.is_scrapped = scraps
  if flaws.is_empty() {
    for (place, kind) in @checklists {
      if place == piece.at { piece.looked_for.add((place, kind)) }
    }

    piece.at += 1
  }
}

fn Model.act(edit self, action: Action) {
  match action {
    :pass_through(number, more) => for _ in 0..=more { @check(number, [], false) }
    :reject(number, flaws) => @check(number, flaws.list(), false)
    :scrap(number, flaws) => @check(number, flaws.list(), true)
    :toggle_checklist(place, kind) => {
      if @checklists.has((place, kind)) {
        _ = @checklists.swap_remove((place, kind))
      } else {
        @checklists.add((place, kind))
      }

      @send_checklist(place)
    }
  }
}

// ## The reports

fn two_places(hundredths: Int) -> Text { "{hundredths / 100}.{(hundredths % 100).zero_pad(2)}" }

fn compare_share(report: Reply, prefix: Str, first_pass: Int, failed: Int) {
  expect report.int_at("{prefix}first_pass") == first_pass
  expect report.int_at("{prefix}failed") == failed
  expect report.json_at("{prefix}percent")
    == if first_pass + failed == 0 {
      "null"
    } else {
      two_places(10_000 * first_pass / (first_pass + failed))
    }
}

fn compare_yield(pieces: [ModelPiece], report: Reply) {
  clean = pieces.filter(piece => piece.defects.is_empty())
  expect report.int_at("pieces") == pieces.size
  expect report.int_at("pending") == clean.count(piece => piece.at < 4)
  compare_share(report, "", clean.count(piece => piece.at == 4), pieces.size - clean.size)

  for place in 0..4 {
    kept = pieces.filter(piece => piece.defects.all(defect => defect.caught_at != place))
    passed = kept.count(piece => piece.at > place)
    compare_share(report, "stations.{place}.", passed, pieces.size - kept.size)
  }
}

fn total_of(defects: [ModelDefect]) -> Text {
  json.object()
    .put("defects", defects.size)
    .put("cost", defects.sum(defect => defect.cost))
    .finish()
}

fn mean_distance_of(defects: [ModelDefect]) -> Text {
  if defects.is_empty() { return "null" }
  thousandths = 1000 * defects.sum(defect => defect.caught_at - defect.origin) / defects.size
  two_places((thousandths + 5) / 10)
}

fn count_escapes(pieces: [ModelPiece], place: Int, was_looked_for: Bool) -> Int {
  pieces.sum(piece => piece.defects.count(defect => {
    defect.origin <= place < defect.caught_at
      and piece.looked_for.has((place, defect.kind)) == was_looked_for
  }))
}

fn compare_escapes(pieces: [ModelPiece], report: Reply) {
  defects = pieces.flat_map(piece => piece.defects)
  expect report.json_at("total") == total_of(defects)
  expect report.json_at("mean_distance") == mean_distance_of(defects)
  for distance in 0..4 {
    expect report.json_at("by_distance.{distance}")
      == total_of(defects.filter(defect => defect.origin + distance == defect.caught_at))
  }

  for place in 0..4 {
    (row, caused) = ("stations.{place}", defects.filter(defect => defect.origin == place))
    expect report.json_at("{row}.caused") == total_of(caused)
    expect report.json_at("{row}.mean_distance") == mean_distance_of(caused)
    expect report.int_at("{row}.missed") == count_escapes(pieces, place, true)
    expect report.int_at("{row}.not_on_checklist") == count_escapes(pieces, place, false)
    for caught_at, station in Station.all {
      expect report.json_at("{row}.caught_at.{station.name}")
        == total_of(caused.filter(defect => defect.caught_at == caught_at))
    }
  }
}

data Cause { origin: Station, defect_type: Text, model: Text?, lot: Text? }
data Toll { cost: Int = 0, defects: Int = 0, pieces: Set<Int> = Set() }

fn compare_causes(pieces: [ModelPiece], by_model: Bool, by_lot: Bool, report: Reply) {
  var tolls = Map<Cause, Toll>()
  for number, piece in pieces {
    for defect in piece.defects {
      cause = Cause {
        origin: Station.all[defect.origin],
        defect_type: type_codes[defect.kind],
        model: if by_model { "M{piece.model}" } else { none },
        lot: if by_lot { "L{piece.lot}" } else { none },
      }

      edit toll = tolls.get_or_insert(cause, Toll {})
      toll.cost += defect.cost
      toll.defects += 1
      toll.pieces.add(number)
    }
  }

  expected = tolls.map((cause, toll) => {
    var row = json.object().put("origin", cause.origin).put("defect_type", cause.defect_type)
    if cause.model is some(model) { row = row.put("model", model) }
    if cause.lot is some(lot) { row = row.put("lot", lot) }
    row.put("cost", toll.cost).put("defects", toll.defects).put("pieces", toll.pieces.size).finish()
  })

  count = report.int_at("items.size")
  expect List.filled_by(count, i => report.json_at("items.{i}")).sorted() == expected.sorted()
  expect List.filled_by(count, i => -report.int_at("items.{i}.cost")).is_sorted()
}

fn Model.compare_reports(self) {
  compare_yield(@pieces, admin().get("/reports/yield"))
  compare_escapes(@pieces, admin().get("/reports/escapes"))
  for split in ["", "by=model", "by=lot", "by=model&by=lot"] {
    report = admin().get("/reports/causes?{split}")
    compare_causes(@pieces, split.contains("model"), split.contains("lot"), report)
  }
}

// A piece starts some way down the line, so that a few actions reach defects that have traveled.
test "the reports agree with a plain model" (head_starts: [Place; 3], actions: Actions) {
  set_time_limit(3m)
  with_server(() => {
    var model = Model {}
    for code in type_codes { _ = add_defect_type(code) }
    for place in 0..4 { model.send_checklist(place) }
    for number, stations in head_starts {
      piece = ModelPiece { model: number / 2, lot: number % 2 }
      _ = add_piece("P{number}", "M{piece.model}", "L{piece.lot}")
      model.pieces.push(piece)
      for _ in 0..stations { model.check(number, [], false) }
    }

    for action in actions { model.act(action) }
    model.compare_reports()
  })
}
