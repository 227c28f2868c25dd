// Runs generated work through the server and through a plain model of SPEC.md, and compares the
// reports. The model calls none of the server's code, and knows stations only by their position.
import keys
import server/scenarios
import ./line { Station }
import ./scenes {
  add_defect_type, add_piece, admin, fault, inspect, server_keys, set_checklist, with_server,
}

with scenarios
with Keys, keys.KeyChecks = server_keys()

const type_codes: List<Text> = ["CRACK", "WARP"]

type Place = Int where 0 <= it <= 3
type PieceNumber = Int where 0 <= it <= 2
type TypeNumber = Int where 0 <= it <= 1
data Flaw { kind: TypeNumber, origin: Place, cost: u16 }
data Flaws { first: Flaw, second: Flaw? }

fn Flaws.list(self) -> List<Flaw> {
  if @second is some(second) { [@first, second] } else { [@first] }
}

type Action =
  | pass_through(PieceNumber, Place)
  | reject(PieceNumber, Flaws)
  | scrap(PieceNumber, Flaws)
  | toggle_checklist(Place, TypeNumber)

type Actions = List<Action> where it.size <= 12

data ModelPiece {
  at: Int = 0,
  has_failed: Bool = false,
  is_scrapped: Bool = false,
  looked_for: Set<(Int, Int)> = Set(),  // Each station that passed it, with each type on its list.
}

data Model {
  pieces: List<ModelPiece> = List.filled(3, ModelPiece {}),
  checklists: Set<(Int, Int)> = Set.of([(0, 0), (1, 0), (1, 1), (2, 1), (3, 0)]),
  costs: List<List<Int>> = List.filled(4, List.filled(4, 0)),  // by origin, and then where caught
  missed: List<Int> = List.filled(4, 0),
  causes: Map<(Text, Text, Text), Int> = Map(),  // by origin, type and lot
}

fn lot_of(number: Int) -> Text { "L{number % 2}" }

fn Model.send_checklist(self, place: Int) {
  kinds = [0, 1].filter(kind => @checklists.has((place, kind)))
  expect set_checklist(Station.all[place], kinds.map(kind => type_codes[kind])).status() == 200
}

// Sends the piece's next check, and follows it in the model if the spec allows it.
fn Model.check(edit self, number: Int, flaws: [Flaw], scraps: Bool) {
  edit piece = @pieces[number]
  faults = flaws.map(flaw => fault(type_codes[flaw.kind], Station.all[flaw.origin], flaw.cost))
  status = inspect("P{number}", Station.all[min(piece.at, 3)], faults, scraps).status()
  is_too_late = flaws.any(flaw => flaw.origin > piece.at)
  expect status
    == if is_too_late { 400 } else if piece.is_scrapped or piece.at == 4 { 409 } else { 201 }
  if status != 201 { return }

  for flaw in flaws {
    piece.has_failed = true
    @costs[flaw.origin][piece.at] += flaw.cost
    cause = (Text(Station.all[flaw.origin].name), type_codes[flaw.kind], lot_of(number))
    @causes.get_or_insert(cause, 0) += flaw.cost
    for place in flaw.origin..piece.at {
      if piece.looked_for.has((place, flaw.kind)) { @missed[place] += 1 }
    }
  }

  piece.is_scrapped = scraps
  if flaws.is_empty() {
    for (place, kind) in @checklists {
      if place == piece.at { piece.looked_for.add((place, kind)) }
    }

    piece.at += 1
  }
}

fn Model.act(edit self, action: Action) {
  match action {
    :pass_through(number, more) => for _ in 0..=more { @check(number, [], false) }
    :reject(number, flaws) => @check(number, flaws.list(), false)
    :scrap(number, flaws) => @check(number, flaws.list(), true)
    :toggle_checklist(place, kind) => {
      if @checklists.has((place, kind)) {
        _ = @checklists.swap_remove((place, kind))
      } else {
        @checklists.add((place, kind))
      }

      @send_checklist(place)
    }
  }
}

fn Model.compare_reports(self) {
  yields = admin().get("/reports/yield")
  expect yields.int_at("pieces") == @pieces.size
  expect yields.int_at("failed") == @pieces.count(piece => piece.has_failed)
  expect yields.int_at("first_pass")
    == @pieces.count(piece => piece.at == 4 and not piece.has_failed)

  escapes = admin().get("/reports/escapes")
  for origin in 0..4 {
    expect escapes.int_at("stations.{origin}.missed") == @missed[origin]
    expect escapes.int_at("stations.{origin}.caused.cost") == @costs[origin].sum()
    for place, station in Station.all {
      expect escapes.int_at("stations.{origin}.caught_at.{station.name}.cost")
        == @costs[origin][place]
    }
  }

  ranked = admin().get("/reports/causes?by=lot")
  rows = List.filled_by(ranked.int_at("items.size"), i => {
    cause = (
      ranked.text_at("items.{i}.origin"),
      ranked.text_at("items.{i}.defect_type"),
      ranked.text_at("items.{i}.lot"),
    )
    (cause, ranked.int_at("items.{i}.cost"))
  })

  expect rows.size == @causes.size and Map.of_pairs(rows) == @causes
  expect rows.map(row => -row.1).is_sorted()
}

// A piece starts some way down the line, so that a few actions reach defects that have traveled.
test "the reports agree with a plain model" (head_starts: [Place; 3], actions: Actions) {
  set_time_limit(3m)
  with_server(() => {
    var model = Model {}
    for code in type_codes { _ = add_defect_type(code) }
    for place in 0..4 { model.send_checklist(place) }
    for number, stations in head_starts {
      _ = add_piece("P{number}", lot: lot_of(number))
      for _ in 0..stations { model.check(number, [], false) }
    }

    for action in actions { model.act(action) }
    model.compare_reports()
  })
}
