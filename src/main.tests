// Runs generated work through the server and through a plain model of SPEC.md, and compares the
// reports, the histories, the corrections and what each buyer sees. The model calls none of the
// server's code, and knows stations only by their position.
import json
import keys
import server/scenarios { Reply, move_clock }
import ./line { Station }
import ./scenes {
  Person, add_defect_type, add_order, add_person, add_piece, admin, all_items, fault, fields_of,
  inspect, server_keys, set_checklist, with_server,
}

with scenarios
with Keys, keys.KeyChecks = server_keys()

const type_codes: List<Text> = ["CRACK", "WARP"]

type Place = Int where 0 <= it <= 3
type PieceNumber = Int where 0 <= it <= 2
type TypeNumber = Int where 0 <= it <= 1

// One of two models, lots or orders. Each order has its own buyer.
type Label = Int where 0 <= it <= 1
type Day = Int where 0 <= it <= 3
data Labels { model: Label, lot: Label, order: Label? }
data Flaw { kind: TypeNumber, origin: Place, cost: u16 }
data Flaws { first: Flaw, second: Flaw? }

fn Flaws.list(self) -> List<Flaw> {
  if @second is some(second) { [@first, second] } else { [@first] }
}

type Action =
  | pass_through(PieceNumber, Place)
  | reject(PieceNumber, Flaws)
  | scrap(PieceNumber, Flaws)
  // Sends a piece for repair, and then scraps it with no new defect.
  | fail_to_repair(PieceNumber, Flaws)
  | try_to_give_up(PieceNumber, Place)
  | toggle_checklist(Place, TypeNumber)
  | try_to_pass(PieceNumber, Place)
  // Picks one of the defects so far, and gives it a type, an origin and a cost.
  | correct(u8, TypeNumber?, Place?, u16?)
  | move(PieceNumber, Labels)

type Actions = List<Action> where it.size <= 20

// A piece starts some way down the line, so that a few actions reach defects that have traveled.
data Start { labels: Labels, is_a_day_later: Bool, stations: Place }

data Filter {
  model: Label? = none,
  lot: Label? = none,
  order: Label? = none,
  from: Day? = none,
  to: Day? = none,
}

data ModelDefect { id: Int, kind: Int, origin: Int, caught_at: Int, cost: Int }

data FinalInspection { verdict: Text, checked_at: Text, defect_ids: List<Int> }

data ModelPiece {
  labels: Labels,
  day: Int,
  at: Int = 0,
  is_scrapped: Bool = false,
  awaits_repair: Bool = false,
  defects: List<ModelDefect> = [],
  looked_for: Set<(Int, Int)> = Set(),  // Each station that passed it, with each type on its list.
  final_inspections: List<FinalInspection> = [],
  moves: List<(Labels, Labels)> = [],  // Each is from, and to.
}

data Model {
  supervisor: Person,
  buyers: List<Person> = [],
  order_ids: List<Int> = [],
  pieces: List<ModelPiece> = [],
  defect_changes: List<(ModelDefect, ModelDefect)> = [],  // Each is as it was, and as it became.
  checklists: Set<(Int, Int)> = Set.of([(0, 0), (1, 0), (1, 1), (2, 1), (3, 0)]),
}

// ## The work

fn Model.send_checklist(self, place: Int) {
  kinds = [0, 1].filter(kind => @checklists.has((place, kind)))
  expect set_checklist(Station.all[place], kinds.map(kind => type_codes[kind])).status() == 200
}

// Sends the piece's next check, and follows it in the model if the spec allows it.
fn Model.check(edit self, number: Int, flaws: [Flaw], scraps: Bool) {
  edit piece = @pieces[number]
  faults = flaws.map(flaw => fault(type_codes[flaw.kind], Station.all[flaw.origin], flaw.cost))
  reply = inspect("P{number}", Station.all[min(piece.at, 3)], faults, scraps)
  status = reply.status()
  is_too_late = flaws.any(flaw => flaw.origin > piece.at)
  has_no_cause = scraps and flaws.is_empty() and not piece.awaits_repair
  is_off_line = piece.is_scrapped or piece.at == 4
  expect status == if is_too_late or has_no_cause { 400 } else if is_off_line { 409 } else { 201 }
  if status != 201 { return }

  if piece.at == 3 {
    piece.final_inspections.push(FinalInspection {
      verdict: if scraps { "scrapped" } else if flaws.is_empty() { "passed" } else { "rework" },
      checked_at: reply.text_at("checked_at"),
      defect_ids: List.filled_by(flaws.size, i => reply.int_at("defects.{i}.id")),
    })
  }

  for i, flaw in flaws {
    piece.defects.push(ModelDefect {
      id: reply.int_at("defects.{i}.id"),
      kind: flaw.kind,
      origin: flaw.origin,
      caught_at: piece.at,
      cost: flaw.cost,
    })
  }

  piece.is_scrapped = scraps
  piece.awaits_repair = not scraps and not flaws.is_empty()
  if not scraps and flaws.is_empty() {
    for (place, kind) in @checklists {
      if place == piece.at { piece.looked_for.add((place, kind)) }
    }

    piece.at += 1
  }
}

fn Model.correct(edit self, pick: Int, kind: TypeNumber?, origin: Place?, cost: u16?) {
  ids = @pieces.flat_map(piece => piece.defects.map(defect => defect.id))
  if ids.is_empty() { return }

  id = ids[pick % ids.size]
  var body = json.object()
  if kind is some(number) { body = body.put("defect_type", type_codes[number]) }
  if origin is some(place) { body = body.put("origin", Station.all[place]) }
  if cost is some(amount) { body = body.put("repair_cost", amount) }
  status = @supervisor.client.patch("/defects/{id}", body.finish()).status()

  for edit piece in @pieces {
    edit defect = piece.defects.first_where(each => each.id == id) else continue
    expect status == if origin is some(place) and place > defect.caught_at { 400 } else { 200 }
    if status != 200 { return }

    was = defect
    if kind is some(number) { defect.kind = number }
    if origin is some(place) { defect.origin = place }
    if cost is some(amount) { defect.cost = amount }
    if defect != was { @defect_changes.push((was, defect)) }
  }
}

fn Model.order_id(self, labels: Labels) -> Int? { labels.order.map(order => @order_ids[order]) }

fn Model.move(edit self, number: Int, labels: Labels) {
  order_id = @order_id(labels).map(id => "{id}") else "null"
  body = "\{\"model\":\"M{labels.model}\",\"lot\":\"L{labels.lot}\",\"order_id\":{order_id}}"
  expect @supervisor.client.patch("/pieces/P{number}", body).status() == 200

  edit piece = @pieces[number]
  if labels != piece.labels { piece.moves.push((piece.labels, labels)) }
  piece.labels = labels
}

fn Model.act(edit self, action: Action) {
  match action {
    :pass_through(number, more) => for _ in 0..=more { @check(number, [], false) }
    :reject(number, flaws) => @check(number, flaws.list(), false)
    :scrap(number, flaws) => @check(number, flaws.list(), true)
    :fail_to_repair(number, flaws) => {
      @check(number, flaws.list(), false)
      @check(number, [], true)
    }
    :try_to_give_up(number, place) => if place == @pieces[number].at {
      @check(number, [], true)
    } else {
      expect inspect("P{number}", Station.all[place], scrapped: true).status() == 400
    }
    :toggle_checklist(place, kind) => {
      if @checklists.has((place, kind)) {
        _ = @checklists.swap_remove((place, kind))
      } else {
        @checklists.add((place, kind))
      }

      @send_checklist(place)
    }
    :try_to_pass(number, place) => if place == @pieces[number].at {
      @check(number, [], false)
    } else {
      expect inspect("P{number}", Station.all[place]).status() == 409
    }
    :correct(pick, kind, origin, cost) => @correct(pick, kind, origin, cost)
    :move(number, labels) => @move(number, labels)
  }
}

// The actions come a day after the last piece, since a date picks pieces and not their checks.
fn work(starts: [Start], actions: [Action]) -> Model {
  var model = Model { supervisor: add_person("lan", :supervisor) }, day = 0
  move_clock(24h * 5)
  for code in type_codes { _ = add_defect_type(code) }
  for place in 0..4 { model.send_checklist(place) }
  for name in ["ann", "bo"] {
    buyer = add_person(name, :buyer)
    model.order_ids.push(add_order(buyer, "PO-1").int_at("id"))
    model.buyers.push(buyer)
  }

  for number, Start { labels, is_a_day_later, stations } in starts {
    if is_a_day_later {
      move_clock(24h)
      day += 1
    }

    _ = add_piece("P{number}", "M{labels.model}", "L{labels.lot}", model.order_id(labels))
    model.pieces.push(ModelPiece { labels, day })
    for _ in 0..stations { model.check(number, [], false) }
  }

  move_clock(24h)
  for action in actions { model.act(action) }
  model
}

// ## The reports

fn two_places(hundredths: Int) -> Text { "{hundredths / 100}.{(hundredths % 100).zero_pad(2)}" }

fn compare_share(report: Reply, prefix: Str, first_pass: Int, failed: Int) {
  expect report.int_at("{prefix}first_pass") == first_pass
  expect report.int_at("{prefix}failed") == failed
  expect report.json_at("{prefix}percent")
    == if first_pass + failed == 0 {
      "null"
    } else {
      two_places(10_000 * first_pass / (first_pass + failed))
    }
}

fn running_hundredths(pieces: [ModelPiece]) -> Int? {
  if pieces.all(piece => piece.at == 0 and piece.defects.is_empty()) { return none }

  var above = 10_000, below = 1
  for place in 0..4 {
    clean = pieces.filter(piece => piece.defects.all(defect => defect.caught_at >= place))
    failed = clean.count(piece => piece.defects.any(defect => defect.caught_at == place))
    checked = clean.count(piece => {
      piece.at > place or piece.defects.any(defect => defect.caught_at == place)
    })

    if checked > 0 {
      above *= checked - failed
      below *= checked
    }
  }

  above / below
}

fn compare_yield(pieces: [ModelPiece], report: Reply, prefix: Str = "") {
  clean = pieces.filter(piece => piece.defects.is_empty())
  expect report.int_at("{prefix}pieces") == pieces.size
  expect report.int_at("{prefix}pending") == clean.count(piece => piece.at < 4)
  compare_share(report, prefix, clean.count(piece => piece.at == 4), pieces.size - clean.size)
  expect report.json_at("{prefix}running_percent")
    == (running_hundredths(pieces).map(hundredths => two_places(hundredths)) else "null")

  for place in 0..4 {
    kept = pieces.filter(piece => piece.defects.all(defect => defect.caught_at != place))
    passed = kept.count(piece => piece.at > place)
    compare_share(report, "{prefix}stations.{place}.", passed, pieces.size - kept.size)
  }
}

fn total_of(defects: [ModelDefect]) -> Text {
  json.object()
    .put("defects", defects.size)
    .put("cost", defects.sum(defect => defect.cost))
    .finish()
}

fn mean_distance_of(defects: [ModelDefect]) -> Text {
  if defects.is_empty() { return "null" }
  thousandths = 1000 * defects.sum(defect => defect.caught_at - defect.origin) / defects.size
  two_places((thousandths + 5) / 10)
}

fn count_escapes(pieces: [ModelPiece], place: Int, was_looked_for: Bool) -> Int {
  pieces.sum(piece => piece.defects.count(defect => {
    defect.origin <= place < defect.caught_at
      and piece.looked_for.has((place, defect.kind)) == was_looked_for
  }))
}

fn compare_escapes(pieces: [ModelPiece], report: Reply) {
  defects = pieces.flat_map(piece => piece.defects)
  expect report.json_at("total") == total_of(defects)
  expect report.json_at("mean_distance") == mean_distance_of(defects)
  for distance in 0..4 {
    expect report.json_at("by_distance.{distance}")
      == total_of(defects.filter(defect => defect.origin + distance == defect.caught_at))
  }

  for place in 0..4 {
    (row, caused) = ("stations.{place}", defects.filter(defect => defect.origin == place))
    expect report.json_at("{row}.caused") == total_of(caused)
    expect report.json_at("{row}.mean_distance") == mean_distance_of(caused)
    expect report.int_at("{row}.missed") == count_escapes(pieces, place, true)
    expect report.int_at("{row}.not_on_checklist") == count_escapes(pieces, place, false)
    for caught_at, station in Station.all {
      expect report.json_at("{row}.caught_at.{station.name}")
        == total_of(caused.filter(defect => defect.caught_at == caught_at))
    }
  }
}

data Cause { origin: Station, defect_type: Text, model: Text?, lot: Text? }
data Toll { cost: Int = 0, defects: Int = 0, pieces: Set<Int> = Set() }

fn compare_causes(pieces: [ModelPiece], by_model: Bool, by_lot: Bool, report: Reply) {
  var tolls = Map<Cause, Toll>()
  for number, piece in pieces {
    for defect in piece.defects {
      cause = Cause {
        origin: Station.all[defect.origin],
        defect_type: type_codes[defect.kind],
        model: if by_model { "M{piece.labels.model}" } else { none },
        lot: if by_lot { "L{piece.labels.lot}" } else { none },
      }

      edit toll = tolls.get_or_insert(cause, Toll {})
      toll.cost += defect.cost
      toll.defects += 1
      toll.pieces.add(number)
    }
  }

  expected = tolls.map((cause, toll) => {
    var row = json.object().put("origin", cause.origin).put("defect_type", cause.defect_type)
    if cause.model is some(model) { row = row.put("model", model) }
    if cause.lot is some(lot) { row = row.put("lot", lot) }
    row.put("cost", toll.cost).put("defects", toll.defects).put("pieces", toll.pieces.size).finish()
  })

  count = report.int_at("items.size")
  expect List.filled_by(count, i => report.json_at("items.{i}")).sorted() == expected.sorted()
  expect List.filled_by(count, i => -report.int_at("items.{i}.cost")).is_sorted()
}

// A part that the comparison isn't split by is empty.
data RowName { week: Text, model: Text, lot: Text }
data ModelRow { name: RowName, pieces: List<ModelPiece> }

fn ModelRow.checked(self) -> Int {
  @pieces.count(piece => piece.at > 0 or not piece.defects.is_empty())
}

fn ModelRow.cost_per_piece(self) -> Int? {
  if @checked() == 0 { return none }
  @pieces.sum(piece => piece.defects.sum(defect => defect.cost)) / @checked()
}

fn rows_of(pieces: [ModelPiece], split: Str, sort: Str) -> List<ModelRow> {
  var named = Map<RowName, List<ModelPiece>>()
  for piece in pieces {
    monday = if piece.day < 2 { "2027-03-01" } else { "2027-03-08" }
    name = RowName {
      week: if split.contains("week") { monday } else { "" },
      model: if split.contains("model") { "M{piece.labels.model}" } else { "" },
      lot: if split.contains("lot") { "L{piece.labels.lot}" } else { "" },
    }

    named.get_or_insert(name, []).push(piece)
  }

  named.map((name, own) => ModelRow { name, pieces: own }).sorted_by(row => {
    figure = match sort {
      "yield" => running_hundredths(row.pieces)
      "cost_per_piece" => row.cost_per_piece().map(cost => -cost)
      else => none
    }

    (figure is none, figure else 0, row.name.week[..], row.name.model[..], row.name.lot[..])
  })
}

fn compare_rows(rows: [ModelRow], report: Reply) {
  expect report.int_at("items.size") == rows.size
  page = json.parse(report.body)
  for i, row in rows {
    expect ["week", "model", "lot"].map(part => page.at("items").item(i).get(part)?.text() else "")
      == [row.name.week, row.name.model, row.name.lot]
    compare_yield(row.pieces, report, "items.{i}.")

    defects = row.pieces.flat_map(piece => piece.defects)
    expect report.int_at("items.{i}.checked") == row.checked()
    expect report.int_at("items.{i}.defects") == defects.size
    expect report.int_at("items.{i}.cost") == defects.sum(defect => defect.cost)
    expect page.at("items").item(i).at("cost_per_piece").opt_int() == row.cost_per_piece()
    for place, station in Station.all {
      expect report.json_at("items.{i}.caused.{station.name}")
        == total_of(defects.filter(defect => defect.origin == place))
    }
  }
}

// This asks nothing of the model.
fn expect_rows_add_up(comparison: Reply, yield_report: Reply, escapes: Reply) {
  for path in ["pieces", "first_pass", "failed", "pending"] {
    expect sum_of(comparison, path) == yield_report.int_at(path)
  }

  for path in ["defects", "cost"] {
    expect sum_of(comparison, path) == escapes.int_at("total.{path}")
    for place, station in Station.all {
      expect sum_of(comparison, "caused.{station.name}.{path}")
        == escapes.int_at("stations.{place}.caused.{path}")
    }
  }
}

fn sum_of(list: Reply, path: Str) -> Int {
  List.filled_by(list.int_at("items.size"), i => list.int_at("items.{i}.{path}")).sum()
}

fn Model.compare_orders(self, split: Str) {
  for sort in ["yield", "cost_per_piece", "name"] {
    (rows, target) = (rows_of(@pieces, split, sort), "/reports/comparison?{split}&sort={sort}")
    report = admin().get(target)
    compare_rows(rows, report)
    expect all_items("{target}&limit=1")
      == List.filled_by(rows.size, i => report.json_at("items.{i}"))
  }

  for least in 1..=2 {
    rows = rows_of(@pieces, split, "yield").filter(row => row.checked() >= least)
    compare_rows(rows, admin().get("/reports/comparison?{split}&min_checked={least}"))
  }
}

fn Filter.picks(self, piece: ModelPiece) -> Bool {
  (@model is none or @model == piece.labels.model)
    and (@lot is none or @lot == piece.labels.lot)
    and (@order is none or @order == piece.labels.order)
    and (@from else 0) <= piece.day <= (@to else 3)
}

// The work starts on Saturday 2027-03-06.
fn Model.query(self, filter: Filter) -> Text {
  var parts = List<Text>()
  if filter.model is some(model) { parts.push("model=M{model}") }
  if filter.lot is some(lot) { parts.push("lot=L{lot}") }
  if filter.order is some(order) { parts.push("order_id={@order_ids[order]}") }
  if filter.from is some(day) { parts.push("from=2027-03-0{day + 6}") }
  if filter.to is some(day) { parts.push("to=2027-03-0{day + 6}") }
  parts.join("&")
}

fn Model.compare_reports(self, filter: Filter) {
  query = @query(filter)
  if (filter.from else 0) > (filter.to else 3) {
    for name in ["yield", "escapes", "causes"] {
      expect admin().get("/reports/{name}?{query}").status() == 400
    }

    expect admin().get("/reports/comparison?{query}&by=lot").status() == 400
    return
  }

  pieces = @pieces.filter(piece => filter.picks(piece))
  yield_report = admin().get("/reports/yield?{query}")
  escapes = admin().get("/reports/escapes?{query}")
  compare_yield(pieces, yield_report)
  compare_escapes(pieces, escapes)
  for split in ["by=model", "by=lot&by=week"] {
    comparison = admin().get("/reports/comparison?{query}&{split}")
    compare_rows(rows_of(pieces, split, "yield"), comparison)
    expect_rows_add_up(comparison, yield_report, escapes)
  }

  for split in ["", "by=model", "by=lot", "by=model&by=lot"] {
    report = admin().get("/reports/causes?{query}&{split}")
    compare_causes(pieces, split.contains("model"), split.contains("lot"), report)
  }
}

// ## Histories and corrections

fn compare_history(piece: ModelPiece, history: Reply) {
  expected = piece.defects.map(defect => {
    passed = Station.all[defect.origin..defect.caught_at]
    json.object()
      .put("id", defect.id)
      .put("defect_type", type_codes[defect.kind])
      .put("origin", Station.all[defect.origin])
      .put("repair_cost", defect.cost)
      .put("distance", passed.size)
      .put("missed_by", passed.filter(station => piece.looked_for.has((Int(station), defect.kind))))
      .finish()
  })

  var shown = List<Text>()
  for check in 0..history.int_at("checks.size") {
    for i in 0..history.int_at("checks.{check}.defects.size") {
      shown.push(history.json_at("checks.{check}.defects.{i}"))
    }
  }

  expect shown == expected
}

fn ModelDefect.describe(self) -> Text { "{type_codes[@kind]} {Station.all[@origin].name} {@cost}" }

fn Model.compare_defect_corrections(self, id: Int) {
  names = [
    "old_defect_type", "old_origin", "old_cost", "new_defect_type", "new_origin", "new_cost",
    "supervisor_id",
  ]
  expect fields_of("/defects/{id}/corrections", names)
    == @defect_changes
      .filter(((was, _)) => was.id == id)
      .map(((was, now)) => "{was.describe()} {now.describe()} {@supervisor.id}")
}

fn Model.describe(self, labels: Labels) -> Text {
  "M{labels.model} L{labels.lot} {@order_id(labels).map(id => "{id}") else "null"}"
}

fn Model.compare_piece_corrections(self, number: Int) {
  names = [
    "old_model", "old_lot", "old_order_id", "new_model", "new_lot", "new_order_id", "supervisor_id",
  ]
  expect fields_of("/pieces/P{number}/corrections", names) == @pieces[number].moves.map(
    ((was, now)) => "{@describe(was)} {@describe(now)} {@supervisor.id}"
  )
}

// ## What the buyers see

// The whole reply follows from the buyer's own pieces' checks at finishing.
fn Model.compare_final_inspections(self, order: Label) {
  var items = List<Text>()
  for number, piece in @pieces {
    if piece.labels.order != order { continue }
    for earlier, inspection in piece.final_inspections {
      found = piece.defects.filter(defect => inspection.defect_ids.has(defect.id))
      items.push(
        json.object()
          .put("serial", "P{number}")
          .put("model", "M{piece.labels.model}")
          .put("attempt", earlier + 1)
          .put("verdict", inspection.verdict)
          .put("checked_at", inspection.checked_at)
          .put("defects", found.map(defect => "Lỗi {type_codes[defect.kind]}"))
          .finish()
      )
    }
  }

  path = "/orders/{@order_ids[order]}/final-inspections"
  expect @buyers[order].client.get(path).body == "\{\"items\":[{items.join(",")}]}"
  expect @buyers[1 - order].client.get(path).status() == 404
}

fn progress_of(pieces: [ModelPiece]) -> Text {
  json.object()
    .put("ready", pieces.count(piece => piece.at == 4))
    .put("in_repair", pieces.count(piece => piece.awaits_repair))
    .put("scrapped", pieces.count(piece => piece.is_scrapped))
    .finish()
}

fn Model.compare_progress(self, order: Label) {
  (path, buyer) = ("/orders/{@order_ids[order]}", @buyers[order].client)
  pieces = @pieces.filter(piece => piece.labels.order == order)
  (whole, seen) = (admin().get("{path}/progress"), buyer.get("{path}/progress"))
  expect whole.body == progress_of(pieces)
  expect seen.body == progress_of(pieces.filter(piece => not piece.final_inspections.is_empty()))
  expect @buyers[1 - order].client.get("{path}/progress").status() == 404

  // These ask nothing of the model.
  passed = all_items("{path}/final-inspections").count(item => item.contains(`"verdict":"passed"`))
  on_order = all_items("/pieces?order_id={@order_ids[order]}").size
  for reply in [whole, seen] {
    expect reply.int_at("ready") == passed
    expect ["ready", "in_repair", "scrapped"].sum(name => reply.int_at(name)) <= on_order
  }
}

// ## The tests

// Each filter is tried alone too, since several together seldom pick a piece.
fn Model.compare_all(self, combined: Filter) {
  filters = [
    Filter {},
    Filter { model: 0 },
    Filter { lot: 1 },
    Filter { order: 0 },
    Filter { from: 1 },
    Filter { to: 1 },
    combined,
  ]
  for filter in filters { @compare_reports(filter) }
  for split in ["by=lot", "by=week", "by=lot&by=model&by=week"] { @compare_orders(split) }
  for order in 0..2 {
    @compare_final_inspections(order)
    @compare_progress(order)
  }

  for number, piece in @pieces {
    compare_history(piece, admin().get("/pieces/P{number}"))
    @compare_piece_corrections(number)
    for defect in piece.defects { @compare_defect_corrections(defect.id) }
  }

  // Whatever the model let through, every scrapped piece has a defect to charge.
  expect @pieces.all(piece => not piece.is_scrapped or not piece.defects.is_empty())
}

test "the reports agree with a plain model" (starts: [Start; 3], actions: Actions, filter: Filter) {
  set_time_limit(3m)
  with_server(() => work(starts, actions).compare_all(filter))
}

fn flaws_of(kind: TypeNumber, origin: Place, cost: u16, second: Flaw? = none) -> Flaws {
  Flaws { first: Flaw { kind, origin, cost }, second }
}

// Generated work is often short, and a quick run tries little of it. These two have every kind of
// action between them.
test "the reports agree with the model after a busy week" {
  starts = [
    Start { labels: Labels { model: 0, lot: 0, order: 0 }, is_a_day_later: false, stations: 3 },
    Start { labels: Labels { model: 0, lot: 1, order: 0 }, is_a_day_later: true, stations: 1 },
    Start { labels: Labels { model: 1, lot: 1, order: none }, is_a_day_later: true, stations: 2 },
  ]
  actions: List<Action> = [
    :reject(0, flaws_of(0, 0, 900, Flaw { kind: 0, origin: 0, cost: 40 })),
    :reject(0, flaws_of(1, 2, 70)),
    :try_to_pass(0, 3),
    :try_to_pass(1, 2),
    :reject(1, flaws_of(0, 0, 300, Flaw { kind: 1, origin: 1, cost: 0 })),
    :toggle_checklist(1, 0),
    :pass_through(1, 1),
    :scrap(1, flaws_of(0, 1, 5000)),
    :pass_through(2, 1),
    :correct(2, none, 0, none),
    :correct(1, none, 3, 45),
    :correct(3, none, 2, 1),
    :correct(0, 1, none, none),
    :correct(0, 1, 0, 900),
    :correct(2, 0, 1, 75),
    :correct(3, 1, none, none),
    :correct(4, 0, 3, none),
    :correct(5, 1, 0, none),
    :move(1, Labels { model: 1, lot: 0, order: 1 }),
    :move(2, Labels { model: 1, lot: 1, order: 1 }),
    :move(2, Labels { model: 1, lot: 1, order: none }),
    :move(2, Labels { model: 0, lot: 1, order: 0 }),
    :move(2, Labels { model: 0, lot: 1, order: 0 }),
  ]
  with_server(() => work(starts, actions)
    .compare_all(Filter { model: 0, order: 0, from: 0, to: 1 }))
}

test "the reports agree with the model after repairs that didn't work" {
  labels = Labels { model: 0, lot: 1, order: 0 }
  start = Start { labels, is_a_day_later: false, stations: each(0..4) }
  actions: List<Action> = [
    :fail_to_repair(0, flaws_of(0, 0, 900, Flaw { kind: 1, origin: 0, cost: 40 })),
    :try_to_give_up(0, start.stations),
    :correct(0, none, none, 5000),
    :try_to_give_up(1, start.stations),
    :reject(1, flaws_of(0, 0, 300)),
    :try_to_give_up(1, 3 - start.stations),
    :fail_to_repair(1, flaws_of(0, 0, 70)),
    :reject(2, flaws_of(1, 0, 20)),
    :pass_through(2, 0),
    :try_to_give_up(2, start.stations),
    :try_to_give_up(2, 3),
  ]
  with_server(() => work([start, start, start], actions).compare_all(Filter { lot: 0 }))
}
