// Helpers for the tests that run the real server, beside an empty database.
import json { Json }
import keys { FakeKeys }
import url
import uuid
import server/db { Schema }
import server/scenarios { Reply, TestClient, as_user }
import server/test_db
import ./access { Role }
import ./database
import ./line { Station }
import ./main

const admin_token: Str = "the admin's token for tests"

// The test database accepts any client, so its password is empty.
pub fn server_keys() -> FakeKeys {
  FakeKeys.with_keys([("DATABASE_URL", "".bytes), ("ADMIN_TOKEN", admin_token.bytes)])
}

pub fn with_server(scene: fn()) { test_db.run(main.main, database.Migrations.steps, scene) }

pub fn with_token(name: Str, token: Str) -> TestClient {
  as_user(name).with_header("authorization", "Bearer {token}")
}

pub fn admin() -> TestClient { with_token("admin", admin_token) }

pub data Person { id: Int, client: TestClient }

pub fn add_person(name: Str, role: Role) -> Person {
  added = admin().post("/accounts", json.object().put("name", name).put("role", role).finish())
  Person { id: added.int_at("id"), client: with_token(name, added.text_at("token")) }
}

pub fn add_defect_type(code: Str) -> Reply {
  admin().post("/defect-types", json.object().put("code", code).put("name", "Lỗi {code}").finish())
}

pub fn set_checklist(station: Station, codes: List<Text>) -> Reply {
  admin().put("/checklists/{station.name}", json.object().put("defect_types", codes).finish())
}

pub fn checklist_id_of(station: Station) -> Int {
  admin().get("/checklists/{station.name}").int_at("id")
}

pub fn add_order(buyer: Person, reference: Str) -> Reply {
  admin()
    .post("/orders", json.object().put("buyer_id", buyer.id).put("reference", reference).finish())
}

pub fn add_piece(
  serial: Str,
  model: Str = "CHAIR",
  lot: Str = "L1",
  order_id: Int? = none,
) -> Reply {
  body = json.object().put("serial", serial).put("model", model).put("lot", lot)
  admin().post("/pieces", body.put("order_id", order_id).finish())
}

// The server has the defect type CRACK, and a piece P1 that hasn't been checked.
pub fn with_piece(scene: fn()) {
  with_server(() => {
    _ = add_defect_type("CRACK")
    _ = add_piece("P1")
    scene()
  })
}

pub data Fault is Json { defect_type: Text, origin: Station, repair_cost: Int }

pub fn fault(defect_type: Str, origin: Station, repair_cost: Int) -> Fault {
  Fault { defect_type, origin, repair_cost }
}

pub fn crack(repair_cost: Int = 5) -> Fault { fault("CRACK", :drying, repair_cost) }

pub fn check_body(
  station: Station,
  defects: List<Fault>,
  scrapped: Bool = false,
  attempt: Int? = none,
  checklist_id: Int? = none,
) -> Text {
  var body = json.object().put("station", station).put("defects", defects).put("scrapped", scrapped)
  if attempt is some(number) { body = body.put("attempt", number) }
  if checklist_id is some(id) { body = body.put("checklist_id", id) }
  body.finish()
}

pub fn with_new_key(client: TestClient) -> TestClient {
  client.with_header("idempotency-key", "{uuid.v4(Random.bytes(16))}")
}

pub fn inspect(
  serial: Str,
  station: Station,
  defects: List<Fault> = [],
  scrapped: Bool = false,
  attempt: Int? = none,
  checklist_id: Int? = none,
) -> Reply {
  body = check_body(station, defects, scrapped, attempt, checklist_id)
  with_new_key(admin()).post("/pieces/{serial}/checks", body)
}

pub fn pass_at(serial: Str, stations: [Station]) {
  for station in stations { expect inspect(serial, station).status() == 201 }
}

// ## Reading replies

pub fn expect_refusal(reply: Reply, status: Int, code: Str) {
  expect reply.status() == status and reply.text_at("code") == code
}

pub fn expect_bad_field(reply: Reply, field: Str) {
  expect reply.status() == 400 and reply.text_at("field") == field
}

// Follows a list's pages to the end, and returns each item as its JSON. No page may be over its
// limit.
pub fn all_items(target: Str) -> List<Text> {
  (_, query) = target.cut('?')
  separator = if query is none { "?" } else { "&" }
  limit = url.parse_query(query else "").first_where(param => param.name == "limit")?.value.to_int()
  var found = List<Text>(), after = ""
  loop {
    page = admin().get("{target}{separator}after={after}")
    expect page.int_at("items.size") <= (limit else 500)
    for i in 0..page.int_at("items.size") { found.push(page.json_at("items.{i}")) }
    after = json.parse(page.body).at("next").opt_text() else return found
  }
}

// Returns each item of a list as the values of these fields, with spaces between them. A field that
// the item doesn't have is a dash.
pub fn fields_of(target: Str, names: [Str]) -> List<Text> {
  all_items(target).map(item => {
    fields = json.parse(item)
    names.map(name => fields.root().get(name)?.json() else "-").join(" ").replace("\"", "")
  })
}

// Returns each station's value in a report, from drying to finishing.
pub fn down_the_line(report: Reply, path: Str) -> Text {
  List.filled_by(4, place => report.json_at("stations.{place}.{path}")).join(" ")
}

// Returns the pieces that passed the first time, failed and are pending, and then `percent` and
// `running_percent`.
pub fn yield_of(query: Str) -> Text {
  report = admin().get("/reports/yield?{query}")
  names = ["first_pass", "failed", "pending", "percent", "running_percent"]
  names.map(name => report.json_at(name)).join(" ")
}
