import json
import keys
import sql
import server/scenarios { Reply }
import server/test_db
import ./database
import ./main
import ./scenes {
  Person, add_person, admin, expect_bad_field, server_keys, with_server, with_token,
}

with scenarios
with Keys, keys.KeyChecks = server_keys()

// Each kind of record that a caller names: where it's added and listed, and the name's field.
table Named   | path: Str       | field: Str {
  account     | "/accounts"     | "name"
  defect_type | "/defect-types" | "name"
  order       | "/orders"       | "reference"
}

fn add(named: Named, name: Str, buyer: Person) -> Reply {
  body = match named {
    :account => json.object().put("role", "inspector")
    :defect_type => json.object().put("code", "CRACK")
    :order => json.object().put("buyer_id", buyer.id)
  }

  admin().post(named.path, body.put(named.field, name).finish())
}

fn expect_not_kept(named: Named, name: Str, buyer: Person) {
  listed = admin().get(named.path).body
  expect_bad_field(add(named, name, buyer), named.field)
  expect admin().get(named.path).body == listed
}

fn expect_kept(named: Named, name: Str, buyer: Person) {
  expect add(named, name, buyer).status() == 201
  listed = admin().get(named.path)
  expect listed.text_at("items.{listed.int_at("items.size") - 1}.{named.field}") == name
}

test "a blank name or reference is refused, and any other keeps its spaces" {
  with_server(() => {
    ann = add_person("ann", :buyer)
    expect_not_kept(:account, "   ", ann)
    expect_not_kept(:defect_type, "\t\n", ann)
    expect_not_kept(:order, " ", ann)
    expect_kept(:order, " PO-1 ", ann)
  })
}

test "blank names from before the upgrade still show, and such an account still signs in" {
  inserts: List<Sql> = [
    "insert into account (name, role, token_hash) values ('   ', 'buyer', sha256('blank'))",
    "insert into defect_type (code, name) values ('CRACK', ' ')",
    "insert into buyer_order (buyer_id, reference) values (2, '  ')",
  ]

  // The release that began to refuse blank names is the one that added type corrections.
  test_db.run(main.main, database.before_type_corrections, inserts: inserts, () => {
    expect with_token("blank", "blank").get("/orders").text_at("items.0.reference") == "  "
    expect admin().get("/accounts").text_at("items.1.name") == "   "
    expect admin().get("/defect-types").text_at("items.0.name") == " "
  })
}

const blanks: List<Text> = [" ", "\t", "\n", "\r", "\u{c}", "\u{a0}", "\u{2028}", "\u{3000}"]
const others: List<Text> = ["A", "0", ".", "ỗ", "🪑", "\u{200d}"]

type Part = blank(u8) | other(u8)
type Parts = List<Part> where it.size <= 6

test "a name is taken exactly when it has more than spaces, tabs and line breaks" (parts: Parts) {
  set_time_limit(3m)
  name = parts
    .map(part => match part {
      :blank(pick) => blanks[Int(pick) % blanks.size]
      :other(pick) => others[Int(pick) % others.size]
    })
    .join("")

  with_server(() => {
    ann = add_person("ann", :buyer)
    for named in Named.all {
      if parts.all(part => part is :blank(_)) {
        expect_not_kept(named, name, ann)
      } else {
        expect_kept(named, name, ann)
      }
    }
  })
}
