// The reports and the list of pieces take a query whole, or refuse it.
import json
import keys
import server/scenarios { anonymous }
import ./scenes {
  add_person, add_piece, admin, crack, expect_bad_field, fields_of, inspect, server_keys,
  with_piece, with_server,
}

with scenarios
with Keys, keys.KeyChecks = server_keys()

// Each is ready for a query to be added. The comparison always needs `by`.
const paths: List<Text> = [
  "/reports/yield?",
  "/reports/escapes?",
  "/reports/causes?",
  comparison,
  "/pieces?",
]

const comparison: Text = "/reports/comparison?by=model&"

test "a filter that's misspelled or empty is refused by name" {
  with_server(() => {
    for path in paths {
      expect_bad_field(admin().get("{path}lott=L7"), "lott")
      expect_bad_field(admin().get("{path}lot=L7&Model=X"), "Model")
      expect_bad_field(admin().get("{path}lot="), "lot")
      expect_bad_field(admin().get("{path}lot"), "lot")
      expect_bad_field(admin().get("{path}lot=L7&from="), "from")
    }

    expect_bad_field(admin().get("/reports/yield?by=lot"), "by")
    expect_bad_field(admin().get("/reports/escapes?limit=5"), "limit")
  })
}

test "the comparison's own parameters are refused by name, and no other report takes them" {
  with_server(() => {
    expect_bad_field(admin().get("/reports/comparison"), "by")
    for query in ["lot=L7", "by=", "by=day", "by=lot&by=", "by=lot,model", "by=Lot"] {
      expect_bad_field(admin().get("/reports/comparison?{query}"), "by")
    }

    for value in ["", "cost", "Name", "name&sort=yield", "name&sort=name"] {
      expect_bad_field(admin().get("{comparison}sort={value}"), "sort")
    }

    for value in ["", "-1", "1000000001", "1.5", "many", "1&min_checked=2", "1&min_checked=1"] {
      expect_bad_field(admin().get("{comparison}min_checked={value}"), "min_checked")
    }

    expect_bad_field(admin().get("/reports/causes?by=week"), "by")
  })
}

test "a well-formed query is answered, even if it matches nothing" {
  with_server(() => {
    for serial in ["A", "B", "C"] { _ = add_piece(serial, lot: "L7") }
    expect admin().get("/reports/yield").int_at("pieces") == 3
    expect admin().get("/reports/yield?lot=NONE").int_at("pieces") == 0
    expect admin().get("/reports/causes?lot=L7&by=model&by=lot&limit=1&after=").status() == 200
    expect fields_of("/pieces?limit=1", ["serial"]) == ["A", "B", "C"]
  })
}

test "a parameter with no name is refused, and a stray `&` isn't a parameter" {
  with_a_failed_piece(() => {
    _ = add_piece("C", lot: "LC")
    _ = inspect("C", :drying, [crack(85_000)])
    for path in paths + ["/reports/comparison?by=lot&"] {
      nameless = admin().get("{path}=L7")
      expect nameless.status() == 400 and json.parse(nameless.body).root().get("field") is none

      stray = admin().get("{path}&lot=LC&")
      expect stray.status() == 200 and stray.body == admin().get("{path}lot=LC").body
    }
  })
}

test "a caller is turned away before their query is read" {
  with_server(() => {
    (ann, mai) = (add_person("ann", :buyer), add_person("mai", :inspector))
    for query in ["lott=L7", "lot="] {
      for path in paths {
        expect anonymous().get("{path}{query}").status() == 401
        expect ann.client.get("{path}{query}").status() == 403
        expect mai.client.get("{path}{query}").status()
          == if path == "/pieces?" { 400 } else { 403 }
      }
    }
  })
}

test "other routes still ignore a parameter that they don't take" {
  with_server(() => {
    _ = add_piece("A")
    for path in ["/orders", "/accounts", "/defect-types", "/checklists/drying", "/pieces/A"] {
      expect admin().get("{path}?lott=L7&lot=").status() == 200
    }
  })
}

// ## Generated queries

// Each filter's value leaves out the scene's only piece.
table Known   | value: Str   | is_filter: Bool {
  model       | "NONE"       | true
  lot         | "NONE"       | true
  order_id    | "9"          | true
  from        | "2030-01-01" | true
  to          | "2020-01-01" | true
  by          | "lot"        | false
  limit       | "1"          | false
  after       | ""           | false
  sort        | "name"       | false
  min_checked | "1"          | false
}

fn Known.is_taken_by(self, path: Str) -> Bool {
  match self {
    :by => path == "/reports/causes?" or path == comparison
    :limit | :after => path == "/reports/causes?" or path == comparison or path == "/pieces?"
    :sort | :min_checked => path == comparison
    else => true
  }
}

type Spelling = exact | escaped | capitals | cut_short | followed_by(Text) | other(Text)
type Ending = value | equals_sign | nothing
data Part { known: Known, spelling: Spelling, ending: Ending }

fn Part.name(self) -> Text {
  match @spelling {
    :exact | :escaped => @known.name
    :capitals => @known.name.upper_ascii()
    :cut_short => @known.name.first_bytes(@known.name.size - 1)
    :followed_by(more) => "{@known.name}[{more}]"
    :other(text) => "x{text}"
  }
}

fn Part.text(self) -> Text {
  name = @name()
  sent = if @spelling is :escaped {
    name.bytes.map(byte => "%{byte.hex(2)}").join("")
  } else {
    name.percent_encode()
  }

  match @ending {
    :value => "{sent}={@known.value}"
    :equals_sign => "{sent}="
    :nothing => sent
  }
}

fn Part.is_wrong_on(self, path: Str) -> Bool {
  @name() != @known.name or not @known.is_taken_by(path) or (@ending != :value and @known != :after)
}

// Either a wrong part is named, or the reply leaves out the piece exactly if a filter was sent.
fn expect_taken_whole(path: Str, parts: [Part]) {
  reply = admin().get("{path}{parts.map(part => part.text()).join("&")}")
  wrong = parts.filter(part => part.is_wrong_on(path)).map(part => part.name())
  if not wrong.is_empty() {
    expect reply.status() == 400 and wrong.has(reply.text_at("field"))
  } else if [Known.from, :to].all(end => parts.any(part => part.known == end)) {
    expect reply.status() == 400  // `from` is after `to`.
  } else {
    expect reply.status() == 200
    expect (reply.body == admin().get("{path}lot=NONE").body)
      == parts.any(part => part.known.is_filter)
  }
}

fn with_a_failed_piece(scene: fn()) {
  with_piece(() => {
    _ = inspect("P1", :drying, [crack()])
    scene()
  })
}

// One part is drawn freely, and the others are right, or else nearly every query would be refused.
test "no part of a query is ignored" (odd: Part, others: Set<Known>, place: u8) {
  with_a_failed_piece(() => {
    for path in paths {
      var parts = others
        .filter(known => known != odd.known and known.is_taken_by(path))
        .map(known => Part { known, spelling: :exact, ending: :value })
      expect_taken_whole(path, parts)
      parts.insert(place % (parts.size + 1), odd)
      expect_taken_whole(path, parts)
    }
  })
}

test "each parameter alone is used or refused, however it's written" {
  spellings: List<Spelling> = [
    :exact,
    :escaped,
    :capitals,
    :cut_short,
    :followed_by(""),
    :other(";ô"),
  ]
  with_a_failed_piece(() => {
    for path in paths {
      for known in Known.all {
        for spelling in spellings {
          for ending in Ending.all { expect_taken_whole(path, [Part { known, spelling, ending }]) }
        }
      }
    }
  })
}
