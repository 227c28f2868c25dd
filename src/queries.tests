// The reports and the list of pieces take a query whole, or refuse it.
import json
import keys
import server/scenarios { anonymous }
import ./scenes { add_person, add_piece, admin, server_keys, with_server }

with scenarios
with Keys, keys.KeyChecks = server_keys()

const paths: List<Text> = ["/reports/yield", "/reports/escapes", "/reports/causes", "/pieces"]

fn expect_refused(target: Str, field: Str) {
  reply = admin().get(target)
  expect reply.status() == 400 and reply.text_at("field") == field
}

test "a filter that's misspelled or empty is refused by name" {
  with_server(() => {
    for path in paths {
      expect_refused("{path}?lott=L7", "lott")
      expect_refused("{path}?lot=L7&Model=X", "Model")
      expect_refused("{path}?lot=", "lot")
      expect_refused("{path}?lot", "lot")
      expect_refused("{path}?lot=L7&from=", "from")
    }

    expect_refused("/reports/yield?by=lot", "by")
    expect_refused("/reports/escapes?limit=5", "limit")
  })
}

test "a well-formed query is answered, even if it matches nothing" {
  with_server(() => {
    for serial in ["A", "B", "C"] { _ = add_piece(serial, lot: "L7") }
    expect admin().get("/reports/yield").int_at("pieces") == 3
    expect admin().get("/reports/yield?lot=NONE").int_at("pieces") == 0
    expect admin().get("/reports/causes?lot=L7&by=model&by=lot&limit=1&after=").status() == 200

    var listed = "", target = "/pieces?limit=1"
    loop {
      page = admin().get(target)
      listed += page.text_at("items.0.serial")
      next = json.parse(page.body).at("next").opt_text() else break
      target = "/pieces?limit=1&after={next}"
    }

    expect listed == "ABC"
  })
}

test "a caller is turned away before their query is read" {
  with_server(() => {
    (ann, mai) = (add_person("ann", :buyer), add_person("mai", :inspector))
    for query in ["lott=L7", "lot="] {
      for path in paths {
        expect anonymous().get("{path}?{query}").status() == 401
        expect ann.client.get("{path}?{query}").status() == 403
        expect mai.client.get("{path}?{query}").status()
          == if path == "/pieces" { 400 } else { 403 }
      }
    }
  })
}

test "other routes still ignore a parameter that they don't take" {
  with_server(() => {
    _ = add_piece("A")
    for path in ["/orders", "/accounts", "/defect-types", "/checklists/drying", "/pieces/A"] {
      expect admin().get("{path}?lott=L7&lot=").status() == 200
    }
  })
}
