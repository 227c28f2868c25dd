// Two inspectors each write a check from what they read, and send it later, maybe more than once.
// It has to be saved if what they read still stands, and never otherwise.
import json
import keys
import server/scenarios { TestClient }
import ./line { Station }
import ./scenes {
  add_defect_type, add_person, add_piece, admin, check_body, expect_refusal, fault, pass_at,
  server_keys, with_new_key, with_server,
}

with scenarios
with Keys, keys.KeyChecks = server_keys()

type Who = Int where 0 <= it <= 1
type Finding = nothing | crack | beyond_repair

type Step = look(Who) | send(Who, Finding)
type Steps = List<Step> where it.size <= 16

// What an inspector last read. There's no station once the piece is off the line.
data Sight { history: Text, station: Station?, attempt: Int }

fn look() -> Sight {
  history = admin().get("/pieces/P1")
  next = json.parse(history.body).at("next_station").opt_text() else ""
  stations =
    List.filled_by(history.int_at("checks.size"), i => history.text_at("checks.{i}.station"))
  Sight {
    history: history.body,
    station: Station.from_name(next),
    attempt: stations.count(station => station == next) + 1,
  }
}

fn send(client: TestClient, seen: Sight, finding: Finding) {
  station = seen.station else return
  defects = if finding == :nothing { List<scenes.Fault>() } else { [fault("CRACK", :drying, 5)] }
  body = check_body(station, defects, finding == :beyond_repair, seen.attempt)

  now = look()
  reply = with_new_key(client).post("/pieces/P1/checks", body)
  if seen == now {
    expect reply.status() == 201 and reply.int_at("attempt") == seen.attempt
    expect look().history.ends_with("{reply.body}]}")
    return
  }

  why = if now.station is none {
    "off_the_line"
  } else if now.station != station {
    "wrong_station"
  } else {
    "wrong_attempt"
  }

  expect_refusal(reply, 409, why)
  expect look() == now
}

fn play(stations_passed: Int, steps: [Step]) {
  with_server(() => {
    _ = add_defect_type("CRACK")
    _ = add_piece("P1")
    pass_at("P1", Station.all[..stations_passed])
    clients = ["mai", "nam"].map(name => add_person(name, :inspector).client)

    var sights = [look(), look()]
    for step in steps {
      match step {
        :look(who) => sights[who] = look()
        :send(who, finding) => send(clients[who], sights[who], finding)
      }
    }
  })
}

type Place = Int where 0 <= it <= 3

test "a check is saved only while what its inspector read still stands" (
  start: Place,
  steps: Steps,
) {
  set_time_limit(3m)
  play(start, steps)
}

// A quick run tries little generated work, so this has each pair of findings after a repair.
test "of two checks that were written from one sight of a piece, only the first is saved" {
  (first, second) = (each(Finding.all), each(Finding.all))
  play(3, [:send(0, :crack), :look(0), :look(1), :send(0, first), :send(1, second)])
}
