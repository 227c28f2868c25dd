// Two inspectors each write a check from what they read, and send it later, maybe more than once.
// Meanwhile a supervisor changes checklists. A check has to be saved if what its inspector read
// still stands, and never otherwise.
import json
import keys
import server/scenarios { TestClient }
import ./line { Station }
import ./scenes {
  add_person, admin, check_body, checklist_id_of, crack, expect_refusal, pass_at, server_keys,
  set_checklist, with_new_key, with_piece,
}

with scenarios
with Keys, keys.KeyChecks = server_keys()

type Who = Int where 0 <= it <= 1
type Finding = nothing | crack | beyond_repair

type Step = look(Who) | send(Who, Finding) | change_checklist(Station)
type Steps = List<Step> where it.size <= 16

// What an inspector last read. There's no station once the piece is off the line.
data Sight { history: Text, station: Station?, attempt: Int, checklist_id: Int? }

fn look() -> Sight {
  history = admin().get("/pieces/P1")
  next = json.parse(history.body).at("next_station").opt_text() else ""
  stations =
    List.filled_by(history.int_at("checks.size"), i => history.text_at("checks.{i}.station"))
  station = Station.from_name(next)
  Sight {
    history: history.body,
    station,
    attempt: stations.count(name => name == next) + 1,
    checklist_id: station.map(at => checklist_id_of(at)),
  }
}

fn send(client: TestClient, seen: Sight, finding: Finding) {
  station = seen.station else return
  defects = if finding == :nothing { List<scenes.Fault>() } else { [crack()] }
  body = check_body(station, defects, finding == :beyond_repair, seen.attempt, seen.checklist_id)

  now = look()
  reply = with_new_key(client).post("/pieces/P1/checks", body)
  if seen == now {
    expect reply.status() == 201 and reply.int_at("attempt") == seen.attempt
    expect reply.int_at("checklist_id") == seen.checklist_id
    expect look().history.ends_with("{reply.body}]}")
    return
  }

  why = if now.station is none {
    "off_the_line"
  } else if now.station != station {
    "wrong_station"
  } else if now.history != seen.history {
    "wrong_attempt"
  } else {
    "checklist_changed"
  }

  expect_refusal(reply, 409, why)
  expect look() == now
}

fn play(start: Station, steps: [Step]) {
  with_piece(() => {
    pass_at("P1", Station.all[..Int(start)])
    clients = ["mai", "nam"].map(name => add_person(name, :inspector).client)

    var sights = [look(), look()]
    for step in steps {
      match step {
        :look(who) => sights[who] = look()
        :send(who, finding) => send(clients[who], sights[who], finding)
        :change_checklist(station) => _ = set_checklist(station, ["CRACK"])
      }
    }
  })
}

test "a check is saved only while what its inspector read still stands" (
  start: Station,
  steps: Steps,
) {
  set_time_limit(3m)
  play(start, steps)
}

// A quick run tries little generated work, so this has each pair of findings after a repair.
test "of two checks that were written from one sight of a piece, only the first is saved" {
  (first, second) = (each(Finding.all), each(Finding.all))
  play(:finishing, [:send(0, :crack), :look(0), :look(1), :send(0, first), :send(1, second)])
}

test "only a change to its own station's checklist stops a check, until that's read again" {
  (changed, finding) = (each(Station.machining, :assembly), each(Finding.all))
  play(:assembly, [:change_checklist(changed), :send(0, finding), :look(0), :send(0, finding)])
}
