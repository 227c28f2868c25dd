# First-pass yield

This is an HTTP service for a furniture factory that ships good chairs, but repairs many of them along the way. It shows how many pieces pass every station without rework, and charges each defect to the station where it began.

Inspectors record each piece's checks at drying, machining, assembly and finishing. Supervisors see the yield, how far defects traveled, which causes cost most, and how lots, models and weeks compare. Buyers see only their own orders' final inspections and progress.

SPEC.md is the owner's brief, NOTES.md has the finer rules, and AGENTS.md is a guide to the code.

## Running it

You need Stet, curl, openssl and Postgres 14 or later. Run this script from the project's folder. It starts the server, which gets a development database unless you've set DATABASE_URL. It then follows two chairs, one of which has a crack from drying that's only caught in machining.

```sh
export ADMIN_TOKEN=$(openssl rand -hex 16)
url=http://127.0.0.1:${PORT:-8080}
stet run > server.log 2>&1 &
server=$!
until curl -s -o /dev/null "$url/healthz" || ! kill -0 $server; do sleep 1; done

get() { curl -sS -w '\n' "$url$1" -H "Authorization: Bearer $ADMIN_TOKEN"; }
send() {
  curl -fsS -o /dev/null -X "$1" "$url$2" -d "$3" -H "Authorization: Bearer $ADMIN_TOKEN" \
    -H "Content-Type: application/json" -H "Idempotency-Key: $(openssl rand -hex 16)"
}

send POST /defect-types '{"code": "CRACK", "name": "Nứt đầu gỗ"}'
send PUT /checklists/drying '{"defect_types": ["CRACK"]}'

send POST /pieces '{"serial": "C-1", "model": "HUE-CHAIR", "lot": "ACACIA-7"}'
for station in drying machining assembly finishing; do
  send POST /pieces/C-1/checks '{"station": "'$station'", "attempt": 1, "defects": []}'
done

send POST /pieces '{"serial": "C-2", "model": "HUE-CHAIR", "lot": "ACACIA-7"}'
send POST /pieces/C-2/checks '{"station": "drying", "attempt": 1, "defects": []}'
send POST /pieces/C-2/checks '{"station": "machining", "attempt": 1,
  "defects": [{"defect_type": "CRACK", "origin": "drying", "repair_cost": 85000}]}'
send POST /pieces/C-2/checks '{"station": "machining", "attempt": 2, "defects": []}'
send POST /pieces/C-2/checks '{"station": "assembly", "attempt": 1, "defects": []}'
send POST /pieces/C-2/checks '{"station": "finishing", "attempt": 1, "defects": []}'

get /reports/yield
get '/reports/causes?by=model&by=lot'
kill $server
```

It prints these two answers, shown here with line breaks added. Both chairs are ready to ship, but the yield is 50%, because one was repaired:

```json
{"pieces":2,"first_pass":1,"failed":1,"pending":0,"percent":50.00,"running_percent":50.00,"stations":[
  {"station":"drying","first_pass":2,"failed":0,"percent":100.00},
  {"station":"machining","first_pass":1,"failed":1,"percent":50.00},
  {"station":"assembly","first_pass":2,"failed":0,"percent":100.00},
  {"station":"finishing","first_pass":2,"failed":0,"percent":100.00}]}
```

Machining caught the crack, but the causes charge its 85,000 đồng to drying:

```json
{"items":[{"origin":"drying","defect_type":"CRACK","model":"HUE-CHAIR","lot":"ACACIA-7",
  "cost":85000,"defects":1,"pieces":1}]}
```

To run it by itself, use `stet build`, and start tmp/main with ADMIN_TOKEN and a DATABASE_URL such as `postgres://user:password@localhost/factory`. It creates its own tables, and listens on 127.0.0.1:8080 unless you set HOST or PORT.

## Routes

The roles are buyer, inspector, supervisor and admin, and each may also do what those before it may.

| Route | Role | Body or query |
|-|-|-|
| `GET /orders`, `GET /orders/:id/final-inspections`, `GET /orders/:id/progress` | buyer | |
| `POST /pieces` | inspector | `serial`, `model`, `lot`, and optionally `order_id` |
| `POST /pieces/:serial/checks` | inspector | `station`, `defects`, and optionally `attempt`, `checklist_id` and `scrapped` |
| `GET /pieces` | inspector | Filters |
| `GET /pieces/:serial`, `GET /defect-types`, `GET /checklists/:station` | inspector | |
| `GET /reports/yield`, `GET /reports/escapes` | supervisor | Filters |
| `GET /reports/causes` | supervisor | Filters, and optionally `by=model`, `by=lot` or both |
| `GET /reports/comparison` | supervisor | Filters, `by` once or more with `model`, `lot` or `week`, and optionally `sort` and `min_checked` |
| `POST /defect-types` | supervisor | `code`, `name` |
| `PUT /checklists/:station` | supervisor | `defect_types` |
| `POST /orders` | supervisor | `buyer_id`, `reference` |
| `PATCH /pieces/:serial` | supervisor | Any of `model`, `lot` and `order_id` |
| `PATCH /defects/:id` | supervisor | Any of `defect_type`, `origin` and `repair_cost` |
| `GET /pieces/:serial/corrections`, `GET /defects/:id/corrections`, `GET /accounts` | supervisor | |
| `POST /accounts` | admin | `name`, `role`. The reply has the account's bearer token |
| `POST` or `DELETE /accounts/:id/token` | admin | These replace or revoke that token |
| `GET /healthz` | anyone | It doesn't ask the database |

The filters are `model`, `lot`, `order_id`, and the dates `from` and `to`. A list has up to 500 `items`, or `limit` of them, and passing its `next` as `after` gets the next page.

A check needs an `Idempotency-Key` header, which a retry has to repeat, and which is remembered for a day. **Send `attempt` and `checklist_id` with every check too.** If either is out of date, the check gets 409, and the inspector should read the piece and the checklist again.

- `attempt` is 1 for a piece's first check at a station, and one more after each repair there. Without it, a pass can be taken as the check after a repair that never happened, so a cracked chair shows as ready. A check that's sent again under a new key, from another account or after a day would also be charged twice.
- `checklist_id` is the `id` of the checklist that the inspector read. Without it, a station can be blamed for a defect that its inspector was never asked to look for.

## Reading the reports

- **The yield** has a `percent` of the pieces that have passed or failed, which reads 0 while a batch's good pieces are still on the line. Its `running_percent` is the yield so far.
- **The escapes** have a row for each station. `caused` has the defects that began there and their cost, `caught_at` splits those by who caught them, and `mean_distance` is how many stations they got past. Of the defects that got past this station, `missed` were on its checklist and `not_on_checklist` weren't. The report's `by_distance` counts all defects at 0, 1, 2 and 3.
- **The causes** are ranked by cost. A cause is a type of defect together with its origin.
- **The comparison** has a row for each combination of what `by` names. A row has that `model`, `lot` or `week`, its pieces' yield, how many have been `checked` at least once, their `defects` and `cost`, what each station `caused`, and the `cost_per_piece` checked. `sort` is `yield` (the default, lowest `running_percent` first), `cost_per_piece` (highest first) or `name`. `min_checked` leaves out the rows with fewer `checked`.

## Limits

- A check can't be withdrawn, and a defect that's found after finishing's pass can't be recorded.
- A defect that's listed again, even in a scrapping, is a new defect and is charged again. So to scrap a piece whose repair didn't work, leave `defects` empty.
- A ranking's pages are from different moments, so a row of the causes or the comparison that moves meanwhile can be missed or repeated.
- Restoring a backup brings back the tokens that were revoked since, so revoke them again.
- A request has 30 s, so filter the reports by date beyond a million pieces or so. With a million, on four cores, the yield took about 2 s. A page of the comparison took about 5 s by lot, and up to 15 s by lot, model and week.

## What's proved

The proofs cover the functions that decide and add up, for any checks and defects that they're given. They don't cover the SQL that saves, finds and groups those, or the JSON that's sent. **Nothing in the causes report is proved,** since it's all SQL.

- **Checks.** A check passes only if it found no defect. A piece can be scrapped with no new defect exactly when its latest check, at that same station, sent it for repair. A piece's next station never skips one, and it has one until it's finished or scrapped.
- **Yield.** A piece is a first-time pass exactly when all four stations passed it and none of its checks failed. A piece with any number of failed checks is one failed piece. `percent` is the first-time passes' share of those two kinds, rounded down, and is 100 only if no piece failed. A station's own counts are exact, and never worse than the whole line's.
- **The yield so far.** `running_percent` is the exact product of the stations' shares, rounded down once. It's null exactly when no piece has been checked, and otherwise 100 exactly when none failed. If no piece skipped a station, it's never below `percent`, and equals it when no piece is pending.
- **Cost and distance.** Each station is charged exactly the defects that began there, and the four charges add up to the total. `caught_at` and `by_distance` are exact, and each mean distance is true to the nearest hundredth.
- **Blame.** A station is blamed for missing a defect exactly when the defect began there or earlier, was caught later, and was on the checklist by which the station passed the piece. Any other defect that got past it is in its `not_on_checklist`. Finding the right checklist is only tested.
- **Comparisons and orders.** A comparison's row has the yield that the yield report gives for the same checks, and its other figures are exact. Given each piece's latest check, an order's progress is exact, and counts no piece twice.
- **Access.** Every route but the health check asks for a sign-in.

## What's checked as it runs

The database refuses a write that breaks one of the rules in src/database_rules.stet. By those, a piece's checks come in order, a verdict agrees with its defects, no defect begins after it's caught, and blame follows the checklists. No check, checklist or correction is changed, and no check, defect or correction is deleted. A defect, or a piece's model, lot and order, only changes as its latest correction says. The rules on order and blame weren't run on rows from before their migrations, and nothing stops the database's owner from dropping a rule.

Postgres works out a comparison's `checked`, `running_percent` and `cost_per_piece` for itself, to pick and sort the rows. If those of a row on the page differ from the proved ones, the request gets 500.

## What's only tested

- **The SQL picks the right pieces, checks and defects, and puts rows in order.** After generated work, the four reports, the histories, the corrections and each order's inspections and progress are compared with a plain model.
- **A buyer sees only their own orders, and nothing from before finishing.** Scenes are played with and without a secret, and the buyer's replies have to be the same. Nothing compares how long a reply takes.
- **A wrong token or too low a role is turned away,** and a withdrawn token saves nothing more.
- **Simultaneous work is saved in order, and a retry isn't charged twice.** A check is saved with the attempt and the checklist that it names, or not at all.
- **Valid requests are accepted, and bad ones are refused,** such as a blank name or a misspelled filter. Generated runs of requests get no 500.
- **The built server copes with size and crowds.** The scripts in test/ give it 50,000 pieces, the largest requests and 40 reports at once. They also see that a comparison's page and an order's progress are each from one moment.

To check all of this, run `stet prove --thorough`, and then `stet test --thorough --scripts`.
