# First-pass yield

An HTTP service for a furniture factory. Inspectors record each piece's checks at drying, machining, assembly and finishing. Supervisors see how many pieces passed without rework, where defects arose against where they were caught, which causes cost most, and how lots, models and weeks compare. Buyers see their own orders' final inspections, and how many of their pieces are ready to ship. NOTES.md has the finer rules.

## Running it

`stet build` writes the program to tmp/main. It needs Postgres 14 or later, and creates its own tables. It listens on 127.0.0.1:8080, unless you set HOST or PORT.

    export DATABASE_URL=postgres://user:password@localhost/factory
    export ADMIN_TOKEN=$(openssl rand -hex 16)
    tmp/main &

This follows a chair whose crack began in drying, and was only caught in machining:

    api() {
      path=$1; shift
      curl -s "127.0.0.1:${PORT:-8080}$path" -H "Authorization: Bearer $ADMIN_TOKEN" \
        -H "Idempotency-Key: $(openssl rand -hex 16)" "$@"; echo
    }

    api /accounts --json '{"name": "Nordic Garden", "role": "buyer"}'
    order=$(api /orders --json '{"buyer_id": 2, "reference": "PO-1042"}' | cut -d, -f1 | tr -dc 0-9)
    api /defect-types --json '{"code": "CRACK", "name": "Nứt đầu gỗ"}'
    api /checklists/drying -X PUT --json '{"defect_types": ["CRACK"]}'
    api /pieces --json '{"serial": "C-1", "model": "HUE-CHAIR", "lot": "ACACIA-7", "order_id": '$order'}'

    api /pieces/C-1/checks --json '{"station": "drying", "attempt": 1, "defects": []}'
    api /pieces/C-1/checks --json '{"station": "machining", "attempt": 1,
      "defects": [{"defect_type": "CRACK", "origin": "drying", "repair_cost": 85000}]}'
    api /pieces/C-1/checks --json '{"station": "machining", "attempt": 2, "defects": []}'
    api /pieces/C-1/checks --json '{"station": "assembly", "attempt": 1, "defects": []}'
    api /pieces/C-1/checks --json '{"station": "finishing", "attempt": 1, "defects": []}'

    api /reports/yield                     # one failed piece, though it shipped
    api /reports/escapes                   # drying is charged 85,000 đồng, and missed one defect
    api '/reports/causes?by=model&by=lot'
    api '/reports/comparison?by=lot'       # the lot with the lowest yield so far comes first
    api /orders/$order/final-inspections   # one pass at finishing
    api /orders/$order/progress            # one piece is ready to ship

## Routes

The roles are buyer, inspector, supervisor and admin, and each may also do what those before it may.

| Route | Role | Body or query |
|-|-|-|
| `GET /orders` | buyer | A buyer gets only their own, without `buyer_id` |
| `GET /orders/:id/final-inspections` | buyer | |
| `GET /orders/:id/progress` | buyer | |
| `POST /pieces` | inspector | `serial`, `model`, `lot`, and optionally `order_id` |
| `GET /pieces` | inspector | Filters |
| `GET /pieces/:serial` | inspector | |
| `POST /pieces/:serial/checks` | inspector | `station`, `defects`, and optionally `attempt`, `checklist_id` and `scrapped`. To scrap a piece whose repair didn't work, leave `defects` empty. It needs an `Idempotency-Key` header, which a retry has to repeat |
| `GET /defect-types`, `GET /checklists/:station` | inspector | |
| `GET /reports/yield`, `GET /reports/escapes` | supervisor | Filters |
| `GET /reports/causes` | supervisor | Filters, and optionally `by=model`, `by=lot` or both |
| `GET /reports/comparison` | supervisor | Filters, `by` once or more with `model`, `lot` or `week`, and optionally `sort` and `min_checked` |
| `POST /defect-types` | supervisor | `code`, `name` |
| `PUT /checklists/:station` | supervisor | `defect_types` |
| `POST /orders` | supervisor | `buyer_id`, `reference` |
| `PATCH /pieces/:serial` | supervisor | Any of `model`, `lot` and `order_id` |
| `PATCH /defects/:id` | supervisor | Any of `defect_type`, `origin` and `repair_cost` |
| `GET /pieces/:serial/corrections`, `GET /defects/:id/corrections`, `GET /accounts` | supervisor | |
| `POST /accounts` | admin | `name`, `role`. The reply has the account's bearer token |
| `POST` or `DELETE /accounts/:id/token` | admin | Replaces or revokes that token |
| `GET /healthz` | anyone | It doesn't ask the database |

The filters are `model`, `lot`, `order_id`, and the dates `from` and `to`. A list has up to 500 `items`, or `limit` of them, and passing its `next` as `after` gets the next page.

The four reports and `GET /pieces` answer 400, with the parameter's name in `field`, if a filter has no value or the route doesn't take a parameter by that exact name. So leave a form's blank fields out of the query. 401 and 403 come first, and an empty `after` asks for the first page. Other routes ignore a parameter that they don't take.

**Send `attempt` with every check.** It's 1 for a piece's first check at a station, and one more after each repair there. If the check wouldn't get that number, it gets 409 `wrong_attempt` and isn't saved, so read the piece again. A check that leaves it out, or sends null, is taken as whichever attempt is next. Its pass may then be taken as the check after a repair that never happened, and a chair in which another inspector has just found a crack shows as `ready`. Its defects are also charged twice if it's sent again under a new key, from another account or after a day.

**Send `checklist_id` too.** It's the `id` of the checklist that the inspector read from `GET /checklists/:station`. If that isn't the station's present one, the check gets 409 `checklist_changed` and isn't saved. A check that leaves it out, or sends null, is saved under the present checklist, so the station may be blamed for missing a defect that its inspector was never asked to look for.

Each `PATCH` that changes a piece or a defect adds one item to its `corrections`, which are listed oldest first. An item has `id`, `supervisor_id` and `corrected_at`, and an `old_` and a `new_` field for each of these:

| A correction of | Fields |
|-|-|
| A piece | `model`, `lot` and `order_id`, which is null for no order |
| A defect | `defect_type`, `origin` and `cost` |

An order's progress is three numbers, such as `{"ready": 3, "in_repair": 1, "scrapped": 1}`. Each piece that's on the order now goes by its latest check: finishing passed it, or it was sent for repair, or it was scrapped. Any other piece is in none of them. **A buyer's numbers count only final inspections,** so they leave out a piece that's in repair or was scrapped at an earlier station. The factory's people get every station's, and `ready` is the same for both.

The yield report's `percent` covers the pieces that have passed or failed, so it reads 0 while a batch's good pieces are still on the line. Its `running_percent` is the yield so far, from the share that each station has passed.

The escapes report has a row for each station:

| Field | What it holds |
|-|-|
| `caused` | The defects that began there, and the cost that it's charged |
| `caught_at` | The same, split by the station that caught them |
| `mean_distance` | How many stations those got past, on average. The report's `by_distance` counts all defects at 0, 1, 2 and 3 |
| `missed` | Defects that got past this station, and were on its checklist |
| `not_on_checklist` | The others that got past it, for which it isn't blamed |

The comparison is a list, with a row for each combination of what `by` names. A row has every field of the yield report for its pieces, and these:

| Field | What it holds |
|-|-|
| `model`, `lot`, `week` | Each is there only if the report is split by it. A week is its Monday's date |
| `checked` | The pieces that have at least one check |
| `defects`, `cost` | Their totals, after any corrections |
| `caused` | The same for each station by name, as the escapes report charges them |
| `cost_per_piece` | `cost` divided by `checked`, rounded down, or null if `checked` is 0 |

`sort` is `yield` (the default, lowest `running_percent` first), `cost_per_piece` (highest first) or `name`. `min_checked`, from 0 to a billion, leaves out the rows with fewer `checked`. A missing `by`, or an empty or invalid value of any of the three, gets 400 with that name in `field`. So does a `sort` or a `min_checked` that's sent twice, even with the same value.

An `after` from another `sort` gets 400. One from another `by` isn't refused for that: the page goes on from that place in the order, and so may skip rows. Leave `after` out when you change either.

## What's proved, and what's tested

### Proved

The proofs cover the functions that decide and add up, for any checks and defects that they're given. They don't cover the SQL that saves, finds and groups those, or the JSON that's sent. So it's only tested that a report or an order's progress is given the right pieces, each once, with the right checks and defects. **Nothing in the causes report is proved,** since it's all SQL.

Checks:

- A check passes only if it found no defect.
- A piece can be scrapped with no new defect exactly when its latest check, at that same station, sent it for repair.
- A piece's next station never skips one, and it has one until it's finished or scrapped.

Yield:

- A piece is a first-time pass exactly when all four stations passed it and none of its checks failed. A piece with any number of failed checks is one failed piece.
- `percent` is the first-time passes' share of the pieces that have passed or failed, rounded down. It's 100 only if no piece failed.
- `running_percent` is the exact product of the stations' shares, rounded down once. It's null exactly when no piece has been checked, and otherwise 100 exactly when none failed.
- If no piece skipped a station, which the database checks, `running_percent` is never below `percent`, and equals it when no piece is pending.
- A station's own yield counts exactly the pieces that it passed at the first attempt, and those that it failed. It never has more failures than the whole line, or fewer first-time passes.

Cost and blame:

- Each station is charged exactly the defects that began there and their cost, and the four charges add up to the total. `caught_at` splits each charge exactly by the station that caught the defects.
- `by_distance` has each defect once, at the distance that it traveled. Each mean distance is the true mean, to the nearest hundredth.
- A station is blamed for missing a defect exactly when the defect began there or earlier, was caught later, and was on the checklist by which the station passed the piece. Any other defect that got past it is in its `not_on_checklist`. That a check is saved with the checklist that its station had at the time is only tested, and so is finding those checklists again when a defect's type is corrected.

Comparisons and orders:

- A comparison's row has the same yield as the yield report gives for the same checks. Its `checked`, its totals, each station's charge and its `cost_per_piece` are exact, and the four charges add up to the totals.
- Given each piece's latest check, an order's `ready`, `in_repair` and `scrapped` are exact, and together no more than its pieces.

Access:

- Every route but the health check asks for a sign-in. It's only tested that a wrong token or too low a role is turned away, and that **a buyer sees only their own orders, and nothing from before finishing.**

### Checked by the database on every write

- A piece's check needs a pass at the station before, and a second attempt needs a first that sent it for repair. So no piece skips a station, or is checked where it has already passed, or after it's scrapped.
- A check, a checklist or a correction isn't changed, and a check, a defect or a correction isn't deleted.
- A pass has no defects. Any other check has at least one, unless it's a scrapping that follows that station's check for repair. So every scrapped piece has a defect.
- No defect begins after it's caught.
- The stations that a defect can be blamed on are exactly the earlier ones that passed the piece with its present type on their checklist.
- A defect keeps its check, and its type, origin and cost only change as its latest correction says.
- A piece's model, lot and order only change as its latest correction says.

The rules on the order of checks and on blame are checked as a row is added or changed, so they weren't run on rows from before their migrations. Truncating those tables is refused too, but nothing stops the database's owner from dropping a rule.

### Checked on every comparison

Postgres works out `checked`, `running_percent` and `cost_per_piece` for itself, to pick and sort the rows. If those of a row on the page differ from the proved ones that it would show, the request gets 500.

### Only tested

- **The SQL behind the reports, and the order of causes and of a comparison's rows.** Generated work passes, repairs and moves pieces, scraps them with and without new defects, changes checklists and corrects defects. Every figure of the four reports is then compared with a plain model, under each filter, with each split of the causes and five of the comparison's seven. A comparison's rows also have to add up to the yield and escapes reports, and come in the same order a page at a time.
- **Histories and corrections.** After the same work, each defect's `missed_by` is compared with the model. So is each defect's and each piece's list of corrections, which has to have each change once, with who made it. A correction from before types could be corrected has to show the type that its defect then had.
- **An order's progress.** After the same work, the buyer's numbers and the factory's are compared with the model, and `ready` with the final inspections that passed. test/progress.py asks while inspectors work, to see that the numbers are from one moment, and while every report's turn is taken.
- **That a report or a list of pieces ignores no part of its query.** src/queries.tests sends each parameter to each of those routes, spelled rightly and wrongly, with and without a value.
- **What a buyer sees.** src/privacy.tests plays three scenes with and without a secret: what happened before finishing, a defect's cost and origin, and another buyer's order. A buyer's replies from every route have to be the same, byte for byte. A fourth looks for any number that's from a counter. The model also gives each buyer's whole list of final inspections. Nothing compares how long a reply takes.
- **Which role may call each route,** simultaneous checks and corrections and the order of their times, and that a retry isn't charged twice.
- **That a check is saved with the attempt and the checklist that it names, or not at all.** In src/stale.tests, two inspectors read a piece and send checks in generated orders, while checklists change. test/progress.py sends a crack and a pass together, for each of 100 pieces.
- **That a withdrawn token saves nothing,** even by a request that had already signed in with it.
- **That a blank name or reference is refused,** and that any other is kept as it was sent.
- **That valid work is accepted,** and that generated runs of requests get no 500.

test/factory.py runs the built server with 50,000 pieces, and has an inspector work while 40 slow reports run or wait. With a million pieces, on four cores, the yield took about 7 s and the other reports under 2 s. A request has 30 s, so filter by date beyond a few million. The progress of an order with a million pieces took under 4 s, and four at once 8 s. One with 2,000 of those pieces took 0.05 s.

test/corrections.py corrects defects' types under checklists of 8,000 types, and reads a page from 20,000 corrections of one defect, and of one piece.

test/comparison.py checks the built comparison's pages against exact fractions, over 6,000 pieces or as many as PIECES says, and reads pages while pieces fail to see that each is from one moment. Every page counts all the pieces that the filters pick. With a million in 2,000 lots, a page by lot took 5 to 10 s. Split so finely that nearly every piece was its own row, it took 11 to 24 s, and four at once took up to 24 s. Those times were measured by hand, and don't include a wait for a turn.
