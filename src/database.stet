// The migrations, and the tables that they make. `stet test` checks every statement in the program
// against those. The rules that are in force are all in database_rules.stet.
import server/db
import server/db_rules
import server/idempotency_sql
import ./database_rules as rules

// ## The steps, in order
//
// Each `before_` list makes an older database, from which a test upgrades.

pub const before_order_times: List<db.Step> = [
  // Another app has another id, so neither starts on the other's database. Only change it if you
  // copy this project to begin a new app.
  db.app_id("6325d26bedc19d17"),
  idempotency_sql.create_table,
  create_account,
  create_defect_type,
  create_checklist,
  rules.checklist_is_final,
  create_buyer_order,
  create_piece,
  create_piece_check,
  create_defect,
  rules.check_is_final,
  rules.check_is_kept,
  rules.defect_is_kept,
  dropped_passed_means_no_defect,
  rules.defect_begins_before_it_is_caught,
  rules.leave_each_station_once,
  create_correction,
  rules.check_skips_no_station,
  rules.recheck_follows_rework,
  rules.blame_follows_checklists,
  dropped_defect_stays_as_found,
  rules.charge_follows_correction,
  rules.correction_is_final,
  rules.correction_is_kept,
]

pub const before_admin_token_rule = before_order_times + [add_order_time]

pub const before_bare_scrapping = before_admin_token_rule
  + [rules.first_account_stores_no_token, time_check_when_saved, time_correction_when_saved]

pub const before_type_corrections = before_bare_scrapping
  + [rules.verdict_agrees_with_defects, db_rules.drop("passed_means_no_defect")]

pub const before_piece_corrections = before_type_corrections + [
  add_correction_types,
  rules.defect_keeps_its_check,
  rules.type_follows_correction,
  rules.blame_follows_present_type,
  db_rules.drop("defect_stays_as_found"),
]

pub type Migrations {}

// At startup the server runs any of these that it hasn't run before. To change a table, add a step
// at the end of this last list, and never edit one that has run. For a rule that spans rows, such
// as a total, add a step from server/db_rules (`stet doc SQL-RULES.checked`).
pub Migrations is db.Schema {
  steps = before_piece_corrections + [
    create_piece_correction,
    rules.piece_correction_is_final,
    rules.piece_correction_is_kept,
    rules.labels_follow_correction,
  ]
}

// ## Tables

const create_account = db.step(
  "create_account",
  """
    create table account (
      id bigserial primary key,
      name text not null,
      role text not null check (role in ('buyer', 'inspector', 'supervisor', 'admin')),
      token_hash bytea unique);
    insert into account (name, role) values ('admin', 'admin')
    """,
)

const create_defect_type = db.step(
  "create_defect_type",
  """
    create table defect_type (
      id bigserial primary key,
      code text not null unique,
      name text not null)
    """,
)

const create_checklist = db.step(
  "create_checklist",
  """
    create table checklist (
      id bigserial primary key,
      station text not null
        check (station in ('drying', 'machining', 'assembly', 'finishing')),
      defect_types text[] not null,
      set_by bigint not null references account,
      set_at timestamptz not null default now(),
      unique (station, id));
    insert into checklist (station, defect_types, set_by)
    select station, array[]::text[], 1
    from unnest(array['drying', 'machining', 'assembly', 'finishing']) as station
    """,
)

const create_buyer_order = db.step(
  "create_buyer_order",
  """
    create table buyer_order (
      id bigserial primary key,
      buyer_id bigint not null references account,
      reference text not null,
      unique (buyer_id, reference))
    """,
)

// New orders have random ids, so a list goes by this. Earlier ones tie, and go by their ids.
const add_order_time = db.step(
  "add_order_time",
  "alter table buyer_order add column added_at timestamptz not null default now()",
)

// The factory's day is Vietnam's, which is 7 hours ahead of UTC all year.
const create_piece = db.step(
  "create_piece",
  """
    create table piece (
      id bigserial primary key,
      serial text not null unique,
      model text not null,
      lot text not null,
      order_id bigint references buyer_order,
      started_on date not null default (now() at time zone 'UTC' + interval '7 hours')::date);
    create index piece_by_model on piece (model, id);
    create index piece_by_lot on piece (lot, id);
    create index piece_by_order on piece (order_id, serial);
    create index piece_by_day on piece (started_on)
    """,
)

const create_piece_correction = db.step(
  "create_piece_correction",
  """
    create table piece_correction (
      id bigserial primary key,
      piece_id bigint not null references piece,
      old_model text not null,
      new_model text not null,
      old_lot text not null,
      new_lot text not null,
      old_order_id bigint references buyer_order,
      new_order_id bigint references buyer_order,
      supervisor_id bigint not null references account,
      corrected_at timestamptz not null default clock_timestamp());
    create index piece_correction_by_piece on piece_correction (piece_id, id)
    """,
)

const create_piece_check = db.step(
  "create_piece_check",
  """
    create table piece_check (
      id bigserial primary key,
      piece_id bigint not null references piece,
      station text not null,
      attempt integer not null check (attempt >= 1),
      verdict text not null check (verdict in ('passed', 'rework', 'scrapped')),
      checklist_id bigint not null,
      inspector_id bigint not null references account,
      checked_at timestamptz not null default now(),
      foreign key (station, checklist_id) references checklist (station, id),
      unique (piece_id, station, attempt))
    """,
)

// now() is when the transaction began, which is before it waited for its piece.
const time_check_when_saved = db.step(
  "time_check_when_saved",
  "alter table piece_check alter checked_at set default clock_timestamp()",
)

const create_defect = db.step(
  "create_defect",
  """
    create table defect (
      id bigserial primary key,
      check_id bigint not null references piece_check,
      defect_type text not null references defect_type (code),
      origin text not null check (origin in ('drying', 'machining', 'assembly', 'finishing')),
      repair_cost bigint not null check (repair_cost between 0 and 1000000000),
      covered_by text[] not null);
    create index defect_by_check on defect (check_id)
    """,
)

// These are the defects' corrections.
const create_correction = db.step(
  "create_correction",
  """
    create table correction (
      id bigserial primary key,
      defect_id bigint not null references defect,
      old_origin text not null,
      new_origin text not null,
      old_cost bigint not null,
      new_cost bigint not null,
      supervisor_id bigint not null references account,
      corrected_at timestamptz not null default now());
    create index correction_by_defect on correction (defect_id, id)
    """,
)

// Like a check, a correction waits for a lock.
const time_correction_when_saved = db.step(
  "time_correction_when_saved",
  "alter table correction alter corrected_at set default clock_timestamp()",
)

// A correction is never changed, so both are null in one that an earlier build saved.
const add_correction_types = db.step(
  "add_correction_types",
  "alter table correction add column old_defect_type text, add column new_defect_type text",
)

// ## Dropped rules
//
// Neither is in force. They're only here because a step that has run has to stay in the list.

// verdict_agrees_with_defects took its place.
const dropped_passed_means_no_defect = db_rules.always(
  "passed_means_no_defect",
  "piece_check",
  "(verdict = 'passed') = (not exists (select 1 from defect where check_id = piece_check.id))",
)

// defect_keeps_its_check, type_follows_correction and blame_follows_present_type took its place.
const dropped_defect_stays_as_found = db_rules.on_update(
  "defect_stays_as_found",
  "defect",
  """
    new.check_id = old.check_id and new.defect_type = old.defect_type
      and new.covered_by = old.covered_by
    """,
)
