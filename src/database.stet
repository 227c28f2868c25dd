// The tables. `stet test` checks every statement in the program against them.
import server/db
import server/db_rules
import server/idempotency_sql

pub type Migrations {}

// At startup the server runs any of these that it hasn't run before. To change a table, add a step
// at the end, and never edit one that has run. For a rule that spans rows, such as a total, add a
// step from server/db_rules (`stet doc SQL-RULES.checked`).
pub Migrations is db.Schema {
  steps = [
    // Another app has another id, so neither starts on the other's database. Only change it if you
    // copy this project to begin a new app.
    db.app_id("6325d26bedc19d17"),
    idempotency_sql.create_table,
    db.step(
      "create_account",
      """
        create table account (
          id bigserial primary key,
          name text not null,
          role text not null check (role in ('buyer', 'inspector', 'supervisor', 'admin')),
          token_hash bytea unique);
        insert into account (name, role) values ('admin', 'admin')
        """,
    ),
    db.step(
      "create_defect_type",
      """
        create table defect_type (
          id bigserial primary key,
          code text not null unique,
          name text not null)
        """,
    ),
    db.step(
      "create_checklist",
      """
        create table checklist (
          id bigserial primary key,
          station text not null
            check (station in ('drying', 'machining', 'assembly', 'finishing')),
          defect_types text[] not null,
          set_by bigint not null references account,
          set_at timestamptz not null default now(),
          unique (station, id));
        insert into checklist (station, defect_types, set_by)
        select station, array[]::text[], 1
        from unnest(array['drying', 'machining', 'assembly', 'finishing']) as station
        """,
    ),
    db_rules.on_update("checklist_is_final", "checklist", "false"),
    db.step(
      "create_buyer_order",
      """
        create table buyer_order (
          id bigserial primary key,
          buyer_id bigint not null references account,
          reference text not null,
          unique (buyer_id, reference))
        """,
    ),
    // The factory's day is Vietnam's, which is 7 hours ahead of UTC all year.
    db.step(
      "create_piece",
      """
        create table piece (
          id bigserial primary key,
          serial text not null unique,
          model text not null,
          lot text not null,
          order_id bigint references buyer_order,
          started_on date not null default (now() at time zone 'UTC' + interval '7 hours')::date);
        create index piece_by_model on piece (model, id);
        create index piece_by_lot on piece (lot, id);
        create index piece_by_order on piece (order_id, serial);
        create index piece_by_day on piece (started_on)
        """,
    ),
    db.step(
      "create_piece_check",
      """
        create table piece_check (
          id bigserial primary key,
          piece_id bigint not null references piece,
          station text not null,
          attempt integer not null check (attempt >= 1),
          verdict text not null check (verdict in ('passed', 'rework', 'scrapped')),
          checklist_id bigint not null,
          inspector_id bigint not null references account,
          checked_at timestamptz not null default now(),
          foreign key (station, checklist_id) references checklist (station, id),
          unique (piece_id, station, attempt))
        """,
    ),
    db.step(
      "create_defect",
      """
        create table defect (
          id bigserial primary key,
          check_id bigint not null references piece_check,
          defect_type text not null references defect_type (code),
          origin text not null check (origin in ('drying', 'machining', 'assembly', 'finishing')),
          repair_cost bigint not null check (repair_cost between 0 and 1000000000),
          covered_by text[] not null);
        create index defect_by_check on defect (check_id)
        """,
    ),
    db_rules.on_update("check_is_final", "piece_check", "false"),
    db_rules.on_delete("check_is_kept", "piece_check", "false"),
    db_rules.on_delete("defect_is_kept", "defect", "false"),

    // The yield reads verdicts alone, so they have to agree with the defects.
    db_rules.always(
      "passed_means_no_defect",
      "piece_check",
      "(verdict = 'passed') = (not exists (select 1 from defect where check_id = piece_check.id))",
    ),
    db_rules.always(
      "defect_begins_before_it_is_caught",
      "defect",
      """
        exists (
          select 1 from piece_check where piece_check.id = defect.check_id
            and array_position(array['drying', 'machining', 'assembly', 'finishing'], defect.origin)
              <= array_position(array['drying', 'machining', 'assembly', 'finishing'], station))
        """,
    ),
    db.step(
      "leave_each_station_once",
      """
        create unique index leaves_station_once on piece_check (piece_id, station)
        where verdict <> 'rework'
        """,
    ),
    db.step(
      "create_correction",
      """
        create table correction (
          id bigserial primary key,
          defect_id bigint not null references defect,
          old_origin text not null,
          new_origin text not null,
          old_cost bigint not null,
          new_cost bigint not null,
          supervisor_id bigint not null references account,
          corrected_at timestamptz not null default now());
        create index correction_by_defect on correction (defect_id, id)
        """,
    ),

    // Each check needs the one that led to it, and no check is changed or deleted, so these two
    // keep a piece's whole history in order. A pass or a scrapping is a station's last attempt,
    // and so a scrapped piece never has the pass that the next station needs.
    db_rules.on_insert(
      "check_skips_no_station",
      "piece_check",
      """
        new.station = 'drying' or exists (
          select 1 from piece_check prior
          where prior.piece_id = new.piece_id and prior.verdict = 'passed'
            and prior.station = case new.station
              when 'machining' then 'drying'
              when 'assembly' then 'machining'
              when 'finishing' then 'assembly' end)
        """,
    ),
    db_rules.on_insert(
      "recheck_follows_rework",
      "piece_check",
      """
        new.attempt = 1 or exists (
          select 1 from piece_check prior
          where prior.piece_id = new.piece_id and prior.station = new.station
            and prior.attempt = new.attempt - 1 and prior.verdict = 'rework')
        """,
    ),

    // Blame is read from `covered_by`, which is a copy of what the earlier checks' checklists say.
    db_rules.on_insert(
      "blame_follows_checklists",
      "defect",
      """
        array(select listed from unnest(new.covered_by) listed order by 1) = array(
          select prior.station from piece_check caught
          join piece_check prior on prior.piece_id = caught.piece_id
          join checklist on checklist.id = prior.checklist_id
          where caught.id = new.check_id and prior.verdict = 'passed'
            and array_position(array['drying', 'machining', 'assembly', 'finishing'], prior.station)
              < array_position(array['drying', 'machining', 'assembly', 'finishing'], caught.station)
            and new.defect_type = any(checklist.defect_types)
          order by 1)
        """,
    ),
    db_rules.on_update(
      "defect_stays_as_found",
      "defect",
      """
        new.check_id = old.check_id and new.defect_type = old.defect_type
          and new.covered_by = old.covered_by
        """,
    ),

    // A charge only changes as its latest correction says.
    db_rules.on_update(
      "charge_follows_correction",
      "defect",
      """
        (new.origin = old.origin and new.repair_cost = old.repair_cost)
          or (old.origin, new.origin, old.repair_cost, new.repair_cost) = (
            select old_origin, new_origin, old_cost, new_cost from correction
            where defect_id = new.id order by id desc limit 1)
        """,
    ),
    db_rules.on_update("correction_is_final", "correction", "false"),
    db_rules.on_delete("correction_is_kept", "correction", "false"),

    // New orders have random ids, so a list goes by this. Earlier ones tie, and go by their ids.
    db.step(
      "add_order_time",
      "alter table buyer_order add column added_at timestamptz not null default now()",
    ),

    // Account 1 is ADMIN_TOKEN's, so changing that setting has to be enough to shut it.
    db.step(
      "first_account_stores_no_token",
      """
        update account set token_hash = null where id = 1;
        alter table account add constraint first_account_stores_no_token
          check (id <> 1 or token_hash is null)
        """,
    ),

    // now() is when the transaction began, which is before it waited for its piece or its defect.
    db.step(
      "time_check_when_saved",
      "alter table piece_check alter checked_at set default clock_timestamp()",
    ),
    db.step(
      "time_correction_when_saved",
      "alter table correction alter corrected_at set default clock_timestamp()",
    ),

    // This takes the place of passed_means_no_defect. A scrapping after the first attempt needs no
    // defect of its own: by recheck_follows_rework it follows a check for repair, which has one.
    db_rules.always(
      "verdict_agrees_with_defects",
      "piece_check",
      """
        (verdict = 'scrapped' and attempt > 1)
          or (verdict = 'passed') = (not exists (select 1 from defect where check_id = piece_check.id))
        """,
    ),
    db_rules.drop("passed_means_no_defect"),

    // A correction is never changed, so both are null in one that an earlier build saved.
    db.step(
      "add_correction_types",
      "alter table correction add column old_defect_type text, add column new_defect_type text",
    ),

    // These three take the place of defect_stays_as_found.
    db_rules.on_update("defect_keeps_its_check", "defect", "new.check_id = old.check_id"),
    db_rules.on_update(
      "type_follows_correction",
      "defect",
      """
        new.defect_type = old.defect_type
          or (old.defect_type, new.defect_type) = (
            select old_defect_type, new_defect_type from correction
            where defect_id = new.id order by id desc limit 1)
        """,
    ),
    db_rules.on_update(
      "blame_follows_present_type",
      "defect",
      """
        array(select listed from unnest(new.covered_by) listed order by 1) = array(
          select prior.station from piece_check caught
          join piece_check prior on prior.piece_id = caught.piece_id
          join checklist on checklist.id = prior.checklist_id
          where caught.id = new.check_id and prior.verdict = 'passed'
            and array_position(array['drying', 'machining', 'assembly', 'finishing'], prior.station)
              < array_position(array['drying', 'machining', 'assembly', 'finishing'], caught.station)
            and new.defect_type = any(checklist.defect_types)
          order by 1)
        """,
    ),
    db_rules.drop("defect_stays_as_found"),
    db.step(
      "create_piece_correction",
      """
        create table piece_correction (
          id bigserial primary key,
          piece_id bigint not null references piece,
          old_model text not null,
          new_model text not null,
          old_lot text not null,
          new_lot text not null,
          old_order_id bigint references buyer_order,
          new_order_id bigint references buyer_order,
          supervisor_id bigint not null references account,
          corrected_at timestamptz not null default clock_timestamp());
        create index piece_correction_by_piece on piece_correction (piece_id, id)
        """,
    ),
    db_rules.on_update("piece_correction_is_final", "piece_correction", "false"),
    db_rules.on_delete("piece_correction_is_kept", "piece_correction", "false"),

    // A piece's model, lot and order only change as its latest correction says.
    db_rules.on_update(
      "labels_follow_correction",
      "piece",
      """
        (new.model, new.lot, new.order_id) is not distinct from (old.model, old.lot, old.order_id)
          or (
            select (old_model, old_lot, old_order_id, new_model, new_lot, new_order_id)
              is not distinct from (old.model, old.lot, old.order_id, new.model, new.lot, new.order_id)
            from piece_correction where piece_id = new.id order by id desc limit 1)
        """,
    ),
  ]
}
