// The rules that the database holds every write to today, besides the keys and checks that its
// tables were created with. Each is a step in database.stet, so never edit one that has run. To
// change a rule, add another here, and move the old one to that file's dropped rules.
import server/db
import server/db_rules

// ## Accounts and checklists

// Account 1 is ADMIN_TOKEN's, so changing that setting has to be enough to shut it.
pub const first_account_stores_no_token = db.step(
  "first_account_stores_no_token",
  """
    update account set token_hash = null where id = 1;
    alter table account add constraint first_account_stores_no_token
      check (id <> 1 or token_hash is null)
    """,
)

pub const checklist_is_final = db_rules.on_update("checklist_is_final", "checklist", "false")

// ## Pieces

// A piece's model, lot and order only change as its latest correction says.
pub const labels_follow_correction = db_rules.on_update(
  "labels_follow_correction",
  "piece",
  """
    (new.model, new.lot, new.order_id) is not distinct from (old.model, old.lot, old.order_id)
      or (
        select (old_model, old_lot, old_order_id, new_model, new_lot, new_order_id)
          is not distinct from (old.model, old.lot, old.order_id, new.model, new.lot, new.order_id)
        from piece_correction where piece_id = new.id order by id desc limit 1)
    """,
)

// ## Checks

pub const check_is_final = db_rules.on_update("check_is_final", "piece_check", "false")

pub const check_is_kept = db_rules.on_delete("check_is_kept", "piece_check", "false")

pub const leave_each_station_once = db.step(
  "leave_each_station_once",
  """
    create unique index leaves_station_once on piece_check (piece_id, station)
    where verdict <> 'rework'
    """,
)

// Each check needs the one that led to it, and no check is changed or deleted, so these two
// keep a piece's whole history in order. A pass or a scrapping is a station's last attempt,
// and so a scrapped piece never has the pass that the next station needs.
pub const check_skips_no_station = db_rules.on_insert(
  "check_skips_no_station",
  "piece_check",
  """
    new.station = 'drying' or exists (
      select 1 from piece_check prior
      where prior.piece_id = new.piece_id and prior.verdict = 'passed'
        and prior.station = case new.station
          when 'machining' then 'drying'
          when 'assembly' then 'machining'
          when 'finishing' then 'assembly' end)
    """,
)

pub const recheck_follows_rework = db_rules.on_insert(
  "recheck_follows_rework",
  "piece_check",
  """
    new.attempt = 1 or exists (
      select 1 from piece_check prior
      where prior.piece_id = new.piece_id and prior.station = new.station
        and prior.attempt = new.attempt - 1 and prior.verdict = 'rework')
    """,
)

// The yield reads verdicts alone, so they have to agree with the defects. A scrapping after the
// first attempt needs no defect of its own: by recheck_follows_rework it follows a check for
// repair, which has one.
pub const verdict_agrees_with_defects = db_rules.always(
  "verdict_agrees_with_defects",
  "piece_check",
  """
    (verdict = 'scrapped' and attempt > 1)
      or (verdict = 'passed') = (not exists (select 1 from defect where check_id = piece_check.id))
    """,
)

// ## Defects

pub const defect_is_kept = db_rules.on_delete("defect_is_kept", "defect", "false")

pub const defect_keeps_its_check =
  db_rules.on_update("defect_keeps_its_check", "defect", "new.check_id = old.check_id")

pub const defect_begins_before_it_is_caught = db_rules.always(
  "defect_begins_before_it_is_caught",
  "defect",
  """
    exists (
      select 1 from piece_check where piece_check.id = defect.check_id
        and array_position(array['drying', 'machining', 'assembly', 'finishing'], defect.origin)
          <= array_position(array['drying', 'machining', 'assembly', 'finishing'], station))
    """,
)

// Blame is read from `covered_by`, which is a copy of what the earlier checks' checklists say.
pub const blame_follows_checklists = db_rules.on_insert(
  "blame_follows_checklists",
  "defect",
  """
    array(select listed from unnest(new.covered_by) listed order by 1) = array(
      select prior.station from piece_check caught
      join piece_check prior on prior.piece_id = caught.piece_id
      join checklist on checklist.id = prior.checklist_id
      where caught.id = new.check_id and prior.verdict = 'passed'
        and array_position(array['drying', 'machining', 'assembly', 'finishing'], prior.station)
          < array_position(array['drying', 'machining', 'assembly', 'finishing'], caught.station)
        and new.defect_type = any(checklist.defect_types)
      order by 1)
    """,
)

// The same holds after a correction.
pub const blame_follows_present_type = db_rules.on_update(
  "blame_follows_present_type",
  "defect",
  """
    array(select listed from unnest(new.covered_by) listed order by 1) = array(
      select prior.station from piece_check caught
      join piece_check prior on prior.piece_id = caught.piece_id
      join checklist on checklist.id = prior.checklist_id
      where caught.id = new.check_id and prior.verdict = 'passed'
        and array_position(array['drying', 'machining', 'assembly', 'finishing'], prior.station)
          < array_position(array['drying', 'machining', 'assembly', 'finishing'], caught.station)
        and new.defect_type = any(checklist.defect_types)
      order by 1)
    """,
)

// By these two, a defect's origin, cost and type only change as its latest correction says.
pub const charge_follows_correction = db_rules.on_update(
  "charge_follows_correction",
  "defect",
  """
    (new.origin = old.origin and new.repair_cost = old.repair_cost)
      or (old.origin, new.origin, old.repair_cost, new.repair_cost) = (
        select old_origin, new_origin, old_cost, new_cost from correction
        where defect_id = new.id order by id desc limit 1)
    """,
)

pub const type_follows_correction = db_rules.on_update(
  "type_follows_correction",
  "defect",
  """
    new.defect_type = old.defect_type
      or (old.defect_type, new.defect_type) = (
        select old_defect_type, new_defect_type from correction
        where defect_id = new.id order by id desc limit 1)
    """,
)

// ## Corrections

pub const correction_is_final = db_rules.on_update("correction_is_final", "correction", "false")

pub const correction_is_kept = db_rules.on_delete("correction_is_kept", "correction", "false")

pub const piece_correction_is_final =
  db_rules.on_update("piece_correction_is_final", "piece_correction", "false")

pub const piece_correction_is_kept =
  db_rules.on_delete("piece_correction_is_kept", "piece_correction", "false")
