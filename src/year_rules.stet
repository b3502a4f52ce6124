// How a year is named, what a close has to do, and all that it may.
import server/private_rows
import server/saved_state { Tx }
import ./places
import ./roles
import ./sheet_rules
import ./state { ClosedYear, State }

pub fn enforce(before: State, after: State, edit tx: Tx) {
  State { years, closed_years, .. } = after
  is_a_close = is_closing(before, after)

  kept_planner_only = tx.keeps_rule(
    "only a planner names or closes a year",
    roles.is_planner(tx.role) or years == before.years,
  )
  proved require kept_planner_only

  kept_name_fixed = tx.keeps_rule(
    "the first year's name is fixed once it closes",
    years.first == before.years.first or years.closes == 0,
  )
  proved require kept_name_fixed

  is_timely = not is_a_close or was_ready(before, after, tx)
  kept_timely = tx.keeps_rule("years close one at a time, and only when they're ready", is_timely)
  proved require kept_timely

  are_records_fixed = closed_years.all_old_rows(before.closed_years, _ => false)
  kept_records_fixed = tx.keeps_rule("a closed year never changes", are_records_fixed)
  proved require kept_records_fixed

  is_record_true = records_what_visitors_saw(before, after)
  kept_record_true = tx.keeps_rule("a close records just what visitors saw", is_record_true)
  proved require kept_record_true

  is_cleared = not is_a_close or clears_places_and_due_date(before, after)
  kept_cleared =
    tx.keeps_rule("a new year has the same schools, and no places or due date", is_cleared)
  proved require kept_cleared

  is_carried = not is_a_close or starts_every_sheet_afresh(before, after, tx)
  kept_carried = tx.keeps_rule("a new year's sheets start from accepted figures", is_carried)
  proved require kept_carried
}

pub fn is_closing(before: State, after: State) -> Bool { after.years.closes != before.years.closes }

fn was_ready(before: State, after: State, tx: Tx) -> Bool {
  claim if after.years.closes == before.years.closes + 1 and is_ready(before) { result }

  in_lottery =
    before.schools.all().keys().filter(id => before.schools.get(id)?.is_in_lottery == true)
  after.years.closes == before.years.closes + 1
    and before.years.first is not none
    and in_lottery.any(id => before.offers.has(id))
    and not in_lottery.any(id => sheet_rules.was_with_planner(before, after, tx, id))
}

pub spec fn is_ready(db: State) -> Bool {
  db.years.first is not none
    and (any id: Text {
      db.schools.row(id)?.is_in_lottery == true and db.offers.row(id) is not none
    })
    and every id: Text {
      if db.schools.row(id)?.is_in_lottery == true {
        db.sheets.row(id)?.read(private_rows.read_as(id))?.stage != some(:handed_in)
      }
    }
}

// Nothing but a close adds a record, and it adds just its own year's.
fn records_what_visitors_saw(before: State, after: State) -> Bool {
  if not is_closing(before, after) {
    return after.closed_years.all_changes(before.closed_years, (_, _, _) => false)
  }

  year = before.years.open() else return false
  after.closed_years.get(year) == ClosedYear { schools: places.directory_of(before).schools }
    and after.closed_years.all_changes(before.closed_years, (changed, _, _) => changed == year)
}

fn clears_places_and_due_date(before: State, after: State) -> Bool {
  after.offers.size() == 0
    and after.district.due is none
    and after.district.departures == before.district.departures
    and after.schools.all_changes(before.schools, (_, _, _) => false)
}

// Each school's history gains a step, to show where the year ended.
fn starts_every_sheet_afresh(before: State, after: State, tx: Tx) -> Bool {
  after.sheets.all_changes(before.sheets, (id, _, _) => before.schools.has(id))
    and before.schools.all().keys().all(id => {
      sheet_rules.starts_afresh(before, after, tx, id)
        and after.history.count_under(id) == before.history.count_under(id) + 1
    })
}
