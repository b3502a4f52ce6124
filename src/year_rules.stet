// What a close has to do, and all that it may. `State.rules` holds every change to these.
import server/private_rows
import server/saved_state { Tx }
import ./places
import ./sheet_rules
import ./state { ClosedYear, State }

pub fn is_closing(before: State, after: State) -> Bool { after.years.closes != before.years.closes }

pub fn was_ready(before: State, after: State, tx: Tx) -> Bool {
  claim if after.years.closes == before.years.closes + 1 and is_ready(before) { result }

  in_lottery =
    before.schools.all().keys().filter(id => before.schools.get(id)?.is_in_lottery == true)
  after.years.closes == before.years.closes + 1
    and before.years.first is not none
    and in_lottery.any(id => before.offers.has(id))
    and not in_lottery.any(id => sheet_rules.was_with_planner(before, after, tx, id))
}

pub spec fn is_ready(db: State) -> Bool {
  db.years.first is not none
    and (any id: Text {
      db.schools.row(id)?.is_in_lottery == true and db.offers.row(id) is not none
    })
    and every id: Text {
      if db.schools.row(id)?.is_in_lottery == true {
        db.sheets.row(id)?.read(private_rows.read_as(id))?.stage != some(:handed_in)
      }
    }
}

// Nothing but a close adds a record, and it adds just its own year's.
pub fn records_what_visitors_saw(before: State, after: State) -> Bool {
  if not is_closing(before, after) {
    return after.closed_years.all_changes(before.closed_years, (_, _, _) => false)
  }

  year = before.years.open() else return false
  after.closed_years.get(year) == ClosedYear { schools: places.directory_of(before).schools }
    and after.closed_years.all_changes(before.closed_years, (changed, _, _) => changed == year)
}

pub fn clears_places_and_due_date(before: State, after: State) -> Bool {
  after.offers.size() == 0
    and after.district.due is none
    and after.district.departures == before.district.departures
    and after.schools.all_changes(before.schools, (_, _, _) => false)
}

// Each school's history gains a step, to show where the year ended.
pub fn starts_every_sheet_afresh(before: State, after: State, tx: Tx) -> Bool {
  after.sheets.all_changes(before.sheets, (id, _, _) => before.schools.has(id))
    and before.schools.all().keys().all(id => {
      sheet_rules.starts_afresh(before, after, tx, id)
        and after.history.count_under(id) == before.history.count_under(id) + 1
    })
}
