// How a sheet's history has to follow its stages. `State.rules` holds every change to these.
import server/private_rows
import server/saved_state { Tx }
import ./sheet { Stage, Step }
import ./state { State }
import ./year_rules

pub fn records_each_new_stage(before: State, after: State) -> Bool {
  after.sheets.all_changes(before.sheets, (id, _, _) => {
    reader = private_rows.read_as(id)
    after.sheet(reader).stage == before.sheet(reader).stage
      or after.history.count_under(id) == before.history.count_under(id) + 1
  })
}

// Whether each step that's added tells what this change did to that school's sheet.
pub fn adds_only_true_steps(before: State, after: State, tx: Tx) -> Bool {
  after.history.all_changes(before.history, ((id, _), _, stored) => {
    reader = private_rows.read_as(id)
    event = stored?.read(reader) else return false
    sheet = after.sheet(reader)
    step = if year_rules.is_closing(before, after) {
      some(Step.year_closed)
    } else {
      step_between(before.sheet(reader).stage, sheet.stage)
    }

    step == event.step
      and event.closes == before.years.closes
      and event.by_id == tx.user_id
      and event.at == tx.now
      and event.places == sheet.figures.total_places()
      and (event.step is not :returned or not event.note.is_blank())
  })
}

// A move that has no step can't be recorded, and so can't be made.
table step_between(was: Stage, now: Stage) -> Step? {
  :draft or :returned or :accepted | :handed_in => :handed_in
  :handed_in                       | :draft     => :taken_back
  :handed_in                       | :accepted  => :accepted
  :handed_in or :accepted          | :returned  => :returned
  :accepted                        | :draft     => :revision_begun
  _                                | _          => none
}
