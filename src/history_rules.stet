// How a sheet's history has to follow its stages.
import server/private_rows
import server/saved_state { Tx }
import ./sheet { Stage, Step }
import ./state { State }
import ./year_rules

pub fn enforce(before: State, after: State, edit tx: Tx) {
  is_fixed = after.history.all_old_rows(before.history, _ => false)
  kept_fixed = tx.keeps_rule("a sheet's history is never rewritten", is_fixed)
  proved require kept_fixed

  is_recorded = records_each_new_stage(before, after)
  kept_recorded = tx.keeps_rule("each change of stage adds one step to the history", is_recorded)
  proved require kept_recorded

  // A close is let off this one. Its steps are held to "a step is in its year, and a close's tells
  // who closed it" instead, and `year_rules.starts_every_sheet_afresh` gives each school just one.
  are_steps_true = year_rules.is_closing(before, after) or adds_only_true_steps(before, after, tx)
  kept_steps_true = tx.keeps_rule("a step tells who did what, and when", are_steps_true)
  proved require kept_steps_true

  are_steps_dated = adds_steps_to_their_year(before, after, tx)
  kept_steps_dated =
    tx.keeps_rule("a step is in its year, and a close's tells who closed it", are_steps_dated)
  proved require kept_steps_dated
}

pub fn records_each_new_stage(before: State, after: State) -> Bool {
  after.sheets.all_changes(before.sheets, (id, _, _) => {
    reader = private_rows.read_as(id)
    after.sheet(reader).stage == before.sheet(reader).stage
      or after.history.count_under(id) == before.history.count_under(id) + 1
  })
}

// Whether each step that's added tells what this change did to that school's sheet.
pub fn adds_only_true_steps(before: State, after: State, tx: Tx) -> Bool {
  after.history.all_changes(before.history, ((id, _), _, stored) => {
    reader = private_rows.read_as(id)
    event = stored?.read(reader) else return false
    sheet = after.sheet(reader)
    step_between(before.sheet(reader).stage, sheet.stage) == event.step
      and event.by_id == tx.user_id
      and event.at == tx.now
      and event.places == sheet.figures.total_places()
      and (event.step is not :returned or not event.note.is_blank())
  })
}

// Whether each step that's added is in the year that was open, and a close adds only its own.
pub fn adds_steps_to_their_year(before: State, after: State, tx: Tx) -> Bool {
  after.history.all_changes(before.history, ((id, _), _, stored) => {
    event = stored?.read(private_rows.read_as(id)) else return false
    event.closes == before.years.closes
      and (not year_rules.is_closing(before, after)
        or (event.step is :year_closed
          and event.by_id == tx.user_id
          and event.at == tx.now
          and event.places == 0))
  })
}

// A move that has no step can't be recorded, and so can't be made.
table step_between(was: Stage, now: Stage) -> Step? {
  :draft or :returned or :accepted | :handed_in => :handed_in
  :handed_in                       | :draft     => :taken_back
  :handed_in                       | :accepted  => :accepted
  :handed_in or :accepted          | :returned  => :returned
  :accepted                        | :draft     => :revision_begun
  :draft                           | :accepted  => :revision_discarded
  _                                | _          => none
}

// The same rule, for a change that only adds to one school's history.
pub proof fn true_steps_of_one_school(before: State, after: State, tx: Tx, id: Str) {
  spec reader = private_rows.read_as(id)

  require every key: (Text, Text) {
    identical(after.history.row(key), before.history.row(key))
      or (key.0 == id
        and after.history.row(key)?.read(reader) is some(event)
        and step_between(before.sheet(reader).stage, after.sheet(reader).stage) == event.step
        and event.step is not :returned
        and event.by_id == tx.user_id
        and event.at == tx.now
        and event.places == after.sheet(reader).figures.total_places())
  }

  claim if adds_only_true_steps(before, after, tx) returns is_true { is_true }
}
