// How a sheet may change. `State.rules` holds every change to these, whichever mutation made it.
import server/private_rows { Reader }
import server/saved_state { Tx }
import ./roles
import ./sheet { Sheet }
import ./state { State }

// One school's sheet before and after a change, and who made that.
pub type SheetChange { was: Sheet, now: Sheet, is_by_its_principal: Bool, is_sound: Bool }

pub fn SheetChange.new(before: State, after: State, tx: Tx, reader: Reader) -> SheetChange {
  now = after.sheet(reader)
  SheetChange {
    was: before.sheet(reader),
    now,
    is_by_its_principal: not roles.is_planner(tx.role)
      and before.schools.get(reader.owner) is some(school)
      and school.principal_ids.has(tx.user_id),
    is_sound: after.schools.get(reader.owner) is some(current)
      and now.figures.grades() == current.grades()
      and now.figures.fault(after.departures_at(current)) is none,
  }
}

pub fn SheetChange.is_principals_own(self) -> Bool { @is_by_its_principal or @now == @was }

pub fn SheetChange.keeps_handed_in_figures(self) -> Bool {
  @was.stage is not :handed_in or @now.figures == @was.figures
}

pub fn SheetChange.passes_only_sound_figures(self) -> Bool {
  @now.stage is :draft | :returned or @now == @was or @is_sound
}
