// How a sheet and its public places may change.
import server/private_rows
import server/saved_state { Tx }
import ../share/carrying
import ../share/figures { Figures }
import ./roles
import ./sheet { Offer, Sheet }
import ./state { State }
import ./year_rules

pub fn enforce(before: State, after: State, edit tx: Tx) {
  // A close is let off five of these. That leaves it no freedom, since year_rules.stet says exactly
  // what it makes of every sheet, in "a new year's sheets start from accepted figures", and of the
  // public places, in "a new year has the same schools, and no places or due date".
  is_a_close = year_rules.is_closing(before, after)

  is_own = is_a_close or every_changed_sheet(before, after, tx, it => it.is_principals_own())
  kept_principals_only = tx.keeps_rule("only a school's principals edit its sheet", is_own)
  proved require kept_principals_only

  is_locked =
    is_a_close or every_changed_sheet(before, after, tx, it => it.keeps_handed_in_figures())
  kept_locked = tx.keeps_rule("figures don't change while they're with the planner", is_locked)
  proved require kept_locked

  is_frozen =
    is_a_close or every_changed_sheet(before, after, tx, it => it.is_frozen_out_of_lottery())
  kept_frozen = tx.keeps_rule("a sheet is frozen while its school is out of the lottery", is_frozen)
  proved require kept_frozen

  is_sound = every_changed_sheet(before, after, tx, it => it.passes_only_sound_figures())
  kept_sound = tx.keeps_rule("no sheet passes with a blank or too many places", is_sound)
  proved require kept_sound

  is_decided = every_changed_sheet(before, after, tx, it => it.is_decided_by_a_planner())
  kept_planner_decides =
    tx.keeps_rule("only a planner decides, and never accepts their own sheet", is_decided)
  proved require kept_planner_decides

  is_published =
    is_a_close or every_changed_sheet(before, after, tx, it => it.shows_last_accepted())
  kept_published = tx.keeps_rule("visitors see the places that were last accepted", is_published)
  proved require kept_published

  is_remembered =
    is_a_close or every_changed_sheet(before, after, tx, it => it.keeps_last_accepted())
  kept_remembered = tx.keeps_rule("a revision keeps the last accepted figures", is_remembered)
  proved require kept_remembered

  is_restored = every_changed_sheet(before, after, tx, it => it.discards_to_last_accepted())
  kept_restored = tx.keeps_rule("a discard brings back the last accepted figures", is_restored)
  proved require kept_restored
}

// One school's sheet and accepted places, before and after a change, and who made that. It's
// private, so other modules can ask whether a rule holds, but can't read the sheet.
type SheetChange {
  was: Sheet,
  now: Sheet,
  old_offer: Offer?,
  new_offer: Offer?,
  user_id: Text,
  at: Moment,
  is_by_planner: Bool,
  is_by_its_principal: Bool,
  is_sound: Bool,
  is_in_lottery: Bool,  // both before and after
}

// Whether `rule` holds for each school whose sheet or accepted places have changed.
fn every_changed_sheet(before: State, after: State, tx: Tx, rule: fn(SheetChange) -> Bool) -> Bool {
  after.sheets.all_changes(before.sheets, (id, _, _) => rule(SheetChange(before, after, tx, id)))
    and after.offers.all_changes(
      before.offers,
      (id, _, _) => rule(SheetChange(before, after, tx, id)),
    )
}

// A sheet that's handed in or accepted was checked for the grades that its school had then.
pub fn keeps_checked_grades(before: State, after: State, tx: Tx) -> Bool {
  after.schools.all_changes(before.schools, (id, old_school, new_school) => {
    (some(was), some(now)) = (old_school?.profile, new_school?.profile) else return true
    (was.lowest == now.lowest and was.highest == now.highest)
      or SheetChange(before, after, tx, id).stays_with_school()
  })
}

// A close doesn't take a sheet from the planner, unless its school is out of the lottery.
pub fn was_with_planner(before: State, after: State, tx: Tx, id: Str) -> Bool {
  SheetChange(before, after, tx, id).was.stage is :handed_in
}

// Whether a school's new sheet has the figures that are carried from its accepted ones, and no
// more.
pub fn starts_afresh(before: State, after: State, tx: Tx, id: Str) -> Bool {
  school = before.schools.get(id) else return false
  SheetChange { was, now, .. } = SheetChange(before, after, tx, id)
  figures = match (school.is_in_lottery, was.last_accepted()) {
    (true, some(accepted)) =>
      carrying.carried(accepted, school.grades(), before.departures_at(school))
    else => Figures {}
  }

  now == Sheet { figures, is_untouched: true }
}

fn SheetChange.new(before: State, after: State, tx: Tx, id: Str) -> SheetChange {
  reader = private_rows.read_as(id)
  (now, is_by_planner) = (after.sheet(reader), roles.is_planner(tx.role))
  SheetChange {
    was: before.sheet(reader),
    now,
    old_offer: before.offers.get(id),
    new_offer: after.offers.get(id),
    user_id: tx.user_id,
    at: tx.now,
    is_by_planner,
    is_by_its_principal: not is_by_planner
      and before.schools.get(id) is some(school)
      and school.principal_ids.has(tx.user_id),
    is_sound: after.schools.get(id) is some(current)
      and now.figures.grades() == current.grades()
      and now.figures.fault(after.departures_at(current)) is none,
    is_in_lottery: before.schools.get(id)?.is_in_lottery == true
      and after.schools.get(id)?.is_in_lottery == true,
  }
}

// All that anyone else can do is decide. `keeps_last_accepted` covers the rest of the sheet.
fn SheetChange.is_principals_own(self) -> Bool {
  @is_by_its_principal
    or @now == @was
    or (@now.stage is :accepted | :returned
      and @now.figures == @was.figures
      and @now.handed_in_by == @was.handed_in_by
      and @now.is_untouched == @was.is_untouched)
}

fn SheetChange.keeps_handed_in_figures(self) -> Bool {
  @was.stage is not :handed_in or @now.figures == @was.figures
}

fn SheetChange.passes_only_sound_figures(self) -> Bool {
  @now.stage is :draft | :returned or @now == @was or @is_sound
}

fn SheetChange.is_decided_by_a_planner(self) -> Bool {
  match (@was.stage, @now.stage) {
    (:accepted, :accepted) => @now == @was
    (:handed_in, :accepted) => @is_by_planner and @user_id != @was.handed_in_by
    (:draft, :accepted) => @is_by_its_principal and @old_offer is not none  // a discard
    (:returned, :accepted) | (:draft, :returned) => false
    (:handed_in | :accepted, :returned) => @is_by_planner
    (_, :handed_in) => @now == @was or @now.handed_in_by == @user_id
    else => true
  }
}

fn SheetChange.shows_last_accepted(self) -> Bool {
  if @was.stage is :handed_in and @now.stage is :accepted {
    @new_offer is some(offer) and offer.places == @now.figures.places() and offer.accepted_at == @at
  } else {
    @new_offer == @old_offer
  }
}

// The public places are checked against these figures for as long as they're public.
fn SheetChange.keeps_last_accepted(self) -> Bool {
  @now.stage is :accepted
    or @now.before_revision
      == if @was.stage is :accepted { some(@was.figures) } else { @was.before_revision }
}

// A principal can only go back to what a planner has accepted.
fn SheetChange.discards_to_last_accepted(self) -> Bool {
  @was.stage is not :draft or @now.stage is not :accepted or @was.before_revision == @now.figures
}

fn SheetChange.is_frozen_out_of_lottery(self) -> Bool {
  @is_in_lottery or (@now == @was and @new_offer == @old_offer)
}

fn SheetChange.stays_with_school(self) -> Bool {
  @was.stage is :draft | :returned and @now.stage is :draft | :returned
}
