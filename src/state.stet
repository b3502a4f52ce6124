// What the server saves, and the rules that it follows. Rows are held in memory, and each change is
// synced to a log on disk before the reply is sent.
import calls
import time
import server/members
import server/private_rows { Private, Reader }
import server/saved_state
import server/store
import ../share/departures { Departures }
import ../share/figures { Figures }
import ../share/names { name_key }
import ../share/years { Years }
import ./history_rules
import ./places { PublicSchool }
import ./roles
import ./roles { Role }
import ./school { School, regrades_with_chosen_departures }
import ./sheet { Event, Offer, Sheet, Step }
import ./sheet_rules { every_changed_sheet }
import ./year_rules

// A form shows the message that follows each `where`.
pub type UserName = Text
  where not it.is_blank() and it.char_count() <= 100, "Enter a name of up to 100 characters."

pub data District { departures: Departures = Departures.zero(), due: time.Date? = none }

// Just what visitors were being sent when a year closed.
pub data ClosedYear { schools: List<PublicSchool> }

pub type State {
  pub district: District = District {},
  pub years: Years = Years {},
  // By user id. Show these to others, and not email addresses.
  pub names: store.Table<Text, UserName> = store.Table(),
  pub schools: store.Table<Text, School> = store.Table(),  // by id
  pub offers: store.Table<Text, Offer> = store.Table(),    // by school
  pub closed_years: store.Table<Int, ClosedYear> = store.Table(),

  // Each of these rows is owned by the school that its key begins with.
  pub sheets: store.Table<Text, Private<Sheet>> = store.Table(),
  pub history: store.Table<(Text, Text), Private<Event>> = store.Table(),
}

pub State is store.Tables

// A school that hasn't begun has a blank draft.
pub fn State.sheet(self, reader: Reader) -> Sheet {
  claim if @sheets.row(reader.owner) is some(saved) {
    saved.read(reader) is some(own) and identical(own, result)
  }

  claim if @sheets.row(reader.owner) is none { identical(result, Sheet {}) }

  stored = @sheets.get(reader.owner) else return Sheet {}
  stored.read(reader) else panic("a sheet is owned by the school that it's saved under")
}

// A school's last accepted figures, for claims. Unlike `sheet`, this can't panic.
pub spec fn State.accepted_figures(self, school_id: Str) -> Figures? {
  sheet = try @sheets.row(school_id)?.read(private_rows.read_as(school_id))
  sheet.last_accepted()
}

pub fn State.put_sheet(edit self, school_id: Str, take sheet: Sheet) {
  @sheets.put(school_id, Private(school_id, sheet))
}

// Adds a step to a sheet's history.
pub fn State.record(
  edit self,
  edit tx: saved_state.Tx,
  school_id: Str,
  step: Step,
  figures: Figures,
  note: Str = "",
) {
  event = Event {
    step,
    by_id: tx.user_id,
    at: tx.now,
    places: figures.total_places(),
    note,
    closes: @years.closes,
  }

  @history.insert((school_id, tx.new_id()), Private(school_id, event))
}

// Refuses a request from a screen that hasn't shown the latest close. A mutation's `closes_shown`
// is how many years had closed on the caller's screen. The year's name wouldn't do, since a
// corrected one can give two years the same.
//
// The mutations that are older than the years default it to 0, so that a tab from a build with no
// years goes on working until the first close. `discard` came later, so every tab that can call it
// sends the number, and it has no default. Nor does a new mutation need one.
pub fn State.check_close_shown(self, closes_shown: Int) {
  claim fails == (closes_shown != @years.closes)

  if closes_shown != @years.closes {
    fail calls.invalid("The year has closed since this screen showed it, so nothing was changed.")
  }
}

pub fn State.departures_at(self, school: School) -> Departures {
  claim if school.own_departures is some(own) { result == own }
  claim if school.own_departures is none { result == @district.departures }

  school.own_departures else @district.departures
}

pub fn State.has_namesake(self, school_id: Str, name: Str) -> Bool {
  claim result == any id: Text {
    id != school_id
      and @schools.row(id) is some(other)
      and name_key(other.profile.name) == name_key(name)
  }

  key = name_key(name)
  @schools.all()
    .to_list()
    .any(((id, other)) => id != school_id and name_key(other.profile.name) == key)
}

pub const database = saved_state.Database<State>.new()

// Users sign in with an email address that they've shown is theirs. Their session is in a cookie.
pub const store_options: saved_state.Options = saved_state.Options {
  members: members.Options {
    token_transport: :cookie,
    names: :confirmed_emails,
    // So that an admin who leaves can be removed by another.
    top_role: Role.admin.rank(),
  },
}

pub State is saved_state.Stored {
  keeps_members = true
  keeps_jobs = true
  staff_role = Role.planner.rank()  // The lowest rank for an export that takes `Staff`.

  // This runs after every change. If a rule is broken, nothing is saved. Each `proved require` has
  // `stet prove` show that no mutation can break the rule above it.
  fn rules(before: State, after: State, edit tx: saved_state.Tx) {
    State { district, years, names, schools, history, closed_years, offers: _, sheets: _ } = after
    (is_planner, is_closing) = (roles.is_planner(tx.role), year_rules.is_closing(before, after))

    only_own_name = names.all_changes(before.names, (member_id, _, _) => member_id == tx.user_id)
    tx.guard_rule("only a planner can set someone else's name", only_own_name or is_planner)

    has_same_schools = schools.all_changes(before.schools, (_, _, _) => false)
    kept_schools = tx.keeps_rule("only a planner changes a school", is_planner or has_same_schools)
    proved require kept_schools

    has_every_school = schools.all_changes(before.schools, (_, _, school) => school is not none)
    kept_every_school = tx.keeps_rule("a school is never deleted", has_every_school)
    proved require kept_every_school

    has_own_names = schools.all_changes(before.schools, (id, was, school) => {
      name = school?.profile.name else return true
      was?.profile.name == name or not after.has_namesake(id, name)
    })

    kept_own_names = tx.keeps_rule("no two schools have the same name", has_own_names)
    proved require kept_own_names

    has_checked_grades = sheet_rules.keeps_checked_grades(before, after, tx)
    kept_grades = tx.keeps_rule(
      "grades don't change under a sheet that's handed in or accepted",
      has_checked_grades,
    )
    proved require kept_grades

    has_chosen_departures = schools.all_changes(before.schools, (_, old_school, new_school) => {
      (some(was), some(now)) = (old_school, new_school) else return true
      regrades_with_chosen_departures(was, now, district.departures)
    })

    kept_departures = tx.keeps_rule(
      "a gained step starts at the district's number, and the others keep theirs",
      has_chosen_departures,
    )
    proved require kept_departures

    kept_district = tx.keeps_rule(
      "only a planner changes the district's settings",
      is_planner or district == before.district,
    )
    proved require kept_district

    kept_years =
      tx.keeps_rule("only a planner names or closes a year", is_planner or years == before.years)
    proved require kept_years

    kept_name = tx.keeps_rule(
      "the first year's name is fixed once it closes",
      years.first == before.years.first or years.closes == 0,
    )
    proved require kept_name

    is_ready = not is_closing or year_rules.was_ready(before, after, tx)
    kept_ready = tx.keeps_rule("years close one at a time, and only when they're ready", is_ready)
    proved require kept_ready

    are_records_fixed = closed_years.all_old_rows(before.closed_years, _ => false)
    kept_records = tx.keeps_rule("a closed year never changes", are_records_fixed)
    proved require kept_records

    is_record_true = year_rules.records_what_visitors_saw(before, after)
    kept_record_true = tx.keeps_rule("a close records just what visitors saw", is_record_true)
    proved require kept_record_true

    is_cleared = not is_closing or year_rules.clears_places_and_due_date(before, after)
    kept_cleared =
      tx.keeps_rule("a new year has the same schools, and no places or due date", is_cleared)
    proved require kept_cleared

    // With the rule above and the last one, this stands in for each rule that lets a close off.
    is_carried = not is_closing or year_rules.starts_every_sheet_afresh(before, after, tx)
    kept_carried = tx.keeps_rule("a new year's sheets start from accepted figures", is_carried)
    proved require kept_carried

    only_own_sheets =
      is_closing or every_changed_sheet(before, after, tx, it => it.is_principals_own())
    kept_own_sheets = tx.keeps_rule("only a school's principals edit its sheet", only_own_sheets)
    proved require kept_own_sheets

    is_locked =
      is_closing or every_changed_sheet(before, after, tx, it => it.keeps_handed_in_figures())
    kept_locked = tx.keeps_rule("figures don't change while they're with the planner", is_locked)
    proved require kept_locked

    is_frozen =
      is_closing or every_changed_sheet(before, after, tx, it => it.is_frozen_out_of_lottery())
    kept_frozen =
      tx.keeps_rule("a sheet is frozen while its school is out of the lottery", is_frozen)
    proved require kept_frozen

    is_sound = every_changed_sheet(before, after, tx, it => it.passes_only_sound_figures())
    kept_sound = tx.keeps_rule("no sheet passes with a blank or too many places", is_sound)
    proved require kept_sound

    is_decided = every_changed_sheet(before, after, tx, it => it.is_decided_by_a_planner())
    kept_decided =
      tx.keeps_rule("only a planner decides, and never accepts their own sheet", is_decided)
    proved require kept_decided

    is_published =
      is_closing or every_changed_sheet(before, after, tx, it => it.shows_last_accepted())
    kept_published = tx.keeps_rule("visitors see the places that were last accepted", is_published)
    proved require kept_published

    has_accepted =
      is_closing or every_changed_sheet(before, after, tx, it => it.keeps_last_accepted())
    kept_accepted = tx.keeps_rule("a revision keeps the last accepted figures", has_accepted)
    proved require kept_accepted

    is_restored = every_changed_sheet(before, after, tx, it => it.discards_to_last_accepted())
    kept_restored = tx.keeps_rule("a discard brings back the last accepted figures", is_restored)
    proved require kept_restored

    is_history_fixed = history.all_old_rows(before.history, _ => false)
    kept_history = tx.keeps_rule("a sheet's history is never rewritten", is_history_fixed)
    proved require kept_history

    is_recorded = history_rules.records_each_new_stage(before, after)
    kept_recorded = tx.keeps_rule("each change of stage adds one step to the history", is_recorded)
    proved require kept_recorded

    are_steps_true = is_closing or history_rules.adds_only_true_steps(before, after, tx)
    kept_steps_true = tx.keeps_rule("a step tells who did what, and when", are_steps_true)
    proved require kept_steps_true

    are_steps_dated = history_rules.adds_steps_to_their_year(before, after, tx)
    kept_dated =
      tx.keeps_rule("a step is in its year, and a close's tells who closed it", are_steps_dated)
    proved require kept_dated
  }
}
