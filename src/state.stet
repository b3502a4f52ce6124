// What the server saves, and the rules that it follows. Rows are held in memory, and each change is
// synced to a log on disk before the reply is sent.
import calls
import time
import server/members
import server/private_rows { Private, Reader }
import server/saved_state
import server/store
import ../share/departures { Departures }
import ../share/figures { Figures }
import ../share/names { name_key }
import ../share/years { Years }
import ./history_rules
import ./places { PublicSchool }
import ./roles
import ./roles { Role }
import ./school { School }
import ./school_rules
import ./sheet { Event, Offer, Sheet, Step }
import ./sheet_rules
import ./year_rules

// A form shows the message that follows each `where`.
pub type UserName = Text
  where not it.is_blank() and it.char_count() <= 100, "Enter a name of up to 100 characters."

pub data District { departures: Departures = Departures.zero(), due: time.Date? = none }

// Just what visitors were being sent when a year closed.
pub data ClosedYear { schools: List<PublicSchool> }

pub type State {
  pub district: District = District {},
  pub years: Years = Years {},
  // By user id. Show these to others, and not email addresses.
  pub names: store.Table<Text, UserName> = store.Table(),
  pub schools: store.Table<Text, School> = store.Table(),  // by id
  pub offers: store.Table<Text, Offer> = store.Table(),    // by school
  pub closed_years: store.Table<Int, ClosedYear> = store.Table(),

  // Each of these rows is owned by the school that its key begins with.
  pub sheets: store.Table<Text, Private<Sheet>> = store.Table(),
  pub history: store.Table<(Text, Text), Private<Event>> = store.Table(),
}

pub State is store.Tables

// A school that hasn't begun has a blank draft.
pub fn State.sheet(self, reader: Reader) -> Sheet {
  claim if @sheets.row(reader.owner) is some(saved) {
    saved.read(reader) is some(own) and identical(own, result)
  }

  claim if @sheets.row(reader.owner) is none { identical(result, Sheet {}) }

  stored = @sheets.get(reader.owner) else return Sheet {}
  stored.read(reader) else panic("a sheet is owned by the school that it's saved under")
}

// A school's last accepted figures, for claims. Unlike `sheet`, this can't panic.
pub spec fn State.accepted_figures(self, school_id: Str) -> Figures? {
  sheet = try @sheets.row(school_id)?.read(private_rows.read_as(school_id))
  sheet.last_accepted()
}

pub fn State.put_sheet(edit self, school_id: Str, take sheet: Sheet) {
  @sheets.put(school_id, Private(school_id, sheet))
}

// Adds a step to a sheet's history.
pub fn State.record(
  edit self,
  edit tx: saved_state.Tx,
  school_id: Str,
  step: Step,
  figures: Figures,
  note: Str = "",
) {
  event = Event {
    step,
    by_id: tx.user_id,
    at: tx.now,
    places: figures.total_places(),
    note,
    closes: @years.closes,
  }

  @history.insert((school_id, tx.new_id()), Private(school_id, event))
}

// Refuses a request from a screen that hasn't shown the latest close. A mutation's `closes_shown`
// is how many years had closed on the caller's screen. The year's name wouldn't do, since a
// corrected one can give two years the same.
//
// The mutations that are older than the years default it to 0, so that a tab from a build with no
// years goes on working until the first close. `discard` came later, so every tab that can call it
// sends the number, and it has no default. Nor does a new mutation need one.
pub fn State.check_close_shown(self, closes_shown: Int) {
  claim fails == (closes_shown != @years.closes)

  if closes_shown != @years.closes {
    fail calls.invalid("The year has closed since this screen showed it, so nothing was changed.")
  }
}

pub fn State.departures_at(self, school: School) -> Departures {
  claim if school.own_departures is some(own) { result == own }
  claim if school.own_departures is none { result == @district.departures }

  school.own_departures else @district.departures
}

pub fn State.has_namesake(self, school_id: Str, name: Str) -> Bool {
  claim result == any id: Text {
    id != school_id
      and @schools.row(id) is some(other)
      and name_key(other.profile.name) == name_key(name)
  }

  key = name_key(name)
  @schools.all()
    .to_list()
    .any(((id, other)) => id != school_id and name_key(other.profile.name) == key)
}

pub const database = saved_state.Database<State>.new()

// Users sign in with an email address that they've shown is theirs. Their session is in a cookie.
pub const store_options: saved_state.Options = saved_state.Options {
  members: members.Options {
    token_transport: :cookie,
    names: :confirmed_emails,
    // So that an admin who leaves can be removed by another.
    top_role: Role.admin.rank(),
  },
}

pub State is saved_state.Stored {
  keeps_members = true
  keeps_jobs = true
  staff_role = Role.planner.rank()  // The lowest rank for an export that takes `Staff`.

  // This runs after every change, whichever mutation made it. If a rule is broken, nothing is
  // saved. Each `proved require`, here and in each `enforce`, has `stet prove` show that no
  // mutation can break the rule above it. That only reaches an `enforce` while there's such a line
  // here too.
  fn rules(before: State, after: State, edit tx: saved_state.Tx) {
    // A new table won't compile until it's listed here, as a reminder to give it rules.
    State {
      names,
      district,
      schools: _,
      years: _,
      closed_years: _,
      sheets: _,
      offers: _,
      history: _,
    } = after

    is_planner = roles.is_planner(tx.role)

    only_own_name = names.all_changes(before.names, (member_id, _, _) => member_id == tx.user_id)
    tx.guard_rule("only a planner can set someone else's name", only_own_name or is_planner)

    kept_district = tx.keeps_rule(
      "only a planner changes the district's settings",
      is_planner or district == before.district,
    )
    proved require kept_district

    school_rules.enforce(before, after, edit tx)
    year_rules.enforce(before, after, edit tx)
    sheet_rules.enforce(before, after, edit tx)
    history_rules.enforce(before, after, edit tx)
  }
}
