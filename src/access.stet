// Who may see and do what. Queries and mutations get their rows from these functions, and don't
// test the user themselves.
import calls
import server/backend { Staff, User }
import server/private_rows { Private, Reader }
import ./roles
import ./school { School }
import ./sheet { Event, Sheet }
import ./state { State }

pub fn school_to_manage(db: State, _: Staff, id: Str) -> School {
  db.schools.get(id) else fail calls.not_found("There's no such school.")
}

// One school's private rows, opened by someone who may see them.
pub check Folder {
  reader: Reader,
  pub readonly id: Text,
  pub readonly school: School,
  pub readonly may_edit: Bool,
}

// This is the only way to a school's private rows. It's none for anyone who may not see them.
pub fn find_folder(db: State, user: User, id: Str) -> Folder? {
  claim (result is not none)
    == (db.schools.row(id) is some(saved)
      and (roles.is_planner(user.role) or saved.principal_ids.has(user.id)))
  claim if result is some(folder) {
    folder.reader.owner == id and folder.id == id and db.schools.row(id) == folder.school
  }

  // Planners never edit a sheet, and its principals always may.
  claim if result is some(folder) { folder.may_edit != roles.is_planner(user.role) }

  school = try db.schools.get(id)
  is_planner = roles.is_planner(user.role)
  if not is_planner and not school.principal_ids.has(user.id) { return none }
  Folder { reader: private_rows.read_as(id), id, school, may_edit: not is_planner }
}

// The folders that someone may see, of the schools that are in the lottery.
pub fn folders(db: State, user: User) -> List<Folder> {
  claim every folder in result {
    folder.reader.owner == folder.id
      and db.schools.row(folder.id) is some(school)
      and school.is_in_lottery
      and (roles.is_planner(user.role) or school.principal_ids.has(user.id))
  }

  claim every (id, school) in db.schools.entries() {
    if school.is_in_lottery and (roles.is_planner(user.role) or school.principal_ids.has(user.id)) {
      any folder in result { folder.id == id }
    }
  }

  db.schools.all()
    .keys()
    .filter_map(id => find_folder(db, user, id))
    .filter(it => it.school.is_in_lottery)
}

pub fn folder(db: State, user: User, id: Str) -> Folder {
  if find_folder(db, user, id) is some(found) { return found }
  if roles.is_planner(user.role) { fail calls.not_found("There's no such school.") }
  fail calls.not_found("That isn't one of your schools.")
}

// A sheet is put away, as it stands, while its school is out of the lottery.
pub fn active_folder(db: State, user: User, id: Str) -> Folder {
  opened = folder(db, user, id)
  if not opened.school.is_in_lottery {
    fail calls.forbidden("{opened.school.profile.name} has been taken out of the lottery.")
  }

  opened
}

pub fn folder_to_edit(db: State, user: User, id: Str) -> Folder {
  opened = active_folder(db, user, id)
  if not opened.may_edit {
    fail calls.forbidden("Only a school's principals can change its sheet.")
  }

  opened
}

pub fn Folder.sheet(self, db: State) -> Sheet { db.sheet(@reader) }

// The newest step is first.
pub fn Folder.history(self, db: State) -> List<Event> {
  db.history.all().under(@id).reversed().values().map(stored => copy @step(stored))
}

pub fn Folder.step(self, stored: Private<Event>) -> read Event {
  from stored

  stored.read(@reader) else panic("a step is owned by the school that it's saved under")
}

// A principal may have become a planner since they handed a sheet in.
pub fn Folder.may_accept(self, user_id: Str, sheet: Sheet) -> Bool {
  not @may_edit and sheet.handed_in_by != user_id
}

// Every folder opens its own school's rows, as `find_folder` claims.
pub spec fn Folder.is_own(self) -> Bool { @reader.owner == @id }
