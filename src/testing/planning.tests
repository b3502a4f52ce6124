// What a planner sets up. Each change is sent as from a screen that's up to date.
import calls { Edit }
import time
import server/scenarios { TestClient }
import ../../share/departures { Departures }
import ../../share/grades { Grade }
import ../../share/years { FirstYear }
import ../district { Settings }
import ../school { Profile }
import ../school_year
import ../schools { SchoolDepartures }

// Most of the tests' schools go from kindergarten to grade 2.
pub fn usual_profile(name: Str) -> Profile {
  Profile { name, neighborhood: "Northside", highest: :grade_2 }
}

// Adds one with no principal, and returns its id.
pub fn add_school(planner: TestClient, name: Str) -> Text {
  planner.send(Server.schools.add(usual_profile(name)))
}

pub fn regrade(planner: TestClient, id: Str, lowest: Grade, highest: Grade) {
  saved = planner.send(Server.schools.settings(id)).profile
  change = Edit.of(saved, Profile { ..saved, lowest, highest })
  _ = planner.send(Server.schools.set_profile(id, change))
}

pub fn set_district_departures(planner: TestClient, expected: Departures) {
  change_district(planner, saved => Settings { ..saved, departures: expected.rows() })
}

// With none, the school goes back to the district's.
pub fn set_own_departures(planner: TestClient, id: Str, own: Departures?) {
  saved = planner.send(Server.schools.settings(id)).departures
  changed = SchoolDepartures { are_own: own is not none, rows: own?.rows() else saved.rows }
  _ = planner.send(Server.schools.set_departures(id, Edit.of(saved, changed)))
}

pub fn set_due(planner: TestClient, due: time.Date?) {
  change_district(planner, saved => Settings { ..saved, due })
}

fn change_district(planner: TestClient, changed: fn(Settings) -> Settings) {
  saved = planner.send(Server.district.settings())
  closes = planner.send(Server.school_year.current()).years.closes
  _ = planner.send(Server.district.save(Edit.of(saved, changed(saved)), closes_shown: closes))
}

pub fn name_year(planner: TestClient, first: FirstYear) {
  saved = planner.send(Server.school_year.current()).years.first
  _ = planner.send(Server.school_year.set_name(Edit.of(saved, some(first))))
}
