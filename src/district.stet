// What the district sets for every school: the expected departures and the date that sheets are
// due.
import calls { Edit }
import time
import server/backend { Staff }
import ../share/departures { Departures }
import ./state { District, State }

pub data Settings { departures: Departures, due: time.Date? }

fn Settings.new(saved: District) -> Settings {
  Settings { departures: saved.departures, due: saved.due }
}

export query settings(_: Staff, db: State) -> Settings { Settings(db.district) }

export mutation save(_: Staff, edit db: State, change: Edit<Settings>) -> Settings {
  Settings { departures, due } = change.over(Settings(db.district))
  db.district = District { departures, due }
  Settings(db.district)
}
