// What the district sets for every school: the expected departures and the date that sheets are
// due.
import calls { Edit }
import time
import server/backend { Staff }
import ../share/departures { DepartureRows, Departures }
import ./state { District, State }

pub data Settings { departures: DepartureRows, due: time.Date? }

fn Settings.new(saved: District) -> Settings {
  Settings { departures: saved.departures.rows(), due: saved.due }
}

export query settings(_: Staff, db: State) -> Settings { Settings(db.district) }

// A due date belongs to its year, so this is refused from a screen that has missed a close.
export mutation save(
  _: Staff,
  edit db: State,
  change: Edit<Settings>,
  closes_shown: Int = 0,
) -> Settings {
  claim if succeeds { closes_shown == (old db).years.closes }

  db.check_close_shown(closes_shown)
  Settings { departures, due } = change.over(Settings(db.district))
  db.district = District { departures: Departures.of_rows(departures), due }
  Settings(db.district)
}
