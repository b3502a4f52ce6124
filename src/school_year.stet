// Naming the open year.
import calls { Edit }
import server/backend { Staff }
import ../share/years { FirstYear, Years }
import ./state { State }

export query current(_: Staff, db: State) -> Years { db.years }

export mutation set_name(_: Staff, edit db: State, change: Edit<FirstYear?>) -> FirstYear? {
  db.years.first =
    change.over(db.years.first) else fail calls.invalid("Enter a year from 2000 to 2100.")
  db.years.first
}
