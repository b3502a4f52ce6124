// A line about each sheet that someone may see: all of them for a planner, and their own for a
// principal.
import fields
import time
import server/backend { User }
import ../share/grades { Grade }
import ../share/status { Status }
import ../share/verdict
import ../share/years { Years }
import ./access { Folder }
import ./sheets { Review }
import ./state { State }

// `could_add` is none while the sheet has too many blanks for its limits to be known. `outdated`
// counts the public places that staff are warned have no room.
pub data Summary {
  key id: Text,
  name: Text,
  status: Status,
  proposed: Int,
  could_add: Int?,
  too_many: Int,
  crowded_groups: Int,
  published: Int?,
  outdated: Int,
}

pub Summary is fields.Fields

// One grade's places, added up over the sheets.
pub data GradeTotal { key grade: Grade, proposed: Int = 0, could_add: Int = 0 }

pub data Overview {
  summaries: List<Summary>,
  by_grade: List<GradeTotal>,
  due: time.Date?,
  years: Years,
}

export query all(user: User, db: State) -> Overview {
  claim if succeeds {
    result.summaries.map(it => it.outdated)
      == access.folders(db, user).map(it => outdated_places(db, it))
  }

  folders = access.folders(db, user)
  Overview {
    summaries: folders.map(folder => summary(db, folder)),
    by_grade: grade_totals(folders.map(folder => Review(db, folder))),
    due: db.district.due,
    years: db.years,
  }
}

fn summary(db: State, folder: Folder) -> Summary {
  Review { figures, departures, .. } = Review(db, folder)
  published = db.offers.get(folder.id)?.places
  totals = figures.forecast(departures).map(it => verdict.totals(it))
  Summary {
    id: folder.id,
    name: folder.school.profile.name,
    status: sheets.status_of(db, folder),
    proposed: figures.total_places(),
    could_add: totals?.could_add,
    too_many: totals?.too_many else 0,
    crowded_groups: totals?.crowded_groups else 0,
    published: published.map(lines => lines.sum(line => Int(line.places))),
    outdated: outdated_places(db, folder),
  }
}

// How many of a school's public places its staff are warned have no room.
pub fn outdated_places(db: State, folder: Folder) -> Int {
  Review { figures, departures, .. } = Review(db, folder)
  verdict.outdated_places(
    db.offers.get(folder.id)?.places else [],
    sheets.accepted_forecast(db, folder.school, folder.sheet(db)),
    figures.forecast(departures),
  )
}

// Leaves out the grades that none of the schools has.
fn grade_totals(reviews: [Review]) -> List<GradeTotal> {
  var totals = Map<Grade, GradeTotal>()
  for review in reviews {
    forecast = review.figures.forecast(review.departures)
    for group, entry in review.figures.entries {
      edit total = totals.get_or_insert(entry.grade, GradeTotal { grade: entry.grade })
      total.proposed += entry.places else 0
      if forecast is some(known) and verdict.verdict(known, group) is :could_add(places) {
        total.could_add += places
      }
    }
  }

  totals.values().sorted_by(total => Int(total.grade))
}
