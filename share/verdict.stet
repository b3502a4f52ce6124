// How the places that a grade proposes compare with the most it can offer.
import ./figures { GradePlaces }
import ./forecast { Forecast }

pub type Verdict =
  | too_many(Int)  // how many places have to go
  | crowded(Int)   // It proposes none, but its year group already outgrows a room by this many.
  | full
  | could_add(Int)

pub fn verdict(forecast: Forecast, group: Size) -> Verdict {
  require group < forecast.lines.size

  unused = forecast.limit(group) - forecast.lines[group].places
  spare = forecast.spare(group, forecast.tightest(group))
  if unused < 0 { return :too_many(-unused) }
  if unused > 0 { return :could_add(unused) }
  if spare < 0 { :crowded(-spare) } else { :full }
}

// What a whole sheet adds up to. One grade's unused places can't make up for another's excess.
pub data Totals { could_add: Int = 0, too_many: Int = 0, crowded_groups: Int = 0 }

pub fn totals(forecast: Forecast) -> Totals {
  var sum = Totals {}
  for group in 0..forecast.lines.size {
    match verdict(forecast, group) {
      :too_many(places) => sum.too_many += places
      :could_add(places) => sum.could_add += places
      :crowded(_) => sum.crowded_groups += 1
      :full => {}
    }
  }

  sum
}

// How many of the places that visitors see no longer fit. They stay public during a revision, even
// if its figures, or new departures, show that there's less room than was thought.
pub fn outdated_places(forecast: Forecast, published: [GradePlaces]) -> Int {
  published.sum(offered => {
    group = forecast.lines.find_where(line => line.grade == offered.grade)
    limit = group.map(it => Int(forecast.limit(it))) else 0
    max(0, offered.places - limit)
  })
}
