// How the places that a grade proposes compare with the most it can offer.
import ./forecast { Forecast }

pub type Verdict =
  | too_many(Int)  // how many places have to go
  | crowded(Int)   // It proposes none, but its year group already outgrows a room by this many.
  | full
  | could_add(Int)

pub fn verdict(forecast: Forecast, group: Size) -> Verdict {
  require group < forecast.lines.size

  unused = forecast.limit(group) - forecast.lines[group].places
  spare = forecast.spare(group, forecast.tightest(group))
  if unused < 0 { return :too_many(-unused) }
  if unused > 0 { return :could_add(unused) }
  if spare < 0 { :crowded(-spare) } else { :full }
}

// What a whole sheet adds up to. One grade's unused places can't make up for another's excess.
pub data Totals { limit: Int = 0, could_add: Int = 0, too_many: Int = 0, crowded_groups: Int = 0 }

pub fn totals(forecast: Forecast) -> Totals {
  var sum = Totals {}
  for group in 0..forecast.lines.size {
    sum.limit += forecast.limit(group)
    match verdict(forecast, group) {
      :too_many(places) => sum.too_many += places
      :could_add(places) => sum.could_add += places
      :crowded(_) => sum.crowded_groups += 1
      :full => {}
    }
  }

  sum
}
