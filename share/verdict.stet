// How the places that a grade proposes compare with the most it can offer.
import ./figures { GradePlaces }
import ./forecast { Count, Forecast }

pub type Verdict =
  | too_many(Int)     // how many places have to go
  | crowded(Int)      // It proposes none, but its year group already outgrows a room by this many.
  | nothing_to_offer  // It proposes none, and can offer none.
  | full
  | could_add(Int)

// How many of a year group's pupils, with its new ones, have no seat in a grade. It's below zero if
// seats are left over.
spec fn unseated(forecast: Forecast, group: Size, room: Size) -> Int {
  require group <= room < forecast.lines.size

  forecast.pupils(group, room) - forecast.lines[room].capacity
}

// Whether `pupils` is the most that a year group has without a seat, in any of its grades.
spec fn is_worst(forecast: Forecast, group: Size, pupils: Int) -> Bool {
  (every room in group..forecast.lines.size { unseated(forecast, group, room) <= pupils })
    and any room in group..forecast.lines.size { unseated(forecast, group, room) == pupils }
}

pub fn verdict(forecast: Forecast, group: Size) -> Verdict {
  require group < forecast.lines.size

  // This is worked out from pupils and seats, and not from the limit that the code goes by.
  spec proposed = forecast.lines[group].places
  claim match result {
    :could_add(places) => places > 0 and is_worst(forecast, group, -places)
    :full => proposed > 0 and is_worst(forecast, group, 0)
    :nothing_to_offer => proposed == 0 and is_worst(forecast, group, 0)
    :crowded(pupils) => pupils > 0 and proposed == 0 and is_worst(forecast, group, pupils)
    :too_many(places) if places == proposed => places > 0
      and any room in group..forecast.lines.size { unseated(forecast, group, room) >= places }
    :too_many(places) => 0 < places < proposed and is_worst(forecast, group, places)
  }

  unused = forecast.limit(group) - forecast.lines[group].places
  spare = forecast.spare(group, forecast.tightest(group))
  if unused < 0 { return :too_many(-unused) }
  if unused > 0 { return :could_add(unused) }
  if spare < 0 { return :crowded(-spare) }
  if spare == 0 { :nothing_to_offer } else { :full }
}

// What a whole sheet adds up to. One grade's unused places can't make up for another's excess.
pub data Totals { could_add: Int = 0, too_many: Int = 0, crowded_groups: Int = 0 }

pub fn totals(forecast: Forecast) -> Totals {
  spec groups = range_list(0, forecast.lines.size)
  claim result.could_add
    == groups.sum(group => if verdict(forecast, group) is :could_add(places) { places } else { 0 })
  claim result.too_many
    == groups.sum(group => if verdict(forecast, group) is :too_many(places) { places } else { 0 })
  claim result.crowded_groups == groups.count(group => verdict(forecast, group) is :crowded(_))

  // A sheet is shown as over its limit exactly when a new pupil would be left without a seat.
  claim (result.too_many == 0) == forecast.seats_every_new_pupil()

  var sum = Totals {}
  for group in 0..forecast.lines.size {
    match verdict(forecast, group) {
      :too_many(places) => sum.too_many += places
      :could_add(places) => sum.could_add += places
      :crowded(_) => sum.crowded_groups += 1
      :nothing_to_offer | :full => {}
    }
  }

  sum
}

// The staff's warning, which reads "No room for 4 public places". A public place is outdated if it
// has no seat by the `accepted` figures or by the `latest`, so a draft can add to the count but
// can't hide it. The places that visitors see as in doubt go by the accepted figures alone.
pub fn outdated_places(published: [GradePlaces], accepted: Forecast?, latest: Forecast?) -> Int {
  // One grade's spare room can't make up for another's lack of it.
  claim result == published.sum(offered => outdated_by_either(offered, accepted, latest))

  // With no warning, every child who's given a public place has a seat up to the last grade.
  claim if result == 0 and accepted is some(known) { seats_all(known, published) }
  claim if result == 0 and latest is some(known) { seats_all(known, published) }

  published.sum(offered => outdated_by_either(offered, accepted, latest))
}

spec fn seats_all(forecast: Forecast, published: [GradePlaces]) -> Bool {
  every offered in published {
    offered.places == 0 or any group, line in forecast.lines {
      line.grade == offered.grade and every room in group..forecast.lines.size {
        forecast.staying(group, room) + offered.places <= forecast.lines[room].capacity
      }
    }
  }
}

fn outdated_by_either(offered: GradePlaces, first: Forecast?, second: Forecast?) -> Count {
  // A place that fits neither is counted once.
  claim result == 0
    or (first is some(one) and result == seatless_places(one, offered))
    or (second is some(other) and result == seatless_places(other, offered))
  claim if first is some(known) { result >= seatless_places(known, offered) }
  claim if second is some(known) { result >= seatless_places(known, offered) }

  max(
    first.map(it => seatless_places(it, offered)) else 0,
    second.map(it => seatless_places(it, offered)) else 0,
  )
}

// How many of a grade's public places have no seat in one forecast. The staff's warning and the
// places in doubt are both counted with this.
pub fn seatless_places(forecast: Forecast, offered: GradePlaces) -> Count {
  // What's left is as many of the places as the grade can offer, or none if the grade has gone.
  claim if forecast.lines.any(line => line.grade == offered.grade) {
    any group, line in forecast.lines {
      line.grade == offered.grade
        and offered.places - result == min(offered.places, forecast.limit(group))
    }
  } else {
    result == offered.places
  }

  group = forecast.lines.find_where(line => line.grade == offered.grade) else return offered.places
  max(0, offered.places - forecast.limit(group))
}
