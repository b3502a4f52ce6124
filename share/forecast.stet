// Moves each year group up through a school, and works out how many new pupils it has room for.
// The page and the server both use this, so a principal sees the limits that the server holds to.
import ./grades { Grade }

pub type Count = Int where 0 <= it <= 9_999, "Enter a whole number from 0 to 9,999."

// One grade of a school. `departures` is how many pupils are expected to leave a year group between
// this grade and the next.
pub data Line { grade: Grade, enrolled: Count, capacity: Count, places: Count, departures: Count }

// A school's grades, from the youngest to the oldest. The methods take positions in `lines`:
// `group` is where a year group starts, and `room` is that grade or a later one.
pub data Forecast { lines: List<Line> }

// How many of a year group's enrolled pupils are expected to reach a grade.
pub fn Forecast.staying(self, group: Size, room: Size) -> Count {
  require group <= room < @lines.size
  claim result == max(0, @lines[group].enrolled - @lines[group..room].sum(line => line.departures))

  var pupils = @lines[group].enrolled
  for line in @lines[group..room] { pupils = max(0, pupils - line.departures) }
  pupils
}

// A year group's size in a grade, with its new pupils. None of those is expected to leave, so that
// no child is given a place on the chance that they won't need it.
pub fn Forecast.pupils(self, group: Size, room: Size) -> Int {
  require group <= room < @lines.size
  claim result - @lines[group].places == @staying(group, room)

  @staying(group, room) + @lines[group].places
}

// The seats that a year group leaves empty in a grade, before any new pupils join it. This is below
// zero if the group is already too large.
pub fn Forecast.spare(self, group: Size, room: Size) -> Int {
  require group <= room < @lines.size
  claim @staying(group, room) + result == @lines[room].capacity

  @lines[room].capacity - @staying(group, room)
}

// The grade in which a year group has the fewest spare seats, or the earliest of several.
pub fn Forecast.tightest(self, group: Size) -> Size {
  require group < @lines.size
  claim group <= result < @lines.size
  claim every room in group..@lines.size { @spare(group, result) <= @spare(group, room) }
  claim every room in group..result { @spare(group, result) < @spare(group, room) }

  var tightest = group
  for room in group..@lines.size {
    if @spare(group, room) < @spare(group, tightest) { tightest = room }
  }

  tightest
}

// The most new places that a grade can offer.
pub fn Forecast.limit(self, group: Size) -> Count {
  require group < @lines.size

  // It's the smallest spare capacity that the year group meets, but never below zero.
  claim every room in group..@lines.size { result <= max(0, @spare(group, room)) }
  claim any room in group..@lines.size { result == max(0, @spare(group, room)) }

  max(0, @spare(group, @tightest(group)))
}

// The first grade that proposes more places than it can offer.
pub fn Forecast.first_over_limit(self) -> Size? {
  claim if result is some(group) { group < @lines.size and @lines[group].places > @limit(group) }
  claim (result is none) == @seats_every_new_pupil()

  for group, line in @lines {
    if line.places > @limit(group) { return group }
  }

  none
}

// What a family relies on: a year group that takes new pupils never outgrows a room. The claim
// above says that the limits refuse every sheet that would break this, and no other.
pub spec fn Forecast.seats_every_new_pupil(self) -> Bool {
  every group in 0..@lines.size {
    every room in group..@lines.size {
      @lines[group].places == 0 or @pupils(group, room) <= @lines[room].capacity
    }
  }
}
