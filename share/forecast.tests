// Each row is a grade's enrollment, capacity, places and departures.
pub fn forecast_of(rows: [(Count, Count, Count, Count)]) -> Forecast {
  var lines = List<Line>()
  for i, (enrolled, capacity, places, departures) in rows {
    lines.push(Line { grade: Grade.all[i], enrolled, capacity, places, departures })
  }

  Forecast { lines }
}

fn limits(forecast: Forecast) -> List<Int> {
  List.filled_by(forecast.lines.size, group => Int(forecast.limit(group)))
}

test "a small room in a later grade limits the grades below it, and not those above" {
  forecast = forecast_of([(20, 50, 0, 2), (25, 50, 0, 3), (28, 30, 0, 1), (10, 60, 0, 9)])
  expect limits(forecast) == [15, 8, 2, 50]
  expect forecast.tightest(0) == 2 and forecast.tightest(3) == 3
}

test "departures free no seats until the year group moves up" {
  expect limits(forecast_of([(28, 30, 0, 10), (30, 30, 0, 10)])) == [2, 0]
}

test "a year group that's already too large can offer nothing, but its sheet is allowed" {
  crowded = forecast_of([(40, 50, 0, 0), (30, 30, 0, 0)])
  expect crowded.spare(0, 1) == -10 and crowded.limit(0) == 0 and crowded.first_over_limit() is none
  expect forecast_of([(40, 50, 1, 0), (30, 30, 0, 0)]).first_over_limit() == some(0)
}

test "more departures than pupils don't make a room larger" {
  expect limits(forecast_of([(2, 30, 0, 5), (0, 10, 0, 0)])) == [10, 10]
}

test "a grade may be filled to its last seat" {
  expect forecast_of([(20, 30, 7, 2), (20, 25, 5, 0)]).first_over_limit() is none
  expect forecast_of([(20, 30, 7, 2), (20, 25, 6, 0)]).first_over_limit() == some(1)
  expect forecast_of([]).first_over_limit() is none
}

type Small = Int where 0 <= it <= 12

// Moves the pupils up a year at a time, and says whether they always have seats.
fn all_have_seats(lines: [Line], newcomers: Int) -> Bool {
  var enrolled: Int = lines[0].enrolled
  for line in lines {
    if enrolled + newcomers > line.capacity { return false }
    for _ in 0..line.departures {
      if enrolled > 0 { enrolled -= 1 }
    }
  }

  true
}

test "the limit is what admitting one child at a time arrives at" (
  rows: List<(Small, Small, Small)>,
) {
  school = rows[..min(rows.size, Grade.all.size)]
  forecast =
    forecast_of(school.map(row => (Count(row.0), Count(row.1), Count(0), Count(row.2 / 3))))
  for group in 0..school.size {
    var admitted = 0
    while all_have_seats(forecast.lines[group..], admitted + 1) { admitted += 1 }
    expect forecast.limit(group) == admitted
  }
}
