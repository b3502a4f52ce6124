// A small city with a sheet at every stage, for walking through the page and for screenshots.
import test_tabs { css, open_tab }
import time
import server/scenarios
import ../share/departures { Departures }
import ../share/figures { Figures }
import ../share/forecast { Count }
import ../share/grades { Grade }
import ../share/samples { at_every_step, from_kindergarten }
import ../share/status { Status }
import ./main { play }
import ./school { Profile }
import ./testing/cast { Cast }
import ./testing/clients { invited, signed_in }
import ./testing/planning { set_district_departures, set_due }
import ./testing/sample_schools { blank_oak }

const city_schools: [(Str, Str, Grade, Grade, Status)] = [
  ("Alder Street Elementary", "Northside", :kindergarten, :grade_5, :draft),
  ("Harbor View K–8 Academy", "Harborfront", :pre_k, :grade_8, :handed_in),
  ("Maya Angelou Middle School", "Eastgate", :grade_6, :grade_8, :returned),
  ("Lincoln Park High School", "Lincoln Park", :grade_9, :grade_12, :accepted),
  ("César Chávez Bilingual School", "Eastgate", :pre_k, :grade_5, :revising),
  ("Riverside School of Arts and Sciences", "Harborfront", :pre_k, :grade_12, :accepted),
  ("Foundry Road Elementary", "Northside", :kindergarten, :grade_5, :accepted),
  ("Orchard Early Learning Center", "Lincoln Park", :pre_k, :grade_1, :not_started),
]

// Gives a Cast for each school, all with the same planner and principal.
pub fn city() -> List<Cast> {
  (planner, ann) = (signed_in("admin"), invited("ann"))
  departures = Departures { by_grade: [2, 3, 2, 2, 1, 2, 4, 2, 2, 5, 4, 3, 3, 0] }
  set_district_departures(planner, departures)
  set_due(planner, time.Date.of(2027, 3, 19))

  var casts = List<Cast>()
  for seed, (name, neighborhood, lowest, highest, status) in city_schools {
    cast = Cast(planner, ann, Profile { name, neighborhood, lowest, highest })
    bring_to(cast, status, likely_figures(cast, seed))
    casts.push(cast)
  }

  casts
}

fn likely_figures(cast: Cast, seed: Int) -> Figures {
  var figures = cast.sheet().figures
  for i, edit entry in figures.entries {
    seats = 48 + 12 * (seed % 4) + 2 * ((i * 5 + seed) % 4)
    entry.capacity = Count(seats)
    entry.enrolled = Count(if i == 0 { 18 + seed } else { seats - (i * 7 + seed * 3) % 13 + 1 })
  }

  forecast = figures.forecast(cast.sheet().departures) else panic("nothing is blank")
  for i, edit entry in figures.entries { entry.places = Count(max(0, forecast.limit(i) - i % 3)) }
  figures
}

fn bring_to(cast: Cast, status: Status, figures: Figures) {
  if status is :not_started { return }
  if status is not :draft { cast.hand_in(figures) }
  if status is :accepted | :revising { cast.accept() }
  if status is :returned {
    cast.send_back("The annex closes in June. Please take it out of Grade 7.")
  }

  if status is :draft | :revising {
    var raised = copy figures
    raised.entries[1].places = 14
    cast.save_draft(raised)
  }
}

test "no screen is wider than a phone" with scenarios, test_tabs {
  set_time_limit(3m)
  play(() => {
    widest = copy city()[5]
    tab = widest.planner.open_tab("/")
    tab.resize(390, 800)
    id = widest.school_id
    for address in [
      "/",
      "/sheets",
      "/sheets/{id}",
      "/schools",
      "/schools/{id}",
      "/district",
      "/people",
    ] {
      tab.visit(address)
      expect not tab.overflows_horizontally(css("html"))
    }
  })
}

test "the last accepted figures fit a small phone, however large they are"
    with scenarios, test_tabs {
  set_time_limit(3m)
  play(() => {
    cast = blank_oak()
    cast.publish(from_kindergarten([(9_999, 9_999, 0), (1_000, 9_999, 8_999), (0, 9_999, 9_999)]))
    cast.send_back()
    for person in [cast.principal, cast.planner] {
      tab = cast.sheet_tab(person)
      tab.resize(320, 640)
      cells = tab.bounding_boxes(css(".last-accepted td"))
      expect cells.size == 12 and cells.all(cell => 0.0 <= cell.x and cell.x + cell.width <= 320.0)
      expect not tab.overflows_horizontally(css("html"))
    }
  })
}

test "on a wide screen, each grade lines up from school to school" with scenarios, test_tabs {
  set_time_limit(3m)
  play(() => {
    // This puts some places in doubt, whose marks mustn't push the later grades along.
    set_district_departures(city()[0].planner, at_every_step(0))
    tab = open_tab("/")
    expect tab.count(css(".in-doubt")) > 0
    for width in [1024, 1280, 1920] {
      tab.resize(width, 900)
      (labels, boxes) =
        (tab.texts(css(".grade-strip dt")), tab.bounding_boxes(css(".grade-strip > div")))
      for i, label in labels {
        for j, other in labels {
          expect (label == other) == ((boxes[i].x - boxes[j].x).abs() < 1.0)
        }
      }

      expect tab.bounding_boxes(css("td")).all(cell => cell.x + cell.width < F64(width))
    }
  })
}

test "nothing that a planner, a principal or a visitor presses breaks the page"
    with scenarios, test_tabs {
  set_time_limit(3m)
  play(() => {
    casts = city()
    (draft, handed_in) = ("/sheets/{casts[0].school_id}", "/sheets/{casts[1].school_id}")
    for tab in [
      casts[0].principal.open_tab(draft),
      casts[0].planner.open_tab(handed_in),
      open_tab("/"),
    ] {
      tab.run_random_steps(80)
    }
  })
}
