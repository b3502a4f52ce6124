import test_tabs
import time
import server/scenarios { TestClient, wait }
import ../share/departures { Departures }
import ../share/forecast { Count }
import ../share/grades { Grade }
import ./account { joined, signed_in }
import ./decisions { returning }
import ./main { play }
import ./schools { add_school, regrade }
import ./sheets { Cast, from_kindergarten }
import ./school_year

with scenarios

fn save_settings(planner: TestClient, change: Edit<Settings>) {
  closes = planner.send(Server.school_year.current()).years.closes
  _ = planner.send(Server.district.save(change, closes_shown: closes))
}

// Sets how many pupils leave after kindergarten, and how many after grade 1.
pub fn set_departures(planner: TestClient, first: Count, second: Count) {
  saved = planner.send(Server.district.settings())
  var changed = copy saved
  changed.departures.by_grade[1] = first
  changed.departures.by_grade[2] = second
  save_settings(planner, Edit.of(saved, changed))
}

fn at_every_step(leaving: Count) -> Departures {
  Departures { by_grade: List.filled(Grade.all.size, leaving) }
}

pub fn set_all_departures(planner: TestClient, leaving: Count) {
  saved = planner.send(Server.district.settings())
  changed = Settings { ..saved, departures: at_every_step(leaving) }
  save_settings(planner, Edit.of(saved, changed))
}

// Gives a school its own number after kindergarten. As on its screen, the rest are the district's.
pub fn set_own_departures(planner: TestClient, id: Str, first: Count) {
  saved = planner.send(Server.schools.settings(id)).own_departures
  var own = planner.send(Server.district.settings()).departures
  own.by_grade[1] = first
  _ = planner.send(Server.schools.set_departures(id, Edit.of(saved, some(own))))
}

test "a planner sets the departures and the due date" with test_tabs {
  play(() => {
    admin = signed_in("admin")
    tab = admin.open_tab("/district")
    tab.type("Departures after Kindergarten", "-1")
    tab.type("Sheets are due on", "2027-03-15")
    tab.click("Save")
    expect tab.is_visible("Enter a whole number from 0 to 9,999.")
    tab.type("Departures after Kindergarten", "3")
    tab.click("Save")

    saved = admin.send(Server.district.settings())
    expect saved.departures.by_grade == [0, 3, 0, 0, 0, 0, 0, 0, 0, 0, 0, 0, 0, 0]
    expect saved.due == time.Date.of(2027, 3, 15)
  })
}

test "a school's own departures start from the district's, and can be dropped" with test_tabs {
  play(() => {
    admin = signed_in("admin")
    set_departures(admin, 2, 3)
    oak = add_school(admin, "Oak")
    tab = admin.open_tab("/schools/{oak}")
    tab.click("This school has its own numbers")
    tab.type("Departures after Grade 1", "7")
    tab.click("Save departures")
    own = admin.send(Server.schools.settings(oak)).own_departures else panic("they were saved")
    expect own.after(:kindergarten) == 2 and own.after(:grade_1) == 7

    tab.click("This school has its own numbers")
    tab.click("Save departures")
    expect admin.send(Server.schools.settings(oak)).own_departures is none
  })
}

test "a principal can't change the departures" {
  play(() => {
    (ann, oak) = (joined("ann"), add_school(signed_in("admin"), "Oak"))
    expect ann.send(
      Server.district.save(Edit.of(Settings(District {}), Settings(District {})))
    ) fails e and e.kind is :forbidden
    expect ann.send(
      Server.schools.set_departures(oak, Edit.of(none, some(Departures.zero())))
    ) fails e and e.kind is :forbidden
  })
}

// ## A school that gains a grade

// Birch was given its own number, 2, while the district expected 6. The district now expects 1.
fn birch_with_own_number() -> Cast {
  birch = Cast().with_small_school("Birch")
  set_all_departures(birch.planner, 6)
  set_own_departures(birch.planner, birch.school_id, 2)
  set_all_departures(birch.planner, 1)
  birch
}

// The departures that a sheet is checked with, between each of its grades and the next.
fn step_departures(cast: Cast) -> List<Count> {
  review = cast.sheet()
  taught = review.figures.grades()
  taught[..taught.size - 1].map(grade => review.departures.after(grade))
}

test "a step that a school gains starts at the district's number, and is then its own" {
  play(() => {
    birch = birch_with_own_number()
    regrade(birch.planner, birch.school_id, :kindergarten, :grade_2)
    expect birch.hand_in(from_kindergarten([(20, 30, 0), (20, 30, 6), (20, 24, 0)])) fails e
      and e.message == "The most that Grade 1 can offer is 5."
    expect step_departures(birch) == [2, 1]
    birch.hand_in(from_kindergarten([(20, 30, 0), (20, 30, 5), (20, 24, 0)]))

    set_all_departures(birch.planner, 3)
    expect step_departures(birch) == [2, 1]
    birch.planner.send(returning(birch))
    regrade(birch.planner, birch.school_id, :kindergarten, :grade_1)
    regrade(birch.planner, birch.school_id, :pre_k, :grade_2)
    expect step_departures(birch) == [3, 2, 3]
  })
}

test "a form that's being typed in doesn't bring back a gained step's old number" with test_tabs {
  play(() => {
    birch = birch_with_own_number()
    tab = birch.planner.open_tab("/schools/{birch.school_id}")
    tab.type("Departures after Kindergarten", "4")
    tab.type("Last grade taught", "grade_2")
    tab.click("Save details")
    wait(5s)
    expect tab.value("Departures after Grade 1") == "1"

    // The saved numbers changed under the typing, so the form asks which to keep.
    tab.click("Save departures")
    tab.click("Keep mine")
    tab.click("Save departures")
    expect step_departures(birch) == [4, 1]
  })
}

test "a gained step's number can be changed straight away, in the same screen" with test_tabs {
  play(() => {
    birch = birch_with_own_number()
    tab = birch.planner.open_tab("/schools/{birch.school_id}")
    tab.type("First grade taught", "pre_k")
    tab.click("Save details")
    expect tab.value("Departures after Pre-K") == "1"
    tab.type("Departures after Pre-K", "5")
    tab.click("Save departures")
    expect step_departures(birch) == [5, 2]
  })
}
