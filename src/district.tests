import test_tabs
import time
import server/scenarios { TestClient }
import ../share/departures { Departures }
import ../share/forecast { Count }
import ../share/grades { Grade }
import ./account { joined, signed_in }
import ./main { play }
import ./schools { add_school }

with scenarios

// Sets how many pupils leave after kindergarten, and how many after grade 1.
pub fn set_departures(planner: TestClient, first: Count, second: Count) {
  saved = planner.send(Server.district.settings())
  var changed = copy saved
  changed.departures.by_grade[1] = first
  changed.departures.by_grade[2] = second
  _ = planner.send(Server.district.save(Edit.of(saved, changed)))
}

fn at_every_step(leaving: Count) -> Departures {
  Departures { by_grade: List.filled(Grade.all.size, leaving) }
}

pub fn set_all_departures(planner: TestClient, leaving: Count) {
  saved = planner.send(Server.district.settings())
  changed = Settings { ..saved, departures: at_every_step(leaving) }
  _ = planner.send(Server.district.save(Edit.of(saved, changed)))
}

// Gives a school its own number after kindergarten. As on its screen, the rest are the district's.
pub fn set_own_departures(planner: TestClient, id: Str, first: Count) {
  saved = planner.send(Server.schools.settings(id)).own_departures
  var own = planner.send(Server.district.settings()).departures
  own.by_grade[1] = first
  _ = planner.send(Server.schools.set_departures(id, Edit.of(saved, some(own))))
}

test "a planner sets the departures and the due date" with test_tabs {
  play(() => {
    admin = signed_in("admin")
    tab = admin.open_tab("/district")
    tab.type("Departures after Kindergarten", "-1")
    tab.type("Sheets are due on", "2027-03-15")
    tab.click("Save")
    expect tab.is_visible("Enter a whole number from 0 to 9,999.")
    tab.type("Departures after Kindergarten", "3")
    tab.click("Save")

    saved = admin.send(Server.district.settings())
    expect saved.departures.by_grade == [0, 3, 0, 0, 0, 0, 0, 0, 0, 0, 0, 0, 0, 0]
    expect saved.due == time.Date.of(2027, 3, 15)
  })
}

test "a school's own departures start from the district's, and can be dropped" with test_tabs {
  play(() => {
    admin = signed_in("admin")
    set_departures(admin, 2, 3)
    oak = add_school(admin, "Oak")
    tab = admin.open_tab("/schools/{oak}")
    tab.click("This school has its own numbers")
    tab.type("Departures after Grade 1", "7")
    tab.click("Save departures")
    own = admin.send(Server.schools.settings(oak)).own_departures else panic("they were saved")
    expect own.after(:kindergarten) == 2 and own.after(:grade_1) == 7

    tab.click("This school has its own numbers")
    tab.click("Save departures")
    expect admin.send(Server.schools.settings(oak)).own_departures is none
  })
}

test "a principal can't change the departures" {
  play(() => {
    (ann, oak) = (joined("ann"), add_school(signed_in("admin"), "Oak"))
    expect ann.send(
      Server.district.save(Edit.of(Settings(District {}), Settings(District {})))
    ) fails e and e.kind is :forbidden
    expect ann.send(
      Server.schools.set_departures(oak, Edit.of(none, some(Departures.zero())))
    ) fails e and e.kind is :forbidden
  })
}
