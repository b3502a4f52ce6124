import calls { Edit, Seen }
import csv
import test_tabs { BrowserTab, css, open_tab, role }
import server/scenarios { anonymous, kill, start, wait }
import server/two_worlds
import ../share/figures { Figures }
import ../share/forecast { Count }
import ../share/grades { Grade }
import ../share/samples {
  at_every_step, at_two_steps, birchs_figures, from_kindergarten, proposing,
}
import ./main { play }
import ./school { Profile }
import ./schools
import ./sheet { Offer, Sheet }
import ./overview
import ./testing/cast { Cast }
import ./testing/clients { invited }
import ./testing/planning {
  add_school, regrade, set_district_departures, set_own_departures, usual_profile,
}
import ./testing/sample_schools { accept_elm, accepted_alder, alder_and_birch, blank_oak }

with scenarios

test "a visitor sees the accepted places, in all or for one grade" with test_tabs {
  play(() => {
    (cast, tab) = (blank_oak(), open_tab("/"))
    expect tab.has_text(css(".empty"), "No places have been published yet.")
    cast.publish(proposing(15, 8, 2))
    accept_elm(cast)
    _ = add_school(cast.planner, "Ash")
    wait(5s)

    expect tab.texts(css(".found")) == ["32 places at 2 schools"]
    expect tab.texts(css(".grade-picker b")) == ["All", "K", "1", "2", "3"]
    expect tab.texts(css(".grade-picker small"))
      == ["32 places", "15 places", "8 places", "9 places", "0 places"]
    expect tab.texts(css(".school")) == ["Elm", "Oak"] and tab.texts(css(".places")) == ["7", "25"]
    expect tab.texts(css(".grade-strip dt")) == ["2", "3", "K", "1", "2"]
    expect tab.texts(css(".grade-strip dd")) == ["7", "0", "15", "8", "2"]
    expect tab.is_visible("Places are still to come from 1 more school.")

    tab.type(css("input[type=search]"), "harbor")
    wait(1s)
    expect tab.texts(css(".found")) == ["7 places at 1 school"]

    tab.type(css("input[type=search]"), "")
    tab.click("Grade 2")
    tab.reload()
    expect tab.texts(css(".places")) == ["7", "2"]
    tab.click("Grade 3")
    expect tab.texts(css(".found")) == ["0 places in Grade 3 at 0 schools"]
    expect tab.texts(css(".school")) == ["Elm"]
  })
}

test "a link can choose a grade, even one that no school has" with test_tabs {
  play(() => {
    _ = accepted_alder()
    expect open_tab("/?grade=grade_1").texts(css(".found")) == ["8 places in Grade 1 at 1 school"]

    tab = open_tab("/?grade=grade_9")
    expect tab.texts(css(".found")) == ["0 places in Grade 9 at 0 schools"]
    expect tab.count(css(".school")) == 0
    expect tab.is_visible("No school has published places in that grade yet.")
    tab.click("All grades")
    expect tab.texts(css(".found")) == ["37 places at 1 school"]
  })
}

test "a visitor keeps seeing the last accepted figures during a revision" with test_tabs {
  play(() => {
    cast = blank_oak()
    cast.publish(proposing(15, 8, 2))
    cast.hand_in(proposing(3, 0, 1))
    tab = open_tab("/")
    expect tab.texts(css(".grade-strip dd")) == ["15", "8", "2"]
    cast.accept()
    wait(5s)
    expect tab.texts(css(".grade-strip dd")) == ["3", "0", "1"]
  })
}

// The scene is played with the revision and without it. Each outsider then makes every call, and
// the test fails if any of their replies differ.
test "neither a visitor nor another school can tell that a sheet is being revised" {
  set_time_limit(5m)
  two_worlds.run(play, worlds => {
    cast = blank_oak()
    bo = Cast(cast.planner, invited("bo"), usual_profile("Elm")).principal
    cast.publish(proposing(15, 8, 2))
    seen = Seen.of(cast.sheet())
    revising = cast.saving(Figures { ..proposing(3, 0, 1), note: "A secret" }, :hand_in)
    _ = worlds.secretly(
      owner: cast.principal,
      outsiders: [copy bo, anonymous()],
      () => cast.principal.post_call(revising),
    )

    for outsider in [bo, anonymous()] { cast.try_deciding(outsider, seen) }
  })
}

test "a school that's out of the lottery is hidden and frozen, until it's put back" with test_tabs {
  play(() => {
    cast = blank_oak()
    cast.publish(proposing(15, 8, 2))
    cast.hand_in(proposing(1, 1, 1))
    (decision, saving) = (cast.accepting(), cast.saving(proposing(2, 2, 2), :hand_in))
    office = cast.planner.open_tab("/schools/{cast.school_id}")
    office.click("Take out of the lottery")
    office.click("Take it out")
    expect anonymous().send(Server.places.directory()) == Directory {}
    expect cast.principal.send(Server.overview.all()).summaries.is_empty()
    expect cast.planner.send(decision) fails e
      and e.message == "Oak has been taken out of the lottery."
    expect cast.principal.send(saving) fails e and e.kind is :forbidden

    office.click("Put back in the lottery")
    expect open_tab("/").texts(css(".grade-strip dd")) == ["15", "8", "2"]
  })
}

test "the download has a row for each accepted grade, and nothing from a revision" {
  play(() => {
    cast = blank_oak()
    cast.publish(proposing(15, 8, 2))
    cast.hand_in(proposing(1, 1, 1))
    accept_elm(cast)
    expect anonymous().get("/places.csv").body.lines()[1..] == [
      "Elm,Harbor,Grade 2,7,2027-03-01,0",
      "Elm,Harbor,Grade 3,0,2027-03-01,0",
      "Oak,Northside,Kindergarten,15,2027-03-01,0",
      "Oak,Northside,Grade 1,8,2027-03-01,0",
      "Oak,Northside,Grade 2,2,2027-03-01,0",
    ]
  })
}

test "a school's name can't shift the download's columns, or run as a formula" {
  play(() => {
    cast = blank_oak()
    cast.publish(proposing(15, 8, 2))
    profile = cast.planner.send(Server.schools.settings(cast.school_id)).profile
    renamed = Profile { ..profile, name: `Oak, "Upper"`, neighborhood: "=A1" }
    _ = cast.planner.send(Server.schools.set_profile(cast.school_id, Edit.of(profile, renamed)))
    expect csv.rows(anonymous().get("/places.csv").body, ',')[..2] == [
      ["School", "Neighborhood", "Grade", "Places", "Accepted (UTC)", "In doubt"],
      [`Oak, "Upper"`, "'=A1", "Kindergarten", "15", "2027-03-01", "0"],
    ]
  })
}

// ## Places in doubt

// Hazel's 10 and 6 places just fit, while the district expects 4 departures.
fn accepted_hazel() -> Cast {
  hazel = blank_oak().with_small_school("Hazel")
  set_district_departures(hazel.planner, at_every_step(4))
  hazel.publish(from_kindergarten([(20, 30, 10), (20, 26, 6)]))
  hazel
}

// Checks Hazel's two grades on a list that's already open, and in the download.
fn expect_in_doubt(tab: BrowserTab, first: Int, second: Int) {
  wait(5s)
  for i, (places, in_doubt) in [(10, first), (6, second)] {
    var expected: List<Text> = ["{places}"]
    if in_doubt > 0 { expected.push("{in_doubt} in doubt") }
    expect tab.texts(css(".grade-strip > :nth-child({i + 1}) dd")) == expected
  }

  expect tab.screen().contains("A place that's “in doubt”") == (first + second > 0)
  expect csv.rows(anonymous().get("/places.csv").body, ',').map(row => row.join(",")) == [
    "School,Neighborhood,Grade,Places,Accepted (UTC),In doubt",
    "Hazel,Harbor,Kindergarten,10,2027-03-01,{first}",
    "Hazel,Harbor,Grade 1,6,2027-03-01,{second}",
  ]
}

test "public places are in doubt for as long as the departures leave them no seat" with test_tabs {
  play(() => {
    (hazel, tab) = (accepted_hazel(), open_tab("/"))
    set_district_departures(hazel.planner, at_every_step(1))
    expect_in_doubt(tab, 3, 0)
    expect tab.texts(css(".found")) == ["16 places at 1 school"]
    expect tab.texts(css(".grade-picker small")) == ["16 places", "10 places", "6 places"]
    tab.click("Kindergarten")
    expect_in_doubt(tab, 3, 0)
    expect tab.texts(css(".places")) == ["10"]

    set_district_departures(hazel.planner, at_every_step(4))
    expect_in_doubt(tab, 0, 0)
    set_own_departures(hazel.planner, hazel.school_id, at_two_steps(2, 4, elsewhere: 4))
    expect_in_doubt(tab, 2, 0)
  })
}

test "a draft with smaller rooms warns the staff, but puts nothing in doubt" with test_tabs {
  play(() => {
    (hazel, tab) = (accepted_hazel(), open_tab("/"))
    expect_in_doubt(tab, 0, 0)
    before = tab.screen()
    hazel.save_draft(from_kindergarten([(20, 30, 10), (20, 20, 6)]))
    expect hazel.planner.open_tab("/sheets").is_visible("No room for 12 public places")
    expect_in_doubt(tab, 0, 0)
    expect tab.screen() == before
  })
}

test "a blank or a larger room doesn't end the doubt until it's accepted" with test_tabs {
  play(() => {
    (hazel, tab) = (accepted_hazel(), open_tab("/"))
    set_district_departures(hazel.planner, at_every_step(1))
    var figures = hazel.sheet().figures
    capacities: [Count?] = [none, 40]
    for capacity in capacities {
      figures.entries[1].capacity = capacity
      hazel.save_draft(figures)
      expect_in_doubt(tab, 3, 0)
    }

    hazel.hand_in(figures)
    expect_in_doubt(tab, 3, 0)
    hazel.accept()
    expect_in_doubt(tab, 0, 0)
  })
}

test "a grade that has gone has all its places in doubt, and no longer limits another"
    with test_tabs {
  play(() => {
    (hazel, tab) = (accepted_hazel(), open_tab("/"))
    set_district_departures(hazel.planner, at_every_step(1))
    hazel.send_back()
    (kept, first, second) = each((Grade.grade_1, 10, 0), (Grade.kindergarten, 0, 6))
    regrade(hazel.planner, hazel.school_id, kept, kept)
    expect_in_doubt(tab, first, second)
    kill()
    start([])
    tab.reload()
    expect_in_doubt(tab, first, second)

    // It counts again if it comes back, but grades that were never accepted don't.
    regrade(hazel.planner, hazel.school_id, :pre_k, :grade_2)
    expect_in_doubt(tab, 3, 0)
  })
}

test "places are still marked as in doubt if a visitor hides the column of grades" with test_tabs {
  play(() => {
    hazel = accepted_hazel()
    set_district_departures(hazel.planner, at_every_step(1))
    tab = open_tab("/")
    expect tab.texts(css(".in-doubt")) == ["3 in doubt"]
    tab.click("Columns")
    tab.click(role(:checkbox, "By grade"))
    tab.press("escape")
    expect tab.count(css(".grade-strip")) == 0 and tab.texts(css(".in-doubt")) == ["3 in doubt"]
    tab.click("Grade 1")
    expect tab.count(css(".in-doubt")) == 0
  })
}

test "where an earlier build kept no accepted figures, only a grade that has gone is in doubt" {
  var db = State {}
  profile = Profile { name: "Oak", neighborhood: "", lowest: :grade_1, highest: :grade_3 }
  db.schools.put("oak", School { profile })
  db.offers.put("oak", Offer { places: proposing(15, 8, 2).places(), accepted_at: Moment.epoch() })
  db.put_sheet("oak", Sheet { figures: from_kindergarten([(9, 9, 0), (9, 9, 0), (9, 9, 0)]) })
  expect directory_of(db).schools[0].places.map(line => line.in_doubt) == [15, 0, 0]
}

// ## Closed years

const record_file = "/years/2027/places.csv"

fn in_doubt_in_2027() -> List<Count> {
  anonymous().send(Server.places.closed(2027)).schools[0].places.map(line => line.in_doubt)
}

test "an open list follows a close, and the closed year can be chosen" with test_tabs {
  play(() => {
    ((alder, _), tab) = (alder_and_birch(), open_tab("/"))
    (download, cells) = (anonymous().get("/places.csv").body, tab.texts(css("tbody td")))
    expect tab.count(css(".year-picker")) == 0
    wait(48h)
    alder.close_year()
    wait(5s)
    expect tab.texts(css(".year")) == ["School year 2028–29"] and tab.count(css(".school")) == 0
    expect tab.is_visible("Places are still to come from 2 schools.")
    expect anonymous().get("/places.csv").body.lines().size == 1

    tab.click("2027–28 (closed)")
    expect tab.address() == "/years/2027"
    tab.reload()
    expect tab.texts(css(".year")) == ["School year 2027–28 Closed"]
    expect tab.texts(css(".grade-strip dd")) == ["26", "8", "3"]
    expect tab.texts(css(".found")) == ["37 places at 1 school"]
    expect tab.texts(css("tbody td")) == cells and not tab.screen().contains("still to come")
    tab.click("Grade 1")
    expect tab.texts(css(".found")) == ["8 places in Grade 1 at 1 school"]

    expect tab.attribute(role(:link, "Download all"), "href") == record_file
    file = anonymous().get(record_file)
    expect file.body == download
      and file.header("content-disposition").contains("places-2027-28.csv")
  })
}

test "a second year has its own places, and then both can be chosen" with test_tabs {
  play(() => {
    (alder, _) = alder_and_birch()
    alder.close_year()
    school = alder.sheet_tab(alder.principal)
    school.type("Kindergarten enrolled", "0")
    expect school.texts(css(".limit")) == ["26", "2", "2"]
    for (grade, places) in [("Kindergarten", "20"), ("Grade 1", "1"), ("Grade 2", "2")] {
      school.type("{grade} new places", places)
    }

    school.click("Hand in")
    expect anonymous().send(Server.places.directory()).schools.is_empty()
    alder.accept()
    tab = open_tab("/")
    expect tab.texts(css(".found")) == ["23 places at 1 school"]
    tab.click("2027–28 (closed)")
    expect tab.texts(css(".found")) == ["37 places at 1 school"]

    alder.close_year()
    wait(5s)
    expect tab.texts(css(".year-picker a"))
      == ["2029–30 (open)", "2028–29 (closed)", "2027–28 (closed)"]
    expect tab.texts(css(".found")) == ["37 places at 1 school"]
    tab.click("2028–29 (closed)")
    expect tab.texts(css(".found")) == ["23 places at 1 school"]
    alder.expect_not_started("–/30/– 20/28/– 23/26/–")
  })
}

test "a closed year stays as it was, whatever happens to its schools" with test_tabs {
  play(() => {
    (alder, _) = alder_and_birch()
    (planner, id) = (alder.planner, alder.school_id)
    set_own_departures(planner, id, at_every_step(1))
    var revision = alder.sheet().figures
    revision.entries[1].capacity = 40
    alder.save_draft(revision)
    (listed, download) =
      (anonymous().send(Server.places.directory()).schools, anonymous().get("/places.csv").body)
    alder.close_year()
    expect in_doubt_in_2027() == [0, 1, 0]
    alder.expect_not_started("–/30/– 27/28/– 27/26/–")
    tab = open_tab("/years/2027")
    screen = tab.screen()
    expect tab.texts(css(".grade-strip dd")) == ["26", "8", "1 in doubt", "3"]

    profile = planner.send(Server.schools.settings(id)).profile
    changed = Profile { ..profile, name: "Rowan", neighborhood: "Docks", lowest: :grade_1 }
    _ = planner.send(Server.schools.set_profile(id, Edit.of(profile, changed)))
    set_own_departures(planner, id, none)
    planner.send(Server.schools.set_in_lottery(id, false))
    kill()
    start([])
    tab.reload()
    expect tab.screen() == screen and tab.texts(css(".school")) == ["Alder"]
    expect anonymous().send(Server.places.closed(2027)).schools == listed
    expect anonymous().get(record_file).body == download
  })
}

test "a closed year keeps the places of a grade that had gone, in doubt" {
  play(() => {
    (alder, _) = alder_and_birch()
    alder.send_back()
    regrade(alder.planner, alder.school_id, :grade_1, :grade_3)
    alder.close_year()
    recorded = anonymous().send(Server.places.closed(2027)).schools[0].places
    expect recorded.map(line => line.places) == [26, 8, 3] and in_doubt_in_2027() == [26, 0, 0]
  })
}

test "a school that was out of the lottery isn't in the closed year, even once it's put back" {
  play(() => {
    (alder, birch) = alder_and_birch()
    birch.publish(birchs_figures())
    birch.planner.send(Server.schools.set_in_lottery(birch.school_id, false))
    alder.close_year()
    birch.planner.send(Server.schools.set_in_lottery(birch.school_id, true))
    expect anonymous().send(Server.places.closed(2027)).schools.map(it => it.name) == ["Alder"]
  })
}

test "a year that hasn't been closed has no closed list or download" with test_tabs {
  play(() => {
    alder_and_birch().0.close_year()
    for year in [2026, 2028, -1, Int.max_value()] {
      expect anonymous().send(Server.places.closed(year)) fails e and e.kind is :not_found
      expect anonymous().get("/years/{year}/places.csv").status() == 404
    }

    expect open_tab("/years/2026").texts(css("h1")) == ["There's no list for that year."]
  })
}
