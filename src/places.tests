import calls { Edit, Seen }
import csv
import test_tabs { css, open_tab }
import server/scenarios { anonymous, wait }
import server/two_worlds
import ../share/figures { Entry, Figures }
import ./decisions { accepting, returning }
import ./main { play }
import ./people { invited }
import ./school { Profile }
import ./schools { add_school }
import ./sheets { Cast, proposing }
import ./overview

with scenarios

// Adds Ann's second school, which has only grades 2 and 3, and accepts 7 and 0 places there.
pub fn accept_elm(cast: Cast) {
  profile = Profile { name: "Elm", neighborhood: "Harbor", lowest: :grade_2, highest: :grade_3 }
  elm = Cast { ..cast, school_id: cast.planner.send(Server.schools.add(profile)) }
  cast.planner.send(Server.schools.add_principal(elm.school_id, cast.ann_id))
  elm.hand_in(Figures {
    entries: [
      Entry { grade: :grade_2, enrolled: 10, capacity: 20, places: 7 },
      Entry { grade: :grade_3, enrolled: 23, capacity: 20, places: 0 },
    ],
  })

  cast.planner.send(accepting(elm))
}

test "a visitor sees the accepted places, in all or for one grade" with test_tabs {
  play(() => {
    (cast, tab) = (Cast(), open_tab("/"))
    expect tab.has_text(css(".empty"), "No places have been published yet.")
    cast.hand_in(proposing(15, 8, 2))
    cast.planner.send(accepting(cast))
    accept_elm(cast)
    _ = add_school(cast.planner, "Ash")
    wait(5s)

    expect tab.texts(css(".found")) == ["32 places at 2 schools"]
    expect tab.texts(css(".grade-picker b")) == ["All", "K", "1", "2", "3"]
    expect tab.texts(css(".grade-picker small"))
      == ["32 places", "15 places", "8 places", "9 places", "0 places"]
    expect tab.texts(css(".school")) == ["Elm", "Oak"] and tab.texts(css(".places")) == ["7", "25"]
    expect tab.texts(css(".grade-strip dt")) == ["2", "3", "K", "1", "2"]
    expect tab.texts(css(".grade-strip dd")) == ["7", "0", "15", "8", "2"]
    expect tab.is_visible("Places are still to come from 1 more school.")

    tab.type(css("input[type=search]"), "harbor")
    wait(1s)
    expect tab.texts(css(".found")) == ["7 places at 1 school"]

    tab.type(css("input[type=search]"), "")
    tab.click("Grade 2")
    tab.reload()
    expect tab.texts(css(".places")) == ["7", "2"]
    tab.click("Grade 3")
    expect tab.texts(css(".found")) == ["0 places in Grade 3 at 0 schools"]
    expect tab.texts(css(".school")) == ["Elm"]
  })
}

test "a visitor keeps seeing the last accepted figures during a revision" with test_tabs {
  play(() => {
    cast = Cast()
    cast.hand_in(proposing(15, 8, 2))
    cast.planner.send(accepting(cast))
    cast.hand_in(proposing(3, 0, 1))
    tab = open_tab("/")
    expect tab.texts(css(".grade-strip dd")) == ["15", "8", "2"]
    cast.planner.send(accepting(cast))
    wait(5s)
    expect tab.texts(css(".grade-strip dd")) == ["3", "0", "1"]
  })
}

// The scene is played with the revision and without it. Each outsider then makes every call, and
// the test fails if any of their replies differ.
test "neither a visitor nor another school can tell that a sheet is being revised" {
  set_time_limit(5m)
  two_worlds.run(play, worlds => {
    (cast, (bo, bo_id)) = (Cast(), invited("bo"))
    cast.planner.send(Server.schools.add_principal(add_school(cast.planner, "Elm"), bo_id))
    cast.hand_in(proposing(15, 8, 2))
    cast.planner.send(accepting(cast))
    seen = Seen.of(cast.sheet())
    revising = cast.saving(Figures { ..proposing(3, 0, 1), note: "A secret" }, :hand_in)
    _ = worlds.secretly(
      owner: cast.ann,
      outsiders: [copy bo, anonymous()],
      () => cast.ann.post_call(revising),
    )

    for outsider in [bo, anonymous()] {
      _ = outsider.post_call(Server.decisions.accept(seen))
      _ = outsider.post_call(Server.decisions.send_back(seen, "No."))
      _ = outsider.post_call(Server.decisions.take_back(seen))
    }
  })
}

test "a school that's out of the lottery is hidden and frozen, until it's put back" with test_tabs {
  play(() => {
    cast = Cast()
    cast.hand_in(proposing(15, 8, 2))
    cast.planner.send(accepting(cast))
    cast.hand_in(proposing(1, 1, 1))
    (decision, saving) = (accepting(cast), cast.saving(proposing(2, 2, 2), :hand_in))
    office = cast.planner.open_tab("/schools/{cast.school_id}")
    office.click("Take out of the lottery")
    office.click("Take it out")
    expect anonymous().send(Server.places.directory()) == Directory {}
    expect cast.ann.send(Server.overview.all()).summaries.is_empty()
    expect cast.planner.send(decision) fails e
      and e.message == "Oak has been taken out of the lottery."
    expect cast.ann.send(saving) fails e and e.kind is :forbidden

    office.click("Put back in the lottery")
    expect open_tab("/").texts(css(".grade-strip dd")) == ["15", "8", "2"]
  })
}

test "the download has a row for each accepted grade, and nothing from a revision" {
  play(() => {
    cast = Cast()
    cast.hand_in(proposing(15, 8, 2))
    cast.planner.send(accepting(cast))
    cast.hand_in(proposing(1, 1, 1))
    accept_elm(cast)
    expect anonymous().get("/places.csv").body.lines()[1..] == [
      "Elm,Harbor,Grade 2,7,2027-03-01",
      "Elm,Harbor,Grade 3,0,2027-03-01",
      "Oak,Northside,Kindergarten,15,2027-03-01",
      "Oak,Northside,Grade 1,8,2027-03-01",
      "Oak,Northside,Grade 2,2,2027-03-01",
    ]
  })
}

test "a school's name can't shift the download's columns, or run as a formula" {
  play(() => {
    cast = Cast()
    cast.hand_in(proposing(15, 8, 2))
    cast.planner.send(accepting(cast))
    profile = cast.planner.send(Server.schools.settings(cast.school_id)).profile
    renamed = Profile { ..profile, name: `Oak, "Upper"`, neighborhood: "=A1" }
    _ = cast.planner.send(Server.schools.set_profile(cast.school_id, Edit.of(profile, renamed)))
    expect csv.rows(anonymous().get("/places.csv").body, ',')[..2] == [
      ["School", "Neighborhood", "Grade", "Places", "Accepted (UTC)"],
      [`Oak, "Upper"`, "'=A1", "Kindergarten", "15", "2027-03-01"],
    ]
  })
}
