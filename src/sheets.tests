import calls
import test_tabs { BrowserTab, css }
import server/scenarios { anonymous, wait }
import ../share/figures
import ../share/grades { Grade }
import ../share/samples { at_two_steps, from_kindergarten, proposing }
import ./main { play }
import ./schools
import ./testing/cast { Cast }
import ./testing/clients { invited }
import ./testing/planning { regrade, set_district_departures, set_own_departures, usual_profile }
import ./testing/sample_schools { alder_and_birch, blank_oak }
import ./testing/tabs { fill_in, stop_updates }

with scenarios

test "too many places can be kept in a draft, but not handed in" {
  play(() => {
    cast = blank_oak()
    cast.save_draft(proposing(15, 9, 2))
    expect cast.hand_in(proposing(15, 9, 2)) fails e
      and e.message == "The most that Grade 1 can offer is 8."
    expect cast.sheet().stage is :draft and cast.sheet().figures == proposing(15, 9, 2)

    cast.hand_in(proposing(15, 8, 2))
    expect cast.sheet().stage is :handed_in
    expect cast.principal.send(cast.saving(proposing(1, 1, 1), each(:keep_draft, :hand_in))) fails e
      and e.message.contains("has been handed in")
  })
}

test "a sheet isn't handed in with a blank, or without the grade that limits it" {
  play(() => {
    cast = blank_oak()
    var figures = proposing(20, 0, 0)
    figures.entries[2].capacity = none
    expect cast.hand_in(figures) fails e and e.message.starts_with("Grade 2 has a blank.")
    figures.entries.truncate(2)
    expect cast.hand_in(figures) fails e and e.message.contains("one line for each")
  })
}

test "a school's own departures take the place of the district's" {
  play(() => {
    cast = blank_oak()
    set_own_departures(cast.planner, cast.school_id, Departures.zero())
    expect cast.hand_in(proposing(11, 0, 0)) fails e and e.message.ends_with("can offer is 10.")
  })
}

test "only a school's own principals edit its sheet, and only until they're taken off it" {
  play(() => {
    cast = blank_oak()
    bo = Cast(cast.planner, invited("bo"), usual_profile("Elm")).principal
    saving = cast.saving(proposing(1, 1, 1), :keep_draft)
    expect bo.send(Server.sheets.open(cast.school_id)) fails e and e.kind is :not_found
    expect bo.send(saving) fails e and e.kind is :not_found
    expect anonymous().send(saving) fails e and e.kind is :signed_out
    expect cast.planner.send(saving) fails e and e.kind is :forbidden

    cast.planner.send(Server.schools.remove_principal(cast.school_id, cast.principal_id))
    expect cast.principal.send(saving) fails e and e.kind is :not_found
  })
}

test "a save from a screen that's out of date doesn't undo a newer one" {
  play(() => {
    cast = blank_oak()
    stale = cast.saving(proposing(1, 1, 1), each(:keep_draft, :hand_in))
    cast.save_draft(proposing(2, 2, 2))
    expect cast.principal.send(stale) fails e and e.code == "changed_elsewhere"
    expect cast.sheet().figures == proposing(2, 2, 2)
  })
}

// ## Through the page

test "the limits follow what a principal types, and they hand in once it fits" with test_tabs {
  play(() => {
    cast = blank_oak()
    tab = cast.sheet_tab(cast.principal)
    expect tab.texts(css(".limit")) == ["–", "–", "–"]
    fill_in(tab, proposing(11, 11, 2))
    expect tab.texts(css(".limit")) == ["15", "8", "2"]
    expect tab.texts(css(".check"))
      == ["Could offer 4 more", "3 too many for Grade 2", "Fills Grade 2"]
    expect tab.texts(css(".stats dd")) == ["24", "4", "3", "–"]
    tab.click("Hand in")
    expect tab.is_visible("The most that Grade 1 can offer is 8.")
    expect tab.is_focused("Grade 1 new places")

    tab.click("Offer the most in every grade")
    tab.click("Hand in")
    expect tab.texts(css(".figure")) == ["20", "50", "15", "25", "48", "8", "28", "30", "2"]
    expect cast.sheet().stage is :handed_in
  })
}

test "a year group that's too large without new pupils is pointed out" with test_tabs {
  play(() => {
    cast = blank_oak()
    tab = cast.sheet_tab(cast.principal)
    fill_in(tab, proposing(0, 0, 0))
    tab.type("Grade 1 enrolled", "37")
    expect tab.texts(css(".check"))[1] == "Already 4 over in Grade 2"
    tab.type("Grade 1 room capacity", "31")
    expect tab.texts(css(".check"))[1] == "Already 6 over in Grade 1"
  })
}

test "a grade that proposes no places and can offer none is said to have no room" with test_tabs {
  play(() => {
    (alder, _) = alder_and_birch()
    tab = alder.sheet_tab(alder.principal)
    tab.click("Revise")
    for (enrolled, places, check) in [
      ("26", "0", "No room in Grade 2"),
      ("21", "5", "Fills Grade 2"),
      ("27", "0", "Already 1 over in Grade 2"),
      ("26", "1", "1 too many for Grade 2"),
    ] {
      tab.type("Grade 2 enrolled", enrolled)
      tab.type("Grade 2 new places", places)
      expect tab.texts(css(".check"))[2] == check
    }

    // It names the grade that has no room, which may be a later one.
    fill_in(tab, from_kindergarten([(2, 30, 26), (30, 40, 0)]))
    expect tab.texts(css(".check"))[1] == "No room in Grade 2"
  })
}

test "Enter keeps a half-filled draft, and unsaved typing outlasts a reload" with test_tabs {
  play(() => {
    cast = blank_oak()
    tab = cast.sheet_tab(cast.principal)
    tab.type("Grade 1 enrolled", "2.5")
    tab.press("enter")
    expect tab.is_visible("Grade 1 enrolled") and cast.sheet().figures.entries[1].enrolled is none
    tab.type("Grade 1 enrolled", "25")
    tab.press("enter")
    expect cast.sheet().stage is :draft and cast.sheet().figures.entries[1].enrolled == 25

    tab.type("Grade 2 enrolled", "28")
    wait(2s)
    tab.reload()
    expect tab.value("Grade 2 enrolled") == "28"
  })
}

test "two principals who fill in different grades keep each other's work" with test_tabs {
  play(() => {
    cast = blank_oak()
    bo = cast.add_principal("bo")
    (anns, bos) = (cast.sheet_tab(cast.principal), cast.sheet_tab(bo))
    anns.type("Grade 1 enrolled", "25")
    bos.type("Grade 2 enrolled", "28")
    anns.click("Save draft")
    wait(5s)

    // The first press only shows him what Ann has changed.
    bos.click("Save draft")
    bos.click("Save draft")
    expect cast.sheet().figures.entries.map(entry => entry.enrolled else 0) == [0, 25, 28]
  })
}

test "a sheet is handed in once, whatever the network does" with test_tabs {
  play(() => {
    cast = blank_oak()
    tab = cast.sheet_tab(cast.principal)
    fill_in(tab, proposing(1, 1, 1))
    tab.set_network(each(:lost_request(1), :lost_reply(1), :repeat(5s)))
    tab.click("Hand in")
    wait(45s)
    expect cast.sheet().steps == 1 and tab.count(css("input.count")) == 0
  })
}

test "each year group is followed through the later grades, and shown where it outgrows one"
    with test_tabs {
  play(() => {
    cast = blank_oak()
    tab = cast.sheet_tab(cast.principal)
    fill_in(tab, proposing(11, 11, 2))
    expect tab.texts(css(".room .size"))
      == ["31 of 50", "29 of 48", "26 of 30", "36 of 48", "33 of 30", "30 of 30"]
    expect tab.texts(css(".room small"))
      == ["19 spare", "19 spare", "4 spare", "12 spare", "3 over", "Full"]
    expect tab.texts(css(".room.over .size")) == ["33 of 30"]
      and tab.count(css(".bar .excess")) == 1
    expect tab.texts(css(".room.full .size")) == ["30 of 30"]

    // The bar of a room that's outgrown stands for its 33 pupils, of whom 22 are enrolled.
    expect tab.attribute(css(".room.over .staying"), "style")?.contains("66%") == true
    expect tab.texts(css(".leaving")) == ["2 →", "3 →"]

    // Of Kindergarten's 50 seats, 20 are taken and 11 are offered.
    first_bar = ".moving-up tbody tr:first-child td:nth-child(2) .bar"
    expect tab.attribute(css("{first_bar} .staying"), "style")?.contains("40%") == true
    expect tab.attribute(css("{first_bar} .new"), "style")?.contains("22%") == true
  })
}

test "an open form follows a change to the school's grades and departures" with test_tabs {
  play(() => {
    cast = blank_oak()
    cast.save_draft(proposing(1, 1, 1))
    tab = cast.sheet_tab(cast.principal)
    tab.type("Grade 1 new places", "5")
    set_district_departures(cast.planner, at_two_steps(0, 0))
    wait(5s)
    expect tab.texts(css(".limit")) == ["10", "5", "2"]

    profile = cast.planner.send(Server.schools.settings(cast.school_id)).profile
    shrinking = Edit.of(profile, Profile { ..profile, highest: :grade_1 })
    _ = cast.planner.send(Server.schools.set_profile(cast.school_id, shrinking))
    wait(5s)
    expect tab.texts(css(".limit")) == ["28", "23"] and tab.value("Grade 1 new places") == "5"
  })
}

test "a grade that's taken away leaves an open form, even if it has been typed in" with test_tabs {
  play(() => {
    cast = blank_oak()
    tab = cast.sheet_tab(cast.principal)
    fill_in(tab, proposing(1, 1, 1))
    regrade(cast.planner, cast.school_id, :kindergarten, :grade_1)
    wait(5s)
    expect tab.texts(css(".limit")) == ["30", "23"]

    // The first press only points out the change.
    tab.click("Hand in")
    tab.click("Hand in")
    expect cast.sheet().stage is :handed_in
  })
}

test "however the grades change under unsaved typing, the form has just those, and can be saved"
    with test_tabs {
  set_time_limit(2m)
  play(() => {
    cast = blank_oak()
    (address, is_away) = ("/sheets/{cast.school_id}", each(false, true))
    (lowest, highest) = (each(Grade.pre_k, Grade.grade_1), each(Grade.grade_1, Grade.grade_3))
    tab = cast.principal.open_tab(address)
    fill_in(tab, proposing(1, 2, 3))
    wait(2s)
    if is_away { tab.visit("/sheets") }
    regrade(cast.planner, cast.school_id, lowest, highest)
    if is_away { tab.visit(address) }
    wait(5s)

    expect tab.texts(css(".grade-table td:first-child"))
      == grades.between(lowest, highest).map(grade => Text(grade.label))

    // A page that's opened afresh quotes typing that has lost a row, and doesn't put it back.
    is_quoted = is_away and (lowest, highest) != (Grade.pre_k, Grade.grade_3)
    expect tab.screen().contains("Grade 1 room capacity\n48") == is_quoted
    tab.click("Save draft")
    tab.click("Save draft")
    kept = if is_quoted { Figures {} } else { proposing(1, 2, 3) }
    expect cast.sheet().figures == kept.for_grades(grades.between(lowest, highest))
    expect tab.texts(css(".badge")) == ["Draft"]
  })
}

test "losing a grade doesn't count as an edit, so the grade can come back" with test_tabs {
  play(() => {
    cast = blank_oak()
    (tab, has_typed) = (cast.sheet_tab(cast.principal), each(false, true))
    if has_typed { fill_in(tab, proposing(1, 1, 1)) }
    for highest in [Grade.grade_1, Grade.grade_2] {
      regrade(cast.planner, cast.school_id, :kindergarten, highest)
      wait(5s)
      expect tab.is_visible("You have unsaved changes.") == has_typed
    }

    fill_in(tab, proposing(2, 2, 2))
    tab.click("Hand in")
    expect cast.sheet().stage is :handed_in and cast.sheet().figures == proposing(2, 2, 2)
  })
}

test "a refused grade can be put right by correcting another grade's rooms" with test_tabs {
  play(() => {
    cast = blank_oak()
    tab = cast.sheet_tab(cast.principal)
    fill_in(tab, proposing(16, 0, 0))
    tab.click("Hand in")
    expect cast.sheet().stage is :draft
    tab.type("Grade 2 room capacity", "31")
    tab.click("Hand in")
    expect cast.sheet().stage is :handed_in
  })
}

// ## A screen that has missed a return

// Oak has a sound draft. Its second principal opens that, and then his screen gets no updates.
fn play_out_of_date(scene: fn(Cast, BrowserTab)) {
  play(() => {
    cast = blank_oak()
    bo = cast.add_principal("bo")
    cast.save_draft(proposing(1, 1, 1))
    tab = cast.sheet_tab(bo)
    stop_updates(cast, tab)
    scene(cast, tab)
    wait(20s)
  })
}

fn hand_in_and_return(cast: Cast, reason: Str) {
  cast.hand_in(cast.sheet().figures)
  cast.send_back(reason)
  wait(1s)
}

fn expect_refused_hand_in(cast: Cast, tab: BrowserTab, reason: Str) {
  expect not tab.screen().contains(reason)
  before = cast.sheet()
  tab.click("Hand in")
  expect cast.sheet() == before
  expect tab.screen()
    .contains("This sheet has been returned. Before you hand it in, read why: {reason}")
  wait(1s)
}

test "a hand-in is refused once for each return that its screen has missed" with test_tabs {
  play_out_of_date((cast, tab) => {
    hand_in_and_return(cast, "Count Grade 1 again.")
    tab.type("Note for the planner", "All done.")
    expect_refused_hand_in(cast, tab, "Count Grade 1 again.")
    expect cast.sheet().stage is :returned and cast.sheet().steps == 2
    expect tab.texts(css(".alert")) == ["Admin returned this sheet. Count Grade 1 again."]
    expect tab.value("Note for the planner") == "All done."

    if each(false, true) {
      stop_updates(cast, tab)  // His own press has started them again.
      hand_in_and_return(cast, "Grade 2 as well.")
      expect_refused_hand_in(cast, tab, "Grade 2 as well.")
    }

    tab.click("Hand in")
    expect cast.sheet().stage is :handed_in and cast.sheet().figures.note == "All done."
  })
}

test "a screen that has missed a return can still save a draft" with test_tabs {
  play_out_of_date((cast, tab) => {
    hand_in_and_return(cast, "Count Grade 1 again.")
    tab.type("Note for the planner", "All done.")
    tab.click("Save draft")
    expect cast.sheet().stage is :returned and cast.sheet().figures.note == "All done."
    expect tab.texts(css(".alert")) == ["Admin returned this sheet. Count Grade 1 again."]
  })
}

test "a hand-in that has missed only another principal's edits is merged with them" with test_tabs {
  play_out_of_date((cast, tab) => {
    cast.save_draft(proposing(2, 1, 1))
    tab.type("Grade 1 new places", "3")

    // The first press only shows him what Ann has changed.
    tab.click("Hand in")
    tab.click("Hand in")
    expect cast.sheet().stage is :handed_in and cast.sheet().figures == proposing(2, 3, 1)
  })
}

// The figures never change, so only the history can tell that a screen is out of date.
test "wherever in a sheet's life a screen stops, just a hand-in that missed a return is refused" {
  set_time_limit(2m)
  life: [Step] = [:taken_back, :returned, :taken_back, :accepted, :returned, :taken_back]
  stopped = each(0..=life.size)
  (sent, intent) = (each(stopped..=life.size), each(Intent.keep_draft, Intent.hand_in))
  play(() => {
    (cast, figures) = (blank_oak(), proposing(1, 1, 1))
    cast.save_draft(figures)
    for step in life[..stopped] { hand_in_and_get_back(cast, step) }
    stale = cast.saving(figures, intent)
    for step in life[stopped..sent] { hand_in_and_get_back(cast, step) }

    before = cast.sheet()
    if intent is :hand_in and life[stopped..sent].any(step => step is not :taken_back) {
      expect cast.principal.send(stale) fails e and e.message.contains("has been returned")
      expect cast.sheet() == before
    } else {
      expect cast.principal.send(stale) succeeds
    }
  })
}

// A sheet that's accepted is then returned.
fn hand_in_and_get_back(cast: Cast, step: Step) {
  cast.hand_in(cast.sheet().figures)
  if step is :accepted { cast.accept() }
  if step is :taken_back { cast.take_back() } else { cast.send_back() }
}

test "a revision that has missed a return is refused, and shown even the longest reason"
    with test_tabs {
  play(() => {
    cast = blank_oak()
    cast.publish(proposing(1, 1, 1))
    tab = cast.sheet_tab(cast.principal)
    tab.click("Revise")
    tab.type("Grade 1 new places", "3")
    stop_updates(cast, tab)
    reason = "🏫".repeat(1_000)
    cast.send_back(reason)
    expect_refused_hand_in(cast, tab, reason)
    wait(20s)
    tab.click("Hand in")
    expect cast.sheet().stage is :handed_in and cast.sheet().figures == proposing(1, 3, 1)
  })
}

test "no last accepted figures are given where an earlier build kept none" {
  school = School { profile: Profile { name: "Oak", neighborhood: "", highest: :grade_2 } }
  expect entries_to_compare(school, Sheet { figures: proposing(1, 1, 1) }).is_empty()
}
