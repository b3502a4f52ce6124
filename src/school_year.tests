import calls
import tasks
import test_tabs { BrowserTab, css, open_tab }
import server/scenarios { anonymous, kill, start, wait }
import ../share/forecast { Count }
import ../share/samples { at_every_step, birchs_figures, from_kindergarten, in_short }
import ./district { Settings }
import ./main { play, play_on }
import ./school { Profile }
import ./schools
import ./sheet { Step }
import ./sheets { Intent }
import ./overview
import ./testing/cast { Cast }
import ./testing/clients { invited, signed_in }
import ./testing/planning { name_year, regrade, set_district_departures }
import ./testing/sample_schools { accepted_alder, alder_and_birch, blank_oak }
import ./testing/tabs { fields_in_short, fill_in, stop_updates }

with scenarios

test "a planner names the year and corrects it, and each screen follows" with test_tabs {
  play(() => {
    cast = blank_oak()
    (list, overview) = (open_tab("/"), cast.principal.open_tab("/sheets"))
    sheet = cast.sheet_tab(cast.principal)
    office = cast.planner.open_tab("/district")
    for tab in [list, overview, sheet, office] { expect tab.count(css(".year")) == 0 }
    expect not sheet.screen().contains("“Enrolled” means") and list.count(css(".awaited")) == 0

    for (typed, name) in [("2000", "2000–01"), ("2100", "2100–01"), ("2027", "2027–28")] {
      office.type("First calendar year", typed)
      office.click("Name the year")
      wait(5s)
      for tab in [list, overview, sheet, office] { expect tab.has_text(css(".year"), name) }
    }

    expect sheet.is_visible(
      "“Enrolled” means the pupils expected in that grade in 2027–28, before any new ones."
    )
    expect list.texts(css(".awaited")) == ["Places are still to come from 1 school."]
  })
}

test "a year's name is from 2000 to 2100" with test_tabs {
  play(() => {
    (planner, refused) = (blank_oak().planner, each("1999", "2101"))
    office = planner.open_tab("/district")
    office.type("First calendar year", refused)
    office.click("Name the year")
    expect office.is_visible("Enter a year from 2000 to 2100.")

    for now in [refused, "null"] {
      body = `{"change": {"was": null, "now": ` + now + "}}"
      expect 400 <= planner.post("/_calls/school_year/set_name", body).status() < 500
    }

    expect planner.send(Server.school_year.current()).years == Years {}
  })
}

test "a principal and a visitor can't name the year" {
  play(() => {
    naming = Server.school_year.set_name(Edit.of(none, some(2027)))
    expect blank_oak().principal.send(naming) fails e and e.kind is :forbidden
    expect anonymous().send(naming) fails e and e.kind is :signed_out
  })
}

// ## Closing

test "a close drops drafts, clears the places and the due date, and carries accepted figures" {
  play(() => {
    (alder, birch) = alder_and_birch()
    birch.save_draft(Figures { ..birchs_figures(), note: "Soon." })
    expect alder.open_year().closing == Closing { year: 2027, closes: 0, awaited: 1, dropped: 1 }
    wait(1m)
    (since, settings) = (scenarios.checkpoint(), alder.planner.send(Server.district.settings()))
    alder.close_year()
    wait(1m)
    expect since.outgoing_calls("").is_empty()

    directory = anonymous().send(Server.places.directory())
    expect directory.schools.is_empty() and directory.awaited == 2
    expect directory.years.open() == 2028
    expect alder.planner.send(Server.district.settings()) == Settings { ..settings, due: none }
    expect alder.open_year().closing == Closing { year: 2028, closes: 1, awaited: 2, dropped: 0 }
    expect alder.steps() == [Step.handed_in, Step.accepted, Step.year_closed]
    for leaving in [4, 1] {
      set_district_departures(alder.planner, at_every_step(leaving))
      alder.expect_not_started("–/30/– 26/28/– 24/26/–")
      birch.expect_not_started("–/–/– –/–/–")
    }
  })
}

test "a returned sheet is carried from what was accepted, for the grades that its school has now" {
  play(() => {
    (alder, _) = alder_and_birch()
    alder.send_back()
    regrade(alder.planner, alder.school_id, :grade_1, :grade_3)
    expect alder.open_year().closing.dropped == 1
    alder.close_year()
    alder.expect_not_started("–/28/– 24/26/– 20/–/–")

    // Kindergarten wasn't the school's at the close, so it brings nothing back with it.
    regrade(alder.planner, alder.school_id, :kindergarten, :grade_3)
    alder.expect_not_started("–/–/– –/28/– 24/26/– 20/–/–")
  })
}

test "a school that's out of the lottery doesn't hold up a close, and starts blank" {
  play(() => {
    (alder, birch) = alder_and_birch()
    cedar = alder.with_small_school("Cedar")
    for cast in [birch, cedar] { cast.hand_in(birchs_figures()) }
    cedar.accept()
    for cast in [birch, cedar] {
      cast.planner.send(Server.schools.set_in_lottery(cast.school_id, false))
    }

    expect alder.open_year().closing == Closing { year: 2027, closes: 0, awaited: 0, dropped: 0 }
    alder.close_year()
    for cast in [birch, cedar] {
      cast.planner.send(Server.schools.set_in_lottery(cast.school_id, true))
      cast.expect_not_started("–/–/– –/–/–")
    }

    expect anonymous().send(Server.places.directory()).schools.is_empty()
  })
}

test "estimates that were never accepted aren't carried again" {
  play(() => {
    (alder, birch) = alder_and_birch()
    alder.close_year()
    birch.publish(birchs_figures())
    alder.close_year()
    alder.expect_not_started("–/–/– –/–/– –/–/–")
    birch.expect_not_started("–/20/– 11/20/–")
  })
}

test "a year isn't closed without a name, and the name is fixed once it is" {
  play(() => {
    alder = accepted_alder(is_year_named: false)
    expect alder.close_year() fails e
      and e.message == "The year can't be closed yet. It has no name."
    name_year(alder.planner, 2100)
    alder.close_year()
    expect name_year(alder.planner, 2027) fails e and e.message.contains("no longer be changed")
    expect alder.open_year().years.open() == 2101
  })
}

test "only a planner closes a year, with no sheet awaiting review and some school on the list" {
  play(() => {
    (alder, birch) = alder_and_birch()
    expect alder.principal.send(alder.closing()) fails e and e.kind is :forbidden
    expect anonymous().send(alder.closing()) fails e and e.kind is :signed_out

    ash = alder.with_small_school("Ash")
    for cast in [birch, ash] { cast.hand_in(birchs_figures()) }
    expect alder.close_year() fails e and e.message.ends_with("awaiting review: Ash, Birch.")
    for cast in [birch, ash] { cast.send_back() }
    alder.planner.send(Server.schools.set_in_lottery(alder.school_id, false))
    expect alder.close_year() fails e and e.message.ends_with("Visitors see no school.")
    alder.planner.send(Server.schools.set_in_lottery(alder.school_id, true))
    alder.close_year()
    expect alder.close_year() fails e and e.message.ends_with("Visitors see no school.")
  })
}

test "a close is refused if it would drop more than its confirmation said, or has another name" {
  play(() => {
    (alder, birch) = alder_and_birch()
    stale = alder.closing()
    if each(true, false) {
      birch.save_draft(birchs_figures())
    } else {
      name_year(alder.planner, 2026)
    }

    expect alder.planner.send(stale) fails e and e.code == "changed_elsewhere"
  })
}

test "a close is refused if the same number of places with no room are now at more schools" {
  play(() => {
    (alder, birch) = alder_and_birch()
    birch.publish(birchs_figures())
    draft_grade_2(alder, 21)
    birch.save_draft(from_kindergarten([(10, 20, 5), (10, 15, 5)]))
    (stale, asked) = (alder.closing(), alder.open_year().closing)
    expect (asked.outdated_places, asked.outdated_schools) == (11, 1)

    draft_grade_2(alder, 22)
    birch.save_draft(from_kindergarten([(10, 20, 5), (10, 12, 5)]))
    expect alder.open_year().closing == Closing { ..asked, outdated_schools: 2 }
    expect alder.planner.send(stale) fails e and e.code == "changed_elsewhere"
  })
}

test "of two planners who close at the same moment, one is told that the year has closed" {
  play(() => {
    ((alder, _), (pat, _)) = (alder_and_birch(), invited("pat", :planner))
    (planners, call) = ([copy alder.planner, pat], alder.closing())
    replies = simulate(only: [], () => tasks.map_index(2, i => planners[i].post_call(call)))
    expect replies.count(reply => reply.status() < 300) == 1
    expect replies.count(reply => reply.contains("The year has closed")) == 1
    expect alder.open_year().years.open() == 2028
  })
}

test "a close is saved whole and once, even if the server crashes or its disk fails" {
  play(() => {
    (alder, _) = alder_and_birch()
    (same_call, call) = (alder.planner.with_header("idempotency-key", "once"), alder.closing())
    _ = simulate(() => same_call.post_call(call))
    same_call.send(call)
    kill()
    start([])
    alder.expect_not_started("–/30/– 26/28/– 24/26/–")
    expect alder.steps() == [Step.handed_in, Step.accepted, Step.year_closed]
  })
}

// The last build that had no years saved these files, with the schools of `alder_and_birch`.
const saved_0: [u8] = embed "before_years/state.0"
const saved_1: [u8] = embed "before_years/state.1"
const saved_end: [u8] = embed "before_years/state.end"

test "schools that were saved before there were years open as they were, and can be carried" {
  files: [(Str, [u8])] = [
    ("data/state.0", saved_0),
    ("data/state.1", saved_1),
    ("data/state.end", saved_end),
  ]
  play_on(files, () => {
    (planner, (bo, bo_id)) = (signed_in("admin"), invited("bo"))
    listed = anonymous().send(Server.places.directory())
    expect listed.years == Years {} and listed.awaited == 1
    expect listed.schools.flat_map(it => it.places.map(line => line.places)) == [26, 8, 3]
    alder = Cast { planner, principal: bo, principal_id: bo_id, school_id: listed.schools[0].id }
    planner.send(Server.schools.add_principal(alder.school_id, bo_id))
    expect planner.send(Server.overview.all()).summaries.map(it => it.status.label)
      == ["Accepted", "Not started"]
    expect in_short(alder.sheet().figures) == "2/30/26 20/28/8 21/26/3"
    expect alder.steps() == [Step.handed_in, Step.accepted]
    expect alder.close_year() fails e and e.message.ends_with("It has no name.")

    name_year(planner, 2027)
    alder.close_year()
    expect anonymous().send(Server.places.closed(2027)).schools == listed.schools
    alder.expect_not_started("–/30/– 26/28/– 24/26/–")
    expect name_year(planner, 2026) fails e and e.kind is :invalid
  })
}

// ## Through the page

const estimates = "These figures are estimates from last year. Check them against the roll."

test "a planner is told what a close drops, and open screens then follow it" with test_tabs {
  play(() => {
    (alder, birch) = alder_and_birch()
    birch.save_draft(birchs_figures())
    _ = alder.with_small_school("Cedar")
    (office, overview) = (alder.planner.open_tab("/district"), alder.principal.open_tab("/sheets"))
    alders = alder.sheet_tab(alder.principal)
    birchs = birch.sheet_tab(birch.principal)
    office.click("Close the year")
    expect office.has_text(
      css("dialog"),
      "2 schools have no accepted places. 1 school has a saved draft, revision or returned sheet",
    )
    office.click("Cancel")
    expect alder.open_year().years.closes == 0 and overview.count(css(".due")) == 1

    office.click("Close the year")
    office.click("Close and open 2028–29")
    wait(5s)
    for tab in [office, overview, alders, birchs] { expect tab.has_text(css(".year"), "2028–29") }
    expect office.value("Sheets are due on") == "" and not office.is_visible("Name the year")
    expect overview.texts(css(".badge")) == ["Not started", "Not started", "Not started"]
    expect overview.count(css(".due")) == 0
    expect fields_in_short(birchs) == "–/–/– –/–/–" and not birchs.is_visible(estimates)
    expect fields_in_short(alders) == "–/30/– 26/28/– 24/26/–" and alders.is_visible(estimates)
    expect alders.is_visible("The year has closed, and this is the new year's sheet.")
    expect alders.texts(css(".step"))
      == ["Admin closed 2027–28", "Admin accepted 37 places", "ann handed in 37 places"]
  })
}

test "a draft that's saved while a planner is being asked isn't dropped unannounced"
    with test_tabs {
  play(() => {
    (alder, birch) = alder_and_birch()
    office = alder.planner.open_tab("/district")
    office.click("Close the year")
    birch.save_draft(birchs_figures())
    wait(5s)
    office.click("Close and open 2028–29")
    expect office.has_text(css("body"), "has changed since") and alder.closes() == 0
    office.click("Close the year")
    expect office.has_text(css("dialog"), "1 school has a saved draft")
    office.click("Close and open 2028–29")
    expect alder.closes() == 1
  })
}

// Alder's accepted figures, with another capacity in Grade 2.
fn draft_grade_2(alder: Cast, capacity: Count) {
  figures = from_kindergarten([(2, 30, 26), (20, 28, 8), (21, capacity, 3)])
  alder.save_draft(figures)
}

// Opens the confirmation of a close, and gives its text.
fn ask_to_close(office: BrowserTab) -> Text {
  wait(5s)
  office.click("Close the year")
  office.texts(css("dialog")).join(" ")
}

test "a planner is told of the places with no room, and closes only on the numbers they were told"
    with test_tabs {
  play(() => {
    (alder, birch) = alder_and_birch()
    birch.publish(birchs_figures())
    office = alder.planner.open_tab("/district")
    expect not ask_to_close(office).contains("room")
    office.click("Cancel")

    alder.send_back()
    draft_grade_2(alder, 8)
    question = ask_to_close(office)
    expect question.contains("1 school has a saved draft, revision or returned sheet")
    expect question.contains("There's no room for 29 public places at 1 school.")
    draft_grade_2(alder, 20)
    wait(each(0s, 5s))
    office.click("Close and open 2028–29")
    expect office.has_text(css("body"), "has changed since") and alder.closes() == 0

    expect ask_to_close(office).contains("There's no room for 13 public places at 1 school.")
    office.click("Close and open 2028–29")
    recorded = anonymous().send(Server.places.closed(2027)).schools[0].places
    expect recorded.map(line => (line.places, line.in_doubt)) == [(26, 0), (8, 0), (3, 0)]
    alder.expect_not_started("–/30/– 26/28/– 24/26/–")
  })
}

test "a close tells of an accepted sheet's places with no room, while its school is in the lottery"
    with test_tabs {
  play(() => {
    (alder, birch) = alder_and_birch()
    birch.publish(birchs_figures())
    set_district_departures(alder.planner, at_every_step(1))
    office = alder.planner.open_tab("/district")
    expect ask_to_close(office).contains("There's no room for 1 public place at 1 school.")
    office.click("Cancel")
    alder.planner.send(Server.schools.set_in_lottery(alder.school_id, false))
    expect not ask_to_close(office).contains("room")
  })
}

test "carried figures are estimates until a principal first saves, even unchanged" with test_tabs {
  play(() => {
    (alder, _) = alder_and_birch()
    alder.close_year()
    address = "/sheets/{alder.school_id}"
    (school, office) = (alder.principal.open_tab(address), alder.planner.open_tab(address))
    expect school.is_visible(estimates) and office.is_visible(estimates)
    school.click("Save draft")
    wait(5s)
    for tab in [school, office] {
      expect not tab.is_visible(estimates) and tab.texts(css(".badge")) == ["Draft"]
    }

    expect fields_in_short(school) == "–/30/– 26/28/– 24/26/–"
  })
}

test "a school with one grade offers its spare seats, and carries only its capacity"
    with test_tabs {
  play(() => {
    profile = Profile { name: "Cedar", neighborhood: "", lowest: :grade_9, highest: :grade_9 }
    cedar = accepted_alder().with_school(profile)
    tab = cedar.sheet_tab(cedar.principal)
    tab.type("Grade 9 enrolled", "20")
    expect tab.is_disabled("Offer the most in every grade")
    tab.type("Grade 9 room capacity", "30")
    tab.click("Offer the most in every grade")
    expect fields_in_short(tab) == "20/30/10" and tab.texts(css(".check")) == ["Fills Grade 9"]

    tab.click("Hand in")
    cedar.accept()
    expect open_tab("/").texts(css(".found")) == ["47 places at 2 schools"]
    cedar.close_year()
    wait(5s)
    expect fields_in_short(tab) == "–/30/–"
  })
}

test "a planner is shown what holds a close up, and is told if another got there first"
    with test_tabs {
  play(() => {
    ((alder, birch), (pat, _)) = (alder_and_birch(), invited("pat", :planner))
    birch.hand_in(birchs_figures())
    (first, second) = (alder.planner.open_tab("/district"), pat.open_tab("/district"))
    expect first.is_disabled("Close the year") and first.has_text(css(".obstacle"), ": Birch.")
    birch.send_back()
    wait(5s)

    for tab in [first, second] { tab.click("Close the year") }
    for tab in [first, second] {
      tab.click("Close and open 2028–29")
      wait(each(0s, 2s))
    }

    expect second.screen().contains("The year has closed") and alder.open_year().years.closes == 1
    expect second.is_disabled("Close the year")
    expect second.has_text(css(".obstacle"), "Visitors see no school.")
  })
}

test "a closed year's return doesn't hold up a hand-in, but the new year's does" with test_tabs {
  play(() => {
    (alder, _) = alder_and_birch()
    alder.send_back("Last year's reason.")
    regrade(alder.planner, alder.school_id, :grade_1, :grade_3)
    alder.close_year()
    tab = alder.sheet_tab(alder.principal)
    expect tab.texts(css(".alert")) == [estimates] and tab.texts(css(".badge")) == ["Not started"]
    tab.type("Grade 1 enrolled", "20")
    tab.type("Grade 3 room capacity", "26")
    tab.click("Offer the most in every grade")
    tab.click("Hand in")
    figures = alder.sheet().figures
    expect alder.sheet().stage is :handed_in and in_short(figures) == "20/28/8 24/26/2 20/26/6"

    stale = alder.saving(figures, :hand_in)
    alder.send_back("This year's reason.")
    expect alder.principal.send(stale) fails e and e.message.ends_with("This year's reason.")
    wait(5s)
    tab.click("Hand in")
    expect alder.sheet().stage is :handed_in
  })
}

test "a school that has used up its take-backs has 50 more in the new year" {
  play(() => {
    (_, birch) = alder_and_birch()
    for year in 0..2 {
      if year > 0 { birch.close_year() }
      for _ in 0..50 {
        birch.hand_in(birchs_figures())
        birch.take_back()
      }
    }

    birch.hand_in(birchs_figures())
    expect birch.take_back() fails e and e.message.contains("Ask a planner")
  })
}

// ## Old screens

const year_has_closed = "The year has closed since this screen showed it, so nothing was changed."

// The open year is 2027–28 both before and after, so its name can't tell that a screen is old.
fn rename_and_close(cast: Cast) {
  name_year(cast.planner, 2026)
  cast.close_year()
}

test "each request from before a close is refused, whatever has become of its sheet" {
  play(() => {
    (alder, birch) = alder_and_birch()
    settings = alder.planner.send(Server.district.settings())
    saves = Intent.all.map(intent => birch.saving(birchs_figures(), intent))
    birch.hand_in(birchs_figures())
    decisions = [birch.accepting(), birch.returning(), alder.returning()]
    take_back = birch.taking_back()
    birch.send_back()
    close = alder.closing()
    rename_and_close(alder)

    for is_handed_in in [false, true] {
      if is_handed_in { birch.hand_in(birchs_figures()) }
      before = [alder.sheet(), birch.sheet()]
      for save in saves {
        expect birch.principal.send(save) fails e and e.message == year_has_closed
      }

      expect birch.principal.send(take_back) fails e and e.message == year_has_closed
      for call in decisions[..] + [close] {
        expect alder.planner.send(call) fails e and e.message == year_has_closed
      }

      expect [alder.sheet(), birch.sheet()] == before
    }

    undated = Settings { ..settings, due: none }
    expect alder.planner.send(Server.district.save(Edit.of(undated, settings))) fails e
      and e.message == year_has_closed
  })
}

test "a principal's old screen is refused, and its typing never fills the new sheet"
    with test_tabs {
  play(() => {
    (alder, birch) = alder_and_birch()
    tab = birch.sheet_tab(birch.principal)
    stop_updates(alder, tab)
    fill_in(tab, birchs_figures())
    wait(2s)
    rename_and_close(alder)
    expect fields_in_short(tab) == "10/20/5 10/20/5"
    tab.click(each("Save draft", "Hand in"))
    wait(2s)
    expect tab.screen().contains(year_has_closed)
    expect fields_in_short(tab) == "–/–/– –/–/–"
    wait(20s)
    tab.reload()
    expect fields_in_short(tab) == "–/–/– –/–/–"
    birch.expect_not_started("–/–/– –/–/–")
    wait(20s)
  })
}

test "a planner's old screen can't return a sheet" with test_tabs {
  play(() => {
    ((alder, _), (pat, _)) = (alder_and_birch(), invited("pat", :planner))
    tab = alder.sheet_tab(pat)
    stop_updates(alder, tab)
    rename_and_close(alder)
    tab.click("Return")
    tab.type("What has to change?", "Count again.")
    tab.click("Return to the school")
    wait(2s)
    expect tab.screen().contains(year_has_closed) and tab.count(css("dialog")) == 0
    alder.expect_not_started("–/30/– 26/28/– 24/26/–")
    wait(20s)
  })
}

test "a planner's old screen can't set a due date or close the year again" with test_tabs {
  play(() => {
    ((alder, _), (pat, _)) = (alder_and_birch(), invited("pat", :planner))
    tab = pat.open_tab("/district")
    is_closing = each(false, true)
    tab.type("Sheets are due on", "2027-03-26")
    if is_closing { tab.click("Close the year") }

    // This screen asks for news every two seconds, and the press comes first.
    rename_and_close(alder)
    expect tab.value("Sheets are due on") == "2027-03-26"
    tab.click(if is_closing { "Close and open 2028–29" } else { "Save" })
    wait(2s)
    expect tab.screen().contains(year_has_closed)
    expect tab.value("Sheets are due on") == ""
    expect pat.send(Server.district.settings()).due is none and alder.closes() == 1
  })
}

test "typing from a closed year stays out of the new sheet, wherever it was kept" with test_tabs {
  play(() => {
    (alder, birch) = alder_and_birch()
    (cast, carried) = each((birch, "–/–/– –/–/–"), (alder, "–/30/– 26/28/– 24/26/–"))
    (address, way) = ("/sheets/{cast.school_id}", each("stays", "leaves", "closes"))
    var tab = cast.principal.open_tab(address)
    if tab.is_visible("Revise") { tab.click("Revise") }
    fill_in(tab, birchs_figures())
    tab.type("Note for the planner", "Last year's.")
    wait(2s)
    if way == "leaves" { tab.click("Sheets") }
    if way == "closes" { tab.close() }
    rename_and_close(alder)
    wait(5s)
    if way == "leaves" { tab.back() }
    if way == "closes" { tab = cast.principal.open_tab(address) }

    for _ in 0..2 {
      wait(2s)
      expect fields_in_short(tab) == carried and tab.value("Note for the planner") == ""
      tab.reload()
    }

    // The new year's own typing is kept, and can be saved.
    tab.type("Note for the planner", "This year's.")
    wait(2s)
    tab.reload()
    tab.click("Save draft")
    expect in_short(cast.sheet().figures) == carried and cast.sheet().figures.note == "This year's."
  })
}

test "correcting the year's name refuses no save, and keeps the typing" with test_tabs {
  play(() => {
    (alder, birch) = alder_and_birch()
    tab = birch.sheet_tab(birch.principal)
    if each(true, false) { stop_updates(alder, tab) }
    fill_in(tab, birchs_figures())
    name_year(alder.planner, 2026)
    wait(2s)
    tab.click(each("Save draft", "Hand in"))
    expect birch.sheet().figures == birchs_figures()
    wait(20s)
  })
}
