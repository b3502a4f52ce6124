import calls
import tasks
import test_tabs { BrowserTab, css }
import server/scenarios { anonymous, checkpoint, kill, start, wait }
import ../share/samples {
  alders_figures, at_every_step, birchs_figures, five_in_grade_2, from_kindergarten, in_short,
}
import ./main { play }
import ./overview
import ./places
import ./schools
import ./sheet { Step }
import ./testing/cast { Cast }
import ./testing/clients { invited }
import ./testing/planning { regrade, set_district_departures, usual_profile }
import ./testing/sample_schools { accepted_alder, alder_and_birch }
import ./testing/tabs { fields_in_short, fill_in }

with scenarios

fn recount() -> Figures {
  Figures { ..from_kindergarten([(2, 30, 26), (25, 28, 1), (21, 26, 3)]), note: "Recount" }
}

const discarded_once: [Step] = [:handed_in, :accepted, :revision_begun, :revision_discarded]

fn expect_accepted(cast: Cast, figures: Figures) {
  expect cast.opened().status is :accepted and cast.sheet().figures == figures
}

fn expect_refused(cast: Cast, reason: Str) {
  before = cast.opened()
  expect cast.discard() fails e and e.message.contains(reason)
  expect cast.opened() == before
}

test "a discard brings back the accepted sheet, and neither visitors nor the planner hear of it" {
  play(() => {
    alder = accepted_alder()
    wait(24h, jumps: 24)
    (since, summaries) = (checkpoint(), alder.planner.send(Server.overview.all()).summaries)
    (list, download) =
      (anonymous().send(Server.places.directory()), anonymous().get("/places.csv").body)
    alder.save_draft(recount())
    expect alder.planner.send(Server.overview.all()).summaries.map(it => (it.proposed, it.outdated))
      == [(30, 5)]
    alder.discard()
    wait(1m)

    for is_restarted in [false, true] {
      if is_restarted {
        kill()
        start([])
      }

      expect_accepted(alder, alders_figures())
      expect alder.steps() == discarded_once
      expect alder.planner.send(Server.overview.all()).summaries == summaries
      expect anonymous().send(Server.places.directory()) == list
      expect anonymous().get("/places.csv").body == download
      expect since.outgoing_calls("").is_empty()
    }
  })
}

test "a discard goes back to the latest acceptance, and the sheet can then be revised again" {
  play(() => {
    alder = accepted_alder()
    alder.publish(five_in_grade_2())
    for _ in 0..2 {
      alder.save_draft(from_kindergarten([(2, 30, 20), (20, 28, 8), (21, 26, 5)]))
      alder.discard()
      expect_accepted(alder, five_in_grade_2())
      expect alder.opened().history[0].places == 39
    }
  })
}

test "only a school's own principals discard its revision" {
  play(() => {
    alder = accepted_alder()
    bo = alder.add_principal("bo")
    cy = Cast(alder.planner, invited("cy"), usual_profile("Birch")).principal
    alder.save_draft(recount())
    call = alder.discarding()
    expect alder.planner.send(call) fails e and e.kind is :forbidden
    expect cy.send(call) fails e and e.kind is :not_found
    expect anonymous().send(call) fails e and e.kind is :signed_out

    alder.planner.send(Server.schools.set_in_lottery(alder.school_id, false))
    expect bo.send(call) fails e and e.message == "Alder has been taken out of the lottery."
    alder.planner.send(Server.schools.set_in_lottery(alder.school_id, true))
    expect bo.send(call) succeeds
  })
}

test "only a sheet that's being revised has a revision to discard" {
  play(() => {
    (alder, birch) = alder_and_birch()
    for cast in [alder, birch] { expect_refused(cast, "isn't being revised") }
    alder.hand_in(five_in_grade_2())
    birch.save_draft(birchs_figures())
    for cast in [alder, birch] { expect_refused(cast, "isn't being revised") }
    alder.send_back()
    expect_refused(alder, "isn't being revised")
  })
}

test "a discard is refused if the revision isn't the one that was shown" {
  play(() => {
    alder = accepted_alder()
    bo = alder.add_principal("bo")
    alder.save_draft(recount())
    stale = alder.discarding()
    later = each(five_in_grade_2(), Figures { ..recount(), note: "Second recount" }, recount())

    // The same figures in a later revision aren't the same revision.
    if later == recount() { bo.send(stale) }
    alder.save_draft(later)
    expect alder.principal.send(stale) fails e and e.code == "changed_elsewhere"
    expect alder.sheet().figures == later
  })
}

test "of two principals who discard at the same moment, one is refused" {
  play(() => {
    alder = accepted_alder()
    bo = alder.add_principal("bo")
    alder.save_draft(recount())
    (principals, call) = ([copy alder.principal, bo], alder.discarding())
    replies = simulate(only: [], () => tasks.map_index(2, i => principals[i].post_call(call)))
    expect replies.count(reply => reply.status() < 300) == 1
    expect replies.count(reply => reply.contains("changed_elsewhere")) == 1
    expect alder.steps() == discarded_once
  })
}

test "a discard is saved whole and once, even if the server crashes or its disk fails" {
  play(() => {
    alder = accepted_alder()
    alder.save_draft(recount())
    (same_call, call) = (alder.principal.with_header("idempotency-key", "once"), alder.discarding())
    _ = simulate(() => same_call.post_call(call))
    same_call.send(call)
    expect_accepted(alder, alders_figures())
    expect alder.steps() == discarded_once
  })
}

test "a close has no discarded revision to drop, and carries the accepted figures" {
  play(() => {
    alder = accepted_alder()
    alder.save_draft(recount())
    expect alder.open_year().closing.dropped == 1
    call = alder.discarding()
    alder.principal.send(call)
    expect alder.open_year().closing.dropped == 0
    alder.close_year()
    expect alder.principal.send(call) fails e and e.message.starts_with("The year has closed")
    expect_refused(alder, "isn't being revised")
    alder.expect_not_started("–/30/– 26/28/– 24/26/–")
  })
}

// ## Where the accepted figures can't come back

test "a discard is refused while the school's grades aren't those that were accepted" {
  play(() => {
    alder = accepted_alder()
    alder.save_draft(recount())
    regrade(alder.planner, alder.school_id, :kindergarten, each(:grade_1, :grade_3))
    if each(false, true) { alder.save_draft(alder.sheet().figures) }
    expect_refused(alder, "The school's grades have changed")
    regrade(alder.planner, alder.school_id, :kindergarten, :grade_2)
    alder.discard()
    expect_accepted(alder, alders_figures())
  })
}

test "a discard is refused where an earlier build kept no accepted figures" {
  expect figures_to_restore(Sheet { figures: recount() }) fails e
    and e.message.ends_with("The accepted figures weren't kept.")
}

test "a discard is refused while new departures put the accepted places over their limits" {
  play(() => {
    alder = accepted_alder()
    alder.save_draft(recount())
    set_district_departures(alder.planner, at_every_step(1))
    expect_refused(alder, "The most that Grade 1 can offer is 7.")
    set_district_departures(alder.planner, at_every_step(2))
    alder.discard()
    expect_accepted(alder, alders_figures())
  })
}

test "a discard can't undo a planner's return of the accepted sheet, but can follow that of a revision" {
  play(() => {
    alder = accepted_alder()
    if each(false, true) {
      alder.save_draft(recount())
      alder.discard()
    }

    alder.send_back("The annex won't open.")
    for _ in 0..2 {
      alder.hand_in(recount())
      alder.take_back()
      expect_refused(alder, "A planner returned the sheet after it was accepted.")
      alder.hand_in(recount())
      alder.send_back()
    }

    alder.publish(five_in_grade_2())
    alder.hand_in(recount())
    alder.send_back()
    alder.hand_in(recount())
    alder.take_back()
    alder.discard()
    expect_accepted(alder, five_in_grade_2())
  })
}

test "a school can discard 50 revisions, and has 50 more after a planner's decision" {
  play(() => {
    alder = accepted_alder()
    for _ in 0..2 {
      for _ in 0..50 {
        alder.save_draft(recount())
        alder.discard()
      }

      alder.save_draft(recount())
      expect_refused(alder, "50 have been discarded")

      // Discards don't use up its take-backs.
      alder.hand_in(five_in_grade_2())
      alder.take_back()
      alder.publish(five_in_grade_2())
    }
  })
}

// ## Through the page

fn discard_by_button(tab: BrowserTab) {
  tab.click("Discard revision")
  tab.click("Discard it")
}

test "a discarded revision leaves the sheet as it was accepted, by the same planner on the same day"
    with test_tabs {
  play(() => {
    alder = accepted_alder()
    wait(24h, jumps: 24)
    (tab, office) = (alder.sheet_tab(alder.principal), alder.sheet_tab(alder.planner))
    overview = alder.planner.open_tab("/sheets")
    tab.click("Revise")
    expect not tab.is_visible("Discard revision")
    fill_in(tab, recount())
    tab.type("Note for the planner", "Recount")
    tab.click("Save draft")
    wait(5s)
    expect tab.texts(css(".stats dd")) == ["30", "4", "0", "37", "No room for 5 of them"]
    expect office.texts(css(".badge")) == ["Being revised"]
    expect not office.is_visible("Discard revision")

    discard_by_button(tab)
    wait(5s)
    expect overview.texts(css(".badge")) == ["Accepted"]
    for screen in [tab, office] {
      expect screen.texts(css(".badge")) == ["Accepted"] and screen.is_visible("Annex opens in May")
      expect screen.texts(css(".figure")).join(" ") == "2 30 26 20 28 8 21 26 3"
      expect screen.texts(css(".stats dd")) == ["37", "2", "0", "37"]
      expect screen.texts(css(".alert"))
        == ["Admin accepted these places on Mar 1, 2027, and visitors can see them."]
      expect screen.texts(css(".step")) == [
        "ann discarded the revision",
        "ann began a revision",
        "Admin accepted 37 places",
        "ann handed in 37 places",
      ]
    }
  })
}

test "saying no keeps the revision and the typing, and saying yes loses both for good"
    with test_tabs {
  play(() => {
    alder = accepted_alder()
    alder.save_draft(recount())
    tab = alder.sheet_tab(alder.principal)
    tab.type("Kindergarten new places", each("20", "twenty"))
    typed = fields_in_short(tab)
    wait(2s)
    if each(false, true) { tab.reload() }
    tab.click("Discard revision")
    expect tab.has_text(css("dialog"), "The saved changes and any unsaved typing will be lost.")
    tab.click("Keep it")
    expect fields_in_short(tab) == typed and alder.sheet().figures == recount()

    tab.set_network(each(:ok, :lost_reply(1)))
    discard_by_button(tab)
    wait(45s)
    if each(false, true) { tab.reload() }
    for _ in 0..2 {
      expect not tab.screen().contains("Kindergarten new places")
      tab.click("Revise")
      expect fields_in_short(tab) == "2/30/26 20/28/8 21/26/3"
      expect tab.value("Note for the planner") == "Annex opens in May"
      expect not tab.is_visible("You have unsaved changes.")
      wait(2s)
      tab.reload()
    }

    expect alder.steps() == discarded_once
  })
}

test "a revision that's handed in has to be taken back before either principal can discard it"
    with test_tabs {
  play(() => {
    alder = accepted_alder()
    bo = alder.add_principal("bo")
    (anns, bos) = (alder.sheet_tab(alder.principal), alder.sheet_tab(bo))
    bos.click("Revise")
    alder.hand_in(five_in_grade_2())
    wait(5s)
    for tab in [anns, bos] { expect not tab.is_visible("Discard revision") }
    anns.click("Take back")
    wait(5s)
    bos.type("Grade 2 new places", "4")
    discard_by_button(bos)
    expect bos.texts(css(".figure"))[8] == "3"
    expect bos.texts(css(".step"))[0] == "bo discarded the revision"
    bos.click("Revise")
    expect bos.value("Grade 2 new places") == "3"
  })
}

test "a draft that has never been accepted has no button to discard it" with test_tabs {
  play(() => {
    (_, birch) = alder_and_birch()
    birch.save_draft(birchs_figures())
    tab = birch.sheet_tab(birch.principal)
    expect tab.is_visible("Save draft") and not tab.is_visible("Discard revision")
  })
}

test "a change that's saved while a principal is being asked is kept, and only one of two discards"
    with test_tabs {
  play(() => {
    alder = accepted_alder()
    bo = alder.add_principal("bo")
    alder.save_draft(recount())
    (anns, bos) = (alder.sheet_tab(alder.principal), alder.sheet_tab(bo))
    anns.type("Kindergarten new places", "20")
    anns.click("Discard revision")
    bos.type("Grade 2 new places", "4")
    bos.click("Save draft")
    wait(each(0s, 5s))
    anns.click("Discard it")
    expect anns.screen().contains("has changed since")
    expect in_short(alder.sheet().figures) == "2/30/26 25/28/1 21/26/4"
    wait(5s)
    expect fields_in_short(anns) == "2/30/20 25/28/1 21/26/4"

    for tab in [anns, bos] { tab.click("Discard revision") }

    // Bo's answer is still on its way when Ann's arrives.
    bos.set_network(:late_request(1s), only: "/_calls/revisions/discard")
    for tab in [bos, anns] { tab.click("Discard it") }
    wait(2s)
    expect anns.is_visible("The revision is discarded.")
    expect bos.screen().contains("has changed since") and bos.texts(css(".badge")) == ["Accepted"]
    expect alder.steps() == discarded_once
  })
}

test "a discard loses the typing of a tab that was closed too" with test_tabs {
  play(() => {
    alder = accepted_alder()
    alder.save_draft(recount())
    (tab, closed) = (alder.sheet_tab(alder.principal), alder.sheet_tab(alder.principal))
    tab.type("Kindergarten new places", "20")
    closed.type("Grade 2 new places", "4")
    wait(2s)
    closed.close()
    wait(2s)
    discard_by_button(tab)
    wait(2s)
    for _ in 0..2 {
      tab.click("Revise")
      expect fields_in_short(tab) == "2/30/26 20/28/8 21/26/3"
      tab.reload()
    }
  })
}

test "the question gives each saved figure that typing hides, and no other" with test_tabs {
  play(() => {
    alder = accepted_alder()
    bo = alder.add_principal("bo")
    alder.save_draft(five_in_grade_2())
    tab = alder.sheet_tab(bo)
    tab.click("Discard revision")
    expect not tab.has_text(css("dialog"), "Where you've typed")
    tab.click("Keep it")

    tab.type("Grade 1 enrolled", "22")
    tab.type("Grade 1 new places", "")
    tab.type("Note for the planner", "Mine")
    wait(2s)
    alder.save_draft(recount())
    wait(5s)
    if each(false, true) { tab.reload() }
    expect fields_in_short(tab) == "2/30/26 22/28/– 21/26/3"
    tab.click("Discard revision")
    expect tab.has_text(
      css("dialog"),
      "the saved revision has: Grade 1 enrolled, 25; Grade 1 new places, 1; the note “Recount”.",
    )
    tab.click("Discard it")
    expect_accepted(alder, alders_figures())
  })
}

// ## The last accepted figures

// Checks the table on each tab, as `in_short` would write it with each grade's name first.
fn expect_last_accepted(tabs: [BrowserTab], expected: [Str]) {
  wait(5s)
  for tab in tabs {
    rows = tab.texts(css(".last-accepted td")).chunks(4).map(cells => cells.join("/"))
    expect rows.join(" ") == expected.join(" ")
    expect tab.count(css("h2", text: "Last accepted figures")) == Int(not expected.is_empty())
    expect tab.count(css(".last-accepted input")) == 0
  }
}

fn staff_tabs(cast: Cast) -> List<BrowserTab> {
  [cast.principal, cast.planner].map(person => cast.sheet_tab(person))
}

const first_rows: [Str] = ["Kindergarten/2/30/26", "Grade 1/20/28/8", "Grade 2/21/26/3"]

test "the last accepted figures are shown beside a revision, until another is accepted"
    with test_tabs {
  play(() => {
    alder = accepted_alder()
    tabs = staff_tabs(alder)
    expect_last_accepted(tabs, [])
    alder.save_draft(recount())
    set_district_departures(alder.planner, at_every_step(1))
    expect_refused(alder, "no longer fit")
    expect_last_accepted(tabs, first_rows)
    expect fields_in_short(tabs[0]) == "2/30/26 25/28/1 21/26/3"
    expect tabs[1].texts(css(".figure")).join(" ") == "2 30 26 25 28 1 21 26 3"

    corrected = from_kindergarten([(2, 30, 26), (20, 28, 7), (21, 26, 3)])
    alder.hand_in(corrected)
    expect_last_accepted(tabs, first_rows)
    alder.send_back()
    expect_last_accepted(tabs, first_rows)
    alder.publish(corrected)
    expect_last_accepted(tabs, [])
    alder.save_draft(recount())
    expect_last_accepted(tabs, [first_rows[0], "Grade 1/20/28/7", first_rows[2]])
  })
}

test "a change to just the note begins a revision, if it has up to 1,000 letters" with test_tabs {
  set_time_limit(2m)
  play(() => {
    alder = accepted_alder()
    tab = alder.sheet_tab(alder.principal)
    tab.click("Revise")
    tab.type("Note for the planner", "a".repeat(1_001))
    tab.click("Save draft")
    expect tab.is_visible("Keep the note to 1,000 characters.")
    expect tab.texts(css(".badge")) == ["Accepted"]
    expect_accepted(alder, alders_figures())

    tab.type("Note for the planner", "a".repeat(1_000))
    tab.click("Save draft")
    expect tab.texts(css(".badge")) == ["Being revised"]
    expect alder.sheet().figures == Figures { ..alders_figures(), note: "a".repeat(1_000) }
    expect_last_accepted([tab], first_rows)
  })
}

test "last accepted figures are only shown for this year, and for grades that the school still has"
    with test_tabs {
  play(() => {
    alder = accepted_alder()
    (tabs, birch) = (staff_tabs(alder), alder.with_small_school("Birch"))
    birch.save_draft(birchs_figures())
    expect_last_accepted(staff_tabs(birch), [])

    alder.save_draft(recount())
    regrade(alder.planner, alder.school_id, :kindergarten, :grade_3)
    expect_last_accepted(tabs, first_rows)
    regrade(alder.planner, alder.school_id, :grade_1, :grade_3)
    expect_last_accepted(tabs, first_rows[1..])
    regrade(alder.planner, alder.school_id, :grade_3, :grade_3)
    expect_last_accepted(tabs, [])
    regrade(alder.planner, alder.school_id, :kindergarten, :grade_2)
    alder.close_year()
    expect_last_accepted(tabs, [])
  })
}
