import calls { Edit }
import tasks
import test_tabs { css }
import server/scenarios { anonymous, kill, start, wait }
import ../share/figures { Figures }
import ../share/forecast { Count }
import ../share/samples { at_two_steps, five_in_grade_2, proposing }
import ./main { play }
import ./people
import ./school { Profile }
import ./sheet { Step }
import ./schools
import ./testing/cast { Cast }
import ./testing/clients { invited }
import ./testing/planning { set_district_departures }
import ./testing/sample_schools { accepted_alder, blank_oak }

with scenarios

fn published(cast: Cast) -> List<Count>? {
  cast.opened().published.map(it => it.map(line => line.places))
}

test "accepted places stay through every stage of a revision, until that's accepted" {
  play(() => {
    cast = blank_oak()
    cast.hand_in(proposing(15, 8, 2))
    expect published(cast) is none
    cast.accept()
    cast.save_draft(proposing(4, 0, 1))
    expect published(cast) == some([15, 8, 2])
    cast.hand_in(proposing(4, 0, 1))
    cast.take_back()
    cast.hand_in(proposing(4, 0, 1))
    cast.send_back()
    cast.hand_in(proposing(5, 0, 1))
    kill()
    start([])
    expect published(cast) == some([15, 8, 2])

    cast.accept()
    expect published(cast) == some([5, 0, 1])
    expect cast.steps().map(step => step.name).join(" ")
      == "handed_in accepted revision_begun handed_in taken_back handed_in returned handed_in accepted"
  })
}

test "only a planner decides, only a principal takes back, and only a sheet that's handed in" {
  play(() => {
    cast = blank_oak()
    expect cast.planner.send(each(cast.accepting(), cast.returning())) fails e
      and e.kind is :invalid
    expect cast.take_back() fails e and e.kind is :invalid
    cast.hand_in(proposing(1, 1, 1))
    for decision in [cast.accepting(), cast.returning()] {
      expect cast.principal.send(decision) fails e and e.kind is :forbidden
      expect anonymous().send(decision) fails e and e.kind is :signed_out
    }

    expect cast.planner.send(cast.taking_back()) fails e and e.kind is :forbidden
    expect invited("bo").0.send(cast.taking_back()) fails e and e.kind is :not_found
  })
}

test "a principal who is made a planner can't accept the sheet that they handed in" {
  play(() => {
    cast = blank_oak()
    cast.hand_in(proposing(1, 1, 1))
    cast.planner.send(Server.people.set_role(cast.principal_id, :planner))
    expect cast.principal.send(cast.accepting()) fails e and e.message.contains("another planner")
  })
}

test "a decision is refused if the sheet has been taken back and handed in since" {
  play(() => {
    cast = blank_oak()
    cast.hand_in(proposing(1, 1, 1))
    stale = each(cast.accepting(), cast.returning())
    cast.take_back()
    cast.hand_in(proposing(each(1, 15), 1, 1))
    expect cast.planner.send(stale) fails e and e.code == "changed_elsewhere"
  })
}

test "a sheet isn't accepted if fewer departures have put it over its limit" {
  play(() => {
    cast = blank_oak()
    cast.hand_in(proposing(15, 8, 2))
    stale = cast.accepting()
    set_district_departures(cast.planner, at_two_steps(1, 3))
    expect cast.planner.send(stale) fails e and e.code == "changed_elsewhere"
    expect cast.accept() fails e and e.message == "The most that Kindergarten can offer is 14."
  })
}

test "a school's grades can't change under a sheet that's handed in or accepted" {
  play(() => {
    cast = blank_oak()
    profile = cast.planner.send(Server.schools.settings(cast.school_id)).profile
    growing = Server.schools.set_profile(cast.school_id, Edit.of(profile, Profile {
      ..profile,
      highest: :grade_3,
    }))

    cast.hand_in(proposing(15, 8, 2))
    if each(true, false) { cast.accept() }
    expect cast.planner.send(growing) fails e and e.message.contains("Return the sheet first.")

    cast.send_back()
    _ = cast.planner.send(growing)
    expect cast.hand_in(cast.sheet().figures) fails e
      and e.message.starts_with("Grade 3 has a blank")
  })
}

test "a school can take its sheet back 50 times, and then waits for the planner's decision" {
  play(() => {
    cast = blank_oak()
    for decision in [Step.returned, Step.accepted] {
      cast.hand_in(proposing(1, 1, 1))
      for _ in 0..50 {
        cast.take_back()
        cast.hand_in(proposing(2, 1, 1))
      }

      expect cast.take_back() fails e and e.message.contains("Ask a planner")
      cast.planner.send(if decision is :accepted { cast.accepting() } else { cast.returning() })
    }

    cast.hand_in(proposing(3, 1, 1))
    expect cast.take_back() succeeds
  })
}

test "of an acceptance, a return and a taking back that race, exactly one is made" {
  play(() => {
    (cast, (other_planner, _)) = (blank_oak(), invited("pat", :planner))
    cast.hand_in(proposing(1, 1, 1))
    people = [copy cast.planner, other_planner, copy cast.principal]
    sent = [cast.accepting(), cast.returning(), cast.taking_back()]
    replies = simulate(only: [], () => tasks.map_index(3, i => people[i].post_call(sent[i])))
    expect replies.count(reply => reply.status() < 300) == 1 and cast.steps().size == 2
    expect (replies[0].status() < 300) == (published(cast) is not none)
  })
}

// Changes take effect one at a time, so these are all the ways that the race above can end.
test "whichever of an acceptance, a return and a taking back comes first, the others are refused" {
  play(() => {
    (cast, (other_planner, _)) = (blank_oak(), invited("pat", :planner))
    cast.hand_in(proposing(1, 1, 1))
    people = [copy cast.planner, other_planner, copy cast.principal]
    sent = [cast.accepting(), cast.returning(), cast.taking_back()]
    (first, stride) = (each(0..3), each(1, 2))
    people[first].send(sent[first])
    for late in [(first + stride) % 3, (first + 2 * stride) % 3] {
      expect people[late].send(sent[late]) fails e and e.code == "changed_elsewhere"
    }

    expect cast.steps() == [Step.handed_in, [Step.accepted, Step.returned, Step.taken_back][first]]
    expect published(cast) == if first == 0 { some([1, 1, 1]) } else { none }
  })
}

test "an acceptance is saved whole and once, even if the server crashes or its disk fails" {
  play(() => {
    cast = blank_oak()
    cast.hand_in(proposing(15, 8, 2))
    (same_call, call) = (cast.planner.with_header("idempotency-key", "once"), cast.accepting())
    _ = simulate(() => same_call.post_call(call))
    same_call.send(call)
    expect published(cast) == some([15, 8, 2]) and cast.steps() == [Step.handed_in, Step.accepted]
  })
}

// ## Through the page

test "a sheet is returned, corrected, accepted and revised" with test_tabs {
  play(() => {
    cast = blank_oak()
    cast.hand_in(Figures { ..proposing(15, 8, 2), note: "Room 4 is back." })
    (office, school) = (cast.sheet_tab(cast.planner), cast.sheet_tab(cast.principal))
    expect office.is_visible("Room 4 is back.") and not school.is_visible("Accept")
    office.click("Return")
    office.click("Return to the school")
    expect office.is_visible("Say what has to change, in up to 1,000 characters.")
    office.type("What has to change?", "Keep two seats.")
    office.click("Return to the school")
    wait(5s)

    school.type("Kindergarten new places", "13")
    school.click("Save draft")
    expect school.texts(css(".alert")) == ["Admin returned this sheet. Keep two seats."]
    school.click("Hand in")
    wait(5s)

    // The figures changed on an open screen, so the first press only points that out.
    office.click("Accept")
    office.click("Accept and publish")
    expect office.has_text(css("body"), "has changed since") and published(cast) is none
    office.click("Accept")
    expect office.is_visible("Visitors will see 23 places at Oak straight away.")
    office.click("Accept and publish")
    wait(5s)

    school.click("Revise")
    school.type("Kindergarten new places", "4")
    school.click("Save draft")
    expect school.texts(css(".badge")) == ["Being revised"]
    expect school.texts(css(".published")) == ["13", "8", "2"]
    expect school.texts(css(".stats dd")) == ["14", "11", "0", "23"]
    expect school.texts(css(".step")) == [
      "ann began a revision",
      "Admin accepted 23 places",
      "ann handed in 23 places",
      "Admin returned the sheet",
      "ann handed in 25 places",
    ]
  })
}

test "a planner who handed a sheet in is told that another has to accept it" with test_tabs {
  play(() => {
    alder = accepted_alder()
    bo = alder.add_principal("bo")
    alder.hand_in(five_in_grade_2())
    alder.planner.send(Server.people.set_role(alder.principal_id, :planner))

    sentence = "Another planner has to accept it."
    (anns, admins) = (alder.sheet_tab(alder.principal), alder.sheet_tab(alder.planner))
    expect anns.has_text(css(".alert"), sentence)
    expect anns.is_visible("Return") and not anns.is_visible("Accept")
    expect admins.is_visible("Accept") and not admins.screen().contains(sentence)
    expect alder.sheet_tab(bo).is_visible("Take back")
  })
}

test "a stray click outside a dialog doesn't lose what has been typed in it" with test_tabs {
  play(() => {
    cast = blank_oak()
    cast.hand_in(proposing(1, 1, 1))
    (address, button, field) = each<(Text, Text, Text)>(
      ("/sheets/{cast.school_id}", "Return", "What has to change?"),
      ("/schools", "Add a school", "Name"),
      ("/people", "Invite someone", "Their name"),
    )

    office = cast.planner.open_tab(address)
    office.click(button)
    office.type(field, "Hard to remember")
    office.point_at(css("dialog"), -20.0, -20.0)
    office.pointer_down()
    office.pointer_up()
    wait(1s)
    if office.count(css("dialog")) == 0 { office.click(button) }
    expect office.value(field) == "Hard to remember"
  })
}

test "a revision that's canceled leaves the sheet accepted" with test_tabs {
  play(() => {
    cast = blank_oak()
    cast.publish(proposing(15, 8, 2))
    tab = cast.sheet_tab(cast.principal)
    tab.click("Revise")
    tab.click("Save draft")
    expect tab.is_visible("Nothing has changed since this sheet was accepted.")
    tab.type("Kindergarten new places", "4")
    tab.click("Cancel")
    expect tab.texts(css(".figure"))[2] == "15" and cast.sheet().stage is :accepted
  })
}

test "figures that change while a planner is being asked aren't accepted" with test_tabs {
  play(() => {
    cast = blank_oak()
    cast.hand_in(proposing(1, 1, 1))
    office = cast.sheet_tab(cast.planner)
    office.click("Accept")
    cast.sheet_tab(cast.principal).click("Take back")
    cast.hand_in(proposing(15, 8, 2))
    wait(5s)
    office.click("Accept and publish")
    expect office.has_text(css("body"), "has changed since") and published(cast) is none
  })
}

// The server can only prove that it got the sheet as it is. Sending what was shown is up to the
// page.
test "a sheet isn't decided on if its departures change while a planner is being asked"
    with test_tabs {
  play(() => {
    cast = blank_oak()
    cast.hand_in(proposing(1, 1, 1))
    (office, is_accepting) = (cast.sheet_tab(cast.planner), each(true, false))
    office.click(if is_accepting { "Accept" } else { "Return" })
    if not is_accepting { office.type("What has to change?", "Offer more.") }
    set_district_departures(cast.planner, at_two_steps(0, 0))
    wait(5s)
    office.click(if is_accepting { "Accept and publish" } else { "Return to the school" })
    expect office.has_text(css("body"), "has changed since") and cast.sheet().stage is :handed_in
  })
}

test "a planner is told when fewer departures have put a sheet over its limit" with test_tabs {
  play(() => {
    cast = blank_oak()
    cast.hand_in(proposing(15, 8, 2))
    set_district_departures(cast.planner, at_two_steps(1, 3))
    office = cast.sheet_tab(cast.planner)
    expect office.is_disabled("Accept")
      and office.has_text(css(".alert.danger"), "can offer is 14.")
  })
}
