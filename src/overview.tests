import test_tabs { BrowserTab, css }
import server/scenarios { TestClient, wait }
import ../share/samples { at_two_steps, proposing }
import ./main { play }
import ./testing/cast { Cast }
import ./testing/clients { invited, signed_in }
import ./testing/planning { add_school, regrade, set_district_departures, set_due }
import ./testing/sample_schools { accept_elm, blank_oak }

with scenarios

fn table_rows(tab: BrowserTab) -> List<Text> {
  tab.texts(css("tbody td")).chunks(6).map(cells => cells.join("|"))
}

test "a planner sees every sheet, and a principal only their own" with test_tabs {
  play(() => {
    cast = blank_oak()
    _ = add_school(cast.planner, "Ash")
    accept_elm(cast)
    cast.hand_in(proposing(11, 8, 1))
    (oak, ash, elm) = (
      "Oak|Awaiting review|20|5|–|",
      "Ash|Not started|0|–|–|",
      "Elm|Accepted|7|3|7|1 crowded year group",
    )

    office = cast.planner.open_tab("/sheets")
    expect table_rows(office) == [oak, ash, elm]
    expect office.texts(css(".stats dd")) == ["1", "1 of 3", "7", "8"]
    expect office.texts(css(".grade-chart b")) == ["11", "8", "8", "0"]
    expect office.texts(css(".column small")) == ["+4", "+4"]
    expect office.attribute(css(".grade-chart li:first-child .new"), "style")?.contains("73%")
      == true
    expect office.attribute(css(".grade-chart li:first-child .unused"), "style")?.contains("26%")
      == true
    expect table_rows(cast.principal.open_tab("/sheets")) == [oak, elm]
  })
}

test "accepted places that no longer fit are flagged, and stay public" with test_tabs {
  play(() => {
    cast = blank_oak()
    cast.publish(proposing(15, 8, 0))
    set_district_departures(cast.planner, at_two_steps(2, 1))
    expect table_rows(cast.planner.open_tab("/sheets"))
      == ["Oak|Accepted|23|2|23|No room for 4 public places"]

    // The warning lasts until figures that fit are accepted.
    cast.hand_in(proposing(13, 6, 0))
    expect table_rows(cast.planner.open_tab("/sheets"))
      == ["Oak|Awaiting review|19|2|23|No room for 4 public places"]
    expect cast.sheet_tab(cast.principal).is_visible("No room for 4 of them")
    cast.accept()
    cast.save_draft(proposing(16, 6, 0))
    expect table_rows(cast.planner.open_tab("/sheets"))
      == ["Oak|Being revised|22|2|19|3 places over the limit"]
  })
}

// Checks both of the places where the warning is shown, for the planner and for the school.
fn expect_no_room_for(cast: Cast, places: Int) {
  for person in [cast.planner, cast.principal] {
    tab = person.open_tab("/sheets")
    expect tab.is_visible("No room for {places} public places")
    tab.visit("/sheets/{cast.school_id}")
    expect tab.is_visible("No room for {places} of them")
  }
}

test "a draft with a blank, or with rooms that nobody has accepted, doesn't end that warning"
    with test_tabs {
  play(() => {
    cast = blank_oak()
    cast.publish(proposing(15, 8, 0))
    set_district_departures(cast.planner, at_two_steps(2, 1))
    var draft = proposing(15, 8, 0)
    draft.entries[2].capacity = each(none, 300)
    cast.save_draft(draft)
    expect_no_room_for(cast, 4)
  })
}

test "public places in a grade that has gone are flagged, though a new grade is still blank"
    with test_tabs {
  play(() => {
    cast = blank_oak()
    cast.publish(proposing(15, 8, 0))
    cast.send_back()
    regrade(cast.planner, cast.school_id, :grade_1, :grade_3)
    expect_no_room_for(cast, 15)
  })
}

test "a sheet is overdue from the day after it's due, and can still be handed in" with test_tabs {
  play(() => {
    cast = blank_oak()
    set_due(cast.planner, time.Date.of(2027, 3, 1))
    tab = cast.principal.open_tab("/sheets")
    expect tab.texts(css(".due")) == ["Sheets are due on Mar 1, 2027."]
    tab.close()
    wait(24h)
    late = cast.principal.open_tab("/sheets")
    expect late.texts(css(".due")) == ["Sheets were due on Mar 1, 2027. 1 is overdue."]
    cast.hand_in(proposing(1, 1, 1))
    late.reload()
    expect late.texts(css(".due")) == ["Sheets were due on Mar 1, 2027."]

    // A school that's revising accepted places isn't late.
    cast.accept()
    cast.save_draft(proposing(2, 1, 1))
    late.reload()
    expect late.texts(css(".due")) == ["Sheets were due on Mar 1, 2027."]
  })
}

// A scene starts at 09:00, and this leaves five minutes of its day.
const until_just_before_midnight = 14h + 55m

test "a sheet becomes overdue on a screen that's left open overnight" with test_tabs {
  play(() => {
    cast = blank_oak()
    set_due(cast.planner, time.Date.of(2027, 3, 1))
    wait(until_just_before_midnight)
    tab = cast.planner.open_tab("/sheets")
    wait(3m)
    expect tab.texts(css(".due")) == ["Sheets are due on Mar 1, 2027."]
    wait(4m)
    expect tab.texts(css(".due")) == ["Sheets were due on Mar 1, 2027. 1 is overdue."]
  })
}

test "a screen that's left open past the due date shows what a new one does" with test_tabs {
  play(() => {
    cast = blank_oak()
    accept_elm(cast)
    set_due(cast.planner, time.Date.of(2027, 3, 1))
    (viewer, address) = each<(TestClient, Text)>(
      (cast.principal, "/"),
      (cast.principal, "/sheets"),
      (cast.principal, "/sheets/{cast.school_id}"),
      (cast.planner, "/sheets"),
      (cast.planner, "/schools"),
      (cast.planner, "/district"),
    )

    wait(until_just_before_midnight)
    tab = viewer.open_tab(address)
    wait(7m)
    expect tab.screen() == viewer.open_tab(address).screen()
  })
}

test "someone with no sheets is told what to do" with test_tabs {
  play(() => {
    expect signed_in("admin").open_tab("/sheets").is_visible("Add the first school")
    expect invited("ann").0.open_tab("/sheets").has_text(css(".empty"), "Ask a district planner")
  })
}
