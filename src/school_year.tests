import test_tabs { css, open_tab }
import server/scenarios { TestClient, anonymous, wait }
import ./main { play }
import ./sheets { Cast }

with scenarios

pub fn name_year(planner: TestClient, first: FirstYear) {
  saved = planner.send(Server.school_year.current()).first
  _ = planner.send(Server.school_year.set_name(Edit.of(saved, some(first))))
}

test "a planner names the year and corrects it, and each screen follows" with test_tabs {
  play(() => {
    cast = Cast()
    (list, overview) = (open_tab("/"), cast.ann.open_tab("/sheets"))
    sheet = cast.ann.open_tab("/sheets/{cast.school_id}")
    office = cast.planner.open_tab("/district")
    for tab in [list, overview, sheet, office] { expect tab.count(css(".year")) == 0 }
    expect not sheet.screen().contains("“Enrolled” means") and list.count(css(".awaited")) == 0

    for (typed, name) in [("2000", "2000–01"), ("2100", "2100–01"), ("2027", "2027–28")] {
      office.type("First calendar year", typed)
      office.click("Name the year")
      wait(5s)
      for tab in [list, overview, sheet, office] { expect tab.has_text(css(".year"), name) }
    }

    expect sheet.is_visible(
      "“Enrolled” means the pupils expected in that grade in 2027–28, before any new ones."
    )
    expect list.texts(css(".awaited")) == ["Places are still to come from 1 school."]
  })
}

test "a year's name is from 2000 to 2100" with test_tabs {
  play(() => {
    (planner, refused) = (Cast().planner, each("1999", "2101"))
    office = planner.open_tab("/district")
    office.type("First calendar year", refused)
    office.click("Name the year")
    expect office.is_visible("Enter a year from 2000 to 2100.")

    for now in [refused, "null"] {
      body = `{"change": {"was": null, "now": ` + now + "}}"
      expect 400 <= planner.post("/_calls/school_year/set_name", body).status() < 500
    }

    expect planner.send(Server.school_year.current()) == Years {}
  })
}

test "a principal and a visitor can't name the year" {
  play(() => {
    naming = Server.school_year.set_name(Edit.of(none, some(2027)))
    expect Cast().ann.send(naming) fails e and e.kind is :forbidden
    expect anonymous().send(naming) fails e and e.kind is :signed_out
  })
}
