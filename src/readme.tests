// Follows the example in README.md, so change the two together.
import test_tabs { css, open_tab }
import server/scenarios { checkpoint, wait }
import ../share/samples { from_kindergarten }
import ./main { play }
import ./testing/clients { mailed_code }
import ./testing/tabs { fill_in, sign_in_by_form }

test "README.md's example takes a school from a blank sheet to the visitors' list"
    with scenarios, test_tabs {
  play(() => {
    (office, since) = (open_tab("/"), checkpoint())
    office.click("Staff sign-in")
    sign_in_by_form(office, "admin", "a-password")
    office.click("District")
    for grade in ["Kindergarten", "Grade 1"] { office.type("Departures after {grade}", "4") }
    office.click("Save")
    office.type("First calendar year", "2027")
    office.click("Name the year")

    office.click("People")
    office.click("Invite someone")
    office.type("Their name", "Ann")
    office.type("Their email", "ann@example.com")
    office.click("Invite")

    office.click("Schools")
    office.click("Add a school")
    office.type("Name", "Alder")
    office.type("Neighborhood", "Northside")
    office.type("Last grade taught", "grade_2")
    office.click("Add")
    office.type("Add a principal", "Ann")
    office.click(css("[role=option]"))

    school = open_tab("/reset#{mailed_code("ann", since)}", browser: "private")
    school.type("Password", "anns-password")
    school.click("Set password")
    school.click("Sign in with it")
    sign_in_by_form(school, "ann", "anns-password")
    school.click("Alder")
    fill_in(school, from_kindergarten([(2, 30, 28), (20, 28, 8), (21, 26, 3)]))
    expect school.texts(css(".check"))
      == ["2 too many for Grade 2", "Fills Grade 1", "Could offer 2 more"]
    school.type("Kindergarten new places", "26")
    school.click("Hand in")

    office.click("Sheets")
    wait(5s)
    office.click("Alder")
    office.click("Accept")
    office.click("Accept and publish")
    list = open_tab("/", browser: "visitor's")
    expect list.texts(css(".found")) == ["37 places at 1 school"]
    expect list.texts(css(".grade-strip dd")) == ["26", "8", "3"]
  })
}
