import test_tabs { css }
import server/scenarios { anonymous }
import ./account { joined, signed_in }
import ./main { play }

with scenarios

test "a planner adds a school, and is told what's wrong with a second" with test_tabs {
  play(() => {
    tab = signed_in("admin").open_tab("/schools")
    expect tab.is_visible("There are no schools yet. Add the first one.")
    tab.click("Add a school")
    tab.type("Name", "Oak")
    tab.type("First grade taught", "pre_k")
    tab.click("Add")
    expect tab.texts(css("tbody td")) == ["Oak", "", "PK–5"]

    tab.click("Add a school")
    tab.type("Name", " OAK ")
    tab.click("Add")
    expect tab.is_visible("Another school already has that name.")
    tab.type("Name", "Elm")
    tab.type("First grade taught", "grade_6")
    tab.click("Add")
    expect tab.is_visible("The first grade can't come after the last.")
  })
}

test "only a planner adds a school" {
  play(() => {
    adding = Server.schools.add(Profile { name: "Oak", neighborhood: "" })
    expect joined("ann").send(adding) fails e and e.kind is :forbidden
    expect anonymous().send(adding) fails e and e.kind is :signed_out
  })
}
