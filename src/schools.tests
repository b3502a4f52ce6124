import test_tabs { css }
import server/scenarios { anonymous }
import ./main { play }
import ./people
import ./testing/clients { invited, signed_in }
import ./testing/planning { add_school }

with scenarios

test "a planner adds a school, and is told what's wrong with a second" with test_tabs {
  play(() => {
    tab = signed_in("admin").open_tab("/schools")
    expect tab.is_visible("There are no schools yet. Add the first one.")
    tab.click("Add a school")
    tab.type("Name", "Oak")
    tab.type("First grade taught", "pre_k")
    tab.click("Add")
    expect tab.texts(css("h1")) == ["Oak"]
    tab.click("Schools")
    expect tab.texts(css("tbody td")) == ["Oak", "", "PK–5", "Nobody yet"]

    tab.click("Add a school")
    tab.type("Name", " OAK ")
    tab.click("Add")
    expect tab.is_visible("Another school already has that name.")
    tab.type("Name", "Elm")
    tab.type("First grade taught", "grade_6")
    tab.click("Add")
    expect tab.is_visible("The first grade can't come after the last.")
  })
}

test "only a planner adds a school" {
  play(() => {
    adding = Server.schools.add(Profile { name: "Oak", neighborhood: "" })
    expect invited("ann").0.send(adding) fails e and e.kind is :forbidden
    expect anonymous().send(adding) fails e and e.kind is :signed_out
  })
}

test "a planner renames a school, and gives it principals" with test_tabs {
  play(() => {
    (admin, _, _) = (signed_in("admin"), invited("ann"), invited("bo"))
    tab = admin.open_tab("/schools/{add_school(admin, "Oak")}")
    tab.type("Name", "Oak Hill")
    tab.click("Save details")
    for name in ["ann", "bo"] {
      tab.type("Add a principal", name)
      tab.click(css("[role=option]"))
    }

    tab.click("Remove ann")
    tab.click("Schools")
    expect tab.texts(css("tbody td")) == ["Oak Hill", "Northside", "K–2", "bo"]
  })
}

test "a school can't be renamed to another's name, even one that's out of the lottery" {
  play(() => {
    admin = signed_in("admin")
    (oak, elm) = (add_school(admin, "Oak"), add_school(admin, "Elm"))
    admin.send(Server.schools.set_in_lottery(elm, each(true, false)))
    profile = admin.send(Server.schools.settings(oak)).profile
    renaming = Server.schools.set_profile(oak, Edit.of(profile, Profile { ..profile, name: "elm" }))
    expect admin.send(renaming) fails e and e.message == "Another school already has that name."
  })
}

test "a name that's pasted with an invisible character is still the same name" {
  play(() => {
    admin = signed_in("admin")
    _ = add_school(admin, "Oak Hill")
    pasted = each("Oak\u{200b}Hill", "Oak Hill\u{200e}", "Oak\u{ad} Hill")
    expect add_school(admin, pasted) fails e
      and e.message == "Another school already has that name."
  })
}

// An earlier build told more spellings apart, so its data can have such a pair.
test "a school that already has a namesake can keep its name, but can't take another's" {
  var db = State {}
  for name in ["Old Elm", "Old  Elm", "Oak"] {
    db.schools.put(name, School { profile: Profile { name, neighborhood: "" } })
  }

  expect check_name_is_free(db, "Old Elm", "Old Elm") succeeds
  expect check_name_is_free(db, "Old Elm", each("OLD ELM", "Oak")) fails _
  expect check_name_is_free(db, each("Oak", "new"), "Old Elm") fails _
}

test "someone who becomes a planner, or is disabled, stops being a school's principal" {
  play(() => {
    (admin, (_, ann_id)) = (signed_in("admin"), invited("ann"))
    oak = add_school(admin, "Oak")
    admin.send(Server.schools.add_principal(oak, ann_id))
    if each(true, false) {
      admin.send(Server.people.set_role(ann_id, :planner))
    } else {
      admin.send(Server.people.set_disabled(ann_id, true))
    }

    expect admin.send(Server.schools.settings(oak)).principal_ids.is_empty()
    expect admin.send(Server.schools.add_principal(oak, ann_id)) fails e and e.kind is :invalid
  })
}

test "withdrawing an invitation takes that person off their schools" {
  play(() => {
    admin = signed_in("admin")
    admin.send(Server.people.invite("ann", "ann@example.com", :principal))
    (oak, ann_id) = (add_school(admin, "Oak"), copy admin.send(Server.people.list())[1].id)
    admin.send(Server.schools.add_principal(oak, ann_id))
    admin.send(Server.people.withdraw(ann_id))
    expect admin.send(Server.schools.settings(oak)).principal_ids.is_empty()
  })
}

test "someone who is invited again as a planner stops being a school's principal" {
  play(() => {
    admin = signed_in("admin")
    admin.send(Server.people.invite("ann", "ann@example.com", :principal))
    (oak, ann_id) = (add_school(admin, "Oak"), copy admin.send(Server.people.list())[1].id)
    admin.send(Server.schools.add_principal(oak, ann_id))
    admin.send(Server.people.invite("ann", "ann@example.com", :principal))
    expect admin.send(Server.schools.settings(oak)).principal_ids == [ann_id]

    admin.send(Server.people.invite("ann", "ann@example.com", each(:planner, :admin)))
    expect admin.send(Server.schools.settings(oak)).principal_ids.is_empty()
  })
}
