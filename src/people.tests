import test_tabs { css, open_tab }
import server/scenarios { anonymous, checkpoint, wait }
import ./main { play }
import ./people
import ./reset
import ./schools
import ./testing/clients { id_of, invited, mailed_code, signed_in }
import ./testing/sample_schools { accepted_alder }
import ./testing/tabs { sign_in_by_form }

test "an admin invites someone as a planner, demotes them, and disables them"
    with scenarios, test_tabs {
  play(() => {
    (office, since) = (signed_in("admin").open_tab("/account"), checkpoint())
    office.click("People")
    office.click("Invite someone")
    office.type("Their name", "ann")
    office.type("Their email", "ann@example.com")
    office.type("Their role", "planner")
    office.click("Invite")
    anonymous().send(Server.reset.set_password(mailed_code("ann", since), "a-password"))

    ann = signed_in("ann")
    expect ann.send(Server.people.list()).size == 2
    office.click("Change ann@example.com")
    office.click("Make principal")
    expect ann.send(Server.people.list()) fails e and e.kind is :forbidden
    office.click("Change ann@example.com")
    office.click("Disable")
    office.click("Go ahead")
    expect office.texts(css("tbody .status")) == ["Active", "Disabled"]
    expect ann.send(Server.people.list()) fails e and e.kind is :signed_out
  })
}

test "a principal who is enabled again has no school, but stays in its history"
    with scenarios, test_tabs {
  play(() => {
    alder = accepted_alder()
    _ = alder.add_principal("bo")
    office = alder.planner.open_tab("/schools")
    expect office.texts(css("tbody td")) == ["Alder", "Northside", "K–2", "ann, bo"]

    office.click("People")
    office.click("Change ann@example.com")
    office.click("Disable")
    office.click("Go ahead")
    expect office.texts(css("tbody .status")) == ["Active", "Disabled", "Active"]
    office.click("Change ann@example.com")
    office.click("Enable")
    expect office.texts(css("tbody .status")) == ["Active", "Active", "Active"]

    anns = open_tab("/sheets")
    sign_in_by_form(anns, "ann", "a-password")
    expect anns.has_text(css(".empty"), "You haven't been given a school yet.")
    office.click("Schools")
    expect office.texts(css("tbody td")) == ["Alder", "Northside", "K–2", "bo"]
    expect alder.sheet_tab(alder.planner).texts(css(".step"))
      == ["Admin accepted 37 places", "ann handed in 37 places"]

    alder.planner.send(Server.schools.set_in_lottery(alder.school_id, false))
    wait(5s)
    expect office.texts(css("tbody td")) == ["Alder", "Northside", "K–2", "Out of the lottery"]
  })
}

test "a planner can't give a role, or change their equals or an admin" with scenarios {
  play(() => {
    ((ann, _), _) = (invited("ann", :planner), invited("bo", :planner))
    inviting = Server.people.invite("cy", "cy@example.com", :planner)
    expect ann.send(inviting) fails e and e.kind is :forbidden
    for person in ann.send(Server.people.list()) {
      expect ann.send(Server.people.set_disabled(person.id, true)) fails e and e.kind is :forbidden
    }
  })
}

test "an admin can disable another, even the first, but not themselves" with scenarios {
  play(() => {
    ((ann, ann_id), first) = (invited("ann", :admin), signed_in("admin"))
    ann.send(Server.people.set_disabled(id_of(ann, "admin"), true))
    expect first.send(Server.people.list()) fails e and e.kind is :signed_out
    expect ann.send(Server.people.set_disabled(ann_id, true)) fails e and e.kind is :forbidden
  })
}
