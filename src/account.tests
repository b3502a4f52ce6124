import test_tabs { css, open_tab }
import server/scenarios { anonymous, checkpoint, wait }
import ../share/samples { in_short }
import ./main { play }
import ./testing/clients { invited, signed_in }
import ./testing/sample_schools { accepted_alder }
import ./testing/tabs { sign_in_by_form }

test "signing in takes the right password, which its owner can change" with scenarios, test_tabs {
  play(() => {
    (_, tab) = (invited("ann"), open_tab("/account"))
    sign_in_by_form(tab, "ann", "a-wrong-one")
    expect tab.is_visible("Those details don't match an account.")
    sign_in_by_form(tab, "ann", "a-password")
    tab.type("Current password", "a-password")
    tab.type("New password", "another-password")
    tab.click("Change password")
    expect tab.is_visible("Your password has been changed.")
  })
}

test "a principal whose session ends signs in again on the same screen, and keeps their typing"
    with scenarios, test_tabs {
  play(() => {
    alder = accepted_alder()
    tab = alder.sheet_tab(alder.principal)
    tab.click("Revise")
    tab.type("Grade 2 new places", "5")
    signed_in("ann").send(Server.account.change_password("a-password", "another-password"))
    wait(5s)
    expect tab.is_visible("Your session has ended.") and tab.is_visible("Sign in")
    expect not tab.screen().contains("Create an account")

    sign_in_by_form(tab, "ann", "another-password")
    expect tab.value("Grade 2 new places") == "5"
    tab.click("Hand in")
    expect tab.texts(css(".badge")) == ["Awaiting review"]
    expect in_short(alder.sheet().figures) == "2/30/26 20/28/8 21/26/5"
  })
}

test "a direct call to join is refused, and mails no code and adds no account" with scenarios {
  play(() => {
    (since, code) = (checkpoint(), each<Text?>(none, "", "k7qm-2x9d-ht4b"))
    expect anonymous().send(Server.account.join("bo", "bo@example.com", "a-password", code)) fails e
      and e.kind is :forbidden
      and e.message == "You need an invitation to join."
    wait(1m)
    expect since.outgoing_calls("").is_empty()
    expect anonymous().send(Server.account.sign_in("bo@example.com", "a-password")) fails _
  })
}
