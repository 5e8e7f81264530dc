import test_tabs { open_tab }
import server/scenarios { anonymous, checkpoint }
import ./helpers { invited, sign_in_by_form }
import ./main { play }

test "signing in takes the right password, which its owner can change" with scenarios, test_tabs {
  play(() => {
    (_, tab) = (invited("ann"), open_tab("/"))
    sign_in_by_form(tab, "ann", "a-wrong-one")
    expect tab.is_visible("Those details don't match an account.")
    sign_in_by_form(tab, "ann", "a-password")
    tab.visit("/account")
    tab.type("Current password", "a-password")
    tab.type("New password", "another-password")
    tab.click("Change password")
    expect tab.is_visible("Your password has been changed.")
  })
}

test "nobody joins without an invitation" with scenarios, test_tabs {
  play(() => {
    tab = open_tab("/")
    expect tab.is_visible("Sign in") and not tab.is_visible("Create an account")

    since = checkpoint()
    for code in [none, some(""), some("k7qm-2x9d-ht4b")] {
      joining = Server.account.join("Ann", "ann@example.com", "a-password", code)
      expect anonymous().post_call(joining).status() == 403
      expect anonymous().send(joining) fails e and e.message == "You need an invitation to join."
    }

    by_hand = `{"name": "Ann", "email": "ann@example.com", "password": "a-password"}`
    expect anonymous().post("/_calls/account/join", by_hand).status() == 403

    test_tabs.wait(1m)
    expect since.outgoing_calls("MAIL").is_empty()
    expect anonymous().send(Server.account.sign_in("ann@example.com", "a-password")) fails _
  })
}
