import test_tabs { open_tab }
import server/scenarios { anonymous }
import ./helpers/accounts { invited, sign_in_by_form }
import ./main { play }

test "signing in takes the right password, which its owner can change" with scenarios, test_tabs {
  play(() => {
    (_, tab) = (invited("ann"), open_tab("/"))
    sign_in_by_form(tab, "ann", "a-wrong-one")
    expect tab.is_visible("Those details don't match an account.")
    sign_in_by_form(tab, "ann", "a-password")
    tab.visit("/account")
    tab.type("Current password", "a-password")
    tab.type("New password", "another-password")
    tab.click("Change password")
    expect tab.is_visible("Your password has been changed.")
  })
}

// These are written out as a stranger would send them, since the page never does.
test "a call to join is refused, with or without a code, and makes no account" with scenarios {
  play(() => {
    details = `"name": "bo", "email": "bo@example.com", "password": "a-password"`
    for code in ["null", `""`, `"k7qm-2x9d-ht4b"`] {
      reply = anonymous().post("/_calls/account/join", "\{{details}, \"code\": {code}}")
      expect reply.status() == 403 and reply.contains("You need an invitation to join.")
    }

    expect anonymous().send(Server.account.sign_in("bo@example.com", "a-password")) fails _
  })
}
