import test_tabs { open_tab }
import server/scenarios { anonymous }
import ./main { play }
import ./screens { sign_in_by_form }
import ./users { joined }

test "signing in takes the right password, which its owner can change" with scenarios, test_tabs {
  play(() => {
    (_, tab) = (joined("ann"), open_tab("/"))
    sign_in_by_form(tab, "ann", "a-wrong-one")
    expect tab.is_visible("Those details don't match an account.")
    sign_in_by_form(tab, "ann", "a-password")
    tab.visit("/account")
    tab.type("Current password", "a-password")
    tab.type("New password", "another-password")
    tab.click("Change password")
    expect tab.is_visible("Your password has been changed.")
  })
}

// No page sends this, so it's written out.
test "nobody joins without an invitation" with scenarios {
  play(() => {
    details = `{"name":"bo","email":"bo@example.com","password":"a-password","code":`
    reply = anonymous().post("/_calls/account/join", details + each("null}", `"123456"}`))
    expect reply.status() == 403 and reply.contains("You need an invitation to join.")
    expect anonymous().send(Server.account.sign_in("bo@example.com", "a-password")) fails _
  })
}
