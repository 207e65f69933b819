import test_tabs { open_tab }
import server/scenarios { anonymous, checkpoint, wait }
import ./browsing { sign_in_by_form }
import ./main { play }
import ./office { joined }

test "signing in takes the right password, which its owner can change" with scenarios, test_tabs {
  play(() => {
    (_, tab) = (joined("ann"), open_tab("/"))
    sign_in_by_form(tab, "ann", "a-wrong-one")
    expect tab.is_visible("Those details don't match an account.")
    sign_in_by_form(tab, "ann", "a-password")
    tab.visit("/account")
    tab.type("Current password", "a-password")
    tab.type("New password", "another-password")
    tab.click("Change password")
    expect tab.is_visible("Your password has been changed.")
  })
}

test "a request to join is refused, with or without a code, and no mail is sent" with scenarios {
  play(() => {
    (since, code) = (checkpoint(), each("null", `""`, `"123456"`))
    fields = `"name": "bo", "email": "bo@example.com", "password": "a-password", "code": ` + code
    refusal = anonymous().post("/_calls/account/join", "\{{fields}}")
    expect refusal.status() == 403 and refusal.contains("You need an invitation to join.")
    wait(20s)
    expect since.outgoing_calls("MAIL bo@example.com").is_empty()
    expect anonymous().send(Server.account.sign_in("bo@example.com", "a-password")) fails _
  })
}
