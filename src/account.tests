import test_tabs { open_tab }
import server/scenarios
import ./main { play }
import ./helpers/accounts { driver, owner, sign_in_by_form }

test "signing in takes the right password, which its owner can change" with scenarios, test_tabs {
  play(() => {
    (_, tab) = (driver("ann"), open_tab("/"))
    sign_in_by_form(tab, "ann", "a-wrong-one")
    expect tab.is_visible("Those details don't match an account.")
    sign_in_by_form(tab, "ann", "a-password")
    tab.visit("/account")
    tab.type("Current password", "a-password")
    tab.type("New password", "another-password")
    tab.click("Change password")
    expect tab.is_visible("Your password has been changed.")
  })
}

test "the first owner gives her real name" with scenarios, test_tabs {
  play(() => {
    olive = owner()
    tab = olive.open_tab("/account")
    tab.type("Your name", "Olive Hart")
    tab.click("Save name")
    expect olive.send(Server.account.me()).name == "Olive Hart"
  })
}
