// The example in README.md, step by step.
import test_tabs { css, open_tab }
import server/scenarios { checkpoint }
import ./main { play }
import ./helpers/accounts { mailed_code, sign_in_by_form }
import ./helpers/district { by_lock_lane }
import ./helpers/pages { press_signs }

test "a first journey goes as the README says" with scenarios, test_tabs {
  play(() => {
    tab = open_tab("/")
    sign_in_by_form(tab, "olive", "a-password")
    for target in ["Map", "Load a sample district", "People"] { tab.click(target) }
    since = checkpoint()
    tab.type("Their name", "Ann")
    tab.type("Their email", "ann@example.com")
    for target in ["Invite", "Drivers", css("#drivers a", text: "Ann")] { tab.click(target) }
    tab.type("From", "Depot")
    tab.type("To", "Surgery")
    tab.click("Set it")

    tab.visit("/reset#{mailed_code("ann", since)}")
    tab.type("Password", "another-password")
    for target in ["Set password", "Sign in with it"] { tab.click(target) }
    sign_in_by_form(tab, "ann", "another-password")
    tab.click("Start the journey")
    press_signs(tab, by_lock_lane)
    expect tab.texts(css(".verdict :is(.score, h2, li)")) == [
      "92%",
      "Arrived, 1 min slower than the quickest route.",
      "1 min lost at Lock Cottages by taking Lock Lane to Surgery. The quickest turn was New Road to Glasshouses.",
    ]
    expect tab.texts(css(".total")) == ["13 min", "12 min"]

    tab.click("Next journey")
    expect tab.is_visible("Drive to Surgery") and not tab.is_visible("From Depot")
    for target in ["Give up", "Show me the way"] { tab.click(target) }
    expect tab.is_visible("Set to revisit Lock Cottages, after a wrong turn there.")
  })
}
