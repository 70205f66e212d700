// What a driver sees on a journey and after it. The village is drawn in village.tests.
import test_tabs { css }
import server/scenarios { becomes_true, wait }
import ./drill { olive_and_ann }
import ./main { play }
import ./village { change_lane }

with scenarios, test_tabs

test "the screen follows her down a wrong turn, and shows only the lanes in sight" {
  play(() => {
    (_, ann) = olive_and_ann()
    tab = ann.client.open_tab("/journeys/{ann.set_out("Depot", "Farm")}")
    expect tab.is_visible("Drive to Farm") and tab.is_visible("The depot sign")
    expect tab.texts(css(".signs small")) == ["east to Church", "southeast to Bridge"]

    tab.click("Take High Street to Church")
    expect tab.texts(css(".signs strong")) == ["Mill Lane", "Steep Hill", "High Street"]
    expect tab.texts(css(".signs small")) == ["east to Mill", "south to Bridge", "back to Depot"]
    expect tab.texts(css(".on-offer")) == ["A", "B", "C"]
    expect not tab.received_text().contains("Towpath")

    wait(1s)
    tab.press("b")
    expect tab.texts(css(".here h2")) == ["Bridge"] and tab.is_visible("2 turns and 6 min so far")
    expect tab.attribute(css(".van"), "transform") == "translate(400 500)"
    expect tab.count(css(".driven")) == 2
    expect tab.texts(css(".destination .name")) == ["Farm"]
  })
}

test "her screen keeps the old lanes through an edit and a reload" {
  play(() => {
    (olive, ann) = olive_and_ann()
    tab = ann.client.open_tab("/journeys/{ann.set_out("Depot", "Farm")}")
    change_lane(olive, "High Street", 50, :closed)
    tab.reload()
    tab.click("Take High Street to Church")
    expect tab.is_visible("1 turn and 2 min so far")
  })
}

test "a turn is taken once, even with a double press or a bad network" {
  play(() => {
    (_, ann) = olive_and_ann()
    id = ann.set_out("Depot", "Farm")
    tab = ann.client.open_tab("/journeys/{id}")
    tab.set_network(each(:ok, :lost_request(1), :lost_reply(1), :repeat(5s), :late_request(2s)))
    tab.press("a")
    tab.press("a")
    wait(45s)
    expect ann.drive(id).driven.size == 1 and tab.texts(css(".here h2")) == ["Church"]
  })
}

test "a turn from a screen that's behind is refused, and that screen catches up" {
  play(() => {
    (_, ann) = olive_and_ann()
    address = "/journeys/{ann.set_out("Depot", "Farm")}"
    (laptop, phone) = (ann.client.open_tab(address), ann.client.open_tab(address, browser: "phone"))
    phone.set_network(:late_request(2s))
    phone.click("Take High Street to Church")
    laptop.click("Take High Street to Church")
    expect becomes_true(
      10s,
      () => phone.has_text(css("body"), "You've already left that junction."),
    )
    expect becomes_true(15s, () => phone.is_visible("1 turn and 2 min so far"))
  })
}
