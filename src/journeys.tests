// What a driver sees on a journey and after it. The village is drawn in helpers/village.tests.
import test_tabs { BrowserTab, css }
import server/scenarios { becomes_true, wait }
import ../share/road_map { Point }
import ./drill
import ./junctions
import ./main { play }
import ./helpers/map_edits { add_lane, change_lane, junction_id }
import ./helpers/pages { click_at, drag, drawn_map }
import ./helpers/village { olive_and_ann }

with scenarios, test_tabs

test "the screen follows her down a wrong turn, and shows only the lanes in sight" {
  play(() => {
    (_, ann) = olive_and_ann()
    tab = ann.client.open_tab("/journeys/{ann.set_out("Depot", "Farm")}")
    expect tab.is_visible("Drive to Farm") and tab.is_visible("The depot sign")
    expect tab.texts(css(".signs small")) == ["east to Church", "southeast to Bridge"]

    tab.click("Take High Street to Church")
    expect tab.texts(css(".signs strong")) == ["Mill Lane", "Steep Hill", "High Street"]
    expect tab.texts(css(".signs small")) == ["east to Mill", "south to Bridge", "back to Depot"]
    expect tab.attribute(css(".signs li:first-child [style]"), "style")?.contains("rotate: 90deg")
      == true
    expect tab.texts(css(".turn-letter")) == ["A", "B", "C"]
    expect not tab.received_text().contains("Towpath")

    wait(1s)
    tab.press("b")
    expect tab.texts(css(".here h2")) == ["Bridge"] and tab.is_visible("2 turns and 6 min so far")
    expect tab.attribute(css(".van"), "transform") == "translate(400 500)"
    expect tab.count(css(".driven")) == 2
    expect tab.texts(css(".destination .name")) == ["Farm"]
  })
}

// Presses the middle of a letter on the map, so the press goes to whatever is on top there.
fn press_letter(tab: BrowserTab, letter: Str) {
  map = css(drawn_map)
  (sheet, badge) = (tab.bounding_box(map), tab.bounding_box(css(".lane-badge", text: letter)))
  (x, y) = (badge.x + badge.width / 2.0 - sheet.x, badge.y + badge.height / 2.0 - sheet.y)
  scale = F64(road_map.width) / sheet.width
  click_at(tab, x * scale, y * scale)
}

test "a letter on the map takes its own turn, though a bypass sets off the same way" {
  play(() => {
    (olive, ann) = olive_and_ann()
    add_lane(olive, "Bypass", "Depot", "Mill", 9)
    tab = ann.client.open_tab("/journeys/{ann.set_out("Depot", "Farm")}")
    expect tab.texts(css(".signs strong")) == ["High Street", "Bypass", "Low Road"]
    press_letter(tab, "A")
    expect tab.texts(css(".here h2")) == ["Church"]
  })
}

// Mill goes beyond each of Depot's other lanes, beside it, and on top of its letter.
test "wherever a junction is put, each letter on the map takes the lane on its sign" {
  set_time_limit(5m)
  play(() => {
    (olive, ann) = olive_and_ann()
    add_lane(olive, "Bypass", "Depot", "Mill", 9)
    (x, y) = each((700, 260), (550, 650), (450, 450), (250, 200), (250, 235), (250, 350))
    olive.send(Server.junctions.move(junction_id(olive, "Mill"), Point { x, y }))
    tab = ann.client.open_tab("/")
    tab.resize(each(390, 1280), 800)
    for i, letter in ["A", "B", "C"] {
      id = ann.set_out("Depot", "Farm")
      tab.visit("/journeys/{id}")
      signs = tab.texts(css(".signs strong"))
      press_letter(tab, letter)
      now = ann.drive(id)
      expect now.driven.map(way => now.roads.lane_name(way.lane)) == [signs[i]]
      ann.client.send(Server.drill.give_up(id))
    }
  })
}

test "dragging the map along a lane takes no turn" {
  play(() => {
    (_, ann) = olive_and_ann()
    tab = ann.client.open_tab("/journeys/{ann.set_out("Depot", "Farm")}")
    drag(tab, Point { x: 180, y: 200 }, [(330, 200)])
    expect tab.texts(css(".here h2")) == ["Depot"]
  })
}

test "her screen keeps the old lanes through an edit and a reload" {
  play(() => {
    (olive, ann) = olive_and_ann()
    tab = ann.client.open_tab("/journeys/{ann.set_out("Depot", "Farm")}")
    change_lane(olive, "High Street", 50, :closed)
    tab.reload()
    tab.click("Take High Street to Church")
    expect tab.is_visible("1 turn and 2 min so far")
  })
}

test "a turn is taken once, even with a double press or a bad network" {
  play(() => {
    (_, ann) = olive_and_ann()
    id = ann.set_out("Depot", "Farm")
    tab = ann.client.open_tab("/journeys/{id}")
    tab.set_network(each(:ok, :lost_request(1), :lost_reply(1), :repeat(5s), :late_request(2s)))
    tab.press("a")
    tab.press("a")
    wait(45s)
    expect ann.drive(id).driven.size == 1 and tab.texts(css(".here h2")) == ["Church"]
  })
}

test "a turn from a screen that's behind is refused, and that screen catches up" {
  play(() => {
    (_, ann) = olive_and_ann()
    address = "/journeys/{ann.set_out("Depot", "Farm")}"
    (laptop, phone) = (ann.client.open_tab(address), ann.client.open_tab(address, browser: "phone"))
    phone.set_network(:late_request(2s))
    phone.click("Take High Street to Church")
    laptop.click("Take High Street to Church")
    expect becomes_true(
      10s,
      () => phone.has_text(css("body"), "You've already left that junction."),
    )
    expect becomes_true(15s, () => phone.is_visible("1 turn and 2 min so far"))
  })
}

test "on arrival she sees her route beside the quickest, and where she lost time" {
  play(() => {
    (_, ann) = olive_and_ann()
    lanes: [Str] = ["High Street", "Steep Hill", "Towpath", "Mill Lane", "Mill Lane"]
    tab = ann.client.open_tab("/journeys/{ann.set_out("Depot", "Farm", lanes)}")
    tab.click("Take Farm Track to Farm")

    expect tab.texts(css(".score")) == ["43%"]
    expect tab.is_visible("Arrived, 9 min slower than the quickest route.")
    expect tab.texts(css(".losses li")) == [
      "3 min lost at Church by taking Steep Hill to Bridge. The quickest turn was Mill Lane to Mill.",
      "6 min lost at Mill by taking Mill Lane to Church. The quickest turn was Farm Track to Farm.",
    ]
    expect tab.texts(css(".total")) == ["16 min", "7 min"]
    expect tab.texts(css(".hers li .number"))
      == ["2 min", "4 min", "2 min", "3 min", "3 min", "2 min"]
    expect tab.texts(css(".hers li .badge")) == ["3 min lost", "6 min lost"]
    expect tab.texts(css(".quickest li small"))
      == ["Depot → Church", "Church → Mill", "Mill → Farm"]

    expect tab.texts(css(".hers .route.wrong")) == ["4", "3"]
    expect tab.texts(css(".hers .missed .name")) == ["Church", "Mill"]
    expect tab.texts(css(".quickest .route")) == ["2", "3", "2"]
    expect tab.attribute(css(".hers .wrong + .wrong .line"), "d") == "M 700 200 Q 550 200 400 200"

    tab.click("Next journey")
    expect tab.is_visible("0 turns and 0 min so far")
  })
}

test "a tie earns full credit, and a miss names every turn that would have tied" {
  play(() => {
    (olive, ann) = olive_and_ann()
    tied = ann.set_out("Depot", "Mill", ["Low Road", "Towpath"])
    tab = ann.client.open_tab("/journeys/{tied}")
    expect tab.texts(css(".score")) == ["100%"] and tab.count(css(".losses li")) == 0
    expect not tab.has_text(css("main"), "The lanes have changed")

    add_lane(olive, "Bypass", "Depot", "Mill", 6)
    tab.reload()
    expect tab.has_text(css("main"), "The lanes have changed since this journey began.")
    tab.visit("/journeys/{ann.set_out("Depot", "Mill", ["Bypass"])}")
    expect tab.texts(css(".score")) == ["83%"]
    expect tab.has_text(css(".losses"), "was High Street to Church, or Low Road to Bridge.")
  })
}

test "giving up shows her the way, and the owner can review it too" {
  play(() => {
    (olive, ann) = olive_and_ann()
    address = "/journeys/{ann.set_out("Bridge", "Farm")}"
    tab = ann.client.open_tab(address)
    tab.click("Give up")
    tab.click("Show me the way")
    expect tab.is_visible("Given up, so there's no credit.")
      and tab.is_visible("No turns were taken.")
    expect tab.texts(css(".quickest li small")) == ["Bridge → Mill", "Mill → Farm"]

    office = olive.open_tab(address)
    expect office.has_text(css(".hers h2"), "ann's route") and not office.is_visible("Next journey")
  })
}

test "a review says which missed junction the journey was set for" {
  play(() => {
    (_, ann) = olive_and_ann()
    _ = ann.set_out("Mill", "Farm", ["Towpath", "Towpath", "Farm Track"])
    tab = ann.client.open_tab("/")
    tab.click("Start a journey")
    tab.click("Give up")
    tab.click("Show me the way")
    expect tab.is_visible("Set to revisit Mill, after a wrong turn there.")
    expect tab.texts(css(".quickest li small")).any(turn => turn.starts_with("Mill →"))
  })
}
