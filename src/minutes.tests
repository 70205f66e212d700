// Where the browser draws the minutes of lanes that cross.
import test_tabs { BoundingBox, BrowserTab, css }
import server/scenarios { becomes_true, TestClient }
import ./main { play }
import ./helpers/accounts { owner }
import ./helpers/drivers { new_driver }
import ./helpers/map_edits { add_junction, add_lane, change_lane }
import ./helpers/round_edits { add_round }

with scenarios, test_tabs

fn draw_diagonals(olive: TestClient) {
  add_junction(olive, "A", 300, 200)
  add_junction(olive, "B", 700, 500)
  add_junction(olive, "C", 700, 200)
  add_junction(olive, "D", 300, 500)
  add_lane(olive, "The Long Diagonal", "A", "B", 7)
  add_lane(olive, "The Short Diagonal", "C", "D", 3)
}

// The diagonals that have corners of this badge on both sides of them.
fn lanes_under(badge: BoundingBox, sheet: BoundingBox) -> List<Text> {
  var corners = List<(F64, F64)>()
  for x in [badge.x, badge.x + badge.width] {
    for y in [badge.y, badge.y + badge.height] {
      corners.push(((x - sheet.x) * 1000.0 / sheet.width, (y - sheet.y) * 700.0 / sheet.height))
    }
  }

  var found = List<Text>()
  for (name, slope) in [("A to B", 0.75), ("C to D", -0.75)] {
    above = corners.count(((x, y)) => y - 350.0 < slope * (x - 500.0))
    if 0 < above < 4 { found.push(name) }
  }

  found
}

fn expect_each_on_its_own_lane(tab: BrowserTab, first: Str = "7", within: Str = "") {
  sheet = tab.bounding_box(css("{within} [data-map]"))

  // A review's card hides the minutes of lanes that aren't on its route.
  badges = if within == "" { ".lane-badge" } else { "{within} .route .lane-badge" }
  seven = tab.bounding_boxes(css(badges, text: first))
  three = tab.bounding_boxes(css(badges, text: "3"))
  for box in seven {
    expect lanes_under(box, sheet) == ["A to B"] and box == seven[0]
  }

  for box in three {
    expect lanes_under(box, sheet) == ["C to D"] and box == three[0]
  }

  expect not seven[0].overlaps(three[0])
}

test "where two lanes cross, each one's minutes can be read and clicked, and so can a cross" {
  set_time_limit(2m)
  play(() => {
    olive = owner()
    draw_diagonals(olive)
    tab = olive.open_tab("/map")
    tab.resize(each(390, 600, 1280), 900)
    expect_each_on_its_own_lane(tab)
    for (minutes, ends) in [("7", "A and B"), ("3", "C and D"), ("7", "A and B")] {
      tab.click(css(".lane-badge", text: minutes))
      expect tab.is_visible("Between {ends}")
      scenarios.wait(1s)  // A double click would zoom in.
    }

    change_lane(olive, "The Long Diagonal", 7, :closed)
    expect becomes_true(15s, () => tab.is_visible("✕"))
    expect_each_on_its_own_lane(tab, first: "✕")
  })
}

test "every drawing that has minutes keeps them apart, with or without a route over them" {
  set_time_limit(2m)
  play(() => {
    (olive, ann) = (owner(), new_driver("ann"))
    draw_diagonals(olive)
    add_lane(olive, "Side Road", "B", "C", 1)
    round = add_round(olive, "Cross", ["A", "D", "B"])
    journey = ann.set_out("D", "A", ["The Short Diagonal", "Side Road", "The Long Diagonal"])
    (address, clicks): (Text, List<Str>) = each(
      ("/rounds/{round}", []),
      ("/rounds/{round}", ["Edit"]),
      ("/rounds/{round}", ["Fit in a drop"]),
      ("/journeys/{journey}", []),
      ("/drivers/{ann.id}", ["Zoom in"]),
    )

    tab = olive.open_tab(address)
    tab.resize(each(390, 1280), 900)
    for target in clicks { tab.click(target) }
    scenarios.wait(1s)
    if address.starts_with("/journeys") {
      for card in [".hers", ".quickest"] { expect_each_on_its_own_lane(tab, within: card) }
    } else {
      expect_each_on_its_own_lane(tab)
    }
  })
}
