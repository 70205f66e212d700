// An owner drags junctions about the sample district.
import test_tabs { BrowserTab, css, open_blank_tab }
import server/scenarios { wait }
import ../share/road_map { Point }
import ./main { play }
import ./map
import ./helpers/accounts { sign_in_by_form }
import ./helpers/district { olive_and_ann_in_the_district }
import ./helpers/map_edits { add_junction, is_near, junction_id, lane_details, lane_id, place_of }
import ./helpers/pages { click_at, drag }

with scenarios, test_tabs

test "dragging a junction out of the way doesn't make it a new lane's end" {
  play(() => {
    (olive, _) = olive_and_ann_in_the_district()
    tab = olive.open_tab("/map")
    for target in ["Junction Depot", "Add a lane", "Junction Gasworks Fork"] { tab.click(target) }
    tab.type("Name", "Cut")
    tab.type("Minutes", "4")
    drag(tab, place_of(olive, "Market Cross"), [(260, 279)])
    tab.click("Add it")
    roads = olive.send(Server.map.current())
    cut = roads.lanes[lane_id(olive, "Cut")]
    expect (roads.junction_name(cut.from), roads.junction_name(cut.to))
      == ("Depot", "Gasworks Fork")
    expect is_near(olive, "Market Cross", 260, 279)
  })
}

test "dragging a junction loses no typing, and a click still chooses it" {
  play(() => {
    (olive, _) = olive_and_ann_in_the_district()
    tab = olive.open_tab("/map")
    for target in ["Junction Depot", "Edit"] { tab.click(target) }
    tab.type("Landmark", "The new blue gates")
    drag(tab, place_of(olive, "Market Cross"), [(260, 279)])
    tab.click("Save")
    depot = olive.send(Server.map.current()).junctions[junction_id(olive, "Depot")]
    expect depot.details.landmark == "The new blue gates"

    tab.click("Show Back Lane")
    tab.type("Minutes", "9")
    drag(tab, place_of(olive, "The Plough"), [(500, 280)])
    tab.click("Save")
    expect lane_details(olive, "Back Lane").minutes == 9

    if each(true, false) {
      tab.click("Junction Market Cross")
    } else {
      tab.press_in("Junction Market Cross", "enter")
    }

    expect tab.texts(css("#panel h2")) == ["Market Cross"]
  })
}

table Panel    | clicks: [Str]                        | field: Str? {
  hints        | []                                   | none
  junction     | ["Junction Mill Ford"]               | none
  editing      | ["Junction Mill Ford", "Edit"]       | "Landmark"
  lane         | ["Show Back Lane"]                   | "Name"
  new_lane     | ["Junction Mill Ford", "Add a lane", "Junction Surgery"] | "Name"
  half_typed   | ["Junction Mill Ford", "Add a lane"] | "To"
  new_junction | ["Add a junction"]                   | "Name"
}

// All that the page shows and has marked, and where any new junction would go.
fn state_of(tab: BrowserTab) -> List<Text> {
  ghost = css(".junction:not([role]) > g")
  tab.texts(css(".selected")) + [
    tab.screen(),
    tab.attribute(css("#board"), "style") else "",
    if tab.count(ghost) > 0 { tab.attribute(ghost, "transform") else "" } else { "" },
  ]
}

test "whatever is open, a drag changes nothing but that junction's place" {
  set_time_limit(2m)
  play(() => {
    (olive, _) = olive_and_ann_in_the_district()
    (tab, panel) = (olive.open_tab("/map"), each(Panel.all))
    for target in panel.clicks { tab.click(target) }
    if panel.field is some(field) { tab.type(field, "Typed") }
    tab.focus(css("#panel"))
    var roads = olive.send(Server.map.current())
    shown = state_of(tab)
    drags: [(Str, [(Int, Int)])] = [
      ("The Plough", [(500, 300)]),
      ("The Plough", [(514, 300)]),             // only just a drag
      ("Mill Ford", [(700, 500), (610, 400)]),  // back to where it began
      ("Surgery", [(800, 500), (890, 625)]),    // onto another
    ]

    for (name, path) in drags {
      drag(tab, place_of(olive, name), path)
      (x, y) = path[path.size - 1]
      expect is_near(olive, name, x, y) and state_of(tab) == shown
      roads.junctions[junction_id(olive, name)].place = place_of(olive, name)
      expect olive.send(Server.map.current()) == roads
    }
  })
}

test "a click on a junction still says where a new one goes" {
  play(() => {
    (olive, _) = olive_and_ann_in_the_district()
    tab = olive.open_tab("/map")
    tab.click("Add a junction")
    tab.type("Name", "Ford Cottage")
    click_at(tab, 625.0, 405.0)
    tab.click("Add it")
    expect is_near(olive, "Ford Cottage", 625, 405) and is_near(olive, "Mill Ford", 610, 400)
  })
}

// ## With a finger

fn touch_screen(name: Str, width: Int) -> BrowserTab {
  tab = open_blank_tab()
  tab.add_touch_screen()
  tab.resize(width, 768)
  tab.visit("/map")
  sign_in_by_form(tab, name, "a-password")
  tab
}

fn slide(tab: BrowserTab, from: Point, x: Int, y: Int) {
  tab.finger_down(css("#board"), F64(from.x), F64(from.y))
  tab.finger_move(css("#board"), F64(x), F64(y))
  tab.finger_up()
}

test "with the whole map showing, a finger drags a junction, and a tap chooses it" {
  set_time_limit(2m)
  play(() => {
    (olive, _) = olive_and_ann_in_the_district()
    tab = touch_screen("olive", each(390, 1024))
    for (x, y) in [(510, 400), (510, 520), (620, 420)] {
      slide(tab, place_of(olive, "Mill Ford"), x, y)
      expect is_near(olive, "Mill Ford", x, y)
    }

    expect tab.texts(css("#panel h2")) == ["Keep the map true"]
    tab.tap("Junction Mill Ford")
    expect tab.texts(css("#panel h2")) == ["Mill Ford"]
  })
}

fn zoom_in(tab: BrowserTab, times: Int) {
  for _ in 0..times {
    tab.click("Zoom in")
    wait(1s)
  }
}

const directions: [(Int, Int)] = [
  (1, 0), (-1, 0), (0, 1), (0, -1), (1, 1), (-1, -1), (1, -1), (-1, 1),
]

test "an owner's finger drags a junction any way at any zoom, and the page stays still" {
  set_time_limit(2m)
  play(() => {
    (olive, _) = olive_and_ann_in_the_district()
    add_junction(olive, "Hub", 500, 350)
    (tab, zooms) = (touch_screen("olive", each(390, 1024)), each(0, 1, 2))
    zoom_in(tab, zooms)
    board = tab.bounding_box(css("#board"))
    for (across, down) in directions {
      from = place_of(olive, "Hub")
      (x, y) = (from.x + across * 60, from.y + down * 60)
      slide(tab, from, x, y)
      expect is_near(olive, "Hub", x, y) and tab.bounding_box(css("#board")) == board
    }

    expect tab.count(css(".selected")) == 0
  })
}

test "any other finger scrolls the page, or pans a magnified map, and moves no junction" {
  set_time_limit(2m)
  play(() => {
    (olive, _) = olive_and_ann_in_the_district()
    (name, from) = each(("olive", Point { x: 680, y: 480 }), ("ann", place_of(olive, "Mill Ford")))
    (tab, zooms) = (touch_screen(name, each(390, 1024)), each(0, 1))
    zoom_in(tab, zooms)
    (roads, sheet) = (olive.send(Server.map.current()), tab.bounding_box(css(".sheet")))
    board = tab.bounding_box(css("#board"))
    slide(tab, from, from.x, from.y - 120)
    expect tab.bounding_box(css("#board")).y < board.y
    expect (tab.bounding_box(css(".sheet")) == sheet) == (zooms > 0)
    expect olive.send(Server.map.current()) == roads
  })
}

test "a junction follows only its own finger, and stays put if that's interrupted or only wobbles" {
  set_time_limit(2m)
  play(() => {
    (olive, _) = olive_and_ann_in_the_district()
    (tab, board) = (touch_screen("olive", 1024), css("#board"))
    zoom_in(tab, each(0, 1))
    var roads = olive.send(Server.map.current())
    tab.finger_down(board, 610.0, 400.0)
    match each("two fingers", "interrupted", "wobble") {
      "two fingers" => {
        tab.finger_move(board, 560.0, 460.0)
        tab.finger_down(board, 680.0, 480.0, finger: 2)
        tab.finger_move(board, 700.0, 420.0, finger: 2)
        tab.finger_up()
        tab.finger_up(finger: 2)
        expect not is_near(olive, "Mill Ford", 610, 400) and place_of(olive, "Mill Ford").x < 600
        roads.junctions[junction_id(olive, "Mill Ford")].place = place_of(olive, "Mill Ford")
      }
      "interrupted" => {
        tab.finger_move(board, 560.0, 460.0)
        tab.cancel_touch()
      }
      else => {
        for x in [614.0, 607.0, 613.0] { tab.finger_move(board, x, 402.0) }
        tab.finger_up()
        expect tab.texts(css("#panel h2")) == ["Mill Ford"]
      }
    }

    expect olive.send(Server.map.current()) == roads
  })
}
