// Reading and working the parts of the page that several scenes use.
import test_tabs { BrowserTab, css }
import server/scenarios { wait }
import ../../share/road_map { Point }

// The text of one column, counting from 1, of the table that has this id. With no id, it's the one
// that's showing, other than her rounds. `within` selects a part of each cell.
pub fn column(tab: BrowserTab, number: Int, table: Str? = none, within: Str = "") -> List<Text> {
  rows = if table is some(id) { "#{id} tbody tr" } else { "tbody:not(#readiness *) tr" }
  tab.texts(css("{rows} > :nth-child({number}) {within}"))
}

// Takes these lanes by their signs, waiting for the van to get to each junction.
pub fn press_signs(tab: BrowserTab, lanes: [Str]) {
  for lane in lanes {
    tab.click(css(".signs strong", text: lane))
    wait(1s)
  }
}

// ## The mouse on a map
// Places are in the map's own units, and a press goes to whatever is on top there.

pub const drawn_map = "svg[data-map]"

pub fn click_at(tab: BrowserTab, x: F64, y: F64) {
  tab.point_at(css(drawn_map), x, y)
  tab.pointer_down()
  tab.pointer_up()
}

// Drags from one place through each of the others.
pub fn drag(tab: BrowserTab, from: Point, path: [(Int, Int)]) {
  tab.point_at(css(drawn_map), F64(from.x), F64(from.y))
  tab.pointer_down()
  for (x, y) in path { tab.point_at(css(drawn_map), F64(x), F64(y)) }
  tab.pointer_up()
}

// ## A round's forms

pub fn type_stops(tab: BrowserTab, stops: [Str]) {
  for stop in stops {
    tab.type("Add a stop", stop)
    tab.press_in("Add a stop", "enter")
  }
}

pub const no_such_junction = "There's no such junction."
pub const add_or_clear = "Add that stop, or clear this field."

// What "Fit in a drop" says, with its two figures.
pub fn answer_on(tab: BrowserTab) -> Text { tab.texts(css(".answer :is(p, dd)")).join(" | ") }
