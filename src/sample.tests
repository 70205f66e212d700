import test_tabs { BrowserTab, css }
import server/scenarios
import ./drill
import ./main { play }
import ./map
import ./helpers/accounts { driver, owner }
import ./helpers/district { olive_and_ann_in_the_district }

test "only an owner loads the sample, and only onto an empty map" with scenarios {
  play(() => {
    olive = owner()
    expect driver("ann").send(Server.sample.load()) fails e and e.kind is :forbidden
    olive.send(Server.sample.load())
    expect olive.send(Server.sample.load()) fails e and e.message.contains("empty map")
    expect olive.send(Server.map.current()).junctions.size == 16
    expect olive.send(Server.map.cut_off()).is_empty()
  })
}

// Lists each junction's name that covers another, or one of these marks, as the browser draws them.
fn names_that_overlap(tab: BrowserTab, marks: [Text]) -> List<Text> {
  names = tab.texts(css(".junction:not(.under-van) .name"))
  name_boxes = names.map(name => tab.bounding_box(css(".junction .name", text: name)))
  (labels, boxes) = (names + marks, name_boxes + marks.map(mark => tab.bounding_box(css(mark))))
  var found = List<Text>()
  for i, a in name_boxes {
    for j, b in boxes {
      if i < j
          and a.x < b.x + b.width
          and b.x < a.x + a.width
          and a.y < b.y + b.height
          and b.y < a.y + a.height {
        found.push("{names[i]} and {labels[j]}")
      }
    }
  }

  found
}

// The marks have a different size at each of these widths.
test "no name on the sample map covers another, or a lane's minutes" with scenarios, test_tabs {
  set_time_limit(5m)
  play(() => {
    (_, ann) = olive_and_ann_in_the_district()
    tab = ann.client.open_tab("/map")
    tab.resize(each(390, 600, 1280), 900)
    minutes = List.filled_by(28, i => "#board > :nth-child({i + 1} of .lane) .lane-badge rect")
    expect tab.count(css(".junction .name")) == 16
    expect names_that_overlap(tab, minutes + ["[aria-label='Zoom in']"]) == []
  })
}

test "wherever she is on the sample map, no turn's letter covers a name" with scenarios, test_tabs {
  set_time_limit(5m)
  play(() => {
    (_, ann) = olive_and_ann_in_the_district()
    tab = ann.client.open_tab("/")
    tab.resize(each(390, 1280), 900)
    for spot in Spot.all {
      // The far side of the map keeps all of it in view, which is when the marks are largest.
      id = ann.set_out(spot.title, if spot.x < 500 { "Quarry Gate" } else { "Depot" })
      tab.visit("/journeys/{id}")
      letters = List.filled_by(
        ann.drive(id).choices.size,
        i => "[data-map] > :nth-child({i + 1} of .turn-letter) rect",
      )
      expect names_that_overlap(tab, letters + [".van .body"]) == []
      ann.client.send(Server.drill.give_up(id))
    }
  })
}
