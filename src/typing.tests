// Whatever is typed where a junction is asked for, what's shown and saved is what the field says.
import test_tabs { BrowserTab, css }
import server/scenarios { becomes_true, TestClient, wait }
import ../share/place_names
import ../share/road_map { Name }
import ../share/round
import ./main { play }
import ./map
import ./rounds
import ./team
import ./helpers/map_edits { add_junction, add_lane, junction_id, rename_junction }
import ./helpers/pages { add_or_clear, answer_on, no_such_junction, type_stops }
import ./helpers/round_edits { add_round, round_id }
import ./helpers/spellings { Spelling }
import ./helpers/village { olive_and_ann }

with scenarios, test_tabs

table Field | label: Str {
  drop      | "Drop"
  lane_end  | "To"
  journey   | "To"
  stop      | "Add a stop"
}

// A form that's complete but for one junction.
data Form { field: Field, olive: TestClient, tab: BrowserTab, round_id: Text, ann_id: Text }

// Any junction can be fitted in among these.
const early_stops: [Str] = ["Depot", "Church", "Bridge", "Depot"]

// It's on the village, where each of these others has a lane to Mill.
fn Form.new(field: Field, others: [Name]) -> Form {
  (olive, ann) = olive_and_ann()
  for i, name in others {
    add_junction(olive, name, 900 - 150 * i, 650 - 100 * (i % 2))
    add_lane(olive, name, "Mill", name, 1)
  }

  round_id = add_round(olive, "Early", early_stops)
  tab = olive.open_tab(match field {
    :drop | :stop => "/rounds/{round_id}"
    :lane_end => "/map"
    :journey => "/drivers/{ann.id}"
  })

  match field {
    :drop => tab.click("Fit in a drop")
    :stop => tab.click("Edit")
    :journey => tab.type("From", "Depot")
    :lane_end => {
      for target in ["Junction Depot", "Add a lane"] { tab.click(target) }
      tab.type("Name", "Cut")
      tab.type("Minutes", "4")
    }
  }

  tab.focus(field.label)
  Form { field, olive, tab, round_id, ann_id: ann.id }
}

// Presses the form's button, if it has one, and returns the junction that this saved.
fn Form.save(self) -> Text? {
  button = match @field {
    :drop => "Confirm"
    :lane_end => "Add it"
    :journey => "Set it"
    :stop => "Save"
  }

  if @tab.is_visible(button) { @tab.press_in(button, "enter") }
  match @field {
    :drop | :stop => {
      var stops: List<Text> = @olive.send(Server.rounds.one(@round_id)).round.stops
      for name in early_stops {
        stops.remove(stops.find(junction_id(@olive, name)) else never)
      }

      stops.first()
    }
    :lane_end => {
      lanes = @olive.send(Server.map.current()).lanes.values()
      lanes.first_where(it => it.details.name == "Cut")?.to
    }
    :journey => @olive.send(Server.team.driver(@ann_id)).assigned?.ends.destination
  }
}

// The id and the name of the junction whose whole name is in the field.
fn Form.named(self) -> (Text, Text)? {
  typed = place_names.key(@tab.value(@field.label))
  for id, junction in @olive.send(Server.map.current()).junctions {
    if place_names.key(junction.details.name) == typed { return (id, junction.details.name) }
  }

  none
}

fn Form.expect_to_show_what_is_named(self) {
  name = @named().map(it => it.1)
  marks = @tab.texts(css(".junction.selected .name")).filter(it => @field is :drop or it != "Depot")
  if @field is not :journey { expect marks.size <= 1 and marks.first() == name }
  if @field is not :drop { return }

  expect @tab.is_visible("Confirm") == (name is not none)
  drop = name else {
    expect answer_on(@tab) == ""
    return
  }

  expect answer_on(@tab).starts_with("{drop} would be stop")
  if @tab.is_visible(css("[role=option]")) {
    list = @tab.bounding_box(css("[role=listbox]"))
    for target in [css(".answer"), "Confirm"] {
      expect not list.overlaps(@tab.bounding_box(target))
    }
  }
}

// One name is in both of the others.
table Place | title: Name  | part: Str {
  mill      | "Mill"       | "ill"
  flour     | "Flour Mill" | "flo"
  yard      | "Mill Yard"  | "Mill Y"
}

table Key {
  enter
  tab
  down
  escape
  backspace
}

type FieldForOne = Field where it is not :stop

type Step =
  | type_name(Place)
  | type_part(Place)
  | clear
  | press(Key)
  | click_field
  | click_suggestion
  | click_map(Place)
  | rename

test "whatever she does, a form shows and saves just the junction that its field names" (
  field: FieldForOne,
  steps: [Step; 6],
) {
  set_time_limit(5m)
  play(() => {
    form = Form(field, ["Flour Mill", "Mill Yard"])
    (tab, label) = (form.tab, form.field.label)
    ids = Place.all.map(place => junction_id(form.olive, place.title))
    tab.type(label, "Farm")
    for i, step in steps {
      match step {
        :type_name(place) => tab.type(label, place.title.lower_ascii())
        :type_part(place) => tab.type(label, place.part)
        :clear => tab.type(label, "")

        // With nothing highlighted, Enter would send a form.
        :press(:enter) if tab.attribute(label, "aria-activedescendant") is none => continue
        :press(key) => tab.press_in(label, key.name)
        :click_field => tab.click(label)
        :click_suggestion => {
          name = tab.texts(css("[role=option]")).last() else continue
          tab.click(css("[role=option]", text: name))
          expect tab.value(label) == name
        }
        :click_map(_) if form.field is :journey => continue
        :click_map(place) => {
          name = form.olive.send(Server.map.current()).junction_name(ids[Int(place)])
          tab.click(css(".junction .name", text: name))
          wait(1s)  // A double click would zoom in.
          expect tab.value(label) == name
        }
        :rename => {
          (id, name) = form.named() else continue
          if early_stops.has(name) { continue }  // The test finds these by name.
          rename_junction(form.olive, id, "Wharf {i}")
          expect becomes_true(15s, () => tab.value(label) == "Wharf {i}")
        }
      }

      form.expect_to_show_what_is_named()
    }

    named = form.named().map(it => it.0)
    is_its_own_start = form.field is :journey and tab.value(label) == "Depot"
    expect form.save() == if is_its_own_start { none } else { named }
  })
}

test "wherever she types a junction, a whole name means that one, however it's spelled" {
  set_time_limit(5m)
  play(() => {
    i = u8(each(0..7))
    name = Spelling { gap: i, invisible: i, apostrophe: i, cafe: i }.of("Mary")
    typed = Spelling { gap: 6 - i, invisible: i + 1, apostrophe: i + 1, cafe: i + 2 }.of("mary")

    // One of the others contains that name, and one lacks only its accent.
    form = Form(each(Field.all), ["Aunt Mary's Café", "Mary's Cafe", name])

    // A field that's one line can't be given a line break.
    form.tab.paste(form.field.label, typed.replace("\n", " "))
    if form.field is :stop or each(true, false) { form.tab.press("enter") }
    expect form.save() == junction_id(form.olive, name)
  })
}

table Words | text: Str | best_match: Str? {
  whole     | "mill"    | "Mill"
  part      | "arm"     | "Farm"
  typo      | "Depto"   | none
  spaces    | "  "      | none
  nothing   | ""        | none
}

table StopKey | keys: Str {
  enter       | "enter"
  shift_enter | "shift+enter"
  tab         | "tab"
  escape      | "escape"
}

test "only Save saves a round, and a stop that's typed is added or she's told" (
  is_new: Bool,
  steps: [(Words?, StopKey); 4],
) {
  set_time_limit(2m)
  play(() => {
    form = Form(:stop, [])
    (olive, tab, label) = (form.olive, form.tab, form.field.label)
    if is_new {
      tab.visit("/new-round")
      tab.type("Name", "Late")
      type_stops(tab, early_stops)
    }

    before = olive.send(Server.rounds.list())
    var (words, stops) = (Words.nothing, tab.texts(css(".stop-name")))
    for (typing, key) in steps {
      if typing is some(typed) {
        words = typed
        tab.type(label, words.text)
      }

      tab.focus(label)
      was_suggested = tab.is_visible(css("[role=option]"))
      tab.press(key.keys)
      if key is :enter | :shift_enter {
        if words is :typo { expect tab.is_visible(no_such_junction) }
        if words.best_match is some(name) and (was_suggested or words is :whole) {
          stops.push(name)
          words = :nothing
        } else if words is :part {
          expect tab.is_visible(css("[role=option]"))
        }
      }

      expect tab.value(label) == words.text and tab.texts(css(".stop-name")) == stops
      expect olive.send(Server.rounds.list()) == before
    }

    tab.press_in("Save", "enter")
    after = olive.send(Server.rounds.list())
    if words.text.is_blank() and not round.has_a_stop_twice_running(stops) {
      expect after[if is_new { 1 } else { 0 }].stops == stops
    } else {
      expect after == before and tab.is_visible(add_or_clear) == not words.text.is_blank()
    }
  })
}
