// Choosing a junction by typing its name.
import text_search
import widgets/combobox { Combobox, Option }
import ../../share/place_names
import ../../share/road_map { RoadMap }

// What's in a field that asks for a junction. The field's text and the junction that it means both
// come from this one value, so they can't disagree.
pub type Entry {
  words: Text = "",
  id: Text? = none,  // the junction that those words named when they were entered
  is_picked: Bool = false,
}

pub fn Entry.blank() -> Entry { Entry {} }

pub fn Entry.picked(id: Text, roads: RoadMap) -> Entry {
  Entry { words: roads.junction_name(id), id, is_picked: true }
}

fn Entry.typed(words: Text, roads: RoadMap) -> Entry { Entry { words, id: named(words, roads) } }

// It stays with a junction that's renamed. One that's removed is left for the server to refuse.
pub fn Entry.junction(self, roads: RoadMap) -> Text? {
  if @id is some(id) and roads.junctions.has(id) { return id }
  if named(@words, roads) is some(id) { id } else { @id }
}

fn Entry.text(self, roads: RoadMap) -> Text {
  junction = roads.junctions.get(@id else "") else return @words
  name = junction.details.name
  if not @is_picked and place_names.key(name) == place_names.key(@words) { @words } else { name }
}

// The junction whose whole name this is.
pub fn named(words: Str, roads: RoadMap) -> Text? {
  key = place_names.key(words)
  if key.is_empty() { return none }
  for id, junction in roads.junctions {
    if place_names.key(junction.details.name) == key { return id }
  }

  none
}

// The junctions whose names contain these words, beginning with the one whose whole name they are.
pub fn suggestions(words: Str, roads: RoadMap) -> List<Option> {
  (key, whole) = (place_names.key(words), named(words, roads))
  roads.junctions
    .map((id, junction) => Option { value: id, label: junction.details.name })
    .filter(option => text_search.contains(place_names.key(option.label), key))
    .sorted_by(option => (option.value != whole, option.label.lower_ascii()))
}

// In a form, it sends the junction's id. With `has_answer_below`, its list takes room of its own
// while there's a junction, and doesn't float over what follows.
pub view JunctionPicker(
  label: Str,
  name: HtmlName,
  roads: RoadMap,
  entry: Entry,
  except: Str = "",
  has_answer_below: Bool = false,
  on.change: Entry,
) {
  var before = Entry.blank()  // what Escape goes back to
  live text = entry.text(roads)
  live junction = entry.junction(roads)
  live is_inline = has_answer_below and @junction is not none
  live options = match (entry.is_picked, @is_inline) {
    (true, true) => []
    (true, false) => suggestions("", roads)
    (false, _) => suggestions(@text, roads)
  }

  live mode: combobox.Mode = if @is_inline and not entry.is_picked {
    :always_open  // If leaving the field closed it, a button would move away from under a click.
  } else if entry.is_picked or @junction == except {
    :suggest  // Enter mustn't take another junction in place of the one that's named.
  } else {
    :auto_highlight
  }

  fn pick(id: Text) {
    @before = Entry.picked(id, roads)
    on.change(@before)
  }

  fn press(key: KeyEvent) {
    if key.key is "Escape" | "Tab" and @mode is :always_open and @junction is some(id) {
      pick(id)
    } else if key.key == "Escape" {
      on.change(@before)
    }
  }

  <div class="junction-picker" class.is-inline={@is_inline} on.keydown={press(event)}>
    <label>
      {label}
      <Combobox
        name={name}
        aria-label={label}
        text={@text}
        options={@options.filter(option => option.value != except)}
        mode={@mode}
        no_options={if @is_inline { "" } else { none }}
        form-value={@junction else ""}
        form-problem={
          if not @text.is_empty() and (@junction is none or @junction == except) {
            "Choose a junction from the list."
          }
        }
        placeholder="A junction"
        required
        on.focus={if @junction is not none { @before = entry }}
        on.input={on.change(Entry.typed(value, roads))}
        on.pick={pick(value.value)}
      >
        view row(option) { {option.label} }
      </Combobox>
    </label>
  </div>
}
