// The two kinds of field in which a junction's name is typed. `JunctionPicker` holds one junction,
// and `StopPicker` hands each to a list.
import text_search
import widgets/combobox { Combobox, Option }
import ../../share/place_names
import ../../share/road_map { RoadMap }

// What's in a field that asks for a junction. The field's text and the junction that it means both
// come from this one value, so they can't disagree.
pub type Entry {
  words: Text = "",
  id: Text? = none,         // the junction that those words named when they were entered
  is_picked: Bool = false,  // from the list or the map, and not typed
}

pub fn Entry.blank() -> Entry { Entry {} }

pub fn Entry.picked(id: Text, roads: RoadMap) -> Entry {
  Entry { words: roads.junction_name(id), id, is_picked: true }
}

fn Entry.typed(words: Text, roads: RoadMap) -> Entry { Entry { words, id: named(words, roads) } }

// It stays with a junction that's renamed. One that's removed is left for the server to refuse.
pub fn Entry.junction(self, roads: RoadMap) -> Text? {
  if @id is some(id) and roads.junctions.has(id) { return id }
  if named(@words, roads) is some(id) { id } else { @id }
}

fn Entry.text(self, roads: RoadMap) -> Text {
  junction = roads.junctions.get(@id else "") else return @words
  name = junction.details.name
  if not @is_picked and place_names.key(name) == place_names.key(@words) { @words } else { name }
}

// The junction whose whole name this is.
fn named(words: Str, roads: RoadMap) -> Text? {
  key = place_names.key(words)
  if key.is_empty() { return none }
  for id, junction in roads.junctions {
    if place_names.key(junction.details.name) == key { return id }
  }

  none
}

// The junctions whose names contain these words, beginning with the one whose whole name they are.
fn suggestions(words: Str, roads: RoadMap) -> List<Option> {
  (key, whole) = (place_names.key(words), named(words, roads))
  roads.junctions
    .map((id, junction) => Option { value: id, label: junction.details.name })
    .filter(option => text_search.contains(place_names.key(option.label), key))
    .sorted_by(option => (option.value != whole, option.label.lower_ascii()))
}

// ## A field that holds one junction

type Listing = matches | every_junction | nothing

// A field is always in one of these states, which decides what it lists and what the keys do.
// - Enter takes the highlighted suggestion. With `:suggest` there's none until she presses an
//   arrow, so that Enter can't take another junction in place of the one that's named.
// - Tab and Escape close the list, and Escape then goes back to her last choice.
// - But in `named_above_answer` the list stays open, or a button would move away from under a click
//   as she left the field. There Tab and Escape pick the junction that's named.
//
// A list that `is_inline` takes room of its own, and any other floats over what follows.
table FieldState      | lists: Listing  | mode: combobox.Mode | is_inline: Bool {
  typing              | :matches        | :auto_highlight     | false
  named_but_excluded  | :matches        | :suggest            | false
  picked              | :every_junction | :suggest            | false
  named_above_answer  | :matches        | :always_open        | true
  picked_above_answer | :nothing        | :suggest            | true
}

table state_for(is_picked: Bool, is_answer_showing: Bool, is_excluded: Bool) -> FieldState {
  true  | true  | _     => :picked_above_answer
  true  | false | _     => :picked
  false | true  | _     => :named_above_answer
  false | false | true  => :named_but_excluded
  false | false | false => :typing
}

// In a form, it sends the junction's id. The `excluded` one is neither suggested nor accepted.
// `has_answer_below` says that the caller draws an answer under it, whenever it names a junction.
pub view JunctionPicker(
  label: Str,
  name: HtmlName,
  roads: RoadMap,
  entry: Entry,
  excluded: Text? = none,
  has_answer_below: Bool = false,
  on.change: Entry,
) {
  // This is what she last picked, or found named when she came to the field.
  var last_choice = Entry.blank()
  live text = entry.text(roads)
  live junction = entry.junction(roads)
  live is_excluded = @junction is not none and @junction == excluded
  live state = state_for(entry.is_picked, has_answer_below and @junction is not none, @is_excluded)
  live options = match @state.lists {
    :matches => suggestions(@text, roads)
    :every_junction => suggestions("", roads)
    :nothing => []
  }

  fn pick(id: Text) {
    @last_choice = Entry.picked(id, roads)
    on.change(@last_choice)
  }

  // An Escape that closes the list doesn't get this far.
  fn press(key: KeyEvent) {
    match (key.key, @state, @junction) {
      ("Escape" | "Tab", :named_above_answer, some(id)) => pick(id)
      ("Escape", _, _) => on.change(@last_choice)
      else => return
    }
  }

  <div class="junction-picker" class.is-inline={@state.is_inline} on.keydown={press(event)}>
    <label>
      {label}
      <Combobox
        name={name}
        aria-label={label}
        text={@text}
        options={@options.filter(option => option.value != excluded)}
        mode={@state.mode}
        no_options={if @state.is_inline { "" } else { none }}
        form-value={@junction else ""}
        form-problem={
          if not @text.is_empty() and (@junction is none or @is_excluded) {
            "Choose a junction from the list."
          }
        }
        placeholder="A junction"
        required
        on.focus={if @junction is not none { @last_choice = entry }}
        on.input={on.change(Entry.typed(value, roads))}
        on.pick={pick(value.value)}
      >
        view row(option) { {option.label} }
      </Combobox>
    </label>
  </div>
}

// ## A field that adds stops to a round

pub fn looks_blank(text: Str) -> Bool { place_names.key(text).is_empty() }

// It empties once a junction is picked, so it has only text to keep, and no `Entry`.
//
// It's an <input> with a list of its own, and not a `Combobox`. That would let Enter send the form
// whenever nothing is highlighted, and has no way for its caller to open or close the list.
pub view StopPicker(roads: RoadMap, edit search: Text, on.pick: Text) {
  var was_entered = false
  live is_blank = looks_blank(@search)
  live options = suggestions(@search, roads)
  live is_unknown = @was_entered and not @is_blank and @options.is_empty()

  // With nothing typed, nothing is highlighted until she presses an arrow.
  live mode: combobox.Mode = if @is_blank { :suggest } else { :auto_highlight }
  live list = combobox.choices(@options, mode: @mode, on.pick: add(value.value))

  fn add(id: Text) {
    on.pick(id)
    @search = ""
  }

  fn press(key: KeyEvent) {
    if @list.press(key) or key.key != "Enter" { return }
    key.prevent_default()  // It would send the form.

    // The list leaves Enter alone while Shift is held.
    if @list.active is some(index) { return @list.pick(index) }
    if @is_blank { return }
    @was_entered = true
    if named(@search, roads) is some(id) {
      add(id)
    } else if @options.is_empty() {
      @list.close()  // It would cover the message.
    } else {
      @list.start_over()
    }
  }

  <div class="junction-picker">
    <label>
      "Add a stop"
      <input
        name="new_stop"
        value={edit @search}
        placeholder="A junction"
        autocomplete="off"
        role="combobox"
        aria-autocomplete="list"
        aria-expanded={@list.is_showing}
        aria-controls={@list.id}
        aria-activedescendant={@list.active_id}
        on.input={
          @was_entered = false

          // Once the field is cleared, a list of every junction would cover Save.
          if looks_blank(value) { @list.close() } else { @list.start_over() }
        }
        on.click={@list.open()}
        on.keydown={press(event)}
        on.blur={@list.close()}
      />
      <combobox.Listbox list={@list} no_options={if @is_blank { "" } else { "No matches" }}>
        view row(option) { {option.label} }
      </combobox.Listbox>
    </label>
    if @is_unknown {
      <small class="field-error" role="alert">"There's no such junction."</small>
    }
    <small class="muted">"Or click it on the map. Drag the stops to put them in order."</small>
  </div>
}
