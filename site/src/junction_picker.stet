import text_search
import widgets/combobox { Option, SearchableSelect }
import ../../share/road_map { RoadMap }

// A form's field for choosing a junction by typing its name. It sends the junction's id.
pub view JunctionPicker(
  label: Str,
  name: HtmlName,
  roads: RoadMap,
  initial: Text? = none,
  except: Str = "",
  on.choose: Text,
) {
  var search = ""
  live everywhere = roads.junctions
    .map((id, junction) => Option { value: id, label: junction.details.name })
    .filter(option => option.value != except)
    .sorted_by(option => option.label.lower_ascii())

  // She may type a whole name, or pick one from the list.
  fn choose_named(text: Text) {
    if @everywhere.first_where(option => option.label == text) is some(it) { on.choose(it.value) }
  }

  <div class="junction-picker">
    <label>
      {label}
      <SearchableSelect
        name={name}
        options={@everywhere.filter(option => text_search.contains(option.label, @search))}
        initial={@everywhere.first_where(option => option.value == initial)}
        mode={:auto_highlight}
        not_an_option="Choose a junction from the list."
        placeholder="A junction"
        required
        on.search={
          @search = value
          choose_named(value)
        }
        on.change={choose_named(value)}
      />
    </label>
  </div>
}
