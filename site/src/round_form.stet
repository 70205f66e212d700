// An owner's form for a round, beside a map on which she can pick its stops.
import calls
import editing { Draft }
import icons { Icon }
import extra/sortable { Sortable }
import ../../share/road_map { RoadMap }
import ../../share/round { Round }
import ../../src/rounds
import ./junction_picker { looks_blank, StopPicker }
import ./layout { Field }
import ./round_map { RoundMap }

// A junction may come again, so a row is known by which visit to it this is.
data Stop { junction: Text, visit: Int, index: Int }

fn Stop.id(self) -> Text { "{@junction} {@visit}" }

// With no `id`, it adds a round. `on.save` is given the round's id.
pub view RoundForm(
  id: Text? = none,
  saved: Round? = none,
  roads: RoadMap,
  on.save: Text,
  on.cancel,
) {
  var draft = Draft.of(saved)
  var new_stop = ""
  live stop_ids = @draft.stops.map(stop => Text(stop.text()))
  live stops = List.filled_by(@stop_ids.size, index => {
    junction = @stop_ids[index]
    Stop { junction, visit: @stop_ids[..index].count(it => it == junction), index }
  })

  fn add_stop(junction_id: Text) { @draft.stops.add().set(junction_id) }

  fn move_stop(move: sortable.Move<Text>) {
    moved = @draft.stops.remove(move.from.index)
    @draft.stops.insert(move.to.index, moved)
  }

  <div class="main-and-panel">
    <RoundMap roads={roads} stops={@stop_ids} may_pick={true} on.pick={add_stop(value)}/>
    <form
      class="card"
      edits={edit @draft}
      key={id}
      on.submit={
        if not looks_blank(@new_stop) {
          fail calls.invalid("Add that stop, or clear this field.", field: "new_stop")
        }

        if id is some(saved_id) {
          await Server.rounds.update(saved_id, form)
          await on.save(saved_id)
        } else {
          await on.save(await Server.rounds.add(form))
        }
      }
    >
      <Field label="Name" value={edit @draft.name} required autocomplete="off"/>
      <div class="stack" form-part={edit @draft.stops}>
        <Sortable
          items={@stops}
          id={stop => stop.id()}
          name={stop => roads.junction_name(stop.junction)}
          label="Stops"
          class="stops"
          on.move={move_stop(value)}
        >
          view row(stop) {
            <span class="stop-number">"{stop.index + 1}"</span>
            <span class="stop-name">
              {roads.junctions.get(stop.junction)?.details.name else "A removed junction"}
            </span>
            <button
              type="button"
              class="ghost icon small end"
              aria-label="Remove stop {stop.index + 1}"
              on.click={_ = @draft.stops.remove(stop.index)}
            >
              <Icon name={icons.x}/>
            </button>
          }
        </Sortable>
        <StopPicker roads={roads} search={edit @new_stop} on.pick={add_stop(value)}/>
      </div>
      <footer>
        <button class="primary">"Save"</button>
        <button type="button" on.click={on.cancel()}>"Cancel"</button>
      </footer>
    </form>
  </div>
}
