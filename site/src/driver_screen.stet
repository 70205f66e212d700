// One driver's progress as an owner sees it, with forms to set her next journey and a round to
// learn.
import calls
import editing { Draft }
import widgets/toasts
import ../../share/legs { Leg }
import ../../share/road_map { RoadMap }
import ../../src/assignments
import ../../src/lessons
import ../../src/progress { Progress }
import ../../src/team
import ./junction_picker { Entry, JunctionPicker }
import ./layout { Shell }
import ./progress_report { ProgressReport }

view DriverScreen(id: Text) at "/drivers/{id}" in Shell {
  live progress = await Server.team.driver(id)

  <title>{@progress.name}</title>
  <hgroup>
    <p class="eyebrow"><a href="/drivers">"All drivers"</a></p>
    <h1>{@progress.name}</h1>
    if @progress.under_way is some(title) { <p>"Now driving {title}."</p> }
  </hgroup>
  <ProgressReport progress={@progress}>
    <NextJourney driver_id={id} progress={@progress}/>
    if not @progress.rounds.is_empty() { <LessonForm driver_id={id} progress={@progress}/> }
  </ProgressReport>
}

view NextJourney(driver_id: Text, progress: Progress) {
  <div class="card stack next-journey">
    if progress.assigned is some(next) {
      <hgroup><p class="eyebrow">"Set as the next journey"</p><h2>{next.title}</h2></hgroup>
      if not next.has_route {
        <p class="alert warning">"No open lanes lead there now, so it will wait until some do."</p>
      }
      <CancelButton driver_id={driver_id} ends={next.ends}/>
    } else {
      <hgroup>
        <h2>"Set the next journey"</h2>
        if progress.next_leg is some(leg) {
          <p>
            "If you don't, the drill gives her {leg.title(progress.roads)}, from the round that she's learning."
          </p>
        } else {
          <p>"If you don't, the drill picks one through the junctions that need work."</p>
        }
      </hgroup>
      <JourneyForm driver_id={driver_id} roads={progress.roads}/>
    }
  </div>
}

view JourneyForm(driver_id: Text, roads: RoadMap) {
  var from = Entry.blank()
  var to = Entry.blank()

  // allow(unchecked-edit): both fields begin blank, and it's only shown while none is set.
  <form on.submit={await Server.assignments.set(driver_id, form)}>
    <JunctionPicker
      label="From"
      name="start"
      roads={roads}
      entry={@from}
      on.change={@from = value}
    />
    <JunctionPicker
      label="To"
      name="destination"
      roads={roads}
      entry={@to}
      on.change={@to = value}
    />
    <button class="primary">"Set it"</button>
  </form>
}

view CancelButton(driver_id: Text, ends: Leg) {
  live decision = calls.deciding_on(ends)

  <button on.click={await Server.assignments.cancel(driver_id, @decision.seen)}>"Cancel it"</button>
}

view LessonForm(driver_id: Text, progress: Progress) {
  var draft = Draft.of(progress.lesson)

  <form
    class="card"
    edits={edit @draft}
    key={driver_id}
    on.submit={
      await Server.lessons.set(driver_id, form)
      toasts.show("Saved.", kind: :success)
    }
  >
    <label>
      "Round to learn"
      <select value={edit @draft.round_id}>
        <option value="">"None"</option>
        for round in progress.rounds key round.id {
          <option value={round.id}>{round.name}</option>
        }
      </select>
    </label>
    <p class="muted">
      "Once her misses are put right, the drill gives her the legs that she has left."
    </p>
    <button>"Save"</button>
  </form>
}
