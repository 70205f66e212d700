// An owner chooses a junction, is told where it would go in a round, and confirms that.
import calls
import ../../share/road_map { RoadMap }
import ../../src/drops { Answer }
import ../../src/rounds { RoundPage }
import ./junction_picker { Entry, JunctionPicker }
import ./round_map { RoundMap }

pub view DropPanel(id: Text, shown: RoundPage, on.close) {
  var entry = Entry.blank()
  live drop = @entry.junction(shown.roads)

  <div class="main-and-panel">
    <RoundMap
      roads={shown.roads}
      stops={shown.round.stops}
      route={shown.route}
      selected={@drop}
      may_pick={true}
      on.pick={@entry = Entry.picked(value, shown.roads)}
    />
    <div class="card stack">
      <hgroup><h2>"Fit in a drop"</h2><p>"Choose its junction, or click it on the map."</p></hgroup>
      <JunctionPicker
        label="Drop"
        name="drop"
        roads={shown.roads}
        entry={@entry}
        has_answer_below={true}
        on.change={@entry = value}
      />
      if @drop is some(drop) {
        <Asking key={drop} id={id} drop={drop} roads={shown.roads} on.close={on.close()}/>
      } else {
        <div class="row"><button on.click={on.close()}>"Cancel"</button></div>
      }
    </div>
  </div>
}

view Asking(id: Text, drop: Text, roads: RoadMap, on.close) {
  live answer = Server.drops.ask(id, drop)

  if @answer is some(answer) {
    <Decision id={id} drop={drop} answer={answer} roads={roads} on.close={on.close()}/>
  } else {
    <p class="muted">{@answer.failure?.message else "Working it out…"}</p>
    <div class="row"><button on.click={on.close()}>"Cancel"</button></div>
  }
}

// This stays while the answer is a refusal, so that one which comes back different is noticed.
view Decision(id: Text, drop: Text, answer: Answer, roads: RoadMap, on.close) {
  live decision = calls.deciding_on(answer)
  var was_stopped = false

  fn confirm() {
    @was_stopped = false
    await Server.drops.confirm(id, drop, @decision.seen) catch e {
      if e.code != "changed_elsewhere" { fail e }
      @was_stopped = true
      return
    }

    await on.close()
  }

  if @was_stopped {
    <p class="alert warning" role="alert">
      "The round or the map has changed, so nothing was saved. This is the new answer."
    </p>
  }
  <div class="stack answer" role="status">
    match answer {
      :fits(fit) => {
        names = fit.stops.map(stop => roads.junction_name(stop))
        <p>
          "{names[fit.place]} would be stop {fit.place + 1}, between "
          <strong>{names[fit.place - 1]}</strong>" and "<strong>{names[fit.place + 1]}</strong>"."
        </p>
        if fit.stops.count(stop => stop == drop) > 1 {
          <p class="muted">"It's already a stop on this round, so this would be another visit."</p>
        }
        <dl class="stats">
          <div><dt>"It adds"</dt><dd>"{fit.added} min"</dd></div>
          <div><dt>"New quickest time"</dt><dd>"{fit.minutes} min"</dd></div>
        </dl>
      }
      :refused(reason) => <p class="alert warning">{reason}</p>
    }
  </div>
  <div class="row">
    if answer is :fits(_) {
      <button class="primary" on.click={await confirm()}>"Confirm"</button>
    }
    <button on.click={on.close()}>"Cancel"</button>
  </div>
}
