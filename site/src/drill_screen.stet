// A driver's home: her next journey, and how she's getting on.
import ../../src/progress { Progress }
import ./layout { Shell }
import ./progress_report { ProgressReport }
import ./start_button { StartButton }

view DrillScreen() at "/drill" in Shell {
  live progress = await Server.progress.mine()

  <title>"Your drill"</title>
  <hgroup>
    <h1>"Your drill"</h1>
    <p>"Find the quickest way, one turn at a time. Any route that ties earns full credit."</p>
  </hgroup>
  <ProgressReport progress={@progress}><UpNext progress={@progress}/></ProgressReport>
}

view UpNext(progress: Progress) {
  live missed = progress.junctions.filter(it => it.standing is :missed).map(it => it.name)
  live round_to_learn = progress.rounds.first_where(it => it.id == progress.lesson.round_id)?.name

  <div class="card stack up-next">
    if progress.under_way is some(title) {
      <hgroup><p class="eyebrow">"Under way"</p><h2>{title}</h2></hgroup>
      <StartButton label="Carry on driving"/>
    } else if progress.assigned is some(next) and next.has_route {
      <hgroup><p class="eyebrow">"Set for you by the owner"</p><h2>{next.title}</h2></hgroup>
      <StartButton label="Start the journey"/>
    } else if progress.next_leg is some(leg) {
      <hgroup>
        <p class="eyebrow">"Up next, to learn {@round_to_learn else ""}"</p>
        <h2>{leg.title(progress.roads)}</h2>
      </hgroup>
      <StartButton label="Start a journey"/>
    } else if progress.junctions.is_empty() {
      <h2>"There's nothing to drive yet"</h2>
      <p>
        "The drill opens once "
        <a href="/map">"the map"</a>
        " has a junction with a choice of lanes."
      </p>
    } else {
      <hgroup>
        <p class="eyebrow">"Up next"</p>
        if not @missed.is_empty() {
          <h2>"Back through a junction that you missed"</h2>
          <p>"To work on: {@missed.join(", ")}."</p>
        } else if progress.junctions.all(it => it.standing is :known) {
          <h2>"A refresher"</h2>
          <p>"You know every junction on the map."</p>
        } else {
          <h2>"Junctions that you don't know yet"</h2>
          <p>"You can " <a href="/map">"study the map"</a> " first."</p>
        }
      </hgroup>
      <StartButton label="Start a journey"/>
    }
  </div>
}
