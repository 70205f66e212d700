// One driver's progress as an owner sees it, with a form to set her next journey.
import calls
import ../../src/assignments { Ends }
import ../../src/progress { Progress }
import ../../src/team
import ./junction_picker { JunctionPicker }
import ./layout { Shell }
import ./progress_report { ProgressReport }

view DriverScreen(id: Text) at "/drivers/{id}" in Shell {
  live progress = await Server.team.driver(id)

  <title>{@progress.name}</title>
  <hgroup>
    <p class="eyebrow"><a href="/drivers">"All drivers"</a></p>
    <h1>{@progress.name}</h1>
    if @progress.under_way is some(title) { <p>"Now driving {title}."</p> }
  </hgroup>
  <ProgressReport progress={@progress}>
    <NextJourney driver_id={id} progress={@progress}/>
  </ProgressReport>
}

view NextJourney(driver_id: Text, progress: Progress) {
  <div class="card stack next-journey">
    if progress.assigned is some(next) {
      <hgroup><p class="eyebrow">"Set as the next journey"</p><h2>{next.title}</h2></hgroup>
      if not next.has_route {
        <p class="alert warning">"No open lanes lead there now, so it will wait until some do."</p>
      }
      <CancelButton driver_id={driver_id} ends={next.ends}/>
    } else {
      <hgroup>
        <h2>"Set the next journey"</h2>
        <p>"If you don't, the drill picks one through the junctions that need work."</p>
      </hgroup>
      // allow(unchecked-edit): both fields begin blank, and it's only shown while none is set.
      <form on.submit={await Server.assignments.set(driver_id, form)}>
        <JunctionPicker label="From" name="start" roads={progress.roads}/>
        <JunctionPicker label="To" name="destination" roads={progress.roads}/>
        <button class="primary">"Set it"</button>
      </form>
    }
  </div>
}

view CancelButton(driver_id: Text, ends: Ends) {
  live decision = calls.deciding_on(ends)

  <button on.click={await Server.assignments.cancel(driver_id, @decision.seen)}>"Cancel it"</button>
}
