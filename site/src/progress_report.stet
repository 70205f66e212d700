// A driver's progress, as she sees it and as an owner does.
import ../../src/progress { Progress }
import ./drawing { AllLanes, JunctionDot, Sheet }
import ./geometry
import ./map_layout { MapLayout }
import ./progress_tables { ProgressTables }
import ./readiness { LegsLeft }
import ./standings { Legend, sign_of, StandingBar }

// `children` goes at the top of the panel beside the map.
pub view ProgressReport(progress: Progress, children: view()) {
  live standings = progress.junctions.map(junction => junction.standing)

  <dl class="stats">
    <div>
      <dt>"Junctions known"</dt>
      <dd>"{@standings.count(it => it is :known)} of {@standings.size}"</dd>
    </div>
    <div><dt>"Journeys"</dt><dd>"{progress.journey_count}"</dd></div>
    <div><dt>"With full credit"</dt><dd>"{progress.full_credit_count}"</dd></div>
    <div>
      <dt>"Credit, last 10 journeys"</dt>
      <dd>
        if progress.recent_credit is some(credit) { "{credit}%" } else { "–" }
      </dd>
    </div>
  </dl>
  <div class="main-and-panel panel-first">
    <div class="stack">
      <KnowledgeMap progress={progress}/>
      if not progress.rounds.is_empty() { <LegsLeft progress={progress}/> }
    </div>
    <div class="stack">
      children()
      <Misses progress={progress}/>
      <div class="card stack">
        <StandingBar standings={@standings}/>
        <Legend standings={@standings}/>
      </div>
    </div>
  </div>
  <ProgressTables progress={progress}/>
}

view Misses(progress: Progress) {
  live missed = progress.junctions.filter(it => not it.missed_for.is_empty())

  if not @missed.is_empty() {
    <div class="card stack">
      <hgroup>
        <h2>"Still to put right"</h2>
        <p>"Each needs a quickest turn there, on the way to the same place."</p>
      </hgroup>
      <ul class="misses">
        for junction in @missed key junction.id {
          destinations = junction.missed_for.map(id => progress.roads.junction_name(id))
          <li><strong>{junction.name}</strong> ", for {destinations.join(" and for ")}"</li>
        }
      </ul>
    </div>
  }
}

view KnowledgeMap(progress: Progress) {
  live roads = progress.roads
  live layout = MapLayout(@roads)
  live standings = Map.of(progress.junctions, junction => (junction.id, junction.standing))

  <Sheet label="Junctions, by how well they're known" id="knowledge">
    <AllLanes layout={@layout}/>
    for id, junction in @roads.junctions key id {
      if @standings.get(id) is some(standing) {
        <JunctionDot
          junction={junction}
          name_at={@layout.names.get(id)}
          sign={sign_of(standing)}
          class="is-{standing.name}"
        />
      } else {
        <JunctionDot junction={junction} name_at={@layout.names.get(id)} class="faint"/>
      }
    }
  </Sheet>
}
