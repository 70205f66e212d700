// A run that has ended: her total beside the quickest, and then each leg's review.
import ../../src/journeys { Review, RunReview }
import ./review { Byline, Routes, ScoreCard, Verdict }
import ./start_button { StartButton }

// Later legs' routes are drawn when they're asked for, since a long run would need dozens of maps.
const legs_drawn = 3

pub view RunReport(run: RunReview) {
  first = run.legs.first() else return

  <title>{run.round.name}</title>
  <header>
    <hgroup>
      <Byline review={first}/>
      <h1 tabindex="-1" autofocus>{run.round.name}</h1>
      <p>{run.round.stops.map(id => first.roads.junction_name(id)).join(" → ")}</p>
    </hgroup>
    if first.is_mine { <StartButton label="Next journey"/> }
  </header>
  <ScoreCard credit={run.credit}>
    <h2>
      match run.credit {
        some(100) => "Full credit. No run is quicker."
        some(_) => "Finished, {run.lost} min slower than the quickest run."
        none => "Given up on leg {run.legs.size} of {run.round.legs().size}, so the run earns no credit."
      }
    </h2>
  </ScoreCard>
  <dl class="stats">
    <div><dt>"Time driven"</dt><dd>"{run.minutes} min"</dd></div>
    <div><dt>"Quickest for the whole round"</dt><dd>"{run.quickest} min"</dd></div>
    <div><dt>"Lost at wrong turns"</dt><dd>"{run.lost} min"</dd></div>
  </dl>
  for i, leg in run.legs key i { <LegReview index={i} review={leg}/> }
  if first.has_map_changed {
    <p class="muted">
      "The lanes have changed since this run began. It's shown and scored as they were then."
    </p>
  }
}

view LegReview(index: Int, review: Review) {
  var is_drawn = index < legs_drawn

  <section id="leg-{index + 1}" class="stack leg">
    <h2>"Leg {index + 1}: {review.errand.leg().title(review.roads)}"</h2>
    <Verdict review={review}/>
    if @is_drawn {
      <Routes review={review}/>
    } else {
      <div><button on.click={@is_drawn = true}>"Show the routes of leg {index + 1}"</button></div>
    }
  </section>
}
