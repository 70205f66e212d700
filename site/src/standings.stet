// The ways to show how well a driver knows junctions. Each standing has a sign as well as a color.
import ../../share/standing { Standing }

pub table sign_of(standing: Standing) -> Str {
  :missed   => "✕"
  :learning => "½"
  :known    => "✓"
  :unseen   => "?"
}

pub view StandingDot(standing: Standing) {
  <span class="standing-dot is-{standing.name}" aria-hidden="true">{sign_of(standing)}</span>
}

pub view StandingLabel(standing: Standing) {
  <span class="standing"><StandingDot standing={standing}/><span>{standing.label}</span></span>
}

const best_first: [Standing] = [:known, :learning, :missed, :unseen]

// A bar that's divided among the standings of a driver's junctions.
pub view StandingBar(standings: List<Standing>) {
  <span class="standing-bar" aria-hidden="true">
    for standing in best_first if standings.has(standing) key standing {
      <span
        class="is-{standing.name}"
        style.flex-grow="{standings.count(it => it == standing)}"
      ></span>
    }
  </span>
}

pub view Legend(standings: List<Standing>) {
  <ul class="legend">
    for standing in best_first key standing {
      <li>
        <StandingDot standing={standing}/>
        <span>{standing.label}<small>{standing.meaning}</small></span>
        <strong>"{standings.count(it => it == standing)}"</strong>
      </li>
    }
  </ul>
}
