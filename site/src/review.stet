// A journey that has ended: her route beside the quickest, and where she lost time.
import icons { Icon }
import locale
import ../../share/road_map { RoadMap, Way }
import ../../src/journeys { Review, ReviewedTurn }
import ./drawing { AllLanes, JunctionDot, RouteOverLane, Sheet }
import ./geometry
import ./map_layout { MapLayout }
import ./start_button { StartButton }

pub view JourneyReview(review: Review) {
  live title = review.errand.leg().title(review.roads)

  <title>{@title}</title>
  <header>
    <hgroup>
      <Byline review={review}/>
      <h1 tabindex="-1" autofocus>{@title}</h1>
      <p>{purpose(review)}</p>
    </hgroup>
    if review.is_mine { <StartButton label="Next journey"/> }
  </header>
  <Verdict review={review}/>
  <Routes review={review}/>
  if review.has_map_changed {
    <p class="muted">
      "The lanes have changed since this journey began. It's shown and scored as they were then."
    </p>
  }
}

pub view Byline(review: Review) {
  <p class="eyebrow">
    if not review.is_mine {
      <a href="/drivers/{review.driver_id}">{review.driver_name}</a> " · "
    }
    {locale.date_time(review.began)}
  </p>
}

pub view Routes(review: Review) {
  live quickest = review.quickest_route.map(way => ReviewedTurn { way, lost: 0, better: [] })

  <div class="side-by-side">
    <RouteCard
      class="hers"
      title={if review.is_mine { "Your route" } else { "{review.driver_name}'s route" }}
      review={review}
      turns={review.turns}
    />
    <RouteCard class="quickest" title="Quickest route" review={review} turns={@quickest}/>
  </div>
}

fn purpose(review: Review) -> Text {
  roads = review.roads
  match review.errand.reason {
    :missed(id) => "Set to revisit {roads.junction_name(id)}, after a wrong turn there."
    :unseen(id) => "Set to introduce {roads.junction_name(id)}."
    :learning(id) => "Set to make sure of {roads.junction_name(id)}."
    :refresher(id) => "Set as a refresher on {roads.junction_name(id)}."
    :set_by_owner => "Set by the owner."
    :leg_of_a_run => "Driven as part of a run."
    :leg_to_learn(name) => "Set to teach a leg of {name}."
  }
}

pub view ScoreCard(credit: Int?, children: view()) {
  <div class="verdict" class.is-perfect={credit == 100} class.is-unfinished={credit is none}>
    <p class="score">
      if credit is some(percent) { "{percent}%" } else { <Icon name={icons.flag_off}/> }
    </p>
    <div>children()</div>
  </div>
}

pub view Verdict(review: Review) {
  <ScoreCard credit={review.credit}>
    <h2>
      match review.credit {
        some(100) => "Full credit. No route is quicker."
        some(_) => "Arrived, {review.lost} min slower than the quickest route."
        none => "Given up, so there's no credit."
      }
    </h2>
    <ul class="losses">
      for i, turn in review.turns if turn.lost > 0 key i {
        <li>
          <strong>"{turn.lost} min lost at {review.roads.junction_name(turn.way.from)}"</strong>
          " by taking {described(turn.way, review.roads)}. The quickest turn was "
          "{turn.better.map(way => described(way, review.roads)).join(", or ")}."
        </li>
      }
    </ul>
  </ScoreCard>
}

fn described(way: Way, roads: RoadMap) -> Text {
  "{roads.lane_name(way.lane)} to {roads.junction_name(way.to)}"
}

view RouteCard(title: Str, review: Review, turns: List<ReviewedTurn>, ...div) {
  live roads = review.roads

  <div class="route-card stack" ...>
    <h2>{title} <span class="total">"{turns.sum(turn => turn.way.minutes)} min"</span></h2>
    <RouteDrawing label={title} review={review} turns={turns}/>
    if turns.is_empty() { <p class="empty">"No turns were taken."</p> }
    <ol class="list">
      for i, turn in turns key i {
        <li>
          <div>
            {@roads.lane_name(turn.way.lane)}
            <small>
              "{@roads.junction_name(turn.way.from)} → {@roads.junction_name(turn.way.to)}"
            </small>
          </div>
          if turn.lost > 0 { <span class="badge danger">"{turn.lost} min lost"</span> }
          <span class="number">"{turn.way.minutes} min"</span>
        </li>
      }
    </ol>
  </div>
}

view RouteDrawing(label: Str, review: Review, turns: List<ReviewedTurn>) {
  live roads = review.roads
  live layout = MapLayout(@roads)
  live ends: List<Text> = [review.errand.start, review.errand.destination]
  live on_route = turns.map(turn => turn.way.to) + @ends

  // Both drawings show the same area, so that they can be compared.
  live on_either =
    review.turns.map(turn => turn.way.to) + review.quickest_route.map(way => way.to) + @ends

  <Sheet label={label} focus={geometry.places_of(@on_either, @roads)} class="backdrop-lanes">
    <AllLanes layout={@layout}/>

    // Wrong turns go on top, or coming back along the same lane would hide one.
    for i, turn in turns.sorted_by(turn => turn.lost > 0) key i {
      <RouteOverLane way={turn.way} layout={@layout} class.wrong={turn.lost > 0}/>
    }
    for id, junction in @roads.junctions key id {
      is_missed = turns.any(turn => turn.way.from == id and turn.lost > 0)
      is_destination = id == review.errand.destination
      <JunctionDot
        junction={junction}
        name_at={@layout.names.get(id)}
        sign={if is_destination { "★" } else if is_missed { "✕" } else { "" }}
        class.destination={is_destination}
        class.missed={is_missed}
        class.faint={not @on_route.has(id)}
      />
    }
  </Sheet>
}
