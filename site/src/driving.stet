// A journey under way, or the leg of a run. She sees where the junctions are, but only the lanes
// behind her and those that lead from here, so the rest has to come from memory.
import icons { Icon }
import widgets/dialog
import widgets/shortcuts
import ../../share/road_map { RoadMap, Way }
import ../../src/drill
import ../../src/journeys { Drive, RunDrive }
import ../../src/runs
import ./drawing { Badge, JunctionDot, Mark, RouteLine, Sheet }
import ./geometry { Curve, Spot }
import ./name_labels
import ./round_map { stop_sign }

pub type UnderWay = journey(Drive) | run(RunDrive)

// The journey, or the leg that she's on.
fn UnderWay.drive(self) -> read Drive {
  match self {
    :journey(drive) => drive
    :run(run) => run.leg
  }
}

// The number of the next stop that she has to make at this junction, if there's one.
fn UnderWay.stop_sign(self, junction_id: Str) -> Text {
  :run(run) = self else return ""
  stop_sign(run.round.stops, junction_id, behind: run.finished + 1)
}

// A turn that's on offer. Its letter is on its sign and on the map, and is its key.
data Exit { way: Way, curve: Curve, letter: Text }

// The turns in clockwise order from north, so that their order gives nothing away.
fn exits_of(drive: Drive) -> List<Exit> {
  lines = geometry.curves(drive.roads)
  var exits = drive.choices.filter_map(way => {
    Exit { way, curve: try geometry.curve_of(way, drive.roads, lines), letter: "" }
  })

  exits.sort_by(exit => exit.curve.bearing_at(0.0).to_int_clamped(0, 360))
  for i, edit exit in exits {
    if i < 26 { exit.letter = "{Char(u8(65 + i))}" }
  }

  exits
}

pub view Driving(id: Text, under_way: UnderWay) {
  var listener = shortcuts.Listener()
  var considered = ""  // the lane whose sign has the pointer on it
  live drive = under_way.drive()
  live roads = @drive.roads
  live exits = exits_of(@drive)
  live commands = @exits.filter_map(exit => shortcuts.Command {
    id: exit.way.lane,
    label: @roads.lane_name(exit.way.lane),
    keys: try shortcuts.Keys.of(exit.letter.lower_ascii()),
  })

  action turn(lane_id: Text) {
    skip if running

    match under_way {
      :journey(it) => await Server.drill.turn(id, it.driven.size, lane_id)
      :run(it) => await Server.runs.turn(id, it.finished, it.leg.driven.size, lane_id)
    }

    @considered = ""

    // A turn can't be taken back, so a double click mustn't take another. The van is moving
    // meanwhile.
    await sleep(450ms)
  }

  fn give_up() {
    (question, detail) = match under_way {
      :journey(_) => (
        "Give up this journey?",
        "You'll see the quickest route. Any wrong turns so far still count.",
      )
      :run(_) => (
        "Give up this run?",
        "The run will earn no credit. Finished legs keep theirs, and wrong turns so far count.",
      )
    }

    if not await dialog.confirm(question, detail: detail, accept: "Show me the way") { return }
    match under_way {
      :journey(_) => await Server.drill.give_up(id)
      :run(_) => await Server.runs.give_up(id)
    }
  }

  <div
    class="stack"
    on.keydown={
      if not event.repeat and @listener.press(event, @commands) is some(lane) { turn(lane) }
    }
  >
    <title>"Drive to {@roads.junction_name(@drive.destination)}"</title>
    <hgroup>
      <p class="eyebrow">
        if under_way is :run(run) {
          "{run.round.name} · Leg {run.finished + 1} of {run.round.legs().size} · "
        }
        "From {@roads.junction_name(@drive.start)}"
      </p>
      <h1>"Drive to {@roads.junction_name(@drive.destination)}"</h1>
      <p>{@roads.junctions.get(@drive.destination)?.details.landmark else ""}</p>
    </hgroup>
    <div class="main-and-panel">
      <RoadAhead
        under_way={under_way}
        exits={@exits}
        considered={@considered}
        on.turn={turn(value)}
      />
      <div class="card stack cab">
        <hgroup class="here" aria-live="polite">
          <p class="eyebrow">
            if under_way is :run(run) and run.finished > 0 and @drive.driven.is_empty() {
              "Delivered. You're at"
            } else {
              "You're at"
            }
          </p>
          <h2>{@roads.junction_name(@drive.position)}</h2>
          <p>{@roads.junctions.get(@drive.position)?.details.landmark else ""}</p>
        </hgroup>
        <ul class="signs" aria-label="Which way?" tabindex="-1">
          for exit in @exits key (@drive.driven.size, exit.way.lane) {
            <li on.pointerenter={@considered = exit.way.lane} on.pointerleave={@considered = ""}>
              <Sign drive={@drive} exit={exit} on.choose={turn(exit.way.lane)}/>
            </li>
          }
        </ul>
        <div class="row">
          <p class="muted so-far">
            "{@drive.driven.size.with_noun("turn", "turns")} and "
            "{@drive.driven.sum(way => way.minutes)} min so far"
            if under_way is :run(_) { " on this leg" }
          </p>
          <button class="ghost small end" on.click={await give_up()}>"Give up"</button>
        </div>
        if under_way is :run(run) {
          <Stops stops={run.round.stops} next={run.finished + 1} roads={@roads}/>
        }
      </div>
    </div>
  </div>
}

view Stops(stops: List<Text>, next: Int, roads: RoadMap) {
  <ol class="list stops" aria-label="Stops">
    for i, id in stops key i {
      <li class.is-behind={i < next} aria-current={if i == next { "step" }}>
        <span class="stop-number">"{i + 1}"</span>
        <div>{roads.junction_name(id)}</div>
        if i == next {
          <span class="badge warning">"Next"</span>
        } else if 0 < i < next {
          <span class="muted">"Delivered"</span>
        }
      </li>
    }
  </ol>
}

view Sign(drive: Drive, exit: Exit, on.choose) {
  live bearing = exit.curve.bearing_at(0.0)
  live lane = drive.roads.lane_name(exit.way.lane)
  live next = drive.roads.junction_name(exit.way.to)
  live heading = if drive.driven.last()?.lane == exit.way.lane {
    "back"
  } else {
    geometry.compass_point(@bearing)
  }

  <button aria-label="Take {@lane} to {@next}" on.click={on.choose()}>
    <span style.rotate="{@bearing}deg"><Icon name={icons.arrow_up}/></span>
    <span><strong>{@lane}</strong><small>"{@heading} to {@next}"</small></span>
    <span class="letter">{exit.letter}</span>
  </button>
}

view RoadAhead(under_way: UnderWay, exits: List<Exit>, considered: Text, on.turn: Text) {
  live drive = under_way.drive()
  live roads = @drive.roads
  live lines = geometry.curves(@roads)
  live names = name_labels.among_letters(@roads, exits.map(exit => exit.curve.at(0.5)))
  live in_sight = (@drive.driven + @drive.choices).map(way => way.to)
    + [copy @drive.start, copy @drive.destination]

  <Sheet label="The road so far" focus={geometry.places_of(@in_sight, @roads)}>
    for i, way in @drive.driven key i {
      curve = geometry.curve_of(way, @roads, @lines) else continue
      <RouteLine class="driven" curve={curve}/>
    }
    for exit in exits key (@drive.driven.size, exit.way.lane) {
      <RouteLine
        curve={exit.curve}
        class="on-offer"
        class.considered={considered == exit.way.lane}
      />
    }
    for id, junction in @roads.junctions key id {
      <JunctionDot
        junction={junction}
        name_at={@names.get(id)}
        sign={if id == @drive.destination { "★" } else { under_way.stop_sign(id) }}
        class.destination={id == @drive.destination}
        class.under-van={id == @drive.position}
        class.faint={not @in_sight.has(id)}
      />
    }
    if @roads.junctions.get(@drive.position) is some(here) {
      <Mark at={Spot(here.place)} class="van">
        <circle class="body" r="16"/>
        <g transform="translate(-10 -10)"><Icon name={icons.truck} width="20" height="20"/></g>
      </Mark>
    }

    // Lanes overlap, and a turn can't be taken back. So only a letter takes one, and the letters go
    // on top of everything else.
    for exit in exits if not exit.letter.is_empty() key (@drive.driven.size, exit.way.lane) {
      <g
        class="turn-letter pickable"
        role="presentation"
        on.pointerdown={event.stop_propagation()}
        on.click={on.turn(exit.way.lane)}
      >
        <Badge at={exit.curve.at(0.5)} text={exit.letter}/>
      </g>
    }
  </Sheet>
}
