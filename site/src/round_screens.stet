// The firm's rounds: a list of them, and each one on the map.
import calls
import icons { Icon }
import router
import extra/data_table { column }
import widgets/dialog
import ../../share/legs { no_route_along }
import ../../share/round { Round }
import ../../src/account
import ../../src/map
import ../../src/rounds { RoundPage }
import ../../src/runs
import ./drop_panel { DropPanel }
import ./layout { Shell }
import ./round_form { RoundForm }
import ./round_map { RoundMap }
import ./start_button { StartButton }

view RoundsScreen() at "/rounds" in Shell {
  live me = await Server.account.me()
  live all = await Server.rounds.list()
  live columns = [
    column("name", "Round"),
    column("stops", "Stops", cell_class: "wrap", has_data: false),
    column("minutes", "Quickest today", cell_class: "card-top"),
  ]
  live table = data_table.table(@all, it => it.id, @columns)

  <title>"Rounds"</title>
  <header>
    <hgroup><h1>"Rounds"</h1><p>"Choose a round to see it on the map, and to drive it."</p></hgroup>
    if @me.is_owner {
      <a class="button" href="/new-round"><Icon name={icons.plus}/>"Add a round"</a>
    }
  </header>
  <data_table.Table table={@table} label="Rounds" empty="There are no rounds yet.">
    view cell(it, field) {
      match (field, it.minutes) {
        ("name", _) => <a class="row-link" href="/rounds/{it.id}">{it.name}</a>
        ("stops", _) => <div>
          {it.stops.join(" → ")}
          if not it.blocked.is_empty() { <p class="danger">{no_route_along(it.blocked)}</p> }
        </div>
        (_, some(minutes)) => "{minutes} min"
        (_, none) => <span class="badge danger">"Blocked"</span>
      }
    }
  </data_table.Table>
  if @table.page_count > 1 { <data_table.Footer table={@table}/> }
}

view NewRoundScreen() at "/new-round" in Shell {
  live roads = await Server.map.current()

  <title>"New round"</title>
  <hgroup><p class="eyebrow"><a href="/rounds">"All rounds"</a></p><h1>"New round"</h1></hgroup>
  <RoundForm
    roads={@roads}
    on.save={router.push("/rounds/{value}")}
    on.cancel={router.push("/rounds")}
  />
}

type Activity = viewing | editing | fitting

view RoundScreen(id: Text) at "/rounds/{id}" in Shell {
  live me = await Server.account.me()
  live shown = await Server.rounds.one(id)
  var activity = Activity.viewing

  <title>{@shown.round.name}</title>
  <header>
    <hgroup>
      <p class="eyebrow"><a href="/rounds">"All rounds"</a></p>
      <h1>{@shown.round.name}</h1>
    </hgroup>
    if @me.is_owner and @activity is :viewing {
      <div class="row">
        <button on.click={@activity = :fitting}>
          <Icon name={icons.map_pin_plus}/>"Fit in a drop"
        </button>
        <button on.click={@activity = :editing}><Icon name={icons.pencil}/>"Edit"</button>
        <RemoveButton id={id} round={@shown.round}/>
      </div>
    }
  </header>
  if @activity is :editing {
    <RoundForm
      id={id}
      saved={@shown.round}
      roads={@shown.roads}
      on.save={@activity = :viewing}
      on.cancel={@activity = :viewing}
    />
  } else if @activity is :fitting {
    <DropPanel id={id} shown={@shown} on.close={@activity = :viewing}/>
  } else {
    <div class="main-and-panel">
      <RoundMap roads={@shown.roads} stops={@shown.round.stops} route={@shown.route}/>
      <RoundPanel shown={@shown}/>
    </div>
  }
}

view RoundPanel(shown: RoundPage) {
  <div class="card stack round-panel">
    if shown.summary.minutes is some(minutes) {
      <hgroup><p class="eyebrow">"Quickest today"</p><h2>"{minutes} min"</h2></hgroup>
    } else {
      <h2>"Blocked"</h2>
      <p class="alert warning">{no_route_along(shown.summary.blocked)}</p>
    }
    if shown.under_way is not none {
      <p class="muted">"You have a journey under way. Finish it or give it up to start a run."</p>
      <StartButton label="Carry on driving"/>
    } else if shown.summary.minutes is not none {
      <button
        class="primary"
        on.click={
          run_id = await Server.runs.start(shown.summary.id)
          router.push("/journeys/{run_id}")
        }
      >
        <Icon name={icons.truck}/>"Start a run"
      </button>
    }
    <ol class="list stops" aria-label="Stops">
      for i, name in shown.summary.stops key i {
        <li>
          <span class="stop-number">"{i + 1}"</span>
          <div>{name}</div>
          match shown.leg_minutes.get(i - 1) {
            some(some(minutes)) => <span class="number">"{minutes} min"</span>
            some(none) => <span class="badge danger">"No route"</span>
            none => <span class="muted">"Start"</span>
          }
        </li>
      }
    </ol>
  </div>
}

view RemoveButton(id: Text, round: Round) {
  live decision = calls.deciding_on(round)

  fn remove() {
    question = "Remove {round.name}?"
    detail = "Runs that have begun keep it. Nobody will be down to learn it."
    if await dialog.confirm(question, detail: detail, accept: "Remove", is_destructive: true) {
      await Server.rounds.remove(id, @decision.seen)
      router.replace("/rounds")
    }
  }

  <button class="ghost danger" on.click={await remove()}>"Remove…"</button>
}
