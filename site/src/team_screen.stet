// An owner's home: how each driver is doing, who is ready for which round, and who knows which
// junction.
import icons { Icon }
import extra/data_table { column }
import widgets/relative_time { RelativeTime }
import ../../src/team { Team, TeamDriver }
import ./layout { Shell }
import ./readiness { RoundGrid }
import ./standings { StandingBar, StandingLabel }

view TeamScreen() at "/drivers" in Shell {
  live team = await Server.team.overview()

  <title>"Drivers"</title>
  <header>
    <hgroup>
      <h1>"Drivers"</h1>
      <p>
        "A driver knows a junction once she has got it right on two journeys running, by turns "
        "that are still quickest today, and has no wrong turn there to put right."
      </p>
    </hgroup>
    <a class="button" href="/people"><Icon name={icons.user_plus}/>"Invite a driver"</a>
  </header>
  if @team.junctions.is_empty() or @team.drivers.is_empty() { <FirstSteps team={@team}/> }
  if not @team.drivers.is_empty() { <DriverTable drivers={@team.drivers}/> }
  <RoundGrid drivers={@team.drivers}/>
  if not @team.drivers.is_empty() and not @team.junctions.is_empty() {
    <h2>"Who knows which junction"</h2>
    <JunctionGrid team={@team}/>
  }
}

view FirstSteps(team: Team) {
  <ol class="first-steps">
    <li class="card stack" class.is-done={not team.junctions.is_empty()}>
      <h2>"Draw the map"</h2>
      <p>"Enter the junctions, their landmarks, and how long each lane takes. Or try a sample."</p>
      <a href="/map">"Open the map"</a>
    </li>
    <li class="card stack" class.is-done={not team.drivers.is_empty()}>
      <h2>"Invite your drivers"</h2>
      <p>"Each gets a link by email, and chooses her own password."</p>
      <a href="/people">"Send an invitation"</a>
    </li>
    <li class="card stack">
      <h2>"Watch them learn"</h2>
      <p>"The drill sets their journeys, and this page shows which junctions each one knows."</p>
      <a href="/drill">"Try the drill yourself"</a>
    </li>
  </ol>
}

view DriverTable(drivers: List<TeamDriver>) {
  live columns = [
    column("name", "Driver"),
    column("known", "Junctions known"),
    column("missed", "Missed"),
    column("journey_count", "Journeys"),
    column("recent_credit", "Credit, last 10"),
    column("last_set_out", "Last set out"),
  ]
  live table = data_table.table(drivers, driver => driver.id, @columns)

  <data_table.Table table={@table} label="Drivers" id="drivers">
    view cell(driver, field) {
      match field {
        "name" => {
          <a class="row-link" href="/drivers/{driver.id}">{driver.name}</a>
          if driver.is_invited { " " <span class="badge">"Invited"</span> }
        }
        "known" => <span class="known-of">
          <StandingBar standings={driver.standings}/>
          <span>"{driver.known} of {driver.standings.size}"</span>
        </span>
        "recent_credit" => if driver.recent_credit is some(credit) { "{credit}%" } else { "–" }
        "last_set_out" => if driver.last_set_out is some(time) {
          <RelativeTime at={time} is_past={true}/>
        } else {
          "Not yet"
        }
        else => "{@table.cell_text(driver, field)}"
      }
    }
  </data_table.Table>
  if @table.page_count > 1 { <data_table.Footer table={@table}/> }
}

// The junctions that most drivers miss come first.
view JunctionGrid(team: Team) {
  live columns = [column("name", "Junction")]
    + team.drivers.map(driver => column(driver.id, driver.name, has_data: false))
    + [column("known_by", "Known by"), column("missed_by", "Missed by")]
  live rows = team.junctions.sorted_by(it => (-it.missed_by, it.known_by, it.name.lower_ascii()))
  live table = data_table.table(@rows, junction => junction.id, @columns)

  <data_table.Table table={@table} label="Junctions" id="grid" cards={false} class="pin-first">
    view cell(junction, field) {
      if team.drivers.find_where(driver => driver.id == field) is some(i) {
        <StandingLabel standing={junction.standings.get(i) else :unseen}/>
      } else {
        "{@table.cell_text(junction, field)}"
      }
    }
  </data_table.Table>
  if @table.page_count > 1 { <data_table.Footer table={@table}/> }
}
