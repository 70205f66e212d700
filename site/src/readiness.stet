// How ready a driver is for each round.
import extra/data_table { column }
import ../../share/legs { titles }
import ../../src/progress { Progress, RoundProgress }
import ../../src/team { TeamDriver }

view ReadyLabel(round: RoundProgress) {
  if round.left.is_empty() {
    <span class="badge success">"Ready"</span>
  } else {
    "{round.leg_count - round.left.size} of {round.leg_count} legs"
  }
}

view RoundLink(round: RoundProgress) {
  <a href="/rounds/{round.id}">{round.name}</a>
  if round.is_blocked { " " <span class="badge danger">"Blocked"</span> }
}

// One driver's rounds, with the legs that she has left.
pub view LegsLeft(progress: Progress) {
  live columns = [
    column("name", "Round"),
    column("learned", "Learned", cell_class: "card-top", has_data: false),
    column("legs", "Legs left", cell_class: "wrap", has_data: false),
  ]
  live table = data_table.table(progress.rounds, round => round.id, @columns)

  <hgroup><h2>"Rounds"</h2><p>{what_learned_means}</p></hgroup>
  <data_table.Table table={@table} label="Rounds" id="readiness">
    view cell(round, field) {
      match field {
        "name" => <span>
          <RoundLink round={round}/>
          if round.id == progress.lesson.round_id {
            " " <span class="badge primary">"Down to learn"</span>
          }
        </span>
        "learned" => <ReadyLabel round={round}/>
        else => if round.left.is_empty() {
          "None"
        } else {
          {titles(round.left, progress.roads).join(", ")}
        }
      }
    }
  </data_table.Table>
  if @table.page_count > 1 { <data_table.Footer table={@table}/> }
}

const what_learned_means = "A leg is learned if the latest journey along it lost no time, by a route that's still quickest, and no wrong turn on the way there is still to put right."

// Every driver has the same rounds, so the first one's give the rows.
pub view RoundGrid(drivers: List<TeamDriver>) {
  live rounds = drivers.first()?.rounds else []
  live columns = [column("name", "Round")]
    + drivers.map(driver => column(driver.id, driver.name, has_data: false))
  live table = data_table.table(@rounds, round => round.id, @columns)

  if @rounds.is_empty() { return }

  <h2>"Who is ready for which round"</h2>
  <p class="muted">{what_learned_means}</p>
  <data_table.Table table={@table} label="Rounds" id="readiness" cards={false} class="pin-first">
    view cell(round, field) {
      if drivers.first_where(driver => driver.id == field) is some(driver) {
        hers = driver.rounds.first_where(it => it.id == round.id) else return
        <ReadyLabel round={hers}/>
      } else {
        <RoundLink round={round}/>
      }
    }
  </data_table.Table>
  if @table.page_count > 1 { <data_table.Footer table={@table}/> }
}
