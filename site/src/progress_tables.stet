// The tables under a driver's progress: her journeys, her runs and her junctions.
import locale
import extra/data_table { column }
import widgets/tabs
import ../../src/progress { JunctionProgress, ResultRow, Progress }
import ./standings { StandingLabel }

table Tab   | label: Str {
  journeys  | "Journeys"
  runs      | "Runs"
  junctions | "Junctions"
}

pub view ProgressTables(progress: Progress) {
  var shown = Tab.journeys

  <tabs.Tabs
    id="details"
    aria-label="Details"
    items={Tab.all}
    selected={@shown}
    on.select={@shown = value}
  >
    view label(tab) { {tab.label} }
  </tabs.Tabs>
  <tabs.Panel id="details" class="stack">
    match @shown {
      :journeys => <ResultTable
        kind="Journey"
        rows={progress.latest_journeys}
        total={progress.journey_count}
      />
      :runs => <ResultTable kind="Run" rows={progress.past_runs} total={progress.past_runs.size}/>
      :junctions => <JunctionTable junctions={progress.junctions}/>
    }
  </tabs.Panel>
}

view ResultTable(kind: Str, rows: List<ResultRow>, total: Int) {
  live columns = [
    column("title", kind),
    column("began", "Began"),
    column("minutes", "Minutes", cell_class: "wide-only"),
    column("lost", "Minutes lost"),
    column("credit", "Credit", cell_class: "card-top"),
  ]
  live table = data_table.table(rows, row => "{row.id} {row.leg else 0}", @columns)

  <data_table.Table table={@table} label="{kind}s" empty="No {kind.lower_ascii()}s yet.">
    view cell(row, field) {
      match field {
        "title" => if row.leg is some(i) {
          <a class="row-link" href="/journeys/{row.id}#leg-{i + 1}">{row.title}</a>
        } else {
          <a class="row-link" href="/journeys/{row.id}">{row.title}</a>
        }
        "began" => "{locale.date_time(row.began)}"
        "credit" => <CreditBadge credit={row.credit}/>
        else => "{@table.cell_text(row, field)}"
      }
    }
  </data_table.Table>
  if @table.page_count > 1 { <data_table.Footer table={@table}/> }
  if total > rows.size {
    <p class="muted">"These are the latest {rows.size} of {total}."</p>
  }
}

view CreditBadge(credit: Int?) {
  match credit {
    some(100) => <span class="badge success">"100%"</span>
    some(percent) => <span class="badge warning">"{percent}%"</span>
    none => <span class="badge">"Given up"</span>
  }
}

view JunctionTable(junctions: List<JunctionProgress>) {
  live columns = [
    column("name", "Junction"),
    column("standing", "Standing", cell_class: "card-top"),
    column("landmark", "Landmark", sortable: false, cell_class: "wrap"),
    column("right", "Times right"),
    column("missed", "Times missed"),
    column("lost", "Minutes lost"),
  ]
  live table = data_table.table(junctions, junction => junction.id, @columns)

  <data_table.Table table={@table} label="Junctions" empty="No junction has a choice of turns yet.">
    view cell(junction, field) {
      match field {
        "standing" => <StandingLabel standing={junction.standing}/>
        else => "{@table.cell_text(junction, field)}"
      }
    }
  </data_table.Table>
  if @table.page_count > 1 { <data_table.Footer table={@table}/> }
}
