// Every lane in one table, for finding one by name or checking the times.
import fields
import extra/data_table { column, DataTable }
import ../../share/road_map { RoadMap }
import ./map_panels { traffic_text }

data LaneRow { id: Text, name: Text, from: Text, to: Text, traffic: Text, minutes: Int }

LaneRow is fields.Fields

pub view LaneTable(roads: RoadMap, on.choose: Text) {
  live rows = roads.lanes.map((id, lane) => {
    (from, to) = (roads.junction_name(lane.from), roads.junction_name(lane.to))
    traffic = traffic_text(lane.details.traffic, from, to)
    LaneRow { id, name: lane.details.name, from, to, traffic, minutes: lane.details.minutes }
  })

  live columns = [
    column("name", "Lane"),
    column("from", "Between"),
    column("to", "And"),
    column("traffic", "Direction"),
    column("minutes", "Time in minutes"),
  ]
  live table = data_table.table(@rows, row => row.id, @columns, default_sort: "name")

  <DataTable table={@table} label="Lanes">
    view cell(row, field) {
      if field == "name" {
        <button class="link" aria-label="Show {row.name}" on.click={on.choose(row.id)}>
          {row.name}
        </button>
      } else {
        "{@table.cell_text(row, field)}"
      }
    }
  </DataTable>
}
