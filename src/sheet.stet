// A route's legs as a spreadsheet, for the chart table.
import csv
import server/db { Tx }
import server/http { Response, SignedIn }
import server/row_ids { Id }
import server/sheets
import server/verbs { Verbs }
import ./access { Routes }
import ./legs { NauticalMiles }
import ./routes { Plan }
import ./waypoints { Waypoint }

pub fn add_routes(edit router: http.Router<Text>) {
  router.query("GET /routes/:id/legs.csv", download)
}

fn download(sailor: SignedIn<Text>, edit tx: Tx, id: Id<Routes>) -> Response {
  // The sheet is written from the plan of the route that was asked for.
  claim if succeeds { write called }
  claim before write(written) { last routes.show(id: id) returned shown and written == shown }

  plan = routes.show(sailor, edit tx, id)
  sheets.download("{plan.name}.csv", write(plan))
}

// With :words, a spreadsheet won't turn a name such as 3-4 into a date.
table Column     | heading: Str      | format: csv.ColumnFormat {
  leg            | "Leg"             | :general
  from_name      | "From"            | :words
  from_latitude  | "From latitude"   | :general
  from_longitude | "From longitude"  | :general
  to_name        | "To"              | :words
  to_latitude    | "To latitude"     | :general
  to_longitude   | "To longitude"    | :general
  course         | "True course (°)" | :general
  distance       | "Distance (NM)"   | :general
  total          | "Total (NM)"      | :general
}

fn write(plan: Plan) -> csv.Writer {
  // There's a row for each leg, in order, with that leg's own figures and the total up to its end.
  claim csv.Writer.write_row.calls.size == plan.legs.size
  claim before csv.Writer.write_row(_, cells) {
    at = csv.Writer.write_row.calls.size
    (leg, from, to) = (plan.legs[at], plan.waypoints[at], plan.waypoints[at + 1])
    so_far = plan.legs[..at + 1].sum(sailed => sailed.distance_nm)
    shows(cells, :from_name, from)
      and shows(cells, :to_name, to)
      and cells[Int(Column.course)]
        == (if leg.true_course is some(course) { course.text() } else { "" })
      and cells[Int(Column.distance)] == leg.distance_nm.text()
      and cells[Int(Column.total)] == so_far.text()
  }

  var sheet = csv.Writer.for_people(',', Column.all.map(column => column.format))
  for column in Column.all { sheet.write_cell(column.heading) }
  sheet.end_row()

  var total: NauticalMiles = 0
  for at, leg in plan.legs {
    invariant total == plan.legs[..at].sum(sailed => sailed.distance_nm)

    (from, to) = (plan.waypoints[at], plan.waypoints[at + 1])
    total += leg.distance_nm
    sheet.write_row(Column.all.map(column => match column {
      :leg => "{at + 1}"
      :from_name => from.name
      :from_latitude => from.latitude
      :from_longitude => from.longitude
      :to_name => to.name
      :to_latitude => to.latitude
      :to_longitude => to.longitude
      :course => if leg.true_course is some(course) { course.text() } else { "" }
      :distance => leg.distance_nm.text()
      :total => total.text()
    }))
  }

  sheet
}

// The waypoint's name is in this column, and its latitude and longitude are in the next two.
spec fn shows(cells: [Text], column: Column, waypoint: Waypoint) -> Bool {
  at = Int(column)
  at + 2 < cells.size
    and cells[at] == waypoint.name
    and cells[at + 1] == waypoint.latitude
    and cells[at + 2] == waypoint.longitude
}
