// A route's legs as a spreadsheet, with or without its passage, for the chart table.
import csv
import server/db { Tx }
import server/http { Response, SignedIn }
import server/row_ids { Id }
import server/sheets
import ./access { Routes }
import ./coordinate
import ./legs { NauticalMiles }
import ./passages { Worked }
import ./reads
import ./routes { Plan }
import ./timetable { Conditions, Sailing }
import ./waypoints { Waypoint }

pub fn add_routes(edit router: http.Router<Text>) {
  reads.query(edit router, "GET /routes/:id/legs.csv", download)
  reads.query(edit router, "GET /routes/:id/passage.csv", download_passage)
}

fn download(sailor: SignedIn<Text>, edit tx: Tx, id: Id<Routes>) -> Response {
  // The sheet is written from the plan of the route that was asked for.
  claim if succeeds { write called }
  claim before write(written, figures) {
    last routes.show(id: id) returned shown and written == shown and figures is none
  }

  plan = routes.show(sailor, edit tx, id)
  sheets.download("{plan.name}.csv", write(plan, none))
}

fn download_passage(sailor: SignedIn<Text>, edit tx: Tx, id: Id<Routes>) -> Response {
  // The sheet is written from that route's plan, and from the passage as its JSON would show it.
  claim if succeeds { write called }
  claim before write(written, figures) {
    last routes.show(id: id) returned shown
      and written == shown
      and last passages.load(plan: shown) returned loaded
      and figures == some(loaded)
  }

  plan = routes.show(sailor, edit tx, id)
  worked = passages.load(sailor, edit tx, plan)
  sheets.download("{plan.name} passage.csv", write(plan, worked))
}

// With a passage, each row has its columns after the route's.
fn write(plan: Plan, with_passage: Worked?) -> csv.Writer {
  // There's a row for each leg, in order, with that leg's own figures and the total up to its end.
  claim csv.Writer.write_row.calls.size == plan.legs.size
  claim before csv.Writer.write_row(_, cells) {
    at = csv.Writer.write_row.calls.size
    shows_leg(cells, plan, at)
      and if with_passage is some(worked) { shows_passage(cells[Column.all.size..], worked, at) }
  }

  var sheet = csv.Writer.for_people(',', Column.all.map(column => column.format))
  for column in Column.all { sheet.write_cell(column.heading) }
  if with_passage is not none {
    for column in PassageColumn.all { sheet.write_cell(column.heading) }
  }

  sheet.end_row()

  var total: NauticalMiles = 0
  for at, leg in plan.legs {
    invariant total == plan.legs[..at].sum(sailed => sailed.line.value.distance)

    total += leg.line.value.distance
    var cells = leg_cells(plan, at, total)
    if with_passage is some(worked) { cells.append(passage_cells(worked, at)) }
    sheet.write_row(cells)
  }

  sheet
}

// ## A route's columns

// With :words, a spreadsheet won't turn a name such as 3-4 into a date.
table Column     | heading: Str      | format: csv.ColumnFormat {
  leg            | "Leg"             | :general
  from_name      | "From"            | :words
  from_latitude  | "From latitude"   | :general
  from_longitude | "From longitude"  | :general
  to_name        | "To"              | :words
  to_latitude    | "To latitude"     | :general
  to_longitude   | "To longitude"    | :general
  course         | "True course (°)" | :general
  distance       | "Distance (NM)"   | :general
  total          | "Total (NM)"      | :general
}

fn leg_cells(plan: Plan, at: Int, total: NauticalMiles) -> List<Text> {
  (leg, from, to) = (plan.legs[at].line.value, plan.waypoints[at], plan.waypoints[at + 1])
  Column.all.map(column => match column {
    :leg => "{at + 1}"
    :from_name => from.name
    :from_latitude => from.latitude
    :from_longitude => from.longitude
    :to_name => to.name
    :to_latitude => to.latitude
    :to_longitude => to.longitude
    :course => if leg.course is some(course) { course.text() } else { "" }
    :distance => leg.distance.text()
    :total => total.text()
  })
}

spec fn shows_leg(cells: [Text], plan: Plan, at: Int) -> Bool {
  (leg, from, to) = (plan.legs[at].line.value, plan.waypoints[at], plan.waypoints[at + 1])
  so_far = plan.legs[..at + 1].sum(sailed => sailed.line.value.distance)
  shows(cells, :from_name, from)
    and shows(cells, :to_name, to)
    and cells[Int(Column.course)] == (if leg.course is some(course) { course.text() } else { "" })
    and cells[Int(Column.distance)] == leg.distance.text()
    and cells[Int(Column.total)] == so_far.text()
}

// The waypoint's name is in this column, and its latitude and longitude are in the next two.
spec fn shows(cells: [Text], column: Column, waypoint: Waypoint) -> Bool {
  at = Int(column)
  at + 2 < cells.size
    and cells[at] == waypoint.name
    and cells[at + 1] == waypoint.latitude
    and cells[at + 2] == waypoint.longitude
}

// ## A passage's columns

table PassageColumn | heading: Str {
  speed             | "Speed (kn)"
  set               | "Set (°)"
  drift             | "Drift (kn)"
  variation         | "Variation"
  true_heading      | "True heading (°)"
  magnetic_heading  | "Magnetic heading (°)"
  ground_speed      | "Ground speed (kn)"
  depart            | "Depart"
  arrive            | "Arrive"
  warning           | "Warning"
}

fn passage_cells(worked: Worked, at: Int) -> List<Text> {
  (conditions, sailing) = (worked.conditions[at], worked.passage.legs[at].sailing.value)
  PassageColumn.all.map(column => match column {
    :speed => conditions.speed.text()
    :set => if conditions.stream is some(stream) { "{stream.set}" } else { "" }
    :drift => conditions.stream?.drift.text() else ""
    :variation => coordinate.format_longitude(conditions.variation)
    :true_heading => sailing.true_heading?.text() else ""
    :magnetic_heading => sailing.magnetic_heading?.text() else ""
    :ground_speed => sailing.ground_speed_kn?.text() else ""
    :depart => sailing.depart?.text() else ""
    :arrive => sailing.arrive?.text() else ""
    :warning => if sailing.warning is some(warning) { warning.name } else { "" }
  })
}

// The leg's conditions come first, and how it's sailed begins at the true heading.
spec fn shows_passage(cells: [Text], worked: Worked, at: Int) -> Bool {
  heading_at = Int(PassageColumn.true_heading)
  cells.size == PassageColumn.all.size
    and shows_conditions(cells[..heading_at], worked.conditions[at])
    and shows_sailing(cells[heading_at..], worked.passage.legs[at].sailing.value)
}

spec fn shows_conditions(cells: [Text], conditions: Conditions) -> Bool {
  cells.size == 4
    and cells[0] == conditions.speed.text()
    and (if conditions.stream is some(stream) {
      cells[1] == "{stream.set}" and cells[2] == stream.drift.text()
    } else {
      cells[1] == "" and cells[2] == ""
    })
    and cells[3] == coordinate.format_longitude(conditions.variation)
}

spec fn shows_sailing(cells: [Text], sailing: Sailing) -> Bool {
  cells.size == 6
    and cells[0] == (if sailing.true_heading is some(heading) { heading.text() } else { "" })
    and cells[1] == (if sailing.magnetic_heading is some(heading) { heading.text() } else { "" })
    and cells[2] == (if sailing.ground_speed_kn is some(speed) { speed.text() } else { "" })
    and cells[3] == (if sailing.depart is some(time) { time.text() } else { "" })
    and cells[4] == (if sailing.arrive is some(time) { time.text() } else { "" })
    and cells[5] == (if sailing.warning is none { "" } else { "stream_too_strong" })
}
