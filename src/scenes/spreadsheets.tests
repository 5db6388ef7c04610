// Downloading a route or its passage.
import /src/main { with_server }
import ./helpers/requests {
  add_route, add_waypoint, entry, passage, passage_path, refusal_of, route, sheet_rows, tide,
}
import ./helpers/sailors { sign_up }
import ./helpers/west_country {
  ann_with_route, ann_with_waypoints, lizard_id, newlyn_id, plymouth_id,
}

with main

test "a spreadsheet has a row for each leg, with the distance so far" {
  with_server(() => {
    ann = sign_up("ann")
    plymouth = add_waypoint(ann, "Plymouth")
    cherbourg = add_waypoint(ann, "Cherbourg", "49 40 N", "1 37 W")
    id = add_route(ann, "Channel", [plymouth, cherbourg, cherbourg, plymouth])
    download = ann.get("/routes/{id}/legs.csv")
    expect download.header("content-type") == "text/csv; charset=utf-8"
    expect download.header("content-disposition").starts_with(`attachment; filename="Channel.csv"`)
    expect download.body.starts_with("\u{feff}")
    expect sheet_rows(download) == [
      "Leg|From|From latitude|From longitude|To|To latitude|To longitude|True course (°)|Distance (NM)|Total (NM)",
      "1|Plymouth|50°21.5000'N|004°09.0000'W|Cherbourg|49°40.0000'N|001°37.0000'W|112.96|106.481|106.481",
      "2|Cherbourg|49°40.0000'N|001°37.0000'W|Cherbourg|49°40.0000'N|001°37.0000'W||0.000|106.481",
      "3|Cherbourg|49°40.0000'N|001°37.0000'W|Plymouth|50°21.5000'N|004°09.0000'W|292.96|106.481|212.962",
    ]

    expect sheet_rows(ann.get("/routes/{add_route(ann, "Draft", [])}/legs.csv")).size == 1
    expect sign_up("bo").get("/routes/{id}/legs.csv").status() == 404
  })
}

test "an odd name can't run as a formula, shift the columns or break the file's name" {
  with_server(() => {
    ann = sign_up("ann")
    ports = [add_waypoint(ann, "=1+1"), add_waypoint(ann, "Île \"A\",\nnord")]
    download = ann.get("/routes/{add_route(ann, "../Å \"b\"\r\nx: y", ports)}/legs.csv")
    expect sheet_rows(download)[1]
      == "1|'=1+1|50°21.5000'N|004°09.0000'W|Île \"A\",\nnord|50°21.5000'N|004°09.0000'W||0.000|0.000"
    expect download.header("content-disposition")
      == `attachment; filename="..__ _b___x_ y.csv"; filename*=UTF-8''.._%C3%85%20%22b%22__x%3A%20y.csv`
  })
}

test "a passage's spreadsheet has the route's columns, and then each leg's tide, headings and times" {
  with_server(() => {
    ann = ann_with_route()
    expect refusal_of(ann.get("{passage_path}.csv")) == (404, "no_passage")
    _ = ann.put(passage_path, passage(1, tide))
    download = ann.get("{passage_path}.csv")
    expect download.header("content-type") == "text/csv; charset=utf-8"
    expect download.header("content-disposition")
      .starts_with(`attachment; filename="West passage.csv"`)

    added = [
      "Speed (kn)|Set (°)|Drift (kn)|Variation|True heading (°)|Magnetic heading (°)|Ground speed (kn)|Depart|Arrive|Warning",
      "5.00|||002°30.0000'W|237.10|239.60|5.00|2027-06-12T06:00:00+01:00|2027-06-12T15:34:57+01:00|",
      "6.00|45|1.50|001°15.0000'E|298.48|297.23|5.76|2027-06-12T16:04:57+01:00|2027-06-12T19:08:36+01:00|",
    ]
    plain = sheet_rows(ann.get("/routes/1/legs.csv"))
    expect sheet_rows(download) == List.filled_by(3, at => "{plain[at]}|{added[at]}")
  })
}

test "a passage's spreadsheet leaves nulls blank, and can't run a name as a formula" {
  with_server(() => {
    ann = ann_with_route()
    _ = ann.put("/waypoints/{plymouth_id}", entry("=1+1", "50 20.0 N", "4 09.5 W"))
    _ = ann.put("/routes/1", route("West", [plymouth_id, plymouth_id, lizard_id, newlyn_id]))
    _ = ann.put(
      passage_path,
      passage(2, `{"leg":1,"set":0,"drift_kn":0},{"leg":2,"set":57,"drift_kn":5}`),
    )
    (plain, rows) =
      (sheet_rows(ann.get("/routes/1/legs.csv")), sheet_rows(ann.get("{passage_path}.csv")))
    expect rows[1].starts_with("1|'=1+1|")
    expect rows[1..] == [
      "{plain[1]}|5.00|0|0.00|002°30.0000'W||||2027-06-12T06:00:00+01:00|2027-06-12T06:00:00+01:00|",
      "{plain[2]}|5.00|57|5.00|002°30.0000'W||||2027-06-12T06:00:00+01:00||stream_too_strong",
      "{plain[3]}|5.00|||002°30.0000'W|312.95|315.45|5.00|||",
    ]
  })
}

test "in both spreadsheets, a name that would be taken for a date or a number has a ' in front" {
  with_server(() => {
    ann = ann_with_waypoints()
    id = add_route(ann, "Marks", ["3-4", "007", "No. 7"].map(name => add_waypoint(ann, name)))
    expect ann.put("/routes/{id}/passage", passage(1)).status() == 200
    for sheet in ["legs.csv", "passage.csv"] {
      rows = sheet_rows(ann.get("/routes/{id}/{sheet}"))[1..].map(row => row.split('|').list())
      expect rows.map(cells => "{cells[1]} to {cells[4]}") == ["'3-4 to '007", "'007 to No. 7"]
    }
  })
}
