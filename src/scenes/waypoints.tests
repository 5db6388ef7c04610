// Saving waypoints, and what can be typed as a position or a name.
import /src/main { with_server }
import ./helpers/changes { Change, set_up_changes }
import ./helpers/requests { add_waypoint, entry, passage, passage_path, refusal_of, tide }
import ./helpers/sailors { sign_up }
import ./helpers/server { restart_after }
import ./helpers/west_country { ann_with_route }

with main

test "a waypoint is saved, outlasts a restart, and can be moved and deleted" {
  with_server(() => {
    ann = sign_up("ann")
    id = add_waypoint(ann, "Plymouth")
    restart_after(0)
    expect ann.get("/waypoints/{id}").body
      == `{"id":1,"name":"Plymouth","version":1,"latitude":"50°21.5000'N","longitude":"004°09.0000'W"}`

    expect ann.put("/waypoints/{id}", entry("Sydney", "33°51'S", "151°12.6'E")).status() == 200
    expect ann.get("/waypoints").json_at("items")
      == `[{"id":1,"name":"Sydney","version":2,"latitude":"33°51.0000'S","longitude":"151°12.6000'E"}]`

    expect ann.delete("/waypoints/{id}").status() == 204
    expect ann.get("/waypoints/{id}").status() == 404
    expect ann.put("/waypoints/{id}", entry("Plymouth")).status() == 404
  })
}

test "waypoints are listed a page at a time, oldest first" {
  with_server(() => {
    ann = sign_up("ann")
    for name in ["C", "B", "A"] { _ = add_waypoint(ann, name) }
    first = ann.get("/waypoints?limit=2")
    expect first.int_at("items.size") == 2
    expect ann.get("/waypoints?after={first.text_at("next")}").text_at("items.0.name") == "A"
  })
}

// ## Positions

test "a mistyped position is refused by its field, and nothing is saved" {
  with_server(() => {
    ann = sign_up("ann")
    id = add_waypoint(ann, "Plymouth")
    before = ann.get("/waypoints").body
    for (latitude, longitude, field, code) in [
      ("91 00 N", "4 09 W", "latitude", "bad_degrees"),
      ("50 60 N", "4 09 W", "latitude", "bad_minutes"),
      ("4 09 W", "50 21.5 N", "latitude", "bad_hemisphere"),
      ("50 21.5 N", "181 00 W", "longitude", "bad_degrees"),
      ("50 21.5 N", "180 00.1 W", "longitude", "bad_minutes"),
      ("50 21.5 N", "4 09", "longitude", "bad_hemisphere"),
    ] {
      body = entry("Typo", latitude, longitude)
      for reply in [ann.post("/waypoints", body), ann.put("/waypoints/{id}", body)] {
        expect (reply.status(), reply.text_at("field"), reply.text_at("code")) == (400, field, code)
      }
    }

    for name in ["", " ", "x".repeat(101), "a\u{0}"] {
      expect ann.post("/waypoints", entry(name)).status() == 400
    }

    expect ann.get("/waypoints").body == before
  })
}

test "a position or a variation can be pasted from a web page, with its no-break spaces" {
  with_server(() => {
    ann = ann_with_route()
    for latitude in [
      "50\u{a0}21.5\u{a0}N",
      "50°\u{202f}21.5′\u{202f}N",
      "50°\u{2009}21.5′\u{2009}N",
      "\u{a0}50 21.5 N",
      "50 21.5 N\u{a0}",
    ] {
      saved = ann.post("/waypoints", entry("Pasted", latitude, "4\u{a0}09\u{a0}W"))
      expect saved.status() == 201
      expect (saved.text_at("latitude"), saved.text_at("longitude"))
        == ("50°21.5000'N", "004°09.0000'W")
    }

    for (latitude, code) in [
      ("50 60.0 N", "bad_minutes"),
      ("50 2 1.5 N", "bad_minutes"),
      ("91 00 N", "bad_degrees"),
    ] {
      expect refusal_of(ann.post("/waypoints", entry("Typo", latitude.replace(" ", "\u{a0}"))))
        == (400, code)
    }

    variation = "2\u{a0}30\u{a0}W"
    planned =
      ann.put(passage_path, passage(1, tide.replace("1 15 E", variation), variation: variation))
    for field in ["variation", "overrides.0.variation"] {
      expect planned.text_at(field) == "002°30.0000'W"
    }
  })
}

// ## Names

test "a name with a NUL in it is refused by its field" {
  with_server(() => {
    ann = sign_up("ann")
    expect ann.post("/waypoints", entry("Fastnet\u{0}")).text_at("field") == "name"
  })
}

test "any name is saved as it was typed, or is refused by its field" (name: Text, ascii: u8) {
  with_server(() => {
    ann = sign_up("ann")
    set_up_changes(ann)
    for typed in [name, "A{Char(ascii % 128)}"] {
      for change in [Change.add_waypoint, :move_waypoint, :add_route, :reorder_route] {
        reply = change.send_from(ann, typed)
        if reply.status() == change.success {
          expect reply.text_at("name") == typed
        } else {
          expect (reply.status(), reply.text_at("field")) == (400, "name")
        }
      }
    }
  })
}
