// Each override stays with its leg when the route changes.
import time
import server/scenarios { TestClient }
import server/test_db
import /src/legs
import /src/main { with_server }
import ./helpers/requests {
  Minutes, add_route, add_waypoint, based_on, expect_ambiguous, legs_of, numbered, passage,
  passage_path, refusal_of, route, streams, waits, waits_after_saving,
}
import ./helpers/west_country {
  ann_with_laps, ann_with_passage, ann_with_route, ann_with_waypoints, laps_stops, lizard_id,
  lizard_pt_id, merge, newlyn_id, plymouth_id, west_stops,
}

with main

test "an override follows its leg, and is deleted with it" {
  with_server(() => {
    ann = ann_with_route()
    (plymouth, lizard, newlyn) = (plymouth_id, lizard_id, newlyn_id)
    _ = ann.put(passage_path, passage(1, waits.on([(1, 10), (2, 20)])))
    other = add_route(ann, "Twice", [plymouth, lizard, plymouth, lizard])
    _ = ann.put("/routes/{other}/passage", passage(1, waits.on([(1, 10), (3, 30)])))

    expect waits_after_saving(ann, 1, [plymouth, lizard, newlyn]) == [(1, 10), (2, 20)]
    eddystone = add_waypoint(ann, "Eddystone", "50 10.0 N", "4 16.0 W")
    expect waits_after_saving(ann, 1, [plymouth, eddystone, lizard, newlyn]) == [(3, 20)]
    expect waits_after_saving(ann, 1, [plymouth, lizard, newlyn]) == [(2, 20)]
    expect waits_after_saving(ann, 1, [newlyn, lizard, plymouth]).is_empty()

    expect waits_after_saving(ann, other, [newlyn, plymouth, lizard, plymouth, lizard])
      == [(2, 10), (4, 30)]
    expect_ambiguous(ann.put("/routes/{other}", route("Once", [plymouth, lizard])), 2)
    expect waits_after_saving(ann, other, [plymouth, lizard, plymouth, lizard])
      == [(1, 10), (3, 30)]
    expect waits_after_saving(ann, other, []).is_empty()
    expect test_db.rows("select * from leg_override").is_empty()
  })
}

// With two waypoints, pairs often recur.
type OneOrTwo = Int where 1 <= it <= 2
type Itinerary = List<OneOrTwo> where it.size <= 7
type LegWaits = List<Minutes?> where it.size <= 6

type PassageStep =
  | reorder(Itinerary)
  | refused_reorder(Itinerary)
  | save(LegWaits)
  | stale_save(LegWaits)
  | delete

type PassageSteps = List<(OneOrTwo, PassageStep)> where it.size <= 10

// One route, and if it has a passage, each leg's wait.
data Voyage { id: Int, version: Int = 1, legs: List<(Int, Int)>, leg_waits: List<Minutes?>? = none }

// Returns the number of the first leg whose wait keeps the route from having these stops.
fn Voyage.leg_in_the_way(self, ids: [Int]) -> Int? {
  new_legs = legs_of(ids)
  if new_legs.first_items(@legs.size) == @legs { return none }
  for (number, _) in numbered(try @leg_waits) {
    pair = @legs[number - 1]
    if new_legs.has(pair)
        and new_legs.count(leg => leg == pair) != @legs.count(leg => leg == pair) {
      return number
    }
  }

  none
}

// Each new leg takes over the first old one like it that's still free.
fn Voyage.reorder(edit self, ids: [Int]) {
  new_legs = legs_of(ids)
  if @leg_waits is some(by_leg) {
    var free = List.filled_by(@legs.size, at => (@legs[at], by_leg[at])), kept = List<Minutes?>()
    for leg in new_legs {
      kept.push(
        if free.find_where(old_leg => old_leg.0 == leg) is some(at) {
          free.remove(at).1
        } else {
          none
        }
      )
    }

    @leg_waits = kept
  }

  @legs = new_legs
  @version += 1
}

fn Voyage.take_step(edit self, ann: TestClient, step: PassageStep) {
  path = "/routes/{@id}"
  match step {
    :reorder(picks) => {
      ids = picks.map(pick => Int(pick))
      reply = ann.put(path, route("Trip", ids))
      if @leg_in_the_way(ids) is some(leg) { return expect_ambiguous(reply, leg) }
      expect reply.status() == 200
      @reorder(ids)
    }
    :refused_reorder(picks) => {
      expect ann.put(path, route("Trip", picks.map(pick => Int(pick)) + [9])).status() == 400
    }
    :save(by_leg) => {
      given = numbered(by_leg)
      fits = given.all(((leg, _)) => leg <= @legs.size)
      reply = ann.put("{path}/passage", passage(@version, waits.on(given.reversed())))
      expect reply.status() == if fits { 200 } else { 400 }
      if fits {
        @leg_waits =
          List.filled_by(@legs.size, at => if at < by_leg.size { by_leg[at] } else { none })
        @version += 1
      }
    }
    :stale_save(by_leg) => {
      expect ann.put("{path}/passage", passage(@version - 1, waits.on(numbered(by_leg)))).status()
        == 409
    }
    :delete => {
      expect ann.delete("{path}/passage").status() == if @leg_waits is none { 404 } else { 204 }
      if @leg_waits.take() is not none { @version += 1 }
    }
  }
}

fn Voyage.expect_shown_to(self, ann: TestClient) {
  expect ann.get("/routes/{@id}").int_at("version") == @version
  shown = ann.get("/routes/{@id}/passage")
  by_leg = @leg_waits else {
    expect refusal_of(shown) == (404, "no_passage")
    return
  }

  expect waits.shown_in(shown) == numbered(by_leg) and shown.int_at("legs.size") == by_leg.size
  var ready = shown.text_at("depart")
  for at, wait in by_leg {
    (some(arrived), some(left)) = (time.parse(ready), time.parse(shown.text_at("legs.{at}.depart")))
      else panic("those are times")
    expect left - arrived == 1m * (wait else 0)
    ready = shown.text_at("legs.{at}.arrive")
  }
}

test "each leg keeps its own wait, whatever is done to its route or another" (steps: PassageSteps) {
  set_time_limit(120s)
  with_server(() => {
    ann = ann_with_waypoints()
    var voyages = List<Voyage>()
    for _ in 0..2 {
      id = add_route(ann, "Trip", [1, 2, 1, 2, 2, 2])
      var voyage = Voyage { id, legs: [(1, 2), (2, 1), (1, 2), (2, 2), (2, 2)] }
      voyage.take_step(ann, :save([1, 2, 3, 4, 5]))
      voyages.push(voyage)
    }

    for (number, step) in steps
        + [(1, :reorder([2, 2, 2, 1, 2, 1, 2])), (1, :reorder([1, 2, 2, 2, 1, 2]))] {
      voyages[number - 1].take_step(ann, step)
      for voyage in voyages { voyage.expect_shown_to(ann) }
    }
  })
}

// ## Laps

test "dropping a route's first stop doesn't give the last lap the first one's stream" {
  with_server(() => {
    ann = ann_with_laps()
    (plan, planned) = (ann.get("/routes/1"), ann.get(passage_path))
    shorter = route("Shorter", laps_stops[1..])
    for body in [based_on(2, shorter), shorter] { expect_ambiguous(ann.put("/routes/1", body), 1) }
    expect refusal_of(ann.put("/routes/1", based_on(1, shorter))) == (409, "out_of_date")
    expect refusal_of(ann.put("/routes/1", route("Shorter", laps_stops[1..] + [99])))
      == (400, "unknown_waypoint")
    expect ann.get("/routes/1").body == plan.body and ann.get(passage_path).body == planned.body
    expect [0, 1, 2].map(at => planned.json_at("legs.{at}.true_heading"))
      == ["301.16", "132.95", "324.74"]

    expect ann.put(passage_path, passage(2)).status() == 200
    expect ann.put("/routes/1", shorter).status() == 200
    saved = ann.put(passage_path, passage(4, streams.on([(2, 270)])))
    expect saved.json_at("legs.1.true_heading") == "324.74"
    expect saved.text_at("arrive") == "2027-06-12T12:28:10+01:00"
  })
}

test "laps can be moved together, added to at the end, or all dropped" {
  (ids, kept): (List<Int>, List<(Int, Int)>) = each(
    ([plymouth_id] + laps_stops, [(2, 90), (4, 270)]),
    (laps_stops + [lizard_id, newlyn_id], [(1, 90), (3, 270)]),
    ([newlyn_id, lizard_id, plymouth_id], []),
  )
  with_server(() => {
    ann = ann_with_laps()
    expect ann.put("/routes/1", route("Laps", ids)).status() == 200
    shown = ann.get(passage_path)
    expect streams.shown_in(shown) == kept
    if ids[0] == plymouth_id {
      expect shown.text_at("arrive") == "2027-06-13T02:41:29+01:00"
    }
  })
}

test "a lap can't be dropped even if its override gives nothing, or is the same on every lap" {
  (given, leg): (Text, Int) = each((`{"leg":3}`, 3), (streams.on([(1, 90), (3, 90)]), 1))
  with_server(() => {
    ann = ann_with_passage(laps_stops, given)
    expect_ambiguous(ann.put("/routes/1", route("West", [lizard_id, newlyn_id])), leg)
  })
}

test "laps keep their streams when other legs are put before and between them" {
  with_server(() => {
    ann = ann_with_laps()
    ids = [newlyn_id, lizard_id, newlyn_id, plymouth_id, lizard_id, newlyn_id]
    expect ann.put("/routes/1", route("West", ids)).status() == 200
    expect streams.shown_in(ann.get(passage_path)) == [(2, 90), (5, 270)]
  })
}

test "a lap can only be added in front if its leg has no override" {
  with_server(() => {
    ann = ann_with_passage(west_stops, streams.on([(1, 90), (2, 270)]))
    longer = route("Laps", [lizard_id, newlyn_id] + west_stops)
    expect_ambiguous(ann.put("/routes/1", longer), 2)
    expect ann.put(passage_path, passage(2, streams.on([(1, 90)]))).status() == 200
    expect ann.put("/routes/1", longer).status() == 200
    expect streams.shown_in(ann.get(passage_path)) == [(3, 90)]
  })
}

test "a merge can make a leg recur, and then a lap of it can't be dropped" {
  with_server(() => {
    ann = ann_with_passage([lizard_pt_id, newlyn_id, lizard_id, newlyn_id], streams.on([(3, 270)]))
    expect merge(ann).status() == 200 and streams.shown_in(ann.get(passage_path)) == [(3, 270)]
    expect_ambiguous(ann.put("/routes/1", route("Laps", [lizard_id, newlyn_id])), 3)
  })
}

type Stretch = List<OneOrTwo> where it.size <= 3

// Ann replaces one stretch of a route with another, so she knows which leg is which afterward.
data Splice { head: Stretch, removed: Stretch, added: Stretch, tail: Stretch }
type Splices = List<Splice> where it.size <= 8

// Each leg waits as many minutes as its first number, so a wait shows which leg it was given for.
fn Splice.expect_no_wait_to_stray(self, ann: TestClient) {
  before = (@head + @removed + @tail).map(id => Int(id))
  after = (@head + @added + @tail).map(id => Int(id))
  (old_legs, new_legs) = (legs_of(before), legs_of(after))
  path = "/routes/{add_route(ann, "Laps", before)}"
  given = List.filled_by(old_legs.size, at => (at + 1, at + 1))
  planned = ann.put("{path}/passage", passage(1, waits.on(given)))
  reply = ann.put(path, route("Laps", after))
  shown = ann.get("{path}/passage")
  if after.first_items(before.size) == before {
    expect reply.status() == 200 and waits.shown_in(shown) == given
  } else if reply.status() == 200 {
    for (number, meant_for) in waits.shown_in(shown) {
      pair = new_legs[number - 1]
      expect pair == old_legs[meant_for - 1]
      if new_legs.count(leg => leg == pair) == old_legs.count(leg => leg == pair) { continue }
      expect (number < @head.size and meant_for == number)
        or (number > @head.size + @added.size and meant_for == number + @removed.size - @added.size)
    }
  } else {
    expect refusal_of(reply) == (409, "ambiguous_overrides") and shown.body == planned.body
  }
}

test "however a lap is added or dropped, no override moves to another lap" (splices: Splices) {
  set_time_limit(120s)
  with_server(() => {
    ann = ann_with_waypoints()
    for splice in splices { splice.expect_no_wait_to_stray(ann) }
  })
}

test "no splice of a few short laps moves an override to another lap" {
  set_time_limit(120s)
  stretches: List<Stretch> = [[], [1], [1, 2]]
  with_server(() => {
    ann = ann_with_waypoints()
    pairs = stretches.flat_map(a => stretches.map(b => (a, b)))
    for (head, tail) in pairs {
      for (removed, added) in pairs {
        Splice { head, removed, added, tail }.expect_no_wait_to_stray(ann)
      }
    }
  })
}
