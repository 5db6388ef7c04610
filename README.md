# Rhumb Voyage Planner

This is a service for sailors who plan their passages on the chart table. You save the places that you
want to pass, called **waypoints**, and put them in order to make a **route**. For each **leg**, from one
waypoint to the next, the planner gives you the one course that takes you there, and the distance. That
line of constant course is a rhumb line, and it's worked out on the WGS 84 ellipsoid, as GPS positions are.

Tell it when you'll leave, how fast you sail and how the tide runs, and the route has a **passage**. The
passage says what to steer on each leg, and when you'll arrive. You can download either as a spreadsheet.

You talk to the planner over HTTP, in JSON. A boat's shared tablet can stay signed in for a year, and you
can sign it out from your phone when you leave the crew.

**The planner doesn't check a leg for land.** Its courses are true, not magnetic, and its distances are in
nautical miles (NM). A passage gives each leg one steady stream, however long the leg takes, and doesn't
allow for deviation or leeway.

## Planning a route and its passage
You need Stet, Postgres 14 or later, and curl 7.82 or later. From this folder, start the planner on a
development database:

    stet build
    kit/bin/with-database tmp/main

Then open another terminal, and sign up as Ann. The reply has a token, which the small `ann` function sends
with each later request.

```sh
url=http://127.0.0.1:8080
token=$(curl -s $url/accounts --json '{"name": "ann", "password": "fair winds, following seas"}' |
  sed 's/.*"token":"\([^"]*\)".*/\1/')
ann() { curl -s --fail-with-body -H "Authorization: Bearer $token" "$@" && echo; }
```

Save three waypoints. Type each position in degrees and decimal minutes, with or without the symbols.

```sh
ann $url/waypoints --json '{"name": "Plymouth", "latitude": "50 20.0 N", "longitude": "4 09.5 W"}'
ann $url/waypoints --json '{"name": "Lizard", "latitude": "49 54.0 N", "longitude": "5 12.0 W"}'
ann $url/waypoints --json '{"name": "Newlyn", "latitude": "50°06.0′N", "longitude": "005°32.0′W"}'
```
```text
{"id":1,"name":"Plymouth","version":1,"latitude":"50°20.0000'N","longitude":"004°09.5000'W"}
{"id":2,"name":"Lizard","version":1,"latitude":"49°54.0000'N","longitude":"005°12.0000'W"}
{"id":3,"name":"Newlyn","version":1,"latitude":"50°06.0000'N","longitude":"005°32.0000'W"}
```

Those are the ids that a new database gives. If yours differ, use them below. Now put the waypoints in
order. The reply is the whole route, with its own id, its version and its legs.

```sh
ann $url/routes --json '{"name": "West", "waypoint_ids": [1, 2, 3]}'
```

Download the legs as a spreadsheet. Here `cut` picks a few of its columns.

```sh
ann $url/routes/1/legs.csv | cut -d, -f2,5,8-10
```
```text
From,To,True course (°),Distance (NM),Total (NM)
Plymouth,Lizard,237.10,47.913,47.913
Lizard,Newlyn,312.95,17.630,65.543
```

To plan the passage, say when you'll depart, your speed through the water in knots, and the magnetic
variation from your chart. Anything that's different on one leg goes in an **override**. On the second leg
here, you wait half an hour, and then a stream of 1.5 knots flows toward 045°. The `version` is the
route's, so that you can't plan for a route that someone has since changed.

```sh
ann -X PUT $url/routes/1/passage --json '{
  "version": 1, "depart": "2027-06-12T06:00:00+01:00", "speed_kn": 5, "variation": "2 30 W",
  "overrides": [{"leg": 2, "wait_minutes": 30, "set": 45, "drift_kn": 1.5}]}'
```

The passage has a spreadsheet too.

```sh
ann $url/routes/1/passage.csv | cut -d, -f5,15-19
```
```text
To,True heading (°),Magnetic heading (°),Ground speed (kn),Depart,Arrive
Lizard,237.10,239.60,5.00,2027-06-12T06:00:00+01:00,2027-06-12T15:34:57+01:00
Newlyn,295.50,298.00,4.72,2027-06-12T16:04:57+01:00,2027-06-12T19:49:04+01:00
```

So you steer 239.60° magnetic to the Lizard. From there the course is 312.95° true, but the stream sets you
to starboard, so you head 295.50° true, which is 298.00° magnetic. You reach Newlyn at 19:49.

## Before you rely on it
- **The figures are rounded.** A course is shown to 0.01°, which usually puts you no more than about 0.1 NM
  off in 1,000. It can miss by more on a long leg from near a pole: 1.2 NM in 6,238 from 80°N 0°E to
  24°N 179°E. A ground speed can be 0.005 knots out, which is 0.1% of a leg at 5 knots, but 5% at 0.1.
- **A `DELETE` ignores any version, and can't be undone.** So a device can delete a change that it has
  never seen. A merge of two waypoints can't be undone either.
- **Whoever holds a signed-in tablet acts as you.** They need no password to erase everything that you've
  saved, or to use up your allowance of changes.
- **Whoever knows your password counts as you, and there's no recovery.** A crew that knows it can change
  it first, and you then lose the account for good. A forgotten one can't be reset either. So keep it to
  yourself, and sign the tablet in for them.
- **Someone who keeps guessing your password on the boat's network can hold up your sign-ins.** You can
  still sign in from another network, but at sea there may be none.
- **A huge merge can get 500 instead of 503,** while several sailors are sending them. A 500 doesn't say
  whether a change was saved, so check before you retry. With four sailors merging 500,000 overridden stops
  each, 1 merge in 30 ran out of processor time in that way, and changed nothing.

## What's proved and what's tested
The planner is written in Stet, whose compiler can prove that code keeps a rule for every input. A test
only tries some inputs. NOTES.md lists the rules that must always hold, and this section says how sure you
can be of them.

In short, it's proved that a leg goes the short way round, that a position out of range is refused, that no
distance is negative and that a passage's times never run backward. **That the courses, distances and
headings are the right numbers is only tested,** since the prover can't follow trigonometry. So is all
that happens in the database.

### Proved, for every input
The proofs don't see what SQL does, or how a reply is sent. So for all of these rules, it's only tested
that what you sent is what's saved and read back, that a statement changes just the rows that it should,
and that the JSON or the spreadsheet has each figure under the right name.

- **A leg goes the short way round.** Its difference of longitude is above −180° and at most 180°, and is
  the raw difference give or take whole turns. Its length depends only on that difference and its two
  latitudes, even across the antimeridian. Its course is in the quarter of the compass that leads to its
  waypoint. The course within that quarter, and the length itself, are only tested.
- **No distance is negative.** A leg has no course just when its ends are one place, and then its distance
  is zero.
- **A coordinate is accepted just when it's valid.** Its degrees have to be in range, its minutes below 60
  (and zero at 90° or 180°), and its hemisphere has to fit. It's then read to the nearest microdegree, in
  that hemisphere. Otherwise the parser names the first field that can't be read, and it never panics.
  Each space separator is first made an ordinary space, and nothing else is changed. That the list of those
  matches Unicode's is tested on every character. Which field a stray character belongs to is a choice
  (NOTES.md), so that's tested on typos too. Turning a fault into a reply, and writing a position out,
  are only tested.
- **A route's stops are taken in order.** Saving it inserts a stop for each waypoint that you sent,
  numbered in that order. It shows the stops that were read for it, in the order read. Each leg has the
  ids, the course and the distance of its own two stops, and the total is the sum of the legs.
- **A passage's times never run backward,** and none follows a null one. A leg departs its wait after the
  previous arrival, and takes its distance over its ground speed, to the nearest second. A time is only
  null past the year 9999, or from a warning on. The magnetic heading is the true one with that leg's
  variation, to the nearest 0.01°. The true heading, the ground speed, whether a stream is too strong, and
  reading and writing a time, are only tested.
- **An override is saved under the key of its leg, and is only read back for that key.** A key is the
  leg's two waypoints and how often that pair came earlier. No two legs of a route share a key. A leg with
  no override is sailed with the passage's speed and variation alone. It's only tested that the keys come
  from the route's stops, that each field of an override takes effect and is shown as you typed it, and
  that an override is deleted with its leg.
- **The check on laps guards the overrides of a leg that's sailed more or less often.** It's given the keys
  of a route's old and new legs. It only lets an overridden pair be sailed more or less often if each of its
  overrides loses its leg, or has the same legs leading up to it. It refuses nothing but what the reference
  below describes. That a save acts on this check, and which leg it names, are only tested.
- **A merge only goes ahead if the two waypoints differ, and are shown as at most 1.000 NM apart.** That
  check refuses nothing else. Given a route's stops before and after the merge, the step that gives
  overrides their new keys loses none and puts none on another leg. Working out those stops is only tested,
  as are raising the versions, and that all of a merge happens or none of it.
- **Each spreadsheet has a row for each leg,** with its two waypoints, its course and distance, and the
  total so far. A passage's adds that leg's speed, stream, variation, headings, times and warning. The
  figures come from the same functions as the JSON's.
- **A request only writes to the tables that it's about.** Only saving or deleting a route, or a merge,
  writes to routes or their stops, except that a passage raises its route's version. Only saving or deleting
  a passage writes to passages or overrides, except that saving a route deletes lost overrides, a merge
  gives some new keys, and deleting a route takes its passage with it. Only the code that saves or deletes a
  waypoint writes to waypoints. It's only tested that no request but a waypoint's `DELETE` or a merge uses
  that code to delete one.
- **A `PUT` that names a version only succeeds if the database raised it to the very next one.** That's
  checked before a route's new stops or a passage's legs are looked at, and the check refuses no other
  save. That the database adds just one, and that a refusal undoes it, are only tested.
- **Every request but sign-up, sign-in and the health check goes through the library's check for a
  session.** A remote sign-out only succeeds once the library has been asked to end that session, as one of
  the caller's own. It's only asked if that session is ten minutes old, or is listed no later than the
  caller's own. What the library then does, the list's order, reading the time and changing a password are
  only tested.

### Checked by the compiler
A statement can only reach waypoints, routes, stops, passages and overrides through src/access.stet, whose
functions give it one signed-in sailor's rows. The library has ways round that, and round its check of the
session at each write, but package.stet forbids them.

The library's `read`, `query` and `change_then` don't look at a session again before they reply. So only
the accounts' requests may use the first, and none may use the others. src/reads.stet and
src/additions.stet replace them.

### Checked at run time
The planner checks that each distance is finite. It also checks that each course is 0° to 90° off the
meridian, which the proof of its quarter relies on.

The database checks that a position is in range, and that a route's stops are its own sailor's existing
waypoints. It also checks a passage's ranges, that a set has a drift, and that a leg has at most one
override.

### Only tested
Where a test races two requests, it sends them to two copies of the server, at each millisecond's offset.
That isn't every order in which they could interleave. The scripts in slow/ aren't part of `stet test`.

- **Courses and distances are right.** Before rounding, distances match 50-digit references to a
  millimeter, and sailing generated legs in small steps ends within a centimeter of the waypoint.
- **Holding a leg's true heading and speed through its stream reaches the waypoint.** Generated legs are
  sailed by dead reckoning, and headings are compared with a plain search.
- **Each override stays with its leg.** Generated steps are compared with a plain model, laps are spliced
  in and out, and saves are tried under faults. A passage's save is raced with a reorder, another save and
  a deletion, and its reading is raced with a reorder.
- **A route keeps its waypoints and their order.** Generated steps are compared with a plain model. A
  reorder is tried under crashes and lost replies, and is raced with another reorder, a read and a
  waypoint's deletion.
- **A merge happens in all of the routes that used the duplicate or in none, and leaves the others alone.**
  Generated merges are compared with a plain model, and with routes that were typed with the kept waypoint.
  One is tried under faults, and is raced with a route's save, a passage's save, the opposite merge and the
  kept waypoint's deletion. test/merge.py merges 1,000 routes on the built server.
- **Versions count the saved `PUT`s, and of two saves on one version just one is kept.** The first is tried
  over generated steps. The two saves are raced, as is a retry with its first try.
- **Sailors can't change each other's data, and no reply or refusal depends on it.** The exception is a new
  row's id. Ids are counted across all sailors, so a gap between two of yours shows how many others added.
- **A tablet that's signed out on one copy of the server is refused on another at once.** A change that's
  under way is either refused, or saved before the sign-out is answered.
- **A tablet sees nothing that's saved after its session has ended.** Each read has its body held back
  across a sign-out and a new password. The tablet's copy of the server is also frozen at every other
  millisecond of each read, and of a route's save or its retry.
- **A tablet can't prevent its sign-out.** One device tries to, by flooding the server with eight kinds of
  request, by signing out the other devices, and by sending merges that run out of time.
  slow/largest_merge.py tries the last at full size. Who may end which session is compared with a plain
  model, and is tried on a tie and on a server whose clock is wrong.
- **Two strangers' merges don't delay your save, read, sign-in or merge by over 5 s,** on one copy of the
  server. Their merges are held up, while each sends more, or any other kind of write, from 20 devices.
  slow/merge_flood.py sends real merges of 750,000 stops, also beside an import of 1,000 routes.
- **A new password shuts out the old one and every earlier token,** on each copy of the server. The change
  is tried under faults, and is raced with a sign-in, a sign-out, a save and another change of password.
- **A retry saves nothing twice,** and little is kept for it.
- **Sessions last and end as described below,** and the limits there hold. That includes a sailor's
  101st session (NOTES.md).
- **The example above runs as it's shown.** test/readme.py sends its requests to the built server.

## Reference
| Request | What it does |
|-|-|
| `POST /accounts`, `POST /sessions` | Sign up, or sign in, with `name` and `password`. The reply has the `token` that the requests below need |
| `GET /sessions` | Lists your signed-in devices, with each one's `id`, `device` and times |
| `DELETE /sessions/:id`, `DELETE /sessions/current` | Signs out that device, or this one |
| `PUT /password` | Changes your `password` to `new_password`, and signs out all your devices, even this one. The reply is like a sign-in's, with a new `token` |
| `POST /waypoints`, `PUT /waypoints/:id` | Saves a `name`, a `latitude` and a `longitude`. Routes follow a waypoint that's moved |
| `POST /waypoints/:id/merge` | Merges that duplicate `into` another waypoint, in all of your routes, and deletes it |
| `POST /routes`, `PUT /routes/:id` | Saves a `name`, and `waypoint_ids` in sailing order |
| `GET /waypoints`, `GET /routes` | Lists up to 500 (or `?limit=`). Pass the reply's `next` as `?after=` for more |
| `GET /waypoints/:id`, `GET /routes/:id` | Shows one. A route has its `waypoints`, `legs` and `distance_nm`. A leg that goes nowhere has a null course |
| `GET /routes/:id/legs.csv` | Downloads the legs as a spreadsheet |
| `PUT`, `GET`, `DELETE /routes/:id/passage` | Replaces, shows or deletes the route's one passage. With none, reading or deleting gets 404 `no_passage` |
| `GET /routes/:id/passage.csv` | Downloads the legs with their speeds, streams, variations, headings, times and warnings |
| `DELETE /waypoints/:id`, `DELETE /routes/:id` | Deletes one, and a route's passage with it. A waypoint that a route uses gets 409 `in_use` |
| `GET /healthz` | Says whether this copy of the server is up, even if the database isn't. It needs no token |

### Positions
A mistyped coordinate gets 400, with `latitude` or `longitude` as its `field`, and `bad_degrees`,
`bad_minutes` or `bad_hemisphere` as its `code`. In a coordinate or a variation, each of Unicode's space
separators, such as a no-break space, counts as an ordinary space.

### Retries
Send an `Idempotency-Key` header with a change to a waypoint, a route or a passage, and for a day it's
safe to send again after a lost reply. A different request with that key gets 409 `key_reused`. A retry gets
the first reply, except that a new route is shown as it now is. It gets 409 `already_done` if something
in that reply has been deleted, or if it's a `PUT` or a merge whose reply was over 8 KB. The change was
saved, so fetch the route or the passage instead.

### Versions
Each waypoint and route has a `version`, which starts at 1 and goes up by one with each `PUT` of it
that's saved. Moving a waypoint doesn't change a route's. Send the `version` that a `PUT` is based on,
and if that isn't the current one it gets 409 `out_of_date`, and nothing is saved. That comes after a
404, and before `unknown_waypoint`. A retry's own first try never makes it out of date. A `PUT` with
no `version` replaces whatever is there.

### Merging a waypoint that was saved twice
    ann $url/waypoints/9/merge --json '{"into": 7}'

In all of your routes, each stop at waypoint 9 becomes a stop at 7, and 9 is deleted. **That can't be
undone.** No stop is dropped, even if a leg then goes nowhere, and waypoint 7 is unchanged. Each route
that used 9 has its version raised by one. Its passage stays, with each override on the same leg, and is
worked out from the new stops. The reply has those routes' `route_ids`, lowest first. A merge counts as
one change.

A refusal changes nothing. They come in this order:
1. 400 with the `field` `into`, if that's missing or isn't a whole number.
2. 404, if the duplicate isn't one of your waypoints.
3. 400 `unknown_waypoint` if `into` isn't one of yours, or `same_waypoint` if it's the duplicate.
4. 409 `too_far_apart`, if a leg from the one to the other would be shown as more than 1.000 NM.

A merge has 30 s, like other changes, and otherwise gets 503 and changes nothing. One stop in each of
1,000 routes takes from 0.2 to 1.5 s, and 500,000 stops with their overrides take about 22 s, so the very
largest may never succeed. A merge that takes over 2 s can also get 503 while other sailors keep saving,
as does one that's overtaken by 200 saves or sign-ins. So try it again when it's quieter. Your merges run
one at a time on each copy of the server, and one that has waited 5 s for its turn gets 503 `busy`. A huge
merge can also get 500, as "Before you rely on it" explains.

### Passages
A passage's `PUT` has these fields.

| Field | What to send |
|-|-|
| `version` | The route's, which saving or deleting the passage raises by one |
| `depart` | An RFC 3339 time. Fractions of a second are dropped |
| `speed_kn` | Through the water, 0.1 to 60 |
| `variation` | Typed like a longitude, such as `2 30 W` |
| `overrides` | The only optional field. Each item names a `leg`, from 1, and may give it a `speed_kn`, a `variation`, `wait_minutes` before it departs (0 to 43,200), and a stream: `set` (whole degrees true toward which it flows, 0 to 359) with `drift_kn` (0 to 20) |

Speeds and drifts have two decimals at most. A faulty field, or a leg that's named twice, gets 400 with
its `field`. Then come 404, 409 `out_of_date` and 400 `unknown_leg`, in that order.

The reply has those five fields, then `legs` and the final `arrive`. Each leg has its `from_id`, `to_id`,
`true_course` and `distance_nm`, as it does in the route, and these:

| Field | What it is |
|-|-|
| `true_heading` | What holds the course through the stream. If two headings do, it's the faster |
| `magnetic_heading` | That plus westerly variation, or minus easterly |
| `ground_speed_kn` | The speed made good along the leg |
| `depart`, `arrive` | The previous arrival plus the leg's wait, and that plus the shown distance over the shown ground speed, to the second. They're in the offset of the passage's `depart`, and null past the year 9999 |
| `warning` | Null, or `stream_too_strong` if no heading makes good 0.1 knots. The leg's headings, ground speed and `arrive` are then null, as are all later times |

Headings and speeds have two decimals, and halves go up. A leg that goes nowhere has no headings, ground
speed or warning, and takes only its wait.

### When a route with a passage changes
The passage stays, and each override follows its leg: the same two waypoints,
in the same direction. If that pair recurs, the first matches the first, and so on. An override whose
leg has gone is deleted, and doesn't come back if the leg does. One whose waypoint is moved keeps its
stream, so check that it still applies.

The stops can't always show which lap you meant. So a route's `PUT` gets 409 `ambiguous_overrides`, and
saves nothing, if a pair that has an override would still be sailed, but a different number of times. The
exception is if the new stops are just the old ones with more at the end. This comes after every other
refusal, and names the lowest such leg, as it's numbered now. Take that override out of the passage first.

**Other saves still match first with first.** If you drop the first lap and add another at the end in one
save, or swap two laps, the overrides stay in their old order. A lap that's added in front counts as added
at the end if the stops come out the same. So check the passage after those.

### Sessions and passwords
For its first ten minutes, a session can only be signed out by itself, or by one that comes after it
in `GET /sessions`, which lists the oldest first. An earlier one gets 403 `sign_in_again`, so sign in
again and then end it. After that, any of your devices can. Signing out takes no password. A tablet
that keeps sending huge merges can make its sign-out take about a minute.

When you change your password, a wrong `password` gets 403 `bad_password`. Your devices get ten wrong
tries between them and then one every 30 s, on each copy of the server, and a try that comes too soon
gets 429. If a tablet is using those up, sign it out first. If the reply to a change is lost, sign in
with the new password.

### Limits
A device stays signed in for a year, or until it's unused for 90 days. A sailor can have 10,000
waypoints and 1,000 routes of 1,000 stops, with names of up to 100 characters. They can make 2,000
changes at once, and then 1,000 an hour. Each copy of the server counts those for itself, and starts
afresh when it's restarted. A request can have 64 KiB, or 256 KiB for a passage, which has room for an
override on every leg.

## Running a server
For real use, build the planner with `stet release`, and put it behind HTTPS. Any number of copies can share
one database.

| Setting | What it is |
|-|-|
| DATABASE_URL | The Postgres database |
| HOST, PORT | Where to listen, which is 127.0.0.1 and 8080 by default |
| HOSTS | The names that the server answers to |
| STET_BEHIND_PROXY | Set it to `https` behind a proxy. Otherwise all callers seem to have one address, and a stranger who keeps guessing a sailor's password stops that sailor from signing in |
| SQL_POOL | The number of connections for transactions, plus two. Don't set it below its default of 16 |

**Don't leave an old copy running.** One from before waypoints and routes had versions doesn't raise them
when it saves. One from before passages only hides an override whose leg has gone, and that override comes
back if the leg does.

**Nothing limits the number of accounts.** Anyone who can reach the service can sign up, at 600 accounts an
hour from one address, and each account's full quota takes several hundred MB. So limit who can reach it, or
watch the database's disk.

**Many accounts together can still shut the others out.** Each copy of the server has 14 connections for
transactions. A sailor's writes take turns for five of them: one for merges, two for other saves, one for
sign-outs and one for changes of password. In tests, one or two accounts' merges delay another sailor by
about 2 s. But 14 accounts that send huge merges could hold every connection, as could three that also send
other writes to wait behind those. Saves, reads of routes and sign-ins would then wait, or get 503 or 504.
**Those two figures haven't been measured.** They're worked out from the number of connections, and fewer
accounts may be enough to slow a small database.

**With several copies, one sailor's merge can stop everyone's saves.** Until a merge ends, Postgres has to
remember what every other save has read. By default it has room for about 500 saves, and then everyone's
saves and sign-ins get 503. So a merge gives way after 200. But each copy of the server only counts its own
saves, so some 500 on other copies can still fill that room, for up to 30 s. If you run several, raise
Postgres's `max_pred_locks_per_transaction`. **That advice hasn't been measured.**
