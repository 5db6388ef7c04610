# Rhumb Voyage Planner

An HTTP service on Postgres. Sailors save waypoints, order them into routes, and get each leg's
rhumb-line course and distance on the WGS 84 ellipsoid, as JSON or as a spreadsheet. Courses are
**true**, not magnetic, and distances are in nautical miles. Nothing checks a leg for land.

A route can also have a passage, which says what to steer and when you'll arrive. **Each leg has one
steady stream, however long it takes, and deviation and leeway aren't allowed for.**

## Running it
Postgres 14 or later has to be installed. This serves http://127.0.0.1:8080 on a development
database:

    stet build
    kit/bin/with-database tmp/main

For real use, build with `stet release`, and put it behind HTTPS. DATABASE_URL names the database,
HOST and PORT say where to listen, and HOSTS lists the names that it answers to. Behind a proxy, set
STET_BEHIND_PROXY=https. Otherwise all callers seem to have one address, and a stranger who keeps
guessing a sailor's password stops that sailor from signing in. Don't leave a copy running from before
waypoints and routes had versions, since its saves don't raise them. Nor one from before passages,
since its saves only hide an override whose leg has gone, and that comes back if the leg does.

**Nothing limits the number of accounts.** Anyone who can reach the service can sign up, at 600
accounts an hour from one address, and each account's full quota takes several hundred MB. So limit
who can reach it, or watch the database's disk.

**Many accounts together can still shut the others out.** Each copy of the server has 14 connections for
transactions. A sailor's writes take turns for five of them: one for merges, two for other saves, one for
sign-outs and one for changes of password. So one or two accounts' merges delay another sailor by about 2 s in
tests. But 14 accounts that send huge merges can hold them all, as can three that also send other writes to
wait behind those. Saves, reads of routes and sign-ins then wait, or get 503 or 504. Fewer may be enough to
slow a small database. SQL_POOL is the number of connections plus two, so don't set it below its default of 16.

Postgres also has to remember what every other save has read until a merge ends. By default it has room for about
500, and then everyone's saves and sign-ins get 503. So a merge gives way after 200. Each copy of the server only
counts its own, so if you run several, raise `max_pred_locks_per_transaction`.

To try it:

    url=http://127.0.0.1:8080
    token=$(curl -s $url/accounts --json '{"name": "ann", "password": "fair winds, following seas"}' |
      sed 's/.*"token":"\([^"]*\)".*/\1/')
    ann() { curl -s -H "Authorization: Bearer $token" "$@"; }

    ann $url/waypoints --json '{"name": "Plymouth", "latitude": "50 21.5 N", "longitude": "4 09 W"}'
    ann $url/waypoints --json '{"name": "Cherbourg", "latitude": "49°40.0′N", "longitude": "001°37.0′W"}'
    ann $url/routes --json '{"name": "Channel", "waypoint_ids": [1, 2]}'
    ann $url/routes/1/legs.csv

That route's one leg is `{"from_id":1,"to_id":2,"true_course":112.96,"distance_nm":106.481}`. To sail it
at 5 knots, with a stream setting north-east:

    ann -X PUT $url/routes/1/passage --json '{"version": 1, "depart": "2027-06-12T06:00:00+01:00",
      "speed_kn": 5, "variation": "2 30 W", "overrides": [{"leg": 1, "set": 45, "drift_kn": 1.5}]}'
    ann $url/routes/1/passage.csv

## The API
| Request | What it does |
|-|-|
| `POST /accounts`, `POST /sessions` | Sign up, or sign in, with `name` and `password`. The reply has the `token` that the requests below need |
| `GET /sessions` | Lists your signed-in devices, with each one's `id`, `device` and times |
| `DELETE /sessions/:id`, `DELETE /sessions/current` | Signs out that device, or this one |
| `PUT /password` | Changes your `password` to `new_password`, and signs out all your devices, even this one. The reply is like a sign-in's, with a new `token` |
| `POST /waypoints`, `PUT /waypoints/:id` | Saves a `name`, a `latitude` and a `longitude`. Routes follow a waypoint that's moved |
| `POST /waypoints/:id/merge` | Merges that duplicate `into` another waypoint, in all of your routes, and deletes it |
| `POST /routes`, `PUT /routes/:id` | Saves a `name`, and `waypoint_ids` in sailing order |
| `GET /waypoints`, `GET /routes` | Lists up to 500 (or `?limit=`). Pass the reply's `next` as `?after=` for more |
| `GET /waypoints/:id`, `GET /routes/:id` | Shows one. A route has its `waypoints`, `legs` and `distance_nm`. A leg that goes nowhere has a null course |
| `GET /routes/:id/legs.csv` | Downloads the legs as a spreadsheet |
| `PUT`, `GET`, `DELETE /routes/:id/passage` | Replaces, shows or deletes the route's one passage. With none, reading or deleting gets 404 `no_passage` |
| `GET /routes/:id/passage.csv` | Downloads the legs with their speeds, streams, variations, headings, times and warnings |
| `DELETE /waypoints/:id`, `DELETE /routes/:id` | Deletes one, and a route's passage with it. A waypoint that a route uses gets 409 |
| `GET /healthz` | Says whether this copy of the server is up, even if the database isn't. It needs no token |

A mistyped coordinate gets 400, with `latitude` or `longitude` as its `field`, and `bad_degrees`,
`bad_minutes` or `bad_hemisphere` as its `code`. In a coordinate or a variation, each of Unicode's space
separators, such as a no-break space, counts as an ordinary space.

Send an `Idempotency-Key` header with a change to a
waypoint, a route or a passage, and for a day it's safe to send again after a lost reply. A retry gets
the first reply, except that a new route is shown as it now is. It gets 409 `already_done` if something
in that reply has been deleted, or if it's a `PUT` or a merge whose reply was over 8 KB. The change was
saved, so fetch the route or the passage instead.

Each waypoint and route has a `version`, which starts at 1 and goes up by one with each `PUT` of it
that's saved. Moving a waypoint doesn't change a route's. Send the `version` that a `PUT` is based on,
and if that isn't the current one it gets 409 `out_of_date`, and nothing is saved. That comes after a
404, and before `unknown_waypoint`. A retry's own first try never makes it out of date. A `PUT` with
no `version` replaces whatever is there.

### Merging a waypoint that was saved twice
    ann $url/waypoints/9/merge --json '{"into": 7}'

In all of your routes, each stop at waypoint 9 becomes a stop at 7, and 9 is deleted. **That can't be
undone.** No stop is dropped, even if a leg then goes nowhere, and waypoint 7 is unchanged. Each route
that used 9 has its version raised by one. Its passage stays, with each override on the same leg, and is
worked out from the new stops. The reply has those routes' `route_ids`, lowest first. A merge counts as
one change.

A refusal changes nothing. They come in this order:
1. 400 with the `field` `into`, if that's missing or isn't a whole number.
2. 404, if the duplicate isn't one of your waypoints.
3. 400 `unknown_waypoint` if `into` isn't one of yours, or `same_waypoint` if it's the duplicate.
4. 409 `too_far_apart`, if a leg from the one to the other would be shown as more than 1.000 NM.

A merge has 30 s, like other changes, and otherwise gets 503 and changes nothing. One stop in each of
1,000 routes takes from 0.2 to 1.5 s, and 500,000 stops with their overrides take about 22 s, so the very
largest may never succeed. A merge that takes over 2 s can also get 503 while other sailors keep saving, as
does one that's overtaken by 200 saves or sign-ins. So try it again when it's quieter. Your merges run one at a
time on each copy of the server, and one that has waited 5 s for its turn gets 503 `busy`.

### Passages
| Field | What to send |
|-|-|
| `version` | The route's, which saving or deleting the passage raises by one |
| `depart` | An RFC 3339 time. Fractions of a second are dropped |
| `speed_kn` | Through the water, 0.1 to 60 |
| `variation` | Typed like a longitude, such as `2 30 W` |
| `overrides` | The only optional field. Each item names a `leg`, from 1, and may give it a `speed_kn`, a `variation`, `wait_minutes` before it departs (0 to 43,200), and a stream: `set` (whole degrees true toward which it flows, 0 to 359) with `drift_kn` (0 to 20) |

Speeds and drifts have two decimals at most. A faulty field, or a leg that's named twice, gets 400 with
its `field`. Then come 404, 409 `out_of_date` and 400 `unknown_leg`, in that order.

The reply has those five fields, then `legs` and the final `arrive`. Each leg has the route's four
fields, and these:

| Field | What it is |
|-|-|
| `true_heading` | What holds the course through the stream. If two headings do, it's the faster |
| `magnetic_heading` | That plus westerly variation, or minus easterly |
| `ground_speed_kn` | The speed made good along the leg |
| `depart`, `arrive` | The previous arrival plus the leg's wait, and that plus the shown distance over the shown ground speed, to the second. They're in the offset of the passage's `depart`, and null past the year 9999 |
| `warning` | Null, or `stream_too_strong` if no heading makes good 0.1 knots. The leg's headings, ground speed and `arrive` are then null, as are all later times |

Headings and speeds have two decimals, and halves go up. A leg that goes nowhere has no headings, ground
speed or warning, and takes only its wait.

When the route changes, the passage stays, and each override follows its leg: the same two waypoints,
in the same direction. If that pair recurs, the first matches the first, and so on. An override whose
leg has gone is deleted. One whose waypoint is moved keeps its stream, so check that it still applies.

The stops can't always show which lap you meant. So a route's `PUT` gets 409 `ambiguous_overrides`, and saves
nothing, if a pair that has an override would still be sailed, but a different number of times. The exception
is if the new stops are just the old ones with more at the end. This comes after every other refusal, and
names the lowest such leg, as it's numbered now. Take that override out of the passage first.

**Other saves still match first with first.** If you drop the first lap and add another at the end in one
save, or swap two laps, the overrides stay in their old order. A lap that's added in front counts as added
at the end if the stops come out the same. So check the passage after those.

### Sessions and limits
For its first ten minutes, a session can only be signed out by itself, or by one that comes after it
in `GET /sessions`, which lists the oldest first. An earlier one gets 403 `sign_in_again`, so sign in
again and then end it. After that, any of your devices can. Signing out takes no password. A tablet
that keeps guessing your password can hold up sign-ins from its own address, so use another network.
One that keeps sending huge merges can make its sign-out take about a minute.

**Whoever knows your password counts as you, and there's no recovery.** A crew that knows it can
change it first, and you then lose the account for good. A forgotten one can't be reset either. So
keep it to yourself, and sign the tablet in for them.

When you change your password, a wrong `password` gets 403 `bad_password`. Your devices get ten wrong
tries between them and then one every 30 s, on each copy of the server, and a try that comes too soon
gets 429. If a tablet is using those up, sign it out first. If the reply to a change is lost, sign in
with the new password.

A device stays signed in for a year, or until it's unused for 90 days. A sailor can have 10,000
waypoints and 1,000 routes of 1,000 stops, with names of up to 100 characters. They can make 2,000
changes at once, and then 1,000 an hour. Each copy of the server counts those for itself, and starts
afresh when it's restarted. A request can have 64 KiB, or 256 KiB for a passage, which has room for an
override on every leg.

## What's proved and what's tested
### Proved, for every input
The proofs don't see what SQL does, or how a reply is sent. So for all of these rules, it's only tested
that what you sent is what's saved and read back, that a statement changes just the rows that it should,
and that the JSON or the spreadsheet has each figure under the right name.

- **Longitude.** The difference is above −180° and at most 180°, is the raw difference give or take
  whole turns, and is the shortest way round.
- **Coordinates.** Each space separator is made an ordinary space, and nothing else is changed. That the list of
  them matches Unicode's is tested on every character. The text is then accepted just when it spells degrees in range, minutes below 60 (and zero
  at 90° or 180°) and a hemisphere that fits. It's read to the nearest microdegree, in that hemisphere.
  Otherwise the parser names the first field that can't be read, and it never panics. Which field a stray
  character belongs to is a choice (NOTES.md), so that's tested on typos too. Turning a fault into a
  reply, and writing a position out, are only tested.
- **Legs.** No distance is negative. A leg has no course just when its ends are one place, and then
  its distance is zero. Any other course is in the quarter of the compass that leads to its waypoint
  the short way round. A leg's length depends only on its two latitudes and the short way's difference of
  longitude, even across the antimeridian. The course within its quarter, and the length itself, are only
  tested, since the prover can't follow trigonometry.
- **Routes.** Saving a route inserts a stop for each waypoint that was sent, numbered in that order. A
  route shows the stops that were read for it, in the order read. Each leg has the ids, the course and the
  distance of its own two stops, and the total is the sum of the legs.
- **Times.** A passage's times never run backward, and none follows a null one. A leg departs its wait
  after the previous arrival, and takes its distance over its ground speed, to the nearest second. A
  time is only null past the year 9999, or from a warning on. The magnetic heading is the true one
  with that leg's variation, to the nearest 0.01°. The true heading, the ground speed, whether a stream
  is too strong, and reading and writing a time, are only tested.
- **Overrides.** An override is saved under the key of the leg that it names, and is only read back for
  that key. A key is the leg's two waypoints and how often that pair came earlier, so no two legs of a
  route share one. A leg with no override is sailed with the passage's speed and variation alone. Given a
  route's old and new keys, the check on laps only lets an overridden pair be sailed more or less often if
  each of its overrides loses its leg, or has the same legs leading up to it. It only refuses as described above.
  It's only tested that the keys come from the route's stops, that a save acts on that check, which leg it
  names, that each field of an override takes effect and is shown as you typed it, and that an override is
  deleted with its leg.
- **Merges.** A merge only goes ahead if the two waypoints differ and the leg between them is shown as at
  most 1.000 NM, and that check refuses nothing else. Given a route's stops before and after the merge,
  the step that gives overrides their new keys loses none and puts none on another leg. Working out those
  stops is only tested, as are raising the versions, and that all of a merge happens or none of it.
- **Spreadsheets.** Each has a row for each leg, with its two waypoints, its course and distance, and the
  total so far. A passage's adds that leg's speed, stream, variation, headings, times and warning. The
  figures come from the same functions as the JSON's.
- **Writes.** Only saving or deleting a route, or a merge, writes to routes or their stops, except that a
  passage raises its route's version. Only saving or deleting a passage writes to passages or overrides,
  except that saving a route deletes lost overrides, a merge gives some new keys, and deleting a route
  takes its passage with it. Only the code that saves or deletes a waypoint writes to waypoints. It's only
  tested that no request but a waypoint's `DELETE` or a merge uses that code to delete one.
- **Versions.** A `PUT` that names a version only succeeds if the database raised the version to the very
  next one. That's checked before a route's new stops or a passage's legs are looked at, and the check
  refuses no other save. That the database adds just one, and that a refusal undoes it, are only tested.
- **Sessions.** Every request but sign-up, sign-in and the health check goes through the library's
  check for a session. A remote sign-out only succeeds once the library has been asked to end that
  session, as one of the caller's own. It's only asked if that session is ten minutes old, or is listed
  no later than the caller's own. What the library then does, the list's order, reading the time and
  changing a password are only tested.

### Checked by the compiler
A statement reaches waypoints, routes, stops, passages and overrides only through src/access.stet, whose
functions give it one signed-in sailor's rows. The library's ways round that, and round its check of the
session at each write, are forbidden in package.stet. The library's `read`, `query` and `change_then` don't look
at a session again, so only the accounts' routes may use the first, and none the others. src/reads.stet replaces them.

### Checked at run time
That each distance is finite, and that each course is 0° to 90° off the meridian, which the proof of
its quarter relies on. The database checks that a position is in range, and that a route's stops are
its own sailor's existing waypoints. It also checks a passage's ranges, that a set has a drift, and
that a leg has at most one override.

### Only tested
- That courses and distances are right. Before rounding, distances match 50-digit references to a
  millimeter, and sailing generated legs in small steps ends within a centimeter of the waypoint.
- That holding a leg's true heading and speed through its stream reaches the waypoint. Generated legs
  are sailed by dead reckoning, and headings are compared with a plain search. The ground speed can be
  0.005 knots out, which is 0.1% of a leg at 5 knots, but 5% at 0.1.
- That each override stays with its leg. Generated steps are compared with a plain model, laps are spliced in
  and out, and saves are tried under faults. On two copies of the server, a passage's save is raced with a reorder, another
  save and a deletion, and its reading with a reorder, at each millisecond's offset.
- That a route keeps its waypoints and their order. Generated steps are compared with a plain model,
  and a reorder is tried under crashes and lost replies. On two copies of the server, it's raced with
  another reorder, a read and a waypoint's deletion, at each millisecond's offset. That isn't every
  order in which they could interleave.
- That a merge happens in all of the routes that used the duplicate or in none, and leaves the others
  alone. Generated merges are compared with a plain model, and with routes typed with the kept waypoint.
  One is tried under faults, and raced with a route's save, a passage's save, the opposite merge and the
  kept waypoint's deletion. test/merge.py merges 1,000 routes on the built server.
- That versions count the saved `PUT`s, over generated steps, and that of two saves on one version
  just one is kept. Those are raced in the same way, as is a retry with its first try.
- That sailors can't change each other's data, and that no reply or refusal depends on it. The
  exception is a new row's id, which counts everyone's rows (NOTES.md).
- That a tablet that's signed out on one copy of the server is refused on another at once. A change
  that's under way is either refused, or saved before the sign-out is answered.
- That a tablet sees nothing that's saved after its session has ended. Each read has its body held back across a
  sign-out and a new password. The tablet's copy of the server is also frozen at every other millisecond of each
  read, and of a route's save or its retry.
- That a tablet can't prevent its sign-out by flooding the server, which is tried with eight kinds of
  request, or by signing out the other devices. Who may end which session is compared with a plain
  model, and tried on a tie and on a server whose clock is wrong. Nor can it by sending merges that run
  out of time. slow/largest_merge.py tries that at full size, and isn't part of `stet test`. These try one
  device.
- That two strangers' merges don't delay a sailor's save, read, sign-in or merge by over 5 s. Their merges are
  held up, while each sends more, or any other kind of write, from 20 devices. slow/merge_flood.py sends
  real merges of 750,000 stops, also beside an import of 1,000 routes, and isn't part of `stet test`.
- That a new password shuts out the old one and every earlier token, on each copy of the server. It's
  tried under faults, and raced with a sign-in, a sign-out, a save and another change of password.
- That a retry saves nothing twice, and that little is kept for it.
- That sessions last and end as described, including a sailor's 101st, and the limits.
