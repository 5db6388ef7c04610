# Rhumb Voyage Planner

An HTTP service on Postgres. Sailors save waypoints, order them into routes, and get each leg's
rhumb-line course and distance on the WGS 84 ellipsoid, as JSON or as a spreadsheet. Courses are
**true**, not magnetic, and distances are in nautical miles. Nothing checks a leg for land.

## Running it
Postgres 14 or later has to be installed. This serves http://127.0.0.1:8080 on a development
database:

    stet build
    kit/bin/with-database tmp/main

For real use, build with `stet release`, and put it behind HTTPS. DATABASE_URL names the database,
HOST and PORT say where to listen, and HOSTS lists the names that it answers to. Behind a proxy, set
STET_BEHIND_PROXY=https. Otherwise all callers seem to have one address, and a stranger who keeps
guessing a sailor's password stops that sailor from signing in. Don't leave a copy running from before
waypoints and routes had versions, since its saves don't raise them.

**Nothing limits the number of accounts.** Anyone who can reach the service can sign up, at 600
accounts an hour from one address, and each account's full quota takes a few hundred MB. So limit who
can reach it, or watch the database's disk.

To try it:

    url=http://127.0.0.1:8080
    token=$(curl -s $url/accounts --json '{"name": "ann", "password": "fair winds, following seas"}' |
      sed 's/.*"token":"\([^"]*\)".*/\1/')
    ann() { curl -s -H "Authorization: Bearer $token" "$@"; }

    ann $url/waypoints --json '{"name": "Plymouth", "latitude": "50 21.5 N", "longitude": "4 09 W"}'
    ann $url/waypoints --json '{"name": "Cherbourg", "latitude": "49°40.0′N", "longitude": "001°37.0′W"}'
    ann $url/routes --json '{"name": "Channel", "waypoint_ids": [1, 2]}'
    ann $url/routes/1/legs.csv

That route's one leg is `{"from_id":1,"to_id":2,"true_course":112.96,"distance_nm":106.481}`.

## The API
| Request | What it does |
|-|-|
| `POST /accounts`, `POST /sessions` | Sign up, or sign in, with `name` and `password`. The reply has the `token` that the requests below need |
| `GET /sessions` | Lists your signed-in devices, with each one's `id`, `device` and times |
| `DELETE /sessions/:id`, `DELETE /sessions/current` | Signs out that device, or this one |
| `PUT /password` | Changes your `password` to `new_password`, and signs out all your devices, even this one. The reply is like a sign-in's, with a new `token` |
| `POST /waypoints`, `PUT /waypoints/:id` | Saves a `name`, a `latitude` and a `longitude`. Routes follow a waypoint that's moved |
| `POST /routes`, `PUT /routes/:id` | Saves a `name`, and `waypoint_ids` in sailing order |
| `GET /waypoints`, `GET /routes` | Lists up to 500 (or `?limit=`). Pass the reply's `next` as `?after=` for more |
| `GET /waypoints/:id`, `GET /routes/:id` | Shows one. A route has its `waypoints`, `legs` and `distance_nm`. A leg that goes nowhere has a null course |
| `GET /routes/:id/legs.csv` | Downloads the legs as a spreadsheet |
| `DELETE /waypoints/:id`, `DELETE /routes/:id` | Deletes one. A waypoint that a route uses gets 409 |
| `GET /healthz` | Says whether this copy of the server is up, even if the database isn't. It needs no token |

A mistyped coordinate gets 400, with `latitude` or `longitude` as its `field`, and `bad_degrees`,
`bad_minutes` or `bad_hemisphere` as its `code`. Send an `Idempotency-Key` header with a change to a
waypoint or a route, and for a day it's safe to send again after a lost reply. A retry gets the first
reply, except that a new route is shown as it now is. It gets 409 `already_done` if something in that
reply has been deleted, or if it's a `PUT` whose reply was over 8 KB. The change was saved, so fetch
the route instead.

Each waypoint and route has a `version`, which starts at 1 and goes up by one with each `PUT` of it
that's saved. Moving a waypoint doesn't change a route's. Send the `version` that a `PUT` is based on,
and if that isn't the current one it gets 409 `out_of_date`, and nothing is saved. That comes after a
404, and before `unknown_waypoint`. A retry's own first try never makes it out of date. A `PUT` with
no `version` replaces whatever is there.

For its first ten minutes, a session can only be signed out by itself, or by one that comes after it
in `GET /sessions`, which lists the oldest first. An earlier one gets 403 `sign_in_again`, so sign in
again and then end it. After that, any of your devices can. Signing out takes no password. A tablet
that keeps guessing your password can hold up sign-ins from its own address, so use another network.

**Whoever knows your password counts as you, and there's no recovery.** A crew that knows it can
change it first, and you then lose the account for good. A forgotten one can't be reset either. So
keep it to yourself, and sign the tablet in for them.

When you change your password, a wrong `password` gets 403 `bad_password`. Your devices get ten wrong
tries between them and then one every 30 s, on each copy of the server, and a try that comes too soon
gets 429. If a tablet is using those up, sign it out first. If the reply to a change is lost, sign in
with the new password.

A device stays signed in for a year, or until it's unused for 90 days. A sailor can have 10,000
waypoints and 1,000 routes of 1,000 stops, with names of up to 100 characters. They can make 2,000
changes at once, and then 1,000 an hour. Each copy of the server counts those for itself, and starts
afresh when it's restarted.

## What's proved and what's tested
### Proved, for every input
- **Longitude.** The difference is above −180° and at most 180°, is the raw difference give or take
  whole turns, and is the shortest way round.
- **Coordinates.** A text is accepted just when it spells degrees in range, minutes below 60 (and zero
  at 90° or 180°) and a hemisphere that fits. It's read to the nearest microdegree, on the right
  side. Otherwise the parser names the first field that can't be read, and it never panics. These
  claims use a grammar of their own, so they cover cutting the text into fields. Which field a stray
  character belongs to is a choice (NOTES.md) that the grammar repeats, so it's tested on typos too.
  Turning a fault into a reply, saving a position and writing one out are only tested.
- **Legs.** No distance is negative. A leg has no course just when its ends are one place, and then
  its distance is zero. Any other course is in the quarter of the compass that leads to its waypoint
  the short way round. A leg is as long as one between the same latitudes that sails the short way's
  longitude east from Greenwich. The course within its quarter, and the length itself, are only
  tested, since the prover can't follow trigonometry.
- **Routes.** A route shows the stops that were read for it, in that order. Each leg has the ids, the
  course and the distance of its own two stops, and the total is the sum of the legs. The spreadsheet
  has a row for each leg, with those waypoints and figures and the total so far. Reading the stops,
  writing out a waypoint, and sending the result as JSON or CSV, are only tested.
- **Writes.** Only the requests that save or delete a route can write to routes or their stops, and
  only those for a waypoint can write to waypoints. Saving a route inserts a stop for each waypoint
  that was sent, numbered in that order. The proof doesn't see what SQL does, so it's only tested
  that a statement changes just the rows that it should.
- **Versions.** A `PUT` that names a version only succeeds if the database's update answered with the
  next one, and a route's new stops aren't checked or inserted otherwise. The comparison refuses no
  other save. That the update adds one, and that a refusal undoes it, are only tested.
- **Sessions.** Every request but sign-up, sign-in and the health check goes through the library's
  check for a session. A remote sign-out only succeeds once the library has been asked to end that
  session, as one of the caller's own. It's only asked if that session is ten minutes old, or is listed
  no later than the caller's own. What the library then does, the list's order, reading the time and
  changing a password are only tested.

### Checked by the compiler
A statement reaches waypoints, routes and stops only through src/access.stet, whose functions give it
one signed-in sailor's rows. The library's ways round that, and round its check of the session at
each write, are forbidden in package.stet.

### Checked at run time
That each distance is finite, and that each course is 0° to 90° off the meridian, which the proof of
its quarter relies on. The database checks that a position is in range, and that a route's stops are
its own sailor's existing waypoints.

### Only tested
- That courses and distances are right. Before rounding, distances match 50-digit references to a
  millimeter, and sailing generated legs in small steps ends within a centimeter of the waypoint.
- That a route keeps its waypoints and their order. Generated steps are compared with a plain model,
  and a reorder is tried under crashes and lost replies. On two copies of the server, it's raced with
  another reorder, a read and a waypoint's deletion, at each millisecond's offset. That isn't every
  order in which they could interleave.
- That versions count the saved `PUT`s, over generated steps, and that of two saves on one version
  just one is kept. Those are raced in the same way, as is a retry with its first try.
- That sailors can't change each other's data, and that no reply or refusal depends on it. The
  exception is a new row's id, which counts everyone's rows (NOTES.md).
- That a tablet that's signed out on one copy of the server is refused on another at once. A change
  that's under way is either refused, or saved before the sign-out is answered.
- That a tablet can't prevent its sign-out by flooding the server, which is tried with eight kinds of
  request, or by signing out the other devices. Who may end which session is compared with a plain
  model, and tried on a tie and on a server whose clock is wrong.
- That a new password shuts out the old one and every earlier token, on each copy of the server. It's
  tried under faults, and raced with a sign-in, a sign-out, a save and another change of password.
- That a retry saves nothing twice, and that little is kept for it.
- That sessions last and end as described, including a sailor's 101st, and the limits.
