# Rhumb Voyage Planner

An HTTP service on Postgres. Sailors save waypoints, order them into routes, and get each leg's
rhumb-line course and distance on the WGS 84 ellipsoid, as JSON or as a spreadsheet. Courses are
**true**, not magnetic, and distances are in nautical miles. Nothing checks a leg for land.

## Running it
Postgres 14 or later has to be installed. This serves http://127.0.0.1:8080 on a development
database:

    stet build
    kit/bin/with-database tmp/main

For real use, build with `stet release`, and put it behind HTTPS. DATABASE_URL names the database,
HOST and PORT say where to listen, and HOSTS lists the names that it answers to.

    url=http://127.0.0.1:8080
    token=$(curl -s $url/accounts --json '{"name": "ann", "password": "fair winds, following seas"}' |
      sed 's/.*"token":"\([^"]*\)".*/\1/')
    ann() { curl -s -H "Authorization: Bearer $token" "$@"; }

    ann $url/waypoints --json '{"name": "Plymouth", "latitude": "50 21.5 N", "longitude": "4 09 W"}'
    ann $url/waypoints --json '{"name": "Cherbourg", "latitude": "49°40.0′N", "longitude": "001°37.0′W"}'
    ann $url/routes --json '{"name": "Channel", "waypoint_ids": [1, 2]}'
    ann $url/routes/1/legs.csv

That route's one leg is `{"from_id":1,"to_id":2,"true_course":112.96,"distance_nm":106.481}`.

## The API
| Request | What it does |
|-|-|
| `POST /accounts`, `POST /sessions` | Sign up, or sign in, with `name` and `password`. The reply has the `token` that the requests below need |
| `GET /sessions` | Lists your signed-in devices, with each one's `id`, `device` and times |
| `DELETE /sessions/:id`, `DELETE /sessions/current` | Signs out that device, or this one |
| `POST /waypoints`, `PUT /waypoints/:id` | Saves a `name`, a `latitude` and a `longitude`. Routes follow a waypoint that's moved |
| `POST /routes`, `PUT /routes/:id` | Saves a `name`, and `waypoint_ids` in sailing order |
| `GET /waypoints`, `GET /routes` | Lists up to 500 (or `?limit=`). Pass the reply's `next` as `?after=` for more |
| `GET /waypoints/:id`, `GET /routes/:id` | Shows one. A route has its `waypoints`, `legs` and `distance_nm`. A leg that goes nowhere has a null course |
| `GET /routes/:id/legs.csv` | Downloads the legs as a spreadsheet |
| `DELETE /waypoints/:id`, `DELETE /routes/:id` | Deletes one. A waypoint that a route uses gets 409 |
| `GET /healthz` | Says whether the server is ready. It needs no token |

A mistyped coordinate gets 400, with `latitude` or `longitude` as its `field`, and `bad_degrees`,
`bad_minutes` or `bad_hemisphere` as its `code`. Send an `Idempotency-Key` header with a change to a
waypoint or a route, and it's safe to send again after a lost reply.

A device stays signed in for a year, or until it's unused for 90 days. A sailor can have 10,000
waypoints and 1,000 routes of 1,000 stops, with names of up to 100 characters. They can make 2,000
changes at once, and then 1,000 an hour.

## What's proved and what's tested
Proved, for every input:
- The longitude difference is above −180° and at most 180°, is the raw difference give or take whole
  turns, and is the shortest way round.
- A coordinate is accepted just when its degrees are in range, its minutes are below 60 (and zero at
  90° or 180°) and its hemisphere fits. Otherwise the parser names the first faulty field. What it
  accepts is read to the nearest microdegree, on the right side. Cutting the text into those fields,
  and turning a fault into a reply, are only tested.
- No leg's distance or route's total is negative, and a leg between identical positions has zero
  distance. Writing them out as JSON or CSV is only tested.

Checked at run time: that each course and distance is a finite number, and, by the database, that a
position is in range and that a route's stops are its own sailor's existing waypoints.

Only tested:
- That courses and distances are right. Before rounding, distances match 50-digit references to a
  millimeter, and sailing generated legs in small steps ends within a centimeter of the waypoint.
- That a route keeps its order, even when two devices act at once, and that its spreadsheet agrees.
- That sailors can't reach each other's data, that sessions last and end as described, and the limits.
