# Notes

## Rules that must always hold
1. My leg never goes the long way round. Its longitude difference, in microdegrees, is above −180°
   and at most 180°, and is the raw difference give or take whole turns.
2. A position that I mistype is never saved. It's accepted only if its degrees are in range and its
   minutes are below 60, and otherwise I'm told which field is wrong.
3. No distance is negative, and a leg between identical waypoints has zero distance.
4. If I sail a leg as it's shown, I reach its waypoint, give or take rounding (README.md says how much).
   That goes for holding its course for its distance, even due east or west, and for holding its true
   heading and speed through its stream from `depart` to `arrive`.
5. A passage's times never run backward.
6. A spreadsheet shows the same figures as its route or its passage.
7. My route never loses a waypoint, or changes its order, unless I change that route. If I merge one
   waypoint into another, each stop at the first becomes a stop at the second, in all of my routes or in
   none, and my other routes and waypoints are untouched.
8. What I gave for one leg is never applied to another, even if two devices save at once. When I change
   how often I sail a leg, its override never silently moves to another lap.
9. A save that names a version never replaces a later one, even if two devices save at the same
   moment.
10. No other sailor can see or change my waypoints, routes, passages or sessions.
11. Within one copy of the server, one sailor's merges never stop another from saving, reading or
    signing in.
12. The tablet stays signed in for a year if I keep using it, but it can't stop me from signing it out.
    Keeping the server busy doesn't, and for ten minutes after I sign in, no device that was already
    signed in can end that session without my password.
13. Once a session has ended, its device can do nothing as me, and sees nothing that I save afterward.
    Changing my password ends every earlier session, and the old password no longer works.

## Other rules
- A leg between opposite meridians goes east.
- A waypoint may be at a pole. A leg to or from one runs due north or south along a meridian, whatever
  longitude the pole was given.
- 180°E and 180°W are one meridian, and each is shown as it was typed. Zero is shown as N or E.
- If several fields are wrong, latitude is named before longitude, and degrees, then minutes, then
  hemisphere. At 90° of latitude or 180° of longitude, any minutes but zero are the faulty field.
- Seconds, a decimal comma, a sign and a leading hemisphere are refused.
- A coordinate is read from the left. A stray character that touches the minutes is their fault if a
  hemisphere follows, as in `50 2ON`. Anything after the hemisphere is its fault, as in `50 21.5 N.`
- Minutes may have any number of decimals, and are shown with four.
- A leg is nearly east-west if its isometric latitude changes by under 0.00002 radians, which is
  about 130 m at the equator. It then uses the parallel at its middle latitude.
- A course that rounds to 360.00° is shown as 0.00°. A total is the sum of the rounded legs.
- A route may have no waypoints yet, or the same one several times. Names needn't be unique.
- A name can have any character but NUL, and can't be all white space.
- A `version` of null gets 400, as does one in a `POST`, or one that doesn't fit in 64 bits. Zero or a
  negative one is out of date. A faulty name or position is refused before the version is compared.
- An `Idempotency-Key` is one sailor's own, and a request that's refused doesn't use it up.
- A true heading comes from the rounded course, and a magnetic heading from the rounded true heading.
- The 0.1 knots is tested before rounding, so a leg that makes good 0.097 has `stream_too_strong`.
- A leg goes nowhere only if it has no course. One that's shown as 0.000 NM and has a course is
  steered like any other.
- The year 9999 ends in the offset of `depart`. That may have a space for its T, or a leap second,
  which counts as the next second. Its offset has to be Z, or hours and minutes with a colon.
- A speed or a drift may be sent in quotes, or with zeros after its two decimals.
- An override is shown with just the fields that were given, and a null counts as left out. One that
  gives only its `leg` is kept. A `leg` below 1 is a faulty field, and not an `unknown_leg`.
- Any override can make a route's save ambiguous, even one that gives only its `leg`, or that's the same
  on every lap.
- A merge keeps an override even if its leg then goes nowhere, or has the same two waypoints as another.
  Later saves of the route go by the new stops.
- A merge names no version, so it goes by where the two waypoints are when it's saved.
- An `into` that's null, in quotes or too large for 64 bits isn't a whole number. Zero or a negative one
  is an `unknown_waypoint`. As in other requests, a body that isn't a JSON object, a field that isn't
  known and a path whose id isn't a number are refused before `into` is looked at.
- A passage's download is named after its route, as in `West passage.csv`.
- An unknown session's id gets 404, so that a typo doesn't look like success.
- A session's ten minutes run from its `started_at`, by the database's clock.
- A sign-out waits for a change that the device is already saving, for up to 90 s if it's remote. One
  that it's still sending gets 401, or 503 if it takes seconds to arrive, and isn't saved. A read that's
  under way is refused in the same way.
- A `new_password` that's refused gets its 400 whether or not `password` is right. One that's the same
  as the old is accepted, and still ends every session.
- A change of password whose own session ends while it's under way gets 401, or rarely 403
  `bad_password`, and changes nothing.
- An overloaded server takes turns among devices, as do one sailor's writes.
- A merge that's refused while it waits for its turn doesn't count as a change, and that comes before
  its `into` or its waypoints are looked at.
- A sailor's 101st session ends the one that was used least recently. Use is recorded to the minute,
  and a session that has run out doesn't count.
- In a spreadsheet, a name that would be taken for a formula or a number, such as `3-4` or `007`, gets a '
  in front.
