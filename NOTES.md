# Notes

## Open questions about the spec
- **Is a "compass course" true or magnetic?** The spec gives no source of variation or deviation, so
  every course is true, and is labeled so. A sailor has to correct it before steering by a magnetic
  compass.
- **Which ellipsoid?** WGS 84, which GPS and today's charts use.
- **May a waypoint be at a pole?** 90° counts as in range. A leg to or from a pole runs due north or
  south along a meridian, whatever longitude the pole was given.
- **Does a crew share its routes?** The spec only has them share a tablet, so each sailor's waypoints
  and routes are private. Whoever holds a signed-in tablet acts as that sailor.

## Rules that must always hold
1. My leg never goes the long way round. Its longitude difference, in microdegrees, is above −180°
   and at most 180°, and is the raw difference give or take whole turns.
2. A position that I mistype is never saved. It's accepted only if its degrees are in range and its
   minutes are below 60, and otherwise I'm told which field is wrong.
3. No distance is negative, and a leg between identical waypoints has zero distance.
4. If I hold a leg's course for its distance, I arrive at its waypoint, even on a leg that runs due
   east or west. The spreadsheet shows the same figures.
5. My route never loses a waypoint, or changes its order, unless I change that route.
6. No other sailor can see or change my waypoints, routes or sessions.
7. The tablet stays signed in while I use it, and once I sign it out it can do nothing as me.
