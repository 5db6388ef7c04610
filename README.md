# Rhumb Voyage Planner

An HTTP service on Postgres, where sailors order their waypoints into routes, and get each leg's
rhumb-line course and distance.
