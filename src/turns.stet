// Each sailor's writes take turns for the database. A merge can hold a connection for 30 s, and so
// can each write that waits for its locks. Waiting here holds none, so others are still served.
import error
import server/http
import server/slots

// A copy of the server has 14 connections for transactions, and two sailors can hold ten of them.
// Sign-outs have their own queue, so that a tablet can't hold one off with its other requests.
// All but merges may wait for their whole time limit. A merge needs most of that for itself.
table Queue | at_once: Int | max_wait: Duration {
  merges    | 1            | 5s
  saves     | 2            | 30s
  passwords | 1            | 60s
  sign_outs | 1            | 90s
}

table queue_for(route: Str) -> Queue {
  "/waypoints/:id/merge"                 => :merges
  "/password"                            => :passwords
  "/sessions/:id" or "/sessions/current" => :sign_outs
  else                                   => :saves
}

// `max_body` is the server's, which no route's may exceed.
pub data InTurns { max_body: Size }

pub InTurns is http.Order<Text> {
  fn answer(self, edit arrived: http.Arrived<Text>, steps: http.OrderSteps<Text>) -> http.Response {
    arrived.require_path()
    route = arrived.require_route()
    if not (route.writes and route.needs_caller) { return arrived.run(steps, route) }

    arrived.require_caller()
    sailor_id = arrived.caller() else panic("the route needs a caller, and has one")

    // A device with a poor connection mustn't hold a turn while it's still sending.
    arrived.read_body(steps, @max_body)

    queue = queue_for(arrived.pattern(route))
    slots.run_when_free(
      "{queue.name}/{sailor_id}",
      () => queue.at_once,
      queue.max_wait,
      () => arrived.run(steps, route),
    ) else fail error.with_retry_after(error.unavailable(code: "busy"), 1s)
  }
}
