// Each sailor's writes take turns for the database. A merge can hold a connection for 30 s, and so
// can each write that waits for its locks. Waiting here holds none, so others are still served.
import error
import tasks
import server/http
import server/slots

// A copy of the server has 14 connections for transactions, and two sailors can hold ten of them.
// Sign-outs have their own queue, so that a tablet can't hold one off with its other requests.
// All but merges may wait for their whole time limit. A merge needs most of that for itself.
table Queue | at_once: Int | max_wait: Duration {
  merges    | 1            | 5s
  saves     | 2            | 30s
  passwords | 1            | 60s
  sign_outs | 1            | 90s
}

table queue_for(route: Str) -> Queue {
  "/waypoints/:id/merge"                 => :merges
  "/password"                            => :passwords
  "/sessions/:id" or "/sessions/current" => :sign_outs
  else                                   => :saves
}

// `max_body` is the server's, which no route's may exceed.
pub data InTurns { max_body: Size }

pub InTurns is http.Order<Text> {
  fn answer(self, edit arrived: http.Arrived<Text>, steps: http.OrderSteps<Text>) -> http.Response {
    arrived.require_path()
    route = arrived.require_route()
    if not route.writes { return arrived.run(steps, route) }
    if not route.needs_caller { return counted(arrived.run(steps, route)) }

    arrived.require_caller()
    sailor_id = arrived.caller() else panic("the route needs a caller, and has one")

    // A device with a poor connection mustn't hold a turn while it's still sending.
    arrived.read_body(steps, @max_body)

    queue = queue_for(arrived.pattern(route))
    response = slots.run_when_free(
      "{queue.name}/{sailor_id}",
      () => queue.at_once,
      queue.max_wait,
      () => {
        if queue is not :merges { return arrived.run(steps, route) }
        tasks.cancel_when(() => arrived.run(steps, route), wait_until_overtaken)
      },
    ) else fail error.with_retry_after(error.unavailable(code: "busy"), 1s)
    counted(response)
  }
}

// ## Giving way
// Until a transaction ends, Postgres remembers what each later one has read. By default it has room
// for about 500 saves, and then it refuses everyone's. So a slow merge is canceled well before
// that.
const max_overtaking = 200

fn wait_until_overtaken() {
  before = Saves.total()
  while Saves.total() - before < max_overtaking and not tasks.is_canceled() {
    _ = tasks.sleep(50ms)
  }
}

fn counted(take response: http.Response) -> http.Response {
  if response.status < 400 { Saves.record() }
  response
}

// How many writes this copy of the server has saved.
pub locked port Saves = SaveCount { record, total }
pub type SaveCount { count: Int = 0 }

default Saves = SaveCount {}

pub fn SaveCount.record(edit self) { @count += 1 }
pub fn SaveCount.total(self) -> Int { @count }
