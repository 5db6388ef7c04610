// Each sailor's writes take turns for the database. A merge can hold a connection for 30 s, and so
// can each write that waits for its locks. Waiting here holds none, so others are still served.
import error
import server/http { Response }
import server/slots
import ./accounts
import ./merges
import ./overtaking

// A copy of the server has 14 connections for transactions, and two sailors can hold ten of them.
// Sign-outs have their own queue, so that a tablet can't hold one off with its other requests.
// All but merges may wait for their whole time limit. A merge needs most of that for itself.
table Queue | at_once: Int | max_wait: Duration           | gives_way: Bool {
  merges    | 1            | 5s                           | true
  saves     | 2            | 30s                          | false
  passwords | 1            | 60s                          | false
  sign_outs | 1            | accounts.sign_out_time_limit | false
}

table queue_for(endpoint: Str) -> Queue {
  merges.endpoint            => :merges
  accounts.password_endpoint => :passwords
  accounts.sign_out_endpoint or accounts.remote_sign_out_endpoint => :sign_outs
  else                       => :saves
}

// Runs a write once it's the sailor's turn, or fails with 503 if that takes too long.
fn Queue.run(self, sailor_id: Str, write: fn() -> Response fails error.Error) -> Response {
  slots.run_when_free("{@name}/{sailor_id}", () => @at_once, @max_wait, () => {
    if @gives_way { overtaking.giving_way(write) } else { write() }
  }) else fail error.with_retry_after(error.unavailable(code: "busy"), 1s)
}

// `max_body` is the server's, which no route's may exceed.
pub data InTurns { max_body: Size }

pub InTurns is http.Order<Text> {
  fn answer(self, edit arrived: http.Arrived<Text>, steps: http.OrderSteps<Text>) -> Response {
    arrived.require_path()
    found = arrived.require_route()
    response = if found.writes and found.needs_caller {
      @run_in_turn(edit arrived, steps, found)
    } else {
      arrived.run(steps, found)
    }

    if found.writes { overtaking.count(response) }
    response
  }
}

fn InTurns.run_in_turn(
  self,
  edit arrived: http.Arrived<Text>,
  steps: http.OrderSteps<Text>,
  found: http.Match,
) -> Response {
  arrived.require_caller()
  sailor_id = arrived.caller() else panic("the route needs a caller, and has one")

  // A device with a poor connection mustn't hold a turn while it's still sending.
  arrived.read_body(steps, @max_body)

  queue = queue_for("{found.method} {arrived.pattern(found)}")
  queue.run(sailor_id, () => arrived.run(steps, found))
}
