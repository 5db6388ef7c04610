// Requests that read a sailor's rows. The library checks a session when a request arrives, and
// again in a change. But a read can be held up after that, by its own body or by a busy database.
import error
import serving
import server/db { Tx }
import server/http { Input, Reply, SignedIn }
import server/marks
import ./accounts
import ./endpoint { Endpoint }

// Like `router.read`, but the handler's reply or refusal is only sent if the session is still live
// afterward. All that it read was then saved before the session's end.
pub fn read<A: record of Input, R: Reply>(
  edit router: http.Router<Text>,
  at: Endpoint<http.Reads, A>,
  handler: readonly fn(
    SignedIn<Text>,
    ..A,
  ) -> R fails error.Error allowing serving.Reads and marks.DbReads,
) {
  from handler

  router.reads(
    at.planned,
    call => if_still_signed_in(call, () => handler(call.verified(), ..call.inputs<A>()).respond()),
  )
}

// The same for `router.query`.
pub fn query<A: record of Input, R: Reply>(
  edit router: http.Router<Text>,
  at: Endpoint<http.Reads, A>,
  handler: readonly fn(SignedIn<Text>, edit Tx, ..A) -> R fails error.Error allowing serving.Reads,
) {
  from handler

  router.reads(at.planned, call => if_still_signed_in(call, () => {
    db.snapshot(tx => handler(call.verified(), edit tx, ..call.inputs<A>()).respond())
  }))
}

fn if_still_signed_in(
  call: http.Call<SignedIn<Text>>,
  answer: fn() -> http.Response fails error.Error,
) -> http.Response {
  response = answer() catch refusal {
    accounts.check_still_signed_in(call.by, call.request)
    fail refusal
  }

  accounts.check_still_signed_in(call.by, call.request)
  response
}
