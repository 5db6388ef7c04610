// Routes that read a sailor's rows. The library checks a session when a request arrives, and again
// in a change. But a read can be held up after that, by its own body or by a busy database.
import error
import json
import serving
import type_parts
import server/db { Tx }
import server/http { Input, Reply, SignedIn }
import server/kept_replies
import server/marks
import server/repeats
import ./access { Editor }
import ./accounts

// Like `router.read`, but the handler's reply or refusal is only sent if the session is still live
// afterward. All that it read was then saved before the session's end.
pub fn read<A: record of Input, R: Reply>(
  edit router: http.Router<Text>,
  route: Route<http.Reads, A>,
  handler: readonly fn(
    SignedIn<Text>,
    ..A,
  ) -> R fails error.Error allowing serving.Reads and marks.DbReads,
) {
  from handler

  router.reads(
    route.planned,
    call => checked(call, () => handler(call.verified(), ..call.inputs<A>()).respond()),
  )
}

// The same for `router.query`.
pub fn query<A: record of Input, R: Reply>(
  edit router: http.Router<Text>,
  route: Route<http.Reads, A>,
  handler: readonly fn(SignedIn<Text>, edit Tx, ..A) -> R fails error.Error allowing serving.Reads,
) {
  from handler

  router.reads(route.planned, call => checked(call, () => {
    db.snapshot(tx => handler(call.verified(), edit tx, ..call.inputs<A>()).respond())
  }))
}

// Like `router.change_then`, this keeps only what `change` returns for a retry. But `show` runs in
// the change's transaction, which a sign-out waits for.
pub fn change_then<A: record of Input, K: json.Json + Owned, R: Reply>(
  edit router: http.Router<Text>,
  route: Route<http.Writes, A>,
  change: pure fn(Editor, edit Tx, ..A) -> K fails error.Error allowing marks.InTx,
  show: pure fn(Editor, edit Tx, K) -> R? fails error.Error allowing marks.InTx,
) {
  from change, show

  router.writes(route.planned, call => {
    editor = access.count_change(call.verified())
    key = repeats.key_sent(call)
    db.transaction(tx => {
      (made, is_retry) = once(edit tx, key, same => change(editor, edit same, ..call.inputs<A>()))
      shown = (show(editor, edit tx, made) else fail already_done()).respond()
      if is_retry { shown.as_repeat() } else { shown }
    })
  })
}

data NoRows is json.Json {}

// Returns what `make` returned the first time that this key was sent, and whether this is a retry.
// Unlike `tx.once`, it keeps that as `router.change_then` does, so earlier builds' keys still work.
fn once<K: json.Json + Owned>(
  edit tx: Tx,
  key: repeats.Key?,
  make: fn(edit Tx) -> K fails error.Error,
) -> (K, Bool) {
  match take tx.claim_key(key) {
    :first | :lapsed => {
      made = make(edit tx)
      kept = http.json(200, json.encode(made)).as_attempt()
      kept_replies.keep(edit tx, kept, rank: 0, shown: kept_replies.rows_shown(NoRows {}))
      (made, false)
    }
    :same(earlier) => {
      kept = kept_replies.again<NoRows>(edit tx, earlier, rank: 0).respond()
      (json.decode<K>(kept.bytes() else panic("what's kept is JSON")), true)
    }
    :different(refusal) => fail refusal
    :running => fail repeats.still_running()
    :unsettled => fail repeats.unsettled()
  }
}

fn already_done() -> error.Error {
  error.from_cause(
    409,
    "this was done, and there's no longer anything to show for it",
    :already_done,
    code: "already_done",
  )
}

fn checked(
  call: http.Call<SignedIn<Text>>,
  answer: fn() -> http.Response fails error.Error,
) -> http.Response {
  response = answer() catch refusal {
    accounts.check_still_signed_in(call.by, call.request)
    fail refusal
  }

  accounts.check_still_signed_in(call.by, call.request)
  response
}

// A method and a path, which is checked against the handler's inputs.
pub type Route<V, A> { planned: read http.Planned<V, SignedIn<Text>> }

pub Route<V: http.Verb, A: record of Input> is FromLiteral<()> {
  fn plan(pieces: [Str], _known: [type_parts.Nothing?]) -> http.Planned<V, SignedIn<Text>>
      fails type_parts.Refused {
    http.plan<V, Text, SignedIn<Text>>(pieces[0], [], http.taken_by<A>, http.Takes.new())
  }

  fn fill(plan: http.Planned<V, SignedIn<Text>>, .._holes: ()) -> Route<V, A> {
    Route { planned: plan }
  }
}
