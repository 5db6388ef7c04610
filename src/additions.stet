// Requests that add something whose reply may be too long to keep for a retry. Only what finds it,
// such as its id, is kept. So a retry shows it as it now is.
import error
import json
import server/db { Tx }
import server/http { Input, Reply }
import server/kept_replies
import server/marks
import server/repeats
import server/verbs { Caller, NoDatabase }
import ./access { Editor }
import ./endpoint { Endpoint }

// This stands in for `router.change_then`, which makes its reply after the commit, when the session
// may have ended. Here `show` runs in the same transaction as `add`, which a sign-out waits for. It
// returns none if what was added has since been deleted.
pub fn add_then_show<A: record of Input, K: json.Json + Owned, R: Reply>(
  edit router: http.Router<Text>,
  at: Endpoint<http.Writes, A>,
  add: pure fn(Editor, edit Tx, ..A) -> K fails error.Error allowing marks.InTx,
  show: pure fn(Editor, edit Tx, K) -> R? fails error.Error allowing marks.InTx,
) {
  from add, show

  router.writes(at.planned, call => {
    // The library's verbs take these two steps for their handlers.
    Editor.enter(call.by, call.request)
    editor = NoDatabase.by_itself(unused => Editor.admit(call.verified(), (), edit unused))

    key = repeats.key_sent(call)
    db.transaction(tx => {
      (added, is_retry) =
        once(editor, edit tx, key, same => add(editor, edit same, ..call.inputs<A>()))
      shown = (show(editor, edit tx, added) else fail already_done()).respond()
      if is_retry { shown.as_repeat() } else { shown }
    })
  })
}

// The library asks which rows a kept reply shows, so as not to repeat it once one is deleted. Here
// `show` sees to that.
data NoRows is json.Json {}

// Returns what `add` returned the first time that this key was sent, and whether this is a retry.
// Unlike `tx.once`, it keeps that as `router.change_then` does, so earlier builds' keys still work.
fn once<K: json.Json + Owned>(
  editor: Editor,
  edit tx: Tx,
  key: repeats.Key?,
  add: fn(edit Tx) -> K fails error.Error,
) -> (K, Bool) {
  // The library hides a kept reply from a caller whose rank has since dropped. Sailors have no
  // roles, so theirs never does.
  rank = editor.rank()

  match take tx.claim_key(key) {
    :first | :lapsed => {
      added = add(edit tx)
      kept = http.json(200, json.encode(added)).as_attempt()
      kept_replies.keep(edit tx, kept, rank, shown: kept_replies.rows_shown(NoRows {}))
      (added, false)
    }
    :same(earlier) => {
      kept = kept_replies.again<NoRows>(edit tx, earlier, rank).respond()
      (json.decode<K>(kept.bytes() else panic("what's kept is JSON")), true)
    }
    :different(refusal) => fail refusal
    :running => fail repeats.still_running()
    :unsettled => fail repeats.unsettled()
  }
}

fn already_done() -> error.Error {
  error.from_cause(
    409,
    "this was done, and there's no longer anything to show for it",
    :already_done,
    code: "already_done",
  )
}
