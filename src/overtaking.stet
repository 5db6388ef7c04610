// Until a transaction ends, Postgres remembers what each later one has read. By default it has room
// for about 500 saves, and then it refuses everyone's. So a slow write can be canceled well before
// that, by counting the saves that overtake it.
import error
import tasks
import server/http { Response }

const max_overtaking = 200

// Runs a write, and cancels it if too many others are saved meanwhile.
pub fn giving_way(write: fn() -> Response fails error.Error) -> Response {
  tasks.cancel_when(write, wait_until_overtaken)
}

fn wait_until_overtaken() {
  before = Saves.total()
  while Saves.total() - before < max_overtaking and not tasks.is_canceled() {
    _ = tasks.sleep(50ms)
  }
}

// Call this with the reply to each write.
pub fn count(response: Response) {
  if response.status < 400 { Saves.record() }
}

// How many writes this copy of the server has saved.
pub locked port Saves = SaveCount { record, total }
pub type SaveCount { count: Int = 0 }

default Saves = SaveCount {}

pub fn SaveCount.record(edit self) { @count += 1 }
pub fn SaveCount.total(self) -> Int { @count }
