// Restarting the server, running more copies of it, racing requests and reaching its database.
import net
import sim
import sql
import tasks
import server/db
import server/scenarios { Reply, anonymous, day, kill, start, wait }
import server/test_db

// Time passes quickest while the server is off.
pub fn restart_after(days: Int) {
  kill()
  wait(day * days)
  start([])
}

// ## More copies of the server

pub const second_port: net.Port = 9000

// Starts another copy of the server, on the same database.
pub fn start_second_copy() {
  _ = scenarios.start_command("PORT={second_port}")
  expect scenarios.becomes_true(
    10s,
    () => anonymous().with_port(second_port).get("/healthz").end is :status(200),
  )
}

pub fn start_copy_on(machine: scenarios.TestHost) {
  url = test_db.url.replace("127.0.0.1", scenarios.main_host().address())
  _ = machine.start_command("HOST=0.0.0.0 PORT={scenarios.port} DATABASE_URL={url}")
  guest = anonymous().with_host(machine.address())
  expect scenarios.becomes_true(10s, () => guest.get("/healthz").end is :status(200))
}

// ## Races
// A simulation of the whole server only has time for a few orders. So a test runs its race again
// and again in one scene, with the second request starting at each point of the first.

// Starts `second` this many milliseconds after `first`, or before it if that's negative.
pub fn staggered(
  lag: Int,
  first: concurrent fn() -> Reply,
  second: concurrent fn() -> Reply,
) -> (Reply, Reply) {
  tasks.all(
    () => {
      sim.sleep(1ms * max(-lag, 0))
      first()
    },
    () => {
      sim.sleep(1ms * max(lag, 0))
      second()
    },
  )
}

// This is longer than any one request takes.
pub const max_lag = 60

// ## The database

// Sends a statement straight to the database, as another program might.
pub fn send(statement: sql.Statement) -> Int {
  with db.Pool = db.new_pool(), db.Db = test_db.of_scene() { db.execute(statement) }
}

// Returns all the waypoints, routes and passages, with their stops and overrides.
pub fn saved_rows() -> List<List<Text?>> {
  test_db.rows("select * from waypoint order by id")
    + test_db.rows("select * from route order by id")
    + test_db.rows("select * from stop order by route_id, number")
    + test_db.rows("select * from passage order by id")
    + test_db.rows("select * from leg_override order by route_id, from_id, to_id, repeat")
}

// Holds up every write to waypoints or routes for a while, as a busy database might.
pub fn hold_up_writes(time: Duration) {
  hold_locks(time, "lock table waypoint, route in exclusive mode")
}

// The database ends a transaction that's idle for long, so this one keeps sending statements.
pub fn hold_locks(time: Duration, statement: sql.Statement) {
  until = Clock.now() + time
  with db.Pool = db.new_pool(), db.Db = test_db.of_scene() {
    db.transaction_no_retry(tx => {
      tx.execute(statement)
      while Clock.now() < until {
        _ = tx.one<Int>("select 1")
        sim.sleep(50ms)
      }
    })
  }
}
