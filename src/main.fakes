// A scene runs the real server beside an empty database, on a simulated network and clock. Each
// file of scenes says `with main`, to get the providers below.
import keys { FakeKeys }
import server/db { Schema }
import server/scenarios
import server/test_db

with scenarios

// The test database accepts any client, so its password is empty.
with Keys, KeyChecks = FakeKeys.with_keys([("DATABASE_URL", "".bytes)])

pub fn with_server(scene: fn()) { test_db.run(main, database.Migrations.steps, scene) }
