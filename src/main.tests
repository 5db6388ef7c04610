// These tests run the real server beside an empty database, on a simulated network and clock.
import json
import keys { FakeKeys }
import tasks
import server/db { Schema }
import server/scenarios { Reply, TestClient, anonymous, as_user }
import server/test_db

with scenarios

// The test database accepts any client, so its password is empty.
with Keys, KeyChecks = FakeKeys.with_keys([("DATABASE_URL", "".bytes)])

fn with_server(scene: fn()) { test_db.run(main, database.Migrations.steps, scene) }

// ## Accounts

fn credentials(name: Str, password: Str = "fair winds, following seas") -> Text {
  json.object().put("name", name).put("password", password).finish()
}

test "a sailor signs up under a free name, with a password that's hard to guess" {
  with_server(() => {
    reply = anonymous().post("/accounts", credentials("ann"))
    expect reply.status() == 201 and reply.text_at("name") == "ann"
    expect not reply.text_at("token").is_empty()
    expect anonymous().post("/accounts", credentials("Ann")).text_at("code") == "taken"
    expect anonymous().post("/accounts", credentials("bo", "short")).text_at("code")
      == "bad_password"
  })
}

test "when two sailors ask for one name at once, only one gets it" {
  with_server(() => {
    statuses = tasks.map_index(2, _ => anonymous().post("/accounts", credentials("ann")).status())
    expect statuses.sorted() == [201, 409]
  })
}
