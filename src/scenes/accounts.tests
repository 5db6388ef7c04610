// Signing up, signing in, and changing a password.
import json
import sim
import tasks
import server/db { Schema }
import server/scenarios { Reply, anonymous, as_user, wait }
import server/test_db
import /src/database
import /src/main { with_server }
import ./helpers/sailors {
  credentials, first_password, ipad, is_signed_in, passwords, second_password, session_id, sign_in,
  sign_in_on_tablet, sign_up,
}
import ./helpers/server { max_lag, second_port, staggered, start_second_copy }
import ./helpers/west_country { ann_with_route, direct_stops }

with main

test "a sailor signs up under a free name, with a password that's hard to guess" {
  with_server(() => {
    reply = anonymous().post("/accounts", credentials("ann"))
    expect reply.status() == 201 and reply.text_at("name") == "ann"
    expect not reply.text_at("token").is_empty()
    expect anonymous().post("/accounts", credentials("Ann")).text_at("code") == "taken"
    expect anonymous().post("/accounts", credentials("bo", "short")).text_at("code")
      == "bad_password"
  })
}

test "when two sailors ask for one name at once, only one gets it" {
  with_server(() => {
    statuses = tasks.map_index(2, _ => anonymous().post("/accounts", credentials("ann")).status())
    expect statuses.sorted() == [201, 409]
  })
}

test "signing in takes the right password" {
  with_server(() => {
    _ = sign_up("ann")
    expect anonymous().post("/sessions", credentials("ann", "a wrong guess")).status() == 401
    expect anonymous().post("/sessions", credentials("bo")).status() == 401
    expect anonymous().get("/sessions").status() == 401
    expect sign_in_on_tablet("ann").get("/sessions").status() == 200
  })
}

test "behind a proxy, a stranger's guesses at a sailor's password don't keep the sailor out" {
  test_db.run(main.main, database.Migrations.steps, settings: ["STET_BEHIND_PROXY=https"], () => {
    _ = sign_up("ann")
    stranger = anonymous().with_header("x-forwarded-for", "203.0.113.7")
    ann = anonymous().with_header("x-forwarded-for", "198.51.100.9")
    (guesses, signed_in) = tasks.all(
      () => tasks.map_index(300, at => {
        sim.sleep(10ms * at)
        stranger.post("/sessions", credentials("ann", "a wrong guess")).status()
      }),
      () => {
        wait(1s)
        ann.post("/sessions", credentials("ann")).status()
      },
    )

    expect guesses.has(429) and signed_in == 201
  })
}

// ## Changing a password

fn signs_in_with(password: Str) -> Bool {
  status = anonymous().post("/sessions", credentials("ann", password)).status()
  expect status is 201 | 401
  status == 201
}

test "a new password shuts out a crew that knew the old one, and the routes stay" {
  with_server(() => {
    (phone, tablet, bo) = (ann_with_route(direct_stops), sign_in_on_tablet("ann"), sign_up("bo"))
    west = phone.get("/routes/1").body
    sign_in_reply = anonymous().post("/sessions", credentials("ann"))
    wait(1m)
    reply = phone.with_header("user-agent", ipad).put("/password", passwords())
    expect not signs_in_with(first_password)
    expect reply.status() == 200
    expect reply.body.replace(reply.text_at("token"), "")
      == sign_in_reply.body.replace(sign_in_reply.text_at("token"), "")
    for device in [phone, tablet] { expect device.get("/sessions").status() == 401 }

    renewed = as_user("ann").with_login(reply)
    sessions = renewed.get("/sessions")
    expect (sessions.int_at("items.size"), sessions.text_at("items.0.device"))
      == (1, "Safari on iPad")
    expect renewed.get("/routes/1").body == west
    expect signs_in_with(second_password) and is_signed_in(bo)
  })
}

test "changing a password to the same one still ends every earlier session" {
  with_server(() => {
    (phone, tablet) = (sign_up("ann"), sign_in_on_tablet("ann"))
    reply = phone.put("/password", passwords(new_password: first_password))
    expect reply.status() == 200
    for device in [phone, tablet] { expect device.get("/sessions").status() == 401 }
    expect is_signed_in(as_user("ann").with_login(reply)) and signs_in_with(first_password)
  })
}

test "a change of password that's refused changes nothing" {
  with_server(() => {
    (phone, tablet) = (sign_up("ann"), sign_in_on_tablet("ann"))
    wrong = phone.put("/password", passwords("a wrong guess"))
    expect (wrong.status(), wrong.text_at("code")) == (403, "bad_password")
    for weak in ["short", "", "password", "x".repeat(4_097)] {
      at_sign_up = anonymous().post("/accounts", credentials("bo", weak))
      reply = phone.put("/password", passwords(new_password: weak))
      expect (at_sign_up.status(), reply.status()) == (400, 400)
      expect reply.body == at_sign_up.body

      // This isn't counted as a guess, so it mustn't show whether one was right.
      expect phone.put("/password", passwords("a wrong guess", weak)).body == reply.body
    }

    without_old = json.object().put("new_password", second_password).finish()
    expect phone.put("/password", without_old).text_at("field") == "password"
    expect anonymous().put("/password", passwords()).status() == 401
    expect is_signed_in(phone) and is_signed_in(tablet)
    expect signs_in_with(first_password) and not signs_in_with(second_password)
  })
}

test "a tablet gets ten guesses at the password, and then one every 30 seconds" {
  with_server(() => {
    tablet = sign_up("ann")
    began = Clock.now()
    var guesses = 0
    while Clock.now() - began < 100s {
      status = tablet.put("/password", passwords("guess {guesses}")).status()
      expect status is 403 | 429
      if status == 403 { guesses += 1 } else { wait(1s) }
    }

    expect 10 <= guesses <= 10 + (Clock.now() - began).seconds() / 30
  })
}

// ## Changes of password that race or fail

fn password_number(number: Int) -> Text { "{second_password} {number}" }

// The loser of a race may be counted as a guesser, which would hold it up in the next one.
fn wait_out_guess(reply: Reply) {
  if reply.contains("bad_password") { wait(30s) }
}

test "whenever the crew signs in as the password changes, they aren't signed in afterward" {
  set_time_limit(120s)
  with_server(() => {
    start_second_copy()
    var phone = sign_up("ann"), password: Text = first_password, statuses = Set<Int>()
    for lag in -max_lag..=max_lag * 2 {
      (changed, crew) = staggered(
        lag,
        () => phone.put("/password", passwords(password, password_number(lag))),
        () => anonymous().with_port(second_port).post("/sessions", credentials("ann", password)),
      )
      (phone, password) = (as_user("ann").with_login(changed), password_number(lag))
      expect phone.get("/sessions").int_at("items.size") == 1
      if crew.status() == 201 { expect not is_signed_in(as_user("crew").with_login(crew)) }
      statuses.add(crew.status())
      wait_out_guess(crew)
    }

    expect statuses == Set.of([201, 401])
  })
}

test "whenever two devices change the password, one does, and the other is shut out" {
  set_time_limit(120s)
  with_server(() => {
    start_second_copy()
    var phone = sign_up("ann"), password: Text = first_password, phone_won = Set<Bool>()
    for lag in -max_lag..=max_lag {
      tablet = sign_in("ann", password).with_port(second_port)
      (from_phone, from_tablet) = ("phone {password_number(lag)}", "tablet {password_number(lag)}")
      (first, second) = staggered(
        lag,
        () => phone.put("/password", passwords(password, from_phone)),
        () => tablet.put("/password", passwords(password, from_tablet)),
      )
      won = first.status() == 200
      (saved, refused) = if won { (first, second) } else { (second, first) }
      expect saved.status() == 200 and refused.status() is 401 | 403
      expect not is_signed_in(phone) and not is_signed_in(tablet)
      phone = as_user("ann").with_login(saved)
      password = if won { from_phone } else { from_tablet }
      expect phone.get("/sessions").int_at("items.size") == 1
      phone_won.add(won)
      wait_out_guess(refused)
    }

    expect phone_won.size == 2
  })
}

test "whenever a tablet is signed out as it changes the password, only one of the two happens" {
  set_time_limit(120s)
  with_server(() => {
    start_second_copy()
    _ = sign_up("ann")
    var password: Text = first_password, outcomes = Set<(Int, Int)>()
    for lag in -max_lag..=max_lag * 2 {
      tablet = sign_in("ann", password).with_port(second_port)
      (id, phone) = (session_id(tablet), sign_in("ann", password))
      (changed, signed_out) = staggered(
        lag,
        () => tablet.put("/password", passwords(password, password_number(lag))),
        () => phone.delete("/sessions/{id}"),
      )
      outcomes.add((changed.status(), signed_out.status()))
      expect is_signed_in(phone) == (signed_out.status() == 204)
      if changed.status() == 200 { password = password_number(lag) }
      wait_out_guess(changed)
    }

    // For a few milliseconds, the library refuses the ended session as it would a wrong password.
    expect outcomes == Set.of([(200, 401), (401, 204), (403, 204)])
  })
}

test "whatever fails as the password changes, just one works, and the tablet goes with the old one" {
  set_time_limit(120s)
  with_server(() => {
    (phone, tablet) = (sign_up("ann"), sign_in_on_tablet("ann"))
    reply = simulate(() => phone.put("/password", passwords()))
    has_changed = signs_in_with(second_password)
    expect signs_in_with(first_password) != has_changed and is_signed_in(tablet) != has_changed
    expect has_changed or reply.end is not :status(200)
  })
}
