// Sailors' accounts, and the sessions that keep their devices signed in.
import codec
import error
import json { Json }
import server/account { Password }
import server/auth
import server/db
import server/http { Anyone, NoLimit, Request, Response, SignedIn }
import server/members { SessionInfo }
import server/members_sql
import server/row
import server/rules
import server/verbs { Verbs }

const accounts = members_sql.Accounts {
  options: members.Options {
    // A tablet may be out of reach of the server for a whole ocean crossing.
    idle_timeout: 24h * 90,
    lifetime: 24h * 365,
    max_sessions_per_member: 100,
    record_devices: true,
  },
}

pub fn identify_caller(request: http.SignInRequest) -> auth.SignIn<Text> {
  caller = members_sql.identify_caller(request, accounts)
  token = request.bearer() else return caller

  // A busy server takes turns among tenants. Each device is one, so that a sailor's phone doesn't
  // wait behind the tablet that it's signing out. The name is logged, and can't be used to sign in.
  caller.limit_by_tenant(sailor_id => "{sailor_id}/{codec.hex(token.hash()[..4])}")
}

// turns.stet keeps these out of the queue for a sailor's other writes.
pub const password_endpoint = "PUT /password"
pub const sign_out_endpoint = "DELETE /sessions/current"
pub const remote_sign_out_endpoint = "DELETE /sessions/:id"

// A remote sign-out waits for the merges that have begun, which can take all of a request's 30 s.
// If the tablet's use is recorded meanwhile, as it is once a minute, it waits again for the next.
pub const sign_out_time_limit = 90s

pub fn add_routes(edit router: http.Router<Text>) {
  // The library limits the rate of these itself.
  router.with(members.slow, group => {
    group.write("POST /accounts", sign_up)
    group.write("POST /sessions", sign_in)
    group.write(password_endpoint, change_password)
  })

  router.read("GET /sessions", list_sessions)
  router.write(sign_out_endpoint, sign_out)

  router.with(http.Options { time_limit: sign_out_time_limit }, group => {
    group.write(remote_sign_out_endpoint, sign_out_remotely)
  })
}

data Credentials is Json { name: Text, password: Password }
data Sailor is Json { id: Text, name: Text }

// The library adds the session's token to this reply.
fn welcome(sailor: members.Member, status: u16 = 201) -> Response {
  http.json(status, json.encode(Sailor { id: sailor.id, name: sailor.name }))
}

fn sign_up(_: Anyone<NoLimit>, request: Request, given: Credentials) -> Response {
  login = members.Login(given.name, given.password)
  members.sign_up_and_log_in(request, login, accounts, (_, sailor) => welcome(sailor.to_member()))
}

fn sign_in(_: Anyone<NoLimit>, request: Request, given: Credentials) -> Response {
  login = members.Login(given.name, given.password)
  members.log_in(request, login, accounts, (_, sailor) => welcome(sailor))
}

data PasswordChange is Json { password: Password, new_password: Password }

// The library ends all of the sailor's sessions, including this one, and begins another.
fn change_password(sailor: SignedIn<Text>, request: Request, given: PasswordChange) -> Response {
  members.new_password(
    request,
    sailor,
    given.password,
    given.new_password,
    accounts,
    (_, member) => welcome(member, status: 200),
  )
}

data Sessions is Json { items: List<SessionInfo> }

fn list_sessions(sailor: SignedIn<Text>, request: Request) -> Sessions {
  Sessions { items: members_sql.list_sessions(request, rules.caller(sailor), accounts) }
}

// Fails with 401 if the caller's session has ended since the request arrived, as listing their
// sessions does.
pub fn check_still_signed_in(sailor: SignedIn<Text>, request: Request) {
  _ = list_sessions(sailor, request)
}

fn sign_out(sailor: SignedIn<Text>, request: Request) -> Response {
  members.log_out(request, sailor, accounts)
}

fn sign_out_remotely(sailor: SignedIn<Text>, request: Request, id: Str) {
  // A sailor is only told that it worked if that session was ended, and can only end their own.
  claim if succeeds { members.end_session(session_id: id) returned _ }
  claim before members.end_session(_, member, ended, _) { member == sailor.id and ended == id }

  // It's only ended if the rule allows that, for the sessions and the time that were just read.
  claim before members.end_session(_, _, _, _) {
    last members_sql.list_sessions returned listed
      and last db.Tx.one<Moment> returned some(time)
      and any place, session in listed { session.id == id and may_end(listed, place, time) }
  }

  // The library ignores an id that it doesn't know. A sailor who mistyped one would then believe
  // that the tablet was signed out.
  sessions = list_sessions(sailor, request).items
  at = error.found(sessions.find_where(session => session.id == id))

  db.transaction(tx => {
    // A session's start is by the database's clock, which this machine's may not match.
    now = row.required(tx.one<Moment>("select now()"))
    if not may_end(sessions, at, now) {
      fail error.forbidden("sign in again to end a session that's this new", code: "sign_in_again")
    }

    members.end_session(edit tx, sailor.id, id, accounts)
  })
}

// This gives a sailor who has just signed in time to sign out a tablet that would end their
// session.
const protected_for = 10m

// Returns whether the current session may end the one at `at`. They're listed oldest first.
fn may_end(sessions: [SessionInfo], at: Size, now: Moment) -> Bool {
  require at < sessions.size
  claim result
    == (now - sessions[at].started_at >= 600s
      or any by, caller in sessions { caller.is_current and by >= at })

  // No device that was already signed in can end a session in its first ten minutes.
  claim if is_oldest_first(sessions)
      and now - sessions[at].started_at < 600s
      and sessions.all(
        caller => not caller.is_current or caller.started_at < sessions[at].started_at
      ) {
    not result
  }

  now - sessions[at].started_at >= protected_for
    or sessions[at..].any(session => session.is_current)
}

spec fn is_oldest_first(sessions: [SessionInfo]) -> Bool {
  every a, first in sessions {
    every b, second in sessions {
      if a < b { first.started_at <= second.started_at }
    }
  }
}
