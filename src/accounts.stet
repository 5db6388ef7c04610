// Sailors' accounts, and the sessions that keep their devices signed in.
import json { Json }
import server/account
import server/auth
import server/http { Anyone, NoLimit, Request, Response }
import server/members
import server/members_sql
import server/verbs { Verbs }

const accounts = members_sql.Accounts {}

pub fn identify_caller(request: http.SignInRequest) -> auth.SignIn<Text> {
  members_sql.identify_caller(request, accounts)
}

pub fn add_routes(edit router: http.Router<Text>) {
  // The library limits the rate of these itself.
  router.with(members.slow, group => { group.write("POST /accounts", sign_up) })
}

fn sign_up(_: Anyone<NoLimit>, request: Request, login: Credentials) -> Response {
  members.sign_up_and_log_in(
    request,
    members.Login(login.name, login.password),
    accounts,
    (_, sailor) => {
      http.json(201, json.encode(Sailor { id: sailor.id, name: sailor.name }))
    },
  )
}

data Credentials is Json { name: Text, password: account.Password }
data Sailor is Json { id: Text, name: Text }
