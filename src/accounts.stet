// Signing up and logging in. An account has no vote until it's on a roll, either because an officer
// enrolled it or because it claimed a place with a code.
import error
import json
import server/account { Password }
import server/http { Anyone, NoLimit, Request, Response, SignedIn }
import server/members { Member, Members }
import server/verbs { Verbs }
import ./state { database }

pub fn add_routes(edit router: http.Router<Text>) {
  router.write("POST /logout", log_out)

  // These hash a password, so they get a longer time limit.
  router.with(members.slow, group => {
    group.write("POST /join", join)
    group.write("POST /login", log_in)
    group.write("POST /password", change_password)
  })
}

// Whether server/members takes this name for an email address. Its `by_name` doesn't find whoever
// joins under one until the address is confirmed, which this service has no way to do. That's more
// names than `account.is_email` accepts, such as "ann@home", but none that begins with an @.
pub fn is_address(name: Str) -> Bool { name.has('@') and not name.starts_with("@") }

// The account that a path's `:member` names. One that joined under an email address can claim a
// place, so it's found too. Use the answer only to look up a place that the account already holds.
pub fn account_in_path(accounts: Members, member: Str) -> Member? { accounts.any_by_name(member) }

// server/members limits the rate of these two itself.
fn join(_: Anyone<NoLimit>, request: Request) -> Response {
  error.check(
    not is_address(members.login_in(request, "name").name),
    "an email address can't be used as a name, so choose another name",
    code: "bad_name",
  )
  members.sign_up_by_name(request, database)
}

fn log_in(_: Anyone<NoLimit>, request: Request) -> Response {
  members.log_in_by_name(request, database)
}

fn log_out(caller: SignedIn<Text>, request: Request) -> Response {
  members.log_out(request, caller, database)
}

data PasswordChange is json.Json { old_password: Password, password: Password }

// This ends the member's other sessions, which shuts out anyone who helped them sign up.
fn change_password(caller: SignedIn<Text>, request: Request, change: PasswordChange) -> Response {
  members.new_password(
    request,
    caller,
    change.old_password,
    change.password,
    database,
    (_, member) => member.to_response(),
  )
}
