// Makes accounts that only an earlier version could have saved. A scene that needs one runs
// `main_or_add_account` in place of `main`.
import shlex
import server/members
import server/rules
import server/saved_state
import server/scenarios { kill, run_command, start }
import ../main
import ../state { database, officer_role }

pub fn main_or_add_account() -> u8 {
  match Env.args().map(arg => arg.utf8_lossy()) {
    ["add-account", name] => add_account(name) catch _ { return 1 }
    ["add-officer"] => add_officer() catch _ { return 1 }
    else => return main.main()
  }

  0
}

// This is how earlier versions started, which kept any other officers.
fn add_officer() {
  with saved_state.Store = database.open() {
    members.add_admin_from_env("OFFICER_NAME", "OFFICER_PASSWORD", database, officer_role)
  }
}

fn add_account(name: Str) {
  with saved_state.Store = database.open() {
    password = members.hash_password("a long password", database)
    database.change(rules.no_caller(), (_, tx) => {
      _ = members.add_account(edit tx, name, password, database)
    })
  }
}

// Restarts the server with an account that the library made without the check in POST /join.
pub fn restart_with_account(name: Str) {
  kill()
  expect run_command(shlex.join(["add-account", name])).exit_code == 0
  start([])
}
