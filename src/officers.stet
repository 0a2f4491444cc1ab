// Who the returning officer is. Only the settings decide that, as the service starts.
import error
import settings
import server/members { Member, PasswordHash }
import server/rules
import server/saved_state { Tx }
import ./state { database, officer_role }

// Makes the account that OFFICER_NAME names the only officer, or else fails and changes nothing.
// Call it before serving, so that no account changes while it looks at them.
//
// `members.add_admin_from_env` won't do, since it lets the service start without the new officer.
pub fn appoint_from_settings() {
  accounts = database.members()
  name = settings.text("OFFICER_NAME") else ""
  if name == "" {
    if accounts.list(limit: 1).items.is_empty() {
      Log.line("there are no accounts. To add an officer, set OFFICER_NAME and OFFICER_PASSWORD")
    }

    return
  }

  officers = accounts.list().items.filter(account => account.role >= officer_role)
  named = accounts.any_by_name(name) else return add_in_place_of(officers, name)

  // Anyone could have joined under this name, and a former officer may be the one who's distrusted.
  if named.role < officer_role {
    fail settings.invalid("OFFICER_NAME", "an ordinary account has that name, so choose a new one")
  }

  others = officers.filter(officer => officer.id != named.id)
  if not others.is_empty() {
    database.change(rules.no_caller(), (_, tx) => demote(edit tx, others))
  }
}

// This is one change, so that a crash can't leave both the old officers and the new one.
fn add_in_place_of(officers: [Member], name: Str) {
  password = hashed_password()
  database.change(rules.no_caller(), (_, tx) => {
    added = members.add_account(edit tx, name, password, database)

    // If the name is an email address, this lets the account be enrolled and be a helper.
    members.confirm_address(edit tx, added.id, added.name, members.allowed_by_app(), database)
    members.set_role(edit tx, added.id, officer_role, members.allowed_by_app(), database)
    demote(edit tx, officers)
  }) catch error.Error { status: 400, .. } {
    fail settings.invalid("OFFICER_NAME", "an account can't have that name")
  }
}

fn hashed_password() -> PasswordHash {
  password = settings.secret("OFFICER_PASSWORD")
    else fail settings.invalid("OFFICER_PASSWORD", "it isn't set")
  members.hash_password(password.expose(), database) catch refusal {
    fail settings.invalid("OFFICER_PASSWORD", refusal.reason)
  }
}

// Their sessions go on, since a role is read again for each request.
fn demote(edit tx: Tx, officers: [Member]) {
  for officer in officers {
    members.set_role(edit tx, officer.id, 0, members.allowed_by_app(), database)
  }
}
