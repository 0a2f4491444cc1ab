// A service that elects a council from approval ballots, with guaranteed places for regions and
// disability groups. NOTES.md lists the rules that must always hold.
import cores
import logging
import settings
import system
import server/auth
import server/config
import server/http
import server/members
import server/private_rows
import server/saved_state
import ./access
import ./accounts
import ./audit
import ./ballots
import ./claims
import ./elections
import ./helpers
import ./invitations
import ./officers
import ./opening
import ./privacy
import ./results
import ./roll
import ./state { database, officer_role }

// There's no other way to look inside a ballot, and each of these has a claim about when it does.
claim never uses private_rows.read_as except [access.read_ballot, access.ballots_to_count]
claim never uses private_rows.Private.read_for_index

// Each has one caller. The count's ballots are in the roll's order, so they could show who cast
// which.
claim never uses access.read_ballot except [ballots.view]
claim never uses access.ballots_to_count except [results.count_ballots]

fn add_routes(edit router: http.Router<Text>) {
  accounts.add_routes(edit router)
  elections.add_routes(edit router)
  roll.add_routes(edit router)
  invitations.add_routes(edit router)
  claims.add_routes(edit router)
  opening.add_routes(edit router)
  helpers.add_routes(edit router)
  ballots.add_routes(edit router)
  results.add_routes(edit router)
  router.health("/healthz", () => true)
}

fn sign_in(request: http.SignInRequest) -> auth.SignIn<Text> {
  members.identify_caller(request, database.members())
}

pub fn main() {
  system.private_file_modes()  // so that this machine's other users can't read the ballots
  host = settings.host("HOST") else "127.0.0.1"
  port = settings.port("PORT") else 8080
  http_config = http.Config { max_body: 256 << 10, staff_role: officer_role }

  // Check the settings first, since opening the data may upgrade it, and that can't be undone.
  http_config.validate(host)
  with Log = audit.WithoutCodes {},
      Log = logging.RequestFields {},
      saved_state.Store = database.open() {
    officers.appoint_from_settings()
    cores.each(config.core_count(port), _ => {
      http.serve(
        host,
        port,
        http_config,
        sign_in,
        http.coded_errors,
        add_routes,
        store: database.upkeep(),
        order: audit.NamingElections {},
      )
    })
  }
}
