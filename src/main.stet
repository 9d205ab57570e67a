// A service that audits interrupt latency. NOTES.md lists the rules that must always hold.
import cores
import settings
import system
import server/attachments
import server/auth
import server/config
import server/http
import server/members
import server/private_rows
import server/saved_state
import ./access
import ./accounts
import ./audits
import ./live
import ./pages
import ./privacy
import ./queue
import ./report
import ./spool
import ./state { database }
import ./teams
import ./uploads

// A team's rows can only be read for one of its engineers, or for a job that one of them queued.
// That takes this claim and those in access.stet.
claim never uses private_rows.read_as except [
  access.viewer_for,
  access.writer_for,
  access.audit_for_job,
]

// So the claim on `queue.outcome_of` covers every result.
claim never uses report.of_files except [queue.outcome_of]

fn add_routes(edit router: http.Router<Text>) {
  accounts.add_routes(edit router)
  teams.add_routes(edit router)
  uploads.add_routes(edit router)
  audits.add_routes(edit router)
  live.add_routes(edit router)
  queue.add_worker(edit router)
  spool.add_sweeper(edit router)
  router.health("/healthz", () => true)
}

// A team's engineers have one share of the server between them.
fn sign_in(request: http.SignInRequest) -> auth.SignIn<Text> {
  members.identify_caller(request, database.members())
    .limit_by_tenant(engineer => database.state().team_of(engineer) else "")
}

// Sessions are cookies, since a browser has to open the results page and its event stream.
const store_options = saved_state.Options {
  members: members.Options { token_transport: :cookie },
  files: attachments.Options { max_bytes_per_owner: 8 << 30 },
}

// HOSTS lists the names that the server answers to, and DATA is the folder for its data.
fn main() {
  system.private_file_modes()  // so that this machine's other users can't read what it saves
  host = settings.host("HOST") else "127.0.0.1"
  port = settings.port("PORT") else 8080
  http_config = http.Config {
    max_body: 65_536,
    logged_params: ["id"],
    error_handler_headers: ["accept"],
  }

  // Check the settings first, since opening the data may upgrade it, and that can't be undone.
  http_config.validate(host)
  with saved_state.Store = database.open(store_options) {
    cores.each(config.core_count(port), _ => {
      http.serve(
        host,
        port,
        http_config,
        sign_in,
        pages.errors,
        add_routes,
        store: database.upkeep(),
      )
    })
  }
}
