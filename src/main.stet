// A service where one office's caseworkers assemble chronologies from vague dates and relative
// statements. NOTES.md lists the rules that must always hold, and README.md says what checks each.

import cores
import error
import settings
import system
import server/auth
import server/config
import server/http
import server/members
import server/saved_state
import ./access { Role }
import ./cases
import ./conflicts
import ./deadlines
import ./events
import ./order
import ./passwords
import ./sessions
import ./staff
import ./state { database }
import ./statements

fn add_routes(edit router: http.Router<Text>) {
  // Nobody reaches a case without signing in.
  claim before http.Router.adds(_, route, _) {
    route.entry is (:credential | :staff)
      or route.text is ("POST /login" | "POST /join" | "GET /healthz")
  }

  sessions.add_routes(edit router)
  passwords.add_routes(edit router)
  staff.add_routes(edit router)
  cases.add_routes(edit router)
  events.add_routes(edit router)
  statements.add_routes(edit router)
  conflicts.add_routes(edit router)
  order.add_routes(edit router)
  deadlines.add_routes(edit router)
  router.health("/healthz", () => true)
}

fn sign_in(request: http.SignInRequest) -> auth.SignIn<Text> {
  members.identify_caller(request, database.members())
}

// Gives a message to the library's refusals that have only a code. Only admins manage staff, so
// `outranked` means that the member is an admin too.
fn with_message(failure: error.Error) -> error.Error {
  match "{failure.reason}" {
    "outranked" => error.forbidden(
      "an admin's password can't be reset while they're an admin",
      code: "outranked",
    )
    "bad_code" =>
      error.forbidden("that code doesn't work, so ask an admin for a new one", code: "bad_code")
    else => failure
  }
}

fn main() {
  system.private_file_modes()  // so that this machine's other users can't read what it saves
  host = settings.host("HOST") else "127.0.0.1"
  port = settings.port("PORT") else 8080
  http_config = http.Config { max_body: 65_536, staff_role: Role.admin.rank }

  // Check the settings first, since opening the data may upgrade it, and that can't be undone.
  http_config.validate(host)
  with saved_state.Store = database.open() {
    staff.add_admin_from_settings()
    cores.each(config.core_count(port), _ => {
      http.serve(
        host,
        port,
        http_config,
        sign_in,
        (request, failure) => http.coded_errors(request, with_message(failure)),
        add_routes,
        store: database.upkeep(),
      )
    })
  }
}
