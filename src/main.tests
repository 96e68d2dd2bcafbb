// Starts the real server on a simulated network, disk and clock. The tests here are about starting
// it, and those on each other subject have a file in scenes/.
import server/password_reset
import server/scenarios { kill, start }
import server/verbs { Verbs }
import ./scenes/helpers/casework { open_case }
import ./scenes/helpers/common { outcome }
import ./scenes/helpers/office {
  can_log_in, demote_and_shut_out, expect_barred, hire, id_of_ada, join, join_with, log_in, readmit,
  reset, shut_out, try_change, try_log_in,
}

with scenarios

const first_admin: [Str] = ["ADMIN_NAME=ada", "ADMIN_PASSWORD=ada password"]

pub fn with_server(scene: fn()) { scenarios.run(main, settings: first_admin, scene) }

test "the settings add an admin who has a new name, and never change a password" {
  with_server(() => {
    case = open_case(log_in("ada"))
    start(["ADMIN_NAME=abe", "ADMIN_PASSWORD=abe password"])
    expect try_log_in("abe", "abe password").text_at("role") == "admin"
    expect log_in("abe").get(case).text_at("title") == "Delayed passport"

    start(["ADMIN_NAME=ada", "ADMIN_PASSWORD=a new password"])
    expect can_log_in("ada", "ada password") and try_log_in("ada", "a new password").status() == 401
  })
}

// Stands for a build from before `code_holders` and `passwords`, which recorded neither who had a
// code nor what a password was.
fn earlier_build() {
  with saved_state.Store = database.open() {
    members.add_admin_from_env("ADMIN_NAME", "ADMIN_PASSWORD", database, Role.admin.rank)
    http.serve(
      "127.0.0.1",
      scenarios.port,
      http.Config { staff_role: Role.admin.rank },
      sign_in,
      http.coded_errors,
      router => router.write("POST /staff", invite_unrecorded),
      store: database.upkeep(),
    )
  }
}

fn invite_unrecorded(admin: http.Staff<Text>, request: http.Request) -> http.Response {
  code = auth.new_token()
  response = database.write(request, admin, (_, tx) => {
    password_reset.invite_by_hand(edit tx, "eve", code, members.as_staff(admin), database)
      .to_response()
  })

  response.with_token("code", code)
}

fn either_build() -> u8 {
  if Env.get("BUILD") != "earlier" { return main() }
  earlier_build() catch e { panic("the earlier build failed: {e}") }
  0
}

test "a code that nobody is known to hold lets nobody in" {
  scenarios.run(either_build, settings: first_admin, () => {
    ada = log_in("ada")
    (abe, abe_id) = hire(ada, "abe", "admin")
    kill()
    start(["BUILD=earlier"])
    eve = abe.post("/staff", "")
    kill()
    start(["BUILD=this"])

    shut_out(ada, abe_id)
    expect outcome(join("eve", eve.text_at("code"))) == "403 bad_code"
    code = reset(ada, eve.text_at("id")).text_at("code")
    expect join("eve", code).status() == 204 and log_in("eve").get("/cases").status() == 200
  })
}

test "a password from an earlier build is barred once it has been changed, even to itself" {
  scenarios.run(either_build, settings: first_admin + ["BUILD=earlier"], () => {
    kill()
    start(["BUILD=this"])
    ada = log_in("ada")
    (abe, ada_id) = (hire(ada, "abe", "admin").0, id_of_ada(ada))
    password = each("ada password", "the thief's own")
    expect try_change(ada, "ada password", password).status() == 200

    demote_and_shut_out(abe, ada_id)
    code = readmit(abe, ada_id).text_at("code")
    for tried in ["ada password", password] { expect_barred(join_with(tried, code)) }
    expect join("ada second", code).status() == 204
  })
}
