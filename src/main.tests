// These tests run the real server on a simulated network, disk and clock.
import server/access_test { Customer }
import server/password_reset
import server/request_search
import server/scenarios { anonymous, kill, start }
import server/verbs { Verbs }
import ./scenes/helpers/casework {
  accept, add_event, after, deadline, dismiss, during, open_case, order, said, say, withdraw,
  withdraw_deadline,
}
import ./scenes/helpers/common { outcome }
import ./scenes/helpers/office {
  demote_and_shut_out, expect_barred, hire, id_of_ada, join, join_with, log_in, readmit, reset,
  shut_out, try_change,
}

with scenarios

const first_admin: [Str] = ["ADMIN_NAME=ada", "ADMIN_PASSWORD=ada password"]

pub fn with_server(scene: fn()) { scenarios.run(main, settings: first_admin, scene) }

// Stands for a build from before `code_holders` and `passwords`, which recorded neither who had a
// code nor what a password was.
fn earlier_build() {
  with saved_state.Store = database.open() {
    members.add_admin_from_env("ADMIN_NAME", "ADMIN_PASSWORD", database, Role.admin.rank)
    http.serve(
      "127.0.0.1",
      scenarios.port,
      http.Config { staff_role: Role.admin.rank },
      sign_in,
      http.coded_errors,
      router => router.write("POST /staff", invite_unrecorded),
      store: database.upkeep(),
    )
  }
}

fn invite_unrecorded(admin: http.Staff<Text>, request: http.Request) -> http.Response {
  code = auth.new_token()
  response = database.write(request, admin, (_, tx) => {
    password_reset.invite_by_hand(edit tx, "eve", code, members.as_staff(admin), database)
      .to_response()
  })

  response.with_token("code", code)
}

fn either_build() -> u8 {
  if Env.get("BUILD") != "earlier" { return main() }
  earlier_build() catch e { panic("the earlier build failed: {e}") }
  0
}

test "a code that nobody is known to hold lets nobody in" {
  scenarios.run(either_build, settings: first_admin, () => {
    ada = log_in("ada")
    (abe, abe_id) = hire(ada, "abe", "admin")
    kill()
    start(["BUILD=earlier"])
    eve = abe.post("/staff", "")
    kill()
    start(["BUILD=this"])

    shut_out(ada, abe_id)
    expect outcome(join("eve", eve.text_at("code"))) == "403 bad_code"
    code = reset(ada, eve.text_at("id")).text_at("code")
    expect join("eve", code).status() == 204 and log_in("eve").get("/cases").status() == 200
  })
}

test "a password from an earlier build is barred once it has been changed, even to itself" {
  scenarios.run(either_build, settings: first_admin + ["BUILD=earlier"], () => {
    kill()
    start(["BUILD=this"])
    ada = log_in("ada")
    (abe, ada_id) = (hire(ada, "abe", "admin").0, id_of_ada(ada))
    password = each("ada password", "the thief's own")
    expect try_change(ada, "ada password", password).status() == 200

    demote_and_shut_out(abe, ada_id)
    code = readmit(abe, ada_id).text_at("code")
    for tried in ["ada password", password] { expect_barred(join_with(tried, code)) }
    expect join("ada second", code).status() == 204
  })
}

// Makes some staff and a case, and sends each route a request that works.
fn set_up_customer(name: Str) -> Customer {
  ada = log_in("ada")
  (sue, cal) = (hire(ada, "{name}-sue", "supervisor").0, hire(ada, "{name}-cal").0)
  (leaver, leaver_id) = hire(ada, "{name}-lee", "supervisor")
  case = open_case(cal, "{name}'s case")
  (letter, call) = (add_event(cal, case, "{name}'s letter"), add_event(cal, case, "{name}'s call"))
  _ = add_event(cal, case, "{name}'s mistake")
  march = said(cal, case, letter, during("2026-03"))
  _ = said(cal, case, call, after(letter, 10))
  aside = List.filled_by(4, i => said(cal, case, letter, during("2026-0{i + 4}"), "set_aside"))
  _ = accept(sue, case, aside[0], [march])
  _ = dismiss(sue, case, aside[1])
  _ = withdraw(cal, case, aside[2])
  _ = order(cal, case, letter, call)
  _ = withdraw_deadline(cal, deadline(cal, case, letter, call, 30))
  _ = deadline(cal, case, letter, call, 20, "business", ["2026-04-06", "2026-05-25"])
  for period in ["2026", "2026-04-02"] { _ = said(cal, case, letter, during(period)) }
  _ = said(cal, case, call, `{"type":"between","earliest":"2026-05"}`)
  _ = said(cal, case, letter, `{"type":"before","event":"ID"}`.replace("ID", call))
  _ = said(cal, case, letter, `{"type":"within","event":"ID","days":90}`.replace("ID", call))
  shut_out(ada, leaver_id)

  password = "{name}-pat password"
  expect try_change(hire(ada, "{name}-pat").0, password, "new {password}").status() == 200

  Customer {
    people: [ada, sue, cal],
    refused: [
      (cal, "POST /cases/:case/statements/:id/accept"),
      (cal, "POST /cases/:case/statements/:id/dismiss"),
      (cal, "POST PATCH /staff/*"),
      (sue, "POST PATCH /staff/*"),
      (leaver, "/cases/*"),
      (leaver, "/staff/*"),
    ],
  }
}

// The office shares everything, so this tests strangers, roles and people who have left.
//
// It notes that one case of `when` never worked. That's `between`: the test makes each case up from
// its required fields, whatever the set-up sent, and `{"type":"between"}` is rightly refused. The
// next test covers that case.
test "each route refuses those who may not use it" {
  set_time_limit(5m)
  access_test.run(with_server, set_up_customer, [:shared("/*")])
}

test "only current staff add a statement, whichever kind it is" {
  with_server(() => {
    ada = log_in("ada")
    (cal, (lee, lee_id), case) = (hire(ada, "cal").0, hire(ada, "lee", "admin"), open_case(ada))
    (letter, call) = (add_event(lee, case, "Letter"), add_event(lee, case, "Call"))
    shut_out(ada, lee_id)
    forger = anonymous().with_header("authorization", "Bearer [REDACTED]")
    kinds = [
      `{"type":"between","earliest":"2026"}`,
      `{"type":"between","latest":"2026"}`,
      `{"type":"between","earliest":"2026-02","latest":"2026-04"}`,
      `{"type":"during","period":"2026-03"}`,
      `{"type":"after","event":"ID","min_days":0}`,
      `{"type":"before","event":"ID","min_days":0}`,
      `{"type":"within","event":"ID","days":3}`,
    ]

    for count, kind in kinds {
      when = kind.replace("ID", call)
      for outsider in [anonymous(), forger, lee] {
        // They can't tell whether the case exists, either.
        refusal = say(outsider, case, letter, when)
        expect refusal.status() == 401
        expect say(outsider, "/cases/nothing", letter, when).body == refusal.body
      }

      expect cal.get("{case}/statements").int_at("statements.size") == count
      _ = said(cal, case, letter, when)
    }
  })
}

test "no sequence of requests breaks a rule or gets a 500" (seed: request_search.Seed) {
  set_time_limit(5m)
  request_search.run(with_server, seed, set_up_customer)
}
