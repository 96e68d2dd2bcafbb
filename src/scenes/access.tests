// Tries every route as every kind of caller, and with generated runs of requests.
import server/access_test { Customer }
import server/request_search
import server/scenarios { anonymous }
import ../main { with_server }
import ./helpers/casework {
  accept, add_event, after, deadline, dismiss, during, open_case, order, said, say, withdraw,
  withdraw_deadline,
}
import ./helpers/office { hire, log_in, shut_out, try_change }

with scenarios

// Makes some staff and a case, and sends each route a request that works.
fn set_up_customer(name: Str) -> Customer {
  ada = log_in("ada")
  (sue, cal) = (hire(ada, "{name}-sue", "supervisor").0, hire(ada, "{name}-cal").0)
  (leaver, leaver_id) = hire(ada, "{name}-lee", "supervisor")
  case = open_case(cal, "{name}'s case")
  (letter, call) = (add_event(cal, case, "{name}'s letter"), add_event(cal, case, "{name}'s call"))
  _ = add_event(cal, case, "{name}'s mistake")
  march = said(cal, case, letter, during("2026-03"))
  _ = said(cal, case, call, after(letter, 10))
  aside = List.filled_by(4, i => said(cal, case, letter, during("2026-0{i + 4}"), "set_aside"))
  _ = accept(sue, case, aside[0], [march])
  _ = dismiss(sue, case, aside[1])
  _ = withdraw(cal, case, aside[2])
  _ = order(cal, case, letter, call)
  _ = withdraw_deadline(cal, deadline(cal, case, letter, call, 30))
  _ = deadline(cal, case, letter, call, 20, "business", ["2026-04-06", "2026-05-25"])
  for period in ["2026", "2026-04-02"] { _ = said(cal, case, letter, during(period)) }
  _ = said(cal, case, call, `{"type":"between","earliest":"2026-05"}`)
  _ = said(cal, case, letter, `{"type":"before","event":"ID"}`.replace("ID", call))
  _ = said(cal, case, letter, `{"type":"within","event":"ID","days":90}`.replace("ID", call))
  shut_out(ada, leaver_id)

  password = "{name}-pat password"
  expect try_change(hire(ada, "{name}-pat").0, password, "new {password}").status() == 200

  Customer {
    people: [ada, sue, cal],
    refused: [
      (cal, "POST /cases/:case/statements/:id/accept"),
      (cal, "POST /cases/:case/statements/:id/dismiss"),
      (cal, "POST PATCH /staff/*"),
      (sue, "POST PATCH /staff/*"),
      (leaver, "/cases/*"),
      (leaver, "/staff/*"),
    ],
  }
}

// The office shares everything, so this tests strangers, roles and people who have left.
//
// It notes that one case of `when` never worked. That's `between`: the test makes each case up from
// its required fields, whatever the set-up sent, and `{"type":"between"}` is rightly refused. The
// next test covers that case.
test "each route refuses those who may not use it" {
  set_time_limit(5m)
  access_test.run(with_server, set_up_customer, [:shared("/*")])
}

test "only current staff add a statement, whichever kind it is" {
  with_server(() => {
    ada = log_in("ada")
    (cal, (lee, lee_id), case) = (hire(ada, "cal").0, hire(ada, "lee", "admin"), open_case(ada))
    (letter, call) = (add_event(lee, case, "Letter"), add_event(lee, case, "Call"))
    shut_out(ada, lee_id)
    forger = anonymous().with_header("authorization", "Bearer [REDACTED]")
    kinds = [
      `{"type":"between","earliest":"2026"}`,
      `{"type":"between","latest":"2026"}`,
      `{"type":"between","earliest":"2026-02","latest":"2026-04"}`,
      `{"type":"during","period":"2026-03"}`,
      `{"type":"after","event":"ID","min_days":0}`,
      `{"type":"before","event":"ID","min_days":0}`,
      `{"type":"within","event":"ID","days":3}`,
    ]

    for count, kind in kinds {
      when = kind.replace("ID", call)
      for outsider in [anonymous(), forger, lee] {
        // They can't tell whether the case exists, either.
        refusal = say(outsider, case, letter, when)
        expect refusal.status() == 401
        expect say(outsider, "/cases/nothing", letter, when).body == refusal.body
      }

      expect cal.get("{case}/statements").int_at("statements.size") == count
      _ = said(cal, case, letter, when)
    }
  })
}

test "no sequence of requests breaks a rule or gets a 500" (seed: request_search.Seed) {
  set_time_limit(5m)
  request_search.run(with_server, seed, set_up_customer)
}
