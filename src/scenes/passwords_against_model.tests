// Compares the passwords that a member may choose with a plain model, over any run of actions.
import server/scenarios { Reply, TestClient, power_loss, start }
import ../main { with_server }
import ./helpers/office {
  can_log_in, enable, expect_barred, join_with, log_in, log_in_with, readmit, reset, shut_out,
  try_change, try_invite,
}

with scenarios

// Each password can be typed in two ways, which differ in how its accent is encoded.
data Pick { number: Int where 0 <= it <= 2, is_composed: Bool }

fn Pick.text(self) -> Text {
  "caf{if @is_composed { "\u{e9}" } else { "e\u{301}" }} number {@number}"
}

// `choose` changes the password, or joins if there's none. `readmit` shuts the member out first.
type AccountAction = choose(Pick) | reset(Pick?) | readmit(Pick?) | leave_and_return | restart

// A member, and what the model knows of their passwords, by number. `code` is "" if they have none.
type Account {
  name: Text,
  id: Text,
  code: Text,
  password: Pick? = none,
  ever_had: Set<Int> = Set(),
  barred: Set<Int> = Set(),
}

fn Account.new(admin: TestClient, name: Str) -> Account {
  invitation = try_invite(admin, name)
  Account { name, id: invitation.text_at("id"), code: invitation.text_at("code") }
}

// Has to work exactly when the password isn't one from before the latest readmission.
fn Account.choose(edit self, pick: Pick) {
  reply = match @password {
    some(current) => {
      client = log_in_with(@name, current.text())
      try_change(client, current.text(), pick.text())
    }
    none => join_with(pick.text(), @code)
  }

  is_barred = @barred.has(pick.number)
  expect can_log_in(@name, pick.text()) == not is_barred
  if is_barred { return expect_barred(reply) }
  expect reply.status() == if @password is none { 204 } else { 200 }
  @password = pick
  @ever_had.add(pick.number)
}

fn Account.start_again(edit self, given: Reply, pick: Pick?) {
  @code = given.text_at("code")
  @password = none
  if pick is some(chosen) { @choose(chosen) }
}

fn Account.act(edit self, admin: TestClient, action: AccountAction) {
  match action {
    :choose(pick) => @choose(pick)
    :reset(pick) => @start_again(reset(admin, @id), pick)
    :readmit(pick) => {
      shut_out(admin, @id)
      @barred = @ever_had
      @start_again(readmit(admin, @id), pick)
    }
    :leave_and_return => {
      shut_out(admin, @id)
      enable(admin, @id)
      if @password is none { @start_again(reset(admin, @id), none) }
    }
    :restart => {
      power_loss()
      start([])
    }
  }
}

// Most turns are Rob's, so that his history gets long.
data AccountTurn { action: AccountAction, member: Int where 0 <= it <= 3 }
type AccountTurns = List<AccountTurn> where it.size <= 20

test "a member may choose any password but those from before their latest readmission" (
  turns: AccountTurns,
) {
  set_time_limit(5m)
  with_server(() => {
    ada = log_in("ada")
    var office = [Account(ada, "rob"), Account(ada, "amy")]
    for turn in turns {
      office[if turn.member == 3 { 1 } else { 0 }].act(ada, turn.action)
    }

    for edit member in office {
      for number in 0..=2 { member.choose(Pick { number, is_composed: true }) }
    }
  })
}
