// These break each rule in accounts.stet, with the helpers in ../state.tests.

test "a code is held by the admin who asked for it, until it's used or they stop being one" {
  rule = "a code is held by the admin who asked for it, until it's used or they stop being one"
  member = each("ada", "sue", "eve")
  expect broken(member, office => office.state.code_holders.put("new", office.stamp("ada").by))
    == unless(member == "ada", rule)
  expect broken(member, office => office.state.code_holders.remove(office.stamp("eve").by))
    == unless(member == "eve", rule)

  // Dee is no longer an admin, so her code may be ended, but not passed to someone else.
  heir: Text? = each(none, "dee's heir")
  expect broken_after(
    office => office.state.code_holders.put("new", office.stamp("dee").by),
    member,
    office => match heir {
      some(id) => office.state.code_holders.put("new", id)
      none => office.state.code_holders.remove("new")
    },
  ) == unless(heir is none, rule)
}

test "no password is forgotten, and one that's barred stays barred" {
  rule = "no password is forgotten, and one that's barred stays barred"
  (hashes, barred_count, is_allowed): (List<Text>, Size, Bool) = each(
    (["a", "b", "c"], 1, true),
    (["a", "b"], 2, true),
    (["a", "b"], 0, false),
    (["a"], 1, false),
    (["b", "a"], 1, false),
    (["a", "c", "b"], 1, false),
  )

  expect broken_after(add_passwords, "cal", office => {
    office.state.passwords.put("cal", PasswordHistory { hashes, barred_count })
  }) == unless(is_allowed, rule)

  expect broken_after(add_passwords, "cal", office => office.state.passwords.remove("cal")) == rule
}

fn add_passwords(edit office: Office) {
  office.state.passwords.put("cal", PasswordHistory { hashes: ["a", "b"], barred_count: 1 })
}
