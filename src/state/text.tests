// These test which text shows something, and break the rule about it with ../state.tests's helpers.

// Unicode 17's White_Space, Cc and Default_Ignorable_Code_Point, written out.
fn is_unseen(code: Int) -> Bool {
  code is (0..=0x20 | 0x7f..=0xa0 | 0xad | 0x34f | 0x61c | 0x115f..=0x1160 | 0x1680
    | 0x17b4..=0x17b5 | 0x180b..=0x180f | 0x2000..=0x200f | 0x2028..=0x202f | 0x205f..=0x206f
    | 0x3000 | 0x3164 | 0xfe00..=0xfe0f | 0xfeff | 0xffa0 | 0xfff0..=0xfff8 | 0x1bca0..=0x1bca3
    | 0x1d173..=0x1d17a | 0xe0000..=0xe0fff)
}

test "every character shows, except white space, controls and those that are default ignorable" {
  for code in 0..=0x10ffff {
    c = Char.of(u32(code)) else continue
    expect shows_something("{c}") == not is_unseen(code)
  }
}

test "text shows something if any one of its characters does" (before: Text, after: Text) {
  expect shows_something(before + after) == (shows_something(before) or shows_something(after))
}

test "a new title, source or reason shows something" {
  text: Title = each("?", "\u{200b}")
  expected = unless(text == "?", "a new title, source or reason shows something")
  id = each("c", "new")
  expect broken("cal", office => office.state.cases.put(id, Case {
    title: text,
    opened: office.stamp("cal"),
  })) == expected

  expect broken("cal", office => {
    office.put_event("c", "visit")
    office.edit_event("visit", event => event.title = text)
  }) == expected

  expect broken("cal", office => {
    made = office.stamp("cal")
    office.edit_event("call", event => event = event.renamed(text, made))
  }) == expected

  expect broken("cal", office => {
    office.say("new", "call", 2026)
    office.edit_statement("new", new => new.report.source = text)
  }) == expected

  expect broken("sue", office => {
    office.state.decide("c", "first", Decision {
      status: :withdrawn,
      reason: text,
      made: office.stamp("sue"),
    })
  }) == expected

  expect broken("cal", office => {
    add_reply(edit office)
    office.edit_deadline("reply", it => if id == "c" { it.title = text } else { it.source = text })
  }) == expected

  expect broken_after(add_reply, "cal", office => office.withdraw_reply(office.stamp("cal"), text))
    == expected
}

test "text that shows nothing stops no change if it was saved already" {
  unseen: Title = "\u{200b}"
  expect broken_after(
    office => {
      office.edit_event("letter", event => event.title = unseen)
      office.edit_statement("first", first => {
        first.report.source = unseen
        first.decisions[0].reason = unseen
      })
    },
    "sue",
    office => {
      office.rename("letter", "sue")
      office.move("first", :withdrawn, "sue")
    },
  ) == "none"
}
