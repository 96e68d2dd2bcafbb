// These break each rule in cases.stet, with the helpers in ../state.tests.

test "a case is signed by whoever opened it, and never removed" {
  rule = "a case is signed by whoever opened it, and never removed"
  (member, how, id) = (each("cal", "sue", ""), each(Forgery.all), each("c", "new"))
  expect broken(member, office => office.state.cases.remove("c")) == rule
  expect broken(member, office => {
    office.state.cases.put(id, Case { title: "Other", opened: office.stamp("cal").forged(how) })
  }) == unless(how is :honest and (member == "cal" or id == "c"), rule)
}
