// Cases, and their rule.
part of state

// One constituent's matter, which has one chronology.
pub data Case { title: Title, opened: Stamp }

// Fails with 404 if there's no such case.
pub fn State.case(self, id: Str) -> Case { error.found(@cases.get(id)) }

// Fails with 404 if it doesn't.
pub fn State.check_case_exists(self, id: Str) { _ = @case(id) }

fn case_rules(before: State, after: State, edit tx: Tx) {
  State { cases, .. } = after

  cases_stay = cases.all_changes(before.cases, (_, was, now) => {
    now is some(case)
      and if was is some(earlier) { case.opened == earlier.opened } else { case.opened.is_of(tx) }
  })

  kept_cases_stay =
    tx.keeps_rule("a case is signed by whoever opened it, and never removed", cases_stay)
  proved require kept_cases_stay
}
