// How a statement is shown, alone or in a chain.
import json { Json }
import ./state { Stamp, State, Statement, Status }
import ./timing { Timing }

pub data StampView is Json { by: Text, at: Moment }

fn stamp_view(stamp: Stamp) -> StampView { StampView { by: stamp.name, at: stamp.at } }

pub data DecisionView is Json { status: Status, reason: Text, by: Text, at: Moment }

// `text` says the same as `event` and `when`, in a sentence.
pub data StatementView is Json {
  id: Text,
  text: Text,
  event: Text,
  when: Timing,
  source: Text,
  added: StampView,
  status: Status,
  contradicted: List<Text>,
  decisions: List<DecisionView>,
}

pub fn statement(state: State, case: Str, id: Str) -> StatementView {
  Statement { report, status, contradicted, decisions } = state.statement(case, id)
  other = report.when.other_event().map(event => quoted_title(state, case, event))
  StatementView {
    id,
    text: "{quoted_title(state, case, report.event)} was {report.when.describe(other else "")}.",
    event: report.event,
    when: report.when,
    source: report.source,
    added: stamp_view(report.added),
    status,
    contradicted,
    decisions: decisions.map(decision => DecisionView {
      status: decision.status,
      reason: decision.reason,
      by: decision.made.name,
      at: decision.made.at,
    }),
  }
}

pub fn chain(state: State, case: Str, ids: [Text]) -> List<StatementView> {
  ids.map(id => statement(state, case, id))
}

fn quoted_title(state: State, case: Str, event: Str) -> Text {
  "“{state.event(case, event).title}”"
}
