// How stored rows are shown in replies.
import json { Json }
import server/members { Member }
import ./access { Role }
import ./state { Decision, Renaming, Report, Stamp, State, Statement, Status }
import ./timing { Timing }

pub data StampView is Json { by: Text, at: Moment }

pub fn stamp_view(stamp: Stamp) -> StampView { StampView { by: stamp.name, at: stamp.at } }

pub data DecisionView is Json { status: Status, reason: Text, by: Text, at: Moment }

// `text` says the same as `event` and `when`, in a sentence, with the titles as they were when it
// arrived.
pub data StatementView is Json {
  id: Text,
  text: Text,
  event: Text,
  when: Timing,
  source: Text,
  added: StampView,
  status: Status,
  contradicted: List<Text>,
  decisions: List<DecisionView>,
}

pub fn statement(state: State, case: Str, id: Str) -> StatementView {
  Statement { report, status, contradicted, decisions } = state.statement(case, id)
  StatementView {
    id,
    text: sentence(state, case, report),
    event: report.event,
    when: report.when,
    source: report.source,
    added: stamp_view(report.added),
    status,
    contradicted,
    decisions: decisions.map(it => decision(it)),
  }
}

pub fn decision(decision: Decision) -> DecisionView {
  Decision { status, reason, made } = decision
  DecisionView { status, reason, by: made.name, at: made.at }
}

pub fn chain(state: State, case: Str, ids: [Text]) -> List<StatementView> {
  ids.map(id => statement(state, case, id))
}

fn sentence(state: State, case: Str, report: Report) -> Text {
  subject = quoted_title(state, case, report.event, report.event_version)
  other = report.when.other_event().map(id => quoted_title(state, case, id, report.other_version))
  "{subject} was {report.when.describe(other else "")}."
}

fn quoted_title(state: State, case: Str, id: Str, version: Size) -> Text {
  event = state.events.get((case, id)) else panic("a statement's events are in its case")
  "“{event.title_at(version)}”"
}

// `was` is the title that the event had until then.
pub data RenamingView is Json { was: Text, by: Text, at: Moment }

pub fn renaming(renaming: Renaming) -> RenamingView {
  RenamingView { was: renaming.was, by: renaming.made.name, at: renaming.made.at }
}

pub data MemberView is Json { id: Text, name: Text, role: Role, has_joined: Bool, disabled: Bool }

pub fn member(member: Member) -> MemberView {
  Member { id, name, role, invited, disabled, .. } = member
  MemberView { id, name, role: Role.of_rank(role), has_joined: not invited, disabled }
}
