// What clients send and are shown. These aren't the stored types, so either can change alone.
import json { Json }
import ./board { Board, Inherited, Restoration }
import ./permits { Issue, Permit, Reason, Signature, Status, Stop }
import ./piping { Position, Tag }
import ./plans { Plan }

pub type PageSize = Int where 1 <= it <= 500

// An operator says what they see, so that the service can catch a valve that's the wrong way.
pub data Seen is Json { position: Position }

pub data Why is Json { reason: Reason }

// What an operator who has taken a valve is to do with it.
pub data Instruction is Json { tag: Tag, position: Position }

pub data Signed is Json { by: Text, at: Moment }

pub fn signed(signature: Signature) -> Signed { Signed { by: signature.by.name, at: signature.at } }

data ValveView { tag: Tag, position: Position, set: Signed?, verified: Signed? }

data IssueView { issued: Signed, crew_lead: Text, shift_ends: Moment, accepted: Signed? }

data StopView { by: Text, at: Moment, reason: Text, tag: Tag? }

pub data PermitView is Json {
  id: Text,
  title: Text,
  status: Status,
  plan: Plan,
  planned: Signed,
  valves: List<ValveView>,
  issue: IssueView?,
  stopped: StopView?,
  ended: Signed?,
  inherited: List<Inherited>,
  transferred_to: Text?,
  restoration: Restoration? = none,  // Only in the reply to a write, once the permit has ended.
}

pub fn permit_view(board: Board, id: Str, permit: Permit, now: Moment) -> PermitView {
  claim result.status == permit.status(now)
  claim result.valves.map(valve => valve.tag) == permit.plan.close + permit.plan.open
  claim every valve in result.valves { permit.plan.demands(valve.tag, valve.position) }
  claim if result.status is :isolated | :issued | :working | :suspended {
    every valve in result.valves { valve.set is not none and valve.verified is not none }
  }

  valves = permit.plan.tags().map(tag => {
    setting = permit.settings.get(tag)
    ValveView {
      tag,
      position: permit.plan.position_of(tag),
      set: (setting?.set).map(signed),
      verified: (setting?.verified).map(signed),
    }
  })

  PermitView {
    id,
    title: permit.title,
    status: permit.status(now),
    plan: permit.plan,
    planned: signed(permit.planned),
    valves,
    issue: permit.issue.map(issue_view),
    stopped: if permit.is_live() { permit.stopped.map(stop_view) } else { none },
    ended: permit.ended.map(signed),
    inherited: board.inherited_by(id),
    transferred_to: permit.transferred_to,
  }
}

fn issue_view(issue: Issue) -> IssueView {
  IssueView {
    issued: signed(issue.issued),
    crew_lead: issue.crew_lead.name,
    shift_ends: issue.issued.shift.ends,
    accepted: issue.accepted.map(signed),
  }
}

fn stop_view(stop: Stop) -> StopView {
  StopView { by: stop.signature.by.name, at: stop.signature.at, reason: stop.reason, tag: stop.tag }
}
