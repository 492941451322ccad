// Who may do what. Anyone can make an account, but it sees nothing until it's given a role.
import error
import server/http { SignedIn, Staff }
import server/saved_state { Tx }
import ./permits { Issue, Permit, Person, Signature, Step }
import ./shifts
import ./state { admin_rank, Role, State }

// Everyone who works on the platform may see the whole board.
pub fn check_reader(state: State, caller: SignedIn<Text>) {
  if caller.role < admin_rank and not state.roles.has(caller.id) {
    fail error.forbidden("You haven't been given a role.", code: "no_role")
  }
}

pub type Action =
  | plan
  | operate
  | give_back
  | issue
  | lead
  | cancel
  | stop
  | report
  | clear
  | transfer

pub table action_for(step: Step) -> Action {
  :set(_) or :verify(_) => :operate
  :issue(_)             => :issue
  :accept or :finish    => :lead
  :cancel               => :cancel
  :stop(_)              => :stop
}

table may(role: Role, action: Action) -> Bool {
  :planner        | :plan or :cancel                => true
  :operator       | :operate or :give_back          => true
  :area_authority | :issue or :cancel or :give_back => true
  :crew_lead      | :lead                           => true
  :area_authority | :clear or :transfer             => true
  _               | :stop or :report                => true
  _               | _                               => false
}

// The caller's signature for an action, if their role allows it.
pub fn signature(state: State, tx: Tx, action: Action) -> Signature {
  if not (state.roles.get(tx.user_id) is some(role) and may(role, action)) {
    fail error.forbidden("Your role may not {action}.", code: "wrong_role")
  }

  callers_signature(tx)
}

// An admin needs no role to sign for one, or for a drawing.
pub fn admin_signature(_: Staff<Text>, tx: Tx) -> Signature { callers_signature(tx) }

fn callers_signature(tx: Tx) -> Signature {
  member = tx.members.get(tx.user_id) else panic("accounts are never removed")
  Signature(Person { id: tx.user_id, name: member.name }, tx.now)
}

// An operator may give back only their own.
pub fn may_end_any_take(state: State, tx: Tx) -> Bool {
  state.roles.get(tx.user_id) == :area_authority
}

pub fn crew_lead(state: State, tx: Tx, name: Str) -> Person {
  if tx.members.any_by_name(name) is some(member) and state.roles.get(member.id) == :crew_lead {
    return Person { id: member.id, name: member.name }
  }

  fail error.new(422, "No crew lead has that name.", code: "unknown_crew_lead")
}

// Who makes a change, and when.
pub data Signer { id: Text, role: Role?, now: Moment }

pub fn Signer.signs(self, signature: Signature, role: Role) -> Bool {
  @role == role
    and signature.by.id == @id
    and signature.at == @now
    and signature.shift == shifts.at(@now)
}

pub fn Signer.signs_in_any_role(self, signature: Signature) -> Bool {
  @role is some(role) and @signs(signature, role)
}

// Whether each signature that a change puts on a permit is this person's, and theirs to give. It's
// a rule for every route, so it names the roles itself, and doesn't ask `may`.
pub fn Signer.signs_changes(self, before: Permit?, after: Permit) -> Bool {
  is_planned = before?.planned == after.planned or @signs(after.planned, :planner)
  are_valves_signed = after.settings.all((tag, setting) => {
    earlier = if before is some(permit) { permit.settings.get(tag) } else { none }
    earlier == setting or match setting.verified {
      some(verified) => earlier?.set == setting.set and @signs(verified, :operator)
      none => @signs(setting.set, :operator)
    }
  })

  is_issued = before?.issue == after.issue or match after.issue {
    some(issue) if issue.accepted is some(accepted) =>
      before?.issue == Issue { ..issue, accepted: none } and @signs(accepted, :crew_lead)
    some(issue) => @signs(issue.issued, :area_authority)
    none => after.stopped is some(stop) and @signs_in_any_role(stop.signature)
  }

  is_stopped = before?.stopped == after.stopped or match after.stopped {
    some(stop) => @signs_in_any_role(stop.signature)
    none => after.issue is some(issue) and @signs(issue.issued, :area_authority)
  }

  is_ended = before?.ended == after.ended or match after.ended {
    some(ended) if after.transferred_to is not none => @signs(ended, :area_authority)
    some(ended) if after.has_work_begun => @signs(ended, :crew_lead)
    some(ended) => @signs(ended, :planner) or @signs(ended, :area_authority)
    none => false
  }

  is_planned and are_valves_signed and is_issued and is_stopped and is_ended
}
