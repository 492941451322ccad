// Who may do what. Anyone can make an account, but it sees nothing until it's given a role.
import error
import server/http { SignedIn }
import server/saved_state { Tx }
import ./permits { Person, Signature }
import ./state { admin_rank, Role, State }

// Everyone who works on the platform may see the whole board.
pub fn check_reader(state: State, caller: SignedIn<Text>) {
  if caller.role < admin_rank and not state.roles.has(caller.id) {
    fail error.forbidden("You haven't been given a role.", code: "no_role")
  }
}

pub type Action = plan | operate | issue | lead | cancel

table may(role: Role, action: Action) -> Bool {
  :planner        | :plan or :cancel  => true
  :operator       | :operate          => true
  :area_authority | :issue or :cancel => true
  :crew_lead      | :lead             => true
  _               | _                 => false
}

// The caller's signature for an action, if their role allows it.
pub fn signature(state: State, tx: Tx, action: Action) -> Signature {
  if not (state.roles.get(tx.user_id) is some(role) and may(role, action)) {
    fail error.forbidden("Your role may not {action}.", code: "wrong_role")
  }

  member = tx.members.get(tx.user_id) else panic("accounts are never removed")
  Signature(Person { id: tx.user_id, name: member.name }, tx.now)
}

pub fn crew_lead(state: State, tx: Tx, name: Str) -> Person {
  if tx.members.any_by_name(name) is some(member) and state.roles.get(member.id) == :crew_lead {
    return Person { id: member.id, name: member.name }
  }

  fail error.new(422, "No crew lead has that name.", code: "unknown_crew_lead")
}
