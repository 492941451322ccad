// Signing up, logging in and being given a role. Everyone chooses their own password, so that an
// admin can't sign in their name. Accounts aren't deleted, since permits bear their names.
import error
import json { Json }
import server/http { Anyone, NoLimit, Request, Response, SignedIn, Staff }
import server/members
import server/verbs { Verbs }
import ./access
import ./logbook { Entry }
import ./permits { Person }
import ./state { database, Role }
import ./writes

pub fn add_routes(edit router: http.Router<Text>) {
  router.write("POST /logout", log_out)
  router.write("PUT /people/:name/role", set_role)

  // These hash a password, so they get a longer time limit.
  router.with(members.slow, group => {
    group.write("POST /join", join)
    group.write("POST /login", log_in)
  })
}

// server/members limits the rate of these two itself.
fn join(_: Anyone<NoLimit>, request: Request) -> Response {
  writes.check_room()
  members.sign_up_by_name(request, database)
}

fn log_in(_: Anyone<NoLimit>, request: Request) -> Response {
  members.log_in_by_name(request, database)
}

fn log_out(caller: SignedIn<Text>, request: Request) -> Response {
  members.log_out(request, caller, database)
}

// The field has to be sent, and null takes the role away.
data NewRole is Json { role: Role?? }

// It's urgent, since a stolen account could otherwise use up what's kept for stops and reports.
fn set_role(admin: Staff<Text>, request: Request, name: Str, body: NewRole) -> Response {
  new_role = error.check_field("role", body.role, "is needed")
  writes.write(request, admin, :urgent, (state, tx) => {
    member = error.found(tx.members.any_by_name(name))
    match new_role {
      some(role) => state.roles.put(member.id, role)
      none => state.roles.remove(member.id)
    }

    tx.withhold_stored_responses(member.id)
    Entry {
      event: :role(Person { id: member.id, name: member.name }, new_role),
      signature: access.admin_signature(admin, tx),
    }
  })
}
