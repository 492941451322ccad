// Who may do what. Anyone can make an account, but it sees nothing until it's given a role.
import error
import server/http { SignedIn }
import ./state { admin_rank, State }

// Everyone who works on the platform may see the whole board.
pub fn check_reader(state: State, caller: SignedIn<Text>) {
  if caller.role < admin_rank and not state.roles.has(caller.id) {
    fail error.forbidden("You haven't been given a role.", code: "no_role")
  }
}
