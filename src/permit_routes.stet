// Checking a plan.
import error
import json { Json }
import server/http { Request, SignedIn }
import server/verbs { Verbs }
import ./access
import ./plans { Plan, Problem }
import ./state { database }

pub fn add_routes(edit router: http.Router<Text>) { router.read("POST /plans/check", check_plan) }

data Verdict is Json { is_acceptable: Bool, problems: List<Problem> }

// This saves nothing, so a planner can try a plan as often as they like.
fn check_plan(caller: SignedIn<Text>, request: Request, plan: Plan) -> Verdict {
  database.read(request, state => {
    access.check_reader(state, caller)
    piping =
      state.board.piping() else fail error.conflict("No piping has been loaded.", "no_piping")
    problems = plan.problems(piping)
    Verdict { is_acceptable: problems.is_empty(), problems }
  })
}
