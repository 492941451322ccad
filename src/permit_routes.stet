// Checking a plan, asking for a permit, and reading permits.
import error
import json { Json }
import server/http { Request, Response, SignedIn }
import server/verbs { Verbs }
import ./access
import ./board { HeldValve, Restoration, Summary }
import ./logbook { Entry }
import ./permits { Permit, Title }
import ./piping { Tag }
import ./plans { Plan, Problem }
import ./refusals
import ./state { database }
import ./views { PageSize, PermitView, permit_view }
import ./writes

pub fn add_routes(edit router: http.Router<Text>) {
  router.read("POST /plans/check", check_plan)
  router.write("POST /permits", submit)
  router.read("GET /permits", list)
  router.read("GET /permits/:id", show)
  router.read("GET /permits/:id/restoration", show_restoration)
}

data Verdict is Json {
  is_acceptable: Bool,
  problems: List<Problem>,
  conflicts: List<HeldValve>,
  failed: List<Tag>,
}

// This saves nothing, so a planner can try a plan as often as they like.
fn check_plan(caller: SignedIn<Text>, request: Request, plan: Plan) -> Response {
  database.read(request, state => {
    access.check_reader(state, caller)
    piping = state.board.piping() else return refusals.response_to(:no_piping)
    (problems, conflicts) = (plan.problems(piping), state.board.conflicts(plan))
    failed = state.board.failed_in(plan)
    is_acceptable = problems.is_empty() and conflicts.is_empty() and failed.is_empty()
    http.json_of(200, Verdict { is_acceptable, problems, conflicts, failed })
  })
}

data Application is Json { title: Title, plan: Plan }

fn submit(caller: SignedIn<Text>, request: Request, application: Application) -> Response {
  writes.write_permit(request, caller, :routine, (state, tx) => {
    signature = access.signature(state, tx, :plan)
    id = tx.new_id()
    state.board.add_permit(id, Permit(application.title, application.plan, signature))
    Entry { event: :submit(id), signature }
  })
}

data Wanted is http.Query { only_live: Bool = false, from: Text = "", limit: PageSize = 100 }
data Permits is Json { permits: List<Summary>, next: Text? }

fn list(caller: SignedIn<Text>, request: Request, wanted: Wanted) -> Permits {
  now = Clock.now()
  database.read(request, state => {
    access.check_reader(state, caller)
    page = state.board.list_permits(wanted.only_live, wanted.from, wanted.limit, now)
    Permits { permits: page.items, next: page.next }
  })
}

fn show(caller: SignedIn<Text>, request: Request, id: Str) -> PermitView {
  now = Clock.now()
  database.read(request, state => {
    access.check_reader(state, caller)
    permit_view(state.board, id, error.found(state.board.permit(id)), now)
  })
}

fn show_restoration(caller: SignedIn<Text>, request: Request, id: Str) -> Restoration {
  database.read(request, state => {
    access.check_reader(state, caller)
    error.found(state.board.restoration(id))
  })
}
