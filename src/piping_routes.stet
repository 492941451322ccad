// Loading and reading the piping.
import error
import server/http { Request, Response, SignedIn, Staff }
import server/verbs { Verbs }
import ./access
import ./logbook { Entry }
import ./piping { Piping }
import ./state { database }
import ./writes

pub fn add_routes(edit router: http.Router<Text>) {
  router.read("GET /piping", show)

  // Each live permit and open vent is traced again, which takes about 7 s at the limits.
  router.with(http.Options { max_body: 16 << 20, cpu: 60s, time_limit: 5m }, group => {
    // allow(mass-assignment): the admin supplies the whole drawing.
    group.write("PUT /piping", load)
  })
}

fn show(caller: SignedIn<Text>, request: Request) -> Piping {
  database.read(request, state => {
    access.check_reader(state, caller)
    error.found(state.board.piping())
  })
}

fn load(admin: Staff<Text>, request: Request, piping: Piping) -> Response {
  writes.write(request, admin, :routine, (state, tx) => {
    state.board.replace_piping(piping)
    Entry { event: :piping, signature: access.admin_signature(admin, tx) }
  })
}
