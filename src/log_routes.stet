// Reading the logbook.
import json { Json }
import server/http { Request, SignedIn }
import server/verbs { Verbs }
import ./access
import ./logbook { Entry }
import ./piping { Position, Tag }
import ./state { database, Role }
import ./views { PageSize }

pub fn add_routes(edit router: http.Router<Text>) { router.read("GET /log", list) }

data Wanted is http.Query { permit: Text? = none, from: Text = "", limit: PageSize = 100 }

data Line {
  event: Text,
  by: Text,
  at: Moment,
  permit: Text?,
  tag: Tag? = none,
  position: Position? = none,
  crew_lead: Text? = none,
  person: Text? = none,
  role: Role?? = none,  // It's null for one that was taken away.
  to: Text? = none,
  reason: Text? = none,
}

data Lines is Json { entries: List<Line>, next: Text? }

fn list(caller: SignedIn<Text>, request: Request, wanted: Wanted) -> Lines {
  database.read(request, state => {
    access.check_reader(state, caller)
    page = match wanted.permit {
      some(id) => state.log
        .all_with_key(it => it.permit, id)
        .page(wanted.from, wanted.limit, (_, entry) => line(entry))
      none => state.log.all().page(wanted.from, wanted.limit, (_, entry) => line(entry))
    }

    Lines { entries: page.items, next: page.next }
  })
}

fn line(entry: Entry) -> Line {
  base = Line {
    event: "",
    by: entry.signature.by.name,
    at: entry.signature.at,
    permit: entry.event.permit(),
  }

  match entry.event {
    :submit(_) => Line { ..base, event: "submit" }
    :step(_, :set(seen)) => Line { ..base, event: "set", tag: seen.tag, position: seen.position }
    :step(_, :verify(seen)) => Line {
      ..base,
      event: "verify",
      tag: seen.tag,
      position: seen.position,
    }
    :step(_, :issue(lead)) => Line { ..base, event: "issue", crew_lead: lead.name }
    :step(_, :accept) => Line { ..base, event: "accept" }
    :step(_, :finish) => Line { ..base, event: "finish" }
    :step(_, :cancel) => Line { ..base, event: "cancel" }
    :step(_, :stop(reason)) => Line { ..base, event: "stop", reason }
    :restore(seen) => Line { ..base, event: "restore", tag: seen.tag, position: seen.position }
    :role(person, role) => Line { ..base, event: "role", person: person.name, role: some(role) }
    :piping => Line { ..base, event: "piping" }
    :take_valve(tag, move) => Line { ..base, event: "take", tag, position: move.position }
    :give_back(tag, move) => Line { ..base, event: "give_back", tag, position: move.position }
    :report(tag, reason, _) => Line { ..base, event: "report", tag, reason }
    :clear(tag, reason, _) => Line { ..base, event: "clear", tag, reason }
    :transfer(moved) => Line { ..base, event: "transfer", to: moved.to, reason: moved.reason }
  }
}
