// What the tests of the board's parts share.
import ./samples { isolating_steps, person, platform, signed }

// This isolates both separators as one, so it needs nothing closed on the crossover.
fn both_separators() -> Plan {
  close: List<Tag> = [
    "V-101", "V-102", "V-103", "V-104", "V-106", "V-201", "V-202", "V-203", "V-204",
  ]
  Plan { work: ["separator_b"], close, open: ["D-202"] }
}

// The example platform, with a vented section that's joined to nothing.
fn with_spare() -> Piping {
  var drawing = platform()
  drawing.sections.push("spare")
  drawing.vents.push(Vent { tag: "D-401", section: "spare" })
  drawing
}

fn board_with(plans: [(Str, Plan)]) -> Board {
  var board = Board()
  board.replace_piping(platform())
  for (id, plan) in plans { board.submit(id, plan) }
  board
}

fn Board.submit(edit self, id: Str, plan: Plan) {
  @add_permit(id, Permit("work", plan, signed("pia")))
}

fn Board.plan(self, id: Str) -> Plan { (@permit(id) else panic("no such permit")).plan }

fn Board.isolate(edit self, id: Str) {
  for (step, name) in isolating_steps(@plan(id)) {
    if step is :set(seen) { _ = @take_valve(seen.tag, id, person(name)) }
    @sign_step(id, step, signed(name))
  }
}

fn Board.take_and_restore(edit self, tag: Tag, position: Position) {
  expect @take_valve(tag, none, person("ola")).position == position
  @restore(tag, position, person("ola"))
}

fn Board.list(self, id: Str) -> Restoration { @restoration(id) else panic("no such permit") }

fn Board.safe_tags(self, id: Str) -> List<Tag> { @list(id).safe_to_restore.map(valve => valve.tag) }

// Ends a permit, and returns the valves that are then safe to restore.
fn Board.end(edit self, id: Str) -> List<Tag> {
  @sign_step(id, :cancel, signed("pia"))
  @safe_tags(id)
}

fn Board.report(edit self, tag: Tag) -> List<Text> {
  @report_failure(tag, Failure { reason: "Leaking", reported: signed("vera") })
}
