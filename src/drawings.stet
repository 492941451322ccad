// Loading a drawing while valves are held. Keeping those valves as they were isn't enough, since a
// new valve or source can still bring pressure round them.
part of board

// The live permits whose plans a drawing would make unsafe, and the vents that it would leave open
// to pressure.
pub data Exposed { permits: List<Text>, vents: List<Tag> }

pub fn Board.replace_piping(edit self, take piping: Piping) {
  claim if (old self).is_valid() { @is_valid() and @may_follow(old self) }

  flaws = piping.flaws()
  if not flaws.is_empty() { fail Refusal.invalid_piping(flaws) }
  if @piping() is some(earlier) {
    changed = piping.changed_since(earlier, @holds.all().keys())
    if not changed.is_empty() { fail Refusal.piping_in_use(changed) }

    survey = Survey(piping)
    (permits, vents) = (@unsafe_permits(survey), @exposed_vents(earlier, survey))
    if not permits.is_empty() or not vents.is_empty() {
      fail Refusal.piping_exposes(Exposed { permits, vents })
    }
  }

  @drawings.put(piping_key, piping)
}

fn Board.unsafe_permits(self, survey: Survey) -> List<Text> {
  @permits.all_with_key(it => it.live, live_key).keys().filter(id => {
    @permits.read(id, permit => permit.plan.problems_in(survey).is_empty()) == false
  })
}

// An ended permit's vent may still be open, with only the valves that were left closed for it to
// keep pressure away, unless a live permit has taken over.
fn Board.exposed_vents(self, earlier: Piping, survey: Survey) -> List<Tag> {
  network = Network(earlier.valves, earlier.sources)
  exposed = survey.piping.vents.filter(vent => {
    @permits.count_by(it => it.shields, vent.tag) == 0
      and @holds.read(vent.tag, hold => hold.position) == :open
      and @reaches(survey.network, vent)
      and not @reaches(network, vent)
  })

  exposed.map(vent => vent.tag).sorted()
}

// Whether pressure has a path to the vent that crosses none of the valves left closed for it.
fn Board.reaches(self, network: Network, vent: Vent) -> Bool {
  closed = @holds.read(vent.tag, hold => hold.behind.keys()) else []
  network.follow(closed, at_most: 1).reaches(vent.section)
}
