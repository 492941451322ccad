// Loading a drawing while valves are held. Keeping those valves as they were isn't enough, since a
// new valve or source can still bring pressure round them.
part of board

// The live permits whose plans a drawing would make unsafe, and the vents that it would leave open
// to pressure.
pub data Exposed { permits: List<Text>, vents: List<Tag> }

// The drawing has each held valve as it was, and exposes no live permit and no vent.
spec fn Board.has_room_for_drawing(self, piping: Piping) -> Bool {
  if @drawings.row(piping_key) is some(earlier) {
    (every tag: Tag { @holds.row(tag) is none or piping.keeps(earlier, tag) })
      and @suits_live_permits(piping)
      and every vent in piping.vents { not @exposes(earlier, piping, vent) }
  }
}

spec fn Board.suits_live_permits(self, piping: Piping) -> Bool {
  every id: Text {
    if @permits.row(id) is some(permit) and permit.is_live() { permit.plan.is_sound(piping) }
  }
}

// An ended permit's vent may still be open, with only the valves that wait for it to
// keep pressure away, unless a live permit has taken over.
spec fn Board.exposes(self, earlier: Piping, piping: Piping, vent: Vent) -> Bool {
  @holds.row(vent.tag)?.position == :open
    and not @is_shielded(vent.tag)
    and @shuts_in(earlier.valves, earlier.sources, vent)
    and not @shuts_in(piping.valves, piping.sources, vent)
}

pub fn Board.replace_piping(edit self, take piping: Piping) {
  claim succeeds == (piping.is_flawless() and (old self).has_room_for_drawing(piping))

  // It changes no permit, signature, take, failure or held valve.
  claim identical(self, Board { ..old self, drawings: @drawings })
  claim if succeeds { @drawings.row(piping_key) == piping } else { identical(self, old self) }
  claim if (old self).is_valid() { @is_valid() and @may_follow(old self) }

  flaws = piping.flaws()
  if not flaws.is_empty() { fail Refusal.invalid_piping(flaws) }
  if @piping() is some(earlier) {
    changed = piping.changed_since(earlier, @holds.all().keys())
    if not changed.is_empty() { fail Refusal.piping_in_use(changed) }

    survey = Survey(piping)
    (permits, vents) = (@unsafe_permits(survey), @exposed_vents(earlier, survey))
    if not permits.is_empty() or not vents.is_empty() {
      fail Refusal.piping_exposes(Exposed { permits, vents })
    }
  }

  @drawings.put(piping_key, piping)
  proof if (old self).is_valid() { new_drawing_keeps_rules(old self, self, old piping) }
}

fn Board.unsafe_permits(self, survey: Survey) -> List<Text> {
  claim result.is_empty() == @suits_live_permits(survey.piping)

  @permits.all_with_key(it => it.live, live_key).keys().filter(id => {
    @permits.read(id, permit => permit.plan.problems_in(survey).is_empty()) == false
  })
}

fn Board.exposed_vents(self, earlier: Piping, survey: Survey) -> List<Tag> {
  claim result.is_empty()
    == every vent in survey.piping.vents { not @exposes(earlier, survey.piping, vent) }

  network = Network(earlier.valves, earlier.sources)
  exposed = survey.piping.vents.filter(vent => {
    @is_left_open(vent.tag) and @reaches(survey.network, vent) and not @reaches(network, vent)
  })

  exposed.map(vent => vent.tag).sorted()
}

fn Board.is_left_open(self, tag: Tag) -> Bool {
  claim result == (@holds.row(tag)?.position == :open and not @is_shielded(tag))

  @holds.read(tag, hold => hold.position) == :open and @permits.count_by(it => it.shields, tag) == 0
}

// Whether pressure has a path to the vent that crosses none of the valves that wait for it.
fn Board.reaches(self, network: Network, vent: Vent) -> Bool {
  claim result == not @shuts_in(network.valves, network.sources, vent)

  closed = @holds.read(vent.tag, hold => hold.waiting.keys()) else panic("an open vent is held")
  proof shut_in_by(self, network, closed, vent)
  network.follow(closed, at_most: 1).reaches(vent.section)
}
