// What keeps each held valve from being restored, and how that's shown.
part of board

// A held valve, and what keeps it from being restored.
pub data HeldValve {
  tag: Tag,
  held: Position,
  normal: Position,
  is_released: Bool,
  is_failed: Bool,
  taken_by: Text?,
  permits: List<Text>,  // The live permits that rely on it.

  // The open valves that have to be restored before it: the first few by tag, and how many in all.
  waits_for: List<Tag>,
  waits_for_count: Size,
} where waits_for.size <= max_shown_waits

pub HeldValve is Json { writes_null = true }

// A valve may wait for nearly every vent in the drawing, and a reply may have thousands of valves.
const max_shown_waits = 200

// The ids of the live permits that list this valve.
fn Board.relying_on(self, tag: Tag) -> List<Text> {
  claim every id: Text {
    result.has(id) == (@permits.row(id) is some(permit) and relies_on(permit, tag))
  }

  claim piping.all_differ(result)

  @permits.all_with_key(it => it.relies_on, tag).keys()
}

fn Board.is_relied_on(self, tag: Tag) -> Bool {
  claim result == not @is_free(tag)

  @permits.count_by(it => it.relies_on, tag) > 0
}

// The open valves that this one waits for.
fn Board.awaited_by(self, tag: Tag) -> List<Tag> {
  claim every opened: Tag { result.has(opened) == @waits_for(tag, opened) }

  @holds.all_with_key(it => it.waiting, tag).keys()
}

// The closed valves that wait for any of these.
fn Board.waiting_for(self, tags: [Tag]) -> List<Tag> {
  claim every tag: Tag { result.has(tag) == @waits_for_any(tag, tags) }

  var waiting = Set<Tag>()
  for done, tag in tags {
    invariant every other: Tag { waiting.has(other) == @waits_for_any(other, tags[..done]) }

    if @holds.get(tag) is some(hold) { waiting.add_all(hold.waiting) }
  }

  waiting.keys()
}

// Whether a live permit relies on this valve, or on one that it waits for. A held valve is released
// once none does.
fn Board.is_needed(self, tag: Tag) -> Bool {
  claim result == not @is_unneeded(tag)

  @is_relied_on(tag) or @awaited_by(tag).any(opened => @is_relied_on(opened))
}

pub fn Board.held_valve(self, tag: Tag) -> HeldValve? {
  claim (result is none) == (@holds.row(tag) is none)
  claim if result is some(valve) {
    valve.tag == tag
      and valve.held == @holds.row(tag)?.position
      and valve.normal == @holds.row(tag)?.normal
      and valve.is_released == @has_released(tag)
      and valve.is_failed == @has_failed(tag)
      and valve.taken_by == @takes.row(tag)?.by.name
  }

  // It shows all that the valve waits for, or else 200 of them.
  claim if result is some(valve) {
    valve.waits_for.size == min(valve.waits_for_count, 200)
      and (every opened in valve.waits_for { @waits_for(tag, opened) })
      and (valve.waits_for_count > 200
        or every opened: Tag { valve.waits_for.has(opened) == @waits_for(tag, opened) })
  }

  (held, normal) = try @holds.read(tag, hold => (hold.position, hold.normal))
  awaited = @awaited_by(tag)  // It may be long, and calling `is_needed` would read it again.
  HeldValve {
    tag,
    held,
    normal,
    is_released: not @is_relied_on(tag) and not awaited.any(opened => @is_relied_on(opened)),
    is_failed: @failures.has(tag),
    taken_by: @takes.get(tag)?.by.name,
    permits: @relying_on(tag),
    waits_for: awaited.first_items(max_shown_waits),
    waits_for_count: awaited.size,
  }
}
