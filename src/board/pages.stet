// The permits and the held valves, a page at a time.
part of board

pub data Summary is Json { id: Text, title: Text, status: Status }

// A page of the permits, newest first.
pub fn Board.list_permits(
  self,
  only_live: Bool,
  cursor: Str,
  limit: Int,
  now: Moment,
) -> store.Page<Summary> {
  if only_live {
    live = @permits.all_with_key(it => it.live, live_key)
    live.reversed().page(cursor, limit, (id, permit) => summary(id, permit, now))
  } else {
    @permits.all().reversed().page(cursor, limit, (id, permit) => summary(id, permit, now))
  }
}

fn summary(id: Str, permit: Permit, now: Moment) -> Summary {
  Summary { id, title: permit.title, status: permit.status(now) }
}

// A page of the held valves, with the open ones first, since the closed ones wait for those. If
// `released` is given, only those that match it.
pub fn Board.held_valves(self, released: Bool?, cursor: Str, limit: Int) -> store.Page<HeldValve> {
  claim every valve in result.items {
    valve.is_released == @has_released(valve.tag)
      and (released is none or released == valve.is_released)
  }

  @holds.all_by(it => it.open_first).page(cursor, limit, (tag, _) => @wanted_valve(tag, released))
}

fn Board.wanted_valve(self, tag: Tag, released: Bool?) -> HeldValve? {
  claim if result is some(valve) {
    valve.is_released == @has_released(valve.tag)
      and (released is none or released == valve.is_released)
  }

  if released is none or released == not @is_needed(tag) { @held_valve(tag) } else { none }
}
