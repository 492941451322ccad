// A valve that's reported as failed stops the work behind it, and can't be relied on again until
// it's cleared. Neither a report nor a clear changes what's held or taken.
part of board

pub data Failure { reason: Reason, reported: Signature }

pub data FailedValve is Json {
  tag: Tag,
  reason: Text,
  by: Text,
  at: Moment,
  permits: List<Text>,    // The live ones that list it, oldest first.
  call_back: List<Text>,  // The operators who may be on the way to open something behind it.
}

// The plan's failed valves, in order of tag.
pub fn Board.failed_in(self, plan: Plan) -> List<Tag> {
  claim every tag: Tag {
    result.has(tag) == (plan.tags().has(tag) and @has_failed(tag))
  }

  Set.of(plan.tags().filter(tag => @failures.has(tag))).keys().sorted()
}

// Marks a valve as failed, and returns the ids of the live permits that list it.
pub fn Board.report_failure(edit self, tag: Tag, failure: Failure) -> List<Text> {
  claim succeeds == ((old @drawings).row(piping_key) is some(piping) and piping.has_tag(tag))
  claim if succeeds { @failures.row(tag) == failure and @is_unsigned(tag) }
  claim @needs_the_same_valves(old self)
  claim if (old self).is_valid() { @is_valid() and @may_follow(old self) }

  // It only takes valves' signatures away, so it records no move.
  claim every id: Text {
    if @permits.row(id) is some(permit) {
      (old @permits).row(id) is some(earlier)
        and permit.settings.all((other, setting) => earlier.settings.get(other) == setting)
    }
  }

  if @drawings.read(piping_key, piping => piping.tags().has(tag)) != true {
    fail Refusal.no_such_valve
  }

  stop = Stop { signature: failure.reported, reason: failure.reason, tag }
  affected = @relying_on(tag)
  @withdraw(affected, tag, stop)
  @failures.put(tag, failure)
  affected
}

fn Board.withdraw(edit self, ids: [Text], tag: Tag, stop: Stop) {
  proved require piping.all_differ(ids)

  claim @has_withdrawn(old self, ids, tag, stop)

  for id in ids {
    is_found = @permits.update(id, permit => permit.lose_valve(tag, stop))
    if not is_found { panic("a permit is never dropped") }
  }
}

// Ends a failure, and returns the ids of the live permits that list the valve.
pub fn Board.clear_failure(edit self, tag: Tag) -> List<Text> {
  claim succeeds == (old self).has_failed(tag)
  claim not @has_failed(tag)
  claim identical(@permits, old @permits) and @needs_the_same_valves(old self)
  claim if (old self).is_valid() { @is_valid() and @may_follow(old self) }

  if not @failures.has(tag) { fail Refusal.not_failed }
  @failures.remove(tag)
  @relying_on(tag)
}

// A page of the failures, in order of tag.
pub fn Board.failed_valves(self, cursor: Str, limit: Int) -> store.Page<FailedValve> {
  openers = @openers_behind_failures()
  @failures.all().page(cursor, limit, (tag, failure) => FailedValve {
    tag,
    reason: failure.reason,
    by: failure.reported.by.name,
    at: failure.reported.at,
    permits: @relying_on(tag),
    call_back: if openers.get(tag) is some(names) { names.keys().sorted() } else { [] },
  })
}

// For each failed valve, who has something taken to open behind it. The valve may be closed by a
// permit that they're opening it for, or wait for it since another has ended.
fn Board.openers_behind_failures(self) -> Map<Tag, Set<Text>> {
  var openers = Map<Tag, Set<Text>>(), by_permit = Map<Text, Set<Text>>()
  for (opened, taken) in @takes.all().to_list() {
    if taken.move.position is not :open { continue }

    // A take outlasts its own permit, and serves every live one that opens the same thing.
    own = taken.move.permit else continue
    for id in [own] + @relying_on(opened) { by_permit.get_or_insert(id, Set()).add(taken.by.name) }

    waiting = @holds.read(opened, hold => @failed_among(hold.waiting.keys()))
      else panic("a taken valve is held")
    for tag in waiting { openers.get_or_insert(tag, Set()).add(taken.by.name) }
  }

  for id, names in by_permit {
    closed = @permits.read(id, permit => @failed_among(permit.plan.close))
      else panic("a permit is never dropped")
    for tag in closed { openers.get_or_insert(tag, Set()).add_all(names) }
  }

  openers
}

fn Board.failed_among(self, tags: [Tag]) -> List<Tag> { tags.filter(tag => @failures.has(tag)) }
