// Moving a stopped permit's work behind another permit's barriers.
part of board

pub fn Board.transfer(edit self, transfer: Transfer, signature: Signature) {
  claim @holds_the_same_way(old self)
  claim if fails { identical(self, old self) }

  // Every valve that it releases is on the old permit's list, whoever closed it.
  claim every tag: Tag {
    if @has_released(tag) and not (old self).has_released(tag) {
      @permits.row(transfer.from) is some(after)
        and any valve in @restoration(after.plan).safe_to_restore { valve.tag == tag }
    }
  }

  claim if (old self).is_valid() { @is_valid() and @may_follow(old self) }

  var permit = @permits.get(transfer.from) else fail Refusal.no_such_permit
  var successor = @permits.get(transfer.to) else fail Refusal.no_such_permit
  permit.transfer(edit successor, transfer, signature) catch refusal { fail Refusal.step(refusal) }
  @permits.put(transfer.to, successor)
  @permits.put(transfer.from, permit)
  if permit.has_ever_had_barriers() { @leave_barriers(permit.plan) }
}
