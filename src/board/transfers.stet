// Moving a stopped permit's work behind another permit's barriers.
part of board

pub fn Board.transfer(edit self, transfer: Transfer, signature: Signature) {
  claim @holds_the_same_way(old self)
  claim if fails { identical(self, old self) }
  claim @lists_releases(old self, transfer.from)
  claim if (old self).is_valid() { @is_valid() and @may_follow(old self) }

  var permit = @permits.get(transfer.from) else fail Refusal.no_such_permit
  var successor = @permits.get(transfer.to) else fail Refusal.no_such_permit
  permit.transfer(edit successor, transfer, signature) catch refusal { fail Refusal.step(refusal) }
  @permits.put(transfer.to, successor)
  @end_permit(transfer.from, permit)
}

// A permit whose work has come to another.
pub data Inherited is Json { id: Text, title: Text }

// Oldest first, which is the order of their ids.
pub fn Board.inherited_by(self, id: Str) -> List<Inherited> {
  // Work isn't lost sight of, however many transfers it has been through.
  claim every from: Text {
    result.any(work => work.id == from)
      == (@permits.row(from)?.transferred_to is some(to)
        and (to == id or result.any(work => work.id == to)))
  }

  claim every work in result { @permits.row(work.id)?.title == work.title }

  @predecessors(id).sorted().map(from => {
    title = @permits.read(from, permit => permit.title) else panic("a permit is never dropped")
    Inherited { id: from, title }
  })
}

// The permits that were transferred to this one, or to one of those. None comes twice, since a
// permit is transferred only once, and only to one that's still live.
fn Board.predecessors(self, id: Str) -> List<Text> {
  claim every from: Text {
    result.has(from)
      == (@permits.row(from)?.transferred_to is some(to) and (to == id or result.has(to)))
  }

  var found = @transferred_to(id), done = 0
  while done < found.size {
    invariant every from: Text {
      found.has(from)
        == (@permits.row(from)?.transferred_to is some(to) and (to == id or found[..done].has(to)))
    }

    found.append(@transferred_to(found[done]))
    done += 1
  }

  found
}

fn Board.transferred_to(self, id: Str) -> List<Text> {
  claim every from: Text {
    result.has(from) == (@permits.row(from)?.transferred_to == id)
  }

  @permits.all_with_key(it => it.transferred_to, id).keys()
}
