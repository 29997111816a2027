// The calls that add, remove and replace holders.

part of handles

// Adds a holder, who starts with no handles.
pub fn HandleTable.add_holder(edit self) -> Holder<T> {
  claim every other: Holder<T> {
    @has_holder(other) == (other == result or (old self).has_holder(other))
  }

  claim not (old self).has_holder(result)
  claim every other: Handle<T> { @reaches(other) == (old self).reaches(other) }

  @directory.add_holder()
}

// Closes all of a holder's handles and forgets the holder, as when a plug-in is unloaded. As with
// any close, the copies that it gave to others keep working. Hands back the values that nobody can
// reach any more.
pub fn HandleTable.remove_holder(edit self, holder: Holder<T>) -> List<T> fails Refusal {
  claim fails == not (old self).has_holder(holder)
  claim if fails refusal { refusal is :unknown_holder }
  claim if succeeds { @balances(old self, came_in: [], went_out: result) }
  claim every other: Holder<T> {
    @has_holder(other) == (other != holder and (old self).has_holder(other))
  }

  claim every other: Handle<T> {
    @reaches(other) == if other.owner() == holder { none } else { (old self).reaches(other) }
  }

  if not @has_holder(holder) { fail :unknown_holder }
  handed_back = @remove_all(@directory.ids_of(holder))
  prove every id: Id {
    if @directory.handle_of(id) is some(handle) { handle.owner() != holder }
  }

  proof directory.holds_nothing(@directory, holder)
  @directory.remove_holder(holder)
  handed_back
}

// Removes a holder and leaves its handles to an heir, as when a plug-in is upgraded. Each one moves
// as by `transfer`, in the order that the holder got them. So one that lacks the right to transfer
// isn't inherited. It's closed as by `remove_holder`, and the answer names it in `closed`.
pub fn HandleTable.replace_holder(edit self, holder: Holder<T>, heir: Holder<T>) -> Succession<T>
    fails Refusal {
  spec last = (old @directory).last_number(heir)

  claim succeeds
    == ((old self).has_holder(holder) and (old self).has_holder(heir) and heir != holder)
  claim if fails refusal { refusal is :unknown_holder }
  claim if succeeds {
    @balances(old self, came_in: [], went_out: result.handed_back)
  }

  claim if succeeds {
    every other: Holder<T> {
      @has_holder(other) == (other != holder and (old self).has_holder(other))
    }
  }

  // The answer names each handle that could be transferred, once and in order, and nothing else.
  claim if succeeds {
    every handle: Handle<T> {
      ((old self).has(holder, handle) and (old self).allows(handle, :transfer))
        == any pair in result.inherited { pair.was == handle }
    }
  }

  claim if succeeds {
    every at in 1..result.inherited.size {
      result.inherited[at - 1].was.number < result.inherited[at].was.number
    }
  }

  // No handle goes without the host being told. Each of the holder's that isn't named as inherited
  // is named as closed, once and in order, and nothing else is.
  claim if succeeds {
    every handle: Handle<T> {
      result.closed.has(handle)
        == ((old self).has(holder, handle)
          and every pair in result.inherited { pair.was != handle })
    }
  }

  claim if succeeds {
    every at in 1..result.closed.size { result.closed[at - 1].number < result.closed[at].number }
  }

  // The inherited handles get the heir's next numbers, and are the only ones that are new.
  claim if succeeds {
    every at, pair in result.inherited {
      pair.now.owner() == heir and pair.now.number == last + at + 1
    }
  }

  claim if succeeds {
    every handle: Handle<T> {
      (@works(handle) and not (old self).works(handle))
        == any pair in result.inherited { pair.now == handle }
    }
  }

  claim if succeeds {
    every other: Handle<T> {
      if (old self).works(other) {
        @reaches(other) == if other.owner() == holder { none } else { (old self).reaches(other) }
      }
    }
  }

  // Each has the value, the rights, the ancestors and the descendants that it had.
  claim if succeeds {
    every pair in result.inherited {
      @reaches(pair.now) == (old self).reaches(pair.was)
        and @rights(pair.now) == (old self).rights(pair.was)
    }
  }

  claim if succeeds {
    every pair in result.inherited {
      every other: Handle<T> {
        if (old self).works(other) and @works(other) {
          @descends(pair.now, other) == (old self).descends(pair.was, other)
            and @descends(other, pair.now) == (old self).descends(other, pair.was)
        }
      }
    }
  }

  claim if succeeds {
    every pair in result.inherited {
      every other_pair in result.inherited {
        @descends(pair.now, other_pair.now) == (old self).descends(pair.was, other_pair.was)
      }
    }
  }

  if not @has_holder(holder) or not @has_holder(heir) or heir == holder { fail :unknown_holder }
  movable = @handles_of(holder)
    .filter(handle => @rights_of(holder, handle) is some(held) and held.has(:transfer))
  prove every handle: Handle<T> {
    movable.has(handle) == (@has(holder, handle) and @allows(handle, :transfer))
  }

  prove every j in 0..movable.size {
    every i in 0..j { movable[i].number < movable[j].number }
  }

  var inherited = List<Inherited<T>>()
  for done, was in movable {
    invariant @has_only_moved_handles(old self)
    invariant inherited.size == done and @directory.last_number(heir) == last + done
    invariant every at in 0..done {
      inherited[at].was == movable[at] and inherited[at].now == heir.handle(last + at + 1)
    }

    invariant every handle: Handle<T> {
      @directory.id_of(handle)
        == if handle.owner() == heir and last < handle.number <= last + done {
          (old @directory).id_of(movable[handle.number - last - 1])
        } else if movable[..done].has(handle) {
          none
        } else {
          (old @directory).id_of(handle)
        }
    }

    inherited.push(Inherited { was, now: @transfer(holder, was, to: heir) })
  }

  // The claims hold of the handles that have moved, and closing the rest makes no difference to
  // them.
  prove every pair in inherited {
    @has(heir, pair.now) and @directory.id_of(pair.now) == (old @directory).id_of(pair.was)
  }

  prove every pair in inherited {
    every other_pair in inherited {
      @descends(pair.now, other_pair.now) == (old self).descends(pair.was, other_pair.was)
    }
  }

  prove every handle: Handle<T> {
    if (old self).works(handle) and @works(handle) {
      @directory.id_of(handle) == (old @directory).id_of(handle)
    }
  }

  prove @keeps_rights(old self) and @keeps_lineage(old self)

  closed = @handles_of(holder)
  Succession { inherited, closed, handed_back: @remove_holder(holder) }
}
