// The calls that add, remove and replace holders.

part of handles

// Adds a holder, who starts with no handles.
pub fn HandleTable.add_holder(edit self) -> Holder<T> {
  claim every other: Holder<T> {
    @has_holder(other) == (other == result or (old self).has_holder(other))
  }

  claim not (old self).has_holder(result)
  claim every other: Handle<T> { @reaches(other) == (old self).reaches(other) }

  @directory.add_holder()
}

// Closes all of a holder's handles and forgets the holder, as when a plug-in is unloaded. As with
// any close, the copies that it gave to others keep working. Hands back the values that nobody can
// reach any more.
pub fn HandleTable.remove_holder(edit self, holder: Holder<T>) -> List<T> fails Refusal {
  claim fails == not (old self).has_holder(holder)
  claim if fails refusal { refusal is :unknown_holder }
  claim if succeeds { @balances(old self, came_in: [], went_out: result) }
  claim every other: Holder<T> {
    @has_holder(other) == (other != holder and (old self).has_holder(other))
  }

  claim every other: Handle<T> {
    @reaches(other) == if other.owner() == holder { none } else { (old self).reaches(other) }
  }

  if not @has_holder(holder) { fail :unknown_holder }
  handed_back = @remove_all(@directory.ids_of(holder))
  prove every id: Id {
    if @directory.handle_of(id) is some(handle) { handle.owner() != holder }
  }

  proof directory.holds_nothing(@directory, holder)
  @directory.remove_holder(holder)
  handed_back
}

// Removes a holder and leaves its handles to an heir, as when a plug-in is upgraded. Each one moves
// as by `transfer`, in the order that the holder got them. So one that lacks the right to transfer
// isn't inherited. It's closed as by `remove_holder`, and the answer names it in `closed`.
pub fn HandleTable.replace_holder(edit self, holder: Holder<T>, heir: Holder<T>) -> Succession<T>
    fails Refusal {
  claim succeeds
    == ((old self).has_holder(holder) and (old self).has_holder(heir) and heir != holder)
  claim if fails refusal { refusal is :unknown_holder }
  claim if succeeds {
    @balances(old self, came_in: [], went_out: result.handed_back)
  }

  claim if succeeds {
    every other: Holder<T> {
      @has_holder(other) == (other != holder and (old self).has_holder(other))
    }
  }

  claim if succeeds {
    every other: Handle<T> {
      if (old self).works(other) {
        @reaches(other) == if other.owner() == holder { none } else { (old self).reaches(other) }
      }
    }
  }

  // No handle goes without the host being told. claims/heirs.stet spells out the terms below.
  claim if succeeds { names_transferable(result.inherited, holder, old self) }
  claim if succeeds {
    names_the_rest(result.closed, result.inherited, holder, old self)
  }

  claim if succeeds { are_in_old_order(result.inherited) }
  claim if succeeds { are_in_order(result.closed) }

  // The inherited handles are the only new ones, and are as they were but for their names.
  claim if succeeds { have_next_numbers(result.inherited, heir, old self) }
  claim if succeeds { @adds_just(old self, result.inherited) }
  claim if succeeds { @carries_over_values_and_rights(old self, result.inherited) }
  claim if succeeds {
    @carries_over_descent_with_others(old self, result.inherited)
  }

  claim if succeeds { @carries_over_descent_among(old self, result.inherited) }

  if not @has_holder(holder) or not @has_holder(heir) or heir == holder { fail :unknown_holder }
  inherited = @transfer_all(holder, heir)
  closed = @handles_of(holder)
  Succession { inherited, closed, handed_back: @remove_holder(holder) }
}
