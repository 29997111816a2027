// The calls that give a holder a handle.

part of handles

// Stores a value, and gives the holder the first handle to it, which has every right.
pub fn HandleTable.insert(edit self, holder: Holder<T>, take value: T) -> Handle<T>
    fails Rejected<T> {
  claim fails == not (old self).has_holder(holder)
  claim if fails rejected {
    rejected.reason is :unknown_holder and identical(rejected.value, old value)
  }

  claim if succeeds { @balances(old self, came_in: [old value], went_out: []) }
  claim if succeeds {
    @adds(old self, result, holder) and identical(@get(holder, result), some(old value))
  }

  claim if succeeds {
    @reaches(result) is some(value_id) and (old self).value(value_id) is none
  }

  claim if succeeds {
    every other: Handle<T> { not @descends(result, other) }
  }

  claim if succeeds { @rights(result) == Rights.all() }

  if not @has_holder(holder) { fail Rejected { reason: :unknown_holder, value } }
  id = @lineage.add(none)
  _ = @values.add(id, value)
  @directory.issue(id, holder)
}

// Gives `to` a new handle to the same value. A holder may copy a handle to itself. The handle needs
// the right to copy, and any that are named.
pub fn HandleTable.copy(
  edit self,
  holder: Holder<T>,
  handle: Handle<T>,
  to: Holder<T>,
  rights: Grant = :same,
) -> Handle<T> fails Refusal {
  spec is_held = (old self).has(holder, handle)
  spec is_allowed = (old self).allows_giving(handle, rights)

  claim succeeds == (is_held and is_allowed and (old self).has_holder(to))
  claim if fails refusal { refusal == first_refusal(is_held, is_allowed) }
  claim if succeeds { @is_given(result, rights, from: handle) }
  claim if succeeds {
    @adds(old self, result, to) and @reaches(result) == @reaches(handle)
  }

  claim if succeeds {
    every other: Handle<T> {
      @descends(result, other) == (other == handle or @descends(handle, other))
    }
  }

  source = @directory.find(holder, handle) else fail :not_held
  given = rights_to_give(@permits.of(source), rights) else fail :missing_right
  if not @has_holder(to) { fail :unknown_holder }
  id = @lineage.add(source)
  @permits.set(id, given)
  @values.attach(id, @values.target(source))
  @directory.issue(id, to)
}

// Like `copy`, but the giver also gets a handle that stands for just this branch. Recalling or
// redirecting that one leaves the giver's other copies alone. It has the source's rights, whichever
// the borrower gets. To end the loan, recall it and then close it. Closing alone leaves the
// borrower's handle and its copies working.
pub fn HandleTable.lend(
  edit self,
  holder: Holder<T>,
  handle: Handle<T>,
  to: Holder<T>,
  rights: Grant = :same,
) -> Loan<T> fails Refusal {
  spec is_held = (old self).has(holder, handle)
  spec is_allowed = (old self).allows_giving(handle, rights)

  claim succeeds == (is_held and is_allowed and (old self).has_holder(to))
  claim if fails refusal { refusal == first_refusal(is_held, is_allowed) }
  claim if succeeds {
    @rights(result.kept) == @rights(handle) and @is_given(result.given, rights, from: handle)
  }

  claim if succeeds { @has(holder, result.kept) and @has(to, result.given) }
  claim if succeeds {
    not (old self).works(result.kept) and not (old self).works(result.given)
  }

  claim if succeeds {
    every other: Handle<T> {
      @reaches(other) == (old self).reaches(
        if other == result.kept or other == result.given { handle } else { other }
      )
    }
  }

  claim if succeeds {
    every other: Handle<T> {
      @descends(other, result.kept) == (other == result.given)
        and not @descends(other, result.given)
        and @descends(result.kept, other) == (other == handle or @descends(handle, other))
        and @descends(result.given, other)
          == (other == result.kept or @descends(result.kept, other))
    }
  }

  // Neither copy may be refused, or the first could be left behind.
  held = @rights_of(holder, handle) else fail :not_held
  if rights_to_give(held, rights) is none { fail :missing_right }
  if not @has_holder(to) { fail :unknown_holder }
  kept = @copy(holder, handle, to: holder)
  Loan { kept, given: @copy(holder, kept, to, rights) }
}

// Moves a handle to `to`, who gets a new number for it. The old number stops working. It's still
// the same handle, so it keeps its rights, whoever could recall it still can, and `to` can now
// recall its copies. The handle needs the right to transfer.
pub fn HandleTable.transfer(
  edit self,
  holder: Holder<T>,
  handle: Handle<T>,
  to: Holder<T>,
) -> Handle<T> fails Refusal {
  spec is_held = (old self).has(holder, handle)
  spec is_allowed = (old self).allows(handle, :transfer)

  claim succeeds == (is_held and is_allowed and (old self).has_holder(to))
  claim if fails refusal { refusal == first_refusal(is_held, is_allowed) }
  claim if succeeds { @rights(result) == (old self).rights(handle) }
  claim if succeeds { @renames(old self, was: handle, now: result) }
  claim if succeeds {
    @has(to, result) and not (old self).works(result) and not @works(handle)
  }

  claim if succeeds {
    every other: Handle<T> {
      other == handle
        or @reaches(other) == (old self).reaches(if other == result { handle } else { other })
    }
  }

  claim if succeeds {
    every other: Handle<T> {
      @descends(result, other) == (old self).descends(handle, other)
        and @descends(other, result) == (old self).descends(other, handle)
    }
  }

  id = @directory.find(holder, handle) else fail :not_held
  if not @permits.of(id).has(:transfer) { fail :missing_right }
  if not @has_holder(to) { fail :unknown_holder }
  @directory.withdraw(id)
  @directory.issue(id, to)
}
