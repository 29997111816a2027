// The calls that give up a handle, or take something back from its descendants.

part of handles

// Gives up a handle, and hands its value back if that was the last handle to it. Its copies keep
// working, and whoever could recall this handle can still recall them.
pub fn HandleTable.close(edit self, holder: Holder<T>, handle: Handle<T>) -> T? fails Refusal {
  claim succeeds == (old self).has(holder, handle)
  claim if fails refusal { refusal is :not_held }
  claim if succeeds {
    @balances(old self, came_in: [], went_out: if result is some(value) { [value] } else { [] })
  }

  claim if succeeds {
    every other: Handle<T> {
      @reaches(other) == if other == handle { none } else { (old self).reaches(other) }
    }
  }

  id = @directory.find(holder, handle) else fail :not_held
  @remove(id)
}

// Cancels every handle that was copied from this one, directly or not, whoever has it now. The
// handle itself keeps working. Hands back the values that nobody can reach any more.
pub fn HandleTable.recall(edit self, holder: Holder<T>, handle: Handle<T>) -> List<T>
    fails Refusal {
  claim succeeds == (old self).has(holder, handle)
  claim if fails refusal { refusal is :not_held }
  claim if succeeds { @balances(old self, came_in: [], went_out: result) }
  claim if succeeds {
    every other: Handle<T> {
      @reaches(other)
        == if (old self).descends(other, handle) { none } else { (old self).reaches(other) }
    }
  }

  id = @directory.find(holder, handle) else fail :not_held
  @remove_all(@lineage.descendants(id))
}

// Makes every handle that `recall` would cancel reach the substitute instead, under the same
// number. The handle itself keeps its value. Hands back the values that nobody can reach any more,
// which includes the substitute if there was nothing to redirect. The handle needs the right to
// redirect.
//
// The descendants keep their rights, so one that may edit or redirect can put back what it read
// before. For a redaction, take those two rights away first, by `narrow`.
//
// The substitute is always a new value, and never one that another handle reaches. Otherwise a
// holder could spread a borrowed value to handles that its giver can't recall.
pub fn HandleTable.redirect(
  edit self,
  holder: Holder<T>,
  handle: Handle<T>,
  take substitute: T,
) -> List<T> fails Rejected<T> {
  spec is_held = (old self).has(holder, handle)
  spec is_allowed = (old self).allows(handle, :redirect)

  claim succeeds == (is_held and is_allowed)
  claim if fails rejected {
    rejected.reason == first_refusal(is_held, is_allowed)
      and identical(rejected.value, old substitute)
  }

  claim if succeeds {
    @balances(old self, came_in: [old substitute], went_out: result)
  }

  claim if succeeds {
    every other: Handle<T> {
      if (old self).descends(other, handle) {
        @reaches(other) is some(value_id)
          and (old self).value(value_id) is none
          and identical(@value(value_id), some(old substitute))
      } else {
        @reaches(other) == (old self).reaches(other)
      }
    }
  }

  id = @directory.find(holder, handle) else fail Rejected { reason: :not_held, value: substitute }
  if not @permits.of(id).has(:redirect) {
    fail Rejected { reason: :missing_right, value: substitute }
  }

  @values.redirect(@lineage.descendants(id), substitute)
}

// Takes some rights away from every handle that `recall` would cancel. They keep their numbers,
// their values and their other rights. The handle itself keeps all of its own.
pub fn HandleTable.narrow(edit self, holder: Holder<T>, handle: Handle<T>, without: Rights)
    fails Refusal {
  claim succeeds == (old self).has(holder, handle)
  claim if fails refusal { refusal is :not_held }
  claim every other: Handle<T> { @reaches(other) == (old self).reaches(other) }
  claim if succeeds {
    every other: Handle<T> {
      every right: Right {
        @allows(other, right)
          == ((old self).allows(other, right)
            and not (without.has(right) and (old self).descends(other, handle)))
      }
    }
  }

  id = @directory.find(holder, handle) else fail :not_held

  // Whatever lies below a handle that loses a right is in the branch too, and loses it as well.
  prove every below: Id {
    every above: Id {
      if @lineage.descends(below, above) and @lineage.descends(above, id) {
        @lineage.descends(below, id)
      }
    }
  } by {
    lineage.descends_through(@lineage, below, above, id)
  }

  @permits.narrow(@lineage.descendants(id), without)
}
