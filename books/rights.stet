// What may be done through a handle, besides reading, closing, recalling and narrowing.

// `edit` changes the value in place, `copy` covers loans too, and `redirect` acts on the handle's
// descendants.
pub type Right = edit | copy | transfer | redirect

// A set of rights, which may be empty.
pub type Rights { can_edit: Bool, can_copy: Bool, can_transfer: Bool, can_redirect: Bool }

Rights is Equal

Rights is Shown {
  fn text(self) -> Text { "{Right.all.filter(right => @has(right))}" }
}

// The order doesn't matter, and nor do repeats.
pub fn Rights.of(list: [Right]) -> Rights {
  claim every right: Right { result.has(right) == list.has(right) }

  Rights {
    can_edit: list.has(:edit),
    can_copy: list.has(:copy),
    can_transfer: list.has(:transfer),
    can_redirect: list.has(:redirect),
  }
}

pub fn Rights.all() -> Rights {
  claim every right: Right { result.has(right) }

  Rights { can_edit: true, can_copy: true, can_transfer: true, can_redirect: true }
}

pub fn Rights.has(self, right: Right) -> Bool {
  match right {
    :edit => @can_edit
    :copy => @can_copy
    :transfer => @can_transfer
    :redirect => @can_redirect
  }
}

pub fn Rights.has_all(self, other: Rights) -> Bool {
  claim result == every right: Right { @has(right) or not other.has(right) }

  (@has(:edit) or not other.has(:edit))
    and (@has(:copy) or not other.has(:copy))
    and (@has(:transfer) or not other.has(:transfer))
    and (@has(:redirect) or not other.has(:redirect))
}

pub fn Rights.without(self, taken: Rights) -> Rights {
  claim every right: Right { result.has(right) == (@has(right) and not taken.has(right)) }

  Rights {
    can_edit: @can_edit and not taken.can_edit,
    can_copy: @can_copy and not taken.can_copy,
    can_transfer: @can_transfer and not taken.can_transfer,
    can_redirect: @can_redirect and not taken.can_redirect,
  }
}
