import ./tests/cast { Cast, counts, only, set_up }

test "closing the only handle hands the value back, once" {
  var documents = HandleTable<Text>.new()
  Cast { host, draft, .. } = set_up(edit documents)
  expect documents.get(host, draft) == "draft" and documents.handles_of(host) == [draft]
  expect documents.close(host, draft) == "draft"
  expect documents.close(host, draft) fails :not_held
  expect documents.get(host, draft) is none and documents.handles_of(host).is_empty()
}

test "a closed handle doesn't reach a value that's inserted later" {
  var documents = HandleTable<Text>.new()
  Cast { host, draft, .. } = set_up(edit documents)
  _ = documents.close(host, draft)
  expect documents.insert(host, "memo") != draft
  expect not documents.has(host, draft)
}

test "a handle is refused from another holder, even one that has the same number" {
  var documents = HandleTable<Text>.new()
  Cast { host, plugin, draft, .. } = set_up(edit documents)
  own = documents.insert(plugin, "memo")
  expect own.number == draft.number
  expect documents.get(plugin, draft) is none and documents.read(plugin, draft) is none
  expect documents.close(plugin, draft) fails :not_held
  expect documents.get(plugin, plugin.handle(draft.number)) == "memo"
  expect documents.get(host, draft) == "draft"
}

test "a made-up number reaches nothing" {
  var documents = HandleTable<Text>.new()
  Cast { host, .. } = set_up(edit documents)
  expect not documents.has(host, host.handle(each(Int.min_value(), -1, 0, 2, Int.max_value())))
}

test "a value is handed back when its last copy is closed, in any order" {
  var documents = HandleTable<Text>.new()
  Cast { host, plugin, draft, .. } = set_up(edit documents)
  given = documents.copy(host, draft, to: plugin)
  var held = [(host, draft), (plugin, given)]
  if each(false, true) { held.reverse() }

  expect documents.close(held[0].0, held[0].1) is none
  expect documents.close(held[1].0, held[1].1) == "draft"
}

test "an edit through one handle is seen through its copies" {
  var documents = HandleTable<Text>.new()
  Cast { host, plugin, draft, .. } = set_up(edit documents)
  given = documents.copy(host, draft, to: plugin)
  if edit documents.get(plugin, given) is some(text) { text.add(", signed") }
  expect documents.get(host, draft) == "draft, signed"
}

test "changing what was read only changes a copy" {
  var documents = HandleTable<Text>.new()
  Cast { host, draft, .. } = set_up(edit documents)
  var text = copy (try documents.read(host, draft))
  text.add(", forged")
  expect text == "draft, forged" and documents.read(host, draft) == "draft"
}

test "a transferred handle stops working, even once it has been transferred back" {
  var documents = HandleTable<Text>.new()
  Cast { host, plugin, draft, .. } = set_up(edit documents)
  moved = documents.transfer(host, draft, to: plugin)
  expect documents.get(plugin, moved) == "draft" and not documents.has(host, draft)

  back = documents.transfer(plugin, moved, to: host)
  expect not documents.has(host, draft) and not documents.has(plugin, moved)
  expect documents.close(host, back) == "draft"
}

test "nobody can copy or transfer a handle that isn't theirs" {
  var documents = HandleTable<Text>.new()
  Cast { host, plugin, draft, .. } = set_up(edit documents)
  expect documents.copy(plugin, draft, to: plugin) fails :not_held
  expect documents.transfer(plugin, draft, to: plugin) fails :not_held
  expect documents.has(host, draft) and documents.handles_of(plugin).is_empty()
}

test "the table lists who can reach each value" {
  var documents = HandleTable<Text>.new()
  Cast { host, plugin, helper, newcomer, draft } = set_up(edit documents)
  draft_id = try documents.value_id(host, draft)
  memo_id = try documents.value_id(newcomer, documents.insert(newcomer, "memo"))
  _ = documents.copy(host, draft, to: helper)
  _ = documents.copy(host, draft, to: helper)
  _ = documents.transfer(host, draft, to: plugin)

  expect documents.value_ids() == [draft_id, memo_id]
  expect documents.value(draft_id) == "draft"
  expect documents.holders_of(draft_id) == [plugin, helper]
  expect documents.holders_of(memo_id) == [newcomer]
}

test "a holder's count follows each call, and includes kept handles and those with no rights" {
  var documents = HandleTable<Text>.new(), elsewhere = HandleTable<Text>.new()
  Cast { host, plugin, helper, newcomer, draft } = set_up(edit documents)
  everyone = [host, plugin, helper, newcomer]
  expect counts(documents, everyone) == [1, 0, 0, 0]
  loan = documents.lend(host, draft, to: plugin)
  expect counts(documents, everyone) == [2, 1, 0, 0]
  movable = documents.copy(plugin, loan.given, to: helper)
  tied = documents.copy(plugin, loan.given, to: helper, rights: only([]))
  expect counts(documents, everyone) == [2, 1, 2, 0]

  expect documents.transfer(helper, tied, to: newcomer) fails :missing_right
  expect counts(documents, everyone) == [2, 1, 2, 0]
  _ = documents.transfer(helper, movable, to: newcomer)
  expect counts(documents, everyone) == [2, 1, 1, 1]
  expect documents.close(plugin, loan.given) is none
  expect counts(documents, everyone) == [2, 0, 1, 1]
  expect documents.recall(host, loan.kept).is_empty()
  expect counts(documents, everyone) == [2, 0, 0, 0]

  stranger = set_up(edit elsewhere).host
  expect elsewhere.handle_count(stranger) == 1 and documents.handle_count(stranger) == 0
  expect documents.remove_holder(host) == ["draft"]
  expect counts(documents, everyone) == [0, 0, 0, 0]
}

test "two values that are alike are listed, recalled and handed back separately" {
  var documents = HandleTable<Text>.new()
  Cast { host, plugin, helper, newcomer, draft } = set_up(edit documents)
  twin = documents.insert(plugin, "draft")
  expect twin.number == 1 and documents.copy(plugin, twin, to: host) == host.handle(2)
  reached_by = documents.value_ids().map(value_id => documents.holders_of(value_id))
  expect reached_by == [[host], [host, plugin]]

  expect documents.recall(host, draft).is_empty()
  expect counts(documents, [host, plugin, helper, newcomer]) == [2, 1, 0, 0]
  expect documents.close(plugin, twin) is none
  expect documents.remove_holder(host) == ["draft", "draft"] and documents.value_ids().is_empty()
}

test "a value that has been handed back isn't listed" {
  var documents = HandleTable<Text>.new()
  Cast { host, draft, .. } = set_up(edit documents)
  draft_id = try documents.value_id(host, draft)
  _ = documents.close(host, draft)
  expect documents.value_ids().is_empty()

  _ = documents.insert(host, "memo")
  expect documents.value(draft_id) is none and documents.holders_of(draft_id).is_empty()
}

test "a substitute doesn't take over the id of the value that it displaces" {
  var documents = HandleTable<Text>.new()
  Cast { host, plugin, draft, .. } = set_up(edit documents)
  given = documents.copy(host, draft, to: plugin)
  _ = documents.redirect(host, draft, "summary")
  summary_id = try documents.value_id(plugin, given)
  expect documents.redirect(host, draft, "redacted") == ["summary"]
  expect documents.value(summary_id) is none and documents.holders_of(summary_id).is_empty()
}

test "a recall cancels the copies and their copies, but not the handle itself" {
  var documents = HandleTable<Text>.new()
  Cast { host, plugin, helper, draft, .. } = set_up(edit documents)
  given = documents.copy(host, draft, to: plugin)
  passed_on = documents.copy(plugin, given, to: helper)
  expect documents.recall(host, draft).is_empty()
  expect not documents.has(plugin, given) and not documents.has(helper, passed_on)
  expect documents.close(host, draft) == "draft"
}

test "a recall leaves the handle's source and siblings alone" {
  var documents = HandleTable<Text>.new()
  Cast { host, plugin, helper, newcomer, draft } = set_up(edit documents)
  given = documents.copy(host, draft, to: plugin)
  sibling = documents.copy(host, draft, to: newcomer)
  passed_on = documents.copy(plugin, given, to: helper)
  _ = documents.recall(plugin, given)
  expect not documents.has(helper, passed_on)
  expect documents.has(host, draft) and documents.has(newcomer, sibling)
}

test "closing or transferring the handle in between doesn't escape a recall" {
  var documents = HandleTable<Text>.new()
  Cast { host, plugin, helper, newcomer, draft } = set_up(edit documents)
  given = documents.copy(host, draft, to: plugin)
  for _ in 0..each(1, 2, 3) { _ = documents.copy(plugin, given, to: helper) }
  if each(false, true) {
    _ = documents.close(plugin, given)
  } else {
    _ = documents.transfer(plugin, given, to: newcomer)
  }

  _ = documents.recall(host, draft)
  expect documents.holders_of(try documents.value_id(host, draft)) == [host]
}

test "the right to recall goes with a transferred handle" {
  var documents = HandleTable<Text>.new()
  Cast { host, plugin, newcomer, draft, .. } = set_up(edit documents)
  given = documents.copy(host, draft, to: plugin)
  moved = documents.transfer(host, draft, to: newcomer)
  expect documents.recall(host, draft) fails :not_held
  expect documents.recall(plugin, moved) fails :not_held
  expect documents.has(plugin, given)

  _ = documents.recall(newcomer, moved)
  expect not documents.has(plugin, given)
}

test "a canceled handle is refused by every call, even after its holder gets a new copy" {
  var documents = HandleTable<Text>.new()
  Cast { host, plugin, helper, draft, .. } = set_up(edit documents)
  canceled = documents.copy(host, draft, to: plugin)
  _ = documents.recall(host, draft)
  fresh = documents.copy(host, draft, to: plugin)

  expect documents.get(plugin, fresh) == "draft" and documents.get(plugin, canceled) is none
  expect documents.copy(plugin, canceled, to: helper) fails :not_held
  expect documents.transfer(plugin, canceled, to: helper) fails :not_held
  expect documents.recall(plugin, canceled) fails :not_held
  expect documents.close(plugin, canceled) fails :not_held
}

test "one loan can be recalled without the others, even after its borrower has closed it" {
  var documents = HandleTable<Text>.new()
  Cast { host, plugin, helper, newcomer, draft } = set_up(edit documents)
  loan = documents.lend(host, draft, to: plugin)
  second_loan = documents.lend(host, draft, to: newcomer)
  passed_on = documents.copy(plugin, loan.given, to: helper)
  _ = documents.close(plugin, loan.given)

  _ = documents.recall(host, loan.kept)
  expect not documents.has(helper, passed_on) and documents.has(newcomer, second_loan.given)

  _ = documents.recall(host, draft)
  expect documents.handles_of(host) == [draft] and not documents.has(newcomer, second_loan.given)
}

test "a loan whose kept handle was closed can only be recalled from higher up" {
  var documents = HandleTable<Text>.new()
  Cast { host, plugin, helper, newcomer, draft } = set_up(edit documents)
  loan = documents.lend(host, draft, to: plugin)
  passed_on = documents.copy(plugin, loan.given, to: helper)
  _ = documents.copy(host, draft, to: newcomer)
  expect [loan.kept, loan.given, passed_on].map(handle => handle.number) == [2, 1, 1]

  expect documents.close(host, loan.kept) is none
  expect documents.read(plugin, loan.given) == "draft"
  expect documents.read(helper, passed_on) == "draft"
  expect documents.recall(host, loan.kept) fails :not_held
  expect documents.recall(host, draft).is_empty()
  expect counts(documents, [host, plugin, helper, newcomer]) == [1, 0, 0, 0]
}

test "whoever is transferred a kept handle can narrow and recall its loan" {
  var documents = HandleTable<Text>.new()
  Cast { host, plugin, helper, newcomer, draft } = set_up(edit documents)
  loan = documents.lend(host, draft, to: plugin)
  copied_back = documents.copy(plugin, loan.given, to: host)
  kept = documents.transfer(host, loan.kept, to: helper)
  expect [loan.kept, loan.given, copied_back, kept].map(handle => handle.number) == [2, 1, 3, 1]
  expect documents.recall(host, loan.kept) fails :not_held

  documents.narrow(helper, kept, without: Rights.of([:edit]))
  left = Rights.of([:copy, :transfer, :redirect])
  expect documents.rights_of(plugin, loan.given) == left
  expect documents.rights_of(host, copied_back) == left
  expect documents.rights_of(helper, kept) == Rights.all()

  everyone = [host, plugin, helper, newcomer]
  _ = documents.recall(helper, kept)
  expect counts(documents, everyone) == [1, 0, 1, 0]
  _ = documents.recall(host, draft)
  expect counts(documents, everyone) == [1, 0, 0, 0]
}

test "a redirected branch reaches the substitute, which comes back when it's recalled" {
  var documents = HandleTable<Text>.new()
  Cast { host, plugin, helper, newcomer, draft } = set_up(edit documents)
  loan = documents.lend(host, draft, to: plugin)
  sibling = documents.copy(host, draft, to: newcomer)
  earlier = documents.copy(plugin, loan.given, to: helper)
  expect documents.redirect(host, loan.kept, "redacted").is_empty()
  later = documents.copy(plugin, loan.given, to: helper)

  expect documents.get(plugin, loan.given) == "redacted"
  expect documents.get(helper, earlier) == "redacted" and documents.get(helper, later) == "redacted"
  expect documents.get(host, loan.kept) == "draft" and documents.get(newcomer, sibling) == "draft"
  expect documents.holders_of(try documents.value_id(host, draft)) == [host, newcomer]
  expect documents.recall(host, draft) == ["redacted"]
}

test "a redirect from higher up displaces an earlier substitute" {
  var documents = HandleTable<Text>.new()
  Cast { host, plugin, helper, draft, .. } = set_up(edit documents)
  given = documents.copy(host, draft, to: plugin)
  passed_on = documents.copy(plugin, given, to: helper)
  _ = documents.redirect(plugin, given, "summary")
  expect documents.redirect(host, draft, "redacted") == ["summary"]
  expect documents.get(helper, passed_on) == "redacted"
}

test "a copy that's made after a redirect reaches what its source does" {
  var documents = HandleTable<Text>.new()
  Cast { host, plugin, newcomer, draft, .. } = set_up(edit documents)
  given = documents.copy(host, draft, to: plugin)
  _ = documents.redirect(host, draft, "redacted")
  later = documents.copy(host, draft, to: newcomer)
  expect documents.close(host, draft) is none
  expect documents.close(newcomer, later) == "draft"
  expect documents.close(plugin, given) == "redacted"
}

test "a substitute that isn't needed, or is refused, comes straight back" {
  var documents = HandleTable<Text>.new()
  Cast { host, plugin, draft, .. } = set_up(edit documents)
  expect documents.redirect(host, draft, "unused") == ["unused"]
  expect documents.redirect(plugin, draft, "forged") fails Rejected {
    reason: :not_held,
    value: "forged",
  }

  expect documents.value_ids().size == 1 and documents.get(host, draft) == "draft"
}

test "removing a holder closes its handles, and its copies can still be recalled" {
  var documents = HandleTable<Text>.new()
  Cast { host, plugin, helper, draft, .. } = set_up(edit documents)
  given = documents.copy(host, draft, to: plugin)
  passed_on = documents.copy(plugin, given, to: helper)
  _ = documents.lend(plugin, documents.insert(plugin, "scratch"), to: plugin)

  expect documents.remove_holder(plugin) == ["scratch"]
  expect not documents.has(plugin, given) and documents.has(helper, passed_on)
  _ = documents.recall(host, draft)
  expect not documents.has(helper, passed_on)
}

test "a removed holder can't be given anything, and the giver loses nothing by trying" {
  var documents = HandleTable<Text>.new()
  Cast { host, plugin, draft, .. } = set_up(edit documents)
  _ = documents.remove_holder(plugin)
  expect documents.add_holder() != plugin and not documents.has_holder(plugin)

  expect documents.copy(host, draft, to: plugin) fails :unknown_holder
  expect documents.lend(host, draft, to: plugin) fails :unknown_holder
  expect documents.transfer(host, draft, to: plugin) fails :unknown_holder
  expect documents.remove_holder(plugin) fails :unknown_holder
  expect documents.handles_of(host) == [draft] and documents.handles_of(plugin).is_empty()
}

test "a handle that was closed in one table gets nothing from another" {
  var documents = HandleTable<Text>.new(), secrets = HandleTable<Text>.new()
  Cast { host, draft, .. } = set_up(edit documents)
  _ = secrets.insert(secrets.add_holder(), "secret")
  _ = documents.close(host, draft)
  expect secrets.get(host, draft) is none
}

test "every call refuses another table's holders, handles and value ids" {
  // The tables are built alike, so all of their numbers match.
  var documents = HandleTable<Text>.new(), elsewhere = HandleTable<Text>.new()
  ours = set_up(edit documents)
  theirs = set_up(edit elsewhere)
  (holder, handle) =
    each((theirs.host, theirs.draft), (theirs.host, ours.draft), (ours.host, theirs.draft))

  expect documents.get(holder, handle) is none and documents.value_id(holder, handle) is none
  expect documents.read(holder, handle) is none and documents.rights_of(holder, handle) is none
  expect documents.copy(holder, handle, to: ours.plugin) fails :not_held
  expect documents.lend(holder, handle, to: ours.plugin) fails :not_held
  expect documents.transfer(holder, handle, to: ours.plugin) fails :not_held
  expect documents.close(holder, handle) fails :not_held
  expect documents.recall(holder, handle) fails :not_held
  expect documents.narrow(holder, handle, without: Rights.all()) fails :not_held
  expect documents.redirect(holder, handle, "forged") fails Rejected { reason: :not_held, .. }

  expect not documents.has_holder(theirs.host) and documents.handles_of(theirs.host).is_empty()
  expect documents.copy(ours.host, ours.draft, to: theirs.plugin) fails :unknown_holder
  expect documents.lend(ours.host, ours.draft, to: theirs.plugin) fails :unknown_holder
  expect documents.transfer(ours.host, ours.draft, to: theirs.plugin) fails :unknown_holder
  expect documents.insert(theirs.host, "memo") fails Rejected { reason: :unknown_holder, .. }
  expect documents.remove_holder(theirs.host) fails :unknown_holder

  their_id = try elsewhere.value_id(theirs.host, theirs.draft)
  expect documents.value(their_id) is none and documents.holders_of(their_id).is_empty()
  expect documents.get(ours.host, ours.draft) == "draft"
}

test "tables draw their marks from all 63 bits" {
  marks = List.filled_by(1000, _ => Int(HandleTable<Text>.new().directory.mark))
  expect Set.of(marks).size == marks.size
  for bit in 0..63 {
    expect 400 < marks.count(mark => ((mark >> bit) & 1) == 1) < 600
  }
}

expect "{Rejected { reason: :unknown_holder, value: "secret" }}" == "the table has no such holder"
