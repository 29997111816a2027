// Gives, uses and takes away rights, as a user of the package would.
import handles { Grant, Handle, HandleTable, Holder, Rejected, Right, Rights }
import ./cast { Cast, only, set_up }

// Returns whether the edit got access to the value.
fn overwrite(
  edit documents: HandleTable<Text>,
  holder: Holder<Text>,
  handle: Handle<Text>,
  new_text: Str,
) -> Bool {
  edit text = documents.get(holder, handle) else return false
  text = new_text
  true
}

test "a handle with no rights can only read, narrow, recall and close" {
  var documents = HandleTable<Text>.new()
  Cast { host, plugin, helper, draft, .. } = set_up(edit documents)
  given = documents.copy(host, draft, to: plugin, rights: only([]))
  expect documents.read(plugin, given) == "draft"
  expect documents.rights_of(plugin, given) == Rights.of([])
  expect not overwrite(edit documents, plugin, given, "defaced")

  to = each(helper, plugin)
  expect documents.copy(plugin, given, to) fails :missing_right
  expect documents.lend(plugin, given, to) fails :missing_right
  expect documents.transfer(plugin, given, to) fails :missing_right
  expect documents.redirect(plugin, given, "fake") fails Rejected {
    reason: :missing_right,
    value: "fake",
  }

  expect documents.narrow(plugin, given, without: Rights.all()) succeeds
  expect documents.recall(plugin, given).is_empty() and documents.handles_of(plugin) == [given]
  expect documents.holders_of(try documents.value_id(host, draft)) == [host, plugin]
  expect overwrite(edit documents, host, draft, "final")
  expect documents.read(plugin, given) == "final"
  expect documents.close(host, draft) is none
  expect documents.close(plugin, given) == "final"
}

test "a copy or a loan can't give more than its source has" {
  var documents = HandleTable<Text>.new()
  Cast { host, plugin, helper, draft, .. } = set_up(edit documents)
  loan = documents.lend(host, draft, to: plugin, rights: only([:copy]))
  expect loan.kept == host.handle(2) and documents.rights_of(host, loan.kept) == Rights.all()

  wider = only([:edit, :copy])
  expect documents.copy(plugin, loan.given, to: helper, rights: wider) fails :missing_right
  expect documents.lend(plugin, loan.given, to: helper, rights: wider) fails :missing_right
  expect documents.copy(plugin, loan.given, to: helper) == helper.handle(1)
  expect documents.rights_of(helper, helper.handle(1)) == Rights.of([:copy])

  onward = documents.lend(plugin, loan.given, to: helper, rights: only([]))
  expect onward.kept == plugin.handle(2) and onward.given == helper.handle(2)
  expect documents.rights_of(plugin, onward.kept) == Rights.of([:copy])
  expect documents.rights_of(helper, onward.given) == Rights.of([])
}

test "a handle that isn't held is refused first, then a missing right, then the recipient" {
  var documents = HandleTable<Text>.new()
  Cast { host, plugin, helper, draft, .. } = set_up(edit documents)
  given = documents.copy(host, draft, to: plugin, rights: only([]))
  _ = documents.remove_holder(helper)
  expect documents.copy(plugin, given, to: helper) fails :missing_right
  expect documents.copy(host, draft, to: helper) fails :unknown_holder
  expect documents.copy(host, given, to: helper) fails :not_held
  expect documents.narrow(host, given, without: Rights.all()) fails :not_held

  _ = documents.recall(host, draft)
  expect documents.copy(plugin, given, to: helper) fails :not_held
}

test "only the rights of the handle that's presented count" {
  var documents = HandleTable<Text>.new()
  Cast { host, plugin, draft, .. } = set_up(edit documents)
  weak = documents.copy(host, draft, to: host, rights: only([]))
  expect not overwrite(edit documents, host, weak, "final")
  expect documents.copy(host, weak, to: plugin) fails :missing_right
  expect documents.rights_of(host, draft) == Rights.all()
}

test "narrowing reaches past a close and a transfer, and no further than its branch" {
  var documents = HandleTable<Text>.new()
  Cast { host, plugin, helper, draft, .. } = set_up(edit documents)
  loan = documents.lend(host, draft, to: plugin)
  sibling = documents.copy(host, draft, to: helper)
  passed_on = documents.copy(plugin, loan.given, to: helper)
  _ = documents.close(plugin, loan.given)
  moved = documents.transfer(helper, passed_on, to: plugin)
  expect [loan.kept, sibling, passed_on, moved].map(handle => handle.number) == [2, 1, 2, 2]

  documents.narrow(host, loan.kept, without: Rights.of([:edit, :transfer]))
  expect documents.rights_of(plugin, moved) == Rights.of([:copy, :redirect])
  expect documents.read(plugin, moved) == "draft"
  expect documents.rights_of(host, draft) == Rights.all()
  expect documents.rights_of(host, loan.kept) == Rights.all()
  expect documents.rights_of(helper, sibling) == Rights.all()
  draft_id = try documents.value_id(host, draft)
  expect documents.holders_of(draft_id, able_to: :edit) == [host, helper]

  later = documents.copy(host, loan.kept, to: plugin)
  expect later == plugin.handle(3) and documents.rights_of(plugin, later) == Rights.all()
  expect documents.holders_of(draft_id, able_to: :edit) == [host, plugin, helper]
  expect not overwrite(edit documents, plugin, moved, "defaced")
}

test "a redirected handle keeps its rights, and can be narrowed" {
  var documents = HandleTable<Text>.new()
  Cast { host, plugin, helper, draft, .. } = set_up(edit documents)
  loan = documents.lend(host, draft, to: plugin, rights: only([:edit, :copy]))
  passed_on = documents.copy(plugin, loan.given, to: helper, rights: only([]))
  expect documents.redirect(host, loan.kept, "redacted").is_empty()
  expect overwrite(edit documents, plugin, loan.given, "notes")
  expect not overwrite(edit documents, helper, passed_on, "defaced")
  expect documents.read(helper, passed_on) == "notes" and documents.read(host, draft) == "draft"
  editors = documents.value_ids().map(value_id => documents.holders_of(value_id, able_to: :edit))
  expect editors == [[host], [plugin]]

  documents.narrow(host, loan.kept, without: Rights.of([:copy]))
  expect documents.copy(plugin, loan.given, to: helper) fails :missing_right
  expect documents.read(helper, passed_on) == "notes"
  expect documents.recall(plugin, loan.given).is_empty() and not documents.has(helper, passed_on)
  expect documents.recall(host, loan.kept) == ["notes"]
}

test "a redirect from higher up overrides a redaction, and gives back no rights" {
  var documents = HandleTable<Text>.new()
  Cast { host, plugin, helper, draft, .. } = set_up(edit documents)
  loan = documents.lend(host, draft, to: plugin)
  onward = documents.lend(plugin, loan.given, to: helper)
  expect loan.kept == host.handle(2) and onward.kept == plugin.handle(2)
  documents.narrow(plugin, onward.kept, without: Rights.of([:edit, :redirect]))
  expect documents.redirect(plugin, onward.kept, "redacted").is_empty()

  expect documents.redirect(host, loan.kept, "summary") == ["redacted"]
  expect documents.read(plugin, loan.given) == "summary"
  expect documents.read(plugin, onward.kept) == "summary"
  expect documents.read(helper, onward.given) == "summary"
  expect documents.read(host, loan.kept) == "draft"
  expect documents.rights_of(helper, onward.given) == Rights.of([:copy, :transfer])
}

test "a handle that can only be transferred has one holder at a time, until it's narrowed" {
  var documents = HandleTable<Text>.new()
  Cast { host, plugin, helper, draft, .. } = set_up(edit documents)
  given = documents.copy(host, draft, to: plugin, rights: only([:transfer]))
  moved = documents.transfer(plugin, given, to: helper)
  expect moved == helper.handle(1) and documents.rights_of(helper, moved) == Rights.of([:transfer])
  expect documents.copy(helper, moved, to: plugin) fails :missing_right
  expect documents.rights_of(plugin, given) is none

  for _ in 0..2 {
    documents.narrow(host, draft, without: Rights.of([:transfer]))
  }

  expect documents.transfer(helper, moved, to: plugin) fails :missing_right
  expect documents.read(helper, moved) == "draft"
}

test "a handle can narrow its copies, whatever rights it has left itself" {
  var documents = HandleTable<Text>.new()
  Cast { host, plugin, helper, draft, .. } = set_up(edit documents)
  given = documents.copy(host, draft, to: plugin)
  passed_on = documents.copy(plugin, given, to: helper)
  documents.narrow(host, draft, without: Rights.of([:copy, :transfer, :redirect]))
  documents.narrow(plugin, given, without: Rights.all())
  expect documents.rights_of(plugin, given) == Rights.of([:edit])
  expect documents.rights_of(helper, passed_on) == Rights.of([])
}
