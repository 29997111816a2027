// Gives, uses and takes away rights, as a user of the package would.
import handles { Grant, Handle, HandleTable, Holder, Rejected, Right, Rights }

// The host has inserted "draft", as its number 1.
data Cast { host: Holder<Text>, plugin: Holder<Text>, helper: Holder<Text>, draft: Handle<Text> }

fn set_up(edit documents: HandleTable<Text>) -> Cast {
  host = documents.add_holder()
  plugin = documents.add_holder()
  helper = documents.add_holder()
  Cast { host, plugin, helper, draft: documents.insert(host, "draft") }
}

fn only(list: [Right]) -> Grant { :only(Rights.of(list)) }

// Returns whether the edit got access to the value.
fn overwrite(
  edit documents: HandleTable<Text>,
  holder: Holder<Text>,
  handle: Handle<Text>,
  new_text: Str,
) -> Bool {
  edit text = documents.get(holder, handle) else return false
  text = new_text
  true
}

test "a handle with no rights can only read, recall and close" {
  var documents = HandleTable<Text>.new()
  Cast { host, plugin, helper, draft } = set_up(edit documents)
  given = documents.copy(host, draft, to: plugin, rights: only([]))
  expect documents.read(plugin, given) == "draft"
  expect documents.rights_of(plugin, given) == Rights.of([])
  expect not overwrite(edit documents, plugin, given, "defaced")

  to = each(helper, plugin)
  expect documents.copy(plugin, given, to) fails :missing_right
  expect documents.lend(plugin, given, to) fails :missing_right
  expect documents.transfer(plugin, given, to) fails :missing_right
  expect documents.redirect(plugin, given, "fake") fails Rejected {
    reason: :missing_right,
    value: "fake",
  }

  expect documents.recall(plugin, given).is_empty() and documents.handles_of(plugin) == [given]
  expect overwrite(edit documents, host, draft, "final")
  expect documents.read(plugin, given) == "final"
  expect documents.close(host, draft) is none
  expect documents.close(plugin, given) == "final"
}

test "a copy or a loan can't give more than its source has" {
  var documents = HandleTable<Text>.new()
  Cast { host, plugin, helper, draft } = set_up(edit documents)
  loan = documents.lend(host, draft, to: plugin, rights: only([:copy]))
  expect loan.kept == host.handle(2) and documents.rights_of(host, loan.kept) == Rights.all()

  wider = only([:edit, :copy])
  expect documents.copy(plugin, loan.given, to: helper, rights: wider) fails :missing_right
  expect documents.lend(plugin, loan.given, to: helper, rights: wider) fails :missing_right
  expect documents.copy(plugin, loan.given, to: helper) == helper.handle(1)
  expect documents.rights_of(helper, helper.handle(1)) == Rights.of([:copy])

  onward = documents.lend(plugin, loan.given, to: helper, rights: only([]))
  expect onward.kept == plugin.handle(2) and onward.given == helper.handle(2)
  expect documents.rights_of(plugin, onward.kept) == Rights.of([:copy])
  expect documents.rights_of(helper, onward.given) == Rights.of([])
}

test "a handle that isn't held is refused first, then a missing right, then the recipient" {
  var documents = HandleTable<Text>.new()
  Cast { host, plugin, helper, draft } = set_up(edit documents)
  given = documents.copy(host, draft, to: plugin, rights: only([]))
  _ = documents.remove_holder(helper)
  expect documents.copy(plugin, given, to: helper) fails :missing_right
  expect documents.copy(host, draft, to: helper) fails :unknown_holder
  expect documents.copy(host, given, to: helper) fails :not_held

  _ = documents.recall(host, draft)
  expect documents.copy(plugin, given, to: helper) fails :not_held
}

test "only the rights of the handle that's presented count" {
  var documents = HandleTable<Text>.new()
  Cast { host, plugin, draft, .. } = set_up(edit documents)
  weak = documents.copy(host, draft, to: host, rights: only([]))
  expect not overwrite(edit documents, host, weak, "final")
  expect documents.copy(host, weak, to: plugin) fails :missing_right
  expect documents.rights_of(host, draft) == Rights.all()
}
