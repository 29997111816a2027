// Leaves a departing holder's handles to an heir, as a user of the package would.
import handles { Handle, HandleTable, Holder, Inherited, Rights, Succession }

// The host has inserted "draft", as its number 1.
data Cast {
  host: Holder<Text>,
  old_plugin: Holder<Text>,
  helper: Holder<Text>,
  new_plugin: Holder<Text>,
  draft: Handle<Text>,
}

fn set_up(edit documents: HandleTable<Text>) -> Cast {
  host = documents.add_holder()
  old_plugin = documents.add_holder()
  helper = documents.add_holder()
  new_plugin = documents.add_holder()
  Cast { host, old_plugin, helper, new_plugin, draft: documents.insert(host, "draft") }
}

fn pairs(succession: Succession<Text>) -> List<(Int, Int)> {
  succession.inherited.map(handle => (handle.was.number, handle.now.number))
}

fn counts(documents: HandleTable<Text>, holders: [Holder<Text>]) -> List<Int> {
  holders.map(holder => Int(documents.handle_count(holder)))
}

fn readable(documents: HandleTable<Text>, holder: Holder<Text>) -> List<Text> {
  documents.handles_of(holder)
    .filter_map(handle => documents.read(holder, handle).map(text => copy text))
}

test "an heir can recall the old holder's copies, and the host can still recall the heir's handle" {
  var documents = HandleTable<Text>.new()
  Cast { host, old_plugin, helper, new_plugin, draft } = set_up(edit documents)
  loan = documents.lend(host, draft, to: old_plugin)
  passed_on = documents.copy(old_plugin, loan.given, to: helper)

  upgrade = documents.replace_holder(old_plugin, heir: new_plugin)
  now = new_plugin.handle(1)
  expect upgrade.inherited == [Inherited { was: old_plugin.handle(1), now }]
  expect upgrade.handed_back.is_empty()
  expect documents.read(new_plugin, now) == "draft"
  expect documents.rights_of(new_plugin, now) == Rights.all()
  expect documents.holders_of(try documents.value_id(host, draft)) == [host, helper, new_plugin]

  expect documents.recall(new_plugin, now).is_empty()
  expect not documents.has(helper, passed_on) and documents.has(new_plugin, now)
  expect documents.recall(host, host.handle(2)).is_empty() and not documents.has(new_plugin, now)
}

test "an heir gets its own next numbers, in the order that the old holder got the handles" {
  var documents = HandleTable<Text>.new()
  Cast { host, old_plugin, new_plugin, draft, .. } = set_up(edit documents)
  for text in ["a", "b", "c"] { _ = documents.insert(old_plugin, text) }
  expect documents.close(old_plugin, old_plugin.handle(2)) == "b"
  expect documents.transfer(old_plugin, old_plugin.handle(1), to: old_plugin).number == 4
  expect documents.copy(host, draft, to: new_plugin).number == 1
  expect documents.copy(host, draft, to: old_plugin).number == 5

  upgrade = documents.replace_holder(old_plugin, heir: new_plugin)
  expect pairs(upgrade) == [(3, 2), (4, 3), (5, 4)] and upgrade.handed_back.is_empty()
  expect documents.handles_of(new_plugin).map(handle => handle.number) == [1, 2, 3, 4]
  expect readable(documents, new_plugin) == ["draft", "c", "a", "draft"]
  expect documents.close(new_plugin, new_plugin.handle(2)) == "c"
}

test "inherited handles stay redirected, keep their rights, and can be narrowed" {
  var documents = HandleTable<Text>.new()
  Cast { host, old_plugin, helper, new_plugin, draft } = set_up(edit documents)
  given_rights = Rights.of([:copy, :transfer])
  loan = documents.lend(host, draft, to: old_plugin, rights: :only(given_rights))
  expect documents.redirect(host, loan.kept, "redacted").is_empty()
  onward = documents.lend(old_plugin, loan.given, to: helper)

  upgrade = documents.replace_holder(old_plugin, heir: new_plugin)
  expect pairs(upgrade) == [(1, 1), (2, 2)] and upgrade.handed_back.is_empty()
  expect readable(documents, new_plugin) == ["redacted", "redacted"]
  inherited = documents.handles_of(new_plugin)
  for now in inherited { expect documents.rights_of(new_plugin, now) == given_rights }

  documents.narrow(host, loan.kept, without: Rights.of([:copy]))
  for now in inherited {
    expect documents.rights_of(new_plugin, now) == Rights.of([:transfer])
  }

  expect documents.rights_of(helper, onward.given) == Rights.of([:transfer])

  expect documents.recall(new_plugin, new_plugin.handle(2)).is_empty()
  expect not documents.has(helper, onward.given) and documents.handles_of(new_plugin) == inherited
  expect documents.recall(host, loan.kept) == ["redacted"]
}

test "an heir's own copy stays a separate handle, below the one that it inherits" {
  var documents = HandleTable<Text>.new()
  Cast { host, old_plugin, helper, draft, .. } = set_up(edit documents)
  own = documents.copy(old_plugin, documents.copy(host, draft, to: old_plugin), to: helper)
  expect pairs(documents.replace_holder(old_plugin, heir: helper)) == [(1, 2)]
  expect documents.holders_of(try documents.value_id(host, draft)) == [host, helper]

  now = helper.handle(2)
  expect documents.recall(helper, own).is_empty() and documents.handles_of(helper) == [own, now]
  expect documents.recall(helper, now).is_empty() and documents.handles_of(helper) == [now]
}

test "a holder and its heir have to be two holders in the table" {
  var documents = HandleTable<Text>.new(), elsewhere = HandleTable<Text>.new()
  Cast { host, old_plugin, helper, new_plugin, draft } = set_up(edit documents)
  stranger = set_up(edit elsewhere).new_plugin
  given = documents.copy(host, draft, to: old_plugin)
  _ = documents.remove_holder(helper)
  for heir in [helper, old_plugin, stranger] {
    expect documents.replace_holder(old_plugin, heir) fails :unknown_holder
  }

  for holder in [helper, stranger] {
    expect documents.replace_holder(holder, heir: new_plugin) fails :unknown_holder
  }

  expect documents.read(old_plugin, given) == "draft"
  expect pairs(documents.replace_holder(old_plugin, heir: new_plugin)) == [(1, 1)]
  expect documents.close(old_plugin, given) fails :not_held
  expect documents.replace_holder(old_plugin, heir: new_plugin) fails :unknown_holder
}

test "a holder with nothing to leave uses up none of its heir's numbers" {
  var documents = HandleTable<Text>.new()
  Cast { host, old_plugin, helper, new_plugin, draft } = set_up(edit documents)
  upgrade = documents.replace_holder(old_plugin, heir: new_plugin)
  expect upgrade.inherited.is_empty() and upgrade.handed_back.is_empty()
  expect not documents.has_holder(old_plugin)

  _ = documents.insert(helper, "notes")
  expect documents.remove_holder(helper) == ["notes"]
  expect documents.copy(host, draft, to: new_plugin) == new_plugin.handle(1)
}

test "a handle that can't be transferred is closed, and its copies can still be recalled" {
  var documents = HandleTable<Text>.new()
  Cast { host, old_plugin, helper, new_plugin, draft } = set_up(edit documents)
  tied =
    documents.copy(host, draft, to: old_plugin, rights: :only(Rights.of([:edit, :copy, :redirect])))
  passed_on = documents.copy(old_plugin, tied, to: helper)
  _ = documents.copy(host, draft, to: old_plugin, rights: :only(Rights.of([:transfer])))

  upgrade = documents.replace_holder(old_plugin, heir: new_plugin)
  expect pairs(upgrade) == [(2, 1)] and upgrade.handed_back.is_empty()
  expect documents.handles_of(new_plugin) == [new_plugin.handle(1)]
  expect documents.rights_of(new_plugin, new_plugin.handle(1)) == Rights.of([:transfer])
  expect not documents.has(old_plugin, tied) and documents.has(helper, passed_on)
  expect documents.recall(host, draft).is_empty() and not documents.has(helper, passed_on)
}

test "a value comes back if its last handle has lost the right to transfer" {
  var documents = HandleTable<Text>.new()
  Cast { host, old_plugin, new_plugin, draft, .. } = set_up(edit documents)
  _ = documents.copy(host, draft, to: old_plugin)
  documents.narrow(host, draft, without: Rights.of([:transfer]))
  expect documents.close(host, draft) is none

  upgrade = documents.replace_holder(old_plugin, heir: new_plugin)
  expect upgrade.inherited.is_empty() and upgrade.handed_back == ["draft"]
  expect documents.value_ids().is_empty()
}

test "an upgrade names the loan that it closed, and not a copy that was already recalled" {
  var documents = HandleTable<Text>.new()
  Cast { host, old_plugin, helper, new_plugin, draft } = set_up(edit documents)
  loan = documents.lend(host, draft, to: old_plugin, rights: :only(Rights.of([:edit, :copy])))
  passed_on = documents.copy(old_plugin, loan.given, to: helper)

  upgrade = documents.replace_holder(old_plugin, heir: new_plugin)
  expect upgrade.inherited.is_empty() and upgrade.handed_back.is_empty()
  expect upgrade.closed == [old_plugin.handle(1)]
  expect documents.read(helper, passed_on) == "draft"
  expect documents.recall(host, loan.kept).is_empty() and not documents.has(helper, passed_on)

  empty_handed = documents.replace_holder(helper, heir: new_plugin)
  expect empty_handed == Succession { inherited: [], handed_back: [] }
  expect upgrade != empty_handed
}

test "an upgrade names each handle as inherited or as closed, in the order that they were got" {
  var documents = HandleTable<Text>.new()
  Cast { host, old_plugin, helper, new_plugin, draft } = set_up(edit documents)
  for text in ["a", "b"] { _ = documents.insert(old_plugin, text) }
  _ = documents.copy(host, draft, to: old_plugin, rights: :only(Rights.of([])))
  helpers_own = documents.insert(helper, "c")
  _ = documents.copy(helper, helpers_own, to: old_plugin, rights: :only(Rights.of([:edit])))
  expect documents.close(helper, helpers_own) is none
  _ = documents.copy(host, draft, to: old_plugin, rights: :only(Rights.of([:transfer])))
  loan = documents.lend(host, draft, to: old_plugin)
  documents.narrow(host, loan.kept, without: Rights.of([:transfer]))
  expect documents.close(old_plugin, old_plugin.handle(1)) == "a"
  everyone = [host, old_plugin, helper, new_plugin]
  expect counts(documents, everyone) == [2, 5, 0, 0]

  upgrade = documents.replace_holder(old_plugin, heir: new_plugin)
  expect pairs(upgrade) == [(2, 1), (5, 2)] and upgrade.handed_back == ["c"]
  expect upgrade.closed == [3, 4, 6].map(number => old_plugin.handle(number))
  expect counts(documents, everyone) == [2, 0, 0, 2]
}
