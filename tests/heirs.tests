// Leaves a departing holder's handles to an heir, as a user of the package would.
import handles { Handle, HandleTable, Holder, Inherited, Rights, Succession }
import ./cast { Cast, counts, only, set_up }

fn pairs(succession: Succession<Text>) -> List<(Int, Int)> {
  succession.inherited.map(pair => (pair.was.number, pair.now.number))
}

fn readable(documents: HandleTable<Text>, holder: Holder<Text>) -> List<Text> {
  documents.handles_of(holder)
    .filter_map(handle => documents.read(holder, handle).map(text => copy text))
}

test "an heir can recall the old holder's copies, and the host can still recall the heir's handle" {
  var documents = HandleTable<Text>.new()
  Cast { host, plugin, helper, newcomer, draft } = set_up(edit documents)
  loan = documents.lend(host, draft, to: plugin)
  passed_on = documents.copy(plugin, loan.given, to: helper)

  upgrade = documents.replace_holder(plugin, heir: newcomer)
  now = newcomer.handle(1)
  expect upgrade.inherited == [Inherited { was: plugin.handle(1), now }]
  expect upgrade.handed_back.is_empty()
  expect documents.read(newcomer, now) == "draft"
  expect documents.rights_of(newcomer, now) == Rights.all()
  expect documents.holders_of(try documents.value_id(host, draft)) == [host, helper, newcomer]

  expect documents.recall(newcomer, now).is_empty()
  expect not documents.has(helper, passed_on) and documents.has(newcomer, now)
  expect documents.recall(host, host.handle(2)).is_empty() and not documents.has(newcomer, now)
}

test "an heir gets its own next numbers, in the order that the old holder got the handles" {
  var documents = HandleTable<Text>.new()
  Cast { host, plugin, newcomer, draft, .. } = set_up(edit documents)
  for text in ["a", "b", "c"] { _ = documents.insert(plugin, text) }
  expect documents.close(plugin, plugin.handle(2)) == "b"
  expect documents.transfer(plugin, plugin.handle(1), to: plugin).number == 4
  expect documents.copy(host, draft, to: newcomer).number == 1
  expect documents.copy(host, draft, to: plugin).number == 5

  upgrade = documents.replace_holder(plugin, heir: newcomer)
  expect pairs(upgrade) == [(3, 2), (4, 3), (5, 4)] and upgrade.handed_back.is_empty()
  expect documents.handles_of(newcomer).map(handle => handle.number) == [1, 2, 3, 4]
  expect readable(documents, newcomer) == ["draft", "c", "a", "draft"]
  expect documents.close(newcomer, newcomer.handle(2)) == "c"
}

test "inherited handles stay redirected, keep their rights, and can be narrowed" {
  var documents = HandleTable<Text>.new()
  Cast { host, plugin, helper, newcomer, draft } = set_up(edit documents)
  given_rights = Rights.of([:copy, :transfer])
  loan = documents.lend(host, draft, to: plugin, rights: :only(given_rights))
  expect documents.redirect(host, loan.kept, "redacted").is_empty()
  onward = documents.lend(plugin, loan.given, to: helper)

  upgrade = documents.replace_holder(plugin, heir: newcomer)
  expect pairs(upgrade) == [(1, 1), (2, 2)] and upgrade.handed_back.is_empty()
  expect readable(documents, newcomer) == ["redacted", "redacted"]
  inherited = documents.handles_of(newcomer)
  for now in inherited { expect documents.rights_of(newcomer, now) == given_rights }

  documents.narrow(host, loan.kept, without: Rights.of([:copy]))
  for now in inherited {
    expect documents.rights_of(newcomer, now) == Rights.of([:transfer])
  }

  expect documents.rights_of(helper, onward.given) == Rights.of([:transfer])

  expect documents.recall(newcomer, newcomer.handle(2)).is_empty()
  expect not documents.has(helper, onward.given) and documents.handles_of(newcomer) == inherited
  expect documents.recall(host, loan.kept) == ["redacted"]
}

test "an heir's own copy stays a separate handle, below the one that it inherits" {
  var documents = HandleTable<Text>.new()
  Cast { host, plugin, helper, draft, .. } = set_up(edit documents)
  own = documents.copy(plugin, documents.copy(host, draft, to: plugin), to: helper)
  expect pairs(documents.replace_holder(plugin, heir: helper)) == [(1, 2)]
  expect documents.holders_of(try documents.value_id(host, draft)) == [host, helper]

  now = helper.handle(2)
  expect documents.recall(helper, own).is_empty() and documents.handles_of(helper) == [own, now]
  expect documents.recall(helper, now).is_empty() and documents.handles_of(helper) == [now]
}

test "a holder and its heir have to be two holders in the table" {
  var documents = HandleTable<Text>.new(), elsewhere = HandleTable<Text>.new()
  Cast { host, plugin, helper, newcomer, draft } = set_up(edit documents)
  stranger = set_up(edit elsewhere).newcomer
  given = documents.copy(host, draft, to: plugin)
  _ = documents.remove_holder(helper)
  for heir in [helper, plugin, stranger] {
    expect documents.replace_holder(plugin, heir) fails :unknown_holder
  }

  for holder in [helper, stranger] {
    expect documents.replace_holder(holder, heir: newcomer) fails :unknown_holder
  }

  expect documents.read(plugin, given) == "draft"
  expect pairs(documents.replace_holder(plugin, heir: newcomer)) == [(1, 1)]
  expect documents.close(plugin, given) fails :not_held
  expect documents.replace_holder(plugin, heir: newcomer) fails :unknown_holder
}

test "a holder with nothing to leave uses up none of its heir's numbers" {
  var documents = HandleTable<Text>.new()
  Cast { host, plugin, helper, newcomer, draft } = set_up(edit documents)
  upgrade = documents.replace_holder(plugin, heir: newcomer)
  expect upgrade.inherited.is_empty() and upgrade.handed_back.is_empty()
  expect not documents.has_holder(plugin)

  _ = documents.insert(helper, "notes")
  expect documents.remove_holder(helper) == ["notes"]
  expect documents.copy(host, draft, to: newcomer) == newcomer.handle(1)
}

test "a handle that can't be transferred is closed, and its copies can still be recalled" {
  var documents = HandleTable<Text>.new()
  Cast { host, plugin, helper, newcomer, draft } = set_up(edit documents)
  tied = documents.copy(host, draft, to: plugin, rights: only([:edit, :copy, :redirect]))
  passed_on = documents.copy(plugin, tied, to: helper)
  _ = documents.copy(host, draft, to: plugin, rights: only([:transfer]))

  upgrade = documents.replace_holder(plugin, heir: newcomer)
  expect pairs(upgrade) == [(2, 1)] and upgrade.handed_back.is_empty()
  expect documents.handles_of(newcomer) == [newcomer.handle(1)]
  expect documents.rights_of(newcomer, newcomer.handle(1)) == Rights.of([:transfer])
  expect not documents.has(plugin, tied) and documents.has(helper, passed_on)
  expect documents.recall(host, draft).is_empty() and not documents.has(helper, passed_on)
}

test "a value comes back if its last handle has lost the right to transfer" {
  var documents = HandleTable<Text>.new()
  Cast { host, plugin, newcomer, draft, .. } = set_up(edit documents)
  _ = documents.copy(host, draft, to: plugin)
  documents.narrow(host, draft, without: Rights.of([:transfer]))
  expect documents.close(host, draft) is none

  upgrade = documents.replace_holder(plugin, heir: newcomer)
  expect upgrade.inherited.is_empty() and upgrade.handed_back == ["draft"]
  expect documents.value_ids().is_empty()
}

test "an upgrade names the loan that it closed, and not a copy that was already recalled" {
  var documents = HandleTable<Text>.new()
  Cast { host, plugin, helper, newcomer, draft } = set_up(edit documents)
  loan = documents.lend(host, draft, to: plugin, rights: only([:edit, :copy]))
  passed_on = documents.copy(plugin, loan.given, to: helper)

  upgrade = documents.replace_holder(plugin, heir: newcomer)
  expect upgrade.inherited.is_empty() and upgrade.handed_back.is_empty()
  expect upgrade.closed == [plugin.handle(1)]
  expect documents.read(helper, passed_on) == "draft"
  expect documents.recall(host, loan.kept).is_empty() and not documents.has(helper, passed_on)

  empty_handed = documents.replace_holder(helper, heir: newcomer)
  expect empty_handed == Succession { inherited: [], handed_back: [] }
  expect upgrade != empty_handed
}

test "an upgrade names each handle as inherited or as closed, in the order that they were got" {
  var documents = HandleTable<Text>.new()
  Cast { host, plugin, helper, newcomer, draft } = set_up(edit documents)
  for text in ["a", "b"] { _ = documents.insert(plugin, text) }
  _ = documents.copy(host, draft, to: plugin, rights: only([]))
  helpers_own = documents.insert(helper, "c")
  _ = documents.copy(helper, helpers_own, to: plugin, rights: only([:edit]))
  expect documents.close(helper, helpers_own) is none
  _ = documents.copy(host, draft, to: plugin, rights: only([:transfer]))
  loan = documents.lend(host, draft, to: plugin)
  documents.narrow(host, loan.kept, without: Rights.of([:transfer]))
  expect documents.close(plugin, plugin.handle(1)) == "a"
  everyone = [host, plugin, helper, newcomer]
  expect counts(documents, everyone) == [2, 5, 0, 0]

  upgrade = documents.replace_holder(plugin, heir: newcomer)
  expect pairs(upgrade) == [(2, 1), (5, 2)] and upgrade.handed_back == ["c"]
  expect upgrade.closed == [3, 4, 6].map(number => plugin.handle(number))
  expect counts(documents, everyone) == [2, 0, 0, 2]
}

test "a loan that one upgrade passed on can be narrowed, and is then closed by the next" {
  var documents = HandleTable<Text>.new()
  Cast { host, plugin, helper, newcomer, draft } = set_up(edit documents)
  loan = documents.lend(host, draft, to: plugin)
  expect documents.insert(plugin, "notes") == plugin.handle(2)
  expect documents.insert(helper, "cache") == helper.handle(1)

  first = documents.replace_holder(plugin, heir: helper)
  expect pairs(first) == [(1, 2), (2, 3)]
  expect first.closed.is_empty() and first.handed_back.is_empty()

  documents.narrow(host, loan.kept, without: Rights.of([:transfer]))
  second = documents.replace_holder(helper, heir: newcomer)
  expect pairs(second) == [(1, 1), (3, 2)]
  expect second.closed == [helper.handle(2)] and second.handed_back.is_empty()
  expect documents.read(newcomer, newcomer.handle(1)) == "cache"
  expect documents.read(newcomer, newcomer.handle(2)) == "notes"
  expect counts(documents, [host, plugin, helper, newcomer]) == [2, 0, 0, 2]
}

test "an heir doesn't get a handle that can't be transferred, even a copy of its own" {
  var documents = HandleTable<Text>.new()
  Cast { host, plugin, helper, draft, .. } = set_up(edit documents)
  tied = documents.copy(host, draft, to: plugin, rights: only([:copy]))
  passed_on = documents.copy(plugin, tied, to: helper)

  upgrade = documents.replace_holder(plugin, heir: host)
  expect upgrade.inherited.is_empty() and upgrade.handed_back.is_empty()
  expect upgrade.closed == [plugin.handle(1)]
  expect documents.read(helper, passed_on) == "draft"
  _ = documents.recall(host, draft)
  expect documents.read(helper, passed_on) is none
  expect documents.insert(host, "memo") == host.handle(2)
}
