// Takes values that can't be copied through each call that hands values back. A Connection reports
// when it's dropped, so these tests also see if the table drops one, or keeps one that it returned.
import handles { Handle, HandleTable, Holder, Rejected }
import ./cast { only }

port Wire {
  hang_up(number: Int)
}

unique type Connection { number: Int, sent: Text = "" } cleanup Wire.hang_up(number)

fn hung_up() -> List<Int> { Wire.hang_up.calls.map(call => call.args.number).sorted() }

fn numbers_of(connections: [Connection]) -> List<Int> {
  connections.map(connection => connection.number).sorted()
}

// The host has connection 1, and has given it to the plug-in, which has passed it on to the helper.
data Chain {
  host: Holder<Connection>,
  plugin: Holder<Connection>,
  helper: Holder<Connection>,
  first: Handle<Connection>,
  given: Handle<Connection>,
  passed_on: Handle<Connection>,
}

fn set_up_chain(edit pool: HandleTable<Connection>) -> Chain {
  host = pool.add_holder()
  plugin = pool.add_holder()
  helper = pool.add_holder()
  first = pool.insert(host, Connection { number: 1 })
  given = pool.copy(host, first, to: plugin)
  Chain { host, plugin, helper, first, given, passed_on: pool.copy(plugin, given, to: helper) }
}

test "a value that can't be copied comes back, even from an insert that's refused" {
  var pool = HandleTable<Connection>.new(), elsewhere = HandleTable<Connection>.new()
  stranger = elsewhere.add_holder()
  _ = pool.insert(stranger, Connection { number: 1 }) catch rejected {
    expect rejected.reason is :unknown_holder
    expect rejected.value.number == 1 and hung_up().is_empty()
  }

  expect hung_up() == [1] and pool.value_ids().is_empty()

  host = pool.add_holder()
  handle = pool.insert(host, Connection { number: 2 })
  expect pool.close(host, handle)?.number == 2
}

test "a recall hands back each substitute in its branch, as it was last edited" {
  var pool = HandleTable<Connection>.new()
  Chain { host, plugin, helper, first, given, passed_on } = set_up_chain(edit pool)
  expect pool.redirect(host, first, Connection { number: 2 }).is_empty()
  expect pool.redirect(plugin, given, Connection { number: 3 }).is_empty()
  if edit pool.get(helper, passed_on) is some(connection) { connection.sent.add("hello") }

  handed_back = pool.recall(host, first)
  expect handed_back.map(c => "{c.number}:{c.sent}").sorted() == ["2:", "3:hello"]
  expect hung_up().is_empty()

  _ = take handed_back
  expect hung_up() == [2, 3] and pool.get(host, first)?.number == 1
}

test "a redirect hands back the substitutes that it displaces" {
  var pool = HandleTable<Connection>.new()
  Chain { host, plugin, helper, first, given, passed_on } = set_up_chain(edit pool)
  expect pool.redirect(host, first, Connection { number: 2 }).is_empty()
  expect pool.redirect(plugin, given, Connection { number: 3 }).is_empty()

  handed_back = pool.redirect(host, first, Connection { number: 4 })
  expect numbers_of(handed_back) == [2, 3] and hung_up().is_empty()
  expect pool.get(plugin, given)?.number == 4 and pool.get(helper, passed_on)?.number == 4

  _ = take handed_back
  expect hung_up() == [2, 3]
}

test "a substitute that isn't needed, or is refused, comes back still open" {
  var pool = HandleTable<Connection>.new()
  Chain { helper, first, passed_on, .. } = set_up_chain(edit pool)
  unused = pool.redirect(helper, passed_on, Connection { number: 2 })
  expect numbers_of(unused) == [2] and hung_up().is_empty()

  _ = pool.redirect(helper, first, Connection { number: 3 }) catch rejected {
    expect rejected.value.number == 3 and hung_up().is_empty()
  }

  expect hung_up() == [3] and numbers_of(unused) == [2]
}

test "removing a holder hands back just what nobody else can reach" {
  var pool = HandleTable<Connection>.new()
  Chain { host, plugin, helper, .. } = set_up_chain(edit pool)
  _ = pool.lend(helper, pool.insert(helper, Connection { number: 2 }), to: helper)
  expect pool.remove_holder(host).is_empty() and pool.remove_holder(plugin).is_empty()

  handed_back = pool.remove_holder(helper)
  expect numbers_of(handed_back) == [1, 2] and hung_up().is_empty()

  _ = take handed_back
  _ = take pool
  expect hung_up() == [1, 2]
}

test "a removal with an heir hands back, still open, just what the heir doesn't get" {
  var pool = HandleTable<Connection>.new()
  Chain { host, plugin, helper, .. } = set_up_chain(edit pool)
  _ = pool.insert(plugin, Connection { number: 2 })
  third = pool.insert(host, Connection { number: 3 })
  _ = pool.copy(host, third, to: plugin, rights: only([]))
  expect pool.close(host, third) is none

  succession = pool.replace_holder(plugin, heir: helper)
  expect succession.inherited.map(pair => pool.read(helper, pair.now)?.number else 0) == [1, 2]
  expect numbers_of(succession.handed_back) == [3] and hung_up().is_empty()

  _ = take succession
  expect hung_up() == [3]
}

test "dropping a table drops each value that's left in it, once" {
  var pool = HandleTable<Connection>.new()
  Chain { plugin, given, .. } = set_up_chain(edit pool)
  expect pool.redirect(plugin, given, Connection { number: 2 }).is_empty() and hung_up().is_empty()

  _ = take pool
  expect hung_up() == [1, 2]
}
