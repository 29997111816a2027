// Makes each of the package's calls, on values that can't be copied. test/importer.sh releases this
// in a project of its own, since a release only checks the parts of a package that it reaches.
import handles { HandleTable, Rights, Succession }

unique type Connection { name: Text }

fn main() {
  var connections = HandleTable<Connection>.new()
  host = connections.add_holder()
  plugin = connections.add_holder()
  first = connections.insert(host, Connection { name: "database" })
  loan = connections.lend(host, first, to: plugin)
  given = connections.copy(plugin, plugin.handle(loan.given.number), to: plugin)
  moved = connections.transfer(plugin, given, to: host)
  if edit connections.get(host, moved) is some(connection) { connection.name.add(" (busy)") }

  Console.print("{connections.has_holder(plugin)} {connections.has(plugin, given)}")
  var elsewhere = HandleTable<Connection>.new()
  Console.print("{connections.has(elsewhere.add_holder(), first)}")
  Console.print("{connections.handles_of(plugin)} {connections.handle_count(plugin)}")
  for value_id in connections.value_ids() {
    Console.print("{value_id} is reached by {connections.holders_of(value_id)}")
  }

  if connections.value_id(host, moved) is some(value_id) {
    Console.print(connections.value(value_id)?.name else "gone")
  }

  Console.print(connections.read(plugin, loan.given)?.name else "gone")
  viewer = connections.copy(host, first, to: plugin, rights: :only(Rights.of([:transfer])))
  if connections.rights_of(plugin, viewer) is some(rights) { Console.print("{rights}") }
  _ = connections.lend(plugin, viewer, to: host) catch e { Console.print("{e}") }
  connections.narrow(host, first, without: Rights.of([:edit, :copy]))
  if connections.rights_of(host, moved) is some(rights) { Console.print("{rights}") }
  Console.print("{connections.holders_of(connections.value_ids()[0], able_to: :edit)} can edit")
  hang_up(connections.redirect(host, loan.kept, Connection { name: "replica" }))
  hang_up(connections.recall(host, first))
  heir = connections.add_holder()
  _ = connections.insert(plugin, Connection { name: "queue" })
  _ = connections.copy(host, first, to: plugin, rights: :only(Rights.of([])))
  Succession { inherited, closed, handed_back } = connections.replace_holder(plugin, heir)
  for pair in inherited { Console.print("{pair.was} is now {pair.now}") }
  for handle in closed { Console.print("{handle} was closed") }
  hang_up(handed_back)
  hang_up(connections.remove_holder(heir))
  if take connections.close(host, first) is some(connection) { hang_up([connection]) }
  _ = connections.insert(plugin, Connection { name: "cache" }) catch e { Console.print("{e}") }
}

fn hang_up(take connections: List<Connection>) {
  for connection in connections { Console.print("hung up on {connection.name}") }
}
