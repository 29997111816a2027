// Runs the table on a million handles, in the shapes that would overflow the stack or take
// quadratic time in a simpler design, and prints how long each takes.
import handles { Handle, HandleTable, Holder, Rights, Succession }

const count = 1_000_000

data Scene { numbers: HandleTable<Int>, host: Holder<Int>, plugin: Holder<Int>, root: Handle<Int> }

fn confirm(fact: Bool) {
  if not fact { panic("the table gave a wrong answer") }
}

// Gives the plug-in a chain of copies, each made from the one before.
fn Scene.chain(edit self, length: Size) -> List<Handle<Int>> {
  var links: List<Handle<Int>> = [@numbers.copy(@host, @root, to: @plugin)]
  for at in 1..length {
    links.push(@numbers.copy(@plugin, links[at - 1], to: @plugin))
  }

  links
}

fn deep_chain(edit scene: Scene) {
  _ = scene.chain(count)
  _ = scene.numbers.redirect(scene.host, scene.root, 2)
  confirm(scene.numbers.recall(scene.host, scene.root) == [2])
}

// Asking for a handle's rights mustn't walk up the chain.
fn narrowed_chain(edit scene: Scene) {
  last = scene.chain(count)[count - 1]
  scene.numbers.narrow(scene.host, scene.root, without: Rights.of([:edit]))
  left = Rights.of([:copy, :transfer, :redirect])
  for _ in 0..count { confirm(scene.numbers.rights_of(scene.plugin, last) == left) }
  confirm(scene.numbers.get(scene.plugin, last) is none)
  confirm(scene.numbers.holders_of(scene.numbers.value_ids()[0], able_to: :edit) == [scene.host])
  _ = scene.numbers.recall(scene.host, scene.root)
}

fn wide_fan(edit scene: Scene) {
  for _ in 0..count {
    _ = scene.numbers.copy(scene.host, scene.root, to: scene.plugin)
  }

  confirm(scene.numbers.remove_holder(scene.plugin).is_empty())
}

// Each close, from the bottom of the chain up, has half a million descendants to keep.
fn fan_below_a_closing_chain(edit scene: Scene) {
  links = scene.chain(count / 2)
  for _ in 0..count / 2 {
    _ = scene.numbers.copy(scene.plugin, links[links.size - 1], to: scene.plugin)
  }

  for link in reverse links { _ = scene.numbers.close(scene.plugin, link) }
  confirm(scene.numbers.handles_of(scene.plugin).size == count / 2)
  _ = scene.numbers.recall(scene.host, scene.root)
}

// A small recall mustn't pay for the rest of the table.
fn small_recalls_in_a_large_table(edit scene: Scene) {
  loans =
    List.filled_by(count / 2, _ => scene.numbers.lend(scene.host, scene.root, to: scene.plugin))
  for loan in loans {
    _ = scene.numbers.recall(scene.host, loan.kept)
    _ = scene.numbers.close(scene.host, loan.kept)
  }
}

// Nor must a small narrowing.
fn small_narrowings_in_a_large_table(edit scene: Scene) {
  loans =
    List.filled_by(count / 2, _ => scene.numbers.lend(scene.host, scene.root, to: scene.plugin))
  for loan in loans {
    scene.numbers.narrow(scene.host, loan.kept, without: Rights.all())
    confirm(scene.numbers.rights_of(scene.plugin, loan.given) == Rights.of([]))
  }

  _ = scene.numbers.recall(scene.host, scene.root)
}

fn inherited_chain(edit scene: Scene) {
  _ = scene.chain(count)
  heir = scene.numbers.add_holder()
  Succession { inherited, closed, handed_back } = scene.numbers.replace_holder(scene.plugin, heir)
  confirm(inherited.size == count and closed.is_empty() and handed_back.is_empty())
  for at, pair in inherited {
    confirm(pair.was == scene.plugin.handle(at + 1) and pair.now == heir.handle(at + 1))
  }

  _ = scene.numbers.recall(scene.host, scene.root)
  confirm(scene.numbers.handles_of(heir).is_empty())
}

// Every other handle lacks the right to transfer.
fn half_inherited_fan(edit scene: Scene) {
  for _ in 0..count / 2 {
    _ = scene.numbers.copy(scene.host, scene.root, to: scene.plugin, rights: :only(Rights.of([])))
    _ = scene.numbers.copy(scene.host, scene.root, to: scene.plugin)
  }

  upgrade = scene.numbers.replace_holder(scene.plugin, heir: scene.numbers.add_holder())
  confirm(upgrade.inherited.size == count / 2 and upgrade.closed.size == count / 2)
  for at, handle in upgrade.closed { confirm(handle == scene.plugin.handle(2 * at + 1)) }
  _ = scene.numbers.recall(scene.host, scene.root)
}

// An heir of one handle mustn't pay for its descendants, or for what the heir already has.
fn small_successions_above_a_large_fan(edit scene: Scene) {
  var keeper = scene.numbers.add_holder()
  top = scene.numbers.copy(scene.host, scene.root, to: keeper)
  for _ in 0..count / 2 { _ = scene.numbers.copy(keeper, top, to: scene.plugin) }
  for _ in 0..count / 4 {
    heir = scene.numbers.add_holder()
    confirm(scene.numbers.replace_holder(keeper, heir).inherited.size == 1)
    keeper = heir
  }

  for _ in 0..count / 4 {
    guest = scene.numbers.add_holder()
    _ = scene.numbers.copy(keeper, keeper.handle(1), to: guest)
    confirm(scene.numbers.replace_holder(guest, heir: scene.plugin).inherited.size == 1)
  }

  _ = scene.numbers.recall(keeper, keeper.handle(1))
  confirm(scene.numbers.handles_of(scene.plugin).is_empty())
  _ = scene.numbers.recall(scene.host, scene.root)
}

// A host that enforces a quota counts the plug-in's handles before each copy.
fn copies_at_a_quota(edit scene: Scene) {
  quota = 100_000
  given = scene.numbers.copy(scene.host, scene.root, to: scene.plugin)
  for _ in 1..quota {
    _ = scene.numbers.copy(scene.plugin, given, to: scene.plugin)
  }

  start = Clock.monotonic()
  for round in 0..20_000 {
    _ = scene.numbers.close(scene.plugin, scene.plugin.handle(round + 2))
    confirm(scene.numbers.handle_count(scene.plugin) == quota - 1)
    _ = scene.numbers.copy(scene.plugin, given, to: scene.plugin)
  }

  if Clock.monotonic() - start >= 1s { panic("enforcing a quota stalled the host") }
  _ = scene.numbers.recall(scene.host, scene.root)
}

// Every shape ends with the root as the only handle.
fn measure<E>(title: Str, shape: fn(edit Scene) fails E) {
  var numbers = HandleTable<Int>.new()
  host = numbers.add_holder()
  plugin = numbers.add_holder()
  root = numbers.insert(host, 1)
  var scene = Scene { numbers, host, plugin, root }

  start = Clock.monotonic()
  shape(edit scene)
  Console.print("{title}: {(Clock.monotonic() - start).ms()} ms")
  confirm(scene.numbers.close(host, root) == 1 and scene.numbers.value_ids().is_empty())
}

fn main() {
  measure("a deep chain", deep_chain)
  measure("a deep chain that's narrowed", narrowed_chain)
  measure("a wide fan", wide_fan)
  measure("a fan below a closing chain", fan_below_a_closing_chain)
  measure("small recalls in a large table", small_recalls_in_a_large_table)
  measure("small narrowings in a large table", small_narrowings_in_a_large_table)
  measure("a deep chain that's inherited", inherited_chain)
  measure("a wide fan, of which half is inherited", half_inherited_fan)
  measure("small successions above a large fan", small_successions_above_a_large_fan)
  measure("copies at a quota", copies_at_a_quota)
}
