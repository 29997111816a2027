// A host bounds a plug-in's memory by a quota on its handles. That only works if the table's memory
// depends on how many handles work at once, and not on how many there have been.
import handles { HandleTable }
import tasks

const rounds = 250
const burst = 2000

// There are never more than about 3,000 handles at once, which take about a megabyte. Keeping room
// for each round's burst would take 16 megabytes or more.
const limits = tasks.Limits { memory: 4 << 20 }

test "a plug-in can't fill memory by making copies and recalling them" {
  tasks.isolated(limits: limits, () => {
    var numbers = HandleTable<Int>.new()
    host = numbers.add_holder()
    plugin = numbers.add_holder()
    given = numbers.copy(host, numbers.insert(host, 1), to: plugin)
    for _ in 0..rounds {
      source = numbers.copy(plugin, given, to: plugin)
      for _ in 0..burst { _ = numbers.copy(plugin, source, to: plugin) }
      _ = numbers.recall(plugin, source)
    }

    expect numbers.handles_of(plugin).size == rounds + 1
  })
}
