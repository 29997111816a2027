// A host bounds a plug-in's memory by a quota on its handles. That only works if the table's memory
// depends on how many handles work at once, and not on how many there have been.
import handles { Grant, Handle, HandleTable, Holder }
import tasks
import ./cast { only }

const rounds = 250
const burst = 2000

// There are never more than about 3,000 handles at once, which take about a megabyte. Keeping room
// for each round's burst would take 16 megabytes or more.
const limits = tasks.Limits { memory: 4 << 20 }

test "a plug-in can't fill memory by making copies and recalling them" {
  rights: Grant = each(Grant.same, only([:copy]))
  tasks.isolated(limits: limits, () => {
    var numbers = HandleTable<Int>.new()
    host = numbers.add_holder()
    plugin = numbers.add_holder()
    given = numbers.copy(host, numbers.insert(host, 1), to: plugin, rights)
    for _ in 0..rounds {
      source = numbers.copy(plugin, given, to: plugin)
      for _ in 0..burst { _ = numbers.copy(plugin, source, to: plugin) }
      _ = numbers.recall(plugin, source)
    }

    expect numbers.handles_of(plugin).size == rounds + 1
  })
}

type Making = copy | lend | insert
type Ending = close | transfer | recall | redirect | remove_holder

// Gives a holder a burst of handles, in one of the ways that handles are made.
fn make_burst(
  edit numbers: HandleTable<Int>,
  host: Holder<Int>,
  source: Handle<Int>,
  to: Holder<Int>,
  making: Making,
) -> List<Handle<Int>> {
  List.filled_by(burst, _ => match making {
    :copy => numbers.copy(host, source, to)
    :lend => {
      loan = numbers.lend(host, source, to)
      _ = numbers.close(host, loan.kept)
      loan.given
    }
    :insert => numbers.insert(to, 0)
  })
}

// Each round leaves behind a holder, a value and a handle or two, which have all had a burst.
test "however handles are made and given up, the room that they took is given back" {
  making = each(Making.all)
  ending = each(Ending.all)
  tasks.isolated(limits: limits, () => {
    var numbers = HandleTable<Int>.new()
    host = numbers.add_holder()
    for round in 0..rounds {
      plugin = numbers.add_holder()
      source = numbers.insert(host, round)
      _ = numbers.copy(host, source, to: plugin)
      made = make_burst(edit numbers, host, source, plugin, making)
      match ending {
        :close => {}
        :transfer => for handle in made {
          _ = numbers.close(host, numbers.transfer(plugin, handle, to: host))
        }
        :recall => _ = numbers.recall(host, source)
        :redirect => _ = numbers.redirect(host, source, 0)
        :remove_holder => _ = numbers.remove_holder(plugin)
      }

      for handle in made {
        if numbers.has(plugin, handle) { _ = numbers.close(plugin, handle) }
      }

      expect numbers.handles_of(plugin).size <= 1
    }

    expect numbers.handles_of(host).size == rounds
  })
}

// Each round leaves behind a holder with one handle, who has inherited a burst.
test "the room that inherited handles took is given back" {
  tasks.isolated(limits: limits, () => {
    var numbers = HandleTable<Int>.new()
    host = numbers.add_holder()
    source = numbers.insert(host, 0)
    for round in 0..rounds {
      plugin = numbers.add_holder()
      heir = numbers.add_holder()
      _ = numbers.insert(plugin, round)
      _ = make_burst(edit numbers, host, source, plugin, :copy)
      expect numbers.replace_holder(plugin, heir).inherited.size == burst + 1
      _ = numbers.recall(host, source)
      expect numbers.handles_of(heir).size == 1
    }
  })
}
