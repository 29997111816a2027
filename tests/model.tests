// Compares the table with a slow model that's written from the spec's words. The model forgets
// nothing: it keeps every handle that there has ever been, with the one that it was copied from.
import handles { Handle, HandleTable, Holder, Loan, Refusal, Rejected }
import random

// A holder's position in the order that they were added.
type Who = Size

data Record { holder: Who, number: Int, value: Int, source: Size?, works: Bool = true }
data Member { last_number: Int = 0, is_present: Bool = true }
data Model { records: List<Record> = [], members: List<Member> = [], unreturned: List<Int> = [] }

fn Model.find(self, holder: Who, number: Int) -> Size? {
  @records.find_where(
    record => record.works and record.holder == holder and record.number == number
  )
}

fn Model.descends(self, record: Size, ancestor: Size) -> Bool {
  @records[record].source is some(source) and (source == ancestor or @descends(source, ancestor))
}

fn Model.next_number(edit self, holder: Who) -> Int {
  @members[holder].last_number += 1
  @members[holder].last_number
}

fn Model.add(edit self, holder: Who, value: Int, source: Size?) -> Size {
  number = @next_number(holder)
  @records.push(Record { holder, number, value, source })
  @records.size - 1
}

// Takes out the values that no working handle reaches.
fn Model.hand_back(edit self) -> List<Int> {
  unreached = @unreturned.filter(value => not @records.any(r => r.works and r.value == value))
  @unreturned.retain(value => not unreached.has(value))
  unreached
}

type Action =
  | add_holder
  | remove_holder
  | insert
  | share
  | lend
  | transfer
  | close
  | recall
  | redirect

// `caller` presents the handle that `owner` knows by `number`.
data Step { action: Action, caller: Who, owner: Who, number: Int, to: Who }

// What a call did: why it was refused, the handles that it made, and the values that it handed
// back.
data Outcome { refusal: Refusal? = none, made: List<(Int, Int)> = [], handed_back: List<Int> = [] }

fn Model.refusal(self, step: Step) -> Refusal? {
  is_held = step.caller == step.owner and @find(step.caller, step.number) is not none
  match step.action {
    :add_holder => none
    :remove_holder | :insert => if @members[step.caller].is_present {
      none
    } else {
      :unknown_holder
    }
    _ if not is_held => :not_held
    :share | :lend | :transfer => if @members[step.to].is_present { none } else { :unknown_holder }
    :close | :recall | :redirect => none
  }
}

// Takes a step that isn't refused, and returns the records that got new numbers.
fn Model.change(edit self, step: Step, new_value: Int) -> List<Size> {
  held = @find(step.caller, step.number)
  match (step.action, held) {
    (:add_holder, _) => @members.push(Member {})
    (:remove_holder, _) => {
      @members[step.caller].is_present = false
      for edit record in @records {
        if record.holder == step.caller { record.works = false }
      }
    }
    (:insert, _) => return [@add(step.caller, new_value, none)]
    (:share, some(at)) => return [@add(step.to, @records[at].value, at)]
    (:lend, some(at)) => {
      kept = @add(step.caller, @records[at].value, at)
      return [kept, @add(step.to, @records[at].value, kept)]
    }
    (:transfer, some(at)) => {
      number = @next_number(step.to)
      @records[at] = Record { ..@records[at], holder: step.to, number }
      return [at]
    }
    (:close, some(at)) => @records[at].works = false
    (:recall, some(at)) => for other in 0..@records.size {
      if @descends(other, at) { @records[other].works = false }
    }
    (:redirect, some(at)) => for other in 0..@records.size {
      if @descends(other, at) { @records[other].value = new_value }
    }
    (_, none) => panic("a step without a handle is refused")
  }

  []
}

fn Model.run(edit self, step: Step, new_value: Int) -> Outcome {
  if step.action is :insert | :redirect { @unreturned.push(new_value) }
  refusal = @refusal(step)
  made = if refusal is none { @change(step, new_value) } else { [] }
  handed_back = @hand_back()
  Outcome { refusal, made: made.map(at => (@records[at].holder, @records[at].number)), handed_back }
}

port Shredder {
  shred(number: Int)
}

// The real table holds these, which can't be copied, and which report when they're dropped.
unique type Ticket { number: Int } cleanup Shredder.shred(number)

data Real { tickets: HandleTable<Ticket>, holders: List<Holder<Ticket>> = [] }

fn Real.made(self, handles: [Handle<Ticket>]) -> Outcome {
  made = handles.map(handle => {
    who = @holders.find_where(holder => holder.handle(handle.number) == handle)
    (who else panic("a handle belongs to a holder"), handle.number)
  })

  Outcome { made }
}

fn returned(tickets: [Ticket]) -> Outcome {
  Outcome { handed_back: tickets.map(ticket => ticket.number).sorted() }
}

fn Real.call(edit self, step: Step, new_value: Int) -> Outcome {
  caller = @holders[step.caller]
  handle = @holders[step.owner].handle(step.number)
  to = @holders[step.to]
  match step.action {
    :add_holder => {
      @holders.push(@tickets.add_holder())
      Outcome {}
    }
    :remove_holder => returned(@tickets.remove_holder(caller))
    :insert => @made([@tickets.insert(caller, Ticket { number: new_value })])
    :share => @made([@tickets.copy(caller, handle, to)])
    :lend => {
      Loan { kept, given } = @tickets.lend(caller, handle, to)
      @made([kept, given])
    }
    :transfer => @made([@tickets.transfer(caller, handle, to)])
    :close => if @tickets.close(caller, handle) is some(ticket) {
      Outcome { handed_back: [ticket.number] }
    } else {
      Outcome {}
    }
    :recall => returned(@tickets.recall(caller, handle))
    :redirect => returned(@tickets.redirect(caller, handle, Ticket { number: new_value }))
  }
}

fn Real.run(edit self, step: Step, new_value: Int) -> Outcome {
  @call(step, new_value) catch e {
    match e {
      Refusal(refusal) => Outcome { refusal }
      Rejected(rejected) => Outcome {
        refusal: rejected.reason,
        handed_back: [rejected.value.number],
      }
    }
  }
}

// Tries every number that each holder has ever had, and reads every list.
fn expect_same_state(real: Real, model: Model) {
  for who, holder in real.holders {
    var working = List<Handle<Ticket>>()
    for number in 0..=model.members[who].last_number + 1 {
      expected = model.find(who, number).map(at => model.records[at].value)
      expect real.tickets.read(holder, holder.handle(number))?.number == expected
      expect real.tickets.get(holder, holder.handle(number))?.number == expected
      if expected is not none { working.push(holder.handle(number)) }
    }

    expect real.tickets.handles_of(holder) == working
    expect real.tickets.has_holder(holder) == model.members[who].is_present
  }

  value_ids = real.tickets.value_ids()
  expect value_ids.size == model.unreturned.size
  for at, value in model.unreturned {
    holders = model.records.filter(r => r.works and r.value == value).map(r => r.holder)
    expect real.tickets.value(value_ids[at])?.number == value
    expect real.tickets.holders_of(value_ids[at])
      == Set.of(holders).keys().sorted().map(who => real.holders[who])
  }
}

// Copies are the commonest, so that the branches grow deep before something cuts them down.
table Action.weight(self) -> Size {
  :share                        => 12
  :close                        => 6
  :lend or :transfer            => 3
  :insert or :redirect          => 2
  :recall                       => 2
  :add_holder or :remove_holder => 1
}

// Most steps use a handle that works. The rest use any caller, owner and number.
fn draw_step(edit rng: random.Rng, model: Model) -> Step {
  actions = Action.all.flat_map(action => List.filled(action.weight(), action))
  action = actions[rng.below(actions.size)]
  to = rng.below(model.members.size)
  working = model.records.filter(record => record.works)
  if not working.is_empty() and rng.below(8) > 0 {
    Record { holder, number, .. } = working[rng.below(working.size)]
    return Step { action, caller: holder, owner: holder, number, to }
  }

  caller = rng.below(model.members.size)
  owner = if rng.below(2) == 0 { caller } else { rng.below(model.members.size) }
  Step { action, caller, owner, number: rng.below(model.members[owner].last_number + 2), to }
}

test "the table agrees with a model that forgets nothing" (seed: u64) {
  var rng = random.new(seed), real = Real { tickets: HandleTable.new() }, model = Model {}
  for _ in 0..5 {
    real.holders.push(real.tickets.add_holder())
    model.members.push(Member {})
  }

  // Each step has its own number to store, so a value that comes back twice or never is noticed.
  var handed_back = List<Int>()
  for new_value in 0..150 {
    step = draw_step(edit rng, model)
    outcome = model.run(step, new_value)
    expect real.run(step, new_value) == outcome
    expect_same_state(real, model)

    // This test drops each ticket that it gets back, and the table drops none.
    handed_back.extend(outcome.handed_back)
    expect Shredder.shred.calls.map(call => call.args.number).sorted() == handed_back.sorted()
  }
}
