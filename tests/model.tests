// Compares the table with a slow model that's written from the spec's words. The model forgets
// nothing: it keeps every handle that there has ever been, with the one that it was copied from.
import handles {
  Grant, Handle, HandleTable, Holder, Loan, Refusal, Rejected, Right, Rights, Succession,
}
import random

// A holder's position in the order that they were added.
type Who = Size

// A handle as a caller knows it: its holder, and that holder's number for it.
type Name = (Who, Int)

data Record {
  holder: Who,
  number: Int,
  value: Int,
  source: Size?,
  rights: List<Right>,
  works: Bool = true,
}

fn Record.name(self) -> Name { (@holder, @number) }

data Member { last_number: Int = 0, is_present: Bool = true }
data Model { records: List<Record> = [], members: List<Member> = [], unreturned: List<Int> = [] }

fn Model.find(self, holder: Who, number: Int) -> Size? {
  @records.find_where(
    record => record.works and record.holder == holder and record.number == number
  )
}

fn Model.descends(self, record: Size, ancestor: Size) -> Bool {
  @records[record].source is some(source) and (source == ancestor or @descends(source, ancestor))
}

fn Model.next_number(edit self, holder: Who) -> Int {
  @members[holder].last_number += 1
  @members[holder].last_number
}

fn Model.add(edit self, holder: Who, value: Int, source: Size?, rights: [Right]) -> Size {
  number = @next_number(holder)
  @records.push(Record { holder, number, value, source, rights })
  @records.size - 1
}

fn Model.move(edit self, record: Size, to: Who) {
  number = @next_number(to)
  @records[record] = Record { ..@records[record], holder: to, number }
}

// Takes out the values that no working handle reaches.
fn Model.hand_back(edit self) -> List<Int> {
  unreached = @unreturned.filter(value => not @records.any(r => r.works and r.value == value))
  @unreturned.retain(value => not unreached.has(value))
  unreached
}

// The kinds of run. A basic one never names a right, and only the last kind has heirs.
type Run = basic | with_rights | with_heirs

// How often each kind of run draws each action. Copies are the commonest, so that the branches grow
// deep before something cuts them down. A holder is added as often as one is removed or replaced,
// or a run would soon have nobody left.
table Action     | basic: Size | with_rights: Size | with_heirs: Size {
  add_holder     | 1           | 1                 | 3
  remove_holder  | 1           | 1                 | 1
  replace_holder | 0           | 0                 | 2
  insert         | 2           | 2                 | 2
  copy           | 12          | 12                | 12
  lend           | 3           | 3                 | 3
  transfer       | 3           | 3                 | 3
  close          | 6           | 6                 | 6
  recall         | 2           | 2                 | 2
  redirect       | 2           | 2                 | 2
  narrow         | 0           | 3                 | 3
}

fn Action.weight(self, run: Run) -> Size {
  match run {
    :basic => @basic
    :with_rights => @with_rights
    :with_heirs => @with_heirs
  }
}

// `caller` presents the handle that `owner` knows by `number`. `to` is the recipient or the heir.
// `named` is the rights to give, or to take away.
data Step { action: Action, caller: Who, owner: Who, number: Int, to: Who, named: List<Right>? }

fn Step.rights_needed(self) -> List<Right> {
  match @action {
    :copy | :lend => [Right.copy] + (@named else [])
    :transfer => [:transfer]
    :redirect => [:redirect]
    :add_holder | :remove_holder | :replace_holder | :insert | :close | :recall | :narrow => []
  }
}

// What a call did: why it was refused, the handles that it made, the old and new names of those
// that were inherited, those that were closed instead, and the values that it handed back.
data Outcome {
  refusal: Refusal? = none,
  made: List<Name> = [],
  inherited: List<(Name, Name)> = [],
  closed: List<Name> = [],
  handed_back: List<Int> = [],
}

fn Model.refusal(self, step: Step) -> Refusal? {
  held = @find(step.caller, step.number)
  is_held = step.caller == step.owner and held is not none
  is_allowed =
    held is some(at) and step.rights_needed().all(right => @records[at].rights.has(right))
  match step.action {
    :add_holder => none
    :remove_holder | :insert => if @members[step.caller].is_present {
      none
    } else {
      :unknown_holder
    }
    :replace_holder => {
      are_present = @members[step.caller].is_present and @members[step.to].is_present
      if are_present and step.to != step.caller { none } else { :unknown_holder }
    }
    _ if not is_held => :not_held
    _ if not is_allowed => :missing_right
    :copy | :lend | :transfer => if @members[step.to].is_present { none } else { :unknown_holder }
    :close | :recall | :redirect | :narrow => none
  }
}

fn Model.made(self, records: [Size]) -> Outcome {
  Outcome { made: records.map(at => @records[at].name()) }
}

// A holder's numbers count up, so this goes through its handles in the order that it got them.
fn Model.replace_holder(edit self, holder: Who, heir: Who) -> Outcome {
  @members[holder].is_present = false
  var outcome = Outcome {}
  for number in 1..=@members[holder].last_number {
    at = @find(holder, number) else continue
    was = @records[at].name()
    if @records[at].rights.has(:transfer) {
      @move(at, to: heir)
      outcome.inherited.push((was, @records[at].name()))
    } else {
      @records[at].works = false
      outcome.closed.push(was)
    }
  }

  outcome
}

// Takes a step that isn't refused, and returns what became of the handles.
fn Model.change(edit self, step: Step, new_value: Int) -> Outcome {
  held = @find(step.caller, step.number)
  match (step.action, held) {
    (:add_holder, _) => @members.push(Member {})
    (:remove_holder, _) => {
      @members[step.caller].is_present = false
      for edit record in @records {
        if record.holder == step.caller { record.works = false }
      }
    }
    (:replace_holder, _) => return @replace_holder(step.caller, heir: step.to)
    (:insert, _) => return @made([@add(step.caller, new_value, none, Right.all)])
    (:copy, some(at)) => {
      Record { value, rights, .. } = copy @records[at]
      return @made([@add(step.to, value, at, step.named else rights)])
    }
    (:lend, some(at)) => {
      Record { value, rights, .. } = copy @records[at]
      kept = @add(step.caller, value, at, rights)
      return @made([kept, @add(step.to, value, kept, step.named else rights)])
    }
    (:transfer, some(at)) => {
      @move(at, step.to)
      return @made([at])
    }
    (:close, some(at)) => @records[at].works = false
    (:recall, some(at)) => for other in 0..@records.size {
      if @descends(other, at) { @records[other].works = false }
    }
    (:redirect, some(at)) => for other in 0..@records.size {
      if @descends(other, at) { @records[other].value = new_value }
    }
    (:narrow, some(at)) => for other in 0..@records.size {
      if @descends(other, at) {
        for taken in step.named else [] { @records[other].rights.retain(right => right != taken) }
      }
    }
    (_, none) => panic("a step without a handle is refused")
  }

  Outcome {}
}

fn Model.run(edit self, step: Step, new_value: Int) -> Outcome {
  if step.action is :insert | :redirect { @unreturned.push(new_value) }
  refusal = @refusal(step)
  outcome = if refusal is none { @change(step, new_value) } else { Outcome { refusal } }
  Outcome { ..outcome, handed_back: @hand_back() }
}

port Shredder {
  shred(number: Int)
}

// The real table holds these, which can't be copied, and which report when they're dropped.
unique type Ticket { number: Int } cleanup Shredder.shred(number)

data Real { tickets: HandleTable<Ticket>, holders: List<Holder<Ticket>> = [] }

fn Real.name(self, handle: Handle<Ticket>) -> Name {
  who = @holders.find_where(holder => holder.handle(handle.number) == handle)
  (who else panic("a handle belongs to a holder"), handle.number)
}

fn Real.made(self, handles: [Handle<Ticket>]) -> Outcome {
  Outcome { made: handles.map(handle => @name(handle)) }
}

fn returned(tickets: [Ticket]) -> Outcome {
  Outcome { handed_back: tickets.map(ticket => ticket.number).sorted() }
}

fn Real.call(edit self, step: Step, new_value: Int) -> Outcome {
  caller = @holders[step.caller]
  handle = @holders[step.owner].handle(step.number)
  to = @holders[step.to]
  grant: Grant = if step.named is some(named) { :only(Rights.of(named)) } else { :same }
  match step.action {
    :add_holder => {
      @holders.push(@tickets.add_holder())
      Outcome {}
    }
    :remove_holder => returned(@tickets.remove_holder(caller))
    :replace_holder => {
      Succession { inherited, closed, handed_back } = @tickets.replace_holder(caller, heir: to)
      Outcome {
        ..returned(handed_back),
        inherited: inherited.map(pair => (@name(pair.was), @name(pair.now))),
        closed: closed.map(gone => @name(gone)),
      }
    }
    :insert => @made([@tickets.insert(caller, Ticket { number: new_value })])
    :copy => @made([@tickets.copy(caller, handle, to, grant)])
    :lend => {
      Loan { kept, given } = @tickets.lend(caller, handle, to, grant)
      @made([kept, given])
    }
    :transfer => @made([@tickets.transfer(caller, handle, to)])
    :close => if @tickets.close(caller, handle) is some(ticket) {
      Outcome { handed_back: [ticket.number] }
    } else {
      Outcome {}
    }
    :recall => returned(@tickets.recall(caller, handle))
    :redirect => returned(@tickets.redirect(caller, handle, Ticket { number: new_value }))
    :narrow => {
      @tickets.narrow(caller, handle, without: Rights.of(step.named else []))
      Outcome {}
    }
  }
}

fn Real.run(edit self, step: Step, new_value: Int) -> Outcome {
  @call(step, new_value) catch e {
    match e {
      Refusal(refusal) => Outcome { refusal }
      Rejected(rejected) => Outcome {
        refusal: rejected.reason,
        handed_back: [rejected.value.number],
      }
    }
  }
}

fn Real.holders_in(self, records: [Record]) -> List<Holder<Ticket>> {
  Set.of(records.map(record => record.holder)).keys().sorted().map(who => @holders[who])
}

// Tries every number that each holder has ever had, and reads every list.
fn expect_same_state(real: Real, model: Model) {
  for who, holder in real.holders {
    var working = List<Handle<Ticket>>()
    for number in 0..=model.members[who].last_number + 1 {
      handle = holder.handle(number)
      record = model.find(who, number).map(at => model.records[at])
      can_edit = record is some(found) and found.rights.has(:edit)
      expect real.tickets.read(holder, handle)?.number == record?.value
      expect real.tickets.get(holder, handle)?.number == if can_edit { record?.value } else { none }
      expect real.tickets.rights_of(holder, handle) == record.map(found => Rights.of(found.rights))
      if record is not none { working.push(handle) }
    }

    expect real.tickets.handles_of(holder) == working
    expect real.tickets.handle_count(holder) == working.size
    expect real.tickets.has_holder(holder) == model.members[who].is_present
  }

  value_ids = real.tickets.value_ids()
  expect value_ids.size == model.unreturned.size
  for at, value in model.unreturned {
    reaching = model.records.filter(r => r.works and r.value == value)
    expect real.tickets.value(value_ids[at])?.number == value
    expect real.tickets.holders_of(value_ids[at]) == real.holders_in(reaching)
    for right in Right.all {
      expect real.tickets.holders_of(value_ids[at], able_to: right)
        == real.holders_in(reaching.filter(r => r.rights.has(right)))
    }
  }
}

// Gives most of the rights, or takes away a few, so that a branch can go on growing.
fn draw_rights(edit rng: random.Rng, action: Action) -> List<Right>? {
  if action is :narrow { return Right.all.filter(_ => rng.below(4) == 0) }
  if rng.below(2) == 0 { Right.all.filter(_ => rng.below(4) > 0) } else { none }
}

// Most steps use a handle that works. The rest use any caller, owner and number.
fn draw_step(edit rng: random.Rng, model: Model, run: Run) -> Step {
  actions = Action.all.flat_map(action => List.filled(action.weight(run), action))
  action = actions[rng.below(actions.size)]
  named = if run is :basic { none } else { draw_rights(edit rng, action) }
  to = rng.below(model.members.size)
  working = model.records.filter(record => record.works)
  if not working.is_empty() and rng.below(8) > 0 {
    Record { holder, number, .. } = working[rng.below(working.size)]
    return Step { action, caller: holder, owner: holder, number, to, named }
  }

  caller = rng.below(model.members.size)
  owner = if rng.below(2) == 0 { caller } else { rng.below(model.members.size) }
  Step { action, caller, owner, number: rng.below(model.members[owner].last_number + 2), to, named }
}

test "the table agrees with a model that forgets nothing" (seed: u64) {
  expect_agreement(seed, :basic)
}

test "the table agrees with the model when rights are named and taken away" (seed: u64) {
  expect_agreement(seed, :with_rights)
}

test "the table agrees with the model when holders leave their handles to heirs" (seed: u64) {
  expect_agreement(seed, :with_heirs)
}

fn expect_agreement(seed: u64, run: Run) {
  var rng = random.new(seed), real = Real { tickets: HandleTable.new() }, model = Model {}
  for _ in 0..5 {
    real.holders.push(real.tickets.add_holder())
    model.members.push(Member {})
  }

  // Each step has its own number to store, so a value that comes back twice or never is noticed.
  var handed_back = List<Int>()
  for new_value in 0..150 {
    step = draw_step(edit rng, model, run)
    outcome = model.run(step, new_value)
    expect real.run(step, new_value) == outcome
    expect_same_state(real, model)

    // This test drops each ticket that it gets back, and the table drops none.
    handed_back.extend(outcome.handed_back)
    expect Shredder.shred.calls.map(call => call.args.number).sorted() == handed_back.sorted()
  }
}
