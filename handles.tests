// The holders in most of these tests, and the host's handle to its one document.
data Cast {
  host: Holder<Text>,
  plugin: Holder<Text>,
  helper: Holder<Text>,
  other: Holder<Text>,
  report: Handle<Text>,
}

fn set_up(edit documents: HandleTable<Text>) -> Cast {
  host = documents.add_holder()
  plugin = documents.add_holder()
  helper = documents.add_holder()
  other = documents.add_holder()
  Cast { host, plugin, helper, other, report: documents.insert(host, "report") }
}

fn counts(documents: HandleTable<Text>, holders: [Holder<Text>]) -> List<Int> {
  holders.map(holder => Int(documents.handle_count(holder)))
}

test "closing the only handle hands the value back, once" {
  var documents = HandleTable<Text>.new()
  Cast { host, report, .. } = set_up(edit documents)
  expect documents.get(host, report) == "report" and documents.handles_of(host) == [report]
  expect documents.close(host, report) == "report"
  expect documents.close(host, report) fails :not_held
  expect documents.get(host, report) is none and documents.handles_of(host).is_empty()
}

test "a closed handle doesn't reach a value that's inserted later" {
  var documents = HandleTable<Text>.new()
  Cast { host, report, .. } = set_up(edit documents)
  _ = documents.close(host, report)
  expect documents.insert(host, "memo") != report
  expect not documents.has(host, report)
}

test "a handle is refused from another holder, even one that has the same number" {
  var documents = HandleTable<Text>.new()
  Cast { host, plugin, report, .. } = set_up(edit documents)
  own = documents.insert(plugin, "memo")
  expect own.number == report.number
  expect documents.get(plugin, report) is none and documents.read(plugin, report) is none
  expect documents.close(plugin, report) fails :not_held
  expect documents.get(plugin, plugin.handle(report.number)) == "memo"
  expect documents.get(host, report) == "report"
}

test "a made-up number reaches nothing" {
  var documents = HandleTable<Text>.new()
  Cast { host, .. } = set_up(edit documents)
  expect not documents.has(host, host.handle(each(Int.min_value(), -1, 0, 2, Int.max_value())))
}

test "a value is handed back when its last copy is closed, in any order" {
  var documents = HandleTable<Text>.new()
  Cast { host, plugin, report, .. } = set_up(edit documents)
  given = documents.copy(host, report, to: plugin)
  var held = [(host, report), (plugin, given)]
  if each(false, true) { held.reverse() }

  expect documents.close(held[0].0, held[0].1) is none
  expect documents.close(held[1].0, held[1].1) == "report"
}

test "an edit through one handle is seen through its copies" {
  var documents = HandleTable<Text>.new()
  Cast { host, plugin, report, .. } = set_up(edit documents)
  given = documents.copy(host, report, to: plugin)
  if edit documents.get(plugin, given) is some(text) { text.add(", signed") }
  expect documents.get(host, report) == "report, signed"
}

test "changing what was read only changes a copy" {
  var documents = HandleTable<Text>.new()
  Cast { host, report, .. } = set_up(edit documents)
  var text = copy (try documents.read(host, report))
  text.add(", forged")
  expect text == "report, forged" and documents.read(host, report) == "report"
}

test "a transferred handle stops working, even once it has been transferred back" {
  var documents = HandleTable<Text>.new()
  Cast { host, plugin, report, .. } = set_up(edit documents)
  moved = documents.transfer(host, report, to: plugin)
  expect documents.get(plugin, moved) == "report" and not documents.has(host, report)

  back = documents.transfer(plugin, moved, to: host)
  expect not documents.has(host, report) and not documents.has(plugin, moved)
  expect documents.close(host, back) == "report"
}

test "nobody can copy or transfer a handle that isn't theirs" {
  var documents = HandleTable<Text>.new()
  Cast { host, plugin, report, .. } = set_up(edit documents)
  expect documents.copy(plugin, report, to: plugin) fails :not_held
  expect documents.transfer(plugin, report, to: plugin) fails :not_held
  expect documents.has(host, report) and documents.handles_of(plugin).is_empty()
}

test "the table lists who can reach each value" {
  var documents = HandleTable<Text>.new()
  Cast { host, plugin, helper, other, report } = set_up(edit documents)
  report_id = try documents.value_id(host, report)
  memo_id = try documents.value_id(other, documents.insert(other, "memo"))
  _ = documents.copy(host, report, to: helper)
  _ = documents.copy(host, report, to: helper)
  _ = documents.transfer(host, report, to: plugin)

  expect documents.value_ids() == [report_id, memo_id]
  expect documents.value(report_id) == "report"
  expect documents.holders_of(report_id) == [plugin, helper]
  expect documents.holders_of(memo_id) == [other]
}

test "a holder's count follows each call, and includes kept handles and those with no rights" {
  var documents = HandleTable<Text>.new(), elsewhere = HandleTable<Text>.new()
  Cast { host, plugin, helper, other, report } = set_up(edit documents)
  everyone = [host, plugin, helper, other]
  expect counts(documents, everyone) == [1, 0, 0, 0]
  loan = documents.lend(host, report, to: plugin)
  expect counts(documents, everyone) == [2, 1, 0, 0]
  movable = documents.copy(plugin, loan.given, to: helper)
  tied = documents.copy(plugin, loan.given, to: helper, rights: :only(Rights.of([])))
  expect counts(documents, everyone) == [2, 1, 2, 0]

  expect documents.transfer(helper, tied, to: other) fails :missing_right
  expect counts(documents, everyone) == [2, 1, 2, 0]
  _ = documents.transfer(helper, movable, to: other)
  expect counts(documents, everyone) == [2, 1, 1, 1]
  expect documents.close(plugin, loan.given) is none
  expect counts(documents, everyone) == [2, 0, 1, 1]
  expect documents.recall(host, loan.kept).is_empty()
  expect counts(documents, everyone) == [2, 0, 0, 0]

  stranger = set_up(edit elsewhere).host
  expect elsewhere.handle_count(stranger) == 1 and documents.handle_count(stranger) == 0
  expect documents.remove_holder(host) == ["report"]
  expect counts(documents, everyone) == [0, 0, 0, 0]
}

test "a value that has been handed back isn't listed" {
  var documents = HandleTable<Text>.new()
  Cast { host, report, .. } = set_up(edit documents)
  report_id = try documents.value_id(host, report)
  _ = documents.close(host, report)
  expect documents.value_ids().is_empty()

  _ = documents.insert(host, "memo")
  expect documents.value(report_id) is none and documents.holders_of(report_id).is_empty()
}

test "a substitute doesn't take over the id of the value that it displaces" {
  var documents = HandleTable<Text>.new()
  Cast { host, plugin, report, .. } = set_up(edit documents)
  given = documents.copy(host, report, to: plugin)
  _ = documents.redirect(host, report, "summary")
  summary_id = try documents.value_id(plugin, given)
  expect documents.redirect(host, report, "redacted") == ["summary"]
  expect documents.value(summary_id) is none and documents.holders_of(summary_id).is_empty()
}

test "a recall cancels the copies and their copies, but not the handle itself" {
  var documents = HandleTable<Text>.new()
  Cast { host, plugin, helper, report, .. } = set_up(edit documents)
  given = documents.copy(host, report, to: plugin)
  passed_on = documents.copy(plugin, given, to: helper)
  expect documents.recall(host, report).is_empty()
  expect not documents.has(plugin, given) and not documents.has(helper, passed_on)
  expect documents.close(host, report) == "report"
}

test "a recall leaves the handle's source and siblings alone" {
  var documents = HandleTable<Text>.new()
  Cast { host, plugin, helper, other, report } = set_up(edit documents)
  given = documents.copy(host, report, to: plugin)
  sibling = documents.copy(host, report, to: other)
  passed_on = documents.copy(plugin, given, to: helper)
  _ = documents.recall(plugin, given)
  expect not documents.has(helper, passed_on)
  expect documents.has(host, report) and documents.has(other, sibling)
}

test "closing or transferring the handle in between doesn't escape a recall" {
  var documents = HandleTable<Text>.new()
  Cast { host, plugin, helper, other, report } = set_up(edit documents)
  given = documents.copy(host, report, to: plugin)
  for _ in 0..each(1, 2, 3) { _ = documents.copy(plugin, given, to: helper) }
  if each(false, true) {
    _ = documents.close(plugin, given)
  } else {
    _ = documents.transfer(plugin, given, to: other)
  }

  _ = documents.recall(host, report)
  expect documents.holders_of(try documents.value_id(host, report)) == [host]
}

test "the right to recall goes with a transferred handle" {
  var documents = HandleTable<Text>.new()
  Cast { host, plugin, other, report, .. } = set_up(edit documents)
  given = documents.copy(host, report, to: plugin)
  moved = documents.transfer(host, report, to: other)
  expect documents.recall(host, report) fails :not_held
  expect documents.recall(plugin, moved) fails :not_held
  expect documents.has(plugin, given)

  _ = documents.recall(other, moved)
  expect not documents.has(plugin, given)
}

test "a canceled handle is refused by every call, even after its holder gets a new copy" {
  var documents = HandleTable<Text>.new()
  Cast { host, plugin, helper, report, .. } = set_up(edit documents)
  canceled = documents.copy(host, report, to: plugin)
  _ = documents.recall(host, report)
  fresh = documents.copy(host, report, to: plugin)

  expect documents.get(plugin, fresh) == "report" and documents.get(plugin, canceled) is none
  expect documents.copy(plugin, canceled, to: helper) fails :not_held
  expect documents.transfer(plugin, canceled, to: helper) fails :not_held
  expect documents.recall(plugin, canceled) fails :not_held
  expect documents.close(plugin, canceled) fails :not_held
}

test "one loan can be recalled without the others, even after its borrower has closed it" {
  var documents = HandleTable<Text>.new()
  Cast { host, plugin, helper, other, report } = set_up(edit documents)
  loan = documents.lend(host, report, to: plugin)
  other_loan = documents.lend(host, report, to: other)
  passed_on = documents.copy(plugin, loan.given, to: helper)
  _ = documents.close(plugin, loan.given)

  _ = documents.recall(host, loan.kept)
  expect not documents.has(helper, passed_on) and documents.has(other, other_loan.given)

  _ = documents.recall(host, report)
  expect documents.handles_of(host) == [report] and not documents.has(other, other_loan.given)
}

test "a redirected branch reaches the substitute, which comes back when it's recalled" {
  var documents = HandleTable<Text>.new()
  Cast { host, plugin, helper, other, report } = set_up(edit documents)
  loan = documents.lend(host, report, to: plugin)
  sibling = documents.copy(host, report, to: other)
  earlier = documents.copy(plugin, loan.given, to: helper)
  expect documents.redirect(host, loan.kept, "redacted").is_empty()
  later = documents.copy(plugin, loan.given, to: helper)

  expect documents.get(plugin, loan.given) == "redacted"
  expect documents.get(helper, earlier) == "redacted" and documents.get(helper, later) == "redacted"
  expect documents.get(host, loan.kept) == "report" and documents.get(other, sibling) == "report"
  expect documents.holders_of(try documents.value_id(host, report)) == [host, other]
  expect documents.recall(host, report) == ["redacted"]
}

test "a redirect from higher up displaces an earlier substitute" {
  var documents = HandleTable<Text>.new()
  Cast { host, plugin, helper, report, .. } = set_up(edit documents)
  given = documents.copy(host, report, to: plugin)
  passed_on = documents.copy(plugin, given, to: helper)
  _ = documents.redirect(plugin, given, "summary")
  expect documents.redirect(host, report, "redacted") == ["summary"]
  expect documents.get(helper, passed_on) == "redacted"
}

test "a copy that's made after a redirect reaches what its source does" {
  var documents = HandleTable<Text>.new()
  Cast { host, plugin, other, report, .. } = set_up(edit documents)
  given = documents.copy(host, report, to: plugin)
  _ = documents.redirect(host, report, "redacted")
  later = documents.copy(host, report, to: other)
  expect documents.close(host, report) is none
  expect documents.close(other, later) == "report"
  expect documents.close(plugin, given) == "redacted"
}

test "a substitute that isn't needed, or is refused, comes straight back" {
  var documents = HandleTable<Text>.new()
  Cast { host, plugin, report, .. } = set_up(edit documents)
  expect documents.redirect(host, report, "unused") == ["unused"]
  expect documents.redirect(plugin, report, "forged") fails Rejected {
    reason: :not_held,
    value: "forged",
  }

  expect documents.value_ids().size == 1 and documents.get(host, report) == "report"
}

test "removing a holder closes its handles, and its copies can still be recalled" {
  var documents = HandleTable<Text>.new()
  Cast { host, plugin, helper, report, .. } = set_up(edit documents)
  given = documents.copy(host, report, to: plugin)
  passed_on = documents.copy(plugin, given, to: helper)
  _ = documents.lend(plugin, documents.insert(plugin, "scratch"), to: plugin)

  expect documents.remove_holder(plugin) == ["scratch"]
  expect not documents.has(plugin, given) and documents.has(helper, passed_on)
  _ = documents.recall(host, report)
  expect not documents.has(helper, passed_on)
}

test "a removed holder can't be given anything, and the giver loses nothing by trying" {
  var documents = HandleTable<Text>.new()
  Cast { host, plugin, report, .. } = set_up(edit documents)
  _ = documents.remove_holder(plugin)
  expect documents.add_holder() != plugin and not documents.has_holder(plugin)

  expect documents.copy(host, report, to: plugin) fails :unknown_holder
  expect documents.lend(host, report, to: plugin) fails :unknown_holder
  expect documents.transfer(host, report, to: plugin) fails :unknown_holder
  expect documents.remove_holder(plugin) fails :unknown_holder
  expect documents.handles_of(host) == [report] and documents.handles_of(plugin).is_empty()
}

test "a handle that was closed in one table gets nothing from another" {
  var documents = HandleTable<Text>.new(), secrets = HandleTable<Text>.new()
  Cast { host, report, .. } = set_up(edit documents)
  _ = secrets.insert(secrets.add_holder(), "secret")
  _ = documents.close(host, report)
  expect secrets.get(host, report) is none
}

test "every call refuses another table's holders, handles and value ids" {
  // The tables are built alike, so all of their numbers match.
  var documents = HandleTable<Text>.new(), elsewhere = HandleTable<Text>.new()
  ours = set_up(edit documents)
  theirs = set_up(edit elsewhere)
  (holder, handle) =
    each((theirs.host, theirs.report), (theirs.host, ours.report), (ours.host, theirs.report))

  expect documents.get(holder, handle) is none and documents.value_id(holder, handle) is none
  expect documents.read(holder, handle) is none and documents.rights_of(holder, handle) is none
  expect documents.copy(holder, handle, to: ours.plugin) fails :not_held
  expect documents.lend(holder, handle, to: ours.plugin) fails :not_held
  expect documents.transfer(holder, handle, to: ours.plugin) fails :not_held
  expect documents.close(holder, handle) fails :not_held
  expect documents.recall(holder, handle) fails :not_held
  expect documents.narrow(holder, handle, without: Rights.all()) fails :not_held
  expect documents.redirect(holder, handle, "forged") fails Rejected { reason: :not_held, .. }

  expect not documents.has_holder(theirs.host) and documents.handles_of(theirs.host).is_empty()
  expect documents.copy(ours.host, ours.report, to: theirs.plugin) fails :unknown_holder
  expect documents.lend(ours.host, ours.report, to: theirs.plugin) fails :unknown_holder
  expect documents.transfer(ours.host, ours.report, to: theirs.plugin) fails :unknown_holder
  expect documents.insert(theirs.host, "memo") fails Rejected { reason: :unknown_holder, .. }
  expect documents.remove_holder(theirs.host) fails :unknown_holder

  their_id = try elsewhere.value_id(theirs.host, theirs.report)
  expect documents.value(their_id) is none and documents.holders_of(their_id).is_empty()
  expect documents.get(ours.host, ours.report) == "report"
}

test "tables draw their marks from all 63 bits" {
  marks = List.filled_by(1000, _ => Int(HandleTable<Text>.new().directory.mark))
  expect Set.of(marks).size == marks.size
  for bit in 0..63 {
    expect 400 < marks.count(mark => ((mark >> bit) & 1) == 1) < 600
  }
}

unique type Connection { port_number: Int }

test "a value that can't be copied comes back, even from an insert that's refused" {
  var connections = HandleTable<Connection>.new()
  var elsewhere = HandleTable<Connection>.new()
  stranger = elsewhere.add_holder()
  expect connections.insert(stranger, Connection { port_number: 1 }) fails Rejected {
    reason: :unknown_holder,
    value: Connection { port_number: 1 },
  }

  host = connections.add_holder()
  handle = connections.insert(host, Connection { port_number: 2 })
  expect connections.close(host, handle)?.port_number == 2
}

expect "{Rejected { reason: :unknown_holder, value: "secret" }}" == "the table has no such holder"
