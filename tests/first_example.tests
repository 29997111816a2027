// Hosts copy the README's first example, so this tries its functions on plug-ins that misbehave.
// test/importer.sh checks that first_example.stet is still the same as that example.
import handles { Grant, Handle, Rejected, Right }
import random
import ./cast { Cast, counts, only, set_up }

test "a plug-in can't undo a redaction by redirecting or by editing" {
  var documents = HandleTable<Text>.new()
  Cast { host, plugin, helper, draft, .. } = set_up(edit documents)
  loan = documents.lend(host, draft, to: plugin)
  passed_on = documents.copy(plugin, loan.given, to: helper)
  redact(edit documents, host, loan)

  expect documents.redirect(plugin, loan.given, "draft") fails Rejected {
    reason: :missing_right,
    value: "draft",
  }

  expect documents.get(plugin, loan.given) is none
  expect documents.read(helper, passed_on) == "redacted"
}

test "a document comes back after its loan is ended, even if it was copied to the host" {
  var documents = HandleTable<Text>.new()
  Cast { host, plugin, helper, draft, .. } = set_up(edit documents)
  loan = documents.lend(host, draft, to: plugin, rights: only([:copy]))
  expect documents.copy(plugin, loan.given, to: host) == host.handle(3)
  expect documents.remove_holder(plugin).is_empty()
  expect counts(documents, [host, plugin, helper]) == [3, 0, 0]

  end_loan(edit documents, host, loan)
  expect documents.handles_of(host) == [draft] and Console.print never called
  expect documents.close(host, draft) == "draft"
}

// Whatever can be done with a handle.
type Move = copy | lend | transfer | close | recall | redirect | narrow | overwrite | replace_holder

fn draw_rights(edit rng: random.Rng) -> Rights {
  Rights.of(Right.all.filter(_ => rng.below(4) > 0))
}

fn draw_grant(edit rng: random.Rng) -> Grant {
  if rng.below(2) == 0 { :same } else { :only(draw_rights(edit rng)) }
}

// The plug-in or its helper makes any call with one of its handles, and may be refused. It may give
// to anyone, even the host. Neither inserts a value, so all that they have comes from the loan.
fn misbehave(edit documents: HandleTable<Text>, cast: Cast, edit rng: random.Rng) {
  everyone = [cast.host, cast.plugin, cast.helper]
  caller = everyone[1 + rng.below(2)]
  to = everyone[rng.below(3)]
  handle = rng.choice(documents.handles_of(caller)) else return

  // Copies are the commonest, so that the branch grows.
  moves = Move.all[..] + [:copy, :lend, :copy, :lend]
  {
    match moves[rng.below(moves.size)] {
      :copy => _ = documents.copy(caller, handle, to, draw_grant(edit rng))
      :lend => _ = documents.lend(caller, handle, to, draw_grant(edit rng))
      :transfer => _ = documents.transfer(caller, handle, to)
      :close => _ = documents.close(caller, handle)
      :recall => _ = documents.recall(caller, handle)
      :redirect => _ = documents.redirect(caller, handle, "draft")
      :narrow =>
        documents.narrow(caller, handle, without: Rights.all().without(draw_rights(edit rng)))
      :overwrite => if edit documents.get(caller, handle) is some(text) { text = "draft" }
      :replace_holder => _ = documents.replace_holder(caller, heir: to)
    }
  } catch _ {}
}

test "whatever the borrowers do, a redacted loan's copies all read the substitute" (seed: u64) {
  var documents = HandleTable<Text>.new(), rng = random.new(seed)
  cast = set_up(edit documents)
  loan = documents.lend(cast.host, cast.draft, to: cast.plugin, rights: draw_grant(edit rng))
  for _ in 0..rng.below(20) { misbehave(edit documents, cast, edit rng) }
  redact(edit documents, cast.host, loan)

  for _ in 0..30 {
    for holder in [cast.host, cast.plugin, cast.helper] {
      for handle in documents.handles_of(holder) {
        is_hosts_own = handle == cast.draft or handle == loan.kept
        expect documents.read(holder, handle) == if is_hosts_own { "draft" } else { "redacted" }
      }
    }

    misbehave(edit documents, cast, edit rng)
  }
}

test "whatever the borrowers do, an ended loan leaves no copy, and takes no other" (seed: u64) {
  var documents = HandleTable<Text>.new(), rng = random.new(seed)
  cast = set_up(edit documents)
  other_copy = documents.copy(cast.host, cast.draft, to: cast.newcomer)
  loan = documents.lend(cast.host, cast.draft, to: cast.plugin, rights: draw_grant(edit rng))
  for _ in 0..rng.below(30) { misbehave(edit documents, cast, edit rng) }
  end_loan(edit documents, cast.host, loan)

  expect documents.handles_of(cast.host) == [cast.draft]
  expect documents.handle_count(cast.plugin) == 0 and documents.handle_count(cast.helper) == 0
  expect documents.close(cast.newcomer, other_copy) is none
  expect documents.close(cast.host, cast.draft) == "draft" and documents.value_ids().is_empty()
}
