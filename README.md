# handles

This package is a table of handles that can be copied onward from holder to holder, where recalling
one cancels everything that was derived from it. Use it in a host that gives plug-ins access to
documents, connections or anything else that it may want to take back, or to give only some rights
to.

To add it to a project, run `stet add DIR local/handles`, where DIR is this folder.

<!-- test/set_up_app.sh gives the scripts' projects just the grant on the next line. -->
Then write `may use Random` below its entry in package.stet, since each new table draws a random
mark, by which it tells its own handles from another table's.

## Lending a value and taking it back

The host keeps the table, and makes each call on behalf of a *holder*, such as a plug-in, a helper
or itself. A holder reaches a value through a *handle*, which is useless to any other holder.

- A value's *first handle* is the one that `insert` returns.
- A handle's *descendants*, or its *branch*, are the handles that were copied or lent from it,
  directly or not, even if those in between have been closed or transferred. A *recall* cancels
  them, a *redirect* makes them reach a substitute, and a *narrowing* takes away some of their
  rights.
- A *loan* is a copy that can be taken back by itself. The borrower gets the `given` handle, and the
  lender gets a `kept` one, whose branch is just that loan.
- A value is *handed back*, for you to dispose of, by the call that takes away its last handle.

Save this program as src/main.stet, and run it with `stet run`. A comment at the end of a line shows
what that line prints.

<!--
test/importer.sh releases and runs every block of code on this page, so each has to be a whole
program. A comment at the end of a line is what that line has to print. The first block has to be
the same as tests/first_example.stet, but for its import.
-->

```stet
import local/handles { HandleTable, Holder, Loan, Rights }

fn main() {
  var documents = HandleTable<Text>.new()
  host = documents.add_holder()
  plugin = documents.add_holder()
  helper = documents.add_holder()

  // The host lends a document to the plug-in, which passes on a copy and closes its own.
  payroll = documents.insert(host, "payroll")
  loan = documents.lend(host, payroll, to: plugin)
  passed_on = documents.copy(plugin, loan.given, to: helper)
  if documents.close(plugin, loan.given) is some(text) { dispose(text) }
  Console.print(documents.read(helper, passed_on) else "canceled")  // payroll

  // The host can still redact that branch, or end the loan.
  redact(edit documents, host, loan)
  Console.print(documents.read(helper, passed_on) else "canceled")  // redacted
  end_loan(edit documents, host, loan)                              // done with redacted
  Console.print(documents.read(helper, passed_on) else "canceled")  // canceled

  // The document comes back when its last handle goes.
  if documents.close(host, payroll) is some(text) { dispose(text) }  // done with payroll
}

// With either of these rights, a borrower could put back the text that it has read.
fn redact(edit documents: HandleTable<Text>, host: Holder<Text>, loan: Loan<Text>) {
  documents.narrow(host, loan.kept, without: Rights.of([:edit, :redirect]))
  for text in documents.redirect(host, loan.kept, "redacted") { dispose(text) }
}

// The recall comes first, since closing the kept handle leaves the loan's copies working.
fn end_loan(edit documents: HandleTable<Text>, host: Holder<Text>, loan: Loan<Text>) {
  for text in documents.recall(host, loan.kept) { dispose(text) }
  if documents.close(host, loan.kept) is some(text) { dispose(text) }
}

fn dispose(text: Str) { Console.print("done with {text}") }
```

demo/main.stet is a longer program, which also lists who can reach what.

### Ending a loan

**Recall the kept handle, and then close it,** as `end_loan` does above. The recall cancels the
borrower's handle and every copy that came from it, whoever has them now.

Closing alone cancels nothing. The borrower's handle and its copies go on working, and keep their
value in the table. After that they can only be recalled from higher up, along with every other copy
of that handle. Removing the borrower isn't enough either, since that leaves the copies that it gave
to others, which may include the host.

### Redacting a loan

**Take away `:edit` and `:redirect` before you redirect,** as `redact` does above. They're two of
the [rights](#rights) that a handle can have. A redirect changes no rights, so a borrower with
either one could put back the text that it read earlier, and its helpers' handles would read that
again.

That protects the handles below the kept one. A borrower still knows what it has read, and whoever
has a handle above the kept one, with `:redirect`, can still redirect the whole branch.

## Calls

| Call | What it does |
|-|-|
| `HandleTable<T>.new()` | Makes an empty table for values of type T. |
| `add_holder()` | Adds a holder, who has no handles yet. `has_holder(holder)` says whether one is still in the table. |
| `insert(holder, value)` | Stores a value, and gives the holder the first handle to it. |
| `read(holder, handle)` | Returns the value, only to be read, or none. `has` just says which. |
| `get(holder, handle)` | Returns the value, to change in place, or none if the handle can't edit it. |
| `rights_of(holder, handle)` | Returns the handle's rights, or none if it doesn't work for this holder. That differs from the empty set. |
| `copy(holder, handle, to, rights)` | Gives `to` a new handle, which descends from this one. `rights` is `:only(set)`, or `:same` if it's left out. |
| `lend(holder, handle, to, rights)` | Does the same, but the giver also keeps a handle that stands for just this branch, so that it can be recalled, redirected or narrowed by itself. To end the loan, recall that one and then close it. |
| `transfer(holder, handle, to)` | Moves a handle, with its rights. Whoever has it can recall its copies. |
| `close(holder, handle)` | Gives up one handle. Its copies keep working, and can still be recalled from above. |
| `recall(holder, handle)` | Cancels the handle's descendants. The handle itself keeps working. |
| `redirect(holder, handle, substitute)` | Makes the handle's descendants reach a new value. They keep their rights, so to redact, narrow them first. |
| `narrow(holder, handle, without)` | Takes some rights away from the handle's descendants. The handle itself keeps them. |
| `remove_holder(holder)` | Closes all of a holder's handles, and forgets the holder. |
| `replace_holder(holder, heir)` | Does the same, but first moves the handles that may be transferred to another holder, its *heir*, under its next numbers. `inherited` pairs each one's old name with its new one, and `closed` has the old names of the rest, both in the order that the holder got them. A holder can't be its own heir. |
| `value_id(holder, handle)`, `value_ids()` | Name the value that a handle reaches, or all the values. `value(id)` reads one. |
| `holders_of(id)`, `handles_of(holder)` | List who can still reach a value, or what a holder has. `holders_of(id, able_to: :edit)` counts only the handles with that right. |
| `handle_count(holder)` | Says how many working handles a holder has, in constant time. Kept handles count, and so do those with no rights. A removed holder has 0, as does another table's. |

`close`, `recall`, `redirect` and `remove_holder` return the values that have lost their last
handle, even if that handle had no rights, and `replace_holder` has them in `handed_back`.

A change that's refused fails with a `Refusal`. That's `:not_held` if the handle doesn't work for
the caller, `:missing_right` if it lacks a right, or `:unknown_holder` if a holder isn't in this
table or is named as its own heir. For `insert` and `redirect` the failure is a `Rejected`, which
also carries the value that you passed. A function can only fail with one type of `Rejected`, so if
it uses tables of two types, it has to catch the other.

Values may be of a `unique` type, but not one that says `must finish`.

## Rights

Each handle has any of four rights. A first handle has them all, and no handle ever gains one.

| Right | What needs it |
|-|-|
| `:edit` | `get`, which lets the value be changed in place |
| `:copy` | `copy` and `lend` |
| `:transfer` | `transfer`, and passing to an heir by `replace_holder` |
| `:redirect` | `redirect` |

Reading, closing, recalling, narrowing and removing a holder need no right. So **look at a value
with `read`,** since `get` returns none for a handle that can't edit.

```stet
import local/handles { HandleTable, Rights }

fn main() {
  var documents = HandleTable<Text>.new()
  host = documents.add_holder()
  viewer = documents.add_holder()
  editor = documents.add_holder()
  draft = documents.insert(host, "draft")

  // A read-only loan gives the empty set of rights.
  shown = documents.lend(host, draft, to: viewer, rights: :only(Rights.of([])))
  if edit documents.get(viewer, shown.given) is some(text) { text = "defaced" }
  Console.print(documents.read(viewer, shown.given) else "canceled")  // draft

  // The editor can change the document, until the host narrows its loan.
  loan = documents.lend(host, draft, to: editor, rights: :only(Rights.of([:edit, :copy])))
  if edit documents.get(editor, loan.given) is some(text) { text = "final" }
  documents.narrow(host, loan.kept, without: Rights.of([:edit]))
  if edit documents.get(editor, loan.given) is some(text) { text = "too late" }
  Console.print(documents.read(editor, loan.given) else "canceled")  // final
  if documents.rights_of(editor, loan.given) is some(left) { Console.print("{left}") }  // [copy]
}
```

A copy or a loan that doesn't name its rights gives those that its source has then. `Rights` is a
set, with `of`, `all`, `has`, `has_all`, `without` and `==`.

**Some kinds of value can be changed by mere reading,** and the edit right can't protect those.
`read` stops changes to the value itself, but not to anything outside that it stands for. Whoever
can read an `io.File` can write to the file, and the same goes for a connection, shared memory, or
the name or id of something that's kept elsewhere. Wrap such a value in a type with private fields,
whose methods that change anything take `edit self`.

## Upgrading a plug-in

`replace_holder` removes a holder, and leaves its handles to an heir. They're still the same
handles, so whoever could recall, redirect or narrow them still can, and the heir can recall the
copies that were made from them.

**Only a handle that has the `:transfer` right is inherited.** Any other is closed, as by
`remove_holder`, and the answer names it in `closed`. Its copies keep working, and can only be
recalled from higher up. So give that right to a loan that should outlast an upgrade, or else end
the loan and lend again.

```stet
import local/handles { HandleTable, Rights, Succession }

fn main() {
  var documents = HandleTable<Text>.new()
  host = documents.add_holder()
  old_plugin = documents.add_holder()
  helper = documents.add_holder()

  // The old version has a read-only copy of one document, and passes on its loan of another.
  payroll = documents.insert(host, "payroll")
  _ = documents.copy(host, payroll, to: old_plugin, rights: :only(Rights.of([])))
  if documents.close(host, payroll) is some(text) { dispose(text) }
  loan = documents.lend(host, documents.insert(host, "draft"), to: old_plugin)
  passed_on = documents.copy(old_plugin, loan.given, to: helper)

  // Tell the new version its numbers. The read-only copy can't be transferred, so it's closed.
  new_plugin = documents.add_holder()
  Succession { inherited, closed, handed_back } =
    documents.replace_holder(old_plugin, heir: new_plugin)
  for pair in inherited { Console.print("{pair.was.number} is {pair.now.number}") }  // 2 is 1
  for handle in closed { Console.print("{handle.number} was closed") }  // 1 was closed
  for text in handed_back { dispose(text) }  // done with payroll

  // The new version can recall the old one's copy, and the host can still recall its loan.
  draft = new_plugin.handle(1)
  for text in documents.recall(new_plugin, draft) { dispose(text) }
  Console.print(documents.read(helper, passed_on) else "canceled")  // canceled
  Console.print(documents.read(new_plugin, draft) else "canceled")  // draft
  for text in documents.recall(host, loan.kept) { dispose(text) }
  Console.print(documents.read(new_plugin, draft) else "canceled")  // canceled
}

fn dispose(text: Str) { Console.print("done with {text}") }
```

## What the host has to do

- **Keep the table, and say who is asking.** A call acts for the holder that you pass, so that must
  be the real caller. If a plug-in can only pass numbers, send it `handle.number`, and turn what it
  sends back into a handle with `plugin.handle(number)`. That only ever means one of its own.
- **Give tables real random numbers.** A table refuses another's holders, handles and value ids,
  because they have the wrong mark. Two tables have the same mark by a chance of one in 2^63, or if
  you provide `Random` yourself and it repeats, as two fakes with the same seed do.
- **Set your own quota,** if you need one. The table doesn't limit how many handles a holder makes.
  Ask `handle_count` before each call that would give it more, and see below for how to size it.
- **Decide who may give to whom.** A holder can't decline a handle. So a plug-in that may copy, lend
  or transfer to anyone, or name its own heir, can use up another's quota.

## Time and memory

On average, a recall, a redirect or a narrowing takes time in proportion to its branch, and
`remove_holder` to the holder's handles. So does `replace_holder`, apart from sorting them, however
many descendants they have. A list is sorted each time it's asked for. The other calls take constant
time, however deep the handle lies. With a million handles, each one takes about a microsecond to
make and cancel.

A table's memory is in proportion to the most handles and holders that it has had at once. In
ordinary use, with a million handles, each one takes about 370 bytes, or 400 if it lacks a right.

<!-- test/bytes_per_handle.stet holds the table to the one number on the next line. -->
**Size a quota by 1,900 bytes for each working handle,** since a plug-in can make them take far more
than usual. That's the most that has been measured, rounded up, in [the costliest
shapes](#the-costliest-shapes). It isn't a proved limit, and it leaves out what the values
themselves own.

## What's proved

The compiler proves the rules below for every input, and not just for those that the tests try.

**Recalls and redirects**
- A recall cancels exactly the handle's descendants, and a redirect sends exactly those to the
  substitute.
- However a value has been passed around, recalling its first handle cancels every other holder's
  handles to it. That's so even if the first handle has been transferred or inherited.
- A handle that has stopped working never works again, and a holder that was removed never comes
  back.

**Rights**
- A first handle has all four rights. A copy or a loan gets just the rights that were named, or else
  its source's, and a lender's kept handle gets its source's.
- A handle never gains a right, and never has one that a handle it descends from lacks.
- Narrowing takes just the named rights from exactly the handle's descendants. Nothing else changes
  a handle's rights, not even a transfer.
- Nobody edits, copies, lends, transfers or redirects through a handle that lacks the right. A
  handle that works can always be read.
- Nobody gets a new handle to a stored value, except from one that may be copied or transferred.
- If only one holder has some right to a value, the others can't get it unless that holder passes it
  on, or leaves it to an heir.
- If only one holder may edit a value, the others can't change it. But one who may redirect can
  still make its own handle's descendants read a substitute.

**Heirs**
- An heir gets just those of the departing holder's handles that may be transferred, under its next
  numbers and in their old order.
- The answer names each of the departing holder's working handles exactly once: as inherited if the
  heir got it, and otherwise as closed. Both lists are in the old order, and name nothing else.
- An inherited handle has the value, the rights and the descendants that it had. A recall, a
  redirect or a narrowing reaches it just when it would have before.
- The handles that the heir and the other holders already had keep their values and their rights.

**Values**
- A value stays in the table for just as long as a handle reaches it, and the call that takes away
  the last one hands it back. No call loses a value, or hands one back twice.
- An edit through `get` is seen through every handle to that value, and changes no other value.
- The id of a value that was handed back never names a later value.
- `holders_of`, `handles_of` and `value_ids` list exactly what they should, once each, even when
  `holders_of` is asked about one right.
- `handle_count` always equals the number of handles that `handles_of` lists, and never allocates.
  That it takes constant time is only tested.

**Refusals and panics**
- A handle works only for its own holder, and `holder.handle(number)` never names anyone else's.
- A table never accepts a holder, a handle or a value id from a table with another mark. That two
  tables get different marks is up to chance, and is only tested.
- A change is refused for just three reasons, which are checked in this order: the handle doesn't
  work for the caller, it lacks a right, or a holder isn't in the table or is named as its own heir.
- A refused call changes nothing. A handle that's canceled, made up or someone else's always gets
  the same refusal, `:not_held`.
- No call panics, unless one of the table's counts of holders, values or handles has reached 2^56.

**The proofs stop at the table.** They don't cover:
- A host that passes the wrong holder.
- What a holder does with a value. It can keep a copy of what it has read, and some values can be
  changed by reading. One who may edit can overwrite the value, or swap it for another and keep it.
  The original is then never handed back, and a recall can't reach it.
- Values that are still in a table when it's dropped. They're dropped too, so to get them back,
  remove the holders first.
- A panic from running out of memory, from having about four billion holders, values or handles at
  once, from printing, or from a `Random` or a cleanup of your own.

All of these rules are proved for a table of Int. What a single call does, apart from `read` and
`get`, is also proved for a `unique` type that holds a Text. The code is the same for any type, and
never looks inside a value.

## What's only tested

These are checked by tests and scripts, and aren't proved:
- The lists are oldest first, each holder's numbers count up, and the table never runs the cleanup
  of a value that it holds. These are tested against a slow model, with values that can't be copied.
- The first example's `redact` holds, and its `end_loan` leaves no copy, when the borrowers make
  random calls.
- Marks use all 63 bits.
- Closed handles don't pile up inside the table, and nor does the room that they took
  (tests/spare_room.tests).
- A million handles in the first of the costliest shapes stay within the figure for a quota
  (test/bytes_per_handle.stet), and 20,000 counts and copies at a quota of 100,000 take under a
  second (test/scale.stet).
- A program which imports the package can be released with the grant above, and the examples print
  what their comments say (test/importer.sh).
- Copying a table, forging a holder, editing what `read` returns or mixing up tables of different
  types doesn't compile (test/misuse.sh).
- The claim about panics and the laws about whole runs leave out none of the table's methods
  (test/every_method.sh).

The times and the usual sizes above are measured by hand, with test/scale.stet.

## The costliest shapes

The figure for a quota comes from these two ways of using a table. Each size is for one working
handle, and is measured by slow/costly_shapes.sh, which is run by hand too.

- A plug-in that may copy reaches about 1,000 bytes with a chain of closed handles that has a
  working copy at each link, if each link and each copy has had eight more copies that were closed
  again. The table has to remember the links, and keeps the room that those copies took.
- It reaches about 1,700 if the working copies also lack a right and are each redirected to a value
  of their own, the closed copies come in bursts of 30 to 40 that leave the most room behind, and
  the table has just grown. Upgrading or redirecting all of those handles at once takes the rest.

## Working on the package

| Where | What it has |
|-|-|
| handles.stet | The public types, the claims that hold for every call, and a list of where each call is. |
| calls/ | The table's calls, each with its claims, and their private helpers. |
| books/ | The four records that a table keeps of its handles, which handles.stet explains, and the small types that they use. |
| claims/ | The terms that the claims are written in, and the laws about a table as it stands. |
| proved.stet | The laws about whole runs of calls, and the claim that no call panics. |
| proofs/ | The proofs that took a long search. `stet prove` writes them, and they're committed. |
| handles.tests, tests/ | The tests, which `stet test` runs. The basic calls are in handles.tests, each other subject has a file in tests/, and tests/cast.tests has the setup that they share. |
| test/ | The scripts, which `stet test --scripts` runs too. They check what only a built program or another project can show, such as time, memory and this page's examples. |
| slow/ | A script that takes too long for every change. Run it by hand after you change what the table stores. |

A change has to pass `stet prove --thorough`, and then `stet test --thorough --scripts`. NOTES.md
has the rules that must always hold, and the finer ones that this page leaves out.
