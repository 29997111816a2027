# Notes

## Open questions
- **Does a recall cancel the recalled handle too?** The spec's first line says that recalling one
  "also" cancels what's derived from it, and its rules say "exactly its descendants". We follow the
  rules: the giver recalls a handle of its own, and that handle keeps working until it's closed. A
  redirect leaves it alone too. To take back just one of several copies, the giver makes it by
  `lend`.
- **May the package ask for `Random`?** The spec doesn't mention a second table, but rules 2 and 3
  only hold across tables if they can tell each other apart. So `new` draws a random mark, which
  every importer has to grant, and which two tables share by a chance of one in 2^63. The other way
  is for the host to pass a mark, but then passing the same one twice would break those rules.
- **Should a table hold `must finish` values?** It can't today. Stet lets neither a failure nor a
  `read` result hold one, so `insert` and `redirect` would have to return their refusals, and
  `value` would have to change. A type with a `cleanup` works.
- **Should the table help with quotas?** The spec has none, so that's left to the host. Its only
  count is `handles_of(holder).size`, which sorts the list each time. And a holder can't decline a
  handle, so a plug-in could use up another's quota. The other way is a count that takes constant
  time, or a limit that's charged to the giver.

## Rules that must always hold
1. Recalling a handle cancels everything that was copied from it, directly or not, even if the
   handles in between were closed or transferred. It cancels nothing else.
2. A handle that was canceled, closed or transferred never works again, in any table.
3. One holder's handles and numbers are useless to another, in the same table or a different one.
4. Each value is handed back exactly once, by the call that takes away its last handle.
5. Redirecting a handle sends exactly the handles that a recall would cancel to the substitute.
6. The list of who can reach a value names everyone who can, and nobody else.
7. A call that's refused changes nothing.
8. The id of a value that was handed back never names a later value, and a holder that was removed
   never names a later holder.
9. A table's memory is bounded by the most handles and holders that it has had at once, however many
   have come and gone.

## Other rules
- Another table's holder is refused as `:unknown_holder`, and its handle as `:not_held`. Its value
  id names nothing. Each table counts for itself, so the two may still print alike, as `holder 1`.
- Each holder's numbers count up from 1, whatever the others do, and are never reused. So two
  holders can have the same number, for different handles.
- A transfer gives the handle a new number, even if it goes to the holder who already has it.
- A handle that's canceled, closed, made up or someone else's is refused in the same way, as
  `:not_held`. That's checked before the recipient is.
- A copy that's made after a redirect reaches what its source reaches. So a new copy of the giver's
  handle gets the original, and a new copy of a redirected handle gets the substitute.
- A redirect overrides earlier ones in its branch, and can't be undone. To restore access, recall
  the branch and give a new copy.
- Dropping a table drops the values that are still in it. To get them back, remove the holders
  first.
- A substitute that no handle ends up reaching is handed straight back.
- A holder can recall or redirect a descendant whoever holds it, even if that's the host.
- The `kept` handle of a loan is an ordinary handle, and keeps its value in the table.
- Holders are listed in the order that they were added, values oldest first, and a holder's handles
  in the order that it got them. Values that one call hands back come in no particular order.
