# Notes

## Open questions
None.

## Rules that must always hold
1. Recalling a handle cancels everything that was copied from it, directly or not, even if the
   handles in between were closed or transferred. It cancels nothing else.
2. A handle that was canceled, closed or transferred never works again, in any table.
3. One holder's handles and numbers are useless to another, in the same table or a different one.
4. Each value is handed back exactly once, by the call that takes away its last handle.
5. Redirecting a handle sends exactly the handles that a recall would cancel to the substitute.
6. The list of who can reach a value, or can reach it with a given right, names everyone who can,
   and nobody else.
7. A call that's refused changes nothing.
8. The id of a value that was handed back never names a later value, and a holder that was removed
   never names a later holder.
9. A table's memory is bounded by the most handles and holders that it has had at once, however many
   have come and gone.
10. A handle never gains a right, and never has one that a handle it descends from lacks.
11. Nobody edits, copies, lends, transfers or redirects through a handle that lacks the right, and
    an heir never gets one that lacks the right to transfer.
12. Narrowing takes just the named rights from exactly the handle's descendants, even if the handles
    in between were closed or transferred.
13. A recall, a redirect or a narrowing reaches an inherited handle just when it would have before.
14. The answer to a removal with an heir names each working handle of the departing holder exactly
    once: as inherited if the heir got it, and otherwise as closed. It names no other.
15. A holder's count always equals the number of handles that are listed for it.

## Other rules
- Another table's holder is refused as `:unknown_holder`, and its handle as `:not_held`. Its value
  id names nothing. Each table counts for itself, so the two may still print alike, as `holder 1`.
- Each holder's numbers count up from 1, whatever the others do, and are never reused. So two
  holders can have the same number, for different handles.
- A transfer gives the handle a new number, even if it goes to the holder who already has it.
- An heir gets its handles under its own next numbers, in the order that the departing holder got
  them, and the answer pairs them in that order. A handle that's closed instead uses up no number.
- An inherited handle keeps its value, its rights and its descendants. What the heir already has is
  untouched, even a handle to the same value.
- A removal is refused as `:unknown_holder` if the holder or its heir isn't in the table, or if
  they're the same. It's never refused for a missing right.
- A handle that's canceled, closed, made up or someone else's is refused in the same way, as
  `:not_held`. That's checked first, then the rights, and then the recipient.
- A copy or a loan that names a right which its source lacks is refused, and never trimmed.
- Copying, lending or transferring to oneself needs the same right as to anyone else.
- Only the rights of the handle that's presented count, whatever else its holder has.
- A handle with no rights still works, is listed, and keeps its value in the table.
- Narrowing cancels no handle, even if it takes away copy, and succeeds if there's nothing to take.
  The handle that's presented keeps its rights, so a later copy of it can have them.
- Transfers and redirects change no handle's rights. So a redirected handle that can't edit can't
  edit the substitute either.
- A copy that's made after a redirect reaches what its source reaches. So a new copy of the giver's
  handle gets the original, and a new copy of a redirected handle gets the substitute.
- A redirect overrides earlier ones in its branch, and no call sends a handle back to the value that
  it had. To restore access, recall the branch and give a new copy.
- Dropping a table drops the values that are still in it. To get them back, remove the holders
  first.
- A substitute that no handle ends up reaching is handed straight back.
- A holder can recall, redirect or narrow a descendant whoever holds it, even if that's the host.
- The `kept` handle of a loan is an ordinary handle, with its source's rights, and keeps its value
  in the table.
- Holders are listed in the order that they were added, values oldest first, and a holder's handles
  in the order that it got them. Values that one call hands back come in no particular order.
