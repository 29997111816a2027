# Notes

## Rules that must always hold
1. A recall, a redirect and a narrowing each reach exactly the handle's descendants: everything that
   was copied or lent from it, directly or not, whoever has it now, even the host. It makes no
   difference which handles were transferred or inherited, or which of those in between were closed.
   A recall cancels them, a redirect sends them to the substitute, and a narrowing takes just the
   named rights from them.
2. What has gone never comes back. A handle that was canceled, closed or transferred never works
   again, in any table. The id of a value that was handed back never names a later value, and a
   holder that was removed never names a later holder.
3. One holder's handles and numbers are useless to another, in the same table or a different one.
4. Each value is handed back exactly once, by the call that takes away its last handle.
5. A handle never gains a right, and never has one that a handle it descends from lacks.
6. Nobody edits, copies, lends, transfers or redirects through a handle that lacks the right, and an
   heir never gets one that lacks the right to transfer.
7. The list of who can reach a value, or can reach it with a given right, names everyone who can,
   and nobody else. A holder's count always equals the number of handles that are listed for it.
8. The answer to a removal with an heir names each working handle of the departing holder exactly
   once: as inherited if the heir got it, and otherwise as closed. It names no other.
9. A call that's refused changes nothing.
10. A table's memory is bounded by the most handles and holders that it has had at once, however
    many have come and gone.

## Other rules
- Each holder's numbers count up from 1, whatever the others do, and are never reused. So two
  holders can have the same number, for different handles. A transfer gives the handle a new number,
  even if it goes to the holder who already has it.
- Each table counts its holders and values for itself, so those of two tables may print alike, as
  `holder 1`.
- Holders are listed in the order that they were added, values oldest first, and a holder's handles
  in the order that it got them. Values that one call hands back come in no particular order.
- Only the rights of the handle that's presented count, whatever else its holder has, and even if
  it's copying, lending or transferring to itself.
- A copy or a loan that names a right which its source lacks is refused, and never trimmed.
- The `kept` handle of a loan is an ordinary handle, so it keeps its value in the table, and can be
  copied or transferred.
- Narrowing cancels no handle, even if it takes away copy, and succeeds if there's nothing to take.
- A copy takes after its source, whatever was done to the source's other copies. So a new copy of
  the handle that redirected or narrowed a branch gets the original value, and can have the rights
  that were taken. A new copy of a redirected handle gets the substitute.
- A redirect overrides earlier ones in its branch, and no call sends a handle back to the value that
  it had. To restore access, recall the branch and give a new copy.
- A substitute that no handle ends up reaching is handed straight back.
