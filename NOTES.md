# Notes

## Open questions
- **Does a recall cancel the recalled handle too?** The spec's first line says that recalling one
  "also" cancels what's derived from it, and its rules say "exactly its descendants". We follow the
  rules: the giver recalls a handle of its own, and that handle keeps working until it's closed. A
  redirect leaves it alone too.

## Rules that must always hold
1. Recalling a handle cancels everything that was copied from it, directly or not, even if the
   handles in between were closed or transferred. It cancels nothing else.
2. A handle that was canceled, closed or transferred never works again.
3. One holder's handles and numbers are useless to another.
4. Each value is handed back exactly once, by the call that takes away its last handle.
5. Redirecting a handle sends exactly the handles that a recall would cancel to the substitute.
6. The list of who can reach a value names everyone who can, and nobody else.
7. A call that's refused changes nothing.
