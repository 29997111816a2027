# Reviews

## 2027-01-09, at f023073

**No bug found.**

### For the owner to decide
README.md or NOTES.md names each of these gaps. I tried them, and they could hurt a user.

1. **An upgrade closes a loan that lacks `:transfer`, and doesn't say so.** This is the open
   question in NOTES.md. The host lends "draft" to the old plug-in with edit and copy, and that
   copies it to a helper. `replace_holder` then succeeds, with no pairs and nothing handed back. The
   helper can still edit "draft", and the new version can't recall its copy, even if the host lends
   again. That's the trouble that the ticket set out to end. The host's own recall still works.
   Giving `:transfer` avoids it, but also lets the plug-in move the handle to anyone. Should heirs
   be exempt, or should the answer at least list the handles that were closed?
2. **Whoever may edit a value can take it for good.** The host gives a plug-in a `unique` connection
   with edit alone. The plug-in swaps it for a dummy through `get`, and inserts the real one as its
   own. After the host's recall, the plug-in has the connection and the host has the dummy. If the
   plug-in assigns to it instead, the connection is dropped, and never handed back. This needs a
   host that lets the plug-in's code have what `get` returns. README.md only spoke of a value that
   the host overwrites, and now gives this case. Is that warning enough?
3. **A handle with no rights can write to a file.** In a table of `io.File`, `read` and then
   `write_at` changed the file's contents. README.md warns of this, and says how to avoid it.
4. **Two tables made with the same fake `Random` accept each other's handles.** Each was made under
   its own `FakeRandom.new()`, and the first one's holder and handle read the second one's value.
   README.md warns of this. A test's default `Random` keeps tables apart.

### What I tried
- 500,000 random calls in a built program, against a model of my own, with up to 5,700 handles at
  once. They mixed every kind of change with rights, heirs, removed holders and wrong numbers. Every
  answer agreed.
- One run with a known answer, for 14 types of value, in a program that imports the package and is
  released. They included NaN, none, an empty record, `unique` values and tables inside a table.
  Handle numbers of 0, -1 and both ends of Int don't work for anyone.
- 14 shapes, at a size of 250,000 and of a million. They included a closed chain with a live copy at
  each link, closes in random order, a million holders, an heir who gets half of a million handles,
  small calls after a large peak, and a 100 MB value. Four times the size took four to six times as
  long, and none took over 4 s. A million handles took 290 to 325 MB, or 420 MB with a value each.
- In a scratch copy, sending just the 70,001st handle to the wrong holder. `stet prove` refused it,
  so the claims on `replace_holder` are checked. `stet prove deps` passes in an importing program.
