# Reviews

## 2027-01-09, at f023073

**No bug found.**

### For the owner to decide
README.md or NOTES.md names each of these gaps. I tried them, and they could hurt a user.

1. **An upgrade closes a loan that lacks `:transfer`, and doesn't say so.** This is the open
   question in NOTES.md. The host lends "draft" to the old plug-in with edit and copy, and that
   copies it to a helper. `replace_holder` then succeeds, with no pairs and nothing handed back. The
   helper can still edit "draft", and the new version can't recall its copy, even if the host lends
   again. That's the trouble that the ticket set out to end. The host's own recall still works.
   Giving `:transfer` avoids it, but also lets the plug-in move the handle to anyone. Should heirs
   be exempt, or should the answer at least list the handles that were closed?
2. **Whoever may edit a value can take it for good.** The host gives a plug-in a `unique` connection
   with edit alone. The plug-in swaps it for a dummy through `get`, and inserts the real one as its
   own. After the host's recall, the plug-in has the connection and the host has the dummy. If the
   plug-in assigns to it instead, the connection is dropped, and never handed back. This needs a
   host that lets the plug-in's code have what `get` returns. README.md only spoke of a value that
   the host overwrites, and now gives this case. Is that warning enough?
3. **A handle with no rights can write to a file.** In a table of `io.File`, `read` and then
   `write_at` changed the file's contents. README.md warns of this, and says how to avoid it.
4. **Two tables made with the same fake `Random` accept each other's handles.** Each was made under
   its own `FakeRandom.new()`, and the first one's holder and handle read the second one's value.
   README.md warns of this. A test's default `Random` keeps tables apart.

### What I tried
- 500,000 random calls in a built program, against a model of my own, with up to 5,700 handles at
  once. They mixed every kind of change with rights, heirs, removed holders and wrong numbers. Every
  answer agreed.
- One run with a known answer, for 14 types of value, in a program that imports the package and is
  released. They included NaN, none, an empty record, `unique` values and tables inside a table.
  Handle numbers of 0, -1 and both ends of Int don't work for anyone.
- 14 shapes, at a size of 250,000 and of a million. They included a closed chain with a live copy at
  each link, closes in random order, a million holders, an heir who gets half of a million handles,
  small calls after a large peak, and a 100 MB value. Four times the size took four to six times as
  long, and none took over 4 s. A million handles took 290 to 325 MB, or 420 MB with a value each.
- In a scratch copy, sending just the 70,001st handle to the wrong holder. `stet prove` refused it,
  so the claims on `replace_holder` are checked. `stet prove deps` passes in an importing program.

## 2027-01-09, second review, at 1a35b5b

**No bug found.** This one looked where the review above didn't. Its four questions still stand.

### For the owner to decide
Each of these follows from something that README.md or NOTES.md names. I tried them, and they could
hurt a user.

1. **A plug-in can stop a value from being handed back, even after it's removed.** The host lends
   "payroll" with copy alone, and the plug-in copies it to the host. The host removes the plug-in,
   and closes its kept handle and its first one, with no recall. Nothing comes back, since the host
   still has a handle that it never asked for. README.md says that a holder can't decline a handle,
   but only warns about quotas. Should it tell hosts to recall before they close?
2. **A plug-in that may redirect can undo the host's redirect for its helpers.** The host lends
   "payroll" with copy and redirect. The plug-in keeps what it read, and copies its handle to a
   helper. The host redirects the loan to "redacted", and the plug-in then redirects its own handle
   to the text that it kept. The helper reads "payroll" again, while `holders_of` lists only the
   host for the original. A loan has that right unless the host leaves it out or narrows it away.
   Should README.md say to narrow before a redaction?
3. **A quota is slow to enforce.** README.md leaves quotas to the host, but the only count is
   `handles_of(holder).size`, which builds and sorts a list. A host can't keep an exact count of its
   own, since a recall doesn't say whose handles it canceled. For a plug-in with 100,000 handles,
   20,000 rounds of a close and a copy took 25 ms, or 19 s with a check before each copy. With 1,000
   handles it was 4 ms, or 138 ms. Should the table have a call that just counts?
4. **A plug-in can make its handles take about 1 KB each,** where README.md gives 370 to 400 bytes.
   It made a chain of a million closed links, with a working copy at each. Each link and each copy
   had also had eight more copies, which were closed at once. That took 998 MB, and a plain chain of
   a million took 341 MB. Should README.md give a worst case, for a host that sets a quota by it?

### What I tried
- A small host, built for JavaScript and for Wasm, against a model that I wrote from the spec, the
  tickets and NOTES.md. It ran all 1.7 million runs of up to four calls among three holders, with
  one choice of rights for each kind of call, and then 200,000 random calls with any rights. Every
  answer and list agreed, and 100,000 tables all had different marks. The ticket's upgrade of a
  million handles took 2.6 s in Wasm, and 14 s and 1.5 GB in JavaScript.
- Four cores making 400,000 calls on one table behind a `locked port`, with handles that had gone
  stale since they were listed. Each of 61,624 values came back once.
- A million values with cleanups, ended by closes, a recall, a redirect, an upgrade or dropping the
  table, in under 4 s each. Then 200 tasks that a limit on memory or CPU time stopped while they
  used a table. Every cleanup ran once.
- Inputs that might slow the maps: steady churn at 90 sizes around where they could grow, keeping
  only every nth number for 14 strides, and swings across the size at which they shrink. None
  averaged over 0.7 µs for a call, or for a close and a copy.
- About 40 ways for an importer to forge a holder, copy a table, edit through `read` or use a value
  after its close. They included `..`, patterns, JSON, `distinct`, `Frozen` and a table inside a
  table. Each was refused by the compiler, or changed nothing in the table.
- Values that hold handles to their own table, and dropping tables nested 200,000 deep. Both work.
- An importer that says `must only panic explicitly` can be released. One that says
  `must not panic` can't, because of the panic at 2^56 and a guard in `get`.
