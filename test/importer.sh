#!/bin/sh
# Releases and runs the README's examples and tests/every_call.stet in a user's project. Such a
# release can fail when the package's own passes, since it doesn't assume the package's claims.
set -eu

. test/set_up_app.sh

# Each block of code in the README becomes a program, from src/example_1 on. One that isn't marked
# `stet` is an error, so that none is skipped unnoticed.
awk '
  /^ *(```|~~~)/ && file { file = ""; next }
  /^```stet$/ {
    system("mkdir src/example_" ++count)
    file = "src/example_" count "/main.stet"
    next
  }
  /^ *(```|~~~)/ { print "README.md:" NR ": only a block marked stet can be run."; exit 1 }
  file { print > file }
' "$package/README.md"

# Prints one of the package's own programs, as a user would write it.
as_user() { sed 's|^import handles |import local/handles |' "$package/$1"; }

# tests/first_example.tests tries the README's first example on plug-ins that misbehave.
as_user tests/first_example.stet | diff -u src/example_1/main.stet -

as_user tests/every_call.stet > src/main.stet
stet release

# In an example, a comment at the end of a line is what that line prints.
for example in src/example_*; do
  sed -n 's|.*[^ ]   *// ||p' "$example/main.stet" > "$work/promised"
  test -s "$work/promised" || { echo "$example doesn't say what it prints."; exit 1; }
  "out/${example#src/}" > "$work/printed"
  diff -u "$work/promised" "$work/printed"
done

out/main > "$work/printed"
diff -u - "$work/printed" <<END
true false
false
[handle 1 of holder 2] 1
value 1 is reached by [holder 1, holder 2]
database (busy)
database (busy)
[transfer]
the handle lacks a right that this needs
[transfer, redirect]
[holder 1] can edit
hung up on replica
handle 4 of holder 2 is now handle 1 of holder 3
handle 5 of holder 2 was closed
hung up on queue
hung up on database (busy)
the table has no such holder
END
