#!/bin/sh
# Does what a user would: adds the package to a new project, releases that, and runs it. Such a
# release can fail when the package's own passes, since it doesn't assume the package's claims.
set -eu

package=$PWD
work=$(mktemp -d)
trap 'rm -rf "$work"' EXIT

stet new "$work/app" tool empty > /dev/null
cd "$work/app"

# `add` exits with 3 to ask for a grant, and the one that the README gives has to be enough.
stet add "$package" local/handles || test $? = 3
sed -n 's/.*`\(may use [^`]*\)`.*/  \1/p' "$package/README.md" >> package.stet

# Prints one of the README's examples, counting from 1.
example() {
  awk -v wanted="$1" '/^```$/ { inside = 0 } inside && n == wanted; /^```stet$/ { inside = 1; n++ }' \
    "$package/README.md"
}

mkdir src/rights src/upgrade src/every_call
example 1 > src/main.stet
example 2 > src/rights/main.stet
example 3 > src/upgrade/main.stet
sed 's|^import handles |import local/handles |' "$package/tests/every_call.stet" \
  > src/every_call/main.stet
stet release

# tests/first_example.tests tries the README's first example on plug-ins that misbehave.
sed 's|^import handles |import local/handles |' "$package/tests/first_example.stet" \
  | diff -u src/main.stet -

# In the README's examples, a comment at the end of a line is what that line prints.
expect_comments() {
  sed -n 's|.*[^ ]   *// ||p' "$1" > "$work/promised"
  test -s "$work/promised"
  "$2" > "$work/printed"
  diff -u "$work/promised" "$work/printed"
}

expect_comments src/main.stet out/main
expect_comments src/rights/main.stet out/rights
expect_comments src/upgrade/main.stet out/upgrade

out/every_call > "$work/printed"
diff -u - "$work/printed" <<END
true false
false
[handle 1 of holder 2] 1
value 1 is reached by [holder 1, holder 2]
database (busy)
database (busy)
[transfer]
the handle lacks a right that this needs
[transfer, redirect]
[holder 1] can edit
hung up on replica
handle 4 of holder 2 is now handle 1 of holder 3
handle 5 of holder 2 was closed
hung up on queue
hung up on database (busy)
the table has no such holder
END
