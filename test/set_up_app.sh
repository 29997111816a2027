# Does what README.md tells a user to: makes a new project, adds the package to it, and grants what
# the README says to. The other scripts source this file, which doesn't run by itself. It leaves
# them in that project, with the package's folder in $package and one for scratch files in $work.

package=$PWD
work=$(mktemp -d)
trap 'rm -rf "$work"' EXIT

grant=$(sed -n '/^<!-- test\/set_up_app.sh /{n; s/.*`\(may use [^`]*\)`.*/\1/p;}' README.md)
if [ "$(printf '%s' "$grant" | grep -c .)" != 1 ]; then
  echo "README.md needs one comment for test/set_up_app.sh, with the grant on the next line."
  exit 1
fi

stet new "$work/app" tool empty > /dev/null
cd "$work/app"

# `add` exits with 3 to ask for a grant, and the one that the README gives has to be enough.
stet add "$package" local/handles > "$work/output" 2>&1 || test $? = 3 \
  || { cat "$work/output"; exit 1; }
echo "  $grant" >> package.stet
