#!/bin/sh
# Measures the memory for each working handle in many shapes, each in a process of its own, and
# fails if one takes more than README.md allows. Run it by hand from the package's folder, after any
# change to what the table stores. It takes a few minutes, and 2 GB.
set -eu

work=$(mktemp -d)
trap 'rm -rf "$work"' EXIT
stet build test/bytes_per_handle.stet -o "$work/bytes_per_handle"

status=0
measure() {
  printf '%s: ' "$*"
  "$work/bytes_per_handle" "$@" || status=1
}

# The table's maps have just doubled at 65,600 handles. The churns are chosen to leave a set with
# the most room that `should_shrink`, in books/lean.stet, lets it keep.
for on_link in 0 8 42:8; do
  for on_spare in 0 7 8 31:6; do
    for spares in plain separate; do
      for ending in nothing recall redirect upgrade; do
        measure 65600 $on_link $on_spare $spares $ending
      done
    done
  done
done

# The worst of those, at other sizes.
for links in 16400 49200 100000 131100 262200 1048600; do
  measure $links 42:8 31:6 separate upgrade
done

exit $status
