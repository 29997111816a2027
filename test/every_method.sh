#!/bin/sh
# The claim that no call panics, and the laws about whole runs, only cover the calls in
# proved.stet's `perform_call`. A release only checks the calls that it reaches, which for
# test/importer.sh are those in tests/every_call.stet. So each method has to be in both.
set -eu

# `stet doc` lists a module's methods whichever of its parts they're in.
methods=$(stet doc handles.stet --quiet \
  | sed -n 's/^pub \(inline \)\{0,1\}fn HandleTable\.\([a-z0-9_]*\).*/\2/p')
test -n "$methods"

status=0
for method in $methods; do
  if [ "$method" = new ]; then continue; fi
  if ! sed -n '/^  match take call {$/,/^}$/p' proved.stet | grep -q "table\.$method("; then
    echo "HandleTable.$method needs a case in proved.stet's perform_call."
    status=1
  fi

  if ! grep -q "connections\.$method(" tests/every_call.stet; then
    echo "HandleTable.$method needs a call in tests/every_call.stet."
    status=1
  fi
done

exit $status
