#!/bin/sh
# Some rules rest on what a user's code can't say, which no claim or test in the package would miss
# if a type were loosened. So this tries each misuse, and expects the compiler's error for it.
set -eu

. test/set_up_app.sh

# Checks a program that ends with the given line.
check() {
  cat > src/main.stet <<END
import local/handles

fn main() {
  var documents = handles.HandleTable<Text>.new()
  var host = documents.add_holder()
  var report = documents.insert(host, "report")
  report = documents.transfer(host, report, to: host)
  $1
  _ = documents.close(host, report)
}
END
  stet check > "$work/output" 2>&1
}

refuse() {
  if check "$2" || ! grep -q "error: $1:" "$work/output"; then
    echo "This should have been refused as $1: $2"
    cat "$work/output"
    exit 1
  fi
}

check '_ = documents.has(host, report)' || { cat "$work/output"; exit 1; }

# A copy of a table would hand each value back again, and honor handles that were canceled.
refuse unmet-trait '_ = [copy documents]'

# Whoever could get at these could pose as another holder, or name a value that it wasn't given.
refuse private-field 'host.serial = 2'
refuse private-field '_ = host.mark'
refuse private-field '_ = documents.has_holder(report.holder)'
refuse private-field 'report.number = 1'
refuse private-field '_ = documents.value_ids()[0].serial'

# The books have to change together.
refuse private-field '_ = documents.directory.add_holder()'

# What's only lent for reading can't be changed, though the same line works with `get`.
check 'if edit documents.get(host, report) is some(text) { text = "fake" }' \
  || { cat "$work/output"; exit 1; }
refuse immutable 'if edit documents.read(host, report) is some(text) { text = "fake" }'
refuse immutable 'if edit documents.value(documents.value_ids()[0]) is some(text) { text = "fake" }'

# A holder is only for tables of one type.
refuse type-mismatch '_ = handles.HandleTable<Int>.new().has_holder(host)'
