// Hosts copy the README's first example, so this tries its functions on plug-ins that misbehave.
// test/importer.sh checks that first_example.stet is still the same as that example.
import handles { Handle, Rejected }

// The host has inserted "draft", as its number 1.
data Cast { host: Holder<Text>, plugin: Holder<Text>, helper: Holder<Text>, draft: Handle<Text> }

fn set_up(edit documents: HandleTable<Text>) -> Cast {
  host = documents.add_holder()
  plugin = documents.add_holder()
  helper = documents.add_holder()
  Cast { host, plugin, helper, draft: documents.insert(host, "draft") }
}

test "a plug-in can't undo a redaction by redirecting or by editing" {
  var documents = HandleTable<Text>.new()
  Cast { host, plugin, helper, draft } = set_up(edit documents)
  loan = documents.lend(host, draft, to: plugin)
  passed_on = documents.copy(plugin, loan.given, to: helper)
  redact(edit documents, host, loan)

  expect documents.redirect(plugin, loan.given, "draft") fails Rejected {
    reason: :missing_right,
    value: "draft",
  }

  expect documents.get(plugin, loan.given) is none
  expect documents.read(helper, passed_on) == "redacted"
}
