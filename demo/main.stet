// A host lends a document to two plug-ins. One passes it to a helper and quits, so the host first
// swaps that branch's document for a redacted one, and then recalls the branch.
import handles { HandleTable, Holder, Rights }

fn print_access(title: Str, documents: HandleTable<Text>, names: Map<Holder<Text>, Text>) {
  Console.print(title)
  for value_id in documents.value_ids() {
    text = documents.value(value_id) else panic("a listed value is in the table")
    readers = documents.holders_of(value_id).map(holder => names[holder])
    Console.print("  {text}: {readers.join(", ")}")
  }
}

fn print_handed_back(texts: [Text]) {
  for text in texts { Console.print("Handed back: {text}") }
}

fn main() {
  var documents = HandleTable<Text>.new()
  host = documents.add_holder()
  speller = documents.add_holder()
  exporter = documents.add_holder()
  uploader = documents.add_holder()
  names = Map<Holder<Text>, Text>.of_pairs([
    (host, "host"),
    (speller, "speller"),
    (exporter, "exporter"),
    (uploader, "uploader"),
  ])

  payroll = documents.insert(host, "payroll")
  _ = documents.copy(host, payroll, to: speller)
  loan = documents.lend(host, payroll, to: exporter)
  upload = documents.copy(exporter, loan.given, to: uploader)
  print_access("The exporter passes its handle on.", documents, names)

  print_handed_back(documents.remove_holder(exporter))

  // With either of these rights, the uploader could put back the text that it has read.
  documents.narrow(host, loan.kept, without: Rights.of([:edit, :redirect]))
  print_handed_back(documents.redirect(host, loan.kept, "payroll (redacted)"))
  print_access("The exporter quits, and the host redirects its branch.", documents, names)

  print_handed_back(documents.recall(host, loan.kept))
  print_access("The host recalls that branch.", documents, names)
  _ = documents.copy(uploader, upload, to: speller) catch e {
    Console.print("The uploader can't pass on its number {upload.number}: {e}")
  }

  print_handed_back(documents.remove_holder(host))
  print_access("The host lets go.", documents, names)
  print_handed_back(documents.remove_holder(speller))
}
