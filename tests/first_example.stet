import handles { HandleTable, Holder, Loan, Rights }

fn main() {
  var documents = HandleTable<Text>.new()
  host = documents.add_holder()
  plugin = documents.add_holder()
  helper = documents.add_holder()

  // The host lends a document to the plug-in, which passes on a copy and closes its own.
  payroll = documents.insert(host, "payroll")
  loan = documents.lend(host, payroll, to: plugin)
  passed_on = documents.copy(plugin, loan.given, to: helper)
  if documents.close(plugin, loan.given) is some(text) { dispose(text) }
  Console.print(documents.read(helper, passed_on) else "canceled")  // payroll

  // The host can still redact that branch, or end the loan.
  redact(edit documents, host, loan)
  Console.print(documents.read(helper, passed_on) else "canceled")  // redacted
  end_loan(edit documents, host, loan)                              // done with redacted
  Console.print(documents.read(helper, passed_on) else "canceled")  // canceled

  // The document comes back when its last handle goes.
  if documents.close(host, payroll) is some(text) { dispose(text) }  // done with payroll
}

// With either of these rights, a borrower could put back the text that it has read.
fn redact(edit documents: HandleTable<Text>, host: Holder<Text>, loan: Loan<Text>) {
  documents.narrow(host, loan.kept, without: Rights.of([:edit, :redirect]))
  for text in documents.redirect(host, loan.kept, "redacted") { dispose(text) }
}

// The recall comes first, since closing the kept handle leaves the loan's copies working.
fn end_loan(edit documents: HandleTable<Text>, host: Holder<Text>, loan: Loan<Text>) {
  for text in documents.recall(host, loan.kept) { dispose(text) }
  if documents.close(host, loan.kept) is some(text) { dispose(text) }
}

fn dispose(text: Str) { Console.print("done with {text}") }
