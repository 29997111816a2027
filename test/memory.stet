// Uses the table in a way that takes much memory for each working handle, and checks that the whole
// process stays within the largest figure that README.md gives.
import handles { Handle, HandleTable, Holder }
import io
import unix { Process }

const links = 1_000_000

// Makes eight copies of a handle, and closes them again. The table keeps the room that they took.
fn churn(edit documents: HandleTable<Text>, plugin: Holder<Text>, source: Handle<Text>) {
  copies = List.filled_by(8, _ => documents.copy(plugin, source, to: plugin))
  for handle in copies { _ = documents.close(plugin, handle) }
}

// Returns the largest number that README.md follows with the word "bytes".
fn promised_bytes() -> Int {
  readme = io.read("README.md").utf8_lossy().replace(",", "")
  words = readme.words().list()
  var figures = List<Int>()
  for at in 1..words.size {
    if words[at].starts_with("bytes") and words[at - 1].to_int() is some(n) { figures.push(n) }
  }

  figures.max() else panic("README.md gives no figure in bytes")
}

fn main() -> u8 {
  var documents = HandleTable<Text>.new()
  host = documents.add_holder()
  plugin = documents.add_holder()

  // Each closed link has two copies that are still needed, so the table has to remember it.
  var link = documents.copy(host, documents.insert(host, "draft"), to: plugin)
  for _ in 0..links {
    next = documents.copy(plugin, link, to: plugin)
    spare = documents.copy(plugin, link, to: plugin)
    churn(edit documents, plugin, link)
    churn(edit documents, plugin, spare)
    _ = documents.close(plugin, link)
    link = next
  }

  count = documents.handle_count(plugin)
  if count != links + 1 { panic("the table gave a wrong count") }

  :ok(_, _, peak) = Process.resource_usage() else panic("the system didn't give the peak memory")
  promised = promised_bytes()
  Console.print("{peak / count} bytes for each handle, and README.md allows {promised}")
  if peak <= promised * count { 0 } else { 1 }
}
