// Uses the table in a way that takes much memory for each working handle, and checks that the whole
// process stays within the figure that README.md gives for a quota. With no arguments it makes a
// million handles in one such way, and slow/costly_shapes.sh passes it others.
import handles { Grant, Handle, HandleTable, Holder, Rights }
import io
import unix { Process }

// Copies of a handle that are made and closed again, to leave the table with spare room. If there's
// a `refill_at`, one more is made when that many are left. Just after a set has shrunk to fit, that
// makes it grow again. As an argument, a Churn is "8" or "42:8".
data Churn { copies: Size, refill_at: Size? = none }

// `separate` handles lack a right, and each reaches a value of its own.
type Spares = plain | separate

// What the host does at the end, which takes some memory of its own.
type Ending = nothing | recall | redirect | upgrade

data Shape {
  links: Size = 1_000_000,
  on_link: Churn = Churn { copies: 8 },
  on_spare: Churn = Churn { copies: 8 },
  spares: Spares = :plain,
  ending: Ending = :nothing,
}

fn parse_size(text: Str) -> Size? { Size.of(try text.to_int()) }

fn parse_churn(text: Str) -> Churn? {
  (copies, rest) = text.cut(':')
  refill_at = if rest is some(left) { some(try parse_size(left)) } else { none }
  Churn { copies: try parse_size(copies), refill_at }
}

fn parse_shape(args: [Text]) -> Shape? {
  if args.is_empty() { return Shape {} }
  [links, on_link, on_spare, spares, ending] = args else return none
  Shape {
    links: try parse_size(links),
    on_link: try parse_churn(on_link),
    on_spare: try parse_churn(on_spare),
    spares: try Spares.from_name(spares),
    ending: try Ending.from_name(ending),
  }
}

data Scene { documents: HandleTable<Text>, plugin: Holder<Text> }

fn Scene.copy_of(edit self, source: Handle<Text>) -> Handle<Text> {
  @documents.copy(@plugin, source, to: @plugin)
}

fn Scene.close(edit self, handle: Handle<Text>) { _ = @documents.close(@plugin, handle) }

fn Scene.churn(edit self, source: Handle<Text>, churn: Churn) {
  copies = List.filled_by(churn.copies, _ => @copy_of(source))
  for closed, handle in copies {
    if churn.refill_at == copies.size - closed { @close(@copy_of(source)) }
    @close(handle)
  }
}

fn Scene.separate_copy_of(edit self, source: Handle<Text>) -> Handle<Text> {
  loan = @documents.lend(@plugin, source, to: @plugin)
  _ = @documents.redirect(@plugin, loan.kept, "")
  @close(loan.kept)
  loan.given
}

// Each closed link has two copies that are still needed, so the table has to remember it.
fn Scene.grow_chain(edit self, first: Handle<Text>, shape: Shape) {
  var link = first
  for _ in 0..shape.links {
    next = @copy_of(link)
    spare = if shape.spares is :separate { @separate_copy_of(link) } else { @copy_of(link) }
    @churn(link, shape.on_link)
    @churn(spare, shape.on_spare)
    @close(link)
    link = next
  }
}

// Returns the figure on the line of README.md that follows the comment addressed to this file.
fn promised_bytes() -> Int {
  readme = io.read("README.md").utf8_lossy()
  lines = readme.lines()
  var figures = List<Int>()
  for at in 1..lines.size {
    if lines[at - 1].starts_with("<!-- test/bytes_per_handle.stet ") {
      figures.append(lines[at].replace(",", "").words().filter_map(word => word.to_int()))
    }
  }

  [figure] = figures else panic("README.md has to mark exactly one figure for this check")
  figure
}

fn main() -> u8 {
  args = Env.args().map(arg => "{arg}")
  shape = parse_shape(args) else panic("the arguments are LINKS CHURN CHURN SPARES ENDING, or none")
  var documents = HandleTable<Text>.new()
  host = documents.add_holder()
  plugin = documents.add_holder()
  draft = documents.insert(host, "draft")
  without_edit = Rights.all().without(Rights.of([:edit]))
  rights: Grant = if shape.spares is :separate { :only(without_edit) } else { :same }
  first = documents.copy(host, draft, to: plugin, rights)

  var scene = Scene { documents, plugin }
  scene.grow_chain(first, shape)
  count = scene.documents.handle_count(plugin)
  if count != shape.links + 1 { panic("the table gave a wrong count") }
  match shape.ending {
    :nothing => {}
    :recall => _ = scene.documents.recall(host, draft)
    :redirect => _ = scene.documents.redirect(host, draft, "")
    :upgrade => _ = scene.documents.replace_holder(plugin, heir: scene.documents.add_holder())
  }

  :ok(_, _, peak) = Process.resource_usage() else panic("the system didn't give the peak memory")
  promised = promised_bytes()
  Console.print("{peak / count} bytes for each handle, and README.md allows {promised}")
  if peak <= promised * count { 0 } else { 1 }
}
