// Lays out the map of a domain's names and servers, as it is at one moment.
//
// Each name has a row to itself, so a link can run along its row without crossing another name.
// The layout allows for every record that there ever is, so that nothing jumps as time passes.
import addr { Addr }
import ./caches { History, Instant, Version }
import ./dns { Place, Question, Record }
import ./lists { without_repeats }
import ./move { Move, Service }

pub type Spot = name(Question) | old_server | new_server | other_server(Addr) | nowhere

// `services` are those that start at a name, or that can end at a server. `strays` are those of
// them that shouldn't. `record` is what the name servers give out for a name, if that's known.
pub data Node {
  key spot: Spot,
  column: Int,
  row: F64,
  record: Record? = none,
  // No service passes through this name at the moment.
  is_idle: Bool = false,
  services: List<Service> = [],
  strays: List<Service> = [],
}

// A link that's `lingering` has been replaced, and is only left in caches.
pub data Link { from: Node, to: Node, is_lingering: Bool, is_harmful: Bool }

pub data Diagram { nodes: List<Node>, links: List<Link>, columns: Int, rows: F64 }

type Scene { move: Move, history: History, now: Instant, old_addresses: List<Addr> }

fn Scene.spot_of(self, place: Place) -> Spot {
  match place {
    :name(question) => :name(question)
    :server(address) if @old_addresses.has(address) => :old_server
    :server(address) if @move.new_addresses.has(address) => :new_server
    :server(address) => :other_server(address)
    :nowhere => :nowhere
  }
}

// A name that nobody has asked about has no versions, until a step creates it.
fn Scene.versions(self, spot: Spot) -> List<Version> {
  :name(question) = spot else return []
  is_known = @history.zone.get(question) is not none
  @history.versions(question).filter(it => is_known or it.record.answer != :nothing)
}

fn Scene.targets(self, versions: [Version]) -> List<Spot> {
  without_repeats(versions.flat_map(it => it.record.leads_to()).map(place => @spot_of(place)))
}

fn Scene.targets_now(self, spot: Spot) -> List<Spot> {
  @targets(@versions(spot).filter(it => it.held().has(@now)))
}

// The spots that can be reached from `start` now, including itself.
fn Scene.reach(self, start: Spot) -> List<Spot> {
  var found: List<Spot> = [start], next = 0
  while next < found.size {
    found = without_repeats(found + @targets_now(found[next]))
    next += 1
  }

  found
}

// Puts each spot to the right of all that point to it, apart from a link that closes a loop.
fn Scene.place(self, spot: Spot, path: [Spot], edit columns: Map<Spot, Int>) {
  if path.has(spot) or (columns.get(spot) else -1) >= path.size { return }
  columns[spot] = path.size
  for target in @targets(@versions(spot)) { @place(target, path + [spot], edit columns) }
}

fn Scene.name_node(self, question: Question, column: Int, row: Int) -> Node {
  Node {
    spot: :name(question),
    column,
    row: F64(row),
    record: @versions(:name(question)).first_where(it => it.served.has(@now))?.record,
    is_idle: @move.in_use().all(it => not @reach(:name(it.question())).has(:name(question))),
    services: @move.in_use().filter(service => service.question() == question),
  }
}

// A server wants to be level with the names that point to it, and otherwise goes last.
fn Scene.server_node(self, spot: Spot, column: Int, names: [Node]) -> Node {
  sources = names.filter(name => @targets(@versions(name.spot)).has(spot))
  row = if sources.is_empty() {
    F64(names.size - 1)
  } else {
    sources.sum(it => it.row) / F64(sources.size)
  }

  services = @move.in_use().filter(service => @reach(:name(service.question())).has(spot))
  strays = services.filter(service => {
    before = @move.zone.ends(:name(service.question())).map(place => @spot_of(place))
    spot == :nowhere or (service.is_staying() and not before.has(spot))
  })

  Node { spot, column, row, services, strays }
}

fn Scene.nodes(self) -> List<Node> {
  var columns = Map<Spot, Int>()
  for service in @move.in_use() { @place(:name(service.question()), [], edit columns) }
  if not @move.new_addresses.is_empty() { columns[:new_server] = 0 }

  var names = List<Node>()
  for spot, column in columns {
    if spot is :name(question) { names.push(@name_node(question, column, names.size)) }
  }

  last_column = (names.map(it => it.column).max() else 0) + 1
  var servers = columns.keys()
    .filter(spot => spot is not :name(_))
    .map(spot => @server_node(spot, last_column, names))
  servers.sort_with((a, b) => a.row < b.row or (a.row == b.row and a.spot == :new_server))
  for index in 1..servers.size {
    servers[index].row = max(servers[index].row, servers[index - 1].row + 1.25)
  }

  names + servers
}

fn Scene.links_from(self, from: Node, nodes: [Node]) -> List<Link> {
  current = @targets(@versions(from.spot).filter(it => it.served.has(@now)))
  targets = @targets_now(from.spot)
  nodes.filter(to => targets.has(to.spot)).map(to => {
    is_harmful = nodes.any(end => {
      @reach(to.spot).has(end.spot)
        and end.strays.any(it => @reach(:name(it.question())).has(from.spot))
    })

    Link { from, to, is_lingering: not current.has(to.spot), is_harmful }
  })
}

pub fn diagram(move: Move, history: History, now: Instant) -> Diagram {
  scene = Scene { move, history, now, old_addresses: move.old_addresses() }
  nodes = scene.nodes()
  var rows = 0.0
  for node in nodes { rows = max(rows, node.row + 1.0) }
  Diagram {
    nodes,
    links: nodes.flat_map(from => scene.links_from(from, nodes)),
    columns: (nodes.map(it => it.column).max() else 0) + 1,
    rows,
  }
}

// The move as the interview draws it, in which a mail host isn't called the old server before
// staff have been asked about it.
pub fn with_unasked_hosts_apart(move: Move) -> Move {
  var drawn = copy move
  if move.ticks.is_empty() {
    for name in move.unasked_hosts() { drawn.keeps_host[name] = true }
  }

  drawn
}

// The map of the records as they are before the move.
pub fn diagram_today(move: Move) -> Diagram {
  diagram(move, History { zone: move.zone, changes: [] }, 0)
}

pub fn Spot.label(self) -> Text {
  match self {
    :name(question) => if question.kind == :mail { "@{question.name}" } else { question.name }
    :old_server => "Old server"
    :new_server => "New server"
    :other_server(address) => "{address}"
    :nowhere => "Nowhere"
  }
}
