// Maximum flows between sources and sinks that are ranked by priority. The flows in lib/graph have
// 32-bit capacities, which are too small for money.

pub type Node = Size

pub const unlimited = Int.max_value()

// Each edge is stored as a pair of arcs: an even one that goes along it, and the next, which goes
// back. The edges mustn't form a cycle.
pub type Network {
  arcs_from: List<List<Arc>> = [],
  capacities: List<Int> = [],  // by arc
  detours: List<ArcId> = [],
  favored: List<ArcId> = [],
}

type ArcId = Size

data Arc { id: ArcId, target: Node }

fn Arc.goes_along(self) -> Bool { @id % 2 == 0 }

// An amount that flows along one path, from a source to a sink.
pub data Route { nodes: List<Node>, amount: Int }

pub fn Network.new() -> Network { Network {} }

pub fn Network.add_node(edit self) -> Node {
  @arcs_from.push([])
  @arcs_from.size - 1
}

pub fn Network.connect(edit self, from: Node, to: Node, capacity: Int = unlimited) {
  @arcs_from[from].push(Arc { id: @capacities.size, target: to })
  @capacities.push(capacity)
  @arcs_from[to].push(Arc { id: @capacities.size, target: from })
  @capacities.push(0)
}

// Adds an unlimited edge that's only used once the other edges carry all that they can.
pub fn Network.connect_as_detour(edit self, from: Node, to: Node) {
  @detours.push(@capacities.size)
  @connect(from, to)
}

// An unlimited edge that gives up none of what it carries to settle a tie.
pub data FavoredEdge { from: Node, to: Node }

pub fn Network.connect_as_favored(edit self, from: Node, to: Node) -> FavoredEdge {
  @favored.push(@capacities.size)
  @connect(from, to)
  FavoredEdge { from, to }
}

// Returns a flow in which, for every n, the first n sources send as much as they could in any flow,
// and the first n sinks receive as much as they could in any flow. One flow can always do both (the
// Mendelsohn-Dulmage theorem), so each side's amounts are found separately, and then joined up.
//
// Where that leaves a tie, the edges of each source and each sink are filled in the order that they
// were added, as far as the favored edges allow.
pub fn Network.best_flow(take self, sources: [Node], sinks: [Node]) -> Flow {
  supplies = @most_from_each(sources, sinks, is_backward: false)
  demands = @most_from_each(sinks, sources, is_backward: true)

  var search = Search(self, demands, is_backward: false), unsent = copy supplies
  for detour_capacity in [0, unlimited] {
    for arc in @detours { search.spare[arc] = detour_capacity }
    search.restart()
    for edit supply in unsent { supply.amount -= search.send(self, supply) }
  }

  if unsent.any(supply => supply.amount > 0) { panic("the best supplies meet the best demands") }
  search.settle_ties(self, sources, sinks)
  Flow { network: self, search, sources, sinks }
}

data Quota { node: Node, amount: Int }

// Returns the most that each start can send, after those before it have sent all that they can.
//
// It also drops edges that no best flow can use, to speed up later searches. The nodes that are cut
// off after a start's turn already send out all that they can, so nothing more may flow into them.
fn Network.most_from_each(
  edit self,
  starts: [Node],
  ends: [Node],
  is_backward: Bool,
) -> List<Quota> {
  var search = Search(self, ends.map(node => Quota { node, amount: unlimited }), is_backward)
  var quotas = List<Quota>(), turns_lasted = List.filled(@arcs_from.size, 0)
  for start in starts {
    amount = search.send(self, Quota { node: start, amount: unlimited })
    quotas.push(Quota { node: start, amount })
    for node, distance in search.distance {
      if distance < search.cut_off() { turns_lasted[node] += 1 }
    }
  }

  for node, edit arcs in @arcs_from {
    arcs.retain(arc => {
      (here, there) = (turns_lasted[node], turns_lasted[arc.target])
      if arc.goes_along() != is_backward { here <= there } else { there <= here }
    })
  }

  quotas
}

// A best flow. Its methods never change what a source sends or a sink receives, so it stays one.
pub type Flow { network: Network, search: Search, sources: List<Node>, sinks: List<Node> }

data Load { target: Node, amount: Int }

// Takes the flow apart into paths. What an edge carries is what's spare on its backward arc.
pub fn Flow.routes(self) -> List<Route> {
  var loads_from = @network.arcs_from.map(arcs => arcs.filter_map(arc => {
    if not arc.goes_along() or @search.spare[arc.id + 1] == 0 { return none }
    Load { target: arc.target, amount: @search.spare[arc.id + 1] }
  }))

  var routes = List<Route>()
  for source in @sources {
    while not loads_from[source].is_empty() {
      var nodes: List<Node> = [source], amount = unlimited
      while loads_from[nodes[nodes.size - 1]].last() is some(load) {
        amount = min(amount, load.amount)
        nodes.push(load.target)
      }

      for node in nodes[..nodes.size - 1] {
        edit loads = loads_from[node]
        loads[loads.size - 1].amount -= amount
        if loads[loads.size - 1].amount == 0 { _ = loads.pop() }
      }

      routes.push(Route { nodes, amount })
    }
  }

  routes
}

// Returns what more a path could carry, which is 0 if it lacks an edge.
pub fn Flow.room_along(self, path: [Node]) -> Int {
  var room = unlimited
  for at in 1..path.size {
    arc = @network.arc_between(path[at - 1], path[at]) else return 0
    room = min(room, @search.spare[arc])
  }

  room
}

// Moves as much of a route as fits onto another path, and returns whether any did.
pub fn Flow.divert(edit self, edit route: Route, path: [Node]) -> Bool {
  require path.first() == route.nodes.first(), path.last() == route.nodes.last()

  // The route is taken out first, since the path may share its edges.
  @add_along(route.nodes, -route.amount)
  moved = min(route.amount, @room_along(path))
  route.amount -= moved
  @add_along(path, moved)
  @add_along(route.nodes, route.amount)
  moved > 0
}

// Gives a favored edge all that it can carry, by moving anything but what the favored edges carry.
pub fn Flow.fill_favored(edit self, edge: FavoredEdge) {
  kept = @search.set_aside_favored(@network)
  @search.room[edge.from] = unlimited
  @search.restart()
  gained = @search.send(@network, Quota { node: edge.to, amount: unlimited })
  @search.room[edge.from] = 0
  @search.restore_favored(@network, kept)
  @add_along([edge.from, edge.to], gained)
}

// Fills the edges of each source and each sink in order again, as `best_flow` left them.
pub fn Flow.settle_ties(edit self) { @search.settle_ties(@network, @sources, @sinks) }

fn Flow.add_along(edit self, path: [Node], amount: Int) {
  if amount == 0 { return }
  for at in 1..path.size {
    arc = @network.arc_between(path[at - 1], path[at]) else panic("only edges carry any flow")
    @search.spare[arc] -= amount
    @search.spare[arc ^ 1] += amount
  }
}

// Looks from the node that has fewer arcs, since the other may have thousands.
fn Network.arc_between(self, from: Node, to: Node) -> ArcId? {
  if @arcs_from[to].size < @arcs_from[from].size { return (try @arc_between(to, from)) ^ 1 }
  @arcs_from[from].first_where(arc => arc.target == to)?.id
}

// A search for shortest augmenting paths, by distance labels. The labels stay valid from one source
// to the next, so serving the sources in order costs about as much as one maximum flow.
type Search {
  spare: List<Int>,         // by arc, what more it can carry
  room: List<Int>,          // by node, what more it can receive as a sink
  distance: List<Int>,      // by node, a lower bound on the steps to a sink that has room
  count_at: List<Int>,      // by distance, how many nodes have it
  next_arc: List<Int>,      // by node, how many of its arcs are known not to lead closer
  raised: List<Node> = [],  // has every node whose distance is above 0, and isn't cut off
}

fn Search.new(network: Network, sinks: [Quota], is_backward: Bool) -> Search {
  flip = if is_backward { 1 } else { 0 }
  spare = List.filled_by(network.capacities.size, arc => network.capacities[arc ^ flip])
  zeros = List.filled(network.arcs_from.size, 0)
  var room = copy zeros
  for sink in sinks { room[sink.node] = sink.amount }
  Search { spare, room, distance: zeros, count_at: [zeros.size] + zeros, next_arc: zeros }
}

// Takes a best flow, and moves it toward the first edges of each source and each sink.
fn Search.settle_ties(edit self, network: Network, sources: [Node], sinks: [Node]) {
  kept = @set_aside_favored(network)
  for starts in [sources, sinks] {
    @fill_in_order(network, starts)

    // Turning every edge around makes the sinks into sources, and then puts them back.
    for arc in 0..@spare.size by 2 { @spare.swap(arc, arc + 1) }
  }

  @restore_favored(network, kept)
}

// Takes away and returns what the favored edges carry, so that no path can take it back.
fn Search.set_aside_favored(edit self, network: Network) -> List<Int> {
  network.favored.map(arc => replace(edit @spare[arc + 1], 0))
}

fn Search.restore_favored(edit self, network: Network, kept: [Int]) {
  for at, arc in network.favored { @spare[arc + 1] += kept[at] }
}

// Each of a source's edges in turn takes over all that it can from the later ones, by paths that
// lead back to the source. In a best flow, no such path can reach a sink or a later source.
fn Search.fill_in_order(edit self, network: Network, sources: [Node]) {
  for source in sources { @room[source] = unlimited }
  @restart()

  // What an edge carries is set aside from its turn on, so that a later one can't take it.
  arcs = sources.flat_map(source => network.arcs_from[source])
  var carried = List<Int>()
  for arc in arcs {
    before = replace(edit @spare[arc.id ^ 1], 0)
    gained = @send(network, Quota { node: arc.target, amount: @spare[arc.id] })
    @spare[arc.id] -= gained
    carried.push(before + gained)
  }

  for at, arc in arcs { @spare[arc.id ^ 1] = carried[at] }
  for source in sources { @room[source] = 0 }
}

// An arc that opens, or a new sink, may give any node a shorter path, so the distances start again.
fn Search.restart(edit self) {
  zeros = List.filled(@distance.size, 0)
  (@distance, @count_at, @next_arc) = (zeros, [zeros.size] + zeros, zeros)
  @raised.clear()
}

// The distance of a node that can't reach any sink.
fn Search.cut_off(self) -> Int { @distance.size }

// Sends as much of the quota as it can, and returns how much that was.
fn Search.send(edit self, network: Network, source: Quota) -> Int {
  var sent = 0, path = List<Arc>()
  while sent < source.amount and @distance[source.node] < @cut_off() {
    node = if path.last() is some(arc) { arc.target } else { source.node }
    if @room[node] > 0 {
      sent += @augment(path, node, source.amount - sent)
      path.clear()
    } else if @step_closer(network, node) is some(arc) {
      path.push(arc)
    } else {
      @relabel(network, node)
      _ = path.pop()
    }
  }

  sent
}

fn Search.augment(edit self, path: [Arc], sink: Node, limit: Int) -> Int {
  var amount = min(limit, @room[sink])
  for arc in path { amount = min(amount, @spare[arc.id]) }
  for arc in path {
    @spare[arc.id] -= amount
    @spare[arc.id ^ 1] += amount
  }

  @room[sink] -= amount
  amount
}

fn Search.step_closer(edit self, network: Network, node: Node) -> Arc? {
  while network.arcs_from[node].get(@next_arc[node]) is some(arc) {
    if @distance[arc.target] < @distance[node] and @spare[arc.id] > 0 { return arc }
    @next_arc[node] += 1
  }

  none
}

fn Search.relabel(edit self, network: Network, node: Node) {
  cut_off = @cut_off()
  var nearest = cut_off
  for at, arc in network.arcs_from[node] {
    if @distance[arc.target] + 1 < nearest and @spare[arc.id] > 0 {
      (nearest, @next_arc[node]) = (@distance[arc.target] + 1, at)
      if nearest == @distance[node] + 1 { break }  // None is nearer, or it wouldn't be relabeled.
    }
  }

  before = replace(edit @distance[node], nearest)
  @count_at[before] -= 1
  @count_at[nearest] += 1
  if before == 0 { @raised.push(node) }
  if @count_at[before] > 0 { return }

  // No path can skip a distance, so every node beyond this empty one is cut off.
  for other in @raised {
    edit distance = @distance[other]
    if before < distance < cut_off {
      @count_at[distance] -= 1
      @count_at[cut_off] += 1
      distance = cut_off
    }
  }

  @raised.retain(other => @distance[other] < cut_off)
}
