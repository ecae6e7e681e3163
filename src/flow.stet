// Maximum flows between sources and sinks that are ranked by priority. The flows in lib/graph have
// 32-bit capacities, which are too small for money.

pub type Node = Size

pub const unlimited = Int.max_value()

// Each edge is stored as a pair of arcs: an even one that goes along it, and the next, which goes
// back. The edges mustn't form a cycle.
pub type Network {
  arcs_from: List<List<Size>> = [],
  arcs: List<Arc> = [],
  detours: List<Size> = [],
}

data Arc { target: Node, capacity: Int }

// An amount that flows along one path, from a source to a sink.
pub data Route { nodes: List<Node>, amount: Int }

pub fn Network.new() -> Network { Network {} }

pub fn Network.add_node(edit self) -> Node {
  @arcs_from.push([])
  @arcs_from.size - 1
}

pub fn Network.connect(edit self, from: Node, to: Node, capacity: Int = unlimited) {
  @arcs_from[from].push(@arcs.size)
  @arcs.push(Arc { target: to, capacity })
  @arcs_from[to].push(@arcs.size)
  @arcs.push(Arc { target: from, capacity: 0 })
}

// Adds an unlimited edge that's only used once the other edges carry all that they can.
pub fn Network.connect_as_detour(edit self, from: Node, to: Node) {
  @detours.push(@arcs.size)
  @connect(from, to)
}

// Returns a flow in which, for every n, the first n sources send as much as they could in any flow,
// and the first n sinks receive as much as they could in any flow. One flow can always do both (the
// Mendelsohn-Dulmage theorem), so each side's amounts are found separately, and then joined up.
pub fn Network.best_routes(self, sources: [Node], sinks: [Node]) -> List<Route> {
  supplies = @most_from_each(sources, sinks, is_backward: false)
  demands = @most_from_each(sinks, sources, is_backward: true)

  var search = Search(self, demands, is_backward: false), unsent = copy supplies
  for detour_capacity in [0, unlimited] {
    search.set_spare(@detours, detour_capacity)
    for edit supply in unsent { supply.amount -= search.send(self, supply) }
  }

  if unsent.any(supply => supply.amount > 0) { panic("the best supplies meet the best demands") }
  @routes_of(search.spare, supplies)
}

data Quota { node: Node, amount: Int }

// Returns the most that each start can send, after those before it have sent all that they can.
fn Network.most_from_each(self, starts: [Node], ends: [Node], is_backward: Bool) -> List<Quota> {
  var search = Search(self, ends.map(node => Quota { node, amount: unlimited }), is_backward)
  var quotas = List<Quota>()
  for node in starts {
    quotas.push(Quota { node, amount: search.send(self, Quota { node, amount: unlimited }) })
  }

  quotas
}

// Takes a flow apart into paths. What an edge carries is what's spare on its backward arc.
fn Network.routes_of(self, take spare: List<Int>, supplies: [Quota]) -> List<Route> {
  var carrying = @arcs_from.map(arcs => arcs.filter(arc => arc % 2 == 0 and spare[arc + 1] > 0))
  var routes = List<Route>()
  for supply in supplies {
    while not carrying[supply.node].is_empty() {
      var nodes: List<Node> = [supply.node], amount = unlimited
      while carrying[nodes[nodes.size - 1]].last() is some(arc) {
        amount = min(amount, spare[arc + 1])
        nodes.push(@arcs[arc].target)
      }

      for node in nodes {
        arc = carrying[node].last() else break
        spare[arc + 1] -= amount
        if spare[arc + 1] == 0 { _ = carrying[node].pop() }
      }

      routes.push(Route { nodes, amount })
    }
  }

  routes
}

// A search for shortest augmenting paths, by distance labels. The labels stay valid from one source
// to the next, so serving the sources in order costs about as much as one maximum flow.
type Search {
  spare: List<Int>,     // by arc, what more it can carry
  room: List<Int>,      // by node, what more it can receive as a sink
  distance: List<Int>,  // by node, a lower bound on the steps to a sink that has room
  count_at: List<Int>,  // by distance, how many nodes have it
  next_arc: List<Int>,  // by node, how many of its arcs are known not to lead closer
}

fn Search.new(network: Network, sinks: [Quota], is_backward: Bool) -> Search {
  flip = if is_backward { 1 } else { 0 }
  spare = List.filled_by(network.arcs.size, arc => network.arcs[arc ^ flip].capacity)
  zeros = List.filled(network.arcs_from.size, 0)
  var room = copy zeros
  for sink in sinks { room[sink.node] = sink.amount }
  Search { spare, room, distance: zeros, count_at: [zeros.size] + zeros, next_arc: zeros }
}

// An arc that opens may give any node a shorter path, so the distances start again.
fn Search.set_spare(edit self, arcs: [Size], capacity: Int) {
  for arc in arcs { @spare[arc] = capacity }
  zeros = List.filled(@distance.size, 0)
  (@distance, @count_at, @next_arc) = (zeros, [zeros.size] + zeros, zeros)
}

// The distance of a node that can't reach any sink.
fn Search.cut_off(self) -> Int { @distance.size }

// Sends as much of the quota as it can, and returns how much that was.
fn Search.send(edit self, network: Network, source: Quota) -> Int {
  var sent = 0, path = List<Size>()
  while sent < source.amount and @distance[source.node] < @cut_off() {
    node = if path.last() is some(arc) { network.arcs[arc].target } else { source.node }
    if @room[node] > 0 {
      sent += @augment(path, node, source.amount - sent)
      path.clear()
    } else if @step_closer(network, node) is some(arc) {
      path.push(arc)
    } else {
      @relabel(network, node)
      _ = path.pop()
    }
  }

  sent
}

fn Search.augment(edit self, path: [Size], sink: Node, limit: Int) -> Int {
  var amount = min(limit, @room[sink])
  for arc in path { amount = min(amount, @spare[arc]) }
  for arc in path {
    @spare[arc] -= amount
    @spare[arc ^ 1] += amount
  }

  @room[sink] -= amount
  amount
}

fn Search.step_closer(edit self, network: Network, node: Node) -> Size? {
  while network.arcs_from[node].get(@next_arc[node]) is some(arc) {
    if @spare[arc] > 0 and @distance[network.arcs[arc].target] < @distance[node] { return arc }
    @next_arc[node] += 1
  }

  none
}

fn Search.relabel(edit self, network: Network, node: Node) {
  cut_off = @cut_off()
  var nearest = cut_off
  for arc in network.arcs_from[node] {
    if @spare[arc] > 0 {
      nearest = min(nearest, @distance[network.arcs[arc].target] + 1)
    }
  }

  before = replace(edit @distance[node], nearest)
  @count_at[before] -= 1
  @count_at[nearest] += 1
  @next_arc[node] = 0
  if @count_at[before] > 0 { return }

  // No path can skip a distance, so every node beyond this empty one is cut off.
  for edit distance in @distance {
    if before < distance < cut_off {
      @count_at[distance] -= 1
      @count_at[cut_off] += 1
      distance = cut_off
    }
  }
}
