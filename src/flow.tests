import random

fn network_of(node_count: Size, edges: [(Node, Node, Int)]) -> Network {
  var network = Network()
  for _ in 0..node_count { _ = network.add_node() }
  for (from, to, capacity) in edges { network.connect(from, to, capacity) }
  network
}

test "an earlier source moves over for a later one that has no other way" {
  network = network_of(7, [(0, 2, 5), (2, 3, 5), (2, 4, 5), (1, 3, 5), (3, 5, 5), (4, 6, 5)])
  expect network.best_flow([0, 1], [5, 6]).routes()
    == [Route { nodes: [0, 2, 4, 6], amount: 5 }, Route { nodes: [1, 3, 5], amount: 5 }]
}

test "a detour only carries what the other edges can't, even if it's shorter" {
  var network = network_of(4, [(0, 1, 3), (1, 2, 3), (2, 3, 5)])
  network.connect_as_detour(0, 2)
  expect network.best_flow([0], [3]).routes()
    == [Route { nodes: [0, 2, 3], amount: 2 }, Route { nodes: [0, 1, 2, 3], amount: 3 }]
}

test "the first edge of a source or a sink is filled first, even if its path is longer" {
  from_source = network_of(5, [(0, 1, 5), (0, 2, 5), (1, 2, 5), (2, 3, 7), (3, 4, 7)])
  expect from_source.best_flow([0], [4]).routes()
    == [Route { nodes: [0, 2, 3, 4], amount: 2 }, Route { nodes: [0, 1, 2, 3, 4], amount: 5 }]

  to_sink = network_of(4, [(0, 1, 7), (1, 2, 5), (2, 3, 5), (1, 3, 5)])
  expect to_sink.best_flow([0], [3]).routes()
    == [Route { nodes: [0, 1, 3], amount: 2 }, Route { nodes: [0, 1, 2, 3], amount: 5 }]
}

test "a favored edge keeps what it carries, though a source's first edge could take it over" {
  var network = network_of(5, [(0, 1, 5), (0, 2, 5), (3, 4, 7)])
  network.connect_as_detour(1, 3)
  _ = network.connect_as_favored(2, 3)
  expect network.best_flow([0], [4]).routes()
    == [Route { nodes: [0, 2, 3, 4], amount: 5 }, Route { nodes: [0, 1, 3, 4], amount: 2 }]
}

test "a route is diverted as far as the other path has room, counting the edges that they share" {
  var best =
    network_of(5, [(0, 1, 5), (0, 2, 3), (1, 3, 5), (2, 3, 5), (3, 4, 5)]).best_flow([0], [4])
  var route = best.routes()[0]
  expect not best.divert(edit route, [0, 2, 4])
  expect best.divert(edit route, [0, 2, 3, 4])
  expect route == Route { nodes: [0, 1, 3, 4], amount: 2 }
  expect best.routes() == [Route { nodes: [0, 2, 3, 4], amount: 3 }, route]
}

test "a favored edge is filled from the other edges, but not from one that's also favored" {
  var network = network_of(6, [(0, 1, 2), (0, 2, 3), (0, 3, 9), (1, 4, 9), (4, 5, 5)])
  _ = network.connect_as_favored(2, 4)
  edge = network.connect_as_favored(3, 4)
  var best = network.best_flow([0], [5])
  best.fill_favored(edge)
  expect best.routes()
    == [Route { nodes: [0, 3, 4, 5], amount: 2 }, Route { nodes: [0, 2, 4, 5], amount: 3 }]
}

// The most that can flow between two sets of nodes is the capacity of the smallest cut between
// them.
fn smallest_cut(edges: [(Node, Node, Int)], sources: [Node], sinks: [Node]) -> Int {
  var smallest = unlimited
  for side in 0..1 << 10 {
    if sources.all(node => is_in(side, node)) and not sinks.any(node => is_in(side, node)) {
      crossing = edges.filter(((from, to, _)) => is_in(side, from) and not is_in(side, to))
      smallest = min(smallest, crossing.sum(edge => edge.2))
    }
  }

  smallest
}

fn is_in(side: Int, node: Node) -> Bool { ((side >> node) & 1) == 1 }

test "the first sources and the first sinks get all that any flow could give them" (seed: u64) {
  (sources, sinks) = ([Node(0), 1, 2], [Node(7), 8, 9])
  var rng = random.new(seed), edges = List<(Node, Node, Int)>()
  for from in 0..7 {
    for to in max(from + 1, 3)..10 {
      if rng.below(5) < 2 { edges.push((from, to, rng.below(10))) }
    }
  }

  routes = network_of(10, edges).best_flow(sources, sinks).routes()
  for (from, to, capacity) in edges {
    using = routes.filter(route => route.nodes.find(from) is some(at) and route.nodes[at + 1] == to)
    expect using.sum(route => route.amount) <= capacity
  }

  for count in 1..=3 {
    expect total_touching(routes, sources[..count]) == smallest_cut(edges, sources[..count], sinks)
    expect total_touching(routes, sinks[..count]) == smallest_cut(edges, sources, sinks[..count])
  }
}

fn total_touching(routes: [Route], nodes: [Node]) -> Int {
  routes.filter(route => route.nodes.any(node => nodes.has(node))).sum(route => route.amount)
}
