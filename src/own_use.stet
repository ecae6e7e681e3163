// Replaces the transfers that tie with own use, in a flow through the network of assign.stet.
//
// The flow tries own use first, but may then move it aside to reach the best totals. That can leave
// a company with room for a loss that it gives, or with a loss just like one that it's given.
import ./flow { Flow, Node, Route }
import ./group { CompanyId }

// How a route begins at one part of a loss, or ends at one part of a profit.
pub data End {
  company: CompanyId,
  rank: Node,
  nodes: [Node; 3],
  own: Favored? = none,  // a loss's way to its company's later profits
}

// The two nodes of a favored edge.
pub type Favored = (Node, Node)

// The part of a loss that a route takes, and the part of a profit that it relieves.
pub fn parts_of(route: Route) -> (Node, Node) {
  (route.nodes[2], route.nodes[route.nodes.size - 3])
}

// Returns the flow's routes, once own use can replace none of them and its ties go by name.
//
// Settling by name after a replacement can make room for another, and that could go on a cent at a
// time. So a loss whose own use rises in a second round gets all that it ever could, and is never
// in a third.
pub fn without_needless_transfers(take best: Flow, ends: Map<Node, End>) -> List<Route> {
  var raised_before = Set<Favored>()
  loop {
    var routes = best.routes()
    raised = replace_transfers(edit best, edit routes, ends)
    if raised.is_empty() { return routes }
    for own in raised.intersection(raised_before) { best.fill_favored(own.0, own.1) }
    raised_before.add_all(raised)
    best.settle_ties()
  }
}

// Gives each part that has room one turn to take over transfers, which may free other parts.
// Returns the own use that rose.
fn replace_transfers(
  edit best: Flow,
  edit routes: List<Route>,
  ends: Map<Node, End>,
) -> Set<Favored> {
  rivals = rival_transfers(routes, ends)
  var raised = Set<Favored>(), had_turn = Set<Node>()
  var waiting = ends.keys().filter(part => best.room_along(ends[part].nodes) > 0).reversed()
  while waiting.pop() is some(part) {
    end = ends[part]
    transfers = rivals.get((end.company, end.rank)) else continue
    if not had_turn.add(part) { continue }
    for at in transfers {
      (given, relieved) = parts_of(routes[at])
      (loss, profit, freed) = if end.rank == ends[given].rank {
        (end, ends[relieved], given)
      } else {
        (ends[given], end, relieved)
      }

      own = loss.own else continue
      if best.divert(edit routes[at], loss.nodes[..] + [own.0, own.1] + profit.nodes[..]) {
        raised.add(own)
        waiting.push(freed)
      }

      if best.room_along(end.nodes) == 0 { break }
    }
  }

  raised
}

// For a company and a rank, returns the positions of the transfers that its own loss or profit of
// that rank might take over: those that it's given from the rank, or gives to it.
fn rival_transfers(routes: [Route], ends: Map<Node, End>) -> Map<(CompanyId, Node), List<Size>> {
  var rivals = Map<(CompanyId, Node), List<Size>>()
  for at, route in routes {
    (given, relieved) = parts_of(route)
    (loss, profit) = (ends[given], ends[relieved])
    if loss.company == profit.company { continue }
    rivals.get_or_insert((profit.company, loss.rank), []).push(at)
    rivals.get_or_insert((loss.company, profit.rank), []).push(at)
  }

  rivals
}
