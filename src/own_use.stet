// Replaces the transfers that tie with own use, in a flow through the network of assign.stet.
//
// The flow tries own use first, but may then move it aside to reach the best totals. That can leave
// a company with room for a loss that it gives, or with a loss just like one that it's given.
import ./flow { FavoredEdge, Flow, Node, Route }
import ./group { CompanyId }
import ./parts { Parts, parts_on }

// Returns the flow's routes, once own use can replace none of them and its ties go by name.
//
// Settling by name after a replacement can make room for another, and that could go on a cent at a
// time. So a loss whose own use rises in a second round gets all that it ever could, and is never
// in a third.
pub fn without_needless_transfers(take best: Flow, parts: Parts) -> List<Route> {
  var raised_before = Set<FavoredEdge>()
  loop {
    var routes = best.routes()
    raised = replace_transfers(edit best, edit routes, parts)
    if raised.is_empty() { return routes }
    for edge in raised.intersection(raised_before) { best.fill_favored(edge) }
    raised_before.add_all(raised)
    best.settle_ties()
  }
}

// Gives each part that has room one turn to take over transfers, which may free other parts.
// Returns the own use that rose.
fn replace_transfers(edit best: Flow, edit routes: List<Route>, parts: Parts) -> Set<FavoredEdge> {
  rivals = rival_transfers(routes, parts)
  var raised = Set<FavoredEdge>(), had_turn = Set<Node>()
  var waiting = parts.keys().filter(node => best.room_along(parts[node].path()) > 0).reversed()
  while waiting.pop() is some(node) {
    part = parts[node]
    transfers = rivals.get((part.company, part.terminal)) else continue
    if not had_turn.add(node) { continue }
    for at in transfers {
      (given, relieved) = parts_on(routes[at], parts)

      // A loss takes the place of the one that was given, and a profit of the one relieved.
      (loss, profit, freed) = match part.account {
        :loss(_) => (part, relieved, given)
        :profit(_) => (given, part, relieved)
      }

      edge = loss.own_use else continue
      if best.divert(edit routes[at], loss.path()[..] + [edge.from, edge.to] + profit.path()[..]) {
        raised.add(edge)
        waiting.push(freed.node)
      }

      if best.room_along(part.path()) == 0 { break }
    }
  }

  raised
}

// For a company and a terminal, returns the positions of the transfers that its own parts there
// might take over: those that it's given from that source, or gives to that sink.
fn rival_transfers(routes: [Route], parts: Parts) -> Map<(CompanyId, Node), List<Size>> {
  var rivals = Map<(CompanyId, Node), List<Size>>()
  for at, route in routes {
    (loss, profit) = parts_on(route, parts)
    if loss.company == profit.company { continue }
    rivals.get_or_insert((profit.company, loss.terminal), []).push(at)
    rivals.get_or_insert((loss.company, profit.terminal), []).push(at)
  }

  rivals
}
