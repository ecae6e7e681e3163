// The parts of losses and profits, and where each is in the network of assign.stet.
import ./accounts { StretchId }
import ./filed { Account }
import ./flow { FavoredEdge, Node, Route }
import ./group { CompanyId }

// What filed relief has left of a loss or a profit in one stretch.
pub data Part {
  account: Account,
  stretch: StretchId,
  company: CompanyId,
  node: Node,
  whole: Node,  // the node for all of its loss or profit
  terminal: Node,  // a loss's source or a profit's sink, which it shares with all that tie with it
  own_use: FavoredEdge? = none,  // a loss's way to its company's later profits, if there are any
}

// How a route begins if it takes this part of a loss, or ends if it relieves this part of a profit.
pub fn Part.path(self) -> [Node; 3] {
  match @account {
    :loss(_) => [@terminal, @whole, @node]
    :profit(_) => [@node, @whole, @terminal]
  }
}

// Each part by its node, in the order that they were added.
pub type Parts = Map<Node, Part>

// Returns the part of a loss that a route takes, and the part of a profit that it relieves.
pub fn parts_on(route: Route, parts: Parts) -> (Part, Part) {
  given = route.nodes.first_where(node => parts.has(node)) else panic("a route takes a loss")
  relieved = route.nodes.last_where(node => parts.has(node)) else panic("a route reaches a profit")
  (parts[given], parts[relieved])
}
