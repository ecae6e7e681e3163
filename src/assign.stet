// Chooses which loss relieves which profit, as a flow of cents through this network:
//
//   source -> loss -> part of it -> own use           -> part of a profit -> profit -> sink
//                                -> (carried) -> pool ->
//
// Each rank of loss has a source, and each rank of profit a sink. A loss passes through a pool to
// reach other companies, and first through `carried` if that's in a later stretch. Those spare the
// network an edge for every pair of parts.
//
// The flow settles ties by the order of the nodes and edges, so that must never follow the input's.
import ./accounts { Accounts, Loss, LossId, Profit, ProfitId, StretchId, are_for }
import ./days { Span }
import ./filed { Filed, accounts_and_filed }
import ./flow { FavoredEdge, Network, Node, Route }
import ./group { CheckedGroup, CompanyId, Problem }
import ./ledger { Ledger, NewRelief }
import ./membership { CircleId }
import ./money { Money }
import ./own_use
import ./parts { Part, Parts, parts_on }

// Returns a ledger with the group's filed relief, and the best new relief for what that leaves.
pub fn best_ledger(group: CheckedGroup) -> Ledger fails Problem {
  claim if succeeds { are_for(result.accounts, group) }
  claim if succeeds {
    accounts_and_filed(group) returns _
      and identical((result.accounts, result.filed), accounts_and_filed(group))
  }

  var book = Ledger.of(group)
  for relief in best_reliefs(book.accounts, book.filed) {
    book.post(relief) catch _ { panic("the network only has routes that the rules allow") }
  }

  book
}

// Lower ranks go first. Losses or profits that tie share one rank, which leaves the flow free to
// set a company's own losses against its profits before it transfers any. After that, names decide.
type Rank = (Int, Int, Int)

// Losses that would otherwise lapse go first, then those that expire soonest, then the oldest.
fn loss_rank(loss: Loss) -> Rank {
  expires = if loss.expires is some(date) { Int(date.day_number()) } else { Int.max_value() }
  (if loss.lapses { 0 } else { 1 }, expires, loss.days.last)
}

// Profits with the highest rate go first, then those whose tax is due soonest.
fn profit_rank(profit: Profit) -> Rank { (-profit.tax_rate.units, profit.days.last, 0) }

fn best_reliefs(accounts: Accounts, filed: Filed) -> List<NewRelief> {
  var layout = Layout {}
  for id in profits_by_name(accounts) { layout.add_profit(accounts, filed, id) }
  for id in losses_by_name(accounts) { layout.add_loss(accounts, filed, id) }

  best = layout.network.best_flow(by_rank(layout.sources), by_rank(layout.sinks))
  routes = own_use.without_needless_transfers(best, layout.parts)
  routes.map(route => relief_along(route, layout.parts))
}

fn relief_along(route: Route, parts: Parts) -> NewRelief {
  (given, relieved) = parts_on(route, parts)
  (:loss(loss), :profit(profit)) =
    (given.account, relieved.account) else panic("a route leads from a loss to a profit")
  amount = Money.units(route.amount)
  NewRelief { loss, arose: given.stretch, profit, earned: relieved.stretch, amount }
}

fn profits_by_name(accounts: Accounts) -> List<ProfitId> {
  List.filled_by(accounts.profits.size, id => ProfitId(id)).sorted_by(id => {
    profit = accounts.profits[id]
    (accounts.names[profit.company][..], profit.days.first)
  })
}

// Losses that tie on all of this are alike in every way, so it doesn't matter which is first.
fn losses_by_name(accounts: Accounts) -> List<LossId> {
  List.filled_by(accounts.losses.size, id => LossId(id)).sorted_by(id => {
    loss = accounts.losses[id]
    (accounts.names[loss.company][..], loss_rank(loss), loss.days.first, loss.amount.units)
  })
}

fn by_rank(nodes: Map<Rank, Node>) -> List<Node> { nodes.keys().sorted().map(rank => nodes[rank]) }

// A pool leads to one stretch's profits, of the companies that are in both circles.
data Pool { earned: StretchId, circle: CircleId, earlier_circle: CircleId }

type Layout {
  network: Network = Network(),
  sources: Map<Rank, Node> = Map(),
  sinks: Map<Rank, Node> = Map(),
  pools: Map<Pool, Node> = Map(),
  parts: Parts = Map(),
  profit_nodes: Map<(CompanyId, StretchId), Node> = Map(),  // for a loss to find a profit's part
}

fn Layout.add_profit(edit self, accounts: Accounts, filed: Filed, id: ProfitId) {
  profit = accounts.profits[id]
  if profit.is_closed { return }
  whole = @network.add_node()
  sink = @sinks.get_or_insert_by(profit_rank(profit), () => @network.add_node())
  @network.connect(whole, sink, room_for_relief(profit, filed.total(:profit(id))).units)

  for earned, stretch in accounts.stretches {
    if not profit.days.covers(stretch) { continue }
    node = @network.add_node()
    @network.connect(node, whole, filed.profit_left(accounts, id, earned).units)
    @profit_nodes[(profit.company, earned)] = node
    @parts[node] = Part {
      account: :profit(id),
      stretch: earned,
      company: profit.company,
      node,
      whole,
      terminal: sink,
    }
  }
}

// The most new relief that a profit may get. Filed relief may already have left less than it keeps.
fn room_for_relief(profit: Profit, already_filed: Money) -> Money {
  unkept = profit.amount - profit.keep_taxable
  if unkept <= already_filed { 0 } else { min(Money(profit.relief_cap), unkept) - already_filed }
}

fn Layout.add_loss(edit self, accounts: Accounts, filed: Filed, id: LossId) {
  loss = accounts.losses[id]
  whole = @network.add_node()
  source = @sources.get_or_insert_by(loss_rank(loss), () => @network.add_node())
  @network.connect(source, whole, (loss.amount - filed.total(:loss(id))).units)

  later = later_stretches(accounts, loss)
  own = @add_own_use(loss, later)
  var carried_nodes = Map<CircleId, Node?>()
  for arose, stretch in accounts.stretches {
    if not loss.days.covers(stretch) { continue }
    node = @network.add_node()
    @network.connect(whole, node, filed.loss_left(accounts, id, arose).units)
    @parts[node] = Part {
      account: :loss(id),
      stretch: arose,
      company: loss.company,
      node,
      whole,
      terminal: source,
      own_use: own,
    }

    circle = accounts.membership.circle_of(loss.company, stretch.first)
    if is_available(accounts, loss, stretch) {
      pool = @pool_node(accounts, Pool { earned: arose, circle, earlier_circle: circle })
      @network.connect_as_detour(node, pool)
    }

    if own is some(edge) { @network.connect(node, edge.from) }
    carried =
      carried_nodes.get_or_insert_by(circle, () => @add_carried(accounts, loss, later, circle))
    if carried is some(entrance) { @network.connect_as_detour(node, entrance) }
  }
}

// The stretches after a loss's period in which it may be used.
fn later_stretches(accounts: Accounts, loss: Loss) -> List<StretchId> {
  var later = List<StretchId>()
  for id, stretch in accounts.stretches {
    if stretch.first > loss.days.last and is_available(accounts, loss, stretch) { later.push(id) }
  }

  later
}

// The way to a company's own later profits passes along one favored edge. So settling a tie can
// move that use to other days, but can't turn any of it into a transfer.
fn Layout.add_own_use(edit self, loss: Loss, later: [StretchId]) -> FavoredEdge? {
  targets = later.filter_map(earned => @profit_nodes.get((loss.company, earned)))
  if targets.is_empty() { return none }
  (entrance, exit) = (@network.add_node(), @network.add_node())
  edge = @network.connect_as_favored(entrance, exit)
  for target in targets { @network.connect(exit, target) }
  edge
}

// Adds the way to other companies' later profits, for what arose in one circle. It takes two nodes,
// which makes it longer than own use, since the flow tries shorter paths first.
fn Layout.add_carried(
  edit self,
  accounts: Accounts,
  loss: Loss,
  later: [StretchId],
  arose_in: CircleId,
) -> Node? {
  if later.is_empty() { return none }
  needs_same_group = match accounts.rules.carried_losses {
    :not_shared => return none
    :same_group => true
    :any_group => false
  }

  (entrance, exit) = (@network.add_node(), @network.add_node())
  @network.connect(entrance, exit)
  for earned in later {
    circle = accounts.membership.circle_of(loss.company, accounts.stretches[earned].first)
    earlier_circle = if needs_same_group { arose_in } else { circle }
    pool = @pool_node(accounts, Pool { earned, circle, earlier_circle })
    @network.connect(exit, pool)
  }

  entrance
}

// Whether the loss hasn't expired in this stretch, and its company has an accounting period then.
fn is_available(accounts: Accounts, loss: Loss, stretch: Span) -> Bool {
  loss.life().covers(stretch)
    and accounts.periods[loss.company].any(period => period.covers(stretch))
}

fn Layout.pool_node(edit self, accounts: Accounts, pool: Pool) -> Node {
  if not @pools.has(pool) { @add_pool(accounts.membership.circles, pool) }
  @pools[pool]
}

fn Layout.add_pool(edit self, circles: [Set<CompanyId>], pool: Pool) {
  node = @network.add_node()
  @pools[pool] = node
  var targets = List<Node>()
  for company in circles[pool.circle] {
    if not circles[pool.earlier_circle].has(company) { continue }
    if @profit_nodes.get((company, pool.earned)) is some(target) { targets.push(target) }
  }

  // A circle is in the order of the input, but the nodes were numbered by name.
  targets.sort()
  for target in targets { @network.connect(node, target) }
}
