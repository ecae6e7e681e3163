// Chooses which loss relieves which profit, as a flow of cents through this network:
//
//   rank -> loss -> part of it -> (carried) -> (pool) -> part of a profit -> profit -> rank
//
// A part is what falls in one stretch. A loss passes through a `carried` node to reach later
// stretches, and through a pool to reach other companies. Those two spare the network an edge for
// every pair of parts.
import ./accounts { Accounts, Loss, LossId, Profit, ProfitId, StretchId }
import ./days { Span }
import ./flow { Network, Node }
import ./group { CompanyId }
import ./ledger { Entry, Ledger }
import ./membership { CircleId }
import ./money { Money }

pub fn best_ledger(take accounts: Accounts) -> Ledger {
  claim identical(result.accounts, old accounts)

  entries = best_entries(accounts)
  var book = Ledger(accounts)
  for entry in entries {
    book.post(entry) catch _ { panic("the network only has routes that the rules allow") }
  }

  book
}

// Lower ranks go first. Losses or profits that tie share one rank, which leaves the flow free to
// set a company's own losses against its profits before it transfers any.
type Rank = (Int, Int, Int)

// Losses that would otherwise lapse go first, then those that expire soonest, then the oldest.
fn loss_rank(loss: Loss) -> Rank {
  expires = if loss.expires is some(date) { Int(date.day_number()) } else { Int.max_value() }
  (if loss.lapses { 0 } else { 1 }, expires, loss.days.last)
}

// Profits with the highest rate go first, then those whose tax is due soonest.
fn profit_rank(profit: Profit) -> Rank { (-profit.tax_rate.units, profit.days.last, 0) }

fn best_entries(accounts: Accounts) -> List<Entry> {
  var layout = Layout {}
  for id in 0..accounts.profits.size { layout.add_profit(accounts, id) }
  for id in 0..accounts.losses.size { layout.add_loss(accounts, id) }

  routes = layout.network.best_routes(by_rank(layout.sources), by_rank(layout.sinks))
  routes.map(route => {
    (loss, arose) = layout.loss_at[route.nodes[2]]
    (profit, earned) = layout.profit_at[route.nodes[route.nodes.size - 3]]
    Entry { loss, arose, profit, earned, amount: Money.units(route.amount) }
  })
}

fn by_rank(nodes: Map<Rank, Node>) -> List<Node> { nodes.keys().sorted().map(rank => nodes[rank]) }

// A pool leads to one stretch's profits, of the companies that are in both circles.
data Pool { earned: StretchId, circle: CircleId, earlier_circle: CircleId }

type Layout {
  network: Network = Network(),
  sources: Map<Rank, Node> = Map(),
  sinks: Map<Rank, Node> = Map(),
  pools: Map<Pool, Node> = Map(),
  profit_nodes: Map<(CompanyId, StretchId), Node> = Map(),
  loss_at: Map<Node, (LossId, StretchId)> = Map(),
  profit_at: Map<Node, (ProfitId, StretchId)> = Map(),
}

fn Layout.add_profit(edit self, accounts: Accounts, id: ProfitId) {
  profit = accounts.profits[id]
  whole = @network.add_node()
  sink = @sinks.get_or_insert_by(profit_rank(profit), () => @network.add_node())
  @network.connect(whole, sink, profit.relief_cap.units)

  for earned, stretch in accounts.stretches {
    if not profit.days.covers(stretch) { continue }
    part = @network.add_node()
    @network.connect(part, whole, money.apportion(profit.amount, profit.days, stretch).units)
    @profit_nodes[(profit.company, earned)] = part
    @profit_at[part] = (id, earned)
  }
}

fn Layout.add_loss(edit self, accounts: Accounts, id: LossId) {
  loss = accounts.losses[id]
  whole = @network.add_node()
  source = @sources.get_or_insert_by(loss_rank(loss), () => @network.add_node())
  @network.connect(source, whole, loss.amount.units)

  var carried_nodes = Map<CircleId, Node>()
  for arose, stretch in accounts.stretches {
    if not loss.days.covers(stretch) { continue }
    part = @network.add_node()
    @network.connect(whole, part, money.apportion(loss.amount, loss.days, stretch).units)
    @loss_at[part] = (id, arose)

    circle = accounts.membership.circle_of(loss.company, stretch.first)
    if is_available(accounts, loss, stretch) {
      @share(accounts, part, Pool { earned: arose, circle, earlier_circle: circle })
    }

    carried = carried_nodes.get_or_insert_by(circle, () => @add_carried(accounts, loss, circle))
    @network.connect(part, carried)
  }
}

// Adds the node for the part of a loss that arose in `earlier_circle`, once its period has ended.
fn Layout.add_carried(edit self, accounts: Accounts, loss: Loss, earlier_circle: CircleId) -> Node {
  carried = @network.add_node()
  for earned, stretch in accounts.stretches {
    if stretch.first <= loss.days.last or not is_available(accounts, loss, stretch) { continue }
    if @profit_nodes.get((loss.company, earned)) is some(own) { @network.connect(carried, own) }

    circle = accounts.membership.circle_of(loss.company, stretch.first)
    match accounts.rules.carried_losses {
      :not_shared => {}
      :same_group => @share(accounts, carried, Pool { earned, circle, earlier_circle })
      :any_group => @share(accounts, carried, Pool { earned, circle, earlier_circle: circle })
    }
  }

  carried
}

// Whether the loss hasn't expired in this stretch, and its company has an accounting period then.
fn is_available(accounts: Accounts, loss: Loss, stretch: Span) -> Bool {
  loss.life().covers(stretch)
    and accounts.periods[loss.company].any(period => period.covers(stretch))
}

fn Layout.share(edit self, accounts: Accounts, from: Node, pool: Pool) {
  if not @pools.has(pool) { @add_pool(accounts.membership.circles, pool) }
  @network.connect_as_detour(from, @pools[pool])
}

fn Layout.add_pool(edit self, circles: [Set<CompanyId>], pool: Pool) {
  node = @network.add_node()
  @pools[pool] = node
  for company in circles[pool.circle] {
    if not circles[pool.earlier_circle].has(company) { continue }
    if @profit_nodes.get((company, pool.earned)) is some(profit) { @network.connect(node, profit) }
  }
}
