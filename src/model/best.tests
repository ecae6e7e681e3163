// The model's best assignment for a drawn group, and a report's totals in the same terms.
import graph
import ../group { EarlierLoss, Group, Period }
import ../money { Money }
import ../report { Report }
import ../schedule { Schedule }
import ./entries { Result, loss_result, profit_result, taken_by_day }
import ./world { Share, World, cap_of, cent, day_of, id_of, last_day_of_use, losses_of }

// NOTES.md gives the order in which losses are used and profits are relieved. Lower goes first.
pub data LossRank { can_be_carried: Bool, expires: Int, period_end: Int }
pub data ProfitRank { percent_after_tax: Int, period_end: Int }

LossRank is Ordered
ProfitRank is Ordered

// How a result is spread over its days.
pub type Spread =
  | exactly     // a day at a time, with nothing rounded
  | by_stretch  // with its running total rounded down to a cent where each stretch ends

// The tax saved is in hundredths of the model's unit.
pub data Totals {
  used: Map<LossRank, Int> = Map(),
  relieved: Map<ProfitRank, Int> = Map(),
  expired: Int = 0,
  carried: Int = 0,
  tax_saved: Int = 0,
}

// How the ties were settled: what each company gave and got in each rank.
pub data Ties {
  used: Map<(LossRank, Int), Int> = Map(),
  relieved: Map<(ProfitRank, Int), Int> = Map(),
}

// An edge that carries a whole loss or profit costs its company's name, which is a number here.
data Edge { from: Int, to: Int, capacity: Int = 1_000_000, cost: Int = 0 }

// Relief costs more than any name, unless it's own use that has to be kept. A rank costs far more.
const relief_cost = 10
const rank_cost = 100_000

const source = 0
const sink = 1

// The ranks are listed by the edge that carries a whole loss or profit, in the order of the input.
pub type Model {
  world: World,
  spread: Spread,
  pub readonly rounded_off: Int = 0,  // all that was taken off the running totals
  node_count: Int = 2,
  edges: List<Edge> = [],
  own_use: List<Edge> = [],  // by loss, the edge that carries all that its own company uses
  losses: List<Share> = [],
  profits: List<Share> = [],
  loss_ranks: Map<Int, LossRank> = Map(),
  pub readonly profit_ranks: Map<Int, ProfitRank> = Map(),
  untaken: Map<(Result, Int), Int>,  // what entries take of each day, until a share has given it
  filed: Map<Int, Int> = Map(),      // what they take of a whole loss or profit, by its edge
}

fn Model.new_node(edit self) -> Int { replace(edit @node_count, @node_count + 1) }

// Returns the first day and the amount of each share of a result.
fn Model.shares(edit self, amount: Money, first: Int, last: Int) -> List<(Int, Int)> {
  var shares = List<(Int, Int)>(), start = first, given = 0
  for day in first..=last {
    if @spread == :by_stretch and not @world.begins_stretch(day + 1) { continue }
    exact = amount.units * cent * (day + 1 - first) / (last + 1 - first)
    odd = if @spread == :by_stretch { exact % cent } else { 0 }
    shares.push((start, exact - odd - given))
    (start, given) = (day + 1, exact - odd)
    @rounded_off += odd
  }

  expect given == amount.units * cent
  shares
}

// Takes what's filed from one day's share, and from the edge that carries the whole result.
fn Model.unfiled(edit self, result: Result, edge: Int, day: Int, share: Int) -> Int {
  edit untaken = @untaken.get((result, day)) else return share
  taken = min(untaken, share)
  untaken -= taken
  @filed.get_or_insert(edge, 0) += taken
  @edges[edge].capacity = max(@edges[edge].capacity - taken, 0)
  share - taken
}

fn Model.add_loss(edit self, company: Int, loss: EarlierLoss) {
  period_end = day_of(loss.to)
  expires = last_day_of_use(@world.input.rules, loss)
  companies = @world.input.companies
  can_be_carried = companies[company].periods.all(period => day_of(period.to) < expires)
    and companies.all(other => other.periods.all(period => day_of(period.from) <= expires))

  (whole, edge) = (@new_node(), @edges.size)
  @loss_ranks[edge] = LossRank { can_be_carried, expires, period_end }
  @edges.push(Edge { from: source, to: whole, capacity: loss.amount.units * cent, cost: company })
  own = Edge { from: @new_node(), to: @new_node(), cost: relief_cost }
  @edges.push(own)
  @own_use.push(own)
  for (day, share) in @shares(loss.amount, day_of(loss.from), period_end) {
    capacity = @unfiled(loss_result(@world, company, loss), edge, day, share)
    node = @new_node()
    @edges.push(Edge { from: whole, to: node, capacity })
    @edges.push(Edge { from: node, to: own.from })
    @losses.push(Share { company, day, node, period_end, expires, own_node: own.to })
  }
}

fn Model.add_profit(edit self, company: Int, period: Period) {
  period_end = day_of(period.to)
  percent_after_tax = 100 - period.tax_rate.to_int(:floor)
  (whole, edge) = (@new_node(), @edges.size)
  @profit_ranks[edge] = ProfitRank { percent_after_tax, period_end }
  cap = if period.closed { 0 } else { cap_of(@world.input.rules, period) }
  unkept = max(period.result.units - period.keep_taxable.units, 0)
  @edges.push(Edge { from: whole, to: sink, capacity: min(cap, unkept) * cent, cost: company })
  for (day, share) in @shares(period.result, day_of(period.from), period_end) {
    capacity = @unfiled(profit_result(company, period), edge, day, share)
    node = @new_node()
    @edges.push(Edge { from: node, to: whole, capacity })
    @profits.push(Share { company, day, node, period_end })
  }
}

pub fn Model.of(input: Group, spread: Spread = :exactly, allows_transfers: Bool = true) -> Model {
  world = World.of(input)
  untaken =
    taken_by_day(world, input.filed) else panic("the model is only given entries that it allows")
  var model = Model { world, spread, untaken }
  for id, company in input.companies {
    for loss in losses_of(company) { model.add_loss(id, loss) }
    for period in company.periods {
      if period.result > 0 { model.add_profit(id, period) }
    }
  }

  for loss in model.losses {
    for profit in model.profits.filter(profit => model.world.may_relieve(loss, profit)) {
      if loss.company == profit.company {
        model.edges.push(Edge { from: loss.own_node, to: profit.node })
      } else if allows_transfers {
        model.edges.push(Edge { from: loss.node, to: profit.node, cost: relief_cost })
      }
    }
  }

  model
}

// Finds the cheapest of the largest flows, where a loss or a profit costs more for each that's
// ranked before it.
fn Model.best_flows(self) -> List<u32> {
  var costs = @edges.map(edge => u32(edge.cost))
  for at, rank in @loss_ranks {
    costs[at] += u32(rank_cost * @loss_ranks.count((_, other) => other < rank))
  }

  for at, rank in @profit_ranks {
    costs[at] += u32(rank_cost * @profit_ranks.count((_, other) => other < rank))
  }

  network = graph.Network.from_edges(@node_count, @edges.map(edge => (edge.from, edge.to)))
    else panic("every node was counted")
  capacities = @edges.map(edge => u32(edge.capacity))
  network.min_cost_flow(source, sink, capacities, costs, Int.max_value()).edge_flows
}

pub fn Model.best_totals(self) -> Totals {
  flows = @best_flows()
  var totals = Totals {}
  for at, rank in @loss_ranks {
    totals.used.get_or_insert(rank, 0) += Int(flows[at]) + (@filed.get(at) else 0)
    left = @edges[at].capacity - flows[at]
    if rank.can_be_carried { totals.carried += left } else { totals.expired += left }
  }

  for at, rank in @profit_ranks {
    relief = Int(flows[at]) + (@filed.get(at) else 0)
    totals.relieved.get_or_insert(rank, 0) += relief
    totals.tax_saved += relief * (100 - rank.percent_after_tax)
  }

  totals
}

pub fn Model.most_used(self) -> Int { @best_totals().used.values().sum() }

// Adds up a report's rows, by the model's ranks.
pub fn Model.totals_of(self, report: Report) -> Totals {
  var totals = Totals {}
  for at, rank in @loss_ranks.values() {
    row = report.losses[at]
    totals.used.get_or_insert(rank, 0) += row.used.units * cent
    totals.expired += row.expired.units * cent
    totals.carried += row.carried.units * cent
  }

  for at, rank in @profit_ranks.values() {
    relief = report.profits[at].relief.units * cent
    totals.relieved.get_or_insert(rank, 0) += relief
    totals.tax_saved += relief * (100 - rank.percent_after_tax)
  }

  totals
}

// Settles ties by name, without taking away any of the own use that a schedule has.
pub fn Model.best_ties(take self, plan: Schedule) -> Ties {
  for relief in plan.reliefs {
    if plan.losses[relief.loss].loss.company == plan.profits[relief.profit].profit.company {
      @edges.push(Edge { ..@own_use[relief.loss], capacity: relief.amount.units * cent, cost: 0 })
    }
  }

  flows = @best_flows()
  var ties = Ties {}
  for at, rank in @loss_ranks {
    ties.used.get_or_insert((rank, @edges[at].cost), 0) += flows[at]
  }

  for at, rank in @profit_ranks {
    ties.relieved.get_or_insert((rank, @edges[at].cost), 0) += flows[at]
  }

  ties
}

pub fn Model.ties_of(self, report: Report) -> Ties {
  var ties = Ties {}
  for at, rank in @loss_ranks.values() {
    row = report.losses[at]
    ties.used.get_or_insert((rank, id_of(row.company)), 0) += row.used.units * cent
  }

  for at, rank in @profit_ranks.values() {
    row = report.profits[at]
    ties.relieved.get_or_insert((rank, id_of(row.company)), 0) += row.relief.units * cent
  }

  ties
}
