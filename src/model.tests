// Compares schedules with a slow model that goes a day at a time, and shares no code with the
// library.
import graph
import random
import time { Date }
import ./builders
import ./drawn { draw_group, draw_group_with_odd_cents, draw_group_with_ties }
import ./filing
import ./group { Company, EarlierLoss, FiledEntry, Group, Period, Rules }
import ./money { Money }
import ./report { Report }
import ./schedule { Schedule }
import ./workings

fn date(day: Int) -> Date { Date.from_day_number(day) }
fn day_of(on: Date) -> Int { on.day_number() }

// A number for each pair of the four companies.
type Grid = [[Int; 4]; 4]

// Returns the whole percent of each company that each company holds directly.
fn shareholders(input: Group, day: Int) -> Grid {
  var percents: Grid = [[0; 4]; 4]
  for holding in input.holdings {
    if holding.from <= date(day) <= (holding.to else date(day)) {
      percents[id_of(holding.company)][id_of(holding.owner)] += holding.percent.to_int(:floor)
    }
  }

  percents
}

pub fn id_of(name: Str) -> Int {
  name.to_int() else panic("a drawn company is named by its position")
}

fn determinant(grid: Grid) -> Int {
  grid[0][0] * minor(grid, 1, 2, 3)
    - grid[0][1] * minor(grid, 0, 2, 3)
    + grid[0][2] * minor(grid, 0, 1, 3)
    - grid[0][3] * minor(grid, 0, 1, 2)
}

// The determinant of three columns of the last three rows.
fn minor(grid: Grid, a: Int, b: Int, c: Int) -> Int {
  grid[1][a] * (grid[2][b] * grid[3][c] - grid[2][c] * grid[3][b])
    - grid[1][b] * (grid[2][a] * grid[3][c] - grid[2][c] * grid[3][a])
    + grid[1][c] * (grid[2][a] * grid[3][b] - grid[2][b] * grid[3][a])
}

// Returns whether `owner` meets the threshold in each company. Its stake in itself is 1, and its
// stake in any other is its share of that company's shareholders' holdings. Cramer's rule solves
// those equations in whole numbers, so a stake that's exactly at the threshold is seen to be.
fn controlled_by(rules: Rules, percents: Grid, owner: Int) -> List<Bool> {
  var is_reached = [false; 4], equations: Grid = [[0; 4]; 4]
  is_reached[owner] = true
  for _ in 0..3 {
    for held in 0..4 {
      for by in 0..4 {
        if is_reached[by] and percents[held][by] > 0 { is_reached[held] = true }
      }
    }
  }

  for held in 0..4 {
    if is_reached[held] and held != owner {
      for by in 0..4 { equations[held][by] = -percents[held][by] }
    }

    equations[held][held] += 100
  }

  whole = determinant(equations)
  List.filled_by(4, held => {
    var replaced = copy equations
    for row in 0..4 {
      replaced[row][held] = if row == owner { 100 } else { 0 }
    }

    match rules.ownership {
      :at_least(percent) => determinant(replaced) * 100 >= percent.to_int(:floor) * whole
      :more_than(percent) => determinant(replaced) * 100 > percent.to_int(:floor) * whole
    }
  })
}

// A group, and who controls whom on each day of its periods and of its losses.
pub type World { input: Group, control: Map<Int, List<List<Bool>>> }

pub fn World.of(input: Group) -> World {
  var control = Map<Int, List<List<Bool>>>()
  for company in input.companies {
    dates = company.periods.flat_map(period => period.from.through(period.to))
      + company.brought_forward.flat_map(loss => loss.from.through(loss.to))
    for day in dates.map(day_of) {
      if control.has(day) { continue }
      percents = shareholders(input, day)
      control[day] = List.filled_by(4, owner => controlled_by(input.rules, percents, owner))
    }
  }

  World { input, control }
}

pub fn World.are_grouped(self, one: Int, other: Int, day: Int) -> Bool {
  @control[day].any(controls => controls[one] and controls[other])
}

// Whether a period, a loss's life or anyone's control of a company changes as this day begins.
fn World.begins_stretch(self, day: Int) -> Bool {
  @control.get(day) != @control.get(day - 1) or @input.companies.any(company => {
    company.periods.any(period => day == day_of(period.from) or day == day_of(period.to) + 1)
      or losses_of(company).any(loss => {
        [day_of(loss.from) - 1, day_of(loss.to), last_day_of_use(@input.rules, loss)].has(day - 1)
      })
  })
}

fn losses_of(company: Company) -> List<EarlierLoss> {
  company.brought_forward
    + company.periods
      .filter(period => period.result < 0)
      .map(period => EarlierLoss { from: period.from, to: period.to, amount: -period.result })
}

// The day on which a loss that never expires is said to.
const for_ever = 9_999_999

fn last_day_of_use(rules: Rules, loss: EarlierLoss) -> Int {
  if loss.expires is some(expires) { return day_of(expires) }
  year = loss.to.year + (rules.carry_forward_years else return for_ever)
  if loss.to.month == 2 and date(day_of(loss.to) + 1).month == 3 {
    return day_of(Date { year, month: 3, day: 1 }) - 1
  }

  day_of(Date { ..loss.to, year })
}

// Returns the most relief that a profit may get, in cents.
fn cap_of(rules: Rules, period: Period) -> Int {
  if period.tax_rate == 0 { return 0 }
  day_count = period.from.through(period.to).count(on => not (on.month == 2 and on.day == 29))
  allowance = min(rules.profit_cap.yearly_allowance.units * day_count / 365, period.result.units)
  allowance + (period.result.units - allowance) * rules.profit_cap.percent.to_int(:floor) / 100
}

// One share of a loss or a profit, its first day, and its node in the model's network.
data Share {
  company: Int,
  day: Int,
  node: Int,
  period_end: Int,
  expires: Int = for_ever,
  own_node: Int = 0,  // where a loss's own company takes it from
}

fn World.may_relieve(self, loss: Share, profit: Share) -> Bool {
  if not @input.companies[loss.company].periods.any(
    period => period.from <= date(profit.day) <= period.to
  ) {
    return false
  }

  if profit.day > loss.expires or not @are_grouped(loss.company, profit.company, profit.day) {
    return false
  }

  if profit.day <= loss.period_end { return profit.day == loss.day }
  match @input.rules.carried_losses {
    :not_shared => loss.company == profit.company
    :same_group => @are_grouped(loss.company, profit.company, loss.day)
    :any_group => true
  }
}

// NOTES.md gives the order in which losses are used and profits are relieved. Lower goes first.
data LossRank { can_be_carried: Bool, expires: Int, period_end: Int }
data ProfitRank { percent_kept: Int, period_end: Int }

LossRank is Ordered
ProfitRank is Ordered

// How a result is spread over its days.
pub type Spread =
  | exactly     // a day at a time, with nothing rounded
  | by_stretch  // with its running total rounded down to a cent where each stretch ends

// The model counts in sixtieths of a cent, which the length of every drawn period divides.
pub const cent = 60

// A loss or a profit as entries see it. Losses with the same dates and expiry count as one.
data Result { company: Int, first: Int, last: Int, is_loss: Bool, expires: Int = for_ever }

fn World.loss_result(self, company: Int, loss: EarlierLoss) -> Result {
  expires = last_day_of_use(@input.rules, loss)
  Result { company, first: day_of(loss.from), last: day_of(loss.to), is_loss: true, expires }
}

fn profit_result(company: Int, period: Period) -> Result {
  Result { company, first: day_of(period.from), last: day_of(period.to), is_loss: false }
}

// Returns an entry's loss and profit, if the rules allow it on each of its days.
fn World.results_of(self, entry: FiledEntry) -> (Result, Result)? {
  (giver, taker) = (id_of(entry.loss_company), id_of(entry.profit_company))
  dated = losses_of(@input.companies[giver])
    .filter(loss => loss.from == entry.loss_period.from and loss.to == entry.loss_period.to)
  losses = Set.of(dated.map(loss => @loss_result(giver, loss))).keys()
  loss = try losses.first_where(loss => {
    loss.expires == (entry.expires.map(day_of) else for_ever)
      or (losses.size == 1 and entry.expires is none)
  })

  period = try @input.companies[taker].periods.first_where(period => {
    period.from <= entry.days.from and entry.days.to <= period.to
  })

  if period.result <= 0 or period.tax_rate == 0 { return none }
  if entry.days.from <= entry.loss_period.to and days_taken(entry) != days_relieved(entry) {
    return none
  }

  if entry.days.from <= entry.loss_period.to < entry.days.to { return none }
  for arose in days_taken(entry) {
    if not (loss.first <= arose <= loss.last) { return none }
    for day in days_relieved(entry) {
      if day <= loss.last and day != arose { continue }
      given = Share {
        company: giver,
        day: arose,
        node: 0,
        period_end: loss.last,
        expires: loss.expires,
      }

      if not @may_relieve(given, Share { company: taker, day, node: 0, period_end: 0 }) {
        return none
      }
    }
  }

  (loss, profit_result(taker, period))
}

fn days_relieved(entry: FiledEntry) -> List<Int> {
  entry.days.from.through(entry.days.to).map(day_of)
}

fn days_taken(entry: FiledEntry) -> List<Int> {
  usual = if entry.days.to <= entry.loss_period.to { entry.days } else { entry.loss_period }
  arose = entry.arose else usual
  arose.from.through(arose.to).map(day_of)
}

// Returns what the entries take of each day of each result, if the rules allow every entry.
fn World.taken(self, entries: [FiledEntry]) -> Map<(Result, Int), Int>? {
  var taken = Map<(Result, Int), Int>()
  for entry in entries {
    (loss, profit) = try @results_of(entry)
    for (result, days) in [(loss, days_taken(entry)), (profit, days_relieved(entry))] {
      for day in days {
        taken.get_or_insert((result, day), 0) += entry.amount.units * cent / days.size
      }
    }
  }

  taken
}

// Returns the most by which entries are over any run of days, for each loss that's counted in it.
// It's none if they break a rule, or are over a whole loss, profit or cap.
fn World.most_over(self, entries: [FiledEntry]) -> Int? {
  taken = try @taken(entries)
  var amounts = Map<Result, List<Int>>(), limits = Map<Result, Int>()
  for id, company in @input.companies {
    for loss in losses_of(company) {
      amounts.get_or_insert(@loss_result(id, loss), []).push(loss.amount.units * cent)
      limits.get_or_insert(@loss_result(id, loss), 0) += loss.amount.units * cent
    }

    for period in company.periods.filter(period => period.result > 0) {
      amounts[profit_result(id, period)] = [period.result.units * cent]
      limits[profit_result(id, period)] = cap_of(@input.rules, period) * cent
    }
  }

  var most = 0
  for result, parts in amounts {
    daily = List.filled_by(
      result.last + 1 - result.first,
      at => taken.get((result, result.first + at)) else 0,
    )
    if daily.sum() > limits[result] { return none }
    for from in 0..daily.size {
      for to in from + 1..=daily.size {
        over = daily[from..to].sum() - parts.sum() * (to - from) / daily.size
        most = max(most, over.ceil_div(parts.size))
      }
    }
  }

  most
}

// The tax saved is in hundredths of the model's unit.
data Totals {
  used: Map<LossRank, Int> = Map(),
  relieved: Map<ProfitRank, Int> = Map(),
  expired: Int = 0,
  carried: Int = 0,
  tax_saved: Int = 0,
}

// How the ties were settled: what each company gave and got in each rank.
data Ties { used: Map<(LossRank, Int), Int> = Map(), relieved: Map<(ProfitRank, Int), Int> = Map() }

// An edge that carries a whole loss or profit costs its company's name, which is a number here.
data Edge { from: Int, to: Int, capacity: Int = 1_000_000, cost: Int = 0 }

// Relief costs more than any name, unless it's own use that has to be kept. A rank costs far more.
const relief_cost = 10
const rank_cost = 100_000

const source = 0
const sink = 1

// The ranks are listed by the edge that carries a whole loss or profit, in the order of the input.
pub type Model {
  world: World,
  spread: Spread,
  rounded_off: Int = 0,  // all that was taken off the running totals
  node_count: Int = 2,
  edges: List<Edge> = [],
  own_use: List<Edge> = [],  // by loss, the edge that carries all that its own company uses
  losses: List<Share> = [],
  profits: List<Share> = [],
  loss_ranks: Map<Int, LossRank> = Map(),
  profit_ranks: Map<Int, ProfitRank> = Map(),
  untaken: Map<(Result, Int), Int>,  // what entries take of each day, until a share has given it
  filed: Map<Int, Int> = Map(),      // what they take of a whole loss or profit, by its edge
}

fn Model.new_node(edit self) -> Int { replace(edit @node_count, @node_count + 1) }

// Returns the first day and the amount of each share of a result.
fn Model.shares(edit self, amount: Money, first: Int, last: Int) -> List<(Int, Int)> {
  var shares = List<(Int, Int)>(), start = first, given = 0
  for day in first..=last {
    if @spread == :by_stretch and not @world.begins_stretch(day + 1) { continue }
    exact = amount.units * cent * (day + 1 - first) / (last + 1 - first)
    odd = if @spread == :by_stretch { exact % cent } else { 0 }
    shares.push((start, exact - odd - given))
    (start, given) = (day + 1, exact - odd)
    @rounded_off += odd
  }

  expect given == amount.units * cent
  shares
}

// Takes what's filed from one day's share, and from the edge that carries the whole result.
fn Model.unfiled(edit self, result: Result, edge: Int, day: Int, share: Int) -> Int {
  edit untaken = @untaken.get((result, day)) else return share
  taken = min(untaken, share)
  untaken -= taken
  @filed.get_or_insert(edge, 0) += taken
  @edges[edge].capacity = max(@edges[edge].capacity - taken, 0)
  share - taken
}

fn Model.add_loss(edit self, company: Int, loss: EarlierLoss) {
  period_end = day_of(loss.to)
  expires = last_day_of_use(@world.input.rules, loss)
  companies = @world.input.companies
  can_be_carried = companies[company].periods.all(period => day_of(period.to) < expires)
    and companies.all(other => other.periods.all(period => day_of(period.from) <= expires))

  (whole, edge) = (@new_node(), @edges.size)
  @loss_ranks[edge] = LossRank { can_be_carried, expires, period_end }
  @edges.push(Edge { from: source, to: whole, capacity: loss.amount.units * cent, cost: company })
  own = Edge { from: @new_node(), to: @new_node(), cost: relief_cost }
  @edges.push(own)
  @own_use.push(own)
  for (day, share) in @shares(loss.amount, day_of(loss.from), period_end) {
    capacity = @unfiled(@world.loss_result(company, loss), edge, day, share)
    node = @new_node()
    @edges.push(Edge { from: whole, to: node, capacity })
    @edges.push(Edge { from: node, to: own.from })
    @losses.push(Share { company, day, node, period_end, expires, own_node: own.to })
  }
}

fn Model.add_profit(edit self, company: Int, period: Period) {
  period_end = day_of(period.to)
  percent_kept = 100 - period.tax_rate.to_int(:floor)
  (whole, edge) = (@new_node(), @edges.size)
  @profit_ranks[edge] = ProfitRank { percent_kept, period_end }
  cap = if period.closed { 0 } else { cap_of(@world.input.rules, period) }
  unkept = max(period.result.units - period.keep_taxable.units, 0)
  @edges.push(Edge { from: whole, to: sink, capacity: min(cap, unkept) * cent, cost: company })
  for (day, share) in @shares(period.result, day_of(period.from), period_end) {
    capacity = @unfiled(profit_result(company, period), edge, day, share)
    node = @new_node()
    @edges.push(Edge { from: node, to: whole, capacity })
    @profits.push(Share { company, day, node, period_end })
  }
}

pub fn Model.of(input: Group, spread: Spread = :exactly, allows_transfers: Bool = true) -> Model {
  world = World.of(input)
  untaken = world.taken(input.filed) else panic("the model is only given entries that it allows")
  var model = Model { world, spread, untaken }
  for id, company in input.companies {
    for loss in losses_of(company) { model.add_loss(id, loss) }
    for period in company.periods {
      if period.result > 0 { model.add_profit(id, period) }
    }
  }

  for loss in model.losses {
    for profit in model.profits.filter(profit => model.world.may_relieve(loss, profit)) {
      if loss.company == profit.company {
        model.edges.push(Edge { from: loss.own_node, to: profit.node })
      } else if allows_transfers {
        model.edges.push(Edge { from: loss.node, to: profit.node, cost: relief_cost })
      }
    }
  }

  model
}

// Finds the cheapest of the largest flows, where a loss or a profit costs more for each that's
// ranked before it.
fn Model.best_flows(self) -> List<u32> {
  var costs = @edges.map(edge => u32(edge.cost))
  for at, rank in @loss_ranks {
    costs[at] += u32(rank_cost * @loss_ranks.count((_, other) => other < rank))
  }

  for at, rank in @profit_ranks {
    costs[at] += u32(rank_cost * @profit_ranks.count((_, other) => other < rank))
  }

  network = graph.Network.from_edges(@node_count, @edges.map(edge => (edge.from, edge.to)))
    else panic("every node was counted")
  capacities = @edges.map(edge => u32(edge.capacity))
  network.min_cost_flow(source, sink, capacities, costs, Int.max_value()).edge_flows
}

fn Model.best_totals(self) -> Totals {
  flows = @best_flows()
  var totals = Totals {}
  for at, rank in @loss_ranks {
    totals.used.get_or_insert(rank, 0) += Int(flows[at]) + (@filed.get(at) else 0)
    left = @edges[at].capacity - flows[at]
    if rank.can_be_carried { totals.carried += left } else { totals.expired += left }
  }

  for at, rank in @profit_ranks {
    relief = Int(flows[at]) + (@filed.get(at) else 0)
    totals.relieved.get_or_insert(rank, 0) += relief
    totals.tax_saved += relief * (100 - rank.percent_kept)
  }

  totals
}

pub fn Model.most_used(self) -> Int { @best_totals().used.values().sum() }

// Adds up a report's rows, by the model's ranks.
fn Model.totals_of(self, report: Report) -> Totals {
  var totals = Totals {}
  for at, rank in @loss_ranks.values() {
    row = report.losses[at]
    totals.used.get_or_insert(rank, 0) += row.used.units * cent
    totals.expired += row.expired.units * cent
    totals.carried += row.carried.units * cent
  }

  for at, rank in @profit_ranks.values() {
    relief = report.profits[at].relief.units * cent
    totals.relieved.get_or_insert(rank, 0) += relief
    totals.tax_saved += relief * (100 - rank.percent_kept)
  }

  totals
}

// Settles ties by name, without taking away any of the own use that a schedule has.
fn Model.best_ties(take self, plan: Schedule) -> Ties {
  for relief in plan.reliefs {
    if plan.losses[relief.loss].loss.company == plan.profits[relief.profit].profit.company {
      @edges.push(Edge { ..@own_use[relief.loss], capacity: relief.amount.units * cent, cost: 0 })
    }
  }

  flows = @best_flows()
  var ties = Ties {}
  for at, rank in @loss_ranks {
    ties.used.get_or_insert((rank, @edges[at].cost), 0) += flows[at]
  }

  for at, rank in @profit_ranks {
    ties.relieved.get_or_insert((rank, @edges[at].cost), 0) += flows[at]
  }

  ties
}

fn Model.ties_of(self, report: Report) -> Ties {
  var ties = Ties {}
  for at, rank in @loss_ranks.values() {
    row = report.losses[at]
    ties.used.get_or_insert((rank, id_of(row.company)), 0) += row.used.units * cent
  }

  for at, rank in @profit_ranks.values() {
    row = report.profits[at]
    ties.relieved.get_or_insert((rank, id_of(row.company)), 0) += row.relief.units * cent
  }

  ties
}

expect determinant([[1, 0, 2, -1], [3, 0, 0, 5], [2, 1, 4, -3], [1, 0, 5, 0]]) == 30

test "a schedule saves the most tax, lets the least expire, and keeps to the order" (seed: u64) {
  var rng = random.new(seed)
  for _ in 0..5 {
    input = draw_group(edit rng)
    model = Model.of(input)
    expect model.totals_of(Report.of(input)) == model.best_totals()
  }
}

test "with odd cents, a schedule is the best that the rounded shares allow" (seed: u64) {
  var rng = random.new(seed)
  for _ in 0..5 {
    input = draw_group_with_odd_cents(edit rng)
    model = Model.of(input, :by_stretch)
    expect model.totals_of(Report.of(input)) == model.best_totals()
  }
}

test "once own use is settled, ties go by name, and cost no tax" (seed: u64) {
  var rng = random.new(seed)
  for _ in 0..3 {
    for input in [draw_group_with_ties(edit rng), draw_group_with_odd_cents(edit rng)] {
      (model, report) = (Model.of(input, :by_stretch), Report.of(input))
      expect model.totals_of(report) == model.best_totals()
      expect model.ties_of(report) == model.best_ties(Schedule.of(input.checked()))
    }
  }
}

test "ties still go by name where own use often ties with a transfer" (seed: u64) {
  var rng = random.new(seed)
  for _ in 0..10 {
    input = drawn.draw_group_with_one_rate(edit rng)
    (model, report) = (Model.of(input, :by_stretch), Report.of(input))
    expect model.totals_of(report) == model.best_totals()
    expect model.ties_of(report) == model.best_ties(Schedule.of(input.checked()))
  }
}

// Rounding a running total moves less than a cent from one stretch to the next, and that can't cost
// or gain more than what was moved. So where nothing is rounded, this allows no difference.
test "a schedule misses the best with exact shares by no more than was rounded off" (seed: u64) {
  var rng = random.new(seed)
  for _ in 0..5 {
    input = draw_group_with_odd_cents(edit rng)
    model = Model.of(input, :exactly)
    (best, actual) = (model.best_totals(), model.totals_of(Report.of(input)))
    rounded_off = Model.of(input, :by_stretch).rounded_off
    top_rate = model.profit_ranks.map((_, rank) => 100 - rank.percent_kept).max() else 0
    expect (actual.used.values().sum() - best.used.values().sum()).abs() <= rounded_off
    expect (actual.expired - best.expired).abs() <= rounded_off
    expect (actual.tax_saved - best.tax_saved).abs() <= rounded_off * top_rate
  }
}

test "nothing is transferred if the companies' own losses do as well" (seed: u64) {
  var rng = random.new(seed)
  for _ in 0..5 {
    // With the same periods and rates in every company, their profits tie.
    var input = draw_group(edit rng)
    for edit company in input.companies {
      company.periods = [
        builders.period("2024-01-03", "2024-01-08", Money.units(60 * rng.below(3)), 20),
        builders.period("2024-01-09", "2024-01-14", Money.units(60 * rng.below(3)), 30),
      ]
    }

    alone = Model.of(input, allows_transfers: false).best_totals()
    expect Report.of(input).transfers.is_empty() == (alone == Model.of(input).best_totals())
  }
}

test "the model agrees that both companies qualified on each day of a relief" (seed: u64) {
  var rng = random.new(seed)
  input = draw_group(edit rng)
  (plan, world) = (Schedule.of(input.checked()), World.of(input))
  for relief in plan.reliefs {
    (from, to) = (plan.losses[relief.loss].loss.company, plan.profits[relief.profit].profit.company)
    expect relief.amount > 0 and not relief.days.is_empty()
    for span in relief.days {
      for day in span.first..=span.last { expect world.are_grouped(from, to, day) }
    }
  }
}

test "the parts that are carried add up, even when amounts don't divide by their days" (seed: u64) {
  var rng = random.new(seed)
  input = draw_group_with_odd_cents(edit rng)
  for outcome in Schedule.of(input.checked()).losses {
    expect outcome.carried_parts.sum(part => part.amount) == outcome.carried
  }
}

test "the workings show the pairs and the stakes that the model finds" (seed: u64) {
  var rng = random.new(seed)
  input = draw_group(edit rng)
  (world, pairs) = (World.of(input), workings.qualifying_pairs(input))
  for day, control in world.control {
    stakes = workings.stakes_on(input, date(day))
    for one in 0..4 {
      for other in 0..4 {
        expect (one != other and control[one][other]) == stakes.any(
          row => row.owner == "{one}" and row.company == "{other}" and row.meets_threshold
        )

        expect (one < other and world.are_grouped(one, other, day)) == pairs.any(row => {
          row.one == "{one}"
            and row.other == "{other}"
            and row.days.any(run => run.from <= date(day) <= run.to)
        })
      }
    }
  }
}

test "with some periods closed, a schedule is the best for the others" (seed: u64) {
  var rng = random.new(seed)
  for _ in 0..3 {
    var input = draw_group(edit rng)
    drawn.close_some_periods(edit rng, edit input)
    model = Model.of(input)
    expect model.totals_of(Report.of(input)) == model.best_totals()
  }
}

test "with some profit kept taxable, a schedule is the best for the rest, ties and all" (
  seed: u64,
) {
  var rng = random.new(seed)
  for _ in 0..3 {
    var inputs = [draw_group_with_ties(edit rng), draw_group_with_odd_cents(edit rng)]
    for edit input in inputs {
      drawn.keep_some_taxable(edit rng, edit input)
      (model, report) = (Model.of(input, :by_stretch), Report.of(input))
      expect model.totals_of(report) == model.best_totals()
      expect model.ties_of(report) == model.best_ties(Schedule.of(input.checked()))
    }
  }
}

test "entries are refused just when the model finds a broken rule or too much" (seed: u64) {
  var rng = random.new(seed)
  var input = draw_group_with_odd_cents(edit rng)
  world = World.of(input)
  for _ in 0..100 {
    entry = drawn.draw_entry(edit rng, input) else continue
    input.filed.push(entry)
    is_accepted = (Report.of(input).tax_saved >= 0) catch _ { false }
    over = world.most_over(input.filed) else (6 * cent)
    expect if is_accepted { over < 6 * cent } else { over > 5 * cent }
    if not is_accepted { _ = input.filed.pop() }
  }

  // New relief keeps to the same rules, and to the same bound.
  expect world.most_over(filing.entries_of(input)) is some(over) and over < 6 * cent
}

test "a schedule is the best for what its entries leave" (seed: u64) {
  keeps_some = each(false, true)
  var rng = random.new(seed)
  for _ in 0..3 {
    var input = draw_group(edit rng)
    drawn.close_some_periods(edit rng, edit input)
    if keeps_some { drawn.keep_some_taxable(edit rng, edit input) }
    world = World.of(input)
    for _ in 0..60 {
      var entry = drawn.draw_entry(edit rng, input) else continue

      // With whole cents a day on both sides, nothing is rounded.
      (one, other) = (days_relieved(entry).size, days_taken(entry).size)
      entry.amount = Money.units(one * other / one.gcd(other) * (1 + rng.below(2)))
      if world.most_over(input.filed + [entry]) == 0 { input.filed.push(entry) }
    }

    model = Model.of(input)
    expect model.totals_of(Report.of(input)) == model.best_totals()
  }
}
