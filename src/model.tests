// Compares schedules with a slow model that goes a day at a time, and shares no code with the
// library.
import arrays
import graph
import random
import time { Date }
import ./drawn { draw_group }
import ./group { EarlierLoss, Group, Period, Rules }
import ./money { Money }
import ./schedule { Schedule }

fn date(day: Int) -> Date { Date.from_day_number(day) }
fn day_of(on: Date) -> Int { on.day_number() }

// A number for each pair of the four companies.
type Grid = [[Int; 4]; 4]

// Returns the whole percent of each company that each company holds directly.
fn shareholders(input: Group, day: Int) -> Grid {
  var percents: Grid = [[0; 4]; 4]
  for holding in input.holdings {
    if holding.from <= date(day) <= (holding.to else date(day)) {
      percents[id_of(holding.company)][id_of(holding.owner)] += holding.percent.to_int(:floor)
    }
  }

  percents
}

fn id_of(name: Str) -> Int {
  name.to_int() else panic("a drawn company is named by its position")
}

fn determinant(grid: Grid) -> Int {
  grid[0][0] * minor(grid, 1, 2, 3)
    - grid[0][1] * minor(grid, 0, 2, 3)
    + grid[0][2] * minor(grid, 0, 1, 3)
    - grid[0][3] * minor(grid, 0, 1, 2)
}

// The determinant of three columns of the last three rows.
fn minor(grid: Grid, a: Int, b: Int, c: Int) -> Int {
  grid[1][a] * (grid[2][b] * grid[3][c] - grid[2][c] * grid[3][b])
    - grid[1][b] * (grid[2][a] * grid[3][c] - grid[2][c] * grid[3][a])
    + grid[1][c] * (grid[2][a] * grid[3][b] - grid[2][b] * grid[3][a])
}

// Returns whether `owner` meets the threshold in each company. Its stake in itself is 1, and its
// stake in any other is its share of that company's shareholders' holdings. Cramer's rule solves
// those equations in whole numbers, so a stake that's exactly at the threshold is seen to be.
fn controlled_by(rules: Rules, percents: Grid, owner: Int) -> List<Bool> {
  var is_reached = [false; 4], equations: Grid = [[0; 4]; 4]
  is_reached[owner] = true
  for _ in 0..3 {
    for held in 0..4 {
      for by in 0..4 {
        if is_reached[by] and percents[held][by] > 0 { is_reached[held] = true }
      }
    }
  }

  for held in 0..4 {
    if is_reached[held] and held != owner {
      equations[held] = arrays.map(percents[held], percent => -percent)
    }

    equations[held][held] += 100
  }

  whole = determinant(equations)
  List.filled_by(4, held => {
    var replaced = copy equations
    for row in 0..4 {
      replaced[row][held] = if row == owner { 100 } else { 0 }
    }

    match rules.ownership {
      :at_least(percent) => determinant(replaced) * 100 >= percent.to_int(:floor) * whole
      :more_than(percent) => determinant(replaced) * 100 > percent.to_int(:floor) * whole
    }
  })
}

// A group, and who controls whom on each day of its periods and of its losses.
pub type World { input: Group, control: Map<Int, List<List<Bool>>> }

pub fn World.of(input: Group) -> World {
  var control = Map<Int, List<List<Bool>>>()
  for company in input.companies {
    dates = company.periods.flat_map(period => period.from.through(period.to))
      + company.brought_forward.flat_map(loss => loss.from.through(loss.to))
    for day in dates.map(day_of) {
      if control.has(day) { continue }
      percents = shareholders(input, day)
      control[day] = List.filled_by(4, owner => controlled_by(input.rules, percents, owner))
    }
  }

  World { input, control }
}

pub fn World.are_grouped(self, one: Int, other: Int, day: Int) -> Bool {
  @control[day].any(controls => controls[one] and controls[other])
}

// The day on which a loss that never expires is said to.
const for_ever = 9_999_999

fn last_day_of_use(rules: Rules, loss: EarlierLoss) -> Int {
  if loss.expires is some(expires) { return day_of(expires) }
  year = loss.to.year + (rules.carry_forward_years else return for_ever)
  if loss.to.month == 2 and date(day_of(loss.to) + 1).month == 3 {
    return day_of(Date { year, month: 3, day: 1 }) - 1
  }

  day_of(Date { ..loss.to, year })
}

// Returns the most relief that a profit may get, in cents.
fn cap_of(rules: Rules, period: Period) -> Int {
  (first, last) = (day_of(period.from), day_of(period.to))
  year_later = Date.of(period.from.year + 1, period.from.month, period.from.day)
    else Date { year: period.from.year + 1, month: 3, day: 1 }
  allowance = min(
    rules.profit_cap.yearly_allowance.units * (last - first + 1) / (day_of(year_later) - first),
    period.result.units,
  )

  allowance + (period.result.units - allowance) * rules.profit_cap.percent.to_int(:floor) / 100
}

// One day of a loss or a profit, and its node in the model's network.
data Daily { company: Int, day: Int, node: Int, period_end: Int, expires: Int = for_ever }

fn World.may_relieve(self, loss: Daily, profit: Daily) -> Bool {
  if not @input.companies[loss.company].periods.any(
    period => period.from <= date(profit.day) <= period.to
  ) {
    return false
  }

  if profit.day > loss.expires or not @are_grouped(loss.company, profit.company, profit.day) {
    return false
  }

  if profit.day <= loss.period_end { return profit.day == loss.day }
  match @input.rules.carried_losses {
    :not_shared => loss.company == profit.company
    :same_group => @are_grouped(loss.company, profit.company, loss.day)
    :any_group => true
  }
}

// In cents, except for the tax saved, which is in hundredths of a cent.
data Totals { used: Int, expired: Int, carried: Int, tax_saved: Int }

data Edge { from: Int, to: Int, capacity: Int, cost: Int = 0 }

const source = 0
const sink = 1

type Model {
  node_count: Int = 2,
  edges: List<Edge> = [],
  losses: List<Daily> = [],
  profits: List<Daily> = [],
}

fn Model.new_node(edit self) -> Int { replace(edit @node_count, @node_count + 1) }

// It costs nothing to use a loss that would expire, and 1 to use one that could be carried.
fn Model.add_loss(edit self, input: Group, company: Int, loss: EarlierLoss) {
  (first, last) = (day_of(loss.from), day_of(loss.to))
  expires = last_day_of_use(input.rules, loss)
  would_expire = input.companies[company].periods.any(period => day_of(period.to) >= expires)
  whole = @new_node()
  @edges.push(Edge {
    from: source,
    to: whole,
    capacity: loss.amount.units,
    cost: if would_expire { 0 } else { 1 },
  })

  for day in first..=last {
    node = @new_node()
    @edges.push(Edge { from: whole, to: node, capacity: loss.amount.units / (last - first + 1) })
    @losses.push(Daily { company, day, node, period_end: last, expires })
  }
}

fn Model.add_profit(edit self, input: Group, company: Int, period: Period) {
  (first, last) = (day_of(period.from), day_of(period.to))
  capacity = cap_of(input.rules, period)
  whole = @new_node()
  @edges.push(Edge { from: whole, to: sink, capacity, cost: 100 - period.tax_rate.to_int(:floor) })
  for day in first..=last {
    node = @new_node()
    @edges.push(Edge { from: node, to: whole, capacity: period.result.units / (last - first + 1) })
    @profits.push(Daily { company, day, node, period_end: last })
  }
}

fn Model.of(input: Group) -> Model {
  var model = Model {}
  for id, company in input.companies {
    for loss in company.brought_forward { model.add_loss(input, id, loss) }
    for period in company.periods {
      if period.result >= 0 {
        model.add_profit(input, id, period)
      } else {
        model.add_loss(input, id, EarlierLoss {
          from: period.from,
          to: period.to,
          amount: -period.result,
        })
      }
    }
  }

  world = World.of(input)
  for loss in model.losses {
    for profit in model.profits.filter(profit => world.may_relieve(loss, profit)) {
      model.edges.push(Edge { from: loss.node, to: profit.node, capacity: 1000 })
    }
  }

  model
}

fn Model.best_totals(self) -> Totals {
  network = graph.Network.from_edges(@node_count, @edges.map(edge => (edge.from, edge.to)))
    else panic("every node was counted")
  capacities = @edges.map(edge => u32(edge.capacity))
  best =
    network.min_cost_flow(source, sink, capacities, @edges.map(edge => u32(edge.cost)), 100_000)

  var totals = Totals { used: best.total, expired: 0, carried: 0, tax_saved: 0 }
  for at, edge in @edges {
    amount = Int(best.edge_flows[at])
    if edge.to == sink { totals.tax_saved += amount * (100 - edge.cost) }
    if edge.from == source and edge.cost == 0 { totals.expired += edge.capacity - amount }
    if edge.from == source and edge.cost == 1 { totals.carried += edge.capacity - amount }
  }

  totals
}

fn totals_of(plan: Schedule) -> Totals {
  Totals {
    used: plan.losses.sum(outcome => outcome.used.units),
    expired: plan.losses.sum(outcome => outcome.expired.units),
    carried: plan.losses.sum(outcome => outcome.carried.units),
    tax_saved: plan.profits.sum(
      outcome => outcome.relief.units * outcome.profit.tax_rate.to_int(:floor)
    ),
  }
}

expect determinant([[1, 0, 2, -1], [3, 0, 0, 5], [2, 1, 4, -3], [1, 0, 5, 0]]) == 30

test "a schedule saves as much tax as the model can, and lets as little expire" (seed: u64) {
  var rng = random.new(seed)
  for _ in 0..5 {
    input = draw_group(edit rng)
    expect totals_of(Schedule.of(input.checked())) == Model.of(input).best_totals()
  }
}

test "the model agrees that both companies qualified on each day of a relief" (seed: u64) {
  var rng = random.new(seed)
  input = draw_group(edit rng)
  (plan, world) = (Schedule.of(input.checked()), World.of(input))
  for relief in plan.reliefs {
    (from, to) = (plan.losses[relief.loss].loss.company, plan.profits[relief.profit].profit.company)
    expect relief.amount > 0 and not relief.days.is_empty()
    for span in relief.days {
      for day in span.first..=span.last { expect world.are_grouped(from, to, day) }
    }
  }
}

test "the parts that are carried add up, even when amounts don't divide by their days" (seed: u64) {
  var rng = random.new(seed)
  var input = draw_group(edit rng)
  for edit company in input.companies {
    for edit period in company.periods { period.result += Money.units(rng.below(7)) }
  }

  for outcome in Schedule.of(input.checked()).losses {
    expect outcome.carried_parts.sum(part => part.amount) == outcome.carried
  }
}
