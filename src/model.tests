// Compares schedules with a slow model that goes a day at a time, and shares no code with the
// library. Its amounts are whole cents a day and its stakes are quarters, so nothing is rounded.
import graph
import random { Rng }
import time { Date }
import ./group { CarriedLosses, Company, EarlierLoss, Group, Holding, Period, ProfitCap, Rules }
import ./money { Money, Percentage }
import ./schedule { Schedule }

const company_count = 4
const day_count = 16

fn date(day: Int) -> Date { Date.from_day_number(day) }
fn day_of(on: Date) -> Int { on.day_number() }

fn draw_company(edit rng: Rng, id: Int) -> Company {
  var company = Company { name: "{id}" }
  for _ in 0..rng.below(3) {
    expires: Date? = if rng.below(4) == 0 { none } else { date(1 + rng.below(day_count)) }
    amount = Money.units(2 * rng.below(20))
    company.brought_forward.push(EarlierLoss { from: date(0), to: date(1), amount, expires })
  }

  var first = 2 + rng.below(3)
  while first < day_count {
    last = min(first + rng.below(6), day_count - 1)
    result = Money.units((last - first + 1) * (rng.below(19) - 8))
    tax_rate = Percentage(10 * rng.below(4))
    if rng.below(8) > 0 {
      company.periods.push(Period { from: date(first), to: date(last), result, tax_rate })
    }

    first = last + 1
  }

  rng.shuffle(edit company.periods)
  company
}

fn draw_holding(edit rng: Rng, held: Int, percent: Int) -> Holding {
  first = if rng.below(2) == 0 { 0 } else { rng.below(day_count) }
  to: Date? = if rng.below(2) == 0 { none } else { date(first + rng.below(day_count)) }
  Holding {
    owner: "{rng.below(held)}",
    company: "{held}",
    percent: Percentage(percent),
    from: date(first),
    to,
  }
}

fn draw_group(edit rng: Rng) -> Group {
  rules = Rules {
    ownership: if rng.below(2) == 0 { :at_least(75) } else { :more_than(50) },
    carry_forward_years: if rng.below(4) == 0 { 0 } else { none },
    carried_losses: CarriedLosses.all[rng.below(3)],
    profit_cap: ProfitCap { percent: if rng.below(2) == 0 { 100 } else { 60 } },
  }

  var companies = List<Company>(), holdings = List<Holding>()
  for id in 0..company_count { companies.push(draw_company(edit rng, id)) }
  for held in 1..company_count {
    larger = 50 + 25 * rng.below(3)
    holdings.push(draw_holding(edit rng, held, larger))
    holdings.push(draw_holding(edit rng, held, 100 - larger))
  }

  Group { rules, companies, holdings }
}

fn stake(input: Group, owner: Str, held: Str, day: Int) -> F64 {
  if owner == held { return 1.0 }
  var total = 0.0
  for holding in input.holdings {
    if holding.company == held and holding.from <= date(day) <= (holding.to else date(day)) {
      total += stake(input, owner, holding.owner, day) * F64(holding.percent) / 100.0
    }
  }

  total
}

fn controls(input: Group, owner: Str, held: Str, day: Int) -> Bool {
  match input.rules.ownership {
    :at_least(percent) => stake(input, owner, held, day) * 100.0 >= F64(percent)
    :more_than(percent) => stake(input, owner, held, day) * 100.0 > F64(percent)
  }
}

fn are_grouped(input: Group, one: Int, other: Int, day: Int) -> Bool {
  input.companies.any(
    top => controls(input, top.name, "{one}", day) and controls(input, top.name, "{other}", day)
  )
}

// One day of a loss or a profit, and its node in the model's network.
data Daily { company: Int, day: Int, node: Int, period_end: Int, expires: Int = 999 }

fn may_relieve(input: Group, loss: Daily, profit: Daily) -> Bool {
  if not input.companies[loss.company].periods.any(
    period => period.from <= date(profit.day) <= period.to
  ) {
    return false
  }

  if profit.day > loss.expires or not are_grouped(input, loss.company, profit.company, profit.day) {
    return false
  }

  if profit.day <= loss.period_end { return profit.day == loss.day }
  match input.rules.carried_losses {
    :not_shared => loss.company == profit.company
    :same_group => are_grouped(input, loss.company, profit.company, loss.day)
    :any_group => true
  }
}

// In cents, except for the tax saved, which is in hundredths of a cent.
data Totals { used: Int, expired: Int, carried: Int, tax_saved: Int }

data Edge { from: Int, to: Int, capacity: Int, cost: Int = 0 }

const source = 0
const sink = 1

type Model {
  node_count: Int = 2,
  edges: List<Edge> = [],
  losses: List<Daily> = [],
  profits: List<Daily> = [],
}

fn Model.new_node(edit self) -> Int { replace(edit @node_count, @node_count + 1) }

// It costs nothing to use a loss that would expire, and 1 to use one that could be carried.
fn Model.add_loss(edit self, input: Group, company: Int, loss: EarlierLoss) {
  (first, last) = (day_of(loss.from), day_of(loss.to))
  expires = loss.expires.map(day_of)
    else if input.rules.carry_forward_years == 0 { last } else { 999 }
  would_expire = input.companies[company].periods.any(period => day_of(period.to) >= expires)
  whole = @new_node()
  @edges.push(Edge {
    from: source,
    to: whole,
    capacity: loss.amount.units,
    cost: if would_expire { 0 } else { 1 },
  })

  for day in first..=last {
    node = @new_node()
    @edges.push(Edge { from: whole, to: node, capacity: loss.amount.units / (last - first + 1) })
    @losses.push(Daily { company, day, node, period_end: last, expires })
  }
}

fn Model.add_profit(edit self, input: Group, company: Int, period: Period) {
  (first, last) = (day_of(period.from), day_of(period.to))
  capacity = period.result.units * input.rules.profit_cap.percent.to_int(:floor) / 100
  whole = @new_node()
  @edges.push(Edge { from: whole, to: sink, capacity, cost: 100 - period.tax_rate.to_int(:floor) })
  for day in first..=last {
    node = @new_node()
    @edges.push(Edge { from: node, to: whole, capacity: period.result.units / (last - first + 1) })
    @profits.push(Daily { company, day, node, period_end: last })
  }
}

fn Model.of(input: Group) -> Model {
  var model = Model {}
  for id, company in input.companies {
    for loss in company.brought_forward { model.add_loss(input, id, loss) }
    for period in company.periods {
      if period.result >= 0 {
        model.add_profit(input, id, period)
      } else {
        model.add_loss(input, id, EarlierLoss {
          from: period.from,
          to: period.to,
          amount: -period.result,
        })
      }
    }
  }

  for loss in model.losses {
    for profit in model.profits.filter(profit => may_relieve(input, loss, profit)) {
      model.edges.push(Edge { from: loss.node, to: profit.node, capacity: 1000 })
    }
  }

  model
}

fn Model.best_totals(self) -> Totals {
  network = graph.Network.from_edges(@node_count, @edges.map(edge => (edge.from, edge.to)))
    else panic("every node was counted")
  capacities = @edges.map(edge => u32(edge.capacity))
  best =
    network.min_cost_flow(source, sink, capacities, @edges.map(edge => u32(edge.cost)), 100_000)

  var totals = Totals { used: best.total, expired: 0, carried: 0, tax_saved: 0 }
  for at, edge in @edges {
    amount = Int(best.edge_flows[at])
    if edge.to == sink { totals.tax_saved += amount * (100 - edge.cost) }
    if edge.from == source and edge.cost == 0 { totals.expired += edge.capacity - amount }
    if edge.from == source and edge.cost == 1 { totals.carried += edge.capacity - amount }
  }

  totals
}

fn totals_of(plan: Schedule) -> Totals {
  Totals {
    used: plan.losses.sum(outcome => outcome.used.units),
    expired: plan.losses.sum(outcome => outcome.expired.units),
    carried: plan.losses.sum(outcome => outcome.carried.units),
    tax_saved: plan.profits.sum(
      outcome => outcome.relief.units * outcome.profit.tax_rate.to_int(:floor)
    ),
  }
}

test "a schedule saves as much tax as the model can, and lets as little expire" (seed: u64) {
  var rng = random.new(seed)
  for _ in 0..5 {
    input = draw_group(edit rng)
    expect totals_of(Schedule.of(input.checked())) == Model.of(input).best_totals()
  }
}

test "the model agrees that both companies qualified on each day of a relief" (seed: u64) {
  var rng = random.new(seed)
  input = draw_group(edit rng)
  plan = Schedule.of(input.checked())
  for relief in plan.reliefs {
    (from, to) = (plan.losses[relief.loss].loss.company, plan.profits[relief.profit].profit.company)
    expect relief.amount > 0 and not relief.days.is_empty()
    for span in relief.days {
      for day in span.first..=span.last { expect are_grouped(input, from, to, day) }
    }
  }
}

test "the parts that are carried add up, even when amounts don't divide by their days" (seed: u64) {
  var rng = random.new(seed)
  var input = draw_group(edit rng)
  for edit company in input.companies {
    for edit period in company.periods { period.result += Money.units(rng.below(7)) }
  }

  for outcome in Schedule.of(input.checked()).losses {
    expect outcome.carried_parts.sum(part => part.amount) == outcome.carried
  }
}
