// The model's rules for a drawn group: who controls whom on each day, when each loss expires, and
// which day's loss may relieve which day's profit.
import time { Date }
import ../group { Company, EarlierLoss, Group, Period, Rules }

// The model counts in sixtieths of a cent, which the length of every drawn period divides.
pub const cent = 60

pub fn date(day: Int) -> Date { Date.from_day_number(day) }
pub fn day_of(on: Date) -> Int { on.day_number() }

// A number for each pair of the four companies.
type Grid = [[Int; 4]; 4]

// Returns the whole percent of each company that each company holds directly.
fn shareholders(input: Group, day: Int) -> Grid {
  var percents: Grid = [[0; 4]; 4]
  for holding in input.holdings {
    if holding.from <= date(day) <= (holding.to else date(day)) {
      percents[id_of(holding.company)][id_of(holding.owner)] += holding.percent.to_int(:floor)
    }
  }

  percents
}

pub fn id_of(name: Str) -> Int {
  name.to_int() else panic("a drawn company is named by its position")
}

fn determinant(grid: Grid) -> Int {
  grid[0][0] * minor(grid, 1, 2, 3)
    - grid[0][1] * minor(grid, 0, 2, 3)
    + grid[0][2] * minor(grid, 0, 1, 3)
    - grid[0][3] * minor(grid, 0, 1, 2)
}

expect determinant([[1, 0, 2, -1], [3, 0, 0, 5], [2, 1, 4, -3], [1, 0, 5, 0]]) == 30

// The determinant of three columns of the last three rows.
fn minor(grid: Grid, a: Int, b: Int, c: Int) -> Int {
  grid[1][a] * (grid[2][b] * grid[3][c] - grid[2][c] * grid[3][b])
    - grid[1][b] * (grid[2][a] * grid[3][c] - grid[2][c] * grid[3][a])
    + grid[1][c] * (grid[2][a] * grid[3][b] - grid[2][b] * grid[3][a])
}

// Returns whether `owner` meets the threshold in each company. Its stake in itself is 1, and its
// stake in any other is its share of that company's shareholders' holdings. Cramer's rule solves
// those equations in whole numbers, so a stake that's exactly at the threshold is seen to be.
fn controlled_by(rules: Rules, percents: Grid, owner: Int) -> List<Bool> {
  var is_reached = [false; 4], equations: Grid = [[0; 4]; 4]
  is_reached[owner] = true
  for _ in 0..3 {
    for held in 0..4 {
      for by in 0..4 {
        if is_reached[by] and percents[held][by] > 0 { is_reached[held] = true }
      }
    }
  }

  for held in 0..4 {
    if is_reached[held] and held != owner {
      for by in 0..4 { equations[held][by] = -percents[held][by] }
    }

    equations[held][held] += 100
  }

  whole = determinant(equations)
  List.filled_by(4, held => {
    var replaced = copy equations
    for row in 0..4 {
      replaced[row][held] = if row == owner { 100 } else { 0 }
    }

    match rules.ownership {
      :at_least(percent) => determinant(replaced) * 100 >= percent.to_int(:floor) * whole
      :more_than(percent) => determinant(replaced) * 100 > percent.to_int(:floor) * whole
    }
  })
}

// A group, and who controls whom on each day of its periods and of its losses.
pub data World { input: Group, control: Map<Int, List<List<Bool>>> }

pub fn World.of(input: Group) -> World {
  var control = Map<Int, List<List<Bool>>>()
  for company in input.companies {
    dates = company.periods.flat_map(period => period.from.through(period.to))
      + company.brought_forward.flat_map(loss => loss.from.through(loss.to))
    for day in dates.map(day_of) {
      if control.has(day) { continue }
      percents = shareholders(input, day)
      control[day] = List.filled_by(4, owner => controlled_by(input.rules, percents, owner))
    }
  }

  World { input, control }
}

pub fn World.are_grouped(self, one: Int, other: Int, day: Int) -> Bool {
  @control[day].any(controls => controls[one] and controls[other])
}

// Whether a period, a loss's life or anyone's control of a company changes as this day begins.
pub fn World.begins_stretch(self, day: Int) -> Bool {
  @control.get(day) != @control.get(day - 1) or @input.companies.any(company => {
    company.periods.any(period => day == day_of(period.from) or day == day_of(period.to) + 1)
      or losses_of(company).any(loss => {
        [day_of(loss.from) - 1, day_of(loss.to), last_day_of_use(@input.rules, loss)].has(day - 1)
      })
  })
}

pub fn losses_of(company: Company) -> List<EarlierLoss> {
  company.brought_forward
    + company.periods
      .filter(period => period.result < 0)
      .map(period => EarlierLoss { from: period.from, to: period.to, amount: -period.result })
}

// The day on which a loss that never expires is said to.
pub const for_ever = 9_999_999

pub fn last_day_of_use(rules: Rules, loss: EarlierLoss) -> Int {
  if loss.expires is some(expires) { return day_of(expires) }
  year = loss.to.year + (rules.carry_forward_years else return for_ever)
  if loss.to.month == 2 and date(day_of(loss.to) + 1).month == 3 {
    return day_of(Date { year, month: 3, day: 1 }) - 1
  }

  day_of(Date { ..loss.to, year })
}

// Returns the most relief that a profit may get, in cents.
pub fn cap_of(rules: Rules, period: Period) -> Int {
  if period.tax_rate == 0 { return 0 }
  day_count = period.from.through(period.to).count(on => not (on.month == 2 and on.day == 29))
  allowance = min(rules.profit_cap.yearly_allowance.units * day_count / 365, period.result.units)
  allowance + (period.result.units - allowance) * rules.profit_cap.percent.to_int(:floor) / 100
}

// One share of a loss or a profit, its first day, and its node in the model's network.
pub data Share {
  company: Int,
  day: Int,
  node: Int,
  period_end: Int,
  expires: Int = for_ever,
  own_node: Int = 0,  // where a loss's own company takes it from
}

pub fn World.may_relieve(self, loss: Share, profit: Share) -> Bool {
  if not @input.companies[loss.company].periods.any(
    period => period.from <= date(profit.day) <= period.to
  ) {
    return false
  }

  if profit.day > loss.expires or not @are_grouped(loss.company, profit.company, profit.day) {
    return false
  }

  if profit.day <= loss.period_end { return profit.day == loss.day }
  match @input.rules.carried_losses {
    :not_shared => loss.company == profit.company
    :same_group => @are_grouped(loss.company, profit.company, loss.day)
    :any_group => true
  }
}
