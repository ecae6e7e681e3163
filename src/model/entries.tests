// How the model reads filed entries: whether the rules allow them, and what they take of each day.
import ../group { EarlierLoss, FiledEntry, Period }
import ./world { Share, World, cap_of, cent, day_of, for_ever, id_of, last_day_of_use, losses_of }

// A loss or a profit as entries see it. Losses with the same dates and expiry count as one.
pub data Result { company: Int, first: Int, last: Int, is_loss: Bool, expires: Int = for_ever }

pub fn loss_result(world: World, company: Int, loss: EarlierLoss) -> Result {
  expires = last_day_of_use(world.input.rules, loss)
  Result { company, first: day_of(loss.from), last: day_of(loss.to), is_loss: true, expires }
}

pub fn profit_result(company: Int, period: Period) -> Result {
  Result { company, first: day_of(period.from), last: day_of(period.to), is_loss: false }
}

// Returns an entry's loss and profit, if the rules allow it on each of its days.
fn results_of(world: World, entry: FiledEntry) -> (Result, Result)? {
  (giver, taker) = (id_of(entry.loss_company), id_of(entry.profit_company))
  dated = losses_of(world.input.companies[giver])
    .filter(loss => loss.from == entry.loss_period.from and loss.to == entry.loss_period.to)
  losses = Set.of(dated.map(loss => loss_result(world, giver, loss))).keys()
  loss = try losses.first_where(loss => {
    loss.expires == (entry.expires.map(day_of) else for_ever)
      or (losses.size == 1 and entry.expires is none)
  })

  period = try world.input.companies[taker].periods.first_where(period => {
    period.from <= entry.days.from and entry.days.to <= period.to
  })

  if period.result <= 0 or period.tax_rate == 0 { return none }
  if entry.days.from <= entry.loss_period.to and days_taken(entry) != days_relieved(entry) {
    return none
  }

  if entry.days.from <= entry.loss_period.to < entry.days.to { return none }
  for arose in days_taken(entry) {
    if not (loss.first <= arose <= loss.last) { return none }
    for day in days_relieved(entry) {
      if day <= loss.last and day != arose { continue }
      given = Share {
        company: giver,
        day: arose,
        node: 0,
        period_end: loss.last,
        expires: loss.expires,
      }

      if not world.may_relieve(given, Share { company: taker, day, node: 0, period_end: 0 }) {
        return none
      }
    }
  }

  (loss, profit_result(taker, period))
}

pub fn days_relieved(entry: FiledEntry) -> List<Int> {
  entry.days.from.through(entry.days.to).map(day_of)
}

pub fn days_taken(entry: FiledEntry) -> List<Int> {
  usual = if entry.days.to <= entry.loss_period.to { entry.days } else { entry.loss_period }
  arose = entry.arose else usual
  arose.from.through(arose.to).map(day_of)
}

// Returns what the entries take of each day of each result, if the rules allow every entry.
pub fn taken_by_day(world: World, entries: [FiledEntry]) -> Map<(Result, Int), Int>? {
  var taken = Map<(Result, Int), Int>()
  for entry in entries {
    (loss, profit) = try results_of(world, entry)
    for (result, days) in [(loss, days_taken(entry)), (profit, days_relieved(entry))] {
      for day in days {
        taken.get_or_insert((result, day), 0) += entry.amount.units * cent / days.size
      }
    }
  }

  taken
}

// Returns the most by which entries are over any run of days, for each loss that's counted in it.
// It's none if they break a rule, or are over a whole loss, profit or cap.
pub fn most_over(world: World, entries: [FiledEntry]) -> Int? {
  taken = try taken_by_day(world, entries)
  var amounts = Map<Result, List<Int>>(), limits = Map<Result, Int>()
  for id, company in world.input.companies {
    for loss in losses_of(company) {
      amounts.get_or_insert(loss_result(world, id, loss), []).push(loss.amount.units * cent)
      limits.get_or_insert(loss_result(world, id, loss), 0) += loss.amount.units * cent
    }

    for period in company.periods.filter(period => period.result > 0) {
      amounts[profit_result(id, period)] = [period.result.units * cent]
      limits[profit_result(id, period)] = cap_of(world.input.rules, period) * cent
    }
  }

  var most = 0
  for result, parts in amounts {
    daily = List.filled_by(
      result.last + 1 - result.first,
      at => taken.get((result, result.first + at)) else 0,
    )
    if daily.sum() > limits[result] { return none }
    for from in 0..daily.size {
      for to in from + 1..=daily.size {
        over = daily[from..to].sum() - parts.sum() * (to - from) / daily.size
        most = max(most, over.ceil_div(parts.size))
      }
    }
  }

  most
}
