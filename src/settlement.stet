// What each relief is worth, and what the companies pay each other for their losses.
import ./group { CompanyId }
import ./money { Amount, Money }
import ./schedule { Relief, Schedule }
import ./supplied

pub type Settlement {
  pub readonly prices: List<Price>,  // one for each of the schedule's reliefs
  pub readonly payments: Map<Parties, Money>,
  pub readonly dues: Map<Parties, Money>,  // the part of each payment that's for new relief
}
  // A payment is the compensation for all the reliefs between its two companies, and nothing else.
  claim every parties: Parties { (@payments.get(parties) else 0) == owed(@prices, parties) }
  claim every parties: Parties { (@dues.get(parties) else 0) == still_owed(@prices, parties) }

// The payer's profit was relieved by the payee's loss.
pub data Parties { payer: CompanyId, payee: CompanyId }

// `due` is the compensation, less what the relief's filed part alone would cost.
pub data Price { parties: Parties, tax_saved: Amount, compensation: Amount, due: Amount }

pub spec fn owed(prices: [Price], parties: Parties) -> Money {
  prices.sum(price => if price.parties == parties { price.compensation } else { 0 })
}

pub spec fn still_owed(prices: [Price], parties: Parties) -> Money {
  prices.sum(price => if price.parties == parties { price.due } else { 0 })
}

// Whether a relief is priced at its profit's tax rate, and on the group's terms.
pub spec fn is_price(plan: Schedule, relief: Relief, price: Price) -> Bool {
  if relief.profit >= plan.profits.size or relief.loss >= plan.losses.size { return false }
  (loss, profit) = (plan.losses[relief.loss].loss, plan.profits[relief.profit].profit)
  price.parties == Parties { payer: profit.company, payee: loss.company }
    and price.tax_saved.units == supplied.percent_in_cents(relief.amount.units, profit.tax_rate)
    and price.compensation.units
      == if profit.company == loss.company {
        0
      } else {
        supplied.price_in_cents(relief.amount, profit.tax_rate, plan.rules.compensation)
      }
    and price.due.units
      == if profit.company == loss.company {
        0
      } else {
        price.compensation.units
          - supplied.price_in_cents(relief.filed, profit.tax_rate, plan.rules.compensation)
      }
}

pub fn Settlement.of(plan: Schedule) -> Settlement {
  claim result.prices.size == plan.reliefs.size
  claim every at, price in result.prices { is_price(plan, plan.reliefs[at], price) }

  // Nobody pays more than the loss that they were given.
  claim every at, price in result.prices { price.compensation <= plan.reliefs[at].amount }

  prices = plan.reliefs.map(relief => price_of(plan, relief))
  var payments = Map<Parties, Money>(), dues = Map<Parties, Money>()
  for at, price in prices {
    invariant every parties: Parties {
      (payments.get(parties) else 0) == owed(prices[..at], parties)
    }

    invariant every parties: Parties {
      (dues.get(parties) else 0) == still_owed(prices[..at], parties)
    }

    if price.compensation > 0 {
      payments.get_or_insert(price.parties, 0) += price.compensation
      dues.get_or_insert(price.parties, 0) += price.due
    }
  }

  Settlement { prices, payments, dues }
}

// Amounts are rounded down, so that a payer is never charged for tax that it didn't save.
fn price_of(plan: Schedule, relief: Relief) -> Price {
  claim is_price(plan, relief, result)
  claim result.due <= result.compensation <= relief.amount

  profit = plan.profits[relief.profit].profit
  parties = Parties { payer: profit.company, payee: plan.losses[relief.loss].loss.company }
  tax_saved = money.percent_of(relief.amount, profit.tax_rate)
  if parties.payer == parties.payee { return Price { parties, tax_saved, compensation: 0, due: 0 } }

  rate = match plan.rules.compensation {
    :tax_saved => profit.tax_rate
    :percent_of_loss(percent) => percent
  }

  compensation = money.percent_of(relief.amount, rate)
  due = compensation - money.percent_of(relief.filed, rate)
  Price { parties, tax_saved, compensation, due }
}
