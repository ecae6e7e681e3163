// What a group's input says, in the terms that claims use. None of this runs. It's written from
// NOTES.md, and kept apart from the code that it judges.
import time { Date }
import ./group { Company, EarlierLoss, Period }
import ./money { Money }

pub spec data SuppliedProfit { company: Company, period: Period }

pub spec data SuppliedLoss { company: Company, from: Date, to: Date, amount: Money, expires: Date? }

// Each period whose result is above zero, in the order of the input.
pub spec fn profits(companies: [Company]) -> [SuppliedProfit] {
  companies.flat_map(company => profits_of(company))
}

pub spec fn profits_of(company: Company) -> [SuppliedProfit] {
  company.periods
    .filter(period => period.result > 0)
    .map(period => SuppliedProfit { company, period })
}

// Each company's losses brought forward, and then its periods whose result is below zero.
pub spec fn losses(companies: [Company]) -> [SuppliedLoss] {
  companies.flat_map(company => losses_of(company))
}

pub spec fn losses_of(company: Company) -> [SuppliedLoss] {
  company.brought_forward.map(loss => {
    SuppliedLoss {
      company,
      from: loss.from,
      to: loss.to,
      amount: loss.amount,
      expires: loss.expires,
    }
  })
    + company.periods.filter(period => period.result < 0).map(period => {
      SuppliedLoss {
        company,
        from: period.from,
        to: period.to,
        amount: -period.result,
        expires: none,
      }
    })
}
