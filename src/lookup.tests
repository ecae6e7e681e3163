import ./builders {
  company, date, dates, filed, group_of, holds, loss_of, period, span, usual_rules, year,
}
import ./group { CarriedLosses, Rules }

// S loses in 2025, and joins P in October. It has no period from July 2026 to the end of that year.
fn looked_up(entry: FiledEntry, rules: Rules = usual_rules) -> FiledRelief {
  brought_forward = [
    loss_of(2021, 5),
    loss_of(2021, 5, "2025-11-30"),
    loss_of(2022, 5, "2026-12-31"),
    loss_of(2022, 5, "2027-12-31"),
    loss_of(2023, 5, "2027-12-31"),
    loss_of(2023, 9, "2027-12-31"),
  ]

  later = [period("2026-01-01", "2026-03-31", 0), period("2026-04-01", "2026-06-30", 40)]
  companies = [
    company("P", [year(2024, 9), year(2025, 365), year(2026, 365), year(2027, 9, 0)]),
    company("S", [year(2025, -365)] + later, brought_forward),
    company("T", [period("2025-11-01", "2026-10-31", 365), period("2026-11-01", "2026-11-30", 0)]),
  ]

  holdings = [holds("P", 100, "S", "2025-10-01"), holds("P", 100, "T", to: "2025-12-15")]
  accounts = Accounts.of(group_of(companies, holdings, rules))
  Index.of(accounts).relief_of(accounts, [entry], 0)
}

fn refusal(entry: FiledEntry, rules: Rules = usual_rules) -> Text {
  _ = looked_up(entry, rules) catch fault { return "{fault}" }
  "accepted"
}

const any_group = Rules { ..usual_rules, carried_losses: :any_group }
const in_period = filed("S", 2025, "P", "2025-10-01", "2025-12-31", 1)
const carried = filed("S", 2025, "P", "2026-01-01", "2026-06-30", 1)

test "an entry takes the loss of its own days, or after the period, of those in `arose`" {
  autumn = span("2025-10-01", "2025-12-31")
  expect looked_up(in_period)
    == FiledRelief { loss: 6, arose: autumn, profit: 1, days: autumn, amount: 1 }
  expect looked_up(FiledEntry { ..in_period, arose: in_period.days }) == looked_up(in_period)
  expect looked_up(FiledEntry { ..carried, arose: in_period.days }).arose == autumn
  expect looked_up(carried, any_group).arose == span("2025-01-01", "2025-12-31")
}

fn from_loss_of(number: Int, expires: Str? = none) -> FiledEntry {
  FiledEntry {
    ..filed("S", number, "P", "2025-10-01", "2025-11-30", 1),
    expires: expires.map(date),
  }
}

test "`expires` picks one of the losses with the same dates" {
  expect looked_up(from_loss_of(2021), any_group).loss == 0
  expect looked_up(from_loss_of(2021, "2025-11-30"), any_group).loss == 1
  expect looked_up(from_loss_of(2022, "2027-12-31"), any_group).loss == 3
  expect looked_up(from_loss_of(2023), any_group).loss == 4
  expect looked_up(from_loss_of(2023, "2027-12-31"), any_group).loss == 4
  expect refusal(from_loss_of(2022))
    == "S has several losses of 2022-01-01 to 2022-12-31, so `expires` has to pick one"
  expect refusal(from_loss_of(2023, "2027-12-30"))
    == "S has no loss of 2023-01-01 to 2023-12-31 that expires on 2027-12-30"
}

test "an entry has to name a listed loss, and days in one period that has a profit" {
  expect refusal(FiledEntry { ..in_period, loss_company: "X" }) == "X isn't one of the companies"
  expect refusal(FiledEntry { ..in_period, profit_company: "X" }) == "X isn't one of the companies"
  expect refusal(from_loss_of(2020)) == "S has no loss of 2020-01-01 to 2020-12-31"
  expect refusal(filed("S", 2025, "P", "2025-12-31", "2026-01-01", 1))
    == "its days don't lie in one of P's periods"
  expect refusal(filed("S", 2025, "T", "2026-11-01", "2026-11-02", 7))
    == "T has no profit in its period of 2026-11-01 to 2026-11-30, so what's filed is 7.00 over"
}

test "an entry's days are wholly within or wholly after its loss's period" {
  for entry in [
    filed("S", 2025, "P", "2024-12-01", "2024-12-31", 1),
    filed("S", 2025, "T", "2025-12-31", "2026-01-01", 1),
  ] {
    expect refusal(entry) == "its days aren't wholly within or wholly after the loss's period"
  }

  expect refusal(FiledEntry { ..carried, arose: dates("2025-10-01", "2026-01-01") })
    == "`arose` isn't within the loss's period"
  expect refusal(FiledEntry { ..in_period, arose: dates("2025-10-02", "2025-12-31") })
    == "within the loss's period, `arose` can only be the days relieved"
}

test "an entry keeps to ownership, periods, expiry and rates on each of its days" {
  expect refusal(filed("S", 2025, "P", "2025-09-30", "2025-12-31", 1))
    == "S and P didn't qualify under the ownership threshold on 2025-09-30"
  expect refusal(filed("S", 2025, "T", "2025-11-01", "2025-12-15", 1)) == "accepted"
  expect refusal(filed("S", 2025, "T", "2025-11-01", "2025-12-16", 1))
    == "S and T didn't qualify under the ownership threshold on 2025-12-16"
  expect refusal(filed("S", 2025, "P", "2026-01-01", "2026-07-01", 1), any_group)
    == "S has no accounting period on 2026-07-01"
  expect refusal(
    FiledEntry { ..from_loss_of(2021, "2025-11-30"), days: dates("2025-10-01", "2025-12-01") },
    any_group,
  ) == "the loss expired on 2025-11-30"
  expect refusal(filed("S", 2025, "P", "2027-01-01", "2027-01-31", 1))
    == "P's profit is taxed at 0%"
}

test "`carried_losses` limits transfers after the loss's period, and nothing else" {
  rules = Rules { ..usual_rules, carried_losses: each(CarriedLosses.all) }
  expect refusal(in_period, rules) == "accepted"
  expect refusal(filed("S", 2025, "S", "2026-04-01", "2026-06-30", 1), rules) == "accepted"
  expect refusal(carried, rules) == match rules.carried_losses {
    :not_shared => "`carried_losses` is not_shared, so only its own company may use a carried loss"
    :same_group => "`carried_losses` is same_group, and S and P didn't qualify on 2025-01-01, when the loss arose"
    :any_group => "accepted"
  }
}
