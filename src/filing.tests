import ./builders { company, date, dates, holds, loss_of, usual_rules, year }
import ./group { Rules }

test "an entry has `expires` and `arose` only where they're needed" {
  brought_forward = [loss_of(2023, 1), loss_of(2024, 2), loss_of(2024, 3, "2026-12-31")]
  entries = entries_of(Group {
    rules: Rules { ..usual_rules, carry_forward_years: 5 },
    companies: [company("S", [year(2025, 999)], brought_forward)],
    holdings: [],
  })

  expect entries.map(entry => entry.expires) == [none, date("2026-12-31"), date("2029-12-31")]
  expect entries.all(entry => entry.arose is none)

  after_purchase = entries_of(Group {
    rules: usual_rules,
    companies: [company("P", [year(2026, 999)]), company("S", [year(2025, -365), year(2026, 0)])],
    holdings: [holds("P", 100, "S", "2025-12-01")],
  })

  expect after_purchase == [
    FiledEntry {
      ..builders.filed("S", 2025, "P", "2026-01-01", "2026-12-31", 31),
      arose: dates("2025-12-01", "2025-12-31"),
    },
  ]
}

test "filed entries keep their days, and repeated ones are added up" {
  in_year = builders.filed("S", 2025, "P", "2025-01-01", "2025-12-31", 36.50)
  in_december = builders.filed("S", 2025, "P", "2025-12-01", "2025-12-31", 1)
  entries = entries_of(Group {
    rules: usual_rules,
    companies: [company("P", [year(2025, 365)]), company("S", [year(2025, -365)])],
    holdings: [holds("P", 100, "S")],
    filed: [in_year, in_december, in_year],
  })

  expect entries.map(entry => "{entry.days.span()}: {entry.amount}") == [
    "2025-01-01 to 2025-11-30: 267.20",
    "2025-01-01 to 2025-12-31: 73.00",
    "2025-12-01 to 2025-12-31: 24.80",
  ]
}
