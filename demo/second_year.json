{
  "rules": {"ownership": {"at_least": 75}},
  "companies": [
    {
      "name": "P",
      "periods": [
        {"from": "2025-04-01", "to": "2026-03-31", "result": 365000, "tax_rate": 25},
        {"from": "2026-04-01", "to": "2027-03-31", "result": 365000, "tax_rate": 25}
      ]
    },
    {
      "name": "S",
      "periods": [
        {"from": "2025-01-01", "to": "2025-12-31", "result": -365000, "tax_rate": 25},
        {"from": "2026-01-01", "to": "2026-12-31", "result": -365000, "tax_rate": 25}
      ]
    }
  ],
  "holdings": [{"owner": "P", "company": "S", "percent": 100, "from": "2010-01-01"}],
  "filed": [
    {
      "loss_company": "S",
      "loss_period": {"from": "2025-01-01", "to": "2025-12-31"},
      "profit_company": "P",
      "days": {"from": "2025-04-01", "to": "2025-12-31"},
      "amount": 275000
    }
  ]
}
