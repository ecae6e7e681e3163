{
  "rules": {"ownership": {"at_least": 75}},
  "companies": [
    {
      "name": "P",
      "periods": [{"from": "2025-04-01", "to": "2026-03-31", "result": 365000, "tax_rate": 25}]
    },
    {
      "name": "S",
      "periods": [{"from": "2025-01-01", "to": "2025-12-31", "result": -365000, "tax_rate": 25}]
    }
  ],
  "holdings": [{"owner": "P", "company": "S", "percent": 100, "from": "2010-01-01"}]
}
