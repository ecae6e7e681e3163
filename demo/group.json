{
  "rules": {
    "ownership": {"at_least": 75},
    "carry_forward_years": 5,
    "profit_cap": {"yearly_allowance": 100000, "percent": 50}
  },
  "companies": [
    {
      "name": "Alder",
      "periods": [{"from": "2025-01-01", "to": "2025-12-31", "result": 300000, "tax_rate": 25}]
    },
    {
      "name": "Birch",
      "periods": [{"from": "2025-01-01", "to": "2025-12-31", "result": -146000, "tax_rate": 25}],
      "brought_forward": [{"from": "2019-02-01", "to": "2020-01-31", "amount": 60000}]
    },
    {
      "name": "Cedar",
      "periods": [{"from": "2025-04-01", "to": "2026-03-31", "result": 73000, "tax_rate": 19}]
    },
    {
      "name": "Damson",
      "periods": [{"from": "2025-01-01", "to": "2025-12-31", "result": -365000, "tax_rate": 25}]
    }
  ],
  "holdings": [
    {"owner": "Alder", "company": "Birch", "percent": 90, "from": "2015-01-01"},
    {"owner": "Birch", "company": "Cedar", "percent": 80, "from": "2018-06-01"},
    {"owner": "Alder", "company": "Damson", "percent": 100, "from": "2025-10-01"}
  ]
}
