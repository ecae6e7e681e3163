#!/usr/bin/env python3
"""Runs a large group through each command of $PROGRAM, and adds up the schedule independently."""
import random
from collections import Counter
from datetime import date, timedelta

from program import run


def make_group(company_count, year_count, purchase_count):
    rng = random.Random(1)
    bought = set(rng.sample(range(1, company_count), purchase_count))
    companies, holdings = [], []
    for number in range(company_count):
        month = rng.choice([1, 1, 1, 4, 7, 10])
        periods = [
            {
                "from": str(date(year, month, 1)),
                "to": str(date(year + 1, month, 1) - timedelta(1)),
                "result": rng.randint(-9_000_000, 10_000_000),
                "tax_rate": rng.choice([19, 25, 25, 28]),
            }
            for year in range(2016, 2016 + year_count)
        ]
        companies.append({"name": f"C{number}", "periods": periods})
        if number > 0:
            delay = rng.randrange(365 * year_count) if number in bought else 0
            holdings.append({
                "owner": f"C{rng.randrange(number // 4 + 1)}",
                "company": f"C{number}",
                "percent": rng.choice([100, 100, 100, 100, 95, 80]),
                "from": str(date(2016, 1, 1) + timedelta(delay)),
            })
    rules = {
        "ownership": {"at_least": 75},
        "carry_forward_years": 3,
        "profit_cap": {"yearly_allowance": 5_000_000, "percent": 50},
    }
    return {"rules": rules, "companies": companies, "holdings": holdings}


def check_totals(group, report):
    left = Counter({
        (company["name"], period["to"]): period["result"]
        for company in group["companies"]
        for period in company["periods"]
    })
    for row in report["transfers"] + report["own_use"]:
        left[row["loss_company"], row["loss_period"]["to"]] += row["amount"]
        left[row["profit_company"], row["profit_period"]["to"]] -= row["amount"]
    for row in report["losses"]:
        assert -left.pop((row["company"], row["period"]["to"])) == row["expired"] + row["carried"] >= 0
    for row in report["profits"]:
        assert left.pop((row["company"], row["period"]["to"])) == row["taxable"] >= 0
    assert not any(left.values())


def check_days(report, pairs):
    qualified = {frozenset([pair["one"], pair["other"]]): pair["days"] for pair in pairs}
    for row in report["transfers"]:
        spans = qualified[frozenset([row["loss_company"], row["profit_company"]])]
        for days in row["days_relieved"]:
            assert any(span["from"] <= days["from"] and days["to"] <= span["to"] for span in spans)


def check_any_order(group, report):
    """Shuffling the lists changes nothing but the order of the rows."""
    rng = random.Random(2)
    for items in [group["companies"], group["holdings"], *(c["periods"] for c in group["companies"])]:
        rng.shuffle(items)
    again = run(group, "schedule")
    assert again["tax_saved"] == report["tax_saved"]
    for table in ["transfers", "own_use", "payments", "profits", "losses"]:
        assert sorted(map(repr, again[table])) == sorted(map(repr, report[table]))


def check_long_history():
    """Purchases from before the accounts begin don't change a schedule, or hold it up."""
    group = make_group(company_count=3000, year_count=1, purchase_count=0)
    report = run(group, "schedule")
    for number, holding in enumerate(group["holdings"]):
        holding["from"] = str(date(1980, 1, 1) + timedelta(4 * number))
    assert run(group, "schedule") == report


def check_filing():
    """Five years are filed and kept when the sixth is added. Filing that too leaves nothing new."""
    group = make_group(company_count=300, year_count=6, purchase_count=30)
    earlier = [{**company, "periods": company["periods"][:5]} for company in group["companies"]]
    group["filed"] = run({**group, "companies": earlier}, "filing")
    report = run(group, "schedule")
    check_totals(group, report)

    unmatched = Counter()
    for entry in group["filed"]:
        unmatched[entry["loss_company"], entry["loss_period"]["to"], entry["profit_company"]] += entry["amount"]
    for row in report["transfers"] + report["own_use"]:
        unmatched[row["loss_company"], row["loss_period"]["to"], row["profit_company"]] -= row["filed"]
    assert not any(unmatched.values())
    assert any(row["due"] for row in report["payments"])

    group["filed"] = run(group, "filing")
    for row in report["transfers"] + report["own_use"]:
        row["filed"] = row["amount"]
    for row in report["payments"]:
        row["due"] = 0
    assert run(group, "schedule") == report


def check_keeping():
    """A third of the periods keep some profit taxable. What's listed for them can be filed."""
    group = make_group(company_count=300, year_count=6, purchase_count=30)
    rng = random.Random(3)
    kept = {}
    for company in group["companies"]:
        for period in rng.sample(company["periods"], 2):
            period["keep_taxable"] = kept[company["name"], period["to"]] = rng.randint(1, 8_000_000)
    report = run(group, "schedule")
    check_totals(group, report)

    spare = [
        row["taxable"] - min(kept.get((row["company"], row["period"]["to"]), 0), row["profit"])
        for row in report["profits"]
    ]
    assert min(spare) == 0

    group["filed"] = run(group, "filing")
    assert run(group, "filing") == group["filed"]
    assert run(group, "schedule")["profits"] == report["profits"]


def check_own_use():
    """Each S has a loss for 2025, when its profit ties with that of every P, whose names come first."""
    results = {"P": [-1000, 0, 1000], "S": [1000, -1000, 1000]}
    companies = [
        {"name": f"{kind}{number}", "periods": [
            {"from": f"{year}-01-01", "to": f"{year}-12-31", "result": result, "tax_rate": 25}
            for year, result in enumerate(results[kind], 2023)
        ]}
        for kind in results
        for number in range(500)
    ]
    holdings = [{"owner": "P0", "company": c["name"], "percent": 100, "from": "2010-01-01"} for c in companies[1:]]
    report = run({"rules": {"ownership": {"at_least": 75}}, "companies": companies, "holdings": holdings}, "schedule")
    assert {row["profit_period"]["to"] for row in report["transfers"]} == {"2023-12-31"}
    assert [row["amount"] for row in report["own_use"]] == [1000] * 500


if __name__ == "__main__":
    group = make_group(company_count=300, year_count=6, purchase_count=30)
    report = run(group, "schedule")
    assert report["transfers"] and report["own_use"]
    check_totals(group, report)
    check_days(report, run(group, "pairs"))
    assert sum(row["owner"] == "C0" for row in run(group, "stakes", "--on", "2025-01-01")) == 299
    check_any_order(group, report)
    check_long_history()
    check_filing()
    check_keeping()
    check_own_use()
