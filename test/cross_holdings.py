#!/usr/bin/env python3
"""Runs groups with many cross-holdings through $PROGRAM, and allows each command ten seconds."""
import json
import os
import subprocess
from decimal import Decimal

COUNT = 80


def run(holdings, command, *options):
    companies = [
        {"name": f"C{number}", "periods": [
            {"from": f"{year}-01-01", "to": f"{year}-12-31", "result": 1000 * (number * year % 19 - 9), "tax_rate": 25}
            for year in range(2020, 2026)
        ]}
        for number in range(COUNT)
    ]
    group = {"rules": {"ownership": {"at_least": 75}}, "companies": companies, "holdings": holdings}
    arguments = [os.environ["PROGRAM"], command, "-", "--json", *options]
    output = subprocess.check_output(arguments, input=json.dumps(group).encode(), timeout=10)
    return json.loads(output, parse_float=Decimal)


def holding(owner, percent, company, since="2010-01-01"):
    return {"owner": f"C{owner}", "company": f"C{company}", "percent": percent, "from": since}


def bought(number):
    return f"{2020 + number % 6}-{1 + number // 6:02}-15" if number <= 30 else "2010-01-01"


def check_small_holdings():
    """Two sisters hold a few percent of each subsidiary, which changes nothing but the stakes."""
    parents = [holding(0, 80, number, bought(number)) for number in range(1, COUNT)]
    sisters = [
        holding(owner, (100 + 37 * k * number % 400) / 100, number)
        for number in range(1, COUNT)
        for k in (3, 7)
        if (owner := 1 + k * number % 79) != number
    ]
    assert run(parents, "schedule")["tax_saved"] == Decimal("245714.70")
    for command in ["schedule", "filing", "pairs"]:
        assert run(parents + sisters, command) == run(parents, command)

    stakes = run(parents + sisters, "stakes", "--on", "2025-12-31")
    assert [row["owner"] for row in stakes if row["meets_threshold"]] == ["C0"] * 79


if __name__ == "__main__":
    check_small_holdings()
