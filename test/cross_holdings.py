#!/usr/bin/env python3
"""Runs groups with many cross-holdings through $PROGRAM, and allows each command ten seconds."""
import random
from decimal import ROUND_FLOOR, Decimal, getcontext

from program import run

COUNT = 80
TIMEOUT = 10
getcontext().prec = 70


def group_with(holdings):
    companies = [
        {"name": f"C{number}", "periods": [
            {"from": f"{year}-01-01", "to": f"{year}-12-31", "result": 1000 * (number * year % 19 - 9), "tax_rate": 25}
            for year in range(2020, 2026)
        ]}
        for number in range(COUNT)
    ]
    return {"rules": {"ownership": {"at_least": 75}}, "companies": companies, "holdings": holdings}


def holding(owner, percent, company, since="2010-01-01"):
    return {"owner": f"C{owner}", "company": f"C{company}", "percent": percent, "from": since}


def bought(number):
    return f"{2020 + number % 6}-{1 + number // 6:02}-15" if number <= 30 else "2010-01-01"


def check_small_holdings():
    """Two sisters hold a few percent of each subsidiary, which changes nothing but the stakes."""
    parents = [holding(0, 80, number, bought(number)) for number in range(1, COUNT)]
    sisters = [
        holding(owner, (100 + 37 * k * number % 400) / 100, number)
        for number in range(1, COUNT)
        for k in (3, 7)
        if (owner := 1 + k * number % 79) != number
    ]
    plain, crossed = group_with(parents), group_with(parents + sisters)
    assert run(plain, "schedule", timeout=TIMEOUT)["tax_saved"] == Decimal("245714.70")
    for command in ["schedule", "filing", "pairs"]:
        assert run(crossed, command, timeout=TIMEOUT) == run(plain, command, timeout=TIMEOUT)

    stakes = run(crossed, "stakes", "--on", "2025-12-31", timeout=TIMEOUT)
    assert [row["owner"] for row in stakes if row["meets_threshold"]] == ["C0"] * 79


def draw_ring(rng, sister_count, sisters_total, parent_part):
    """Sisters hold about `sisters_total` percent of each subsidiary, and C0 a part of the rest."""
    holdings = []
    for number in range(1, COUNT):
        most = int(sisters_total * 10**6 / sister_count)
        millionths = {owner: most - rng.randrange(10**5) for owner in rng.sample(range(1, COUNT), sister_count)}
        holdings += [holding(owner, share / 10**6, number, bought(number)) for owner, share in millionths.items()]
        holdings.append(holding(0, int((10**8 - sum(millionths.values())) * parent_part) / 10**6, number))
    return holdings


def stakes_by_inversion(holdings):
    """Sums every chain by inverting a matrix, and divides out those that pass back through the owner."""
    sums = [[Decimal(owner == company) for company in range(COUNT)] for owner in range(COUNT)]
    for held in holdings:
        sums[int(held["owner"][1:])][int(held["company"][1:])] -= Decimal(str(held["percent"])) / 100
    for at in range(COUNT):
        pivot, sums[at][at] = sums[at][at], 1
        sums[at] = [value / pivot for value in sums[at]]
        for other, row in enumerate(sums):
            if other != at:
                factor, row[at] = row[at], 0
                sums[other] = [value - factor * solved for value, solved in zip(row, sums[at])]
    return {
        (f"C{owner}", f"C{company}"): round(100 * row[company] / row[owner], 50)
        for owner, row in enumerate(sums)
        for company in range(COUNT)
        if company != owner and row[company]
    }


def check_drawn_rings():
    """The ring may be thin or dense, hold little or nearly all of itself, and change on 30 days."""
    rng = random.Random(1)
    for sister_count, sisters_total, parent_part in [(1, 20, 0.75), (2, 6, 1), (3, 40, 0.8), (10, 20, 1), (3, 99.9, 1)]:
        holdings = draw_ring(rng, sister_count, sisters_total, parent_part)
        run(group_with(holdings), "schedule", timeout=TIMEOUT)
        rows = run(group_with(holdings), "stakes", "--on", "2025-12-31", timeout=TIMEOUT)
        assert {(row["owner"], row["company"]): (row["percent"], row["meets_threshold"]) for row in rows} == {
            pair: (stake.quantize(Decimal("0.000001"), ROUND_FLOOR), stake >= 75)
            for pair, stake in stakes_by_inversion(holdings).items()
        }


if __name__ == "__main__":
    check_small_holdings()
    check_drawn_rings()
