# Reviews

## 2027-01-08, at efa7fd3

One bug was found, and it's about speed. I saw no wrong amount and no panic.

### Bug: 80 companies with cross-holdings take over 12 minutes

**Input.** A parent holds 80% of each of 79 subsidiaries, and bought 30 of them during the six years of accounts. Two sister companies also hold a few percent of each, as in a conglomerate with circular shareholdings. Give what this prints to `tmp/main schedule -`:

```python
import json
n, holdings = 80, []
for i in range(1, n):
    bought = f"{2020 + i % 6}-{1 + i // 6:02}-15" if i <= 30 else "2010-01-01"
    holdings.append({"owner": "C0", "company": f"C{i}", "percent": 80, "from": bought})
    for k in (3, 7):  # Two sisters each hold from 1% to 5%.
        holdings.append({"owner": f"C{1 + k * i % (n - 1)}", "company": f"C{i}",
                         "percent": (100 + 37 * k * i % 400) / 100, "from": "2010-01-01"})
holdings = [h for h in holdings if h["owner"] != h["company"]]
companies = [{"name": f"C{i}", "periods": [
    {"from": f"{y}-01-01", "to": f"{y}-12-31", "result": 1000 * (i * y % 19 - 9), "tax_rate": 25}
    for y in range(2020, 2026)]} for i in range(n)]
print(json.dumps({"rules": {"ownership": {"at_least": 75}},
                  "companies": companies, "holdings": holdings}))
```

**Right answer.** A schedule in seconds. NOTES.md says that cross-holdings count, and README.md gives about a second for 300 companies with as many years and purchases, with no warning about them. The exact stakes don't need that long: a plain Python script solved them for all 31 sets of holdings in 28 s, and agreed with `stakes` on the day that I compared.

**What the program did.** It printed nothing for 765 s, and then a schedule that saves 245,714.70. Without the sisters' holdings, it prints the very same schedule in 0.03 s. `stakes --on 2025-12-31` alone takes 27 s. With `n` at 40 the schedule takes 8 s, and at 100 I stopped it after 440 s. With the sisters drawn at random, 80 companies took 119 s, and 50 with three sisters each took 56 s.

### For the owner to decide

Each of these looks deliberate, but could hurt a user, and the output gives no warning. P holds all of S, and rates are 25%.

1. **A dormant company's loss expires unused.** P earns 100,000 in 2025, and has 0 for 2026. S has no periods, and brings forward 100,000 that expires on 2025-12-31. All of it expires, and P is taxed in full. README.md says to give S periods with a result of 0, and forgetting that costs 25,000.
2. **Filed relief overrides `keep_taxable`.** P earns 100,000 and keeps 30,000, with 100,000 filed. The group is accepted, with 0 taxable. This is the open question in NOTES.md.
3. **A line that's pasted twice counts twice.** A holding of 40% that's listed twice makes S qualify at 75%, which neither README.md nor NOTES.md mentions. An entry for 50,000 that's listed twice counts as 100,000 filed, so nothing is due where 12,500 would be.
4. **An unrelated company can make a loss expire.** S's accounts end on 2025-03-31, with 275,000 left of a loss that expires on 2025-06-30. It's carried, and could relieve P's 2025 once S's next period is given. List an unrelated Q with a period for 2026, and it's shown as expired, with nothing to bring forward.
5. **A loss waits for any higher rate.** S loses 100,000 in 2025. P earns 100,000 in 2025, and is forecast to earn as much in 2026 at 26%. `filing` lists nothing for 2025, and all of it for the forecast year.
6. **Cents move.** The example of rounding in NOTES.md does leave 0.01 taxable. Where losses count as one, filing a group's own list changed a payment by up to 0.02, with nothing due.

### What I tried

- About 11,000 drawn groups, with short and mismatched periods, cross-holdings, caps, closed periods, `keep_taxable`, losses with the same dates, and amounts from a cent to 10^14. Each was shuffled, filed again, filed period by period as an unrelated company's dates changed, and given entries a few cents off. About 2,800 were compared with my own day-by-day model of the most tax saved, allowing 0.25 for rounding.
- 12,000 groups with overlapping entries of a few cents, against an exact check of the bound of 0.05.
- Odd numbers, dates and names, the largest amounts, the years 0000 to 9999, a repeated field, a byte-order mark and other encodings. Input that's empty, cut short, doubled, nested, behind a link or the program's own output, and a full disk for the output.
- 300 companies with many ties, many rates, no expiry, shares held in the parent or 299 purchases, which took 9 s at most. 1,000 companies filed a year at a time for ten years, which took 7 s a run at most.
- All of this went through the command, which calls the same functions as the library.
