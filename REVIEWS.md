# Reviews

## 2027-01-08, at efa7fd3

One bug was found, and it's about speed. I saw no wrong amount and no panic.

### Bug: 80 companies with cross-holdings take over 12 minutes

**Input.** A parent holds 80% of each of 79 subsidiaries, and bought 30 of them during the six years of accounts. Two sister companies also hold a few percent of each, as in a conglomerate with circular shareholdings. Give what this prints to `tmp/main schedule -`:

```python
import json
n, holdings = 80, []
for i in range(1, n):
    bought = f"{2020 + i % 6}-{1 + i // 6:02}-15" if i <= 30 else "2010-01-01"
    holdings.append({"owner": "C0", "company": f"C{i}", "percent": 80, "from": bought})
    for k in (3, 7):  # Two sisters each hold from 1% to 5%.
        holdings.append({"owner": f"C{1 + k * i % (n - 1)}", "company": f"C{i}",
                         "percent": (100 + 37 * k * i % 400) / 100, "from": "2010-01-01"})
holdings = [h for h in holdings if h["owner"] != h["company"]]
companies = [{"name": f"C{i}", "periods": [
    {"from": f"{y}-01-01", "to": f"{y}-12-31", "result": 1000 * (i * y % 19 - 9), "tax_rate": 25}
    for y in range(2020, 2026)]} for i in range(n)]
print(json.dumps({"rules": {"ownership": {"at_least": 75}},
                  "companies": companies, "holdings": holdings}))
```

**Right answer.** A schedule in seconds. NOTES.md says that cross-holdings count, and README.md gives about a second for 300 companies with as many years and purchases, with no warning about them. The exact stakes don't need that long: a plain Python script solved them for all 31 sets of holdings in 28 s, and agreed with `stakes` on the day that I compared.

**What the program did.** It printed nothing for 765 s, and then a schedule that saves 245,714.70. Without the sisters' holdings, it prints the very same schedule in 0.03 s. `stakes --on 2025-12-31` alone takes 27 s. With `n` at 40 the schedule takes 8 s, and at 100 I stopped it after 440 s. With the sisters drawn at random, 80 companies took 119 s, and 50 with three sisters each took 56 s.

### For the owner to decide

Each of these looks deliberate, but could hurt a user, and the output gives no warning. P holds all of S, and rates are 25%.

1. **A dormant company's loss expires unused.** P earns 100,000 in 2025, and has 0 for 2026. S has no periods, and brings forward 100,000 that expires on 2025-12-31. All of it expires, and P is taxed in full. README.md says to give S periods with a result of 0, and forgetting that costs 25,000.
2. **Filed relief overrides `keep_taxable`.** P earns 100,000 and keeps 30,000, with 100,000 filed. The group is accepted, with 0 taxable. This is the open question in NOTES.md.
3. **A line that's pasted twice counts twice.** A holding of 40% that's listed twice makes S qualify at 75%, which neither README.md nor NOTES.md mentions. An entry for 50,000 that's listed twice counts as 100,000 filed, so nothing is due where 12,500 would be.
4. **An unrelated company can make a loss expire.** S's accounts end on 2025-03-31, with 275,000 left of a loss that expires on 2025-06-30. It's carried, and could relieve P's 2025 once S's next period is given. List an unrelated Q with a period for 2026, and it's shown as expired, with nothing to bring forward.
5. **A loss waits for any higher rate.** S loses 100,000 in 2025. P earns 100,000 in 2025, and is forecast to earn as much in 2026 at 26%. `filing` lists nothing for 2025, and all of it for the forecast year.
6. **Cents move.** The example of rounding in NOTES.md does leave 0.01 taxable. Where losses count as one, filing a group's own list changed a payment by up to 0.02, with nothing due.

### What I tried

- About 11,000 drawn groups, with short and mismatched periods, cross-holdings, caps, closed periods, `keep_taxable`, losses with the same dates, and amounts from a cent to 10^14. Each was shuffled, filed again, filed period by period as an unrelated company's dates changed, and given entries a few cents off. About 2,800 were compared with my own day-by-day model of the most tax saved, allowing 0.25 for rounding.
- 12,000 groups with overlapping entries of a few cents, against an exact check of the bound of 0.05.
- Odd numbers, dates and names, the largest amounts, the years 0000 to 9999, a repeated field, a byte-order mark and other encodings. Input that's empty, cut short, doubled, nested, behind a link or the program's own output, and a full disk for the output.
- 300 companies with many ties, many rates, no expiry, shares held in the parent or 299 purchases, which took 9 s at most. 1,000 companies filed a year at a time for ten years, which took 7 s a run at most.
- All of this went through the command, which calls the same functions as the library.

## 2027-01-08, at 48462d9

One bug was found, in two forms. The total tax saved is right, but the wrong company is taxed or paid. I saw no panic. The code hasn't changed since the review above, so its bug is still open.

### Bug: a loss is transferred where it ties with own use

README.md says that where losses or profits tie, "a company's own profit is tried first, and then the company whose name comes first", and NOTES.md agrees. NOTES.md doesn't promise the fewest transfers, but here own use could simply replace the transfer, with no other relief changed.

**Input 1: a company's loss is given away, while its own profit is taxed.** Give this to `tmp/main schedule -`:

```json
{"rules": {"ownership": {"at_least": 75}},
 "companies": [
  {"name": "P", "periods": [
    {"from": "2023-01-01", "to": "2023-12-31", "result": -100000, "tax_rate": 25},
    {"from": "2024-01-01", "to": "2024-12-31", "result": 0, "tax_rate": 25},
    {"from": "2025-01-01", "to": "2025-12-31", "result": 100000, "tax_rate": 25}]},
  {"name": "S", "periods": [
    {"from": "2023-01-01", "to": "2023-12-31", "result": 100000, "tax_rate": 25},
    {"from": "2024-01-01", "to": "2024-12-31", "result": -100000, "tax_rate": 25},
    {"from": "2025-01-01", "to": "2025-12-31", "result": 100000, "tax_rate": 25}]}],
 "holdings": [{"owner": "P", "company": "S", "percent": 100, "from": "2010-01-01"}]}
```

**Right answer.** P's loss relieves S in 2023. The two profits of 2025 tie, so S uses its own loss, P has 100,000 taxable, and P pays S nothing. The program gives just that for 2025 if the 2023 relief is listed in `filed`, if both results for 2023 are 0, or if P is renamed Z.

**What the program did.** S gives its loss to P, P pays S 25,000, and S is taxed on all of its 100,000. `filing` lists that transfer too. It isn't rare. I drew 3,000 wholly owned groups of 3, 10 or 30 companies, with six calendar years and one rate. In 76, a company gave away a carried loss while its own profit for that same year was left taxable.

**Input 2: a company pays for a loss, while it carries its own.** The threshold is 75%. B has held 80% of A, and A 80% of Z, since 2010, so B and Z don't qualify. In 2025, A and B each earn 50,000 and Z has 0, all at 25%. A and B each bring forward 50,000 from 2024, and Z brings forward 50,000 from 2023.

**Right answer.** Z's loss is the oldest, and relieves A. The other two tie, so B uses its own, and A carries 50,000. The program gives that if A is renamed Y.

**What the program did.** Z relieves A, and A gives its loss to B. B pays A 12,500, and carries all of its own loss.

### For the owner to decide

These follow the written rules, but could hurt a user, and the output gives no warning. Rates are 25%.

1. **Dropping an old period brings a used loss back.** Take demo/second_year.json, with what `filing` lists as its `filed`. Remove P's first period, and then the entries that are refused for that. S's loss of 365,000 for 2025, which was all used, is shown as all carried, and offered to the next run. README.md doesn't warn that a loss mustn't stay listed in full once its entries have gone.
2. **A restated rate leaves nothing due.** S gives P 100,000, for 25,000, and that's filed. Correct P's rate to 30%, and the payment is 30,000 with 0 due, though only 25,000 was ever asked for.
3. **`carried_parts` can change who is paid.** P holds A and B, which each lose 365,000 in 2025, and it earns 365,000 in 2026. In one run, A is paid 91,250. But P also bought an empty company on 2025-10-01, which splits both losses' parts, and the earlier parts then count as older. So in a run for 2026 that brings them forward, A is paid 68,250 and B 23,000.
4. **Two transfers can't be told apart.** If S has two losses with the same dates and different expiry dates, their rows in `schedule` don't say which loss each took. `filing` does.

### What I tried

- 33,000 drawn groups with one rate and calendar years, looking for a transfer that own use could replace. That found the bug.
- 6,000 drawn groups of up to 9 companies against my own day-by-day model, with gaps between periods, sales, shares that a company holds in itself, and thresholds from 25% to 100%. `pairs`, `stakes`, and the order of losses and profits before ties all agreed exactly, and so did what expires.
- The same groups in two runs. Using `carried_parts` saved the same tax as using `filed` and `closed`, allowing 0.10 for rounding.
- The library from a project of its own: README.md's example, writing a group and a report as JSON and reading them back, filing again, and catching a refusal. Its reports for the demo groups were the command's.
- Malformed and extreme `rules`, which were refused or followed.
- Other large shapes: monthly periods, 30 years, 20 losses brought forward each, a chain 100 deep, 200 unrelated groups, and 5,000 companies, which each took under 2 s. 300 companies with two owners each took 7 s. The slowest, at up to 30 s, were 300 companies whose years end on any day, and 1,000 with ten years and 100 purchases.
