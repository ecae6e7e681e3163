# Notes

## Open questions for the owner
None.

## Rules that must always hold
1. No unit of loss is used twice, by filed and new relief together.
2. No company's taxable profit goes below zero, and none gets more relief, filed and new together, than the jurisdiction allows. Periods that make up a year share one year's allowance.
3. Relief is limited to the overlapping days when both companies met the ownership threshold. Whether a stake meets it is decided exactly, however close it is.
4. No loss is used before it arose, after it expired, or on a profit that's taxed at 0%, even if it then expires.
5. Used, expired and carried losses equal the starting losses exactly. No loss is shown as carried if it expired before the group's latest period began.
6. No other assignment that keeps these rules saves more tax, or lets less expire, once each result's shares are rounded to cents.
7. Filed relief is never reduced, or moved to another loss, profit or day. A closed period's profit gets nothing else.
8. Relief that the program itself listed is never refused while the facts behind it stand, however often it's filed again. Filed with the same group, it leaves nothing new and nothing due.
9. No new relief, own use or transfer, takes a period's taxable profit below its `keep_taxable`, even if a loss then expires. Filed relief counts first. If it already leaves less, the group is accepted, the entries stay, and the period gets nothing new.
10. The same group gives the same transfers, payments and losses left over, however its lists are ordered. Their order only decides the order of the rows, which company a qualifying pair names first, and which of several faults is reported.
11. A tie is settled by own use, and then by name. That never costs any tax saved, which is compared before each row's is rounded.
    - No new transfer is made, even in part, where own use ties with it and could replace it with no other relief changed. That covers both the giver's own profits and the taker's own losses. A transfer may stay if other relief would have to change, so neither the number of transfers nor their total is minimized.
    - The company whose name comes first, by Unicode code points, then gives all the loss or gets all the relief that it can, short of taking away any company's use of its own loss. So renaming a company can change who is paid.
12. A holding that's listed twice never counts twice: the group is refused, even if the holding is of 0%. A holding with no `to` has the same dates as one to 9999-12-31.

## Other rules that a user would notice

### Ownership
- A stake is the sum over every chain of holdings that doesn't pass back through the owner. So cross-holdings count, and shares that a company holds in itself are left out of its total. There's one percentage for each holding, and no separate test of votes or of rights to profits.
- Qualifying has no direction, and isn't transitive. With 80% at each of two steps and a threshold of 75%, the middle company qualifies with both ends, and they don't with each other.

### Which loss relieves which profit
- Losses that would otherwise expire go first, then those that expire soonest, then the oldest. Profits with the highest rate go first, then those whose period ends first. Those that are equal in all of this tie. So a company needn't use its own losses before it shares them.
- Tax saved isn't discounted, so a loss may wait for a higher rate in a later period that was supplied. It's never held back from a taxed profit for a period that wasn't.
- A loss that expires during a period relieves only the profit of the days until then. If its period ended on a month's last day, it expires on a month's last day.

### Limits on a profit's relief
- The cap is for each company, and counts all relief. There's no allowance shared by a whole group, and no cap on carried losses alone.
- Neither the cap nor `keep_taxable` is tied to any of a period's days. So with a cap of 50%, a company that qualified only in December can have all of December's profit relieved. Profit that no loss could reach, or that the cap leaves, counts toward what's kept taxable.
- The yearly allowance is scaled by days for a period that isn't a year long. Each day gets a 365th, and 29 February gets none.

### Payments and rounding
- A fixed price is the group's own agreement, and is paid even where it's more than the tax saved. At 20%, a company that's taxed at 10% pays 200 to save 100.
- Payments are added up for each payer and payee. Those in opposite directions aren't netted.
- Amounts are rounded down to a cent: each cap, each row's tax saved and compensation, and the running total of a result as it's spread over its days.
  - That total is rounded wherever the calendar is cut, which is where any company's period or loss or a filed entry's days begin or end, a loss expires, or a stake crosses the threshold. So a stretch between two cuts can hold up to a cent more or less than its exact share.
  - That may leave cents unclaimed. Losses of 98,000 and 9,000 cancel a profit of 107,000, until an unrelated company with a year from 1 April is listed: then 0.01 of the losses is left over, and 0.01 is taxable. Against exact shares, the loss that's used or expires is off by less than a cent for each time that a cut falls inside a loss or a profit.
  - Filed entries are spread exactly, and only what they leave of a result is rounded. Any cents by which they exceed some of its days come out of what's left on its other days.

### Filed entries
- An entry may give `expires` though its loss is the only one with those dates, if it's that loss's expiry date. It may give `arose` for days within the loss's period, if those are the same days. `filing` writes each only where it's needed.
- Losses that count as one for entries keep their own rows, and the smallest is used first. An entry can't say which of them it took, so filing can change how relief is split between their rows, and with that a cent of a row's rounding.
- `filing` adds up repeated entries, and lists new relief a stretch at a time, since that's where it's even. Its list is sorted by names and dates.

### Refusals
- Input is refused if a field is unknown, a company is listed twice or not at all, a company's periods overlap, more than 100% of one is held on any day, a loss brought forward isn't from before its company's first period or expires before its own period ends, or the profits and losses add up to more than 92,233,720,368,547,758.07. Names are compared exactly.
- A refused entry is named as in `filed[0]`, which is the first. `pairs` and `stakes` refuse the same groups as `schedule`.
