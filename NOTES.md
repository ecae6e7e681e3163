# Notes

## Open questions for the owner
None.

## Rules that must always hold
1. No unit of loss is used twice, by filed and new relief together.
2. No company's taxable profit goes below zero, and none gets more relief, filed and new together, than the jurisdiction allows. Periods that make up a year share one year's allowance.
3. Relief is limited to the overlapping days when both companies met the ownership threshold.
4. No loss is used before it arose, after it expired, or on a profit that's taxed at 0%.
5. Used, expired and carried losses equal the starting losses exactly.
6. No other assignment that keeps these rules and the filed relief saves more tax, or lets less expire, once each result's shares are rounded to cents.
7. What one company pays in compensation another receives, and nobody pays more than the loss they were given.
8. No loss is shown as carried if it expired before the group's latest period began.
9. The same group gives the same transfers, payments and losses left over, however its lists are ordered. No tax saved is given up to settle a tie.
10. Filed relief is never reduced, or moved to another loss, profit or day. A closed period's profit gets nothing else.
11. Relief that the program itself listed is never refused while the facts behind it stand, however often it's filed again. Filed with the same group, it leaves nothing new and nothing due.
12. No new relief, own use or transfer, takes a period's taxable profit below what it keeps, even if a loss then expires. Filed relief counts first. If it already leaves less, the group is accepted, the entries stay, and the period gets nothing new. By rule 6, no more tax saving is given up than this requires.
13. No new transfer is made, even in part, where own use ties with it and could replace it with no other relief changed. A company doesn't give a loss that could relieve a profit of its own that ties with the one relieved, and isn't given one where it could use a loss of its own that ties with it.
14. Whether a stake meets the threshold is decided exactly, however close it is.
15. A holding that's listed twice never counts twice.

## Other rules that a user would notice
- A jurisdiction has four limits: the ownership threshold, the years that a loss lasts, who may use a carried loss, and a cap on the relief of each profit. The cap is for each company and counts all relief. There's no allowance shared by a whole group, no cap on carried losses alone, and no carrying back.
- A profit's cap is for its whole period. So with a cap of 50%, a company that qualified only in December can have all of December's profit relieved.
- What a period keeps taxable isn't tied to any of its days. Profit that no loss could reach, or that the cap leaves, counts toward it.
- By default a loss from an earlier period may go to another company under `same_group`: the two must have qualified both on the days that the loss arose and on the days that the profit was earned.
- A company needn't use its own losses before it shares them. A loss goes where it saves the most tax.
- A stake is the sum over every chain of holdings that doesn't pass back through the owner. So cross-holdings count, and shares that a company holds in itself are left out of its total. There's one percentage for each holding, and no separate test of votes or of rights to profits.
- Qualifying isn't transitive. With 80% at each of two steps and a threshold of 75%, the middle company qualifies with both ends, and they don't with each other.
- The calendar is cut into stretches wherever any company's period or loss or a filed entry's days begin or end, a loss expires, or a stake crosses the threshold. Spreading a result over them rounds its running total down to a cent. So a stretch of days can hold up to a cent more or less than its exact share, and a loss and a profit that are nearly equal can miss each other by a cent in each stretch.
- Rounding may leave cents unclaimed. Losses of 98,000 and 9,000 cancel a profit of 107,000, until an unrelated company with a year from 1 April is listed: then 0.01 expires and 0.01 is taxable. Against exact shares, the loss that's used or expires is off by less than a cent for each time that a cut falls inside a loss or a profit.
- Losses that would otherwise expire go first, then those that expire soonest, then the oldest. Profits with the highest rate go first, then those whose period ends first. Where those tie, own use goes before a transfer, by rule 13. A transfer may stay if other relief would have to change to avoid it, so neither the number of transfers nor their total is minimized.
- After that, the company whose name comes first, by Unicode code points, gives all the loss or gets all the relief that it can, short of taking away any company's use of its own loss. So renaming a company can change who is paid. Tax saved is compared before each row's is rounded.
- Only the order of the rows follows the input. A qualifying pair has no direction, and names first the company that was listed first. If an input has several faults, its order decides which one is reported.
- Tax saved isn't discounted, so a loss may wait for a higher rate in a later period that was supplied. It's never held back from a taxed profit for a period that wasn't. Adding a period can change earlier relief, unless it's listed in `filed`.
- A loss that expires during a period relieves only the profit of the days until then. If its period ended on a month's last day, it expires on a month's last day.
- What's left of a loss expires even if there was a profit taxed at 0% to set it against.
- The yearly allowance is scaled by days for a period that isn't a year long. Each day gets a 365th, and 29 February gets none. Caps, tax saved and compensation are rounded down to a cent, the last two for each transfer.
- A fixed price is the group's own agreement, and is paid even where it's more than the tax saved. At 20%, a company that's taxed at 10% pays 200 to save 100.
- Payments are added up for each payer and payee. Those in opposite directions aren't netted.
- Filed entries are spread over their days exactly, and only what they leave of a result is rounded. On any run of days they may exceed a loss or a profit by 0.05, and never by 0.06. Those cents come out of what's left on its other days. They may not exceed a whole loss, profit or cap at all.
- An entry may give `expires` though its loss is the only one with those dates, if it's that loss's expiry date. It may give `arose` for days within the loss's period, if those are the same days. `filing` writes each only where it's needed.
- Losses with the same company, dates and expiry count as one for entries, which may exceed their days by 0.05 for each of them. They keep their own rows, and the smallest is used first. An entry can't say which of them it took, so filing can change how relief is split between their rows, and with that a cent of a row's rounding.
- `filing` adds up repeated entries, and lists new relief a stretch at a time, since that's where it's even. Its list is sorted by names and dates.
- A refused entry is named as in `filed[0]`, which is the first. `pairs` and `stakes` refuse the same groups as `schedule`.
- A holding with no `to` has the same dates as one to 9999-12-31, so together they can be a holding that's listed twice. So can two of 0%.
- Input is refused if a field is unknown, a company is listed twice or not at all, a company's periods overlap, more than 100% of one is held on any day, a loss brought forward isn't from before its company's first period or expires before its own period ends, or the profits and losses add up to more than 92,233,720,368,547,758.07. Names are compared exactly.
