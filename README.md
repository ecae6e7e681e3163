# Sharing tax losses within groups

A Stet library, and a small command, that assigns group companies' tax losses to each other's profits. It traces indirect ownership, finds the days when each pair of companies qualified, and uses the losses so as to save the most tax and let the least expire. It gives a schedule of transfers, the compensation between the companies, and the losses left over.

## Running it

    stet build
    tmp/main schedule demo/group.json                # prints what's in demo/schedule.txt
    tmp/main filing demo/group.json                  # all the relief, as entries to file
    tmp/main pairs demo/group.json                   # the days when each pair qualified
    tmp/main stakes demo/group.json --on 2025-12-31  # direct and indirect ownership

Each takes `--json`, and `-` for standard input. The exit code is 1 for a group that's refused, 2 for a wrong option or a file that can't be read, and 3 if output was lost.

## How relief works

- Two companies qualify on a day if one's stake in the other meets the threshold, or a third company's stakes in both do.
- Each profit and loss is spread evenly over the days of its period. During that period, a day's loss can only relieve the same day's profit.
- What's left after the period can relieve later profits, the company's own or a partner's, until it expires. It's never carried back.
- Both companies need an accounting period on the day that's relieved. So give a dormant company periods with a result of 0, or its losses won't be used.
- What's left of a loss has expired if its own company's periods reach its expiry date, or if that date is before the latest day on which any listed company's period begins. Otherwise it's carried. So a loss that runs out on or after that day, and after its own company's periods, stays carried until a run has later periods. With no periods at all, nothing expires.
- Where losses or profits tie, no new transfer is made that own use could simply replace, with no other relief changed. After that, the company whose name comes first goes first. The order of the input's lists only affects the order of the rows.

NOTES.md has the finer rules.

## Filing a year at a time

Adding a period can change earlier relief, unless it's listed in `filed`.

In demo/first_year.json, S loses 365,000 in 2025, and P earns as much in the year from 2025-04-01. They overlap for 275 days, so `tmp/main filing demo/first_year.json --json` lists one entry:

    [{"loss_company": "S", "loss_period": {"from": "2025-01-01", "to": "2025-12-31"},
      "profit_company": "P", "days": {"from": "2025-04-01", "to": "2025-12-31"}, "amount": 275000.00}]

A year later, keep those periods as they were, add the new ones, and give that list as `filed`. That's demo/second_year.json, and `tmp/main schedule demo/second_year.json` prints, in part:

    Transfers
    From  Loss ended  To  Profit ended  Days relieved                 Amount       Filed  Tax saved
    S     2025-12-31  P   2026-03-31    2025-04-01 to 2026-03-31  365,000.00  275,000.00  91,250.00
    S     2026-12-31  P   2027-03-31    2026-04-01 to 2026-12-31  275,000.00        0.00  68,750.00

    Compensation
    Payer  Payee      Amount        Due
    P      S      160,000.00  91,250.00

The filed 275,000 stays, and P's first period gets 90,000 more, which it wouldn't with `"closed": true`. What's due is the payment, less what the filed parts alone would cost. The JSON always has `filed` and `due`, and the tables have them if there are entries. `tmp/main filing demo/second_year.json --json` then lists both years' relief, to replace `filed` in the third.

**Dropping an old period brings a used loss back.** If you remove a relieved period and its entries, but keep the loss that relieved it, what they used of that loss is offered again. The input can't show that it was used, so there's no warning. Keep the period and its entries, closed if need be, for as long as the loss is listed in full.

**Filed relief is priced at the rates and terms now given,** since the input doesn't say what was paid. If 100,000 was filed at 25%, and the rate is corrected to 30%, the payment is 30,000 with 0 due. Settle any such difference by hand.

Entries may also be written by hand. The group is refused if one breaks a rule that new relief keeps, or if together they exceed a loss, a profit or a cap by even a cent. **On part of a period, they may exceed the loss or the profit of any run of days by 0.05, and never by 0.06.** Losses that count as one are allowed 0.05 each.

## The input

demo/group.json is an example. Dates include both ends, amounts are in one currency with up to two decimal places, and percentages have up to six.

| Field | What it holds |
|-|-|
| `companies` | Each has a `name`, and may have `periods` and `brought_forward`. List every owner here too. |
| … `periods` | `from`, `to`, `result` (below zero for a loss) and `tax_rate` in percent. With `"closed": true`, its profit gets only what's filed, though its loss can still be used. |
| … `keep_taxable` | In a period, an amount of its profit to leave taxable, as described below. By default it's 0, and it can't be less. |
| … `brought_forward` | Losses from before the first period: `from` and `to` for when each arose, its `amount`, and `expires` to override the rules. The JSON schedule's `carried_parts` have this form, for a run that leaves out the earlier periods and their entries. |
| `holdings` | `owner`, `company`, `percent`, `from`, and `to` unless it's still held. They should go back as far as the losses do. The group is refused if two have the same owner, company, percentage and dates, so put two equal lots in one line. Holdings that differ in any of those add up. |
| `filed` | Relief that's already filed, for transfers and own use alike. Each entry has `loss_company`, `loss_period`, `profit_company`, `days` and an `amount` that's spread evenly over them. Its loss has to be listed at its full amount. Repeated entries add up. |
| … `days` | The days relieved, in one of the profit company's periods. They're wholly within the loss's period, and take the loss of the same days, or wholly after it. |
| … `arose` | After the loss's period, the days whose loss is taken. By default it's the whole period. |
| … `expires` | Picks one of several losses with the same dates, and is left out for one that never expires. Losses that share that too count as one. |
| `rules.ownership` | `{"at_least": 75}` or `{"more_than": 50}`. It's the only rule that's required. |
| `rules.carry_forward_years` | How long a loss lasts after its period ends. By default it never expires. |
| `rules.carried_losses` | Who else may use a loss after its period: `"same_group"` (the default: those that also qualified when it arose), `"any_group"` or `"not_shared"` |
| `rules.profit_cap` | `{"yearly_allowance": 100000, "percent": 50}` limits a company's relief to the allowance and 50% of its other profit. By default there's no cap. |
| `rules.compensation` | What a company pays for a loss: `"tax_saved"` (the default), or `{"percent_of_loss": 20}` |

### Keeping some profit taxable

To use foreign tax credits or donations that would otherwise be wasted, give a period `keep_taxable`:

    {"from": "2025-01-01", "to": "2025-12-31", "result": 100000, "tax_rate": 25, "keep_taxable": 30000}

- Own use and transfers together leave at least 30,000 taxable, even if a loss then expires. A loss that's freed goes to another profit if one can take it.
- It's for the whole period, and isn't spread over days. A cap is still worked out from the whole profit, and whichever limit leaves more taxable applies.
- If it's as large as the profit, or larger, the period gets no new relief. On a loss or a result of 0 it does nothing.
- Filed relief counts first, and is never reduced. **If entries already leave less than the period keeps, they stay,** and it gets nothing more.

## Using the library

In your own project, run `stet add DIR tax/relief`, where DIR is this folder. relief.stet lists all that you can then use.

```stet
import io
import tax/relief { Group, Report }

fn main() {
  outcome = Report.of(Group.from_json(io.read_stdin()))
  for row in outcome.transfers {
    Console.print("{row.loss_company} gives {row.amount} to {row.profit_company}")
  }
}
```

A `Group` is plain data, which you can also build in code. `relief.entries_to_file`, `relief.qualifying_pairs` and `relief.stakes_on` give the other three answers. The library uses no ports. Its steps, in order, are these modules in src/: group, ownership (which uses bounds and fraction), membership, accounts, filed (which uses lookup and remainder), assign (which uses flow and own_use, and fills a ledger), and then filing, or schedule, settlement and report.

A generated group of 300 companies, with 6 years and 30 purchases, takes about a second, and less with five of its years filed. Every date in an entry cuts the calendar for the whole group, so with 3,000 entries that end on any day of the year, it takes about 20 seconds and 1.6 GB. One of 1,000, with 10 years and 100 purchases, takes about 20 seconds and 1.5 GB. The whole group is traced again for each day on which a holding changes. `schedule` only does that from its first loss or period to its last, but `pairs` does it for all of time, and takes about 30 seconds for 1,000 companies that were each bought on a different day.

Cross-holdings cost more, since each company in a ring has a stake in every other. With 30 purchases, a schedule takes under a second for a ring of 80 companies, and about 2 seconds for one of 300 in which two sisters hold a few percent of each. The threshold is always decided exactly. Cheap bounds settle most stakes, but one that's exactly at the threshold, or a hair from it, can need its ring solved in exact fractions, for that owner and each day on which a holding changes. That takes under half a second each time for 80 companies, and about 10 seconds for those 300. `stakes` also does it for a stake that a ring brings to a round figure, such as 100%, and for many stakes if a ring holds nearly all of itself.

## What's proved, and what's tested

Most of the claims are on `Report.of` in src/report.stet, and compare every report that's returned with the group that was supplied. The proofs rely on two jobs that are only tested:
- **Working out who qualified on a day,** from that day's holdings and the threshold.
- **Reading the `filed` list:** finding each entry's loss and profit, and what it leaves of their days. Below, filed relief means what was found there.

If two of a company's losses brought forward have the same dates, the proofs about transfers and own use don't tell which one a row took.

**Proved:**
- A group is only accepted if no holding is listed twice.
- There's one row for each loss and each profit that was supplied, with its company, dates and amount.
- Each loss's used, expired and carried amounts add up to it exactly, and none is below zero.
- A loss's expiry date is the one that the rules give. What's left has expired exactly when its company's periods reach that date, or any company's period begins after it.
- No loss is shown as carried, or has `carried_parts`, if it expired before the group's latest period began.
- A loss's `carried_parts` add up to what's carried, lie within its period and keep its expiry date.
- Transfers and own use add up to what's used of each loss, and to the relief of each profit.
- Each row's tax saved and compensation follow from its amount, its profit's rate and the group's terms. Nobody pays more than the loss that they were given, or pays for their own.
- What one company pays another is the compensation for the losses that it got from it. The total tax saved is that of the rows.
- Filed relief keeps its amount, loss, profit and days in the schedule. A row's `filed` is between zero and its amount.
- What's due is the compensation, less the price of the filed parts. Working that out is proved, and copying it into the report is only tested.
- Spreading an amount over days loses no cent, and each share is less than a cent from exact.

**Checked on every call.** The code that chooses the relief isn't proved. Its choices and the filed relief are checked, and the program panics if a check fails. It's proved that a report which passes keeps these rules, for filed and new relief together:
- No unit of loss is used twice.
- No taxable profit goes below zero, and no relief goes over the cap that the rules give. A profit that's taxed at 0% gets none, and a closed one only what's filed.
- No new relief takes a period's taxable profit below its `keep_taxable`. Filed relief can.
- On every day in a row's `days_relieved`, both companies had a period and qualified with each other, and the loss had begun to arise and hadn't expired.
- After its period, a loss only goes where `carried_losses` allows. Under `same_group`, what's proved of a row is that the two qualified on at least one day when the loss arose.
- A row lists no day twice, and its amount is no more than the profit of those days. If they're all in the loss's own period, it's no more than the loss of those days either. In a group with filed entries, it may be 0.06 more for each run of its days.

Three finer rules are checked as each piece of relief is assigned. They aren't proved of the report, which doesn't split a row by day:
- All the new relief together takes no more than the loss or the profit of the days that it uses, less what's filed for them.
- Until its period ends, a loss only relieves profit of the days on which it arose.
- Under `same_group`, a carried loss comes only from the days when both companies qualified. So a buyer gets none from before it bought.

**Only tested.** A report that gave no relief, or a program that refused every group, would meet all of the claims above. So drawn groups of four companies are compared with an independent model, in src/model/. They have cross-holdings, caps with allowances, profit that's kept taxable, losses that last whole years, and amounts with odd cents.
- Tracing one day's stakes, and comparing them with the threshold. src/ownership.tests compares the answers from bounds with exact fractions, and test/cross_holdings.py checks and times rings of 80 companies.
- That valid groups are accepted and others refused, and that the checks above never fail.
- That no other assignment saves more tax or lets less expire, and that losses and profits go in the order in NOTES.md. With odd cents, the schedule is exactly the best for the rounded shares, and misses the best for exact shares by no more than was rounded off. The rule on rounding in NOTES.md says how much that can be.
- That `keep_taxable` gives up no more tax saving than it has to, and that changing it never has a filed entry refused.
- That the order of the input's lists changes no amount, day, payment or carried part, and that ties go by name once own use is settled, at no cost in tax.
- That own use can't replace even a cent of a new transfer that it ties with. src/assign.tests tries each such change to drawn groups.
- That nothing is transferred if the companies' own losses do as well, where they all have the same periods and rates. Otherwise a loss may go to a partner just because its period ends sooner.
- That entries are accepted and refused as above, that filed and new relief together keep within the cents allowed on every run of days, and that the schedule is the best for what the entries leave.
- That what `filing` lists is accepted and kept, as periods are added and unrelated companies come and go, and that with the same group it leaves nothing new or due. src/refiling.tests files drawn groups period by period.
- That the periods which make up a year share exactly one allowance, less rounding. The proof is of each period's cap by itself.
- That `carried_parts` keep who may use them. src/carrying.tests files drawn groups in two runs, which may not use more than one run could.
- That all of one loss's relief of one profit is in one row, so that its tax saved and compensation are only rounded once.
- Reading and writing JSON, the tables, the `pairs` and `stakes` commands, and adding the library to another project.
