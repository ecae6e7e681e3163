# Sharing tax losses within groups

This is a Stet library, and a small command, for accountants whose group has tax losses in some companies and taxable profits in others. You give it the shareholdings, each company's accounting periods, results and tax rates, and your jurisdiction's limits. It finds the days when each pair of companies qualified to share losses, and assigns the losses so as to save the most tax and let the least expire. You get a schedule of the transfers, the compensation between the companies, and the losses left over.

## Making a schedule

In this group, P owns all of S. S loses 365,000 in 2025, and P earns as much in the year from 1 April 2025. The file is demo/first_year.json:

```json
{
  "rules": {"ownership": {"at_least": 75}},
  "companies": [
    {
      "name": "P",
      "periods": [{"from": "2025-04-01", "to": "2026-03-31", "result": 365000, "tax_rate": 25}]
    },
    {
      "name": "S",
      "periods": [{"from": "2025-01-01", "to": "2025-12-31", "result": -365000, "tax_rate": 25}]
    }
  ],
  "holdings": [{"owner": "P", "company": "S", "percent": 100, "from": "2010-01-01"}]
}
```

Build the command, and ask it for the schedule:

```sh
stet build
tmp/main schedule demo/first_year.json
```

It prints:

```text
Transfers
From  Loss ended  To  Profit ended  Days relieved                 Amount  Tax saved
S     2025-12-31  P   2026-03-31    2025-04-01 to 2025-12-31  275,000.00  68,750.00

Own losses used: none

Compensation
Payer  Payee     Amount
P      S      68,750.00

Profits
Company  Ended           Profit      Relief    Taxable
P        2026-03-31  365,000.00  275,000.00  90,000.00

Losses
Company  Ended       Expires        Loss        Used  Expired    Carried
S        2025-12-31  never    365,000.00  275,000.00     0.00  90,000.00

Tax saved: 68,750.00
```

The two periods overlap for 275 days, so S gives P the loss of those days. P pays S the tax that this saves, and S carries the rest of its loss forward. There's a larger example in demo/group.json, with indirect ownership, a cap and a loss that expires, and its schedule is in demo/schedule.txt.

Three other commands read the same input:
- `tmp/main filing FILE` lists all the relief as entries to file.
- `tmp/main pairs FILE` lists the days when each pair of companies qualified.
- `tmp/main stakes FILE --on 2025-12-31` lists direct and indirect ownership on one day.

Every command takes `--json` to print JSON, and `-` to read standard input. The exit code is 1 for a group that's refused, 2 for a wrong option or a file that can't be read, and 3 if output was lost.

### How relief works

- Two companies qualify on a day if one's stake in the other meets the threshold, or a third company's stakes in both do.
- Each profit and loss is spread evenly over the days of its period. During that period, a day's loss can only relieve the same day's profit.
- What's left after the period can relieve later profits, the company's own or a partner's, until it expires. It's never carried back.
- Both companies need an accounting period on the day that's relieved. So give a dormant company periods with a result of 0, or its losses won't be used.
- What's left of a loss has expired if its own company's periods reach its expiry date, or if that date is before the latest day on which any listed company's period begins. Otherwise it's carried. So a loss that runs out on or after that day, and after its own company's periods, stays carried until a run has later periods. With no periods at all, nothing expires.
- Where losses or profits tie, no new transfer is made that a company's use of its own loss could replace with no other relief changed. After that, the company whose name comes first goes first. The order of the input's lists changes no amount.

NOTES.md has the finer rules, such as those on ties and rounding.

## The input

A group is one JSON object, with `rules`, `companies` and `holdings`. It may also have `filed`, which is described under "Filing a year at a time". Dates include both ends, amounts are in one currency with up to two decimal places, and percentages have up to six.

Under `rules`, only `ownership` is required:
- `ownership` is the threshold, such as `{"at_least": 75}` or `{"more_than": 50}`.
- `carry_forward_years` says how long a loss lasts after its period ends. By default it never expires.
- `carried_losses` says who else may use a loss after its period. With `"same_group"`, the default, the two companies must have qualified both when the loss arose and when the profit was earned. With `"any_group"`, they need only have qualified when it was earned. With `"not_shared"`, nobody else may use it.
- `profit_cap` limits a company's relief. `{"yearly_allowance": 100000, "percent": 50}` allows the allowance and 50% of its other profit. By default there's no cap.
- `compensation` is what a company pays for a loss. It's `"tax_saved"`, the default, or a fixed price such as `{"percent_of_loss": 20}`.

`companies` lists every company, including those that are only owners. Each has a `name`, and may have two lists:
- Each of its `periods` has `from`, `to`, a `result` that's below zero for a loss, and a `tax_rate` in percent. With `"closed": true`, its profit gets only what's filed, though its loss can still be used. It may also have `keep_taxable`, as described below.
- `brought_forward` lists its losses from before its first period. Each has `from` and `to` for when it arose, and an `amount`, and may have `expires` to override the rules. The JSON schedule's `carried_parts` have this form, for a run that leaves out the earlier periods and their entries.

Each of the `holdings` has an `owner`, a `company`, a `percent` and a date `from`, and a date `to` unless it's still held. They should go back as far as the losses do. The group is refused if two have the same owner, company, percentage and dates, so put two equal lots in one line. Holdings that differ in any of those add up.

### Keeping some profit taxable

To use foreign tax credits or donations that would otherwise be wasted, give a period `keep_taxable`:

    {"from": "2025-01-01", "to": "2025-12-31", "result": 100000, "tax_rate": 25, "keep_taxable": 30000}

- Own use and transfers together leave at least 30,000 taxable, even if a loss then expires. A loss that's freed goes to another profit if one can take it.
- It's for the whole period, and isn't spread over days. A cap is still worked out from the whole profit, and whichever limit leaves more taxable applies.
- By default it's 0, and it can't be less. If it's as large as the profit, or larger, the period gets no new relief. On a loss or a result of 0 it does nothing.
- Filed relief counts first, and is never reduced. **If entries already leave less than the period keeps, they stay,** and it gets nothing more.

## Filing a year at a time

Adding a period can change earlier relief, unless it's listed in `filed`. So when you file a year, keep its entries for the next run. For the group at the top of this page, `tmp/main filing demo/first_year.json --json` lists one entry:

    [{"loss_company": "S", "loss_period": {"from": "2025-01-01", "to": "2025-12-31"},
      "profit_company": "P", "days": {"from": "2025-04-01", "to": "2025-12-31"}, "amount": 275000.00}]

A year later, keep those periods as they were, add the new ones, and give that list as `filed`. That's demo/second_year.json, and `tmp/main schedule demo/second_year.json` prints, in part:

    Transfers
    From  Loss ended  To  Profit ended  Days relieved                 Amount       Filed  Tax saved
    S     2025-12-31  P   2026-03-31    2025-04-01 to 2026-03-31  365,000.00  275,000.00  91,250.00
    S     2026-12-31  P   2027-03-31    2026-04-01 to 2026-12-31  275,000.00        0.00  68,750.00

    Compensation
    Payer  Payee      Amount        Due
    P      S      160,000.00  91,250.00

The filed 275,000 stays, and P's first period gets 90,000 more, which it wouldn't with `"closed": true`. What's due is the payment, less what the filed parts alone would cost. The JSON always has `filed` and `due`, and the tables have them if there are entries. `tmp/main filing demo/second_year.json --json` then lists both years' relief, to replace `filed` in the third.

**Dropping an old period brings a used loss back.** If you remove a relieved period and its entries, but keep the loss that relieved it, what they used of that loss is offered again. The input can't show that it was used, so there's no warning. Keep the period and its entries, closed if need be, for as long as the loss is listed in full.

**Filed relief is priced at the rates and terms now given,** since the input doesn't say what was paid. If 100,000 was filed at 25%, and the rate is corrected to 30%, the payment is 30,000 with 0 due. Settle any such difference by hand.

### Writing entries by hand

An entry may be for a transfer, or for a company's use of its own loss. Repeated entries add up.
- `loss_company` and `loss_period` name the loss, which has to be listed at its full amount.
- `profit_company` and `days` name the days relieved, which lie in one of that company's periods. They're either wholly within the loss's period, and take the loss of the same days, or wholly after it.
- `amount` is spread evenly over those days.
- `arose` is optional. After the loss's period, it gives the days whose loss is taken, which by default are the whole period.
- `expires` picks one of several losses with the same dates, and is left out for one that never expires. Losses that share that too count as one.

The group is refused if an entry breaks a rule that new relief keeps, or if the entries together exceed a loss, a profit or a cap by even a cent. **On part of a period, they may exceed the loss or the profit of any run of days by 0.05, and never by 0.06.** Losses that count as one are allowed 0.05 each.

## Using the library

In your own project, run `stet add DIR tax/relief`, where DIR is this folder. relief.stet lists all that you can then use.

```stet
import io
import tax/relief { Group, Report }

fn main() {
  outcome = Report.of(Group.from_json(io.read_stdin()))
  for row in outcome.transfers {
    Console.print("{row.loss_company} gives {row.amount} to {row.profit_company}")
  }
}
```

A `Group` is plain data, which you can also build in code. `relief.entries_to_file`, `relief.qualifying_pairs` and `relief.stakes_on` give the other three answers. The library uses no ports.

To read the code, follow these modules in src/, which are its steps in order:
1. group checks the input.
2. ownership traces the stakes, with bounds and fraction, and membership finds who qualified when.
3. accounts lists the losses and profits. filed reads the entries against them, with lookup and remainder.
4. assign chooses the new relief, with flow, parts and own_use. It posts each piece to a ledger, which checks it.
5. schedule, carrying, settlement and report make the ledger into a report, or filing makes it into entries.

## How long it takes

These times were measured on a shared machine with four cores, where one run can take twice as long as another. The groups are based on `make_group` in test/large.py.

| Group | Command | Time |
|-|-|-|
| 300 companies, with 6 years and 30 purchases | `schedule` | 1 to 2 s |
| The same, with five years filed | `schedule` | under 1 s |
| The same, with 3,000 entries that end on any day of the year | `schedule` | 30 to 45 s, in 1.7 GB |
| 1,000 companies, with 10 years and 100 purchases | `schedule` | 45 to 50 s, in 1.5 GB |
| 1,000 companies that were each bought on a different day | `pairs` | about 35 s |
| 80 companies with 30 purchases, where two sisters hold a few percent of each | `schedule` | under 1 s |
| 300 such companies | `schedule` | 1 to 2 s |

Three things make a group slow:
- Every date in an entry cuts the calendar for the whole group.
- The whole group is traced again for each day on which a holding changes. `schedule` only does that from its first loss or period to its last, but `pairs` does it for all of time.
- A stake that's exactly at the threshold, or a hair from it, can need its ring of cross-holdings solved in exact fractions, for that owner and each day on which a holding changes. That took under a second each time for 80 companies, and from 1 to 6 seconds for 300, depending on the ring's shape. `stakes` also does it for a stake that a ring brings to a round figure, such as 100%, and for many stakes if a ring holds nearly all of itself.

## What's proved, what's checked and what's tested

SPEC.md gives three rules:
1. **No unit of loss is used twice, and no company's taxable profit goes below zero.** This is checked on every call.
2. **Relief is limited to the overlapping days when both companies met the ownership threshold.** This is checked on every call too.
3. **Used, expired and carried losses equal the starting losses exactly.** This is proved.

The code that chooses the relief isn't proved. Its choices and the filed relief are checked, and the program panics if a check fails. It's proved that a report which passes those checks keeps the first two rules.

Most of the claims are on `Report.of` in src/report.stet, and compare every report that's returned with the group that was supplied. The proofs and the checks rely on two jobs that are only tested:
- One is **working out who qualified on a day,** from that day's holdings and the threshold.
- The other is **reading the `filed` list,** to find each entry's loss and profit, and what it leaves of their days. Below, filed relief means what was found there.

If two of a company's losses brought forward have the same dates, the proofs about transfers and own use don't tell which one a row took.

### Proved

- A group is only accepted if no holding is listed twice.
- There's one row for each loss and each profit that was supplied, with its company, dates and amount.
- Each loss's used, expired and carried amounts add up to it exactly, and none is below zero.
- A loss's expiry date is the one that the rules give. What's left has expired exactly when its company's periods reach that date, or any company's period begins after it.
- No loss is shown as carried, or has `carried_parts`, if it expired before the group's latest period began.
- A loss's `carried_parts` add up to what's carried, lie within its period and keep its expiry date.
- Transfers and own use add up to what's used of each loss, and to the relief of each profit.
- Each row's tax saved and compensation follow from its amount, its profit's rate and the group's terms. Nobody pays more than the loss that they were given, or pays for their own.
- What one company pays another is the compensation for the losses that it got from it. The total tax saved is that of the rows.
- Filed relief keeps its amount, loss, profit and days in the schedule. A row's `filed` is between zero and its amount.
- What's due is the compensation, less the price of the filed parts. Working that out is proved, and copying it into the report is only tested.
- Spreading an amount over days loses no cent, and each share is less than a cent from exact.

### Checked on every call

A report that passes the checks is proved to keep these rules, for filed and new relief together:
- No unit of loss is used twice.
- No taxable profit goes below zero, and no relief goes over the cap that the rules give. A profit that's taxed at 0% gets none, and a closed one only what's filed.
- No new relief takes a period's taxable profit below its `keep_taxable`. Filed relief can.
- On every day in a row's `days_relieved`, both companies had a period and qualified with each other, and the loss had begun to arise and hadn't expired.
- After its period, a loss only goes where `carried_losses` allows. Under `same_group`, what's proved of a row is that the two qualified on at least one day when the loss arose.
- A row lists no day twice, and its amount is no more than the profit of those days. If they're all in the loss's own period, it's no more than the loss of those days either. In a group with filed entries, it may be 0.06 more for each run of its days.

Three finer rules are checked as each piece of relief is assigned. They aren't proved of the report, which doesn't split a row by day:
- All the new relief together takes no more than the loss or the profit of the days that it uses, less what's filed for them.
- Until its period ends, a loss only relieves profit of the days on which it arose.
- Under `same_group`, a carried loss comes only from the days when both companies qualified. So a buyer gets none from before it bought.

### Only tested

A report that gave no relief, or a program that refused every group, would meet all of the claims above. So drawn groups of four companies are compared with an independent model, in src/model/. They have cross-holdings, caps with allowances, profit that's kept taxable, losses that last whole years, and amounts with odd cents.

These are tested, against that model or in other ways:
- One day's stakes are traced correctly, and compared exactly with the threshold. src/ownership.tests compares the answers from bounds with exact fractions, and test/cross_holdings.py checks and times rings of 80 companies.
- Valid groups are accepted and others refused, and the checks above never fail.
- No other assignment saves more tax or lets less expire, and losses and profits go in the order in NOTES.md. With odd cents, the schedule is exactly the best for the rounded shares, and misses the best for exact shares by no more than was rounded off. The rule on rounding in NOTES.md says how much that can be.
- `keep_taxable` gives up no more tax saving than it has to, and changing it never has a filed entry refused.
- The order of the input's lists changes no amount, day, payment or carried part, and ties go by name once own use is settled, at no cost in tax.
- Own use can't replace even a cent of a new transfer that it ties with. src/assign.tests tries each such change to drawn groups.
- Nothing is transferred if the companies' own losses do as well, where they all have the same periods and rates. Otherwise a loss may go to a partner just because its period ends sooner.
- Entries are accepted and refused as above. Filed and new relief together keep within the cents allowed on every run of days, and the schedule is the best for what the entries leave.
- What `filing` lists is accepted and kept, as periods are added and unrelated companies come and go. With the same group, it leaves nothing new or due. src/refiling.tests files drawn groups period by period.
- The periods that make up a year share exactly one allowance, less rounding. The proof is of each period's cap by itself.
- `carried_parts` keep who may use them. src/carrying.tests files drawn groups in two runs, which may not use more than one run could.
- All of one loss's relief of one profit is in one row, so that its tax saved and compensation are only rounded once.
- JSON is read and written correctly, the tables and the `pairs` and `stakes` commands are right, and another project can add the library.
