# Sharing tax losses within groups

A Stet library, and a small command, that assigns group companies' tax losses to each other's profits. It traces indirect ownership, finds the days when each pair of companies qualified, and uses the losses so as to save the most tax and let the least expire. It gives a schedule of transfers, the compensation between the companies, and the losses left over.

## Running it

    stet build
    tmp/main schedule demo/group.json                # prints what's in demo/schedule.txt
    tmp/main pairs demo/group.json                   # the days when each pair qualified
    tmp/main stakes demo/group.json --on 2025-12-31  # direct and indirect ownership

Each takes `--json`, and `-` for standard input. The exit code is 1 for a group that's refused, 2 for a wrong option or a file that can't be read, and 3 if output was lost.

## How relief works

- Two companies qualify on a day if one's stake in the other meets the threshold, or a third company's stakes in both do.
- Each profit and loss is spread evenly over the days of its period. During that period, a day's loss can only relieve the same day's profit.
- What's left after the period can relieve later profits, the company's own or a partner's, until it expires.
- Both companies need an accounting period on the day that's relieved. So give a dormant company periods with a result of 0, or its losses won't be used.

NOTES.md has the finer rules, and the open questions.

## The input

demo/group.json is an example. Dates include both ends, amounts are in one currency with up to two decimal places, and percentages have up to six.

| Field | What it holds |
|-|-|
| `companies` | Each has a `name`, and may have `periods` and `brought_forward`. List every owner here too. |
| … `periods` | `from`, `to`, `result` (below zero for a loss) and `tax_rate` in percent |
| … `brought_forward` | Losses from before the first period: `from` and `to` for when each arose, its `amount`, and `expires` to override the rules. The JSON schedule's `carried_parts` have this form, for next year's run. |
| `holdings` | `owner`, `company`, `percent`, `from`, and `to` unless it's still held. They should go back as far as the losses do. |
| `rules.ownership` | `{"at_least": 75}` or `{"more_than": 50}`. It's the only rule that's required. |
| `rules.carry_forward_years` | How long a loss lasts after its period ends. By default it never expires. |
| `rules.carried_losses` | Who else may use a loss after its period: `"same_group"` (the default: those that also qualified when it arose), `"any_group"` or `"not_shared"` |
| `rules.profit_cap` | `{"yearly_allowance": 100000, "percent": 50}` limits a company's relief to the allowance and 50% of its other profit. By default there's no cap. |
| `rules.compensation` | What a company pays for a loss: `"tax_saved"` (the default), or `{"percent_of_loss": 20}` |

## Using the library

From a file in src/:

```stet
import io
import ./group { Group }
import ./report { Report }

fn main() {
  outcome = Report.of(Group.from_json(io.read_stdin()))
  for row in outcome.transfers {
    Console.print("{row.loss_company} gives {row.amount} to {row.profit_company}")
  }
}
```

A `Group` is plain data, which you can also build in code. `workings.qualifying_pairs` and `workings.stakes_on` give the other two answers. The library uses no ports. Its steps, in order, are the modules group, ownership, membership, accounts, assign (which uses flow, and fills a ledger), schedule, settlement and report.

A generated group of 300 companies, with 6 years and 30 purchases, takes under a second. One of 1,000, with 10 years and 100 purchases, takes about 30 seconds and 1.4 GB.

## What's proved, and what's tested

**Proved,** for every call that returns:
- The report's used, expired and carried losses add up exactly to the losses that were supplied, and each loss in a schedule adds up by itself.
- Spreading an amount over days loses no cent, and each share is less than a cent from exact.
- Each payment is the sum of the compensation for its transfers, and no transfer costs more than the loss that it moves.

**Checked on every call.** The optimizer isn't proved. Each amount that it proposes goes through a ledger, and the program panics if that refuses one. It's proved that what gets through keeps these rules:
- No unit of loss is used twice.
- No taxable profit goes below zero, and no relief goes over the cap that was worked out.
- Relief falls only on days when both companies had a period and were found to qualify, and is no more than the loss and the profit of its days.
- No loss is used before it began to arise, or after the expiry date that was worked out.

**Only tested:**
- Tracing ownership, and finding the days when companies qualified.
- Working out expiry dates, caps and tax saved, whether a remainder is expired or carried, and its `carried_parts`.
- That the ledger never has to refuse, and that no other assignment saves more tax or lets less expire. Generated groups are compared with a day-by-day model, in src/model.tests.
- Reading the input, copying its profits and periods into the accounts, and putting names, days and amounts into the report's rows and tables.
