#!/bin/sh
# Uses the library as its users would, from a project of their own. It runs in an empty folder.
set -eu

library=$(cd "$(dirname "$0")/.." && pwd)
stet new caller tool empty
cd caller
stet add "$library" tax/relief

cat > src/main.stet <<'END'
import time { Date }
import tax/relief { Company, Group, Holding, Period, Report, Rules }

fn main() {
  (from, to) = (Date { year: 2025, month: 1, day: 1 }, Date { year: 2025, month: 12, day: 31 })
  group = Group {
    rules: Rules { ownership: :at_least(75) },
    companies: [
      Company { name: "P", periods: [Period { from, to, result: 900, tax_rate: 25 }] },
      Company { name: "S", periods: [Period { from, to, result: -400, tax_rate: 25 }] },
    ],
    holdings: [Holding { owner: "P", company: "S", percent: 80, from }],
  }

  Console.print("saved {Report.of(group).tax_saved}")
  filed = relief.entries_to_file(group)
  for row in Report.of(Group { ..group, filed }).transfers { Console.print("filed {row.filed}") }
  for row in relief.qualifying_pairs(group) { Console.print("{row.one} with {row.other}") }
  for row in relief.stakes_on(group, to) { Console.print("{row.owner} has {row.percent}") }

  var keeping = copy group
  keeping.companies[0].periods[0].keep_taxable = 600
  for row in Report.of(keeping).profits { Console.print("kept {row.taxable}") }

  pasted = Group { ..group, holdings: group.holdings + group.holdings }
  _ = Report.of(pasted) catch problem { Console.print("{problem}") }

  twins = `{"rules":{"ownership":{"at_least":75}},"companies":[{"name":"P"},{"name":"P"}],"holdings":[]}`
  _ = Report.of(Group.from_json(twins)) catch relief.Problem(problem) { Console.print("{problem}") }
}
END

stet run src/main.stet > out
diff - out <<'END'
saved 100.00
filed 400.00
P with S
P has 80.000000
kept 600.00
P's holding in S from 2025-01-01 is listed twice
P is listed twice
END
