// These tests run the real main on a simulated machine.
import tasks
import server/scenarios { CommandResult, run_command, start_command }
import ./builders { company, holds, usual_rules, year }
import ./money { Percentage }
import ./outcomes { outcome }

const demo: Str = embed "../demo/group.json"
const demo_schedule: Str = embed "../demo/schedule.txt"

fn with_tool(scene: fn()) {
  scenarios.run(main, autostart: false, files: [("group.json", demo)], scene)
}

test "the demo's schedule, from a file or from standard input" with scenarios {
  with_tool(() => {
    expect run_command("schedule group.json") == CommandResult { stdout: demo_schedule }
    expect run_command("schedule -", input: demo) == CommandResult { stdout: demo_schedule }
  })
}

test "the JSON output is the library's report" with scenarios {
  with_tool(() => {
    printed = run_command("schedule group.json --json").stdout
    expect json.decode_strict<Report>(printed) == Report.of(Group.from_json(demo))
  })
}

fn demo_with(entries: Str) -> Text {
  demo.replace(`"holdings":`, "\"filed\": {entries}, \"holdings\":")
}

test "the demo's filing is accepted again, and leaves nothing due" with scenarios {
  with_tool(() => {
    entries = run_command("filing group.json --json").stdout
    expect run_command("filing - --json", input: demo_with(entries))
      == CommandResult { stdout: entries }

    again =
      json.decode_strict<Report>(run_command("schedule - --json", input: demo_with(entries)).stdout)
    expect again.payments.map(row => "{row.amount} {row.due}")
      == ["35169.86 0.00", "3496.00 0.00", "14304.11 0.00"]
  })
}

const first_year: Str = embed "../demo/first_year.json"
const second_year: Str = embed "../demo/second_year.json"
const readme: Str = embed "../README.md"

test "README.md shows its first input, and the whole schedule for it" with scenarios {
  expect readme.contains("```json\n{first_year}```")
  with_tool(() => {
    printed = run_command("schedule -", input: first_year).stdout
    expect readme.contains("```text\n{printed}```")
  })
}

test "the two years in README.md are filed in turn" with scenarios {
  expected = """
    Relief to file
    From  Loss ended  Expires  Arose                     To  Days relieved                 Amount
    S     2025-12-31           2025-04-01 to 2025-12-31  P   2025-04-01 to 2025-12-31  275,000.00
    S     2025-12-31           2025-01-01 to 2025-03-31  P   2026-01-01 to 2026-03-31   90,000.00
    S     2026-12-31           2026-04-01 to 2026-12-31  P   2026-04-01 to 2026-12-31  275,000.00
    """

  with_tool(() => {
    listed = run_command("filing - --json", input: first_year).stdout
    expect json.decode_strict<List<group.FiledEntry>>(listed) == Group.from_json(second_year).filed
    expect run_command("schedule -", input: second_year).stdout.contains("160,000.00  91,250.00")
    expect run_command("filing -", input: second_year) == CommandResult { stdout: "{expected}\n" }
  })
}

test "a refused entry exits with 1, and is named by its place" with scenarios {
  entry = `{"loss_company": "Birch", "loss_period": {"from": "2025-01-01", "to": "2025-12-31"}, `
    + `"profit_company": "Alder", "days": {"from": "2025-02-01", "to": "2025-02-28"}, "amount": 1}`
  (before, after, message) = each(
    (`"amount": 1`, `"amount": 0`, `"filed[1].amount": must be more than 0`),
    ("2025-02-28", "2025-01-31", "\"filed[1]\": `days` ends before it begins"),
    ("2025-12-31", "2024-12-31", "\"filed[1]\": `loss_period` ends before it begins"),
    (
      `"days"`,
      `"arose": {"from": "2025-02-02", "to": "2025-02-01"}, "days"`,
      "\"filed[1]\": `arose` ends before it begins",
    ),
    (
      "Birch",
      "Damson",
      "filed[1]: Damson and Alder didn't qualify under the ownership threshold on 2025-02-01",
    ),
  )

  with_tool(() => {
    input = demo_with("[{entry}, {entry.replace(before, after)}]")
    for command in ["schedule -", "filing -"] {
      expect run_command(command, input)
        == CommandResult { exit_code: 1, stderr: "relief: {message}\n" }
    }
  })
}

// Birch's period has a loss, where the amount does nothing but still has to be one.
test "a `keep_taxable` that isn't an amount exits with 1, and is named by its place"
    with scenarios {
  (result, company) = each(("300000", 0), ("-146000", 1))
  (amount, fault) = each(
    ("-1", "must be at least 0"),
    ("0.001", "must have at most 2 digits after the point"),
    ("true", "must be a number"),
    ("null", "is null"),
    ("1e30", "is out of range"),
  )

  with_tool(() => {
    input = demo.replace("\"result\": {result}", "\"result\": {result}, \"keep_taxable\": {amount}")
    stderr = "relief: \"companies[{company}].periods[0].keep_taxable\": {fault}\n"
    for command in ["schedule -", "filing -"] {
      expect run_command(command, input) == CommandResult { exit_code: 1, stderr }
    }
  })
}

test "both commands follow `keep_taxable`" with scenarios {
  input = first_year.replace(`"result": 365000`, `"result": 365000, "keep_taxable": 100000.01`)
  with_tool(() => {
    printed = json.decode_strict<Report>(run_command("schedule - --json", input).stdout)
    expect printed.profits.map(row => "{row.profit} {row.taxable}") == ["365000.00 100000.01"]
    expect run_command("filing -", input).stdout.ends_with(" 264,999.99\n")
  })
}

test "the demo's qualifying pairs" with scenarios {
  expected = """
    Qualifying pairs
    Company  With    Days
    Alder    Birch   2015-01-01 to 9999-12-31
    Alder    Damson  2025-10-01 to 9999-12-31
    Birch    Cedar   2018-06-01 to 9999-12-31
    Birch    Damson  2025-10-01 to 9999-12-31
    """

  with_tool(() => {
    expect run_command("pairs group.json") == CommandResult { stdout: "{expected}\n" }
    expect json.decode_strict<List<workings.PairRow>>(
      run_command("pairs group.json --json").stdout
    ).size == 4
  })
}

test "the demo's stakes" with scenarios {
  expected = """
    Stakes
    Owner  Company  Threshold       Stake
    Alder  Birch    met        90.000000%
    Alder  Cedar    not met    72.000000%
    Birch  Cedar    met        80.000000%
    """

  with_tool(() => {
    expect run_command("stakes group.json --on 2025-09-30")
      == CommandResult { stdout: "{expected}\n" }
    expect run_command("stakes group.json --on 2014-12-31 --json")
      == CommandResult { stdout: "[]\n" }
  })
}

test "bad input exits with 1, and a missing file with 2" with scenarios {
  with_tool(() => {
    expect run_command("schedule -", input: demo.replace(`"name": "Cedar"`, `"name": "Birch"`))
      == CommandResult { exit_code: 1, stderr: "relief: Birch is listed twice\n" }
    expect run_command("schedule -", input: demo.replace(`"percent": 90`, `"percent": 190`))
      == CommandResult {
        exit_code: 1,
        stderr: "relief: \"holdings[0].percent\": must be 0 to 100\n",
      }

    expect run_command("schedule x")
      == CommandResult { exit_code: 2, stderr: "relief: \"x\": no such file or folder\n" }
  })
}

test "an empty group has an empty answer from every command" with scenarios {
  input = `{"rules": {"ownership": {"at_least": 75}}, "companies": [], "holdings": []}`
  empty_schedule = "Transfers: none\n\nOwn losses used: none\n\nCompensation: none\n\n"
    + "Profits: none\n\nLosses: none\n\nTax saved: 0.00\n"

  with_tool(() => {
    expect run_command("schedule -", input) == CommandResult { stdout: empty_schedule }
    expect run_command("filing -", input) == CommandResult { stdout: "Relief to file: none\n" }
    expect run_command("filing - --json", input) == CommandResult { stdout: "[]\n" }
    expect run_command("pairs -", input) == CommandResult { stdout: "Qualifying pairs: none\n" }
    expect run_command("stakes - --on 2025-01-01", input)
      == CommandResult { stdout: "Stakes: none\n" }
  })
}

test "names that differ only in case are different companies" with scenarios {
  input = Group {
    rules: usual_rules,
    companies: [
      company("P", [year(2025, 100_000)]),
      company("S", [year(2025, -40_000)]),
      company("s", [year(2025, -60_000)]),
    ],
    holdings: [holds("P", 100, "S", "2010-01-01")],
  }

  expect outcome([input]) == [
    "S 2025 gives P 2025 40000.00",
    "P pays S 10000.00",
    "s carries 60000.00 of 2025-01-01 to 2025-12-31",
    "P 2025 is taxed on 60000.00 of 100000.00",
  ]

  holdings = [holds("P", 100, "s", "2010-01-01")]
  misnamed = json.encode(Group { ..input, companies: input.companies[..2], holdings })
  stderr = "relief: a holding names s, which isn't one of the companies\n"
  with_tool(() => {
    expect run_command("schedule -", input: misnamed) == CommandResult { exit_code: 1, stderr }
  })
}

// P earns 100,000 and S loses as much. Each of P's holdings in S is a percentage and a year.
fn group_holding(lots: [(Int, Int)]) -> Text {
  companies = [company("P", [year(2025, 100_000)]), company("S", [year(2025, -100_000)])]
  holdings = lots.map(((percent, since)) => holds("P", Percentage(percent), "S", "{since}-01-01"))
  json.encode(Group { rules: usual_rules, companies, holdings })
}

test "every command refuses a holding that's listed twice, next to itself or not" with scenarios {
  inputs = [
    group_holding([(40, 2010), (40, 2010)]),
    group_holding([(40, 2010), (1, 2012), (40, 2010)]),
  ]
  stderr = "relief: P's holding in S from 2010-01-01 is listed twice\n"
  with_tool(() => {
    for input in inputs {
      for command in ["schedule -", "filing -", "pairs -", "stakes - --on 2025-01-01"] {
        expect run_command(command, input) == CommandResult { exit_code: 1, stderr }
      }
    }
  })
}

test "holdings that differ in their dates or percentages add up" {
  input = group_holding([(40, 2010), each((40, 2012), (35, 2010))])
  expect Report.of(Group.from_json(input)).transfers
      .map(row => "{row.loss_company} gives {row.amount}")
    == ["S gives 100000.00"]
}

test "damaged input is refused or answered, with no panic or hang" (position: u16, new_byte: u8?) {
  var input = copy demo.bytes
  index = Int(position) % input.size
  if new_byte is some(byte) { input[index] = byte } else { input.truncate(index) }
  tasks.isolated(limits: tasks.Limits { cpu: :total(5s), memory: 1 << 28 }, () => {
    _ = tables.of_report(Report.of(Group.from_json(input))) catch _ {}
  })
}

test "a reader that goes away ends the tool with 141" with scenarios {
  with_tool(() => {
    process = start_command("schedule group.json")
    process.close_output()
    expect process.wait_for_exit(1m) == 141
  })
}
