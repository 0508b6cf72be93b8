// These tests run the real main on a simulated machine.
import server/scenarios { CommandResult, run_command, start_command }

const example: Str = embed "../../examples/detector.json"
const example_report: Str = embed "../../examples/detector.txt"
const example_settlement: Str = embed "../../examples/settlement.json"
const readme: Str = embed "../../README.md"

fn with_tool(scene: fn()) {
  scenarios.run(main, autostart: false, files: [("in", example)], scene)
}

test "the example settles, from a file or from standard input" with scenarios {
  with_tool(() => {
    output = run_command("in --on 2027-01-06 --json").stdout
    expect run_command("--on 2027-01-06 --json", input: example) == CommandResult { stdout: output }

    settled = json.decode_strict<shares.Settlement>(output)
    expect settled.accounts.map(account => Int(account.obligation))
      == [4_255_000, 2_750_000, 1_230_000, 1_700_000]
    expect settled.unfunded == 65_000
  })
}

test "without --json, it prints tables" with scenarios {
  with_tool(() => {
    expect run_command("in --on 2027-01-06") == CommandResult { stdout: example_report }
  })
}

test "README.md shows the tables as they're printed" { expect readme.contains(example_report) }

// Other programs read these names, and decoding with the same types wouldn't notice a new one.
test "the JSON keeps its field names and layout" with scenarios {
  with_tool(() => {
    expect run_command("in --on 2027-01-06 --json") == CommandResult { stdout: example_settlement }
  })
}

test "the JSON keeps the field names of a missing assessment" with scenarios {
  with_tool(() => {
    input = example.replace(`{"date": "2026-11-01", "percent": 40}`, "")
    output = run_command("--on 2027-01-06 --json", input: input).stdout.words().list().join("")
    expect output.ends_with(
      `"unassessed":[{"piece":"Magnet","milestone":"cryostat","builder":"Coimbra","date":"2026-11-01"}],"overdue":[]}`
    )
  })
}

test "the JSON keeps the field names of an overdue milestone" with scenarios {
  with_tool(() => {
    output = run_command("in --on 2028-04-01 --json").stdout.words().list().join("")
    expect output.ends_with(
      `"overdue":[{"piece":"Magnet","milestone":"cryostat","builder":"Bologna","due":"2028-03-31","francs":360000}]}`
    )
  })
}

test "a saved settlement may leave out assessed credit, fees, and what's missing or overdue" {
  saved = `
    {
      "on": "2025-01-01", "budget": 5, "unfunded": 0,
      "equipment": [{"name": "Coil", "value": 0, "parts": []}],
      "accounts": [{
        "member": "A", "share": 5, "cap": 0, "obligation": 5, "cash_owed": 0, "surplus": 0,
        "contribution": {"delivered": 0, "promised": 0, "paid": 5}
      }]
    }
    `
  settled = json.decode_strict<shares.Settlement>(saved)
  expect settled.accounts[0].contribution.assessed == 0 and settled.unassessed.is_empty()
  expect settled.accounts[0].contribution.fees == 0 and settled.equipment[0].fees.is_empty()
  expect settled.overdue.is_empty()
}

test "a saved settlement may leave out a leaver's arrears, and the fee that was agreed" {
  saved = `
    {
      "on": "2025-05-01", "budget": 5, "unfunded": 3,
      "equipment": [{
        "name": "Coil", "value": 1, "parts": [],
        "fees": [{"date": "2025-03-01", "old_builder": "A", "new_builder": "B", "francs": 1}]
      }],
      "accounts": [{
        "member": "A", "share": 5, "cap": 0, "obligation": 2, "cash_owed": 0, "surplus": 0,
        "departure": {"last_day": "2025-05-26", "obligation_at_notice": 5, "notice_charge": 2},
        "contribution": {"delivered": 0, "promised": 0, "paid": 2}
      }]
    }
    `
  settled = json.decode_strict<shares.Settlement>(saved)
  expect settled.accounts[0].departure?.arrears_at_notice == 0
  expect settled.equipment[0].fees.map(fee => (fee.agreed, fee.francs)) == [(0, 1)]
}

// Runs the example with one mistake in it, and returns the message.
fn refusal(right: Str, wrong: Str) -> Text {
  result = run_command("--on 2027-01-06", input: example.replace(right, wrong))
  expect result.exit_code == 1 and result.stdout == ""
  result.stderr
}

test "a mistake in the agreement is named, and nothing is settled" with scenarios {
  with_tool(() => {
    expect refusal(`"to": "Bologna"`, `"to": "Bolonga"`)
      == "shares: Bolonga builds Magnet, but isn't a member\n"
    expect refusal("notice_given", "notice_gven").contains("notice_gven")
    expect refusal("10000000", each("-1", "10000000.5", "9223372036854775808")).contains("budget")
    expect refusal("2026-06-30", "2026-06-31").contains("members[2].notice_given")
    expect refusal(`"Zürich"`, `" "`).contains("can't be blank")
    expect refusal(`"authors": 40`, `"authors": 40.001`).contains("members[0].measures")
  })
}

test "a handover to a member that has left is refused from the day of the handover" with scenarios {
  with_tool(() => {
    input =
      example.replace(`"name": "Bologna",`, `"name": "Bologna", "notice_given": "2025-10-31",`)
    expect run_command("--on 2026-10-31", input: input).exit_code == 0
    expect run_command("--on 2026-11-01", input: input) == CommandResult {
      exit_code: 1,
      stderr: "shares: Magnet is reassigned to Bologna after it has left\n",
    }
  })
}

// Winding is delivered on 1 September, long after the day that's settled.
fn settle_coil(assessments: Str, reassignments: Str = "") -> CommandResult {
  agreement = `
    {
      "budget": 600, "start": "2025-01-01", "end": "2025-12-31", "notice_months": 1,
      "formula": [{"percent": 100, "by": "equal_parts"}],
      "calls": [{"due": "2025-12-31", "percent": 100}],
      "members": [
        {"name": "A", "cap": {"percent": 100}},
        {"name": "B", "cap": {"percent": 100}},
        {"name": "C", "cap": {"percent": 100}}
      ],
      "equipment": [{"name": "Coil", "value": 150, "builder": "A", "milestones": [{
        "name": "winding", "percent": 100, "due": "2025-10-31", "delivered": "2025-09-01",
        "assessments": [ASSESSMENTS]
      }], "reassignments": [REASSIGNMENTS]}]
    }
    `
  input = agreement.replace("ASSESSMENTS", assessments).replace("REASSIGNMENTS", reassignments)
  run_command("--on 2025-01-01", input: input)
}

test "a mistake in an assessment is refused, even before it counts" with scenarios {
  with_tool(() => {
    expect settle_coil(`{"date": "2025-09-01", "percent": 90}`).exit_code == 0
    expect settle_coil(`{"date": "2025-09-02", "percent": 90}`) == CommandResult {
      exit_code: 1,
      stderr: "shares: the milestone winding of Coil is assessed on 2025-09-02, after its delivery\n",
    }

    twice = `{"date": "2025-03-01", "percent": 40}, {"date": "2025-03-01", "percent": 50}`
    expect settle_coil(twice) == CommandResult {
      exit_code: 1,
      stderr: "shares: the milestone winding of Coil is assessed twice on 2025-03-01\n",
    }

    percent = each("100.01", "-0.01", "33.333")
    result = settle_coil(`{"date": "2025-03-01", "percent": N}`.replace("N", percent))
    expect result.exit_code == 1 and result.stdout == ""
    expect result.stderr.contains("equipment[0].milestones[0].assessments[0].percent")
  })
}

test "a restart fee must be whole francs, 0 or more, even before it counts" with scenarios {
  with_tool(() => {
    handover = `{"date": "2025-03-01", "to": "B", "restart_fee": N}`
    for fee in ["0", "20"] {
      expect settle_coil("", handover.replace("N", fee)).exit_code == 0
    }

    result = settle_coil("", handover.replace("N", each("-1", "0.5")))
    expect result.exit_code == 1 and result.stdout == ""
    expect result.stderr.contains("equipment[0].reassignments[0].restart_fee")
  })
}

test "a wrong command line or a missing file exits with 2" with scenarios {
  with_tool(() => {
    expect run_command("x --on 2027-01-06")
      == CommandResult { exit_code: 2, stderr: "shares: \"x\": no such file or folder\n" }
    expect run_command("in").exit_code == 2
    expect run_command("in --on 2027-02-30").exit_code == 2
    expect run_command("--help").stdout.contains("usage")
  })
}

test "a reader that goes away ends the tool with 141" with scenarios {
  with_tool(() => {
    process = start_command("in --on 2027-01-06")
    process.close_output()
    expect process.wait_for_exit(1m) == 141
  })
}
