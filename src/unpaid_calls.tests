// The owner's worked examples of members that give notice with calls unpaid.
import json
import ./agreement { Agreement, Call, Payment, Reassignment }
import ./cash { Request }
import ./samples { assessment, day }
import ./settlement { settle }
import ./worked { coil, obligations, settled_on }

const detector: Str = embed "../examples/detector.json"

// A member that gives notice on this day leaves on 26 May, with a charge of 80.
const notice = "2025-04-26"

fn payment(date: Str, francs: Int) -> Payment { Payment { date: day(date), francs } }

fn arrears(agreement: Agreement, on: Str) -> List<Int> {
  departures = settle(agreement, day(on)).accounts.filter_map(account => account.departure)
  departures.map(departure => Int(departure.arrears_at_notice))
}

// A, B and C have shares of 200, all in cash and all due on 31 January.
fn all_called() -> Agreement {
  Agreement { ..coil([]), calls: [Call { due: day("2025-01-31"), percent: 100 }], equipment: [] }
}

test "a member that ignored its call owes as much on leaving as one that paid it" {
  var agreement = all_called()
  agreement.members[1].payments = [payment("2025-01-31", 200)]
  for i in [0, 1] { agreement.members[i].notice_given = day(notice) }
  expect obligations(agreement, notice) == [200, 200, 200]
    and arrears(agreement, notice) == [200, 0]
  expect settled_on(agreement, notice).accounts[0].request
    == Request { due: day(notice), francs: 200 }

  on = "2025-05-01"
  agreement.members[0].payments = [payment(on, 200)]
  expect obligations(agreement, on) == [200, 200, 200] and arrears(agreement, on) == [200, 0]
  paid_up = settled_on(agreement, on).accounts[0]
  expect (paid_up.cash_owed, paid_up.surplus) == (0, 0) and paid_up.request is none
}

test "what's unpaid of a call stays owed, unless the call is on the day of notice" {
  var agreement = all_called()
  agreement.calls = [
    Call { due: day("2025-01-31"), percent: 75 },
    Call { due: day("2025-12-31"), percent: 25 },
  ]
  agreement.members[0].payments = [payment("2025-01-31", 100)]
  agreement.members[0].notice_given = day(notice)
  on = "2025-05-01"
  expect obligations(agreement, on) == [150, 225, 225] and arrears(agreement, on) == [50]
  expect settled_on(agreement, on).accounts[0].request
    == Request { due: day("2025-05-26"), francs: 50 }

  agreement.calls[0].due = day(notice)
  expect obligations(agreement, on) == [100, 250, 250] and arrears(agreement, on) == [0]
}

test "a piece's whole value comes off the cash called from each builder that has held it" {
  var agreement = coil([assessment("2025-03-01", 40)], passes: [("2025-03-01", "B")])
  agreement.calls = all_called().calls
  on = "2025-05-01"
  agreement.members[0].notice_given = day(notice)
  expect obligations(agreement, on) == [110, 245, 245] and arrears(agreement, on) == [50]

  agreement.members[0].notice_given = none
  agreement.members[1].notice_given = day(notice)
  expect obligations(agreement, on) == [260, 80, 260] and arrears(agreement, on) == [50]
}

test "Coimbra's obligation is the same if it misses its second call" {
  var agreement = json.decode_strict<Agreement>(detector)
  on = day("2027-01-06")
  expect arrears(agreement, "2027-01-06") == [0]

  agreement.members[2].payments.retain(paid => paid.date != day("2026-03-30"))
  expect arrears(agreement, "2027-01-06") == [220_000]
  settled = settle(agreement, on)
  expect settled.accounts[2].obligation == 1_230_000 and settled.unfunded == 65_000
  expect settled.accounts[2].request == Request { due: day("2027-03-31"), francs: 66_000 }
}

test "a piece counts once if it comes back, and only if it was held by the day of notice" {
  var agreement = coil([], passes: [("2025-02-01", "B"), ("2025-03-01", "A"), (notice, "C")])
  agreement.calls = all_called().calls
  for edit member in agreement.members { member.notice_given = day(notice) }
  expect arrears(agreement, "2025-05-01") == [50, 50, 50]
  agreement.equipment[0].reassignments[2].date = day("2025-04-27")
  expect arrears(agreement, "2025-05-01") == [50, 50, 200]
}

test "a refund before notice adds to the arrears, unless no cash was called" {
  var agreement = coil([])
  agreement.calls = all_called().calls
  agreement.members[0].notice_given = day(notice)
  agreement.members[0].payments = [payment("2025-02-01", -30)]
  expect arrears(agreement, notice) == [80]
  agreement.equipment[0].value = each(200, 300)
  expect arrears(agreement, notice) == [0]
}

test "a leaver with arrears that's refunded after notice is billed again once it pays" {
  var agreement = all_called()
  agreement.members[0].notice_given = day(notice)
  agreement.members[0].payments = [payment("2025-01-31", 100), payment("2025-05-01", -50)]
  on = "2025-06-01"
  for (obligation, bill) in [(150, 100), (200, 50)] {
    account = settled_on(agreement, on).accounts[0]
    expect account.obligation == obligation and account.request?.francs == bill
    agreement.members[0].payments.push(payment(on, bill))
  }

  expect obligations(agreement, on) == [200, 200, 200]
  expect settled_on(agreement, on).accounts[0].request is none
}

test "arrears and a piece that's taken over after notice can together pass 64 bits" {
  most = Int.max_value()
  var agreement = Agreement { ..coil([]), budget: most, calls: all_called().calls }
  agreement.members[1].notice_given = day(notice)
  agreement.equipment[0].value = most
  agreement.equipment[0].milestones[0].due = day("2025-05-20")
  agreement.equipment[0].reassignments = [Reassignment { date: day("2025-05-01"), to: "B" }]
  expect obligations(agreement, "2025-05-01")[1] == most / 3
  expect arrears(agreement, "2025-05-01") == [most / 3]
}

test "settling on a call's own day shows who hasn't paid it" {
  var agreement = all_called()
  on = "2025-01-31"
  agreement.calls = [Call { due: day(on), percent: 50 }, Call { due: day(notice), percent: 50 }]
  agreement.members[0].payments = [payment(on, 100)]
  agreement.members[1].payments = [payment(on, 70)]
  expect settled_on(agreement, on).accounts.map(account => account.request)
    == [none, Request { due: day(on), francs: 30 }, Request { due: day(on), francs: 100 }]
}
