// The owner's worked examples of members that give notice with calls unpaid.
import json
import ./agreement { Agreement, Call, Payment }
import ./cash { Request }
import ./samples { assessment, day }
import ./settlement { settle }
import ./worked { coil, obligations, settled_on }

const detector: Str = embed "../examples/detector.json"

// A member that gives notice on this day leaves on 26 May, with a charge of 80.
const notice = "2025-04-26"

fn payment(date: Str, francs: Int) -> Payment { Payment { date: day(date), francs } }

// A, B and C have shares of 200, all in cash and all due on 31 January.
fn all_called() -> Agreement {
  Agreement { ..coil([]), calls: [Call { due: day("2025-01-31"), percent: 100 }], equipment: [] }
}

test "a member that ignored its call owes as much on leaving as one that paid it" {
  var agreement = all_called()
  agreement.members[1].payments = [payment("2025-01-31", 200)]
  for i in [0, 1] { agreement.members[i].notice_given = day(notice) }
  expect obligations(agreement, notice) == [200, 200, 200]
  expect settled_on(agreement, notice).accounts[0].request
    == Request { due: day(notice), francs: 200 }

  on = "2025-05-01"
  agreement.members[0].payments = [payment(on, 200)]
  expect obligations(agreement, on) == [200, 200, 200]
  paid_up = settled_on(agreement, on).accounts[0]
  expect (paid_up.cash_owed, paid_up.surplus) == (0, 0) and paid_up.request is none
}

test "what's unpaid of a call stays owed, unless the call is on the day of notice" {
  var agreement = all_called()
  agreement.calls = [
    Call { due: day("2025-01-31"), percent: 75 },
    Call { due: day("2025-12-31"), percent: 25 },
  ]
  agreement.members[0].payments = [payment("2025-01-31", 100)]
  agreement.members[0].notice_given = day(notice)
  on = "2025-05-01"
  expect obligations(agreement, on) == [150, 225, 225]
  expect settled_on(agreement, on).accounts[0].request
    == Request { due: day("2025-05-26"), francs: 50 }

  agreement.calls[0].due = day(notice)
  expect obligations(agreement, on) == [100, 250, 250]
}

test "a piece's whole value comes off the cash called from each builder that has held it" {
  var agreement = coil([assessment("2025-03-01", 40)], passes: [("2025-03-01", "B")])
  agreement.calls = all_called().calls
  on = "2025-05-01"
  agreement.members[0].notice_given = day(notice)
  expect obligations(agreement, on) == [110, 245, 245]

  agreement.members[0].notice_given = none
  agreement.members[1].notice_given = day(notice)
  expect obligations(agreement, on) == [260, 80, 260]
}

test "Coimbra's obligation is the same if it misses its second call" {
  var agreement = json.decode_strict<Agreement>(detector)
  on = day("2027-01-06")
  agreement.members[2].payments.retain(paid => paid.date != day("2026-03-30"))
  settled = settle(agreement, on)
  expect settled.accounts[2].obligation == 1_230_000 and settled.unfunded == 65_000
  expect settled.accounts[2].request == Request { due: day("2027-03-31"), francs: 66_000 }
}
