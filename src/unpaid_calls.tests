// The owner's worked examples of members that give notice with calls unpaid.
import ./agreement { Agreement, Call, Payment, Reassignment }
import ./samples { assessment, day, payment, request }
import ./settlement { Account, settle }
import ./worked { cash_only, coil, detector, obligations_on, settled_on }

// A member that gives notice on this day leaves on 26 May, with a charge of 80.
const notice = "2025-04-26"

fn arrears(agreement: Agreement, on: Str) -> List<Int> {
  departures = settle(agreement, day(on)).accounts.filter_map(account => account.departure)
  departures.map(departure => Int(departure.arrears_at_notice))
}

// A, B and C have shares of 200, all in cash and all due on 31 January.
fn all_called() -> Agreement {
  Agreement { ..cash_only(), calls: [Call { due: day("2025-01-31"), percent: 100 }] }
}

test "a member that ignored its call owes as much on leaving as one that paid it" {
  var agreement = all_called()
  agreement.members[1].payments = [payment("2025-01-31", 200)]
  for i in [0, 1] { agreement.members[i].notice_given = day(notice) }
  expect obligations_on(agreement, notice) == [200, 200, 200]
    and arrears(agreement, notice) == [200, 0]
  expect settled_on(agreement, notice).accounts[0].request == request(notice, 200)

  on = "2025-05-01"
  agreement.members[0].payments = [payment(on, 200)]
  expect obligations_on(agreement, on) == [200, 200, 200] and arrears(agreement, on) == [200, 0]
  paid_up = settled_on(agreement, on).accounts[0]
  expect (paid_up.cash_owed, paid_up.surplus) == (0, 0) and paid_up.request is none
}

test "what's unpaid of a call stays owed, unless the call is on the day of notice" {
  var agreement = all_called()
  agreement.calls = [
    Call { due: day("2025-01-31"), percent: 75 },
    Call { due: day("2025-12-31"), percent: 25 },
  ]
  agreement.members[0].payments = [payment("2025-01-31", 100)]
  agreement.members[0].notice_given = day(notice)
  on = "2025-05-01"
  expect obligations_on(agreement, on) == [150, 225, 225] and arrears(agreement, on) == [50]
  expect settled_on(agreement, on).accounts[0].request == request("2025-05-26", 50)

  agreement.calls[0].due = day(notice)
  expect obligations_on(agreement, on) == [100, 250, 250] and arrears(agreement, on) == [0]
}

test "a piece's whole value comes off the cash called from each builder that has held it" {
  var agreement = coil([assessment("2025-03-01", 40)], passes: [("2025-03-01", "B")])
  agreement.calls = all_called().calls
  on = "2025-05-01"
  agreement.members[0].notice_given = day(notice)
  expect obligations_on(agreement, on) == [110, 245, 245] and arrears(agreement, on) == [50]

  agreement.members[0].notice_given = none
  agreement.members[1].notice_given = day(notice)
  expect obligations_on(agreement, on) == [260, 80, 260] and arrears(agreement, on) == [50]
}

test "Coimbra's obligation is the same if it misses its second call" {
  var agreement = detector()
  on = day("2027-01-06")
  expect arrears(agreement, "2027-01-06") == [0]

  agreement.members[2].payments.retain(paid => paid.date != day("2026-03-30"))
  expect arrears(agreement, "2027-01-06") == [220_000]
  settled = settle(agreement, on)
  expect settled.accounts[2].obligation == 1_230_000 and settled.unfunded == 65_000
  expect settled.accounts[2].request == request("2027-03-31", 66_000)
}

test "a piece counts once if it comes back, and only if it was held by the day of notice" {
  var agreement = coil([], passes: [("2025-02-01", "B"), ("2025-03-01", "A"), (notice, "C")])
  agreement.calls = all_called().calls
  for edit member in agreement.members { member.notice_given = day(notice) }
  expect arrears(agreement, "2025-05-01") == [50, 50, 50]
  agreement.equipment[0].reassignments[2].date = day("2025-04-27")
  expect arrears(agreement, "2025-05-01") == [50, 50, 200]
}

test "a refund before notice adds to the arrears, unless no cash was called" {
  var agreement = coil([])
  agreement.calls = all_called().calls
  agreement.members[0].notice_given = day(notice)
  agreement.members[0].payments = [payment("2025-02-01", -30)]
  expect arrears(agreement, notice) == [80]
  agreement.equipment[0].value = each(200, 300)
  expect arrears(agreement, notice) == [0]
}

test "arrears and a piece that's taken over after notice can together pass 64 bits" {
  most = Int.max_value()
  var agreement = Agreement { ..coil([]), budget: most, calls: all_called().calls }
  agreement.members[1].notice_given = day(notice)
  agreement.equipment[0].value = most
  agreement.equipment[0].milestones[0].due = day("2025-05-20")
  agreement.equipment[0].reassignments = [Reassignment { date: day("2025-05-01"), to: "B" }]
  expect obligations_on(agreement, "2025-05-01")[1] == most / 3
  expect arrears(agreement, "2025-05-01") == [most / 3]
}

// Coimbra is 25 short of its second call, pays that on this day, and is refunded 50,000.
fn coimbra_paying_on(date: Str) -> Agreement {
  var agreement = detector()
  agreement.members[2].payments[1] = payment("2026-03-30", 219_975)
  agreement.members[2].payments += [payment("2026-12-01", -50_000), payment(date, 25)]
  expect arrears(agreement, "2027-01-06") == [25]
  agreement
}

fn is_square(account: Account) -> Bool {
  account.cash_owed == 0 and account.surplus == 0 and account.request is none
}

test "Coimbra isn't billed again for arrears that it paid before a refund" {
  settled = settle(coimbra_paying_on("2026-07-15"), day("2027-01-06"))
  expect settled.accounts[2].obligation == 1_180_000 and is_square(settled.accounts[2])
  expect settled.unfunded == 115_000
}

test "Coimbra settles with one final bill if it pays its arrears after a refund" {
  agreement = coimbra_paying_on("2027-06-30")
  billed = settle(agreement, day("2027-01-06")).accounts[2]
  expect billed.request == request("2027-06-30", 25)
  paid_up = settle(agreement, day("2027-06-30")).accounts[2]
  expect (billed.obligation, paid_up.obligation) == (1_180_000, 1_180_000) and is_square(paid_up)
}

// A pays 100 of its 200 on the day of the call, and gives notice. These are its other payments.
fn half_paid(others: List<Payment>) -> Agreement {
  var agreement = all_called()
  agreement.members[0].notice_given = day(notice)
  agreement.members[0].payments = [payment("2025-01-31", 100)] + others
  agreement
}

// Returns the and A's request and surplus.
fn outcome(agreement: Agreement, on: Str) -> (List<Int>, Int?, Int) {
  leaver = settled_on(agreement, on).accounts[0]
  expect leaver.cash_owed == (leaver.request?.francs else 0)
  (obligations_on(agreement, on), leaver.request.map(asked => Int(asked.francs)), leaver.surplus)
}

test "a payment goes to the arrears first, and only what's beyond them undoes a refund" {
  (francs, expected) = each(
    (40, ([150, 225, 225], some(60), 0)),
    (100, ([150, 225, 225], none, 0)),
    (130, ([180, 210, 210], none, 0)),
    (170, ([200, 200, 200], none, 20)),
  )

  agreement = half_paid([payment("2025-05-01", -50), payment("2025-06-01", francs)])
  expect arrears(agreement, "2025-06-01") == [100]
  expect outcome(agreement, "2025-05-31") == ([150, 225, 225], 100, 0)
  expect outcome(agreement, "2025-06-01") == expected
}

test "payments on either side of a refund add up toward the arrears" {
  agreement =
    half_paid([payment("2025-05-01", 60), payment("2025-05-10", -50), payment("2025-06-01", 70)])
  expect outcome(agreement, "2025-05-01") == ([200, 200, 200], 40, 0)
  expect outcome(agreement, "2025-05-10") == ([150, 225, 225], 40, 0)
  expect outcome(agreement, "2025-06-01") == ([180, 210, 210], none, 0)
}

test "a leaver that's refunded to below its charge settles with one bill" {
  agreement = half_paid([payment("2025-05-01", -150), payment("2025-06-01", 130)])
  expect outcome(agreement, "2025-05-31") == ([80, 260, 260], 130, 0)
  expect outcome(agreement, "2025-06-01") == ([80, 260, 260], none, 0)
}

test "refunding what was paid beyond the arrears lowers no obligation" {
  agreement = half_paid([payment("2025-05-01", 200), payment("2025-05-10", -100)])
  expect outcome(agreement, "2025-05-01") == ([200, 200, 200], none, 100)
  expect outcome(agreement, "2025-05-10") == ([200, 200, 200], none, 0)
}

test "a payment and a refund on one day don't cancel out, in either order" {
  francs = each(100, -100)
  agreement = half_paid([payment("2025-05-01", francs), payment("2025-05-01", -francs)])
  expect outcome(agreement, "2025-05-01") == ([100, 250, 250], none, 0)
}

test "a payment on the day of notice lowers the arrears, and doesn't count toward them again" {
  agreement = half_paid([payment(notice, 40), payment("2025-05-01", -50)])
  expect arrears(agreement, "2025-06-01") == [60]
  expect outcome(agreement, "2025-06-01") == ([150, 225, 225], 60, 0)
}
