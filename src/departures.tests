// The owner's worked examples of what a departing member owes.
import ./agreement { Agreement, Milestone, Payment, Piece }
import ./samples { day, obligations, payment, request }
import ./settlement { settle }
import ./worked { cash_only, coil, detector, obligations_on, settled_on }

// A, B and C have shares of 200. A's last day is 26 May, and its charge is 80.
fn a_leaves(payments: List<Payment>) -> Agreement {
  var agreement = cash_only()
  agreement.members[0].notice_given = day("2025-04-26")
  agreement.members[0].payments = payments
  agreement
}

// Returns everyone's obligation, and A's surplus.
fn outcome(agreement: Agreement, on: Str) -> (List<Int>, Int) {
  settled = settled_on(agreement, on)
  (obligations(settled), settled.accounts[0].surplus)
}

test "if everyone gives notice on one day, each owes its charge and the rest is unfunded" {
  var agreement = cash_only()
  on = day("2025-04-26")
  for edit member in agreement.members { member.notice_given = on }
  settled = settle(agreement, on)
  expect obligations(settled) == [80, 80, 80] and settled.unfunded == 360
  expect settled.accounts.all(account => account.request == request("2025-05-26", 80))
}

test "a gap's odd franc goes to the member that's listed first" {
  var agreement = cash_only()
  on = "2025-04-28"
  agreement.members[0].notice_given = day(on)
  expect obligations_on(agreement, on) == [81, 260, 259]

  agreement.members.swap(1, 2)
  expect settled_on(agreement, on).accounts.map(account => account.member) == ["A", "C", "B"]
  expect obligations_on(agreement, on) == [81, 260, 259]
}

test "a notice period can end on a leap day, which counts in the charge" {
  var agreement = Agreement { ..cash_only(), start: day("2024-01-01") }
  on = "2024-01-31"
  agreement.members[0].notice_given = day(on)
  expect settled_on(agreement, on).accounts[0].departure?.last_day == day("2024-02-29")
  expect obligations_on(agreement, on) == [16, 292, 292]
}

test "a final bill that's paid twice is a surplus, and repaying it moves no obligation" {
  // Without the cryostat's assessment and the restart fee, Coimbra has a final bill of 107,480.
  var agreement = detector()
  agreement.equipment[1].milestones[2].assessments.clear()
  agreement.equipment[1].reassignments[0].restart_fee = 0
  agreement.members[2].payments += [
    payment("2027-06-15", 107_480),
    payment("2027-06-22", 107_480),
    payment("2027-07-10", -107_480),
  ]

  overpaid = settle(agreement, day("2027-07-01"))
  coimbra = overpaid.accounts[2]
  expect coimbra.obligation == 1_147_480 and overpaid.unfunded == 147_520
  expect (coimbra.contribution.paid, coimbra.surplus) == (654_960, 107_480)
  expect coimbra.request is none

  repaid = settle(agreement, day("2027-07-31"))
  expect repaid.accounts[2].surplus == 0
  expect obligations(repaid) == obligations(overpaid) and repaid.unfunded == 147_520
}

test "a late delivery frees the cash that was paid in its place" {
  var agreement = a_leaves([payment("2025-05-26", 80)])
  milestone = Milestone {
    name: "all",
    percent: 100,
    due: day("2025-05-01"),
    delivered: day("2025-05-27"),
  }

  agreement.equipment = [
    Piece { name: "magnet", value: 100, builder: "A", milestones: [milestone] },
  ]
  expect outcome(agreement, "2025-05-26") == ([80, 260, 260], 0)
  expect outcome(agreement, "2025-05-27") == ([100, 250, 250], 80)
}

test "cash that's paid on the day of notice stays in, and cash that's paid a day later doesn't" {
  expect outcome(a_leaves([payment("2025-04-26", 150)]), "2025-06-01") == ([150, 225, 225], 0)
  expect outcome(a_leaves([payment("2025-04-27", 150)]), "2025-06-01") == ([80, 260, 260], 70)
}

test "a refund after notice lowers an obligation, and later cash can only restore it" {
  var agreement = a_leaves([payment("2025-04-26", 150), payment("2025-05-10", -30)])
  expect outcome(agreement, "2025-06-01") == ([120, 240, 240], 0)
  agreement.members[0].payments.push(payment("2025-05-20", 50))
  expect outcome(agreement, "2025-06-01") == ([150, 225, 225], 20)
}

test "a surplus that was repaid on a promise is asked for again when the promise lapses" {
  var agreement = coil([])
  agreement.equipment[0].value = 300
  agreement.members[0].payments = [payment("2025-02-01", -100)]
  on = "2025-04-26"
  agreement.members[0].notice_given = day(on)
  expect settled_on(agreement, "2025-01-31").accounts[0].surplus == 100
  expect obligations_on(agreement, on) == [80, 260, 260]
  expect settled_on(agreement, on).accounts[0].request == request("2025-05-26", 180)
}

test "an earlier leaver's overpayment doesn't move a later leaver's charge" {
  var agreement = a_leaves([payment("2025-09-01", 160)])
  agreement.members[1].notice_given = day("2025-07-07")
  expect outcome(agreement, "2025-08-31") == ([80, 156, 364], 0)
  expect outcome(agreement, "2025-09-01") == ([80, 156, 364], 80)
  later_leaver = settle(agreement, day(each("2025-08-31", "2025-09-01"))).accounts[1]
  expect later_leaver.departure?.obligation_at_notice == 260
}

test "an earlier leaver's late delivery lowers a later leaver's charge, even after it has left" {
  var agreement = coil([], delivered: day("2025-09-01"))
  agreement.members[0].notice_given = day("2025-01-31")
  agreement.members[1].notice_given = day("2025-04-26")
  undelivered = settle(agreement, day("2025-05-26"))
  expect obligations(undelivered) == [32, 113, 400] and undelivered.unfunded == 55
  expect obligations_on(agreement, "2025-09-01") == [150, 90, 360]
}
