import ./agreement { Payment, Reassignment }
import ./samples { day, magnet, obligations, three_members }

// C's notice ends on 26 May, which is day 146 of 365, so it's charged 40 percent of its 200.
fn with_withdrawal() -> Agreement {
  var agreement = Agreement { ..three_members(), equipment: [magnet()] }
  agreement.members[2].notice_given = day("2027-02-26")
  agreement
}

test "a withdrawal changes nothing until notice is given" {
  before = settle(with_withdrawal(), day("2027-02-25"))
  expect obligations(before) == [500, 300, 200] and before.unfunded == 0
  expect before.accounts[2].departure is none
  expect before.accounts[2].contribution == Contribution { delivered: 20, promised: 80, paid: 0 }
}

test "a departing member pays for its notice, and the others take what their caps allow" {
  after = settle(with_withdrawal(), day("2027-02-26"))
  expect obligations(after) == [550, 330, 80] and after.unfunded == 40
  expect after.accounts[2].departure == Departure {
    last_day: day("2027-05-26"),
    obligation_at_notice: 200,
    notice_charge: 80,
    arrears_at_notice: 25,
  }

  expect after.accounts[2].contribution == Contribution { delivered: 20, promised: 0, paid: 0 }
}

test "a later notice is charged on the share and what the member took on before" {
  var agreement = with_withdrawal()
  agreement.members[1].notice_given = day("2027-07-19")  // It ends on day 292, at 80 percent.
  settled = settle(agreement, day("2027-07-19"))
  expect settled.accounts[1].departure == Departure {
    last_day: day("2027-10-19"),
    obligation_at_notice: 330,
    notice_charge: 264,
    arrears_at_notice: 180,
  }

  expect obligations(settled) == [550, 264, 80] and settled.unfunded == 106
}

// The obligation at notice is worked out afresh in each settlement.
test "what an earlier leaver pays or gets back afterward changes a later leaver's charge" {
  var agreement = with_withdrawal()
  agreement.members[1].notice_given = day("2027-07-19")
  agreement.members[2].payments = [
    Payment { date: day("2027-01-15"), francs: 140 },
    Payment { date: day("2027-11-01"), francs: -80 },
  ]
  expect settle(agreement, day("2027-10-31")).accounts[1].departure == Departure {
    last_day: day("2027-10-19"),
    obligation_at_notice: 315,
    notice_charge: 252,
    arrears_at_notice: 180,
  }

  expect settle(agreement, day("2027-11-01")).accounts[1].departure == Departure {
    last_day: day("2027-10-19"),
    obligation_at_notice: 330,
    notice_charge: 264,
    arrears_at_notice: 180,
  }
}

test "cash and equipment that a departing member has put in narrow the gap" {
  var agreement = with_withdrawal()
  agreement.members[2].payments = [
    Payment { date: day("2027-01-15"), francs: 150 },
    Payment { date: day("2027-01-20"), francs: -10 },
    Payment { date: day("2027-03-02"), francs: 7 },
  ]
  expect obligations(settle(agreement, day("2027-03-01"))) == [525, 315, 160]
}

test "notice that ends before the project costs nothing, and after it the whole share" {
  var agreement = three_members()
  agreement.members[1].notice_given = day("2020-01-01")
  agreement.members[2].notice_given = day("2027-12-01")
  settled = settle(agreement, day("9999-12-31"))
  expect obligations(settled) == [550, 0, 220] and settled.unfunded == 230
}

test "a cap in percent is rounded down" {
  var agreement = with_withdrawal()
  agreement.members[0].cap = :percent(0.39)
  agreement.members[1].cap = :francs(7)
  expect obligations(settle(agreement, day("2027-03-01"))) == [501, 307, 80]
}

test "the next requests follow the revised obligations, less equipment and payments" {
  var agreement = with_withdrawal()
  agreement.members[0].payments = [Payment { date: day("2027-01-31"), francs: 125 }]
  agreement.equipment[0].reassignments = [Reassignment { date: day("2027-03-01"), to: "B" }]
  accounts = settle(agreement, day("2027-03-01")).accounts
  expect accounts.map(account => Int(account.cash_owed)) == [425, 250, 60]
  expect accounts.filter_map(account => account.request) == [
    Request { due: day("2027-06-30"), francs: 205 },
    Request { due: day("2027-06-30"), francs: 150 },
    Request { due: day("2027-05-26"), francs: 60 },
  ]
}

test "a reassignment moves credit, and no obligation" {
  var agreement = Agreement { ..three_members(), equipment: [magnet()] }
  agreement.equipment[0].reassignments = [Reassignment { date: day("2027-03-01"), to: "B" }]
  settled = settle(agreement, day("2027-03-01"))
  expect obligations(settled) == [500, 300, 200]
  expect settled.accounts.map(account => account.contribution.total()) == [0, 80, 20]
}

test "equipment beyond an obligation is a surplus, until it's paid back" {
  var agreement = Agreement { ..three_members(), equipment: [magnet()] }
  agreement.equipment[0].value = 260
  builder = settle(agreement, day("2027-03-01")).accounts[2]
  expect (builder.obligation, builder.surplus, builder.cash_owed) == (200, 60, 0)
  expect builder.request is none

  agreement.members[2].payments = [Payment { date: day("2027-03-01"), francs: -60 }]
  repaid = settle(agreement, day("2027-03-01")).accounts[2]
  expect repaid.surplus == 0 and repaid.request is none
}

test "a departing member's overdue promise counts until its last day, and then cash is due" {
  var agreement = with_withdrawal()
  agreement.equipment[0].milestones[1].due = day("2027-03-01")

  // It has delivered 20, and has arrears of 25.
  before = settle(agreement, day("2027-05-25")).accounts[2]
  expect (before.obligation, before.contribution.promised, before.cash_owed) == (95, 50, 25)
  expect settle(agreement, day("2027-05-26")).accounts[2].request
    == Request { due: day("2027-05-26"), francs: 60 }
}

test "names that differ only in case are two pieces, and each earns credit" {
  var agreement = Agreement { ..three_members(), equipment: [magnet(), magnet()] }
  agreement.equipment[1].name = "Magnet"
  expect settle(agreement, day("2027-03-01")).accounts[2].contribution
    == Contribution { delivered: 40, promised: 160, paid: 0 }
}

test "the largest budget settles, and a cap that's too large to hold is refused" {
  var agreement = Agreement { ..with_withdrawal(), budget: Int.max_value() }
  settled = settle(agreement, day("2027-03-01"))
  expect obligations(settled).sum() + settled.unfunded == Int.max_value()
  agreement.members[0].cap = :percent(1000)
  expect settle(agreement, day("2027-03-01")) fails :cap_too_large("A")
}

test "a budget and payments that only just fit together don't overflow" {
  half = Int.max_value() / 2
  var agreement = Agreement { ..with_withdrawal(), budget: half + 1 }
  agreement.members = [agreement.members[2]]
  agreement.equipment[0].value = each(0, half + 1)
  francs = each(half, -half)
  agreement.members[0].payments = [Payment { date: day("2027-01-01"), francs }]
  account = settle(agreement, day(each("2027-02-01", "2027-12-31"))).accounts[0]
  expect account.contribution.paid == francs
  expect account.cash_owed - account.surplus == account.obligation - account.contribution.total()
}
