// These tests import the library by name, so they see only what another project does.
import shares { Account, Agreement, Call, Contribution, Departure, Member, Milestone, Part }
import shares { Assessment, Fee, MissingAssessment, OverdueMilestone }
import shares { Payment, Piece, Reassignment, Request, Settlement, Term, Valuation }
import time { Date }

fn day(text: Str) -> Date { Date.read(text) else panic("that's a date") }

// B's notice ends on day 146 of 365. It has built half of the magnet, and hands the rest to A.
fn two_members() -> Agreement {
  Agreement {
    budget: 1000,
    start: day("2027-01-01"),
    end: day("2027-12-31"),
    notice_months: 3,
    formula: [
      Term { percent: 80, by: :measure("authors") },
      Term { percent: 20, by: :equal_parts },
    ],
    calls: [
      Call { due: day("2027-06-30"), percent: 50 },
      Call { due: day("2027-11-30"), percent: 50 },
    ],
    members: [
      Member { name: "A", cap: :percent(10), measures: Map.of_pairs([("authors", 3)]) },
      Member {
        name: "B",
        cap: :francs(25),
        measures: Map.of_pairs([("authors", 1)]),
        notice_given: day("2027-02-26"),
        payments: [Payment { date: day("2027-01-15"), francs: 30 }],
      },
    ],
    equipment: [
      Piece {
        name: "magnet",
        value: 100,
        builder: "B",
        milestones: [
          Milestone {
            name: "coil",
            percent: 50,
            due: day("2027-02-01"),
            delivered: day("2027-02-03"),
          },
          Milestone { name: "tests", percent: 50, due: day("2027-10-01") },
        ],
        reassignments: [Reassignment { date: day("2027-03-01"), to: "A" }],
      },
    ],
  }
}

test "a caller can write every part of an agreement, and name every part of its settlement" {
  on = day("2027-03-01")
  staying = Account {
    member: "A",
    share: 700,
    cap: 70,
    obligation: 770,
    departure: none,
    contribution: Contribution { delivered: 0, promised: 50, paid: 0 },
    cash_owed: 720,
    surplus: 0,
    request: Request { due: day("2027-06-30"), francs: 360 },
  }

  last_day = day("2027-05-26")
  leaving = Account {
    member: "B",
    share: 300,
    cap: 25,
    obligation: 120,
    departure: Departure { last_day, obligation_at_notice: 300, notice_charge: 120 },
    contribution: Contribution { delivered: 50, promised: 0, paid: 30 },
    cash_owed: 40,
    surplus: 0,
    request: Request { due: last_day, francs: 40 },
  }

  magnet = Valuation {
    name: "magnet",
    value: 100,
    parts: [
      Part { milestone: "coil", francs: 50, credit: :delivered("B") },
      Part { milestone: "tests", francs: 50, credit: :promised("A") },
    ],
  }

  expect shares.settle(two_members(), on) == Settlement {
    on,
    budget: 1000,
    unfunded: 110,
    accounts: [staying, leaving],
    equipment: [magnet],
    unassessed: [MissingAssessment { piece: "magnet", milestone: "tests", builder: "B", date: on }],
  }
}

test "a caller can assess a milestone, and read the credit for it" {
  on = day("2027-03-01")
  var agreement = two_members()
  agreement.equipment[0].milestones[1].assessments = [Assessment { date: on, percent: 30 }]
  settled = shares.settle(agreement, on)
  expect settled.equipment[0].parts[1]
    == Part { milestone: "tests", francs: 15, credit: :assessed("B") }
  expect settled.accounts[1].contribution
    == Contribution { delivered: 50, assessed: 15, promised: 0, paid: 30 }
  expect settled.accounts[1].contribution.total() == 95 and settled.unassessed.is_empty()
}

test "a caller can agree a restart fee, and read what it moved" {
  on = day("2027-03-01")
  var agreement = two_members()
  agreement.equipment[0].reassignments = [Reassignment { date: on, to: "A", restart_fee: 10 }]
  settled = shares.settle(agreement, on)
  expect settled.equipment[0].fees
    == [Fee { date: on, old_builder: "B", new_builder: "A", agreed: 10, francs: 10 }]
  expect settled.accounts[1].contribution
    == Contribution { delivered: 50, promised: 0, fees: -10, paid: 30 }
  expect settled.accounts.map(account => account.contribution.total()) == [60, 70]
}

test "a caller can read a leaver's arrears" {
  var agreement = two_members()
  agreement.calls[0].due = day("2027-01-31")
  leaving = shares.settle(agreement, day("2027-03-01")).accounts[1]
  expect leaving.departure?.arrears_at_notice == 70 and leaving.obligation == 150
}

test "a caller can read what's overdue" {
  due = day("2027-10-01")
  expect shares.settle(two_members(), day("2027-10-02")).overdue
    == [OverdueMilestone { piece: "magnet", milestone: "tests", builder: "A", due, francs: 50 }]
}

test "a caller can tell why an agreement is refused" {
  var agreement = two_members()
  agreement.equipment[0].builder = "X"
  expect shares.settle(agreement, day("2027-03-01")) fails :unknown_builder("magnet", "X")
}
