// Small agreements for the tests to start from, and the helpers that many of them use.
import time { Date }
import ./agreement { Agreement, Assessment, Call, Member, Milestone, Payment, Piece, Term }
import ./cash { Request }
import ./money { Francs, Percent, Quantity }
import ./settlement { Settlement }

pub fn day(text: Str) -> Date { Date.read(text) else panic("that's a date") }

pub fn assessment(date: Str, percent: Percent) -> Assessment {
  Assessment { date: day(date), percent }
}

pub fn payment(date: Str, francs: Int) -> Payment { Payment { date: day(date), francs } }

pub fn request(due: Str, francs: Francs) -> Request { Request { due: day(due), francs } }

pub fn obligations(settled: Settlement) -> List<Int> {
  settled.accounts.map(account => Int(account.obligation))
}

pub fn member(name: Str, authors: Quantity) -> Member {
  Member { name, cap: :percent(10), measures: Map.of_pairs([("authors", authors)]) }
}

// A, B and C have shares of 500, 300 and 200 francs, and caps of 10 percent.
pub fn three_members() -> Agreement {
  Agreement {
    budget: 1000,
    start: day("2027-01-01"),
    end: day("2027-12-31"),
    notice_months: 3,
    formula: [Term { percent: 100, by: :measure("authors") }],
    calls: [
      Call { due: day("2027-01-31"), percent: 25 },
      Call { due: day("2027-06-30"), percent: 35 },
      Call { due: day("2027-11-30"), percent: 40 },
    ],
    members: [member("A", 5), member("B", 3), member("C", 2)],
  }
}

// C pledges a magnet of 100 francs, in steps of 20, 50 and 30. It has delivered the first.
pub fn magnet() -> Piece {
  Piece {
    name: "magnet",
    value: 100,
    builder: "C",
    milestones: [
      Milestone {
        name: "design",
        percent: 20,
        due: day("2027-02-01"),
        delivered: day("2027-02-03"),
      },
      Milestone { name: "coil", percent: 50, due: day("2027-06-01") },
      Milestone { name: "tests", percent: 30, due: day("2027-10-01") },
    ],
  }
}
