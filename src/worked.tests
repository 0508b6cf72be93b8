// The agreements that the owner's worked examples use, and ways to read their settlements.
import json
import time { Date }
import ./agreement { Agreement, Assessment, Call, Member, Milestone, Piece, Reassignment, Term }
import ./equipment { Credit }
import ./samples { day, obligations }
import ./settlement { Settlement, settle }

const detector_json: Str = embed "../examples/detector.json"

pub fn detector() -> Agreement { json.decode_strict<Agreement>(detector_json) }

// A, B and C have shares of 200, all in cash and all due on the project's last day.
pub fn cash_only() -> Agreement {
  Agreement {
    budget: 600,
    start: day("2025-01-01"),
    end: day("2025-12-31"),
    notice_months: 1,
    formula: [Term { percent: 100, by: :equal_parts }],
    calls: [Call { due: day("2025-12-31"), percent: 100 }],
    members: ["A", "B", "C"].map(name => Member { name, cap: :percent(100) }),
  }
}

// As `cash_only`, but A pledges the Coil, which is worth 150 and has one milestone.
pub fn coil(
  assessments: List<Assessment>,
  passes: List<(Text, Text)> = [],
  delivered: Date? = none,
) -> Agreement {
  winding = Milestone {
    name: "winding",
    percent: 100,
    due: day("2025-10-31"),
    delivered,
    assessments,
  }

  reassignments = passes.map(((date, to)) => Reassignment { date: day(date), to })
  Agreement {
    ..cash_only(),
    equipment: [
      Piece { name: "Coil", value: 150, builder: "A", milestones: [winding], reassignments },
    ],
  }
}

// In most examples the caps leave no gap unfunded, so this expects that too.
pub fn settled_on(agreement: Agreement, on: Str) -> Settlement {
  settled = settle(agreement, day(on))
  expect settled.unfunded == 0
  settled
}

pub fn parts(agreement: Agreement, on: Str) -> List<(Int, Credit)> {
  settled_on(agreement, on).equipment[0].parts.map(part => (Int(part.francs), part.credit))
}

pub fn cash_owed(agreement: Agreement, on: Str) -> List<Int> {
  settled_on(agreement, on).accounts.map(account => Int(account.cash_owed))
}

pub fn obligations_on(agreement: Agreement, on: Str) -> List<Int> {
  obligations(settled_on(agreement, on))
}
