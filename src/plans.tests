// Builds a valid agreement from generated values, for the tests that try many of them.
import time { Date }
import ./agreement { Agreement, Assessment, Call, Member, Milestone, Payment, Piece }
import ./agreement { Reassignment, Term }
import ./money { Hundredths }
import ./samples { day }

// Generated dates are the first or last day of a month, so that they often coincide or are a day
// apart. They run from November 2026 to February 2028, and the project is 2027.
pub data Day { month: Month, is_last: Bool }

type Month = Int where 0 <= it <= 15
type Few = Int where 0 <= it <= 6
type Cash = Int where -100 <= it <= 400
type Percentage = Int where 0 <= it <= 100

// Generated numbers lean small, so a quantity's whole part and its hundredths are drawn apart.
type Fraction = Int where 0 <= it <= 99

// Two points that cut 100 percent into three parts.
type Cuts = [(Percentage, Fraction); 2]

// How complete a milestone is, in tens of percent and then in tenths and hundredths of one.
type Completion = (Tens, Fraction)
type Tens = Int where 0 <= it <= 10

data MemberPlan {
  authors: Few,
  income: (Few, Fraction),
  cap: (u8, Fraction),
  is_cap_percent: Bool,
  notice: Day?,
  payments: [(Day, Cash); 4],
}

data PiecePlan {
  value: u8,
  builder: Few,
  cuts: Cuts,
  milestones: [(Day, Day?); 3],     // When each is due, and when it's delivered.
  handovers: [(Day, Few, u8)?; 3],  // When, to whom, and for what fee.
  assessments: [[(Day, Completion)?; 4]; 3],
}

pub data Plan {
  cash_budget: u16,
  formula: Cuts,
  notice_months: Few,
  call_cuts: Cuts,
  call_days: [Day; 3],
  members: [MemberPlan; 5],
  pieces: [PiecePlan; 3],
}

pub fn Day.date(self) -> Date {
  first_or_last = if @is_last { "2026-12-31" } else { "2026-12-01" }
  day(first_or_last).plus_months(@month - 1) else panic("that's a date")
}

pub fn earliest_date() -> Date { Day { month: 0, is_last: false }.date() }
pub fn latest_date() -> Date { Day { month: 15, is_last: true }.date() }

// Every date that can be generated, in order.
pub fn all_dates() -> List<Date> {
  List.filled_by(32, i => Day { month: i / 2, is_last: i % 2 == 1 }.date())
}

fn quantity(whole: Int, fraction: Int = 0) -> Hundredths {
  Hundredths.units(100 * whole + fraction)
}

fn percents(cuts: Cuts) -> List<Hundredths> {
  points = cuts.map(((whole, fraction)) => min(quantity(whole, fraction), quantity(100))).sorted()
  [points[0], points[1] - points[0], quantity(100) - points[1]]
}

fn member_from(plan: MemberPlan, index: Int) -> Member {
  // A measure can't be 0 for everyone.
  authors = quantity(plan.authors + if index == 0 { 1 } else { 0 })
  income = quantity(plan.income.0, plan.income.1 + if index == 1 { 1 } else { 0 })
  (cap, fraction) = plan.cap
  Member {
    name: "m{index}",
    cap: if plan.is_cap_percent { :percent(quantity(cap, fraction)) } else { :francs(cap) },
    measures: Map.of_pairs([("authors", authors), ("income", income)]),
    notice_given: plan.notice?.date(),
    payments: plan.payments.map(((paid, francs)) => Payment { date: paid.date(), francs }),
  }
}

// This leaves out the assessments that validation refuses.
fn assessments_from(plan: [(Day, Completion)?], delivered: Day?) -> List<Assessment> {
  var assessments = List<Assessment>()
  for entry in plan {
    some((assessed, (tens, fraction))) = entry else continue
    date = assessed.date()
    if delivered is some(last) and last.date() < date { continue }
    if assessments.any(made => made.date == date) { continue }
    assessments.push(Assessment {
      date,
      percent: min(quantity(10 * tens, fraction), quantity(100)),
    })
  }

  assessments
}

// This leaves out the handovers that validation refuses.
fn piece_from(plan: PiecePlan, index: Int, whole: Plan) -> Piece {
  var reassignments = List<Reassignment>()
  for handover in plan.handovers {
    some((handed, to, restart_fee)) = handover else continue
    date = handed.date()
    if whole.members[to % 5].notice is some(given)
        and given.date().plus_months(whole.notice_months) is some(last_day)
        and last_day < date {
      continue
    }

    if reassignments.any(made => made.date == date) { continue }
    reassignments.push(Reassignment { date, to: "m{to % 5}", restart_fee })
  }

  milestones = List.filled_by(3, i => Milestone {
    name: "step {i}",
    percent: percents(plan.cuts)[i],
    due: plan.milestones[i].0.date(),
    delivered: plan.milestones[i].1?.date(),
    assessments: assessments_from(plan.assessments[i], plan.milestones[i].1),
  })

  Piece {
    name: "p{index}",
    value: plan.value,
    builder: "m{plan.builder % 5}",
    milestones,
    reassignments,
  }
}

pub fn Plan.agreement(self) -> Agreement {
  terms = percents(@formula)
  Agreement {
    budget: Int(@cash_budget) + @pieces.sum(piece => Int(piece.value)),
    start: day("2027-01-01"),
    end: day("2027-12-31"),
    notice_months: @notice_months,
    formula: [
      Term { percent: terms[0], by: :equal_parts },
      Term { percent: terms[1], by: :measure("income") },
      Term { percent: terms[2], by: :measure("authors") },
    ],
    calls: List.filled_by(3, i => Call {
      due: @call_days[i].date(),
      percent: percents(@call_cuts)[i],
    }),
    members: List.filled_by(5, i => member_from(@members[i], i)),
    equipment: List.filled_by(3, i => piece_from(@pieces[i], i, self)),
  }
}
