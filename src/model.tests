// Compares `settle` with a slow model that's written from SPEC.md and NOTES.md. The model walks the
// calendar a day at a time, hands out odd francs one by one, and calls none of the library's code.
import time { Date }
import ./agreement { Agreement, Call, Member, Milestone, Payment, Piece, Reassignment, Term }
import ./cash { Request }
import ./equipment { Credit }
import ./money { Hundredths }
import ./samples { day }
import ./settlement

// Generated dates are all the first of a month, so that they often coincide. The project is 2027.
type Month = Int where 0 <= it <= 15
type Few = Int where 0 <= it <= 6
type Cash = Int where -100 <= it <= 400
type Percentage = Int where 0 <= it <= 100

data MemberPlan {
  authors: Few,
  cap: u8,
  is_cap_percent: Bool,
  notice: Month?,
  payments: [(Month, Cash); 2],
}

data PiecePlan {
  value: u8,
  builder: Few,
  first_percent: Percentage,
  milestones: [(Month, Month?); 2],  // When each is due, and when it's delivered.
  handovers: [(Month, Few)?; 2],
}

data Plan {
  cash_budget: u16,
  equal_percent: Percentage,
  notice_months: Few,
  calls: (Month, Month, Percentage),
  members: [MemberPlan; 5],
  pieces: [PiecePlan; 3],
}

fn date(month: Month) -> Date {
  day("2026-11-01").plus_months(month) else panic("that's a date")
}

fn quantity(whole: Int) -> Hundredths { Hundredths.units(100 * whole) }

fn member_from(plan: MemberPlan, index: Int) -> Member {
  authors = if index == 0 { plan.authors + 1 } else { plan.authors }  // They can't all be 0.
  Member {
    name: "m{index}",
    cap: if plan.is_cap_percent { :percent(quantity(plan.cap)) } else { :francs(plan.cap) },
    measures: Map.of_pairs([("authors", quantity(authors))]),
    notice_given: plan.notice.map(month => date(month)),
    payments: plan.payments.map(((month, francs)) => Payment { date: date(month), francs }),
  }
}

// This leaves out the handovers that validation refuses.
fn piece_from(plan: PiecePlan, index: Int, whole: Plan) -> Piece {
  var reassignments = List<Reassignment>()
  for handover in plan.handovers {
    some((month, to)) = handover else continue
    if whole.members[to % 5].notice is some(given) and given + whole.notice_months < month {
      continue
    }

    if reassignments.any(made => made.date == date(month)) { continue }
    reassignments.push(Reassignment { date: date(month), to: "m{to % 5}" })
  }

  milestones = List.filled_by(2, i => Milestone {
    name: "step {i}",
    percent: quantity(if i == 0 { plan.first_percent } else { 100 - plan.first_percent }),
    due: date(plan.milestones[i].0),
    delivered: plan.milestones[i].1.map(month => date(month)),
  })

  Piece {
    name: "p{index}",
    value: plan.value,
    builder: "m{plan.builder % 5}",
    milestones,
    reassignments,
  }
}

fn agreement_from(plan: Plan) -> Agreement {
  Agreement {
    budget: Int(plan.cash_budget) + plan.pieces.sum(piece => Int(piece.value)),
    start: day("2027-01-01"),
    end: day("2027-12-31"),
    notice_months: plan.notice_months,
    formula: [
      Term { percent: quantity(plan.equal_percent), by: :equal_parts },
      Term { percent: quantity(100 - plan.equal_percent), by: :measure("authors") },
    ],
    calls: [
      Call { due: date(plan.calls.0), percent: quantity(plan.calls.2) },
      Call { due: date(plan.calls.1), percent: quantity(100 - plan.calls.2) },
    ],
    members: List.filled_by(5, i => member_from(plan.members[i], i)),
    equipment: List.filled_by(3, i => piece_from(plan.pieces[i], i, plan)),
  }
}

fn divide(amount: Int, weights: [Int]) -> List<Int> {
  whole = weights.sum()
  var parts = weights.map(weight => amount * weight / whole)
  while parts.sum() < amount {
    var neediest = 0
    for i, weight in weights {
      if amount * weight - parts[i] * whole > amount * weights[neediest] - parts[neediest] * whole {
        neediest = i
      }
    }

    parts[neediest] += 1
  }

  parts
}

// Holds one overloaded member to its room, and starts again without it.
fn divide_within(amount: Int, weights: [Int], rooms: [Int]) -> List<Int> {
  if weights.sum() == 0 { return copy weights }
  for i, weight in weights {
    if amount * weight > rooms[i] * weights.sum() {
      var others = copy weights
      others[i] = 0
      var parts = divide_within(amount - rooms[i], others, rooms)
      parts[i] = rooms[i]
      return parts
    }
  }

  divide(amount, weights)
}

fn last_day(agreement: Agreement, member: Member, on: Date) -> Date? {
  given = try member.notice_given
  if given <= on { given.plus_months(agreement.notice_months) } else { none }
}

fn credit(agreement: Agreement, piece: Piece, milestone: Milestone, on: Date) -> Credit {
  var builder = copy piece.builder
  for today in date(0).through(on) {
    if milestone.delivered == today { return :delivered(builder) }
    for handover in piece.reassignments {
      if handover.date == today { builder = handover.to }
    }
  }

  member =
    agreement.members.first_where(member => member.name == builder) else panic("it's a member")
  leaves = last_day(agreement, member, on) else return :promised(builder)
  if on < leaves and milestone.due <= leaves { :promised(builder) } else { :unassigned }
}

fn in_kind(agreement: Agreement, member: Member, on: Date) -> Int {
  var total = 0
  for piece in agreement.equipment {
    worths = divide(piece.value, piece.milestones.map(milestone => milestone.percent.units))
    for i, milestone in piece.milestones {
      if credit(agreement, piece, milestone, on) is :delivered(by) | :promised(by)
          and by == member.name {
        total += worths[i]
      }
    }
  }

  total
}

fn paid(member: Member, on: Date) -> Int {
  member.payments.filter(payment => payment.date <= on).sum(payment => payment.francs)
}

fn obligations(agreement: Agreement, on: Date) -> List<Int> {
  members = agreement.members
  pots = divide(agreement.budget, agreement.formula.map(term => term.percent.units))
  equal = divide(pots[0], members.map(_ => 1))
  by_authors = divide(pots[1], members.map(member => member.measures["authors"].units))
  shares = List.filled_by(members.size, i => equal[i] + by_authors[i])
  ceilings = List.filled_by(
    members.size,
    i => shares[i] + match members[i].cap {
      :francs(francs) => francs
      :percent(rise) => shares[i] * rise.units / 10_000
    },
  )

  var owed = copy shares, weights = copy shares
  project = agreement.start.through(agreement.end)
  for today in date(0).through(on) {
    if not members.any(member => member.notice_given == today) { continue }
    for i, member in members {
      if member.notice_given != today { continue }
      leaves = last_day(agreement, member, on) else panic("it has given notice")
      charge = owed[i] * project.count(each_day => each_day <= leaves) / project.size
      put_in = in_kind(agreement, member, on) + paid(member, on)
      if put_in < owed[i] { owed[i] = max(charge, put_in) }
      weights[i] = 0
    }

    rooms = List.filled_by(members.size, i => ceilings[i] - owed[i])
    for i, part in divide_within(agreement.budget - owed.sum(), weights, rooms) { owed[i] += part }
  }

  owed
}

fn request(agreement: Agreement, member: Member, obligation: Int, on: Date) -> Request? {
  cash = obligation - in_kind(agreement, member, on)
  balance = cash - paid(member, on)
  if balance <= 0 { return none }

  due = on.through(date(15)).first_where(today => agreement.calls.any(call => call.due == today))
    else on
  to_come = agreement.calls.filter(call => call.due > due).sum(call => call.percent.units)
  francs = min(cash * (10_000 - to_come) / 10_000 - paid(member, on), balance)
  if last_day(agreement, member, on) is some(leaves) and (leaves <= due or francs <= 0) {
    return Request { due: max(leaves, on), francs: balance }
  }

  if francs > 0 { Request { due, francs } } else { none }
}

test "a settlement agrees with the model" (plan: Plan, month: Month) {
  agreement = agreement_from(plan)
  on = date(month)
  settled = settlement.settle(agreement, on)
  owed = obligations(agreement, on)
  expect settled.unfunded == agreement.budget - owed.sum()
  for i, member in agreement.members {
    account = settled.accounts[i]
    expect account.obligation == owed[i]
    expect account.cash_owed - account.surplus
      == owed[i] - in_kind(agreement, member, on) - paid(member, on)
    expect account.request == request(agreement, member, owed[i], on)
  }

  for i, piece in agreement.equipment {
    expect settled.equipment[i].parts.map(part => part.credit)
      == piece.milestones.map(milestone => credit(agreement, piece, milestone, on))
  }
}

test "paying the last requests settles each account, and changes nobody's obligation" (plan: Plan) {
  var agreement = agreement_from(plan)
  on = date(15)
  before = settlement.settle(agreement, on)
  for i, account in before.accounts {
    if account.request is some(asked) {
      agreement.members[i].payments.push(Payment { date: on, francs: asked.francs })
    }
  }

  for i, account in settlement.settle(agreement, on).accounts {
    expect account.cash_owed == 0 and account.request is none
    expect account.obligation == before.accounts[i].obligation
    expect account.surplus == before.accounts[i].surplus
  }
}
