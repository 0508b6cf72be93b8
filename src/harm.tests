// What would wrong a member, whatever the rules say. Most of these compare two settlements, which
// the claims of `settle` don't.
import time { Date }
import ./agreement { Agreement, Assessment, Cap, Months, Payment, Piece, Reassignment }
import ./equipment { Part, Valuation }
import ./money { Francs, Quantity }
import ./plans { Day, Plan, all_dates, latest_date }
import ./samples { day, obligations }
import ./settlement { Account, Contribution, Settlement, settle }

test "no member owes more for leaving than if it had stayed" (plan: Plan, today: Day) {
  agreement = plan.agreement()
  for i, account in settle(agreement, today.date()).accounts {
    var stayed = copy agreement
    stayed.members[i].notice_given = none
    expect account.obligation <= settle(stayed, today.date()).accounts[i].obligation
  }
}

test "a member is charged on what it would owe if the notices had stopped just before its own" (
  plan: Plan,
  today: Day,
) {
  agreement = plan.agreement()
  settled = settle(agreement, today.date())
  for i, account in settled.accounts {
    departure = account.departure else continue
    given = agreement.members[i].notice_given else panic("it has given notice")
    var earlier = copy agreement
    for edit member in earlier.members {
      if member.notice_given is some(other) and other >= given { member.notice_given = none }
    }

    expect departure.obligation_at_notice == settle(earlier, today.date()).accounts[i].obligation
  }
}

test "no member owes more for what it has paid or been refunded since its notice" (
  plan: Plan,
  today: Day,
) {
  agreement = plan.agreement()
  for i, account in settle(agreement, today.date()).accounts {
    given = agreement.members[i].notice_given else continue
    var idle = copy agreement
    idle.members[i].payments.retain(payment => payment.date <= given)
    expect account.obligation <= settle(idle, today.date()).accounts[i].obligation
  }
}

// Returns the agreement with a member's payments replaced: on the day of each call before its
// notice, it pays what it's asked for then.
fn paying_each_call(agreement: Agreement, at: Int, given: Date) -> Agreement {
  var paying = copy agreement
  paying.members[at].payments.clear()
  for on in agreement.calls.map(call => call.due).filter(due => due < given).sorted() {
    asked = settle(paying, on).accounts[at].request else continue
    paying.members[at].payments.push(Payment { date: on, francs: asked.francs })
  }

  paying
}

test "a member that skips calls and then gives notice puts no more on the others" (plan: Plan) {
  for i, member in plan.agreement().members {
    given = member.notice_given else continue

    // Arrears leave out what earlier notices and handovers add to a request.
    var agreement = plan.agreement()
    for edit piece in agreement.equipment { piece.reassignments.clear() }
    for edit other in agreement.members {
      if other.notice_given is some(earlier) and earlier < given { other.notice_given = none }
    }

    var skipping = paying_each_call(agreement, i, given)
    owed = obligations(settle(skipping, latest_date()))
    while skipping.members[i].payments.pop() is not none {
      expect obligations(settle(skipping, latest_date())) == owed
    }
  }
}

// Takes this much off a member's payments after its notice and up to `on`, as far as they go.
fn take_back(edit payments: List<Payment>, francs: Int, given: Date, on: Date) {
  var left = francs
  for edit payment in payments {
    if payment.francs > 0 and given < payment.date <= on {
      taken = min(payment.francs, left)
      payment.francs -= taken
      left -= taken
    }
  }
}

test "had a leaver paid its arrears at notice and not since, every obligation would be the same" (
  plan: Plan,
  today: Day,
) {
  agreement = plan.agreement()
  on = today.date()
  settled = settle(agreement, on)
  for i, account in settled.accounts {
    departure = account.departure else continue
    date = agreement.members[i].notice_given else panic("it has given notice")
    var paid_up = copy agreement
    take_back(edit paid_up.members[i].payments, departure.arrears_at_notice, date, on)
    paid_up.members[i].payments.push(Payment { date, francs: departure.arrears_at_notice })
    after = settle(paid_up, on)
    expect obligations(after) == obligations(settled)
    expect after.accounts[i].departure?.arrears_at_notice == 0
  }
}

test "paying a request, or part of it, changes no obligation, and comes off the cash owed" (
  plan: Plan,
  today: Day,
  part: u8,
) {
  agreement = plan.agreement()
  on = today.date()
  before = settle(agreement, on)
  for i, account in before.accounts {
    asked = account.request else continue
    for francs in [Int(asked.francs), min(Int(part) + 1, asked.francs)] {
      var paying = copy agreement
      paying.members[i].payments.push(Payment { date: on, francs })
      after = settle(paying, on)
      expect obligations(after) == obligations(before)
      expect after.accounts[i].cash_owed == account.cash_owed - francs
    }
  }
}

test "a member that paid each request before its notice has no arrears" (plan: Plan) {
  agreement = plan.agreement()
  for i, member in agreement.members {
    given = member.notice_given else continue
    account = settle(paying_each_call(agreement, i, given), latest_date()).accounts[i]
    expect account.departure?.arrears_at_notice == 0
  }
}

test "repaying a surplus, or part of it, changes nobody's obligation" (
  plan: Plan,
  today: Day,
  held_back: u8,
) {
  agreement = plan.agreement()
  on = today.date()
  before = settle(agreement, on)
  for i, account in before.accounts {
    if account.surplus == 0 { continue }
    for left in [0, min(Int(held_back), account.surplus - 1)] {
      var repaid = copy agreement
      repaid.members[i].payments.push(Payment { date: on, francs: left - account.surplus })
      after = settle(repaid, on)
      expect obligations(after) == obligations(before) and after.accounts[i].surplus == left
    }
  }
}

test "nothing that happens after a day changes that day's settlement" (plan: Plan, today: Day) {
  agreement = plan.agreement()
  on = today.date()
  var so_far = copy agreement
  for edit member in so_far.members {
    if member.notice_given is some(given) and given > on { member.notice_given = none }
    member.payments.retain(payment => payment.date <= on)
  }

  for edit piece in so_far.equipment {
    piece.reassignments.retain(reassignment => reassignment.date <= on)
    for edit milestone in piece.milestones {
      if milestone.delivered is some(delivered) and delivered > on { milestone.delivered = none }
      milestone.assessments.retain(assessment => assessment.date <= on)
    }
  }

  expect settle(so_far, on) == settle(agreement, on)
}

// Generated agreements have no handover to a member that has left, so this adds one to anyone.
test "a planned handover changes no earlier day, and is then refused only if its builder has left" (
  plan: Plan,
  today: Day,
  planned: Day,
) {
  agreement = plan.agreement()
  on = today.date()
  date = planned.date()
  for member in agreement.members {
    var changed = copy agreement
    changed.equipment[0].reassignments.push(Reassignment { date, to: member.name })
    last_day = member.notice_given?.plus_months(agreement.notice_months)
    if on >= date and last_day is some(left) and left < date {
      expect settle(changed, on) fails :builder_has_left("p0", _)
    } else if agreement.equipment[0].reassignments.any(made => made.date == date) {
      expect settle(changed, on) fails :reassigned_twice("p0", _)
    } else {
      settled = settle(changed, on)
      expect on >= date or settled == settle(agreement, on)
    }
  }
}

// Generated milestones have distinct names.
fn parts_for(milestone: Str, piece: Valuation) -> List<Part> {
  piece.parts.filter(part => part.milestone == milestone)
}

test "a builder never loses the credit for what it has delivered" (plan: Plan, today: Day) {
  agreement = plan.agreement()
  in_the_end = settle(agreement, latest_date()).equipment
  for i, piece in settle(agreement, today.date()).equipment {
    for part in piece.parts {
      if part.credit is :delivered(_) {
        expect parts_for(part.milestone, in_the_end[i]) == parts_for(part.milestone, piece)
      }
    }
  }
}

// What the latest of these assessments values the work at, at the end of a day.
fn assessed_value(assessments: [Assessment], worth: Int, on: Date) -> Int {
  so_far = assessments.filter(assessment => assessment.date <= on)
  latest = so_far.max_by(assessment => assessment.date) else return 0
  worth * latest.percent.units / 10_000
}

test "assessments divide a milestone's worth, and credit just the work that stands" (
  plan: Plan,
  today: Day,
) {
  agreement = plan.agreement()
  on = today.date()
  var bare = copy agreement
  for edit piece in bare.equipment {
    for edit milestone in piece.milestones { milestone.assessments.clear() }
  }

  whole = settle(bare, on).equipment
  for i, piece in settle(agreement, on).equipment {
    for j, milestone in agreement.equipment[i].milestones {
      worth = whole[i].parts[j].francs
      parts = parts_for(milestone.name, piece)
      expect parts.sum(part => part.francs) == worth
      if milestone.delivered is some(delivered) and delivered <= on { continue }
      expect parts.filter(part => part.credit is :assessed(_)).sum(part => part.francs)
        == assessed_value(milestone.assessments, worth, on)
    }
  }
}

// Who holds a piece at the end of a day.
fn holder(piece: Piece, on: Date) -> Text {
  so_far = piece.reassignments.filter(reassignment => reassignment.date <= on)
  so_far.max_by(reassignment => reassignment.date)?.to else piece.builder
}

fn credit_of(name: Text, parts: [Part]) -> Int {
  parts.sum(part => match part.credit {
    :delivered(by) | :assessed(by) | :promised(by) => if by == name { Int(part.francs) } else { 0 }
    :unassigned => 0
  })
}

test "once a piece has passed on, a builder gains nothing, and loses only work that was undone" (
  plan: Plan,
) {
  agreement = plan.agreement()
  dates = all_dates()
  history = dates.map(on => settle(agreement, on).equipment)
  for i, piece in agreement.equipment {
    for member in agreement.members {
      // If it hasn't held the piece yet, it has no credit to lose.
      var handed_over = dates[0]
      for step in 1..dates.size {
        on = dates[step]
        if holder(piece, on) == member.name { continue }
        if holder(piece, dates[step - 1]) == member.name {
          handed_over = on
          continue
        }

        for milestone in piece.milestones {
          parts = parts_for(milestone.name, history[step][i])
          now = credit_of(member.name, parts)
          was = credit_of(member.name, parts_for(milestone.name, history[step - 1][i]))
          expect now <= was
          if now == was { continue }

          worth = parts.sum(part => part.francs)
          expect milestone.assessments.any(assessment => assessment.date == on)
          expect assessed_value(milestone.assessments, worth, on)
            < assessed_value(milestone.assessments, worth, handed_over)
        }
      }
    }
  }
}

fn credit_with_fees(name: Text, piece: Valuation) -> Int {
  got = piece.fees.filter(fee => fee.new_builder == name).sum(fee => fee.francs)
  gave = piece.fees.filter(fee => fee.old_builder == name).sum(fee => fee.francs)
  credit_of(name, piece.parts) + got - gave
}

// Whether an assessment on this day values a milestone lower than it was at a handover.
fn is_work_undone(piece: Piece, valuation: Valuation, handed_over: Date, on: Date) -> Bool {
  piece.milestones.any(milestone => {
    worth = parts_for(milestone.name, valuation).sum(part => part.francs)
    milestone.assessments.any(assessment => assessment.date == on)
      and assessed_value(milestone.assessments, worth, on)
        < assessed_value(milestone.assessments, worth, handed_over)
  })
}

test "with fees too, a past builder gains nothing, and loses only when work is undone" (
  plan: Plan,
) {
  agreement = plan.agreement()
  dates = all_dates()
  history = dates.map(on => settle(agreement, on).equipment)
  for i, piece in agreement.equipment {
    for member in agreement.members {
      var handed_over = dates[0]
      for step in 1..dates.size {
        on = dates[step]
        if holder(piece, on) == member.name { continue }
        if holder(piece, dates[step - 1]) == member.name {
          handed_over = on
          continue
        }

        now = credit_with_fees(member.name, history[step][i])
        was = credit_with_fees(member.name, history[step - 1][i])
        expect now == was
          or (now < was and is_work_undone(piece, history[step][i], handed_over, on))
      }
    }
  }
}

test "no fee takes more than a builder's credit for its piece" (plan: Plan, today: Day) {
  agreement = plan.agreement()
  for piece in settle(agreement, today.date()).equipment {
    credits = agreement.members.map(member => credit_with_fees(member.name, piece))
    expect credits.all(francs => francs >= 0) and credits.sum() <= piece.value
  }
}

fn without_fees(agreement: Agreement) -> Agreement {
  var bare = copy agreement
  for edit piece in bare.equipment {
    for edit reassignment in piece.reassignments { reassignment.restart_fee = 0 }
  }

  bare
}

test "fees change no part or payment, and no obligation until someone gives notice" (
  plan: Plan,
  today: Day,
) {
  var agreement = plan.agreement()
  on = today.date()
  charged = settle(agreement, on)
  bare = settle(without_fees(agreement), on)
  expect charged.equipment.map(piece => Valuation { ..piece, fees: [] }) == bare.equipment
  expect charged.accounts.map(account => Contribution { ..account.contribution, fees: 0 })
    == bare.accounts.map(account => account.contribution)

  for edit member in agreement.members { member.notice_given = none }
  expect obligations(settle(agreement, on)) == obligations(settle(without_fees(agreement), on))
}

test "assessing a piece that stays with a remaining builder moves nobody's money" (
  plan: Plan,
  today: Day,
) {
  on = today.date()
  for i in 0..3 {
    var agreement = plan.agreement()
    agreement.equipment[i].reassignments.clear()
    for edit member in agreement.members {
      if member.name == agreement.equipment[i].builder { member.notice_given = none }
    }

    assessed = settle(agreement, on)
    for edit milestone in agreement.equipment[i].milestones { milestone.assessments.clear() }
    for j, was in settle(agreement, on).accounts {
      expect assessed.accounts[j]
        == Account { ..was, contribution: assessed.accounts[j].contribution }
    }
  }
}

test "a member that pays each request is never asked twice, and ends up owing nothing" (
  plan: Plan,
) {
  var agreement = plan.agreement()
  for on in agreement.calls.map(call => call.due).sorted() + [latest_date()] {
    for i, account in settle(agreement, on).accounts {
      if account.request is some(asked) and asked.due == on {
        agreement.members[i].payments.push(Payment { date: on, francs: asked.francs })
      }
    }

    expect settle(agreement, on).accounts.all(account => account.request?.due != on)
  }

  // A notice period may run past the last generated day, and its final bill is then still to come.
  for account in settle(agreement, latest_date()).accounts {
    expect account.cash_owed == (account.request?.francs else 0)
  }
}

// A member's obligation, credit, payments and last day.
fn situation(account: Account) -> (Int, Int, Int, Date?) {
  Contribution { delivered, assessed, promised, fees, paid } = account.contribution
  (account.obligation, delivered + assessed + promised + fees, paid, account.departure?.last_day)
}

test "while nothing changes for a member, its request is never brought forward" (
  plan: Plan,
  pays_ahead_on: Day,
) {
  // Everyone pays one request as soon as it's made, which puts them ahead of the calls.
  var agreement = plan.agreement()
  date = pays_ahead_on.date()
  for i, account in settle(agreement, date).accounts {
    asked = account.request else continue
    agreement.members[i].payments.push(Payment { date, francs: asked.francs })
  }

  history = all_dates().map(on => settle(agreement, on).accounts)
  for step in 1..history.size {
    for i, now in history[step] {
      was = history[step - 1][i]
      if situation(now) == situation(was)
          and was.request is some(earlier)
          and now.request is some(later) {
        expect later.due >= earlier.due
      }
    }
  }
}

// Each of these replaces one value of an ordinary agreement with any that its type allows.
type Extreme =
  | budget(Francs)
  | value(Francs)
  | cap(Cap)
  | measure(Quantity)
  | payment(Int)
  | restart_fee(Francs)
  | notice_months(Months)
  | start(Year)
  | end(Year)
  | notice(Year)

type Year = Int where 0 <= it <= 9999

fn end_of(year: Year) -> Date { Date.of(year, 12, 31) else panic("that's a date") }

test "an extreme agreement is refused or settled to the franc, and never overflows" (
  plan: Plan,
  extremes: [Extreme; 4],
) {
  var agreement = plan.agreement()
  for i, extreme in extremes {
    match extreme {
      :budget(francs) => agreement.budget = francs
      :value(francs) => agreement.equipment[i % 3].value = francs
      :cap(cap) => agreement.members[i].cap = cap
      :measure(figure) => agreement.members[i].measures["income"] = figure
      :payment(francs) => agreement.members[i % 2].payments[i / 2].francs = francs
      :restart_fee(francs) => {
        for edit reassignment in agreement.equipment[i % 3].reassignments {
          reassignment.restart_fee = francs
        }
      }
      :notice_months(months) => agreement.notice_months = months
      :start(year) => agreement.start = end_of(year)
      :end(year) => agreement.end = end_of(year)
      :notice(year) => agreement.members[i].notice_given = end_of(year)
    }
  }

  settled = settle(agreement, day("9999-12-31")) catch _ { return }
  expect settled.accounts.sum(account => account.obligation) + settled.unfunded == agreement.budget
}
