// Compares `settle` with a slow model that's written from SPEC.md and NOTES.md. The model walks the
// calendar a day at a time, hands out odd francs one by one, and calls none of the library's code.
import time { Date }
import ./agreement { Agreement, Member, Milestone, Piece }
import ./cash { Request }
import ./equipment { Credit, Part, Valuation }
import ./missing { MissingAssessment }
import ./overdue { OverdueMilestone }
import ./plans { Day, Plan, earliest_date, latest_date }
import ./restart { Fee }
import ./settlement { Account, Contribution, Departure, Settlement }

fn divide(amount: Int, weights: [Int]) -> List<Int> {
  whole = weights.sum()
  var parts = weights.map(weight => amount * weight / whole)
  while parts.sum() < amount {
    var neediest = 0
    for i, weight in weights {
      if amount * weight - parts[i] * whole > amount * weights[neediest] - parts[neediest] * whole {
        neediest = i
      }
    }

    parts[neediest] += 1
  }

  parts
}

// Holds one overloaded member to its room, and starts again without it.
fn divide_within(amount: Int, weights: [Int], rooms: [Int]) -> List<Int> {
  if weights.sum() == 0 { return copy weights }
  for i, weight in weights {
    if amount * weight > rooms[i] * weights.sum() {
      var others = copy weights
      others[i] = 0
      var parts = divide_within(amount - rooms[i], others, rooms)
      parts[i] = rooms[i]
      return parts
    }
  }

  divide(amount, weights)
}

fn last_day(agreement: Agreement, member: Member, on: Date) -> Date? {
  given = try member.notice_given
  if given <= on { given.plus_months(agreement.notice_months) } else { none }
}

fn promise(agreement: Agreement, builder: Text, milestone: Milestone, on: Date) -> Credit {
  member =
    agreement.members.first_where(member => member.name == builder) else panic("it's a member")
  leaves = last_day(agreement, member, on) else return :promised(builder)
  if on < leaves and milestone.due <= leaves { :promised(builder) } else { :unassigned }
}

// One franc of delivered or assessed credit.
data Franc { builder: Text, earned: Date }

// This also adds the milestone's delivered and assessed credit to `standing`.
fn milestone_parts(
  agreement: Agreement,
  piece: Piece,
  milestone: Milestone,
  worth: Int,
  on: Date,
  edit standing: List<Franc>,
) -> List<Part> {
  // This has each franc of assessed work, oldest first.
  var work = List<Franc>(), builder = copy piece.builder, delivery: Credit? = none
  for today in earliest_date().through(on) {
    for assessment in milestone.assessments {
      if assessment.date != today { continue }
      value = worth * assessment.percent.units / 10_000
      while work.size > value { _ = work.pop() }
      while work.size < value { work.push(Franc { builder, earned: today }) }
    }

    if milestone.delivered == today {
      standing.extend(work.filter(franc => franc.builder == builder))
      standing.grow_by(worth - work.size, Franc { builder, earned: today })
      work.retain(franc => franc.builder != builder)
      delivery = :delivered(builder)
      break
    }

    for handover in piece.reassignments {
      if handover.date == today { builder = handover.to }
    }
  }

  standing.extend(work)
  var parts = List<Part>()
  for member in agreement.members {
    francs = work.count(franc => franc.builder == member.name)
    if francs > 0 {
      parts.push(Part { milestone: milestone.name, francs, credit: :assessed(member.name) })
    }
  }

  credit = delivery else promise(agreement, builder, milestone, on)
  parts + [Part { milestone: milestone.name, francs: worth - work.size, credit }]
}

// Hands a fee over one franc at a time, while the old builder has one that was earned by that day.
fn fees(piece: Piece, take standing: List<Franc>, on: Date) -> List<Fee> {
  var found = List<Fee>(), builder = copy piece.builder, credit = standing
  for today in earliest_date().through(on) {
    for handover in piece.reassignments {
      if handover.date != today or handover.to == builder { continue }
      var francs = 0
      for edit franc in credit {
        if francs < handover.restart_fee and franc.builder == builder and franc.earned <= today {
          franc.builder = handover.to
          francs += 1
        }
      }

      agreed = handover.restart_fee
      if agreed > 0 {
        found.push(Fee {
          date: today,
          old_builder: builder,
          new_builder: handover.to,
          agreed,
          francs,
        })
      }

      builder = handover.to
    }
  }

  found
}

fn valuation(agreement: Agreement, piece: Piece, on: Date) -> Valuation {
  worths = divide(piece.value, piece.milestones.map(milestone => milestone.percent.units))
  var parts = List<Part>(), standing = List<Franc>()
  for i, milestone in piece.milestones {
    parts.append(milestone_parts(agreement, piece, milestone, worths[i], on, edit standing))
  }

  Valuation { name: piece.name, value: piece.value, parts, fees: fees(piece, standing, on) }
}

fn unassessed(agreement: Agreement, piece: Piece, on: Date) -> List<MissingAssessment> {
  var found = List<MissingAssessment>()
  for milestone in piece.milestones {
    // Each entry has a date, then 0 for a handover or 1 for a last day, and then the builder.
    var entries = List<(Date, Int, Text)>(), builder = copy piece.builder, is_delivered = false
    for today in earliest_date().through(on) {
      if milestone.delivered == today { is_delivered = true }
      for handover in piece.reassignments {
        if handover.date != today or handover.to == builder { continue }
        if not is_delivered and milestone.assessments.all(made => made.date != today) {
          entries.push((today, 0, builder))
        }

        builder = handover.to
      }
    }

    for member in agreement.members {
      if member.name != builder or is_delivered { continue }
      leaves = last_day(agreement, member, on) else continue
      if leaves <= on and milestone.assessments.all(made => made.date < leaves or made.date > on) {
        entries.push((leaves, 1, builder))
      }
    }

    for (date, _, name) in entries.sorted() {
      found.push(MissingAssessment {
        piece: piece.name,
        milestone: milestone.name,
        builder: name,
        date,
      })
    }
  }

  found
}

// A milestone's last part is its rest. Generated milestones have distinct names.
fn late(agreement: Agreement, piece: Piece, on: Date) -> List<OverdueMilestone> {
  parts = valuation(agreement, piece, on).parts
  var found = List<OverdueMilestone>()
  for milestone in piece.milestones {
    rest = parts.last_where(part => part.milestone == milestone.name) else panic("it has a rest")
    :promised(builder) = rest.credit else continue
    if on <= milestone.due { continue }
    found.push(OverdueMilestone {
      piece: piece.name,
      milestone: milestone.name,
      builder,
      due: milestone.due,
      francs: rest.francs,
    })
  }

  found
}

fn shares(agreement: Agreement) -> List<Int> {
  var totals = agreement.members.map(_ => 0)
  for t, pot in divide(agreement.budget, agreement.formula.map(term => term.percent.units)) {
    weights = agreement.members.map(member => match agreement.formula[t].by {
      :equal_parts => 1
      :measure(measure) => member.measures[measure].units
    })

    for i, part in divide(pot, weights) { totals[i] += part }
  }

  totals
}

fn cash_by(member: Member, today: Date) -> Int {
  member.payments.filter(payment => payment.date <= today).sum(payment => payment.francs)
}

// A member's account before any withdrawal, with nothing asked of it yet.
fn opening_account(member: Member, share: Int, parts: [Part], moved: [Fee], on: Date) -> Account {
  Account {
    member: member.name,
    share,
    cap: match member.cap {
      :francs(francs) => francs
      :percent(rise) => share * rise.units / 10_000
    },
    obligation: share,
    departure: none,
    contribution: Contribution {
      delivered: parts
        .filter(part => part.credit == :delivered(member.name))
        .sum(part => part.francs),
      assessed: parts
        .filter(part => part.credit == :assessed(member.name))
        .sum(part => part.francs),
      promised: parts
        .filter(part => part.credit == :promised(member.name))
        .sum(part => part.francs),
      fees: moved.filter(fee => fee.new_builder == member.name).sum(fee => fee.francs)
        - moved.filter(fee => fee.old_builder == member.name).sum(fee => fee.francs),
      paid: cash_by(member, on),
    },
    cash_owed: 0,
    surplus: 0,
    request: none,
  }
}

fn in_kind(account: Account) -> Int {
  Contribution { delivered, assessed, promised, .. } = account.contribution
  delivered + assessed + promised + account.contribution.fees
}

fn balance(account: Account) -> Int {
  account.obligation - in_kind(account) - account.contribution.paid
}

fn arrears(agreement: Agreement, member: Member, share: Int, given: Date) -> Int {
  var cash_share = share
  for piece in agreement.equipment {
    so_far = piece.reassignments.filter(handover => handover.date <= given)
    builders = so_far.map(handover => handover.to) + [piece.builder]
    if builders.has(member.name) { cash_share -= piece.value }
  }

  past = agreement.calls.filter(call => call.due < given)
  called = (cash_share * past.sum(call => call.percent.units)).floor_div(10_000)
  if called > 0 and cash_by(member, given) < called { called - cash_by(member, given) } else { 0 }
}

fn depart(edit account: Account, agreement: Agreement, member: Member, given: Date, on: Date) {
  leaves = last_day(agreement, member, given) else panic("it has given notice")
  missed = arrears(agreement, member, account.share, given)
  project = agreement.start.through(agreement.end)
  charge = account.obligation * project.count(today => today <= leaves) / project.size
  account.departure = Departure {
    last_day: leaves,
    obligation_at_notice: account.obligation,
    notice_charge: charge,
    arrears_at_notice: missed,
  }

  var unpaid = missed
  for payment in member.payments {
    if payment.francs > 0 and given < payment.date <= on {
      unpaid = max(unpaid - payment.francs, 0)
    }
  }

  cash = min(cash_by(member, given) + missed, cash_by(member, on) + unpaid)
  stays_in = in_kind(account) + cash
  if stays_in < account.obligation { account.obligation = max(charge, stays_in) }
}

fn unfunded(agreement: Agreement, accounts: [Account]) -> Int {
  agreement.budget - accounts.sum(account => account.obligation)
}

fn withdraw(edit accounts: List<Account>, agreement: Agreement, on: Date) {
  for today in earliest_date().through(on) {
    if not agreement.members.any(member => member.notice_given == today) { continue }
    for i, member in agreement.members {
      if member.notice_given == today { depart(edit accounts[i], agreement, member, today, on) }
    }

    weights =
      accounts.map(account => if account.departure is none { Int(account.share) } else { 0 })
    rooms = accounts.map(account => account.share + account.cap - account.obligation)
    for i, part in divide_within(unfunded(agreement, accounts), weights, rooms) {
      accounts[i].obligation += part
    }
  }
}

fn request(agreement: Agreement, account: Account, on: Date) -> Request? {
  if balance(account) <= 0 { return none }

  if agreement.calls.all(call => call.due < on) {
    return Request { due: on, francs: balance(account) }
  }

  leaves = account.departure?.last_day
  for due in on.through(latest_date()) {
    if leaves is some(last) and last <= due { break }
    if not agreement.calls.any(call => call.due == due) { continue }

    to_come = agreement.calls.filter(call => call.due > due).sum(call => call.percent.units)
    called = (account.obligation - in_kind(account)) * (10_000 - to_come) / 10_000
    francs = min(called - account.contribution.paid, balance(account))
    if francs > 0 { return Request { due, francs } }

    // A remaining member only hears of the next call.
    if leaves is none { break }
  }

  Request { due: max(try leaves, on), francs: balance(account) }
}

fn model(agreement: Agreement, on: Date) -> Settlement {
  pieces = agreement.equipment.map(piece => valuation(agreement, piece, on))
  parts = pieces.flat_map(piece => piece.parts)
  moved = pieces.flat_map(piece => piece.fees)
  var accounts = List<Account>()
  for i, share in shares(agreement) {
    accounts.push(opening_account(agreement.members[i], share, parts, moved, on))
  }

  withdraw(edit accounts, agreement, on)
  for edit account in accounts {
    if balance(account) > 0 {
      account.cash_owed = balance(account)
    } else {
      account.surplus = -balance(account)
    }

    account.request = request(agreement, account, on)
  }

  gap = unfunded(agreement, accounts)
  Settlement {
    on,
    budget: agreement.budget,
    unfunded: gap,
    accounts,
    equipment: pieces,
    unassessed: agreement.equipment.flat_map(piece => unassessed(agreement, piece, on)),
    overdue: agreement.equipment.flat_map(piece => late(agreement, piece, on)),
  }
}

test "every field of a settlement agrees with the model" (plan: Plan, today: Day) {
  agreement = plan.agreement()
  expect settlement.settle(agreement, today.date()) == model(agreement, today.date())
}
