// The library's entry point: `settle` turns an agreement into what everyone owes on a given day.
import json { Json }
import time { Date }
import ./agreement { Agreement, Member }
import ./cash { Request, Target }
import ./equipment { Credit, Valuation }
import ./formula
import ./money { Francs }
import ./validation { Problem }
import ./withdrawals { Notice, Position, Stake }

pub data Settlement {
  on: Date,
  budget: Francs,
  unfunded: Francs,
  accounts: List<Account>,  // These two are in the agreement's order.
  equipment: List<Valuation>,
}

pub Settlement is Json

pub data Account {
  member: Text,
  share: Francs,  // What the formula gave it, before any withdrawal.
  cap: Francs,
  obligation: Francs,
  departure: Departure?,
  contribution: Contribution,
  cash_owed: Francs,  // What's left to pay, over all the calls.
  surplus: Francs,    // What it contributes beyond its obligation, which the project owes back.
  request: Request?,
}

pub data Departure { last_day: Date, obligation_at_notice: Francs, notice_charge: Francs }

// What counts toward an obligation: equipment that's delivered or still promised, and cash.
pub data Contribution { delivered: Francs, promised: Francs, paid: Int }

pub fn Contribution.total(self) -> Int { @delivered + @promised + @paid }

// Settles the agreement as it stands at the end of the day `on`. A notice, a delivery, a
// reassignment or a payment with a later date doesn't count yet.
pub fn settle(agreement: Agreement, on: Date) -> Settlement fails Problem {
  validation.check(agreement)

  last_days = agreement.last_days(on)
  valuations = agreement.equipment.map(piece => equipment.value(piece, on, last_days))
  credits = equipment.totals(valuations)
  contributions = agreement.members.map(member => contribution(member, credits, on))

  stakes = stakes_of(agreement, contributions, on)
  resettlement = withdrawals.resettle(stakes)
  target = cash.next_target(agreement.calls, on)
  accounts = List.filled_by(stakes.size, i => {
    account(
      agreement.members[i],
      stakes[i],
      resettlement.positions[i],
      contributions[i],
      target,
      on,
    )
  })

  Settlement {
    on,
    budget: agreement.budget,
    unfunded: resettlement.unfunded,
    accounts,
    equipment: valuations,
  }
}

fn contribution(member: Member, credits: Map<Credit, Francs>, on: Date) -> Contribution {
  Contribution {
    delivered: credits.get(:delivered(member.name)) else 0,
    promised: credits.get(:promised(member.name)) else 0,
    paid: member.payments.sum(payment => if payment.date <= on { payment.francs } else { 0 }),
  }
}

fn stakes_of(agreement: Agreement, contributions: [Contribution], on: Date) -> List<Stake>
    fails Problem {
  shares = formula.shares(agreement)
  var stakes = List<Stake>()
  for i, member in agreement.members {
    notice = notice_of(agreement, member, contributions[i].total(), on)
    stakes.push(Stake { share: shares[i], cap: cap_in_francs(member, shares[i]), notice })
  }

  stakes
}

// A percentage is rounded down, since a cap mustn't be exceeded by even part of a franc.
fn cap_in_francs(member: Member, share: Francs) -> Francs fails Problem {
  match member.cap {
    :francs(francs) => francs
    :percent(percent) => share.mul_div(percent.units, money.hundred_percent, :floor)
      else fail :cap_too_large(member.name)
  }
}

fn notice_of(agreement: Agreement, member: Member, contributed: Int, on: Date) -> Notice? {
  given = try member.notice_given
  last_day = try agreement.last_day(member, on)
  project_days = time.days_between(agreement.start, agreement.end) + 1

  // Any days of notice before the project starts, or after it ends, cost nothing.
  days_served = (time.days_between(agreement.start, last_day) + 1).clamp(0, project_days)
  Notice { given, last_day, days_served, project_days, contributed }
}

fn account(
  member: Member,
  stake: Stake,
  position: Position,
  contribution: Contribution,
  next_call: Target,
  on: Date,
) -> Account {
  obligation_at_notice = stake.share + position.increase
  departure = stake.notice.map(notice => Departure {
    last_day: notice.last_day,
    obligation_at_notice,
    notice_charge: notice.charge(obligation_at_notice),
  })

  cash_share = position.obligation - contribution.delivered - contribution.promised
  request = if departure is some(leaving) {
    next_call.departing_request(cash_share, contribution.paid, leaving.last_day, on)
  } else {
    next_call.request(cash_share, contribution.paid)
  }

  Account {
    member: member.name,
    share: stake.share,
    cap: stake.cap,
    obligation: position.obligation,
    departure,
    contribution,
    cash_owed: max(cash_share - contribution.paid, 0),
    surplus: max(contribution.paid - cash_share, 0),
    request,
  }
}
