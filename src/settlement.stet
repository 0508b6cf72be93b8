// `settle` turns an agreement into what everyone owes on a given day.
//
// The files in settlement_rules/ state what it claims, and are listed here in the order of the
// numbered rules in NOTES.md. Each rule compares the settlement with the agreement itself, and
// calls none of the code that worked it out.
part settlement_rules/credit, settlement_rules/obligations, settlement_rules/departures
part settlement_rules/requests, settlement_rules/pieces, settlement_rules/steps

import json { Json }
import time { Date }
import ./agreement { Agreement, Call, Cap, Member, Piece }
import ./agreement { end_of_notice, has_distinct_names, has_given_notice }
import ./arrears
import ./cash { Request, Target }
import ./equipment { Credit, Part, Valuation }
import ./fairness { Standing }
import ./formula
import ./missing { MissingAssessment }
import ./money { Francs }
import ./overdue { OverdueMilestone }
import ./restart { Fee }
import ./validation { Problem }
import ./withdrawals { Notice, Position, Resettlement, Stake }

pub data Settlement {
  on: Date,
  budget: Francs,
  unfunded: Francs,
  accounts: List<Account>,  // These four are in the agreement's order.
  equipment: List<Valuation>,
  unassessed: List<MissingAssessment> = [],
  overdue: List<OverdueMilestone> = [],
}

pub Settlement is Json

pub data Account {
  member: Text,
  share: Francs,  // What the formula gave it, before any withdrawal.
  cap: Francs,
  obligation: Francs,
  departure: Departure?,
  contribution: Contribution,
  cash_owed: Francs,  // What's left to pay, over all the calls.
  surplus: Francs,    // What it contributes beyond its obligation, which the project owes back.
  request: Request?,
}

pub data Departure {
  last_day: Date,
  obligation_at_notice: Francs,
  notice_charge: Francs,
  arrears_at_notice: Francs = 0,  // What it was short of the calls then, even if it has paid since.
}

// What counts toward an obligation: equipment that's delivered, assessed or still promised, restart
// fees, and cash.
pub data Contribution {
  delivered: Francs,
  assessed: Francs = 0,
  promised: Francs,
  fees: Int = 0,  // What it got, less what it gave.
  paid: Int,
}

pub fn Contribution.total(self) -> Int { @in_kind() + @paid }

fn Contribution.in_kind(self) -> Int { @delivered + @assessed + @promised + @fees }

// Settles the agreement as it stands at the end of the day `on`. A notice, a delivery, an
// assessment, a reassignment or a payment with a later date doesn't count yet.
pub fn settle(agreement: Agreement, on: Date) -> Settlement fails Problem {
  claim terminates
  claim if succeeds { validation.is_valid(agreement, on) }
  claim if validation.is_valid(agreement, on) and has_countable_caps(agreement) { succeeds }
  claim if succeeds { result.on == on and result.budget == agreement.budget }
  claim if succeeds { credits_each_piece_once(result, agreement) }
  claim if succeeds { follows_formula(result, agreement) }
  claim if succeeds { keeps_to_caps(result, agreement) }
  claim if succeeds { covers_budget(result, agreement) }
  claim if succeeds { funds_all_it_can(result, agreement, on) }
  claim if succeeds { charges_for_notice(result, agreement, on) }
  claim if succeeds { divides_gaps_fairly(result, agreement, on) }
  claim if succeeds { states_balances(result, agreement, on) }
  claim if succeeds { follows_calls(result, agreement, on) }
  claim if succeeds { values_milestones(result, agreement, on) }
  claim if succeeds { lists_missing_assessments(result, agreement, on) }
  claim if succeeds { lists_overdue_milestones(result, agreement, on) }
  claim if succeeds { moves_fees(result, agreement, on) }
  claim if succeeds { keeps_fees_within_pieces(result) }

  places = agreement.places()
  validation.check(agreement, places, on)

  last_days = agreement.last_days(on)
  (valuations, late) = value_pieces(agreement.equipment, on, last_days, places)
  credits = equipment.totals(valuations)
  fees = equipment.net_fees(valuations)
  unassessed = missing.in_all(agreement.equipment, on, last_days)
  contributions = agreement.members.map(member => contribution(member, credits, fees, on))

  stakes = stakes_of(agreement, contributions, on)
  Resettlement { positions, unfunded } = withdrawals.resettle(stakes)
  targets = cash.targets(agreement.calls, on)
  var accounts = List<Account>()
  for i, member in agreement.members {
    invariant accounts.size == i
    invariant every j, done in accounts {
      is_account_of(done, agreement.members[j], stakes[j], positions[j], contributions[j])
    }

    invariant every done in accounts {
      is_balanced(done) and has_right_request(done, agreement.calls, on)
    }

    invariant accounts.sum(done => done.share) == stakes[..i].sum(stake => stake.share)
    invariant accounts.sum(done => done.obligation) == withdrawals.total_obligation(positions[..i])

    accounts.push(account(member, stakes[i], positions[i], contributions[i], targets, on))
  }

  prove standings(accounts, agreement, on) == withdrawals.standings(positions, stakes)
  Settlement {
    on,
    budget: agreement.budget,
    unfunded,
    accounts,
    equipment: valuations,
    unassessed,
    overdue: late,
  }
}

// Returns each piece's valuation, and the milestones that are overdue.
fn value_pieces(
  pieces: [Piece],
  on: Date,
  last_days: Map<Text, Date>,
  places: Map<Text, Int>,
) -> (List<Valuation>, List<OverdueMilestone>) {
  proved require every piece in pieces { equipment.can_value(piece) }
  claim are_valuations_of(result.0, pieces, on, last_days)
  claim overdue.are_all_overdue(result.1, pieces, result.0, on)

  var valuations = List<Valuation>(), late = List<OverdueMilestone>()
  for piece in pieces {
    valued = equipment.value(piece, on, last_days, places)
    late.append(overdue.in_piece(piece, valued, on))
    valuations.push(take valued.valuation)
  }

  (valuations, late)
}

fn contribution(
  member: Member,
  credits: Map<Credit, Francs>,
  fees: Map<Text, Int>,
  on: Date,
) -> Contribution {
  Contribution {
    delivered: credits.get(:delivered(member.name)) else 0,
    assessed: credits.get(:assessed(member.name)) else 0,
    promised: credits.get(:promised(member.name)) else 0,
    fees: fees.get(member.name) else 0,
    paid: paid_by(member, on),
  }
}

// A member's cash, net of refunds, at the end of a day.
fn paid_by(member: Member, day: Date) -> Int {
  member.payments.sum(payment => if payment.date <= day { payment.francs } else { 0 })
}

fn stakes_of(agreement: Agreement, contributions: [Contribution], on: Date) -> List<Stake>
    fails Problem {
  proved require validation.has_valid_formula(agreement), has_distinct_names(agreement.members)
  claim if has_countable_caps(agreement) { succeeds }
  claim if succeeds {
    result.size == agreement.members.size
      and result.sum(stake => stake.share) == agreement.budget
      and every i, stake in result {
        is_stake_of(stake, agreement.members[i], agreement, on)
          and counts_contribution(stake.notice, contributions[i], agreement.members[i], on)
          and counts_arrears(stake.notice, stake.share, agreement.members[i], agreement)
      }
  }

  shares = formula.shares(agreement)
  values_held = arrears.values_held(agreement)
  var stakes = List<Stake>()
  for i, member in agreement.members {
    invariant stakes.size == i and stakes.sum(stake => stake.share) == shares[..i].sum()

    share_less_pieces = shares[i] - (values_held.get(member.name) else 0)
    notice = notice_of(agreement, member, contributions[i], share_less_pieces, on)
    stakes.push(Stake { share: shares[i], cap: cap_in_francs(member, shares[i]), notice })
  }

  stakes
}

// A percentage is rounded down, since a cap mustn't be exceeded by even part of a franc.
fn cap_in_francs(member: Member, share: Francs) -> Francs fails Problem {
  claim succeeds == not is_within_cap(Int.max_value() + 1, share, member.cap)
  claim if succeeds { is_largest_increase(result, share, member.cap) }

  match member.cap {
    :francs(francs) => francs
    :percent(percent) => share.mul_div(percent.units, money.hundred_percent, :floor)
      else fail :cap_too_large(member.name)
  }
}

// `share_less_pieces` counts the pieces that the member had held by the day of its notice.
fn notice_of(
  agreement: Agreement,
  member: Member,
  contribution: Contribution,
  share_less_pieces: Int,
  on: Date,
) -> Notice? {
  claim is_notice_of(result, member, agreement, on)
  claim counts_contribution(result, contribution, member, on)

  given = try member.notice_given
  last_day = try agreement.last_day(member, on)
  project_days = time.days_between(agreement.start, agreement.end) + 1

  // Any days of notice before the project starts, or after it ends, cost nothing.
  days_served = (time.days_between(agreement.start, last_day) + 1).clamp(0, project_days)

  paid_at_notice = paid_by(member, given)
  missed = arrears.at_notice(share_less_pieces, paid_at_notice, agreement.calls, given)
  unpaid = arrears.unpaid(missed, member.payments, given, on)

  // Paying arrears leaves both sides of this `min` as they were, so only cash beyond them can undo
  // a refund. A piece that's taken over after notice can take the whole sum past an Int.
  stays_in = i128(contribution.in_kind()) + min(paid_at_notice + missed, contribution.paid + unpaid)
  Notice { given, last_day, days_served, project_days, stays_in, arrears: missed }
}

fn account(
  member: Member,
  stake: Stake,
  position: Position,
  contribution: Contribution,
  targets: [Target],
  on: Date,
) -> Account {
  claim is_account_of(result, member, stake, position, contribution)
  claim is_balanced(result)
  claim every calls: List<Call> {
    if cash.are_targets(targets, calls, on) { has_right_request(result, calls, on) }
  }

  obligation_at_notice = stake.share + position.increase
  departure = stake.notice.map(notice => Departure {
    last_day: notice.last_day,
    obligation_at_notice,
    notice_charge: notice.charge(obligation_at_notice),
    arrears_at_notice: notice.arrears,
  })

  cash_share = position.obligation - contribution.in_kind()
  request = if departure is some(leaving) {
    cash.departing_request(targets, cash_share, contribution.paid, leaving.last_day, on)
  } else {
    targets[0].request(cash_share, contribution.paid)
  }

  settled = Account {
    member: member.name,
    share: stake.share,
    cap: stake.cap,
    obligation: position.obligation,
    departure,
    contribution,
    cash_owed: max(cash_share - contribution.paid, 0),
    surplus: max(contribution.paid - cash_share, 0),
    request,
  }

  // The rule and the code agree on what the member is short of at each target.
  prove every target in targets {
    max(short_of(settled, target.portion), 0)
      == max(target.shortfall(cash_share, contribution.paid), 0)
  }

  settled
}
