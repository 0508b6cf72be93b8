// The rules in NOTES.md, as `settle` claims them. Each compares the settlement with the agreement
// itself, and calls none of the code that worked it out.
part of settlement

// Whether each cap would fit in an Int, even if that member's share were the whole budget.
pub spec fn has_countable_caps(agreement: Agreement) -> Bool {
  every member in agreement.members {
    not is_within_cap(Int.max_value() + 1, agreement.budget, member.cap)
  }
}

// 1. A piece's parts add up to its agreed value, each is credited to one builder at most, and a
// member's credit is just the parts and fees that name it.
pub spec fn credits_each_piece_once(settled: Settlement, agreement: Agreement) -> Bool {
  settled.equipment.size == agreement.equipment.size
    and has_distinct_names(agreement.members)
    and (every i, piece in agreement.equipment {
      settled.equipment[i].parts.sum(part => part.francs) == piece.value
    })
    and every account in settled.accounts {
      account.contribution.delivered == settled.equipment.sum(
        piece => equipment.total_of(piece.parts, :delivered(account.member))
      )
        and account.contribution.assessed == settled.equipment.sum(
          piece => equipment.total_of(piece.parts, :assessed(account.member))
        )
        and account.contribution.promised == settled.equipment.sum(
          piece => equipment.total_of(piece.parts, :promised(account.member))
        )
        and account.contribution.fees
          == settled.equipment.sum(piece => restart.gain_from(piece.fees, account.member))
    }
}

// 10. A milestone's parts add up to its percent, and are credited to the builders that held the
//     piece.
pub spec fn values_milestones(settled: Settlement, agreement: Agreement, on: Date) -> Bool {
  settled.equipment.size == agreement.equipment.size and any last_days: Map<Text, Date> {
    agreement.are_last_days(last_days, on) and every i, piece in agreement.equipment {
      equipment.is_valuation_of(settled.equipment[i], piece, on, last_days)
    }
  }
}

// Each handover so far moves its fee, as far as the old builder's credit goes, and nothing else
// does.
pub spec fn moves_fees(settled: Settlement, agreement: Agreement, on: Date) -> Bool {
  settled.equipment.size == agreement.equipment.size and every i, piece in agreement.equipment {
    equipment.has_fees_of(settled.equipment[i], piece, on)
  }
}

// 13. Nobody's credit for a piece is below 0, so a fee can't reach its other pieces or its cash.
pub spec fn keeps_fees_within_pieces(settled: Settlement) -> Bool {
  every piece in settled.equipment { equipment.overdraws_nobody(piece) }
}

// Every assessment that's missing is listed, and no other.
pub spec fn lists_missing_assessments(settled: Settlement, agreement: Agreement, on: Date) -> Bool {
  any last_days: Map<Text, Date> {
    agreement.are_last_days(last_days, on)
      and missing.are_all_missing(settled.unassessed, agreement.equipment, on, last_days)
  }
}

// Every milestone that's past its due day and still promised is listed, and no other.
pub spec fn lists_overdue_milestones(settled: Settlement, agreement: Agreement, on: Date) -> Bool {
  overdue.are_all_overdue(settled.overdue, agreement.equipment, settled.equipment, on)
}

// So all the members' credit for one piece never comes to more than that piece's parts.
pub proof fn no_piece_is_overcredited(members: [Member], parts: [Part]) {
  require has_distinct_names(members)
  claim members.sum(member => credit_in(parts, member.name)) <= parts.sum(part => part.francs)

  prove every part in parts {
    members.sum(member => credit_of(part, member.name)) <= part.francs
  }

  sum_by_rows_or_columns(
    members,
    parts,
    (member, part) => credit_of(part, member.name),
    member => credit_in(parts, member.name),
    part => members.sum(member => credit_of(part, member.name)),
  )
}

// A piece's fees add nothing to that, since a member gives all that another gets.
pub proof fn fees_add_no_credit(fees: [Fee], piece: Piece, agreement: Agreement, on: Date) {
  spec members = agreement.members

  require has_distinct_names(members), validation.has_valid_builders(piece, agreement, on)
  require every fee in fees { restart.is_agreed(fee, piece, on) }

  claim members.sum(member => restart.gain_from(fees, member.name)) <= 0

  prove every fee in fees { members.sum(member => fee.gain(member.name)) <= 0 }

  sum_by_rows_or_columns(
    members,
    fees,
    (member, fee) => fee.gain(member.name),
    member => restart.gain_from(fees, member.name),
    fee => members.sum(member => fee.gain(member.name)),
  )
}

pub spec fn credit_of(part: Part, name: Text) -> Int {
  match part.credit {
    :delivered(by) | :assessed(by) | :promised(by) => if by == name { part.francs } else { 0 }
    :unassigned => 0
  }
}

pub spec fn credit_in(parts: [Part], name: Text) -> Int { parts.sum(part => credit_of(part, name)) }

pub spec fn is_within_cap(increase: Int, share: Int, cap: Cap) -> Bool {
  match cap {
    :francs(francs) => increase <= francs
    :percent(percent) => increase * 10_000 <= share * percent.units
  }
}

pub spec fn is_largest_increase(increase: Int, share: Int, cap: Cap) -> Bool {
  is_within_cap(increase, share, cap) and not is_within_cap(increase + 1, share, cap)
}

// The share that rule 2 measures from is the formula's, apart from rounding, and the cap that's
// reported is the agreed one.
pub spec fn follows_formula(settled: Settlement, agreement: Agreement) -> Bool {
  settled.accounts.size == agreement.members.size and every i, member in agreement.members {
    account = settled.accounts[i]
    formula.is_share_of(account.share, member, agreement)
      and is_largest_increase(account.cap, account.share, member.cap)
  }
}

// 2. No member's increase exceeds its cap.
pub spec fn keeps_to_caps(settled: Settlement, agreement: Agreement) -> Bool {
  settled.accounts.size == agreement.members.size and every i, member in agreement.members {
    account = settled.accounts[i]
    account.member == member.name
      and is_within_cap(account.obligation - account.share, account.share, member.cap)
  }
}

// 3. Obligations plus the unfunded gap equal the budget, as the original shares did.
pub spec fn covers_budget(settled: Settlement, agreement: Agreement) -> Bool {
  settled.accounts.sum(account => account.obligation) + settled.unfunded == agreement.budget
    and settled.accounts.sum(account => account.share) == agreement.budget
}

// 4. If there's an unfunded gap, one more franc would break each remaining member's cap.
pub spec fn funds_all_it_can(settled: Settlement, agreement: Agreement, on: Date) -> Bool {
  settled.accounts.size == agreement.members.size and every i, member in agreement.members {
    account = settled.accounts[i]
    settled.unfunded == 0
      or has_given_notice(member, on)
      or account.share == 0
      or not is_within_cap(account.obligation - account.share + 1, account.share, member.cap)
  }
}

pub spec fn days_in_project(agreement: Agreement) -> Int {
  time.days_between(agreement.start, agreement.end) + 1
}

pub spec fn days_through(last_day: Date, agreement: Agreement) -> Int {
  if last_day < agreement.start { return 0 }
  time.days_between(agreement.start, min(last_day, agreement.end)) + 1
}

// What a member had paid by the end of a day, less its refunds.
pub spec fn net_cash(member: Member, day: Date) -> Int {
  member.payments.sum(payment => if payment.date <= day { payment.francs } else { 0 })
}

pub spec fn equipment_in(contribution: Contribution) -> Int {
  contribution.delivered + contribution.assessed + contribution.promised + contribution.fees
}

// A member's arrears are what its cash at notice fell short of the earlier calls, on its share less
// every piece that it had held.
pub spec fn has_arrears(member: Member, francs: Int, share: Int, agreement: Agreement) -> Bool {
  given = member.notice_given else return false
  share_less_pieces = share - arrears.value_held(member.name, agreement.equipment, given)
  portion = arrears.portion_before(given, agreement.calls)
  arrears.are_arrears(francs, share_less_pieces, portion, net_cash(member, given))
}

// What a member has yet to pay of its arrears at notice. Refunds don't count in this.
pub spec fn unpaid_arrears(arrears_at_notice: Int, member: Member, on: Date) -> Int {
  given = member.notice_given else return 0
  since = member.payments.sum(payment => if given < payment.date <= on {
    max(payment.francs, 0)
  } else {
    0
  })

  max(arrears_at_notice - since, 0)
}

// A departing member's equipment stays in. So does its cash at the end of the day of its notice
// with its arrears then, or its cash now with its unpaid arrears, if that's less.
pub spec fn what_stays_in(
  contribution: Contribution,
  arrears_at_notice: Int,
  member: Member,
  on: Date,
) -> Int {
  given = member.notice_given else return 0
  at_notice = net_cash(member, given)
  unpaid = unpaid_arrears(arrears_at_notice, member, on)
  equipment_in(contribution) + min(at_notice + arrears_at_notice, contribution.paid + unpaid)
}

// The charge is the obligation at notice, pro rata by day and rounded down. The member owes that,
// or what stays in if that's more, up to the obligation that it had.
pub spec fn is_charged(
  account: Account,
  departure: Departure,
  member: Member,
  agreement: Agreement,
  on: Date,
) -> Bool {
  Departure { last_day, obligation_at_notice, notice_charge, arrears_at_notice } = departure
  days = days_in_project(agreement)
  stays_in = what_stays_in(account.contribution, arrears_at_notice, member, on)
  notice_charge * days
      <= obligation_at_notice * days_through(last_day, agreement)
      < (notice_charge + 1) * days
    and notice_charge <= account.obligation <= obligation_at_notice
    and account.obligation == max(notice_charge, min(stays_in, obligation_at_notice))
}

// 5. A member that has given notice owes its charge, and no more than it owed then. Any other
// member owes at least its share.
pub spec fn charges_for_notice(settled: Settlement, agreement: Agreement, on: Date) -> Bool {
  settled.accounts.size == agreement.members.size and every i, member in agreement.members {
    account = settled.accounts[i]
    if account.departure is some(departure) {
      has_given_notice(member, on)
        and end_of_notice(member, agreement) == departure.last_day
        and account.share <= departure.obligation_at_notice
        and has_arrears(member, departure.arrears_at_notice, account.share, agreement)
        and is_charged(account, departure, member, agreement, on)
    } else {
      not has_given_notice(member, on) and account.obligation >= account.share
    }
  }
}

// By what `settle` claims, a leaver whose obligation is above its charge owes no cash but its
// unpaid arrears. So it's never billed again for what it has paid, or for a refund.
pub proof fn no_arrears_are_billed_twice(settled: Settlement, agreement: Agreement, on: Date) {
  require charges_for_notice(settled, agreement, on), states_balances(settled, agreement, on)
  claim every i, account in settled.accounts {
    if account.departure is some(departure) and account.obligation > departure.notice_charge {
      account.cash_owed <= unpaid_arrears(departure.arrears_at_notice, agreement.members[i], on)
    }
  }
}

// 14. By what `settle` claims, every obligation is the formula's share until someone gives notice,
// whatever the fees.
pub proof fn only_notice_moves_obligations(settled: Settlement, agreement: Agreement, on: Date) {
  require covers_budget(settled, agreement), charges_for_notice(settled, agreement, on)
  require every member in agreement.members { not has_given_notice(member, on) }
  claim every account in settled.accounts { account.obligation == account.share }
}

pub spec fn standing(account: Account, member: Member, on: Date) -> Standing {
  Standing {
    share: account.share,
    cap: account.cap,
    notice_given: if has_given_notice(member, on) { member.notice_given } else { none },
    increase: (account.departure?.obligation_at_notice else account.obligation) - account.share,
    obligation: account.obligation,
  }
}

pub spec fn standings(accounts: [Account], agreement: Agreement, on: Date) -> [Standing] {
  claim result.size == min(accounts.size, agreement.members.size)
  claim every i, each in result { each == standing(accounts[i], agreement.members[i], on) }

  range_list(0, min(accounts.size, agreement.members.size))
    .map(i => standing(accounts[i], agreement.members[i], on))
}

// A remaining member's obligation, and a departing member's obligation at notice, is its share and
// its part of the gaps from earlier notices. This is what bounds rule 5's charge from above.
pub spec fn divides_gaps_fairly(settled: Settlement, agreement: Agreement, on: Date) -> Bool {
  all = standings(settled.accounts, agreement, on)
  all.size == agreement.members.size
    and every member in all { fairness.bears_its_part(member, all) }
}

pub spec fn is_balanced(account: Account) -> Bool {
  Contribution { delivered, assessed, promised, fees, paid } = account.contribution
  delivered + assessed + promised + fees + paid + account.cash_owed
      == account.obligation + account.surplus
    and (account.cash_owed == 0 or account.surplus == 0)
}

// Each member's payments so far are counted. What they and its equipment leave of its obligation is
// its cash owed, and what they come to beyond it is its surplus.
pub spec fn states_balances(settled: Settlement, agreement: Agreement, on: Date) -> Bool {
  settled.accounts.size == agreement.members.size and every i, member in agreement.members {
    account = settled.accounts[i]
    account.contribution.paid == net_cash(member, on) and is_balanced(account)
  }
}

pub spec fn asks(account: Account, francs: Int, due: Date) -> Bool {
  if account.request is some(request) {
    francs > 0 and request.francs == francs and request.due == due
  } else {
    francs <= 0
  }
}

// What a member has yet to pay of this portion of its cash, which is in hundredths of a percent.
pub spec fn short_of(account: Account, portion: Int) -> Int {
  called = (account.obligation - equipment_in(account.contribution)) * portion / 10_000
  min(called - account.contribution.paid, account.cash_owed)
}

// Whether a member's request may be at a call on this day. A departing member's is only at one
// that's before its last day and has something to ask of it.
pub spec fn can_ask_on(day: Date, account: Account, calls: [Call], on: Date) -> Bool {
  leaving = account.departure else return on <= day
  on <= day < leaving.last_day and short_of(account, cash.portion_by(day, calls)) > 0
}

// A member is asked for what it's short of the first such call. If a departing member has none, it
// gets its final bill. After the last call, everyone's balance is due at once.
pub spec fn has_right_request(account: Account, calls: [Call], on: Date) -> Bool {
  if cash.are_all_past(calls, on) { return asks(account, account.cash_owed, on) }
  if account.departure is some(leaving)
      and every call in calls { not can_ask_on(call.due, account, calls, on) } {
    return asks(account, account.cash_owed, max(leaving.last_day, on))
  }

  any first in calls {
    can_ask_on(first.due, account, calls, on)
      and (every call in calls {
        first.due <= call.due or not can_ask_on(call.due, account, calls, on)
      })
      and asks(account, short_of(account, cash.portion_by(first.due, calls)), first.due)
  }
}

// This gives each request's amount and date, so rule 6 can't be kept by asking for nothing.
pub spec fn follows_calls(settled: Settlement, agreement: Agreement, on: Date) -> Bool {
  every account in settled.accounts { has_right_request(account, agreement.calls, on) }
}

// 6. By what `settle` claims, a request never takes a member's payments and equipment past its
//    obligation.
pub proof fn only_debts_are_asked_for(settled: Settlement, agreement: Agreement, on: Date) {
  require states_balances(settled, agreement, on), follows_calls(settled, agreement, on)
  claim every i, account in settled.accounts {
    if account.request is some(request) {
      request.francs + net_cash(agreement.members[i], on) + equipment_in(account.contribution)
        <= account.obligation
    }
  }
}

// 9. These are one member's accounts in two settlements, with what `settle` claims of each. If
// nothing has changed for the member, its later request isn't due any sooner.
pub proof fn no_request_is_brought_forward(
  was: Account,
  now: Account,
  calls: [Call],
  earlier: Date,
  later: Date,
) {
  require earlier <= later, calls.sum(call => call.percent.units) == 10_000
  require is_balanced(was), has_right_request(was, calls, earlier)
  require is_balanced(now), has_right_request(now, calls, later)
  require now.obligation == was.obligation, now.departure?.last_day == was.departure?.last_day
  require now.contribution.paid == was.contribution.paid
  require equipment_in(now.contribution) == equipment_in(was.contribution)
  claim if was.request is some(first) and now.request is some(second) { first.due <= second.due }

  // The last call asks for everything, so a final bill isn't overtaken when that call passes.
  if calls.max_by(call => call.due) is some(last) {
    prove cash.portion_by(last.due, calls) == 10_000
    prove short_of(was, cash.portion_by(last.due, calls)) <= 0 or was.cash_owed > 0
    prove was.cash_owed == 0 or short_of(was, cash.portion_by(last.due, calls)) > 0
  }
}

// The rest are steps toward those rules.

spec fn are_valuations_of(
  valuations: [Valuation],
  pieces: [Piece],
  on: Date,
  last_days: Map<Text, Date>,
) -> Bool {
  valuations.size == pieces.size and every i, valuation in valuations {
    valuation.parts.sum(part => part.francs) == pieces[i].value
      and equipment.is_valuation_of(valuation, pieces[i], on, last_days)
      and equipment.has_fees_of(valuation, pieces[i], on)
      and equipment.overdraws_nobody(valuation)
  }
}

spec fn is_notice_of(found: Notice?, member: Member, agreement: Agreement, on: Date) -> Bool {
  notice = found else return not has_given_notice(member, on)
  has_given_notice(member, on)
    and member.notice_given == notice.given
    and end_of_notice(member, agreement) == notice.last_day
    and notice.project_days == days_in_project(agreement)
    and notice.days_served == days_through(notice.last_day, agreement)
}

spec fn is_stake_of(stake: Stake, member: Member, agreement: Agreement, on: Date) -> Bool {
  formula.is_share_of(stake.share, member, agreement)
    and is_largest_increase(stake.cap, stake.share, member.cap)
    and is_notice_of(stake.notice, member, agreement, on)
}

spec fn counts_contribution(
  found: Notice?,
  contribution: Contribution,
  member: Member,
  on: Date,
) -> Bool {
  found is not some(notice)
    or notice.stays_in == what_stays_in(contribution, notice.arrears, member, on)
}

spec fn counts_arrears(found: Notice?, share: Int, member: Member, agreement: Agreement) -> Bool {
  found is not some(notice) or has_arrears(member, notice.arrears, share, agreement)
}

spec fn is_account_of(
  account: Account,
  member: Member,
  stake: Stake,
  position: Position,
  contribution: Contribution,
) -> Bool {
  account.member == member.name
    and account.contribution == contribution
    and account.share == stake.share
    and account.cap == stake.cap
    and account.obligation == position.obligation
    and account.departure?.last_day == stake.notice?.last_day
    and (account.departure is not some(departure)
      or (departure.obligation_at_notice == stake.share + position.increase
        and stake.notice is some(notice)
        and departure.arrears_at_notice == notice.arrears
        and departure.notice_charge
          == departure.obligation_at_notice * notice.days_served / notice.project_days))
}
