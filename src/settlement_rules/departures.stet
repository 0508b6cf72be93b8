// Rule 5: what a departing member owes, and who bears the gap that it leaves.
part of settlement

pub spec fn days_in_project(agreement: Agreement) -> Int {
  time.days_between(agreement.start, agreement.end) + 1
}

pub spec fn days_through(last_day: Date, agreement: Agreement) -> Int {
  if last_day < agreement.start { return 0 }
  time.days_between(agreement.start, min(last_day, agreement.end)) + 1
}

// What a member had paid by the end of a day, less its refunds.
pub spec fn net_cash(member: Member, day: Date) -> Int {
  member.payments.sum(payment => if payment.date <= day { payment.francs } else { 0 })
}

pub spec fn equipment_in(contribution: Contribution) -> Int {
  contribution.delivered + contribution.assessed + contribution.promised + contribution.fees
}

// A member's arrears are what its cash at notice fell short of the earlier calls, on its share less
// every piece that it had held.
pub spec fn has_arrears(member: Member, francs: Int, share: Int, agreement: Agreement) -> Bool {
  given = member.notice_given else return false
  share_less_pieces = share - arrears.value_held(member.name, agreement.equipment, given)
  portion = arrears.portion_before(given, agreement.calls)
  arrears.are_arrears(francs, share_less_pieces, portion, net_cash(member, given))
}

// What a member has yet to pay of its arrears at notice. Refunds don't count in this.
pub spec fn unpaid_arrears(arrears_at_notice: Int, member: Member, on: Date) -> Int {
  given = member.notice_given else return 0
  since = member.payments.sum(payment => if given < payment.date <= on {
    max(payment.francs, 0)
  } else {
    0
  })

  max(arrears_at_notice - since, 0)
}

// A departing member's equipment stays in. So does its cash at the end of the day of its notice
// with its arrears then, or its cash now with its unpaid arrears, if that's less.
pub spec fn what_stays_in(
  contribution: Contribution,
  arrears_at_notice: Int,
  member: Member,
  on: Date,
) -> Int {
  given = member.notice_given else return 0
  at_notice = net_cash(member, given)
  unpaid = unpaid_arrears(arrears_at_notice, member, on)
  equipment_in(contribution) + min(at_notice + arrears_at_notice, contribution.paid + unpaid)
}

// The charge is the obligation at notice, pro rata by day and rounded down. The member owes that,
// or what stays in if that's more, up to the obligation that it had.
pub spec fn is_charged(
  account: Account,
  departure: Departure,
  member: Member,
  agreement: Agreement,
  on: Date,
) -> Bool {
  Departure { last_day, obligation_at_notice, notice_charge, arrears_at_notice } = departure
  days = days_in_project(agreement)
  stays_in = what_stays_in(account.contribution, arrears_at_notice, member, on)
  notice_charge * days
      <= obligation_at_notice * days_through(last_day, agreement)
      < (notice_charge + 1) * days
    and notice_charge <= account.obligation <= obligation_at_notice
    and account.obligation == max(notice_charge, min(stays_in, obligation_at_notice))
}

// 5. A member that has given notice owes its charge, and no more than it owed then. Any other
// member owes at least its share.
pub spec fn charges_for_notice(settled: Settlement, agreement: Agreement, on: Date) -> Bool {
  settled.accounts.size == agreement.members.size and every i, member in agreement.members {
    account = settled.accounts[i]
    if account.departure is some(departure) {
      has_given_notice(member, on)
        and end_of_notice(member, agreement) == departure.last_day
        and account.share <= departure.obligation_at_notice
        and has_arrears(member, departure.arrears_at_notice, account.share, agreement)
        and is_charged(account, departure, member, agreement, on)
    } else {
      not has_given_notice(member, on) and account.obligation >= account.share
    }
  }
}

// By what `settle` claims, a leaver whose obligation is above its charge owes no cash but its
// unpaid arrears. So it's never billed again for what it has paid, or for a refund.
pub proof fn no_arrears_are_billed_twice(settled: Settlement, agreement: Agreement, on: Date) {
  require charges_for_notice(settled, agreement, on), states_balances(settled, agreement, on)
  claim every i, account in settled.accounts {
    if account.departure is some(departure) and account.obligation > departure.notice_charge {
      account.cash_owed <= unpaid_arrears(departure.arrears_at_notice, agreement.members[i], on)
    }
  }
}

pub spec fn standing(account: Account, member: Member, on: Date) -> Standing {
  Standing {
    share: account.share,
    cap: account.cap,
    notice_given: if has_given_notice(member, on) { member.notice_given } else { none },
    increase: (account.departure?.obligation_at_notice else account.obligation) - account.share,
    obligation: account.obligation,
  }
}

pub spec fn standings(accounts: [Account], agreement: Agreement, on: Date) -> [Standing] {
  claim result.size == min(accounts.size, agreement.members.size)
  claim every i, each in result { each == standing(accounts[i], agreement.members[i], on) }

  range_list(0, min(accounts.size, agreement.members.size))
    .map(i => standing(accounts[i], agreement.members[i], on))
}

// A remaining member's obligation, and a departing member's obligation at notice, is its share and
// its part of the gaps from earlier notices. This is what bounds rule 5's charge from above.
pub spec fn divides_gaps_fairly(settled: Settlement, agreement: Agreement, on: Date) -> Bool {
  all = standings(settled.accounts, agreement, on)
  all.size == agreement.members.size
    and every member in all { fairness.bears_its_part(member, all) }
}
