// What the helpers of `settle` claim, as steps toward the rules in the other files here.
part of settlement

spec fn are_valuations_of(
  valuations: [Valuation],
  pieces: [Piece],
  on: Date,
  last_days: Map<Text, Date>,
) -> Bool {
  valuations.size == pieces.size and every i, valuation in valuations {
    valuation.parts.sum(part => part.francs) == pieces[i].value
      and equipment.is_valuation_of(valuation, pieces[i], on, last_days)
      and equipment.has_fees_of(valuation, pieces[i], on)
      and equipment.overdraws_nobody(valuation)
  }
}

spec fn is_notice_of(found: Notice?, member: Member, agreement: Agreement, on: Date) -> Bool {
  notice = found else return not has_given_notice(member, on)
  has_given_notice(member, on)
    and member.notice_given == notice.given
    and end_of_notice(member, agreement) == notice.last_day
    and notice.project_days == days_in_project(agreement)
    and notice.days_served == days_through(notice.last_day, agreement)
}

spec fn is_stake_of(stake: Stake, member: Member, agreement: Agreement, on: Date) -> Bool {
  formula.is_share_of(stake.share, member, agreement)
    and is_largest_increase(stake.cap, stake.share, member.cap)
    and is_notice_of(stake.notice, member, agreement, on)
}

spec fn counts_contribution(
  found: Notice?,
  contribution: Contribution,
  member: Member,
  on: Date,
) -> Bool {
  found is not some(notice)
    or notice.stays_in == what_stays_in(contribution, notice.arrears, member, on)
}

spec fn counts_arrears(found: Notice?, share: Int, member: Member, agreement: Agreement) -> Bool {
  found is not some(notice) or has_arrears(member, notice.arrears, share, agreement)
}

spec fn is_account_of(
  account: Account,
  member: Member,
  stake: Stake,
  position: Position,
  contribution: Contribution,
) -> Bool {
  account.member == member.name
    and account.contribution == contribution
    and account.share == stake.share
    and account.cap == stake.cap
    and account.obligation == position.obligation
    and account.departure?.last_day == stake.notice?.last_day
    and (account.departure is not some(departure)
      or (departure.obligation_at_notice == stake.share + position.increase
        and stake.notice is some(notice)
        and departure.arrears_at_notice == notice.arrears
        and departure.notice_charge
          == departure.obligation_at_notice * notice.days_served / notice.project_days))
}
