// What would wrong a member that gives notice, tried on drawn agreements.
import ../plans { Day, Plan }
import ../settlement { settle }

test "no member owes more for leaving than if it had stayed" (plan: Plan, today: Day) {
  agreement = plan.agreement()
  for i, account in settle(agreement, today.date()).accounts {
    var stayed = copy agreement
    stayed.members[i].notice_given = none
    expect account.obligation <= settle(stayed, today.date()).accounts[i].obligation
  }
}

test "a member is charged on what it would owe if the notices had stopped just before its own" (
  plan: Plan,
  today: Day,
) {
  agreement = plan.agreement()
  settled = settle(agreement, today.date())
  for i, account in settled.accounts {
    departure = account.departure else continue
    given = agreement.members[i].notice_given else panic("it has given notice")
    var earlier = copy agreement
    for edit member in earlier.members {
      if member.notice_given is some(other) and other >= given { member.notice_given = none }
    }

    expect departure.obligation_at_notice == settle(earlier, today.date()).accounts[i].obligation
  }
}

test "no member owes more for what it has paid or been refunded since its notice" (
  plan: Plan,
  today: Day,
) {
  agreement = plan.agreement()
  for i, account in settle(agreement, today.date()).accounts {
    given = agreement.members[i].notice_given else continue
    var idle = copy agreement
    idle.members[i].payments.retain(payment => payment.date <= given)
    expect account.obligation <= settle(idle, today.date()).accounts[i].obligation
  }
}
