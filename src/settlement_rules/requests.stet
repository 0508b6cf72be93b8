// Rules 6 and 9: each member's balance, and what it's asked for next.
part of settlement

pub spec fn is_balanced(account: Account) -> Bool {
  Contribution { delivered, assessed, promised, fees, paid } = account.contribution
  delivered + assessed + promised + fees + paid + account.cash_owed
      == account.obligation + account.surplus
    and (account.cash_owed == 0 or account.surplus == 0)
}

// Each member's payments so far are counted. What they and its equipment leave of its obligation is
// its cash owed, and what they come to beyond it is its surplus.
pub spec fn states_balances(settled: Settlement, agreement: Agreement, on: Date) -> Bool {
  settled.accounts.size == agreement.members.size and every i, member in agreement.members {
    account = settled.accounts[i]
    account.contribution.paid == net_cash(member, on) and is_balanced(account)
  }
}

pub spec fn asks(account: Account, francs: Int, due: Date) -> Bool {
  if account.request is some(request) {
    francs > 0 and request.francs == francs and request.due == due
  } else {
    francs <= 0
  }
}

// What a member has yet to pay of this portion of its cash, which is in hundredths of a percent.
pub spec fn short_of(account: Account, portion: Int) -> Int {
  called = (account.obligation - equipment_in(account.contribution)) * portion / 10_000
  min(called - account.contribution.paid, account.cash_owed)
}

// Whether a member's request may be at a call on this day. A departing member's is only at one
// that's before its last day and has something to ask of it.
pub spec fn can_ask_on(day: Date, account: Account, calls: [Call], on: Date) -> Bool {
  leaving = account.departure else return on <= day
  on <= day < leaving.last_day and short_of(account, cash.portion_by(day, calls)) > 0
}

// A member is asked for what it's short of the first such call. If a departing member has none, it
// gets its final bill. After the last call, everyone's balance is due at once.
pub spec fn has_right_request(account: Account, calls: [Call], on: Date) -> Bool {
  if cash.are_all_past(calls, on) { return asks(account, account.cash_owed, on) }
  if account.departure is some(leaving)
      and every call in calls { not can_ask_on(call.due, account, calls, on) } {
    return asks(account, account.cash_owed, max(leaving.last_day, on))
  }

  any first in calls {
    can_ask_on(first.due, account, calls, on)
      and (every call in calls {
        first.due <= call.due or not can_ask_on(call.due, account, calls, on)
      })
      and asks(account, short_of(account, cash.portion_by(first.due, calls)), first.due)
  }
}

// This gives each request's amount and date, so rule 6 can't be kept by asking for nothing.
pub spec fn follows_calls(settled: Settlement, agreement: Agreement, on: Date) -> Bool {
  every account in settled.accounts { has_right_request(account, agreement.calls, on) }
}

// 6. By what `settle` claims, a request never takes a member's payments and equipment past its
//    obligation.
pub proof fn only_debts_are_asked_for(settled: Settlement, agreement: Agreement, on: Date) {
  require states_balances(settled, agreement, on), follows_calls(settled, agreement, on)
  claim every i, account in settled.accounts {
    if account.request is some(request) {
      request.francs + net_cash(agreement.members[i], on) + equipment_in(account.contribution)
        <= account.obligation
    }
  }
}

// 9. These are one member's accounts in two settlements, with what `settle` claims of each. If
// nothing has changed for the member, its later request isn't due any sooner.
pub proof fn no_request_is_brought_forward(
  was: Account,
  now: Account,
  calls: [Call],
  earlier: Date,
  later: Date,
) {
  require earlier <= later, calls.sum(call => call.percent.units) == 10_000
  require is_balanced(was), has_right_request(was, calls, earlier)
  require is_balanced(now), has_right_request(now, calls, later)
  require now.obligation == was.obligation, now.departure?.last_day == was.departure?.last_day
  require now.contribution.paid == was.contribution.paid
  require equipment_in(now.contribution) == equipment_in(was.contribution)
  claim if was.request is some(first) and now.request is some(second) { first.due <= second.due }

  // The last call asks for everything, so a final bill isn't overtaken when that call passes.
  if calls.max_by(call => call.due) is some(last) {
    prove cash.portion_by(last.due, calls) == 10_000
    prove short_of(was, cash.portion_by(last.due, calls)) <= 0 or was.cash_owed > 0
    prove was.cash_owed == 0 or short_of(was, cash.portion_by(last.due, calls)) > 0
  }
}
