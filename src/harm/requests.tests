// What would wrong a member that's asked for cash, pays it or is repaid, tried on drawn agreements.
import time { Date }
import ../agreement { Payment }
import ../plans { Day, Plan, all_dates, latest_date }
import ../samples { obligations }
import ../settlement { Account, Contribution, settle }

test "paying a request, or part of it, changes no obligation, and comes off the cash owed" (
  plan: Plan,
  today: Day,
  part: u8,
) {
  agreement = plan.agreement()
  on = today.date()
  before = settle(agreement, on)
  for i, account in before.accounts {
    asked = account.request else continue
    for francs in [Int(asked.francs), min(Int(part) + 1, asked.francs)] {
      var paying = copy agreement
      paying.members[i].payments.push(Payment { date: on, francs })
      after = settle(paying, on)
      expect obligations(after) == obligations(before)
      expect after.accounts[i].cash_owed == account.cash_owed - francs
    }
  }
}

test "repaying a surplus, or part of it, changes nobody's obligation" (
  plan: Plan,
  today: Day,
  held_back: u8,
) {
  agreement = plan.agreement()
  on = today.date()
  before = settle(agreement, on)
  for i, account in before.accounts {
    if account.surplus == 0 { continue }
    for left in [0, min(Int(held_back), account.surplus - 1)] {
      var repaid = copy agreement
      repaid.members[i].payments.push(Payment { date: on, francs: left - account.surplus })
      after = settle(repaid, on)
      expect obligations(after) == obligations(before) and after.accounts[i].surplus == left
    }
  }
}

test "paying the last requests settles each account, and changes nobody's obligation" (plan: Plan) {
  var agreement = plan.agreement()
  on = latest_date()
  before = settle(agreement, on)
  for i, account in before.accounts {
    if account.request is some(asked) {
      agreement.members[i].payments.push(Payment { date: on, francs: asked.francs })
    }
  }

  for i, account in settle(agreement, on).accounts {
    expect account.cash_owed == 0 and account.request is none
    expect account.obligation == before.accounts[i].obligation
    expect account.surplus == before.accounts[i].surplus
  }
}

test "a member that pays each request is never asked twice, and ends up owing nothing" (
  plan: Plan,
) {
  var agreement = plan.agreement()
  for on in agreement.calls.map(call => call.due).sorted() + [latest_date()] {
    for i, account in settle(agreement, on).accounts {
      if account.request is some(asked) and asked.due == on {
        agreement.members[i].payments.push(Payment { date: on, francs: asked.francs })
      }
    }

    expect settle(agreement, on).accounts.all(account => account.request?.due != on)
  }

  // A notice period may run past the last generated day, and its final bill is then still to come.
  for account in settle(agreement, latest_date()).accounts {
    expect account.cash_owed == (account.request?.francs else 0)
  }
}

// A member's obligation, credit, payments and last day.
fn situation(account: Account) -> (Int, Int, Int, Date?) {
  Contribution { delivered, assessed, promised, fees, paid } = account.contribution
  (account.obligation, delivered + assessed + promised + fees, paid, account.departure?.last_day)
}

test "while nothing changes for a member, its request is never brought forward" (
  plan: Plan,
  pays_ahead_on: Day,
) {
  // Everyone pays one request as soon as it's made, which puts them ahead of the calls.
  var agreement = plan.agreement()
  date = pays_ahead_on.date()
  for i, account in settle(agreement, date).accounts {
    asked = account.request else continue
    agreement.members[i].payments.push(Payment { date, francs: asked.francs })
  }

  history = all_dates().map(on => settle(agreement, on).accounts)
  for step in 1..history.size {
    for i, now in history[step] {
      was = history[step - 1][i]
      if situation(now) == situation(was)
          and was.request is some(earlier)
          and now.request is some(later) {
        expect later.due >= earlier.due
      }
    }
  }
}
