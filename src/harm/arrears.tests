// What would wrong a leaver in arrears, or the other members, tried on drawn agreements.
import time { Date }
import ../agreement { Agreement, Payment }
import ../plans { Day, Plan, latest_date }
import ../samples { obligations }
import ../settlement { settle }

// Returns the agreement with a member's payments replaced: on the day of each call before its
// notice, it pays what it's asked for then.
fn paying_each_call(agreement: Agreement, at: Int, given: Date) -> Agreement {
  var paying = copy agreement
  paying.members[at].payments.clear()
  for on in agreement.calls.map(call => call.due).filter(due => due < given).sorted() {
    asked = settle(paying, on).accounts[at].request else continue
    paying.members[at].payments.push(Payment { date: on, francs: asked.francs })
  }

  paying
}

test "a member that skips calls and then gives notice puts no more on the others" (plan: Plan) {
  for i, member in plan.agreement().members {
    given = member.notice_given else continue

    // Arrears leave out what earlier notices and handovers add to a request.
    var agreement = plan.agreement()
    for edit piece in agreement.equipment { piece.reassignments.clear() }
    for edit other in agreement.members {
      if other.notice_given is some(earlier) and earlier < given { other.notice_given = none }
    }

    var skipping = paying_each_call(agreement, i, given)
    owed = obligations(settle(skipping, latest_date()))
    while skipping.members[i].payments.pop() is not none {
      expect obligations(settle(skipping, latest_date())) == owed
    }
  }
}

test "a member that paid each request before its notice has no arrears" (plan: Plan) {
  agreement = plan.agreement()
  for i, member in agreement.members {
    given = member.notice_given else continue
    account = settle(paying_each_call(agreement, i, given), latest_date()).accounts[i]
    expect account.departure?.arrears_at_notice == 0
  }
}

// Takes this much off a member's payments after its notice and up to `on`, as far as they go.
fn take_back(edit payments: List<Payment>, francs: Int, given: Date, on: Date) {
  var left = francs
  for edit payment in payments {
    if payment.francs > 0 and given < payment.date <= on {
      taken = min(payment.francs, left)
      payment.francs -= taken
      left -= taken
    }
  }
}

test "had a leaver paid its arrears at notice and not since, every obligation would be the same" (
  plan: Plan,
  today: Day,
) {
  agreement = plan.agreement()
  on = today.date()
  settled = settle(agreement, on)
  for i, account in settled.accounts {
    departure = account.departure else continue
    date = agreement.members[i].notice_given else panic("it has given notice")
    var paid_up = copy agreement
    take_back(edit paid_up.members[i].payments, departure.arrears_at_notice, date, on)
    paid_up.members[i].payments.push(Payment { date, francs: departure.arrears_at_notice })
    after = settle(paid_up, on)
    expect obligations(after) == obligations(settled)
    expect after.accounts[i].departure?.arrears_at_notice == 0
  }
}
