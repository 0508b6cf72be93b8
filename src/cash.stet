// Works out what to ask a member for next.
import time { Date }
import ./agreement { Call }
import ./money { Francs }

pub data Request { due: Date, francs: Francs }

// By this day, a member should have paid this much of its cash, in hundredths of a percent.
pub data Target { due: Date, portion: Int } where 0 <= portion <= money.hundred_percent

// How much of a member's cash the calls ask for by the end of a day.
pub spec fn portion_by(day: Date, calls: [Call]) -> Int {
  calls.sum(call => if call.due > day { 0 } else { call.percent.units })
}

pub spec fn are_all_past(calls: [Call], on: Date) -> Bool {
  every call in calls { call.due < on }
}

pub spec fn are_targets(targets: [Target], calls: [Call], on: Date) -> Bool {
  if are_all_past(calls, on) {
    return targets.size == 1 and targets[0].due == on and targets[0].portion == 10_000
  }

  (every call in calls {
    call.due < on or any target in targets { target.due == call.due }
  })
    and every j, target in targets {
      on <= target.due
        and (any call in calls { call.due == target.due })
        and target.portion == portion_by(target.due, calls)
        and every i in 0..j { targets[i].due < target.due }
    }
}

// Returns a target for each day with a call that isn't past, earliest first. Once they all are,
// everything is due at once.
pub fn targets(calls: [Call], on: Date) -> List<Target> {
  claim result.size > 0 and are_targets(result, calls, on)

  in_order = calls.sorted_by(call => call.due)
  var found = List<Target>(), portion = 0
  for i, call in in_order {
    // Each day that's finished, and isn't past, has its target.
    invariant portion == in_order[..i].sum(done => done.percent.units)
    invariant every j, target in found {
      on <= target.due
        and (any each in calls { each.due == target.due })
        and target.portion == portion_by(target.due, calls)
        and (i == in_order.size or target.due < in_order[i].due)
        and every k in 0..j { found[k].due < target.due }
    }

    invariant every k in 0..i {
      in_order[k].due < on
        or (i < in_order.size and in_order[k].due == in_order[i].due)
        or any target in found { target.due == in_order[k].due }
    }

    portion += call.percent.units
    is_last_of_day = i + 1 == in_order.size or in_order[i + 1].due > call.due
    if is_last_of_day and call.due >= on {
      proof running_total(calls, in_order, i)
      found.push(Target { due: call.due, portion })
    }
  }

  if found.is_empty() { [Target { due: on, portion: money.hundred_percent }] } else { found }
}

// At the last call of a day, the calls so far are just those that are due by that day.
proof fn running_total(calls: [Call], in_order: [Call], at: Int) {
  require is_permutation(calls, in_order), 0 <= at < in_order.size
  require every i, call in in_order { (call.due <= in_order[at].due) == (i <= at) }
  claim portion_by(in_order[at].due, calls) == in_order[..at + 1].sum(call => call.percent.units)

  day = in_order[at].due
  prove portion_by(day, in_order[..at + 1]) == in_order[..at + 1].sum(call => call.percent.units)
}

// What `request` asks for, if this is more than 0.
pub spec fn Target.shortfall(self, cash_share: Int, paid: Int) -> Int {
  min(cash_share * @portion / 10_000, cash_share) - paid
}

// Whether a departing member is asked for something at this target, before its final bill.
pub spec fn Target.precedes_final_bill(self, cash_share: Int, paid: Int, last_day: Date) -> Bool {
  @due < last_day and @shortfall(cash_share, paid) > 0
}

// Asks for what a member is short of the target, so a missed call is caught up and an early payment
// counts. `cash_share` is its obligation less its equipment, and may be negative.
pub fn Target.request(self, cash_share: Int, paid: Int) -> Request? {
  claim if result is some(request) { 0 < request.francs <= cash_share - paid }
  claim if @portion == money.hundred_percent and paid < cash_share {
    result is some(request) and request.francs == cash_share - paid
  }

  called = if cash_share <= 0 {
    cash_share
  } else {
    cash_share.mul_div(@portion, money.hundred_percent, :floor) else never
  }

  if called > paid { Request { due: @due, francs: called - paid } } else { none }
}

// A departing member is asked at the first target before its last day that it's short of. If
// there's none, it gets its final bill, so that it never leaves owing money that it wasn't asked
// for.
pub fn departing_request(
  targets: [Target],
  cash_share: Int,
  paid: Int,
  last_day: Date,
  on: Date,
) -> Request? {
  claim (result is not none) == (paid < cash_share)
  claim if result is some(request) { 0 < request.francs <= cash_share - paid }
  claim if every target in targets { not target.precedes_final_bill(cash_share, paid, last_day) } {
    result is not some(bill) or (bill.due == max(last_day, on) and bill.francs == cash_share - paid)
  } else {
    result is some(request) and any j, first in targets {
      first.precedes_final_bill(cash_share, paid, last_day)
        and (every i in 0..j {
          not targets[i].precedes_final_bill(cash_share, paid, last_day)
        })
        and request.due == first.due
        and request.francs == first.shortfall(cash_share, paid)
    }
  }

  for target in targets {
    if target.due < last_day and target.request(cash_share, paid) is some(request) {
      return request
    }
  }

  Target { due: max(last_day, on), portion: money.hundred_percent }.request(cash_share, paid)
}
