// Works out what to ask a member for next.
import time { Date }
import ./agreement { Call }
import ./money { Francs }

pub data Request { due: Date, francs: Francs }

// By this day, a member should have paid this much of its cash, in hundredths of a percent.
pub data Target { due: Date, portion: Int } where 0 <= portion <= money.hundred_percent

// Whether a target is for the earliest call that isn't past, and counts every call up to that day.
pub spec fn is_next_target(target: Target, calls: [Call], on: Date) -> Bool {
  if every call in calls { call.due < on } { return target.due == on and target.portion == 10_000 }

  on <= target.due
    and (any call in calls { call.due == target.due })
    and (every call in calls { call.due < on or target.due <= call.due })
    and target.portion
      == calls.sum(call => if call.due > target.due { 0 } else { call.percent.units })
}

// Returns the first call that isn't past. Once they all are, everything is due at once.
pub fn next_target(calls: [Call], on: Date) -> Target {
  claim is_next_target(result, calls, on)

  next = calls.filter(call => call.due >= on).min_by(call => call.due)
    else return Target { due: on, portion: money.hundred_percent }
  portion = calls.sum(call => if call.due <= next.due { call.percent.units } else { 0 })
  Target { due: next.due, portion }
}

// Asks for what a member is short of the target, so a missed call is caught up and an early payment
// counts. `cash_share` is its obligation less its equipment, and may be negative.
pub fn Target.request(self, cash_share: Int, paid: Int) -> Request? {
  claim if result is some(request) { 0 < request.francs <= cash_share - paid }
  claim if @portion == money.hundred_percent and paid < cash_share {
    result is some(request) and request.francs == cash_share - paid
  }

  called = if cash_share <= 0 {
    cash_share
  } else {
    cash_share.mul_div(@portion, money.hundred_percent, :floor) else never
  }

  if called > paid { Request { due: @due, francs: called - paid } } else { none }
}

// A departing member has to have paid in full by its last day. It gets that final bill as soon as
// the next call has nothing to ask of it, so that it never leaves owing money it wasn't asked for.
pub fn Target.departing_request(
  self,
  cash_share: Int,
  paid: Int,
  last_day: Date,
  on: Date,
) -> Request? {
  claim (result is not none) == (paid < cash_share)
  claim if result is some(request) { 0 < request.francs <= cash_share - paid }

  if @due < last_day and @request(cash_share, paid) is some(request) { return request }
  Target { due: max(last_day, on), portion: money.hundred_percent }.request(cash_share, paid)
}
