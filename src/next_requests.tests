// The owner's worked examples of when a member is asked to pay, and for how much.
import ./agreement { Agreement, Call }
import ./cash { Request }
import ./samples { day, payment, request }
import ./worked { cash_only, settled_on }

fn requests(agreement: Agreement, on: Str) -> List<Request?> {
  settled_on(agreement, on).accounts.map(account => account.request)
}

test "settling on a call's own day shows who hasn't paid it" {
  var agreement = cash_only()
  on = "2025-01-31"
  agreement.calls = [
    Call { due: day(on), percent: 50 },
    Call { due: day("2025-04-26"), percent: 50 },
  ]
  agreement.members[0].payments = [payment(on, 100)]
  agreement.members[1].payments = [payment(on, 70)]
  expect requests(agreement, on) == [none, request(on, 30), request(on, 100)]
}

// With nine months of notice, A's last day is 19 October, and its charge is 160.
fn a_leaves_slowly(paid: Int) -> Agreement {
  var agreement = Agreement { ..cash_only(), notice_months: 9 }
  agreement.members[0].payments = [payment("2025-02-01", paid)]
  agreement.members[0].notice_given = day("2025-01-19")
  agreement.calls = [
    Call { due: day("2025-03-31"), percent: 25 },
    Call { due: day("2025-06-30"), percent: 35 },
    Call { due: day("2025-12-31"), percent: 40 },
  ]
  agreement
}

test "a leaver that has paid the next call is told of the one after it" {
  agreement = a_leaves_slowly(paid: 40)
  expect requests(agreement, "2025-03-01")
    == [request("2025-06-30", 56), request("2025-03-31", 55), request("2025-03-31", 55)]
  expect requests(agreement, "2025-04-01")[0] == request("2025-06-30", 56)
}

test "a leaver that has paid every call before its last day gets its final bill" {
  expect requests(a_leaves_slowly(paid: 96), "2025-03-01")[0] == request("2025-10-19", 64)
}

test "a call on a leaver's last day is part of its final bill" {
  var agreement = a_leaves_slowly(paid: 40)
  agreement.calls[1].due = day("2025-10-19")
  expect requests(agreement, "2025-03-01")[0] == request("2025-10-19", 120)
}

test "giving notice doesn't put off a balance that's overdue from the last call" {
  var agreement = a_leaves_slowly(paid: 40)
  agreement.calls[2].due = day("2025-07-31")
  expect requests(agreement, "2025-07-31")[0] == request("2025-07-31", 120)
  expect requests(agreement, "2025-08-01")[0] == request("2025-08-01", 120)
}
