import ./samples { day, three_members }

fn target(due: Str, percent: Int) -> Target { Target { due: day(due), portion: percent * 100 } }

test "each target counts every call up to its day, in whatever order they're listed" {
  var calls = three_members().calls
  if each(false, true) { calls.reverse() }
  expect targets(calls, day("2027-01-31"))
    == [target("2027-01-31", 25), target("2027-06-30", 60), target("2027-11-30", 100)]
  expect targets(calls, day("2027-02-01")) == [target("2027-06-30", 60), target("2027-11-30", 100)]
  expect targets(calls, day("2028-03-01")) == [target("2028-03-01", 100)]
}

test "calls on one day make one target" {
  var calls = three_members().calls
  calls[2].due = calls[0].due
  expect targets(calls, day("2027-01-01")) == [target("2027-01-31", 65), target("2027-06-30", 100)]
}

test "calls in hundredths of a percent collect all of the cash" {
  var calls = three_members().calls
  calls[0].percent = 33.33
  calls[1].percent = 33.33
  calls[2].percent = 33.34
  expect calls.map(call => targets(calls, call.due)[0].portion) == [3333, 6666, 10_000]
}

// The request on 1 May to a departing member whose cash comes to 100 francs.
fn departing(paid: Int, last_day: Str) -> Request? {
  on = day("2027-05-01")
  departing_request(targets(three_members().calls, on), 100, paid, day(last_day), on)
}

test "a departing member follows the calls, until none is left before its last day" {
  next = target("2027-06-30", 60)
  expect departing(paid: 0, last_day: "2027-07-01") == Request { due: next.due, francs: 60 }
  expect departing(paid: 0, last_day: "2027-06-30") == Request { due: next.due, francs: 100 }
  expect departing(paid: 0, last_day: "2027-05-26")
    == Request { due: day("2027-05-26"), francs: 100 }
  expect departing(paid: 0, last_day: "2027-04-01")
    == Request { due: day("2027-05-01"), francs: 100 }
}

test "a departing member that's ahead of the calls gets its final bill" {
  expect departing(paid: 70, last_day: "2027-07-01")
    == Request { due: day("2027-07-01"), francs: 30 }
  expect departing(paid: 100, last_day: "2027-07-01") is none
}

test "a departing member that has paid the next call is asked at a later one before its last day" {
  expect departing(paid: 60, last_day: "2027-12-01")
    == Request { due: day("2027-11-30"), francs: 40 }
}

test "a request catches up a missed call, and counts early payments" {
  next = target("2027-06-30", 60)
  expect next.request(501, paid: 0) == Request { due: next.due, francs: 300 }
  expect next.request(501, paid: 299) == Request { due: next.due, francs: 1 }
  expect next.request(501, paid: each(300, 400, 600)) is none
}

test "a member whose equipment covers its share is asked only for what it was overpaid" {
  next = target("2027-06-30", 60)
  expect next.request(-50, paid: each(0, -50)) is none
  expect next.request(-50, paid: -70)?.francs == 20
}
