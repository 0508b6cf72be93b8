import ./samples { day }

fn staying(share: Francs, cap: Francs) -> Stake { Stake { share, cap } }

// The project lasts 100 days.
fn leaving(share: Francs, given: Str, days_served: Int, stays_in: Int = 0) -> Stake {
  last_day = day("2026-12-31").plus_days(days_served) else panic("that's in 2027")
  notice = Notice { given: day(given), last_day, days_served, project_days: 100, stays_in }
  Stake { share, cap: 1000, notice }
}

// Returns the obligations and the unfunded gap.
fn outcome(stakes: [Stake]) -> (List<Int>, Int) {
  Resettlement { positions, unfunded } = resettle(stakes)
  (positions.map(position => Int(position.obligation)), unfunded)
}

test "with no withdrawal, everyone owes its share" {
  expect outcome([staying(500, 99), staying(300, 99)]) == ([500, 300], 0)
}

test "the gap is spread by share, then under the caps, and the rest is unfunded" {
  leaver = leaving(200, "2027-01-10", 60)
  expect outcome([staying(500, 99), staying(300, 99), leaver]) == ([550, 330, 120], 0)
  expect outcome([staying(500, 99), staying(300, 10), leaver]) == ([570, 310, 120], 0)
  expect outcome([staying(500, 55), staying(300, 10), leaver]) == ([555, 310, 120], 15)
}

test "a member with no share takes none of the gap" {
  expect outcome([staying(0, 99), leaving(200, "2027-01-10", 60)]) == ([0, 120], 80)
}

test "a departing member owes what stays in, up to its obligation" {
  expect outcome([leaving(200, "2027-01-10", 60, stays_in: 150)]) == ([150], 50)
  expect outcome([leaving(200, "2027-01-10", 60, stays_in: 250)]) == ([200], 0)
}

test "a member that leaves later is charged on what it took on before" {
  stakes = [staying(500, 999), leaving(300, "2027-02-10", 90), leaving(200, "2027-01-10", 60)]
  expect outcome(stakes) == ([583, 297, 120], 0)
}

test "members that give notice on the same day take none of each other's gap" {
  stakes = [staying(500, 999), leaving(300, "2027-01-10", 60), leaving(200, "2027-01-10", 60)]
  expect outcome(stakes) == ([700, 180, 120], 0)
}

test "one cap covers all the withdrawals together" {
  stakes = [staying(500, 60), leaving(300, "2027-02-10", 90), leaving(200, "2027-01-10", 60)]
  expect outcome(stakes) == ([560, 297, 120], 23)
}
