import ./agreement { Reassignment }
import ./samples { assessment, day, magnet }

// C's design was delivered on 3 February. The coil and the tests are undelivered.
fn passed_to_b(date: Str) -> Piece {
  Piece { ..magnet(), reassignments: [Reassignment { date: day(date), to: "B" }] }
}

fn listed(piece: Piece, on: Str, last_days: Map<Text, Date> = Map()) -> List<Text> {
  assessments(piece, day(on), last_days)
    .map(entry => "{entry.milestone} {entry.builder} {entry.date}")
}

fn leaves(member: Str, last_day: Str) -> Map<Text, Date> { Map.of_pairs([(member, day(last_day))]) }

test "a handover needs an assessment of each milestone that's undelivered at the end of its day" {
  expect listed(passed_to_b("2027-02-03"), "2027-02-02").is_empty()
  expect listed(passed_to_b("2027-02-03"), "2027-02-03")
    == ["coil C 2027-02-03", "tests C 2027-02-03"]
  expect listed(passed_to_b("2027-02-02"), "2027-02-03")
    == ["design C 2027-02-02", "coil C 2027-02-02", "tests C 2027-02-02"]
}

test "only an assessment on the day itself does for a handover, even one of 0 percent" {
  var piece = passed_to_b("2027-03-01")
  piece.milestones[1].assessments = [assessment("2027-02-28", 10), assessment("2027-03-02", 10)]
  piece.milestones[2].assessments = [assessment("2027-03-01", 0)]
  expect listed(piece, "2027-04-01") == ["coil C 2027-03-01"]
}

test "a departed builder's milestone needs an assessment from its last day on, or a delivery" {
  var piece = magnet()
  piece.milestones[1].assessments = [assessment("2027-05-25", 10), assessment("2027-06-10", 10)]
  piece.milestones[2].delivered = day("2027-06-10")
  last_days = leaves("C", "2027-05-26")
  expect listed(piece, "2027-05-25", last_days).is_empty()
  expect listed(piece, each("2027-05-26", "2027-06-09"), last_days)
    == ["coil C 2027-05-26", "tests C 2027-05-26"]
  expect listed(piece, "2027-06-10", last_days).is_empty()
}

test "once a departed builder's piece passes on, the handover is what needs assessing" {
  expect listed(passed_to_b("2027-07-01"), "2027-07-01", leaves("C", "2027-05-26"))
    == ["coil C 2027-07-01", "tests C 2027-07-01"]
}

test "entries go by milestone and then by date, with a handover first in a tie" {
  var piece = passed_to_b("2027-05-26")
  piece.reassignments.push(Reassignment { date: day("2027-03-01"), to: "A" })
  expect listed(piece, "2027-05-26", leaves("B", "2027-05-26")) == [
    "coil C 2027-03-01",
    "coil A 2027-05-26",
    "coil B 2027-05-26",
    "tests C 2027-03-01",
    "tests A 2027-05-26",
    "tests B 2027-05-26",
  ]
}
