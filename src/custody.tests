import ./samples { day, magnet }

test "a piece changes hands at the end of a day, in whatever order that's listed" {
  var piece = magnet()
  piece.reassignments = [
    Reassignment { date: day("2027-07-01"), to: "A" },
    Reassignment { date: day("2027-03-01"), to: "B" },
  ]
  if each(false, true) { piece.reassignments.reverse() }
  held = Custody(piece)
  days = ["2027-02-28", "2027-03-01", "2027-03-02", "2027-07-01", "9999-12-31"].map(day)
  expect days.map(today => held.builder(today, :during)) == ["C", "C", "B", "B", "A"]
  expect days.map(today => held.builder(today, :end)) == ["C", "B", "B", "A", "A"]
}
