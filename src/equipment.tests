import ./agreement { Reassignment }
import ./samples { day, magnet, three_members }

fn parts_on(piece: Piece, on: Str, last_days: Map<Text, Date> = Map()) -> List<Part> {
  value(piece, day(on), last_days, three_members().places()).valuation.parts
}

fn credits(piece: Piece, on: Str, last_days: Map<Text, Date> = Map()) -> List<Credit> {
  parts_on(piece, on, last_days).map(part => part.credit)
}

test "a half-finished piece is worth the milestones that were delivered by that day" {
  expect parts_on(magnet(), "2027-02-03") == [
    Part { milestone: "design", francs: 20, credit: :delivered("C") },
    Part { milestone: "coil", francs: 50, credit: :promised("C") },
    Part { milestone: "tests", francs: 30, credit: :promised("C") },
  ]
  expect credits(magnet(), "2027-02-02")[0] == :promised("C")
}

test "the milestones add up to a value that doesn't divide evenly" {
  parts = parts_on(Piece { ..magnet(), value: 9 }, "2027-01-01")
  expect parts.map(part => part.francs) == [2, 4, 3]
}

test "a milestone's percent keeps its hundredths" {
  var piece = Piece { ..magnet(), value: 10_000 }
  piece.milestones[0].percent = 12.5
  piece.milestones[1].percent = 57.49
  piece.milestones[2].percent = 30.01
  expect parts_on(piece, "2027-01-01").map(part => part.francs) == [1250, 5749, 3001]
}

test "each builder keeps what it delivered, in whatever order the handovers are listed" {
  var piece = magnet()
  piece.milestones[1].delivered = day("2027-06-01")
  piece.reassignments = [
    Reassignment { date: day("2027-07-01"), to: "A" },
    Reassignment { date: day("2027-03-01"), to: "B" },
  ]
  if each(false, true) { piece.reassignments.reverse() }
  expect credits(piece, "2027-06-30") == [:delivered("C"), :delivered("B"), :promised("B")]
  expect credits(piece, "2027-07-01") == [:delivered("C"), :delivered("B"), :promised("A")]
}

test "a delivery on the day of a handover is the old builder's" {
  piece = Piece { ..magnet(), reassignments: [Reassignment { date: day("2027-02-03"), to: "B" }] }
  expect credits(piece, "2027-02-03") == [:delivered("C"), :promised("B"), :promised("B")]
}

fn leaves_on(last_day: Str) -> Map<Text, Date> { Map.of_pairs([("C", day(last_day))]) }

test "a departing builder still promises what's due by its last day, until it has left" {
  expect credits(magnet(), "2027-05-31", leaves_on("2027-06-01"))
    == [:delivered("C"), :promised("C"), :unassigned]
  expect credits(magnet(), "2027-06-01", leaves_on("2027-06-01"))
    == [:delivered("C"), :unassigned, :unassigned]
}

test "a builder that delivers after it has left is credited, unless the piece has passed on" {
  var piece = magnet()
  piece.milestones[1].delivered = day("2027-07-01")
  expect credits(piece, "2027-08-01", leaves_on("2027-06-01"))
    == [:delivered("C"), :delivered("C"), :unassigned]
  piece.reassignments = [Reassignment { date: day("2027-06-15"), to: "B" }]
  expect credits(piece, "2027-08-01", leaves_on("2027-06-01"))
    == [:delivered("C"), :delivered("B"), :promised("B")]
}
