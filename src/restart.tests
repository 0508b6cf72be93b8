import ./agreement { Reassignment }
import ./samples { day, magnet }

// C pledges the magnet, and these are its reassignments and its work. Each date is a month of 2027.
fn moved(passes: [(Int, Text, Int)], work: [(Int, Text, Int)]) -> List<(Text, Text, Int)> {
  var piece = magnet()
  piece.reassignments = passes.map(((month, to, restart_fee)) => Reassignment {
    date: first_of(month),
    to,
    restart_fee,
  })

  earned = work.map(((month, builder, francs)) => Work { date: first_of(month), builder, francs })
  found = fees(Custody(piece), earned, first_of(9))
  found.map(fee => (fee.old_builder, fee.new_builder, Int(fee.francs)))
}

fn first_of(month: Int) -> Date { day("2027-{month.zero_pad(2)}-01") }

test "a fee counts from its date, and is paid from work up to the end of that day" {
  expect moved([(9, "B", 20)], [(9, "C", 15), (2, "C", 15)]) == [("C", "B", 20)]
  expect moved([(10, "B", 20)], [(2, "C", 30)]).is_empty()
}

test "a fee of 0, or to the same builder, moves nothing" {
  expect moved([(3, "C", 20), (4, "B", 0)], [(2, "C", 30)]).is_empty()
}

test "a fee moves no more than the old builder has" {
  expect moved([(3, "B", each(30, 31, Int.max_value()))], [(2, "C", 30)]) == [("C", "B", 30)]
  expect moved([(3, "B", 20)], [(4, "B", 50)]) == [("C", "B", 0)]
}

test "a fee that a builder got can pay the next, in whatever order they're listed" {
  expect moved([(5, "A", 50), (3, "B", 20)], [(2, "C", 30), (4, "B", 5)])
    == [("C", "B", 20), ("B", "A", 25)]
}

test "the same credit can't pay two fees" {
  expect moved([(3, "B", 20), (4, "C", 0), (5, "A", 20)], [(2, "C", 30)])
    == [("C", "B", 20), ("C", "A", 10)]
}

test "work that a builder does after it gets the piece back doesn't pay its earlier fee" {
  expect moved([(3, "B", 50), (4, "C", 0)], [(2, "C", 30), (5, "C", 70)]) == [("C", "B", 30)]
}
