import ./agreement { Term }
import ./samples { member, three_members }

expect shares(three_members()) == [500, 300, 200]

test "each term divides its own part of the budget" {
  var agreement = three_members()
  agreement.formula = [
    Term { percent: 70, by: :measure("authors") },
    Term { percent: 30, by: :equal_parts },
  ]
  expect shares(agreement) == [450, 310, 240]
}

test "a measure may be a fraction, or 0" {
  var agreement = three_members()
  agreement.members = [member("A", 0.5), member("B", 0), member("C", 1)]
  expect shares(agreement) == [333, 0, 667]
}
