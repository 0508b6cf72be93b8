import ./agreement { Term }
import ./money { Quantity }
import ./samples { member, three_members }

expect shares(three_members()) == [500, 300, 200]

test "each term divides its own part of the budget" {
  var agreement = three_members()
  agreement.formula = [
    Term { percent: 70, by: :measure("authors") },
    Term { percent: 30, by: :equal_parts },
  ]
  expect shares(agreement) == [450, 310, 240]
}

test "a measure may be a fraction, or 0" {
  var agreement = three_members()
  agreement.members = [member("A", 0.5), member("B", 0), member("C", 1)]
  expect shares(agreement) == [333, 0, 667]
}

test "each term counts only the measure that it names" {
  var agreement = three_members()
  incomes: List<Quantity> = [1, 1, 8]
  for i, income in incomes {
    agreement.members[i].measures["income"] = income
    agreement.members[i].measures["students"] = 99  // No term names this one.
  }

  agreement.formula = [
    Term { percent: 60, by: :measure("authors") },
    Term { percent: 40, by: :measure("income") },
  ]
  expect shares(agreement) == [340, 220, 440]
}

test "a term's percent keeps its hundredths" {
  var agreement = Agreement { ..three_members(), budget: 10_000 }
  agreement.members = [member("A", 1), member("B", 0)]
  agreement.formula = [
    Term { percent: 87.34, by: :measure("authors") },
    Term { percent: 12.66, by: :equal_parts },
  ]
  expect shares(agreement) == [9367, 633]
}
