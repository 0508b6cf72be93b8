import ./samples { member, three_members }

test "a sound agreement passes" { check(three_members()) }

test "there have to be members, each with its own name" {
  var agreement = three_members()
  agreement.members[2].name = "A"
  expect check(agreement) fails :repeated_member("A")
  agreement.members = []
  expect check(agreement) fails :no_members
}

test "the formula has to divide the whole budget" {
  var agreement = three_members()
  agreement.formula[0].percent = 99.99
  expect check(agreement) fails :formula_not_whole
}

test "a measure needs a figure from every member, and one that isn't 0" {
  var agreement = three_members()
  agreement.members[1].measures.clear()
  expect check(agreement) fails :missing_measure("B", "authors")
  agreement.members = [member("A", 0), member("B", 0)]
  expect check(agreement) fails :measure_all_zero("authors")
}
