expect split(100, [1, 1, 1]) == [34, 33, 33]
expect split(10, [0, 1, 2]) == [0, 3, 7]
expect split(0, [5, 5]) == [0, 0]

expect split_within(90, [2, 1], [100, 100]) == [60, 30]
expect split_within(90, [2, 1], [10, 20]) == [10, 20]
expect split_within(90, [0, 1], [100, 20]) == [0, 20]
expect split_within(90, [], []).is_empty()

test "a part that only reaches its limit after another has is held to it too" {
  expect split_within(90, [1, 1, 1], [100, 35, 10]) == [45, 35, 10]
}

test "the largest amounts divide exactly" {
  most = Int.max_value()
  expect split(most, [most, most]) == [most / 2 + 1, most / 2]
  expect split_within(most, [most - 1, 1], [5, most]) == [5, most - 5]
}

type Small = Int where 0 <= it <= 60

test "a part below its limit never has a lighter load than another" (
  amount: u8,
  takers: List<(Small, Small)>,
) {
  weights = takers.map(taker => Int(taker.0))
  limits = takers.map(taker => Int(taker.1))
  parts = split_within(amount, weights, limits)
  expect parts.sum() == min(Int(amount), takers.sum(taker => if taker.0 > 0 { taker.1 } else { 0 }))
  for i, part in parts {
    expect 0 <= part <= limits[i]
    if part == limits[i] or weights[i] == 0 { continue }

    // A load is a part divided by its weight, give or take the franc that rounding may move.
    for j, other in parts { expect (other - 1) * weights[i] < (part + 1) * weights[j] }
  }
}
