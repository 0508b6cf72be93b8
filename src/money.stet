// Whole francs, and the ways to divide them without losing or inventing one.

pub type Francs = Int where it >= 0

pub type Hundredths = Decimal(2)
type Whole = Decimal(0)

// A quantity with up to two decimal places, such as 12.5 authors or 7.25 percent.
pub type Quantity = Hundredths where it >= 0

// A part of a whole.
pub type Percent = Hundredths where 0 <= it <= 100

// This is in hundredths of a percent, as a Percent's `units` are.
pub const hundred_percent = 10_000

// Adds two lists, item by item.
pub fn add_each(a: [Int], b: [Int]) -> List<Int> {
  require a.size == b.size
  claim result.size == a.size and result.sum() == a.sum() + b.sum()
  claim every i, total in result { total == a[i] + b[i] }

  var totals = List<Int>()
  for i in 0..a.size { totals.push(a[i] + b[i]) }

  totals
}

// Whether `part` is `amount * weight / whole`, rounded either up or down.
pub spec fn is_proportional(part: Int, amount: Int, weight: Int, whole: Int) -> Bool {
  (part - 1) * whole < amount * weight < (part + 1) * whole
}

// These two are `amount * weight / whole`, rounded each way.
pub spec fn rounded_down(amount: Int, weight: Int, whole: Int) -> Int {
  if whole > 0 { amount * weight / whole } else { 0 }
}

pub spec fn rounded_up(amount: Int, weight: Int, whole: Int) -> Int {
  if whole > 0 { (amount * weight + whole - 1) / whole } else { 0 }
}

// Divides an amount in proportion to the weights. The odd francs go to the parts that lost most in
// rounding, and to the earlier part in a tie.
pub fn split(amount: Francs, weights: [Int]) -> List<Int> {
  require weights.all(weight => weight >= 0), weights.any(weight => weight > 0)
  claim result.size == weights.size and result.sum() == amount
  claim every part in result { part >= 0 }
  claim every i, part in result { is_proportional(part, amount, weights[i], weights.sum()) }

  parts = Whole.units(amount).split_by_weights(weights) else panic("some weight is positive")
  parts.map(part => part.units)
}

// Whether a part is no more for its weight than another is, give or take `slack` francs in each.
pub spec fn is_no_heavier(
  part: Int,
  weight: Int,
  other: Int,
  other_weight: Int,
  slack: Int,
) -> Bool {
  (part - slack) * other_weight <= (other + slack) * weight
}

// Divides an amount in proportion to the weights, but gives no part more than its limit. What one
// part can't take goes to the others, again in proportion, and what none can take is left out.
pub fn split_within(amount: Francs, weights: [Int], limits: [Int]) -> List<Int> {
  require weights.size == limits.size
  require weights.all(weight => weight >= 0), limits.all(limit => limit >= 0)
  claim result.size == weights.size and result.sum() <= amount
  claim every i, part in result { 0 <= part <= limits[i] and (weights[i] > 0 or part == 0) }
  claim if result.sum() < amount {
    every i, part in result { weights[i] == 0 or part == limits[i] }
  }

  claim every k, other in result {
    other == limits[k]
      or every i, part in result { is_no_heavier(part, weights[i], other, weights[k], 1) }
  }

  (full, open_weights) = fill_to_limits(amount, weights, limits)
  if open_weights.all(weight => weight == 0) { return full }

  portions = split(amount - full.sum(), open_weights)
  parts = add_each(full, portions)

  // Every part is at or below the open parts' rate, and one that's under its limit is at that rate.
  spec left = amount - full.sum()
  spec whole = open_weights.sum()
  prove every i, part in parts { (part - 1) * whole <= left * weights[i] }
  prove every k, other in parts {
    other == limits[k] or left * weights[k] <= (other + 1) * whole
  }

  prove every k, other in parts {
    other == limits[k]
      or every i, part in parts { is_no_heavier(part, weights[i], other, weights[k], 1) }
  } by {
    prove every i, part in parts {
      other == limits[k] or is_no_heavier(part, weights[i], other, weights[k], 1)
    } by {
      ratios_are_ordered(part - 1, weights[i], left, whole, other + 1, weights[k])
    }
  }

  parts
}

// If a / b <= c / d <= e / f, then a / b <= e / f.
proof fn ratios_are_ordered(a: Int, b: Int, c: Int, d: Int, e: Int, f: Int) {
  require b >= 0, d > 0, f >= 0
  claim if a * d <= c * b and c * f <= e * d { a * f <= e * b }
}

// Each part is either full, with no weight left, or empty, with its whole weight still open.
spec fn is_full_or_open(parts: [Int], open: [Int], weights: [Int], limits: [Int]) -> Bool {
  parts.size == open.size == weights.size == limits.size and every i in 0..parts.size {
    (parts[i] == 0 and open[i] == weights[i])
      or (parts[i] == limits[i] and open[i] == 0 and weights[i] > 0)
  }
}

// Fills each part whose portion would reach its limit. Returns those parts, and the weights of the
// others, among which the rest of the amount can be split freely.
fn fill_to_limits(amount: Francs, weights: [Int], limits: [Int]) -> (List<Int>, List<Int>) {
  require weights.size == limits.size
  require weights.all(weight => weight >= 0), limits.all(limit => limit >= 0)
  claim is_full_or_open(result.0, result.1, weights, limits) and result.0.sum() <= amount
  claim every i, weight in result.1 {
    weight == 0 or (amount - result.0.sum()) * weight < limits[i] * result.1.sum()
  }

  claim every i, part in result.0 {
    part * result.1.sum() <= (amount - result.0.sum()) * weights[i]
  }

  var parts = List.filled(weights.size, 0), left: Int = amount
  var open = copy weights, open_total = weights.sum()

  // Filling one part raises the others' portions, so the passes go on until one fills nothing.
  loop {
    decreases open_total
    invariant is_full_or_open(parts, open, weights, limits)
    invariant left == amount - parts.sum() and left >= 0 and open_total == open.sum()
    invariant every j, part in parts { part * open_total <= left * weights[j] }

    var has_filled = false
    spec total_before = open_total
    for i in 0..weights.size {
      invariant left == amount - parts.sum() and left >= 0 and open_total == open.sum()
      invariant every j, part in parts { part * open_total <= left * weights[j] }
      invariant open_total <= total_before and (not has_filled or open_total < total_before)
      invariant has_filled
        or every j in 0..i { open[j] == 0 or left * open[j] < limits[j] * open_total }

      if open[i] > 0 and i128(left) * open[i] >= i128(limits[i]) * open_total {
        prove open[i] <= open_total
        prove every j, part in parts {
          part * (open_total - open[i]) <= (left - limits[i]) * weights[j]
        } by {
          ratios_are_ordered(
            part,
            weights[j],
            left,
            open_total,
            left - limits[i],
            open_total - open[i],
          )
        }

        parts[i] = limits[i]
        left -= limits[i]
        open_total -= open[i]
        open[i] = 0
        has_filled = true
      }
    }

    if not has_filled { return (parts, open) }
  }
}
