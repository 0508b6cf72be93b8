// Works out whose work a half-finished milestone holds.
import time { Date }
import ./agreement { Assessment, Milestone }
import ./custody { Custody }
import ./money { Francs }

// Returns each builder's assessed credit at the end of the day `on`, if that's above 0.
pub fn credits(milestone: Milestone, worth: Francs, held: Custody, on: Date) -> Map<Text, Francs> {
  history = milestone.assessments
    .filter(assessment => assessment.date <= on)
    .sorted_by(assessment => assessment.date)

  // A fall comes off the most recent work, so a rise still stands as far as the lowest value since.
  var found = Map<Text, Francs>(), lowest = worth
  for i, assessment in reverse history {
    lowest = min(lowest, value(assessment, worth))
    before = if i == 0 { 0 } else { value(history[i - 1], worth) }
    if lowest > before {
      found.get_or_insert(held.builder(assessment.date, :during), 0) += lowest - before
    }
  }

  found
}

fn value(assessment: Assessment, worth: Francs) -> Francs {
  worth.mul_div(assessment.percent.units, money.hundred_percent, :floor) else never
}
