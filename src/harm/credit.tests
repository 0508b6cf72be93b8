// Ways to read the credit for a piece, for the tests in this folder.
import time { Date }
import ../agreement { Assessment }
import ../equipment { Part, Valuation }

// Generated milestones have distinct names.
pub fn parts_for(milestone: Str, piece: Valuation) -> List<Part> {
  piece.parts.filter(part => part.milestone == milestone)
}

// What the latest of these assessments values the work at, at the end of a day.
pub fn assessed_value(assessments: [Assessment], worth: Int, on: Date) -> Int {
  so_far = assessments.filter(assessment => assessment.date <= on)
  latest = so_far.max_by(assessment => assessment.date) else return 0
  worth * latest.percent.units / 10_000
}

pub fn credit_of(name: Text, parts: [Part]) -> Int {
  parts.sum(part => match part.credit {
    :delivered(by) | :assessed(by) | :promised(by) => if by == name { Int(part.francs) } else { 0 }
    :unassigned => 0
  })
}

pub fn credit_with_fees(name: Text, piece: Valuation) -> Int {
  got = piece.fees.filter(fee => fee.new_builder == name).sum(fee => fee.francs)
  gave = piece.fees.filter(fee => fee.old_builder == name).sum(fee => fee.francs)
  credit_of(name, piece.parts) + got - gave
}
