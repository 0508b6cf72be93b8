// What may happen to the credit of a builder that has passed a piece on, tried on drawn agreements.
import time { Date }
import ../agreement { Agreement, Milestone, Piece }
import ../equipment { Valuation }
import ../plans { Plan, all_dates }
import ../settlement { settle }
import ./credit { assessed_value, credit_of, credit_with_fees, parts_for }

// Who holds a piece at the end of a day.
fn holder(piece: Piece, on: Date) -> Text {
  so_far = piece.reassignments.filter(reassignment => reassignment.date <= on)
  so_far.max_by(reassignment => reassignment.date)?.to else piece.builder
}

// Two settlements in a row, at neither of which this member held the piece.
data Step {
  member: Str,
  piece: read Piece,
  handed_over: Date,  // If it hasn't held the piece yet, this is the earliest date.
  on: Date,           // The day of the later settlement.
  was: read Valuation,
  now: read Valuation,
}

// Settles the agreement on every date that can be generated, and checks each such step.
fn for_each_step(agreement: Agreement, check: fn(Step)) {
  dates = all_dates()
  history = dates.map(on => settle(agreement, on).equipment)
  for i, piece in agreement.equipment {
    for member in agreement.members {
      var handed_over = dates[0]
      for at in 1..dates.size {
        on = dates[at]
        if holder(piece, on) == member.name { continue }
        if holder(piece, dates[at - 1]) == member.name {
          handed_over = on
          continue
        }

        was = history[at - 1][i]
        check(Step { member: member.name, piece, handed_over, on, was, now: history[at][i] })
      }
    }
  }
}

// Whether an assessment on the step's day values a milestone lower than it was at the handover.
fn Step.undoes_work(self, milestone: Milestone) -> Bool {
  worth = parts_for(milestone.name, @now).sum(part => part.francs)
  milestone.assessments.any(assessment => assessment.date == @on)
    and assessed_value(milestone.assessments, worth, @on)
      < assessed_value(milestone.assessments, worth, @handed_over)
}

test "a past builder's credit for a milestone never rises, and falls only when its work is undone" (
  plan: Plan,
) {
  for_each_step(plan.agreement(), step => {
    for milestone in step.piece.milestones {
      was = credit_of(step.member, parts_for(milestone.name, step.was))
      now = credit_of(step.member, parts_for(milestone.name, step.now))
      expect now == was or (now < was and step.undoes_work(milestone))
    }
  })
}

test "a past builder's credit with fees never rises, and falls only when some work is undone" (
  plan: Plan,
) {
  for_each_step(plan.agreement(), step => {
    was = credit_with_fees(step.member, step.was)
    now = credit_with_fees(step.member, step.now)
    expect now == was
      or (now < was and step.piece.milestones.any(milestone => step.undoes_work(milestone)))
  })
}
