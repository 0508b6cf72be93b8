// What may happen to the credit of a builder that has passed a piece on, tried on drawn agreements.
import time { Date }
import ../agreement { Piece }
import ../equipment { Valuation }
import ../plans { Plan, all_dates }
import ../settlement { settle }
import ./credit { assessed_value, credit_of, credit_with_fees, parts_for }

// Who holds a piece at the end of a day.
fn holder(piece: Piece, on: Date) -> Text {
  so_far = piece.reassignments.filter(reassignment => reassignment.date <= on)
  so_far.max_by(reassignment => reassignment.date)?.to else piece.builder
}

test "once a piece has passed on, a builder gains nothing, and loses only work that was undone" (
  plan: Plan,
) {
  agreement = plan.agreement()
  dates = all_dates()
  history = dates.map(on => settle(agreement, on).equipment)
  for i, piece in agreement.equipment {
    for member in agreement.members {
      // If it hasn't held the piece yet, it has no credit to lose.
      var handed_over = dates[0]
      for step in 1..dates.size {
        on = dates[step]
        if holder(piece, on) == member.name { continue }
        if holder(piece, dates[step - 1]) == member.name {
          handed_over = on
          continue
        }

        for milestone in piece.milestones {
          parts = parts_for(milestone.name, history[step][i])
          now = credit_of(member.name, parts)
          was = credit_of(member.name, parts_for(milestone.name, history[step - 1][i]))
          expect now <= was
          if now == was { continue }

          worth = parts.sum(part => part.francs)
          expect milestone.assessments.any(assessment => assessment.date == on)
          expect assessed_value(milestone.assessments, worth, on)
            < assessed_value(milestone.assessments, worth, handed_over)
        }
      }
    }
  }
}

// Whether an assessment on this day values a milestone lower than it was at a handover.
fn is_work_undone(piece: Piece, valuation: Valuation, handed_over: Date, on: Date) -> Bool {
  piece.milestones.any(milestone => {
    worth = parts_for(milestone.name, valuation).sum(part => part.francs)
    milestone.assessments.any(assessment => assessment.date == on)
      and assessed_value(milestone.assessments, worth, on)
        < assessed_value(milestone.assessments, worth, handed_over)
  })
}

test "with fees too, a past builder gains nothing, and loses only when work is undone" (
  plan: Plan,
) {
  agreement = plan.agreement()
  dates = all_dates()
  history = dates.map(on => settle(agreement, on).equipment)
  for i, piece in agreement.equipment {
    for member in agreement.members {
      var handed_over = dates[0]
      for step in 1..dates.size {
        on = dates[step]
        if holder(piece, on) == member.name { continue }
        if holder(piece, dates[step - 1]) == member.name {
          handed_over = on
          continue
        }

        now = credit_with_fees(member.name, history[step][i])
        was = credit_with_fees(member.name, history[step - 1][i])
        expect now == was
          or (now < was and is_work_undone(piece, history[step][i], handed_over, on))
      }
    }
  }
}
