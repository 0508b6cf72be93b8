// That nothing counts before its date, tried on drawn agreements.
import ../agreement { Reassignment }
import ../plans { Day, Plan }
import ../settlement { settle }

test "nothing that happens after a day changes that day's settlement" (plan: Plan, today: Day) {
  agreement = plan.agreement()
  on = today.date()
  var so_far = copy agreement
  for edit member in so_far.members {
    if member.notice_given is some(given) and given > on { member.notice_given = none }
    member.payments.retain(payment => payment.date <= on)
  }

  for edit piece in so_far.equipment {
    piece.reassignments.retain(reassignment => reassignment.date <= on)
    for edit milestone in piece.milestones {
      if milestone.delivered is some(delivered) and delivered > on { milestone.delivered = none }
      milestone.assessments.retain(assessment => assessment.date <= on)
    }
  }

  expect settle(so_far, on) == settle(agreement, on)
}

// Generated agreements have no handover to a member that has left, so this adds one to anyone.
test "a planned handover changes no earlier day, and is then refused only if its builder has left" (
  plan: Plan,
  today: Day,
  planned: Day,
) {
  agreement = plan.agreement()
  on = today.date()
  date = planned.date()
  for member in agreement.members {
    var changed = copy agreement
    changed.equipment[0].reassignments.push(Reassignment { date, to: member.name })
    last_day = member.notice_given?.plus_months(agreement.notice_months)
    if on >= date and last_day is some(left) and left < date {
      expect settle(changed, on) fails :builder_has_left("p0", _)
    } else if agreement.equipment[0].reassignments.any(made => made.date == date) {
      expect settle(changed, on) fails :reassigned_twice("p0", _)
    } else {
      settled = settle(changed, on)
      expect on >= date or settled == settle(agreement, on)
    }
  }
}
