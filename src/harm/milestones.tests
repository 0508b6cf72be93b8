// What would wrong a milestone's builder, or the other members, tried on drawn agreements.
import ../equipment { Part }
import ../overdue { OverdueMilestone }
import ../plans { Day, Plan, latest_date }
import ../settlement { Account, settle }
import ./credit { assessed_value, parts_for }

test "a builder never loses the credit for what it has delivered" (plan: Plan, today: Day) {
  agreement = plan.agreement()
  in_the_end = settle(agreement, latest_date()).equipment
  for i, piece in settle(agreement, today.date()).equipment {
    for part in piece.parts {
      if part.credit is :delivered(_) {
        expect parts_for(part.milestone, in_the_end[i]) == parts_for(part.milestone, piece)
      }
    }
  }
}

test "assessments divide a milestone's worth, and credit just the work that stands" (
  plan: Plan,
  today: Day,
) {
  agreement = plan.agreement()
  on = today.date()
  var bare = copy agreement
  for edit piece in bare.equipment {
    for edit milestone in piece.milestones { milestone.assessments.clear() }
  }

  whole = settle(bare, on).equipment
  for i, piece in settle(agreement, on).equipment {
    for j, milestone in agreement.equipment[i].milestones {
      worth = whole[i].parts[j].francs
      parts = parts_for(milestone.name, piece)
      expect parts.sum(part => part.francs) == worth
      if milestone.delivered is some(delivered) and delivered <= on { continue }
      expect parts.filter(part => part.credit is :assessed(_)).sum(part => part.francs)
        == assessed_value(milestone.assessments, worth, on)
    }
  }
}

test "assessing a piece that stays with a remaining builder moves nobody's money" (
  plan: Plan,
  today: Day,
) {
  on = today.date()
  for i in 0..3 {
    var agreement = plan.agreement()
    agreement.equipment[i].reassignments.clear()
    for edit member in agreement.members {
      if member.name == agreement.equipment[i].builder { member.notice_given = none }
    }

    assessed = settle(agreement, on)
    for edit milestone in agreement.equipment[i].milestones { milestone.assessments.clear() }
    for j, was in settle(agreement, on).accounts {
      expect assessed.accounts[j]
        == Account { ..was, contribution: assessed.accounts[j].contribution }
    }
  }
}

// Generated milestones have distinct names.
test "every promise that's past its due day is listed as overdue, and nothing else" (
  plan: Plan,
  today: Day,
) {
  agreement = plan.agreement()
  settled = settle(agreement, today.date())
  var late = List<OverdueMilestone>()
  for i, piece in agreement.equipment {
    for Part { milestone, francs, credit } in settled.equipment[i].parts {
      :promised(builder) = credit else continue
      due = piece.milestones.first_where(listed => listed.name == milestone)?.due
        else panic("a part is of a milestone")
      if due < settled.on {
        late.push(OverdueMilestone { piece: piece.name, milestone, builder, due, francs })
      }
    }
  }

  expect settled.overdue == late
}
