// Lists the assessments that the coordinator still needs. They change no amount.
import time { Date }
import ./agreement { Milestone, Piece }
import ./custody { Custody, Handover }

// `builder` handed the piece over on `date`, or else that was its last day.
pub data MissingAssessment { piece: Text, milestone: Text, builder: Text, date: Date }

// Returns what's missing for a piece at the end of the day `on`, by milestone and then by date.
// `last_days` has the members that have given notice.
pub fn assessments(piece: Piece, on: Date, last_days: Map<Text, Date>) -> List<MissingAssessment> {
  held = Custody(piece)
  handovers = held.handovers(on)
  builder = held.builder(on, :end)
  var found = List<MissingAssessment>()
  for milestone in piece.milestones {
    found.append(at_handovers(piece.name, milestone, handovers))

    // A piece can't pass to a member that has left, so no handover is later than this last day.
    if last_days.get(builder) is some(date) and is_left_unassessed(milestone, date, on) {
      found.push(MissingAssessment { piece: piece.name, milestone: milestone.name, builder, date })
    }
  }

  found
}

fn at_handovers(
  piece: Str,
  milestone: Milestone,
  handovers: [Handover],
) -> List<MissingAssessment> {
  assessed = Set.of(milestone.assessments.map(assessment => assessment.date))
  handovers
    .filter(
      handover => not is_delivered(milestone, handover.date) and not assessed.has(handover.date)
    )
    .map(handover => MissingAssessment {
      piece,
      milestone: milestone.name,
      builder: handover.old_builder,
      date: handover.date,
    })
}

fn is_left_unassessed(milestone: Milestone, last_day: Date, on: Date) -> Bool {
  last_day <= on
    and not is_delivered(milestone, on)
    and not milestone.assessments.any(assessment => last_day <= assessment.date <= on)
}

fn is_delivered(milestone: Milestone, day: Date) -> Bool {
  milestone.delivered is some(delivered) and delivered <= day
}
