// Lists the assessments that the coordinator still needs. They change no amount.
import time { Date }
import ./agreement { Milestone, Piece }
import ./custody { Custody, Handover, hands_over, holds }

// `builder` handed the piece over on `date`, or else that was its last day.
pub data MissingAssessment { piece: Text, milestone: Text, builder: Text, date: Date }

pub spec fn is_undelivered(milestone: Milestone, day: Date) -> Bool {
  milestone.delivered is not some(delivered) or day < delivered
}

pub spec fn lacks_assessment_on(day: Date, milestone: Milestone) -> Bool {
  is_undelivered(milestone, day)
    and every assessment in milestone.assessments { assessment.date != day }
}

pub spec fn lacks_assessment_since(day: Date, milestone: Milestone, on: Date) -> Bool {
  is_undelivered(milestone, on)
    and every assessment in milestone.assessments { assessment.date < day or on < assessment.date }
}

// Whether a milestone needs this assessment, for a handover or for its present builder's last day.
pub spec fn is_needed(
  entry: MissingAssessment,
  milestone: Milestone,
  piece: Piece,
  on: Date,
  last_days: Map<Text, Date>,
) -> Bool {
  MissingAssessment { builder, date, .. } = entry
  was_handed_over = hands_over(builder, piece, date) and lacks_assessment_on(date, milestone)
  was_left = holds(builder, piece, on, :end)
    and last_days.get(builder) == date
    and lacks_assessment_since(date, milestone, on)
  entry.piece == piece.name
    and entry.milestone == milestone.name
    and date <= on
    and (was_handed_over or was_left)
}

pub spec fn is_missing(
  entry: MissingAssessment,
  piece: Piece,
  on: Date,
  last_days: Map<Text, Date>,
) -> Bool {
  any milestone in piece.milestones { is_needed(entry, milestone, piece, on, last_days) }
}

// Returns what's missing for a piece at the end of the day `on`, by milestone and then by date.
// `last_days` has the members that have given notice.
pub fn assessments(piece: Piece, on: Date, last_days: Map<Text, Date>) -> List<MissingAssessment> {
  claim if custody.has_distinct_dates(piece) {
    every entry: MissingAssessment { result.has(entry) == is_missing(entry, piece, on, last_days) }
  }

  held = Custody(piece)
  handovers = held.handovers(on)
  builder = held.builder(on, :end)
  var found = List<MissingAssessment>()
  for j, milestone in piece.milestones {
    invariant if custody.has_distinct_dates(piece) {
      every entry: MissingAssessment {
        found.has(entry)
          == any i in 0..j { is_needed(entry, piece.milestones[i], piece, on, last_days) }
      }
    }

    found.append(at_handovers(piece.name, milestone, handovers))

    // A piece can't pass to a member that has left, so no handover is later than this last day.
    if last_days.get(builder) is some(date) and is_left_unassessed(milestone, date, on) {
      found.push(MissingAssessment { piece: piece.name, milestone: milestone.name, builder, date })
    }
  }

  found
}

fn at_handovers(
  piece: Str,
  milestone: Milestone,
  handovers: [Handover],
) -> List<MissingAssessment> {
  claim every entry: MissingAssessment {
    result.has(entry)
      == (entry.piece == piece
        and entry.milestone == milestone.name
        and handovers.has(Handover { date: entry.date, old_builder: entry.builder })
        and lacks_assessment_on(entry.date, milestone))
  }

  assessed = Set.of(milestone.assessments.map(assessment => assessment.date))
  handovers
    .filter(
      handover => not is_delivered(milestone, handover.date) and not assessed.has(handover.date)
    )
    .map(handover => MissingAssessment {
      piece,
      milestone: milestone.name,
      builder: handover.old_builder,
      date: handover.date,
    })
}

fn is_left_unassessed(milestone: Milestone, last_day: Date, on: Date) -> Bool {
  claim result == (last_day <= on and lacks_assessment_since(last_day, milestone, on))

  last_day <= on
    and not is_delivered(milestone, on)
    and not milestone.assessments.any(assessment => last_day <= assessment.date <= on)
}

fn is_delivered(milestone: Milestone, day: Date) -> Bool {
  milestone.delivered is some(delivered) and delivered <= day
}

pub spec fn are_all_missing(
  entries: [MissingAssessment],
  pieces: [Piece],
  on: Date,
  last_days: Map<Text, Date>,
) -> Bool {
  every entry: MissingAssessment {
    entries.has(entry) == any piece in pieces { is_missing(entry, piece, on, last_days) }
  }
}

// Returns what's missing for each piece in turn.
pub fn in_all(pieces: [Piece], on: Date, last_days: Map<Text, Date>) -> List<MissingAssessment> {
  claim if every piece in pieces { custody.has_distinct_dates(piece) } {
    are_all_missing(result, pieces, on, last_days)
  }

  pieces.flat_map(piece => assessments(piece, on, last_days))
}
