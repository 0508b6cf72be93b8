// What each milestone is worth and who gets it, as `value` claims it.
part of equipment

// A piece changes hands at the end of a day, after that day's deliveries.
pub spec type TimeOfDay = during | end

pub spec fn is_made(reassignment: Reassignment, day: Date, when: TimeOfDay) -> Bool {
  reassignment.date < day or (reassignment.date == day and when is :end)
}

// A piece is held by whoever it last passed to, or else by the member that pledged it.
pub spec fn holds(name: Text, piece: Piece, day: Date, when: TimeOfDay) -> Bool {
  if every reassignment in piece.reassignments { not is_made(reassignment, day, when) } {
    return name == piece.builder
  }

  any latest in piece.reassignments {
    latest.to == name and is_made(latest, day, when) and every other in piece.reassignments {
      other.date <= latest.date or not is_made(other, day, when)
    }
  }
}

pub spec fn can_still_deliver(milestone: Milestone, last_day: Date?, on: Date) -> Bool {
  last_day is not some(day) or (on < day and milestone.due <= day)
}

pub spec fn is_credit_for(
  credit: Credit,
  milestone: Milestone,
  piece: Piece,
  on: Date,
  last_days: Map<Text, Date>,
) -> Bool {
  if milestone.delivered is some(day) and day <= on {
    return credit is :delivered(by) and holds(by, piece, day, :during)
  }

  match credit {
    :delivered(_) => false
    :promised(by) =>
      holds(by, piece, on, :end) and can_still_deliver(milestone, last_days.get(by), on)
    :unassigned => any name: Text {
      holds(name, piece, on, :end) and not can_still_deliver(milestone, last_days.get(name), on)
    }
  }
}

// Each milestone is worth its percent of the piece, rounded up or down, and has the right credit.
pub spec fn is_valuation_of(
  valuation: Valuation,
  piece: Piece,
  on: Date,
  last_days: Map<Text, Date>,
) -> Bool {
  valuation.name == piece.name
    and valuation.value == piece.value
    and valuation.parts.size == piece.milestones.size
    and every i, milestone in piece.milestones {
      part = valuation.parts[i]
      part.milestone == milestone.name
        and money.is_proportional(part.francs, piece.value, milestone.percent.units, 10_000)
        and is_credit_for(part.credit, milestone, piece, on, last_days)
    }
}
