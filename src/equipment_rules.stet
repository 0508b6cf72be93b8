// What each milestone is worth and who gets it, as `value` claims it.
part of equipment

pub spec fn can_still_deliver(milestone: Milestone, last_day: Date?, on: Date) -> Bool {
  last_day is not some(day) or (on < day and milestone.due <= day)
}

pub spec fn is_credit_for(
  credit: Credit,
  milestone: Milestone,
  piece: Piece,
  on: Date,
  last_days: Map<Text, Date>,
) -> Bool {
  if milestone.delivered is some(day) and day <= on {
    return credit is :delivered(by) and holds(by, piece, day, :during)
  }

  match credit {
    :delivered(_) => false
    :promised(by) =>
      holds(by, piece, on, :end) and can_still_deliver(milestone, last_days.get(by), on)
    :unassigned => any name: Text {
      holds(name, piece, on, :end) and not can_still_deliver(milestone, last_days.get(name), on)
    }
  }
}

// Each milestone is worth its percent of the piece, rounded up or down, and has the right credit.
pub spec fn is_valuation_of(
  valuation: Valuation,
  piece: Piece,
  on: Date,
  last_days: Map<Text, Date>,
) -> Bool {
  valuation.name == piece.name
    and valuation.value == piece.value
    and valuation.parts.size == piece.milestones.size
    and every i, milestone in piece.milestones {
      part = valuation.parts[i]
      part.milestone == milestone.name
        and money.is_proportional(part.francs, piece.value, milestone.percent.units, 10_000)
        and is_credit_for(part.credit, milestone, piece, on, last_days)
    }
}
