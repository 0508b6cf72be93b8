// What each milestone is worth and who gets it, as `value` claims it.
part of equipment

// Validation refuses any other piece.
pub spec fn can_value(piece: Piece) -> Bool {
  piece.milestones.sum(milestone => milestone.percent.units) == 10_000
    and custody.has_distinct_dates(piece)
}

pub spec fn can_still_deliver(milestone: Milestone, last_day: Date?, on: Date) -> Bool {
  last_day is not some(day) or (on < day and milestone.due <= day)
}

pub spec fn is_credit_for(
  credit: Credit,
  milestone: Milestone,
  piece: Piece,
  on: Date,
  last_days: Map<Text, Date>,
) -> Bool {
  if milestone.delivered is some(day) and day <= on {
    return credit is :delivered(by) and holds(by, piece, day, :during)
  }

  match credit {
    :delivered(_) | :assessed(_) => false
    :promised(by) =>
      holds(by, piece, on, :end) and can_still_deliver(milestone, last_days.get(by), on)
    :unassigned => any name: Text {
      holds(name, piece, on, :end) and not can_still_deliver(milestone, last_days.get(name), on)
    }
  }
}

// The credit that these parts give of one kind, to one builder.
pub spec fn total_of(parts: [Part], credit: Credit) -> Int {
  parts.sum(part => if part.credit == credit { part.francs } else { 0 })
}

// A milestone's parts add up to its percent of the piece, rounded up or down. Each builder has its
// assessed work, unless it delivered the milestone, and the last part is the rest.
pub spec fn are_parts_of(
  parts: [Part],
  milestone: Milestone,
  piece: Piece,
  on: Date,
  last_days: Map<Text, Date>,
) -> Bool {
  rest = parts.last() else return false
  assessed = parts[..parts.size - 1]
  worth = parts.sum(part => part.francs)
  history = assessments.history_of(milestone, on)
  money.is_proportional(worth, piece.value, milestone.percent.units, 10_000)
    and is_credit_for(rest.credit, milestone, piece, on, last_days)
    and (every part in parts { part.milestone == milestone.name })
    and (every part in assessed { part.credit is :assessed(_) and part.francs > 0 })
    and (rest.credit is :delivered(_)
      or assessed.sum(part => part.francs) == assessments.value_after(history, worth))
    and every name: Text {
      work = assessments.work_by(name, worth, history, worth, piece)
      total_of(assessed, :assessed(name)) == if rest.credit == :delivered(name) { 0 } else { work }
    }
}

// Each milestone has one part that isn't assessed work, which is its rest.
pub spec fn rests_of(parts: [Part]) -> [Part] {
  parts.filter(part => part.credit is not :assessed(_))
}

// The rests are in the milestones' order, so a position says which milestone one belongs to.
pub spec fn are_rests_of(
  rests: [Part],
  milestones: [Milestone],
  piece: Piece,
  on: Date,
  last_days: Map<Text, Date>,
) -> Bool {
  rests.size == milestones.size and every i, milestone in milestones {
    rests[i].milestone == milestone.name
      and is_credit_for(rests[i].credit, milestone, piece, on, last_days)
  }
}

// A piece's parts are those of each of its milestones in turn.
pub spec fn is_valuation_of(
  valuation: Valuation,
  piece: Piece,
  on: Date,
  last_days: Map<Text, Date>,
) -> Bool {
  valuation.name == piece.name and valuation.value == piece.value and any groups: List<List<Part>> {
    groups.size == piece.milestones.size
      and valuation.parts == groups.flat_map(group => group)
      and every i, milestone in piece.milestones {
        are_parts_of(groups[i], milestone, piece, on, last_days)
      }
  }
}

// A builder's delivered and assessed credit.
pub spec fn earned_in(parts: [Part], name: Text) -> Int {
  total_of(parts, :delivered(name)) + total_of(parts, :assessed(name))
}

// Whether `work` is just the delivered and assessed credit in these parts, each on a day when its
// builder held the piece.
pub spec fn is_record_of(work: [Work], parts: [Part], piece: Piece) -> Bool {
  (every done in work { holds(done.builder, piece, done.date, :during) })
    and every name: Text { assessments.earned_by(name, work) == earned_in(parts, name) }
}

pub spec fn has_fees_of(valuation: Valuation, piece: Piece, on: Date) -> Bool {
  any work: List<Work> {
    is_record_of(work, valuation.parts, piece)
      and restart.are_fees_of(valuation.fees, piece, work, on)
  }
}

// No builder gives more in fees than it has delivered, had assessed and got in fees for the piece.
pub spec fn overdraws_nobody(valuation: Valuation) -> Bool {
  every name: Text {
    earned_in(valuation.parts, name) + restart.gain_from(valuation.fees, name) >= 0
  }
}

// This is a step toward `are_parts_of`.
spec fn is_division(
  parts: [Part],
  milestone: Str,
  credits: Map<Text, Francs>,
  rest: Credit,
) -> Bool {
  last = parts.last() else return false
  assessed = parts[..parts.size - 1]
  last.credit == rest
    and (every part in parts { part.milestone == milestone })
    and (every part in assessed {
      part.credit is :assessed(by) and credits.get(by) == part.francs
    })
    and (rest is :delivered(_) or assessed.sum(part => part.francs) == credits.values().sum())
    and every name: Text {
      total_of(assessed, :assessed(name))
        == if rest == :delivered(name) { 0 } else { credits.get(name) else 0 }
    }
}
