// What each milestone is worth and who gets it, as `value` claims it.
part of equipment

// Validation refuses any other piece.
pub spec fn can_value(piece: Piece) -> Bool {
  piece.milestones.sum(milestone => milestone.percent.units) == 10_000
    and custody.has_distinct_dates(piece)
}

pub spec fn can_still_deliver(milestone: Milestone, last_day: Date?, on: Date) -> Bool {
  last_day is not some(day) or (on < day and milestone.due <= day)
}

pub spec fn is_credit_for(
  credit: Credit,
  milestone: Milestone,
  piece: Piece,
  on: Date,
  last_days: Map<Text, Date>,
) -> Bool {
  if milestone.delivered is some(day) and day <= on {
    return credit is :delivered(by) and holds(by, piece, day, :during)
  }

  match credit {
    :delivered(_) | :assessed(_) => false
    :promised(by) =>
      holds(by, piece, on, :end) and can_still_deliver(milestone, last_days.get(by), on)
    :unassigned => any name: Text {
      holds(name, piece, on, :end) and not can_still_deliver(milestone, last_days.get(name), on)
    }
  }
}

// The credit that these parts give of one kind, to one builder.
pub spec fn total_of(parts: [Part], credit: Credit) -> Int {
  parts.sum(part => if part.credit == credit { part.francs } else { 0 })
}

// A milestone's parts add up to its percent of the piece, rounded up or down. Each builder has its
// assessed work, unless it delivered the milestone, and the last part is the rest.
pub spec fn are_parts_of(
  parts: [Part],
  milestone: Milestone,
  piece: Piece,
  on: Date,
  last_days: Map<Text, Date>,
) -> Bool {
  rest = parts.last() else return false
  assessed = parts[..parts.size - 1]
  worth = parts.sum(part => part.francs)
  history = assessments.history_of(milestone, on)
  money.is_proportional(worth, piece.value, milestone.percent.units, 10_000)
    and is_credit_for(rest.credit, milestone, piece, on, last_days)
    and (every part in parts { part.milestone == milestone.name })
    and (every part in assessed { part.credit is :assessed(_) and part.francs > 0 })
    and (rest.credit is :delivered(_)
      or assessed.sum(part => part.francs) == assessments.value_after(history, worth))
    and every name: Text {
      work = assessments.work_by(name, worth, history, worth, piece)
      total_of(assessed, :assessed(name)) == if rest.credit == :delivered(name) { 0 } else { work }
    }
}

// Each milestone has one part that isn't assessed work, which is its rest.
pub spec fn rests_of(parts: [Part]) -> [Part] {
  parts.filter(part => part.credit is not :assessed(_))
}

// Whether `parts` are these groups joined, and each group's last part is the rest at its position.
pub spec fn are_grouped(parts: [Part], groups: [[Part]]) -> Bool {
  parts == groups.flat_map(group => group)
    and rests_of(parts).size == groups.size
    and every i, group in groups { group.last() == rests_of(parts)[i] }
}

// A piece's parts are those of each of its milestones in turn.
pub spec fn is_valuation_of(
  valuation: Valuation,
  piece: Piece,
  on: Date,
  last_days: Map<Text, Date>,
) -> Bool {
  valuation.name == piece.name and valuation.value == piece.value and any groups: List<List<Part>> {
    groups.size == piece.milestones.size
      and are_grouped(valuation.parts, groups)
      and every i, milestone in piece.milestones {
        are_parts_of(groups[i], milestone, piece, on, last_days)
      }
  }
}

// A builder's delivered and assessed credit.
pub spec fn earned_in(parts: [Part], name: Text) -> Int {
  total_of(parts, :delivered(name)) + total_of(parts, :assessed(name))
}

// Whether `work` is just the delivered and assessed credit in these parts, each on a day when its
// builder held the piece.
pub spec fn is_record_of(work: [Work], parts: [Part], piece: Piece) -> Bool {
  (every done in work { holds(done.builder, piece, done.date, :during) })
    and every name: Text { assessments.earned_by(name, work) == earned_in(parts, name) }
}

pub spec fn has_fees_of(valuation: Valuation, piece: Piece, on: Date) -> Bool {
  any work: List<Work> {
    is_record_of(work, valuation.parts, piece)
      and restart.are_fees_of(valuation.fees, piece, work, on)
  }
}

// No builder gives more in fees than it has delivered, had assessed and got in fees for the piece.
pub spec fn overdraws_nobody(valuation: Valuation) -> Bool {
  every name: Text {
    earned_in(valuation.parts, name) + restart.gain_from(valuation.fees, name) >= 0
  }
}

// The rest are steps toward those rules.

spec fn Progress.worth(self) -> Int { @assessed.sum(done => done.francs) + @remainder }

spec fn Progress.earned_by(self, name: Text) -> Int {
  assessments.earned_by(name, @assessed) + if @rest == :delivered(name) { @remainder } else { 0 }
}

spec fn Progress.has_work(self, done: Work) -> Bool {
  @assessed.has(done) or (@rest == :delivered(done.builder) and @milestone.delivered == done.date)
}

spec fn Progress.is_sound(self) -> Bool {
  @rest is not :assessed(_)
    and (@rest is not :delivered(_) or @milestone.delivered is not none)
    and every done in @assessed { done.francs > 0 }
}

spec fn Progress.is_right(self, piece: Piece, on: Date, last_days: Map<Text, Date>) -> Bool {
  history = assessments.history_of(@milestone, on)
  @is_sound()
    and money.is_proportional(@worth(), piece.value, @milestone.percent.units, 10_000)
    and is_credit_for(@rest, @milestone, piece, on, last_days)
    and @assessed.sum(done => done.francs) == assessments.value_after(history, @worth())
    and (every done in @assessed { holds(done.builder, piece, done.date, :during) })
    and every name: Text {
      assessments.earned_by(name, @assessed)
        == assessments.work_by(name, @worth(), history, @worth(), piece)
    }
}

// A rest has its milestone's credit, and until delivery it's just the remainder.
spec fn Progress.has_rest(self, rest: Part) -> Bool {
  rest.credit == @rest and (@rest is :delivered(_) or rest.francs == @remainder)
}

spec fn is_division(parts: [Part], progress: Progress) -> Bool {
  rest = parts.last() else return false
  assessed = parts[..parts.size - 1]
  progress.has_rest(rest)
    and parts.sum(part => part.francs) == progress.worth()
    and (every part in parts { part.milestone == progress.milestone.name })
    and (every part in assessed { part.credit is :assessed(_) and part.francs > 0 })
    and every name: Text {
      work = assessments.earned_by(name, progress.assessed)
      total_of(assessed, :assessed(name)) == if rest.credit == :delivered(name) { 0 } else { work }
    }
}

spec fn are_divisions(groups: [[Part]], parts: [Part], milestones: [Progress]) -> Bool {
  groups.size == milestones.size
    and are_grouped(parts, groups)
    and every i, progress in milestones { is_division(groups[i], progress) }
}

// Whether there's a Progress for each of the piece's milestones, and the valuation has its rest.
pub spec fn ValuedPiece.matches(self, piece: Piece) -> Bool {
  rests = rests_of(@valuation.parts)
  @milestones.size == piece.milestones.size == rests.size and every i, progress in @milestones {
    progress.milestone == piece.milestones[i] and progress.has_rest(rests[i])
  }
}
