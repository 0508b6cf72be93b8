// Values a piece of equipment, finished or not, and says who gets the credit for each part of it.
part equipment_rules

import time { Date }
import ./agreement { Milestone, Piece }
import ./assessments { Work }
import ./custody { Custody, holds }
import ./money { Francs }
import ./restart { Fee }

pub data Valuation { name: Text, value: Francs, parts: List<Part>, fees: List<Fee> = [] }

// Some or all of a milestone's worth. It has one credit, so two builders can't both be paid for it.
pub data Part { milestone: Text, francs: Francs, credit: Credit }

// A part is unassigned if its builder leaves without it, and nobody has taken it over.
pub type Credit = delivered(by: Text) | assessed(by: Text) | promised(by: Text) | unassigned

// Where a milestone stands on the day that's settled. Its parts, the work that can pay a fee and
// whether it's overdue are all read from this.
pub data Progress {
  milestone: read Milestone,
  assessed: List<Work>,  // What still stands of each rise in its assessed value.
  remainder: Francs,     // What that leaves of its worth.
  rest: Credit,          // Who gets the remainder.
}

pub data ValuedPiece { valuation: Valuation, milestones: List<Progress> }

// Values a piece as it stands at the end of the day `on`. `last_days` has the members that have
// given notice, and `places` has each member's place in the agreement.
pub fn value(
  piece: Piece,
  on: Date,
  last_days: Map<Text, Date>,
  places: Map<Text, Int>,
) -> ValuedPiece {
  proved require can_value(piece)
  claim result.valuation.parts.sum(part => part.francs) == piece.value
  claim is_valuation_of(result.valuation, piece, on, last_days)
  claim has_fees_of(result.valuation, piece, on)
  claim overdraws_nobody(result.valuation)
  claim result.matches(piece)

  held = Custody(piece)
  milestones = progress_of(piece, held, on, last_days)
  parts = parts_of(milestones, places)
  fees = restart.fees(held, work_of(milestones), on)
  valuation = Valuation { name: piece.name, value: piece.value, parts, fees }
  ValuedPiece { valuation, milestones }
}

fn progress_of(
  piece: Piece,
  held: Custody,
  on: Date,
  last_days: Map<Text, Date>,
) -> List<Progress> {
  from piece
  proved require can_value(piece), held.piece == piece
  claim result.size == piece.milestones.size
  claim result.sum(progress => progress.worth()) == piece.value
  claim every i, progress in result {
    progress.milestone == piece.milestones[i] and progress.is_right(piece, on, last_days)
  }

  worths = money.split(piece.value, piece.milestones.map(milestone => milestone.percent.units))
  var found = List<Progress>()
  for i, milestone in piece.milestones {
    invariant found.size == i and found.sum(progress => progress.worth()) == worths[..i].sum()
    invariant every j, progress in found {
      progress.milestone == piece.milestones[j] and progress.is_right(piece, on, last_days)
    }

    assessed = assessments.standing_work(milestone, worths[i], held, on)
    remainder = worths[i] - assessed.sum(done => done.francs)
    rest = credit_for(held, milestone, on, last_days)
    found.push(Progress { milestone, assessed, remainder, rest })
  }

  found
}

// Returns who gets the part of a milestone that isn't assessed credit.
fn credit_for(held: Custody, milestone: Milestone, on: Date, last_days: Map<Text, Date>) -> Credit {
  claim is_credit_for(result, milestone, held.piece, on, last_days)

  // A delivery on the day of a handover is the old builder's work.
  if milestone.delivered is some(delivered) and delivered <= on {
    return :delivered(held.builder(delivered, :during))
  }

  holder = held.builder(on, :end)
  if last_days.get(holder) is some(last_day) and (last_day <= on or last_day < milestone.due) {
    return :unassigned
  }

  :promised(holder)
}

fn parts_of(milestones: [Progress], places: Map<Text, Int>) -> List<Part> {
  proved require every progress in milestones { progress.is_sound() }
  claim result.sum(part => part.francs) == milestones.sum(progress => progress.worth())
  claim every name: Text {
    earned_in(result, name) == milestones.sum(progress => progress.earned_by(name))
  }

  claim any groups: List<List<Part>> { are_divisions(groups, result, milestones) }

  var parts = List<Part>()
  spec var groups: [[Part]] = []
  for i, progress in milestones {
    invariant are_divisions(groups, parts, milestones[..i])

    group = progress.parts(places)
    spec groups = groups + [group]
    parts.append(group)
  }

  parts
}

// Divides a milestone into each builder's assessed work, in the members' order, and then the rest.
fn Progress.parts(self, places: Map<Text, Int>) -> List<Part> {
  proved require @is_sound()
  claim is_division(result, self)
  claim rests_of(result) == [result[result.size - 1]]
  claim every name: Text { earned_in(result, name) == @earned_by(name) }

  milestone = @milestone.name
  credits = assessments.credits(@assessed)
  builders = credits.keys().sorted_by(builder => places[builder])
  var parts = List<Part>(), francs = @remainder
  for i, builder in builders {
    invariant every part in parts {
      part.milestone == milestone and part.credit is :assessed(_) and part.francs > 0
    }

    invariant every name: Text {
      total_of(parts, :assessed(name))
        == if builders[..i].has(name) and @rest != :delivered(name) {
          credits.get(name) else 0
        } else {
          0
        }
    }

    invariant francs
      == @remainder
        + if @rest is :delivered(by) and builders[..i].has(by) { credits.get(by) else 0 } else { 0 }
    invariant parts.sum(part => part.francs) + francs
      == @remainder + builders[..i].sum(done => credits.get(done) else 0)

    // The builder that delivers gets its own assessed work with the remainder.
    if @rest == :delivered(builder) {
      francs += credits[builder]
    } else {
      parts.push(Part { milestone, francs: credits[builder], credit: :assessed(builder) })
    }
  }

  prove builders.sum(done => credits.get(done) else 0) == credits.values().sum()
  prove every name: Text { total_of(parts, :delivered(name)) == 0 }
  parts.push(Part { milestone, francs, credit: @rest })
  parts
}

// Returns all the delivered and assessed credit, each with the day on which it was earned.
fn work_of(milestones: [Progress]) -> List<Work> {
  proved require every progress in milestones { progress.is_sound() }
  claim every done in result {
    any progress in milestones { progress.has_work(done) }
  }

  claim every name: Text {
    assessments.earned_by(name, result) == milestones.sum(progress => progress.earned_by(name))
  }

  var work = List<Work>()
  for i, progress in milestones {
    invariant every done in work {
      any j in 0..i { milestones[j].has_work(done) }
    }

    work.extend(progress.assessed)
    if progress.rest is :delivered(builder) and progress.milestone.delivered is some(date) {
      work.push(Work { date, builder, francs: progress.remainder })
    }
  }

  work
}

// Adds up each kind of credit for each builder, over all the pieces.
pub fn totals(valuations: [Valuation]) -> Map<Credit, Francs> {
  claim every credit: Credit {
    (result.get(credit) else 0) == valuations.sum(valuation => total_of(valuation.parts, credit))
  }

  var sums = Map<Credit, Francs>()
  for valuation in valuations { add_parts(edit sums, valuation) }

  sums
}

fn add_parts(edit sums: Map<Credit, Francs>, valuation: Valuation) {
  claim every credit: Credit {
    (sums.get(credit) else 0) == ((old sums).get(credit) else 0) + total_of(valuation.parts, credit)
  }

  for i, part in valuation.parts {
    invariant every credit: Credit {
      (sums.get(credit) else 0)
        == ((old sums).get(credit) else 0) + total_of(valuation.parts[..i], credit)
    }

    sums.get_or_insert(part.credit, 0) += part.francs
  }
}

// Adds up the restart fees that each builder got, less those that it gave, over all the pieces.
pub fn net_fees(valuations: [Valuation]) -> Map<Text, Int> {
  claim every name: Text {
    (result.get(name) else 0)
      == valuations.sum(valuation => restart.gain_from(valuation.fees, name))
  }

  var sums = Map<Text, Int>()
  for i, valuation in valuations {
    for j, fee in valuation.fees {
      invariant every name: Text {
        (sums.get(name) else 0)
          == valuations[..i].sum(done => restart.gain_from(done.fees, name))
            + restart.gain_from(valuation.fees[..j], name)
      }

      sums.get_or_insert(fee.old_builder, 0) -= fee.francs
      sums.get_or_insert(fee.new_builder, 0) += fee.francs
    }
  }

  sums
}
