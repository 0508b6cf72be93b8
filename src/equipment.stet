// Values a piece of equipment, finished or not, and says who gets the credit for each part of it.
part equipment_rules

import time { Date }
import ./agreement { Milestone, Piece }
import ./assessments { Work }
import ./custody { Custody, holds }
import ./money { Francs }
import ./restart { Fee }

pub data Valuation { name: Text, value: Francs, parts: List<Part>, fees: List<Fee> = [] }

// Some or all of a milestone's worth. It has one credit, so two builders can't both be paid for it.
pub data Part { milestone: Text, francs: Francs, credit: Credit }

// A part is unassigned if its builder leaves without it, and nobody has taken it over.
pub type Credit = delivered(by: Text) | assessed(by: Text) | promised(by: Text) | unassigned

// Adds up each kind of credit for each builder, over all the pieces.
pub fn totals(valuations: [Valuation]) -> Map<Credit, Francs> {
  claim every credit: Credit {
    (result.get(credit) else 0) == valuations.sum(valuation => total_of(valuation.parts, credit))
  }

  var sums = Map<Credit, Francs>()
  for valuation in valuations { add_parts(edit sums, valuation) }

  sums
}

fn add_parts(edit sums: Map<Credit, Francs>, valuation: Valuation) {
  claim every credit: Credit {
    (sums.get(credit) else 0) == ((old sums).get(credit) else 0) + total_of(valuation.parts, credit)
  }

  for i, part in valuation.parts {
    invariant every credit: Credit {
      (sums.get(credit) else 0)
        == ((old sums).get(credit) else 0) + total_of(valuation.parts[..i], credit)
    }

    sums.get_or_insert(part.credit, 0) += part.francs
  }
}

// Values a piece as it stands at the end of the day `on`. `last_days` has the members that have
// given notice, and `places` has each member's place in the agreement.
pub fn value(
  piece: Piece,
  on: Date,
  last_days: Map<Text, Date>,
  places: Map<Text, Int>,
) -> Valuation {
  claim result.value == piece.value and result.parts.sum(part => part.francs) == piece.value
  claim if can_value(piece) { is_valuation_of(result, piece, on, last_days) }
  claim are_rests_of(rests_of(result.parts), piece.milestones, piece, on, last_days)
  claim if can_value(piece) { has_fees_of(result, piece, on) }
  claim overdraws_nobody(result)

  worths = money.split(piece.value, piece.milestones.map(milestone => milestone.percent.units))
  held = Custody(piece)
  var parts = List<Part>(), work = List<Work>()
  spec var groups: [[Part]] = []
  for i, milestone in piece.milestones {
    invariant parts.sum(part => part.francs) == worths[..i].sum()
    invariant groups.size == i and parts == groups.flat_map(group => group)
    invariant if can_value(piece) {
      every j in 0..i {
        are_parts_of(groups[j], piece.milestones[j], piece, on, last_days)
      }
    }

    invariant are_rests_of(rests_of(parts), piece.milestones[..i], piece, on, last_days)
    invariant is_record_of(work, parts, piece)

    rest = credit_for(held, milestone, on, last_days)
    assessed = assessments.standing_work(milestone, worths[i], held, on)
    group = divide(milestone.name, worths[i], assessments.credits(assessed), rest, places)
    spec groups = groups + [group]
    parts.append(group)
    work.append(with_delivery(assessed, milestone, worths[i], rest))
  }

  Valuation { name: piece.name, value: piece.value, parts, fees: restart.fees(held, work, on) }
}

// Adds what a milestone's delivery has earned, which is all that wasn't assessed before it.
fn with_delivery(
  take assessed: List<Work>,
  milestone: Milestone,
  worth: Francs,
  rest: Credit,
) -> List<Work> {
  if rest is :delivered(builder) and milestone.delivered is some(date) {
    francs = worth - assessed.sum(done => done.francs)
    return assessed + [Work { date, builder, francs }]
  }

  assessed
}

// Adds up the restart fees that each builder got, less those that it gave, over all the pieces.
pub fn net_fees(valuations: [Valuation]) -> Map<Text, Int> {
  claim every name: Text {
    (result.get(name) else 0)
      == valuations.sum(valuation => restart.gain_from(valuation.fees, name))
  }

  var sums = Map<Text, Int>()
  for i, valuation in valuations {
    for j, fee in valuation.fees {
      invariant every name: Text {
        (sums.get(name) else 0)
          == valuations[..i].sum(done => restart.gain_from(done.fees, name))
            + restart.gain_from(valuation.fees[..j], name)
      }

      sums.get_or_insert(fee.old_builder, 0) -= fee.francs
      sums.get_or_insert(fee.new_builder, 0) += fee.francs
    }
  }

  sums
}

// Divides a milestone into each builder's assessed work, in the members' order, and then the rest.
fn divide(
  milestone: Str,
  worth: Francs,
  assessed: Map<Text, Francs>,
  rest: Credit,
  places: Map<Text, Int>,
) -> List<Part> {
  proved require rest is not :assessed(_)
  claim result.sum(part => part.francs) == worth
  claim is_division(result, milestone, assessed, rest)
  claim rests_of(result) == [result[result.size - 1]]
  claim every name: Text {
    earned_in(result, name)
      == (assessed.get(name) else 0)
        + if rest == :delivered(name) { worth - assessed.values().sum() } else { 0 }
  }

  builders = assessed.keys().sorted_by(builder => places[builder])
  var parts = List<Part>()
  for i, builder in builders {
    invariant every part in parts {
      part.milestone == milestone
        and part.credit is :assessed(by)
        and assessed.get(by) == part.francs
    }

    invariant rest is :delivered(_)
      or parts.sum(part => part.francs) == builders[..i].sum(done => assessed.get(done) else 0)
    invariant every name: Text {
      total_of(parts, :assessed(name))
        == if builders[..i].has(name) and rest != :delivered(name) {
          assessed.get(name) else 0
        } else {
          0
        }
    }

    invariant parts.sum(part => part.francs)
        + (if rest is :delivered(by) and builders[..i].has(by) {
          assessed.get(by) else 0
        } else {
          0
        })
      == builders[..i].sum(done => assessed.get(done) else 0)

    // The builder that delivers gets its own assessed work with the rest.
    if rest == :delivered(builder) { continue }
    parts.push(Part { milestone, francs: assessed[builder], credit: :assessed(builder) })
  }

  prove builders.sum(done => assessed.get(done) else 0) == assessed.values().sum()
  prove every name: Text { total_of(parts, :delivered(name)) == 0 }
  parts.push(Part { milestone, francs: worth - parts.sum(part => part.francs), credit: rest })
  parts
}

// Returns who gets the part of a milestone that isn't assessed credit.
fn credit_for(held: Custody, milestone: Milestone, on: Date, last_days: Map<Text, Date>) -> Credit {
  claim is_credit_for(result, milestone, held.piece, on, last_days)

  // A delivery on the day of a handover is the old builder's work.
  if milestone.delivered is some(delivered) and delivered <= on {
    return :delivered(held.builder(delivered, :during))
  }

  holder = held.builder(on, :end)
  if last_days.get(holder) is some(last_day) and (last_day <= on or last_day < milestone.due) {
    return :unassigned
  }

  :promised(holder)
}
