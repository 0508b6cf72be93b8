// Refuses an agreement that contradicts itself. The other modules assume that this has passed.
import time { Date }
import ./agreement { Agreement, Member, Piece }
import ./money { Percent }

pub type Problem =
  | no_members
  | repeated_member(name: Text)
  | formula_not_whole
  | missing_measure(member: Text, measure: Text)
  | measure_all_zero(measure: Text)
  | repeated_piece(name: Text)
  | equipment_over_budget
  | milestones_not_whole(piece: Text)
  | unknown_builder(piece: Text, builder: Text)
  | reassigned_twice(piece: Text, date: Date)

pub Problem is Shown {
  fn text(self) -> Text {
    match self {
      :no_members => "there are no members"
      :repeated_member(name) => "two members are named {name}"
      :formula_not_whole => "the formula's terms don't add up to 100 percent"
      :missing_measure(member, measure) => "{member} has no figure for the measure {measure}"
      :measure_all_zero(measure) => "the measure {measure} is 0 for every member"
      :repeated_piece(name) => "two pieces of equipment are named {name}"
      :equipment_over_budget => "the equipment is worth more than the whole budget"
      :milestones_not_whole(piece) => "the milestones of {piece} don't add up to 100 percent"
      :unknown_builder(piece, builder) => "{builder} builds {piece}, but isn't a member"
      :reassigned_twice(piece, date) => "{piece} is reassigned twice on {date}"
    }
  }
}

pub fn check(agreement: Agreement) fails Problem {
  members = distinct_names(agreement.members)
  check_formula(agreement)
  check_equipment(agreement, members)
}

fn distinct_names(members: [Member]) -> Set<Text> fails Problem {
  if members.is_empty() { fail :no_members }

  var names = Set<Text>()
  for member in members {
    if names.has(member.name) { fail :repeated_member(member.name) }
    names.add(member.name)
  }

  names
}

fn is_whole(percents: [Percent]) -> Bool {
  percents.sum(percent => percent.units) == money.hundred_percent
}

fn check_formula(agreement: Agreement) fails Problem {
  if not is_whole(agreement.formula.map(term => term.percent)) { fail :formula_not_whole }

  for term in agreement.formula {
    :measure(measure) = term.by else continue
    var has_weight = false
    for member in agreement.members {
      figure = member.measures.get(measure) else fail :missing_measure(member.name, measure)
      if figure > 0 { has_weight = true }
    }

    if not has_weight { fail :measure_all_zero(measure) }
  }
}

fn check_equipment(agreement: Agreement, members: Set<Text>) fails Problem {
  if agreement.equipment.sum(piece => i128(piece.value)) > agreement.budget {
    fail :equipment_over_budget
  }

  var names = Set<Text>()
  for piece in agreement.equipment {
    if names.has(piece.name) { fail :repeated_piece(piece.name) }
    names.add(piece.name)
    if not is_whole(piece.milestones.map(milestone => milestone.percent)) {
      fail :milestones_not_whole(piece.name)
    }

    check_builders(piece, members)
  }
}

fn check_builders(piece: Piece, members: Set<Text>) fails Problem {
  if not members.has(piece.builder) { fail :unknown_builder(piece.name, piece.builder) }

  var dates = Set<Date>()
  for reassignment in piece.reassignments {
    if not members.has(reassignment.to) { fail :unknown_builder(piece.name, reassignment.to) }

    // Nothing would say which of the two builders ends up with the piece.
    if dates.has(reassignment.date) { fail :reassigned_twice(piece.name, reassignment.date) }
    dates.add(reassignment.date)
  }
}
