// Refuses an agreement that contradicts itself. The other modules assume that this has passed.
part validation_rules

import time { Date }
import ./agreement { Agreement, Basis, Member, Milestone, Piece, Reassignment }
import ./agreement { are_places_of, end_of_notice, has_distinct_names }
import ./money { Percent }

pub type Problem =
  | ends_before_start
  | no_members
  | repeated_member(name: Text)
  | endless_notice(member: Text)
  | cap_too_large(member: Text)
  | payments_too_large
  | formula_not_whole
  | missing_measure(member: Text, measure: Text)
  | measure_all_zero(measure: Text)
  | calls_not_whole
  | repeated_piece(name: Text)
  | equipment_over_budget
  | milestones_not_whole(piece: Text)
  | unknown_builder(piece: Text, builder: Text)
  | reassigned_twice(piece: Text, date: Date)
  | builder_has_left(piece: Text, builder: Text)
  | assessed_twice(piece: Text, milestone: Text, date: Date)
  | assessed_after_delivery(piece: Text, milestone: Text, date: Date)

pub Problem is Shown {
  fn text(self) -> Text {
    match self {
      :ends_before_start => "the project ends before it starts"
      :no_members => "there are no members"
      :repeated_member(name) => "two members are named {name}"
      :endless_notice(member) => "the notice period of {member} runs past the year 9999"
      :cap_too_large(member) => "the cap of {member} is too large to work out in francs"
      :payments_too_large => "the budget and the payments are too large to add up"
      :formula_not_whole => "the formula's terms don't add up to 100 percent"
      :missing_measure(member, measure) => "{member} has no figure for the measure {measure}"
      :measure_all_zero(measure) => "the measure {measure} is 0 for every member"
      :calls_not_whole => "the cash calls don't add up to 100 percent"
      :repeated_piece(name) => "two pieces of equipment are named {name}"
      :equipment_over_budget => "the equipment is worth more than the whole budget"
      :milestones_not_whole(piece) => "the milestones of {piece} don't add up to 100 percent"
      :unknown_builder(piece, builder) => "{builder} builds {piece}, but isn't a member"
      :reassigned_twice(piece, date) => "{piece} is reassigned twice on {date}"
      :builder_has_left(piece, builder) => "{piece} is reassigned to {builder} after it has left"
      :assessed_twice(piece, milestone, date) =>
        "the milestone {milestone} of {piece} is assessed twice on {date}"
      :assessed_after_delivery(piece, milestone, date) =>
        "the milestone {milestone} of {piece} is assessed on {date}, after its delivery"
    }
  }
}

// `on` is the day to be settled. It only matters to a reassignment to a member that has left.
pub fn check(agreement: Agreement, places: Map<Text, Int>, on: Date) fails Problem {
  proved require are_places_of(places, agreement.members)
  claim succeeds == is_valid(agreement, on)

  if agreement.end < agreement.start { fail :ends_before_start }
  check_members(agreement, places)
  check_payments(agreement)
  check_formula(agreement)
  if not is_whole(agreement.calls.map(call => call.percent)) { fail :calls_not_whole }
  check_equipment(agreement, places, on)
}

fn check_members(agreement: Agreement, places: Map<Text, Int>) fails Problem {
  proved require are_places_of(places, agreement.members)
  claim succeeds == has_valid_members(agreement)

  if agreement.members.is_empty() { fail :no_members }

  for i, member in agreement.members {
    if places[member.name] < i { fail :repeated_member(member.name) }
    if member.notice_given is some(given) and given.plus_months(agreement.notice_months) is none {
      fail :endless_notice(member.name)
    }
  }
}

// Every amount in a settlement, and every total of them, is within this sum.
fn check_payments(agreement: Agreement) fails Problem {
  claim succeeds == has_countable_payments(agreement)

  var turnover = i128(agreement.budget)
  for member in agreement.members {
    turnover += member.payments.sum(payment => max(i128(payment.francs), -i128(payment.francs)))
  }

  if turnover > Int.max_value() { fail :payments_too_large }
}

fn is_whole(percents: [Percent]) -> Bool {
  percents.sum(percent => percent.units) == money.hundred_percent
}

fn check_formula(agreement: Agreement) fails Problem {
  claim succeeds == has_valid_formula(agreement)

  if not is_whole(agreement.formula.map(term => term.percent)) { fail :formula_not_whole }

  for term in agreement.formula {
    :measure(measure) = term.by else continue
    var has_weight = false
    for member in agreement.members {
      figure = member.measures.get(measure) else fail :missing_measure(member.name, measure)
      if figure > 0 { has_weight = true }
    }

    if not has_weight { fail :measure_all_zero(measure) }
  }
}

fn check_equipment(agreement: Agreement, places: Map<Text, Int>, on: Date) fails Problem {
  proved require has_valid_members(agreement), are_places_of(places, agreement.members)
  claim succeeds == has_valid_equipment(agreement, on)

  if agreement.equipment.sum(piece => i128(piece.value)) > agreement.budget {
    fail :equipment_over_budget
  }

  var names = Set<Text>()
  for j, piece in agreement.equipment {
    invariant every name in names {
      any i in 0..j { agreement.equipment[i].name == name }
    }

    invariant every i in 0..j {
      names.has(agreement.equipment[i].name) and is_valid_piece(i, agreement, on)
    }

    if names.has(piece.name) { fail :repeated_piece(piece.name) }
    names.add(piece.name)
    if not is_whole(piece.milestones.map(milestone => milestone.percent)) {
      fail :milestones_not_whole(piece.name)
    }

    check_builders(piece, agreement, places, on)
    for milestone in piece.milestones { check_assessments(piece.name, milestone) }
  }
}

fn check_builders(piece: Piece, agreement: Agreement, places: Map<Text, Int>, on: Date)
    fails Problem {
  proved require has_valid_members(agreement), are_places_of(places, agreement.members)
  claim succeeds == has_valid_builders(piece, agreement, on)

  if not places.has(piece.builder) { fail :unknown_builder(piece.name, piece.builder) }

  var dates = Set<Date>()
  for j, reassignment in piece.reassignments {
    invariant every date in dates {
      any i in 0..j { piece.reassignments[i].date == date }
    }

    invariant every i, done in piece.reassignments[..j] {
      dates.has(done.date)
        and can_take_over(done, agreement, on)
        and every k in 0..i { piece.reassignments[k].date != done.date }
    }

    place = places.get(reassignment.to) else fail :unknown_builder(piece.name, reassignment.to)
    last_day = agreement.last_day(agreement.members[place], on)
    if last_day is some(day) and day < reassignment.date <= on {
      fail :builder_has_left(piece.name, reassignment.to)
    }

    // Nothing would say which of the two builders ends up with the piece.
    if dates.has(reassignment.date) { fail :reassigned_twice(piece.name, reassignment.date) }
    dates.add(reassignment.date)
  }
}

fn check_assessments(piece: Str, milestone: Milestone) fails Problem {
  claim succeeds == has_valid_assessments(milestone)

  var dates = Set<Date>()
  for j, assessment in milestone.assessments {
    invariant every date in dates {
      any i in 0..j { milestone.assessments[i].date == date }
    }

    invariant every i in 0..j { dates.has(milestone.assessments[i].date) }

    date = assessment.date
    if milestone.delivered is some(delivered) and delivered < date {
      fail :assessed_after_delivery(piece, milestone.name, date)
    }

    if dates.has(date) { fail :assessed_twice(piece, milestone.name, date) }
    dates.add(date)
  }
}
