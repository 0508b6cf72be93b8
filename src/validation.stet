// Refuses an agreement that contradicts itself. The other modules assume that this has passed.
import ./agreement { Agreement, Member }
import ./money { Percent }

pub type Problem =
  | no_members
  | repeated_member(name: Text)
  | formula_not_whole
  | missing_measure(member: Text, measure: Text)
  | measure_all_zero(measure: Text)

pub Problem is Shown {
  fn text(self) -> Text {
    match self {
      :no_members => "there are no members"
      :repeated_member(name) => "two members are named {name}"
      :formula_not_whole => "the formula's terms don't add up to 100 percent"
      :missing_measure(member, measure) => "{member} has no figure for the measure {measure}"
      :measure_all_zero(measure) => "the measure {measure} is 0 for every member"
    }
  }
}

pub fn check(agreement: Agreement) fails Problem {
  _ = distinct_names(agreement.members)
  check_formula(agreement)
}

fn distinct_names(members: [Member]) -> Set<Text> fails Problem {
  if members.is_empty() { fail :no_members }

  var names = Set<Text>()
  for member in members {
    if names.has(member.name) { fail :repeated_member(member.name) }
    names.add(member.name)
  }

  names
}

fn is_whole(percents: [Percent]) -> Bool {
  percents.sum(percent => percent.units) == money.hundred_percent
}

fn check_formula(agreement: Agreement) fails Problem {
  if not is_whole(agreement.formula.map(term => term.percent)) { fail :formula_not_whole }

  for term in agreement.formula {
    :measure(measure) = term.by else continue
    var has_weight = false
    for member in agreement.members {
      figure = member.measures.get(measure) else fail :missing_measure(member.name, measure)
      if figure > 0 { has_weight = true }
    }

    if not has_weight { fail :measure_all_zero(measure) }
  }
}
