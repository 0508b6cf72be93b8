// Works out the members' original shares of the budget.
import ./agreement { Agreement, Basis, Member }
import ./money

// Returns a share for each member, in order. The budget is divided among the formula's terms, and
// then each term among the members.
pub fn shares(agreement: Agreement) -> List<Int> {
  claim result.size == agreement.members.size and result.sum() == agreement.budget
  claim every share in result { share >= 0 }

  amounts = money.split(agreement.budget, agreement.formula.map(term => term.percent.units))
  var totals = List.filled(agreement.members.size, 0)
  for i, term in agreement.formula {
    weights = agreement.members.map(member => weight(member, term.by))
    totals = money.add_each(totals, money.split(amounts[i], weights))
  }

  totals
}

fn weight(member: Member, basis: Basis) -> Int {
  match basis {
    :equal_parts => 1
    :measure(measure) => member.measures[measure].units
  }
}
