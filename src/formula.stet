// Works out the members' original shares of the budget.
import ./agreement { Agreement, Basis, Member, Term }
import ./money { Francs }

// The figure by which a term counts a member. The claims use this, and never `weight`.
pub spec fn figure_of(member: Member, term: Term) -> Int {
  if term.by is :measure(name) { member.measures.get(name)?.units else 0 } else { 1 }
}

// A member's part of a term, if the term's amount and then that part of it are both rounded down.
pub spec fn least_part(member: Member, term: Term, agreement: Agreement) -> Int {
  amount = money.rounded_down(agreement.budget, term.percent.units, 10_000)
  whole = agreement.members.sum(each => figure_of(each, term))
  money.rounded_down(amount, figure_of(member, term), whole)
}

// The same, if they're both rounded up.
pub spec fn greatest_part(member: Member, term: Term, agreement: Agreement) -> Int {
  amount = money.rounded_up(agreement.budget, term.percent.units, 10_000)
  whole = agreement.members.sum(each => figure_of(each, term))
  money.rounded_up(amount, figure_of(member, term), whole)
}

pub spec fn is_share_of(share: Int, member: Member, agreement: Agreement) -> Bool {
  agreement.formula.sum(term => least_part(member, term, agreement))
    <= share
    <= agreement.formula.sum(term => greatest_part(member, term, agreement))
}

// Returns a share for each member, in order. The budget is divided among the formula's terms, and
// then each term among the members.
pub fn shares(agreement: Agreement) -> List<Int> {
  proved require agreement.formula.sum(term => term.percent.units) == 10_000
  claim result.size == agreement.members.size and result.sum() == agreement.budget
  claim every share in result { share >= 0 }
  claim every i, share in result { is_share_of(share, agreement.members[i], agreement) }

  amounts = money.split(agreement.budget, agreement.formula.map(term => term.percent.units))
  var totals = List.filled(agreement.members.size, 0)
  for i, term in agreement.formula {
    invariant totals.size == agreement.members.size
    invariant every j, member in agreement.members {
      agreement.formula[..i].sum(done => least_part(member, done, agreement))
        <= totals[j]
        <= agreement.formula[..i].sum(done => greatest_part(member, done, agreement))
    }

    totals = money.add_each(totals, divide_term(amounts[i], term, agreement))
  }

  totals
}

fn divide_term(amount: Francs, term: Term, agreement: Agreement) -> List<Int> {
  proved require money.is_proportional(amount, agreement.budget, term.percent.units, 10_000)
  claim result.size == agreement.members.size and result.sum() == amount
  claim every part in result { part >= 0 }
  claim every i, member in agreement.members {
    least_part(member, term, agreement) <= result[i] <= greatest_part(member, term, agreement)
  }

  weights = agreement.members.map(member => weight(member, term.by))
  parts = money.split(amount, weights)

  spec low = money.rounded_down(agreement.budget, term.percent.units, 10_000)
  spec high = money.rounded_up(agreement.budget, term.percent.units, 10_000)
  spec whole = agreement.members.sum(each => figure_of(each, term))
  prove 0 <= low <= amount <= high
  prove every i, member in agreement.members { weights[i] == figure_of(member, term) }
  prove weights.sum() == whole

  parts
}

fn weight(member: Member, basis: Basis) -> Int {
  match basis {
    :equal_parts => 1
    :measure(measure) => member.measures[measure].units
  }
}
