// Resettles a physics collaboration's cost sharing. Build an `Agreement`, and call `settle`.
pub module

import time { Date }
import ./src/agreement as agreements
import ./src/cash
import ./src/equipment
import ./src/missing
import ./src/money
import ./src/overdue
import ./src/restart
import ./src/settlement
import ./src/validation

// Settles the agreement as it stands at the end of the day `on`. A notice, a delivery, an
// assessment, a reassignment or a payment with a later date doesn't count yet.
pub fn settle(agreement: Agreement, on: Date) -> Settlement fails Problem {
  // These pass on the rules that src/settlement.stet proves.
  claim terminates
  claim if succeeds { settlement.settle(agreement, on) returned result }
  claim if fails { settlement.settle(agreement, on) failed _ }

  settlement.settle(agreement, on)
}

// What the resource coordinator supplies.
pub type Agreement = agreements.Agreement
pub type Term = agreements.Term
pub type Basis = agreements.Basis
pub type Call = agreements.Call
pub type Member = agreements.Member
pub type Cap = agreements.Cap
pub type Payment = agreements.Payment
pub type Piece = agreements.Piece
pub type Milestone = agreements.Milestone
pub type Assessment = agreements.Assessment
pub type Reassignment = agreements.Reassignment
pub type Name = agreements.Name
pub type Months = agreements.Months

// What it gets back.
pub type Settlement = settlement.Settlement
pub type Account = settlement.Account
pub type Departure = settlement.Departure
pub type Contribution = settlement.Contribution
pub type Request = cash.Request
pub type Valuation = equipment.Valuation
pub type Part = equipment.Part
pub type Credit = equipment.Credit
pub type Fee = restart.Fee
pub type MissingAssessment = missing.MissingAssessment
pub type OverdueMilestone = overdue.OverdueMilestone
pub type Problem = validation.Problem

// The amounts in both.
pub type Francs = money.Francs
pub type Hundredths = money.Hundredths
pub type Percent = money.Percent
pub type Quantity = money.Quantity
