// What would wrong a member that gives or gets a restart fee, tried on drawn agreements.
import ../agreement { Agreement }
import ../equipment { Valuation }
import ../plans { Day, Plan }
import ../samples { obligations }
import ../settlement { Contribution, settle }
import ./credit { credit_with_fees }

test "no fee takes more than a builder's credit for its piece" (plan: Plan, today: Day) {
  agreement = plan.agreement()
  for piece in settle(agreement, today.date()).equipment {
    credits = agreement.members.map(member => credit_with_fees(member.name, piece))
    expect credits.all(francs => francs >= 0) and credits.sum() <= piece.value
  }
}

fn without_fees(agreement: Agreement) -> Agreement {
  var bare = copy agreement
  for edit piece in bare.equipment {
    for edit reassignment in piece.reassignments { reassignment.restart_fee = 0 }
  }

  bare
}

test "fees change no part or payment, and no obligation until someone gives notice" (
  plan: Plan,
  today: Day,
) {
  var agreement = plan.agreement()
  on = today.date()
  charged = settle(agreement, on)
  bare = settle(without_fees(agreement), on)
  expect charged.equipment.map(piece => Valuation { ..piece, fees: [] }) == bare.equipment
  expect charged.accounts.map(account => Contribution { ..account.contribution, fees: 0 })
    == bare.accounts.map(account => account.contribution)

  for edit member in agreement.members { member.notice_given = none }
  expect obligations(settle(agreement, on)) == obligations(settle(without_fees(agreement), on))
}
