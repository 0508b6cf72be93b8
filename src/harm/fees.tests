// What would wrong a member that gives or gets a restart fee, tried on drawn agreements.
import time { Date }
import ../agreement { Agreement, Reassignment }
import ../equipment { Valuation }
import ../money { Francs }
import ../plans { Day, Plan }
import ../samples { obligations }
import ../settlement { Contribution, settle }
import ./credit { credit_with_fees }

test "every fee that was agreed for a handover so far is listed in full" (plan: Plan, today: Day) {
  agreement = plan.agreement()
  settled = settle(agreement, today.date())
  for i, piece in agreement.equipment {
    var agreed = List<(Date, Text, Text, Francs)>(), builder = copy piece.builder
    for Reassignment { date, to, restart_fee } in piece.reassignments.sorted_by(made => made.date) {
      if date <= settled.on and to != builder and restart_fee > 0 {
        agreed.push((date, builder, to, restart_fee))
      }

      builder = to
    }

    listed = settled.equipment[i].fees
    expect listed.map(fee => (fee.date, fee.old_builder, fee.new_builder, fee.agreed)) == agreed
  }
}

test "no fee takes more than a builder's credit for its piece" (plan: Plan, today: Day) {
  agreement = plan.agreement()
  for piece in settle(agreement, today.date()).equipment {
    credits = agreement.members.map(member => credit_with_fees(member.name, piece))
    expect credits.all(francs => francs >= 0) and credits.sum() <= piece.value
  }
}

fn without_fees(agreement: Agreement) -> Agreement {
  var bare = copy agreement
  for edit piece in bare.equipment {
    for edit reassignment in piece.reassignments { reassignment.restart_fee = 0 }
  }

  bare
}

test "fees change no part or payment, and no obligation until someone gives notice" (
  plan: Plan,
  today: Day,
) {
  var agreement = plan.agreement()
  on = today.date()
  charged = settle(agreement, on)
  bare = settle(without_fees(agreement), on)
  expect charged.equipment.map(piece => Valuation { ..piece, fees: [] }) == bare.equipment
  expect charged.accounts.map(account => Contribution { ..account.contribution, fees: 0 })
    == bare.accounts.map(account => account.contribution)

  for edit member in agreement.members { member.notice_given = none }
  expect obligations(settle(agreement, on)) == obligations(settle(without_fees(agreement), on))
}
