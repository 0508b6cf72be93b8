import ./agreement { Agreement, Payment }
import ./samples { day, magnet, three_members }

fn report_on(agreement: Agreement) -> Text { text(settlement.settle(agreement, day("2027-07-01"))) }

test "empty tables are left out, and it says so when nothing is requested" {
  var agreement = three_members()
  for edit member in agreement.members {
    member.payments = [Payment { date: day("2027-01-01"), francs: 500 }]
  }

  report = report_on(agreement)
  expect not report.contains("Departures") and not report.contains("Equipment")
  expect report.ends_with("\n\nNo cash to request.\n")
}

test "work that a departed builder left behind is pointed out" {
  var agreement = Agreement { ..three_members(), equipment: [magnet()] }
  agreement.members[2].notice_given = day("2027-02-26")
  expect report_on(agreement).contains("magnet     coil       needs a builder     50\n")
}

test "a name can't forge a line of the report" {
  var agreement = three_members()
  agreement.members[0].name = "A\nBudget"
  expect report_on(agreement).count("\nBudget") == 1
}
