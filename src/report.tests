import ./agreement { Agreement, Payment, Reassignment }
import ./plans { Day, Plan }
import ./samples { assessment, day, magnet, three_members }

fn report_on(agreement: Agreement) -> Text { text(settlement.settle(agreement, day("2027-07-01"))) }

test "empty tables are left out, and it says so when nothing is requested" {
  var agreement = three_members()
  for edit member in agreement.members {
    member.payments = [Payment { date: day("2027-01-01"), francs: 500 }]
  }

  report = report_on(agreement)
  expect not report.contains("Departures") and not report.contains("Equipment")
  expect report.ends_with("\n\nNo cash to request.\n")
}

test "work that a departed builder left behind is pointed out" {
  var agreement = Agreement { ..three_members(), equipment: [magnet()] }
  agreement.members[2].notice_given = day("2027-02-26")
  expect report_on(agreement).contains("magnet     coil       needs a builder     50\n")
}

test "assessed work has a row of its own, before the rest of its milestone" {
  var agreement = Agreement { ..three_members(), equipment: [magnet()] }
  agreement.equipment[0].milestones[1].assessments = [assessment("2027-03-01", 30)]
  expect rows_of(report_on(agreement), "Equipment") == [
    "magnet design delivered by C 20",
    "magnet coil assessed for C 15",
    "magnet coil promised by C 35",
    "magnet tests promised by C 30",
  ]
}

test "overdue milestones come last, after any missing assessments" {
  var agreement = Agreement { ..three_members(), equipment: [magnet()] }
  agreement.equipment[0].reassignments = [Reassignment { date: day("2027-03-01"), to: "B" }]
  expect report_on(agreement).ends_with("""
    magnet               tests      C        2027-03-01

    Overdue milestones  Milestone  Builder         Due  Promised
    magnet              coil       B        2027-06-01        50

    """)
}

test "restart fees follow the equipment, once there are any" {
  var agreement = Agreement { ..three_members(), equipment: [magnet()] }
  agreement.equipment[0].reassignments = [
    Reassignment { date: day("2027-07-01"), to: "B", restart_fee: 15 },
  ]
  expect report_on(agreement).contains("""
    promised by B      30

    Restart fees  From  To        Date  Agreed  Amount
    magnet        C     B   2027-07-01      15      15

    Balances
    """)

  agreement.equipment[0].reassignments[0].date = day("2027-07-02")
  expect not report_on(agreement).contains("Restart fees")
}

// A has overpaid. B leaves after C, and has paid more than its notice charge.
test "each figure is in its own column" {
  var agreement = Agreement { ..three_members(), budget: 100_000, equipment: [magnet()] }
  agreement.members[0].payments = [Payment { date: day("2027-01-01"), francs: 56_234 }]
  agreement.members[1].payments = [Payment { date: day("2027-01-01"), francs: 31_000 }]
  agreement.members[1].notice_given = day("2027-07-01")
  agreement.members[2].payments = [Payment { date: day("2027-01-01"), francs: -1500 }]
  agreement.members[2].notice_given = day("2027-02-26")
  expect report_on(agreement) == """
    Settlement on 2027-07-01, in francs

    Obligations    Share    Cap   Change  Revised
    A             50,000  5,000   +5,000   55,000
    B             30,000  3,000   +1,000   31,000
    C             20,000  2,000  -12,000    8,000
    Unfunded gap                            6,000
    Budget                                100,000

    Departures    Last day  Owed at notice  Notice charge  Arrears
    B           2027-10-01          33,000         24,772        0
    C           2027-05-26          20,000          8,000    6,475

    Equipment  Milestone  Credit           Value
    magnet     design     delivered by C      20
    magnet     coil       needs a builder     50
    magnet     tests      needs a builder     30

    Balances  Delivered  Assessed  Promised  Fees    Paid  Cash owed  Surplus
    A                 0         0         0     0  56,234          0    1,234
    B                 0         0         0     0  31,000          0        0
    C                20         0         0     0  -1,500      9,480        0

    Next requests         Due  Amount
    C              2027-07-01   9,480

    Missing assessments  Milestone  Builder        Date
    magnet               coil       C        2027-05-26
    magnet               tests      C        2027-05-26

    """
}

test "a name can't forge a line of the report" {
  var agreement = three_members()
  agreement.members[0].name = "A\nBudget"
  expect report_on(agreement).count("\nBudget") == 1
}

// Returns the rows of the table with this heading, with one space between words and no commas.
fn rows_of(report: Str, heading: Str) -> List<Text> {
  section =
    report.split_text("\n\n").first_where(section => section.starts_with(heading)) else return []
  section.lines()[1..].map(line => line.replace(",", "").words().list().join(" "))
}

test "the tables have each account, fee and overdue milestone as settled" (plan: Plan, today: Day) {
  settled = settlement.settle(plan.agreement(), today.date())
  var owed = List<Text>(), leaving = List<Text>(), standing = List<Text>(), asked = List<Text>()
  for account in settled.accounts {
    Account { member, share, cap, obligation, contribution, cash_owed, surplus, .. } = account
    plus = if obligation > share { "+" } else { "" }
    owed.push("{member} {share} {cap} {plus}{obligation - share} {obligation}")

    in_kind = "{contribution.delivered} {contribution.assessed} {contribution.promised}"
    standing.push(
      "{member} {in_kind} {contribution.fees} {contribution.paid} {cash_owed} {surplus}"
    )
    if account.departure is some(left) {
      charged = "{left.obligation_at_notice} {left.notice_charge} {left.arrears_at_notice}"
      leaving.push("{member} {left.last_day} {charged}")
    }

    if account.request is some(request) { asked.push("{member} {request.due} {request.francs}") }
  }

  moved = settled.equipment.flat_map(
    piece => piece.fees.map(
      fee => "{piece.name} {fee.old_builder} {fee.new_builder} {fee.date} {fee.agreed} {fee.francs}"
    )
  )

  late = settled.overdue.map(
    entry => "{entry.piece} {entry.milestone} {entry.builder} {entry.due} {entry.francs}"
  )

  report = text(settled)
  totals: List<Text> = ["Unfunded gap {settled.unfunded}", "Budget {settled.budget}"]
  expect rows_of(report, "Obligations") == owed + totals
  expect rows_of(report, "Departures") == leaving
  expect rows_of(report, "Restart fees") == moved
  expect rows_of(report, "Balances") == standing
  expect rows_of(report, "Next requests") == asked
  expect rows_of(report, "Overdue milestones") == late
}
