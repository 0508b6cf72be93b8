// Lays out a settlement as tables for people to read.
import unicode { Align }
import ./equipment { Credit, Valuation }
import ./missing { MissingAssessment }
import ./overdue { OverdueMilestone }
import ./settlement { Account, Settlement }

pub fn text(settled: Settlement) -> Text {
  sections = [
    "Settlement on {settled.on}, in francs\n",
    obligations(settled),
    departures(settled.accounts),
    pieces(settled.equipment),
    restart_fees(settled.equipment),
    balances(settled.accounts),
    requests(settled.accounts),
    unassessed(settled.unassessed),
    overdue_milestones(settled.overdue),
  ]

  sections.filter(section => not section.is_empty()).join("\n")
}

fn obligations(settled: Settlement) -> Text {
  var rows = settled.accounts.map(account => [
    account.member,
    account.share.with_commas(),
    account.cap.with_commas(),
    signed(account.obligation - account.share),
    account.obligation.with_commas(),
  ])
  rows.push(["Unfunded gap", "", "", "", settled.unfunded.with_commas()])
  rows.push(["Budget", "", "", "", settled.budget.with_commas()])
  section(["Obligations", "Share", "Cap", "Change", "Revised"], rows)
}

fn departures(accounts: [Account]) -> Text {
  rows = accounts.filter_map(account => account.departure.map(departure => [
    account.member,
    "{departure.last_day}",
    departure.obligation_at_notice.with_commas(),
    departure.notice_charge.with_commas(),
    departure.arrears_at_notice.with_commas(),
  ]))
  section(["Departures", "Last day", "Owed at notice", "Notice charge", "Arrears"], rows)
}

fn pieces(valuations: [Valuation]) -> Text {
  rows = valuations.flat_map(valuation => valuation.parts.map(part => [
    valuation.name,
    part.milestone,
    describe(part.credit),
    part.francs.with_commas(),
  ]))
  section(["Equipment", "Milestone", "Credit", "Value"], rows, text_columns: 3)
}

fn restart_fees(valuations: [Valuation]) -> Text {
  rows = valuations.flat_map(valuation => valuation.fees.map(fee => [
    valuation.name,
    fee.old_builder,
    fee.new_builder,
    "{fee.date}",
    fee.agreed.with_commas(),
    fee.francs.with_commas(),
  ]))
  section(["Restart fees", "From", "To", "Date", "Agreed", "Amount"], rows, text_columns: 3)
}

fn balances(accounts: [Account]) -> Text {
  rows = accounts.map(account => [
    account.member,
    account.contribution.delivered.with_commas(),
    account.contribution.assessed.with_commas(),
    account.contribution.promised.with_commas(),
    account.contribution.fees.with_commas(),
    account.contribution.paid.with_commas(),
    account.cash_owed.with_commas(),
    account.surplus.with_commas(),
  ])
  section(
    ["Balances", "Delivered", "Assessed", "Promised", "Fees", "Paid", "Cash owed", "Surplus"],
    rows,
  )
}

fn requests(accounts: [Account]) -> Text {
  rows = accounts.filter_map(account => account.request.map(request => [
    account.member,
    "{request.due}",
    request.francs.with_commas(),
  ]))
  if rows.is_empty() { return "No cash to request.\n" }
  section(["Next requests", "Due", "Amount"], rows)
}

fn unassessed(entries: [MissingAssessment]) -> Text {
  rows = entries.map(entry => [entry.piece, entry.milestone, entry.builder, "{entry.date}"])
  section(["Missing assessments", "Milestone", "Builder", "Date"], rows, text_columns: 3)
}

fn overdue_milestones(entries: [OverdueMilestone]) -> Text {
  rows = entries.map(entry => [
    entry.piece,
    entry.milestone,
    entry.builder,
    "{entry.due}",
    entry.francs.with_commas(),
  ])
  section(["Overdue milestones", "Milestone", "Builder", "Due", "Promised"], rows, text_columns: 3)
}

fn describe(credit: Credit) -> Text {
  match credit {
    :delivered(builder) => "delivered by {builder}"
    :assessed(builder) => "assessed for {builder}"
    :promised(builder) => "promised by {builder}"
    :unassigned => "needs a builder"
  }
}

fn signed(change: Int) -> Text {
  if change > 0 { "+{change.with_commas()}" } else { change.with_commas() }
}

// A table with no rows is left out. The columns after the text columns are aligned right.
fn section<n>(headings: [Text; n], rows: [[Text; n]], text_columns: Int = 1) -> Text {
  if rows.is_empty() { return "" }

  alignments =
    List.filled_by(headings.size, i => if i < text_columns { Align.left } else { Align.right })
  var lines: List<List<Text>> = [copy headings[..]]
  for row in rows { lines.push(copy row[..]) }
  unicode.format_table(lines, alignments)
}
