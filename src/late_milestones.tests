// The owner's worked examples of milestones that are overdue.
import ./agreement { Agreement }
import ./report
import ./samples { assessment }
import ./worked { cash_owed, coil, settled_on }

fn tables(agreement: Agreement, on: Str) -> Text { report.text(settled_on(agreement, on)) }

test "a milestone that was never built is pointed out, from the day after it's due" {
  agreement = coil([assessment("2025-03-01", 40)])
  expect not tables(agreement, "2025-10-31").contains("Overdue")

  on = each("2025-11-01", "2030-01-01")
  expect cash_owed(agreement, on) == [50, 200, 200]
  expect tables(agreement, on).ends_with("""

    Overdue milestones  Milestone  Builder         Due  Promised
    Coil                winding    A        2025-10-31        90

    """)
}
