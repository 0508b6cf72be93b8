// The owner's worked examples of milestones that are overdue.
import ./agreement { Agreement, Milestone }
import ./money { Francs }
import ./overdue { OverdueMilestone }
import ./report
import ./samples { assessment, day }
import ./worked { cash_owed, coil, settled_on }

fn tables(agreement: Agreement, on: Str) -> Text { report.text(settled_on(agreement, on)) }

fn entries(agreement: Agreement, on: Str) -> List<OverdueMilestone> {
  settled_on(agreement, on).overdue
}

fn winding(builder: Str, due: Str, francs: Francs) -> OverdueMilestone {
  OverdueMilestone { piece: "Coil", milestone: "winding", builder, due: day(due), francs }
}

test "a milestone that was never built is pointed out, from the day after it's due" {
  agreement = coil([assessment("2025-03-01", 40)])
  expect entries(agreement, "2025-10-31").is_empty()
  expect not tables(agreement, "2025-10-31").contains("Overdue")

  on = each("2025-11-01", "2030-01-01")
  expect entries(agreement, on) == [winding("A", "2025-10-31", 90)]
  expect cash_owed(agreement, on) == [50, 200, 200]
  expect tables(agreement, on).ends_with("""

    Overdue milestones  Milestone  Builder         Due  Promised
    Coil                winding    A        2025-10-31        90

    """)
}

test "a leaver's milestone is overdue until its last day, when the rest needs a builder" {
  var agreement = coil([assessment("2025-03-01", 40)])
  agreement.members[0].notice_given = day("2025-10-15")
  expect entries(agreement, "2025-11-14") == [winding("A", "2025-10-31", 90)]
  expect entries(agreement, "2025-11-15").is_empty()
}

test "an entry names the present builder until delivery, even if nothing is left to promise" {
  agreement = coil(
    [assessment("2025-03-01", 100)],
    passes: [("2025-11-02", "B")],
    delivered: day("2025-12-01"),
  )
  expect entries(agreement, "2025-11-01") == [winding("A", "2025-10-31", 0)]
  expect entries(agreement, each("2025-11-02", "2025-11-30")) == [winding("B", "2025-10-31", 0)]
  expect entries(agreement, "2025-12-01").is_empty()
}

test "milestones that share a name each have their own due day and rest, in the order listed" {
  var agreement = coil([assessment("2025-03-01", 40)])
  agreement.equipment[0].milestones[0].percent = 50
  agreement.equipment[0].milestones.push(Milestone {
    name: "winding",
    percent: 50,
    due: day("2025-06-30"),
  })

  second = winding("A", "2025-06-30", 75)
  expect entries(agreement, "2025-07-01") == [second]
  expect entries(agreement, "2025-11-01") == [winding("A", "2025-10-31", 45), second]
}
