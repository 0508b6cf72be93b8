// The owner's worked examples of credit for half-finished work.
import ./agreement { Agreement }
import ./equipment { Part }
import ./missing { MissingAssessment }
import ./samples { assessment, day, obligations, request }
import ./settlement { settle }
import ./worked { cash_owed, coil, detector, obligations_on, parts, settled_on }

// Without the Magnet's restart fee, the figures show what the assessment alone does.
fn detector_without_fee() -> Agreement {
  var agreement = detector()
  agreement.equipment[1].reassignments[0].restart_fee = 0
  agreement
}

test "without the cryostat's assessment, Coimbra gets a bill, and the assessment is missing" {
  var agreement = detector_without_fee()
  agreement.equipment[1].milestones[2].assessments.clear()
  settled = settle(agreement, day("2027-01-06"))
  expect obligations(settled) == [4_255_000, 2_750_000, 1_147_480, 1_700_000]
  expect settled.unfunded == 147_520
  expect settled.accounts.filter_map(account => account.request) == [
    request("2027-03-31", 910_750),
    request("2027-03-31", 897_500),
    request("2027-06-30", 107_480),
    request("2027-03-31", 505_000),
  ]
  expect settled.unassessed == [
    MissingAssessment {
      piece: "Magnet",
      milestone: "cryostat",
      builder: "Coimbra",
      date: day("2026-11-01"),
    },
  ]
}

test "with the cryostat assessed at 40 percent, Coimbra is credited for that, and owes no more" {
  settled = settle(detector_without_fee(), day("2027-01-06"))
  expect settled.equipment[1].parts[2..] == [
    Part { milestone: "cryostat", francs: 240_000, credit: :assessed("Coimbra") },
    Part { milestone: "cryostat", francs: 360_000, credit: :promised("Bologna") },
  ]

  coimbra = settled.accounts[2]
  expect (coimbra.obligation, coimbra.cash_owed, coimbra.surplus) == (1_280_000, 0, 0)
  expect coimbra.request is none and settled.unfunded == 15_000

  bologna = settled.accounts[1]
  expect bologna.obligation == 2_750_000
  expect bologna.request == request("2027-03-31", 1_053_500)
  expect settled.unassessed.is_empty()
}

fn unassessed(agreement: Agreement, on: Str) -> List<MissingAssessment> {
  settled_on(agreement, on).unassessed
}

fn winding_by_a(date: Str) -> MissingAssessment {
  MissingAssessment { piece: "Coil", milestone: "winding", builder: "A", date: day(date) }
}

test "an assessment turns part of a promise into assessed credit, and moves no cash" {
  agreement = coil([assessment("2025-03-01", 33.33)])
  expect parts(agreement, "2025-02-28") == [(150, :promised("A"))]
  expect parts(agreement, "2025-03-01") == [(49, :assessed("A")), (101, :promised("A"))]
  expect cash_owed(agreement, each("2025-02-28", "2025-03-01"))[0] == 50
}

test "the old builder keeps its assessed work when the new one delivers" {
  agreement = coil(
    [assessment("2025-03-01", 40), assessment("2025-05-01", 70)],
    passes: [("2025-03-01", "B")],
    delivered: day("2025-09-01"),
  )
  expect parts(agreement, "2025-05-01")
    == [(60, :assessed("A")), (45, :assessed("B")), (45, :promised("B"))]
  expect parts(agreement, "2025-09-01") == [(60, :assessed("A")), (90, :delivered("B"))]

  on = each("2025-05-01", "2025-09-01")
  expect cash_owed(agreement, on) == [140, 110, 200] and unassessed(agreement, on).is_empty()
}

test "a fall takes the new builder's work before the old one's, and a later rise is new work" {
  agreement = coil(
    [
      assessment("2025-03-01", 40),
      assessment("2025-05-01", 70),
      assessment("2025-06-01", 50),
      assessment("2025-07-01", 30),
      assessment("2025-08-01", 60),
    ],
    passes: [("2025-03-01", "B")],
  )
  expect parts(agreement, "2025-06-01")
    == [(60, :assessed("A")), (15, :assessed("B")), (75, :promised("B"))]
  expect parts(agreement, "2025-07-01") == [(45, :assessed("A")), (105, :promised("B"))]
  expect parts(agreement, "2025-08-01")
    == [(45, :assessed("A")), (45, :assessed("B")), (60, :promised("B"))]
}

test "each builder has one part, in the members' order, however often it held the piece" {
  agreement = coil(
    [
      assessment("2025-08-01", 80),
      assessment("2025-03-01", 20),
      assessment("2025-07-01", 60),
      assessment("2025-05-01", 50),
    ],
    passes: [("2025-03-01", "C"), ("2025-05-01", "B"), ("2025-07-01", "C")],
  )
  expect parts(agreement, "2025-08-01")
    == [(30, :assessed("A")), (15, :assessed("B")), (75, :assessed("C")), (30, :promised("C"))]
  expect unassessed(agreement, "2025-08-01").is_empty()
}

test "a leaver's assessed work stays in, and can still rise after its last day" {
  var agreement = coil([assessment("2025-04-01", 40), assessment("2025-06-10", 80)])
  agreement.members[0].notice_given = day("2025-04-26")
  for on in ["2025-05-25", "2025-05-26"] {
    expect parts(agreement, on) == [(60, :assessed("A")), (90, :unassigned)]
    expect obligations_on(agreement, on) == [80, 260, 260]
    expect settled_on(agreement, on).accounts[0].request == request("2025-05-26", 20)
  }

  expect parts(agreement, "2025-06-10") == [(120, :assessed("A")), (30, :unassigned)]
  expect obligations_on(agreement, "2025-06-10") == [120, 240, 240]
  expect settled_on(agreement, "2025-06-10").accounts[0].request is none

  expect unassessed(agreement, "2025-05-26") == [winding_by_a("2025-05-26")]
  expect unassessed(agreement, each("2025-05-25", "2025-06-10")).is_empty()
}

test "a rise that's dated after a handover goes to the new builder" {
  agreement = coil(
    [assessment("2025-02-01", 20), assessment("2025-03-02", 40)],
    passes: [("2025-03-01", "B"), ("2025-04-01", "B")],
    delivered: day("2025-09-01"),
  )
  expect parts(agreement, "2025-04-01")
    == [(30, :assessed("A")), (30, :assessed("B")), (90, :promised("B"))]
  expect parts(agreement, "2025-09-01") == [(30, :assessed("A")), (120, :delivered("B"))]

  // The second reassignment isn't a handover.
  expect unassessed(agreement, each("2025-04-01", "2025-09-01")) == [winding_by_a("2025-03-01")]
}

test "a builder's own assessed work becomes part of what it delivers" {
  agreement = coil([assessment("2025-09-01", 90)], delivered: day("2025-09-01"))
  expect parts(agreement, "2025-09-01") == [(150, :delivered("A"))]
}

test "an assessment on the day of delivery counts before the delivery" {
  agreement = coil(
    [assessment("2025-03-01", 40), assessment("2025-09-01", 10)],
    passes: [("2025-03-01", "B")],
    delivered: day("2025-09-01"),
  )
  expect parts(agreement, "2025-09-01") == [(15, :assessed("A")), (135, :delivered("B"))]
}

test "the rest has a part even if nothing is left" {
  agreement = coil([assessment("2025-03-01", 100)], passes: [("2025-03-01", "B")])
  expect parts(agreement, "2025-03-01") == [(150, :assessed("A")), (0, :promised("B"))]
}
