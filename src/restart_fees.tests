// The owner's worked examples of restart fees, and then fees that the old builder can't cover.
import ./agreement { Agreement, Assessment, Milestone, Payment, Piece, Reassignment }
import ./money { Francs }
import ./report
import ./restart { Fee }
import ./samples { assessment, day, request }
import ./settlement { settle }
import ./worked { cash_owed, coil, detector, obligations_on, parts, settled_on }

fn pass(date: Str, to: Str, restart_fee: Francs) -> Reassignment {
  Reassignment { date: day(date), to, restart_fee }
}

fn passed(reassignments: List<Reassignment>, assessments: List<Assessment>) -> Agreement {
  var agreement = coil(assessments)
  agreement.equipment[0].reassignments = reassignments
  agreement
}

// All of the fee moves, unless `moved` says otherwise.
fn entry(
  date: Str,
  old_builder: Str,
  new_builder: Str,
  agreed: Francs,
  moved: Francs? = none,
) -> Fee {
  Fee { date: day(date), old_builder, new_builder, agreed, francs: moved else agreed }
}

fn entries(agreement: Agreement, on: Str) -> List<Fee> {
  settled_on(agreement, on).equipment[0].fees
}

fn fees(agreement: Agreement, on: Str) -> List<Int> {
  settled_on(agreement, on).accounts.map(account => account.contribution.fees)
}

test "Coimbra's fee to Bologna lowers its obligation, and Bologna's request" {
  var agreement = detector()
  on = day("2027-01-06")
  settled = settle(agreement, on)
  expect settled.equipment[1].fees == [entry("2026-11-01", "Coimbra", "Bologna", 50_000)]

  coimbra = settled.accounts[2]
  expect (coimbra.contribution.fees, coimbra.obligation) == (-50_000, 1_230_000)
  expect (coimbra.cash_owed, coimbra.surplus) == (0, 0)
  expect coimbra.request is none and settled.unfunded == 65_000

  bologna = settled.accounts[1]
  expect (bologna.contribution.fees, bologna.obligation) == (50_000, 2_750_000)
  expect bologna.request == request("2027-03-31", 1_021_000)

  agreement.equipment[1].reassignments[0].restart_fee = 0
  expect settled.equipment[1].parts == settle(agreement, on).equipment[1].parts
}

test "a fee counts from the handover, and leaves the parts as they are" {
  var agreement = passed([pass("2025-03-01", "B", 20)], [assessment("2025-03-01", 40)])
  agreement.equipment[0].milestones[0].delivered = day("2025-09-01")
  expect entries(agreement, "2025-02-28").is_empty()
  expect cash_owed(agreement, "2025-02-28") == [50, 200, 200]
  expect parts(agreement, "2025-03-01") == [(60, :assessed("A")), (90, :promised("B"))]
  expect parts(agreement, "2025-09-01") == [(60, :assessed("A")), (90, :delivered("B"))]

  on = each("2025-03-01", "2025-09-01")
  expect fees(agreement, on) == [-20, 20, 0] and cash_owed(agreement, on) == [160, 90, 200]
}

test "a fee moves even if the whole piece was delivered before the handover" {
  on = "2025-03-01"
  var agreement = passed([pass(on, "B", 20)], [])
  agreement.equipment[0].milestones[0].delivered = day("2025-02-01")
  expect fees(agreement, on) == [-20, 20, 0] and cash_owed(agreement, on) == [70, 180, 200]
  expect settled_on(agreement, on).unassessed.is_empty()
}

test "fees are listed by date, and a member's are what it got less what it gave" {
  agreement = passed(
    [pass("2025-05-01", "C", 10), pass("2025-03-01", "B", 20)],
    [assessment("2025-03-01", 40), assessment("2025-05-01", 70)],
  )
  on = "2025-05-01"
  expect parts(agreement, on) == [(60, :assessed("A")), (45, :assessed("B")), (45, :promised("C"))]
  expect entries(agreement, on)
    == [entry("2025-03-01", "A", "B", 20), entry("2025-05-01", "B", "C", 10)]
  expect fees(agreement, on) == [-20, 10, 10] and cash_owed(agreement, on) == [160, 145, 145]
}

test "a fee lowers what stays in, and a leaver still owes its charge" {
  on = "2025-05-01"
  var agreement = passed([pass(on, "B", 30)], [assessment(on, 80)])
  agreement.members[0].notice_given = day("2025-04-26")
  expect obligations_on(agreement, on) == [90, 255, 255] and cash_owed(agreement, on)[1] == 195
  expect settled_on(agreement, on).accounts[0].request is none

  agreement.equipment[0].reassignments[0].restart_fee = 50
  expect obligations_on(agreement, on) == [80, 260, 260] and cash_owed(agreement, on)[1] == 180
  expect settled_on(agreement, on).accounts[0].request == request("2025-05-26", 10)
}

test "a fee can bring a leaver a bill long after its last day" {
  on = "2025-09-01"
  var agreement = passed([pass(on, "B", 50)], [assessment("2025-02-01", 40)])
  agreement.members[0].notice_given = day("2025-01-01")
  expect obligations_on(agreement, "2025-08-31") == [60, 270, 270]
  expect settled_on(agreement, "2025-08-31").accounts[0].request is none

  expect obligations_on(agreement, on) == [17, 292, 291]
  expect settled_on(agreement, on).accounts[0].request == request(on, 7)
}

test "a fee doesn't lapse when its new builder leaves" {
  var agreement = passed([pass("2025-03-01", "B", 20)], [assessment("2025-03-01", 40)])
  agreement.members[1].notice_given = day("2025-04-26")
  on = "2025-05-26"
  expect parts(agreement, on) == [(60, :assessed("A")), (90, :unassigned)]
  expect fees(agreement, on) == [-20, 20, 0] and obligations_on(agreement, on) == [260, 80, 260]
  expect settled_on(agreement, on).accounts[1].request == request(on, 60)
  expect cash_owed(agreement, on)[0] == 220
}

test "neither a fee to the same builder nor a fee of 0 is listed" {
  on = "2025-04-01"
  agreement = passed([pass("2025-03-01", "A", 20), pass(on, "B", 0)], [assessment(on, 40)])
  expect entries(agreement, on).is_empty() and fees(agreement, on) == [0, 0, 0]
  expect cash_owed(agreement, on) == [140, 110, 200]
}

test "a fee takes nothing from the old builder's other piece, or from its cash" {
  on = "2025-03-01"
  var agreement = passed([pass(on, "B", 100)], [assessment(on, 40)])
  agreement.members[0].payments = [Payment { date: day(on), francs: 30 }]
  frame = Milestone { name: "all", percent: 100, due: day(on), delivered: day(on) }
  agreement.equipment.push(Piece { name: "Frame", value: 70, builder: "A", milestones: [frame] })
  expect entries(agreement, on) == [entry(on, "A", "B", 100, moved: 60)]
  expect cash_owed(agreement, on) == [100, 50, 200]

  agreement.equipment[0].milestones[0].assessments.clear()
  expect entries(agreement, on) == [entry(on, "A", "B", 100, moved: 0)]
  expect cash_owed(agreement, on) == [100, 50, 200]
}

test "a fall takes what the old builder kept and then the fees, which don't grow back" {
  agreement = passed(
    [pass("2025-03-01", "B", 40), pass("2025-03-02", "C", 35)],
    [
      assessment("2025-03-01", 40),
      assessment("2025-04-01", 30),
      assessment("2025-05-01", 20),
      assessment("2025-06-01", 90),
    ],
  )
  expect fees(agreement, each("2025-03-02", "2025-04-01")) == [-40, 5, 35]
  expect fees(agreement, each("2025-05-01", "2025-06-01")) == [-30, 0, 30]
}

test "an old builder that gets the piece back doesn't make up a fee that fell short" {
  var agreement = passed(
    [pass("2025-03-01", "B", 50), pass("2025-04-01", "A", 0)],
    [assessment("2025-03-01", 20), assessment("2025-05-01", 80)],
  )
  agreement.equipment[0].milestones[0].delivered = day("2025-09-01")
  expect fees(agreement, each("2025-03-01", "2025-04-01", "2025-05-01", "2025-09-01"))
    == [-30, 30, 0]
}

test "a delivery on the day of the handover pays a fee, even if two milestones share a name" {
  on = "2025-03-01"
  var agreement = passed([pass(on, "B", 150)], [assessment(on, 40)])
  agreement.equipment[0].milestones[0].percent = 50
  agreement.equipment[0].milestones.push(Milestone {
    name: "winding",
    percent: 50,
    due: day(on),
    delivered: day(on),
  })

  expect entries(agreement, on) == [entry(on, "A", "B", 150, moved: 105)]
}

test "a fee that falls short is shown beside what was agreed, even if nothing moves" {
  agreement = passed(
    [pass("2025-03-01", "B", 100)],
    [assessment("2025-03-01", 40), assessment("2025-04-01", 0), assessment("2025-04-02", 40)],
  )
  expect entries(agreement, "2025-02-28").is_empty()

  (on, moved) = each(("2025-03-01", 60), ("2025-04-02", 0))
  expect entries(agreement, on) == [entry("2025-03-01", "A", "B", 100, moved)]
  expect cash_owed(agreement, on) == [200, 50, 200]
  expect report.text(settled_on(agreement, on)).contains("""
    Restart fees  From  To        Date  Agreed  Amount
    Coil          A     B   2025-03-01     100      {"{moved}".pad_start(2)}

    """)
}

test "a fee that moved nothing is still listed after the piece has come back and been delivered" {
  var agreement = passed([pass("2025-03-01", "B", 20), pass("2025-06-01", "A", 0)], [])
  on = "2025-09-01"
  agreement.equipment[0].milestones[0].due = day("2025-02-01")
  agreement.equipment[0].milestones[0].delivered = day(on)
  expect entries(agreement, on) == [entry("2025-03-01", "A", "B", 20, moved: 0)]
  expect settled_on(agreement, on).overdue.is_empty() and cash_owed(agreement, on) == [50, 200, 200]
}
