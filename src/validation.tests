import ./agreement { Payment, Piece, Reassignment }
import ./samples { assessment, day, magnet, member, three_members }
import ./settlement { settle }
import ./worked { coil, obligations_on, parts, settled_on }

fn check_on(agreement: Agreement, on: Date) { check(agreement, agreement.places(), on) }

// All but one kind of mistake is refused on any day, even before it counts.
fn check_at_start(agreement: Agreement) { check_on(agreement, agreement.start) }

test "a sound agreement passes" { check_at_start(three_members()) }

test "the project and each notice period have to end" {
  agreement = three_members()
  check_at_start(Agreement { ..agreement, end: agreement.start })
  expect check_at_start(Agreement { ..agreement, end: day("2026-12-31") }) fails :ends_before_start

  var endless = Agreement { ..agreement, notice_months: Int.max_value() }
  endless.members[0].notice_given = day("2027-03-01")
  expect check_at_start(endless) fails :endless_notice("A")
}

test "there have to be members, each with its own name" {
  var agreement = three_members()
  agreement.members[2].name = "A"
  expect check_at_start(agreement) fails :repeated_member("A")
  agreement.members = []
  expect check_at_start(agreement) fails :no_members
}

test "payments that would overflow are refused, in either direction" {
  var agreement = three_members()
  francs = each(Int.max_value() - 999, Int.min_value())
  agreement.members[0].payments = [Payment { date: day("2027-01-01"), francs }]
  expect check_at_start(agreement) fails :payments_too_large
}

test "the formula has to divide the whole budget" {
  var agreement = three_members()
  agreement.formula[0].percent = 99.99
  expect check_at_start(agreement) fails :formula_not_whole
}

test "a measure needs a figure from every member, and one that isn't 0" {
  var agreement = three_members()
  agreement.members[1].measures.clear()
  expect check_at_start(agreement) fails :missing_measure("B", "authors")
  agreement.members = [member("A", 0), member("B", 0)]
  expect check_at_start(agreement) fails :measure_all_zero("authors")
}

test "the calls have to collect all of the cash" {
  expect check_at_start(Agreement { ..three_members(), calls: [] }) fails :calls_not_whole
}

fn check_pieces(equipment: List<Piece>) {
  check_at_start(Agreement { ..three_members(), equipment })
}

test "equipment has to fit in the budget, with no piece listed twice" {
  check_pieces([Piece { ..magnet(), value: 1000 }])
  expect check_pieces([Piece { ..magnet(), value: 1001 }]) fails :equipment_over_budget
  expect check_pieces([magnet(), magnet()]) fails :repeated_piece("magnet")
}

test "milestones have to cover the whole piece, and no more" {
  var piece = magnet()
  piece.milestones[0].percent = each(19.99, 20.01)
  expect check_pieces([piece]) fails :milestones_not_whole("magnet")
}

test "a piece always has one builder, which is a member" {
  date = day("2027-03-01")
  expect check_pieces([Piece { ..magnet(), builder: "X" }]) fails :unknown_builder("magnet", "X")

  var piece = magnet()
  piece.reassignments = [Reassignment { date, to: "X" }]
  expect check_pieces([piece]) fails :unknown_builder("magnet", "X")
  piece.reassignments = [Reassignment { date, to: "A" }, Reassignment { date, to: "B" }]
  expect check_pieces([piece]) fails :reassigned_twice("magnet", date)
}

test "a piece can't pass to a member that has left" {
  var agreement = Agreement { ..three_members(), equipment: [magnet()] }
  agreement.members[0].notice_given = day("2027-03-01")
  agreement.equipment[0].reassignments = [Reassignment { date: day("2027-06-01"), to: "A" }]
  check_on(agreement, day("2027-06-02"))
  agreement.equipment[0].reassignments[0].date = day("2027-06-02")
  check_on(agreement, day("2027-06-01"))
  expect check_on(agreement, day("2027-06-02")) fails :builder_has_left("magnet", "A")
}

test "a planned handover to a member that will have left is only refused from its own date" {
  var agreement = coil([], passes: [("2025-09-01", "B")])
  agreement.members[1].notice_given = day("2025-04-26")
  expect obligations_on(agreement, "2025-01-01") == [200, 200, 200]
  expect obligations_on(agreement, "2025-08-31") == [260, 80, 260]
  expect settled_on(agreement, each("2025-01-01", "2025-08-31")).accounts[0].surplus == 0
  expect parts(agreement, "2025-08-31") == [(150, :promised("A"))]

  on = day(each("2025-09-01", "2030-01-01"))
  expect settle(agreement, on) fails :builder_has_left("Coil", "B")
}

test "a milestone is assessed at most once a day, even if the two agree" {
  var piece = magnet()
  piece.milestones[1].assessments = [assessment("2027-03-01", 40), assessment("2027-02-01", 50)]
  piece.milestones[2].assessments = [assessment("2027-03-01", 10)]
  check_pieces([piece])
  piece.milestones[1].assessments.push(assessment("2027-03-01", each(40, 41)))
  expect check_pieces([piece]) fails :assessed_twice("magnet", "coil", day("2027-03-01"))
}

test "a milestone can be assessed on the day of its delivery, and no later" {
  var piece = magnet()
  piece.milestones[0].assessments = [assessment("2027-02-03", 90)]
  check_pieces([piece])
  piece.milestones[0].assessments.push(assessment("2027-02-04", 100))
  expect check_pieces([piece]) fails :assessed_after_delivery("magnet", "design", day("2027-02-04"))
}

fn message(problem: Problem) -> Text { "{problem}" }

test message {
  :ends_before_start                             => "the project ends before it starts"
  :no_members                                    => "there are no members"
  :repeated_member("A")                          => "two members are named A"
  :endless_notice("A")                           => "the notice period of A runs past the year 9999"
  :cap_too_large("A")                            => "the cap of A is too large to work out in francs"
  :payments_too_large                            => "the budget and the payments are too large to add up"
  :formula_not_whole                             => "the formula's terms don't add up to 100 percent"
  :missing_measure("A", "income")                => "A has no figure for the measure income"
  :measure_all_zero("income")                    => "the measure income is 0 for every member"
  :calls_not_whole                               => "the cash calls don't add up to 100 percent"
  :repeated_piece("magnet")                      => "two pieces of equipment are named magnet"
  :equipment_over_budget                         => "the equipment is worth more than the whole budget"
  :milestones_not_whole("magnet")                => "the milestones of magnet don't add up to 100 percent"
  :unknown_builder("magnet", "X")                => "X builds magnet, but isn't a member"
  :reassigned_twice("magnet", day("2027-03-01")) => "magnet is reassigned twice on 2027-03-01"
  :builder_has_left("magnet", "A")               => "magnet is reassigned to A after it has left"
  :assessed_twice("magnet", "coil", day("2027-03-01")) => "the milestone coil of magnet is assessed twice on 2027-03-01"
  :assessed_after_delivery("magnet", "coil", day("2027-03-01")) => "the milestone coil of magnet is assessed on 2027-03-01, after its delivery"
}
