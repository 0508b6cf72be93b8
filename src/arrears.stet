// Works out what a departing member had left unpaid of the calls when it gave notice, and how much
// of that it has yet to pay.
import time { Date }
import ./agreement { Agreement, Call, Member, Payment, Piece, has_distinct_names }
import ./money { Francs }

// Whether a member pledged the piece, or had taken it over by the end of this day.
pub spec fn has_held(name: Text, piece: Piece, day: Date) -> Bool {
  name == piece.builder or any reassignment in piece.reassignments {
    reassignment.to == name and reassignment.date <= day
  }
}

pub spec fn value_held(name: Text, pieces: [Piece], day: Date) -> Int {
  pieces.sum(piece => if has_held(name, piece, day) { piece.value } else { 0 })
}

pub spec fn are_values_held(values: Map<Text, Francs>, agreement: Agreement) -> Bool {
  every member in agreement.members {
    member.notice_given is not some(given)
      or (values.get(member.name) else 0) == value_held(member.name, agreement.equipment, given)
  }
}

// Adds up, for each member that gives notice, the whole value of every piece that it had held by
// the end of that day.
pub fn values_held(agreement: Agreement) -> Map<Text, Francs> {
  claim if has_distinct_names(agreement.members) { are_values_held(result, agreement) }

  notices = notice_days(agreement.members)
  var values = Map<Text, Francs>()
  for piece in agreement.equipment {
    add_to_each(edit values, leavers_that_held(piece, notices), piece.value)
  }

  values
}

fn notice_days(members: [Member]) -> Map<Text, Date> {
  claim if has_distinct_names(members) {
    every member in members {
      member.notice_given is none or result.get(member.name) == member.notice_given
    }
  }

  var days = Map<Text, Date>()
  for member in members {
    if member.notice_given is some(given) { days[member.name] = given }
  }

  days
}

fn add_to_each(edit values: Map<Text, Francs>, names: Set<Text>, francs: Francs) {
  claim every name: Text {
    (values.get(name) else 0)
      == ((old values).get(name) else 0) + if names.has(name) { francs } else { 0 }
  }

  for name in names { values.get_or_insert(name, 0) += francs }
}

// This is a Set, so that a piece counts once for a builder that got it back.
fn leavers_that_held(piece: Piece, notices: Map<Text, Date>) -> Set<Text> {
  claim every name: Text {
    result.has(name) == (notices.get(name) is some(given) and has_held(name, piece, given))
  }

  var names = Set<Text>()
  if notices.has(piece.builder) { names.add(piece.builder) }
  for reassignment in piece.reassignments {
    if notices.get(reassignment.to) is some(given) and reassignment.date <= given {
      names.add(reassignment.to)
    }
  }

  names
}

// How much of a member's cash the calls before this day ask for, in hundredths of a percent.
pub spec fn portion_before(day: Date, calls: [Call]) -> Int {
  calls.sum(call => if call.due < day { call.percent.units } else { 0 })
}

pub spec fn are_arrears(francs: Int, share_less_pieces: Int, portion: Int, paid: Int) -> Bool {
  called = share_less_pieces * portion / 10_000
  francs == if called > 0 { max(called - paid, 0) } else { 0 }
}

// `share_less_pieces` is the member's original share less the pieces that it had held, and may be
// negative. `paid` is its net cash at the end of the day of its notice.
pub fn at_notice(share_less_pieces: Int, paid: Int, calls: [Call], given: Date) -> Francs {
  claim are_arrears(result, share_less_pieces, portion_before(given, calls), paid)

  portion = calls.sum(call => if call.due < given { call.percent.units } else { 0 })
  called = share_less_pieces.mul_div(portion, money.hundred_percent, :floor)
    else panic("validation checks that the calls add up to 100 percent")
  if called > 0 and called > paid { called - paid } else { 0 }
}

// What's left of a member's arrears at notice, after its payments since that day and up to `on`.
// Refunds don't count in this.
pub fn unpaid(arrears_at_notice: Francs, payments: [Payment], given: Date, on: Date) -> Francs {
  since =
    payments.sum(payment => if given < payment.date <= on { max(payment.francs, 0) } else { 0 })
  max(arrears_at_notice - since, 0)
}
