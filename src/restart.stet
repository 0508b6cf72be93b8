// Works out what each restart fee moves from a piece's old builder to its new one.
part restart_rules

import time { Date }
import ./agreement { Piece, Reassignment }
import ./assessments { Work, earned_by }
import ./custody { Custody, holds }
import ./money { Francs }

pub data Fee {
  date: Date,
  old_builder: Text,
  new_builder: Text,
  agreed: Francs = 0,  // This is only 0 if it's read from a saved settlement that leaves it out.
  francs: Francs,      // What moved, which is less if the old builder's credit fell short.
}

// Returns the fee of each handover that has one, by the end of the day `on`, earliest first. `work`
// is all the delivered and assessed credit that stands for the piece on that day.
pub fn fees(held: Custody, work: [Work], on: Date) -> List<Fee> {
  claim every name: Text { earned_by(name, work) + gain_from(result, name) >= 0 }
  claim if custody.has_distinct_dates(held.piece) { are_fees_of(result, held.piece, work, on) }

  charged = held.piece.reassignments
    .filter(reassignment => reassignment.date <= on and reassignment.restart_fee > 0)
    .sorted_by(reassignment => reassignment.date)
  if charged.is_empty() { return [] }

  // Each builder's credit is followed by date, so that later work never pays an earlier fee.
  in_order = work.sorted_by(done => done.date)
  var credit = Map<Text, Francs>(), counted = 0, moved = List<Fee>()
  spec is_valid = custody.has_distinct_dates(held.piece)
  prove if is_valid {
    every j, later in charged {
      every i in 0..j { charged[i].date < later.date }
    }
  }

  for j, reassignment in charged {
    invariant 0 <= counted <= in_order.size
    invariant every name: Text {
      (credit.get(name) else 0) == earned_by(name, in_order[..counted]) + gain_from(moved, name)
    }

    invariant j == charged.size or every k in 0..counted { in_order[k].date <= charged[j].date }
    invariant every fee in moved { is_agreed(fee, held.piece, on) }
    invariant if is_valid {
      j == charged.size or every fee in moved { fee.date < charged[j].date }
    }

    invariant if is_valid { is_by_date(moved) }
    invariant if is_valid {
      every i in 0..j { is_paid(charged[i], moved, held.piece, work) }
    }

    date = reassignment.date
    while counted < in_order.size and in_order[counted].date <= date {
      decreases in_order.size - counted
      invariant 0 <= counted <= in_order.size
      invariant every k in 0..counted { in_order[k].date <= date }
      invariant every name: Text {
        (credit.get(name) else 0) == earned_by(name, in_order[..counted]) + gain_from(moved, name)
      }

      credit.get_or_insert(in_order[counted].builder, 0) += in_order[counted].francs
      counted += 1
    }

    old_builder = held.builder(date, :during)
    agreed = reassignment.restart_fee
    francs = min(agreed, credit.get(old_builder) else 0)
    prove every name: Text {
      earned_through(date, name, work) == earned_by(name, in_order[..counted])
    } by {
      earned_so_far(work, in_order, counted, date, name)
    }

    prove if is_valid {
      gain_before(date, old_builder, moved) == gain_from(moved, old_builder)
        and moved_on(date, moved) == 0
    }

    if reassignment.to != old_builder {
      credit.get_or_insert(old_builder, 0) -= francs
      credit.get_or_insert(reassignment.to, 0) += francs
      moved.push(Fee { date, old_builder, new_builder: reassignment.to, agreed, francs })
    }

    prove if is_valid { is_paid(reassignment, moved, held.piece, work) }
    prove if is_valid {
      every i in 0..j { is_paid(charged[i], moved, held.piece, work) }
    }
  }

  moved
}
