// Works out what each restart fee moves from a piece's old builder to its new one.
import time { Date }
import ./assessments { Work }
import ./custody { Custody }
import ./money { Francs }

// `francs` is what moved, which is less than was agreed if the old builder's credit fell short.
pub data Fee { date: Date, old_builder: Text, new_builder: Text, francs: Francs }

// Returns the fees that move more than 0 by the end of the day `on`, earliest first. `work` is all
// the delivered and assessed credit that stands for the piece on that day.
pub fn fees(held: Custody, work: [Work], on: Date) -> List<Fee> {
  charged = held.piece.reassignments
    .filter(reassignment => reassignment.date <= on and reassignment.restart_fee > 0)
    .sorted_by(reassignment => reassignment.date)
  if charged.is_empty() { return [] }

  // Each builder's credit is followed by date, so that later work never pays an earlier fee.
  in_order = work.sorted_by(done => done.date)
  var credit = Map<Text, Francs>(), counted = 0, moved = List<Fee>()
  for reassignment in charged {
    date = reassignment.date
    while counted < in_order.size and in_order[counted].date <= date {
      credit.get_or_insert(in_order[counted].builder, 0) += in_order[counted].francs
      counted += 1
    }

    old_builder = held.builder(date, :during)
    francs = min(reassignment.restart_fee, credit.get(old_builder) else 0)
    if francs > 0 and reassignment.to != old_builder {
      credit[old_builder] -= francs
      credit.get_or_insert(reassignment.to, 0) += francs
      moved.push(Fee { date, old_builder, new_builder: reassignment.to, francs })
    }
  }

  moved
}
