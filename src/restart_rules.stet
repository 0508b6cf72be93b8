// Which fees move and how much, as `fees` claims it.
part of restart

// What a fee adds to one builder's credit.
pub spec fn Fee.gain(self, name: Text) -> Int {
  (if @new_builder == name { @francs } else { 0 }) - if @old_builder == name { @francs } else { 0 }
}

pub spec fn gain_from(moved: [Fee], name: Text) -> Int { moved.sum(fee => fee.gain(name)) }

// A fee that's listed is for a handover so far, has what was agreed, and moves no more than that.
pub spec fn is_agreed(fee: Fee, piece: Piece, on: Date) -> Bool {
  fee.date <= on
    and fee.agreed > 0
    and fee.francs <= fee.agreed
    and fee.old_builder != fee.new_builder
    and holds(fee.old_builder, piece, fee.date, :during)
    and any reassignment in piece.reassignments {
      reassignment.date == fee.date
        and reassignment.to == fee.new_builder
        and reassignment.restart_fee == fee.agreed
    }
}

pub spec fn earned_through(day: Date, name: Text, work: [Work]) -> Int {
  work.sum(done => if done.builder == name and done.date <= day { done.francs } else { 0 })
}

pub spec fn gain_before(day: Date, name: Text, moved: [Fee]) -> Int {
  moved.sum(fee => if fee.date < day { fee.gain(name) } else { 0 })
}

pub spec fn moved_on(day: Date, moved: [Fee]) -> Int {
  moved.sum(fee => if fee.date == day { fee.francs } else { 0 })
}

// A handover's fee is listed. All of it moves, or else all that the old builder has by then.
pub spec fn is_paid(reassignment: Reassignment, moved: [Fee], piece: Piece, work: [Work]) -> Bool {
  day = reassignment.date
  every name: Text {
    if holds(name, piece, day, :during) and name != reassignment.to {
      credit = earned_through(day, name, work) + gain_before(day, name, moved)
      moved_on(day, moved) == min(reassignment.restart_fee, credit)
        and any fee in moved { fee.date == day }
    }
  }
}

pub spec fn is_by_date(moved: [Fee]) -> Bool {
  every j, later in moved {
    every i in 0..j { moved[i].date < later.date }
  }
}

pub spec fn are_fees_of(moved: [Fee], piece: Piece, work: [Work], on: Date) -> Bool {
  is_by_date(moved)
    and (every fee in moved { is_agreed(fee, piece, on) })
    and every reassignment in piece.reassignments {
      if reassignment.date <= on and reassignment.restart_fee > 0 {
        is_paid(reassignment, moved, piece, work)
      }
    }
}

// Sorted by date, the work up to a day is the start of the list.
proof fn earned_so_far(work: [Work], in_order: [Work], counted: Int, day: Date, name: Text) {
  require is_permutation(work, in_order), 0 <= counted <= in_order.size
  require every i, done in in_order { (done.date <= day) == (i < counted) }
  claim earned_through(day, name, work) == earned_by(name, in_order[..counted])

  prove earned_through(day, name, in_order[..counted]) == earned_by(name, in_order[..counted])
}
