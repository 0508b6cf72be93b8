// Says who held a piece of equipment on any day.
import time { Date }
import ./agreement { Piece, Reassignment }

// A piece changes hands at the end of a day, after that day's work and deliveries.
pub type TimeOfDay = during | end

pub spec fn is_made(reassignment: Reassignment, day: Date, when: TimeOfDay) -> Bool {
  reassignment.date < day or (reassignment.date == day and when is :end)
}

// A piece is held by whoever it last passed to, or else by the member that pledged it.
pub spec fn holds(name: Text, piece: Piece, day: Date, when: TimeOfDay) -> Bool {
  if every reassignment in piece.reassignments { not is_made(reassignment, day, when) } {
    return name == piece.builder
  }

  any latest in piece.reassignments {
    latest.to == name and is_made(latest, day, when) and every other in piece.reassignments {
      other.date <= latest.date or not is_made(other, day, when)
    }
  }
}

// Otherwise two members could both be said to hold the piece.
pub spec fn has_distinct_dates(piece: Piece) -> Bool {
  every j, reassignment in piece.reassignments {
    every i in 0..j { piece.reassignments[i].date != reassignment.date }
  }
}

// A piece, with its reassignments sorted by date so that a day's builder is quick to find.
pub type Custody { pub readonly piece: read Piece, in_order: List<Reassignment> }
  claim is_permutation(@in_order, @piece.reassignments)
  claim every j, later in @in_order {
    every i in 0..j { @in_order[i].date <= later.date }
  }

pub fn Custody.new(piece: Piece) -> Custody {
  claim result.piece == piece

  Custody { piece, in_order: piece.reassignments.sorted_by(reassignment => reassignment.date) }
}

pub fn Custody.builder(self, day: Date, when: TimeOfDay) -> Text {
  claim holds(result, @piece, day, when)
  claim if has_distinct_dates(@piece) {
    every name: Text { not holds(name, @piece, day, when) or name == result }
  }

  made = @in_order.partition_point(reassignment => match when {
    :during => reassignment.date < day
    :end => reassignment.date <= day
  })

  if made == 0 { @piece.builder } else { @in_order[made - 1].to }
}

pub data Handover { date: Date, old_builder: Text }

// Whether this builder passed the piece to another at the end of this day.
pub spec fn hands_over(name: Text, piece: Piece, day: Date) -> Bool {
  holds(name, piece, day, :during) and any reassignment in piece.reassignments {
    reassignment.date == day and reassignment.to != name
  }
}

pub spec fn are_handovers(handovers: [Handover], piece: Piece, on: Date) -> Bool {
  every handover: Handover {
    handovers.has(handover)
      == (handover.date <= on and hands_over(handover.old_builder, piece, handover.date))
  }
}

// Returns the reassignments so far that changed the builder, earliest first.
pub fn Custody.handovers(self, on: Date) -> List<Handover> {
  claim if has_distinct_dates(@piece) { are_handovers(result, @piece, on) }

  var found = List<Handover>()
  for j, reassignment in @in_order {
    invariant every handover in found {
      handover.date <= on and hands_over(handover.old_builder, @piece, handover.date)
    }

    invariant if has_distinct_dates(@piece) {
      every i in 0..j {
        every name: Text {
          if @in_order[i].date <= on
              and @in_order[i].to != name
              and holds(name, @piece, @in_order[i].date, :during) {
            found.has(Handover { date: @in_order[i].date, old_builder: name })
          }
        }
      }
    }

    old_builder = @builder(reassignment.date, :during)
    if reassignment.date <= on and reassignment.to != old_builder {
      found.push(Handover { date: reassignment.date, old_builder })
    }
  }

  found
}
