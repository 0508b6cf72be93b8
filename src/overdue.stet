// Lists the milestones that are late and still count as promised. They change no amount.
import time { Date }
import ./agreement { Piece }
import ./equipment { Progress, Valuation, ValuedPiece }
import ./money { Francs }

// `francs` is what the present builder still promises, which leaves out assessed work.
pub data OverdueMilestone { piece: Text, milestone: Text, builder: Text, due: Date, francs: Francs }

// Whether the entry is for a milestone of this piece that was due before `on`, and whose rest is
// still promised.
pub spec fn is_overdue(
  entry: OverdueMilestone,
  piece: Piece,
  valuation: Valuation,
  on: Date,
) -> Bool {
  entry.piece == piece.name and entry.due < on and any i, milestone in piece.milestones {
    entry.milestone == milestone.name
      and entry.due == milestone.due
      and equipment.rests_of(valuation.parts).get(i) is some(rest)
      and rest.credit == :promised(entry.builder)
      and rest.francs == entry.francs
  }
}

pub spec fn are_all_overdue(
  entries: [OverdueMilestone],
  pieces: [Piece],
  valuations: [Valuation],
  on: Date,
) -> Bool {
  valuations.size == pieces.size and every entry: OverdueMilestone {
    entries.has(entry) == any i, piece in pieces { is_overdue(entry, piece, valuations[i], on) }
  }
}

// Returns what's overdue of a piece at the end of the day `on`, in the order of its milestones.
pub fn in_piece(piece: Piece, valued: ValuedPiece, on: Date) -> List<OverdueMilestone> {
  proved require valued.matches(piece)
  claim every entry: OverdueMilestone {
    result.has(entry) == is_overdue(entry, piece, valued.valuation, on)
  }

  var found = List<OverdueMilestone>()
  for Progress { milestone, remainder, rest, .. } in valued.milestones {
    if milestone.due < on and rest is :promised(builder) {
      found.push(OverdueMilestone {
        piece: piece.name,
        milestone: milestone.name,
        builder,
        due: milestone.due,
        francs: remainder,
      })
    }
  }

  found
}
