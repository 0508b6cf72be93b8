// Rule 1: no piece earns more credit than its agreed value.
part of settlement

pub spec fn total_over(pieces: [Valuation], credit: Credit) -> Int {
  pieces.sum(piece => equipment.total_of(piece.parts, credit))
}

// 1. A piece's parts add up to its agreed value, each is credited to one builder at most, and a
// member's credit is just the parts and fees that name it.
pub spec fn credits_each_piece_once(settled: Settlement, agreement: Agreement) -> Bool {
  settled.equipment.size == agreement.equipment.size
    and has_distinct_names(agreement.members)
    and (every i, piece in agreement.equipment {
      settled.equipment[i].parts.sum(part => part.francs) == piece.value
    })
    and every account in settled.accounts {
      Contribution { delivered, assessed, promised, fees, .. } = account.contribution
      delivered == total_over(settled.equipment, :delivered(account.member))
        and assessed == total_over(settled.equipment, :assessed(account.member))
        and promised == total_over(settled.equipment, :promised(account.member))
        and fees == settled.equipment.sum(piece => restart.gain_from(piece.fees, account.member))
    }
}

pub spec fn credit_of(part: Part, name: Text) -> Int {
  match part.credit {
    :delivered(by) | :assessed(by) | :promised(by) => if by == name { part.francs } else { 0 }
    :unassigned => 0
  }
}

pub spec fn credit_in(parts: [Part], name: Text) -> Int { parts.sum(part => credit_of(part, name)) }

// So all the members' credit for one piece never comes to more than that piece's parts.
pub proof fn no_piece_is_overcredited(members: [Member], parts: [Part]) {
  require has_distinct_names(members)
  claim members.sum(member => credit_in(parts, member.name)) <= parts.sum(part => part.francs)

  prove every part in parts {
    members.sum(member => credit_of(part, member.name)) <= part.francs
  }

  sum_by_rows_or_columns(
    members,
    parts,
    (member, part) => credit_of(part, member.name),
    member => credit_in(parts, member.name),
    part => members.sum(member => credit_of(part, member.name)),
  )
}

// A piece's fees add nothing to that, since a member gives all that another gets.
pub proof fn fees_add_no_credit(fees: [Fee], piece: Piece, agreement: Agreement, on: Date) {
  spec members = agreement.members

  require has_distinct_names(members), validation.has_valid_builders(piece, agreement, on)
  require every fee in fees { restart.is_agreed(fee, piece, on) }

  claim members.sum(member => restart.gain_from(fees, member.name)) <= 0

  prove every fee in fees { members.sum(member => fee.gain(member.name)) <= 0 }

  sum_by_rows_or_columns(
    members,
    fees,
    (member, fee) => fee.gain(member.name),
    member => restart.gain_from(fees, member.name),
    fee => members.sum(member => fee.gain(member.name)),
  )
}
