// Which agreements are valid on a day. `check` is proved to accept all of these and no others.
part of validation

pub spec fn is_valid(agreement: Agreement, on: Date) -> Bool {
  agreement.start <= agreement.end
    and has_valid_members(agreement)
    and has_countable_payments(agreement)
    and has_valid_formula(agreement)
    and agreement.calls.sum(call => call.percent.units) == 10_000
    and has_valid_equipment(agreement, on)
}

pub spec fn has_valid_members(agreement: Agreement) -> Bool {
  agreement.members.size > 0
    and has_distinct_names(agreement.members)
    and every member in agreement.members {
      member.notice_given is none or end_of_notice(member, agreement) is not none
    }
}

pub spec fn turnover_of(member: Member) -> Int {
  member.payments.sum(payment => max(payment.francs, -payment.francs))
}

pub spec fn has_countable_payments(agreement: Agreement) -> Bool {
  agreement.budget + agreement.members.sum(member => turnover_of(member)) <= Int.max_value()
}

pub spec fn can_divide_by(basis: Basis, members: [Member]) -> Bool {
  :measure(measure) = basis else return true
  (every member in members { member.measures.has(measure) })
    and any member in members { member.measures.get(measure) is some(figure) and figure > 0 }
}

pub spec fn has_valid_formula(agreement: Agreement) -> Bool {
  agreement.formula.sum(term => term.percent.units) == 10_000
    and every term in agreement.formula { can_divide_by(term.by, agreement.members) }
}

// Until a reassignment counts, its new builder only has to be a member.
pub spec fn can_take_over(reassignment: Reassignment, agreement: Agreement, on: Date) -> Bool {
  any member in agreement.members {
    member.name == reassignment.to
      and (on < reassignment.date
        or end_of_notice(member, agreement) is not some(last_day)
        or reassignment.date <= last_day)
  }
}

pub spec fn has_valid_builders(piece: Piece, agreement: Agreement, on: Date) -> Bool {
  (any member in agreement.members { member.name == piece.builder })
    and every j, reassignment in piece.reassignments {
      can_take_over(reassignment, agreement, on)
        and every i in 0..j { piece.reassignments[i].date != reassignment.date }
    }
}

pub spec fn has_valid_assessments(milestone: Milestone) -> Bool {
  every j, assessment in milestone.assessments {
    (milestone.delivered is not some(delivered) or assessment.date <= delivered)
      and every i in 0..j { milestone.assessments[i].date != assessment.date }
  }
}

pub spec fn is_valid_piece(at: Int, agreement: Agreement, on: Date) -> Bool {
  piece = agreement.equipment.get(at) else return false
  piece.milestones.sum(milestone => milestone.percent.units) == 10_000
    and has_valid_builders(piece, agreement, on)
    and (every milestone in piece.milestones { has_valid_assessments(milestone) })
    and every i in 0..at { agreement.equipment[i].name != piece.name }
}

pub spec fn has_valid_equipment(agreement: Agreement, on: Date) -> Bool {
  agreement.equipment.sum(piece => piece.value) <= agreement.budget
    and every at in 0..agreement.equipment.size { is_valid_piece(at, agreement, on) }
}
