// Rules 10, 13 and 14: each piece's milestones and fees, and what's listed about them.
part of settlement

// 10. A milestone's parts add up to its percent, and are credited to the builders that held the
//     piece.
pub spec fn values_milestones(settled: Settlement, agreement: Agreement, on: Date) -> Bool {
  settled.equipment.size == agreement.equipment.size and any last_days: Map<Text, Date> {
    agreement.are_last_days(last_days, on) and every i, piece in agreement.equipment {
      equipment.is_valuation_of(settled.equipment[i], piece, on, last_days)
    }
  }
}

// Every assessment that's missing is listed, and no other.
pub spec fn lists_missing_assessments(settled: Settlement, agreement: Agreement, on: Date) -> Bool {
  any last_days: Map<Text, Date> {
    agreement.are_last_days(last_days, on)
      and missing.are_all_missing(settled.unassessed, agreement.equipment, on, last_days)
  }
}

// Every milestone that's past its due day and still promised is listed, and no other.
pub spec fn lists_overdue_milestones(settled: Settlement, agreement: Agreement, on: Date) -> Bool {
  overdue.are_all_overdue(settled.overdue, agreement.equipment, settled.equipment, on)
}

// Each handover so far moves its fee, as far as the old builder's credit goes, and nothing else
// does.
pub spec fn moves_fees(settled: Settlement, agreement: Agreement, on: Date) -> Bool {
  settled.equipment.size == agreement.equipment.size and every i, piece in agreement.equipment {
    equipment.has_fees_of(settled.equipment[i], piece, on)
  }
}

// 13. Nobody's credit for a piece is below 0, so a fee can't reach its other pieces or its cash.
pub spec fn keeps_fees_within_pieces(settled: Settlement) -> Bool {
  every piece in settled.equipment { equipment.overdraws_nobody(piece) }
}

// 14. By what `settle` claims, every obligation is the formula's share until someone gives notice,
// whatever the fees.
pub proof fn only_notice_moves_obligations(settled: Settlement, agreement: Agreement, on: Date) {
  require covers_budget(settled, agreement), charges_for_notice(settled, agreement, on)
  require every member in agreement.members { not has_given_notice(member, on) }
  claim every account in settled.accounts { account.obligation == account.share }
}
