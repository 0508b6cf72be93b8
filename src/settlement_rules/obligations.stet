// Rules 2 to 4: shares, caps and the budget.
part of settlement

pub spec fn is_within_cap(increase: Int, share: Int, cap: Cap) -> Bool {
  match cap {
    :francs(francs) => increase <= francs
    :percent(percent) => increase * 10_000 <= share * percent.units
  }
}

pub spec fn is_largest_increase(increase: Int, share: Int, cap: Cap) -> Bool {
  is_within_cap(increase, share, cap) and not is_within_cap(increase + 1, share, cap)
}

// Whether each cap would fit in an Int, even if that member's share were the whole budget.
pub spec fn has_countable_caps(agreement: Agreement) -> Bool {
  every member in agreement.members {
    not is_within_cap(Int.max_value() + 1, agreement.budget, member.cap)
  }
}

// The share that rule 2 measures from is the formula's, apart from rounding, and the cap that's
// reported is the agreed one.
pub spec fn follows_formula(settled: Settlement, agreement: Agreement) -> Bool {
  settled.accounts.size == agreement.members.size and every i, member in agreement.members {
    account = settled.accounts[i]
    formula.is_share_of(account.share, member, agreement)
      and is_largest_increase(account.cap, account.share, member.cap)
  }
}

// 2. No member's increase exceeds its cap.
pub spec fn keeps_to_caps(settled: Settlement, agreement: Agreement) -> Bool {
  settled.accounts.size == agreement.members.size and every i, member in agreement.members {
    account = settled.accounts[i]
    account.member == member.name
      and is_within_cap(account.obligation - account.share, account.share, member.cap)
  }
}

// 3. Obligations plus the unfunded gap equal the budget, as the original shares did.
pub spec fn covers_budget(settled: Settlement, agreement: Agreement) -> Bool {
  settled.accounts.sum(account => account.obligation) + settled.unfunded == agreement.budget
    and settled.accounts.sum(account => account.share) == agreement.budget
}

// 4. If there's an unfunded gap, one more franc would break each remaining member's cap.
pub spec fn funds_all_it_can(settled: Settlement, agreement: Agreement, on: Date) -> Bool {
  settled.accounts.size == agreement.members.size and every i, member in agreement.members {
    account = settled.accounts[i]
    settled.unfunded == 0
      or has_given_notice(member, on)
      or account.share == 0
      or not is_within_cap(account.obligation - account.share + 1, account.share, member.cap)
  }
}
