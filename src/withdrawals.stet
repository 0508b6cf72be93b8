// Charges departing members for their notice periods, and spreads what they leave unpaid.
import time { Date }
import ./fairness { Standing }
import ./money { Francs }

// What matters about a member here. The cap is the most that its obligation may rise.
pub data Stake { share: Francs, cap: Francs, notice: Notice? = none }

pub data Notice {
  given: Date,
  last_day: Date,
  days_served: Int,  // The days of the project up to and including the last day.
  project_days: Int,
  stays_in: i128,       // Its equipment, cash and arrears, which together can pass 64 bits.
  arrears: Francs = 0,  // This is only for its account, since `stays_in` has them already.
} where 0 <= days_served <= project_days and project_days > 0

// Where a member stands. Its increase is what it took on of other members' withdrawals.
pub data Position { increase: Francs, obligation: Francs, is_remaining: Bool }

pub data Resettlement { positions: List<Position>, unfunded: Francs }

// The part of an obligation that falls before the end of the notice period, rounded down.
pub fn Notice.charge(self, obligation: Francs) -> Francs {
  claim result * @project_days <= obligation * @days_served < (result + 1) * @project_days
  claim result <= obligation

  obligation.mul_div(@days_served, @project_days, :floor) else never
}

// A departing member owes its charge, or what stays in if that's more, up to what it owed before.
pub fn Notice.final_obligation(self, obligation: Francs) -> Francs {
  max(@charge(obligation), Int(min(@stays_in, i128(obligation))))
}

pub spec fn is_sound(position: Position, stake: Stake) -> Bool {
  raised = stake.share + position.increase
  position.increase <= stake.cap
    and if position.is_remaining {
      position.obligation == raised
    } else {
      stake.notice is some(notice)
        and position.obligation
          == min(raised, max(raised * notice.days_served / notice.project_days, notice.stays_in))
    }
}

pub spec fn are_sound(positions: [Position], stakes: [Stake]) -> Bool {
  positions.size == stakes.size and every i in 0..stakes.size { is_sound(positions[i], stakes[i]) }
}

// Whether nobody can take any more of a gap.
pub spec fn are_at_caps(positions: [Position], stakes: [Stake]) -> Bool {
  positions.size == stakes.size and every i in 0..stakes.size {
    not positions[i].is_remaining or stakes[i].share == 0 or positions[i].increase == stakes[i].cap
  }
}

pub spec fn total_obligation(positions: [Position]) -> Int {
  positions.sum(position => position.obligation)
}

pub spec fn standing(position: Position, stake: Stake) -> Standing {
  Standing {
    share: stake.share,
    cap: stake.cap,
    notice_given: if position.is_remaining { none } else { stake.notice?.given },
    increase: position.increase,
    obligation: position.obligation,
  }
}

pub spec fn standings(positions: [Position], stakes: [Stake]) -> [Standing] {
  claim result.size == min(positions.size, stakes.size)
  claim every i, each in result { each == standing(positions[i], stakes[i]) }

  range_list(0, min(positions.size, stakes.size)).map(i => standing(positions[i], stakes[i]))
}

spec fn have_left_in_order(positions: [Position], stakes: [Stake]) -> Bool {
  positions.size == stakes.size and every i, gone in stakes {
    every k, next in stakes {
      if not positions[i].is_remaining
          and positions[k].is_remaining
          and gone.notice is some(a)
          and next.notice is some(b) {
        a.given < b.given
      }
    }
  }
}

// Settles the withdrawals in the order that notice was given, since a member that leaves later is
// charged on what it took on before. Those that gave notice on the same day leave together.
pub fn resettle(stakes: [Stake]) -> Resettlement {
  claim are_sound(result.positions, stakes)
  claim every i, stake in stakes { result.positions[i].is_remaining == (stake.notice is none) }
  claim total_obligation(result.positions) + result.unfunded == stakes.sum(stake => stake.share)
  claim result.unfunded == 0 or are_at_caps(result.positions, stakes)
  claim fairness.is_fair(standings(result.positions, stakes))

  var positions =
    stakes.map(stake => Position { increase: 0, obligation: stake.share, is_remaining: true })
  var gap: Francs = 0
  proof fairness.start_is_fair(standings(positions, stakes))
  loop {
    decreases positions.count(position => position.is_remaining)

    // Each round only moves francs between the obligations and the gap.
    invariant total_obligation(positions) + gap == stakes.sum(stake => stake.share)
    invariant are_sound(positions, stakes) and have_left_in_order(positions, stakes)
    invariant every i, stake in stakes { stake.share > 0 or positions[i].increase == 0 }
    invariant fairness.is_fair(standings(positions, stakes))

    day = next_notice_day(positions, stakes) else return Resettlement { positions, unfunded: gap }
    spec before = standings(positions, stakes)
    gap += release(edit positions, stakes, day)
    gap = spread(edit positions, stakes, gap)

    // Those that left keep the part that they bore, and those that remain rose at one rate.
    spec after = standings(positions, stakes)
    prove after.sum(member => member.obligation) == total_obligation(positions)
    prove after.sum(member => member.share) == stakes.sum(stake => stake.share)
    prove every i, was in before { fairness.is_next_standing(was, after[i], day) }
    prove fairness.is_next_round(before, after, day)
    proof fairness.round_is_fair(before, after, day, gap)
  }
}

fn next_notice_day(positions: [Position], stakes: [Stake]) -> Date? {
  require positions.size == stakes.size
  claim if result is none {
    every i, stake in stakes { stake.notice is none or not positions[i].is_remaining }
  }

  claim if result is some(day) {
    (any i, stake in stakes { positions[i].is_remaining and stake.notice?.given == day })
      and every i, stake in stakes {
        if positions[i].is_remaining and stake.notice is some(notice) { day <= notice.given }
      }
  }

  var earliest: Date? = none
  for i, stake in stakes {
    if positions[i].is_remaining and stake.notice is some(notice) {
      earliest = min(earliest else notice.given, notice.given)
    }
  }

  earliest
}

// Lowers the obligations of the members that gave notice on this day, and returns the gap that
// this opens.
fn release(edit positions: List<Position>, stakes: [Stake], day: Date) -> Francs {
  proved require are_sound(positions, stakes)
  claim are_sound(positions, stakes)
  claim total_obligation(positions) + result == total_obligation(old positions)
  claim every i, was in old positions {
    if was.is_remaining and stakes[i].notice?.given == day {
      not positions[i].is_remaining and positions[i].increase == was.increase
    } else {
      positions[i] == was
    }
  }

  var gap: Francs = 0
  for i, stake in stakes {
    Position { increase, obligation, is_remaining } = positions[i]
    if is_remaining and stake.notice is some(notice) and notice.given == day {
      kept = notice.final_obligation(obligation)
      positions[i] = Position { increase, obligation: kept, is_remaining: false }
      gap += obligation - kept
    }
  }

  gap
}

// Spreads a gap over the remaining members by their original shares, and returns what their caps
// leave unfunded.
fn spread(edit positions: List<Position>, stakes: [Stake], gap: Francs) -> Francs {
  proved require are_sound(positions, stakes)
  claim are_sound(positions, stakes)
  claim total_obligation(positions) + result == total_obligation(old positions) + gap
  claim result == 0 or are_at_caps(positions, stakes)
  claim every i, was in old positions {
    if was.is_remaining and stakes[i].share > 0 {
      positions[i].is_remaining and positions[i].increase >= was.increase
    } else {
      positions[i] == was
    }
  }

  claim every i, a in positions {
    every k, b in positions {
      if a.is_remaining and b.is_remaining and b.increase < stakes[k].cap {
        money.is_no_heavier(
          a.increase - (old positions)[i].increase,
          stakes[i].share,
          b.increase - (old positions)[k].increase,
          stakes[k].share,
          1,
        )
      }
    }
  }

  weights = List.filled_by(stakes.size, i => if positions[i].is_remaining {
    Int(stakes[i].share)
  } else {
    0
  })

  limits = List.filled_by(stakes.size, i => stakes[i].cap - positions[i].increase)
  parts = money.split_within(gap, weights, limits)
  for i, part in parts {
    positions[i].increase += part
    positions[i].obligation += part
  }

  gap - parts.sum()
}
