// Says what part of the withdrawals each member has to bear. Only claims and proofs use this.
import time { Date }
import ./money

// Where a member stands. Once it has given notice, its increase stays as it was on that day.
pub spec data Standing { share: Int, cap: Int, notice_given: Date?, increase: Int, obligation: Int }

pub spec fn Standing.left_before(self, other: Standing) -> Bool {
  @notice_given is some(day) and (other.notice_given is not some(later) or day < later)
}

// What the members that gave notice before this one left unpaid of their shares.
pub spec fn gap_before(member: Standing, all: [Standing]) -> Int {
  all.sum(other => if other.left_before(member) { other.share - other.obligation } else { 0 })
}

// What this member and the others that were still there would take in all, within their caps, if
// each rose at the same rate as it did. `slack` francs are added to every increase, for rounding.
pub spec fn taken_at_same_rate(member: Standing, all: [Standing], slack: Int) -> Int {
  all.sum(other => if other.left_before(member) { 0 } else { at_same_rate(other, member, slack) })
}

pub spec fn at_same_rate(other: Standing, member: Standing, slack: Int) -> Int {
  if member.share == 0 { return 0 }
  min(other.cap, (member.increase + slack) * other.share / member.share + slack)
}

// A member's increase is its part of the gap from earlier notices. Everyone who was still there
// rising at its rate would fill no more than that gap, and unless its cap stopped it, no less.
// Each earlier notice may have moved a franc for each member in rounding.
pub spec fn bears_its_part(member: Standing, all: [Standing]) -> Bool {
  gap = gap_before(member, all)
  slack = all.count(other => other.left_before(member))
  if member.share == 0 { return member.increase == 0 }
  member.increase <= min(member.cap, gap)
    and taken_at_same_rate(member, all, -slack) <= gap
    and (member.increase == member.cap or gap <= taken_at_same_rate(member, all, slack))
}

// The rest are steps toward that rule.

pub spec fn Standing.is_remaining(self) -> Bool { @notice_given is none }

pub spec fn Standing.has_room(self) -> Bool { @is_remaining() and @share > 0 and @increase < @cap }

pub spec fn Standing.is_sound(self) -> Bool {
  @share >= 0
    and 0 <= @increase <= @cap
    and (@share > 0 or @increase == 0)
    and (not @is_remaining() or @obligation == @share + @increase)
}

// No remaining member has risen at a higher rate than one that has room for more.
pub spec fn are_level(all: [Standing], slack: Int) -> Bool {
  every a in all {
    every b in all {
      if a.is_remaining() and b.has_room() {
        money.is_no_heavier(a.increase, a.share, b.increase, b.share, slack)
      }
    }
  }
}

proof fn remaining_bears_its_part(member: Standing, all: [Standing], unfunded: Int) {
  require all.has(member), member.is_remaining(), every other in all { other.is_sound() }
  require are_level(all, all.count(other => not other.is_remaining()))
  require all.sum(other => other.obligation) + unfunded == all.sum(other => other.share)
  require unfunded >= 0, unfunded == 0 or not member.has_room()
  claim bears_its_part(member, all)

  slack = all.count(other => not other.is_remaining())
  taken = all.sum(other => if other.is_remaining() { other.increase } else { 0 })

  // The gap went to the remaining members or is unfunded, and they've all risen at one rate.
  prove taken + unfunded == gap_before(member, all)
  prove member.increase <= taken
  if member.share > 0 {
    prove every other in all {
      if other.is_remaining() { at_same_rate(other, member, -slack) <= other.increase }
    }

    prove taken_at_same_rate(member, all, -slack) <= taken
  }

  if member.has_room() {
    prove every other in all {
      if other.is_remaining() { other.increase <= at_same_rate(other, member, slack) }
    }

    prove taken <= taken_at_same_rate(member, all, slack)
  }
}

// What happens on or after the day of a member's notice doesn't change its part.
proof fn later_changes_are_ignored(at: Int, before: [Standing], after: [Standing]) {
  require 0 <= at < before.size == after.size, before[at].increase == after[at].increase
  require every i, was in before {
    was.share == after[i].share
      and was.cap == after[i].cap
      and was.left_before(before[at]) == after[i].left_before(after[at])
      and (not was.left_before(before[at]) or was.obligation == after[i].obligation)
  }

  claim bears_its_part(before[at], before) == bears_its_part(after[at], after)

  slack = before.count(other => other.left_before(before[at]))
  prove taken_at_same_rate(before[at], before, slack) == taken_at_same_rate(after[at], after, slack)
  prove taken_at_same_rate(before[at], before, -slack)
    == taken_at_same_rate(after[at], after, -slack)
}

// Whether `after` follows from the notices of one day, which is later than all those before, and
// then from spreading a gap over the members that remain.
pub spec fn is_next_round(before: [Standing], after: [Standing], day: Date) -> Bool {
  before.size == after.size
    and (any i in 0..before.size { before[i].is_remaining() and not after[i].is_remaining() })
    and (every i, was in before { is_next_standing(was, after[i], day) })
    and every i, a in after {
      every k, b in after {
        if a.is_remaining() and b.has_room() {
          money.is_no_heavier(
            a.increase - before[i].increase,
            a.share,
            b.increase - before[k].increase,
            b.share,
            1,
          )
        }
      }
    }
}

pub spec fn is_next_standing(was: Standing, now: Standing, day: Date) -> Bool {
  if was.notice_given is some(given) { return given < day and now == was }
  now.share == was.share
    and now.cap == was.cap
    and if now.is_remaining() {
      now.increase >= was.increase
    } else {
      now.notice_given == day and now.increase == was.increase
    }
}

pub spec fn is_fair(all: [Standing]) -> Bool {
  are_level(all, all.count(member => not member.is_remaining()))
    and every member in all { bears_its_part(member, all) }
}

// A round adds a franc of rounding at most, and at least one notice to allow for it.
proof fn round_keeps_level(before: [Standing], after: [Standing], day: Date) {
  require is_next_round(before, after, day), every member in after { member.is_sound() }
  require are_level(before, before.count(member => not member.is_remaining()))
  claim are_level(after, after.count(member => not member.is_remaining()))

  had = before.count(member => not member.is_remaining())
  slack = after.count(member => not member.is_remaining())
  prove had < slack
}

pub proof fn round_is_fair(before: [Standing], after: [Standing], day: Date, unfunded: Int) {
  require is_fair(before), is_next_round(before, after, day)
  require every member in after {
    member.is_sound() and (unfunded == 0 or not member.has_room())
  }

  require unfunded >= 0
  require after.sum(member => member.obligation) + unfunded == after.sum(member => member.share)
  claim is_fair(after)

  round_keeps_level(before, after, day)
  prove every i, member in after { bears_its_part(member, after) } by {
    if member.is_remaining() {
      remaining_bears_its_part(member, after, unfunded)
    } else {
      later_changes_are_ignored(i, before, after)
    }
  }
}

pub proof fn start_is_fair(all: [Standing]) {
  require every member in all {
    member.is_sound() and member.is_remaining() and member.increase == 0
  }

  claim is_fair(all)

  prove all.count(member => not member.is_remaining()) == 0
}
