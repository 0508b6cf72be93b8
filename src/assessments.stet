// Works out whose work a half-finished milestone holds.
import time { Date }
import ./agreement { Assessment, Milestone, Piece }
import ./custody { Custody, holds }
import ./money { Francs }

// The assessments that count, earliest first.
pub spec fn history_of(milestone: Milestone, on: Date) -> [Assessment] {
  milestone.assessments
    .filter(assessment => assessment.date <= on)
    .sorted_by(assessment => assessment.date)
}

// What the latest assessment values the work at.
pub spec fn value_after(history: [Assessment], worth: Int) -> Int {
  latest = history.last() else return 0
  worth * latest.percent.units / 10_000
}

// Work piles up in the order that it's done, and a fall takes it off the top. This is how much of
// the pile is one builder's, up to a height of `francs`.
pub spec fn work_by(
  name: Text,
  francs: Int,
  history: [Assessment],
  worth: Int,
  piece: Piece,
) -> Int {
  latest = history.last() else return 0
  earlier = history[..history.size - 1]
  top = min(francs, value_after(history, worth))
  rise = max(top - value_after(earlier, worth), 0)
  work_by(name, top, earlier, worth, piece)
    + if holds(name, piece, latest.date, :during) { rise } else { 0 }
}

// Credit that a builder earned on one day.
pub data Work { date: Date, builder: Text, francs: Francs }

pub spec fn earned_by(name: Text, work: [Work]) -> Int {
  work.sum(done => if done.builder == name { done.francs } else { 0 })
}

// Returns what still stands, at the end of the day `on`, of each rise in a milestone's value.
pub fn standing_work(milestone: Milestone, worth: Francs, held: Custody, on: Date) -> List<Work> {
  claim result.sum(done => done.francs) == value_after(history_of(milestone, on), worth)
  claim every done in result {
    done.francs > 0 and holds(done.builder, held.piece, done.date, :during)
  }

  claim if custody.has_distinct_dates(held.piece) {
    every name: Text {
      earned_by(name, result) == work_by(name, worth, history_of(milestone, on), worth, held.piece)
    }
  }

  history = so_far(milestone, on)

  // A fall comes off the most recent work, so a rise still stands as far as the lowest value since.
  var found = List<Work>(), lowest = worth
  for i, assessment in reverse history {
    invariant found.sum(done => done.francs) + min(lowest, value_after(history[..i], worth))
      == value_after(history, worth)
    invariant if custody.has_distinct_dates(held.piece) {
      every name: Text {
        earned_by(name, found) + work_by(name, lowest, history[..i], worth, held.piece)
          == work_by(name, worth, history, worth, held.piece)
      }
    }

    spec ceiling = lowest
    lowest = min(lowest, value(assessment, worth))
    before = if i == 0 { 0 } else { value(history[i - 1], worth) }
    prove before == value_after(history[..i], worth)
    prove lowest == min(ceiling, value_after(history[..i + 1], worth))

    if lowest > before {
      date = assessment.date
      found.push(Work { date, builder: held.builder(date, :during), francs: lowest - before })
    }
  }

  found
}

fn so_far(milestone: Milestone, on: Date) -> List<Assessment> {
  claim result == history_of(milestone, on)

  milestone.assessments
    .filter(assessment => assessment.date <= on)
    .sorted_by(assessment => assessment.date)
}

// Adds up the work of each builder that has some.
pub fn credits(work: [Work]) -> Map<Text, Francs> {
  claim result.values().sum() == work.sum(done => done.francs)
  claim if every done in work { done.francs > 0 } {
    every _, francs in result { francs > 0 }
  }

  claim every name: Text { (result.get(name) else 0) == earned_by(name, work) }

  var sums = Map<Text, Francs>()
  for done in work { sums.get_or_insert(done.builder, 0) += done.francs }

  sums
}

fn value(assessment: Assessment, worth: Francs) -> Francs {
  claim result == worth * assessment.percent.units / 10_000 and result <= worth

  worth.mul_div(assessment.percent.units, money.hundred_percent, :floor) else never
}

// Rule 11, for assessed credit. `history[..handed]` are the assessments up to a builder's handover,
// and it hasn't held the piece on the day of any since. The latest can't raise its credit, and can
// only lower it by valuing the work below what it was at the handover.
pub proof fn handed_over_work_is_safe(
  name: Text,
  history: [Assessment],
  handed: Int,
  worth: Francs,
  piece: Piece,
) {
  require 0 <= handed < history.size
  require every i in handed..history.size { not holds(name, piece, history[i].date, :during) }

  spec was = work_by(name, worth, history[..history.size - 1], worth, piece)
  spec now = work_by(name, worth, history, worth, piece)
  claim now <= was
  claim now == was or value_after(history, worth) < value_after(history[..handed], worth)

  earlier = history[..history.size - 1]
  top = min(worth, value_after(history, worth))
  lower_has_no_more(name, top, worth, earlier, worth, piece)
  if top >= value_after(history[..handed], worth) {
    none_is_above_handover(name, top, worth, earlier, handed, worth, piece)
  }
}

// A lower part of the pile holds no more of a builder's work.
proof fn lower_has_no_more(
  name: Text,
  low: Int,
  high: Int,
  history: [Assessment],
  worth: Int,
  piece: Piece,
) {
  require low <= high
  claim work_by(name, low, history, worth, piece) <= work_by(name, high, history, worth, piece)

  if history.size > 0 {
    top = value_after(history, worth)
    lower_has_no_more(
      name,
      min(low, top),
      min(high, top),
      history[..history.size - 1],
      worth,
      piece,
    )
  }
}

// None of a builder's work lies higher in the pile than the value at its handover.
proof fn none_is_above_handover(
  name: Text,
  low: Int,
  high: Int,
  history: [Assessment],
  handed: Int,
  worth: Int,
  piece: Piece,
) {
  require 0 <= handed <= history.size, value_after(history[..handed], worth) <= low <= high
  require every i in handed..history.size { not holds(name, piece, history[i].date, :during) }
  claim work_by(name, low, history, worth, piece) == work_by(name, high, history, worth, piece)

  top = value_after(history, worth)
  if handed < history.size and low < top {
    earlier = history[..history.size - 1]
    none_is_above_handover(name, low, min(high, top), earlier, handed, worth, piece)
  }
}
