// What the resource coordinator supplies: the terms of the collaboration, and what has happened.
import json { Json }
import time { Date }
import ./money { Francs, Percent, Quantity }

pub type Name = Text where not it.is_blank(), "can't be blank"
pub type Months = Int where it >= 0

pub data Agreement {
  budget: Francs,  // This includes the agreed value of all the equipment.
  start: Date,     // The project's first and last days.
  end: Date,
  notice_months: Months,
  formula: List<Term>,
  calls: List<Call>,
  members: List<Member>,
  equipment: List<Piece> = [],
}

pub Agreement is Json

// One term of the sharing formula: a part of the budget, and how it's divided among the members.
pub data Term { percent: Percent, by: Basis }

pub type Basis = equal_parts | measure(Name)

// A day on which this much more of each member's cash falls due.
pub data Call { due: Date, percent: Percent }

pub data Member {
  name: Name,
  cap: Cap,
  measures: Map<Text, Quantity> = Map(),  // What the formula counts, such as authors.
  notice_given: Date? = none,             // The day on which it announced its withdrawal.
  payments: List<Payment> = [],
}

// The most that a member's obligation may rise above its original share, in all.
pub type Cap = francs(Francs) | percent(Quantity)

// A negative payment is money that the project paid back.
pub data Payment { date: Date, francs: Int }

pub spec fn has_given_notice(member: Member, on: Date) -> Bool {
  member.notice_given is some(given) and given <= on
}

// A member's last day, or none if it never gives notice or its notice runs off the calendar.
pub spec fn end_of_notice(member: Member, agreement: Agreement) -> Date? {
  given = try member.notice_given
  given.plus_months(agreement.notice_months)
}

// The same, once it has given notice.
pub spec fn known_last_day(member: Member, agreement: Agreement, on: Date) -> Date? {
  if has_given_notice(member, on) { end_of_notice(member, agreement) } else { none }
}

// Returns the last day of a member's notice period, or none if it hadn't given notice by `on`.
internal fn Agreement.last_day(self, member: Member, on: Date) -> Date? {
  claim result == known_last_day(member, self, on)

  given = try member.notice_given
  if given > on { return none }
  given.plus_months(@notice_months) else panic("validation checks that the notice period ends")
}

// Credit goes by name, so two members with one name would both get it.
pub spec fn has_distinct_names(members: [Member]) -> Bool {
  every j in 0..members.size {
    every i in 0..j { members[i].name != members[j].name }
  }
}

internal spec fn Agreement.are_last_days(self, days: Map<Text, Date>, on: Date) -> Bool {
  every member in @members { days.get(member.name) == known_last_day(member, self, on) }
}

// Returns the last day of each member that had given notice by `on`.
internal fn Agreement.last_days(self, on: Date) -> Map<Text, Date> {
  claim if has_distinct_names(@members) { @are_last_days(result, on) }

  var days = Map<Text, Date>()
  for i, member in @members {
    invariant if has_distinct_names(@members) {
      every j, each in @members {
        days.get(each.name) == if j < i { known_last_day(each, self, on) } else { none }
      }
    }

    if @last_day(member, on) is some(day) { days[member.name] = day }
  }

  days
}

// Whether a Map has just these members' names, each with the first place where it's listed.
internal spec fn are_places_of(places: Map<Text, Int>, members: [Member]) -> Bool {
  (every i, member in members { places.get(member.name) is some(place) and place <= i })
    and every name, place in places { 0 <= place < members.size and members[place].name == name }
}

// Returns each member's place in the list. A name that's repeated keeps its first.
internal fn Agreement.places(self) -> Map<Text, Int> {
  claim are_places_of(result, @members)

  var places = Map<Text, Int>()
  for i, member in @members { _ = places.get_or_insert(member.name, i) }

  places
}

// A piece of equipment that a member pledged to build, for credit against its share.
pub data Piece {
  name: Name,
  value: Francs,
  builder: Name,  // This is the member that first pledged it.
  milestones: List<Milestone>,
  reassignments: List<Reassignment> = [],
}

pub data Milestone {
  name: Name,
  percent: Percent,
  due: Date,
  delivered: Date? = none,
  assessments: List<Assessment> = [],  // These may be in any order.
}

// How much of a milestone stood complete at the end of this day.
pub data Assessment { date: Date, percent: Percent }

// The unfinished part of a piece passes to another builder at the end of this day.
pub data Reassignment {
  date: Date,
  to: Name,
  restart_fee: Francs = 0,  // The new builder gets this out of the old one's credit for the piece.
}
