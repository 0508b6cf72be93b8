// What the resource coordinator supplies: the terms of the collaboration, and what has happened.
import json { Json }
import ./money { Francs, Percent, Quantity }

pub type Name = Text where not it.is_blank(), "can't be blank"

pub data Agreement {
  budget: Francs,  // This includes the agreed value of all the equipment.
  formula: List<Term>,
  members: List<Member>,
}

pub Agreement is Json

// One term of the sharing formula: a part of the budget, and how it's divided among the members.
pub data Term { percent: Percent, by: Basis }

pub type Basis = equal_parts | measure(Name)

pub data Member {
  name: Name,
  measures: Map<Text, Quantity> = Map(),  // What the formula counts, such as authors.
}
