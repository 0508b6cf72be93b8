// Small agreements for the tests to start from.
import ./agreement { Agreement, Member, Term }
import ./money { Quantity }

pub fn member(name: Str, authors: Quantity) -> Member {
  Member { name, measures: Map.of_pairs([("authors", authors)]) }
}

// A, B and C have shares of 500, 300 and 200 francs.
pub fn three_members() -> Agreement {
  Agreement {
    budget: 1000,
    formula: [Term { percent: 100, by: :measure("authors") }],
    members: [member("A", 5), member("B", 3), member("C", 2)],
  }
}
