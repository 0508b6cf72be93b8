import ./agreement { Reassignment }
import ./samples { assessment, day, magnet }

// C holds the magnet until the end of 1 March, then B until the end of 1 May, and then C again.
fn standing(assessments: List<Assessment>, worth: Francs = 100) -> List<Work> {
  var piece = magnet()
  piece.milestones[1].assessments = assessments
  piece.reassignments = [
    Reassignment { date: day("2027-03-01"), to: "B" },
    Reassignment { date: day("2027-05-01"), to: "C" },
  ]
  standing_work(piece.milestones[1], worth, Custody(piece), day("2027-06-01"))
}

fn credited(assessments: List<Assessment>, worth: Francs = 100) -> Map<Text, Francs> {
  credits(standing(assessments, worth))
}

test "an assessment is rounded down, and counts from its date" {
  expect credited([assessment("2027-06-01", 33.33)], 150) == Map.of_pairs([("C", 49)])
  expect credited([assessment("2027-06-02", 33.33)], 150).is_empty()
  expect credited([assessment("2027-06-01", 0.66)], 150).is_empty()
}

test "a rise on the day of a handover is the old builder's, and a day later the new one's" {
  expect credited([assessment("2027-03-02", 70), assessment("2027-03-01", 40)])
    == Map.of_pairs([("C", 40), ("B", 30)])
}

test "a fall comes off the most recent work first, whoever did it" {
  built: List<Assessment> = [
    assessment("2027-03-01", 20),
    assessment("2027-05-01", 50),
    assessment("2027-05-10", 60),
  ]
  expect credited(built + [assessment("2027-06-01", 55)]) == Map.of_pairs([("C", 25), ("B", 30)])
  expect credited(built + [assessment("2027-06-01", 30)]) == Map.of_pairs([("C", 20), ("B", 10)])
  expect credited(built + [assessment("2027-06-01", 20)]) == Map.of_pairs([("C", 20)])
  expect credited(built + [assessment("2027-06-01", 0)]).is_empty()
}

test "a rise after a fall is new work" {
  rebuilt: List<Assessment> = [
    assessment("2027-03-01", 40),
    assessment("2027-03-10", 0),
    assessment("2027-03-20", 40),
  ]
  expect credited(rebuilt) == Map.of_pairs([("B", 40)])
}

test "what stands of each rise keeps its date" {
  work = standing([
    assessment("2027-03-01", 40),
    assessment("2027-04-01", 30),
    assessment("2027-05-10", 70),
  ])
  expect work.sorted_by(done => done.date) == [
    Work { date: day("2027-03-01"), builder: "C", francs: 30 },
    Work { date: day("2027-05-10"), builder: "C", francs: 40 },
  ]
}

test "the largest worth doesn't overflow" {
  most = Int.max_value()
  expect credited([assessment("2027-03-01", 50), assessment("2027-04-01", 100)], most)
    == Map.of_pairs([("C", most / 2), ("B", most / 2 + 1)])
}
