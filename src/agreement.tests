import ./samples { day, three_members }

test "a notice period counts from the day that notice is given" {
  var agreement = three_members()
  agreement.members[1].notice_given = day("2027-08-31")
  expect agreement.last_days(day("2027-08-30")).is_empty()
  expect agreement.last_days(day("2027-08-31")) == Map.of_pairs([("B", day("2027-11-30"))])
}
