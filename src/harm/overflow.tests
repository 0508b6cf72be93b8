// That no amount overflows, tried on drawn agreements with extreme values.
import time { Date }
import ../agreement { Cap, Months }
import ../money { Francs, Quantity }
import ../plans { Plan }
import ../samples { day }
import ../settlement { settle }

// Each of these replaces one value of an ordinary agreement with any that its type allows.
type Extreme =
  | budget(Francs)
  | value(Francs)
  | cap(Cap)
  | measure(Quantity)
  | payment(Int)
  | restart_fee(Francs)
  | notice_months(Months)
  | start(Year)
  | end(Year)
  | notice(Year)

type Year = Int where 0 <= it <= 9999

fn end_of(year: Year) -> Date { Date.of(year, 12, 31) else panic("that's a date") }

test "an extreme agreement is refused or settled to the franc, and never overflows" (
  plan: Plan,
  extremes: [Extreme; 4],
) {
  var agreement = plan.agreement()
  for i, extreme in extremes {
    match extreme {
      :budget(francs) => agreement.budget = francs
      :value(francs) => agreement.equipment[i % 3].value = francs
      :cap(cap) => agreement.members[i].cap = cap
      :measure(figure) => agreement.members[i].measures["income"] = figure
      :payment(francs) => agreement.members[i % 2].payments[i / 2].francs = francs
      :restart_fee(francs) => {
        for edit reassignment in agreement.equipment[i % 3].reassignments {
          reassignment.restart_fee = francs
        }
      }
      :notice_months(months) => agreement.notice_months = months
      :start(year) => agreement.start = end_of(year)
      :end(year) => agreement.end = end_of(year)
      :notice(year) => agreement.members[i].notice_given = end_of(year)
    }
  }

  settled = settle(agreement, day("9999-12-31")) catch _ { return }
  expect settled.accounts.sum(account => account.obligation) + settled.unfunded == agreement.budget
}
