# Notes

## Open questions
None.

## Rules that must always hold
1. Credit for one piece of equipment never totals more than its agreed value, however many builders
   it has. Here and below, credit includes restart fees.
2. No member's increase exceeds its cap.
3. Obligations plus the unfunded gap equal the project budget, in whole francs.
4. No gap is left unfunded while a remaining member with a share could still take some of it.
5. A departing member pays for its notice period, and its obligation is never higher for having
   left. More of that obligation may be due in cash, if its pledge lapses.
6. Nobody is asked for cash that it has already paid, or that its equipment covers.
7. A departing member's obligation is never higher than it would be if it had paid nothing, and been
   refunded nothing, since the day of its notice.
8. Repaying a member's surplus changes nobody's obligation on the day of the repayment.
9. While a member's obligation, credit and payments stay the same, and it gives no new notice, a
   later settlement never brings its request forward.
10. A milestone's parts add up to its worth. Until delivery, its assessed parts add up to exactly
    the value of its latest assessment that counts.
11. While a builder doesn't hold a piece, its credit for it never rises, and falls only when an
    assessment values a milestone lower than at the handover.
12. Assessing a piece that's never reassigned, and whose builder hasn't given notice, changes
    nobody's obligation, cash owed, surplus or request.
13. A restart fee moves credit within its own piece. It never touches credit for another piece, or
    cash that has been paid, so nobody's credit for a piece is ever below 0.
14. While no member has given notice, fees change nobody's obligation.
15. Fees change no milestone's parts, and where none moves, they change no amount or request.
16. Had a departing member paid its arrears on the day of its notice, in place of what it has paid
    toward them since, every obligation would be the same.
17. A member that paid each request for the calls due before its notice, in full and on time, and
    was refunded nothing, has no arrears.
18. Where no departing member has arrears, the rule for them changes no amount or request.
19. Paying a request, or part of it, changes nobody's obligation that day, and lowers that member's
    cash owed by just that much.

## Other rules
- A notice period costs the obligation that the member had when it gave notice, pro rata for the
  days from the project's start to the end of its notice. That includes what it took on from earlier
  withdrawals.
- A departing member owes that charge, or what stays in if that's more, up to its obligation at
  notice. What stays in is its credit for equipment, plus the lesser of these: its net cash at the
  end of the day of its notice with its arrears at notice, and its net cash on the settlement day
  with its unpaid arrears. So a refund after notice can lower its obligation as far as the charge.
- Cash that it pays after the day of its notice goes to its arrears first, and only what's beyond
  them undoes a refund. Its unpaid arrears are its arrears at notice, less its payments after that
  day and up to the settlement day, and never less than 0. Refunds don't count in that, even one on
  the same day as a payment.
- For its arrears at notice, take its original share, less the whole value of every piece that it
  had held by the end of its notice day, each counted once. The cash called is the percent of that
  which the calls due before that day add up to, rounded down. If that's above 0, its arrears are
  whatever its net cash at the end of that day falls short of it. Otherwise it has none. Paying
  them later leaves the figure as it is.
- All of a departing member's payments count toward its balance. If it overpays, or pays its final
  bill and then delivers late, what's beyond its obligation is a surplus.
- The obligation at notice is worked out afresh in each settlement. It moves with what earlier
  leavers owe, as when one is refunded, misses a delivery or delivers late, even after the member
  has left. Its cap still holds.
- An assessment values the work so far at its percent of the milestone's worth, rounded down. It
  counts from its date. A milestone can't be assessed twice on one day, or after the day of its
  delivery.
- Going by date from 0, a rise in that value is assessed credit for the builder that held the piece
  during that day, even after its last day. On a reassignment's day, that's the old builder. A fall
  comes off the most recent work first, whoever did it, and a later rise is new work.
- On delivery, other builders keep their assessed credit, and the builder that delivers gets all the
  rest as delivered. An assessment on the day of the delivery counts first, so a low one can still
  take from an earlier builder.
- Assessed credit doesn't lapse, and counts like delivered credit in what stays in, balances and
  requests.
- From a handover's date, its restart fee is credited to the new builder, out of the old builder's
  credit for that piece. A reassignment to the same builder moves no fee.
- Going by date, a fee moves no more than the old builder has left: what it had delivered or had
  assessed by the end of that day, as far as that work still stands, plus the earlier fees that it
  got for the piece, less those that it gave. Promised credit and later work never pay a fee.
- What that credit doesn't cover is never owed, and later work doesn't make it up, even if the old
  builder gets the piece back.
- If an assessment takes away work that paid a fee, the old builder loses what it had kept first,
  and then the fee shrinks, as may a later fee that was paid out of it. It doesn't grow back.
- Fees count like delivered credit in what stays in, balances and requests. A fee doesn't lapse when
  its new builder leaves or passes the piece on.
- A piece lists every handover so far whose agreed fee is above 0, in date order, with what was
  agreed and the francs that move, even if that's 0.
- Two milestones of one piece may share a name.
- A milestone has one part for each builder whose assessed credit is above 0, in the members' order,
  and then one for the rest, even if that's 0.
- An assessment is missing for each handover so far, of each milestone that was undelivered at the
  end of that day and has no assessment on that day. No later assessment or delivery clears it. A
  reassignment to the same builder isn't a handover. One is also missing for each undelivered
  milestone whose present builder's last day has come, unless it has one that counts, dated on or
  after that day. They're listed by piece and milestone, then by date, with a handover first in a
  tie, and change no amount.
- A milestone is overdue if its rest is still promised and its due day is before the settlement day.
  It's listed in the agreement's order, with its present builder and the francs still promised, even
  if that's 0. The promise still counts as credit. One that needs a builder isn't listed.
- A cap limits the rise in a member's obligation over its original share, for all withdrawals
  together. It doesn't limit the cash that replaces a pledge the member hands over.
- What a member pays and builds beyond its obligation is a surplus that the project owes it. A
  surplus may rest on promised equipment, and the coordinator decides when to repay it. If the
  promise then lapses, the repayment still counts as a refund like any other.
- Names are compared exactly, and dates are taken as written.
- Where a division leaves odd francs, they go to those who lost most in rounding, and in a tie to
  whichever member, term or milestone is listed first.
- A milestone that's delivered on the day of a reassignment is credited to the old builder.
- A gap is spread in proportion to the original shares, so a member whose share is 0 takes none.
- A member takes none of the gap from a notice that's given on or after the day of its own.
- A notice period ends on the same day of the month as it began, or on the last day of a shorter
  month.
- A departing builder's promise counts only for milestones that are due by its last day, and only
  until that day. It counts until then even if it's overdue, and what it covered of the charge then
  falls due in cash at once. The builder is still credited for what it delivers later, unless the
  piece has passed on.
- A piece can't be reassigned twice on one day. A reassignment to a member that will have left by
  then is refused only when settling on or after its date. Every other mistake is refused on any
  day.
- A cap in percent and a notice charge are rounded down to a whole franc.
- Amounts are 64-bit. An agreement is refused if a cap, or the budget and all payments together,
  won't fit.
- A request is rounded down, and the last call collects the rest. Arrears are added to the next
  call. After the last call, or a member's last day, its balance is due on the settlement day.
- A remaining member's request is at the next call, and it has none if it has paid that already.
- A departing member's request is at the first call that has something to ask of it, among those on
  or after the settlement day and before its last day. Only if there's no such call does it get its
  final bill, for its whole balance. That's due on its last day, or on the settlement day once that
  day or the project's last call is past.
