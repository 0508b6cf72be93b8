# Notes

## Rules that must always hold
1. Credit for one piece of equipment never totals more than its agreed value, however many builders
   it has. Here and below, credit includes restart fees.
2. No member's increase exceeds its cap.
3. Obligations plus the unfunded gap equal the project budget, in whole francs.
4. No gap is left unfunded while a remaining member with a share could still take some of it.
5. A departing member pays for its notice period, and its obligation is never higher for having
   left. More of that obligation may be due in cash, if its pledge lapses.
6. Nobody is asked for cash that it has already paid, or that its equipment covers.
7. A departing member's obligation is never higher than it would be if it had paid nothing, and been
   refunded nothing, since the day of its notice.
8. Paying a request or repaying a surplus, in whole or in part, changes nobody's obligation that
   day. Paying a request lowers that member's cash owed by just that much.
9. While a member's obligation, credit and payments stay the same, and it gives no new notice, a
   later settlement never brings its request forward.
10. A milestone's parts add up to its worth. Until delivery, its assessed parts add up to exactly
    the value of its latest assessment that counts.
11. While a builder doesn't hold a piece, its credit for it never rises, and falls only when an
    assessment values a milestone lower than at the handover.
12. Assessing a piece that's never reassigned, and whose builder hasn't given notice, changes
    nobody's obligation, cash owed, surplus or request.
13. A restart fee moves credit within its own piece. It never touches credit for another piece, or
    cash that has been paid, so nobody's credit for a piece is ever below 0.
14. Fees change no milestone's parts, and while no member has given notice, they change nobody's
    obligation.
15. Had a departing member paid its arrears on the day of its notice, in place of what it has paid
    toward them since, every obligation would be the same.
16. A member that paid each request for the calls due before its notice, in full and on time, and
    was refunded nothing, has no arrears.

## Other rules
README.md explains the terms and gives the main rules. These are the ones that it leaves out.

### Amounts
- Where a division leaves odd francs, they go to those who lost most in rounding, and in a tie to
  whichever member, term or milestone is listed first.
- A cap in percent is rounded down to a whole franc.
- Amounts are 64-bit. An agreement is refused if a cap, or the budget and all payments together,
  won't fit.

### Milestones
- Two milestones of one piece may share a name.
- A milestone has one part for each builder whose assessed credit is above 0, in the members' order,
  and then one for the rest, even if that's 0.
- An assessment values the work so far at its percent of the milestone's worth, rounded down. Rises
  and falls are taken by date, starting from 0, and a rise after a fall is new work.
- An assessment on the day of the delivery counts first, so a low one can still take from an earlier
  builder.
- Assessed credit doesn't lapse, and counts like delivered credit in balances and requests.
- A departing builder's promise counts only for milestones that are due by its last day, and only
  until that day. It counts until then even if it's overdue, and what it covered of the charge then
  falls due in cash at once. The builder is still credited for what it delivers or has assessed
  later, unless the piece has passed on.
- A piece can't be reassigned twice on one day.
- An assessment is missing for each handover so far, of each milestone that was undelivered at the
  end of that day and has no assessment on that day. No later assessment or delivery clears it. A
  reassignment to the same builder isn't a handover.
- An assessment is also missing for each undelivered milestone whose present builder's last day has
  come, unless it has one that counts, dated on or after that day.
- Missing assessments are listed by piece and milestone, then by date, with a handover first in a
  tie. They change no amount.
- Overdue milestones are listed in the agreement's order, even if the francs still promised are 0.

### Restart fees
- A fee is paid out of what the old builder had delivered or had assessed by the end of the
  handover's day, as far as that work still stands, plus the earlier fees that it got for the piece,
  less those that it gave. Promised credit never pays a fee. Nor does later work, even if the old
  builder gets the piece back.
- A fee moves even if there's nothing to restart, as when the whole piece has been delivered.
- If an assessment takes away work that paid a fee, the old builder loses what it had kept first,
  and then the fee shrinks, as may a later fee that was paid out of it.

### Withdrawals
- A notice period ends on the same day of the month as it began, or on the last day of a shorter
  month.
- The notice charge counts days from the project's start, and not from the day of notice.
- The obligation at notice includes what the member took on from earlier withdrawals, and is worked
  out afresh in each settlement. It moves with what earlier leavers owe, as when one is refunded,
  misses a delivery or delivers late, even after the member has left. Its cap still holds.
- A member takes none of the gap from a notice that's given on or after the day of its own.
- A gap is spread by the original shares, so a member whose share is 0 takes none.
- One cap covers all the withdrawals together.
- In working out arrears at notice, a piece counts once, however often the member had held it.
- A payment after notice goes to the arrears even if there's a refund on the same day.

### Balances and requests
- What a member pays and builds beyond its obligation is a surplus that the project owes it. A
  surplus may rest on promised equipment, and the coordinator decides when to repay it. If the
  promise then lapses, the repayment still counts as a refund like any other.
- All of a departing member's payments count toward its balance. If it overpays, or pays its final
  bill and then delivers late, what's beyond its obligation is a surplus.
- A request is rounded down, and the last call collects the rest.
- A remaining member's request is at the next call, and it has none if it has paid that already.
- A departing member is only asked at a call that's on or after the settlement day. Its final bill
  is for its whole balance. That's due on its last day, or on the settlement day once that day or
  the project's last call is past.
