# Notes

## Open questions
None.

## Rules that must always hold
1. Credit for one piece of equipment never totals more than its agreed value, however many builders
   it has.
2. No member's increase exceeds its cap.
3. Obligations plus the unfunded gap equal the project budget, in whole francs.
4. No gap is left unfunded while a remaining member with a share could still take some of it.
5. A departing member pays for its notice period, and its obligation is never higher for having
   left. More of that obligation may be due in cash, if its pledge lapses.
6. Nobody is asked for cash that it has already paid, or that its equipment covers.
7. A departing member's obligation is never higher than it would be if it had paid nothing, and been
   refunded nothing, since the day of its notice.
8. Repaying a member's surplus changes nobody's obligation.
9. While a member's obligation, credit and payments stay the same, and it gives no new notice, a
   later settlement never brings its request forward.

## Other rules
- A notice period costs the obligation that the member had when it gave notice, pro rata for the
  days from the project's start to the end of its notice. That includes what it took on from earlier
  withdrawals.
- A departing member owes that charge, or what stays in if that's more, up to its obligation at
  notice. What stays in is its credit for equipment, plus its cash, net of refunds, at the end of
  the day of its notice, or on the settlement day if that's less. So a refund after notice can lower
  its obligation as far as the charge, and a later payment can only undo that.
- All of a departing member's payments count toward its balance. If it overpays, or pays its final
  bill and then delivers late, what's beyond its obligation is a surplus.
- The obligation at notice is worked out afresh in each settlement. It moves with what earlier
  leavers owe, as when one is refunded, misses a delivery or delivers late, even after the member
  has left. Its cap still holds.
- Half-finished equipment is worth the milestones that were delivered, and nothing for work on one
  that wasn't. To credit such work, split the milestone in two.
- A cap limits the rise in a member's obligation over its original share, for all withdrawals
  together. It doesn't limit the cash that replaces a pledge the member hands over.
- What a member pays and builds beyond its obligation is a surplus that the project owes it. A
  surplus may rest on promised equipment, and the coordinator decides when to repay it. If the
  promise then lapses, the repayment still counts as a refund like any other.
- Names are compared exactly, and dates are taken as written.
- Where a division leaves odd francs, they go to those who lost most in rounding, and in a tie to
  whichever member, term or milestone is listed first.
- A milestone that's delivered on the day of a reassignment is credited to the old builder.
- A gap is spread in proportion to the original shares, so a member whose share is 0 takes none.
- A member takes none of the gap from a notice that's given on or after the day of its own.
- A notice period ends on the same day of the month as it began, or on the last day of a shorter
  month.
- A departing builder's promise counts only for milestones that are due by its last day, and only
  until that day. It counts until then even if it's overdue, and what it covered of the charge then
  falls due in cash at once. The builder is still credited for what it delivers later, unless the
  piece has passed on.
- A piece can't be reassigned to a member that has left, or twice on one day.
- A cap in percent and a notice charge are rounded down to a whole franc.
- Amounts are 64-bit. An agreement is refused if a cap, or the budget and all payments together,
  won't fit.
- A request is rounded down, and the last call collects the rest. Arrears are added to the next
  call. After the last call, or a member's last day, its balance is due on the settlement day.
- A remaining member's request is at the next call, and it has none if it has paid that already.
- A departing member's request is at the first call that has something to ask of it, among those on
  or after the settlement day and before its last day. Only if there's no such call does it get its
  final bill, for its whole balance. That's due on its last day, or on the settlement day once that
  day or the project's last call is past.
