# Detector partnership shares

A Stet library, with a small command, that resettles a physics collaboration's cost sharing when an
institute withdraws or equipment passes to another builder. From an agreement and a date, it works
out revised obligations, credit for equipment, restart fees, the next cash requests, any unfunded
gap, the assessments that are still needed and the milestones that are overdue.

    stet build src/shares/main.stet -o tmp/shares
    tmp/shares examples/detector.json --on 2027-01-06
    tmp/shares --on 2027-01-06 --json < examples/detector.json

The first prints the tables in [examples/detector.txt](examples/detector.txt), and the second
[examples/settlement.json](examples/settlement.json). The command exits with 1 for a mistake in the
agreement, 2 for a wrong option or an unreadable file, and 3 if output was lost.

To use the library in your own Stet project, run `stet add DIR detector/shares` there, with this
folder as DIR, and write `import detector/shares`. Then build an `Agreement` and call
`shares.settle(agreement, on)`, which returns a `Settlement` or fails with a `Problem`.
[shares.stet](shares.stet) lists the types, and [examples/what_if.stet](examples/what_if.stet) is a
whole program.

## The agreement
[examples/detector.json](examples/detector.json) has every field. Amounts are whole francs, and
percentages and measures may have two decimal places. Add to the file as things happen. A notice,
delivery, assessment, reassignment or payment that's dated after `--on` doesn't count yet, though a
mistake anywhere in the file is still refused. The one exception is a reassignment to a member that
will have left by then, which is only refused from its own date on.

Check names and dates with care, since a typing mistake in one may not be refused:
- **Names are compared exactly.** "Magnet" and "magnet" are two pieces that each earn credit, and so
  are two Unicode spellings of one name.
- **Dates are taken as written.** A notice that's dated years before the project costs nothing, and
  a payment that's dated years ahead isn't counted until then.

| Field | Holds |
|-|-|
| `budget` | The project's whole cost, equipment included |
| `start`, `end`, `notice_months` | Its first and last days, and the length of a notice period |
| `formula` | Terms that add up to 100 `percent`, each divided `by` a measure or in equal parts |
| `calls` | The days on which cash is `due`, adding up to 100 `percent` |
| `members` | Each one's `name` and `cap`, in francs or percent of its share, and any `measures`, `notice_given` and `payments`. A negative payment is a refund |
| `equipment` | Each pledged piece's `name`, `value`, first `builder`, `milestones` that add up to 100 `percent`, and any `reassignments` |

**If a payment bounced, take it out of the agreement.** Don't enter it as a refund, since a refund
can lower a departing member's obligation.

A milestone may have `assessments`, in any order. Each has a `date`, and the `percent` of that
milestone that stood complete at the end of that day. Two on one day are refused, and so is one after
the day of delivery.

**Date a handover's assessment on the day of the handover,** since a rise that's dated later goes to
the new builder. The settlement lists the assessments that are missing for a handover or for a
departed builder's work, under Missing assessments, or as `unassessed` in JSON and in the library.

**A promise counts as credit even when it's late.** From the day after a milestone is `due`, and for
as long as its rest is promised, the settlement lists it under Overdue milestones, or as `overdue`
in JSON and in the library. An entry has the present builder, and the francs still promised.

A reassignment may have a `restart_fee`, in whole francs, for shipping the piece, retooling and
learning its design. From the reassignment's date, the new builder is credited with the fee, out of
the old builder's credit for that piece. The milestones' parts stay as they are. Each member's
`fees` are what it got less what it gave, and each piece lists the `fees` of its handovers so far,
which the tables show under Restart fees. An entry has what was `agreed` and the `francs` that
moved, even if nothing did. A reassignment to the same builder moves nothing, and isn't listed.

**A fee moves no more than the old builder's credit for the piece at the handover.** So it may be
less than was agreed, and is nothing if no work was delivered or assessed, and no earlier fee
received. It shrinks if a later assessment takes that credit away, and never grows back. The rest
is never owed.

## How it's settled
1. The formula gives each member a share of the budget.
2. A rise in a milestone's assessed value is credited to whoever held the piece during that day, and
   a fall comes off the most recent work first. The rest of the milestone is promised by the present
   builder, or needs a new one if that builder leaves first. On delivery, other builders keep their
   assessed credit, and whoever held the piece during that day gets all the rest as delivered.
   Restart fees then move credit between the piece's builders, in date order. They count like
   delivered credit, and don't lapse when the new builder leaves or passes the piece on.
3. A departing member owes its obligation pro rata to the end of its notice, or what stays in if
   that's more. That's its deliveries, assessed work and net fees, what it still promises until its
   last day, and the lesser of these: its net cash at the end of the day of its notice plus its
   arrears at notice, and its net cash now plus its unpaid arrears.
   The remaining members take the gap by their shares, up to their caps.
4. A member pays in cash what its equipment doesn't cover, following the calls. A departing member
   is asked at the first call before its last day that has something to ask of it. If there's none,
   it gets its final bill. After the project's last call, everyone's balance is due at once.

**To see who hasn't paid a call, settle on that call's own day.** Whoever still has a request that's
due on that day is short by that much. From the next day, it's added to the member's next request.

**Arrears at notice** are what a departing member's net cash, at the end of the day of its notice,
fell short of the calls that were due before that day. They're in the table Departures, and are
`arrears_at_notice` in JSON and in the library. For this, the calls are taken on its original share,
less the whole value of every piece that it had held by then, and are rounded down. If they come to
0 or less, it has no arrears. **Arrears leave out what it took on from earlier withdrawals, and cash
that replaced a pledge.** A member that was asked for those and didn't pay may still owe less on
leaving than one that paid.

**Cash that a departing member pays after the day of its notice goes to its arrears first.** Only
what's beyond them undoes a refund. Its unpaid arrears are its arrears at notice, less those
payments so far, and never less than 0. Refunds don't count in that, and `arrears_at_notice` stays
as it was.

[NOTES.md](NOTES.md) has the detailed rules.

## What's proved
The proofs run from the `Agreement` that `settle` is given to the `Settlement` that it returns
(src/settlement_rules/). For every settlement:
- **Shares.** Each is what the formula gives, somewhere between rounding every division down and
  rounding every one up. They add up to the budget.
- **Equipment.** Credit for one piece never totals more than its agreed value, however many builders
  and fees it has. Each milestone is worth its percent, rounded up or down, and is credited as in
  step 2.
- **Restart fees.** Each handover so far moves its whole fee, or all that the old builder had for
  the piece by then if that's less (src/restart_rules.stet). That's its work that still stands, and
  its net fees from earlier handovers. If a builder holds a piece more than once, which of its work
  came before a handover is only tested. No other fee moves, and none takes a builder's credit for
  the piece below 0. A piece lists just those handovers whose fee is above 0, in date order and with
  what was agreed. A member's `fees` are what those lists give it, less what they take. Until
  someone gives notice, every obligation is the member's share, whatever the fees.
- **Assessments.** Until delivery, a milestone's assessed parts add up to exactly the value of its
  latest assessment that counts. Once a builder has handed a piece over, and until it gets it back,
  the next assessment by date never raises its assessed credit. It lowers that credit only by
  valuing the work below what it was at the handover (src/assessments.stet). An assessment that's
  entered late, but dated on or before the handover, can raise or lower it.
- **Missing assessments.** Every one is listed, and no other. If two milestones of a piece share a
  name and lack the same assessment, only one entry for the two is proved.
- **Overdue milestones.** Every one is listed, with its builder, due day and promised francs, and no
  other. If two milestones of a piece would have the same entry, only one for the two is proved.
- **Caps.** No member's obligation rises over its share by more than its cap. The part that's due in
  cash can rise by more, if the member's pledge lapses or passes to another builder.
- **The budget.** Obligations plus the unfunded gap equal the budget. A gap is left unfunded only if
  every remaining member with a share is at its cap.
- **Gaps.** What leavers leave unpaid is divided by share, within the caps, among the members that
  hadn't yet given notice. So the first to give notice is charged on its share alone. The exact
  francs are only tested: for each earlier notice, the proof lets one member's part be off by a
  franc or two for every member of the collaboration (src/fairness.stet).
- **Notice.** The charge is the obligation at notice, pro rata by day and rounded down. A departing
  member owes exactly that, or what stays in (step 3) if that's more, up to its obligation at
  notice. Its arrears at notice and its unpaid arrears are exactly as they're described above. If
  its obligation is above its charge, it owes no more cash than its unpaid arrears.
- **Cash.** Cash owed and surplus are exactly the difference between a member's obligation and its
  payments and credit. Each request has the amount and date that the calls and its last day give it,
  and never takes its payments and credit past its obligation. While a member's obligation, credit,
  payments and last day stay the same, a later settlement never brings its request forward.

`settle` never loops forever, and refuses every agreement that isn't valid on the day that's settled
(src/validation_rules.stet). It refuses no valid one, unless a cap's percent of the whole budget
won't fit in 64 bits.

## What's only checked or tested
Arithmetic is checked for overflow at run time, so it would stop the program and not give a wrong
amount. That a valid agreement never overflows or panics is only tested, with extreme values.

These are tested on generated agreements of five members and three pieces:
- Who gets each odd franc, and that assessed parts, missing assessments and overdue milestones are
  in order, with no repeats. Every field of the settlement is compared with a slow model
  (src/model.tests).
- Other rules that compare two settlements (src/harm/). Leaving never gives a member a
  higher obligation than staying would. Its obligation is never higher than if no cash had moved
  since the day of its notice. Repaying a surplus changes nobody's obligation that day. Nor does
  paying a request, or part of it, which lowers that member's cash owed by just that much. Later
  events don't count yet. While a builder doesn't hold a piece, its whole credit for it, fees
  included, never rises from one settlement to the next, and falls only as above. Assessing a piece
  that's never reassigned, and whose builder hasn't given notice, changes nobody's obligation, cash
  owed, surplus or request. Fees change no milestone's parts.
- The rules for arrears that compare two settlements (src/harm/). With no earlier notice and no
  handover, skipping calls before notice changes nobody's obligation. Had a leaver paid its arrears
  on the day of its notice, in place of what it has paid toward them since, every obligation would
  be the same. A member that paid each request before its notice has no arrears.
- That the tables have each member's figures, each fee and each overdue milestone, as they were
  settled.

Examples alone test which problem a refusal names, reading an agreement, the tables of equipment and
missing assessments, the JSON and the exit codes. test/large.py runs the built program on 2,000
members and 10,000 pieces, and test/package.sh uses the library from another project.
