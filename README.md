# Detector partnership shares

Institutes that build a particle detector together pay their shares partly in cash, and partly in
equipment that's credited at agreed values. When one of them withdraws, or a piece of equipment
passes to another builder, the shares have to be settled again. This Stet library, and the small
command that drives it, do that for the collaboration's resource coordinator.

The coordinator keeps an *agreement*, which holds the collaboration's terms and what has happened
so far. From that and a date, the program works out a *settlement*. It says what each member now
owes, what to ask of it next, and how much of the budget is left unfunded.

## Run the command
[examples/detector.json](examples/detector.json) is an agreement among four institutes. Coimbra has
given notice, and has handed its half-built Magnet to Bologna. Run these in this folder to settle
it.

```sh
stet build src/shares/main.stet -o tmp/shares
tmp/shares examples/detector.json --on 2027-01-06
```

```text
Settlement on 2027-01-06, in francs

Obligations       Share      Cap      Change     Revised
Aarhus        3,700,000  555,000    +555,000   4,255,000
Bologna       2,500,000  250,000    +250,000   2,750,000
Coimbra       2,300,000  230,000  -1,070,000   1,230,000
Zürich        1,500,000  200,000    +200,000   1,700,000
Unfunded gap                                      65,000
Budget                                        10,000,000

Departures    Last day  Owed at notice  Notice charge  Arrears
Coimbra     2027-06-30       2,300,000      1,147,480        0

Equipment  Milestone  Credit                  Value
Tracker    sensors    delivered by Aarhus   600,000
Tracker    assembly   promised by Aarhus    900,000
Magnet     design     delivered by Coimbra  180,000
Magnet     coil       delivered by Coimbra  420,000
Magnet     cryostat   assessed for Coimbra  240,000
Magnet     cryostat   promised by Bologna   360,000

Restart fees  From     To             Date  Agreed  Amount
Magnet        Coimbra  Bologna  2026-11-01  50,000  50,000

Balances  Delivered  Assessed  Promised     Fees     Paid  Cash owed  Surplus
Aarhus      600,000         0   900,000        0  880,000  1,875,000        0
Bologna           0         0   360,000   50,000  500,000  1,840,000        0
Coimbra     600,000   240,000         0  -50,000  440,000          0        0
Zürich            0         0         0        0  600,000  1,100,000        0

Next requests         Due     Amount
Aarhus         2027-03-31    910,750
Bologna        2027-03-31  1,021,000
Zürich         2027-03-31    505,000
```

Here is how to read the tables.
- **Obligations.** The sharing formula gives each member a *share* of the budget, and its
  *obligation* is the revised amount. Coimbra's has fallen, and the others have each taken as much
  of the gap as their *cap* allows. That leaves 65,000 francs unfunded.
- **Departures.** A member that gives notice stays until its *last day*, and is charged for the
  project's time up to then. Coimbra's obligation is above that charge, since it has already put in
  1,230,000 francs, and those stay in. *Arrears* are cash that was overdue when it gave notice.
- **Equipment.** A piece is valued by its *milestones*, and each row is a *part* of one. A finished
  milestone is credited as *delivered*. For one that isn't, an *assessment* can say how much is
  done, and that work is credited as *assessed*. The *rest* is *promised* by the present builder,
  and counts as credit too.
- **Restart fees.** At a *handover* from one builder to another, the two may agree on a *restart
  fee* for shipping the piece, retooling and learning its design. Here it moves 50,000 francs of
  credit from Coimbra to Bologna.
- **Balances.** A member owes in cash whatever its credit and payments leave of its obligation. If
  they come to more, it has a *surplus*, which the project owes back.
- **Next requests.** Cash is collected in installments, on days that are known as *calls*. A
  member's *request* is what to ask of it next.

Two more tables, Missing assessments and Overdue milestones, appear when they have something to
list.

With `--json` the command prints the settlement as JSON, as in
[examples/settlement.json](examples/settlement.json). Without a file name, it reads standard input.
It exits with 1 for a mistake in the agreement, 2 for a wrong option or an unreadable file, and 3 if
output was lost.

## Use the library
Run these to start a project that uses the library, with this folder's path as DIR.

```sh
stet new caller tool empty
cd caller
stet add DIR detector/shares
cp DIR/examples/detector.json src/
```

Then put this in src/main.stet.

```stet
import detector/shares { Agreement }
import json
import time { Date }

const detector: Str = embed "detector.json"

fn main() {
  agreement = json.decode_strict<Agreement>(detector)
  on = Date.of(2027, 1, 6) else panic("that's a date")
  settled = shares.settle(agreement, on)
  for account in settled.accounts {
    Console.print("{account.member} owes {account.cash_owed.with_commas()} francs in cash.")
  }
}
```

`stet run` prints this.

```text
Aarhus owes 1,875,000 francs in cash.
Bologna owes 1,840,000 francs in cash.
Coimbra owes 0 francs in cash.
Zürich owes 1,100,000 francs in cash.
```

`settle` returns a `Settlement`, which has the same fields as the JSON, or fails with a `Problem`.
You can also build an `Agreement` in code, from the types that [shares.stet](shares.stet) lists.
[examples/what_if.stet](examples/what_if.stet) changes one to see what each withdrawal would cost.

## Write an agreement
The example has every field. Amounts are whole francs, and percentages and measures may have two
decimal places.

| Field | Holds |
|-|-|
| `budget` | The project's whole cost, equipment included |
| `start`, `end`, `notice_months` | Its first and last days, and the length of a notice period |
| `formula` | Terms that add up to 100 `percent`, each divided `by` a measure or in equal parts |
| `calls` | The days on which cash is `due`, adding up to 100 `percent` |
| `members` | Each one's `name` and `cap`, in francs or percent of its share, and any `measures`, `notice_given` and `payments`. A negative payment is a refund |
| `equipment` | Each pledged piece's `name`, `value`, first `builder`, `milestones` that add up to 100 `percent`, and any `reassignments` |
| A milestone | Its `name`, its `percent` of the piece, the day it's `due`, any day it was `delivered`, and any `assessments` |
| An assessment | A `date`, and the `percent` of the milestone that stood complete at the end of that day. They may be in any order, but two on one day are refused, and so is one after the day of delivery |
| A reassignment | The `date` at whose end the piece passes `to` a builder, and any `restart_fee` |

Add to the file as things happen. A notice, delivery, assessment, reassignment or payment that's
dated after the day you settle doesn't count yet, though a mistake anywhere in the file is still
refused. The one exception is a reassignment to a member that will have left by then, which is only
refused from its own date on.

## Advice for the coordinator
**Check names, dates and payments with care,** since a typing mistake may not be refused. Names are
compared exactly, so "Magnet" and "magnet" are two pieces that each earn credit, and so are two
Unicode spellings of one name. Dates are taken as written, so a notice that's dated years before the
project costs nothing, and a payment that's dated years ahead isn't counted until then. A payment
that's entered twice counts twice.

**If a payment bounced, take it out of the agreement.** Don't enter it as a refund, since a refund
can lower a departing member's obligation.

**Date a handover's assessment on the day of the handover,** since a rise that's dated later goes to
the new builder. The settlement lists the assessments that are missing for a handover or for a
departed builder's work, under Missing assessments, or as `unassessed` in JSON and in the library.

**Watch for overdue milestones, since a promise counts as credit even when it's late.** From the day
after a milestone is due, and for as long as its rest is promised, the settlement lists it under
Overdue milestones, or as `overdue`. An entry has the present builder, and the francs still
promised.

**To see who hasn't paid a call, settle on that call's own day.** Whoever still has a request that's
due on that day is short by that much. From the next day, it's added to the member's next request.

## How it's settled
These are the main rules. [NOTES.md](NOTES.md) has the ones that must always hold, and the finer
points.

### Credit for equipment
A rise in a milestone's assessed value is credited to whoever held the piece during that day, and a
fall comes off the most recent work first, whoever did it. The rest of the milestone is promised by
the present builder, or needs a new one if that builder leaves first. On delivery, other builders
keep their assessed credit, and whoever held the piece during that day gets all the rest as
delivered. On the day of a handover, it's the old builder that holds the piece.

### Restart fees
From a handover's date, the new builder is credited with its fee, out of the old builder's credit
for that piece. Fees move in date order. They count like delivered credit, and don't lapse when the
new builder leaves or passes the piece on. A member's `fees` are what it got less what it gave.

A fee moves no more than the old builder's credit for the piece at the handover. So it may be less
than was agreed, and is nothing if no work was delivered or assessed, and no earlier fee received.
It shrinks if a later assessment takes that credit away, and never grows back. The shortfall is
never owed. Each piece lists its fees so far, with what was `agreed` and the `francs` that moved,
even if nothing did. A reassignment to the same builder moves nothing, and isn't listed.

### Arrears
A member's *net cash* is its payments less its refunds. A departing member's *arrears at notice* are
what its net cash at the end of the day of its notice fell short of the calls due before that day.
For this, the calls are taken on its original share, less the whole value of every piece that it had
held by then, and are rounded down. If they come to 0 or less, it has no arrears.

Cash that it pays after the day of its notice goes to its arrears first, and only what's beyond them
undoes a refund. So its *unpaid arrears* are its arrears at notice, less those payments so far, and
never less than 0. Refunds don't count in that. The figure in the table Departures, which is
`arrears_at_notice` in JSON and in the library, stays as it was.

**Arrears leave out what a member took on from earlier withdrawals, and cash that replaced a
pledge.** One that was asked for those and didn't pay may still owe less on leaving than one that
paid.

### Withdrawals
A departing member's *notice charge* is the obligation that it had at notice, pro rata by day up to
its last day, and rounded down. It owes that charge, or *what stays in* if that's more, up to its
obligation at notice. What stays in is its credit for equipment, with its net fees and what it still
promises until its last day, plus the lesser of these two amounts:
- its net cash at the end of the day of its notice, with its arrears at notice;
- its net cash on the day that's settled, with its unpaid arrears.

So a refund after notice can lower its obligation as far as the charge. The remaining members take
the gap by their shares, up to their caps, and what they can't take is unfunded. **A cap limits a
member's obligation, and not its cash.** Its cash owed can rise by more, if its pledge lapses or
passes to another builder.

### Requests
A member pays in cash what its equipment doesn't cover, following the calls. A departing member is
asked at the first call before its last day that has something to ask of it. If there's none, it
gets its final bill. After the project's last call, everyone's balance is due at once.

## What's proved
The proofs run from the `Agreement` that `settle` is given to the `Settlement` that it returns
(src/settlement_rules/), and `stet prove` checks them. These hold for every settlement.
- **Shares.** Each is what the formula gives, somewhere between rounding every division down and
  rounding every one up. They add up to the budget.
- **Caps.** No member's obligation rises over its share by more than its cap.
- **The budget.** Obligations plus the unfunded gap equal the budget. A gap is left unfunded only if
  every remaining member with a share is at its cap.
- **Equipment.** Credit for one piece never totals more than its agreed value, however many builders
  and fees it has. Each milestone is worth its percent, rounded up or down, and is credited as
  "Credit for equipment" says.
- **Assessments.** Until delivery, a milestone's assessed credit adds up to exactly the value of its
  latest assessment that counts. Once a builder has handed a piece over, and until it gets it back,
  the next assessment by date never raises its assessed credit. It lowers that credit only by
  valuing the work below what it was at the handover (src/assessments.stet). An assessment that's
  entered late, but dated on or before the handover, can raise or lower it.
- **Restart fees.** Each handover so far moves its whole fee, or all that the old builder had for
  the piece by then if that's less (src/restart_rules.stet). That's its work that still stands, and
  its net fees from earlier handovers. No other fee moves, and none takes a builder's credit for the
  piece below 0. A piece lists just those handovers whose fee is above 0, in date order and with
  what was agreed. A member's `fees` are what those lists give it, less what they take. Until
  someone gives notice, every obligation is the member's share, whatever the fees.
- **Missing assessments and overdue milestones.** Every one is listed, and no other. An overdue one
  has the right builder, due day and promised francs. If two milestones of a piece would have the
  same entry, only one entry for the two is proved.
- **Withdrawals.** A departing member's charge, its arrears and what it owes are exactly as they're
  described above. If its obligation is above its charge, it owes no more cash than its unpaid
  arrears.
- **Gaps.** What departing members leave unpaid is divided by share, within the caps, among the
  members that hadn't yet given notice. So the first to give notice is charged on its share alone.
  For each earlier notice, the proof lets one member's part be off by a franc or two for every
  member of the collaboration (src/fairness.stet).
- **Cash.** Cash owed and surplus are exactly the difference between a member's obligation and its
  payments and credit. Each request has the amount and date that the calls and its last day give it,
  and never takes its payments and credit past its obligation. While a member's obligation, credit,
  payments and last day stay the same, a later settlement never brings its request forward.

It's also proved that `settle` never loops forever, and refuses every agreement that isn't valid on
the day that's settled (src/validation_rules.stet). It refuses no valid one, unless a cap's percent
of the whole budget won't fit in 64 bits.

## What's only tested
`stet test --scripts` runs the tests. Many use generated agreements of five members and three
pieces.

Every field of their settlements is compared with a slow model (src/model.tests). That checks what
the proofs leave open: the exact francs of each gap, who gets each odd franc, and which of a
builder's work came before a handover if it held the piece more than once. It also checks that
assessed credit, missing assessments and overdue milestones are listed in order, with no repeats.

These rules compare two settlements, and are tested on the same agreements (src/harm/).
- Leaving never gives a member a higher obligation than staying would. Nor is its obligation ever
  higher than if no cash had moved since the day of its notice.
- With no earlier notice and no handover, skipping calls before notice changes nobody's obligation.
  Had a departing member paid its arrears on the day of its notice, in place of what it has paid
  toward them since, every obligation would be the same. A member that paid each request before its
  notice has no arrears.
- Paying a request or repaying a surplus, in whole or in part, changes nobody's obligation that day.
  Paying a request lowers that member's cash owed by just that much.
- While a builder doesn't hold a piece, its whole credit for it, fees included, never rises from one
  settlement to the next. It falls only when an assessment values a milestone lower than at the
  handover.
- Assessing a piece that's never reassigned, and whose builder hasn't given notice, changes nobody's
  obligation, cash owed, surplus or request.
- Fees don't change how any milestone is credited.
- Nothing that's dated after a day changes that day's settlement.

Arithmetic is checked for overflow at run time, so it would stop the program and not give a wrong
amount. That a valid agreement never overflows or panics is only tested, with extreme values.

Generated agreements also test that the tables have each member's figures, each fee and each overdue
milestone, as they were settled. Examples alone test which problem a refusal names, reading an
agreement, the tables of equipment and missing assessments, the JSON and the exit codes.
test/large.py runs the built program on 2,000 members and 10,000 pieces, and test/package.sh uses
the library from another project.
