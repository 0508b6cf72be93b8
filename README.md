# Detector partnership shares

A Stet library, with a small command, that resettles a physics collaboration's cost sharing when an
institute withdraws or equipment passes to another builder. From an agreement and a date, it works
out revised obligations, credit for equipment, the next cash requests and any unfunded gap.

    stet build
    tmp/main examples/detector.json --on 2027-01-06
    tmp/main --on 2027-01-06 --json < examples/detector.json

The first prints the tables in [examples/detector.txt](examples/detector.txt). The command exits
with 1 for a mistake in the agreement, 2 for a wrong option or an unreadable file, and 3 if output
was lost.

From Stet, build an `Agreement` (src/agreement.stet) and call `settlement.settle(agreement, on)`. It
returns a `Settlement`, or fails with a `validation.Problem`.
[examples/what_if.stet](examples/what_if.stet) is a whole program that does so.

## The agreement
[examples/detector.json](examples/detector.json) has every field. Amounts are whole francs, and
percentages and measures may have two decimal places. Add to the file as things happen. A notice,
delivery, reassignment or payment that's dated after `--on` doesn't count yet.

| Field | Holds |
|-|-|
| `budget` | The project's whole cost, equipment included |
| `start`, `end`, `notice_months` | Its first and last days, and the length of a notice period |
| `formula` | Terms that add up to 100 `percent`, each divided `by` a measure or in equal parts |
| `calls` | The days on which cash is `due`, adding up to 100 `percent` |
| `members` | Each one's `name` and `cap`, in francs or percent of its share, and any `measures`, `notice_given` and `payments`. A negative payment is a refund |
| `equipment` | Each pledged piece's `name`, `value`, first `builder`, `milestones` that add up to 100 `percent`, and any `reassignments` |

## How it's settled
1. The formula gives each member a share of the budget.
2. Each milestone is credited to whoever held the piece when it was delivered. The rest are promised
   by its present builder, or need a new one if that builder leaves first.
3. A departing member owes its obligation pro rata to the end of its notice, or what it has already
   put in if that's more. The remaining members take the gap by their shares, up to their caps.
4. A member pays in cash what its equipment doesn't cover, following the calls.

[NOTES.md](NOTES.md) has the details, and the choices that the owner should confirm.

## What's proved
For every settlement that `settle` returns (src/settlement_rules.stet):
- Credit for one piece never totals more than its agreed value, however many builders it has.
- No member's increase over its share exceeds its cap.
- Obligations plus the unfunded gap equal the budget, and so do the original shares.
- A gap is left unfunded only if every remaining member with a share is at its cap.
- A departing member owes no more than its reported obligation at notice, and at least the part of
  that for the days up to the end of its notice, rounded down. Any other member owes at least its
  share.
- A request never takes a member's payments and credit past its obligation.

The rest is only tested, by examples and against a slow model on generated agreements: that shares
follow the formula, what each milestone is worth and which builder gets it, the exact amount that a
departing member owes, how a gap is divided, and each request's amount and date. Examples alone test
which agreements are refused, and the reading and printing. Arithmetic is checked for overflow at
run time. test/large.py runs the built program on 2,000 members and 10,000 pieces.
