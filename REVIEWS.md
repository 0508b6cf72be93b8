# Reviews

## 2027-01-07, of commit b4a8e05
**No bug found.**

### What was tried
- 5,000 random agreements, each settled on about 12 days by the built command, and compared field by
  field with a separate model of NOTES.md's rules. They had up to seven reassignments of a piece,
  pieces that came back, falling assessments, refunds, many events on one day, milestones that share
  a name, and amounts up to 10^17. All agreed, and no past builder's credit rose or went below 0.
- Odd input: fractions, exponents and 64-bit limits, impossible dates, repeated and misspelt fields,
  a file that's empty, cut short, doubled, linked or not UTF-8, the program's own output, a full
  disk, and names with control or wide characters. Each was settled rightly or refused.
- The library from another project, with the example's fee at 0, at 50,000, at all of the old
  builder's credit and at a franc more. Each settlement also read back from its JSON.
- Size: 8,000 members with 4,000 notice days, a piece with 20,000 fees and assessments, and one with
  10,000 milestones each took under a second. test/large.py passes with 16,000 members.

### For the owner to decide
These follow README.md and NOTES.md, but could cost a member money. Each starts from this agreement,
with dates in 2025. The budget is 600, the project runs all year, notice is 1 month, and there's one
call, on 12-31. A, B and C have equal parts and caps of 100 percent. A pledges the Coil, worth 150,
with one milestone that's due on 10-31. It's assessed at 40 percent on 03-01, and passes to B that
day with a fee of 20.

1. **Nothing says that a fee fell short.** With a fee of 100, the tables and the JSON show 60, and
   never the 100 that was agreed. If A later gets the Coil back and delivers it, the other 40 is
   still not paid. If the assessment is dated 03-02, the fee isn't listed at all, and B gets A's 60,
   though that assessment is then listed as missing. Should a short fee be shown, or stay owed?
2. **One low assessment removes a fee for good.** Add 0 percent on 04-01 and 40 on 04-02. The work
   is back where it was, but A's 60 is now B's and the fee is gone, with no warning. A's cash owed
   goes from 160 to 200.
3. **A fee moves even if there's nothing to restart.** If A delivered the whole Coil on 02-01, with
   no assessment, B still gets the 20. So it does if 03-01 is its own last day, and the Coil needs
   another builder at once. Should either be refused?
4. **A member's bill can change long after it has left.** Say A gives notice on 01-01, the
   assessment is on 02-01, and the Coil passes on 09-01 with a fee of 50. A owes nothing on 08-31,
   and is asked for 7 at once on 09-01, seven months after its last day. Or say the Coil is never
   assessed or reassigned, A gives notice on 01-31, and B on 04-26. B's final bill is 113 on 05-26,
   and becomes 90 when A delivers on 09-01.
5. **A typing mistake can move money with no warning.** A second piece named "Coil ", with a space,
   earns credit and moves its fee again. With no equipment, a notice that's dated 2015 takes A's
   obligation to 0, a payment that's dated 2052 isn't counted, and one that's entered twice counts
   twice. Should any of these be refused or flagged?
6. **A cap doesn't limit cash.** With a cap of 0 and no assessment, handing the Coil over takes A's
   cash owed from 50 to 200.
7. **A surplus can rest on a promise.** Say the Coil is worth 300, and is never assessed or
   reassigned. A can be repaid a surplus of 100 before it has built anything. If it then gives
   notice on 04-26, the project has to collect 180 from it.

## 2027-01-07, second review, of commit 6f59eb9
**No bug found.** The first review compared single settlements with a model. This one looked at how
settlements relate to each other, at the tables, and at other shapes of input.

### What was tried
- 4,000 random agreements of up to 12 members, through the built command. Rules 1, 5, 7, 8, 11, 12,
  13 and 15 of NOTES.md were checked directly, with no model. All held. Deleting later events or
  shuffling the dated lists changed nothing, and reversing the members moved only odd francs. Every
  cell of every table matched the JSON.
- Files as other programs write them: a byte order mark, CR LF, UTF-16, nulls, numbers in quotes,
  `500.000`, dates with times or in other orders, a measure given twice, and a cap of both kinds.
  Also a million nested brackets, and odd options. Each was settled rightly or refused.
- Edges: notice at a month's end, on a leap day and in 9999, a budget of 0, everyone leaving, and a
  budget, measures and fees at the 64-bit limit.
- The library from another project, with each of the example's members giving notice on each of
  1,900 days. Each agreement read back from its JSON, and each settlement added up. The 335 that
  were refused are as many as the days on which Bologna would leave before it gets the Magnet.
- Size: 5,000 members with stepped caps, 5,000 leavers with 10,000 calls, 1,000 terms, 500,000
  payments, 500,000 assessments made or missing, and 100,000 members. Each took under a second.

### For the owner to decide
These follow README.md and NOTES.md, and aren't among the seven above. Each starts from the same
budget, dates and members, with no equipment unless it names the Coil. The Coil is then A's, and is
neither assessed nor reassigned unless the case says so.

8. **Paying on time makes leaving dearer.** Put the one call on 01-31. B pays its 200 then, and A
   pays nothing. Both give notice on 04-26. B's obligation stays at 200. A's falls to 80, though it
   was 200 in arrears the day before, and C's rises to 320. Should calls that were due before a
   notice stay owed?
9. **A promise never expires if its builder stays.** A never builds the Coil, and everyone pays what
   it's asked. On 2030-01-01, four years after the project's end, A still has 150 of credit. Nobody
   owes anything, there's no gap, and nothing says that the Coil is overdue. Should it be flagged?
10. **A leaver can earn full credit for a piece that it never delivers.** A gives notice on 01-01,
    so its last day is 02-01, and it owes 17 in cash. The Coil is assessed at 100 percent on 11-01.
    A is then credited with 150 and owes nothing, while the Coil "needs a builder" for 0 francs.
11. **A missed call stops being due.** With calls of 50 percent on 01-31 and 12-31, A is asked for
    100 on 01-31. If it doesn't pay, then on 02-01 it's asked for 200 by 12-31, and nothing says
    that 100 of that is late.
12. **One notice can get the whole file refused.** The Coil is planned to pass to B on 09-01, and B
    then gives notice on 04-26. No day can be settled, not even 01-01, until the reassignment is
    deleted. A caller that asks what happens if each member leaves, as examples/what_if.stet does,
    has to expect that failure.
13. **A gap can stay unfunded beside an unused cap.** A and B have shares of 300, and C has 0. B's
    cap is 0, and C's is 500 francs. When A gives notice on 04-26, 180 is unfunded and C takes none.
14. **Odd francs add up against whoever is listed first.** Take 200 equal members, a budget of
    100,000,000, a project of ten years and a year's notice. The last 50 give notice 30 days apart,
    from the first day. The first member then owes 609,672, and the 150th owes 609,632.

## The owner's decisions on those cases
The rules have changed for cases 1, 8, 9 and 12, as NOTES.md now gives them. A short fee is shown,
but isn't owed. The other cases stay as they are.
