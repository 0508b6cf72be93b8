# Reviews

## 2027-01-07, of commit b4a8e05
**No bug found.**

### What was tried
- 5,000 random agreements, each settled on about 12 days by the built command, and compared field by
  field with a separate model of NOTES.md's rules. They had up to seven reassignments of a piece,
  pieces that came back, falling assessments, refunds, many events on one day, milestones that share
  a name, and amounts up to 10^17. All agreed, and no past builder's credit rose or went below 0.
- Odd input: fractions, exponents and 64-bit limits, impossible dates, repeated and misspelt fields,
  a file that's empty, cut short, doubled, linked or not UTF-8, the program's own output, a full
  disk, and names with control or wide characters. Each was settled rightly or refused.
- The library from another project, with the example's fee at 0, at 50,000, at all of the old
  builder's credit and at a franc more. Each settlement also read back from its JSON.
- Size: 8,000 members with 4,000 notice days, a piece with 20,000 fees and assessments, and one with
  10,000 milestones each took under a second. test/large.py passes with 16,000 members.

### For the owner to decide
These follow README.md and NOTES.md, but could cost a member money. Each starts from this agreement,
with dates in 2025. The budget is 600, the project runs all year, notice is 1 month, and there's one
call, on 12-31. A, B and C have equal parts and caps of 100 percent. A pledges the Coil, worth 150,
with one milestone that's due on 10-31. It's assessed at 40 percent on 03-01, and passes to B that
day with a fee of 20.

1. **Nothing says that a fee fell short.** With a fee of 100, the tables and the JSON show 60, and
   never the 100 that was agreed. If A later gets the Coil back and delivers it, the other 40 is
   still not paid. If the assessment is dated 03-02, the fee isn't listed at all, and B gets A's 60,
   though that assessment is then listed as missing. Should a short fee be shown, or stay owed?
2. **One low assessment removes a fee for good.** Add 0 percent on 04-01 and 40 on 04-02. The work
   is back where it was, but A's 60 is now B's and the fee is gone, with no warning. A's cash owed
   goes from 160 to 200.
3. **A fee moves even if there's nothing to restart.** If A delivered the whole Coil on 02-01, with
   no assessment, B still gets the 20. So it does if 03-01 is its own last day, and the Coil needs
   another builder at once. Should either be refused?
4. **A member's bill can change long after it has left.** Say A gives notice on 01-01, the
   assessment is on 02-01, and the Coil passes on 09-01 with a fee of 50. A owes nothing on 08-31,
   and is asked for 7 at once on 09-01, seven months after its last day. Or say the Coil is never
   assessed or reassigned, A gives notice on 01-31, and B on 04-26. B's final bill is 113 on 05-26,
   and becomes 90 when A delivers on 09-01.
5. **A typing mistake can move money with no warning.** A second piece named "Coil ", with a space,
   earns credit and moves its fee again. With no equipment, a notice that's dated 2015 takes A's
   obligation to 0, a payment that's dated 2052 isn't counted, and one that's entered twice counts
   twice. Should any of these be refused or flagged?
6. **A cap doesn't limit cash.** With a cap of 0 and no assessment, handing the Coil over takes A's
   cash owed from 50 to 200.
7. **A surplus can rest on a promise.** Say the Coil is worth 300, and is never assessed or
   reassigned. A can be repaid a surplus of 100 before it has built anything. If it then gives
   notice on 04-26, the project has to collect 180 from it.
