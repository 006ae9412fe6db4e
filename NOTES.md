# Notes

## Open questions about the spec
- **Can a provision move once its bill is frozen?** A move would change a frozen number, so it's
  refused. The drafter repeals the provision and inserts a new one.
- **Is an in-between number frozen as well?** It is, from the moment that it's given, since someone
  may already have quoted it. So an insertion that was a mistake leaves a repealed number behind.
- **Who may freeze a bill?** Any drafter. It can't be undone, so the office may want to keep it for
  the administrator.
- **Do bills have Parts, with sections numbered straight through them?** The spec doesn't mention
  them. Here each level's numbers start again under each parent.

## Rules that must always hold
1. A frozen number never changes, and is never given to another provision.
2. An inserted number sorts strictly between its neighbors.
3. A rendered range covers exactly the provisions cited.
4. A provision whose English and French cite different targets is flagged, and no other is.
5. A citation, however it's shortened, leads its reader to the provisions that the drafter meant,
   and those are still in the bill.
6. Only the office's people see or change a bill, and only its administrator changes a scheme.
