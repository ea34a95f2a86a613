# Notes

## Open questions for the owner
- **May a waiver cover going beyond a tolerance?** We assume so, but the set is then marked `waived`, and never `clean`. The limit stays where it was for every later set.
- **Do sets that haven't gone to the bank use up the credit?** We assume so, or two clerks could each be told that their set is clean. A set is counted after every presented set, and after the open sets that were entered before it.
- **Should UCP 600's own allowances apply,** such as 5% on bulk quantities, or an expiry that moves past a bank holiday? We assume not, which errs toward a discrepancy. Only the tolerances and dates that a clerk entered count.
- **Can a shipment have several invoices, packing lists or transport documents?** We assume one of each. Certificates and insurance documents aren't entered or checked.

## Rules that must always hold
1. An amendment has no effect until the exporter accepts all of it.
2. A set of documents is never marked clean if it takes cumulative quantity or value beyond the entered tolerance.
3. A buyer's waiver covers only the discrepancy and shipment it names.
4. Every discrepancy is listed, and a set that has one is never marked clean.
5. What went to the bank stays on record as it was checked.
6. We're never told that we can ship more than the credit has left, and the next deadline never skips an earlier one.
7. Only the forwarder's own clerks can see or change a credit.
