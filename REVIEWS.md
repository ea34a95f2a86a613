# Reviews

## 2027-01-07, at 7c22dc8
One bug was found. All of the cases here were seen in the built service, on Postgres.

Unless a case says otherwise, the credit is for USD 200,000 and 50 MT of PEP, "Black pepper", at 4,000, both give or take 5%. Partial shipments are allowed. A set is for 15 MT and 60,000, was shipped five days ago, and meets the credit.

### Bug: a waiver of free samples covers other goods, at any price
**Input**
1. On a credit that requires no packing list, enter a set whose invoice has a second line: `{"goods": "X", "description": "Free samples", "quantity": 1, "unit": "BOX", "unit_price": 0, "amount": 0}`.
2. Waive its one discrepancy, an `unknown_goods`. The set is `waived`.
3. Enter the invoice again with that line as "Grinding machine", a `unit_price` and an `amount` of 100,000, and a total of 160,000.
4. Send `POST /shipments/:id/present` with `{}`.

**The right answer:** the set is `discrepant` after step 3, and step 4 gets 409 `discrepant`. By SPEC.md, a waiver covers only the discrepancy that it names. The buyer accepted a box of free samples, and not a machine for 100,000. The code X is only the clerks' label, which the buyer never sees. On a line of the credit's own goods, a change of words or of the credit's price does need a waiver of its own.

**What it did:** the set stayed `waived`, by the same waiver, and its discrepancy still read just `1.000 BOX of X`. It was presented with no `despite`, and the balance showed 160,000 presented. The same happens if only the description changes, or only the price.

### For the owner to decide
These could hurt a user, but an owner could have wanted them. The first five aren't in NOTES.md.

1. **Should a waiver of a policy's currency end when the invoice grows?** A policy for EUR 60,000 was waived on an invoice for 60,000. Entered again for 50 MT and 200,000, with the same policy, the set was still `waived`, and was presented. Nothing says that the cover is now far too little.
2. **Should a waiver end when the credit's buyer changes?** A claused bill of lading was waived. Then the `applicant` was changed, once by a correction and once by an amendment, and the invoice was made out to the new buyer. Both times the set was still `waived`, and was presented. After a move, it would have needed a new waiver.
3. **When is a set due if its transport document isn't entered yet?** The one window closed 20 days ago, so goods that left in time have to be presented by tomorrow. `next` said to present by the expiry, in 60 days, and nothing was overdue. It became tomorrow once the bill of lading was entered.
4. **Should certificates be compared with one another?** Two were required, with no origin in the credit. One said Vietnam and the other Indonesia, and the set was `clean`.
5. **Should an open set make up an earlier instalment?** The first instalment's only set was open, and too late to present. The second instalment's set was presented `clean` on the strength of it. Once the first was moved away, the balance said `instalment_missed`.
6. **Should a line be presentable under the code of the credit's other goods?** The credit was for 400,000, with 50 MT of WP, "White pepper", as well. 50 MT of "Black pepper" coded WP went with `despite`, and counted as white. Another 50 MT of black was then `clean`, which makes 100 against a limit of 52.5. A code that the credit lacks would have been refused.
7. **Should a correction be possible once a set has been to the bank?** After its one set came back and was moved, a credit's number and currency were changed. The old presentation is now listed under a credit that it never went under.
8. **Should an invoice's number match apart from all spacing?** `I 123` and `I123` are different numbers, and so are two that differ by a pasted zero-width space. So a second set with the same papers, typed that way, was `clean`.

The gaps that README.md and NOTES.md already name behave as they say, and the owner has settled most of them:
- 50 MT under a wrong code and other wording, or in a set that's all in KG, counts for no pepper. With enough value left, another 50 MT was `clean`.
- The same invoice and bill of lading were presented `clean` under each of two credits.
- A set with no transport document holds no room in an instalment, and one with no invoice uses up no value. So the balance offered the same room again.
- A late set that has never been presented can be backdated, and goes on record as `clean`.

### What was tried, and held
- README.md's example, and about 8,000 requests that put odd text, dates and numbers into the fields of credits, amendments and documents, and into paths and queries. None got a 5xx, and no figure or text was saved as another.
- The largest amounts, quantities and tolerances, amendments accepted out of order, and certificates' codes with slashes.
- A stranger, a revoked clerk, a clerk on an admin's routes, and a move repeated under its `Idempotency-Key`, before and after a restart.
- 120 races, of moves against moves, presentations and documents. No document was lost, no set counted twice, and no presented total passed its limit.
- An upgrade from the build before moves, with waivers of a policy's currency on open and presented sets. None came to cover another amount.
- slow/largest.py, where the slowest reply was a page of shipments, at 4.6 s. With 8 MB of 300-character accented units, such a page took 11 s.
