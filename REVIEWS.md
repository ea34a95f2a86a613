# Reviews
Both bugs below are fixed, and the owner has settled every question. A set that comes back now keeps its place, and one with no transport document is due from the last window's closing day. The rest stays as it was, and README.md says what that leaves clerks to check.

## 2027-01-07, at 7c22dc8
One bug was found. All of the cases here were seen in the built service, on Postgres.

Unless a case says otherwise, the credit is for USD 200,000 and 50 MT of PEP, "Black pepper", at 4,000, both give or take 5%. Partial shipments are allowed. A set is for 15 MT and 60,000, was shipped five days ago, and meets the credit.

### Bug: a waiver of free samples covers other goods, at any price
**Input**
1. On a credit that requires no packing list, enter a set whose invoice has a second line: `{"goods": "X", "description": "Free samples", "quantity": 1, "unit": "BOX", "unit_price": 0, "amount": 0}`.
2. Waive its one discrepancy, an `unknown_goods`. The set is `waived`.
3. Enter the invoice again with that line as "Grinding machine", a `unit_price` and an `amount` of 100,000, and a total of 160,000.
4. Send `POST /shipments/:id/present` with `{}`.

**The right answer:** the set is `discrepant` after step 3, and step 4 gets 409 `discrepant`. By SPEC.md, a waiver covers only the discrepancy that it names. The buyer accepted a box of free samples, and not a machine for 100,000. The code X is only the clerks' label, which the buyer never sees. On a line of the credit's own goods, a change of words or of the credit's price does need a waiver of its own.

**What it did:** the set stayed `waived`, by the same waiver, and its discrepancy still read just `1.000 BOX of X`. It was presented with no `despite`, and the balance showed 160,000 presented. The same happens if only the description changes, or only the price.

### For the owner to decide
These could hurt a user, but an owner could have wanted them. The first five aren't in NOTES.md.

1. **Should a waiver of a policy's currency end when the invoice grows?** A policy for EUR 60,000 was waived on an invoice for 60,000. Entered again for 50 MT and 200,000, with the same policy, the set was still `waived`, and was presented. Nothing says that the cover is now far too little.
2. **Should a waiver end when the credit's buyer changes?** A claused bill of lading was waived. Then the `applicant` was changed, once by a correction and once by an amendment, and the invoice was made out to the new buyer. Both times the set was still `waived`, and was presented. After a move, it would have needed a new waiver.
3. **When is a set due if its transport document isn't entered yet?** The one window closed 20 days ago, so goods that left in time have to be presented by tomorrow. `next` said to present by the expiry, in 60 days, and nothing was overdue. It became tomorrow once the bill of lading was entered.
4. **Should certificates be compared with one another?** Two were required, with no origin in the credit. One said Vietnam and the other Indonesia, and the set was `clean`.
5. **Should an open set make up an earlier instalment?** The first instalment's only set was open, and too late to present. The second instalment's set was presented `clean` on the strength of it. Once the first was moved away, the balance said `instalment_missed`.
6. **Should a line be presentable under the code of the credit's other goods?** The credit was for 400,000, with 50 MT of WP, "White pepper", as well. 50 MT of "Black pepper" coded WP went with `despite`, and counted as white. Another 50 MT of black was then `clean`, which makes 100 against a limit of 52.5. A code that the credit lacks would have been refused.
7. **Should a correction be possible once a set has been to the bank?** After its one set came back and was moved, a credit's number and currency were changed. The old presentation is now listed under a credit that it never went under.
8. **Should an invoice's number match apart from all spacing?** `I 123` and `I123` are different numbers, and so are two that differ by a pasted zero-width space. So a second set with the same papers, typed that way, was `clean`.

The gaps that README.md and NOTES.md already name behave as they say, and the owner has settled most of them:
- 50 MT under a wrong code and other wording, or in a set that's all in KG, counts for no pepper. With enough value left, another 50 MT was `clean`.
- The same invoice and bill of lading were presented `clean` under each of two credits.
- A set with no transport document holds no room in an instalment, and one with no invoice uses up no value. So the balance offered the same room again.
- A late set that has never been presented can be backdated, and goes on record as `clean`.

### What was tried, and held
- README.md's example, and about 8,000 requests that put odd text, dates and numbers into the fields of credits, amendments and documents, and into paths and queries. None got a 5xx, and no figure or text was saved as another.
- The largest amounts, quantities and tolerances, amendments accepted out of order, and certificates' codes with slashes.
- A stranger, a revoked clerk, a clerk on an admin's routes, and a move repeated under its `Idempotency-Key`, before and after a restart.
- 120 races, of moves against moves, presentations and documents. No document was lost, no set counted twice, and no presented total passed its limit.
- An upgrade from the build before moves, with waivers of a policy's currency on open and presented sets. None came to cover another amount.
- slow/largest.py, where the slowest reply was a page of shipments, at 4.6 s. With 8 MB of 300-character accented units, such a page took 11 s.

## 2027-01-07, a second review, at a7ff95d
One more bug was found. No code has changed since the review above, so its bug and questions are still open. This one looked at instalments, credits that allow no partial shipments, and crashes. All of the cases were seen in the built service, on Postgres, and the credit and sets are as above unless a case says otherwise.

### Bug: a part of an instalment isn't listed as short if it's shipped outside the windows
**Input**
1. Enter a credit that allows no partial shipments, with two instalments of 25 MT. One window is from 10 days ago to 5 days ahead, and the other from 30 to 60 days ahead.
2. Enter a set for 1 MT and 4,000, shipped 11 days ago, which is a day early.
3. Waive its `shipped_outside_windows`, and send `POST /shipments/:id/present` with `{}`.

**The right answer:** the set also has a `short_shipment`, and step 3 gets 409 `discrepant`. By NOTES.md, every discrepancy is listed, and where partial shipments aren't allowed, one set carries the whole credit or the whole instalment. NOTES.md also says that such a set counts toward no instalment, but 1 MT is short of either one. The buyer accepted a date, and not a partial shipment. The same set is `short_shipment` if it's shipped a day later, or if the windows have no instalments.

**What it did:** it listed only `shipped_outside_windows`. The set was presented as `waived`, and the record has just that discrepancy. These went the same way:
- The date was waived on a set for 25 MT, which was then entered again for 1 MT, or for 50 MT. It stayed `waived`, and was presented.
- A set for 25 MT was shipped a day after the first window closed, and its date and `missed_instalment` were waived. Entered again for 1 MT, it stayed `waived`, and was presented.

### For the owner to decide
These could hurt a user, but an owner could have wanted them. The first two and the last follow from rules in NOTES.md.

1. **Should the largest quantity also count when the question is whether enough was shipped?** An instalment of 25 MT had an invoice and a bill of lading for 10 MT, and was `short_shipment`. Once its packing list said 25 MT by mistake, that discrepancy went, and only the conflicts were listed. With those waived, it was presented, and the next instalment was `clean`, though 15 MT of the first never left.
2. **Should a set whose date is waived count toward an instalment?** The first 25 MT left a day early, and were waived and presented. While that window was open, the balance offered its 26.25 MT again, and another 25 MT in it was `clean`. Where it had closed, the balance said `instalment_missed`, and offered nothing more.
3. **Should anything limit an invoice's `charges` and `discount`?** Under an FOB credit, a set for 0 MT with `charges` of 200,000 was presented `clean`. A set for 15 MT was also `clean` with 150,000 of charges, or with a discount of 59,000 on its 60,000.
4. **Should a waiver of an invoice's currency end when its total changes, as a policy's does?** On a credit with no unit price, an invoice for EUR 60,000 was waived, and was still `waived` at EUR 6,000,000. It can't be presented, but the verdict doesn't say so.
5. **Should these waivers end too?** Each set stayed `waived`:
   - A packing list for 15,000 KG was waived beside an invoice for 15 MT, which then became 50 MT.
   - A missing certificate from the seller was waived, and an amendment then asked for one from SGS under the same code.
   - A second, short shipment in the first instalment was waived, and was then dated in the second instalment.
6. **Should the record keep a waiver that a set went to the bank on?** It was deleted while the set was with the bank. Nothing then showed that it had been given, or who removed it, and a presentation doesn't say which discrepancies were waived and which were named in `despite`.
7. **Should a packing list be removable?** On a credit that requires none, another cargo's list for 50 MT was entered on a set for 15 MT. It made the set `discrepant` and used up 50 MT. `DELETE` gets 405, so a set that has no list of its own has to be canceled and typed again.
8. **Are `ELBEDEHH` and `ELBEDEHHXXX` one bank?** They're the same BIC, but one credit's number was taken under each, which gives it two balances.
9. **Should a set that comes back keep its place?** One for 30 MT was presented `clean`, and returned. It was then `over_quantity`, and an earlier entered set for 30 MT became `clean` and was presented in its place.

### What was tried, and held
- 500 generated credits against a model written from NOTES.md's rules, with and without instalments and partial shipments. Each open set's kinds of discrepancy, each `can_ship` and `stopped_by`, and each deadline agreed. That model also gives a set outside the windows no instalment, so it doesn't see the bug.
- Amendments with nulls, empty lists, default values, and keys that are repeated or escaped. Instalments of the largest quantity, and presentations dated in the year 1.
- 600 races: corrections against presentations and acceptances, an amendment's answers against its deletion, new goods against a presentation, cancellations, and the same waiver or key at once. Each ended as if one had gone first.
- 24 clerks filling one credit with 300 sets of 20 lines. None was refused, and the slowest reply took 9.6 s.
- 900 sets through two copies, while one was killed 10 times and the database's connections were cut 10 times. With retries under an `Idempotency-Key`, each was presented just once. A token that was revoked on one copy was refused by the other.
- A key used again for another request, by another clerk, or after its change was undone.
- An upgrade from the first build, at 779382d. Terms and documents were as before, and a presented set kept its waivers. An open set's waivers of lines and of excesses had to be entered again.
- Ten presentations of a set with 4,400 discrepancies. Their page got 507 only with contrived units of 300 Chinese characters, and a `limit` of 2 then worked.
