# Notes

## Open questions for the owner
None.

## Rules that must always hold
1. An amendment has no effect until the exporter accepts all of it.
2. A set of documents is never marked clean if it takes cumulative quantity or value beyond the entered tolerance.
3. A buyer's waiver covers only the discrepancy and shipment it names, and only under the credit that it was given under.
4. Every discrepancy is listed, and a set that has one is never marked clean.
5. What went to the bank stays on record as it was checked, under the credit that it went under.
6. We're never told that we can ship more than the credit has left, and the next deadline never skips an earlier one.
7. Only the forwarder's own clerks can see or change a credit.
8. A figure in one unit is never counted as, or compared with, a figure in another. That goes for totals in a currency too.
9. A waiver of something on a line never covers another quantity on that line.
10. A set is never marked clean if a set counted ahead of it has the same invoice number or transport document number, or where insurance is required, the same insurance number. By rule 5, one that's with the bank keeps what was found when it went.
11. A set's presentations never go back in time, whichever credits they're under.
12. A set is never marked clean without every document that the terms in force require.
13. Where insurance is required, a set is never marked clean unless it's insured for enough, in the credit's currency, against every required risk, from the day of shipment or earlier. For this and rule 12, a set that's with the bank is held to the terms that were in force when it went.
14. Insurance and certificates never change the balance or the deadlines.
15. A set is under exactly one credit, and uses up only that one.
16. A move changes none of a set's documents, and a refused move changes nothing.
17. A waiver of an insurance document's currency never covers another amount.
18. A waiver of goods that the credit lacks never covers other goods, or another price, on that invoice line.
19. A waived date never hides that a set is too small or too large for its instalment.
20. A set's return from the bank frees none of the credit for a set that has never been presented under it.

## Other rules
**Credits and amendments**
- All clerks share all credits. A bank's credit number is entered once.
- The first admin's only token is ADMIN_TOKEN. No route replaces or revokes it, so change that setting to end it.
- A credit can be corrected only while no amendment is accepted and no set is with the bank.
- The exporter's answer is final. Accepting a part is recorded as a rejection.
- Accepted amendments apply in the order of their numbers, and count from when the acceptance is recorded, even for a presentation that's dated earlier.
- An amendment can't be accepted if the terms would then contradict themselves, or if it adds goods that a presented invoice gives in another unit. It can lower the credit below what has been used.
- An amendment raises or lowers the amount, changes goods field by field, and replaces a tolerance, a list of ports, the windows, `insurance` or `certificates` as a whole. Null removes `insurance`, and an empty list removes `certificates`. Goods keep their code and unit, and are dropped by a quantity of 0.
- An amendment that gives the same field of the same goods twice is refused as it's entered (400 `repeated_field`), even with equal values. That includes a field that's given in `new_goods` and again there or in `goods`. In one that's already saved, the later one counts.
- Windows don't overlap, and close by the expiry. Either all have an instalment or none do.
- The least that the instalments allow of some goods has to fit their quantity and its tolerance. So an amendment that cuts or drops goods may have to give the windows too. A credit that's already saved is only held to this when it's next corrected or amended.

**Checks**
- A shipment has one invoice, one packing list, one transport document, one insurance document, and one certificate for each code.
- Only the tolerances and dates that a clerk entered count. UCP 600's own allowances don't, such as 5% on bulk quantities, or an expiry that moves past a bank holiday.
- Open sets use up the credit. Sets that are with the bank are counted first, then open sets that have been presented under this credit, and then the other open sets. In each open group, the first entered comes first. That's what "counted ahead" means, for totals, instalments, partial shipments and repeated documents alike.
- An invoice whose number is on an invoice in a set counted ahead of it is a `repeated_document`, and likewise a transport document or a required insurance document of any kind. Numbers match apart from case and spacing, and only under the same credit. Each repeated document is listed once, with its number and the reference of the earliest entered such set. It can be waived or named in `despite`, and both sets still use up the credit.
- Days are Singapore's, and a deadline includes its last day. Documents are due 21 days after shipment unless the credit says otherwise, and never after the expiry.
- Words have to match, apart from case and spacing. The Turkish İ and ı aren't the same letter as i or I. A document needn't quote the credit's number, and documents only conflict on what both of them say.
- An invoice's line may be rounded either way to the currency's smallest coin. Its total has to be exact.
- A set's value is its invoice's total, or nothing if that's in another currency than the credit's. Its quantity of some goods is the largest that its invoice, packing list or transport document gives in the credit's unit. That holds for a presented set too, whatever discrepancies were recorded.
- Units match apart from case and spacing. A line in another unit than the credit's is a discrepancy, and adds nothing to a total, an instalment, a short shipment, the balance or the deadlines.
- Unit prices are compared whatever the line's unit, since rule 8 is about quantities and totals.
- Two documents' quantities of some goods are compared only when all their lines for those goods are in one unit, whichever it is.
- Currencies and units are never converted, so a set can only be presented with an invoice in the credit's own.
- A set can't be presented (409 `uncountable`) if an invoice line has a code that the terms in force lack, and the description of goods that they have. Neither a waiver nor `despite` gets past that. It changes no set that's with the bank, and holds up no amendment. Other goods that the credit lacks, such as samples, are just a discrepancy.
- A `plus` tolerance limits the totals, and the goods' also limits each instalment. A `minus` only applies to an instalment, or where partial shipments aren't allowed.
- Where partial shipments aren't allowed, one set carries the whole credit or the whole instalment. A second set is a discrepancy, even after an amendment has raised the quantity. An earlier set that's invoiced for nothing, and has only the credit's goods in other units, doesn't count as a first.
- A set only counts toward an instalment once its transport document gives a day in that window. Until then it uses up the credit's totals alone, so a set with no transport document holds no room in an instalment.
- A set that's shipped outside every window is measured, by itself, against the instalment of the window that's fewest days away, or the earlier at a tie. Above that instalment's tolerance it's `over_instalment`. Below it, where partial shipments aren't allowed, it's `short_shipment`. It makes up no instalment and holds no room in one, even if its date is waived.
- An instalment that's short when its window closes is a discrepancy in every later shipment, and nothing more is offered for shipping, until an amendment changes the windows. Waiving it covers that one shipment, and brings back no later window or its deadline.
- A set whose excess over a tolerance is waived is marked `waived`, and never `clean`. The limit stays where it was for every later set.
- A waiver stops applying if its discrepancy's facts change, as when the excess grows, or the `unit` of its figures is another. One for lateness covers any later day, for that shipment and that deadline.
- A waiver of a line's unit, description or unit price holds only while that line has the same quantity in the same unit, which the discrepancy shows in `line_quantity` and `unit`. Other corrections don't end it, and nor does typing the line in another case or spacing. A line is known by its position in its document.
- A waiver of a line's wrong amount survives a change of only that line's unit, since the amount is out by the same sum.
- A discrepancy of those three kinds that was recorded without a `line_quantity` keeps its waiver for as long as the set is with the bank. On an open set, such a waiver has to be entered again.
- An `unknown_goods` on an invoice also shows the line's `description`, `unit_price`, `amount` and `currency`. Its waiver ends if any of those changes, or the line's code, quantity or unit, apart from case and spacing. One that was recorded without a `description` keeps its waiver for as long as the set is with the bank. On an open set, such a waiver has to be entered again.
- A reopened set still uses up the credit until it's canceled.
- A set that has come back can't be presented for a day before the latest on its record (409 `before_last_presentation`). The same day is allowed. A canceled set's presentations hold back no new set, even one with the same papers.
- `can_ship` is for each line of goods by itself, since they share the remaining value.
- Where partial shipments aren't allowed, `can_ship` is still the most that fits, even if that's less than the one set has to carry.
- Until its transport document is entered, a set is due on the last window's closing day plus the credit's days for presentation, or at the expiry if that's sooner. After that day it's `overdue`, which adds no discrepancy.
- A window's deadline is left out once nothing can be shipped in it, unless an open set's goods haven't left: it has no transport document yet, or one that's dated after today.

**Insurance and certificates**
- A credit or an amendment gets 400 if it gives a certificate's code twice, or a risk twice apart from case and spacing.
- A `/` in a certificate's code is sent as `%2F` in a path. No path can hold a code that's `.` or `..`, or has one of those as a part between slashes (400 `odd_path`).
- So a credit, a correction or an amendment gets 400 `bad_terms` if it requires such a code. A credit that's already saved with one keeps working, and an amendment can drop it or leave the certificates alone. An amendment that's already saved with one can still be accepted.
- Each required document that's absent is a `missing_document`. One that the terms in force don't require is kept and shown, but not checked. A required one is checked for `postdated` and `credit_number` like any other, and a comparison with an absent document is skipped.
- A cover note, or insurance in another currency than the credit's, is `differs_from_credit`. The one for a currency shows the document's `amount`, and a waiver of it holds only while that's the same.
- One for a currency that was recorded without an `amount` keeps its waiver for as long as the set is with the bank. On an open set, such a waiver has to be entered again.
- Insurance is `under_insured` below `cover_percent` of the invoice's total plus its discount, rounded up to the currency's smallest coin. That's compared only when both documents are in the credit's currency.
- It's `late_insurance` if cover starts after the day of shipment. Cover starts on `effective_on` if that's given, and otherwise on `issued_on`.
- Each required risk that it doesn't list is an `uncovered_risk`. Only the same words count, so wider cover doesn't stand in for narrower.
- Where the credit gives a certificate's issuer or origin, another or none is `differs_from_credit`. With `by_shipment`, one that's issued after the day of shipment is `late_certificate`.
- A certificate's invoice number and lines are checked against the credit and the invoice as a packing list's are. Its lines use up none of the credit, since it may describe a whole lot.
- None of these discrepancies makes a set `uncountable`. A waiver of one ends when its figures or dates change, including the day of shipment for one that's late, and one for a certificate or a risk covers no other.

**Moving a set**
- Any open set can be moved, including one that has come back from the bank, whatever the new credit's buyer, currency or goods. It keeps its id and reference, and in its group of open sets it's counted by when it was first entered. A presentation only puts it ahead under the credit that it went under, as it does again if the set is moved back there.
- A move is refused for the first of these that applies: 404 for no such credit or set, or a canceled set; 409 `already_presented`; 409 `already_entered` if another of the new credit's sets has its reference; 409 `credit_full` past 500 shipments or 8 MB.
- Moving an open set to its own credit gets 200 and changes nothing, even if that credit is full.
- Its earlier presentations stay in the old credit's list, and aren't in the new one's.
- Its waivers don't follow it, even to a credit of the same buyer. They stay in its list, each with the `credit_id` that it was given under. They count again if the set is moved back, and the same discrepancy can be waived once under each credit.

**Sizes**
- A credit has up to 100 lines of goods, 60 windows, 99 amendments, 500 shipments and 8 MB of documents. A document has up to 200 lines, and a request up to 256 KiB.
- A credit requires up to 20 risks and 20 certificates, and a `cover_percent` of 100 to 200. An insurance document lists up to 50 risks. A set holds up to 20 certificates, and another gets 409 `shipment_full`.
- Amounts are under a trillion, and quantities under ten billion, with three decimal places. Unit prices have six.
