# Notes

## Open questions for the owner
None.

## Rules that must always hold
1. An amendment has no effect until the exporter accepts all of it.
2. A set of documents is never marked clean if it takes cumulative quantity or value beyond the entered tolerance.
3. A buyer's waiver covers only the discrepancy and shipment it names, and only under the credit that it was given under. So a waiver of something on a line never covers another quantity on that line. One of an insurance document's currency never covers another amount. One of goods that the credit lacks never covers other goods, or another price, on that invoice line.
4. Every discrepancy is listed, and a set that has one is never marked clean. So a waived date never hides that a set is too small or too large for its instalment.
5. What went to the bank stays on record as it was checked, under the credit that it went under. A set that's with the bank keeps what was found when it went, under the terms that were then in force. A set's presentations never go back in time, whichever credits they're under.
6. We're never told that we can ship more than the credit has left, and the next deadline never skips an earlier one.
7. Only the forwarder's own clerks can see or change a credit.
8. A figure in one unit is never counted as, or compared with, a figure in another. That goes for totals in a currency too.
9. A set is never marked clean if a set ahead of it has the same invoice number or transport document number, or where insurance is required, the same insurance number.
10. A set is never marked clean without every document that the terms in force require. Where that includes insurance, the set has to be insured for enough, in the credit's currency, against every required risk, from the day of shipment or earlier.
11. Insurance and certificates never change the balance or the deadlines.
12. A set is under exactly one credit, and uses up only that one. A move changes none of its documents, and a refused move changes nothing.
13. A set's return from the bank frees none of the credit for a set that has never been presented under it.

## Other rules
**Credits and amendments**
- All clerks share all credits. A bank's credit number is entered once.
- Windows don't overlap, and close by the expiry. Either all have an instalment or none do.
- The least that the instalments allow of some goods has to fit their quantity and its tolerance. So an amendment that cuts or drops goods may have to give the windows too. A credit that's already saved is only held to this when it's next corrected or amended.
- The exporter's answer is final. Accepting a part is recorded as a rejection.
- An amendment counts from when its acceptance is recorded, even for a presentation that's dated earlier.
- An amendment can't be accepted if the terms would then contradict themselves, or if it adds goods that a presented invoice gives in another unit. It can lower the credit below what has been used.
- An amendment raises or lowers the amount, changes goods field by field, and replaces a tolerance, a list of ports, the windows, `insurance` or `certificates` as a whole. Null removes `insurance`, and an empty list removes `certificates`. Goods keep their code and unit, and are dropped by a quantity of 0.
- An amendment that gives the same field of the same goods twice is refused as it's entered (400 `repeated_field`), even with equal values. That includes a field that's given in `new_goods` and again there or in `goods`. In one that's already saved, the later one counts.

**Checks**
- A set has one invoice, one packing list, one transport document, one insurance document, and one certificate for each code. Each required document that's absent is a `missing_document`, and a comparison with it is skipped.
- Only the tolerances and dates that a clerk entered count. UCP 600's own allowances don't, such as 5% on bulk quantities, or an expiry that moves past a bank holiday.
- Days are Singapore's, and a deadline includes its last day. Documents are due 21 days after shipment unless the credit says otherwise, and never after the expiry.
- Words, units and documents' numbers have to match, apart from case and spacing. The Turkish İ and ı aren't the same letter as i or I. A document needn't quote the credit's number.
- An invoice's line may be rounded either way to the currency's smallest coin. Its total has to be exact. Its unit price is compared with the credit's whatever the line's unit.
- Two documents' quantities of some goods are compared only when all their lines for those goods are in one unit, whichever it is.
- Each `repeated_document` is listed once, with its number and the reference of the earliest entered of the sets ahead that have it. It can be waived or named in `despite`, and both sets use up the credit.
- A `plus` tolerance limits the totals, and the goods' also limits each instalment. A `minus` only applies to an instalment, or where partial shipments aren't allowed.
- Where partial shipments aren't allowed, a second set is a discrepancy, even after an amendment has raised the quantity. An earlier set that's invoiced for nothing, and has only the credit's goods in other units, doesn't count as a first.
- An instalment that's short when its window closes is a discrepancy in every later shipment, until an amendment changes the windows. Waiving it covers that one shipment, and brings back no later window or its deadline.

**Waivers**
- A waiver stops applying if its discrepancy's facts change, as when an excess grows, or the `unit` of its figures is another. Other corrections don't end it. A waived excess leaves the limit where it was for every later set.
- A waiver of a line's unit, description or unit price also depends on the line's quantity and unit, which the discrepancy shows in `line_quantity` and `unit`. A line is known by its position in its document, and is the same line in another case or spacing.
- A waiver of an `unknown_goods` on an invoice also depends on the line's `description`, `unit_price`, `amount` and `currency`, and one of an insurance document's currency on its `amount`. The discrepancy shows those too.
- An older version recorded those three sorts of discrepancy without the `line_quantity`, the `description` or the `amount`. Their waivers last for as long as the set is with the bank. On an open set, they have to be entered again.
- A waiver of late insurance or a late certificate ends if either date changes, including the day of shipment. One for a certificate or a risk covers no other.

**Presenting, the balance and the deadlines**
- Neither a waiver nor `despite` gets a set past 409 `uncountable`. That's for a set with no invoice in the credit's currency and units, or whose invoice describes the credit's goods under a code that the terms in force lack. Other goods that the credit lacks, such as samples, are just a discrepancy.
- A presented set uses up what its documents give, whatever discrepancies were recorded. One that has come back uses that up until it's canceled or moved.
- A set that has come back can be presented again for the same day as before. A canceled set's presentations hold back no new set, even one with the same papers.
- Being `overdue` in the deadlines adds no discrepancy to a set that has no transport document.
- A window's deadline is left out once nothing can be shipped in it, unless an open set's goods haven't left: it has no transport document yet, or one that's dated after today.

**Insurance and certificates**
- A credit or an amendment gets 400 if it gives a certificate's code twice, or a risk twice apart from case and spacing.
- A `/` in a certificate's code is sent as `%2F` in a path. No path can hold a code that's `.` or `..`, or has one of those as a part between slashes (400 `odd_path`). So a credit, a correction or an amendment gets 400 `bad_terms` as it's entered if it requires such a code. One that's already saved with such a code can still be used, amended or accepted.
- Insurance or a certificate that the terms in force don't require is kept and shown, but not checked. A required one is checked for `postdated` and `credit_number` like any other document.
- A cover note, insurance in another currency than the credit's, or a certificate without the issuer or origin that the credit gives, is `differs_from_credit`.
- Insurance is only checked for being `under_insured` when it and the invoice are both in the credit's currency.
- Cover starts on `effective_on` if that's given, and otherwise on `issued_on`. After the day of shipment that's `late_insurance`, as a certificate that's due `by_shipment` is `late_certificate`.
- Each required risk that the insurance doesn't list is an `uncovered_risk`. Only the same words count, so wider cover doesn't stand in for narrower.

**Moving a set**
- Any open set can be moved, whatever the new credit's buyer, currency or goods. It keeps its id and reference, and is counted by when it was first entered. A presentation only puts it ahead under the credit that it went under, as it does again if the set is moved back there.
- A move is refused for the first of these that applies: 404 for no such credit or set, or a canceled set; 409 `already_presented`; 409 `already_entered` if another of the new credit's sets has its reference; 409 `credit_full` past 500 shipments or 8 MB.
- Moving an open set to its own credit gets 200 and changes nothing, even if that credit is full.
- A moved set's waivers stay in its list, each with the `credit_id` that it was given under. They count again if the set is moved back, and the same discrepancy can be waived once under each credit.

**Sizes**
- A credit has up to 100 lines of goods, 60 windows, 99 amendments, 500 shipments and 8 MB of documents. A document has up to 200 lines, and a request up to 256 KiB.
- A credit requires up to 20 risks and 20 certificates, and a `cover_percent` of 100 to 200. An insurance document lists up to 50 risks. A set holds up to 20 certificates, and another gets 409 `shipment_full`.
- Amounts are under a trillion, and quantities under ten billion, with three decimal places. Unit prices have six.
