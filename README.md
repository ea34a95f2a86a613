# Letter of Credit Checker

An HTTP service on Postgres that checks each partial shipment's documents against a letter of credit and its accepted amendments, before they go to the bank. It lists every discrepancy, what can still be shipped and which deadline comes next. It checks what clerks type in, for an invoice, a packing list, a transport document, and any insurance and certificates that the credit requires. NOTES.md has the finer rules.

## What clerks have to check
Clerks still check by hand whatever they don't type in. That includes signatures, endorsements, and the number of originals and copies. For insurance it includes the insured voyage and goods, who issued it, who is insured, any exclusions or excess, when cover ends, and where claims are payable. For a certificate it includes its title and what it certifies, such as an inspection's result.

Units are never converted. A line in another unit than the credit's is a discrepancy, and adds to no quantity. So if no invoice, packing list or transport document gives some goods in the credit's unit, the set counts for none of them, and the balance may offer goods that it has already shipped. Its value still counts, and it can't be presented with such an invoice. Currencies go likewise: an invoice in another one uses up its goods but none of the credit's value, and can't be presented.

A line counts for the goods whose code it has. A set can't be presented if its invoice describes the credit's goods under a code that the credit lacks. But a line with a wrong code and other wording still counts for none of the credit's goods, so if it's presented, later sets can be clean beyond what was really shipped.

**A waiver outlasts any change that its discrepancy doesn't show.** After each of these a set can still be `waived`, so ask the buyer again, and delete the waiver if they don't agree:
- The credit's buyer is changed, by a correction or an amendment. The old buyer's waivers still count.
- The invoice grows, after the policy's currency was waived. Nothing says whether the cover is still enough.
- The invoice's total changes, after its currency was waived. Such a set can't be presented, whatever its verdict.
- The invoice's quantity changes, after another document's line in another unit was waived. The two aren't compared.
- An amendment asks for another issuer or origin, after a missing certificate with that code was waived.
- A set is dated in another instalment, after it was waived as a second shipment, or as short by the same figures.
- A set reaches the bank later still, after its lateness was waived.
- A line's unit changes, after its wrong amount was waived.
- A transport document is entered again under the same number, after its clause or its transhipment was waived.

Waivers don't follow a set to another credit, even of the same buyer, so they have to be entered again there. A waiver can be deleted while its set is with the bank, and leaves no trace. Nor does a presentation say which discrepancies were waived and which went by `despite`. So keep the buyer's notices.

**Instalments and deadlines**
- Until its transport document is entered, a set's deadline supposes that its goods leave on the last window's closing day. It may really be due sooner still, so count from the day that they did leave.
- A set that's shipped outside the windows makes up no instalment and holds no room in one, even if its date is waived. Nor does one with no transport document. The balance offers that room again, or says `instalment_missed` once the window has closed. For a set that left on the wrong day, have the windows amended.
- An open set makes up its instalment, even if it's too late to present. Check that it will go before you present the next instalment.
- A set's quantity is the largest on its documents, so a packing list that's mistyped too high hides a short shipment. Find out what really left before you have such a conflict waived.
- A late set that has never been presented can be recorded for an earlier day, and is then judged for that day.

**Documents and credits**
- Nothing limits an invoice's `charges` or `discount`, beyond the credit's value.
- A line that describes some of the credit's goods under the code of others can go with a waiver or `despite`, and counts for the others.
- Certificates aren't compared with one another, so two may give different origins.
- `I 123` and `I123` are different numbers, and so are two that differ by a pasted zero-width space. Papers that are typed again that way, or under another credit, aren't found to be repeated.
- A packing list can be replaced, but not removed. If a set should have none, cancel it and enter it again.
- `ELBEDEHH` and `ELBEDEHHXXX` are taken for two banks, so one credit could be entered under each, with two balances. Search by its number first.
- A credit can be corrected once its sets have all come back, if no amendment is accepted. Its earlier presentations are then listed under the corrected number and currency.

## Running it
It needs Postgres 14 or later to be installed.

    export ADMIN_TOKEN=$(openssl rand -hex 16)
    stet run    # builds it, and serves http://127.0.0.1:8080 on a development database

`stet release` builds it into out/. That needs ADMIN_TOKEN and DATABASE_URL, and takes HOST, PORT and HOSTS (the names that it answers to). Several copies can share a database. Stop any from before sets could be moved as you deploy this one: once it has migrated, they can't record a presentation or a waiver, and won't start again.

## An example
In another shell with the same ADMIN_TOKEN, add a clerk:

    api() { curl -s -H "Authorization: Bearer $TOKEN" -X "$1" "127.0.0.1:8080$2" ${3:+--json "$3"}; echo; }
    TOKEN=$ADMIN_TOKEN
    api POST /accounts '{"name": "Ann", "role": "clerk"}'
    TOKEN=$(api POST /accounts/2/token | jq -r .token)

Enter a credit for 1,000 kg of tea, give or take 10%, and a shipment of 1,200 kg:

    api POST /credits '{"number": "LC-1", "issuing_bank": "ELBEDEHH", "currency": "USD", "terms": {
      "applicant": "Hansa Tee GmbH", "beneficiary": "Merlion Exports Pte Ltd",
      "amount": 15000, "expires_on": "2035-04-30", "windows": [{"closes_on": "2035-04-15"}],
      "goods": [{"code": "TEA", "description": "Black tea", "unit": "KG", "quantity": 1000,
        "tolerance": {"plus": 10, "minus": 10}, "unit_price": 10}],
      "allows_partial_shipments": true, "allows_transhipment": false,
      "requires_packing_list": false, "transport_kind": "bill_of_lading"}}'
    api POST /credits/1/shipments '{"reference": "S1"}'
    api PUT /shipments/1/invoice '{"number": "INV-1", "issued_on": "2027-01-04", "currency": "USD",
      "seller": "Merlion Exports Pte Ltd", "buyer": "Hansa Tee GmbH", "total": 12000,
      "lines": [{"goods": "TEA", "description": "Black tea", "quantity": 1200, "unit": "KG",
        "unit_price": 10, "amount": 12000}]}'
    api PUT /shipments/1/transport-document '{"kind": "bill_of_lading", "number": "BL-1",
      "shipped_on": "'$(date -u +%F)'", "consignee": "To order", "port_of_loading": "Singapore",
      "port_of_discharge": "Hamburg", "is_transhipped": false, "is_claused": false}'

The last reply has `"verdict":"discrepant"`, with an `over_quantity` that expected `at most 1100.000 in all`. An amendment mends that, once the exporter has accepted it:

    api POST /credits/1/amendments '{"number": 1, "changes": {"goods": [{"code": "TEA", "quantity": 1400}]}}'
    api POST /amendments/1/accept '{"notice": "Email from Mr Tan"}'
    api POST /shipments/1/present '{}'    # "verdict":"clean"
    api GET /credits/1/balance            # "can_ship":300.000, since only 3,000 dollars are left
    api GET /credits/1/deadlines          # the next is to ship by 2035-04-15

A credit can also require `insurance` and `certificates`, from the start or by an amendment. Each that a set lacks is a `missing_document`:

    api POST /credits/1/amendments '{"number": 2, "changes": {
      "insurance": {"cover_percent": 110, "risks": ["Institute Cargo Clauses (A)"]},
      "certificates": [{"code": "ORIGIN", "origin": "Sri Lanka"}]}}'
    api POST /amendments/2/accept '{"notice": "Email from Mr Tan"}'
    api POST /shipments/1/reopen
    api PUT /shipments/1/certificates/ORIGIN '{"issued_on": "2027-01-04",
      "issuer": "Ceylon Chamber of Commerce", "origin": "Sri Lanka"}'
    api PUT /shipments/1/insurance '{"kind": "policy", "number": "MC-1", "issued_on": "2027-01-04",
      "currency": "USD", "amount": 12000, "risks": ["Institute Cargo Clauses (A)"]}'

That leaves an `under_insured`, which expected `at least 13200.000`.

## Routes
| Route | What it does |
|-|-|
| `POST /credits`, `PUT /credits/:id` | Enters a credit, or corrects a typing mistake. src/terms.stet lists the terms |
| `GET /credits?number=`, `GET /credits/:id` | Lists credits, or shows one's original terms and those in force |
| `GET /credits/:id/balance` | The value and the goods that are left, and what can be shipped in each window |
| `GET /credits/:id/deadlines` | The `next` deadline, all that are `upcoming`, and the sets that are `overdue` |
| `POST`, `GET /credits/:id/amendments` | Enters or lists amendments. src/amendments.stet lists the `changes` |
| `POST /amendments/:id/accept`, `/reject` | Records the exporter's answer, with a `notice` that says where it was given |
| `DELETE /amendments/:id` | Deletes one that's still pending |
| `POST`, `GET /credits/:id/shipments` | Starts a shipment, or lists them with their verdicts |
| `PUT /shipments/:id/invoice`, `/packing-list`, `/transport-document` | Enters or replaces a document, and checks the set. src/documents.stet lists the fields |
| `PUT`, `DELETE /shipments/:id/insurance`, `/certificates/:code` | The same for the insurance document or a certificate, or removes it (204) |
| `GET /shipments/:id?on=` | The verdict and every discrepancy, if the set reached the bank today or on the day given |
| `POST /shipments/:id/move` | Moves an open set, with its documents, to the credit `credit_id`, and checks it there. Its waivers and earlier presentations stay with the old credit |
| `POST`, `GET /shipments/:id/waivers`, `DELETE /waivers/:id` | Records the buyer's waiver of one `discrepancy_id`, with a `notice`, or lists or removes waivers |
| `POST /shipments/:id/present` | Records that the set went to the bank, today or `presented_on` an earlier day, though not one before its last presentation. `despite` has to list the id of each unwaived discrepancy |
| `POST /shipments/:id/reopen`, `DELETE /shipments/:id` | Records that the bank returned a set, or cancels one that isn't with the bank |
| `GET /credits/:id/presentations` | Every set that has gone to the bank under that credit, as it went |
| `POST /accounts`, `POST`, `DELETE /accounts/:id/token` | For an `admin`: adds a `clerk` or an `admin`, and issues or revokes their token. The first admin's is ADMIN_TOKEN, which no route changes |

A verdict is `clean` (no discrepancies), `waived` (the buyer has waived each one) or `discrepant`. All but `GET /healthz` need a token. Lists take `limit` and `after`, which is the last page's `next`. A write may have an `Idempotency-Key`. A refusal has an `error`, and a `code` if it's one of this service's rules.

## What's proved
The proofs are about the rows that were read, and what's handed over to be shown or saved. They can't see what SQL does. They take it on trust that two phrases or units are the same just when they differ in case or spacing, and how small each currency's coin is. Those are only tested.

**Amendments**
- The terms in force are the original with every change of each accepted amendment made, in the order of their numbers, and no other change. Those that are pending or rejected make no difference.
- They have no code on two lines of goods, and no day in two windows. That's checked each time that they're worked out.
- It's only tested that sound terms are taken, and that other flaws are refused, such as a field, a risk or a certificate's code that's given twice.

**A check that finds no discrepancy**

A credit's sets are counted in this order: those with the bank, then open ones that have come back under this credit, and then the other open ones. In each open group, the first entered comes first. The sets *ahead* of a set are those before it, and no set is compared with another credit's. A return from the bank leaves a set that has never gone with the same documents ahead of it. Finding which sets have come back is only tested.
- The documents that the credit needs are there, and each says what the terms in force ask for. The invoice adds up, and the dates are in time.
- The invoice, packing list and transport document agree on the quantities, invoice number, packages, gross weight and marks, wherever two of them give one.
- Where insurance is required, there's a policy or an insurance certificate in the credit's currency. It lists every required risk, starts by the day of shipment, and is for at least `cover_percent` of the invoice's total plus its discount, rounded up to a coin.
- Each required certificate is there, with the issuer and origin that the credit gives, and with `by_shipment`, issued by the day of shipment. Any invoice number or lines that it gives agree with the invoice, and the lines are of the credit's goods and units. Certificates aren't compared with one another.
- The set's value, and its quantity of each of the credit's goods that it carries, are within the tolerances in force. That counts the sets ahead of it. A set's quantity is the largest that its invoice, packing list or transport document gives in the credit's unit, and its value is its invoice's total if that's in the credit's currency.
- For the goods that it carries, its instalment is within the tolerance too, counting the sets ahead that were shipped in that window. No earlier instalment was short, counting every set that was shipped in it, even an open one that may never be presented.
- Where partial shipments aren't allowed, it carries the whole credit or its whole instalment, less any `minus` tolerance, and no set ahead carried any of that.
- The presented sets, together with all of the open ones that are within the tolerances, fit the credit's value, and its quantity of the goods that this set carries.
- No set ahead has the same invoice number, transport document number or, where insurance is required, insurance number. So it shares none with another of the credit's sets that's clean or with the bank. Which set a `repeated_document` names is only tested.
- Where partial shipments are allowed, a set that meets all of that has no discrepancy. Where they aren't, that's only tested. So are the wording of each discrepancy, and that a set with several has them all listed.

**Verdicts and waivers**
- A shipment's verdict, alone or in a list, comes from that check if it's open, and from what was recorded if it's with the bank. It's `clean` exactly when no discrepancy was found. Otherwise it's `waived` exactly when each has a waiver for that same shipment, under the credit that it's under now, with the same facts.
- A waiver covers only the discrepancy that it names. Telling two discrepancies apart is only tested: that another quantity, unit, date, certificate or risk makes another discrepancy, with another id. A waiver outlasts any change that its discrepancy doesn't show, as listed above.
- An open set whose invoice has goods that the credit lacks is `discrepant` unless it has a waiver of that very code, description, unit price, amount and currency, apart from the description's case and spacing. That it's also for that line's quantity and unit is only tested, and so is that older waivers, which have no description, still hold for a set that's with the bank.
- On a credit with instalments, an open set that has a transport document is measured by itself against the instalment of the nearest window, or the earlier at a tie. If it's too large, or too small where partial shipments aren't allowed, that's listed whatever else is. The set is then `discrepant` unless it has a waiver of that kind for those goods. Counting the days to a window is only tested.
- Where insurance is required, an open set that's insured in another currency is `discrepant` unless it has a waiver of that very currency and amount. Whether that amount is enough isn't checked, even if the invoice grows. That older waivers, which have no amount, still hold for a set that's with the bank is only tested.
- Only an open set can be presented. It goes on record under its credit, with just what its check found for that day, and only if `despite` names each unwaived discrepancy. It's only tested that such a set is taken, and that the day is the one asked for and isn't in the future.
- A presented invoice is in the credit's currency and units, and a line that has the description of the credit's goods has one of the credit's codes. That may be the code of other goods than it describes, and it then counts for those.
- The waiver that's saved is for the shipment and the discrepancy that the request names, under the credit that the set was checked against.

**The balance and the deadlines**
- Their routes work from the terms in force, all of the credit's shipments and today's date.
- The `presented`, `open` and `remaining` value and quantities count every set, but a line in another unit adds to no quantity, and a set adds to no value until it has an invoice in the credit's currency.
- A set uses up the same value and quantities whatever its insurance and certificates are. That they change nothing else in the balance, and no deadline, is tested on generated sets.
- Each line of goods' `can_ship` fits within the quantity's tolerance on top of all shipments, and what it costs at the credit's price fits the remaining value. Each line is taken by itself, and goods with no price cost nothing. Each window's share is no more than that, and fits its instalment's tolerance on top of the sets whose transport documents are dated in that window.
- Nothing is offered after the expiry or a missed instalment. Otherwise, while there's value left and partial shipments are allowed, each window's share is the most that fits. What's offered where they aren't allowed (which may be less than the one set has to carry), how `can_ship` adds up several instalments, and `stopped_by` are only tested.
- Every open set's last day for presentation is listed as upcoming or overdue. Until its transport document is entered, that's the last window's closing day plus the days for presentation, or the expiry if that's sooner. It may really be due sooner still.
- The expiry is listed until it passes. So is each window that hasn't closed, if it has room for more or an open set's goods haven't left. `next` is the earliest that hasn't passed. Where partial shipments aren't allowed, finding the windows that have room is only tested, and so is leaving out a full one.

**Access**
- Every route but `GET /healthz` asks for a token, and those for accounts ask for an admin's. Checking the token, and telling an admin's from a clerk's, are only tested.

## What's checked at run time, or only tested
- The database refuses to change an answered amendment, an amendment's number or changes, a presented set, the record of a presentation, the wording of a waiver, or a credit that's in use. It also refuses a presentation that's dated before another of the same set, or that's under another credit than its set's. A set's row names one credit, and the database refuses a move that also changes its id, reference or documents. Transactions are serializable.
- Terms in force are checked for flaws each time that they're worked out, and a flaw fails the request. That the instalments fit the quantities is only checked as a credit is entered, corrected or amended.
- That the statements read and write the right rows is tested, in part against a plain model of two credits under generated actions. That includes a presented set keeping the result of its check, whatever is amended later. Each route's path and JSON, and Singapore's date, are tested too.
- Moving a set is tested, and not proved: that it then uses up only its new credit, each refusal, and that a refused move changes nothing. The plain model's actions include moves.
- That a certificate can be required just when it can be entered is tested, on every short code of letters, dots and slashes.
- That a line in another unit changes no discrepancy in an instalment, and no deadline, is tested on generated sets.
- Sign-in, a lost reply, and clerks who act at once are tested in src/main.tests. test/two_copies.py races two real copies, and slow/largest.py fills a credit to its limits, where a check takes about a second. test/largest_certificates.py does that with insurance and certificates, and test/largest_unknown_goods.py with goods that the credit lacks.
