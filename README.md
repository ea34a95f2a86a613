# Letter of Credit Checker

A letter of credit is a bank's promise to pay an exporter whose shipping documents meet its exact terms. This HTTP service lets a forwarder's clerks find the mistakes before the bank does. They type in a credit's terms and amendments, and then the documents for each shipment. The service compares those with the terms and with one another. It lists everything that's wrong, what can still be shipped and which deadline comes next. It keeps its data in Postgres.

These words are used throughout:
- A **set** is one shipment's documents: an invoice, a packing list, a transport document such as a bill of lading, and any insurance and certificates that the credit requires.
- A set is **presented** when it's sent to the bank. It's **open** until then, and again if the bank returns it.
- The **terms in force** are the credit's terms with the amendments that the exporter has accepted.
- A **discrepancy** is one thing that's wrong with a set, and a **waiver** is the buyer's agreement to overlook it.
- A set's **verdict** is `clean` if it has no discrepancies, `waived` if the buyer has waived each one, and otherwise `discrepant`.
- To present a discrepant set anyway, a clerk lists the id of each unwaived discrepancy in the request's **`despite`** field.

## Running it
You need Stet and Postgres 14 or later. The commands below also use bash, openssl, jq and curl 7.82 or later. Run them all in one shell, from this folder.

This builds the service, starts it on a development database, and waits until it answers. The first build takes a minute or two, and any error is in service.log.

    export ADMIN_TOKEN=$(openssl rand -hex 16)
    stet run > service.log 2>&1 &
    until curl -sf 127.0.0.1:8080/healthz; do sleep 1; done

## An example
The ids below are those of an empty database, so the example only works the first time. To start again, stop the service and delete the database's folder, which service.log names.

First add a clerk, and sign in with her token:

    api() { curl -s -H "Authorization: Bearer $TOKEN" -X "$1" "127.0.0.1:8080$2" ${3:+--json "$3"}; echo; }
    TOKEN=$ADMIN_TOKEN
    api POST /accounts '{"name": "Ann", "role": "clerk"}'
    TOKEN=$(api POST /accounts/2/token | jq -r .token)

Enter a credit for 1,000 kg of tea, give or take 10%, and a shipment of 1,200 kg that left today:

    TODAY=$(date -u +%F)
    api POST /credits '{"number": "LC-1", "issuing_bank": "ELBEDEHH", "currency": "USD", "terms": {
      "applicant": "Hansa Tee GmbH", "beneficiary": "Merlion Exports Pte Ltd",
      "amount": 15000, "expires_on": "2035-04-30", "windows": [{"closes_on": "2035-04-15"}],
      "goods": [{"code": "TEA", "description": "Black tea", "unit": "KG", "quantity": 1000,
        "tolerance": {"plus": 10, "minus": 10}, "unit_price": 10}],
      "allows_partial_shipments": true, "allows_transhipment": false,
      "requires_packing_list": false, "transport_kind": "bill_of_lading"}}'
    api POST /credits/1/shipments '{"reference": "S1"}'
    api PUT /shipments/1/invoice '{"number": "INV-1", "issued_on": "'$TODAY'", "currency": "USD",
      "seller": "Merlion Exports Pte Ltd", "buyer": "Hansa Tee GmbH", "total": 12000,
      "lines": [{"goods": "TEA", "description": "Black tea", "quantity": 1200, "unit": "KG",
        "unit_price": 10, "amount": 12000}]}'
    api PUT /shipments/1/transport-document '{"kind": "bill_of_lading", "number": "BL-1",
      "shipped_on": "'$TODAY'", "consignee": "To order", "port_of_loading": "Singapore",
      "port_of_discharge": "Hamburg", "is_transhipped": false, "is_claused": false}'

That's too much tea. The last reply has `"verdict":"discrepant"`, with an `over_quantity` that expected `at most 1100.000 in all`. An amendment mends that once the exporter has accepted it, and the set can then be presented:

    api POST /credits/1/amendments '{"number": 1, "changes": {"goods": [{"code": "TEA", "quantity": 1400}]}}'
    api POST /amendments/1/accept '{"notice": "Email from Mr Tan"}'
    api POST /shipments/1/present '{}'    # "verdict":"clean"
    api GET /credits/1/balance            # "can_ship":300.000, since only 3,000 dollars are left
    api GET /credits/1/deadlines          # the next is to ship by 2035-04-15

A credit can also require insurance and certificates, from the start or by an amendment. Here one does, and the bank returns the set to have them added:

    api POST /credits/1/amendments '{"number": 2, "changes": {
      "insurance": {"cover_percent": 110, "risks": ["Institute Cargo Clauses (A)"]},
      "certificates": [{"code": "ORIGIN", "origin": "Sri Lanka"}]}}'
    api POST /amendments/2/accept '{"notice": "Email from Mr Tan"}'
    api POST /shipments/1/reopen
    api PUT /shipments/1/certificates/ORIGIN '{"issued_on": "'$TODAY'",
      "issuer": "Ceylon Chamber of Commerce", "origin": "Sri Lanka"}'
    api PUT /shipments/1/insurance '{"kind": "policy", "number": "MC-1", "issued_on": "'$TODAY'",
      "currency": "USD", "amount": 12000, "risks": ["Institute Cargo Clauses (A)"]}'

That leaves an `under_insured`, which expected `at least 13200.000`. Present the set despite it, and record the buyer's waiver when it comes. Then stop the service:

    ID=$(api GET /shipments/1 | jq '.discrepancies[0].id')
    api POST /shipments/1/present '{"despite": ['$ID']}'    # "verdict":"discrepant"
    api POST /shipments/1/waivers '{"discrepancy_id": '$ID', "notice": "Fax from Hansa Tee"}'
    api GET /shipments/1                                    # "verdict":"waived"
    kill $!

## What clerks have to check
The service only sees what's typed in, so clerks still check the rest by hand. That includes signatures, endorsements, and the number of originals and copies. For insurance it includes the insured voyage and goods, who issued it, who is insured, any exclusions or excess, when cover ends, and where claims are payable. For a certificate it includes its title and what it certifies, such as an inspection's result.

**Units and currencies are never converted.** A line in another unit than the credit's is a discrepancy, and adds to no total or instalment. So if no invoice, packing list or transport document gives some goods in the credit's unit, the set counts for none of them, and the balance may offer goods that it has already shipped. Its value still counts, and it can't be presented with such an invoice. Currencies go likewise: an invoice in another one uses up its goods but none of the credit's value, and can't be presented.

**A line counts for the goods whose code it has.** A set can't be presented if its invoice describes the credit's goods under a code that the credit lacks. But a line with a wrong code and other wording still counts for none of the credit's goods, so if it's presented, later sets can be clean beyond what was really shipped.

**A waiver outlasts any change that its discrepancy doesn't show.** After each of these a set can still be `waived`, so ask the buyer again, and delete the waiver if they don't agree:
- The credit's buyer is changed, by a correction or an amendment. The old buyer's waivers still count.
- The invoice grows, after the policy's currency was waived. Nothing says whether the cover is still enough.
- The invoice's total changes, after its currency was waived. Such a set can't be presented, whatever its verdict.
- The invoice's quantity changes, after another document's line in another unit was waived. The two aren't compared.
- An amendment asks for another issuer or origin, after a missing certificate with that code was waived.
- A set is dated in another instalment, after it was waived as a second shipment, or as short by the same figures.
- A set reaches the bank later still, after its lateness was waived.
- A line's unit changes, after its wrong amount was waived.
- A transport document is entered again under the same number, after its clause or its transhipment was waived.

Waivers don't follow a set to another credit, even of the same buyer, so they have to be entered again there. A waiver can be deleted while its set is with the bank, and leaves no trace. Nor does a presentation say which discrepancies were waived and which went by `despite`. So keep the buyer's notices.

**Instalments and deadlines**
- Until its transport document is entered, a set's deadline supposes that its goods leave on the last window's closing day. It may really be due sooner still, so count from the day that they did leave.
- A set that's shipped outside the windows makes up no instalment and holds no room in one, even if its date is waived. Nor does one with no transport document. The balance offers that room again, or says `instalment_missed` once the window has closed. For a set that left on the wrong day, have the windows amended.
- An open set makes up its instalment, even if it's too late to present. Check that it will go before you present the next instalment.
- A set's quantity is the largest on its documents, so a packing list that's mistyped too high hides a short shipment. Find out what really left before you have such a conflict waived.
- A late set that has never been presented can be recorded for an earlier day, and is then judged for that day.

**Documents and credits**
- Nothing limits an invoice's `charges` or `discount`, beyond the credit's value.
- A line that describes some of the credit's goods under the code of others can go with a waiver or `despite`, and counts for the others.
- Certificates aren't compared with one another, so two may give different origins.
- `I 123` and `I123` are different numbers, and so are two that differ by a pasted zero-width space. Papers that are typed again that way, or under another credit, aren't found to be repeated.
- A packing list can be replaced, but not removed. If a set should have none, cancel it and enter it again.
- `ELBEDEHH` and `ELBEDEHHXXX` are taken for two banks, so one credit could be entered under each, with two balances. Search by its number first.
- A credit can be corrected once its sets have all come back, if no amendment is accepted. Its earlier presentations are then listed under the corrected number and currency.

## Routes
| Route | What it does |
|-|-|
| `POST /credits`, `PUT /credits/:id` | Enters a credit, or corrects a typing mistake while no amendment is accepted and no set is with the bank. src/terms.stet lists the terms |
| `GET /credits?number=`, `GET /credits/:id` | Lists credits, or shows one's original terms and those in force |
| `GET /credits/:id/balance` | The value and the goods that are left, and what can be shipped in each window |
| `GET /credits/:id/deadlines` | The `next` deadline, all that are `upcoming`, and the sets that are `overdue` |
| `POST`, `GET /credits/:id/amendments` | Enters or lists amendments. src/amendments.stet lists the `changes` |
| `POST /amendments/:id/accept`, `/reject` | Records the exporter's answer, with a `notice` that says where it was given |
| `DELETE /amendments/:id` | Deletes one that's still pending |
| `POST`, `GET /credits/:id/shipments` | Starts a shipment, or lists them with their verdicts |
| `PUT /shipments/:id/invoice`, `/packing-list`, `/transport-document` | Enters or replaces a document, and checks the set. src/documents.stet lists the fields |
| `PUT`, `DELETE /shipments/:id/insurance`, `/certificates/:code` | The same for the insurance document or a certificate, or removes it (204) |
| `GET /shipments/:id?on=` | The verdict and every discrepancy, if the set reached the bank today or on the day given |
| `POST /shipments/:id/move` | Moves an open set, with its documents, to the credit `credit_id`, and checks it there. Its waivers and earlier presentations stay with the old credit |
| `POST`, `GET /shipments/:id/waivers`, `DELETE /waivers/:id` | Records the buyer's waiver of one `discrepancy_id`, with a `notice`, or lists or removes waivers |
| `POST /shipments/:id/present` | Records that the set went to the bank, today or `presented_on` an earlier day, though not one before its last presentation (409 `before_last_presentation`). `despite` has to list the id of each unwaived discrepancy |
| `POST /shipments/:id/reopen`, `DELETE /shipments/:id` | Records that the bank returned a set, or cancels one that isn't with the bank |
| `GET /credits/:id/presentations` | Every set that has gone to the bank under that credit, as it went |
| `POST /accounts`, `POST`, `DELETE /accounts/:id/token` | For an `admin`: adds a `clerk` or an `admin`, and issues or revokes their token. The first admin's only token is ADMIN_TOKEN. No route changes it, so change that setting to end it |

Every route but `GET /healthz` needs a token. Lists take `limit` and `after`, which is the last page's `next`. A write may have an `Idempotency-Key`. A refusal has an `error`, and a `code` if it's one of this service's rules. NOTES.md has the finer rules.

## Deploying it
`stet release` builds the service into out/. It needs ADMIN_TOKEN and DATABASE_URL, and takes HOST, PORT and HOSTS (the names that it answers to). Several copies can share a database. Stop all older copies when you deploy a new one.

## What's proved
`stet prove` shows that everything in this section holds for every input. The proofs are about the rows that were read, and what's handed over to be shown or saved. They can't see what SQL does. They take it on trust that two phrases or units are the same just when they differ in case or spacing, and how small each currency's coin is. The two sections after this one have everything that isn't proved.

**Amendments**
- The terms in force are the original with every change of each accepted amendment made, in the order of their numbers, and no other change. Those that are pending or rejected make no difference.

**The order of sets**
- A credit's sets are counted in this order: those with the bank, then open ones that have come back under this credit, and then the other open ones. In each open group, the first entered comes first. The sets *ahead* of a set are those before it, and no set is compared with another credit's.
- A return from the bank leaves a set that has never gone with the same documents ahead of it.

**If a check finds no discrepancy**
- The documents that the credit needs are there, and each says what the terms in force ask for. The invoice adds up, and the dates are in time.
- The invoice, packing list and transport document agree on the quantities, invoice number, packages, gross weight and marks, wherever two of them give one.
- Where insurance is required, there's a policy or an insurance certificate in the credit's currency. It lists every required risk, starts by the day of shipment, and is for at least `cover_percent` of the invoice's total plus its discount, rounded up to a coin.
- Each required certificate is there, with the issuer and origin that the credit gives. With `by_shipment`, it was issued by the day of shipment. Any invoice number or lines that it gives agree with the invoice, and the lines are of the credit's goods and units.
- The set's value, and its quantity of each of the credit's goods that it carries, are within the tolerances in force. That counts the sets ahead of it. A set's quantity is the largest that its invoice, packing list or transport document gives in the credit's unit, and its value is its invoice's total if that's in the credit's currency.
- For the goods that it carries, its instalment is within the tolerance too, counting the sets ahead that were shipped in that window. No earlier instalment was short, counting every set that was shipped in it, even an open one that may never be presented.
- Where partial shipments aren't allowed, it carries the whole credit or its whole instalment, less any `minus` tolerance, and no set ahead carried any of that.
- The presented sets, together with all of the open ones that are within the tolerances, fit the credit's value, and its quantity of the goods that this set carries.
- No set ahead has the same invoice number, transport document number or, where insurance is required, insurance number. So it shares none with another of the credit's sets that's clean or with the bank.

Where partial shipments are allowed, the reverse holds too: a set that meets all of that has no discrepancy.

**Verdicts and waivers**
- A set's verdict, alone or in a list, comes from that check if it's open, and from what was recorded if it's with the bank. It's `clean` exactly when no discrepancy was found. Otherwise it's `waived` exactly when each has a waiver with the same facts, for that same set, under the credit that it's under now.
- The waiver that's saved is for the set and the discrepancy that the request names, under the credit that the set was checked against.
- An open set whose invoice has goods that the credit lacks is `discrepant` unless it has a waiver of that very code, description, unit price, amount and currency, apart from the description's case and spacing.
- Where insurance is required, an open set that's insured in another currency is `discrepant` unless it has a waiver of that very currency and amount.
- On a credit with instalments, an open set that has a transport document is measured by itself against the instalment of the nearest window, or the earlier at a tie. It's listed as `over_instalment` if it's too large, or as `short_shipment` if it's too small where partial shipments aren't allowed, whatever else is wrong. The set is then `discrepant` unless it has a waiver of that kind for those goods.

**Presenting**
- Only an open set can be presented. It goes on record under its credit, with just what its check found for that day, and only if `despite` names each unwaived discrepancy.
- A presented invoice is in the credit's currency and units, and a line that has the description of the credit's goods has one of the credit's codes.

**The balance and the deadlines**
- Their routes work from the terms in force, all of the credit's sets and today's date.
- The `presented`, `open` and `remaining` value and quantities count every set, but a line in another unit adds to no quantity, and a set adds to no value until it has an invoice in the credit's currency.
- A set uses up the same value and quantities whatever its insurance and certificates are.
- Each line of goods' `can_ship` fits within the quantity's tolerance on top of all sets, and what it costs at the credit's price fits the remaining value. Each line is taken by itself, and goods with no price cost nothing. Each window's share is no more than that, and fits its instalment's tolerance on top of the sets whose transport documents are dated in that window.
- Nothing is offered after the expiry or a missed instalment. Otherwise, while there's value left and partial shipments are allowed, each window's share is the most that fits.
- Every open set's last day for presentation is listed as upcoming or overdue. Until its transport document is entered, that's the last window's closing day plus the days for presentation, or the expiry if that's sooner.
- The expiry is listed until it passes. So is each window that hasn't closed, if an open set's goods haven't left, or if partial shipments are allowed and it has room for more. `next` is the earliest that hasn't passed.

**Access**
- Every route but `GET /healthz` asks for a token, and those for accounts ask for an admin's.

## What's checked as it runs
- The terms in force are checked for flaws each time that they're worked out, and a flaw fails the request. So they never have a code on two lines of goods, or a day in two windows. That the instalments fit the quantities is checked as a credit is entered, corrected or amended.
- The database refuses to change an answered amendment, an amendment's number or changes, a presented set, the record of a presentation, the wording of a waiver, or a credit that's in use. It also refuses a presentation that's dated before another of the same set, or that's under another credit than its set's. A set's row names one credit, and the database refuses a move that also changes its id, reference or documents. Transactions are serializable.

## What's only tested
`stet test --scripts` tries these on examples and on generated cases, and nothing proves them.

**Amendments**
- Sound terms are taken, and flawed ones are refused, such as those that give a field, a risk or a certificate's code twice.
- A certificate can be required just when it can be entered. That's tried on every short code of letters, dots and slashes.

**Checks**
- Two phrases or units are the same just when they differ in case or spacing, and each currency has the right coin.
- The sets that have come back are found, and so is the number of days to a window.
- A set with several discrepancies has them all listed. Each has the right words and place in the list, and a `repeated_document` names the right set.
- Where partial shipments aren't allowed, a set that meets the terms has no discrepancy.

**Waivers and presenting**
- Another quantity, unit, date, certificate or risk makes another discrepancy, with another id. That includes the quantity and unit of goods that the credit lacks.
- A discrepancy keeps its id from one version to the next, and older waivers still hold for a set that's with the bank.
- A set that may be presented is taken, for the day that was asked for, which can't be in the future. Refusals come in the right order.
- A presented set keeps the result of its check, whatever is amended later.

**The balance and the deadlines**
- Where partial shipments aren't allowed, `can_ship` is the most that fits, which may be less than the one set has to carry, and a window that has room has a deadline.
- `can_ship` adds up several instalments, `stopped_by` gives the right reason, and a full window's deadline is left out.
- Insurance and certificates change nothing else in the balance, and no deadline. A line in another unit changes no discrepancy in an instalment, and no deadline.

**The rest of the service**
- The statements read and write the right rows. That's partly tried against a plain model of two credits, under generated actions that include moves.
- A moved set uses up only its new credit. A move is refused when it should be, and then changes nothing.
- Each route has the right path and JSON, and dates are Singapore's.
- Tokens are checked, and an admin's is told from a clerk's.
- A retry after a lost reply presents no set twice, and clerks can act at once.

Each module's tests are beside it, and those that run the whole server are in src/scenes/, by subject. test/two_copies.py races two real copies. slow/largest.py fills a credit to its limits, where a check takes about a second. test/largest_certificates.py does that with insurance and certificates, and test/largest_unknown_goods.py with goods that the credit lacks.
