# Letter of Credit Checker

An HTTP service on Postgres that checks each partial shipment's documents against a letter of credit and its accepted amendments, before they go to the bank. It lists every discrepancy, what can still be shipped and which deadline comes next. It checks what clerks type in, for an invoice, a packing list and a transport document. NOTES.md has the open questions and the finer rules.

Units are never converted. A line in another unit than the credit's is a discrepancy, and adds to no quantity. So if no document gives some goods in the credit's unit, the set counts for none of them, and the balance may offer goods that it has already shipped. Its value still counts, and it can't be presented with such an invoice.

## Running it
It needs Postgres 14 or later to be installed.

    export ADMIN_TOKEN=$(openssl rand -hex 16)
    stet run    # builds it, and serves http://127.0.0.1:8080 on a development database

`stet release` builds it into out/. That needs ADMIN_TOKEN and DATABASE_URL, and takes HOST, PORT and HOSTS (the names that it answers to). Several copies can share a database.

## An example
In another shell with the same ADMIN_TOKEN, add a clerk:

    api() { curl -s -H "Authorization: Bearer $TOKEN" -X "$1" "127.0.0.1:8080$2" ${3:+--json "$3"}; echo; }
    TOKEN=$ADMIN_TOKEN
    api POST /accounts '{"name": "Ann", "role": "clerk"}'
    TOKEN=$(api POST /accounts/2/token | jq -r .token)

Enter a credit for 1,000 kg of tea, give or take 10%, and a shipment of 1,200 kg:

    api POST /credits '{"number": "LC-1", "issuing_bank": "ELBEDEHH", "currency": "USD", "terms": {
      "applicant": "Hansa Tee GmbH", "beneficiary": "Merlion Exports Pte Ltd",
      "amount": 15000, "expires_on": "2035-04-30", "windows": [{"closes_on": "2035-04-15"}],
      "goods": [{"code": "TEA", "description": "Black tea", "unit": "KG", "quantity": 1000,
        "tolerance": {"plus": 10, "minus": 10}, "unit_price": 10}],
      "allows_partial_shipments": true, "allows_transhipment": false,
      "requires_packing_list": false, "transport_kind": "bill_of_lading"}}'
    api POST /credits/1/shipments '{"reference": "S1"}'
    api PUT /shipments/1/invoice '{"number": "INV-1", "issued_on": "2027-01-04", "currency": "USD",
      "seller": "Merlion Exports Pte Ltd", "buyer": "Hansa Tee GmbH", "total": 12000,
      "lines": [{"goods": "TEA", "description": "Black tea", "quantity": 1200, "unit": "KG",
        "unit_price": 10, "amount": 12000}]}'
    api PUT /shipments/1/transport-document '{"kind": "bill_of_lading", "number": "BL-1",
      "shipped_on": "'$(date -u +%F)'", "consignee": "To order", "port_of_loading": "Singapore",
      "port_of_discharge": "Hamburg", "is_transhipped": false, "is_claused": false}'

The last reply has `"verdict":"discrepant"`, with an `over_quantity` that expected `at most 1100.000 in all`. An amendment mends that, once the exporter has accepted it:

    api POST /credits/1/amendments '{"number": 1, "changes": {"goods": [{"code": "TEA", "quantity": 1400}]}}'
    api POST /amendments/1/accept '{"notice": "Email from Mr Tan"}'
    api POST /shipments/1/present '{}'    # "verdict":"clean"
    api GET /credits/1/balance            # "can_ship":300.000, since only 3,000 dollars are left
    api GET /credits/1/deadlines          # the next is to ship by 2035-04-15

## Routes
| Route | What it does |
|-|-|
| `POST /credits`, `PUT /credits/:id` | Enters a credit, or corrects a typing mistake. src/terms.stet lists the terms |
| `GET /credits?number=`, `GET /credits/:id` | Lists credits, or shows one's original terms and those in force |
| `GET /credits/:id/balance` | The value and the goods that are left, and what can be shipped in each window |
| `GET /credits/:id/deadlines` | The `next` deadline, all that are `upcoming`, and the sets that are `overdue` |
| `POST`, `GET /credits/:id/amendments` | Enters or lists amendments. src/amendments.stet lists the `changes` |
| `POST /amendments/:id/accept`, `/reject` | Records the exporter's answer, with a `notice` that says where it was given |
| `DELETE /amendments/:id` | Deletes one that's still pending |
| `POST`, `GET /credits/:id/shipments` | Starts a shipment, or lists them with their verdicts |
| `PUT /shipments/:id/invoice`, `/packing-list`, `/transport-document` | Enters or replaces a document, and checks the set. src/documents.stet lists the fields |
| `GET /shipments/:id?on=` | The verdict and every discrepancy, if the set reached the bank today or on the day given |
| `POST`, `GET /shipments/:id/waivers`, `DELETE /waivers/:id` | Records the buyer's waiver of one `discrepancy_id`, with a `notice`, or lists or removes waivers |
| `POST /shipments/:id/present` | Records that the set went to the bank, today or `presented_on` an earlier day. `despite` has to list the id of each unwaived discrepancy |
| `POST /shipments/:id/reopen`, `DELETE /shipments/:id` | Records that the bank returned a set, or cancels one that isn't with the bank |
| `GET /credits/:id/presentations` | Every set that has gone to the bank, as it went |
| `POST /accounts`, `POST`, `DELETE /accounts/:id/token` | For an `admin`: adds a `clerk` or an `admin`, and issues or revokes their token |

A verdict is `clean` (no discrepancies), `waived` (the buyer has waived each one) or `discrepant`. All but `GET /healthz` need a token. Lists take `limit` and `after`, which is the last page's `next`. A write may have an `Idempotency-Key`. A refusal has an `error`, and a `code` if it's one of this service's rules.

## What's proved
- Amendments that are pending or rejected make no difference to the terms in force. That an accepted one makes all of its changes is only tested.
- If a check finds no discrepancy, the set's value, and its quantity of each of the credit's goods that it carries, are within the tolerances in force. That counts every other presented set, and every open set entered before it. A set's quantity is the largest that any of its documents gives in the credit's unit.
- A verdict is `clean` exactly when no discrepancy was found. Otherwise it's `waived` exactly when each has a waiver for that same shipment, with the same facts.
- The balance's `presented`, `open` and `remaining` quantities count every set in that way, so a line in another unit adds nothing to them. That two spellings are the same unit just when they differ in case or spacing is only tested.
- The value that's shown as remaining, and each line of goods' `can_ship`, fit within the credit's tolerances on top of all of its shipments. That they're no smaller than they should be, and each window's share, are only tested.
- Of the deadlines that were found, the list of those upcoming drops none that hasn't passed, and starts with the earliest. Finding them is only tested.

## What's checked at run time, or only tested
- The database refuses to change an answered amendment, a presented set, the record of a presentation, the wording of a waiver, or a credit that's in use. Transactions are serializable.
- That a presented set keeps the result of its check, whatever is amended later, is tested.
- Finding every other kind of discrepancy is tested, as are instalments, and that the routes load the right rows and show what the proved functions return.
- That a line in another unit changes no instalment or deadline, and that documents' quantities are only compared in one unit, are tested on generated sets.
- Sign-in, a lost reply, and clerks who act at once are tested in src/main.tests. test/two_copies.py races two real copies, and slow/largest.py fills a credit to its limits, where a check takes about a second.
