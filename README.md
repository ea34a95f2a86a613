# Letter of Credit Checker

An HTTP service on Postgres that checks each partial shipment's documents against a letter of credit and its accepted amendments, before they go to the bank.
