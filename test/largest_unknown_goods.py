#!/usr/bin/env python3
"""Fills a credit with the longest invoices of goods that it lacks, shipped outside its 60 windows."""
from service import credit, day, documents, running

GOODS = [{"code": f"G{n}", "description": "x", "unit": "KG", "quantity": 1000} for n in range(100)]
WINDOWS = [
    {"opens_on": day(n), "closes_on": day(n), "instalment": {each["code"]: 10 for each in GOODS}}
    for n in range(5, 65)
]


def unknown(number, words):
    """Its invoice is nearly as large as a request can be, and is slow to compare."""
    others = [{"code": f"X{n}", "description": words * 170, "unit": "KG"} for n in range(200)]
    return documents(number, others, 1, day(-1))


with running() as service:
    terms = {"windows": WINDOWS, "allows_partial_shipments": False, "requires_packing_list": False}
    path = f"/credits/{service.timed('POST', '/credits', credit('LC-1', GOODS, **terms))['id']}"
    for n in range(60):
        shipment = f"/shipments/{service.ok('POST', f'{path}/shipments', {'reference': f'S{n}'})['id']}"
        papers = unknown(n, "É ")
        service.ok("PUT", f"{shipment}/transport-document", {**papers["transport-document"], "lines": []})
        found = [each["id"] for each in service.ok("PUT", f"{shipment}/invoice", papers["invoice"])["discrepancies"]]
        service.ok("POST", f"{shipment}/present", {"despite": found})
        service.ok("POST", f"{shipment}/reopen")

    # The date, 200 unknown goods, and 100 goods that are short of the first instalment.
    assert len(found) == len(set(found)) == 1 + 200 + 100, len(found)
    service.timed("POST", f"{shipment}/waivers", {"discrepancy_id": found[0], "notice": "email"})
    for words, is_waived in [("È ", False), ("é ", True)]:
        shown = service.timed("PUT", f"{shipment}/invoice", unknown(n, words)["invoice"])
        assert ("waiver_id" in shown["discrepancies"][0]) == is_waived

    service.timed("POST", f"{shipment}/present", {"despite": found[1:]})
    for view in ["/shipments", "/presentations", "/balance", "/deadlines"]:
        service.timed("GET", path + view)
