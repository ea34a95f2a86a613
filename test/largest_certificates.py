#!/usr/bin/env python3
"""Fills a credit with insurance and certificates at their limits, and checks its sets."""
from service import credit, day, documents, running


def words(n):
    """Returns 300 characters that are slow to compare with others."""
    return "É " * 147 + f"{n:06}"


GOODS = [{"code": f"G{n}", "description": "x", "unit": words(0), "quantity": 1000} for n in range(100)]
CODES = [f"C{n}" for n in range(20)]
REQUIRED = {
    "insurance": {"risks": [words(n) for n in range(20)]},
    "certificates": [{"code": code, "issuer": words(0), "origin": words(0)} for code in CODES],
}


def policy(id):
    """It lists 50 risks, and none that's required."""
    return {
        "kind": "policy", "number": words(id), "issued_on": day(-1), "currency": "USD", "amount": 220,
        "risks": [words(n) for n in range(20, 70)],
    }


def certificate(line_count):
    """Its goods aren't the credit's, so it conflicts with the invoice on all of those."""
    lines = [{"goods": f"X{n}", "quantity": 1, "unit": words(n)} for n in range(line_count)]
    return {"issued_on": day(-1), "issuer": words(0), "origin": words(0), "lines": lines}


with running() as service:
    path = f"/credits/{service.timed('POST', '/credits', credit('LC-1', GOODS, **REQUIRED))['id']}"
    ids = [service.ok("POST", f"{path}/shipments", {"reference": f"S{n}"})["id"] for n in range(20)]
    for id in ids:
        for code in CODES:
            service.ok("PUT", f"/shipments/{id}/certificates/{code}", certificate(1))
    for id in ids:
        service.ok("PUT", f"/shipments/{id}/insurance", policy(id))
        service.ok("PUT", f"/shipments/{id}/invoice", documents(id, GOODS * 2, 1, day(-1))["invoice"])

    refusals = (
        service.send("PUT", f"/shipments/{id}/certificates/{code}", certificate(200))
        for id in ids
        for code in CODES
    )
    assert next(reply for status, reply in refusals if status != 200)["code"] == "credit_full"

    for n in range(1, 100):
        amendment = service.ok("POST", f"{path}/amendments", {"number": n, "changes": REQUIRED})
        service.ok("POST", f"/amendments/{amendment['id']}/accept", {"notice": "email"})

    shipment = f"/shipments/{ids[0]}"
    service.timed("PUT", f"{shipment}/certificates/C0", certificate(200))
    found = [each["id"] for each in service.timed("PUT", f"{shipment}/insurance", policy(ids[0]))["discrepancies"]]

    # Two missing documents, 20 risks, and on each certificate 200 unknown goods and 300 conflicts.
    assert len(found) == len(set(found)) == 2 + 20 + 20 * 500, len(found)
    assert service.timed("POST", f"{shipment}/present", {"despite": found})["verdict"] == "discrepant"
    for view in ["", "/amendments", "/shipments", "/presentations", "/deadlines"]:
        service.timed("GET", path + view)
    assert service.timed("GET", f"{path}/balance")["goods"][0]["remaining"] == 1000 - 2 * len(ids)

    # A set with the largest certificates leaves the full credit, and can't come back once it has grown.
    full = service.timed("POST", f"{shipment}/reopen")["credit_id"]
    other = service.ok("POST", "/credits", credit("LC-2", GOODS, **REQUIRED))["id"]
    service.timed("POST", f"{shipment}/move", {"credit_id": other})
    service.ok("PUT", f"{shipment}/packing-list", {"issued_on": day(-1), "lines": certificate(200)["lines"]})
    assert service.send("POST", f"{shipment}/move", {"credit_id": full})[1]["code"] == "credit_full"
    service.ok("DELETE", f"{shipment}/certificates/C0")
    service.timed("POST", f"{shipment}/move", {"credit_id": full})

    service.timed("DELETE", f"/shipments/{ids[1]}/insurance")
    service.timed("DELETE", f"/shipments/{ids[1]}/certificates/C0")
