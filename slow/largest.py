#!/usr/bin/env python3
"""Fills a credit to every limit, and then sends each route through it.

It takes a few minutes. Set PROGRAM to the built service, PORT to a free port and DATABASE_URL to an
empty database.
"""
import pathlib
import sys

sys.path.append(str(pathlib.Path(__file__).resolve().parent.parent / "test"))
from service import credit, day, documents, running

GOODS = [
    {"code": f"G{n}", "description": "x", "unit": "KG", "quantity": 1_000_000, "unit_price": 1}
    for n in range(100)
]

# No instalment is met, so that a set in the last window has thousands of discrepancies.
WINDOWS = [
    {"opens_on": day(n), "closes_on": day(n), "instalment": {each["code"]: 9999 for each in GOODS}}
    for n in range(-60, 0)
]


def number(id):
    """Returns a number that's slow to compare with the others, of 300 characters with its prefix."""
    return "É " * 147 + f"{id:05}"


with running() as service:
    path = f"/credits/{service.timed('POST', '/credits', credit('LC-1', GOODS, windows=WINDOWS))['id']}"
    ids = [service.ok("POST", f"{path}/shipments", {"reference": f"S{n}"})["id"] for n in range(500)]
    assert service.send("POST", f"{path}/shipments", {"reference": "X"})[1]["code"] == "credit_full"

    refusals = (
        service.send("PUT", f"/shipments/{id}/{name}", body)
        for id in reversed(ids)
        for name, body in documents(number(id), GOODS * 2, 1, day(-1)).items()
    )
    assert next(reply for status, reply in refusals if status != 200)["code"] == "credit_full"

    changes = {"windows": WINDOWS, "goods": [{"code": each["code"], "description": "y" * 1500} for each in GOODS]}
    amendments = [
        service.ok("POST", f"{path}/amendments", {"number": n, "changes": changes})["id"]
        for n in range(1, 99)
    ]
    amendments.append(service.timed("POST", f"{path}/amendments", {"number": 99, "changes": changes})["id"])
    for id in amendments[:-1]:
        service.ok("POST", f"/amendments/{id}/accept", {"notice": "email"})
    service.timed("POST", f"/amendments/{amendments[-1]}/accept", {"notice": "email"})

    shipment = f"/shipments/{ids[-1]}"
    found = [each["id"] for each in service.timed("GET", shipment)["discrepancies"]]
    assert len(found) == 59 * 100 + 200, len(found)
    service.timed("POST", f"{shipment}/waivers", {"discrepancy_id": found[0], "notice": "email"})
    assert service.timed("POST", f"{shipment}/present", {"despite": found[1:]})["verdict"] == "discrepant"
    for view in ["", "/amendments", "/presentations", "/balance", "/deadlines"]:
        service.timed("GET", path + view)

    page = service.timed("GET", f"{path}/shipments")
    while "next" in page:
        page = service.timed("GET", f"{path}/shipments?after={page['next']}")
    full = service.timed("POST", f"{shipment}/reopen")["credit_id"]

    # The set goes to another credit and back, and then there's no room for one more.
    other = service.ok("POST", "/credits", credit("LC-2", GOODS, windows=WINDOWS))["id"]
    service.timed("POST", f"{shipment}/move", {"credit_id": other})
    assert [each["id"] for each in service.timed("POST", f"{shipment}/move", {"credit_id": full})["discrepancies"]] == found
    extra = service.ok("POST", f"/credits/{other}/shipments", {"reference": "X"})["id"]
    assert service.send("POST", f"/shipments/{extra}/move", {"credit_id": full})[1]["code"] == "credit_full"
    service.timed("DELETE", shipment)

    # This makes room for a larger invoice.
    for id in ids[-8:-2]:
        service.ok("DELETE", f"/shipments/{id}")

    # Each line has a code that the credit lacks, so its words are compared with all of the goods'.
    others = [{"code": f"X{n}", "description": f"{'y' * 1000}{n}", "unit": "KG"} for n in range(200)]
    shipment = f"/shipments/{ids[-2]}"
    shown = service.timed("PUT", f"{shipment}/invoice", documents(number(ids[-2]), others, 1, day(-1))["invoice"])
    service.timed("POST", f"{shipment}/present", {"despite": [each["id"] for each in shown["discrepancies"]]})
