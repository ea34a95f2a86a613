#!/usr/bin/env python3
"""Twelve clerks race through two copies of the service, for a credit that covers three sets.

Then they race to put sets with the same reference under one credit.
"""
from concurrent.futures import ThreadPoolExecutor

from service import credit, day, documents, running

TEA = [{"code": "TEA", "description": "Tea", "unit": "KG", "quantity": 1000, "tolerance": {"plus": 10}}]

with running(0) as first, running(1) as second:
    path = f"/credits/{first.ok('POST', '/credits', credit('LC-1', TEA))['id']}"
    ids = [first.ok("POST", f"{path}/shipments", {"reference": f"S{n}"})["id"] for n in range(12)]

    def enter_and_present(id):
        service = [first, second][id % 2]
        for name, body in documents(id, TEA, 300, day(-1)).items():
            service.ok("PUT", f"/shipments/{id}/{name}", body)
        return service.send("POST", f"/shipments/{id}/present", {})[0]

    with ThreadPoolExecutor(len(ids)) as pool:
        statuses = list(pool.map(enter_and_present, ids))

    assert set(statuses) == {200, 409}, statuses
    verdicts = [each["verdict"] for each in second.ok("GET", f"{path}/shipments")["items"]]
    assert verdicts.count("clean") == 3, verdicts
    assert first.ok("GET", f"{path}/balance")["goods"][0]["presented"] == 300 * statuses.count(200) <= 900

    others = [first.ok("POST", "/credits", credit(f"LC-{n}", TEA))["id"] for n in range(2, 9)]
    target = others.pop()
    for reference in [f"R{n}" for n in range(20)]:
        new = {"reference": reference}
        moving = [first.ok("POST", f"/credits/{id}/shipments", new)["id"] for id in others]
        calls = [(f"/shipments/{id}/move", {"credit_id": target}) for id in moving]
        calls += [(f"/credits/{target}/shipments", new)] * 6
        with ThreadPoolExecutor(len(calls)) as pool:
            replies = list(pool.map(lambda n: [first, second][n % 2].send("POST", *calls[n]), range(len(calls))))

        refusals = [(status, reply.get("code")) for status, reply in replies if status > 201]
        assert refusals == [(409, "already_entered")] * 11, replies
