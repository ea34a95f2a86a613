"""Helpers for the scripts that run the built service."""
import contextlib
import datetime
import json
import os
import subprocess
import time
import urllib.error
import urllib.request

TOKEN = "a token for the scripts alone"
SINGAPORE = datetime.timezone(datetime.timedelta(hours=8))


def day(offset):
    return str(datetime.datetime.now(SINGAPORE).date() + datetime.timedelta(days=offset))


class Service:
    def __init__(self, port):
        self.url = f"http://127.0.0.1:{port}"

    def send(self, method, path, body=None):
        """Returns the reply's status and its JSON."""
        data = None if body is None else json.dumps(body, separators=(",", ":")).encode()
        headers = {"authorization": f"Bearer {TOKEN}", "content-type": "application/json"}
        request = urllib.request.Request(self.url + path, data, headers, method=method)
        try:
            reply = urllib.request.urlopen(request, timeout=60)
        except urllib.error.HTTPError as refusal:
            reply = refusal
        with reply:
            return reply.status, json.loads(reply.read() or "null")

    def ok(self, method, path, body=None):
        status, reply = self.send(method, path, body)
        assert status < 300, (method, path, status, reply)
        return reply

    def timed(self, method, path, body=None):
        """Like `ok`, and prints how long the reply took."""
        started = time.monotonic()
        reply = self.ok(method, path, body)
        print(f"{time.monotonic() - started:5.2f} s  {method} {path}")
        return reply


@contextlib.contextmanager
def running(copy=0):
    port = int(os.environ["PORT"]) + copy
    settings = {**os.environ, "PORT": str(port), "ADMIN_TOKEN": TOKEN}
    with open(f"service-{copy}.log", "w") as log:
        process = subprocess.Popen([os.environ["PROGRAM"]], env=settings, stderr=log)
    try:
        service = Service(port)
        for _ in range(600):
            assert process.poll() is None, open(log.name).read()
            with contextlib.suppress(OSError):
                if service.send("GET", "/credits")[0] == 200:
                    break
            time.sleep(0.1)
        yield service
    finally:
        process.terminate()
        process.wait(60)


def credit(number, goods, **terms):
    return {
        "number": number, "issuing_bank": "ELBEDEHH", "currency": "USD",
        "terms": {
            "applicant": "Buyer", "beneficiary": "Seller", "amount": 1_000_000_000,
            "expires_on": day(90), "windows": [{"closes_on": day(60)}], "goods": goods,
            "allows_partial_shipments": True, "allows_transhipment": False,
            "transport_kind": "bill_of_lading", **terms,
        },
    }


def documents(number, goods, quantity, shipped_on):
    """Returns a set that has a line for each of `goods`, by the name of each document's route."""
    lines = [{"goods": each["code"], "quantity": quantity, "unit": each["unit"]} for each in goods]
    priced = [
        {**line, "description": each["description"], "unit_price": 1, "amount": quantity}
        for line, each in zip(lines, goods)
    ]
    return {
        "invoice": {
            "number": f"I{number}", "issued_on": shipped_on, "seller": "Seller", "buyer": "Buyer",
            "currency": "USD", "lines": priced, "total": quantity * len(goods),
        },
        "packing-list": {"issued_on": shipped_on, "lines": lines},
        "transport-document": {
            "kind": "bill_of_lading", "number": f"B{number}", "shipped_on": shipped_on, "lines": lines,
            "consignee": "Buyer", "port_of_loading": "Singapore", "port_of_discharge": "Hamburg",
            "is_transhipped": False, "is_claused": False,
        },
    }
