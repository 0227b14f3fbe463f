#!/usr/bin/env python3
"""Asks the built server for the largest findings that its limits allow."""
import datetime
import json
import os
import re
import subprocess
import time
import urllib.error
import urllib.request
from concurrent.futures import ThreadPoolExecutor

TOKEN = "the-admin-token-for-this-script"
MAX_ACCEPTED = 200
PAGE_SIZE = 50
LABEL = "\U0001d160" * 200  # Each takes four bytes, and twelve once it's normalized.
PASSAGE = LABEL * 10


def call(method, path, body=None):
    data = None if body is None else json.dumps(body).encode()
    headers = {"authorization": f"Bearer {TOKEN}", "content-type": "application/json"}
    request = urllib.request.Request(os.environ["URL"] + path, data, headers, method=method)
    try:
        with urllib.request.urlopen(request, timeout=60) as reply:
            return reply.status, json.load(reply)
    except urllib.error.HTTPError as refusal:
        return refusal.code, json.load(refusal)


def get(path):
    started = time.monotonic()
    status, body = call("GET", path)
    assert status == 200, (path, status, body)
    print(f"{path} took {time.monotonic() - started:.2f} s")
    return body


def add(path, **fields):
    status, body = call("POST", path, fields)
    assert status == 201, (path, status, body)
    return body["id"]


def enter(**fields):
    return add("/records", source=PASSAGE, quote=PASSAGE, **fields)


def accept(record):
    return call("POST", f"/records/{record}/accept")[0]


def accept_all_but_one(records):
    """The last two race for the last place. The loser gets one when a record is retracted."""
    assert all(accept(record) == 200 for record in records[:-2])
    with ThreadPoolExecutor(2) as pool:
        statuses = list(pool.map(accept, records[-2:]))
    assert sorted(statuses) == [200, 409]

    # The first record stays, since a term is only sure to cover 1 January because of it.
    loser = records[-2:][statuses.index(409)]
    assert call("POST", f"/records/{records[1]}/retract", {"reason": PASSAGE})[0] == 200
    assert accept(loser) == 200


def fill_seat(kind, person, organization, term_count):
    term = dict(kind=kind, person_id=person, organization_id=organization, title=LABEL)
    terms = [add("/terms", **term, separate=True) for _ in range(term_count)]
    status, refusal = call("POST", "/terms", term)
    assert status == 409 and re.findall(r"\d+", refusal["error"]) == [str(id) for id in terms[:10]]

    # A mention on every other day leaves as many gaps as there can be.
    days = [datetime.date(2019, 1, 1) + datetime.timedelta(2 * n) for n in range(MAX_ACCEPTED + 1)]
    accept_all_but_one([
        enter(term_id=terms[n % term_count], says="serving_in", period=str(day))
        for n, day in enumerate(days)
    ])


def check_largest_findings():
    agency, company, restless = (
        add("/entities", kind=kind, name=LABEL) for kind in ["agency", "company", "person"]
    )
    steady = add("/entities", kind="person", name="Ada Vale")
    for person, term_count in [(restless, MAX_ACCEPTED + 1), (steady, 1)]:
        fill_seat("appointment", person, agency, term_count)
        fill_seat("directorship", person, company, term_count)

    awards = [
        add("/awards", agency_id=agency, company_id=company, title=LABEL) for _ in range(PAGE_SIZE)
    ]
    accept_all_but_one([
        enter(award_id=awards[0], says="awarded_in", period="2019") for _ in range(MAX_ACCEPTED + 1)
    ])
    for award in awards[1:]:
        assert accept(enter(award_id=award, says="awarded_in", period="2019")) == 200

    for person, verdict in [(restless, "possible"), (steady, "certain")]:
        page = get(f"/findings?person_id={person}")["items"]
        assert [finding["verdict"] for finding in page] == [verdict] * PAGE_SIZE

        finding = get(f"/awards/{awards[0]}/findings/{person}")
        assert len(finding["record_ids"]) == 3 * MAX_ACCEPTED
        assert [record["id"] for record in finding["records"]] == finding["record_ids"]

    for _ in range(100):
        add("/accounts", name=LABEL[:100], role="reporter")

    for path in ["/accounts", "/terms", "/records"]:
        assert len(get(path)["items"]) == 100


def wait_until_ready(server):
    for _ in range(600):
        assert server.poll() is None, "the server stopped"
        try:
            urllib.request.urlopen(os.environ["URL"] + "/healthz", timeout=5).close()
            return
        except OSError:
            time.sleep(0.1)
    raise AssertionError("the server didn't start")


with subprocess.Popen([os.environ["PROGRAM"]], env={**os.environ, "ADMIN_TOKEN": TOKEN}) as server:
    try:
        wait_until_ready(server)
        check_largest_findings()
    finally:
        server.terminate()
