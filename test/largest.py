#!/usr/bin/env python3
"""Asks the built server for the largest findings and merges that its limits allow."""
import datetime
import re
from concurrent.futures import ThreadPoolExecutor
from functools import partial

from api import add, call, get, running_server, undo

MAX_ACCEPTED = 200
MAX_PAIRS = 100
CHAIN = 200  # Nothing limits a chain of merges.
PAGE_SIZE = 50
LABEL = "\U0001d160" * 200  # Each takes four bytes, and twelve once it's normalized.
PASSAGE = LABEL * 10


def enter(**fields):
    return add("/records", source=PASSAGE, quote=PASSAGE, **fields)


def accept(record):
    return call("POST", f"/records/{record}/accept")[0]


def merge(kind, duplicate, into, **more):
    fields = dict(kind=kind, duplicate_id=duplicate, into_id=into, reason=PASSAGE)
    return call("POST", "/merges", fields | more)


def accept_all_but_one(records):
    """The last two race for the last place. The loser gets one when a record is retracted."""
    assert all(accept(record) == 200 for record in records[:-2])
    with ThreadPoolExecutor(2) as pool:
        statuses = list(pool.map(accept, records[-2:]))
    assert sorted(statuses) == [200, 409]

    # The first record stays, since a term is only sure to cover 1 January because of it.
    loser = records[-2:][statuses.index(409)]
    assert call("POST", f"/records/{records[1]}/retract", {"reason": PASSAGE})[0] == 200
    assert accept(loser) == 200


def mention(n):
    """A mention on every other day leaves as many gaps as there can be."""
    return dict(says="serving_in", period=str(datetime.date(2019, 1, 1) + datetime.timedelta(2 * n)))


def long_service(n):
    """A range of winters is the longest period to write."""
    return dict(says="serving_throughout", period=f"winter {2018 - n}/{2019 - n}..winter 9997/9998")


def fill_seat(kind, person, organization, term_count, statement):
    term = dict(kind=kind, person_id=person, organization_id=organization, title=LABEL)
    terms = [add("/terms", **term, separate=True) for _ in range(term_count)]
    status, refusal = call("POST", "/terms", term)
    assert status == 409 and re.findall(r"\d+", refusal["error"]) == [str(id) for id in terms[:10]]

    accept_all_but_one([
        enter(term_id=terms[n % term_count], **statement(n)) for n in range(MAX_ACCEPTED + 1)
    ])


def check_largest_findings():
    agency, company, restless = (
        add("/entities", kind=kind, name=LABEL) for kind in ["agency", "company", "person"]
    )
    steady = add("/entities", kind="person", name="Ada Vale")
    veteran = add("/entities", kind="person", name="Bo Lund")
    careers = [(restless, MAX_ACCEPTED + 1, mention), (steady, 1, mention), (veteran, 1, long_service)]
    for person, term_count, statement in careers:
        fill_seat("appointment", person, agency, term_count, statement)
        fill_seat("directorship", person, company, term_count, statement)

    awards = [
        add("/awards", agency_id=agency, company_id=company, title=LABEL) for _ in range(PAGE_SIZE)
    ]
    accept_all_but_one([
        enter(award_id=awards[0], says="awarded_in", period="2019") for _ in range(MAX_ACCEPTED + 1)
    ])
    for award in awards[1:]:
        assert accept(enter(award_id=award, says="awarded_in", period="2019")) == 200

    for person, verdict in [(restless, "possible"), (steady, "certain"), (veteran, "certain")]:
        page = get(f"/findings?person_id={person}")["items"]
        assert [finding["verdict"] for finding in page] == [verdict] * PAGE_SIZE

        finding = get(f"/awards/{awards[0]}/findings/{person}")
        assert len(finding["record_ids"]) == 3 * MAX_ACCEPTED
        assert [record["id"] for record in finding["records"]] == finding["record_ids"]

    for _ in range(100):
        add("/accounts", name=LABEL[:100], role="reporter")

    for path in ["/accounts", "/terms", "/records"]:
        assert len(get(path)["items"]) == 100

    assert merge("entity", restless, steady, separate=True)[1]["code"] == "too_many_records"
    assert merge("award", awards[1], awards[0])[1]["code"] == "too_many_records"


def add_entities(kind, label, count):
    return [add("/entities", kind=kind, name=f"{label} {n} {LABEL}"[:200]) for n in range(count)]


def check_largest_merges():
    """Each person is merged into the next, and then the last with as many terms as can be."""
    [agency], [company] = add_entities("agency", "Large", 1), add_entities("company", "Large", 1)
    people = add_entities("person", "Large", CHAIN + 2)
    award = add("/awards", agency_id=agency, company_id=company, title=LABEL)
    office = add("/terms", kind="appointment", person_id=people[0], organization_id=agency, title="x")
    seat = dict(kind="directorship", organization_id=company, title=LABEL, separate=True)
    terms = [add("/terms", person_id=id, **seat) for id in people[:1] * MAX_PAIRS + people[-1:]]
    records = [enter(award_id=award, says="awarded_in", period="2019-09-12")] + [
        enter(term_id=term, says="serving_in", period="2019-09-12")
        for term in [office] + (terms * 2)[:MAX_ACCEPTED]
    ]
    assert all(accept(record) == 200 for record in records)

    merges = [merge("entity", *pair)[1]["id"] for pair in zip(people, people[1:-1])]
    pairs = [dict(duplicate_id=one, into_id=other) for one, other in zip(terms, terms[1:])]
    merges.append(merge("entity", *people[-2:], same_terms=pairs)[1]["id"])
    finding = get(f"/awards/{award}/findings/{people[0]}")
    assert finding["verdict"] == "certain" and finding["record_ids"] == records
    assert finding["merge_ids"] == merges and len(finding["person"]["also_known_as"]) == CHAIN + 1
    assert [term["id"] for term in finding["directorships"]] == terms[-1:]
    assert len(get("/merges")["items"]) == 100

    assert undo(merges[-1], PASSAGE)[0] == 200 and undo(merges[CHAIN // 2], PASSAGE)[0] == 200
    finding = get(f"/awards/{award}/findings/{people[0]}")
    assert finding["person"]["id"] == people[CHAIN // 2]
    assert [term["id"] for term in finding["directorships"]] == terms[:-1]


def race(*requests):
    with ThreadPoolExecutor(len(requests)) as pool:
        return list(pool.map(lambda send: send()[0], requests))


def check_merges_that_race(label):
    one, two, three = add_entities("person", label, 3)
    ring = [(one, two), (two, three), (three, one)]
    statuses = race(*(partial(merge, "entity", *pair) for pair in ring))
    assert sorted(statuses) == [201, 201, 409], statuses

    agencies, [company] = add_entities("agency", label, 2), add_entities("company", label, 1)
    awards = [add("/awards", agency_id=id, company_id=company, title="x") for id in agencies]
    of_agencies = merge("entity", *agencies)[1]["id"]
    statuses = race(partial(undo, of_agencies, PASSAGE), partial(merge, "award", *awards))
    assert statuses in ([200, 400], [409, 201]), statuses


with running_server():
    check_largest_findings()
    check_largest_merges()
    for n in range(20):
        check_merges_that_race(f"Race {n}")
