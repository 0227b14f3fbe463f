#!/usr/bin/env python3
"""Lists findings and undoes merges on a desk of 200,000 awards, whose statistics are stale."""
import os
import random
import subprocess
import time
from collections import defaultdict
from concurrent.futures import ThreadPoolExecutor
from datetime import datetime
from itertools import combinations

from api import add, call, get, running_server, undo

MAX_SECONDS = 2
TABLES = ["entity", "term", "award", "record", "duplicate"]


def run_sql(script):
    command = ["psql", "-qX", "-v", "ON_ERROR_STOP=1", os.environ["DATABASE_URL"]]
    subprocess.run(command, input=script, text=True, check=True, stdout=subprocess.DEVNULL)


def copy_into(table, rows):
    lines = "".join("\t".join(map(str, row)) + "\n" for row in rows)
    return f"copy {table} from stdin;\n{lines}\\.\n"


class Desk:
    """Imports rows by SQL, and knows which findings they give."""

    def __init__(self):
        self.rng = random.Random(8)
        self.term_count = 0
        self.holders = defaultdict(set)  # The people at each organization.
        self.awards = []
        self.all_leads = []
        self.entity_count = 0

    def import_entities(self, kind, count):
        ids = range(self.entity_count + 1, self.entity_count + 1 + count)
        run_sql(copy_into("entity (kind, name, name_key)", [(kind, id, id) for id in ids]))
        self.entity_count += count
        return ids

    def import_work(self, agencies, companies, person_count, award_count):
        """Each person holds one office and one seat. Each term and award has one accepted record."""
        pick = self.rng.choice
        people = self.import_entities("person", person_count)
        terms = [("appointment", person, pick(agencies), "x") for person in people]
        terms += [("directorship", person, pick(companies), "x") for person in people]
        awards = [(pick(agencies), pick(companies), "x") for _ in range(award_count)]

        # The database's rules would have each record entered and then accepted, which takes minutes.
        run_sql(f"""
            alter table term disable trigger user;
            alter table award disable trigger user;
            alter table record disable trigger user;
            {copy_into("term (kind, person_id, organization_id, title)", terms)}
            {copy_into("award (agency_id, company_id, title)", awards)}
            insert into record (
              term_id, award_id, says, period, source, entered_by, status, reviewed_by, reviewed_at)
            select *, 'x', 1, 'accepted', 1, now() from (
              select id, null::int8, 'serving_throughout', (2018 + id % 3)::text from term
              where id > {self.term_count}
              union all select null, id, 'awarded_in', '2019-09-12' from award
              where id > {len(self.awards)}) said;
            alter table term enable trigger user;
            alter table award enable trigger user;
            alter table record enable trigger user;
            """)
        self.term_count += len(terms)
        self.awards += [(agency, company) for agency, company, _ in awards]
        for _, person, organization, _ in terms:
            self.holders[organization].add(person)
        self.all_leads = [
            dict(award_id=award, person_id=person, agency_id=agency, company_id=company)
            for award, (agency, company) in enumerate(self.awards, 1)
            for person in sorted(self.holders[agency] & self.holders[company])
        ]

    def add_agency(self, name):
        self.entity_count = add("/entities", kind="agency", name=name)
        return self.entity_count

    def leads(self, **filters):
        return [lead for lead in self.all_leads if filters.items() <= lead.items()]


def get_quickly(path):
    started = time.monotonic()
    body = get(path)
    assert time.monotonic() - started < MAX_SECONDS, f"{path} was too slow"
    return body


def listed(**query):
    """The award, the person and the verdict of each finding on a page."""
    page = get_quickly("/findings?" + "&".join(f"{name}={value}" for name, value in query.items()))
    return [(item["award"]["id"], item["person"]["id"], item["verdict"]) for item in page["items"]]


def pairs(leads):
    return [(lead["award_id"], lead["person_id"]) for lead in leads]


def check_first_page(desk, **filters):
    page = listed(**filters)
    assert page and [finding[:2] for finding in page] == pairs(desk.leads(**filters)[:50]), filters
    return page


def check_every_filter(desk):
    """Asks by each set of the ids in the newest finding, which the statistics know least about."""
    lead = desk.leads()[-1]
    for count in range(len(lead) + 1):
        for names in combinations(lead, count):
            check_first_page(desk, **{name: lead[name] for name in names})

    get_quickly(f"/awards/{lead['award_id']}/findings/{lead['person_id']}")
    after = get_quickly("/findings")["next"]
    assert [finding[:2] for finding in listed(after=after)] == pairs(desk.leads()[50:100])


def undo_while_busy(merge, award):
    """Records keep coming in about an award that the merge joined. None may slip past the undo."""
    with ThreadPoolExecutor(1) as pool:
        undoing, entered = pool.submit(undo, merge), []
        while not undoing.done():
            fields = dict(award_id=award, says="awarded_in", period="2019", source="x")
            status, record = call("POST", "/records", fields)
            assert status == 201, (status, record)
            entered.append(record)

    status, undone = undoing.result()
    assert status == 200, (status, undone)
    ended = datetime.fromisoformat(undone["undone_at"])
    before = {one["id"] for one in entered if datetime.fromisoformat(one["entered_at"]) < ended}
    assert before <= set(undone["records_to_recheck"]) <= {one["id"] for one in entered}


def check_renaming(desk, agency):
    before = check_first_page(desk, agency_id=agency)
    renamed = desk.add_agency("The right name")
    merge = add("/merges", kind="entity", duplicate_id=agency, into_id=renamed, reason="Misspelled")
    for id in [agency, renamed]:
        assert listed(agency_id=id) == before and listed(agency_id=id, limit=1) == before[:1]

    undo_while_busy(merge, award=before[0][0])
    assert listed(agency_id=agency) == before and listed(agency_id=renamed) == []


with running_server():
    run_sql("".join(f"alter table {name} set (autovacuum_enabled = off);" for name in TABLES))
    desk = Desk()
    agencies, companies = desk.import_entities("agency", 12), desk.import_entities("company", 10_000)

    # Postgres learns that the tables are tiny and their rows all alike, and keeps plans that suit.
    desk.import_work(agencies[:1], companies[:1], person_count=5, award_count=30)
    run_sql(f"analyze {', '.join(TABLES)}")
    for path in ["/terms/1", "/awards/1", "/findings?limit=1", "/findings?agency_id=1&limit=1"] * 30:
        assert call("GET", path)[0] == 200
    check_every_filter(desk)

    desk.import_work(agencies, companies, person_count=20_000, award_count=200_000)
    check_every_filter(desk)

    run_sql(f"vacuum analyze {', '.join(TABLES)}")
    check_renaming(desk, agencies[0])

    thirteenth, twin = desk.add_agency("The thirteenth"), desk.add_agency("Its twin")
    merge = add("/merges", kind="entity", duplicate_id=twin, into_id=thirteenth, reason="Same")
    desk.import_work([thirteenth], companies, person_count=1_671, award_count=16_598)
    check_every_filter(desk)

    # Its awards and appointments all came in while the merge stood.
    status, undone = undo(merge)
    assert status == 200, (status, undone)
    to_recheck = undone["records_to_recheck"]
    assert len(set(to_recheck)) == 16_598 + 1_671 and to_recheck == sorted(to_recheck)
    assert get_quickly("/merges")["items"][-1]["records_to_recheck"] == to_recheck
