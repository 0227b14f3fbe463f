// Whom there are findings about, what each one uses, and how they're listed.
import json { Json }
import tasks
import server/scenarios
import ../model { Named }
import ./helpers {
  ada, add_entity, all_pages, appointment, contract, directorship, dredging_company,
  harbor_authority, open_desk, open_possible_overlap, open_story, review, with_server,
}

with scenarios

test "a finding follows the evidence as it's accepted and retracted" {
  with_server(() => {
    desk = open_story()
    expect desk.finding().text_at("verdict") == "possible"
    expect desk.finding().json_at("to_confirm")
      == `[{"event":"start","term_id":2,"earliest":"2019-01-01","latest":"2019-12-31"}]`

    mention = desk.establish(directorship, "serving_by", "spring 2019")
    certain = desk.finding()
    expect certain.text_at("verdict") == "certain" and certain.json_at("to_confirm") == "[]"
    expect certain.text_at("person.name") == "Ada Vale"
      and certain.int_at("agency.id") == harbor_authority
    expect certain.int_at("company.id") == dredging_company
    expect certain.text_at("directorships.0.start.latest") == "2019-06-22"
    expect certain.int_at("records.size") == 6
      and certain.text_at("records.5.period") == "spring 2019"

    _ = desk.establish(directorship, "started_in", "2019-11")
    expect desk.finding().text_at("verdict") == "blocked"
    expect desk.finding().json_at("conflicting_record_ids") == "[6,7]"

    expect review(desk.editor, mention, "retract").status() == 200
    expect desk.finding().text_at("verdict") == "ruled_out"
    expect desk.finding().json_at("record_ids") == "[1,2,3,4,5,7]"
  })
}

test "a finding cites a record in the words that it was entered in" {
  with_server(() => {
    desk = open_story()
    body = `{"term_id":2,"says":"serving_by","period":"Spring 2019","source":"Port Herald","quote":"“Ms Vale, a director”"}`
    _ = review(desk.editor, desk.reporter.post("/records", body).int_at("id"), "accept")

    finding = desk.finding()
    for field in ["says", "period", "source", "quote"] {
      expect finding.text_at("records.5.{field}") == json.parse(body).at(field).text()
    }
  })
}

test "a finding ignores what isn't accepted, and what's about something else" {
  with_server(() => {
    desk = open_story()
    before = desk.finding().body

    _ = desk.enter(directorship, "started_in", "1990")
    _ = review(desk.editor, desk.enter(contract, "awarded_in", "1990"), "reject")
    _ = review(desk.editor, desk.establish(appointment, "ended_in", "1990"), "retract")
    _ = desk.enter(
      desk.add_term("directorship", ada, dredging_company, separate: true).int_at("id"),
      "serving_in",
      "2019-09-12",
    )

    other_person = add_entity(desk.reporter, "person", "Bo Lund").int_at("id")
    other_company = add_entity(desk.reporter, "company", "Lund Gravel").int_at("id")
    for (person, company) in [(other_person, dredging_company), (ada, other_company)] {
      _ = desk.establish(
        desk.add_term("directorship", person, company).int_at("id"),
        "serving_in",
        "2019-09-12",
      )
    }

    _ = desk.establish(desk.add_contract(), "awarded_in", "1990")
    expect desk.finding().body == before
    expect desk.reporter.get("/awards/{contract}/findings/{other_person}").status() == 404
  })
}

test "there's no finding until the award and both terms have accepted evidence" {
  last = each(0..3)
  with_server(() => {
    desk = open_desk()
    ids = [
      desk.enter(appointment, "serving_in", "undated"),
      desk.enter(directorship, "serving_in", "undated"),
      desk.enter(contract, "awarded_in", "undated"),
    ]
    for at, id in ids {
      if at != last { _ = review(desk.editor, id, "accept") }
    }

    expect desk.finding().status() == 404
      and desk.reporter.get("/findings").int_at("items.size") == 0
    _ = review(desk.editor, ids[last], "accept")
    expect desk.finding().text_at("verdict") == "possible"
      and desk.finding().int_at("to_confirm.size") == 5
  })
}

test "a reappointment is weighed together with the first term" {
  with_server(() => {
    desk = open_story()
    _ = desk.establish(appointment, "ended_in", "2022-06-30")
    _ = desk.establish(directorship, "serving_in", "2023")
    award = desk.add_contract()
    _ = desk.establish(award, "awarded_in", "2022")
    expect desk.reporter.get("/awards/{award}/findings/{ada}").text_at("verdict") == "possible"

    second = desk.add_term("appointment", ada, harbor_authority, separate: true).int_at("id")
    _ = desk.establish(second, "started_in", "2022-07-01")
    _ = desk.establish(second, "ended_no_earlier_than", "2023")
    page = desk.reporter.get("/findings?award_id={award}")
    expect page.int_at("items.size") == 1 and page.text_at("items.0.verdict") == "certain"
  })
}

test "a finding that's read during a retraction agrees with the records that it lists" {
  with_server(() => {
    desk = open_story()
    mention = desk.establish(directorship, "serving_by", "spring 2019")
    replies = tasks.map_index(5, at => if at == 4 {
      review(desk.editor, mention, "retract")
    } else {
      desk.finding()
    })

    expect replies[4].status() == 200
    for finding in replies[..4] {
      used = if finding.text_at("verdict") == "certain" { 6 } else { 5 }
      expect finding.int_at("record_ids.size") == used and finding.int_at("records.size") == used
    }
  })
}

// ## Lists

test "findings are filtered and paged" {
  with_server(() => {
    desk = open_story()
    for year in ["2020", "2010"] { _ = desk.establish(desk.add_contract(), "awarded_in", year) }

    rae = desk.reporter
    first = rae.get("/findings?limit=2")
    expect first.text_at("items.0.verdict") == "possible"
      and first.text_at("items.1.verdict") == "certain"
    rest = rae.get("/findings?after={first.text_at("next")}")
    expect rest.int_at("items.size") == 1 and rest.text_at("items.0.verdict") == "ruled_out"

    certain = rae.get("/findings?verdict=certain")
    expect certain.int_at("items.size") == 1 and certain.int_at("items.0.award.id") == 2
    expect rae.get("/findings?person_id=1&agency_id=2&company_id=3").int_at("items.size") == 3
    for field in ["award_id", "person_id", "agency_id", "company_id"] {
      expect rae.get("/findings?{field}=99").int_at("items.size") == 0
    }
  })
}

data Listed is Json { award: Named, person: Named }

test "findings about several people, agencies and companies are each listed once" {
  set_time_limit(120s)
  with_server(() => {
    desk = open_desk()
    (bo, cy, roads_office, gravel_company) = (
      add_entity(desk.reporter, "person", "Bo Lund").int_at("id"),
      add_entity(desk.reporter, "person", "Cy Moss").int_at("id"),
      add_entity(desk.reporter, "agency", "Roads Office").int_at("id"),
      add_entity(desk.reporter, "company", "Lund Gravel").int_at("id"),
    )

    // The terms aren't in the order of their people, and Bo has two in one seat.
    terms: List<(Text, Int, Int, Text)> = [
      ("appointment", cy, harbor_authority, "2019"),
      ("appointment", bo, harbor_authority, "2019-05-02"),
      ("appointment", bo, harbor_authority, "2001"),
      ("appointment", bo, roads_office, "2019"),
      ("appointment", ada, harbor_authority, "2019-05-02"),
      ("directorship", cy, dredging_company, "2019"),
      ("directorship", bo, gravel_company, "2019-05-02"),
      ("directorship", bo, dredging_company, "2019"),
      ("directorship", ada, dredging_company, "2019-05-02"),
      ("directorship", ada, gravel_company, "2019"),
    ]
    for (kind, person, organization, period) in terms {
      _ = desk.establish(
        desk.add_term(kind, person, organization, separate: true).int_at("id"),
        "serving_in",
        period,
      )
    }

    // These are awards 2 to 4. Nothing is accepted about the desk's first.
    for (agency, company) in [
      (harbor_authority, gravel_company),
      (roads_office, dredging_company),
      (harbor_authority, dredging_company),
    ] {
      _ = desk.establish(desk.add_award(agency, company).int_at("id"), "awarded_in", "2019-05-02")
    }

    // Each finding is its award and its person.
    lists: List<(Text, List<(Int, Int)>)> = [
      ("", [(2, ada), (2, bo), (3, bo), (4, ada), (4, bo), (4, cy)]),
      ("award_id=4", [(4, ada), (4, bo), (4, cy)]),
      ("person_id={bo}", [(2, bo), (3, bo), (4, bo)]),
      ("agency_id={harbor_authority}", [(2, ada), (2, bo), (4, ada), (4, bo), (4, cy)]),
      ("agency_id={roads_office}", [(3, bo)]),
      ("company_id={dredging_company}", [(3, bo), (4, ada), (4, bo), (4, cy)]),
      ("company_id={gravel_company}&person_id={ada}", [(2, ada)]),
      ("agency_id={roads_office}&company_id={gravel_company}", []),
      ("verdict=certain", [(2, bo), (4, ada)]),
      ("verdict=possible&award_id=4", [(4, bo), (4, cy)]),
    ]
    for (filter, expected) in lists {
      for limit in [1, 2, 50] {
        listed = all_pages<Listed>(desk.reporter, "/findings?{filter}", limit)
        expect listed.map(finding => (finding.award.id, finding.person.id)) == expected
      }
    }
  })
}

test "a finding has to fit every id in the filter, each in its own role" {
  with_server(() => {
    desk = open_possible_overlap()
    parties = "person_id={ada}&agency_id={harbor_authority}&company_id={dredging_company}"
    expect all_pages<Listed>(desk.reporter, "/findings?award_id={contract}&{parties}", 50)
      == [Listed { award: Named { id: contract }, person: Named { id: ada } }]

    other_company = add_entity(desk.reporter, "company", "Lund Gravel").int_at("id")
    for filter in [
      "agency_id={dredging_company}",
      "company_id={harbor_authority}",
      "agency_id={dredging_company}&company_id={harbor_authority}",
      "person_id={harbor_authority}",
      "award_id={contract}&company_id={other_company}",
    ] {
      page = desk.reporter.get("/findings?{filter}")
      expect page.status() == 200 and page.json_at("items") == "[]"
    }
  })
}
