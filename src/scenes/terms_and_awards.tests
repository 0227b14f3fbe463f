// Entering terms and awards, and the dates that their records give them.
import tasks
import server/scenarios
import ./helpers {
  Desk, ada, add_entity, appointment, contract, directorship, dredging_company, harbor_authority,
  open_desk, open_long_career, terms_in_the_way, with_server,
}

with scenarios

test "a term or an award has to name the right kinds of entity" {
  with_server(() => {
    desk = open_desk()
    refusal = desk.add_term("appointment", ada, dredging_company)
    expect refusal.status() == 400 and refusal.text_at("field") == "organization_id"
    expect refusal.contains("No agency has that id.")
    expect desk.add_term("directorship", ada, harbor_authority).status() == 400
    expect desk.add_term("directorship", 99, dredging_company).text_at("field") == "person_id"
    expect desk.add_award(ada, dredging_company).text_at("field") == "agency_id"
    expect desk.add_award(harbor_authority, harbor_authority).text_at("field") == "company_id"
  })
}

test "terms and awards are listed by whom they involve" {
  with_server(() => {
    ed = open_desk().editor
    expect ed.get("/terms?person_id={ada}").int_at("items.size") == 2
    expect ed.get("/terms?person_id=99").int_at("items.size") == 0
    expect ed.get("/terms?organization_id={dredging_company}").int_at("items.0.id") == directorship
    expect ed.get("/awards?agency_id={harbor_authority}").int_at("items.size") == 1
    expect ed.get("/awards?company_id={harbor_authority}").int_at("items.size") == 0
  })
}

// ## A second term at one organization

test "a spell can't be entered again under another title, so its sources meet" {
  with_server(() => {
    desk = open_long_career(awarded_in: "2019-09-12")
    _ = desk.establish(directorship, "started_in", "2015")
    late_end = desk.establish(directorship, "ended_in", "2022")
    expect desk.finding().text_at("verdict") == "certain"

    for separate in [none, some(false)] {
      refusal = desk.add_term("directorship", ada, dredging_company, "Board member", separate)
      expect terms_in_the_way(refusal) == [directorship]
    }

    expect desk.reporter.get("/terms?organization_id={dredging_company}").int_at("items.size") == 1
    early_end = desk.establish(directorship, "ended_in", "2017")
    expect desk.finding().text_at("verdict") == "blocked"
    expect desk.finding().json_at("conflicting_record_ids") == "[{late_end},{early_end}]"
  })
}

test "a term that's said to be separate is added, and a first term needn't say" {
  with_server(() => {
    desk = open_long_career(awarded_in: "2019-09-12")
    _ = desk.establish(directorship, "started_in", "2010")
    _ = desk.establish(directorship, "ended_in", "2012")
    expect desk.finding().text_at("verdict") == "ruled_out"

    added = desk.add_term("directorship", ada, dredging_company, separate: true)
    expect added.status() == 201 and not added.contains("separate")
    second = added.int_at("id")
    _ = desk.establish(second, "started_in", "2018")
    _ = desk.establish(second, "ended_in", "2022")
    expect desk.finding().text_at("verdict") == "certain"
    expect not ["/terms", "/terms/{second}", "/findings"].any(
      path => desk.reporter.get(path).contains("separate")
    )

    expect terms_in_the_way(desk.add_term("directorship", ada, dredging_company))
      == [directorship, second]
    expect terms_in_the_way(desk.add_term("appointment", ada, harbor_authority)) == [appointment]

    for at, separate in [none, some(true)] {
      company = add_entity(desk.reporter, "company", "Company {at}").int_at("id")
      person = add_entity(desk.reporter, "person", "Person {at}").int_at("id")
      expect desk.add_term("directorship", ada, company, separate: separate).status() == 201
      expect desk.add_term("directorship", person, dredging_company, separate: separate).status()
        == 201
      expect desk.add_term("directorship", ada, company).status() == 409
    }
  })
}

test "a refusal names the first ten terms, even if they have no records" {
  with_server(() => {
    desk = open_desk()
    more = List.filled_by(
      10,
      _ => desk.add_term("directorship", ada, dredging_company, separate: true).int_at("id"),
    )
    expect terms_in_the_way(desk.add_term("directorship", ada, dredging_company))
      == [directorship] + more[..9]
  })
}

test "when sixteen requests for a first term come at once, one is added" {
  with_server(() => {
    desk = open_desk()
    company = add_entity(desk.reporter, "company", "Lund Gravel").int_at("id")
    desks = List.filled_by(16, at => Desk {
      ..desk,
      reporter: desk.reporter.with_header("idempotency-key", "key {at}"),
    })

    replies =
      tasks.map_index(16, at => desks[at].add_term("directorship", ada, company, "No. {at}"))
    winner = replies.find_where(reply => reply.status() == 201) else panic("none was added")
    for at, reply in replies {
      if at != winner {
        expect terms_in_the_way(reply) == [replies[winner].int_at("id")]
      }
    }

    repeat = desks[winner].add_term("directorship", ada, company, "No. {winner}")
    expect repeat.status() == 201 and repeat.body == replies[winner].body
    expect desk.reporter.get("/terms?organization_id={company}").int_at("items.size") == 1
  })
}

// ## Narrowed dates

test "a term's dates are narrowed by its accepted records, and each bound names its source" {
  with_server(() => {
    desk = open_desk()
    _ = desk.establish(directorship, "started_in", "2019")
    _ = desk.establish(directorship, "serving_by", "spring 2019")
    _ = desk.enter(directorship, "ended_in", "2020")

    term = desk.reporter.get("/terms/{directorship}")
    expect term.json_at("start")
      == `{"earliest":"2019-01-01","earliest_set_by":[1],"latest":"2019-06-22","latest_set_by":[2]}`
    expect term.json_at("end")
      == `{"earliest":"2019-03-01","earliest_set_by":[2],"latest":null,"latest_set_by":[]}`
    expect term.json_at("record_ids") == "[1,2]"
    expect desk.reporter.get("/terms/{appointment}").json_at("start.earliest") == "null"
    expect desk.reporter.get("/terms/99").status() == 404

    _ = desk.establish(directorship, "ended_by", "2019-02")
    contradicted = desk.reporter.get("/terms/{directorship}")
    expect contradicted.json_at("conflicting_record_ids") == "[2,4]"
      and not contradicted.contains("earliest")
  })
}

test "an award has a date until its sources disagree" {
  with_server(() => {
    desk = open_desk()
    _ = desk.establish(contract, "awarded_in", "2019")
    _ = desk.establish(contract, "awarded_no_earlier_than", "2019-10")
    expect desk.reporter.get("/awards/{contract}").json_at("date")
      == `{"earliest":"2019-10-01","earliest_set_by":[2],"latest":"2019-12-31","latest_set_by":[1]}`

    _ = desk.establish(contract, "awarded_by", "spring 2019")
    award = desk.reporter.get("/awards/{contract}")
    expect award.json_at("conflicting_record_ids") == "[2,3]" and not award.contains("earliest")
  })
}
