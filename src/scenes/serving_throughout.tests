// What a record establishes if it says that someone served throughout a period.
import server/scenarios
import ./helpers {
  Desk, ada, appointment, directorship, editors_account, open_desk, open_long_career,
  open_possible_overlap, record_body, review, with_server,
}

with scenarios

test "serving throughout a year is one record, which sets two bounds until it's retracted" {
  with_server(() => {
    desk = open_long_career(awarded_in: "2019-09-12")
    _ = desk.establish(directorship, "serving_in", "2019")
    at_first = desk.finding()
    expect at_first.text_at("verdict") == "possible"

    body = record_body("term_id", directorship, "serving_throughout", "2019")
    entered = desk.reporter.post("/records", body)
    expect entered.status() == 201 and entered.text_at("period") == "2019"
    expect desk.ids_listed("/records?status=pending&term_id={directorship}") == [5]
    expect desk.finding().body == at_first.body

    expect review(desk.editor, 5, "accept").status() == 200
    finding = desk.finding()
    expect finding.text_at("verdict") == "certain"
    expect finding.json_at("record_ids") == "[1,2,3,4,5]" and finding.int_at("records.size") == 5
    expect finding.text_at("records.4.says") == "serving_throughout"
    expect finding.json_at("directorships.0.start")
      == `{"earliest":null,"earliest_set_by":[],"latest":"2019-01-01","latest_set_by":[5]}`
    expect finding.json_at("directorships.0.end")
      == `{"earliest":"2019-12-31","earliest_set_by":[5],"latest":null,"latest_set_by":[]}`

    expect review(desk.editor, 5, "retract").status() == 200
    expect desk.finding().body == at_first.body

    again = desk.enter(directorship, "serving_throughout", "2019")
    expect review(desk.editor, again, "reject").status() == 200
    expect desk.finding().body == at_first.body
  })
}

test "serving throughout a fiscal year says nothing of the days on either side" {
  with_server(() => {
    desk = open_long_career(awarded_in: "2019-09-12")
    _ = desk.establish(directorship, "serving_throughout", "2018-07..2019-06")
    expect desk.weigh_award_in("2018-06-30") == "possible, start of {directorship}"
    expect desk.weigh_award_in("2018-07-01") == "certain"
    expect desk.weigh_award_in("2019-06-30") == "certain"
    expect desk.weigh_award_in("2019-07-01") == "possible, end of {directorship}"
  })
}

test "serving throughout a month settles an award in that month, and not one in its year" {
  with_server(() => {
    desk = open_long_career(awarded_in: "2019-09-12")
    _ = desk.establish(directorship, "serving_throughout", "2020-02")
    expect desk.reporter.get("/terms/{directorship}").text_at("end.earliest") == "2020-02-29"
    expect desk.weigh_award_in("2020-02") == "certain"
    expect desk.weigh_award_in("2020")
      == "possible, award, start of {directorship}, end of {directorship}"
  })
}

test "someone who served throughout a year can only have left it on its last day" {
  with_server(() => {
    desk = open_long_career(awarded_in: "2019-09-12")
    throughout = desk.establish(directorship, "serving_throughout", "2019")
    left = desk.establish(directorship, "ended_in", "2019-06")
    _ = desk.establish(directorship, "started_by", "2015")
    expect desk.finding().text_at("verdict") == "blocked"
    expect desk.finding().json_at("conflicting_record_ids") == "[{throughout},{left}]"

    expect review(desk.editor, left, "retract").status() == 200
    _ = desk.establish(directorship, "ended_in", "2019")
    expect desk.finding().text_at("verdict") == "certain"
    expect desk.finding().json_at("directorships.0.end")
      == `{"earliest":"2019-12-31","earliest_set_by":[4],"latest":"2019-12-31","latest_set_by":[7]}`
    expect desk.weigh_award_in("2020-01-01") == "ruled_out"
  })
}

test "serving throughout a year contradicts a later start only while their terms are merged" {
  with_server(() => {
    desk = open_long_career(awarded_in: "2019-09-12")
    second = desk.add_directorship(ada)
    throughout = desk.establish(directorship, "serving_throughout", "2019")
    joined = desk.establish(second, "started_in", "2019-03")
    at_first = desk.finding()
    expect at_first.text_at("verdict") == "certain"

    merge = desk.merge("term", second, directorship).int_at("id")
    expect desk.finding().text_at("verdict") == "blocked"
    expect desk.finding().json_at("conflicting_record_ids") == "[{throughout},{joined}]"
    expect desk.undo(merge).status() == 200 and desk.finding().body == at_first.body
  })
}

test "serving throughout one day is the same as serving in it" {
  says = each("serving_throughout", "serving_in")
  with_server(() => {
    desk = open_long_career(awarded_in: "2019-09-12")
    _ = desk.establish(directorship, says, "2019-09-12")
    finding = desk.finding()
    expect finding.text_at("verdict") == "certain"
    expect finding.json_at("directorships.0.start")
      == `{"earliest":null,"earliest_set_by":[],"latest":"2019-09-12","latest_set_by":[4]}`
    expect finding.json_at("directorships.0.end")
      == `{"earliest":"2019-09-12","earliest_set_by":[4],"latest":null,"latest_set_by":[]}`
  })
}

test "serving throughout a season leaves open the days that only one of its meanings has" {
  with_server(() => {
    desk = open_desk()
    _ = desk.date_term(directorship, "2005", "2024")
    _ = desk.establish(appointment, "serving_throughout", "spring 2019")
    expect desk.weigh_award_in("2019-03-20") == "possible, start of {appointment}"
    expect desk.weigh_award_in("2019-03-21..2019-05-31") == "certain"
    expect desk.weigh_award_in("2019-06-01") == "possible, end of {appointment}"

    _ = desk.establish(appointment, "ended_in", "2019-05")
    expect desk.weigh_award_in("2019-06-01") == "ruled_out"
    _ = desk.establish(appointment, "ended_by", "2019-05-30")
    expect desk.weigh_award_in("2019-06-01") == "blocked"
  })
}

test "an editor can accept their own record of a range of seasons, which is read in any case" {
  with_server(() => {
    desk = open_possible_overlap()
    alone = Desk { ..desk, reporter: desk.editor }
    id = alone.establish(directorship, "serving_throughout", "SUMMER 2019..Fall 2019")

    record = desk.reporter.get("/records/{id}")
    expect record.int_at("entered_by") == editors_account
    expect record.int_at("reviewed_by") == editors_account
    expect record.text_at("period") == "SUMMER 2019..Fall 2019"

    term = desk.reporter.get("/terms/{directorship}")
    expect term.text_at("start.latest") == "2019-06-22"
    expect term.text_at("end.earliest") == "2019-11-30"
    expect desk.finding().text_at("verdict") == "certain"
  })
}

test "serving throughout an undated period is cited, but settles and contradicts nothing" {
  with_server(() => {
    desk = open_long_career(awarded_in: "2019-09-12")
    _ = desk.establish(directorship, "serving_throughout", "undated")
    finding = desk.finding()
    expect finding.text_at("verdict") == "possible"
    expect finding.text_at("records.3.says") == "serving_throughout"
    for event in ["start", "end"] {
      expect finding.json_at("directorships.0.{event}")
        == `{"earliest":null,"earliest_set_by":[],"latest":null,"latest_set_by":[]}`
    }

    _ = desk.date_term(directorship, "2015", "2017")
    expect desk.finding().text_at("verdict") == "ruled_out"
  })
}
