// Periods that are refused because they could be misread, and what to write instead.
import server/scenarios
import ./helpers {
  appointment, contract, directorship, open_desk, open_long_career, record_body, review,
  with_server,
}

with scenarios

test "a range that runs backward is refused, even if its ends share some days" {
  with_server(() => {
    rae = open_desk().reporter
    for period in ["summer 2019..spring 2019", "2019-06..spring 2019", "winter 2019/2020..2019"] {
      refusal = rae.post("/records", record_body("award_id", contract, "awarded_in", period))
      expect refusal.status() == 400 and refusal.text_at("field") == "period"
      expect refusal.contains("earlier end first")
    }

    for period in ["spring 2019..summer 2019", "2019-06..2019", "2019..spring 2019"] {
      _ = rae.post("/records", record_body("award_id", contract, "awarded_in", period))
    }

    expect rae.get("/records").int_at("items.size") == 3
  })
}

// ## Fiscal years

test "a month that could be a fiscal year is refused, with a way to write each" {
  with_server(() => {
    rae = open_desk().reporter
    for (subject, says) in [("term_id", "started_in"), ("award_id", "awarded_in")] {
      for period in ["2011-12", "2000-01", "2006-07", "1905-06"] {
        refusal = rae.post("/records", record_body(subject, 1, says, period))
        expect refusal.status() == 400 and refusal.text_at("field") == "period"
        expect refusal.contains("2011-12..2011-12") and refusal.contains("2011-07..2012-06")
      }

      for period in ["2012-12", "2011-11", "2011-12-05", "2011-12..2011-12", "2006-07..2007-06"] {
        expect rae.post("/records", record_body(subject, 1, says, period)).status() == 201
      }
    }

    expect rae.get("/records").int_at("items.size") == 10
  })
}

test "joining in a fiscal year leaves an overlap open that joining in December settles" {
  with_server(() => {
    desk = open_long_career(awarded_in: "2012-03-15")
    _ = desk.establish(directorship, "ended_in", "2020")
    fiscal_year = desk.establish(directorship, "started_in", "2011-07..2012-06")
    expect desk.finding().text_at("verdict") == "possible"
    expect desk.finding().json_at("to_confirm")
      == `[{"event":"start","term_id":2,"earliest":"2011-07-01","latest":"2012-06-30"}]`

    expect review(desk.editor, fiscal_year, "retract").status() == 200
    _ = desk.establish(directorship, "started_in", "2011-12..2011-12")
    expect desk.finding().text_at("verdict") == "certain"
  })
}

test "a range that could be of fiscal years is refused, with a way to write each meaning" {
  with_server(() => {
    desk = open_desk()
    ranges = [
      ("term_id", "serving_throughout", "2005-06..2006-07"),
      ("term_id", "ended_in", "2010-11..2011-12"),
      ("award_id", "awarded_in", "1905-06..1910-11"),
    ]
    for (subject, says, period) in ranges {
      refusal = desk.reporter.post("/records", record_body(subject, 1, says, period))
      expect refusal.status() == 400 and refusal.text_at("field") == "period"
      expect refusal.contains("2005-06-01..2006-07-31") and refusal.contains("2005-07..2007-06")
    }

    expect desk.ids_listed("/records?").is_empty()
    for (period, first, last) in [
      ("2011-12..2011-12", "2011-12-01", "2011-12-31"),
      ("2006-07..2007-06", "2006-07-01", "2007-06-30"),
      ("2011-01..2011-12", "2011-01-01", "2011-12-31"),
      ("2005-06..2008", "2005-06-01", "2008-12-31"),
    ] {
      id = desk.add_contract()
      _ = desk.establish(id, "awarded_in", period)
      award = desk.reporter.get("/awards/{id}")
      expect award.text_at("date.earliest") == first and award.text_at("date.latest") == last
    }
  })
}

test "serving throughout two fiscal years leaves open an award that the months would settle" {
  (period, outcome) = each(
    ("2005-07..2007-06", "possible, start of {directorship}"),
    ("2005-06-01..2006-07-31", "certain"),
  )
  with_server(() => {
    desk = open_desk()
    _ = desk.date_term(appointment, "2000", "2024")
    _ = desk.establish(directorship, "serving_throughout", period)
    expect desk.weigh_award_in("2005-06-15") == outcome
  })
}
