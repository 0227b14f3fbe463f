// Entering records, and reviewing them.
import tasks
import server/scenarios { kill, start }
import ./helpers {
  admin, admins_account, appointment, contract, directorship, editors_account, open_desk,
  record_body, reporters_account, review, run_sql, with_server,
}

with scenarios

test "a record waits for review, and keeps its bare year through a restart" {
  with_server(() => {
    desk = open_desk()
    id = desk.enter(directorship, "started_in", "2019")
    kill()
    start([])

    record = desk.editor.get("/records/{id}")
    expect record.text_at("period") == "2019" and record.text_at("source") == "The Gazette"
    expect record.text_at("status") == "pending"
      and record.int_at("entered_by") == reporters_account
    expect desk.editor.get("/records?status=pending&term_id={directorship}").int_at("items.size")
      == 1
    for filter in ["status=accepted", "term_id=1", "award_id=1"] {
      expect desk.editor.get("/records?{filter}").int_at("items.size") == 0
    }
  })
}

test "a record needs a source, a real period and one subject that it fits" {
  with_server(() => {
    rae = open_desk().reporter
    bodies: List<Text> = [
      record_body("term_id", appointment, "started_in", "2019", source: " "),
      record_body("term_id", appointment, "started_in", "2019-02-30"),
      record_body("term_id", appointment, "awarded_in", "2019"),
      record_body("award_id", contract, "serving_by", "2019"),
      record_body("award_id", contract, "serving_throughout", "2019"),
      record_body("term_id", directorship, "serving_throughout", "2011-12"),
      record_body("term_id", directorship, "serving_throughout", "2020..2019"),
      record_body("term_id", directorship, "serving_throughout", "summer 2019..spring 2019"),
      record_body("term_id", 99, "started_in", "2019"),
      record_body("award_id", 99, "awarded_in", "2019"),
      `{"term_id":1,"award_id":1,"says":"ended_in","period":"2019","source":"x"}`,
      `{"term_id":1,"says":"ended_in","period":"2019","source":"x","status":"accepted"}`,
    ]
    for body in bodies { expect rae.post("/records", body).status() == 400 }
    expect rae.get("/records").int_at("items.size") == 0
  })
}

test "a retry doesn't enter a record twice, even if a reply is lost" {
  set_time_limit(120s)
  with_server(() => {
    rae = open_desk().reporter.with_header("idempotency-key", "k")
    body = record_body("term_id", appointment, "started_in", "2019")
    _ = simulate(only: [:lost_reply], () => rae.post("/records", body))
    expect rae.post("/records", body).status() == 201
    expect rae.get("/records").int_at("items.size") == 1
  })
}

// ## Reviews

test "only an editor reviews a record, and only once" {
  with_server(() => {
    desk = open_desk()
    (good, bad) =
      (desk.enter(appointment, "started_in", "2019"), desk.enter(appointment, "ended_in", "1919"))
    actions = ["accept", "reject", "retract"]
    for action in actions {
      expect review(desk.reporter, good, action).status() == 403
      expect review(desk.editor, 99, action).status() == 404
    }

    expect review(desk.editor, good, "retract").status() == 409
    expect review(desk.editor, good, "accept").text_at("status") == "accepted"
    expect review(desk.editor, good, "reject").status() == 409
    expect review(desk.editor, bad, "reject").text_at("status") == "rejected"

    retracted = review(admin(), good, "retract")
    expect retracted.text_at("status") == "retracted" and retracted.text_at("reason") == "Misread"
    expect retracted.int_at("reviewed_by") == editors_account
      and retracted.int_at("retracted_by") == admins_account
    for action in actions {
      for id in [good, bad] { expect review(desk.editor, id, action).status() == 409 }
    }
  })
}

test "when two editors review a record at once, one decision stands" {
  with_server(() => {
    desk = open_desk()
    id = desk.enter(appointment, "started_in", "2019")
    (editors, actions) = ([desk.editor, admin()], ["accept", "reject"])
    statuses = tasks.map_index(2, at => review(editors[at], id, actions[at]).status())
    expect statuses.has(200) and statuses.has(409)
    expect desk.editor.get("/records/{id}").text_at("status")
      == if statuses[0] == 200 { "accepted" } else { "rejected" }
  })
}

test "a record can be retracted after the editor who accepted it has lost that role" {
  with_server(() => {
    id = open_desk().establish(appointment, "started_in", "2019")
    expect run_sql("update account set role = 'reporter' where id = 3") == 1
    expect review(admin(), id, "retract").status() == 200
  })
}
