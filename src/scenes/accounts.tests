// Accounts, their tokens, and what each role may do.
import tasks
import server/access_test { Customer }
import server/scenarios { Reply, TestClient, anonymous, wait }
import server/test_db
import ./helpers {
  Desk, ada, add_account, add_entity, admin, appointment, directorship, open_story, record_body,
  review, with_server,
}

with scenarios

test "only an admin hands out tokens, and a new token ends the last one" {
  with_server(() => {
    ed = add_account("ed", "editor")
    expect ed.get("/entities").status() == 200 and anonymous().get("/entities").status() == 401
    expect ed.post("/accounts/2/token", "").status() == 403
    expect admin().post("/accounts/2/token", "").status() == 201
    expect ed.get("/entities").status() == 401
  })
}

test "anyone who's signed in can list the accounts, with just their ids, names and roles" {
  with_server(() => {
    rae = add_account("Rae", "reporter")
    _ = add_account("Eli", "editor")
    first_two = `{"id":1,"name":"admin","role":"admin"},{"id":2,"name":"Rae","role":"reporter"}`
    eli = `{"id":3,"name":"Eli","role":"editor"}`
    for client in [rae, admin()] {
      expect client.get("/accounts").body == "\{\"items\":[{first_two},{eli}]}"
    }

    page = rae.get("/accounts?limit=2")
    expect page.json_at("items") == "[{first_two}]"
    expect rae.get("/accounts?after={page.text_at("next")}").json_at("items") == "[{eli}]"

    expect anonymous().get("/accounts").status() == 401
    expect rae.post("/accounts", `{"name":"x","role":"admin"}`).status() == 403
    expect rae.post("/accounts/3/token", "").status() == 403
  })
}

test "the first admin's token can't be replaced through the API" {
  with_server(() => {
    expect admin().post("/accounts/1/token", "").status() == 409
    expect admin().get("/entities").status() == 200
  })
}

// ## A token that's replaced during a request

// The request is signed in, and then its account's token is replaced before its body has arrived.
fn post_while_replaced(client: TestClient, account_id: Int, path: Str, body: Str) -> Reply {
  replies = tasks.map_index(2, at => if at == 0 {
    client.with_slow_body(500ms).post(path, body)
  } else {
    wait(100ms)
    admin().post("/accounts/{account_id}/token", "")
  })

  expect replies[1].status() == 201
  replies[0]
}

test "a replaced token can't take its account back with a request that it had begun" {
  with_server(() => {
    thief = add_account("al", "admin")
    expect post_while_replaced(thief, 2, "/accounts/2/token", `{      }`).status() == 401
  })
}

test "no write is saved once its token has been replaced" {
  with_server(() => {
    desk = open_story()
    pending = desk.enter(appointment, "serving_in", "2019")
    expect desk.merge("term", desk.add_directorship(ada), directorship).int_at("id") == 1
    expect desk.add_directorship(ada) == 4
    writes: List<(Text, Text)> = [
      ("/accounts", `{"name":"x","role":"admin"}`),
      ("/accounts/3/token", `{      }`),
      ("/entities", `{"kind":"person","name":"x"}`),
      ("/terms", `{"kind":"appointment","person_id":1,"organization_id":2,"title":"x"}`),
      ("/awards", `{"agency_id":2,"company_id":3,"title":"x"}`),
      ("/records", record_body("term_id", appointment, "started_in", "2019")),
      ("/records/{pending}/accept", `{      }`),
      ("/records/{pending}/reject", `{"reason":"x"}`),
      ("/records/1/retract", `{"reason":"x"}`),
      ("/merges", `{"kind":"term","duplicate_id":4,"into_id":2,"reason":"x"}`),
      ("/merges/1/undo", `{"reason":"x"}`),
    ]
    lists = ["/entities", "/terms", "/awards", "/records", "/merges"]
    before = lists.map(path => desk.editor.get(path).body)
    for at, write in writes {
      thief = add_account("al", "admin")  // The desk has accounts 1 to 3.
      expect post_while_replaced(thief, 4 + at, write.0, write.1).status() == 401
    }

    expect lists.map(path => desk.editor.get(path).body) == before
  })
}

// ## Every route, as each role

fn set_up_colleagues(name: Str) -> Customer {
  desk = Desk {
    reporter: add_account("{name} reporter", "reporter"),
    editor: add_account("{name} editor", "editor"),
  }

  person = add_entity(desk.reporter, "person", name).int_at("id")
  agency = add_entity(desk.reporter, "agency", name).int_at("id")
  company = add_entity(desk.reporter, "company", name).int_at("id")
  award = desk.add_award(agency, company).int_at("id")
  _ = desk.establish(
    desk.add_term("appointment", person, agency).int_at("id"),
    "serving_in",
    "2019",
  )
  board = desk.add_term("directorship", person, company).int_at("id")
  _ = desk.establish(board, "serving_in", "2019")
  _ = desk.establish(award, "awarded_in", "2019")
  _ = review(desk.editor, desk.establish(award, "awarded_in", "2018"), "retract")
  _ = review(desk.editor, desk.enter(award, "awarded_in", "2017"), "reject")
  for says in ["awarded_by", "awarded_no_earlier_than"] { _ = desk.enter(award, says, "2019-05") }
  _ = desk.merge("award", desk.add_award(agency, company).int_at("id"), award)
  twin = add_entity(desk.reporter, "person", "{name} again").int_at("id")
  copies = [false, true].map(
    separate => desk.add_term("directorship", twin, company, separate: separate).int_at("id")
  )
  _ = desk.merge("term", copies[1], copies[0])
  _ = desk.merge("entity", twin, person, [(copies[0], board)], separate: true)
  _ = desk.editor.get("/awards/{award}/findings/{person}")
  Customer {
    people: [desk.editor, desk.reporter],
    staff: [admin()],
    staff_only: ["POST /accounts/*"],
    never_changes: [
      ([desk.reporter], "select * from record where status <> 'pending'"),
      ([desk.reporter], "select * from merger"),
      ([desk.reporter], "select * from duplicate"),
    ],
    never_sees: [
      (
        [desk.editor, desk.reporter],
        """
          select encode(token_hash, form) from account, unnest(array['hex', 'base64']) form
          where token_hash is not null
          """,
      ),
    ],
  }
}

// This finds each route by itself, including any that are added later.
test "no route lets a reporter change what counts as evidence" {
  set_time_limit(5m)
  access_test.run(with_server, set_up_colleagues, [:shared("/*")], read_rows: test_db.rows)
}
