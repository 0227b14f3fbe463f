// What the scenes in this folder share. A scene runs the real server beside a database of its own,
// on a simulated network and clock.
import json { Json }
import sql
import server/db { Schema }
import server/scenarios { Reply, TestClient, as_user }
import server/test_db
import ../database
import ../duplicates { Pair }
import ../main
import ../model { Named }

// ## The server and its callers

const admin_token: Str = "the admin's token for tests"
pub const admin_setting: Text = "ADMIN_TOKEN={admin_token}"

pub fn with_server(scene: fn()) {
  test_db.run(main.main, database.Migrations.steps, settings: [admin_setting], scene)
}

pub fn with_token(name: Str, token: Str) -> TestClient {
  as_user(name).with_header("authorization", "Bearer {token}")
}

pub fn admin() -> TestClient { with_token("admin", admin_token) }

pub fn add_account(name: Str, role: Str) -> TestClient {
  body = json.object().put("name", name).put("role", role).finish()
  id = admin().post("/accounts", body).int_at("id")
  with_token(name, admin().post("/accounts/{id}/token", "").text_at("token"))
}

// ## Replies

// The code of a reply that has to be a 409.
pub fn conflict(refusal: Reply) -> Text {
  expect refusal.status() == 409
  refusal.text_at("code")
}

// The ids in the message of a reply that refuses a second term.
pub fn terms_in_the_way(refusal: Reply) -> List<Int> {
  expect refusal.status() == 409 and refusal.text_at("code") == "term_exists"
  refusal.text_at("error")
    .words()
    .filter_map(word => word.trim_suffix(",").trim_suffix(".").to_int())
}

// Follows `next` to the end of a list, whose path already has a query.
pub fn all_pages<T: Json + Owned + Copy>(client: TestClient, path: Str, limit: Int) -> List<T> {
  var items = List<T>(), after = ""
  loop {
    page = json.decode<db.Page<T>>(client.get("{path}&limit={limit}&after={after}").body)
    expect page.items.size <= limit
    items += page.items
    after = page.next else return items
  }
}

pub data Undone is Json { kind: Text, undone_at: Moment, records_to_recheck: List<Int> }

// ## Entering research

// Its reporter enters and reads things, and its editor reviews and merges them.
pub data Desk { reporter: TestClient, editor: TestClient }

pub fn add_entity(client: TestClient, kind: Str, name: Str) -> Reply {
  client.post("/entities", json.object().put("kind", kind).put("name", name).finish())
}

data TermBody is Json {
  kind: Text,
  person_id: Int,
  organization_id: Int,
  title: Text,
  separate: Bool?,
}

pub fn Desk.add_term(
  self,
  kind: Str,
  person_id: Int,
  organization_id: Int,
  title: Str = "Member",
  separate: Bool? = none,
) -> Reply {
  body = TermBody { kind, person_id, organization_id, title, separate }
  @reporter.post("/terms", json.encode(body))
}

pub fn Desk.add_directorship(self, person_id: Int, company_id: Int = dredging_company) -> Int {
  @add_term("directorship", person_id, company_id, "Director", separate: true).int_at("id")
}

pub fn Desk.add_award(self, agency_id: Int, company_id: Int) -> Reply {
  body = json.object().put("agency_id", agency_id).put("company_id", company_id)
  @reporter.post("/awards", body.put("title", "Channel dredging").finish())
}

// Adds another award that's like `contract`, and returns its id.
pub fn Desk.add_contract(self) -> Int {
  @add_award(harbor_authority, dredging_company).int_at("id")
}

pub fn record_body(
  subject: Str,
  id: Int,
  says: Str,
  period: Str,
  source: Str = "The Gazette",
) -> Text {
  json.object()
    .put(subject, id)
    .put("says", says)
    .put("period", period)
    .put("source", source)
    .finish()
}

// Enters a record about a term or an award, and returns its id. It's left pending.
pub fn Desk.enter(self, id: Int, says: Str, period: Str) -> Int {
  subject = if says.starts_with("awarded") { "award_id" } else { "term_id" }
  @reporter.post("/records", record_body(subject, id, says, period)).int_at("id")
}

pub fn review(client: TestClient, id: Int, action: Str) -> Reply {
  client.post(
    "/records/{id}/{action}",
    if action == "accept" { "" } else { `{"reason":"Misread"}` },
  )
}

// Enters a record and accepts it.
pub fn Desk.establish(self, id: Int, says: Str, period: Str) -> Int {
  review(@editor, @enter(id, says, period), "accept").int_at("id")
}

// Returns the id of the record about the end.
pub fn Desk.date_term(self, id: Int, started_in: Str, ended_in: Str) -> Int {
  _ = @establish(id, "started_in", started_in)
  @establish(id, "ended_in", ended_in)
}

// ## Merging

data MergeBody is Json {
  kind: Text,
  duplicate_id: Int,
  into_id: Int,
  reason: Text,
  same_terms: List<Pair>?,
  separate: Bool?,
}

// Each of `same_terms` is a duplicate's id, and then the id that it's merged into.
pub fn Desk.merge(
  self,
  kind: Str,
  duplicate_id: Int,
  into_id: Int,
  same_terms: List<(Int, Int)>? = none,
  separate: Bool? = none,
  reason: Str = "Entered twice",
) -> Reply {
  pairs = same_terms.map(all => all.map(pair => Pair { duplicate_id: pair.0, into_id: pair.1 }))
  body = MergeBody { kind, duplicate_id, into_id, reason, same_terms: pairs, separate }
  @editor.post("/merges", json.encode(body))
}

pub fn Desk.undo(self, merge_id: Int) -> Reply {
  @editor.post("/merges/{merge_id}/undo", `{"reason":"Not the same"}`)
}

// ## Reading research

// The names that a search finds.
pub fn search(part: Str) -> List<Text> {
  page = admin().get("/entities?name={part.percent_encode()}")
  json.parse(page.body).at("items").items().map(item => item.at("name").text())
}

// The ids in a list, whose path already has a query.
pub fn Desk.ids_listed(self, path: Str) -> List<Int> {
  all_pages<Named>(@reporter, path, 10).map(item => item.id)
}

pub fn Desk.finding(self) -> Reply { @reporter.get("/awards/{contract}/findings/{ada}") }

pub fn Desk.verdicts(self) -> List<Text> {
  all_pages<model.Finding>(@reporter, "/findings?", 50).map(finding => finding.verdict)
}

// Adds an award, and returns the verdict on it and each date to confirm.
pub fn Desk.weigh_award_in(self, period: Str) -> Text {
  id = @add_contract()
  _ = @establish(id, "awarded_in", period)
  finding = json.decode<model.Finding>(@reporter.get("/awards/{id}/findings/{ada}").body)
  open = finding.to_confirm.map(date => if date.term_id is some(term_id) {
    "{date.event} of {term_id}"
  } else {
    date.event
  })

  ([finding.verdict] + open).join(", ")
}

// All that a merge could affect.
pub fn Desk.research(self) -> List<Text> {
  ["/entities", "/terms", "/awards", "/records", "/findings"].map(path => @reporter.get(path).body)
}

// ## Desks to start from

pub const admins_account = 1
pub const reporters_account = 2
pub const editors_account = 3

pub fn open_empty_desk() -> Desk {
  Desk { reporter: add_account("rae", "reporter"), editor: add_account("ed", "editor") }
}

pub const ada = 1
pub const harbor_authority = 2
pub const dredging_company = 3
pub const appointment = 1
pub const directorship = 2
pub const contract = 1

// A desk that has entered one official, with an appointment, a directorship and an award to ask
// about. They have the ids above.
pub fn open_desk() -> Desk {
  desk = open_empty_desk()
  expect add_entity(desk.reporter, "person", "Ada Vale").int_at("id") == ada
  expect add_entity(desk.reporter, "agency", "Harbor Authority").int_at("id") == harbor_authority
  expect add_entity(desk.reporter, "company", "Brightwater Dredging").int_at("id")
    == dredging_company
  expect desk.add_term("appointment", ada, harbor_authority).int_at("id") == appointment
  expect desk.add_term("directorship", ada, dredging_company).int_at("id") == directorship
  expect desk.add_contract() == contract
  desk
}

// Records 1 to 5 leave one thing open: whether Ada had joined the board by the day of the award.
pub fn open_story() -> Desk {
  desk = open_desk()
  _ = desk.establish(appointment, "started_in", "2015")
  _ = desk.establish(appointment, "ended_in", "2022")
  _ = desk.establish(directorship, "started_in", "2019")
  _ = desk.establish(directorship, "serving_in", "2021")
  _ = desk.establish(contract, "awarded_in", "2019-09-12")
  desk
}

// Records 1 to 4 have Ada in office on the day of the award, and on the board at some time that
// year.
pub fn open_possible_overlap() -> Desk {
  desk = open_desk()
  _ = desk.date_term(appointment, "2000", "2024")
  _ = desk.establish(directorship, "serving_in", "2019")
  _ = desk.establish(contract, "awarded_in", "2019-09-12")
  desk
}

// Ada was in office from 2005 to 2024. Nothing is known of her directorship yet.
pub fn open_long_career(awarded_in: Str) -> Desk {
  desk = open_desk()
  _ = desk.establish(appointment, "started_in", "2005")
  _ = desk.establish(appointment, "ended_in", "2024")
  _ = desk.establish(contract, "awarded_in", awarded_in)
  desk
}

pub const a_vale = 4
pub const vales_directorship = 3

// Ada has also been entered as A. Vale, with another directorship at the same company.
pub fn open_split_career() -> Desk {
  desk = open_long_career(awarded_in: "2019-09-12")
  expect add_entity(desk.reporter, "person", "A. Vale").int_at("id") == a_vale
  expect desk.add_term("directorship", a_vale, dredging_company).int_at("id") == vales_directorship
  desk
}

// ## Going around the routes

pub fn run_sql(statement: sql.Statement) -> Int {
  with db.Pool = db.new_pool(), db.Db = test_db.of_scene() { db.execute(statement) }
}

// Account 3 is the desk's editor.
pub const accepted_by_editor: Sql = "status = 'accepted', reviewed_by = 3, reviewed_at = now()"
