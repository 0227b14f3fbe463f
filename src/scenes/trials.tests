// The server is given drawn work, and compared with the slow model in src/model.tests.
import json { Json }
import random
import server/scenarios
import ../days { Span }
import ../model { Link, Model, Named }
import ../narrowing { Says, Statement, Tenure }
import ../samples { tenures_allowed_by }
import ./helpers {
  Desk, Undone, add_entity, all_pages, conflict, open_empty_desk, review, terms_in_the_way,
  with_server,
}

with scenarios

// A desk that does drawn work, and a model that's told of it.
data Trial {
  desk: Desk,
  rng: random.Rng,
  people: List<Int>,
  agencies: List<Int>,
  companies: List<Int>,
  truths: Map<(Int, Bool), Tenure> = Map(),  // By a subject's id, and whether it's an award.
  model: Model,
}

fn add_entities(desk: Desk, kind: Str, count: Size) -> List<Int> {
  List.filled_by(count, at => add_entity(desk.reporter, kind, "Number {at}").int_at("id"))
}

fn Trial.new(seed: u64) -> Trial {
  desk = open_empty_desk()
  Trial {
    desk,
    rng: random.new(seed),
    people: add_entities(desk, "person", 3),
    agencies: add_entities(desk, "agency", 2),
    companies: add_entities(desk, "company", 2),
    model: Model { entities: all_pages<model.Entity>(desk.reporter, "/entities?", 10) },
  }
}

fn draw<T: Copy>(edit rng: random.Rng, choices: [T]) -> T { choices[rng.below(choices.size)] }

// ## Drawn entries and reviews

fn Trial.add_term(edit self) {
  person_id = draw(edit @rng, @people)
  organization_id = draw(edit @rng, @agencies + @companies)
  kind = if @agencies.has(organization_id) { "appointment" } else { "directorship" }
  title = draw(edit @rng, ["Member", "Chair"])
  separate = draw(edit @rng, [none, some(false), some(true)])
  var reply = @desk.add_term(kind, person_id, organization_id, title, separate)
  in_the_way = @model.as_kept().terms_in_the_way(
    @model.kept("entity", person_id),
    @model.kept("entity", organization_id),
    separate,
  )
  if not in_the_way.is_empty() {
    expect terms_in_the_way(reply) == in_the_way
    reply = @desk.add_term(kind, person_id, organization_id, title, separate: true)
  }

  id = reply.int_at("id")
  @model.terms.push(model.Term { id, person_id, organization_id })
  expect @model.as_kept().terms.last() == json.decode<model.Term>(reply.body)
  @enter_record(id, :started_in)
  if @rng.chance(0.8) { @enter_record(id, :ended_in) }
}

fn Trial.add_award(edit self) {
  (agency_id, company_id) = (draw(edit @rng, @agencies), draw(edit @rng, @companies))
  reply = @desk.add_award(agency_id, company_id)
  id = reply.int_at("id")
  @model.awards.push(model.Award { id, agency_id, company_id })
  expect @model.as_kept().awards.last() == json.decode<model.Award>(reply.body)
  @enter_record(id, :awarded_in)
}

fn Trial.draw_statement(edit self, says: Says) -> Statement {
  first = @rng.between(2, 6)
  Statement { record_id: 0, says, days: Span { first, last: min(first + @rng.below(3), 6) } }
}

// Most records are true of what really happened, or nearly every finding would be blocked. Most are
// accepted at once, so that there are findings to compare.
fn Trial.enter_record(edit self, subject_id: Int, says: Says) {
  start = if says.is_about_award { @rng.between(2, 6) } else { @rng.between(2, 3) }
  end = if says.is_about_award { start } else { @rng.between(4, 6) }
  truth = @truths.get_or_insert((subject_id, says.is_about_award), Tenure { start, end })
  var statement = @draw_statement(says)
  if @rng.chance(0.85) {
    while not tenures_allowed_by([statement]).has(truth) { statement = @draw_statement(says) }
  }

  period = "2019-03-0{statement.days.first}..2019-03-0{statement.days.last}"
  statement.record_id = @desk.enter(subject_id, says.name, period)
  merge_ids = @model.links.map(link => link.merge_id)
  @model.records.push(model.Record { subject_id, statement, status: "pending", merge_ids })
  if @rng.chance(0.75) { @review(@model.records.size - 1, "accept") }
}

fn Trial.review(edit self, at: Int, action: Str) {
  edit record = @model.records[at]
  is_allowed = record.status == if action == "retract" { "accepted" } else { "pending" }
  expect review(@desk.editor, record.statement.record_id, action).status()
    == if is_allowed { 200 } else { 409 }
  if is_allowed { record.status = "{action}ed" }
}

fn Trial.step(edit self) {
  match @rng.below(12) {
    0 => @add_term()
    1 => if @model.awards.size < 6 { @add_award() }
    2..=7 => {
      says = draw(edit @rng, Says.all)
      ids = if says.is_about_award {
        @model.awards.map(award => award.id)
      } else {
        @model.terms.map(term => term.id)
      }

      @enter_record(draw(edit @rng, ids), says)
    }
    else =>
      @review(@rng.below(@model.records.size), draw(edit @rng, ["accept", "reject", "retract"]))
  }
}

// ## Drawn merges and undos

// Usually two that differ and are alike, if there are any.
fn Trial.draw_pair(edit self, kind: Str, ids: [Int]) -> (Int, Int) {
  all = ids.flat_map(one => ids.map(other => (one, other)))
  likely = all.filter(pair => pair.0 != pair.1 and @model.are_alike(kind, pair.0, pair.1))
  is_careless = likely.is_empty() or @rng.chance(0.1)
  draw(edit @rng, if is_careless { all } else { likely })
}

// This and `undo` return a word for what happened.
fn Trial.merge(edit self) -> Text {
  kind = draw(edit @rng, ["entity", "entity", "entity", "term", "award"])
  (duplicate_id, into_id) = @draw_pair(kind, match kind {
    "entity" => @model.entities.map(entity => entity.id)
    "term" => @model.terms.map(term => term.id)
    else => @model.awards.map(award => award.id)
  })

  met = if kind == "entity" { @model.terms_that_meet(duplicate_id, into_id) } else { [] }
  var pairs = List<(Int, Int)>()
  while not met.is_empty() and @rng.chance(0.55) { pairs.push(@draw_pair("term", met)) }
  separate = @rng.chance(0.7)
  same_terms = if pairs.is_empty() { none } else { some(pairs) }
  reply = @desk.merge(kind, duplicate_id, into_id, same_terms, separate)

  merge_id = if reply.status() == 201 { reply.int_at("id") } else { 0 }
  links = [Link { merge_id, kind, duplicate_id, into_id }]
    + pairs.map(pair => Link { merge_id, kind: "term", duplicate_id: pair.0, into_id: pair.1 })
  refusal = @model.merge(links, separate) else {
    expect reply.status() == 201
    return if pairs.is_empty() { kind } else { "same_terms" }
  }

  match refusal {
    :bad_request => {
      expect reply.status() == 400
      return "bad_request"
    }
    :already_merged => expect conflict(reply) == "already_merged"
    :term_exists(ids) => expect terms_in_the_way(reply) == ids
  }

  conflict(reply)
}

fn Trial.undo(edit self) -> Text {
  id = draw(edit @rng, @model.links).merge_id
  reply = @desk.undo(id)
  to_recheck = @model.records_to_recheck(id)
  in_the_way = @model.undo(id)
  if in_the_way.is_empty() {
    expect reply.status() == 200 and reply.json_at("records_to_recheck") == json.encode(to_recheck)
    return "undone"
  }

  expect conflict(reply) == "merge_in_use"
  expect in_the_way.any(other => reply.contains("Merge {other} "))
  "merge_in_use"
}

// ## Comparing the server with the model

data Cited is Json { records: List<Named> }

// Compares all the findings, and then one finding, term and award as their own routes show them.
// It asks by the ids that were entered, which may be duplicates'.
fn Trial.compare(edit self) -> List<model.Finding> {
  (rae, kept) = (@desk.reporter, @model.as_kept())
  findings = all_pages<model.Finding>(rae, "/findings?", @rng.between(1, 9))
  expect findings == kept.findings()

  (award, person) = (draw(edit @rng, @model.awards), draw(edit @rng, @people))
  (award_id, person_id) = (@model.kept("award", award.id), @model.kept("entity", person))
  reply = rae.get("/awards/{award.id}/findings/{person}")
  if findings.first_where(one => one.award.id == award_id and one.person.id == person_id)
      is some(finding) {
    expect json.decode<model.Finding>(reply.body) == finding
    expect json.decode<Cited>(reply.body).records.map(record => record.id) == finding.record_ids
  } else {
    expect reply.status() == 404
  }

  term = draw(edit @rng, @model.terms)
  expect json.decode<model.Dated>(rae.get("/terms/{term.id}").body)
    == kept.dated_term(@model.kept("term", term.id))
  expect json.decode<model.Dated>(rae.get("/awards/{award.id}").body) == kept.dated_award(award_id)
  findings
}

// The list has to have just those of `all` whose field has the kept id.
fn Trial.compare_filter<T: Json + Owned + Copy + Equal>(
  self,
  query: Str,
  kind: Str,
  id: Int,
  all: [T],
  field: fn(T) -> Int,
) {
  expect all_pages<T>(@desk.reporter, "{query}={id}", 10)
    == all.filter(item => field(item) == @model.kept(kind, id))
}

fn Trial.compare_lists(edit self) {
  (term, award) = (draw(edit @rng, @model.terms), draw(edit @rng, @model.awards))
  kept = @model.as_kept()
  (held, given, found) = (kept.terms, kept.awards, kept.findings())
  expect all_pages<model.Entity>(@desk.reporter, "/entities?", 10) == kept.entities
  @compare_filter("/terms?person_id", "entity", term.person_id, held, one => one.person_id)
  @compare_filter(
    "/terms?organization_id",
    "entity",
    term.organization_id,
    held,
    one => one.organization_id,
  )
  @compare_filter("/awards?agency_id", "entity", award.agency_id, given, one => one.agency_id)
  @compare_filter("/awards?company_id", "entity", award.company_id, given, one => one.company_id)
  @compare_filter("/findings?person_id", "entity", term.person_id, found, one => one.person.id)
  @compare_filter("/findings?agency_id", "entity", award.agency_id, found, one => one.agency.id)
  @compare_filter("/findings?company_id", "entity", award.company_id, found, one => one.company.id)
  @compare_filter("/findings?award_id", "award", award.id, found, one => one.award.id)
  expect @desk.ids_listed("/records?status=accepted&term_id={term.id}")
    == kept.dated_term(@model.kept("term", term.id)).record_ids
  expect @desk.ids_listed("/records?status=accepted&award_id={award.id}")
    == kept.dated_award(@model.kept("award", award.id)).record_ids
  for status in ["pending", "accepted", "rejected", "retracted"] {
    expect @desk.ids_listed("/records?status={status}")
      == @model.records.filter(each => each.status == status).map(each => each.statement.record_id)
  }
}

// ## The trials

// Returns every finding that it compared.
fn run_trial(seed: u64, rounds: Int) -> List<model.Finding> {
  var trial = Trial(seed), seen = List<model.Finding>()
  for _ in 0..12 { trial.add_term() }
  for _ in 0..3 { trial.add_award() }
  for _ in 0..rounds {
    for _ in 0..8 { trial.step() }
    seen += trial.compare()
  }

  trial.compare_lists()
  seen
}

test "findings agree with a model after drawn entries and reviews" (seed: u64) {
  set_time_limit(5m)
  with_server(() => _ = run_trial(seed, rounds: 5))
}

// If this fails after a change to the draws, the test above may have stopped seeing much.
test "the drawn work reaches every verdict, every kind of date and a seat with several terms" {
  set_time_limit(120s)
  with_server(() => {
    seen = run_trial(9, rounds: 15)
    expect Set.of(seen.map(finding => finding.verdict)).size == 4
    expect Set.of(seen.flat_map(finding => finding.to_confirm.map(date => date.event))).size == 3
    expect seen.any(finding => finding.appointments.size > 1)
    expect seen.any(finding => finding.directorships.size > 1)
  })
}

// Returns what happened to its merges and undos.
fn run_merging_trial(seed: u64, rounds: Int) -> Set<Text> {
  var trial = Trial(seed), seen = Set<Text>()
  for _ in 0..10 { trial.add_term() }
  for _ in 0..3 { trial.add_award() }
  for _ in 0..rounds {
    for _ in 0..3 { seen.add(trial.merge()) }
    if trial.rng.chance(0.7) { trial.add_term() } else { trial.add_award() }
    trial.step()
    _ = trial.compare()
    while not trial.model.links.is_empty() and trial.rng.chance(0.6) { seen.add(trial.undo()) }
    _ = trial.compare()
  }

  trial.compare_lists()
  seen
}

test "findings agree with a model after drawn merges and undos" (seed: u64) {
  set_time_limit(5m)
  with_server(() => _ = run_merging_trial(seed, rounds: 5))
}

test "the drawn merges reach every kind of merge, and every refusal that the model knows" {
  set_time_limit(120s)
  with_server(() => {
    expect run_merging_trial(1, rounds: 15).keys().sorted().join(" ")
      == "already_merged award bad_request entity merge_in_use same_terms term term_exists undone"
  })
}

// Much is entered and reviewed while merges pile up, and then all of them are undone.
fn run_undoing_trial(seed: u64) -> List<Undone> {
  var trial = Trial(seed)
  for _ in 0..10 { trial.add_term() }
  for _ in 0..4 { trial.add_award() }
  for _ in 0..15 {
    _ = trial.merge()
    for _ in 0..4 { trial.step() }
  }

  records = all_pages<json.RawJson>(trial.desk.reporter, "/records?", 100)
  while not trial.model.links.is_empty() { _ = trial.undo() }
  expect all_pages<json.RawJson>(trial.desk.reporter, "/records?", 100) == records
  all_pages<Undone>(trial.desk.reporter, "/merges?", 100)
}

test "undos name the records that a model does, and change none" (seed: u64) {
  set_time_limit(5m)
  with_server(() => _ = run_undoing_trial(seed))
}

test "the drawn undos name records for every kind of merge" {
  set_time_limit(120s)
  with_server(() => {
    naming = run_undoing_trial(1).filter(merge => not merge.records_to_recheck.is_empty())
    expect Set.of(naming.map(merge => merge.kind)).size == 3
  })
}
