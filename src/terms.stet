// A term is one unbroken spell in a public office or on a company's board. It has no dates of its
// own, since those only come from records.
import error
import format { Flat }
import json { Json }
import sql { Row }
import server/db { Page, Tx }
import server/http { Created }
import server/row
import server/row_ids { Id }
import server/verbs { Verbs }
import ./access { Member, Terms }
import ./duplicates
import ./entities
import ./fields { Label, Paging }
import ./narrowing { Statement, cites, is_disputed, disputed, record_ids }
import ./plans
import ./records
import ./windows { Window }

pub fn add_routes(edit router: access.Router) {
  router.change("POST /terms", add_term)
  router.query("GET /terms", list_terms)
  router.query("GET /terms/:id", show_term)
}

pub table Kind | held_at: entities.Kind {
  appointment  | :agency
  directorship | :company
}

pub Kind is Json
pub Kind is Row

pub data Term is Json, Row {
  id: Id<Terms>,
  kind: Kind,
  person_id: Int,
  organization_id: Int,
  title: Text,
}

data NewTerm is Json {
  kind: Kind,
  person_id: Int,
  organization_id: Int,
  title: Label,
  separate: Bool = false,
}

// The first ten of these terms' ids, for a refusal.
pub fn listed(ids: [Int]) -> error.Sentence {
  var sentence: error.Sentence = ""
  for at, id in ids.first_items(10) {
    sentence = if at == 0 { "{id}" } else { "{sentence}, {id}" }
  }

  sentence
}

// Fails with 409 if the person has a term at the organization. The new one could be a copy of it,
// and then their sources would never be checked against each other.
fn check_is_first(member: Member, edit tx: Tx, person_id: Int, organization_id: Int) {
  ids = tx.all<Int>("""
    select id from {duplicates.kept_terms(member)}
    where organization_id = {organization_id} and person_id = {person_id}
    order by id limit 10
    """)
  if ids.is_empty() { return }
  fail error.conflict(
    "That person's terms there include {listed(ids)}. If this is a different term, send \"separate\": true.",
    code: "term_exists",
  )
}

fn add_term(member: Member, edit tx: Tx, new: NewTerm) -> Created<Term> {
  person_id = entities.resolve_or_refuse(member, edit tx, "person_id", new.person_id, :person)
  organization_id = entities.resolve_or_refuse(
    member,
    edit tx,
    "organization_id",
    new.organization_id,
    new.kind.held_at,
  )
  if not new.separate { check_is_first(member, edit tx, person_id, organization_id) }
  Created(row.required(tx.execute_one<Term>("""
    insert into {access.terms(member)} (
      kind, person_id, organization_id, title, is_separate,
      entered_person_id, entered_organization_id)
    values (
      {new.kind}, {person_id}, {organization_id}, {new.title}, {new.separate},
      nullif({new.person_id}, {person_id}), nullif({new.organization_id}, {organization_id}))
    returning *
    """)))
}

data Filter is http.Query { person_id: Int? = none, organization_id: Int? = none }

fn list_terms(member: Member, edit tx: Tx, filter: Filter, paging: Paging) -> Page<Term> {
  var rows = duplicates.kept_terms(member)
  if filter.person_id is some(id) {
    rows = rows.where("person_id = {duplicates.kept_id(member, edit tx, :entity, id)}")
  }

  if filter.organization_id is some(id) {
    rows = rows.where("organization_id = {duplicates.kept_id(member, edit tx, :entity, id)}")
  }

  tx.page<Term>(rows, "id", paging.page())
}

// It has no start or end while its records contradict each other.
pub data DatedTerm is Json {
  term: Flat<Term>,
  start: Window?,
  end: Window?,
  record_ids: List<Int>,
  conflicting_record_ids: List<Int>,
}

pub fn Term.dated_by(self, statements: [Statement]) -> DatedTerm {
  claim windows.is_right(result.start, :start, statements)
  claim windows.is_right(result.end, :end, statements)
  claim every id: Int { result.record_ids.has(id) == cites(statements, id) }
  claim every id: Int {
    result.conflicting_record_ids.has(id) == is_disputed(statements, id)
  }

  claim result.conflicting_record_ids.is_empty()
    == (result.start is not none and result.end is not none)

  DatedTerm {
    term: Flat(self),
    start: Window.of(:start, statements),
    end: Window.of(:end, statements),
    record_ids: record_ids(statements),
    conflicting_record_ids: record_ids(disputed(statements)),
  }
}

fn show_term(member: Member, edit tx: Tx, id: Int) -> DatedTerm {
  // Findings also call `records.about_terms`, and get whatever plan Postgres kept from here. If
  // that scanned the records while they were few, each finding would still scan them after an
  // import.
  plans.use_indexes(edit tx)

  kept_id = duplicates.kept_id(member, edit tx, :term, id)
  term = error.found(tx.find<Term>(access.terms(member), kept_id))
  term.dated_by(records.about_terms(member, edit tx, [kept_id])[kept_id])
}
