// An award is a contract that an agency gave a company on one day. Which day comes from records.
import error
import format { Flat }
import json { Json }
import sql { Row }
import server/db { Page, Tx }
import server/http { Created }
import server/row
import server/row_ids { Id }
import server/verbs { Verbs }
import ./access { Awards, Member }
import ./duplicates
import ./entities
import ./fields { Label, Paging }
import ./narrowing { AwardStatements, cites, is_disputed, disputed, record_ids }
import ./plans
import ./records
import ./windows { Window }

pub fn add_routes(edit router: access.Router) {
  router.change("POST /awards", add_award)
  router.query("GET /awards", list_awards)
  router.query("GET /awards/:id", show_award)
}

pub data Award is Json, Row { id: Id<Awards>, agency_id: Int, company_id: Int, title: Text }

data NewAward is Json { agency_id: Int, company_id: Int, title: Label }

fn add_award(member: Member, edit tx: Tx, new: NewAward) -> Created<Award> {
  agency_id = entities.resolve_or_refuse(member, edit tx, "agency_id", new.agency_id, :agency)
  company_id = entities.resolve_or_refuse(member, edit tx, "company_id", new.company_id, :company)
  Created(row.required(tx.execute_one<Award>("""
    insert into {access.awards(member)} (
      agency_id, company_id, title, entered_agency_id, entered_company_id)
    values (
      {agency_id}, {company_id}, {new.title},
      nullif({new.agency_id}, {agency_id}), nullif({new.company_id}, {company_id}))
    returning *
    """)))
}

data Filter is http.Query { agency_id: Int? = none, company_id: Int? = none }

fn list_awards(member: Member, edit tx: Tx, filter: Filter, paging: Paging) -> Page<Award> {
  var rows = duplicates.kept_awards(member)
  if filter.agency_id is some(id) {
    rows = rows.where("agency_id = {duplicates.kept_id(member, edit tx, :entity, id)}")
  }

  if filter.company_id is some(id) {
    rows = rows.where("company_id = {duplicates.kept_id(member, edit tx, :entity, id)}")
  }

  tx.page<Award>(rows, "id", paging.page())
}

// It has no date while its records contradict each other.
pub data DatedAward is Json {
  award: Flat<Award>,
  date: Window?,
  record_ids: List<Int>,
  conflicting_record_ids: List<Int>,
}

pub fn Award.dated_by(self, statements: AwardStatements) -> DatedAward {
  claim windows.is_right(result.date, :award, statements)
  claim every id: Int { result.record_ids.has(id) == cites(statements, id) }
  claim every id: Int {
    result.conflicting_record_ids.has(id) == is_disputed(statements, id)
  }

  claim result.conflicting_record_ids.is_empty() == (result.date is not none)

  DatedAward {
    award: Flat(self),
    date: Window.of(:award, statements),
    record_ids: record_ids(statements),
    conflicting_record_ids: record_ids(disputed(statements)),
  }
}

fn show_award(member: Member, edit tx: Tx, id: Int) -> DatedAward {
  // Findings also call `records.about_award`, and get whatever plan Postgres kept from here. If
  // that scanned the records while they were few, each finding would still scan them after an
  // import.
  plans.use_indexes(edit tx)

  kept_id = duplicates.kept_id(member, edit tx, :award, id)
  award = error.found(tx.find<Award>(access.awards(member), kept_id))
  award.dated_by(records.about_award(member, edit tx, kept_id))
}
