// A record is one thing that one source says about the dates of a term or an award.
import error
import json { Json }
import sql { Row }
import server/db { Page, Tx }
import server/http { Created }
import server/row
import server/row_ids { Id }
import server/verbs { Verbs }
import ./access { Member, Records }
import ./duplicates
import ./fields { Paging, Passage }
import ./narrowing { AwardStatements, Says, Statement }
import ./periods { NewPeriod, Period }
import ./undo_lock

pub fn add_routes(edit router: access.Router) {
  router.change("POST /records", add_record)
  router.query("GET /records", list_records)
  router.read("GET /records/:id", show_record)
}

pub type Status = pending | accepted | rejected | retracted
pub Status is Json
pub Status is Row

pub data Record is Json, Row {
  id: Id<Records>,
  term_id: Int?,
  award_id: Int?,
  says: Says,
  period: Period,
  source: Text,
  quote: Text?,
  status: Status,
  entered_by: Int,
  entered_at: Moment,
  reviewed_by: Int?,
  reviewed_at: Moment?,
  retracted_by: Int?,
  retracted_at: Moment?,
  reason: Text?,  // Why it was rejected or retracted.
}

data NewRecord is Json {
  term_id: Int?,
  award_id: Int?,
  says: Says,
  period: NewPeriod,
  source: Passage,
  quote: Passage?,
}

// Fails with 400 unless the record is about one thing that exists, and that it could be true of.
fn check_subject(member: Member, edit tx: Tx, new: NewRecord) {
  match (new.term_id, new.award_id, new.says.is_about_award) {
    (some(id), none, false) => {
      found = tx.one<Int>("select id from {access.terms(member)} where id = {id}")
      _ = error.check_field("term_id", found, "must be the id of a term")
    }
    (none, some(id), true) => {
      found = tx.one<Int>("select id from {access.awards(member)} where id = {id}")
      _ = error.check_field("award_id", found, "must be the id of an award")
    }
    (_, _, false) => fail error.bad_request("{new.says} needs a term_id, and no award_id.")
    (_, _, true) => fail error.bad_request("{new.says} needs an award_id, and no term_id.")
  }
}

fn add_record(member: Member, edit tx: Tx, new: NewRecord) -> Created<Record> {
  check_subject(member, edit tx, new)
  undo_lock.share(member, edit tx)
  Created(row.required(tx.execute_one<Record>("""
    insert into {access.records(member)} (term_id, award_id, says, period, source, quote, entered_by)
    values ({new.term_id}, {new.award_id}, {new.says}, {new.period}, {new.source}, {new.quote},
      {member.account_id})
    returning *
    """)))
}

data Filter is http.Query { status: Status? = none, term_id: Int? = none, award_id: Int? = none }

fn list_records(member: Member, edit tx: Tx, filter: Filter, paging: Paging) -> Page<Record> {
  var rows = access.records(member)
  if filter.status is some(status) { rows = rows.where("status = {status}") }
  if filter.term_id is some(id) {
    rows = rows.where("term_id = any({duplicates.same_ids(member, edit tx, :term, id)})")
  }

  if filter.award_id is some(id) {
    rows = rows.where("award_id = any({duplicates.same_ids(member, edit tx, :award, id)})")
  }

  tx.page<Record>(rows, "id", paging.page())
}

fn show_record(member: Member, id: Int) -> Record {
  error.found(db.find<Record>(access.records(member), id))
}

// ## What the accepted records say
// These take kept ids, and include the records about their duplicates.

data Said is Row { id: Int, says: Says, period: Period }

fn Said.statement(self) -> Statement { Statement.of(@id, @says, @period) }

pub fn about_award(member: Member, edit tx: Tx, award_id: Int) -> AwardStatements {
  same = duplicates.ids_meaning(member, :award, [award_id])
  tx.all<Said>("""
    select id, says, period from {access.accepted_records(member)}
    where award_id = any(array(select id from {same} same))
    """)
    .map(said => said.statement())
}

data SaidOfTerm is Row { term_id: Int, said: Said }

// Each of the terms is in the result, even if nothing has been accepted about it.
pub fn about_terms(member: Member, edit tx: Tx, term_ids: [Int]) -> Map<Int, List<Statement>> {
  var by_term = Map.of(term_ids, id => (id, List<Statement>()))
  same = duplicates.ids_meaning(member, :term, term_ids)
  found = tx.all<SaidOfTerm>("""
    select coalesce(kept_id, term_id) as term_id, record.id, says, period
    from {access.accepted_records(member)}
    left join {duplicates.of_kind(member, :term)} on duplicate.id = record.term_id
    where term_id = any(array(select id from {same} same))
    """)
  for one in found { by_term[one.term_id].push(one.said.statement()) }
  by_term
}
