// There's a finding for each award and each person who held office at its agency and sat on its
// company's board at any time. Findings aren't saved. Each is worked out from one snapshot of the
// accepted records, so none can outlast its evidence.
import error
import format { Flat }
import json { Json }
import sql { Row }
import server/db { Page, Tx }
import server/http
import server/owned
import server/row
import server/verbs { Verbs }
import ./access { Member, Terms }
import ./awards { Award, DatedAward }
import ./conclusions { Conclusion }
import ./duplicates
import ./entities { Entity }
import ./evidence { Evidence, TermEvidence, Verdict }
import ./records { Record }
import ./terms { DatedTerm, Term }

pub fn add_routes(edit router: access.Router) {
  router.query("GET /findings", list_findings)
  router.query("GET /awards/:award_id/findings/:person_id", show_finding)
}

// ## Whom there are findings about
// A term or an award is only a reporter's word until an editor accepts a record about it.

fn sourced_terms(member: Member) -> sql.Rows<Terms> {
  accepted = access.accepted_records(member)
  access.terms(member)
    .read_only()
    .where("exists (select 1 from {accepted} where record.term_id = term.id)")
}

data Lead is Row { award_id: Int, person_id: Int, agency_id: Int, company_id: Int }

// Those for one award, or else for all. Merged terms or awards name the same entities, so a record
// about any of them gives the same lead.
fn leads(member: Member, edit tx: Tx, award_id: Int?) -> sql.Rows<Lead> {
  var wanted = access.awards(member)
  if award_id is some(id) {
    wanted = wanted.where("id = any({duplicates.same_ids(member, edit tx, :award, id)})")
  }

  """
    select distinct
      coalesce(duplicate.kept_id, award.id) as award_id,
      office.person_id, award.agency_id, award.company_id
    from {wanted}
    left join {duplicates.of_kind(member, :award)} on duplicate.id = award.id
    join {sourced_terms(member)} office on office.organization_id = award.agency_id
    where exists (select 1 from {access.accepted_records(member)} where record.award_id = award.id)
      and exists (
        select 1 from {sourced_terms(member)} seat
        where seat.organization_id = award.company_id and seat.person_id = office.person_id)
    """
}

// ## One finding

data Finding {
  conclusion: Flat<Conclusion>,
  person: Entity,
  agency: Entity,
  company: Entity,
  award: DatedAward,
  appointments: List<DatedTerm>,
  directorships: List<DatedTerm>,
  merge_ids: List<Int> = [],
}

Finding is Json { omits_defaults = true }

fn entity(member: Member, edit tx: Tx, id: Int) -> Entity {
  rows = entities.with_other_names(member, access.entities(member).read_only())
  row.required(tx.find<Entity>(rows, id))
}

// One person's terms at one organization.
data Seat { term_ids: List<Int>, shown: List<DatedTerm>, evidence: List<TermEvidence> }

fn read_seat(member: Member, edit tx: Tx, person_id: Int, organization_id: Int) -> Seat {
  held = tx.all<Term>("""
    select * from {access.terms(member)}
    where id in (
      select coalesce(duplicate.kept_id, sourced.id) from {sourced_terms(member)} sourced
      left join {duplicates.of_kind(member, :term)} on duplicate.id = sourced.id
      where sourced.organization_id = {organization_id} and sourced.person_id = {person_id})
    order by id
    """)
  term_ids = held.map(term => term.id.value)
  said = records.about_terms(member, edit tx, term_ids)
  Seat {
    term_ids,
    shown: held.map(term => term.dated_by(said[term.id.value])),
    evidence: held.map(term => TermEvidence {
      term_id: term.id.value,
      statements: said[term.id.value],
    }),
  }
}

fn investigate(member: Member, edit tx: Tx, lead: Lead) -> Finding {
  award = row.required(tx.find<Award>(access.awards(member), lead.award_id))
  office = read_seat(member, edit tx, lead.person_id, lead.agency_id)
  board = read_seat(member, edit tx, lead.person_id, lead.company_id)
  known = Evidence {
    award: records.about_award(member, edit tx, lead.award_id),
    appointments: office.evidence,
    directorships: board.evidence,
  }

  entity_ids = [lead.person_id, lead.agency_id, lead.company_id]
  term_ids = office.term_ids + board.term_ids
  Finding {
    conclusion: Flat(Conclusion.of(known)),
    person: entity(member, edit tx, lead.person_id),
    agency: entity(member, edit tx, lead.agency_id),
    company: entity(member, edit tx, lead.company_id),
    award: award.dated_by(known.award),
    appointments: office.shown,
    directorships: board.shown,
    merge_ids: duplicates.merge_ids(member, edit tx, entity_ids, lead.award_id, term_ids),
  }
}

// ## Routes

data Filter is http.Query {
  award_id: Int? = none,
  person_id: Int? = none,
  agency_id: Int? = none,
  company_id: Int? = none,
  verdict: Verdict? = none,
}

// The database doesn't know the verdicts, so a page that's filtered by one may be short or empty
// and still have a `next`.
fn list_findings(
  member: Member,
  edit tx: Tx,
  filter: Filter,
  paging: owned.Wanted<50>,
) -> Page<Finding> {
  var rows = leads(member, edit tx, filter.award_id)
  if filter.person_id is some(id) {
    rows = rows.where("person_id = {duplicates.kept_id(member, edit tx, :entity, id)}")
  }

  if filter.agency_id is some(id) {
    rows = rows.where("agency_id = {duplicates.kept_id(member, edit tx, :entity, id)}")
  }

  if filter.company_id is some(id) {
    rows = rows.where("company_id = {duplicates.kept_id(member, edit tx, :entity, id)}")
  }

  page = tx.page<Lead>(rows, "award_id, person_id", paging.page())
  var items = page.items.map(lead => investigate(member, edit tx, lead))
  if filter.verdict is some(verdict) {
    items.retain(finding => finding.conclusion.value.verdict == verdict)
  }

  Page { items, next: page.next }
}

data CitedFinding is Json { finding: Flat<Finding>, records: List<Record> }

fn show_finding(member: Member, edit tx: Tx, award_id: Int, person_id: Int) -> CitedFinding {
  rows = leads(member, edit tx, award_id)
  kept_id = duplicates.kept_id(member, edit tx, :entity, person_id)
  lead = error.found(tx.one<Lead>("select * from {rows} lead where person_id = {kept_id}"))
  finding = investigate(member, edit tx, lead)
  ids = finding.conclusion.value.record_ids
  cited = tx.all<Record>(
    "select * from {access.accepted_records(member)} where id = any({ids}) order by id"
  )
  CitedFinding { finding: Flat(finding), records: cited }
}
