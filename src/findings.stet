// There's a finding for each award and each person who held office at its agency and sat on its
// company's board at any time. Findings aren't saved. Each is worked out from one snapshot of the
// accepted records, so none can outlast its evidence.
import error
import format { Flat }
import json { Json }
import sql { Row }
import server/db { Page, Tx }
import server/http
import server/owned
import server/row
import server/verbs { Verbs }
import ./access { Awards, Member, Terms }
import ./awards { Award, DatedAward }
import ./conclusions { Conclusion }
import ./duplicates
import ./entities { Entity }
import ./evidence { Evidence, TermEvidence, Verdict }
import ./plans
import ./records { Record }
import ./terms { DatedTerm, Term }

pub fn add_routes(edit router: access.Router) {
  router.query("GET /findings", list_findings)
  router.query("GET /awards/:award_id/findings/:person_id", show_finding)
}

// ## Whom there are findings about
// After a merge or an import, Postgres may take an agency for empty, and pair all of its awards
// with all of its terms. So these statements leave it no choice of joins. Each step looks up by an
// index, and `offset 0` keeps it apart from the others.

// A term or an award is only a reporter's word until an editor accepts a record about it.
fn sourced_terms(member: Member) -> sql.Rows<Terms> {
  accepted = access.accepted_records(member)
  access.terms(member)
    .read_only()
    .where("exists (select 1 from {accepted} where record.term_id = term.id offset 0)")
}

data Filter is http.Query {
  award_id: Int? = none,
  person_id: Int? = none,
  agency_id: Int? = none,
  company_id: Int? = none,
  verdict: Verdict? = none,
}

data Lead is Row { award_id: Int, person_id: Int, agency_id: Int, company_id: Int }

// Goes from each of these terms to its person's terms of the other kind, and on to the awards
// between the two organizations. It doesn't look at any records.
fn reached_from(
  member: Member,
  terms: sql.Rows<Terms>,
  awards: sql.Rows<Awards>,
) -> sql.Rows<Lead> {
  """
    select given.id as award_id, career.*
    from (
      select distinct one.person_id,
        case one.kind when 'appointment' then one.organization_id else other.organization_id end
          as agency_id,
        case one.kind when 'appointment' then other.organization_id else one.organization_id end
          as company_id
      from (select * from {terms} offset 0) one, lateral (
        select organization_id from {access.terms(member)}
        where person_id = one.person_id and kind <> one.kind offset 0) other
    ) career, lateral (
      select id from {awards}
      where agency_id + 0 = career.agency_id and company_id + 0 = career.company_id offset 0) given
    """
}

// All that fit the filter's ids, whether or not anything is accepted about them.
fn candidates(member: Member, edit tx: Tx, filter: Filter) -> sql.Rows<Lead> {
  award_id = filter.award_id.map(id => duplicates.kept_id(member, edit tx, :award, id))
  person_id = filter.person_id.map(id => duplicates.kept_id(member, edit tx, :entity, id))
  agency_id = filter.agency_id.map(id => duplicates.kept_id(member, edit tx, :entity, id))
  company_id = filter.company_id.map(id => duplicates.kept_id(member, edit tx, :entity, id))

  var awards = access.awards(member).read_only()
  if award_id is some(id) { awards = awards.where("id = {id}") }

  // The first of these that applies is likely to have the fewest terms.
  terms = access.terms(member)
    .read_only()
    .where(
      if person_id is some(id) {
        "person_id = {id} and kind = 'appointment'"
      } else if award_id is not none {
        "organization_id = (select award.company_id from {awards})"
      } else if (company_id else agency_id) is some(id) {
        "organization_id = {id}"
      } else {
        "kind = 'appointment'"
      }
    )

  var rows = reached_from(member, terms, awards)
  if agency_id is some(id) { rows = rows.where("agency_id = {id}") }
  if company_id is some(id) { rows = rows.where("company_id = {id}") }
  rows
}

// The candidates are sorted first, so that a page only looks up records until it's full. Merged
// awards name the same entities, so a record about any of them gives a lead for the kept one.
fn leads(member: Member, edit tx: Tx, filter: Filter) -> sql.Rows<Lead> {
  (rows, terms) = (candidates(member, edit tx, filter), sourced_terms(member))
  merged = duplicates.of_kind(member, :award)
  """
    select * from (select * from {rows} candidate order by award_id, person_id offset 0) lead
    where not exists (select 1 from {merged} where id = lead.award_id offset 0)
      and exists (
        select 1 from {access.accepted_records(member)}
        where award_id = any(
          lead.award_id || array(select id from {merged} where kept_id = lead.award_id))
        offset 0)
      and exists (
        select 1 from {terms}
        where organization_id = lead.agency_id and person_id = lead.person_id offset 0)
      and exists (
        select 1 from {terms}
        where organization_id = lead.company_id and person_id = lead.person_id offset 0)
    """
}

// ## One finding

data Finding {
  conclusion: Flat<Conclusion>,
  person: Entity,
  agency: Entity,
  company: Entity,
  award: DatedAward,
  appointments: List<DatedTerm>,
  directorships: List<DatedTerm>,
  merge_ids: List<Int> = [],
}

Finding is Json { omits_defaults = true }

fn entity(member: Member, edit tx: Tx, id: Int) -> Entity {
  rows = entities.with_other_names(member, access.entities(member).read_only())
  row.required(tx.find<Entity>(rows, id))
}

// One person's terms at one organization.
data Seat { term_ids: List<Int>, shown: List<DatedTerm>, evidence: List<TermEvidence> }

fn read_seat(member: Member, edit tx: Tx, person_id: Int, organization_id: Int) -> Seat {
  held = tx.all<Term>("""
    select * from {access.terms(member)}
    where id = any(array(
      select coalesce(duplicate.kept_id, sourced.id) from {sourced_terms(member)} sourced
      left join {duplicates.of_kind(member, :term)} on duplicate.id = sourced.id
      where sourced.organization_id = {organization_id} and sourced.person_id = {person_id}))
    order by id
    """)
  term_ids = held.map(term => term.id.value)
  said = records.about_terms(member, edit tx, term_ids)
  Seat {
    term_ids,
    shown: held.map(term => term.dated_by(said[term.id.value])),
    evidence: held.map(term => TermEvidence {
      term_id: term.id.value,
      statements: said[term.id.value],
    }),
  }
}

fn investigate(member: Member, edit tx: Tx, lead: Lead) -> Finding {
  award = row.required(tx.find<Award>(access.awards(member), lead.award_id))
  office = read_seat(member, edit tx, lead.person_id, lead.agency_id)
  board = read_seat(member, edit tx, lead.person_id, lead.company_id)
  known = Evidence {
    award: records.about_award(member, edit tx, lead.award_id),
    appointments: office.evidence,
    directorships: board.evidence,
  }

  entity_ids = [lead.person_id, lead.agency_id, lead.company_id]
  term_ids = office.term_ids + board.term_ids
  Finding {
    conclusion: Flat(Conclusion.of(known)),
    person: entity(member, edit tx, lead.person_id),
    agency: entity(member, edit tx, lead.agency_id),
    company: entity(member, edit tx, lead.company_id),
    award: award.dated_by(known.award),
    appointments: office.shown,
    directorships: board.shown,
    merge_ids: duplicates.merge_ids(member, edit tx, entity_ids, lead.award_id, term_ids),
  }
}

// ## Routes

// The database doesn't know the verdicts, so a page that's filtered by one may be short or empty
// and still have a `next`.
fn list_findings(
  member: Member,
  edit tx: Tx,
  filter: Filter,
  paging: owned.Wanted<50>,
) -> Page<Finding> {
  plans.use_indexes(edit tx)
  rows = leads(member, edit tx, filter)
  page = plans.afresh(edit tx, same => same.page<Lead>(rows, "award_id, person_id", paging.page()))
  var items = page.items.map(lead => investigate(member, edit tx, lead))
  if filter.verdict is some(verdict) {
    items.retain(finding => finding.conclusion.value.verdict == verdict)
  }

  Page { items, next: page.next }
}

data CitedFinding is Json { finding: Flat<Finding>, records: List<Record> }

fn show_finding(member: Member, edit tx: Tx, award_id: Int, person_id: Int) -> CitedFinding {
  plans.use_indexes(edit tx)
  rows = leads(member, edit tx, Filter { award_id, person_id })
  lead = error.found(plans.afresh(edit tx, same => same.one<Lead>("select * from {rows} lead")))
  finding = investigate(member, edit tx, lead)
  ids = finding.conclusion.value.record_ids
  cited = tx.all<Record>(
    "select * from {access.accepted_records(member)} where id = any({ids}) order by id"
  )
  CitedFinding { finding: Flat(finding), records: cited }
}
