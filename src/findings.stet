// There's a finding for each award and each person who held office at its agency and sat on its
// company's board at any time. src/leads.stet finds those, and this puts each finding together.
//
// Findings aren't saved. Each is worked out from one snapshot of the accepted records, so none can
// outlast its evidence.
import error
import format { Flat }
import json { Json }
import server/db { Page, Tx }
import server/http
import server/owned
import server/row
import server/verbs { Verbs }
import ./access { Member }
import ./awards { Award, DatedAward }
import ./conclusions { Conclusion }
import ./duplicates
import ./entities { Entity }
import ./evidence { Evidence, TermEvidence, Verdict }
import ./leads { Lead }
import ./plans
import ./records { Record }
import ./terms { DatedTerm, Term }

pub fn add_routes(edit router: access.Router) {
  router.query("GET /findings", list_findings)
  router.query("GET /awards/:award_id/findings/:person_id", show_finding)
}

// ## One finding

data Finding {
  conclusion: Flat<Conclusion>,
  person: Entity,
  agency: Entity,
  company: Entity,
  award: DatedAward,
  appointments: List<DatedTerm>,
  directorships: List<DatedTerm>,
  merge_ids: List<Int> = [],
}

Finding is Json { omits_defaults = true }

fn entity(member: Member, edit tx: Tx, id: Int) -> Entity {
  rows = entities.with_other_names(member, access.entities(member).read_only())
  row.required(tx.find<Entity>(rows, id))
}

// One person's terms at one organization.
data Seat { term_ids: List<Int>, shown: List<DatedTerm>, evidence: List<TermEvidence> }

fn read_seat(member: Member, edit tx: Tx, person_id: Int, organization_id: Int) -> Seat {
  held = tx.all<Term>("""
    select * from {access.terms(member)}
    where id = any(array(
      select coalesce(duplicate.kept_id, sourced.id) from {leads.sourced_terms(member)} sourced
      left join {duplicates.of_kind(member, :term)} on duplicate.id = sourced.id
      where sourced.organization_id = {organization_id} and sourced.person_id = {person_id}))
    order by id
    """)
  term_ids = held.map(term => term.id.value)
  said = records.about_terms(member, edit tx, term_ids)
  Seat {
    term_ids,
    shown: held.map(term => term.dated_by(said[term.id.value])),
    evidence: held.map(term => TermEvidence {
      term_id: term.id.value,
      statements: said[term.id.value],
    }),
  }
}

fn investigate(member: Member, edit tx: Tx, lead: Lead) -> Finding {
  award = row.required(tx.find<Award>(access.awards(member), lead.award_id))
  office = read_seat(member, edit tx, lead.person_id, lead.agency_id)
  board = read_seat(member, edit tx, lead.person_id, lead.company_id)
  known = Evidence {
    award: records.about_award(member, edit tx, lead.award_id),
    appointments: office.evidence,
    directorships: board.evidence,
  }

  entity_ids = [lead.person_id, lead.agency_id, lead.company_id]
  term_ids = office.term_ids + board.term_ids
  Finding {
    conclusion: Flat(Conclusion.of(known)),
    person: entity(member, edit tx, lead.person_id),
    agency: entity(member, edit tx, lead.agency_id),
    company: entity(member, edit tx, lead.company_id),
    award: award.dated_by(known.award),
    appointments: office.shown,
    directorships: board.shown,
    merge_ids: duplicates.merge_ids(member, edit tx, entity_ids, lead.award_id, term_ids),
  }
}

// ## Routes

data Filter is http.Query {
  award_id: Int? = none,
  person_id: Int? = none,
  agency_id: Int? = none,
  company_id: Int? = none,
  verdict: Verdict? = none,
}

// The database doesn't know the verdicts, so a page that's filtered by one may be short or empty
// and still have a `next`.
fn list_findings(
  member: Member,
  edit tx: Tx,
  filter: Filter,
  paging: owned.Wanted<50>,
) -> Page<Finding> {
  plans.use_indexes(edit tx)
  Filter { award_id, person_id, agency_id, company_id, .. } = filter
  wanted = leads.Wanted { award_id, person_id, agency_id, company_id }
  page = leads.page(member, edit tx, wanted, paging.page())
  var items = page.items.map(lead => investigate(member, edit tx, lead))
  if filter.verdict is some(verdict) {
    items.retain(finding => finding.conclusion.value.verdict == verdict)
  }

  Page { items, next: page.next }
}

data CitedFinding is Json { finding: Flat<Finding>, records: List<Record> }

fn show_finding(member: Member, edit tx: Tx, award_id: Int, person_id: Int) -> CitedFinding {
  plans.use_indexes(edit tx)
  lead = error.found(leads.find(member, edit tx, award_id, person_id))
  finding = investigate(member, edit tx, lead)
  ids = finding.conclusion.value.record_ids
  cited = tx.all<Record>(
    "select * from {access.accepted_records(member)} where id = any({ids}) order by id"
  )
  CitedFinding { finding: Flat(finding), records: cited }
}
